groomer,start,end,does
Ann,8:30,12:00,
Ann,12:30,5pm,
Bea,8:30,1pm,bath
Cy,9:00,5pm,table
