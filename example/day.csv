pet,kind,arrival,pickup,bath,dry,table,avoids,contagious
Rex,large dog,8:30,11:00,25,30,40,,
Milo,cat,8:30,10:00,15,20,20,dogs,
Pip,dog,9:00,11:30,15,15,30,large dogs,
Ziggy,dog,9:00,11:00,20,20,20,,ringworm
Bruno,large dog,9:30,12:00,30,35,30,Rex,
Luna,cat,10:00,11:00,,,30,dogs,
Daisy,dog,10:00,11:30,20,20,35,,
Teddy,dog,11:00,1:00 pm,20,25,45,,
