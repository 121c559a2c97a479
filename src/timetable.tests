import ./samples { day_of, route_of, staffed_day }

fn accepts(rows: [Str], routes: [Str]) -> Bool {
  day = day_of(rows)
  Timetable.of(day, routes.map(text => route_of(day, text))) is not none
}

test "a visit has all of its work, in order, and no gaps" {
  (route, expected) = each(
    ("0 Tub 10 Dryer 30 Table 35 F1 60", true),
    ("0 W1 5 Tub 15 W1 20 W2 25 Dryer 45 F1 55 Table 60", true),
    ("", true),
    ("0 Dryer 20 Tub 30 Table 35 F1 60", false),
    ("0 Tub 9 Dryer 29 Table 34 F1 60", false),
    ("0 Tub 10 Dryer 30 F1 60", false),
    ("0 Tub 10 Dryer 30 Table 35", false),
    ("1 Tub 11 Dryer 31 Table 36 F1 60", false),
    ("0 W1 26 Tub 36 Dryer 56 Table 61", false),
    ("0 Tub 10 W1 5 Dryer 25 Table 30 F1 60", false),
  )
  expect accepts(["Rex,dog,0:00,1:00,10,20,5,,"], [route]) == expected
}

test "a station holds one pet, but can be handed over at once" {
  rows = ["Rex,dog,0:00,0:10,10,,,,", "Bo,dog,0:00,0:20,10,,,,"]
  expect accepts(rows, ["0 Tub 10", "0 W1 10 Tub 20"])
  expect not accepts(rows, ["0 Tub 10", "0 W1 9 Tub 19 W1 20"])
  expect not accepts(rows, ["0 Tub 10"])
}

test "incompatible pets can't share a room, even while one waits" {
  rex = "Rex,dog,0:00,0:10,10,,,,"
  milo = "Milo,cat,0:00,0:20,10,,,dogs,"
  expect accepts([rex, milo], ["0 Tub 10", "0 F1 10 Tub 20"])
  expect not accepts([rex, milo], ["0 Tub 10", "0 F1 9 W1 10 Tub 20"])
  expect not accepts([milo, rex], ["0 F1 9 W1 10 Tub 20", "0 Tub 10"])
}

test "a tub or a kennel is blocked for the whole sanitation time" {
  rows = ["Rex,dog,0:00,0:20,10,,,,ringworm", "Bo,dog,0:20,0:40,10,,,,"]
  expect accepts(rows, ["0 Tub 10 W1 20", "20 W2 25 Tub 35 W1 40"])
  expect not accepts(rows, ["0 Tub 10 W1 20", "20 W2 24 Tub 34 W2 40"])
  expect not accepts(rows, ["0 Tub 10 W1 20", "20 W1 25 Tub 35 W2 40"])
}

test "a contagious pet may go back to its own kennel" {
  expect accepts(["Rex,dog,0:00,0:20,10,,,,ringworm"], ["0 W1 5 Tub 15 W1 20"])
}

fn accepts_with(shifts: [Str], rows: [Str], routes: [Str]) -> Bool {
  day = staffed_day(rows, shifts)
  Timetable.of(day, routes.map(text => route_of(day, text))) is not none
}

test "baths and tables have a groomer, and nothing else has" {
  (route, expected) = each(
    ("0 Tub+Ann 10 Dryer 30 Table+Ann 35 F1 60", true),
    ("0 Tub 10 Dryer 30 Table+Ann 35 F1 60", false),
    ("0 Tub+Ann 10 Dryer 30 Table 35 F1 60", false),
    ("0 Tub+Ann 10 Dryer+Ann 30 Table+Ann 35 F1 60", false),
    ("0 Tub+Ann 10 Dryer 30 Table+Ann 35 F1+Ann 60", false),
  )
  expect accepts_with(["Ann,0:00,1:00,"], ["Rex,dog,0:00,1:00,10,20,5,,,"], [route]) == expected
}

test "every minute of a stage is in a shift that allows it" {
  (shifts, may_bathe, may_groom) = each(
    ("Ann,0:10,0:30,", true, true),
    ("Ann,0:11,0:30,", false, false),
    ("Ann,0:10,0:29,", false, false),
    ("Ann,0:10,0:20,\nAnn,0:21,0:30,", false, false),
    ("Ann,0:10,0:20,\nAnn,0:20,0:30,bath", true, false),
    ("Ann,0:10,0:20,table\nAnn,0:20,0:30,", false, true),
    ("Ann,0:10,0:20,\nCy,0:20,0:30,", false, false),
    ("", false, false),
  )
  expect accepts_with([shifts], ["Rex,dog,0:10,0:30,20,,,,,"], ["10 Tub+Ann 30"]) == may_bathe
  expect accepts_with([shifts], ["Rex,dog,0:10,0:30,,,20,,,"], ["10 Table+Ann 30"]) == may_groom
}

const ann_and_cy: List<Str> = ["Ann,0:00,1:00,", "Cy,0:00,1:00,"]

test "only the groomer that's asked for does the table work, but anyone bathes" {
  rex = "Rex,dog,0:00,0:20,10,,10,,,cy"
  expect accepts_with(ann_and_cy, [rex], ["0 Tub+Ann 10 Table+Cy 20"])
  expect not accepts_with(ann_and_cy, [rex], ["0 Tub+Cy 10 Table+Ann 20"])
}

test "a groomer has one pet, but may start another at once" {
  rows = ["Rex,dog,0:00,0:10,10,,,,,", "Bo,dog,0:00,0:20,,,10,,,"]
  expect accepts_with(ann_and_cy, rows, ["0 Tub+Ann 10", "0 F1 10 Table+Ann 20"])
  expect accepts_with(ann_and_cy, rows, ["0 Tub+Ann 10", "0 F1 9 Table+Cy 19 F1 20"])
  expect not accepts_with(ann_and_cy, rows, ["0 Tub+Ann 10", "0 F1 9 Table+Ann 19 F1 20"])
}

test "a groomer washes up for the whole sanitation time, unless it's the same pet" {
  rows = ["Rex,dog,0:00,0:20,10,,10,,fleas,", "Bo,dog,0:30,0:45,10,,,,,"]
  rex = "0 Tub+Ann 10 Table+Ann 20"
  expect accepts_with(ann_and_cy, rows, [rex, "30 W1 35 Tub+Ann 45"])
  expect not accepts_with(ann_and_cy, rows, [rex, "30 W1 34 Tub+Ann 44 W1 45"])
}

test "a cancelled pet is one of the day's, and has no stays" {
  day = day_of(["Rex,dog,0:00,0:10,10,,,,"])
  plan = Timetable.of(day, [route_of(day, "0 Tub 10")]) else panic("it keeps the rules")
  expect plan.revised([Route()], cancelled: Set.of([0])) is not none
  expect plan.revised([Route()], cancelled: Set.of([1])) is none
  expect plan.revised(plan.routes, cancelled: Set.of([0])) is none
}
