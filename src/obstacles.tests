import ./samples { day_of, route_of, staffed_day }

// Rex is in the tub from 0:20 to 0:30. Shows when the other pet may use each station.
fn openings_beside(rex: Str, other: Str) -> Text {
  day = day_of([rex, other])
  pet = day.pets[1]
  in_the_way = list(day, [route_of(day, "20 Tub 30"), []], pet, neighbors(day, pet))
  shown(openings(day.salon, pet, in_the_way))
}

fn shown(sets: [MinuteSet]) -> Text {
  sets.map(free => free.spans.map(span => "{span.start}-{span.end}").join(",")).join(" ")
}

const healthy_rex = "Rex,dog,0:20,0:30,10,,,,"
const contagious_rex = "Rex,dog,0:20,0:30,10,,,,ringworm"

test "a pet closes only the station that it's in" {
  expect openings_beside(healthy_rex, "Bo,dog,0:00,1:00,,,,,")
    == "0-20,30-60 0-60 0-60 0-60 0-60 0-60"
}

test "an incompatible pet closes the whole room" {
  expect openings_beside(healthy_rex, "Milo,cat,0:00,1:00,,,,Rex,")
    == "0-20,30-60 0-20,30-60 0-20,30-60 0-20,30-60 0-60 0-60"
}

test "a contagious pet's station stays closed, even after its pickup" {
  expect openings_beside(contagious_rex, "Bo,dog,0:40,1:00,,,,,").starts_with("45-60 40-60 ")
}

test "a contagious pet has to leave in time for the next one" {
  expect openings_beside(healthy_rex, "Bo,dog,0:00,0:10,,,,,fleas").starts_with("0-5 0-10 ")
}

// Ann bathes Rex from 0:20 to 0:30. Shows when she and Cy could do the other pet's table work.
fn groomers_beside(rex: Str, other: Str) -> Text {
  day = staffed_day(["{rex},", other], ["Ann,0:00,1:00,", "Cy,0:00,0:10,bath", "Cy,0:10,1:00,"])
  pet = day.pets[1]
  in_the_way = list(day, [route_of(day, "20 Tub+Ann 30"), []], pet, neighbors(day, pet))
  shown(groomer_openings(day.salon, pet, :grooming, in_the_way))
}

test "a pet takes up only its own groomer, even if the two pets are incompatible" {
  expect groomers_beside(healthy_rex, "Bo,dog,0:00,1:00,,,,{each("", "Rex")},,")
    == "0-20,30-60 10-60"
}

test "a groomer needs time to wash up after either pet" {
  expect groomers_beside(contagious_rex, "Bo,dog,0:00,1:00,,,,,,") == "0-20,45-60 10-60"
  expect groomers_beside(healthy_rex, "Bo,dog,0:00,1:00,,,,,fleas,") == "0-5,30-60 10-60"
}

expect groomers_beside(healthy_rex, "Bo,dog,0:00,1:00,,,,,,Ann") == "0-20,30-60 "
