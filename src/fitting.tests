import random
import ./model
import ./samples { day_of, route_of, staffed_day }
import ./timetable { Day, Timetable }

fn route_among(
  day: Day,
  routes: [Route],
  index: Size,
  preference: Preference = Preference {},
) -> Route? {
  pet = day.pets[index]
  in_the_way = obstacles.list(day, routes, pet, obstacles.neighbors(day, pet))
  find_route(day.salon, pet, in_the_way, preference)
}

test "a pet is groomed at once, and then waits for its owner" {
  day = day_of(["Rex,dog,0:00,1:00,10,20,5,,"])
  expect route_among(day, [[]], 0) == route_of(day, "0 Tub 10 Dryer 30 Table 35 W1 60")
}

test "a pet waits before its bath and not while it's wet, and keeps its kennel" {
  day = day_of(["Bo,dog,0:00,0:30,,30,,,", "Rex,dog,0:00,1:00,10,20,,,"])
  expect route_among(day, [route_of(day, "0 Dryer 30"), []], 1)
    == route_of(day, "0 W1 20 Tub 30 Dryer 50 W1 60")
}

test "a pet waits in a kennel that it can come back to" {
  day = day_of(["Bo,dog,0:00,0:40,20,,,,", "Rex,dog,0:00,0:40,10,,,,"])
  expect route_among(day, [route_of(day, "0 Tub 20 W1 40"), []], 1)
    == route_of(day, "0 W2 20 Tub 30 W2 40")
}

test "a waiting cat is moved out of a dog's way" {
  day = day_of(["Rex,dog,0:00,0:20,10,,10,,", "Milo,cat,0:00,0:20,,,,dogs,"])
  expect route_among(day, [route_of(day, "0 Tub 10 Table 20"), []], 1)
    == route_of(day, "0 F1 10 W1 20")
}

test "each stage goes to the first groomer who's free for it" {
  day = staffed_day(
    ["Rex,dog,0:00,0:35,10,20,5,,,"],
    ["Ann,0:05,1:00,", "Cy,0:00,1:00,", "Di,0:00,1:00,"],
  )
  expect route_among(day, [[]], 0) == route_of(day, "0 Tub+Cy 10 Dryer 30 Table+Ann 35")
}

test "a pet waits until one groomer can do the whole stage" {
  day = staffed_day(["Rex,dog,0:00,0:30,20,,,,,"], ["Ann,0:00,0:10,", "Cy,0:10,1:00,"])
  expect route_among(day, [[]], 0) == route_of(day, "0 W1 10 Tub+Cy 30")
}

test "timings are for the pet's stages in order, whichever those are" {
  day = day_of(["Rex,dog,0:00,1:00,10,,5,,"])
  preference = Preference { times: :by_stage([:earliest, :latest, :earliest]) }
  expect route_among(day, [[]], 0, preference) == route_of(day, "0 Tub 10 W1 55 Table 60")
}

test "a route is found just when the model has one, and it keeps the rules" (seed: u64) {
  var rng = random.new(seed)
  day = model.small_day_with(edit rng, 8, has_staff: each(false, true))
  var routes = List.filled(day.pets.size, Route())
  for index, pet in day.pets {
    timings = [Timing.all[rng.below(2)], Timing.all[rng.below(2)], Timing.all[rng.below(2)]]
    preference = Preference {
      first_station: rng.below(10),
      first_groomer: rng.below(4),
      times: if rng.below(3) == 0 { :best } else { :by_stage(timings) },
    }

    found = route_among(day, routes, index, preference)
    expect (found is not none) == model.would_fit(day, routes, pet)
    if found is some(route) { routes[index] = route }
  }

  expect Timetable.of(day, routes) is not none
}

test "by default, a pet gets the times that the model finds best" (seed: u64, has_staff: Bool) {
  var rng = random.new(seed)
  day = model.slack_day(edit rng, 8, has_staff)
  var routes = List.filled(day.pets.size, Route())
  for index, pet in day.pets {
    found = route_among(day, routes, index)
    expect found.map(route => model.work_in(day, route)) == model.best_work(day, routes, pet)
    if found is some(route) { routes[index] = route }
  }
}
