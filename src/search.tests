import ./appointments { Appointment }
import ./model
import ./salon { Kind }
import ./samples { day_of, staffed_day }
import ./timetable { Stay }

fn booked(plan: Timetable) -> Size { plan.routes.count(route => not route.is_empty()) }

test "a pet with time to spare gives way to one that has none" {
  day = day_of(["Rex,dog,9:00,10:00,30,,,,", "Bo,dog,9:05,9:25,20,,,,"])
  expect booked(schedule(day, tries: 0)) == 1 and booked(schedule(day)) == 2
}

test "a contagious pet goes last when there's no time to sanitize after it" {
  day = day_of(["Rex,dog,9:00,9:40,20,,,,ringworm", "Bo,dog,9:00,9:40,20,,,,"])
  expect booked(schedule(day, tries: 0)) == 1 and booked(schedule(day)) == 2
}

test "a waiting dog is moved to make room for a cat" {
  day = day_of(["Rex,dog,9:00,10:00,,,,,", "Milo,cat,9:10,9:30,20,,,dogs,"])
  expect booked(schedule(day, tries: 0)) == 1 and booked(schedule(day)) == 2
}

test "a bath goes to another groomer, to free the one that a pet asks for" {
  rows = ["Rex,dog,9:00,9:30,30,,,,,", "Bo,dog,9:00,9:30,,,30,,,Ann"]
  day = staffed_day(rows, ["Ann,9:00,12:00,", "Cy,9:00,12:00,"])
  expect booked(schedule(day, tries: 0)) == 1 and booked(schedule(day)) == 2
}

test "the earlier arrival keeps its place if only one can have it" {
  day = day_of(["Bo,dog,9:05,9:25,20,,,,", "Rex,dog,9:00,9:20,20,,,,"])
  expect schedule(day, tries: each(0..6)).routes.map(route => route.is_empty()) == [true, false]
}

test "by the model, every stay is allowed and nobody who's left off would fit" (seed_of_day: u64) {
  var rng = random.new(seed_of_day)
  day = model.small_day_with(edit rng, rng.below(9), has_staff: each(false, true))
  plan = schedule(day, tries: 30)
  expect booked(plan) >= booked(schedule(day, tries: 0))
  for index, pet in day.pets {
    var others = copy plan.routes
    route = replace(edit others[index], Route())
    if route.is_empty() { expect not model.would_fit(day, others, pet) }
    for stay in route {
      expect model.free_groomers(day, others, pet, stay).has(stay.groomer)
      for minute in stay.start..stay.end {
        expect model.may_be_in(day, others, pet, stay.station, minute)
      }
    }
  }
}

// It's rare for the search to leave an earlier groomer free, so each seed makes several days.
test "each stage has the first groomer who's free around the printed timetable" (seed_of_day: u64) {
  var rng = random.new(seed_of_day)
  for _ in 0..10 {
    day = model.small_day_with(edit rng, 10, has_staff: true)
    plan = schedule(day, tries: 30)
    for index, pet in day.pets {
      var others = copy plan.routes
      route = replace(edit others[index], Route())
      for stay in route {
        expect model.free_groomers(day, others, pet, stay)[0] == stay.groomer
      }
    }
  }
}

// Only a day that the search rearranges can go wrong, so each seed makes several.
test "each pet has the model's best route around the printed timetable" (
  seed_of_day: u64,
  has_staff: Bool,
) {
  var rng = random.new(seed_of_day)
  for _ in 0..5 {
    day = model.slack_day(edit rng, 8, has_staff)
    plan = schedule(day, tries: 30)
    for index, pet in day.pets {
      var others = copy plan.routes
      route = replace(edit others[index], Route())
      if route.is_empty() { continue }
      expect model.work_in(day, route) == model.best_work(day, others, pet)
      expect model.moves_least(day, others, pet, route)
    }
  }
}

test "first come, first served stands unless more pets get in" (seed_of_day: u64) {
  var rng = random.new(seed_of_day)
  day = model.small_day_with(edit rng, 8, has_staff: each(false, true))
  (plan, first_come) = (schedule(day, tries: 30), schedule(day, tries: 0))
  expect booked(plan) > booked(first_come) or plan.routes == first_come.routes
}

test "no try leaves fewer pets booked, nor does rebooking or improving routes" (seed_of_day: u64) {
  var rng = random.new(seed_of_day)
  day = model.small_day_with(edit rng, 10, has_staff: each(false, true))
  if day.salon.stations.is_empty() { return }
  var draft = Draft(day)
  for _ in 0..40 {
    pet = rng.below(day.pets.size)
    before = draft.booked_count()
    if not draft.is_booked(pet) { draft.try_to_add(pet, edit rng) }
    expect draft.booked_count() >= before
  }

  were_booked = draft.routes.map(route => not route.is_empty())
  draft.rebook_each_pet()
  expect draft.routes.map(route => not route.is_empty()) == were_booked

  draft.fill()
  filled = copy draft.routes
  draft.improve_routes_until_stable()
  for pet, route in filled { expect route.is_empty() or draft.is_booked(pet) }
}

// Gives the pet random waits, stations and groomers, and returns none if the model doesn't allow
// them.
fn random_route(day: Day, routes: [Route], pet: Appointment, edit rng: random.Rng) -> Route? {
  var steps: List<(Kind, Int)> = [(:kennel, rng.between(1, 3))]
  for stage in pet.stages() {
    steps.append([(stage.kind, stage.minutes), (:kennel, rng.below(3))])
  }

  var route = Route(), now: Int = pet.arrival
  for (kind, minutes) in steps {
    if minutes == 0 { continue }
    span = List.filled_by(minutes, offset => now + offset)
    stations = List.filled_by(day.salon.stations.size, station => station).filter(station => {
      day.salon.stations[station].kind == kind
        and span.all(minute => model.may_be_in(day, routes, pet, station, minute))
    })

    var stay = Stay { station: try rng.choice(stations), start: now, end: now + minutes }
    if day.salon.staff is not none {
      stay.groomer = try rng.choice(model.free_groomers(day, routes, pet, stay))
    }

    route.push(stay)
    now += minutes
  }

  route
}

// A day that's built from a timetable, so that everyone is known to fit.
fn solvable_day(edit rng: random.Rng, has_staff: Bool) -> Day {
  candidates = model.small_day_with(edit rng, 60, has_staff)
  var day = Day { salon: candidates.salon, pets: [] }, routes = List<Route>()
  for pet in candidates.pets {
    route = random_route(day, routes, pet, edit rng) else continue
    day.pets.push(Appointment { ..pet, pickup: route[route.size - 1].end })
    routes.push(route)
  }

  day
}

// The seeds are fixed, since the search doesn't promise this for every day.
test "finds room for everyone on days that are known to have it" {
  has_staff = each(false, true)
  var hard_days = 0
  for seed_of_day in 0..300 {
    var rng = random.new(u64(seed_of_day))
    day = solvable_day(edit rng, has_staff)
    if booked(schedule(day, tries: 0)) < day.pets.size { hard_days += 1 }
    expect (seed_of_day, booked(schedule(day))) == (seed_of_day, day.pets.size)
  }

  expect hard_days >= 50
}

test "a cancelled pet's place goes to the earliest arrival that was left off" {
  day = day_of(["Pip,dog,9:10,9:30,20,,,,", "Bo,dog,9:05,9:25,20,,,,", "Rex,dog,9:00,9:20,20,,,,"])
  plan = schedule(day, tries: 30)
  expect cancel(plan, [2]).routes.map(route => route.size) == [0, 1, 0]
  expect cancel(plan, each([2, 1], [1, 2])).routes.map(route => route.size) == [1, 0, 0]
}

test "one more cancellation moves nobody, and by the model leaves off nobody who'd fit" (
  seed_of_day: u64,
) {
  var rng = random.new(seed_of_day)
  day = model.small_day_with(edit rng, 8, has_staff: each(false, true))
  plan = schedule(day, tries: 30)
  var named = List<Size>()
  for _ in 0..4 {
    before = cancel(plan, named)
    named.push(rng.below(day.pets.size))
    after = cancel(plan, named)
    for index, pet in day.pets {
      expect after.cancelled.has(index) == named.has(index)
      if named.has(index) {
        expect after.routes[index].is_empty()
      } else if not before.routes[index].is_empty() {
        expect after.routes[index] == before.routes[index]
      } else if after.routes[index].is_empty() {
        expect not model.would_fit(day, after.routes, pet)
      }
    }
  }
}
