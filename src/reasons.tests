import random
import ./model
import ./samples { day_of, staffed_day }
import ./search

test "everything that's wrong with an impossible appointment is given" {
  salon_text = `{"sanitation_minutes": 0, "rooms": [{"name": "Wash", "tubs": ["Tub"]}]}`
  day = day_of(["Rex,dog,9:00,9:30,20,20,,,", "Bo,dog,9:00,9:30,20,,,,"], salon_text)
  plan = search.schedule(day, tries: 20)
  expect why_left_off(plan, day.pets[0]) == [:no_station(:dryer), :too_little_time(40, 30)]
  expect why_left_off(plan, day.pets[1]) == [:no_station(:kennel)]
  expect other_pickup(plan, day.pets[0]) is none and other_pickup(plan, day.pets[1]) == 9 * 60 + 20
}

test "a pet that wouldn't fit even alone gets the first kind of reason that applies" {
  (row, reason) = each<(Str, Reason)>(
    ("Rex,dog,9:00,9:10,,,20,,,Dee", :too_little_time(20, 10)),
    ("Rex,dog,9:00,10:00,,,20,,,Dee", :no_table_work("Dee")),
    ("Rex,dog,9:00,10:00,,,20,,,BEA", :no_table_work("BEA")),
    ("Rex,dog,7:00,8:00,10,,20,,,Dee", :no_table_work("Dee")),
    ("Rex,dog,7:00,8:00,10,,,,,Dee", :nobody_on_shift),
    ("Rex,dog,9:00,10:00,,,20,,,Cy", :nobody_on_shift),
    ("Rex,dog,11:50,12:10,,,20,,,", :nobody_on_shift),
  )
  day = staffed_day([row], ["Ann,9:00,12:00,", "Bea,9:00,12:00,bath", "Cy,12:00,13:00,table"])
  expect why_left_off(search.schedule(day, tries: 20), day.pets[0]) == [reason]
}

fn closes(salon: Salon, obstacle: Obstacle, station: Size, minute: Int) -> Bool {
  is_same_room = salon.stations[station].room == salon.stations[obstacle.stay.station].room
  obstacle.closed.start <= minute < obstacle.closed.end
    and obstacle.cause is :occupied | :being_sanitized | :needed_clean | :incompatible
    and (station == obstacle.stay.station or (obstacle.cause is :incompatible and is_same_room))
}

fn holds_up(obstacle: Obstacle, groomer: Size, minute: Int) -> Bool {
  obstacle.closed.start <= minute < obstacle.closed.end
    and obstacle.cause is :busy | :washing_up | :needed_washed
    and obstacle.stay.groomer == groomer
}

fn fits_around(salon: Salon, pet: Appointment, in_the_way: [Obstacle]) -> Bool {
  model.can_visit(
    salon,
    pet,
    (station, minute) => not in_the_way.any(obstacle => closes(salon, obstacle, station, minute)),
    (groomer, minute) => not in_the_way.any(obstacle => holds_up(obstacle, groomer, minute)),
  )
}

test "the named obstacles are real, each of them matters, and nothing else does" (seed: u64) {
  var rng = random.new(seed)
  day = model.small_day_with(edit rng, 6, has_staff: each(false, true))
  plan = search.schedule(day, tries: 20)
  for index, pet in day.pets {
    if not plan.routes[index].is_empty() { continue }
    found = why_left_off(plan, pet)
    [:blocked(_)] = found else {
      expect not found.is_empty() and not fits_around(day.salon, pet, [])
      continue
    }

    named = blocking_obstacles(day.salon, pet, obstacles_for(day, plan.routes, pet))
    others = obstacles_for(day, plan.routes, pet).filter(obstacle => not named.has(obstacle))
    expect not named.is_empty() and fits_around(day.salon, pet, others)
    for obstacle in named {
      expect plan.routes[obstacle.other].has(obstacle.stay)
      expect not fits_around(day.salon, pet, others + [obstacle])
    }
  }
}

test "a suggested pickup works, and no nearer one does" (seed: u64) {
  var rng = random.new(seed)
  day = model.small_day_with(edit rng, 4, has_staff: each(false, true))
  plan = search.schedule(day, tries: 20)
  index = plan.routes.find_where(route => route.is_empty()) else return
  pet = day.pets[index]
  suggested = other_pickup(plan, pet)
  for pickup in pet.arrival + 1..75 {
    is_nearer = if suggested is some(time) {
      (pickup - pet.pickup).abs() < (time - pet.pickup).abs()
    } else {
      true
    }

    if is_nearer or suggested == pickup {
      expect model.would_fit(day, plan.routes, Appointment { ..pet, pickup }) == not is_nearer
    }
  }
}
