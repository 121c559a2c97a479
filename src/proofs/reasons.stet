// Lemmas for the reasons why a pet is left off.
part of reasons

spec fn is_possible(salon: Salon, pet: Appointment) -> Bool {
  work_minutes(pet) <= pet.pickup - pet.arrival and every kind: Kind {
    if needs(pet, kind) {
      any station in salon.stations { station.kind == kind }
    }
  }
}

// A stay in the first station of this kind, or nothing if it would take no time.
spec fn stay_in(salon: Salon, kind: Kind, start: Time, end: Time) -> [Stay] {
  if start < end and salon.stations.find_where(station => station.kind == kind) is some(station) {
    [Stay { station, start, end }]
  } else {
    []
  }
}

// In an empty salon that doesn't count groomers, the pet can have all its work done and then wait.
proof fn fits_alone(salon: Salon, pet: Appointment) {
  require is_possible(salon, pet), salon.staff is none
  claim has_route(salon, pet, [])

  spec washed = pet.arrival + pet.bath
  spec dried = washed + pet.dry
  spec groomed = dried + pet.grooming
  spec bath = stay_in(salon, :tub, pet.arrival, washed)
  spec dry = stay_in(salon, :dryer, washed, dried)
  spec grooming = stay_in(salon, :grooming, dried, groomed)
  spec wait = stay_in(salon, :kennel, groomed, pet.pickup)
  prove bath.size == min(pet.bath, 1)
    and dry.size == min(pet.dry, 1)
    and grooming.size == min(pet.grooming, 1)
  prove wait.size == min(pet.pickup - groomed, 1)
  spec route = bath + dry + grooming + wait
  prove timetable.is_unbroken(salon, pet, route)
  filter_all(bath + dry + grooming, stay => timetable.kind_of(salon, stay) != :kennel)
  filter_none(wait, stay => timetable.kind_of(salon, stay) != :kennel)
  filter_join(bath + dry + grooming, wait, stay => timetable.kind_of(salon, stay) != :kennel)
  prove timetable.is_visit(salon, pet, route) and obstacles.is_clear(salon, [], route)
}

// A finding that matters still does once an earlier one has been dropped.
proof fn still_matters(
  day: Day,
  routes: [Route],
  pet: Appointment,
  kept: [Finding],
  dropped: Int,
  i: Int,
) {
  require 0 <= dropped <= i < kept.size - 1
  require not fits_once_cleared(day, routes, pet, kept.without(i + 1))
  claim not fits_once_cleared(day, routes, pet, kept.without(dropped).without(i))

  findings.clearing_more(day, routes, pet, kept.without(dropped).without(i), kept.without(i + 1))
}

// The obstacles to a visit include those to a shorter one.
proof fn same_obstacles(
  day: Day,
  routes: [Route],
  pet: Appointment,
  pickup: Time,
  in_the_way: [Obstacle],
) {
  require are_obstacles(day, routes, pet, in_the_way), pet.arrival < pickup <= pet.pickup
  claim are_obstacles(day, routes, Appointment { ..pet, pickup }, in_the_way)
}
