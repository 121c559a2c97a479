// Why each step of the search keeps the rules.
part of search

// Whether `changed` has the route in `was` of every pet but `added` whose route is different `now`.
spec fn can_undo(was: [Route], now: [Route], added: Int, changed: [Earlier]) -> Bool {
  was.size == now.size
    and (every earlier in changed { earlier.pet < was.size and earlier.route == was[earlier.pet] })
    and every pet in 0..was.size {
      pet == added or now[pet] == was[pet] or any earlier in changed { earlier.pet == pet }
    }
}

proof fn booking_is_safe(day: Day, routes: [Route], pet: Size, route: Route) {
  require keeps_rules(day, routes),
    pet < routes.size,
    is_room_for(day, routes, day.pets[pet], route)
  claim keeps_rules(day, routes.with_item_at(pet, route))
}

proof fn booking_makes_no_room(day: Day, before: [Route], after: [Route]) {
  require before.size == after.size
  require every pet in 0..before.size { before[pet].is_empty() or after[pet] == before[pet] }
  claim every pet in day.pets {
    if would_fit(day, after, pet) { would_fit(day, before, pet) }
  }
}

// More than any part of a rank can vary by.
const radix = 4096
const cost_of_leaving_off = radix * radix * radix * radix

// A route's rank as one number. Each round of improving routes lowers the total, so they end.
spec fn cost(salon: Salon, route: [Stay]) -> Int {
  claim 0 <= result <= cost_of_leaving_off

  work = work_of(salon, route)
  if not is_bounded(salon, route) { return cost_of_leaving_off }
  finish_of(work) * radix * radix * radix
    + (minutes_per_day + wet_minutes(salon, work)) * radix * radix
    + (minutes_per_day - start_of(work)) * radix
    + route.size
}

spec fn is_bounded(salon: Salon, route: [Stay]) -> Bool {
  work = work_of(salon, route)
  0 < route.size <= minutes_per_day
    and 0 <= finish_of(work) <= minutes_per_day
    and 0 <= start_of(work) <= minutes_per_day
    and -minutes_per_day <= wet_minutes(salon, work) <= minutes_per_day
}

proof fn visit_is_bounded(salon: Salon, pet: Appointment, route: [Stay]) {
  require timetable.is_unbroken(salon, pet, route)
  claim is_bounded(salon, route)

  timetable.stays_are_in_order(salon, pet, route)
  prove every i in 0..route.size { i <= route[i].start }
}

spec fn total_cost(salon: Salon, routes: [Route]) -> Int {
  claim result >= 0

  last = routes.last() else return 0
  total_cost(salon, routes[..routes.size - 1]) + cost(salon, last)
}

spec fn are_no_worse(salon: Salon, before: [Route], after: [Route]) -> Bool {
  before.size == after.size
    and every pet in 0..before.size { cost(salon, after[pet]) <= cost(salon, before[pet]) }
}

proof fn total_follows_each(salon: Salon, before: [Route], after: [Route]) {
  require are_no_worse(salon, before, after)
  claim total_cost(salon, after) <= total_cost(salon, before)
  claim every pet in 0..before.size {
    total_cost(salon, before) - total_cost(salon, after)
      >= cost(salon, before[pet]) - cost(salon, after[pet])
  }

  decreases before.size

  if before.size > 0 {
    total_follows_each(salon, before[..before.size - 1], after[..after.size - 1])
  }
}

spec fn differ_only_in_groomers(a: [Stay], b: [Stay]) -> Bool {
  a.size == b.size and every i in 0..a.size {
    a[i].station == b[i].station and a[i].start == b[i].start and a[i].end == b[i].end
  }
}

proof fn groomers_cost_nothing(salon: Salon, a: [Stay], b: [Stay]) {
  require differ_only_in_groomers(a, b)
  claim differ_only_in_groomers(work_of(salon, a), work_of(salon, b))
  claim cost(salon, a) == cost(salon, b)
  decreases a.size

  if a.size > 0 {
    groomers_cost_nothing(salon, a[..a.size - 1], b[..b.size - 1])
  }
}
