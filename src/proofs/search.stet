// Why each step of the search keeps the rules.
part of search

// Whether `changed` has the route in `was` of every pet but `added` whose route is different `now`.
spec fn can_undo(was: [Route], now: [Route], added: Int, changed: [Earlier]) -> Bool {
  was.size == now.size
    and (every earlier in changed { earlier.pet < was.size and earlier.route == was[earlier.pet] })
    and every pet in 0..was.size {
      pet == added or now[pet] == was[pet] or any earlier in changed { earlier.pet == pet }
    }
}

proof fn booking_is_safe(day: Day, routes: [Route], pet: Size, route: Route) {
  require keeps_rules(day, routes),
    pet < routes.size,
    is_room_for(day, routes, day.pets[pet], route)
  claim keeps_rules(day, routes.with_item_at(pet, route))
}

proof fn booking_makes_no_room(day: Day, before: [Route], after: [Route]) {
  require before.size == after.size
  require every pet in 0..before.size { before[pet].is_empty() or after[pet] == before[pet] }
  claim every pet in day.pets {
    if would_fit(day, after, pet) { would_fit(day, before, pet) }
  }
}
