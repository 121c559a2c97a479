// Takes pets off a finished timetable, without moving the others.
part of search

// Takes the pets off the timetable, and books any that were left off and now fit. It does that
// after each one, so that a later cancellation can't move a pet that an earlier one let in.
pub fn cancel(plan: Timetable, pets: [Size]) -> Timetable {
  proved require every pet in pets { pet < plan.routes.size }
  proved require plan.books_all_that_fit()
  claim result.day == plan.day and result.original_routes == plan.original_routes
  claim every pet: Size {
    result.cancelled.has(pet) == (plan.cancelled.has(pet) or pets.has(pet))
  }

  // Rule 10: nobody else is moved.
  claim every pet in 0..result.routes.size {
    if not pets.has(pet) and not plan.routes[pet].is_empty() {
      result.routes[pet] == plan.routes[pet]
    }
  }

  claim result.books_all_that_fit()
  claim never panics
  claim terminates

  var draft = Draft(plan.day), cancelled = copy plan.cancelled
  draft.routes = plan.routes
  for pet in pets {
    invariant timetable.hold_nothing(draft.routes, cancelled)

    _ = draft.unbook(pet)
    cancelled.add(pet)
    draft.fill(cancelled)
  }

  plan.revised(draft.routes, cancelled) else panic("cancelling broke one of the salon's rules")
}
