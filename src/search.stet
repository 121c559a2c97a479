// Chooses which appointments go on the timetable, and their routes.
//
// It books the pets in order of arrival, rearranges them to get more in, and then polishes their
// routes. Those steps and cancelling all work on a Draft.
part search/draft, search/rearranging, search/polishing, search/cancelling, proofs/search

import random
import ./appointments { Appointment }
import ./clock { minutes_per_day }
import ./fitting { Preference, Timing }
import ./obstacles { Neighbor, Obstacle, are_neighbors, are_obstacles }
import ./salon { Salon }
import ./timetable {
  Day, Route, Stay, Timetable, finish_of, get_along, has_best_times, is_best_around, is_full,
  is_room_for, is_visit, keeps_rules, start_of, wet_minutes, work_of, would_fit,
}

pub const default_tries = 50_000

pub fn schedule(day: Day, tries: Size = default_tries) -> Timetable {
  claim result.day == day and result.cancelled.is_empty()
  claim result.original_routes == result.routes and result.books_all_that_fit()
  claim every pet in 0..result.routes.size { has_best_times(day, result.routes, pet) }

  // So the search always passes the check, and there's always a timetable.
  claim never panics
  claim terminates

  var first_come = Draft(day)
  first_come.fill()

  // The tries leave pets on random routes. Rebooking them may free room, so it comes before the
  // pets are counted.
  var searched = copy first_come
  searched.rearrange_to_add_pets(tries)
  searched.rebook_each_pet()
  searched.hand_to_first_groomers()
  searched.fill()

  // First come, first served stands unless the search got more pets in.
  var best = if searched.booked_count() > first_come.booked_count() { searched } else { first_come }

  // Each pet got the best route that was open at its turn, but others may have moved since.
  best.improve_routes_until_stable()
  Timetable.of(day, best.routes) else panic("the search broke one of the salon's rules")
}
