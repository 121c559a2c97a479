// Why an appointment was left off.
part proofs/reasons

import ./appointments { Appointment }
import ./clock { Span, Time }
import ./findings { Finding, fits_once_cleared }
import ./fitting { has_route }
import ./obstacles { Obstacle, are_in_salon, are_obstacles }
import ./salon { Kind, Salon }
import ./timetable { Day, Route, Stay, Timetable, keeps_rules, would_fit }

pub type Reason =
  | no_station(Kind)  // The salon has none at all.
  | too_little_time(needed: Int, allowed: Int)
  | no_table_work(groomer: Text)  // The pet asks for someone who has no such shift.
  | nobody_on_shift
  // The pet would fit without these, and wouldn't if any one of them were put back.
  | blocked(List<Finding>)

spec fn work_minutes(pet: Appointment) -> Int { pet.bath + pet.dry + pet.grooming }

spec fn needs(pet: Appointment, kind: Kind) -> Bool {
  match kind {
    :tub => pet.bath > 0
    :dryer => pet.dry > 0
    :grooming => pet.grooming > 0
    :kennel => work_minutes(pet) < pet.pickup - pet.arrival
  }
}

// Rule 5: what it takes for a reason to be true.
pub spec fn Reason.is_true(self, day: Day, routes: [Route], pet: Appointment) -> Bool {
  match self {
    :no_station(kind) => needs(pet, kind)
      and every station in day.salon.stations { station.kind != kind }
    :too_little_time(needed, allowed) =>
      needed == work_minutes(pet) and allowed == pet.pickup - pet.arrival and needed > allowed
    :no_table_work(name) => day.salon.staff is not none
      and pet.grooming > 0
      and pet.asks_for is some(request)
      and request.name == name
      and every groomer in day.salon.groomers() {
        groomer.key != request.key or every shift in groomer.shifts { shift.does == :baths }
      }
    // With the salon to itself, it's only the shifts that keep it off.
    :nobody_on_shift =>
      not has_route(day.salon, pet, []) and has_route(Salon { ..day.salon, staff: none }, pet, [])
    :blocked(found) => found.size > 0 and explain(day, routes, pet, found)
  }
}

// Each finding is true, clearing them all would let the pet in, and clearing all but one wouldn't.
spec fn explain(day: Day, routes: [Route], pet: Appointment, found: [Finding]) -> Bool {
  (every finding in found { finding.is_true(day, routes, pet) })
    and fits_once_cleared(day, routes, pet, found)
    and every i in 0..found.size { not fits_once_cleared(day, routes, pet, found.without(i)) }
}

// Moves each candidate to `passable` if the pet still fits around it, and else to `blocking`. Most
// obstacles don't matter, so they're tried in halves and not one by one.
fn sort_out(
  salon: Salon,
  pet: Appointment,
  candidates: [Obstacle],
  edit passable: List<Obstacle>,
  edit blocking: List<Obstacle>,
) {
  proved require are_in_salon(salon, candidates) and are_in_salon(salon, passable)
  claim are_in_salon(salon, passable)
  claim if has_route(salon, pet, old passable) { has_route(salon, pet, passable) }
  claim every obstacle in old passable { passable.has(obstacle) }
  claim every obstacle in old blocking { blocking.has(obstacle) }
  claim every obstacle in candidates { passable.has(obstacle) or blocking.has(obstacle) }
  claim every obstacle in blocking { (old blocking).has(obstacle) or candidates.has(obstacle) }
  claim never panics except ["deep recursion"]

  size_before = passable.size
  passable.extend(candidates)
  if fitting.fits(salon, pet, passable) { return }

  passable.truncate(size_before)
  if candidates.size <= 1 { return blocking.extend(candidates) }
  middle = candidates.size / 2
  sort_out(salon, pet, candidates[..middle], edit passable, edit blocking)
  sort_out(salon, pet, candidates[middle..], edit passable, edit blocking)
}

fn blocking_obstacles(salon: Salon, pet: Appointment, candidates: [Obstacle]) -> List<Obstacle> {
  proved require are_in_salon(salon, candidates) and has_route(salon, pet, [])
  claim every obstacle in result { candidates.has(obstacle) }
  claim findings.fits_without(salon, pet, candidates, result)
  claim never panics except ["deep recursion"]

  var passable = List<Obstacle>(), blocking = List<Obstacle>()
  sort_out(salon, pet, candidates, edit passable, edit blocking)
  blocking.sorted_by(obstacle => obstacle.closed.start)
}

// Whether clearing these findings would let the pet in.
fn are_enough(
  day: Day,
  routes: [Route],
  pet: Appointment,
  in_the_way: [Obstacle],
  cleared: [Finding],
) -> Bool {
  proved require keeps_rules(day, routes) and are_obstacles(day, routes, pet, in_the_way)
  claim result == fits_once_cleared(day, routes, pet, cleared)
  claim never panics

  left = findings.left_after(day.salon, in_the_way, cleared)
  proof findings.fits_around_the_rest(day, routes, pet, in_the_way, cleared, left)
  fitting.fits(day.salon, pet, left)
}

// A finding may clear more than the obstacles that it was made from, since it has all that happens
// in a room for its whole time. That can leave another with nothing to add.
fn findings_that_matter(day: Day, routes: [Route], pet: Appointment) -> List<Finding> {
  proved require keeps_rules(day, routes)
  proved require has_route(day.salon, pet, []) and not would_fit(day, routes, pet)
  claim result.size > 0 and explain(day, routes, pet, result)
  claim never panics except ["deep recursion"]

  in_the_way = obstacles_for(day, routes, pet)
  blocking = blocking_obstacles(day.salon, pet, in_the_way)
  var kept = findings.describe(day.salon, blocking, in_the_way)
  proof findings.clearing_is_enough(day, routes, pet, in_the_way, blocking, kept)
  prove every finding in kept { finding.is_true(day, routes, pet) } by {
    findings.backed_is_true(day, routes, pet, in_the_way, finding)
  }

  for index in reverse 0..kept.size {
    // What's kept is always enough to let the pet in, and each one that's been tried is needed.
    invariant index <= kept.size and fits_once_cleared(day, routes, pet, kept)
    invariant every i in index..kept.size {
      not fits_once_cleared(day, routes, pet, kept.without(i))
    }

    var rest = copy kept
    _ = rest.remove(index)
    prove every i in index..rest.size {
      not fits_once_cleared(day, routes, pet, rest.without(i))
    } by {
      still_matters(day, routes, pet, kept, index, i)
    }

    if are_enough(day, routes, pet, in_the_way, rest) { kept = rest }
  }

  proof findings.nothing_cleared(day, routes, pet, in_the_way)
  kept
}

fn obstacles_for(day: Day, routes: [Route], pet: Appointment) -> List<Obstacle> {
  proved require keeps_rules(day, routes)
  claim are_obstacles(day, routes, pet, result)
  claim never panics

  obstacles.list(day, routes, pet, obstacles.neighbors(day, pet))
}

// Returns what would keep the pet off even if it had the salon to itself, and groomers to spare.
fn own_reasons(day: Day, pet: Appointment) -> List<Reason> {
  claim every reason in result { reason is not :blocked(_) and reason.is_true(day, [], pet) }
  claim if result.is_empty() { is_possible(day.salon, pet) }
  claim never panics

  needed = pet.stages().sum(stage => Int(stage.minutes))
  allowed = pet.pickup - pet.arrival
  var kinds = pet.stages().map(stage => stage.kind)
  if needed < allowed { kinds.push(:kennel) }
  prove needed == work_minutes(pet)
  prove every kind: Kind { kinds.has(kind) == needs(pet, kind) }

  var reasons = List<Reason>()
  for done, kind in kinds {
    invariant if reasons.is_empty() {
      every i in 0..done {
        any station in day.salon.stations { station.kind == kinds[i] }
      }
    }

    if not day.salon.stations.any(station => station.kind == kind) {
      reasons.push(:no_station(kind))
    }
  }

  if needed > allowed { reasons.push(:too_little_time(needed, allowed)) }
  reasons
}

// Returns why the shifts would keep the pet off even if it had the salon to itself.
fn staff_reason(day: Day, pet: Appointment) -> Reason? {
  proved require is_possible(day.salon, pet)
  claim if result is some(reason) { reason is not :blocked(_) and reason.is_true(day, [], pet) }
  claim (result is none) == has_route(day.salon, pet, [])
  claim never panics

  proof fits_alone(Salon { ..day.salon, staff: none }, pet)
  if fitting.fits(day.salon, pet, []) { return none }
  if pet.grooming > 0 and pet.asks_for is some(request) {
    does_tables = day.salon.groomers().any(groomer => {
      groomer.key == request.key and groomer.shifts.any(shift => shift.does is not :baths)
    })

    if not does_tables { return :no_table_work(request.name) }
  }

  :nobody_on_shift
}

// Works out why the pet doesn't fit around these routes.
fn reasons_around(day: Day, routes: [Route], pet: Appointment) -> List<Reason> {
  proved require keeps_rules(day, routes) and not would_fit(day, routes, pet)
  claim result.size > 0 and every reason in result { reason.is_true(day, routes, pet) }

  // Each call of `sort_out` halves its list, so the recursion is shallow.
  claim never panics except ["deep recursion"]
  claim terminates

  reasons = own_reasons(day, pet)
  if not reasons.is_empty() { return reasons }
  if staff_reason(day, pet) is some(reason) { return [reason] }
  [:blocked(findings_that_matter(day, routes, pet))]
}

// Whether findings about the original routes still explain why the pet is left off.
fn still_explain(timetable: Timetable, pet: Appointment, found: [Finding]) -> Bool {
  proved require every finding in found {
    finding.is_true(timetable.day, timetable.original_routes, pet)
  }

  claim if result { explain(timetable.day, timetable.routes, pet, found) }
  claim never panics

  day = timetable.day
  routes = timetable.routes
  in_the_way = obstacles_for(day, routes, pet)
  for index, finding in found {
    invariant every i in 0..index { found[i].is_true(day, routes, pet) }
    invariant every i in 0..index { not fits_once_cleared(day, routes, pet, found.without(i)) }

    if finding.others.any(other => routes[other] != timetable.original_routes[other]) {
      return false
    }

    if finding.misses_someone(day.salon, in_the_way) { return false }
    var rest = copy found
    _ = rest.remove(index)
    if are_enough(day, routes, pet, in_the_way, rest) { return false }
  }

  are_enough(day, routes, pet, in_the_way, found)
}

pub fn why_left_off(timetable: Timetable, pet: Appointment) -> List<Reason> {
  proved require timetable.never_had_room(pet)
  claim result.size > 0
    and every reason in result { reason.is_true(timetable.day, timetable.routes, pet) }
  claim never panics except ["deep recursion"]
  claim terminates

  // There's often more than one true explanation, so the one that was given with no cancellations
  // stands if it still holds.
  if not timetable.cancelled.is_empty()
      and reasons_around(timetable.day, timetable.original_routes, pet) is [:blocked(found)]
      and still_explain(timetable, pet, found) {
    return [:blocked(found)]
  }

  reasons_around(timetable.day, timetable.routes, pet)
}

// The pickup nearest to the promised one with which the pet would fit around the timetable.
pub fn other_pickup(timetable: Timetable, pet: Appointment) -> Int? {
  claim if result is some(pickup) {
    pet.arrival < pickup < clock.minutes_per_day
      and would_fit(timetable.day, timetable.routes, Appointment { ..pet, pickup })
  }

  claim every pickup in pet.arrival + 1..clock.minutes_per_day {
    if would_fit(timetable.day, timetable.routes, Appointment { ..pet, pickup }) {
      result is some(nearest) and (nearest - pet.pickup).abs() <= (pickup - pet.pickup).abs()
    }
  }

  claim never panics

  last_minute: Time = clock.minutes_per_day - 1
  all_day = Appointment { ..pet, pickup: last_minute }
  in_the_way = obstacles_for(timetable.day, timetable.routes, all_day)
  times = fitting.pickup_times(timetable.day.salon, all_day, in_the_way)
  prove every pickup in pet.arrival + 1..clock.minutes_per_day {
    times.contains(pickup)
      == would_fit(timetable.day, timetable.routes, Appointment { ..pet, pickup })
  } by {
    same_obstacles(timetable.day, timetable.routes, all_day, pickup, in_the_way)
    fitting.route_is_room(
      timetable.day,
      timetable.routes,
      Appointment { ..pet, pickup },
      in_the_way,
    )
  }

  later = times.first_in(Span { start: pet.pickup, end: last_minute + 1 })
  earlier = times.last_in(Span { start: pet.arrival + 1, end: pet.pickup })
  [later, earlier].filter_map(time => time).min_by(time => (time - pet.pickup).abs())
}
