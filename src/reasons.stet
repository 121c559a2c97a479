// Why an appointment was left off.
import ./appointments { Appointment }
import ./clock { Span, Time }
import ./findings { Finding }
import ./fitting
import ./obstacles { Obstacle }
import ./salon { Kind, Salon }
import ./timetable { Timetable }

pub type Reason =
  | no_station(Kind)  // The salon has none at all.
  | too_little_time(needed: Int, allowed: Int)
  // The pet would fit without these, and wouldn't if any one of them were put back.
  | blocked(List<Finding>)

// Moves each candidate to `passable` if the pet still fits around it, and else to `blocking`. Most
// obstacles don't matter, so they're tried in halves and not one by one.
fn sort_out(
  salon: Salon,
  pet: Appointment,
  candidates: [Obstacle],
  edit passable: List<Obstacle>,
  edit blocking: List<Obstacle>,
) {
  size_before = passable.size
  passable.extend(candidates)
  if fitting.fits(salon, pet, passable) { return }

  passable.truncate(size_before)
  if candidates.size <= 1 { return blocking.extend(candidates) }
  middle = candidates.size / 2
  sort_out(salon, pet, candidates[..middle], edit passable, edit blocking)
  sort_out(salon, pet, candidates[middle..], edit passable, edit blocking)
}

// The pet has to fit in the empty salon.
fn blocking_obstacles(salon: Salon, pet: Appointment, candidates: [Obstacle]) -> List<Obstacle> {
  var passable = List<Obstacle>(), blocking = List<Obstacle>()
  sort_out(salon, pet, candidates, edit passable, edit blocking)
  blocking.sorted_by(obstacle => obstacle.closed.start)
}

// A finding may clear more than the obstacles that it was made from, since it has all that happens
// in a room for its whole time. That can leave another with nothing to add.
fn findings_that_matter(salon: Salon, pet: Appointment, in_the_way: [Obstacle]) -> List<Finding> {
  var kept = findings.describe(salon, blocking_obstacles(salon, pet, in_the_way), in_the_way)
  for index in reverse 0..kept.size {
    var rest = copy kept
    _ = rest.remove(index)
    if fitting.fits(salon, pet, findings.left_after(salon, in_the_way, rest)) { kept = rest }
  }

  kept
}

fn obstacles_for(timetable: Timetable, pet: Appointment) -> List<Obstacle> {
  obstacles.list(timetable.day, timetable.routes, pet, obstacles.neighbors(timetable.day, pet))
}

// `pet` has to be one that's left off, and that doesn't fit around the timetable.
pub fn why_left_off(timetable: Timetable, pet: Appointment) -> List<Reason> {
  salon = timetable.day.salon
  needed = pet.stages().sum(stage => Int(stage.minutes))
  allowed = pet.pickup - pet.arrival
  var kinds = pet.stages().map(stage => stage.kind)
  if needed < allowed { kinds.push(:kennel) }

  var reasons = List<Reason>()
  for kind in kinds {
    if not salon.stations.any(station => station.kind == kind) { reasons.push(:no_station(kind)) }
  }

  if needed > allowed { reasons.push(:too_little_time(needed, allowed)) }
  if not reasons.is_empty() { return reasons }

  [:blocked(findings_that_matter(salon, pet, obstacles_for(timetable, pet)))]
}

// The pickup nearest to the promised one with which the pet would fit around the timetable.
pub fn other_pickup(timetable: Timetable, pet: Appointment) -> Int? {
  last_minute: Time = clock.minutes_per_day - 1
  all_day = Appointment { ..pet, pickup: last_minute }
  times = fitting.pickup_times(timetable.day.salon, all_day, obstacles_for(timetable, all_day))
  later = times.first_in(Span { start: pet.pickup, end: last_minute + 1 })
  earlier = times.last_in(Span { start: pet.arrival + 1, end: pet.pickup })
  [later, earlier].filter_map(time => time).min_by(time => (time - pet.pickup).abs())
}
