// The lines that say what got in a pet's way. One may stand for several obstacles.
part proofs/findings

import ./appointments { Appointment }
import ./clock { Span }
import ./fitting
import ./minute_set { MinuteSet }
import ./obstacles { Cause, Obstacle, are_in_salon, are_obstacles, is_open, keeps_out }
import ./salon { Salon }
import ./timetable { Day, Route, Stay, is_visit, room_of }

// Throughout `span`, the pets `others` close `place` to ours. That's a room if the cause is that
// they're incompatible, a groomer if it's about one, and otherwise a station.
pub data Finding { cause: Cause, place: Size, span: Span, others: List<Size> }

// Whether `stay` is in the finding's room or station, or has its groomer.
spec fn Finding.is_at(self, salon: Salon, stay: Stay) -> Bool {
  match @cause {
    :occupied | :being_sanitized | :needed_clean => stay.station == @place
    :incompatible => room_of(salon, stay) == @place
    :busy | :washing_up | :needed_washed => stay.groomer == @place
  }
}

// Whether the pet `other` does, in this minute, what the finding says.
spec fn Finding.holds(
  self,
  day: Day,
  routes: [Route],
  pet: Appointment,
  other: Int,
  minute: Int,
) -> Bool {
  0 <= other < min(routes.size, day.pets.size) and any stay in routes[other] {
    @is_at(day.salon, stay) and keeps_out(day.salon, pet, day.pets[other], stay, @cause, minute)
  }
}

// The place is closed for all of the time, and each pet that's named has a part in that.
pub spec fn Finding.is_true(self, day: Day, routes: [Route], pet: Appointment) -> Bool {
  0 <= @span.start < @span.end
    and @place < match @cause {
      :occupied | :being_sanitized | :needed_clean => day.salon.stations.size
      :incompatible => day.salon.rooms.size
      :busy | :washing_up | :needed_washed => day.salon.groomers().size
    }
    and (every minute in @span.start..@span.end {
      any other in @others { @holds(day, routes, pet, other, minute) }
    })
    and every other in @others {
      any minute in @span.start..@span.end { @holds(day, routes, pet, other, minute) }
    }
}

pub spec fn is_cleared(
  salon: Salon,
  cleared: [Finding],
  cause: Cause,
  other: Int,
  stay: Stay,
  minute: Int,
) -> Bool {
  any finding in cleared {
    finding.cause == cause
      and finding.is_at(salon, stay)
      and finding.span.contains(minute)
      and any named in finding.others { named == other }
  }
}

// Whether `cleared` has everything that keeps the pet from this minute of the stay `ours`.
pub spec fn is_open_once_cleared(
  day: Day,
  routes: [Route],
  pet: Appointment,
  cleared: [Finding],
  ours: Stay,
  minute: Int,
) -> Bool {
  every other in 0..min(routes.size, day.pets.size) {
    every stay in routes[other] {
      every cause: Cause {
        if obstacles.reaches(day.salon, stay, cause, ours)
            and keeps_out(day.salon, pet, day.pets[other], stay, cause, minute) {
          is_cleared(day.salon, cleared, cause, other, stay, minute)
        }
      }
    }
  }
}

// Whether the pet would have a route, if all that `cleared` lists were out of its way.
pub spec fn fits_once_cleared(
  day: Day,
  routes: [Route],
  pet: Appointment,
  cleared: [Finding],
) -> Bool {
  any route: Route {
    is_visit(day.salon, pet, route) and is_clear_once_cleared(day, routes, pet, cleared, route)
  }
}

pub spec fn is_clear_once_cleared(
  day: Day,
  routes: [Route],
  pet: Appointment,
  cleared: [Finding],
  route: [Stay],
) -> Bool {
  every stay in route {
    every minute in stay.start..stay.end {
      is_open_once_cleared(day, routes, pet, cleared, stay, minute)
    }
  }
}

fn place_of(salon: Salon, obstacle: Obstacle) -> Size {
  match obstacle.cause {
    :occupied | :being_sanitized | :needed_clean => obstacle.stay.station
    :incompatible => salon.stations[obstacle.stay.station].room
    :busy | :washing_up | :needed_washed =>
      obstacle.stay.groomer else panic("the stay has a groomer")
  }
}

fn closes_room(salon: Salon, obstacle: Obstacle, room: Size) -> Bool {
  obstacle.cause is :incompatible and place_of(salon, obstacle) == room
}

fn Finding.is_about(self, salon: Salon, obstacle: Obstacle) -> Bool {
  @cause == obstacle.cause and @place == place_of(salon, obstacle) and @others.has(obstacle.other)
}

// Whether it's about a room, and leaves out a pet that keeps that closed in its time.
pub fn Finding.misses_someone(self, salon: Salon, in_the_way: [Obstacle]) -> Bool {
  proved require are_in_salon(salon, in_the_way)
  claim never panics

  @cause is :incompatible
    and room_finding(salon, @place, @span, in_the_way).others.any(other => not @others.has(other))
}

// It names everyone who keeps the room closed during `span`, so that clearing it opens the room.
fn room_finding(salon: Salon, room: Size, span: Span, in_the_way: [Obstacle]) -> Finding {
  proved require are_in_salon(salon, in_the_way)
  claim result.cause == :incompatible and result.place == room and result.span == span
  claim every obstacle in in_the_way {
    if closes_room(salon, obstacle, room) and obstacle.closed.overlaps(span) {
      result.others.has(obstacle.other)
    }
  }

  claim result.names_only(salon, in_the_way)
  claim never panics

  present = in_the_way
    .filter(obstacle => closes_room(salon, obstacle, room) and obstacle.closed.overlaps(span))
    .sorted_by(obstacle => obstacle.closed.start)
  var others = List<Size>()
  for done, obstacle in present {
    invariant every i in 0..done { others.has(present[i].other) }

    others.push_unique(obstacle.other)
  }

  Finding { cause: :incompatible, place: room, span, others }
}

// One finding for each unbroken time that the room is closed, however many pets pass through it.
fn room_findings(
  salon: Salon,
  room: Size,
  blocking: [Obstacle],
  in_the_way: [Obstacle],
) -> List<Finding> {
  proved require are_some_of(salon, blocking, in_the_way)
  claim every finding in result { finding.is_backed(salon, in_the_way) }
  claim every obstacle in blocking {
    if closes_room(salon, obstacle, room) { clear_all_of(salon, result, obstacle) }
  }

  claim never panics

  var closed = MinuteSet.empty()
  for done, obstacle in blocking {
    invariant every minute: Int {
      closed.contains(minute) == any i in 0..done {
        closes_room(salon, blocking[i], room) and blocking[i].closed.contains(minute)
      }
    }

    if closes_room(salon, obstacle, room) { closed.add(obstacle.closed) }
  }

  var found = List<Finding>()
  for done, span in closed.spans {
    invariant every finding in found { finding.is_backed(salon, in_the_way) }
    invariant found.size == done
    invariant every i in 0..done {
      found[i].span == closed.spans[i]
        and found[i].cause == :incompatible
        and found[i].place == room
    }

    invariant every i in 0..done {
      every obstacle in blocking {
        if closes_room(salon, obstacle, room) and obstacle.closed.overlaps(closed.spans[i]) {
          found[i].others.has(obstacle.other)
        }
      }
    }

    prove every minute in span.start..span.end { closed.contains(minute) }
    found.push(room_finding(salon, room, span, in_the_way))
  }

  found
}

// Describes `blocking`, which are some of `in_the_way`, in order of time.
pub fn describe(salon: Salon, blocking: [Obstacle], in_the_way: [Obstacle]) -> List<Finding> {
  proved require are_some_of(salon, blocking, in_the_way)
  claim every finding in result { finding.is_backed(salon, in_the_way) }
  claim every obstacle in blocking { clear_all_of(salon, result, obstacle) }
  claim never panics

  var found = List<Finding>()
  for done, obstacle in blocking {
    invariant every i in 0..done {
      blocking[i].cause is :incompatible or clear_all_of(salon, found, blocking[i])
    }

    if obstacle.cause is :incompatible { continue }
    found.push(Finding {
      cause: obstacle.cause,
      place: place_of(salon, obstacle),
      span: obstacle.closed,
      others: [obstacle.other],
    })
  }

  for room in 0..salon.rooms.size {
    invariant every finding in found { finding.is_backed(salon, in_the_way) }
    invariant every obstacle in blocking {
      (obstacle.cause is :incompatible and place_of(salon, obstacle) >= room)
        or clear_all_of(salon, found, obstacle)
    }

    found.append(room_findings(salon, room, blocking, in_the_way))
  }

  found.sorted_by(finding => finding.span.start)
}

// Returns what would be left of the obstacles if everything in `cleared` were out of the way.
pub fn left_after(salon: Salon, in_the_way: [Obstacle], cleared: [Finding]) -> List<Obstacle> {
  proved require are_in_salon(salon, in_the_way)
  claim are_in_salon(salon, result) and is_what_is_left(salon, in_the_way, cleared, result)
  claim never panics

  var left = List<Obstacle>()
  for done, obstacle in in_the_way {
    invariant are_in_salon(salon, left)
      and is_what_is_left(salon, in_the_way[..done], cleared, left)

    closed = uncleared_minutes(salon, obstacle, cleared)
    spec before = left
    for at, span in closed.spans {
      invariant every ours: Stay {
        every minute: Int {
          is_open(salon, left, ours, minute)
            == (is_open(salon, before, ours, minute)
              and not (obstacles.reaches(salon, obstacle.stay, obstacle.cause, ours)
                and any i in 0..at { closed.spans[i].contains(minute) }))
        }
      }

      left.push(Obstacle { ..obstacle, closed: span })
    }
  }

  left
}

fn uncleared_minutes(salon: Salon, obstacle: Obstacle, cleared: [Finding]) -> MinuteSet {
  proved require obstacle.is_in(salon)
  claim every minute: Int {
    result.contains(minute)
      == (obstacle.closed.contains(minute) and not clear(salon, cleared, obstacle, minute))
  }

  claim never panics

  var closed = MinuteSet.of(obstacle.closed)
  for finding in cleared {
    if finding.is_about(salon, obstacle) { closed.remove(finding.span) }
  }

  closed
}
