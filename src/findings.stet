// The lines that say what got in a pet's way. One may stand for several obstacles.
import ./clock { Span }
import ./minute_set { MinuteSet }
import ./obstacles { Cause, Obstacle }
import ./salon { Salon }

// Throughout `span`, the pets `others` close `place` to ours. That's a room if the cause is that
// they're incompatible, and otherwise a station.
pub data Finding { cause: Cause, place: Size, span: Span, others: List<Size> }

fn place_of(salon: Salon, obstacle: Obstacle) -> Size {
  station = obstacle.stay.station
  if obstacle.cause is :incompatible { salon.stations[station].room } else { station }
}

fn closes_room(salon: Salon, obstacle: Obstacle, room: Size) -> Bool {
  obstacle.cause is :incompatible and place_of(salon, obstacle) == room
}

fn Finding.is_about(self, salon: Salon, obstacle: Obstacle) -> Bool {
  @cause == obstacle.cause and @place == place_of(salon, obstacle) and @others.has(obstacle.other)
}

// It names everyone who keeps the room closed during `span`, so that clearing it opens the room.
fn room_finding(salon: Salon, room: Size, span: Span, in_the_way: [Obstacle]) -> Finding {
  present = in_the_way
    .filter(obstacle => closes_room(salon, obstacle, room) and obstacle.closed.overlaps(span))
    .sorted_by(obstacle => obstacle.closed.start)
  var others = List<Size>()
  for obstacle in present { others.push_unique(obstacle.other) }
  Finding { cause: :incompatible, place: room, span, others }
}

// Describes `blocking`, which are some of `in_the_way`, in order of time. There's one finding for
// each unbroken time that they close a room, however many pets pass through it.
pub fn describe(salon: Salon, blocking: [Obstacle], in_the_way: [Obstacle]) -> List<Finding> {
  var found = List<Finding>()
  for obstacle in blocking {
    if obstacle.cause is :incompatible { continue }
    found.push(Finding {
      cause: obstacle.cause,
      place: obstacle.stay.station,
      span: obstacle.closed,
      others: [obstacle.other],
    })
  }

  for room in 0..salon.rooms.size {
    var closed = MinuteSet.empty()
    for obstacle in blocking {
      if closes_room(salon, obstacle, room) { closed.add(obstacle.closed) }
    }

    for span in closed.spans { found.push(room_finding(salon, room, span, in_the_way)) }
  }

  found.sorted_by(finding => finding.span.start)
}

// Returns what would be left of the obstacles if everything in `cleared` were out of the way.
pub fn left_after(salon: Salon, in_the_way: [Obstacle], cleared: [Finding]) -> List<Obstacle> {
  var left = List<Obstacle>()
  for obstacle in in_the_way {
    var closed = MinuteSet.of(obstacle.closed)
    for finding in cleared {
      if finding.is_about(salon, obstacle) { closed.remove(finding.span) }
    }

    for span in closed.spans { left.push(Obstacle { ..obstacle, closed: span }) }
  }

  left
}
