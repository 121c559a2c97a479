// What the pets that are already booked put in the way of one that isn't.
import ./appointments { Appointment, are_incompatible }
import ./clock { Span }
import ./minute_set { MinuteSet }
import ./salon { Salon }
import ./timetable { Day, Route, Stay }

// A pet that's in the salon close enough in time to matter. `pet` is a position in Day.pets.
pub data Neighbor { pet: Size, is_incompatible: Bool }

pub type Cause =
  | occupied         // The other pet is in the station.
  | being_sanitized  // The other pet is contagious, and has just left the station.
  | needed_clean     // Our pet is contagious, and the other is about to enter the station.
  | incompatible     // The other pet is in the room.

// Because of `stay`, which is the pet `other`'s, its station is closed to our pet during `closed`.
// If the two are incompatible, so is the rest of that room.
pub data Obstacle { cause: Cause, other: Size, stay: Stay, closed: Span }

pub fn Obstacle.blocks(self, salon: Salon, stay: Stay) -> Bool {
  is_same_room = salon.stations[stay.station].room == salon.stations[@stay.station].room
  is_in_place = if @cause is :incompatible { is_same_room } else { stay.station == @stay.station }
  is_in_place and @closed.overlaps(stay.span())
}

pub fn neighbors(day: Day, pet: Appointment) -> List<Neighbor> {
  sanitation = day.salon.sanitation
  around_visit = Span { start: pet.arrival - sanitation, end: pet.pickup + sanitation }
  var found = List<Neighbor>()
  for index, other in day.pets {
    if other.visit().overlaps(around_visit) {
      found.push(Neighbor { pet: index, is_incompatible: are_incompatible(pet, other) })
    }
  }

  found
}

// Lists the obstacles during the visit of `pet`, whose own route in `routes` has to be empty.
pub fn list(day: Day, routes: [Route], pet: Appointment, nearby: [Neighbor]) -> List<Obstacle> {
  sanitation = day.salon.sanitation
  var found = List<Obstacle>()
  for neighbor in nearby {
    other = neighbor.pet
    for stay in routes[other] {
      cause: Cause = if neighbor.is_incompatible { :incompatible } else { :occupied }
      found.push(Obstacle { cause, other, stay, closed: stay.span() })
      if day.pets[other].is_contagious() {
        closed = Span { start: stay.end, end: stay.end + sanitation }
        found.push(Obstacle { cause: :being_sanitized, other, stay, closed })
      }

      if pet.is_contagious() {
        // The sanitation can't start before our pet arrives, which also keeps it within the day.
        closed = Span { start: max(stay.start - sanitation, pet.arrival), end: stay.start }
        found.push(Obstacle { cause: :needed_clean, other, stay, closed })
      }
    }
  }

  found.retain(obstacle => obstacle.closed.overlaps(pet.visit()))
  found
}

// Returns, for each station, the minutes of the pet's visit when it may be there.
pub fn openings(salon: Salon, pet: Appointment, in_the_way: [Obstacle]) -> List<MinuteSet> {
  var rooms = List.filled(salon.rooms.size, MinuteSet.of(pet.visit()))
  for obstacle in in_the_way {
    if obstacle.cause is :incompatible {
      rooms[salon.stations[obstacle.stay.station].room].remove(obstacle.closed)
    }
  }

  var stations: List<MinuteSet> = salon.stations.map(station => rooms[station.room])
  for obstacle in in_the_way { stations[obstacle.stay.station].remove(obstacle.closed) }
  stations
}
