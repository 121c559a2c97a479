// What the pets that are already booked put in the way of one that isn't.
part proofs/obstacles

import ./appointments { Appointment, are_incompatible, cannot_be_near }
import ./clock { Span }
import ./minute_set { MinuteSet }
import ./salon { Kind, Salon }
import ./timetable {
  Day, Route, Stay, get_along, is_during, is_room_for, is_visit, keeps_rules, room_of,
}

// A pet that's in the salon close enough in time to matter. `pet` is a position in Day.pets.
pub data Neighbor { pet: Size, is_incompatible: Bool }

pub type Cause =
  | occupied         // The other pet is in the station.
  | being_sanitized  // The other pet is contagious, and has just left the station.
  | needed_clean     // Our pet is contagious, and the other is about to enter the station.
  | incompatible     // The other pet is in the room.
  | busy             // The groomer is working on the other pet.
  | washing_up       // The other pet is contagious, and the groomer has just finished with it.
  | needed_washed    // Our pet is contagious, and the groomer is about to start on the other.

pub fn Cause.is_about_groomer(self) -> Bool { self is :busy | :washing_up | :needed_washed }

// Because of `stay`, which is the pet `other`'s, its station is closed to our pet during `closed`.
// If the two are incompatible, so is the rest of that room. A cause that's about the stay's groomer
// closes just that groomer.
pub data Obstacle { cause: Cause, other: Size, stay: Stay, closed: Span }

// Whether this cause, on account of `stay`, applies to `station`.
pub spec fn reaches_station(salon: Salon, stay: Stay, cause: Cause, station: Int) -> Bool {
  (not cause.is_about_groomer() and station == stay.station)
    or (cause is :incompatible and salon.stations.get(station)?.room == room_of(salon, stay))
}

pub spec fn reaches_groomer(stay: Stay, cause: Cause, groomer: Int) -> Bool {
  cause.is_about_groomer() and stay.groomer is some(theirs) and theirs == groomer
}

// Whether it applies to the station or the groomer of `ours`, which is a stay of our pet's.
pub spec fn reaches(salon: Salon, stay: Stay, cause: Cause, ours: Stay) -> Bool {
  reaches_station(salon, stay, cause, ours.station)
    or (ours.groomer is some(groomer) and reaches_groomer(stay, cause, groomer))
}

pub spec fn Obstacle.closes(self, salon: Salon, ours: Stay, minute: Int) -> Bool {
  @closed.contains(minute) and reaches(salon, @stay, @cause, ours)
}

pub spec fn is_open(salon: Salon, in_the_way: [Obstacle], ours: Stay, minute: Int) -> Bool {
  every obstacle in in_the_way { not obstacle.closes(salon, ours, minute) }
}

pub spec fn is_station_open(
  salon: Salon,
  in_the_way: [Obstacle],
  station: Int,
  minute: Int,
) -> Bool {
  every obstacle in in_the_way {
    not (obstacle.closed.contains(minute)
      and reaches_station(salon, obstacle.stay, obstacle.cause, station))
  }
}

pub spec fn is_groomer_free(in_the_way: [Obstacle], groomer: Int, minute: Int) -> Bool {
  every obstacle in in_the_way {
    not (obstacle.closed.contains(minute)
      and reaches_groomer(obstacle.stay, obstacle.cause, groomer))
  }
}

pub spec fn is_clear(salon: Salon, in_the_way: [Obstacle], route: [Stay]) -> Bool {
  every stay in route {
    every minute in stay.start..stay.end { is_open(salon, in_the_way, stay, minute) }
  }
}

pub spec fn avoids(salon: Salon, route: [Stay], obstacle: Obstacle) -> Bool {
  every stay in route {
    every minute in stay.start..stay.end { not obstacle.closes(salon, stay, minute) }
  }
}

pub spec fn Obstacle.is_in(self, salon: Salon) -> Bool {
  @stay.station < salon.stations.size
    and if @cause.is_about_groomer() {
      @stay.groomer is some(groomer) and groomer < salon.groomers().size
    }
}

pub spec fn are_in_salon(salon: Salon, in_the_way: [Obstacle]) -> Bool {
  every obstacle in in_the_way { obstacle.is_in(salon) }
}

// What each cause means: that `other`, in `stay`, keeps `pet` out in this minute.
pub spec fn keeps_out(
  salon: Salon,
  pet: Appointment,
  other: Appointment,
  stay: Stay,
  cause: Cause,
  minute: Int,
) -> Bool {
  must_be_apart = cannot_be_near(pet, other) or cannot_be_near(other, pet)
  is_just_after = other.contagion is not none and 0 <= minute - stay.end < salon.sanitation
  is_just_before = pet.contagion is not none and 0 < stay.start - minute <= salon.sanitation
  match cause {
    :occupied => not must_be_apart and is_during(stay, minute)
    :incompatible => must_be_apart and is_during(stay, minute)
    :being_sanitized => is_just_after
    :needed_clean => is_just_before
    :busy => stay.groomer is not none and is_during(stay, minute)
    :washing_up => stay.groomer is not none and is_just_after
    :needed_washed => stay.groomer is not none and is_just_before
  }
}

spec fn is_in_day(salon: Salon, stay: Stay) -> Bool {
  0 <= stay.start < stay.end < clock.minutes_per_day
    and stay.station < salon.stations.size
    and if stay.groomer is some(groomer) { groomer < salon.groomers().size }
}

spec fn Obstacle.is_sound(self, salon: Salon, pet: Appointment, other: Appointment) -> Bool {
  @is_in(salon) and @closed.start >= 0 and every minute in @closed.start..@closed.end {
    keeps_out(salon, pet, other, @stay, @cause, minute)
  }
}

pub spec fn is_real(day: Day, routes: [Route], pet: Appointment, obstacle: Obstacle) -> Bool {
  obstacle.other < min(routes.size, day.pets.size)
    and routes[obstacle.other].has(obstacle.stay)
    and obstacle.is_sound(day.salon, pet, day.pets[obstacle.other])
}

// Whether `found` has every way in which this stay of another pet's keeps ours out.
pub spec fn accounts_for(
  day: Day,
  pet: Appointment,
  found: [Obstacle],
  other: Int,
  stay: Stay,
) -> Bool {
  0 <= other < day.pets.size and every cause: Cause {
    every minute in pet.arrival..pet.pickup {
      if keeps_out(day.salon, pet, day.pets[other], stay, cause, minute) {
        any obstacle in found {
          obstacle.cause == cause
            and obstacle.other == other
            and obstacle.stay == stay
            and obstacle.closed.contains(minute)
        }
      }
    }
  }
}

// Whether `found` is all that `routes` put in the pet's way, and nothing else.
pub spec fn are_obstacles(day: Day, routes: [Route], pet: Appointment, found: [Obstacle]) -> Bool {
  (every obstacle in found {
    is_real(day, routes, pet, obstacle) and obstacle.closed.start < obstacle.closed.end
  })
    and every other in 0..routes.size {
      every stay in routes[other] { accounts_for(day, pet, found, other, stay) }
    }
}

spec fn is_nearby(salon: Salon, pet: Appointment, other: Appointment) -> Bool {
  other.arrival < pet.pickup + salon.sanitation and pet.arrival < other.pickup + salon.sanitation
}

spec fn Neighbor.is_of(self, day: Day, pet: Appointment) -> Bool {
  @pet < day.pets.size
    and @is_incompatible
      == (cannot_be_near(pet, day.pets[@pet]) or cannot_be_near(day.pets[@pet], pet))
}

pub spec fn are_neighbors(day: Day, pet: Appointment, nearby: [Neighbor]) -> Bool {
  (every neighbor in nearby { neighbor.is_of(day, pet) })
    and (every j in 0..nearby.size {
      every i in 0..j { nearby[i].pet < nearby[j].pet }
    })
    and every index in 0..day.pets.size {
      if is_nearby(day.salon, pet, day.pets[index]) {
        any neighbor in nearby { neighbor.pet == index }
      }
    }
}

pub fn Obstacle.blocks(self, salon: Salon, stay: Stay) -> Bool {
  proved require max(stay.station, @stay.station) < salon.stations.size
  claim if not result {
    every minute in stay.start..stay.end { not @closes(salon, stay, minute) }
  }

  claim never panics

  is_same_room = salon.stations[stay.station].room == salon.stations[@stay.station].room
  is_reached = match @cause {
    :occupied | :being_sanitized | :needed_clean => stay.station == @stay.station
    :incompatible => is_same_room
    :busy | :washing_up | :needed_washed => stay.groomer == @stay.groomer
  }

  is_reached and @closed.overlaps(stay.span())
}

pub fn leave_clear(salon: Salon, in_the_way: [Obstacle], route: [Stay]) -> Bool {
  proved require are_in_salon(salon, in_the_way)
  proved require every stay in route { stay.station < salon.stations.size }
  claim if result { is_clear(salon, in_the_way, route) }
  claim never panics

  in_the_way.all(obstacle => route.all(stay => not obstacle.blocks(salon, stay)))
}

pub fn neighbors(day: Day, pet: Appointment) -> List<Neighbor> {
  claim are_neighbors(day, pet, result)
  claim never panics

  sanitation = day.salon.sanitation
  around_visit = Span { start: pet.arrival - sanitation, end: pet.pickup + sanitation }
  var found = List<Neighbor>()
  for index, other in day.pets {
    if other.visit().overlaps(around_visit) {
      found.push(Neighbor { pet: index, is_incompatible: are_incompatible(pet, other) })
    }
  }

  found
}

// Adds an obstacle at the stay's station and one for any groomer, if `closed` is during the visit.
fn add_pair(edit found: List<Obstacle>, visit: Span, at_station: Obstacle, for_groomer: Cause) {
  claim every obstacle in old found { found.has(obstacle) }
  claim every obstacle in found {
    (old found).has(obstacle)
      or (at_station.closed.overlaps(visit)
        and (obstacle == at_station
          or (at_station.stay.groomer is not none
            and obstacle == Obstacle { ..at_station, cause: for_groomer })))
  }

  claim if at_station.closed.overlaps(visit) {
    found.has(at_station)
      and (at_station.stay.groomer is none
        or found.has(Obstacle { ..at_station, cause: for_groomer }))
  }

  claim never panics

  if not at_station.closed.overlaps(visit) { return }
  found.push(at_station)
  if at_station.stay.groomer is not none {
    found.push(Obstacle { ..at_station, cause: for_groomer })
  }
}

fn add_for_stay(
  edit found: List<Obstacle>,
  day: Day,
  pet: Appointment,
  neighbor: Neighbor,
  stay: Stay,
) {
  proved require neighbor.is_of(day, pet) and is_in_day(day.salon, stay)
  claim every obstacle in old found { found.has(obstacle) }
  claim every obstacle in found {
    (old found).has(obstacle)
      or (obstacle.other == neighbor.pet
        and obstacle.stay == stay
        and obstacle.is_sound(day.salon, pet, day.pets[neighbor.pet])
        and obstacle.closed.start < obstacle.closed.end)
  }

  claim accounts_for(day, pet, found, neighbor.pet, stay)
  claim never panics

  other = neighbor.pet
  sanitation = day.salon.sanitation
  cause: Cause = if neighbor.is_incompatible { :incompatible } else { :occupied }
  add_pair(edit found, pet.visit(), Obstacle { cause, other, stay, closed: stay.span() }, :busy)
  if day.pets[other].is_contagious() {
    closed = Span { start: stay.end, end: stay.end + sanitation }
    after = Obstacle { cause: :being_sanitized, other, stay, closed }
    add_pair(edit found, pet.visit(), after, :washing_up)
  }

  if pet.is_contagious() {
    // The sanitation can't start before our pet arrives, which also keeps it within the day.
    closed = Span { start: max(stay.start - sanitation, pet.arrival), end: stay.start }
    before = Obstacle { cause: :needed_clean, other, stay, closed }
    add_pair(edit found, pet.visit(), before, :needed_washed)
  }
}

// Lists the obstacles during the visit of `pet`, whose own route in `routes` has to be empty.
pub fn list(day: Day, routes: [Route], pet: Appointment, nearby: [Neighbor]) -> List<Obstacle> {
  proved require keeps_rules(day, routes) and are_neighbors(day, pet, nearby)
  claim are_obstacles(day, routes, pet, result)
  claim never panics

  proof stays_are_within_visits(day, routes)
  var found = List<Obstacle>()
  for done, neighbor in nearby {
    invariant every obstacle in found {
      is_real(day, routes, pet, obstacle) and obstacle.closed.start < obstacle.closed.end
    }

    invariant every i in 0..done {
      every stay in routes[nearby[i].pet] { accounts_for(day, pet, found, nearby[i].pet, stay) }
    }

    other = neighbor.pet
    for at, stay in routes[other] {
      invariant every i in 0..at { accounts_for(day, pet, found, other, routes[other][i]) }

      add_for_stay(edit found, day, pet, neighbor, stay)
    }
  }

  found
}

// Returns, for each station, the minutes of the pet's visit when it may be there.
pub fn openings(salon: Salon, pet: Appointment, in_the_way: [Obstacle]) -> List<MinuteSet> {
  proved require are_in_salon(salon, in_the_way)
  claim result.size == salon.stations.size
  claim every station in 0..result.size {
    every minute: Int {
      result[station].contains(minute)
        == (pet.arrival <= minute < pet.pickup
          and is_station_open(salon, in_the_way, station, minute))
    }
  }

  claim never panics

  var rooms = List.filled(salon.rooms.size, MinuteSet.of(pet.visit()))
  for done, obstacle in in_the_way {
    invariant rooms.size == salon.rooms.size
    invariant every room in 0..rooms.size {
      every minute: Int {
        rooms[room].contains(minute)
          == (pet.arrival <= minute < pet.pickup and every i in 0..done {
            not (in_the_way[i].cause is :incompatible
              and room_of(salon, in_the_way[i].stay) == room
              and in_the_way[i].closed.contains(minute))
          })
      }
    }

    if obstacle.cause is :incompatible {
      rooms[salon.stations[obstacle.stay.station].room].remove(obstacle.closed)
    }
  }

  var stations: List<MinuteSet> = salon.stations.map(station => rooms[station.room])
  for done, obstacle in in_the_way {
    invariant stations.size == salon.stations.size
    invariant every station in 0..stations.size {
      every minute: Int {
        stations[station].contains(minute)
          == (rooms[salon.stations[station].room].contains(minute) and every i in 0..done {
            not (not in_the_way[i].cause.is_about_groomer()
              and in_the_way[i].stay.station == station
              and in_the_way[i].closed.contains(minute))
          })
      }
    }

    if not obstacle.cause.is_about_groomer() {
      stations[obstacle.stay.station].remove(obstacle.closed)
    }
  }

  stations
}

// Returns, for each groomer, the minutes when they could do this kind of work on the pet.
pub fn groomer_openings(
  salon: Salon,
  pet: Appointment,
  kind: Kind,
  in_the_way: [Obstacle],
) -> List<MinuteSet> {
  proved require are_in_salon(salon, in_the_way)
  claim result.size == salon.groomers().size
  claim every groomer in 0..result.size {
    every minute: Int {
      result[groomer].contains(minute)
        == (salon.groomers()[groomer].may_do(pet, kind, minute)
          and is_groomer_free(in_the_way, groomer, minute))
    }
  }

  claim never panics

  var groomers: List<MinuteSet> = salon.groomers().map(groomer => groomer.hours(pet, kind))
  for done, obstacle in in_the_way {
    invariant every groomer in 0..groomers.size {
      every minute: Int {
        groomers[groomer].contains(minute)
          == (salon.groomers()[groomer].may_do(pet, kind, minute) and every i in 0..done {
            not (reaches_groomer(in_the_way[i].stay, in_the_way[i].cause, groomer)
              and in_the_way[i].closed.contains(minute))
          })
      }
    }

    if obstacle.cause.is_about_groomer() and obstacle.stay.groomer is some(groomer) {
      groomers[groomer].remove(obstacle.closed)
    }
  }

  groomers
}
