// Generated days, and a slow model of the spec that goes minute by minute. It calls none of the
// program's rules.
import random
import ./appointments { Appointment }
import ./mentions { Identity, Mention }
import ./salon { Kind, Salon, Station }
import ./timetable { Day, Route, Stay }

// A short, crowded day, on which every rule comes into play.
pub fn small_day(edit rng: random.Rng, pet_count: Size) -> Day {
  room_count = rng.between(1, 3)
  var stations = List<Station>()
  for kind in Kind.all {
    count = if kind is :kennel { rng.between(0, 5) } else { rng.weighted([1.0, 12.0, 6.0]) else 0 }
    for _ in 0..count {
      stations.push(Station { name: "S{stations.size}", kind, room: rng.below(room_count) })
    }
  }

  var pets = List<Appointment>()
  for index in 0..pet_count {
    arrival = rng.below(12)
    (bath, dry, grooming) = (rng.below(4), rng.below(4), rng.below(4))
    pets.push(Appointment {
      name: "P{index}",
      arrival,
      pickup: arrival + max(1, bath + dry + grooming + rng.between(-1, 6)),
      bath,
      dry,
      grooming,
      identity: Identity("P{index}", [if rng.chance(0.5) { "cat" } else { "dog" }]),
      avoids: if rng.chance(0.3) { [Mention("dog")] } else { [] },
      contagion: if rng.chance(0.3) { "ringworm" } else { none },
    })
  }

  rooms: List<Text> = List.filled_by(room_count, room => "R{room}")
  Day { salon: Salon { sanitation: rng.below(4), rooms, stations }, pets }
}

pub fn minds(pet: Appointment, other: Appointment) -> Bool {
  pet.avoids.any(mention => other.identity.kinds.has(mention.text))
}

// Whether a pet that isn't in `routes` may spend this minute in this station.
pub fn may_be_in(day: Day, routes: [Route], pet: Appointment, station: Size, minute: Int) -> Bool {
  for index, other in day.pets {
    for stay in routes[index] {
      is_same_room = day.salon.stations[stay.station].room == day.salon.stations[station].room
      for theirs in stay.start..stay.end {
        if theirs == minute and is_same_room and (minds(pet, other) or minds(other, pet)) {
          return false
        }

        if stay.station != station { continue }
        earlier = if theirs < minute { other } else { pet }
        gap = if earlier.contagion is none { 0 } else { day.salon.sanitation }
        if (theirs - minute).abs() <= gap { return false }
      }
    }
  }

  true
}

// Whether the pet can get from its arrival to its pickup, given where it may be in each minute.
pub fn can_visit(salon: Salon, pet: Appointment, is_allowed: fn(Size, Int) -> Bool) -> Bool {
  stages = [(Kind.tub, pet.bath), (Kind.dryer, pet.dry), (Kind.grooming, pet.grooming)]
  var reached = Set.of([(Int(pet.arrival), 0)])
  for now in pet.arrival..=pet.pickup {
    for done in 0..=3 {
      if not reached.has((now, done)) { continue }
      if done < 3 and stages[done].1 == 0 { _ = reached.add((now, done + 1)) }
      for index, station in salon.stations {
        if station.kind is :kennel and is_allowed(index, now) { _ = reached.add((now + 1, done)) }
        if done == 3 or station.kind != stages[done].0 { continue }
        end = now + stages[done].1
        if List.filled_by(end - now, i => now + i).all(minute => is_allowed(index, minute)) {
          _ = reached.add((end, done + 1))
        }
      }
    }
  }

  reached.has((Int(pet.pickup), 3))
}

pub fn would_fit(day: Day, routes: [Route], pet: Appointment) -> Bool {
  can_visit(day.salon, pet, (station, minute) => may_be_in(day, routes, pet, station, minute))
}
