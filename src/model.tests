// Generated days, and a slow model of the spec that goes minute by minute. It calls none of the
// program's rules.
import random
import ./appointments { Appointment, Request }
import ./clock { Span }
import ./mentions { Identity, Mention }
import ./salon { Kind, Salon, Station }
import ./staff { Duty, Groomer, Shift }
import ./timetable { Day, Route, Stay }

// A short, crowded day, on which every rule comes into play.
pub fn small_day(edit rng: random.Rng, pet_count: Size) -> Day {
  room_count = rng.between(1, 3)
  var stations = List<Station>()
  for kind in Kind.all {
    count = if kind is :kennel { rng.between(0, 5) } else { rng.weighted([1.0, 12.0, 6.0]) else 0 }
    for _ in 0..count {
      stations.push(Station { name: "S{stations.size}", kind, room: rng.below(room_count) })
    }
  }

  var pets = List<Appointment>()
  for index in 0..pet_count {
    arrival = rng.below(12)
    (bath, dry, grooming) = (rng.below(4), rng.below(4), rng.below(4))
    pets.push(Appointment {
      name: "P{index}",
      arrival,
      pickup: arrival + max(1, bath + dry + grooming + rng.between(-1, 6)),
      bath,
      dry,
      grooming,
      identity: Identity("P{index}", [if rng.chance(0.5) { "cat" } else { "dog" }]),
      avoids: if rng.chance(0.3) { [Mention("dog")] } else { [] },
      contagion: if rng.chance(0.3) { "ringworm" } else { none },
    })
  }

  rooms: List<Text> = List.filled_by(room_count, room => "R{room}")
  Day { salon: Salon { sanitation: rng.below(4), rooms, stations }, pets }
}

// Up to three groomers, with breaks and shifts that touch. Some pets ask for one, or for a
// stranger.
fn add_staff(edit day: Day, edit rng: random.Rng) {
  var groomers = List<Groomer>()
  for index in 0..(rng.weighted([1.0, 8.0, 8.0, 6.0]) else 0) {
    var shifts = List<Shift>(), start = rng.below(3)
    for _ in 0..rng.between(1, 3) {
      end = start + rng.between(1, 18)
      does: Duty = if rng.chance(0.6) { :both } else { Duty.all[rng.below(3)] }
      shifts.push(Shift { start, end, does })
      start = end + rng.below(3)
    }

    groomers.push(Groomer { name: "G{index}", key: "g{index}", shifts })
  }

  for edit pet in day.pets {
    index = rng.below(groomers.size + 1)
    if rng.chance(0.25) { pet.asks_for = Request { name: "G{index}", key: "g{index}" } }
  }

  day.salon.staff = groomers
}

pub fn small_day_with(edit rng: random.Rng, pet_count: Size, has_staff: Bool) -> Day {
  var day = small_day(edit rng, pet_count)
  if has_staff { add_staff(edit day, edit rng) }
  day
}

pub fn minds(pet: Appointment, other: Appointment) -> Bool {
  pet.avoids.any(mention => other.identity.kinds.has(mention.text))
}

// Whether a pet that isn't in `routes` may spend this minute in this station.
pub fn may_be_in(day: Day, routes: [Route], pet: Appointment, station: Size, minute: Int) -> Bool {
  for index, other in day.pets {
    for stay in routes[index] {
      is_same_room = day.salon.stations[stay.station].room == day.salon.stations[station].room
      for theirs in stay.start..stay.end {
        if theirs == minute and is_same_room and (minds(pet, other) or minds(other, pet)) {
          return false
        }

        if stay.station != station { continue }
        earlier = if theirs < minute { other } else { pet }
        gap = if earlier.contagion is none { 0 } else { day.salon.sanitation }
        if (theirs - minute).abs() <= gap { return false }
      }
    }
  }

  true
}

// Whether the other pets leave this groomer free to spend this minute on one that isn't in
// `routes`.
pub fn may_touch(day: Day, routes: [Route], pet: Appointment, groomer: Size, minute: Int) -> Bool {
  for index, other in day.pets {
    for stay in routes[index] {
      if stay.groomer != groomer { continue }
      for theirs in stay.start..stay.end {
        earlier = if theirs < minute { other } else { pet }
        gap = if earlier.contagion is none { 0 } else { day.salon.sanitation }
        if (theirs - minute).abs() <= gap { return false }
      }
    }
  }

  true
}

fn is_on_duty(groomer: Groomer, pet: Appointment, kind: Kind, minute: Int) -> Bool {
  if kind is :grooming and pet.asks_for is some(request) and request.name != groomer.name {
    return false
  }

  shift = groomer.shifts.first_where(shift => shift.start <= minute < shift.end) else return false
  shift.does.word == "" or shift.does.word == kind.activity
}

// Each groomer that a stay could have, in the file's order, or just none if it needs nobody.
pub fn groomers_for(
  salon: Salon,
  pet: Appointment,
  stay: Stay,
  is_free: fn(Size, Int) -> Bool,
) -> List<Size?> {
  kind = salon.stations[stay.station].kind
  groomers = salon.staff else return [none]
  if kind is :dryer | :kennel { return [none] }

  minutes = List.filled_by(stay.end - stay.start, i => stay.start + i)
  var able = List<Size?>()
  for index, groomer in groomers {
    if minutes.all(minute => is_on_duty(groomer, pet, kind, minute) and is_free(index, minute)) {
      able.push(index)
    }
  }

  able
}

pub fn free_groomers(day: Day, routes: [Route], pet: Appointment, stay: Stay) -> List<Size?> {
  groomers_for(
    day.salon,
    pet,
    stay,
    (groomer, minute) => may_touch(day, routes, pet, groomer, minute),
  )
}

// Whether the pet can get from its arrival to its pickup, given where it may be and which groomers
// are free in each minute.
pub fn can_visit(
  salon: Salon,
  pet: Appointment,
  is_allowed: fn(Size, Int) -> Bool,
  is_free: fn(Size, Int) -> Bool,
) -> Bool {
  stages = [(Kind.tub, pet.bath), (Kind.dryer, pet.dry), (Kind.grooming, pet.grooming)]
  var reached = Set.of([(Int(pet.arrival), 0)])
  for now in pet.arrival..=pet.pickup {
    for done in 0..=3 {
      if not reached.has((now, done)) { continue }
      if done < 3 and stages[done].1 == 0 { _ = reached.add((now, done + 1)) }
      for index, station in salon.stations {
        if station.kind is :kennel and is_allowed(index, now) { _ = reached.add((now + 1, done)) }
        if done == 3 or station.kind != stages[done].0 { continue }
        end = now + stages[done].1
        stay = Stay { station: index, start: now, end }
        if List.filled_by(end - now, i => now + i).all(minute => is_allowed(index, minute))
            and not groomers_for(salon, pet, stay, is_free).is_empty() {
          _ = reached.add((end, done + 1))
        }
      }
    }
  }

  reached.has((Int(pet.pickup), 3))
}

pub fn would_fit(day: Day, routes: [Route], pet: Appointment) -> Bool {
  can_visit(
    day.salon,
    pet,
    (station, minute) => may_be_in(day, routes, pet, station, minute),
    (groomer, minute) => may_touch(day, routes, pet, groomer, minute),
  )
}

fn minutes_of(span: Span) -> List<Int> {
  List.filled_by(span.end - span.start, i => span.start + i)
}

// The stations of this kind that the pet could have for all of `span`, with any groomer it needs.
fn stations_for(day: Day, routes: [Route], pet: Appointment, kind: Kind, span: Span) -> List<Size> {
  stations: List<Size> = List.filled_by(day.salon.stations.size, station => station)
  stations.filter(station => {
    stay = Stay { station, start: span.start, end: span.end }
    day.salon.stations[station].kind == kind
      and minutes_of(span).all(minute => may_be_in(day, routes, pet, station, minute))
      and not free_groomers(day, routes, pet, stay).is_empty()
  })
}

// Every set of times at which a pet that isn't in `routes` could have its stages.
fn ways_to_work(day: Day, routes: [Route], pet: Appointment) -> List<List<Span>> {
  kennel_minutes = minutes_of(pet.visit()).filter(start => {
    not stations_for(day, routes, pet, :kennel, Span { start, end: start + 1 }).is_empty()
  })

  var ways: List<List<Span>> = [[]]
  for (kind, minutes) in [
    (Kind.tub, pet.bath),
    (Kind.dryer, pet.dry),
    (Kind.grooming, pet.grooming),
  ] {
    if minutes == 0 { continue }
    spans = minutes_of(pet.visit())
      .map(start => Span { start, end: start + minutes })
      .filter(
        span => span.end <= pet.pickup and not stations_for(day, routes, pet, kind, span).is_empty()
      )
    ways = ways.flat_map(way => {
      spans.filter(span => span.start >= (way.last()?.end else 0)).map(span => way + [span])
    })
  }

  ways.filter(way => minutes_of(pet.visit()).all(minute => {
    kennel_minutes.has(minute) or way.any(span => span.start <= minute < span.end)
  }))
}

// The times that the pet's stages should have. It's finished as early as it can be, then has the
// fewest minutes between bath and dryer, and then starts latest. That leaves no choice.
pub fn best_work(day: Day, routes: [Route], pet: Appointment) -> List<Span>? {
  ways = ways_to_work(day, routes, pet)
  ways.min_by(way => {
    wet = if pet.bath > 0 and pet.dry > 0 { way[1].start - way[0].end } else { 0 }
    (way.last()?.end else 0, wet, -(way.first()?.start else 0))
  })
}

pub fn work_in(day: Day, route: [Stay]) -> List<Span> {
  route.filter(stay => day.salon.stations[stay.station].kind != :kennel).map(stay => stay.span())
}

// The fewest stays in kennels that would get the pet through `wait`.
fn fewest_kennels(day: Day, routes: [Route], pet: Appointment, wait: Span) -> Int? {
  var fewest = Map.of_pairs([(wait.start, 0)])
  for start in wait.start..wait.end {
    so_far = fewest.get(start) else continue
    for end in start + 1..=wait.end {
      if stations_for(day, routes, pet, :kennel, Span { start, end }).is_empty() { break }
      fewest[end] = min(fewest.get(end) else so_far + 1, so_far + 1)
    }
  }

  fewest.get(wait.end)
}

// Whether each of the route's waits has as few changes of kennel as `routes` allow.
pub fn moves_least(day: Day, routes: [Route], pet: Appointment, route: [Stay]) -> Bool {
  for wait in route.split_where(stay => day.salon.stations[stay.station].kind != :kennel) {
    if wait.is_empty() { continue }
    span = Span { start: wait[0].start, end: wait[wait.size - 1].end }
    if fewest_kennels(day, routes, pet, span) != wait.size { return false }
  }

  true
}

// A day on which pets have time to spare, and so a choice of routes.
pub fn slack_day(edit rng: random.Rng, pet_count: Size, has_staff: Bool) -> Day {
  var day = small_day_with(edit rng, pet_count, has_staff)
  for edit pet in day.pets { pet.pickup += rng.below(10) }
  day
}
