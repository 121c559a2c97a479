import random
import ./model
import ./samples { day_of, route_of, staffed_day }
import ./search

test "sanitation for a booking just after midnight isn't put in the day before" {
  day = day_of(["Rex,dog,0:00,0:20,10,10,,,", "Bo,dog,0:00,0:05,,5,,,ringworm"])
  expect text(search.schedule(day, tries: 0))
    .contains("00:00-00:10  Dryer (Wash) would have to be sanitized after Bo, in time for Rex")
}

test "each pet is listed once, with its stays or with a reason" (seed: u64) {
  var rng = random.new(seed)
  day = model.small_day_with(edit rng, 8, has_staff: each(false, true))
  plan = search.schedule(day, tries: 10)
  printed = text(plan)
  (above_pets, _) = printed.cut_text("== By pet ==")
  for index, pet in day.pets {
    heading = "\n{pet.name}, {pet.visit().text()}"
    expect printed.count(heading) == 1 and printed.contains(pet_heading(pet) + "  ")
    expect above_pets.contains(heading) == plan.routes[index].is_empty()
  }
}

test "a line isn't given if clearing another would be enough" {
  salon_text = """
    \{"sanitation_minutes": 0, "rooms": [
      \{"name": "Back", "kennels": ["K1", "K2", "K3"]}, \{"name": "Front", "tables": ["Table"]}
    ]}
    """
  pets = [
    "Rex,dog,9:20,10:10,,,10,,",
    "Bo,dog,9:20,9:30,,,10,,",
    "Pip,dog,9:00,9:40,,,10,,",
    "Milo,cat,9:20,9:50,,,10,dogs,",
  ]
  expect text(search.schedule(day_of(pets, salon_text), tries: 50))
    .contains("except that:\n  09:10-10:10  Milo can't share Back with Pip, Rex\n\n")
}

// A printed line, with the pets that it ends with taken apart from its wording.
data Printed { span: Span, wording: Text, others: List<Text> }

fn printed_obstacles(entry: Str) -> List<Printed> {
  entry.lines().filter_map(printed => {
    (times, some(sentence)) = printed.trim().cut_text("  ") else return none
    (before_names, _) = sentence.cut_text(", P")
    (wording, _) = before_names.cut_last(' ')
    Printed {
      span: Span { start: try clock.parse(times[..5]), end: try clock.parse(times[6..]) },
      wording,
      others: sentence[wording.size + 1..].split_text(", ").map(name => copy name),
    }
  })
}

// Everything that a line could truly say about why the pet can't be in this station in this minute,
// as a wording and a name. It's worked out from the timetable alone.
fn truths(plan: Timetable, pet: Appointment, station: Size, minute: Int) -> List<(Text, Text)> {
  salon = plan.day.salon
  room = salon.stations[station].room
  place = "S{station} (R{room})"
  var found = List<(Text, Text)>()
  for index, other in plan.day.pets {
    for stay in plan.routes[index] {
      is_there = stay.start <= minute < stay.end
      if is_there and (model.minds(pet, other) or model.minds(other, pet)) {
        if salon.stations[stay.station].room == room {
          found.push(("{pet.name} can't share R{room} with", other.name))
        }
      } else if stay.station != station {
        continue
      } else if is_there {
        found.push(("{place} is taken by", other.name))
      } else if other.contagion is not none and 0 <= minute - stay.end < salon.sanitation {
        found.push(("{place} is blocked for sanitation after", other.name))
      } else if pet.contagion is not none and 0 < stay.start - minute <= salon.sanitation {
        found.push(("{place} would have to be sanitized after {pet.name}, in time for", other.name))
      }
    }
  }

  found
}

// The same, about why this groomer can't work on it.
fn groomer_truths(
  plan: Timetable,
  pet: Appointment,
  groomer: Size,
  minute: Int,
) -> List<(Text, Text)> {
  sanitation = plan.day.salon.sanitation
  var found = List<(Text, Text)>()
  for index, other in plan.day.pets {
    for stay in plan.routes[index] {
      if stay.groomer != groomer {
        continue
      } else if stay.start <= minute < stay.end {
        found.push(("G{groomer} is busy with", other.name))
      } else if other.contagion is not none and 0 <= minute - stay.end < sanitation {
        found.push(("G{groomer} is washing up after", other.name))
      } else if pet.contagion is not none and 0 < stay.start - minute <= sanitation {
        found.push(("G{groomer} would have to wash up after {pet.name}, in time for", other.name))
      }
    }
  }

  found
}

fn Printed.says(self, truth: (Text, Text), minute: Int) -> Bool {
  @span.start <= minute < @span.end and @wording == truth.0 and @others.has(truth.1)
}

fn are_cleared(found: [(Text, Text)], cleared: [Printed], minute: Int) -> Bool {
  found.all(truth => cleared.any(printed => printed.says(truth, minute)))
}

fn fits_once_cleared(plan: Timetable, pet: Appointment, cleared: [Printed]) -> Bool {
  model.can_visit(
    plan.day.salon,
    pet,
    (station, minute) => are_cleared(truths(plan, pet, station, minute), cleared, minute),
    (groomer, minute) => are_cleared(groomer_truths(plan, pet, groomer, minute), cleared, minute),
  )
}

fn expect_true(plan: Timetable, pet: Appointment, printed: Printed) {
  var seen = Set<Text>()
  for minute in printed.span.start..printed.span.end {
    salon = plan.day.salon
    found = List.filled_by(salon.stations.size, station => truths(plan, pet, station, minute))
      + List.filled_by(salon.groomers().size, groomer => groomer_truths(plan, pet, groomer, minute))
    here = found.flat_map(some_truths => some_truths.filter(truth => truth.0 == printed.wording))
    expect here.any(truth => printed.says(truth, minute))
    if printed.wording.contains("can't share") and pet.arrival <= minute < pet.pickup {
      expect here.all(truth => printed.says(truth, minute))
    }

    seen.extend(here.map(truth => truth.1))
  }

  expect printed.others.all(name => seen.has(name))
}

// A line that isn't needed is rare, so each seed makes several days.
fn expect_good_lines(seed: u64, has_staff: Bool, cancelled: [Size] = []) {
  var rng = random.new(seed)
  for _ in 0..5 {
    day = model.small_day_with(edit rng, 10, has_staff)
    plan = search.cancel(search.schedule(day, tries: 0), cancelled)
    for index, pet in plan.day.pets {
      if not plan.routes[index].is_empty() or cancelled.has(index) { continue }
      entry = left_off_entry(plan, pet)
      if not entry.contains("It would fit, except that:") { continue }

      lines = printed_obstacles(entry)
      expect not lines.is_empty() and fits_once_cleared(plan, pet, lines)
      for at, printed in lines {
        expect_true(plan, pet, printed)
        expect not fits_once_cleared(plan, pet, lines[..at] + lines[at + 1..])
      }
    }
  }
}

test "the printed lines are true, enough to clear, and each of them matters" (seed: u64) {
  expect_good_lines(seed, has_staff: false)
}

test "so are the lines on a day with groomers" (seed: u64) {
  expect_good_lines(seed, has_staff: true)
}

test "so are the lines once some pets are cancelled" (seed: u64, has_staff: Bool) {
  expect_good_lines(seed, has_staff, cancelled: [0, 1, 2])
}

// Whether the lines are about just the same pets' stays, are enough to clear, and each matters.
fn still_hold(before: Timetable, plan: Timetable, pet: Appointment, lines: [Printed]) -> Bool {
  for index, other in plan.day.pets {
    if plan.routes[index] == before.routes[index] { continue }
    was_let_in = before.routes[index].is_empty()
    if was_let_in or lines.any(printed => printed.others.has(other.name)) { return false }
  }

  for at in 0..lines.size {
    if fits_once_cleared(plan, pet, lines[..at] + lines[at + 1..]) { return false }
  }

  fits_once_cleared(plan, pet, lines)
}

test "a cancellation leaves a pet's lines as they were, if they still hold" (
  seed: u64,
  has_staff: Bool,
) {
  var rng = random.new(seed)
  before = search.schedule(model.small_day_with(edit rng, 10, has_staff), tries: 0)
  for cancelled in 0..5 {
    plan = search.cancel(before, [cancelled])
    for index, pet in plan.day.pets {
      if not plan.is_left_off(index) { continue }
      lines = printed_obstacles(left_off_entry(before, pet))
      expect printed_obstacles(left_off_entry(plan, pet)) == lines
        or not still_hold(before, plan, pet, lines)
    }
  }
}

test "each thing that the salon lacks is named" {
  day = day_of(["Rex,dog,9:00,10:00,5,5,5,,"], `{"sanitation_minutes": 0, "rooms": []}`)
  expect text(search.schedule(day)).ends_with("""
    Rex, 09:00-10:00
      The salon has no tub.
      The salon has no dryer.
      The salon has no table.
      It would have to wait, and the salon has no kennel.

    """)
}

// What the printed timetable of a station says about this minute.
fn printed_for(entry: Str, minute: Int) -> List<Text> {
  entry.lines().filter_map(printed => {
    (times, some(what)) = printed.trim().cut_text("  ") else return none
    is_now = (try clock.parse(times[..5])) <= minute < (try clock.parse(times[6..]))
    if is_now { copy what } else { none }
  })
}

// What it should say, going by the pets' routes.
fn due_in(plan: Timetable, station: Size, minute: Int) -> List<Text> {
  for index, pet in plan.day.pets {
    stays = plan.routes[index].filter(stay => stay.station == station)
    last = stays.last_where(stay => stay.start <= minute) else continue
    if minute < last.end { return [pet.name] }

    clean_at = last.end + plan.day.salon.sanitation
    is_back_soon = stays.any(stay => last.end <= stay.start < clean_at)
    if pet.contagion is not none and minute < clean_at {
      return [if is_back_soon { "KEEP EMPTY for {pet.name}" } else { "SANITIZE after {pet.name}" }]
    }
  }

  []
}

test "each station's printed timetable is right in every minute" (seed: u64) {
  var rng = random.new(seed)
  plan = search.schedule(model.small_day(edit rng, 10), tries: 10)
  (_, after_title) = text(plan).cut_text("== By station ==\n\n")
  entries = (after_title else "").split_text("\n\n")
  for index, station in plan.day.salon.stations {
    expect entries[index].starts_with("{station.name} (R{station.room})\n")
    for minute in 0..40 {
      expect printed_for(entries[index], minute) == due_in(plan, index, minute)
    }
  }
}

test "a kennel is sanitized if there's just time before its pet comes back" {
  day = day_of(["Rex,dog,0:00,0:30,15,,,,fleas"])
  plan = Timetable.of(day, [route_of(day, "0 W1 5 Tub 20 W1 30")]) else panic("it keeps the rules")
  expect text(plan).contains("00:05-00:20  SANITIZE after Rex\n  00:20-00:30  Rex\n")
}

// What a groomer's timetable should say about this minute, going by the pets' routes.
fn due_from(plan: Timetable, groomer: Size, minute: Int) -> List<Text> {
  for index, pet in plan.day.pets {
    stays = plan.routes[index].filter(stay => stay.groomer == groomer)
    last = stays.last_where(stay => stay.start <= minute) else continue
    station = plan.day.salon.stations[last.station]
    if minute < last.end { return ["{pet.name}, {station.name} (R{station.room})"] }

    clean_at = last.end + plan.day.salon.sanitation
    is_back_soon = stays.any(stay => last.end <= stay.start < clean_at)
    if pet.contagion is not none and minute < clean_at {
      return [if is_back_soon { "KEEP FREE for {pet.name}" } else { "WASH UP after {pet.name}" }]
    }
  }

  []
}

test "each groomer's printed timetable is right in every minute" (seed: u64) {
  var rng = random.new(seed)
  plan = search.schedule(model.small_day_with(edit rng, 10, has_staff: true), tries: 10)
  (_, after_title) = text(plan).cut_text("== By groomer ==\n\n")
  expect (after_title is none) == plan.day.salon.groomers().is_empty()
  entries = (after_title else "").split_text("\n\n")
  for index, groomer in plan.day.salon.groomers() {
    expect entries[index].starts_with("{groomer.name}, ")
    for minute in 0..40 {
      expect printed_for(entries[index], minute) == due_from(plan, index, minute)
    }
  }
}

test "a groomer who goes straight on with a pet has no gap, and may wash up past midnight" {
  day = staffed_day(["Rex,dog,23:30,23:50,10,,10,,fleas,"], ["Ann,23:00,23:50,"])
  expect text(search.schedule(day)).ends_with("""
    Ann, 23:00-23:50
      23:30-23:40    Rex, Tub (Wash)
      23:40-23:50    Rex, Table (Front)
      23:50-00:05+1  WASH UP after Rex

    """)
}

test "a groomer washes up if there's just time before going back to the pet" {
  day = staffed_day(["Rex,dog,0:00,0:35,10,15,10,,fleas,"], ["Ann,0:00,1:00,"])
  expect text(search.schedule(day)).contains("00:10-00:25  WASH UP after Rex\n  00:25-00:35  Rex, ")
}

test "cancelled pets are listed by arrival, and aren't counted" {
  day = day_of([
    "Bo,dog,10:00,10:10,10,,,,",
    "Rex,dog,9:00,9:10,10,,,,fleas",
    "Pip,dog,8:00,8:05,10,,,,",
    "Ace,dog,10:00,10:10,10,,,,",
  ])
  plan = search.cancel(search.schedule(day), [3, 0, 1])
  expect text(plan).starts_with("""
    Scheduled 0 of 1 appointment.

    == Cancelled ==

    Rex, 09:00-09:10, CONTAGIOUS (fleas)

    Bo, 10:00-10:10

    Ace, 10:00-10:10

    == Left off ==

    Pip, 08:00-08:05
      The work takes 10 minutes, but pickup is only 5 after arrival.
      This timetable has room for it if pickup is at 08:10.

    == By station ==
    """)
}

// The first lines of the entries in a section of the report.
fn headings_under(printed: Str, title: Str) -> List<Text> {
  (_, some(rest)) = printed.cut_text("\n== {title} ==\n\n") else return []
  (body, _) = rest.cut_text("\n== ")
  body.split_text("\n\n").map(entry => copy entry.lines()[0])
}

test "the newly booked are just those who go from left off to the timetable" (
  seed: u64,
  has_staff: Bool,
) {
  var rng = random.new(seed)
  before = search.schedule(model.small_day_with(edit rng, 10, has_staff), tries: 10)
  turned_away = headings_under(text(before), "Left off")
  var cancelled = List<Size>()
  for _ in 0..5 {
    printed = text(search.cancel(before, cancelled))
    let_in = headings_under(printed, "By pet").filter(heading => turned_away.has(heading))
    expect headings_under(printed, "Booked after a cancellation") == let_in
    expect printed.contains("Booked after") == not let_in.is_empty()
    cancelled.push(rng.below(before.day.pets.size))
  }
}

type HalfHours = Int where 0 <= it < 47

// A time that lacks its pm is a valid one, so this is all that can catch it.
test "just the arrivals and shifts before 06:00 are pointed out, in order" (
  arrival: HalfHours,
  shifts: List<(Bool, HalfHours)>,
) {
  var rows = List<Text>(), starts = Map<Text, List<Int>>()
  for (is_ann, half_hours) in shifts {
    (name, start) = (if is_ann { "Ann" } else { "Bea" }, half_hours * 30 + 29 * (half_hours % 2))
    if starts.get(name) is some(others) and others.has(start) { continue }
    starts.get_or_insert(name, []).push(start)
    rows.push("{name},{clock.format(start)},{clock.format(start + 1)},")
  }

  var expected = List<Text>()
  arrives = clock.format(arrival * 30)
  if arrives < "06:00" {
    expected.push("Rex arrives at {arrives}. If that's pm, say so.")
  }

  for name, times in starts {
    for time in times.sorted().map(start => clock.format(start)) {
      if time < "06:00" {
        expected.push("{name} starts at {time}. If that's pm, say so.")
      }
    }
  }

  day = staffed_day(["Rex,dog,{arrives},23:59,,,,,,"], rows.map(row => row[..]))
  expect headings_under(text(search.schedule(day)), "Check the appointments") == expected
}
