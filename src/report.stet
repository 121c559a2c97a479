// Words a timetable for the manager.
part proofs/report

import printf
import unicode
import ./appointments { Appointment }
import ./clock { Span }
import ./findings { Finding }
import ./obstacles
import ./reasons { Reason }
import ./salon { Salon }
import ./timetable { Day, Stay, Timetable }
import ./warnings

// Names come from the files, so they may hold control characters. `rows` escapes them too.
fn line(text: Str) -> Text { printf.replace_control_chars(text) + "\n" }

// The empty first column indents the others.
fn rows(cells: [List<Text>]) -> Text { unicode.format_table(cells.map(row => [""] + row), []) }

fn section(title: Str, entries: [Text]) -> Text {
  claim every entry in entries { result.contains(entry) }

  if entries.is_empty() { "" } else { "\n== {title} ==\n\n{entries.join("\n")}" }
}

fn station_name(salon: Salon, index: Size) -> Text {
  station = salon.stations[index]
  "{station.name} ({salon.rooms[station.room]})"
}

fn pet_heading(pet: Appointment) -> Text {
  warning = if pet.contagion is some(illness) { ", CONTAGIOUS ({illness})" } else { "" }
  line("{pet.name}, {pet.visit().text()}{warning}")
}

fn with_groomer(salon: Salon, stay: Stay) -> Text {
  if stay.groomer is some(groomer) { " with {salon.groomers()[groomer].name}" } else { "" }
}

fn pet_entry(timetable: Timetable, pet: Size) -> Text {
  salon = timetable.day.salon
  pet_heading(timetable.day.pets[pet]) + rows(timetable.routes[pet].map(stay => [
    stay.span().text(),
    salon.stations[stay.station].kind.activity,
    station_name(salon, stay.station) + with_groomer(salon, stay),
  ]))
}

fn finding_text(day: Day, pet: Appointment, finding: Finding) -> Text {
  names: List<Text> = finding.others.map(other => day.pets[other].name)
  others = names.join(", ")
  place = if finding.cause is :incompatible {
    day.salon.rooms[finding.place]
  } else if finding.cause.is_about_groomer() {
    day.salon.groomers()[finding.place].name
  } else {
    station_name(day.salon, finding.place)
  }

  match finding.cause {
    :occupied => "{place} is taken by {others}"
    :being_sanitized => "{place} is blocked for sanitation after {others}"
    :needed_clean => "{place} would have to be sanitized after {pet.name}, in time for {others}"
    :incompatible => "{pet.name} can't share {place} with {others}"
    :busy => "{place} is busy with {others}"
    :washing_up => "{place} is washing up after {others}"
    :needed_washed => "{place} would have to wash up after {pet.name}, in time for {others}"
  }
}

fn reason_text(day: Day, pet: Appointment, reason: Reason) -> Text {
  match reason {
    :no_station(:kennel) => line("  It would have to wait, and the salon has no kennel.")
    :no_station(kind) => line("  The salon has no {kind.noun}.")
    :too_little_time(needed, allowed) =>
      line("  The work takes {needed} minutes, but pickup is only {allowed} after arrival.")
    :no_table_work(groomer) => line("  {groomer} does no table work today.")
    :nobody_on_shift => line("  Nobody who may do its work is on shift when it's needed.")
    :blocked(found) => line("  It would fit, except that:")
      + rows(found.map(finding => [finding.span.text(), finding_text(day, pet, finding)]))
  }
}

fn left_off_entry(timetable: Timetable, pet: Appointment) -> Text {
  proved require timetable.never_had_room(pet)
  claim every reason in reasons.why_left_off(timetable, pet) {
    result.contains(reason_text(timetable.day, pet, reason))
  }

  var entry = pet_heading(pet)
  found = reasons.why_left_off(timetable, pet)
  for done, reason in found {
    invariant every i in 0..done { entry.contains(reason_text(timetable.day, pet, found[i])) }

    proof still_included(entry, reason_text(timetable.day, pet, reason))
    entry += reason_text(timetable.day, pet, reason)
  }

  if reasons.other_pickup(timetable, pet) is some(time) {
    suggestion = line("  This timetable has room for it if pickup is at {clock.format(time)}.")
    proof still_included(entry, suggestion)
    entry += suggestion
  }

  entry
}

// A section that has only the pets' headings.
fn headings_section(title: Str, day: Day, pets: [Size]) -> Text {
  proved require every pet in pets { pet < day.pets.size }
  claim every pet in pets { result.contains(pet_heading(day.pets[pet])) }

  headings = pets.map(pet => pet_heading(day.pets[pet]))
  section(title, headings)
}

fn cancelled_section(timetable: Timetable) -> Text {
  claim every pet in timetable.cancelled { result.contains(pet_heading(timetable.day.pets[pet])) }

  pets = timetable.day.by_arrival().filter(pet => timetable.cancelled.has(pet))
  prove every pet in timetable.cancelled { pets.has(pet) }
  headings_section("Cancelled", timetable.day, pets)
}

fn newly_booked_section(timetable: Timetable) -> Text {
  claim every pet in 0..timetable.routes.size {
    if timetable.original_routes[pet].is_empty() and not timetable.routes[pet].is_empty() {
      result.contains(pet_heading(timetable.day.pets[pet]))
    }
  }

  pets = timetable.day.by_arrival().filter(pet => timetable.is_newly_booked(pet))
  headings_section("Booked after a cancellation", timetable.day, pets)
}

fn left_off_section(timetable: Timetable) -> Text {
  proved require timetable.books_all_that_fit()
  claim every pet in 0..timetable.routes.size {
    if timetable.routes[pet].is_empty() and not timetable.cancelled.has(pet) {
      result.contains(left_off_entry(timetable, timetable.day.pets[pet]))
    }
  }

  claim never panics except ["deep recursion"]

  pets = timetable.day.by_arrival().filter(pet => timetable.is_left_off(pet))
  section("Left off", pets.map(pet => left_off_entry(timetable, timetable.day.pets[pet])))
}

fn booked_section(timetable: Timetable) -> Text {
  claim every pet in 0..timetable.routes.size {
    if not timetable.routes[pet].is_empty() { result.contains(pet_entry(timetable, pet)) }
  }

  claim never panics

  pets = timetable.day.by_arrival().filter(pet => not timetable.routes[pet].is_empty())
  section("By pet", pets.map(pet => pet_entry(timetable, pet)))
}

// Stations and groomers both take one pet at a time, and are cleaned after a contagious one. Their
// timetables differ only in this table and its methods.
table Resource | title: Str   | keeping: Str | cleaning: Str {
  station      | "By station" | "KEEP EMPTY" | "SANITIZE"
  groomer      | "By groomer" | "KEEP FREE"  | "WASH UP"
}

fn Resource.count(self, salon: Salon) -> Size {
  claim result == if self is :station { salon.stations.size } else { salon.groomers().size }

  match self {
    :station => salon.stations.size
    :groomer => salon.groomers().size
  }
}

// Returns the position of the station or the groomer that the stay holds.
fn Resource.held_by(self, stay: Stay) -> Size? {
  claim if self is :station { result == stay.station } else { result == stay.groomer }

  match self {
    :station => stay.station
    :groomer => stay.groomer
  }
}

fn Resource.heading(self, salon: Salon, index: Size) -> Text {
  match self {
    :station => station_name(salon, index)
    :groomer => {
      groomer = salon.groomers()[index]
      shifts = groomer.shifts.map(shift => shift.span().text()).join(", ")
      "{groomer.name}, {shifts}"
    }
  }
}

fn Resource.stay_text(self, salon: Salon, pet: Appointment, stay: Stay) -> Text {
  match self {
    :station => pet.name
    :groomer => "{pet.name}, {station_name(salon, stay.station)}"
  }
}

data Booking { pet: Size, stay: Stay }

spec fn Booking.is_in(self, timetable: Timetable) -> Bool {
  @pet < timetable.routes.size and timetable.routes[@pet].has(@stay)
}

// Returns each station's bookings, or each groomer's, in order of time.
fn bookings_by(resource: Resource, timetable: Timetable) -> List<List<Booking>> {
  // Their timetables have just the stays that the pets' give them.
  claim result.size == resource.count(timetable.day.salon)
  claim every index in 0..result.size {
    every booking in result[index] {
      booking.is_in(timetable) and resource.held_by(booking.stay) == index
    }
  }

  claim every pet in 0..timetable.routes.size {
    every stay in timetable.routes[pet] {
      if resource.held_by(stay) is some(index) { result[index].has(Booking { pet, stay }) }
    }
  }

  claim every bookings in result {
    every i in 1..bookings.size { bookings[i - 1].stay.start <= bookings[i].stay.start }
  }

  claim never panics

  var lists = List.filled(resource.count(timetable.day.salon), List<Booking>())
  for pet, route in timetable.routes {
    invariant every done in 0..pet {
      every stay in timetable.routes[done] {
        if resource.held_by(stay) is some(index) { lists[index].has(Booking { pet: done, stay }) }
      }
    }

    for at, stay in route {
      invariant every index in 0..lists.size {
        every booking in lists[index] {
          booking.is_in(timetable) and resource.held_by(booking.stay) == index
        }
      }

      invariant every earlier in route[..at] {
        if resource.held_by(earlier) is some(index) {
          lists[index].has(Booking { pet, stay: earlier })
        }
      }

      if resource.held_by(stay) is some(index) { lists[index].push(Booking { pet, stay }) }
    }
  }

  lists.map(bookings => bookings.sorted_by(booking => booking.stay.start))
}

// What follows a contagious pet's stay. Only that same pet can be next before the sanitation time
// is up, and then the cleaning waits until after its later stay. There's no row if that one follows
// at once, as when a groomer goes straight from the bath to the table.
fn cleaning_row(
  resource: Resource,
  salon: Salon,
  name: Str,
  left_at: Int,
  next: Booking?,
) -> List<Text>? {
  clean_at = left_at + salon.sanitation
  if next is some(return_visit) and return_visit.stay.start < clean_at {
    if return_visit.stay.start == left_at { return none }
    [Span { start: left_at, end: return_visit.stay.start }.text(), "{resource.keeping} for {name}"]
  } else {
    [Span { start: left_at, end: clean_at }.text(), "{resource.cleaning} after {name}"]
  }
}

fn booking_rows(resource: Resource, timetable: Timetable, bookings: [Booking]) -> Text {
  proved require every booking in bookings { booking.is_in(timetable) }
  claim never panics

  proof obstacles.stays_are_within_visits(timetable.day, timetable.routes)
  salon = timetable.day.salon
  var cells = List<List<Text>>()
  for at, booking in bookings {
    pet = timetable.day.pets[booking.pet]
    stay = booking.stay
    cells.push([stay.span().text(), resource.stay_text(salon, pet, stay)])
    if pet.is_contagious()
        and cleaning_row(resource, salon, pet.name, stay.end, bookings.get(at + 1)) is some(row) {
      cells.push(row)
    }
  }

  if cells.is_empty() { cells.push(["free all day"]) }
  rows(cells)
}

fn resource_section(resource: Resource, timetable: Timetable) -> Text {
  claim never panics

  var entries = List<Text>()
  for index, bookings in bookings_by(resource, timetable) {
    heading = line(resource.heading(timetable.day.salon, index))
    entries.push(heading + booking_rows(resource, timetable, bookings))
  }

  section(resource.title, entries)
}

fn count_line(timetable: Timetable) -> Text {
  booked = timetable.routes.count(route => not route.is_empty())
  expected = timetable.routes.size - timetable.cancelled.size
  line("Scheduled {booked} of {expected.with_noun("appointment", "appointments")}.")
}

fn warnings_section(day: Day) -> Text {
  section("Check the appointments", warnings.list(day).map(warning => line(warning)))
}

// Puts the report together from its parts, losing nothing that's in one.
fn joined(parts: [Text]) -> Text {
  claim every part in parts { result.contains(part) }
  claim every part in parts {
    every piece: Text {
      if part.contains(piece) { result.contains(piece) }
    }
  }

  parts.join("")
}

pub fn text(timetable: Timetable) -> Text {
  proved require timetable.books_all_that_fit()

  // Rule 5: nobody goes missing.
  claim every pet in 0..timetable.routes.size {
    if timetable.cancelled.has(pet) {
      result.contains(cancelled_section(timetable))
    } else if timetable.routes[pet].is_empty() {
      result.contains(left_off_entry(timetable, timetable.day.pets[pet]))
    } else {
      result.contains(pet_entry(timetable, pet))
    }
  }

  // Rule 11.
  claim result.contains(newly_booked_section(timetable))
  claim never panics except ["deep recursion"]

  joined([
    count_line(timetable),
    warnings_section(timetable.day),
    cancelled_section(timetable),
    newly_booked_section(timetable),
    left_off_section(timetable),
    booked_section(timetable),
    resource_section(:station, timetable),
    resource_section(:groomer, timetable),
  ])
}
