// The day's appointments, and the CSV file that lists them.
import csv
import unicode
import ./avoids
import ./clock { Minutes, Span, Time }
import ./mentions { Identity, Mention }
import ./salon { Kind }
import ./typed

pub data Stage { kind: Kind, minutes: Minutes }

pub data Appointment {
  name: Text,
  arrival: Time,
  pickup: Time,
  bath: Minutes,
  dry: Minutes,
  grooming: Minutes,
  identity: Identity,
  avoids: List<Mention> = [],  // the pets that it can't be near
  contagion: Text? = none,
} where arrival < pickup

pub fn Appointment.visit(self) -> Span { Span { start: @arrival, end: @pickup } }
pub fn Appointment.is_contagious(self) -> Bool { @contagion is not none }

// The work to do, in order. A stage of no minutes is skipped.
pub fn Appointment.stages(self) -> List<Stage> {
  var stages = List<Stage>()
  if @bath > 0 { stages.push(Stage { kind: :tub, minutes: @bath }) }
  if @dry > 0 { stages.push(Stage { kind: :dryer, minutes: @dry }) }
  if @grooming > 0 { stages.push(Stage { kind: :grooming, minutes: @grooming }) }
  stages
}

pub spec fn cannot_be_near(pet: Appointment, other: Appointment) -> Bool {
  any mention in pet.avoids { mentions.refers_to(mention, other.identity) }
}

// It's enough that one of the two can't be near the other.
pub fn are_incompatible(a: Appointment, b: Appointment) -> Bool {
  claim result == (cannot_be_near(a, b) or cannot_be_near(b, a))

  a.avoids.any(mention => mention.matches(b.identity))
    or b.avoids.any(mention => mention.matches(a.identity))
}

pub data InvalidAppointments { message: Text }

// Every column is required, since a misspelled heading mustn't make a contagious pet look healthy.
const columns: List<Text> = [
  "pet", "kind", "arrival", "pickup", "bath", "dry", "table", "avoids", "contagious",
]

const ways_to_say_no: List<Text> = ["", "-", "n", "no", "none", "false"]
const list_separators = ascii_set(",;\n")

pub fn says_no(cell: Str) -> Bool { ways_to_say_no.has(typed.key(cell)) }

fn listed_entries(cell: Str) -> List<Text> {
  cell.split_in(list_separators).filter(entry => not says_no(entry)).map(entry => typed.key(entry))
}

fn cell(reader: csv.Reader, column: Str) -> Str {
  unicode.trim(reader.get(column) else panic("the heading has every column"))
}

fn invalid_row(reader: csv.Reader, problem: Str) -> InvalidAppointments {
  InvalidAppointments { message: "line {reader.line}: {problem}" }
}

fn read_time(reader: csv.Reader, column: Str) -> Time {
  clock.parse(cell(reader, column))
    else fail invalid_row(reader, "{column} must be a time, such as 9:30, 14:00 or 2:00 pm")
}

fn read_minutes(reader: csv.Reader, column: Str) -> Minutes {
  text = cell(reader, column)
  if text.is_empty() { return 0 }
  if text.to_int() is some(number) and Minutes.of(number) is some(minutes) { return minutes }
  fail invalid_row(reader, "{column} must be whole minutes, from 0 to {clock.minutes_per_day}")
}

// Reads all but `avoids`.
fn read_row(reader: csv.Reader) -> Appointment {
  claim if succeeds { mentions.has_species(result.identity) }

  name = cell(reader, "pet")
  if typed.looks_blank(name) { fail invalid_row(reader, "the pet has no name") }

  // We know no breeds, so a mere "poodle" would be put in with the pets that avoid dogs.
  identity = Identity(name, listed_entries(cell(reader, "kind")))
  if not identity.gives_species() {
    words = mentions.species.join(", ")
    fail invalid_row(reader, "{name} needs a kind that has one of these words: {words}")
  }

  arrival = read_time(reader, "arrival")
  pickup = read_time(reader, "pickup")
  if pickup <= arrival {
    fail invalid_row(
      reader,
      "pickup at {clock.format(pickup)} isn't after arrival at {clock.format(arrival)}",
    )
  }

  contagion = cell(reader, "contagious")
  Appointment {
    name,
    arrival,
    pickup,
    bath: read_minutes(reader, "bath"),
    dry: read_minutes(reader, "dry"),
    grooming: read_minutes(reader, "table"),
    identity,
    contagion: if says_no(contagion) { none } else { contagion },
  }
}

// A time or a number of minutes, even one that would be refused, such as 9.30.
fn is_figure(text: Str) -> Bool {
  text.get(0) is some('0'..='9') and text.trim_chars(ascii_set("0123456789:. apm")).is_empty()
}

// Two stray quotes, such as ditto marks, make one cell of all the rows between them. That's valid
// CSV, and in a column that we ignore, those appointments would go missing.
fn holds_a_row(text: Str, column_count: Size) -> Bool {
  pieces = text.split_in(ascii_set(",\n"))
  text.has('\n')
    and text.count(",") >= column_count - 1
    and pieces.count(piece => is_figure(typed.key(piece))) >= 2
}

fn refuse_swallowed_rows(reader: csv.Reader, cells: [Text]) {
  if cells.any(each_cell => holds_a_row(each_cell, cells.size)) {
    fail invalid_row(reader, "a quoted cell runs on into the next row, so look for a stray quote")
  }
}

fn read_rows(text: Str) -> List<Appointment> {
  claim if succeeds {
    every pet in result { mentions.has_species(pet.identity) }
  }

  var reader = csv.named_reader(text, ',')
  refuse_swallowed_rows(reader, reader.names)
  reader.rename_columns(name => typed.key(name))
  missing = columns.filter(column => not reader.names.has(column))
  if not missing.is_empty() {
    fail InvalidAppointments { message: "the first line lacks these columns: {missing.join(", ")}" }
  }

  var pets = List<Appointment>(), names = Set<Text>(), avoids_cells = List<Text>()
  while reader.next() {
    if reader.row.all(each_cell => typed.looks_blank(each_cell)) { continue }
    refuse_swallowed_rows(reader, reader.row)

    pet = read_row(reader)
    if not names.add(typed.key(pet.name)) {
      fail invalid_row(reader, "two pets are named \"{pet.name}\", so add the owners' names")
    }

    pets.push(pet)
    avoids_cells.push(cell(reader, "avoids"))
  }

  identities: List<Identity> = pets.map(pet => pet.identity)
  for index, edit pet in pets { pet.avoids = avoids.parse(avoids_cells[index], identities) }

  pets
}

pub fn parse(text: Str) -> List<Appointment> {
  read_rows(text) catch csv.ParseError(e) {
    fail InvalidAppointments { message: "line {e.line}: {e.kind.message()}" }
  }
}
