// The day's appointments, and the CSV file that lists them.
import ./avoids
import ./clock { Minutes, Span, Time }
import ./mentions { Identity, Mention }
import ./salon { Kind }
import ./sheet { Sheet }
import ./typed { says_no }

pub data Stage { kind: Kind, minutes: Minutes }

// The groomer that an owner asked for. `name` is as in the cell, and `key` is its typed.key.
pub data Request { name: Text, key: Text }

pub data Appointment {
  name: Text,
  arrival: Time,
  pickup: Time,
  bath: Minutes,
  dry: Minutes,
  grooming: Minutes,
  identity: Identity,
  avoids: List<Mention> = [],  // the pets that it can't be near
  contagion: Text? = none,
  asks_for: Request? = none,  // for its table work, and only if the salon has a staff file
} where arrival < pickup

pub fn Appointment.visit(self) -> Span { Span { start: @arrival, end: @pickup } }
pub fn Appointment.is_contagious(self) -> Bool { @contagion is not none }

// The work to do, in order. A stage of no minutes is skipped.
pub fn Appointment.stages(self) -> List<Stage> {
  var stages = List<Stage>()
  if @bath > 0 { stages.push(Stage { kind: :tub, minutes: @bath }) }
  if @dry > 0 { stages.push(Stage { kind: :dryer, minutes: @dry }) }
  if @grooming > 0 { stages.push(Stage { kind: :grooming, minutes: @grooming }) }
  stages
}

// This is for the search's inner loop, where making the list would be slow.
pub fn Appointment.stage_count(self) -> Size {
  claim result == @stages().size

  min(@bath, 1) + min(@dry, 1) + min(@grooming, 1)
}

pub spec fn cannot_be_near(pet: Appointment, other: Appointment) -> Bool {
  any mention in pet.avoids { mentions.refers_to(mention, other.identity) }
}

// It's enough that one of the two can't be near the other.
pub fn are_incompatible(a: Appointment, b: Appointment) -> Bool {
  claim result == (cannot_be_near(a, b) or cannot_be_near(b, a))

  a.avoids.any(mention => mention.matches(b.identity))
    or b.avoids.any(mention => mention.matches(a.identity))
}

pub data UnknownPet { name: Text }

// Returns the position of the pet whose whole name this is.
pub fn position_of(pets: [Appointment], name: Str) -> Size {
  claim if succeeds { result < pets.size }

  key = typed.key(name)
  pets.find_where(pet => typed.key(pet.name) == key) else fail UnknownPet { name }
}

pub data InvalidAppointments { message: Text }

// These are all required, since a misspelled heading mustn't make a contagious pet look healthy.
const columns: List<Text> = [
  "pet", "kind", "arrival", "pickup", "bath", "dry", "table", "avoids", "contagious",
]

const list_separators = ascii_set(",;\n")

fn listed_entries(cell: Str) -> List<Text> {
  cell.split_in(list_separators).filter(entry => not says_no(entry)).map(entry => typed.key(entry))
}

fn read_minutes(row: Sheet, column: Str) -> Minutes {
  text = row.cell(column)
  if text.is_empty() { return 0 }
  if text.to_int() is some(number) and Minutes.of(number) is some(minutes) { return minutes }
  fail row.mistake("{column} must be whole minutes, from 0 to {clock.minutes_per_day}")
}

fn read_request(row: Sheet) -> Request? {
  if not row.has_column("groomer") { return none }
  name = row.cell("groomer")
  key = typed.key(name)
  if key == "any" or says_no(name) { none } else { Request { name, key } }
}

// Reads all but `avoids`.
fn read_row(row: Sheet) -> Appointment {
  claim if succeeds { mentions.has_species(result.identity) }

  name = row.cell("pet")
  if typed.looks_blank(name) { fail row.mistake("the pet has no name") }

  // We know no breeds, so a mere "poodle" would be put in with the pets that avoid dogs.
  identity = Identity(name, listed_entries(row.cell("kind")))
  if not identity.gives_species() {
    words = mentions.species.join(", ")
    fail row.mistake("{name} needs a kind that has one of these words: {words}")
  }

  arrival = row.time("arrival")
  pickup = row.time("pickup")
  if pickup <= arrival {
    fail row.mistake(
      "pickup at {clock.format(pickup)} isn't after arrival at {clock.format(arrival)}"
    )
  }

  contagion = row.cell("contagious")
  Appointment {
    name,
    arrival,
    pickup,
    bath: read_minutes(row, "bath"),
    dry: read_minutes(row, "dry"),
    grooming: read_minutes(row, "table"),
    identity,
    contagion: if says_no(contagion) { none } else { contagion },
    asks_for: read_request(row),
  }
}

fn read_rows(text: Str) -> List<Appointment> {
  claim if succeeds {
    every pet in result { mentions.has_species(pet.identity) }
  }

  var rows = Sheet(text, columns)
  var pets = List<Appointment>(), names = Set<Text>(), avoids_cells = List<Text>()
  while rows.next() {
    pet = read_row(rows)
    if not names.add(typed.key(pet.name)) {
      fail rows.mistake("two pets are named \"{pet.name}\", so add the owners' names")
    }

    pets.push(pet)
    avoids_cells.push(rows.cell("avoids"))
  }

  identities: List<Identity> = pets.map(pet => pet.identity)
  for index, edit pet in pets { pet.avoids = avoids.parse(avoids_cells[index], identities) }

  pets
}

pub fn parse(text: Str) -> List<Appointment> {
  read_rows(text) catch e { fail InvalidAppointments { message: e.message } }
}
