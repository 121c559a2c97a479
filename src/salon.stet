// The salon's rooms and stations, and the JSON file that describes them.
import json { Json }
import ./clock { Minutes }
import ./staff { Groomer }
import ./typed

// A kennel is where a pet waits. It's a station like the others, so it holds one animal and is
// sanitized after a contagious one.
pub table Kind | noun: Str | activity: Str {
  tub          | "tub"     | "bath"
  dryer        | "dryer"   | "dry"
  grooming     | "table"   | "table"
  kennel       | "kennel"  | "wait"
}

// `room` is a position in Salon.rooms.
pub data Station { name: Text, kind: Kind, room: Size }

pub data Salon {
  sanitation: Minutes,
  rooms: List<Text>,
  stations: List<Station>,
  staff: List<Groomer>? = none,  // Without a staff file, groomers aren't counted.
} where every station in stations { station.room < rooms.size }

pub fn Salon.groomers(self) -> [Groomer] {
  if @staff is some(groomers) { groomers[..] } else { [] }
}

pub fn Salon.needs_groomer(self, kind: Kind) -> Bool {
  @staff is not none and kind is :tub | :grooming
}

pub data InvalidSalon { message: Text }

type Name = Text where not typed.looks_blank(it), "can't be blank"

data SalonFile { sanitation_minutes: Minutes, rooms: List<RoomEntry> }

data RoomEntry {
  name: Name,
  tubs: List<Name> = [],
  dryers: List<Name> = [],
  tables: List<Name> = [],
  kennels: List<Name> = [],
}

SalonFile is Json

fn RoomEntry.stations(self, room: Size) -> List<Station> {
  @tubs.map(name => Station { name, kind: :tub, room })
    + @dryers.map(name => Station { name, kind: :dryer, room })
    + @tables.map(name => Station { name, kind: :grooming, room })
    + @kennels.map(name => Station { name, kind: :kennel, room })
}

fn repeated_name(names: [Text]) -> Text? {
  var seen = Set<Text>()
  for name in names {
    if not seen.add(typed.key(name)) { return name }
  }

  none
}

fn json_problem(text: Str, error: json.Error) -> InvalidSalon {
  offset = error.offset else return InvalidSalon { message: "{error}" }
  line = text.bytes.first_items(offset).count(byte => byte == '\n') + 1
  InvalidSalon { message: "line {line}: {error}" }
}

pub fn parse(text: Str) -> Salon {
  // Strict, so that a misspelled "kennels" doesn't leave a room without any.
  file = json.decode_strict<SalonFile>(text) catch e { fail json_problem(text, e) }
  rooms: List<Text> = file.rooms.map(room => room.name)
  if repeated_name(rooms) is some(name) {
    fail InvalidSalon { message: "two rooms are named \"{name}\"" }
  }

  var stations = List<Station>()
  for index, room in file.rooms {
    in_room = room.stations(index)
    if repeated_name(in_room.map(station => station.name)) is some(name) {
      fail InvalidSalon { message: "two stations in {room.name} are named \"{name}\"" }
    }

    stations.append(in_room)
  }

  Salon { sanitation: file.sanitation_minutes, rooms, stations }
}
