import random
import ./samples { NameGap, heading }

const needs_species = "needs a kind that has one of these words: dog, cat, rabbit, bird, exotic"

fn refusal(text: Str) -> Text {
  _ = parse(text) catch e { return e.message }
  "accepted"
}

test "a spreadsheet's export, with its own columns, order and blank rows" {
  text = "\u{feff}Owner,Contagious, Pet ,Kind,Arrival,Pickup,Bath,Dry,Table,Avoids\r\n"
    + "Ann,Ringworm, Rex ,Dog; Large Dog,9:00,1:30 pm,20,,35,\"Cats, Bo\"\r\n,,,,,,,,,\r\n"
  expect parse(text) == [
    Appointment {
      name: "Rex",
      arrival: 540,
      pickup: 810,
      bath: 20,
      dry: 0,
      grooming: 35,
      identity: Identity { name: ["rex"], kinds: ["dog", "large", "dog"] },
      avoids: [Mention { text: "cats", words: ["cats"] }, Mention { text: "bo", words: ["bo"] }],
      contagion: "Ringworm",
    },
  ]
  expect parse(text)[0].stages()
    == [Stage { kind: :tub, minutes: 20 }, Stage { kind: :grooming, minutes: 35 }]
}

test "a pet is contagious unless the cell plainly says that it isn't" {
  (word, is_contagious) = each(("", false), ("No", false), ("-", false), ("yes", true), ("?", true))
  expect parse("{heading}Rex,dog,9:00,10:00,1,1,1,,{word}")[0].is_contagious() == is_contagious
}

test "only the listed ways of saying no make a pet healthy" {
  is_contagious =
    parse("{heading}Rex,dog,9:00,10:00,1,1,1,,{each("N", "None", " FALSE ")}")[0].is_contagious()
  expect not is_contagious
  for word in ["y", "x", "1", "0", "true", "maybe", "not sure", "no idea", "n/a", "--"] {
    expect parse("{heading}Rex,dog,9:00,10:00,1,1,1,,{word}")[0].contagion == word
  }
}

fn request_in(cell: Str) -> Request? {
  parse(" Groomer,{heading}{cell},Rex,dog,9:00,10:00,1,1,1,,")[0].asks_for
}

test "a pet may ask for a groomer, or for anyone" {
  expect request_in(" Mary  ANN ") == Request { name: "Mary  ANN", key: "mary ann" }
  expect request_in("anyone") == Request { name: "anyone", key: "anyone" }
  expect request_in(each("", " Any ", "-", "N", "no", "None", "FALSE", "\u{200b}")) is none
}

test "a dog is a dog, however its kind is worded" {
  kind =
    each("dog", "Dogs", "doges", "large dog", "poodle; dog", "dog (large)", "\"dog (large, old)\"")
  pets = parse(
    "{heading}Rex,{kind},9:00,10:00,1,1,1,,\nMilo,cat,9:00,10:00,1,1,1,{each("dog", "dogs")},"
  )
  expect are_incompatible(pets[0], pets[1])
}

table KindWord | text: Str | species: Str {
  dog          | "dog"     | "dog"
  cat          | "cat"     | "cat"
  rabbit       | "rabbit"  | "rabbit"
  bird         | "bird"    | "bird"
  exotic       | "exotic"  | "exotic"
  poodle       | "poodle"  | ""
  puppy        | "puppy"   | ""
  bulldog      | "bulldog" | ""
  cattle       | "cattle"  | ""
  unknown      | "?"       | ""
  no           | "no"      | ""
}

table Ending | text: Str {
  singular   | ""
  s          | "s"
  es         | "es"
}

data TypedKind { word: KindWord, ending: Ending, is_upper: Bool, gap: NameGap }
type TypedKinds = List<TypedKind> where it.size <= 3

test "a pet is refused, or else kept from those that avoid its species" (kinds: TypedKinds) {
  var cell = ""
  for kind in kinds {
    word = "{kind.word.text}{kind.ending.text}"
    cell += "{if kind.is_upper { word.upper_ascii() } else { word }}{kind.gap.text}"
  }

  avoided = each("dog", "cat", "rabbit", "bird", "exotic")
  text = "{heading}Bo,\"{cell}\",9:00,10:00,1,1,1,,\n"
    + "Milo,cat,9:00,10:00,1,1,1,{avoided}{each("", "s")},"
  if kinds.all(kind => kind.word.species.is_empty()) {
    expect refusal(text) == "line 2: Bo {needs_species}"
  } else {
    pets = parse(text)
    expect are_incompatible(pets[0], pets[1]) == kinds.any(kind => kind.word.species == avoided)
  }
}

test "a mistake is refused with its line" {
  (row, message) = each(
    (" ,dog,9:00,10:00,1,1,1,,", "the pet has no name"),
    ("Bo,,9:00,10:00,1,1,1,,", "Bo {needs_species}"),
    ("Bo,dog,nine,10:00,1,1,1,,", "arrival must be a time, such as 9:30, 14:00 or 2:00 pm"),
    ("Bo,dog,9:00,1:00,1,1,1,,", "pickup at 01:00 isn't after arrival at 09:00"),
    ("Bo,dog,9:00,9:00,0,0,0,,", "pickup at 09:00 isn't after arrival at 09:00"),
    ("Bo,dog,9:00,10:00,-1,1,1,,", "bath must be whole minutes, from 0 to 1440"),
    ("Bo,dog,9:00,10:00,1,1,1441,,", "table must be whole minutes, from 0 to 1440"),
    ("REX,cat,9:00,10:00,1,1,1,,", `two pets are named "REX", so add the owners' names`),
  )
  expect refusal("{heading}Rex,dog,9:00,10:00,1,1,1,,\n{row}") == "line 3: {message}"
}

test "what can't be seen doesn't make a name or a kind" {
  (row, message) = each(
    ("Rex\u{a0}Smith,dog", "two pets are named \"Rex\u{a0}Smith\", so add the owners' names"),
    ("\u{200b},dog", "the pet has no name"),
    ("Bo,\u{200b}", "Bo {needs_species}"),
  )
  expect refusal("{heading}Rex Smith,dog,9:00,10:00,1,1,1,,\n{row},9:00,10:00,1,1,1,,")
    == "line 3: {message}"
}

test "a missing column or cell isn't taken for a blank one" {
  expect refusal(heading.replace("contagious", "contagous"))
    == "the first line lacks these columns: contagious"
  expect refusal("").starts_with("the first line lacks these columns: pet, kind")
  expect refusal("{heading}Rex,dog,9:00,10:00,1,1,1,").starts_with("line 2: ")
}

test "stray quotes can't hide an appointment, wherever their column is" {
  text = each(
    "{heading.trim()},notes\nRex,dog,9:00,10:00,1,1,1,,,\"\nBo,dog,9:00,10:00,1,1,1,,,\"\n",
    "notes,{heading}\",Rex,dog,9:00,10:00,1,1,1,,\n\",Bo,dog,9:00,10:00,1,1,1,,\n",
    "{heading}Rex,dog,9:00,10:00,1,1,1,\",\nBo,dog,9:00,10:00,1,1,1,\",\n",
  )
  expect refusal(text)
    == "line 2: a quoted cell runs on into the next row, so look for a stray quote"
}

test "a stray quote in the heading can't hide the first appointment" {
  text = "{heading.trim()},\"notes\nRex,dog,9:00,10:00,1,1,1,,ringworm,clip to 2\"\n"
    + "Bo,dog,9:00,10:00,1,1,1,,,\n"
  expect refusal(text)
    == "line 1: a quoted cell runs on into the next row, so look for a stray quote"
}

test "stray quotes can't hide an appointment whose times are mistyped" {
  times = each("9:00,9.20", "9am,10am", "9:00,")
  text = "{heading.trim()},notes\nRex,dog,9:00,10:00,1,1,1,,,\"\nBo,dog,{times},20,,,,,\"\n"
  expect refusal(text)
    == "line 2: a quoted cell runs on into the next row, so look for a stray quote"
}

table TypedTime | text: Str {
  plain         | "9:00"
  twelve_hour   | "9:00 am"
  no_break      | "9:00\u{202f}AM"
  hour_alone    | "9 am"
  run_together  | "9am"
  dotted        | "9.00"
  with_seconds  | "9:00:00"
}

data TypedRow { arrival: TypedTime, pickup: TypedTime }
type TypedRows = List<TypedRow> where 1 <= it.size <= 4

// Rule 5 begins here, since a row that isn't read can't be scheduled or left off.
test "a file is refused if stray quotes join any two of its lines" (rows: TypedRows) {
  var lines: List<List<Text>> = [copy columns]
  for index, row in rows {
    pickup = row.pickup.text.replace("9", "11")
    lines.push(["P{index}", "dog", copy row.arrival.text, pickup, "20", "", "", "", ""])
  }

  notes_at = each(0, 4, columns.size)
  opens = each(0..rows.size)
  closes = each(opens + 1..lines.size)
  for index, edit cells in lines {
    cells.insert(notes_at, if index == opens or index == closes { "\"" } else { "notes" })
  }

  expect refusal(lines.map(cells => cells.join(",")).join("\n")) != "accepted"
}

test "a note may have several lines, and times or commas in them" {
  note = each(
    "Call at\n9:00, 9:30, 10:00",
    "a, b, c, d, e, f,\ng, h, i, j, k",
    "Nails, ears, teeth, paws, tail, face,\n2 bows, 1 bandana, 3 treats, no perfume",
  )
  expect parse("notes,{heading}\"{note}\",Rex,dog,9:00,10:00,1,1,1,,").size == 1
}

data Row { arrival: Time, stay: Time, work: [Minutes; 3], is_cat: Bool, is_contagious: Bool }

test "every row is read, and each cell from its own column" (rows: List<Row>, seed: u64) {
  var order = copy columns, rng = random.new(seed)
  rng.shuffle(edit order)
  var text = order.join(","), expected = List<Appointment>()
  for index, row in rows {
    pickup = Time.of(row.arrival + row.stay + 1) else continue
    (kind, avoids) = if row.is_cat { ("cat", "dogs") } else { ("dog", "p0") }
    pet = Appointment {
      name: "P{index}",
      arrival: row.arrival,
      pickup,
      bath: row.work[0],
      dry: row.work[1],
      grooming: row.work[2],
      identity: Identity { name: ["p{index}"], kinds: [kind] },
      avoids: [Mention { text: avoids, words: [avoids] }],
      contagion: if row.is_contagious { "fleas" } else { none },
    }

    cells: List<Text> = order.map(column => match column {
      "pet" => "P{index}"
      "kind" => "{kind}"
      "arrival" => clock.format(row.arrival)
      "pickup" => clock.format(pickup)
      "bath" => "{row.work[0]}"
      "dry" => "{row.work[1]}"
      "table" => "{row.work[2]}"
      "avoids" => "{avoids}"
      else => pet.contagion else ""
    })

    text += "\n" + cells.join(",")
    expected.push(pet)
  }

  expect parse(text) == expected
}
