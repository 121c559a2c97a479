import ./appointments { are_incompatible }
import ./samples { NameGap, heading }

fn entries(cell: Str) -> Text {
  pets = ["Salt and Pepper", "Rex Smith", "No-No"].map(name => Identity(name, ["dog"]))
  parse(cell, pets).map(entry => entry.text).join("|")
}

test entries {
  "all"                    => "all"
  "cats and other animals" => "cats|all"
  "Small animals"          => "small animals"
  "not at all"             => "not at all|all"
  "all and Bo"             => "bo|all"
  "all: nervous"           => "nervous|all"
  "all-black cats"         => "black cats"
  "N/A"                    => ""
  "black and white cats"   => "black|white cats"
  "Salt and Pepper, or Bo" => "salt|pepper|bo|salt and pepper"
  "Rex/Smith"              => "rex|smith|rex smith"
  "No-No"                  => "no no"
  "no"                     => ""
  "pets, all; Bo"          => "bo|all"
  "J.J.; ?"                => "j.j.|?"
}

test "each entry of a list counts, whatever is between them" {
  gap = each(",", "; ", "\n", "\r\n", " ;; ")
  pets = appointments.parse(
    "{heading}Rex,\"poodle{gap}dog\",9:00,10:00,1,1,1,,\n"
      + "Milo,cat,9:00,10:00,1,1,1,\"birds{gap}dogs{gap}none\","
  )
  expect pets[1].avoids.size == 2 and are_incompatible(pets[0], pets[1])
}

test "a pet avoids others by name, by kind or altogether, and it works both ways" {
  (avoids, expected) = each(
    ("ZOË", true),
    ("dog", true),
    ("bird; Dogs", true),
    ("all", true),
    ("cat", false),
    ("Zo", false),
    ("none", false),
  )
  pets =
    appointments.parse("{heading}Zoë,dog,9:00,10:00,1,1,1,,\nMilo,cat,9:00,10:00,1,1,1,{avoids},")
  expect are_incompatible(pets[0], pets[1]) == expected
  expect are_incompatible(pets[1], pets[0]) == expected
}

type NameWord = rex | smith | no | all | other

type LongName = List<(NameGap, NameWord)> where it.size <= 3

test "a pet's name, copied under avoids, keeps it away" (first: NameWord, rest: LongName) {
  name = first.name + rest.map(((gap, word)) => "{gap.text}{word.name}").join("")
  (before, after) = each(("", ""), ("Bo, ", ""), ("cats; ", "; Bo"))
  pets = appointments.parse(
    "{heading}Milo,cat,9:00,10:00,1,1,1,\"{before}{name}{after}\",\n"
      + "\"{name}\",dog,9:00,10:00,1,1,1,,\nBo,bird,9:00,10:00,1,1,1,,"
  )
  expect are_incompatible(pets[0], pets[1])
  expect before.is_empty() or are_incompatible(pets[0], pets[2])
}

type PetWord = rex | rexy | rexes | jones | bo
type PetWords = List<PetWord> where 1 <= it.size <= 3

test "an entry covers just the names that have all its words" (entry: PetWords, name: PetWords) {
  avoids = entry.map(word => word.name.upper_ascii()).join(" ")
  spelled = name.map(word => copy word.name).join(each(NameGap.all).text)
  pets = appointments.parse(
    "{heading}Milo,cat,9:00,10:00,1,1,1,{avoids},\n\"{spelled}\",dog,9:00,10:00,1,1,1,,"
  )
  expect are_incompatible(pets[0], pets[1]) == entry.all(word => name.has(word))
}

test "a name with a comma covers all who share a part of it, and without it just the one" {
  (avoids, expected) = each(("Jones, Rex", true), ("Jones Rex", false))
  pets = appointments.parse(
    "{heading}Milo,cat,9:00,10:00,1,1,1,\"{avoids}\",\n\"Jones, Rex\",dog,9:00,10:00,1,1,1,,\n"
      + "{each("Bo Jones", "Rex Smith")},dog,9:00,10:00,1,1,1,,"
  )
  expect are_incompatible(pets[0], pets[1]) and are_incompatible(pets[0], pets[2]) == expected
}

test "a way of saying no stays blank when it's only a part of a name" {
  (name, avoids) = each(("Dr No", "no"), ("Rex N", "N/A"))
  pets = appointments.parse(
    "{heading}Milo,cat,9:00,10:00,1,1,1,{avoids},\n{name},dog,9:00,10:00,1,1,1,,"
  )
  expect pets[0].avoids.is_empty()
}

table Guest | pet: Str  | kind: Str          | wanted: Str {
  rex       | "Rex"     | "dog"              | "dogs"
  tom       | "Tom"     | "old cat"          | "old cats"
  kit       | "Kit"     | "cat"              | "Kit"
  pair      | "Al & Bo" | "bird"             | "Al & Bo"
  polly     | "Polly"   | "red parrot; bird" | "parrots (red)"
}

table Lead  | text: Str {
  nothing   | ""
  every_one | "all "
  any_one   | "Any "
  no        | "NO "
  all_other | "all other "
}

table Joint | text: Str {
  comma     | ", "
  semicolon | ";"
  slash     | "/"
  ampersand | " & "
  plus      | "+"
  word_and  | " and "
  comma_and | ", and "
  word_or   | " OR "
  and_or    | " and/or "
}

data Listed { lead: Lead, guest: Guest, joint: Joint }
type Listing = List<Listed> where 1 <= it.size <= 4

test "a pet avoids just those that are listed, however the list is worded" (listing: Listing) {
  var avoids = ""
  for index, item in listing {
    avoids += "{if index == 0 { "" } else { item.joint.text }}{item.lead.text}{item.guest.wanted}"
  }

  rows = Guest.all.map(guest => "{guest.pet},{guest.kind},9:00,10:00,1,1,1,,\n").join("")
  pets = appointments.parse("{heading}{rows}Milo,ferret; exotic,9:00,10:00,1,1,1,\"{avoids}\",")
  for index, guest in Guest.all {
    expect are_incompatible(pets[index], pets[Guest.all.size])
      == listing.any(item => item.guest == guest)
  }
}

type CellWord = all | also | small | bites | cats | bo | no | other | a | word_and | word_or

table CellGap | text: Str  | leads_on: Bool {
  space       | " "        | true
  spaces      | " \u{a0} " | true
  hyphen      | "-"        | true
  no_break    | "\u{2011}" | true
  hyphens     | "--"       | false
  spaced      | " - "      | false
  hanging     | "- "       | false
  dash        | "–"        | false
  colon       | ": "       | false
  stop        | "."        | false
  opening     | " ("       | false
  closing     | ") "       | false
  comma       | ", "       | false
  ampersand   | " & "      | false
  line_feed   | "\n"       | false
  old_break   | "\r"       | false
}

data CellPiece { word: CellWord, is_upper: Bool, gap: CellGap }
type CellPieces = List<CellPiece> where it.size <= 3

// No word here is Rex's name or kind, so only an `all` that means every pet can keep him away.
test "all keeps a stranger away, just unless it leads on to a word" (
  before: CellPieces,
  after: CellPieces,
  is_upper: Bool,
) {
  pieces = before + [CellPiece { word: :all, is_upper, gap: each(CellGap.all) }] + after
  var cell = "", means_every_pet = false
  for index, piece in pieces {
    word = piece.word.name.trim_prefix("word_")
    cell += "{if piece.is_upper { word.upper_ascii() } else { copy word }}{piece.gap.text}"
    leads_on = piece.gap.leads_on
      and pieces.get(index + 1) is some(next)
      and next.word is not :word_and | :word_or
    if piece.word is :all and not leads_on { means_every_pet = true }
  }

  pets =
    appointments.parse("{heading}Milo,cat,9:00,10:00,1,1,1,\"{cell}\",\nRex,dog,9:00,10:00,1,1,1,,")
  expect (cell, are_incompatible(pets[0], pets[1])) == (cell, means_every_pet)
}
