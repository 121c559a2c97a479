fn matches(entry: Str, name: Str, kinds: [Text]) -> Bool {
  Mention(entry).matches(Identity(name, kinds))
}

test matches {
  "dogs", "Rex", ["dog (large)"]               => true
  "large dogs", "Rex", ["large  dog"]          => true
  "large dogs", "Rex", ["large poodle", "dog"] => true
  "large dogs", "Rex", ["dog"]                 => false
  "large dogs", "Rex", ["large cat"]           => false
  "male dogs", "Rex", ["female dog"]           => false
  "puppies", "Rex", ["Puppy"]                  => true
  "collie", "Rex", ["collies"]                 => true
  "finches", "Rex", ["finch"]                  => true
  "cats", "Rex", ["cattle dog"]                => false
  "All.", "Rex", ["dog"]                       => true
  "all cats", "Rex", ["dog"]                   => false
  "rex  smith", "Rex (Smith)", ["dog"]         => true
  "Rex", "Rex Smith", ["dog"]                  => true
  "Rex", "Rexy", ["dog"]                       => false
  "Rexes", "Rex", ["dog"]                      => false
  "Rex Jones", "Jones, Rex", ["dog"]           => true
  "Rex Jones", "Rex", ["dog"]                  => false
  "Rex Jones", "Jones, Bo", ["dog"]            => false
  "large Rex", "Rex", ["large dog"]            => false
  "Zoe\u{308}", "ZOË", ["dog"]                 => true
  "poodles", "Rex", ["poo\u{ad}dle"]           => true
  "🐶", "Rex", ["large 🐶"]                    => true
  "?", "Rex", ["dog"]                          => false
  "?", "Rex", ["?"]                            => true
}

table Word | singular: Str | plural: Str {
  dog      | "dog"         | "dogs"
  cat      | "cat"         | "cats"
  puppy    | "puppy"       | "puppies"
  cross    | "cross"       | "crosses"
  large    | "large"       | "large"
}

table Gap  | text: Str {
  space    | " "
  spaces   | "  "
  tab      | "\t"
  no_break | "\u{a0}"
  hyphen   | "-"
  dash     | " – "
  slash    | "/"
  plus     | "+"
  opening  | " ("
  closing  | ") "
  stop     | "."
  quote    | "”"
}

data Typed { word: Word, is_plural: Bool, is_upper: Bool, gap: Gap }
type Phrase = List<Typed> where 1 <= it.size <= 3

fn spelled(phrase: [Typed]) -> Text {
  phrase
    .map(typed => {
      word = if typed.is_plural { typed.word.plural } else { typed.word.singular }
      "{if typed.is_upper { word.upper_ascii() } else { copy word }}{typed.gap.text}"
    })
    .join("")
}

test "only the words count, and not how they're typed" (entry: Phrase, kind: Phrase) {
  expect matches(spelled(entry), "Rex", [spelled(kind)])
    == entry.all(wanted => kind.any(typed => typed.word == wanted.word))
}

test "a dog is a dog, whatever is written around the word" (before: Text, after: Text, gap: Gap) {
  expect matches("dogs", "Rex", ["{before}{gap.text}dog{gap.text}{after}"])
}

test "a pet answers to its own name and kind, whatever they are" (name: Text, kind: Text) {
  expect matches(name, name, [kind]) and matches(kind, name, [kind])
}
