// Which pets an entry under `avoids` refers to. Text is compared word by word, so that spacing,
// punctuation and the order of words can't put incompatible pets together.
import unicode
import ./typed

// "exotic" stands for any other animal.
pub const species: List<Text> = ["dog", "cat", "rabbit", "bird", "exotic"]

// The words of a pet's name, and those of all its kinds, with its species also in the singular.
pub data Identity { name: List<Text>, kinds: List<Text> }

// One entry under `avoids`, such as "large dogs". `text` is only for messages.
pub data Mention { text: Text, words: List<Text> }

pub fn Identity.new(name: Str, kinds: [Text]) -> Identity {
  var pet = Identity { name: words_of(name), kinds: kinds.flat_map(kind => words_of(kind)) }

  // "doges" passes for a plural of "dog", but "dogs" would only match the singular.
  for word in species {
    if pet.has_kind(word) { pet.kinds.push_unique(word) }
  }

  pet
}

pub fn Identity.gives_species(self) -> Bool {
  claim result == has_species(self)

  @kinds.any(kind => species.has(kind))
}

pub fn Mention.new(text: Str) -> Mention { Mention { text, words: words_of(text) } }

pub fn is_between_words(c: Char) -> Bool {
  not unicode.is_printable(c)
    or c == ' '
    or (unicode.is_punctuation_or_symbol(c) and unicode.category(c) != :other_symbol)
}

// Returns the words in the form of typed.key. A text such as "?" is its own word.
fn words_of(text: Str) -> List<Text> {
  key = typed.key(text)
  words: List<Text> = unicode
    .split_where(key, c => is_between_words(c))
    .filter(word => not word.is_empty())
    .map(word => copy word)
  if words.is_empty() { [key] } else { words }
}

spec fn is_plural_of(plural: [u8], word: [u8]) -> Bool {
  plural == word + "s"
    or plural == word + "es"
    or (word.last() == 'y' and plural == word[..word.size - 1] + "ies")
}

spec fn is_kind_of(word: [u8], pet: Identity) -> Bool {
  any kind in pet.kinds {
    word == kind.bytes or is_plural_of(word, kind) or is_plural_of(kind, word)
  }
}

pub spec fn is_species(word: Text) -> Bool {
  word == "dog" or word == "cat" or word == "rabbit" or word == "bird" or word == "exotic"
}

pub spec fn has_species(pet: Identity) -> Bool {
  any kind in pet.kinds { is_species(kind) }
}

// An entry refers to every pet if it's "all", to each pet that has all of its words in its name,
// and to each that has all of them among its kinds, in the singular or the plural.
pub spec fn refers_to(mention: Mention, pet: Identity) -> Bool {
  opaque

  (mention.words.size == 1 and mention.words[0] == "all")
    or (every word in mention.words { pet.name.has(word) })
    or every word in mention.words { is_kind_of(word, pet) }
}

fn is_plural(plural: [u8], word: [u8]) -> Bool {
  claim result == is_plural_of(plural, word)

  plural.strip_suffix("s") == word
    or plural.strip_suffix("es") == word
    or (word.strip_suffix("y") is some(stem) and plural.strip_suffix("ies") == stem)
}

fn Identity.has_kind(self, word: Str) -> Bool {
  claim result == is_kind_of(word, self)

  @kinds.any(kind => word == kind or is_plural(word, kind) or is_plural(kind, word))
}

pub fn Mention.matches(self, pet: Identity) -> Bool {
  claim result == refers_to(self, pet)

  (@words.size == 1 and @words[0] == "all")
    or @words.all(word => pet.name.has(word))
    or @words.all(word => pet.has_kind(word))
}

// Returns a word of the pet's kinds that ends in one of the entry's, as "bulldog" does for "dogs",
// if the entry would match but for that. It isn't taken as a match, since "female" ends in "male".
pub fn Mention.near_miss(self, pet: Identity) -> Text? {
  missing = @words.filter(word => not pet.has_kind(word))
  [word] = missing else return none
  pet.kinds.first_where(kind => ends_in_word(kind, word))
}

fn ends_in_word(compound: [u8], word: [u8]) -> Bool {
  for start in 1..compound.size {
    ending = compound[start..]
    if ending == word or is_plural(ending, word) or is_plural(word, ending) { return true }
  }

  false
}
