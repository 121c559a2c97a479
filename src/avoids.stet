// Reads a cell of `avoids`, such as "all dogs and Smith, Rex", into its entries.
//
// The separators cut the cell into parts, here "all dogs and Smith" and "Rex". Joining words cut
// each part into pieces, here "all", "dogs", "and" and "Smith". The entries come from the pieces.
import unicode
import ./mentions { Identity, Mention }
import ./typed { says_no }

const separators = ascii_set(",;\n/&+")
const conjunctions: List<Text> = ["and", "or"]
const quantifiers: List<Text> = ["all", "any", "every", "other", "no"]
const words_for_all: List<Text> = ["all", "animals", "pets"]

// A word leads on if the next one follows after only spaces or only a hyphen, and isn't a
// conjunction. So "all" does in "all dogs" and "all-black cats", but not in "all - bites".
data Word { text: Text, leads_on: Bool }

fn is_line_break(c: Char) -> Bool { c is '\n'..='\r' | '\u{85}' | '\u{2028}' | '\u{2029}' }
fn is_space_or_hyphen(c: Char) -> Bool { c is ' ' | '-' | '\u{2010}' | '\u{2011}' }
fn ends_phrase(c: Char) -> Bool { mentions.is_between_words(c) and not is_space_or_hyphen(c) }

fn words_of(part: Str) -> List<Word> {
  var words = List<Word>()

  // The lines come first, since a key has a space for each line break.
  for line in unicode.split_where(part, c => is_line_break(c)) {
    key = typed.key(line)
    for phrase in unicode.split_where(key, c => ends_phrase(c)) {
      // A key has no two spaces in a row, so a longer gap, such as " - ", leaves an empty text.
      texts = unicode.split_where(phrase, c => is_space_or_hyphen(c))
      for index, text in texts {
        if text.is_empty() { continue }
        leads_on =
          texts.get(index + 1) is some(next) and not next.is_empty() and not conjunctions.has(next)
        words.push(Word { text, leads_on })
      }
    }
  }

  words
}

// A quantifier only joins if another word of the part follows, unlike a lone "all".
fn is_joining(word: Str, is_last: Bool) -> Bool {
  conjunctions.has(word) or word == "a" or (quantifiers.has(word) and not is_last)
}

// One joining word, or a run of other words. Between them, a cell's pieces have all of its words.
data Piece { text: Text, words: List<Word>, is_joining: Bool = false }

fn Piece.of(words: [Word]) -> Piece {
  Piece { text: words.map(word => word.text).join(" "), words }
}

fn pieces_of(part: Str) -> List<Piece> {
  words = words_of(part)
  var pieces = List<Piece>(), start = 0
  for index, word in words {
    if not is_joining(word.text, is_last: index + 1 == words.size) { continue }
    if start < index { pieces.push(Piece.of(words[start..index])) }
    pieces.push(Piece { text: word.text, words: [word], is_joining: true })
    start = index + 1
  }

  if pieces.is_empty() { return uncut(part, words) }
  if start < words.size { pieces.push(Piece.of(words[start..])) }
  pieces
}

// A part with no joining word keeps its punctuation. One such as "?" is its own word, as it is in
// a name or a kind.
fn uncut(part: Str, words: [Word]) -> List<Piece> {
  text = typed.key(part)
  if text.is_empty() { return [] }
  if words.is_empty() {
    return [Piece { text, words: [Word { text, leads_on: false }] }]
  }

  [Piece { text, words }]
}

fn Piece.is_word_for_all(self) -> Bool {
  not @is_joining and @words is [only] and words_for_all.has(only.text)
}

fn Piece.means_every_pet(self) -> Bool {
  @is_word_for_all() or @words.any(word => word.text == "all" and not word.leads_on)
}

fn Piece.name_or_kind(self) -> Mention? {
  if @is_joining or @is_word_for_all() or says_no(@text) { return none }
  Mention { text: @text, words: @words.map(word => word.text) }
}

// Whether the first of `pieces`, or the first few together, have just the words of `name`.
fn spell(pieces: [Piece], name: [Text]) -> Bool {
  var done = 0
  for piece in pieces {
    for word in piece.words {
      if done == name.size or name[done] != word.text { return false }
      done += 1
    }

    if done == name.size { return true }
  }

  false
}

// Returns the pets' names that are written out in full. A name such as "Salt and Pepper" is already
// covered by any one of its pieces. But "No", "A" and "No-No" have no piece that counts as a name
// or a kind, so without this nobody could avoid those pets by name.
fn whole_names(pieces: [Piece], pets: [Identity]) -> List<Mention> {
  var names = List<Mention>()
  for start in 0..pieces.size {
    for pet in pets {
      if spell(pieces[start..], pet.name) {
        names.push(Mention { text: pet.name.join(" "), words: pet.name })
      }
    }
  }

  names
}

// `pets` are all of the day's.
pub fn parse(cell: Str, pets: [Identity]) -> List<Mention> {
  pieces = cell.split_in(separators).flat_map(part => pieces_of(part))
  var entries = pieces.filter_map(piece => piece.name_or_kind())
  if pieces.any(piece => piece.means_every_pet()) { entries.push(Mention("all")) }
  for name in whole_names(pieces, pets) {
    if not entries.any(entry => entry.words == name.words) { entries.push(name) }
  }

  entries
}
