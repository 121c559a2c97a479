// Reads a cell of `avoids`, such as "all dogs and Smith, Rex", into its entries.
import unicode
import ./mentions { Identity, Mention }
import ./typed { says_no }

const separators = ascii_set(",;\n/&+")

// These words aren't kinds. A quantifier is only one if another word follows, unlike a lone "all".
const linking_words: List<Text> = ["and", "or", "a"]
const quantifiers: List<Text> = ["all", "any", "every", "other", "no"]
const words_for_all: List<Text> = ["animals", "pets"]

// A piece that isn't an entry, such as "and", may still be part of a name.
data Piece { mention: Mention, is_entry: Bool }

fn Piece.of(words: [Text], is_entry: Bool) -> Piece {
  Piece { mention: Mention { text: words.join(" "), words }, is_entry }
}

// Cuts what's between two separators at each linking word and quantifier.
fn pieces_of(part: Str) -> List<Piece> {
  whole = Mention(typed.key(part))
  var pieces = List<Piece>(), words = List<Text>()
  for index, word in whole.words {
    if linking_words.has(word) or (quantifiers.has(word) and index + 1 < whole.words.size) {
      if not words.is_empty() { pieces.push(Piece.of(words, is_entry: true)) }
      pieces.push(Piece.of([word], is_entry: false))
      words.clear()
    } else {
      words.push(word)
    }
  }

  if pieces.is_empty() { return [Piece { mention: whole, is_entry: true }] }
  if not words.is_empty() { pieces.push(Piece.of(words, is_entry: true)) }
  pieces
}

// Whether the first of `pieces`, or the first few together, have just the words of `name`.
fn begins_with_name(pieces: [Piece], name: [Text]) -> Bool {
  var done = 0
  for piece in pieces {
    if name[done..].first_items(piece.mention.words.size) != piece.mention.words { return false }
    done += piece.mention.words.size
    if done == name.size { return true }
  }

  false
}

fn names_among(pieces: [Piece], pets: [Identity]) -> List<Mention> {
  var names = List<Mention>()
  for start in 0..pieces.size {
    for pet in pets {
      if begins_with_name(pieces[start..], pet.name) {
        names.push(Mention { text: pet.name.join(" "), words: pet.name })
      }
    }
  }

  names
}

fn is_line_break(c: Char) -> Bool { c is '\n'..='\r' | '\u{85}' | '\u{2028}' | '\u{2029}' }
fn is_space_or_hyphen(c: Char) -> Bool { c is ' ' | '-' | '\u{2010}' | '\u{2011}' }

// Whether an `all` on this line means every pet. It does unless it leads on to another word, as in
// "all dogs" or "all-black cats". Pieces can't tell, since they've lost what was between the words.
fn says_all(line: Str) -> Bool {
  key = typed.key(line)
  phrases =
    unicode.split_where(key, c => mentions.is_between_words(c) and not is_space_or_hyphen(c))
  for phrase in phrases {
    // The key has no two spaces in a row, so a longer gap, such as " - ", leaves an empty word.
    words = unicode.split_where(phrase, c => is_space_or_hyphen(c))
    for index, word in words {
      if word == "all" and words.get(index + 1) is none | some("" | "and" | "or") { return true }
    }
  }

  false
}

// It takes all of the day's pets to find a name such as "No", none of whose pieces is an entry.
pub fn parse(cell: Str, pets: [Identity]) -> List<Mention> {
  pieces = cell.split_in(separators)
    .filter(part => not typed.looks_blank(part))
    .flat_map(part => pieces_of(part))
  var entries = List<Mention>()
  for piece in pieces {
    if not piece.is_entry or says_no(piece.mention.text) { continue }
    is_everyone = piece.mention.words is [word] and words_for_all.has(word)
    entries.push(if is_everyone { Mention("all") } else { piece.mention })
  }

  if unicode.split_where(cell, c => is_line_break(c)).any(line => says_all(line)) {
    entries.push_unique(Mention("all"))
  }

  for name in names_among(pieces, pets) {
    if not entries.any(entry => entry.words == name.words) { entries.push(name) }
  }

  entries
}
