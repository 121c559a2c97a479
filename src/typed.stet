// Text that a person typed.
import unicode

// Two texts have the same key if they differ only in case, spacing or invisible characters.
pub fn key(text: Str) -> Text {
  var visible = ""
  for c in text.chars {
    if not unicode.is_default_ignorable(c) { visible.push_char(c) }
  }

  words = unicode.split_where(visible, c => c.is_space()).filter(word => not word.is_empty())
  unicode.name_key(words.join(" "))
}

pub fn looks_blank(text: Str) -> Bool { key(text).is_empty() }

const ways_to_say_no: List<Text> = ["", "-", "n", "no", "none", "false"]

pub fn says_no(cell: Str) -> Bool { ways_to_say_no.has(key(cell)) }
