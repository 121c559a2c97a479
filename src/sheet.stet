// The rows of a CSV file that a person keeps, such as the appointments.
import csv
import unicode
import ./clock { Time }
import ./typed

pub data Mistake { message: Text }

pub type Sheet { reader: csv.Reader }

// The file has to have each of `columns`, in any order and any case.
pub fn Sheet.new(text: Str, columns: [Text]) -> Sheet {
  var sheet = Sheet { reader: csv.named_reader(text, ',') catch e { fail malformed(e) } }
  sheet.refuse_swallowed_rows(sheet.reader.names)
  sheet.reader.rename_columns(name => typed.key(name)) catch e { fail malformed(e) }
  missing = columns.filter(column => not sheet.has_column(column))
  if not missing.is_empty() {
    fail Mistake { message: "the first line lacks these columns: {missing.join(", ")}" }
  }

  sheet
}

pub fn Sheet.has_column(self, column: Str) -> Bool { @reader.names.has(column) }

// Moves to the next row that isn't blank, and returns false if there's none.
pub fn Sheet.next(edit self) -> Bool {
  loop {
    has_row = @reader.next() catch e { fail malformed(e) }
    if not has_row { return false }
    if @reader.row.all(cell => typed.looks_blank(cell)) { continue }

    @refuse_swallowed_rows(@reader.row)
    return true
  }
}

pub fn Sheet.cell(self, column: Str) -> Str {
  unicode.trim(@reader.get(column) else panic("the heading has every column"))
}

// If the cell isn't a time, the message says `whose` it is, as in "Ann's start".
pub fn Sheet.time(self, column: Str, whose: Str? = none) -> Time {
  if clock.parse(@cell(column)) is some(time) { return time }
  owner = if whose is some(name) { "{name}'s " } else { "" }
  fail @mistake("{owner}{column} must be a time, such as 9:30, 14:00 or 2:00 pm")
}

// A mistake in the current row.
pub fn Sheet.mistake(self, problem: Str) -> Mistake {
  Mistake { message: "line {@reader.line}: {problem}" }
}

fn malformed(error: csv.ParseError) -> Mistake {
  Mistake { message: "line {error.line}: {error.kind.message()}" }
}

// A time or a number of minutes, even one that would be refused, such as 9.30.
fn is_figure(text: Str) -> Bool {
  text.get(0) is some('0'..='9') and text.trim_chars(ascii_set("0123456789:. apm")).is_empty()
}

// Two stray quotes, such as ditto marks, make one cell of all the rows between them. That's valid
// CSV, and in a column that we ignore, those rows would go missing.
fn holds_a_row(text: Str, column_count: Size) -> Bool {
  pieces = text.split_in(ascii_set(",\n"))
  text.has('\n')
    and text.count(",") >= column_count - 1
    and pieces.count(piece => is_figure(typed.key(piece))) >= 2
}

fn Sheet.refuse_swallowed_rows(self, cells: [Text]) {
  if cells.any(cell => holds_a_row(cell, cells.size)) {
    fail @mistake("a quoted cell runs on into the next row, so look for a stray quote")
  }
}
