// The groomers and their shifts, and the CSV file that lists them.
import ./appointments { Appointment }
import ./clock { Span, Time }
import ./minute_set { MinuteSet }
import ./salon { Kind }
import ./sheet { Sheet }
import ./typed

pub table Duty | word: Str {
  baths        | "bath"
  tables       | "table"
  both         | ""
}

pub data Shift { start: Time, end: Time, does: Duty } where start < end

pub fn Shift.span(self) -> Span { Span { start: @start, end: @end } }

// `name` is as it was first written, and `key` is its typed.key. The shifts are in order of time.
pub data Groomer { name: Text, key: Text, shifts: List<Shift> }

// Whether the groomer may do this kind of work on the pet, and is on a shift for it in this minute.
pub spec fn Groomer.may_do(self, pet: Appointment, kind: Kind, minute: Int) -> Bool {
  is_wanted = kind == :tub or pet.asks_for is none or pet.asks_for?.key == @key
  is_wanted and any shift in @shifts {
    shift.start <= minute < shift.end
      and ((kind == :tub and shift.does != :tables) or (kind == :grooming and shift.does != :baths))
  }
}

table Duty.allows(self, kind: Kind) -> Bool {
  :baths or :both  | :tub      => true
  :tables or :both | :grooming => true
  _                | _         => false
}

// The minutes in which the groomer may do this kind of work on the pet.
pub fn Groomer.hours(self, pet: Appointment, kind: Kind) -> MinuteSet {
  claim every minute: Int { result.contains(minute) == @may_do(pet, kind, minute) }
  claim never panics

  var hours = MinuteSet.empty()
  if kind is :grooming and pet.asks_for is some(request) and request.key != @key { return hours }
  for shift in @shifts {
    if shift.does.allows(kind) { hours.add(shift.span()) }
  }

  hours
}

pub data InvalidStaff { message: Text }

const columns: List<Text> = ["groomer", "start", "end", "does"]

fn read_shift(row: Sheet, name: Str) -> Shift {
  start = row.time("start", whose: name)
  end = row.time("end", whose: name)
  if end <= start {
    fail row.mistake(
      "{name}'s end at {clock.format(end)} isn't after the start at {clock.format(start)}"
    )
  }

  word = typed.key(row.cell("does"))
  does = Duty.all.first_where(duty => duty.word == word)
    else fail row.mistake("what {name} does must be bath, table, or blank for both")
  Shift { start, end, does }
}

fn read_rows(text: Str) -> List<Groomer> {
  var rows = Sheet(text, columns), groomers = Map<Text, Groomer>()
  while rows.next() {
    name = rows.cell("groomer")
    key = typed.key(name)
    if key.is_empty() { fail rows.mistake("the groomer has no name") }

    edit groomer = groomers.get_or_insert(key, Groomer { name, key, shifts: [] })
    shift = read_shift(rows, groomer.name)
    if groomer.shifts.first_where(other => other.span().overlaps(shift.span())) is some(other) {
      fail rows.mistake(
        "{groomer.name}'s shifts {other.span().text()} and {shift.span().text()} overlap"
      )
    }

    groomer.shifts.insert(groomer.shifts.partition_point(other => other.start < shift.start), shift)
  }

  groomers.values()
}

// Returns the groomers in the order of their first rows.
pub fn parse(text: Str) -> List<Groomer> {
  read_rows(text) catch e { fail InvalidStaff { message: e.message } }
}
