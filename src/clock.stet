// Times within one day, counted in whole minutes from midnight.
import unicode

pub const minutes_per_day = 24 * 60

pub type Time = Int where 0 <= it < minutes_per_day
pub type Minutes = Int where 0 <= it <= minutes_per_day

// The minutes from `start` up to, but not including, `end`.
pub data Span { start: Int, end: Int }

pub spec fn Span.contains(self, minute: Int) -> Bool { @start <= minute < @end }

pub fn Span.overlaps(self, other: Span) -> Bool { max(@start, other.start) < min(@end, other.end) }

pub fn Span.text(self) -> Text { "{format(@start)}-{format(@end)}" }

// Reads a time such as 9:05, 13:30:00, 1:30 pm or 9am.
pub fn parse(text: Str) -> Time? {
  lower = text.lower_ascii()
  is_pm = lower.ends_with("pm")
  is_twelve_hour = is_pm or lower.ends_with("am")
  digits = if is_twelve_hour { unicode.trim(lower[..lower.size - 2]) } else { lower[..] }
  (hour_digits, after_hour) = digits.cut(':')
  if after_hour is none and not is_twelve_hour { return none }

  (minute_digits, after_minute) = (after_hour else "00").cut(':')
  if after_minute is some(seconds) and seconds != "00" { return none }
  if hour_digits.size > 2 or minute_digits.size != 2 { return none }

  hour = Int(try hour_digits.parse_digits(10))
  minute = Int(try minute_digits.parse_digits(10))
  if minute >= 60 { return none }
  if not is_twelve_hour { return Time.of(hour * 60 + minute) }
  if not 1 <= hour <= 12 { return none }
  Time.of((hour % 12 + if is_pm { 12 } else { 0 }) * 60 + minute)
}

// Sanitation can run past midnight, which is shown as in 00:10+1.
pub fn format(minute: Int) -> Text {
  require minute >= 0

  days = minute / minutes_per_day
  time = "{(minute / 60 % 24).zero_pad(2)}:{(minute % 60).zero_pad(2)}"
  if days == 0 { time } else { "{time}+{days}" }
}

test "every time reads back as it's printed" {
  for time in 0..minutes_per_day { expect parse(format(time)) == time }
}

test "twelve-hour times" {
  expect parse("9:05") == 545 and parse("9:05 AM") == 545 and parse("1:30pm") == 810
  expect parse("12:00 am") == 0 and parse("12:00 pm") == 720
  expect parse("12am") == 0 and parse("12 PM") == 720
}

test "a spreadsheet may put a no-break space before am or pm" {
  expect parse("1:30{each("\u{202f}", "\u{a0}")}PM") == 810
}

test "every twelve-hour time, in the order of the day" {
  var minutes = 0
  for half in ["am", "pm"] {
    for hour in [12, 1, 2, 3, 4, 5, 6, 7, 8, 9, 10, 11] {
      for minute in 0..60 {
        expect parse("{hour}:{minute.zero_pad(2)} {half}") == minutes
        minutes += 1
      }
    }
  }
}

// Every way to write this time, apart from case and spaces.
fn spellings(hour: Int, minute: Int) -> List<Text> {
  (hour_of_half, half) = ((hour + 11) % 12 + 1, if hour < 12 { "am" } else { "pm" })
  var texts = List<Text>()
  for width in [1, 2] {
    if minute == 0 { texts.push("{hour_of_half.zero_pad(width)}{half}") }
    for seconds in ["", ":00"] {
      texts.push("{hour.zero_pad(width)}:{minute.zero_pad(2)}{seconds}")
      texts.push("{hour_of_half.zero_pad(width)}:{minute.zero_pad(2)}{seconds}{half}")
    }
  }

  texts
}

test "every spelling of every time is read, and nothing that's merely like one" {
  var times = Map<Text, Time>()
  for time in 0..minutes_per_day {
    for text in spellings(time / 60, time % 60) { times[text] = time }
  }

  for text, time in times {
    expect parse(text) == time and parse(text.upper_ascii().replace("PM", " PM")) == time
  }

  endings = ["", ":", ":0", ":00", ":000", ":30", ":60", ".00", ".30"]
  for hour in ["", "0", "00", "1", "09", "009", "12", "13", "23", "24"] {
    for minutes in endings {
      for seconds in endings {
        for rest in ["", "am", "pm", ":00", "am:00"] {
          text = "{hour}{minutes}{seconds}{rest}"
          expect parse(text) == times.get(text)
        }
      }
    }
  }
}

test "what isn't a time is refused" {
  text =
    each("", "pm", "9", "9:5", ":30", "9:60", "24:00", "-1:00", "0:30 am", "13:00 pm", "9:00:30")
  expect parse(text) is none
  expect parse(each("9.30", "9.30 am", "0am", "13 pm")) is none
}

expect format(minutes_per_day + 10) == "00:10+1"
