// Small days for the tests.
import ./appointments
import ./salon
import ./staff
import ./timetable { Day, Route, Stay }

pub const heading = "pet,kind,arrival,pickup,bath,dry,table,avoids,contagious\n"

pub const two_rooms = """
  \{"sanitation_minutes": 15, "rooms": [
    \{"name": "Wash", "tubs": ["Tub"], "dryers": ["Dryer"], "kennels": ["W1", "W2"]},
    \{"name": "Front", "tables": ["Table"], "kennels": ["F1"]}
  ]}
  """

pub const front_only = """
  \{"sanitation_minutes": 20, "rooms": [\{"name": "Front", "tables": ["Table 1", "Table 2"]}]}
  """

pub const front_and_quiet = """
  \{"sanitation_minutes": 20, "rooms": [
    \{"name": "Front", "tables": ["Table 1", "Table 2"]},
    \{"name": "Quiet", "tables": ["Table 3"]}
  ]}
  """

// A salon with just the room Main, whose stations are given as in `"tubs": ["Tub"]`.
pub fn one_room(stations: Str) -> Text {
  "\{\"sanitation_minutes\": 15, \"rooms\": [\{\"name\": \"Main\", {stations}}]}"
}

pub fn day_file(rows: [Str]) -> Text { heading + rows.join("\n") }

pub fn day_of(rows: [Str], salon_text: Str = two_rooms) -> Day {
  Day { salon: salon.parse(salon_text), pets: appointments.parse(day_file(rows)) }
}

pub const heading_with_groomer =
  "pet,kind,arrival,pickup,bath,dry,table,avoids,contagious,groomer\n"

pub const staff_heading = "groomer,start,end,does\n"

// Each of the rows ends with a cell for `groomer`.
pub fn staffed_day(rows: [Str], shifts: [Str], salon_text: Str = two_rooms) -> Day {
  var day = day_of([], salon_text)
  day.pets = appointments.parse(heading_with_groomer + rows.join("\n"))
  day.salon.staff = staff.parse(staff_heading + shifts.join("\n"))
  day
}

// Reads a route such as "0 Tub+Ann 20 W1 45": the minutes after midnight, with the stations and any
// groomers between.
pub fn route_of(day: Day, text: Str) -> Route {
  words = text.words().list()
  var route = Route()
  for at in 1..words.size by 2 {
    (place, person) = words[at].cut('+')
    route.push(Stay {
      station: day.salon.stations.find_where(station => station.name == place)
        else panic("the salon has that station"),
      start: words[at - 1].to_int() else panic("a start is a number"),
      end: words[at + 1].to_int() else panic("an end is a number"),
      groomer: day.salon.groomers().find_where(groomer => person == groomer.name[..]),
    })
  }

  route
}

// What may come between two words of a name or a kind.
pub table NameGap | text: Str {
  space           | " "
  comma           | ", "
  semicolon       | ";"
  line_break      | "\n"
  opening         | " ("
  slash           | "/"
  ampersand       | " & "
  conjunction     | " and "
}
