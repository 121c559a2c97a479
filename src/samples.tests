// Small days for the tests.
import ./appointments
import ./salon
import ./timetable { Day, Route, Stay }

pub const heading = "pet,kind,arrival,pickup,bath,dry,table,avoids,contagious\n"

pub const two_rooms = """
  \{"sanitation_minutes": 15, "rooms": [
    \{"name": "Wash", "tubs": ["Tub"], "dryers": ["Dryer"], "kennels": ["W1", "W2"]},
    \{"name": "Front", "tables": ["Table"], "kennels": ["F1"]}
  ]}
  """

pub fn day_of(rows: [Str], salon_text: Str = two_rooms) -> Day {
  Day { salon: salon.parse(salon_text), pets: appointments.parse(heading + rows.join("\n")) }
}

// Reads a route such as "0 Tub 20 W1 45": the minutes after midnight, with the stations between.
pub fn route_of(day: Day, text: Str) -> Route {
  words = text.words().list()
  var route = Route()
  for at in 1..words.size by 2 {
    route.push(Stay {
      station: day.salon.stations.find_where(station => station.name == words[at])
        else panic("the salon has that station"),
      start: words[at - 1].to_int() else panic("a start is a number"),
      end: words[at + 1].to_int() else panic("an end is a number"),
    })
  }

  route
}
