// Chooses which appointments go on the timetable, and their routes.
import ./fitting { Preference }
import ./obstacles { Neighbor }
import ./timetable { Day, Route, Timetable }

type Draft { day: read Day, neighbors: List<List<Neighbor>>, routes: List<Route> }

fn Draft.new(day: Day) -> Draft {
  Draft {
    day,
    neighbors: day.pets.map(pet => obstacles.neighbors(day, pet)),
    routes: List.filled(day.pets.size, Route()),
  }
}

fn Draft.is_booked(self, pet: Size) -> Bool { not @routes[pet].is_empty() }

// Books a pet that isn't booked, if it fits.
fn Draft.book(edit self, pet: Size, preference: Preference) {
  in_the_way = obstacles.list(@day, @routes, @day.pets[pet], @neighbors[pet])
  if fitting.find_route(@day.salon, @day.pets[pet], in_the_way, preference) is some(route) {
    @routes[pet] = route
  }
}

// Afterward no pet that's left off would fit, since a booking never makes room for another.
fn Draft.fill(edit self) {
  for pet in @day.by_arrival() {
    if not @is_booked(pet) { @book(pet, Preference {}) }
  }
}

pub fn schedule(day: Day) -> Timetable {
  claim result.day == day

  var draft = Draft(day)
  draft.fill()
  Timetable.of(day, draft.routes) else panic("the search broke one of the salon's rules")
}
