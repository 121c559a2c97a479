// A timetable that's still being worked on, and the booking and unbooking of one pet.
part of search

type Draft { day: read Day, neighbors: List<List<Neighbor>>, routes: List<Route> }
  // No step of the search breaks a rule, so the check at the end can't fail.
  claim keeps_rules(@day, @routes)
  claim @neighbors.size == @day.pets.size
  claim every pet in 0..@neighbors.size { are_neighbors(@day, @day.pets[pet], @neighbors[pet]) }

// A pet's route from before a try, which is empty if it was left off.
data Earlier { pet: Size, route: Route }

fn Draft.new(day: Day) -> Draft {
  Draft {
    day,
    neighbors: day.pets.map(pet => obstacles.neighbors(day, pet)),
    routes: List.filled(day.pets.size, Route()),
  }
}

fn Draft.is_booked(self, pet: Size) -> Bool { not @routes[pet].is_empty() }

fn Draft.booked_count(self) -> Size { @routes.count(route => not route.is_empty()) }

fn Draft.unbook(edit self, pet: Size) -> Earlier {
  proved require pet < @routes.size
  claim result.pet == pet and result.route == (old @routes)[pet]
  claim @routes == (old @routes).with_item_at(pet, [])
  claim never panics

  Earlier { pet, route: replace(edit @routes[pet], Route()) }
}

fn Draft.in_the_way_of(self, pet: Size) -> List<Obstacle> {
  proved require pet < @routes.size
  claim are_obstacles(@day, @routes, @day.pets[pet], result)
  claim never panics

  obstacles.list(@day, @routes, @day.pets[pet], @neighbors[pet])
}

// Books a pet that isn't booked, if it fits.
fn Draft.book(edit self, pet: Size, preference: Preference) {
  proved require pet < @routes.size
  claim @is_booked(pet)
    == (not (old @routes)[pet].is_empty() or would_fit(@day, old @routes, @day.pets[pet]))
  claim every other in 0..@routes.size { other == pet or @routes[other] == (old @routes)[other] }
  claim if preference.times is :best {
    is_best_around(@day, old @routes, @day.pets[pet], @routes[pet])
  }

  claim never panics

  in_the_way = @in_the_way_of(pet)

  // There's a route around the obstacles just when there's room in the timetable.
  proof fitting.route_is_room(@day, @routes, @day.pets[pet], in_the_way)
  if fitting.find_route(@day.salon, @day.pets[pet], in_the_way, preference) is some(route) {
    proof obstacles.clear_is_safe(@day, @routes, @day.pets[pet], in_the_way, route)
    @routes[pet] = route
  }
}

// Afterward no pet that's left off would fit, since a booking never makes room for another.
fn Draft.fill(edit self, cancelled: Set<Size> = Set()) {
  claim is_full(@day, @routes, cancelled)
  claim every pet in 0..@routes.size {
    if cancelled.has(pet) or not (old @routes)[pet].is_empty() {
      @routes[pet] == (old @routes)[pet]
    }
  }

  claim never panics

  order = @day.by_arrival()
  for done, pet in order {
    invariant every i in 0..done {
      @is_booked(order[i])
        or cancelled.has(order[i])
        or not would_fit(@day, @routes, @day.pets[order[i]])
    }

    spec before = @routes
    if not @is_booked(pet) and not cancelled.has(pet) { @book(pet, Preference {}) }
    proof booking_makes_no_room(@day, before, @routes)
  }
}
