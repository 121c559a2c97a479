// Gives the pets that are booked better routes, and the first groomers who are free.
part of search

// Undoes the tries' random choices, by giving each pet the best route that's open to it. Unlike
// `improve_route`, it moves a pet even on a tie, so that it goes back to the first free stations.
// That could go on forever, so there's just one round.
fn Draft.rebook_each_pet(edit self) {
  claim never panics

  for pet in @day.by_arrival() {
    if @is_booked(pet) {
      _ = @unbook(pet)
      @book(pet, Preference {})
    }
  }
}

// Moves a booked pet to `route`, if that keeps the rules.
fn Draft.try_route(edit self, pet: Size, take route: Route) {
  proved require pet < @routes.size
  claim @routes == old @routes or @routes == (old @routes).with_item_at(pet, old route)
  claim never panics

  if not timetable.is_whole_visit(@day.salon, @day.pets[pet], route) { return }
  earlier = @unbook(pet)
  in_the_way = @in_the_way_of(pet)
  if obstacles.leave_clear(@day.salon, in_the_way, route) {
    proof obstacles.clear_is_safe(@day, @routes, @day.pets[pet], in_the_way, route)
    @routes[pet] = route
  } else {
    @routes[pet] = earlier.route
  }
}

// Gives each stage to the first groomer who's free for it. Moving any pet can free an earlier
// groomer for another, whose route is no better for that and so wouldn't be changed. One round is
// enough, because a groomer's turn only frees those who come later.
fn Draft.hand_to_first_groomers(edit self) {
  claim are_no_worse(@day.salon, old @routes, @routes)
  claim never panics

  order = @day.by_arrival()
  for groomer in 0..@day.salon.groomers().size {
    // Most stages overlap one that the groomer has, which is much quicker to see than to try.
    taken = @routes.flat_map(route => route.filter(stay => stay.groomer == groomer))
    for pet in order {
      for at in 0..@routes[pet].size {
        stay = @routes[pet][at]
        if stay.groomer is some(current)
            and current > groomer
            and not taken.any(other => other.span().overlaps(stay.span())) {
          var route = copy @routes[pet]
          route[at].groomer = groomer
          proof groomers_cost_nothing(@day.salon, @routes[pet], route)
          @try_route(pet, route)
        }
      }
    }
  }
}

// Orders a pet's routes, best first: by when it's finished, how long it's wet, how late it starts,
// and how often it's moved.
fn rank(salon: Salon, pet: Appointment, route: Route) -> (Int, Int, Int, Int) {
  proved require is_visit(salon, pet, route)
  claim result.0 == finish_of(work_of(salon, route))
  claim result.1 == wet_minutes(salon, work_of(salon, route))
  claim result.2 == -start_of(work_of(salon, route)) and result.3 == route.size
  claim never panics

  proof timetable.stays_are_in_order(salon, pet, route)
  work = route.filter(stay => salon.stations[stay.station].kind != :kennel)
  prove work == work_of(salon, route)
  wet = if pet.bath > 0 and pet.dry > 0 { work[1].start - work[0].end } else { 0 }
  (work.last()?.end else 0, wet, -(work.first()?.start else 0), route.size)
}

// Moves a booked pet to the best route that's open to it, and returns true, unless its own is as
// good. Moving it on a tie could go on forever.
fn Draft.improve_route(edit self, pet: Size) -> Bool {
  proved require pet < @routes.size and @is_booked(pet)
  claim @routes.size == (old @routes).size and @is_booked(pet)
  claim every other in 0..@routes.size { other == pet or @routes[other] == (old @routes)[other] }
  claim if result {
    cost(@day.salon, @routes[pet]) < cost(@day.salon, (old @routes)[pet])
  } else {
    @routes == old @routes and has_best_times(@day, @routes, pet)
  }

  claim never panics

  earlier = @unbook(pet)
  @book(pet, Preference {})
  proof visit_is_bounded(@day.salon, @day.pets[pet], @routes[pet])
  is_better =
    rank(@day.salon, @day.pets[pet], @routes[pet]) < rank(@day.salon, @day.pets[pet], earlier.route)
  if not is_better { @routes[pet] = earlier.route }
  is_better
}

// Returns whether any pet was moved.
fn Draft.improve_each_route(edit self) -> Bool {
  claim if result {
    total_cost(@day.salon, @routes) < total_cost(@day.salon, old @routes)
  } else {
    @routes == old @routes and every pet in 0..@routes.size { has_best_times(@day, @routes, pet) }
  }

  claim never panics

  var has_moved = false
  order = @day.by_arrival()
  for done, pet in order {
    invariant if has_moved {
      total_cost(@day.salon, @routes) < total_cost(@day.salon, old @routes)
    } else {
      @routes == old @routes and every i in 0..done { has_best_times(@day, old @routes, order[i]) }
    }

    spec before = @routes
    if @is_booked(pet) and @improve_route(pet) { has_moved = true }
    proof total_follows_each(@day.salon, before, @routes)
  }

  has_moved
}

// One pet's move can free a better route for another, an earlier groomer, or room for a pet that's
// left off. So this goes on until nobody moves.
fn Draft.improve_routes_until_stable(edit self) {
  proved require is_full(@day, @routes, Set())
  claim is_full(@day, @routes, Set())
  claim every pet in 0..@routes.size { has_best_times(@day, @routes, pet) }
  claim never panics
  claim terminates

  loop {
    decreases total_cost(@day.salon, @routes)

    if not @improve_each_route() { return }
    spec moved = @routes
    @hand_to_first_groomers()
    @fill()
    proof total_follows_each(@day.salon, moved, @routes)
  }
}
