// Chooses which appointments go on the timetable, and their routes.
//
// It books the pets in order of arrival. While some are left off, it forces one of them in, rebooks
// those that it displaced, and keeps the change unless fewer pets are booked. Keeping the ties lets
// it wander to timetables that no single improvement would reach. Last, it moves pets to better
// routes until none has one.
part proofs/search

import random
import ./appointments { Appointment }
import ./clock { minutes_per_day }
import ./fitting { Preference }
import ./obstacles { Neighbor, Obstacle, are_neighbors, are_obstacles }
import ./salon { Salon }
import ./timetable {
  Day, Route, Stay, Timetable, finish_of, get_along, has_best_times, is_best_around, is_full,
  is_room_for, is_visit, keeps_rules, start_of, wet_minutes, work_of, would_fit,
}

pub const default_tries = 50_000

// The seed is fixed, and the effort isn't measured by a clock, so a reprint matches the first copy.
const seed = 1

// How many pets a try rebooks at most, besides those that it has to, and how many others that are
// left off it offers the freed space to.
const max_bystanders = 4
const max_hopefuls = 2

type Draft { day: read Day, neighbors: List<List<Neighbor>>, routes: List<Route> }
  // No step of the search breaks a rule, so the check at the end can't fail.
  claim keeps_rules(@day, @routes)
  claim @neighbors.size == @day.pets.size
  claim every pet in 0..@neighbors.size { are_neighbors(@day, @day.pets[pet], @neighbors[pet]) }

// A pet's route from before a try, which is empty if it was left off.
data Earlier { pet: Size, route: Route }

fn Draft.new(day: Day) -> Draft {
  Draft {
    day,
    neighbors: day.pets.map(pet => obstacles.neighbors(day, pet)),
    routes: List.filled(day.pets.size, Route()),
  }
}

fn Draft.is_booked(self, pet: Size) -> Bool { not @routes[pet].is_empty() }

fn Draft.unbook(edit self, pet: Size) -> Earlier {
  proved require pet < @routes.size
  claim result.pet == pet and result.route == (old @routes)[pet]
  claim @routes == (old @routes).with_item_at(pet, [])
  claim never panics

  Earlier { pet, route: replace(edit @routes[pet], Route()) }
}

fn Draft.in_the_way_of(self, pet: Size) -> List<Obstacle> {
  proved require pet < @routes.size
  claim are_obstacles(@day, @routes, @day.pets[pet], result)
  claim never panics

  obstacles.list(@day, @routes, @day.pets[pet], @neighbors[pet])
}

// Books a pet that isn't booked, if it fits.
fn Draft.book(edit self, pet: Size, preference: Preference) {
  proved require pet < @routes.size
  claim @is_booked(pet)
    == (not (old @routes)[pet].is_empty() or would_fit(@day, old @routes, @day.pets[pet]))
  claim every other in 0..@routes.size { other == pet or @routes[other] == (old @routes)[other] }
  claim if preference.has_default_timings() {
    is_best_around(@day, old @routes, @day.pets[pet], @routes[pet])
  }

  claim never panics

  in_the_way = @in_the_way_of(pet)

  // There's a route around the obstacles just when there's room in the timetable.
  proof fitting.route_is_room(@day, @routes, @day.pets[pet], in_the_way)
  if fitting.find_route(@day.salon, @day.pets[pet], in_the_way, preference) is some(route) {
    proof obstacles.clear_is_safe(@day, @routes, @day.pets[pet], in_the_way, route)
    @routes[pet] = route
  }
}

// Afterward no pet that's left off would fit, since a booking never makes room for another.
fn Draft.fill(edit self, cancelled: Set<Size> = Set()) {
  claim is_full(@day, @routes, cancelled)
  claim every pet in 0..@routes.size {
    if cancelled.has(pet) or not (old @routes)[pet].is_empty() {
      @routes[pet] == (old @routes)[pet]
    }
  }

  claim never panics

  order = @day.by_arrival()
  for done, pet in order {
    invariant every i in 0..done {
      @is_booked(order[i])
        or cancelled.has(order[i])
        or not would_fit(@day, @routes, @day.pets[order[i]])
    }

    spec before = @routes
    if not @is_booked(pet) and not cancelled.has(pet) { @book(pet, Preference {}) }
    proof booking_makes_no_room(@day, before, @routes)
  }
}

fn Draft.any_preference(self, edit rng: random.Rng) -> Preference {
  proved require @day.salon.stations.size > 0
  claim never panics

  var preference = Preference { first_station: rng.below(@day.salon.stations.size) }
  for edit timing in preference.timings {
    timing = if rng.below(2) == 0 { :earliest } else { :latest }
  }

  // A draw shifts all the later ones, and so changes the timetable. None is made without a choice.
  groomer_count = @day.salon.groomers().size
  if groomer_count > 1 { preference.first_groomer = rng.below(groomer_count) }
  preference
}

// Books `pet` as if a random share of the others weren't there, and unbooks those that it then
// clashes with. Returns them, or none if it still didn't fit.
fn Draft.force_in(edit self, pet: Size, edit rng: random.Rng) -> List<Earlier>? {
  proved require pet < @routes.size and not @is_booked(pet) and @day.salon.stations.size > 0
  claim if result is none { @routes == old @routes }
  claim if result is some(displaced) { can_undo(old @routes, @routes, pet, displaced) }
  claim never panics

  share = rng.float()
  var is_ignored = List.filled(@routes.size, false)
  for neighbor in @neighbors[pet] { is_ignored[neighbor.pet] = rng.chance(share) }
  in_the_way = @in_the_way_of(pet)
  respected = in_the_way.filter(obstacle => not is_ignored[obstacle.other])
  route = try fitting.find_route(@day.salon, @day.pets[pet], respected, @any_preference(edit rng))

  var displaced = List<Earlier>()
  for done, obstacle in in_the_way {
    invariant can_undo(old @routes, @routes, pet, displaced)
    invariant every earlier in displaced { @routes[earlier.pet].is_empty() }
    invariant every other in 0..@routes.size {
      @routes[other].is_empty() or @routes[other] == (old @routes)[other]
    }

    invariant every i in 0..done {
      @routes[in_the_way[i].other].is_empty() or obstacles.avoids(@day.salon, route, in_the_way[i])
    }

    if @is_booked(obstacle.other) and route.any(stay => obstacle.blocks(@day.salon, stay)) {
      displaced.push(@unbook(obstacle.other))
    }
  }

  prove every other in 0..@routes.size {
    get_along(@day.salon, @day.pets[pet], route, @day.pets[other], @routes[other])
  } by {
    if @is_booked(other) {
      obstacles.clear_of_one(@day, old @routes, @day.pets[pet], in_the_way, route, other)
    }
  }

  proof booking_is_safe(@day, @routes, pet, route)
  @routes[pet] = route
  displaced
}

// Picks up to `count` pets that are in the salon at about the same time as `pet`.
fn Draft.some_near(
  self,
  pet: Size,
  is_booked: Bool,
  count: Size,
  edit rng: random.Rng,
) -> List<Size> {
  proved require pet < @routes.size
  claim every other in result {
    other < @routes.size and other != pet and @is_booked(other) == is_booked
  }

  claim every j in 0..result.size {
    every i in 0..j { result[i] != result[j] }
  }

  claim never panics

  nearby = @neighbors[pet]
    .map(neighbor => neighbor.pet)
    .filter(other => other != pet and @is_booked(other) == is_booked)
  rng.sample(nearby, min(count, nearby.size))
}

// Tries once to make room for `pet`, which is left off. It never leaves fewer pets booked.
fn Draft.try_to_add(edit self, pet: Size, edit rng: random.Rng) {
  proved require pet < @routes.size and not @is_booked(pet) and @day.salon.stations.size > 0
  claim never panics

  hopefuls = @some_near(pet, is_booked: false, count: max_hopefuls, rng: edit rng)
  var changed = @force_in(pet, edit rng) else return
  bystander_count = rng.between(0, max_bystanders)
  bystanders = @some_near(pet, is_booked: true, count: bystander_count, rng: edit rng)
  for done, other in bystanders {
    invariant can_undo(old @routes, @routes, pet, changed)
    invariant every i in done..bystanders.size {
      @routes[bystanders[i]] == (old @routes)[bystanders[i]]
    }

    changed.push(@unbook(other))
  }

  booked_before = changed.size
  rng.shuffle(edit changed)
  for other in hopefuls {
    invariant can_undo(old @routes, @routes, pet, changed)

    changed.push(Earlier { pet: other, route: [] })
  }

  for earlier in changed {
    invariant can_undo(old @routes, @routes, pet, changed)

    @book(earlier.pet, @any_preference(edit rng))
  }

  changed.push(Earlier { pet, route: [] })
  if changed.count(earlier => @is_booked(earlier.pet)) < booked_before {
    spec log = changed
    for done, earlier in take changed {
      invariant @routes.size == (old @routes).size
      invariant every other in 0..@routes.size {
        @routes[other] == (old @routes)[other] or any i in done..log.size { log[i].pet == other }
      }

      @routes[earlier.pet] = earlier.route
    }

    prove @routes == old @routes
  }
}

// Undoes the tries' random choices, by giving each pet the best route that's open to it. Unlike
// `improve_route`, it moves a pet even on a tie, so that it goes back to the first free stations.
// That could go on forever, so there's just one round.
fn Draft.rebook_each_pet(edit self) {
  claim never panics

  for pet in @day.by_arrival() {
    if @is_booked(pet) {
      _ = @unbook(pet)
      @book(pet, Preference {})
    }
  }
}

// Moves a booked pet to `route`, if that keeps the rules.
fn Draft.try_route(edit self, pet: Size, take route: Route) {
  proved require pet < @routes.size
  claim @routes == old @routes or @routes == (old @routes).with_item_at(pet, old route)
  claim never panics

  if not timetable.is_whole_visit(@day.salon, @day.pets[pet], route) { return }
  earlier = @unbook(pet)
  in_the_way = @in_the_way_of(pet)
  if obstacles.leave_clear(@day.salon, in_the_way, route) {
    proof obstacles.clear_is_safe(@day, @routes, @day.pets[pet], in_the_way, route)
    @routes[pet] = route
  } else {
    @routes[pet] = earlier.route
  }
}

// Gives each stage to the first groomer who's free for it. Moving any pet can free an earlier
// groomer for another, whose route is no better for that and so wouldn't be changed. One round is
// enough, because a groomer's turn only frees those who come later.
fn Draft.hand_to_first_groomers(edit self) {
  claim are_no_worse(@day.salon, old @routes, @routes)
  claim never panics

  order = @day.by_arrival()
  for groomer in 0..@day.salon.groomers().size {
    // Most stages overlap one that the groomer has, which is much quicker to see than to try.
    taken = @routes.flat_map(route => route.filter(stay => stay.groomer == groomer))
    for pet in order {
      for at in 0..@routes[pet].size {
        stay = @routes[pet][at]
        if stay.groomer is some(current)
            and current > groomer
            and not taken.any(other => other.span().overlaps(stay.span())) {
          var route = copy @routes[pet]
          route[at].groomer = groomer
          proof groomers_cost_nothing(@day.salon, @routes[pet], route)
          @try_route(pet, route)
        }
      }
    }
  }
}

// Orders a pet's routes, best first: by when it's finished, how long it's wet, how late it starts,
// and how often it's moved.
fn rank(salon: Salon, pet: Appointment, route: Route) -> (Int, Int, Int, Int) {
  proved require is_visit(salon, pet, route)
  claim result.0 == finish_of(work_of(salon, route))
  claim result.1 == wet_minutes(salon, work_of(salon, route))
  claim result.2 == -start_of(work_of(salon, route)) and result.3 == route.size
  claim never panics

  proof timetable.stays_are_in_order(salon, pet, route)
  work = route.filter(stay => salon.stations[stay.station].kind != :kennel)
  prove work == work_of(salon, route)
  wet = if pet.bath > 0 and pet.dry > 0 { work[1].start - work[0].end } else { 0 }
  (work.last()?.end else 0, wet, -(work.first()?.start else 0), route.size)
}

// Moves a booked pet to the best route that's open to it, and returns true, unless its own is as
// good. Moving it on a tie could go on forever.
fn Draft.improve_route(edit self, pet: Size) -> Bool {
  proved require pet < @routes.size and @is_booked(pet)
  claim @routes.size == (old @routes).size and @is_booked(pet)
  claim every other in 0..@routes.size { other == pet or @routes[other] == (old @routes)[other] }
  claim if result {
    cost(@day.salon, @routes[pet]) < cost(@day.salon, (old @routes)[pet])
  } else {
    @routes == old @routes and has_best_times(@day, @routes, pet)
  }

  claim never panics

  earlier = @unbook(pet)
  @book(pet, Preference {})
  proof visit_is_bounded(@day.salon, @day.pets[pet], @routes[pet])
  is_better =
    rank(@day.salon, @day.pets[pet], @routes[pet]) < rank(@day.salon, @day.pets[pet], earlier.route)
  if not is_better { @routes[pet] = earlier.route }
  is_better
}

// Returns whether any pet was moved.
fn Draft.improve_each_route(edit self) -> Bool {
  claim if result {
    total_cost(@day.salon, @routes) < total_cost(@day.salon, old @routes)
  } else {
    @routes == old @routes and every pet in 0..@routes.size { has_best_times(@day, @routes, pet) }
  }

  claim never panics

  var has_moved = false
  order = @day.by_arrival()
  for done, pet in order {
    invariant if has_moved {
      total_cost(@day.salon, @routes) < total_cost(@day.salon, old @routes)
    } else {
      @routes == old @routes and every i in 0..done { has_best_times(@day, old @routes, order[i]) }
    }

    spec before = @routes
    if @is_booked(pet) and @improve_route(pet) { has_moved = true }
    proof total_follows_each(@day.salon, before, @routes)
  }

  has_moved
}

// One pet's move can free a better route for another, an earlier groomer, or room for a pet that's
// left off. So this goes on until nobody moves.
fn Draft.improve_routes_until_stable(edit self) {
  proved require is_full(@day, @routes, Set())
  claim is_full(@day, @routes, Set())
  claim every pet in 0..@routes.size { has_best_times(@day, @routes, pet) }
  claim never panics
  claim terminates

  loop {
    decreases total_cost(@day.salon, @routes)

    if not @improve_each_route() { return }
    spec moved = @routes
    @hand_to_first_groomers()
    @fill()
    proof total_follows_each(@day.salon, moved, @routes)
  }
}

// Spends the tries on pets that are left off, but would fit if they had the salon to themselves.
fn Draft.rearrange_to_add_pets(edit self, tries: Size) {
  claim never panics

  var rng = random.new(seed)
  possible = @day.by_arrival().filter(pet => fitting.fits(@day.salon, @day.pets[pet], []))
  for _ in 0..tries {
    pet = rng.choice(possible.filter(candidate => not @is_booked(candidate))) else break
    @try_to_add(pet, edit rng)
  }
}

fn Draft.booked_count(self) -> Size { @routes.count(route => not route.is_empty()) }

pub fn schedule(day: Day, tries: Size = default_tries) -> Timetable {
  claim result.day == day and result.cancelled.is_empty()
  claim result.original_routes == result.routes and result.books_all_that_fit()
  claim every pet in 0..result.routes.size { has_best_times(day, result.routes, pet) }

  // So the search always passes the check, and there's always a timetable.
  claim never panics
  claim terminates

  var first_come = Draft(day)
  first_come.fill()

  // The tries leave pets on random routes. Rebooking them may free room, so it comes before the
  // pets are counted.
  var searched = copy first_come
  searched.rearrange_to_add_pets(tries)
  searched.rebook_each_pet()
  searched.hand_to_first_groomers()
  searched.fill()

  // First come, first served stands unless the search got more pets in.
  var best = if searched.booked_count() > first_come.booked_count() { searched } else { first_come }

  // Rebooking gave each pet the best route at its turn, but those after it have moved since.
  best.improve_routes_until_stable()
  Timetable.of(day, best.routes) else panic("the search broke one of the salon's rules")
}

// Takes the pets off the timetable, and books any that were left off and now fit. It does that
// after each one, so that a later cancellation can't move a pet that an earlier one let in.
pub fn cancel(plan: Timetable, pets: [Size]) -> Timetable {
  proved require every pet in pets { pet < plan.routes.size }
  proved require plan.books_all_that_fit()
  claim result.day == plan.day and result.original_routes == plan.original_routes
  claim every pet: Size {
    result.cancelled.has(pet) == (plan.cancelled.has(pet) or pets.has(pet))
  }

  // Rule 10: nobody else is moved.
  claim every pet in 0..result.routes.size {
    if not pets.has(pet) and not plan.routes[pet].is_empty() {
      result.routes[pet] == plan.routes[pet]
    }
  }

  claim result.books_all_that_fit()
  claim never panics
  claim terminates

  var draft = Draft(plan.day), cancelled = copy plan.cancelled
  draft.routes = plan.routes
  for pet in pets {
    invariant timetable.hold_nothing(draft.routes, cancelled)

    _ = draft.unbook(pet)
    cancelled.add(pet)
    draft.fill(cancelled)
  }

  plan.revised(draft.routes, cancelled) else panic("cancelling broke one of the salon's rules")
}
