// The salon's rules. The search only proposes routes, and `are_allowed` decides whether they may
// be printed, so nothing here relies on the search's own code.
import ./appointments { Appointment, are_incompatible, cannot_be_near }
import ./clock { Span }
import ./mentions { Identity, Mention }
import ./salon { Kind, Salon }

pub data Day { salon: Salon, pets: List<Appointment> }

// Returns the pets' positions, earliest arrival first.
pub fn Day.by_arrival(self) -> List<Size> {
  claim result.size == @pets.size and every pet in result { pet < @pets.size }
  claim every pet in 0..@pets.size { result.has(pet) }
  claim every j in 0..result.size {
    every i in 0..j { result[i] != result[j] }
  }

  positions: List<Size> = List.filled_by(@pets.size, pet => pet)
  positions.sorted_by(pet => @pets[pet].arrival)
}

// A pet is in `station`, a position in Salon.stations, from `start` up to `end`. `groomer` is
// the position in Salon.staff of whoever works on it there.
pub data Stay { station: Size, start: Int, end: Int, groomer: Size? = none }

pub fn Stay.span(self) -> Span { Span { start: @start, end: @end } }

// A pet's stays, in order. It's empty if the pet is left off or cancelled.
pub type Route = List<Stay>

// `routes` has an entry for each of the day's pets, and `cancelled` has positions among them.
pub type Timetable {
  pub readonly day: Day,
  pub readonly routes: List<Route>,
  pub readonly cancelled: Set<Size>,
  // What `routes` were before any pet was cancelled.
  pub readonly original_routes: List<Route>,
}
  claim @routes.size == @day.pets.size
  claim keeps_rules(@day, @original_routes)
  claim hold_nothing(@routes, @cancelled)
  claim every pet in 0..@routes.size {
    @routes[pet].is_empty()
      or (is_unbroken(@day.salon, @day.pets[pet], @routes[pet])
        and does_the_work(@day.salon, @day.pets[pet], @routes[pet]))
  }
  claim every pet in 0..@routes.size {
    every stay in @routes[pet] { is_staffed(@day.salon, @day.pets[pet], stay) }
  }
  claim every a in 0..@routes.size {
    every b in 0..@routes.size {
      if a != b {
        every x in @routes[a] {
          every y in @routes[b] { does_no_harm(@day.salon, @day.pets[a], x, @day.pets[b], y) }
        }
      }
    }
  }

pub fn Timetable.is_left_off(self, pet: Size) -> Bool {
  @routes[pet].is_empty() and not @cancelled.has(pet)
}

// Whether a cancellation let the pet in.
pub fn Timetable.is_newly_booked(self, pet: Size) -> Bool {
  @original_routes[pet].is_empty() and not @routes[pet].is_empty()
}

// Whether the pet wouldn't fit now, and wouldn't have before any cancellations either.
pub spec fn Timetable.never_had_room(self, pet: Appointment) -> Bool {
  not would_fit(@day, @routes, pet) and not would_fit(@day, @original_routes, pet)
}

// Rule 6, for the original routes as well.
pub spec fn Timetable.books_all_that_fit(self) -> Bool {
  every pet in 0..@routes.size {
    if @routes[pet].is_empty() and not @cancelled.has(pet) { @never_had_room(@day.pets[pet]) }
  }
}

// Rule 10: a cancelled pet has no stay, and so no station or groomer.
pub spec fn hold_nothing(routes: [Route], cancelled: Set<Size>) -> Bool {
  every pet in cancelled { pet < routes.size and routes[pet].is_empty() }
}

// Whether the entry is `all` or the pet's species, or has only words from its name.
pub spec fn plainly_means(entry: Mention, pet: Identity) -> Bool {
  (entry.words.size == 1 and entry.words[0] == "all")
    or (every word in entry.words { pet.name.has(word) })
    or (entry.words.size == 1 and any kind in pet.kinds {
      mentions.is_species(kind)
        and (entry.words[0] == kind or entry.words[0].bytes == kind.bytes + "s")
    })
}

// Rule 2 of NOTES.md, worded apart from the rule for matching so as not to share its slips.
pub proof fn avoided_pets_are_apart(plan: Timetable, a: Size, b: Size, entry: Mention) {
  require a < plan.routes.size, b < plan.routes.size, a != b
  require plan.day.pets[a].avoids.has(entry), plainly_means(entry, plan.day.pets[b].identity)
  claim every x in plan.routes[a] {
    every y in plan.routes[b] {
      room_of(plan.day.salon, x) != room_of(plan.day.salon, y) or not x.span().overlaps(y.span())
    }
  }

  prove mentions.refers_to(entry, plan.day.pets[b].identity) by {
    unfold mentions.refers_to(entry, plan.day.pets[b].identity)
  }

  prove cannot_be_near(plan.day.pets[a], plan.day.pets[b])
  prove spares(plan.day.salon, plan.day.pets[a], plan.routes[a], plan.day.pets[b], plan.routes[b])

  // If two stays overlap, they do so in the minute that the later one starts.
  prove every x in plan.routes[a] {
    every y in plan.routes[b] {
      x.span().overlaps(y.span())
        == (is_during(x, max(x.start, y.start)) and is_during(y, max(x.start, y.start)))
    }
  }
}

// Rules 8 and 9 of NOTES.md: a groomer is done with one pet, and has washed up if it's contagious,
// before starting on another.
pub proof fn groomers_take_pets_in_turn(plan: Timetable, a: Size, x: Stay, b: Size, y: Stay) {
  require a < plan.routes.size, b < plan.routes.size, a != b
  require plan.routes[a].has(x), plan.routes[b].has(y)
  require x.groomer is not none, x.groomer == y.groomer, x.start <= y.start
  claim x.end <= y.start
  claim if plan.day.pets[a].contagion is not none { x.end + plan.day.salon.sanitation <= y.start }

  prove is_during(y, y.start)
}

// Rules 1 to 4, 8 and 9 of NOTES.md, as a Timetable claims them, for routes that aren't in one.
pub spec fn keeps_rules(day: Day, routes: [Route]) -> Bool {
  routes.size == day.pets.size
    and (every pet in 0..routes.size {
      routes[pet].is_empty() or is_visit(day.salon, day.pets[pet], routes[pet])
    })
    and every a in 0..routes.size {
      every b in 0..routes.size {
        if a != b {
          spares(day.salon, day.pets[a], routes[a], day.pets[b], routes[b])
        }
      }
    }
}

// Whether there's any route at all on which `pet`, which isn't in `routes`, could be added to them.
pub spec fn would_fit(day: Day, routes: [Route], pet: Appointment) -> Bool {
  any route: Route { is_room_for(day, routes, pet, route) }
}

// Rule 6: no pet that's left off would fit around the others.
pub spec fn is_full(day: Day, routes: [Route], cancelled: Set<Size>) -> Bool {
  every index in 0..min(routes.size, day.pets.size) {
    if routes[index].is_empty() and not cancelled.has(index) {
      not would_fit(day, routes, day.pets[index])
    }
  }
}

// Rule 12: the pet couldn't have better times without moving another.
pub spec fn has_best_times(day: Day, routes: [Route], pet: Int) -> Bool {
  0 <= pet < min(routes.size, day.pets.size)
    and (routes[pet].is_empty()
      or is_best_around(day, routes.with_item_at(pet, []), day.pets[pet], routes[pet]))
}

pub spec fn is_best_around(day: Day, routes: [Route], pet: Appointment, route: [Stay]) -> Bool {
  every other: Route {
    if is_room_for(day, routes, pet, other) {
      is_timed_as_well(day.salon, work_of(day.salon, route), work_of(day.salon, other))
    }
  }
}

// Whether `pet`, which isn't in `routes`, could be added to them on `route`.
pub spec fn is_room_for(day: Day, routes: [Route], pet: Appointment, route: [Stay]) -> Bool {
  is_visit(day.salon, pet, route) and every index in 0..min(routes.size, day.pets.size) {
    get_along(day.salon, pet, route, day.pets[index], routes[index])
  }
}

pub spec fn get_along(
  salon: Salon,
  pet: Appointment,
  route: [Stay],
  other: Appointment,
  other_route: [Stay],
) -> Bool {
  spares(salon, pet, route, other, other_route) and spares(salon, other, other_route, pet, route)
}

pub spec fn is_visit(salon: Salon, pet: Appointment, route: [Stay]) -> Bool {
  is_unbroken(salon, pet, route)
    and does_the_work(salon, pet, route)
    and every stay in route { is_staffed(salon, pet, stay) }
}

pub spec fn spares(
  salon: Salon,
  pet: Appointment,
  route: [Stay],
  other: Appointment,
  other_route: [Stay],
) -> Bool {
  every x in route {
    every y in other_route { does_no_harm(salon, pet, x, other, y) }
  }
}

pub spec fn is_during(stay: Stay, minute: Int) -> Bool { stay.start <= minute < stay.end }

pub spec fn room_of(salon: Salon, stay: Stay) -> Int? { salon.stations.get(stay.station)?.room }

// Rules 1 to 3 and 9 of NOTES.md, and that a groomer has one pet at a time. They're given minute
// by minute, for `pet` in `stay` and another in `other_stay`.
pub spec fn does_no_harm(
  salon: Salon,
  pet: Appointment,
  stay: Stay,
  other: Appointment,
  other_stay: Stay,
) -> Bool {
  is_same_station = stay.station == other_stay.station
  is_same_groomer = stay.groomer is not none and stay.groomer == other_stay.groomer
  is_same_room = room_of(salon, stay) == room_of(salon, other_stay)
  every minute in other_stay.start..other_stay.end {
    not ((is_same_station or is_same_groomer) and is_during(stay, minute))
      and not (cannot_be_near(pet, other) and is_same_room and is_during(stay, minute))
      and not (pet.contagion is not none
        and (is_same_station or is_same_groomer)
        and stay.end <= minute < stay.end + salon.sanitation)
  }
}

// Rule 4: the stays run without a gap from arrival to pickup.
pub spec fn is_unbroken(salon: Salon, pet: Appointment, route: [Stay]) -> Bool {
  route.size > 0
    and route[0].start == pet.arrival
    and route[route.size - 1].end == pet.pickup
    and (every i in 1..route.size { route[i - 1].end == route[i].start })
    and (every stay in route { stay.station < salon.stations.size and stay.start < stay.end })
}

pub proof fn stays_are_in_order(salon: Salon, pet: Appointment, route: [Stay]) {
  require is_unbroken(salon, pet, route)
  claim every stay in route { pet.arrival <= stay.start and stay.end <= pet.pickup }
}

pub spec fn kind_of(salon: Salon, stay: Stay) -> Kind? { salon.stations.get(stay.station)?.kind }

// Rule 4: the stays that aren't in a kennel are exactly the work that was booked, in order.
pub spec fn does_the_work(salon: Salon, pet: Appointment, route: [Stay]) -> Bool {
  booked = [(Kind.tub, pet.bath), (Kind.dryer, pet.dry), (Kind.grooming, pet.grooming)].filter(
    ((_, minutes)) => minutes > 0
  )
  done = route.filter(stay => kind_of(salon, stay) != :kennel)
  done.size == booked.size and every i in 0..done.size {
    kind_of(salon, done[i]) == booked[i].0 and done[i].end - done[i].start == booked[i].1
  }
}

pub spec fn work_of(salon: Salon, route: [Stay]) -> [Stay] {
  route.filter(stay => kind_of(salon, stay) != :kennel)
}

pub spec fn start_of(work: [Stay]) -> Int { work.first()?.start else 0 }
pub spec fn finish_of(work: [Stay]) -> Int { work.last()?.end else 0 }

pub spec fn wet_minutes(salon: Salon, work: [Stay]) -> Int {
  if work.size >= 2 and kind_of(salon, work[0]) == :tub and kind_of(salon, work[1]) == :dryer {
    work[1].start - work[0].end
  } else {
    0
  }
}

// Whether `work` is finished earlier than `other`, or as early with less time wet, or else as early
// and as dry with a start that's no earlier.
pub spec fn is_timed_as_well(salon: Salon, work: [Stay], other: [Stay]) -> Bool {
  if finish_of(work) != finish_of(other) {
    finish_of(work) < finish_of(other)
  } else if wet_minutes(salon, work) != wet_minutes(salon, other) {
    wet_minutes(salon, work) < wet_minutes(salon, other)
  } else {
    start_of(work) >= start_of(other)
  }
}

// Rule 8: with a staff file, a bath or a table stage has a groomer who may do it in every minute.
// No other stay has one.
pub spec fn is_staffed(salon: Salon, pet: Appointment, stay: Stay) -> Bool {
  kind_of(salon, stay) is some(kind)
    and may_staff(salon, pet, kind, stay.groomer, stay.start, stay.end)
}

pub spec fn may_staff(
  salon: Salon,
  pet: Appointment,
  kind: Kind,
  groomer: Size?,
  start: Int,
  end: Int,
) -> Bool {
  if salon.staff is some(groomers) and (kind == :tub or kind == :grooming) {
    groomer is some(index)
      and index < groomers.size
      and every minute in start..end { groomers[index].may_do(pet, kind, minute) }
  } else {
    groomer is none
  }
}

fn has_right_groomer(salon: Salon, pet: Appointment, stay: Stay) -> Bool {
  proved require stay.station < salon.stations.size and stay.start < stay.end
  claim result == is_staffed(salon, pet, stay)
  claim never panics

  kind = salon.stations[stay.station].kind
  if not salon.needs_groomer(kind) { return stay.groomer is none }
  stay.groomer is some(index)
    and salon.groomers().get(index) is some(groomer)
    and groomer.hours(pet, kind).covers(stay.span())
}

pub fn is_whole_visit(salon: Salon, pet: Appointment, route: [Stay]) -> Bool {
  claim result == is_visit(salon, pet, route)
  claim never panics

  if route.first()?.start != pet.arrival or route.last()?.end != pet.pickup { return false }
  if route.any(stay => stay.station >= salon.stations.size or stay.start >= stay.end) {
    return false
  }

  for i in 1..route.size {
    if route[i - 1].end != route[i].start { return false }
  }

  proof stays_are_in_order(salon, pet, route)
  stages = pet.stages()
  work = route.filter(stay => salon.stations[stay.station].kind != :kennel)
  if work.size != stages.size { return false }
  for i, stay in work {
    if salon.stations[stay.station].kind != stages[i].kind { return false }
    if stay.end - stay.start != stages[i].minutes { return false }
  }

  route.all(stay => has_right_groomer(salon, pet, stay))
}

// Whether `pet`, on its route, does no harm to another on `other_route`.
fn is_harmless(
  salon: Salon,
  pet: Appointment,
  route: [Stay],
  other: Appointment,
  other_route: [Stay],
) -> Bool {
  require every stay in route { stay.start < stay.end }
  proved require route.is_empty() or is_unbroken(salon, pet, route)
  proved require other_route.is_empty() or is_unbroken(salon, other, other_route)
  claim if result { spares(salon, pet, route, other, other_route) }
  claim if get_along(salon, pet, route, other, other_route) { result }
  claim never panics

  must_be_apart = are_incompatible(pet, other)
  sanitation = if pet.is_contagious() { salon.sanitation } else { 0 }
  route.all(stay => other_route.all(other_stay => {
    blocked = Span { start: stay.start, end: stay.end + sanitation }
    is_same_groomer = stay.groomer is not none and stay.groomer == other_stay.groomer
    is_too_soon = (stay.station == other_stay.station or is_same_groomer)
      and blocked.overlaps(other_stay.span())
    shares_room = salon.stations[stay.station].room == salon.stations[other_stay.station].room
      and stay.span().overlaps(other_stay.span())

    // If the two clash, they do so in this minute.
    spec minute = max(stay.start, other_stay.start)
    prove if is_too_soon or (must_be_apart and shares_room) { is_during(other_stay, minute) }
    prove if must_be_apart and shares_room {
      is_during(stay, minute)
        and not (does_no_harm(salon, pet, stay, other, other_stay)
          and does_no_harm(salon, other, other_stay, pet, stay))
    }

    not is_too_soon and not (must_be_apart and shares_room)
  }))
}

fn are_allowed(day: Day, routes: [Route]) -> Bool {
  claim result == keeps_rules(day, routes)
  claim never panics

  if routes.size != day.pets.size { return false }
  for pet, route in routes {
    if not route.is_empty() and not is_whole_visit(day.salon, day.pets[pet], route) { return false }
  }

  for a in 0..routes.size {
    for b in 0..routes.size {
      if a != b and not is_harmless(day.salon, day.pets[a], routes[a], day.pets[b], routes[b]) {
        return false
      }
    }
  }

  true
}

// A timetable on which nobody is cancelled. Returns none if the routes break a rule.
pub fn Timetable.of(take day: Day, take routes: List<Route>) -> Timetable? {
  claim if result is some(timetable) {
    timetable.day == old day
      and timetable.routes == old routes
      and timetable.original_routes == old routes
      and timetable.cancelled.is_empty()
  }

  claim (result is not none) == keeps_rules(old day, old routes)
  claim never panics

  if not are_allowed(day, routes) { return none }
  Timetable { day, routes, cancelled: Set(), original_routes: routes }
}

// This timetable as it is once these pets are cancelled. Returns none if the routes break a rule.
pub fn Timetable.revised(self, take routes: List<Route>, take cancelled: Set<Size>) -> Timetable? {
  claim if result is some(timetable) {
    timetable.day == @day
      and timetable.routes == old routes
      and timetable.original_routes == @original_routes
      and timetable.cancelled == old cancelled
  }

  claim (result is not none)
    == (keeps_rules(@day, old routes) and hold_nothing(old routes, old cancelled))
  claim never panics

  if cancelled.any(pet => pet >= routes.size or not routes[pet].is_empty()) { return none }
  if not are_allowed(@day, routes) { return none }
  Timetable { day: @day, routes, cancelled, original_routes: @original_routes }
}
