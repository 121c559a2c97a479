// Chooses which appointments go on the timetable, and their routes.
//
// It books the pets in order of arrival. While some are left off, it forces one of them in, rebooks
// those that it displaced, and keeps the change unless fewer pets are booked. Keeping the ties lets
// it wander to timetables that no single improvement would reach.
import random
import ./fitting { Preference, Timing }
import ./obstacles { Neighbor, Obstacle }
import ./timetable { Day, Route, Timetable }

pub const default_tries = 50_000

// The seed is fixed, and the effort isn't measured by a clock, so a reprint matches the first copy.
const seed = 1

// How many pets a try rebooks at most, besides those that it has to, and how many others that are
// left off it offers the freed space to.
const max_bystanders = 4
const max_hopefuls = 2

type Draft { day: read Day, neighbors: List<List<Neighbor>>, routes: List<Route> }

// A pet's route from before a try, which is empty if it was left off.
data Earlier { pet: Size, route: Route }

fn Draft.new(day: Day) -> Draft {
  Draft {
    day,
    neighbors: day.pets.map(pet => obstacles.neighbors(day, pet)),
    routes: List.filled(day.pets.size, Route()),
  }
}

fn Draft.is_booked(self, pet: Size) -> Bool { not @routes[pet].is_empty() }

fn Draft.unbook(edit self, pet: Size) -> Earlier {
  Earlier { pet, route: replace(edit @routes[pet], Route()) }
}

fn Draft.in_the_way_of(self, pet: Size) -> List<Obstacle> {
  obstacles.list(@day, @routes, @day.pets[pet], @neighbors[pet])
}

// Books a pet that isn't booked, if it fits.
fn Draft.book(edit self, pet: Size, preference: Preference) {
  found = fitting.find_route(@day.salon, @day.pets[pet], @in_the_way_of(pet), preference)
  if found is some(route) { @routes[pet] = route }
}

// Afterward no pet that's left off would fit, since a booking never makes room for another.
fn Draft.fill(edit self) {
  for pet in @day.by_arrival() {
    if not @is_booked(pet) { @book(pet, Preference {}) }
  }
}

fn Draft.any_preference(self, edit rng: random.Rng) -> Preference {
  var preference = Preference { first_station: rng.below(@day.salon.stations.size) }
  for edit timing in preference.timings { timing = Timing.all[rng.below(Timing.all.size)] }
  preference
}

// Books `pet` as if a random share of the others weren't there, and unbooks those that it then
// clashes with. Returns them, or none if it still didn't fit.
fn Draft.force_in(edit self, pet: Size, edit rng: random.Rng) -> List<Earlier>? {
  share = rng.float()
  var is_ignored = List.filled(@routes.size, false)
  for neighbor in @neighbors[pet] { is_ignored[neighbor.pet] = rng.chance(share) }
  in_the_way = @in_the_way_of(pet)
  respected = in_the_way.filter(obstacle => not is_ignored[obstacle.other])
  route = try fitting.find_route(@day.salon, @day.pets[pet], respected, @any_preference(edit rng))

  var displaced = List<Earlier>()
  for obstacle in in_the_way {
    if @is_booked(obstacle.other) and route.any(stay => obstacle.blocks(@day.salon, stay)) {
      displaced.push(@unbook(obstacle.other))
    }
  }

  @routes[pet] = route
  displaced
}

// Picks up to `count` pets that are in the salon at about the same time as `pet`.
fn Draft.some_near(
  self,
  pet: Size,
  is_booked: Bool,
  count: Size,
  edit rng: random.Rng,
) -> List<Size> {
  nearby = @neighbors[pet]
    .map(neighbor => neighbor.pet)
    .filter(other => other != pet and @is_booked(other) == is_booked)
  rng.sample(nearby, min(count, nearby.size))
}

// Tries once to make room for `pet`, which is left off. It never leaves fewer pets booked.
fn Draft.try_to_add(edit self, pet: Size, edit rng: random.Rng) {
  hopefuls = @some_near(pet, is_booked: false, count: max_hopefuls, rng: edit rng)
  var changed = @force_in(pet, edit rng) else return
  bystander_count = rng.between(0, max_bystanders)
  for other in @some_near(pet, is_booked: true, count: bystander_count, rng: edit rng) {
    changed.push(@unbook(other))
  }

  booked_before = changed.size
  rng.shuffle(edit changed)
  for other in hopefuls { changed.push(Earlier { pet: other, route: [] }) }
  for earlier in changed { @book(earlier.pet, @any_preference(edit rng)) }

  changed.push(Earlier { pet, route: [] })
  if changed.count(earlier => @is_booked(earlier.pet)) < booked_before {
    for earlier in take changed { @routes[earlier.pet] = earlier.route }
  }
}

// Undoes the search's arbitrary choices, by giving each pet the best route that's open to it.
fn Draft.tidy(edit self) {
  for pet in @day.by_arrival() {
    if @is_booked(pet) {
      _ = @unbook(pet)
      @book(pet, Preference {})
    }
  }
}

fn Draft.improve(edit self, tries: Size) {
  var rng = random.new(seed)
  possible = @day.by_arrival().filter(pet => fitting.fits(@day.salon, @day.pets[pet], []))
  for _ in 0..tries {
    pet = rng.choice(possible.filter(candidate => not @is_booked(candidate))) else break
    @try_to_add(pet, edit rng)
  }
}

fn Draft.booked_count(self) -> Size { @routes.count(route => not route.is_empty()) }

pub fn schedule(day: Day, tries: Size = default_tries) -> Timetable {
  claim result.day == day

  var first_come = Draft(day)
  first_come.fill()

  var searched = copy first_come
  searched.improve(tries)
  searched.tidy()
  searched.fill()

  // First come, first served stands unless the search got more pets in.
  best = if searched.booked_count() > first_come.booked_count() { searched } else { first_come }
  Timetable.of(day, best.routes) else panic("the search broke one of the salon's rules")
}
