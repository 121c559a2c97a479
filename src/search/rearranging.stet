// Gets more pets in. While some are left off, it forces one of them in, rebooks those that it
// displaced, and keeps the change unless fewer pets are booked. Keeping the ties lets it wander to
// timetables that no single improvement would reach.
part of search

// The seed is fixed, and the effort isn't measured by a clock, so a reprint matches the first copy.
const seed = 1

// How many pets a try rebooks at most, besides those that it has to, and how many others that are
// left off it offers the freed space to.
const max_bystanders = 4
const max_hopefuls = 2

// Which numbers are drawn, and in what order, decides the timetable. So a change to either would
// stop a day's files from giving the sheet that they gave before.
fn Draft.any_preference(self, pet: Size, edit rng: random.Rng) -> Preference {
  proved require pet < @routes.size and @day.salon.stations.size > 0
  claim never panics

  first_station = rng.below(@day.salon.stations.size)

  // Three are drawn for every pet, starting with that of its last stage.
  var timings = [Timing.earliest; 3]
  for edit timing in timings {
    timing = if rng.below(2) == 0 { :earliest } else { :latest }
  }

  timings[..@day.pets[pet].stage_count()].reverse()

  groomer_count = @day.salon.groomers().size
  first_groomer = if groomer_count > 1 { rng.below(groomer_count) } else { 0 }
  Preference { first_station, first_groomer, times: :by_stage(timings) }
}

// Books `pet` as if a random share of the others weren't there, and unbooks those that it then
// clashes with. Returns them, or none if it still didn't fit.
fn Draft.force_in(edit self, pet: Size, edit rng: random.Rng) -> List<Earlier>? {
  proved require pet < @routes.size and not @is_booked(pet) and @day.salon.stations.size > 0
  claim if result is none { @routes == old @routes }
  claim if result is some(displaced) { can_undo(old @routes, @routes, pet, displaced) }
  claim never panics

  share = rng.float()
  var is_ignored = List.filled(@routes.size, false)
  for neighbor in @neighbors[pet] { is_ignored[neighbor.pet] = rng.chance(share) }
  in_the_way = @in_the_way_of(pet)
  respected = in_the_way.filter(obstacle => not is_ignored[obstacle.other])
  preference = @any_preference(pet, edit rng)
  route = try fitting.find_route(@day.salon, @day.pets[pet], respected, preference)

  var displaced = List<Earlier>()
  for done, obstacle in in_the_way {
    invariant can_undo(old @routes, @routes, pet, displaced)
    invariant every earlier in displaced { @routes[earlier.pet].is_empty() }
    invariant every other in 0..@routes.size {
      @routes[other].is_empty() or @routes[other] == (old @routes)[other]
    }

    invariant every i in 0..done {
      @routes[in_the_way[i].other].is_empty() or obstacles.avoids(@day.salon, route, in_the_way[i])
    }

    if @is_booked(obstacle.other) and route.any(stay => obstacle.blocks(@day.salon, stay)) {
      displaced.push(@unbook(obstacle.other))
    }
  }

  prove every other in 0..@routes.size {
    get_along(@day.salon, @day.pets[pet], route, @day.pets[other], @routes[other])
  } by {
    if @is_booked(other) {
      obstacles.clear_of_one(@day, old @routes, @day.pets[pet], in_the_way, route, other)
    }
  }

  proof booking_is_safe(@day, @routes, pet, route)
  @routes[pet] = route
  displaced
}

// Picks up to `count` pets that are in the salon at about the same time as `pet`.
fn Draft.some_near(
  self,
  pet: Size,
  is_booked: Bool,
  count: Size,
  edit rng: random.Rng,
) -> List<Size> {
  proved require pet < @routes.size
  claim every other in result {
    other < @routes.size and other != pet and @is_booked(other) == is_booked
  }

  claim every j in 0..result.size {
    every i in 0..j { result[i] != result[j] }
  }

  claim never panics

  nearby = @neighbors[pet]
    .map(neighbor => neighbor.pet)
    .filter(other => other != pet and @is_booked(other) == is_booked)
  rng.sample(nearby, min(count, nearby.size))
}

// Tries once to make room for `pet`, which is left off. It never leaves fewer pets booked.
fn Draft.try_to_add(edit self, pet: Size, edit rng: random.Rng) {
  proved require pet < @routes.size and not @is_booked(pet) and @day.salon.stations.size > 0
  claim never panics

  hopefuls = @some_near(pet, is_booked: false, count: max_hopefuls, rng: edit rng)
  var changed = @force_in(pet, edit rng) else return
  bystander_count = rng.between(0, max_bystanders)
  bystanders = @some_near(pet, is_booked: true, count: bystander_count, rng: edit rng)
  for done, other in bystanders {
    invariant can_undo(old @routes, @routes, pet, changed)
    invariant every i in done..bystanders.size {
      @routes[bystanders[i]] == (old @routes)[bystanders[i]]
    }

    changed.push(@unbook(other))
  }

  booked_before = changed.size
  rng.shuffle(edit changed)
  for other in hopefuls {
    invariant can_undo(old @routes, @routes, pet, changed)

    changed.push(Earlier { pet: other, route: [] })
  }

  for earlier in changed {
    invariant can_undo(old @routes, @routes, pet, changed)

    @book(earlier.pet, @any_preference(earlier.pet, edit rng))
  }

  changed.push(Earlier { pet, route: [] })
  if changed.count(earlier => @is_booked(earlier.pet)) < booked_before {
    spec log = changed
    for done, earlier in take changed {
      invariant @routes.size == (old @routes).size
      invariant every other in 0..@routes.size {
        @routes[other] == (old @routes)[other] or any i in done..log.size { log[i].pet == other }
      }

      @routes[earlier.pet] = earlier.route
    }

    prove @routes == old @routes
  }
}

// Spends the tries on pets that are left off, but would fit if they had the salon to themselves.
fn Draft.rearrange_to_add_pets(edit self, tries: Size) {
  claim never panics

  var rng = random.new(seed)
  possible = @day.by_arrival().filter(pet => fitting.fits(@day.salon, @day.pets[pet], []))
  for _ in 0..tries {
    pet = rng.choice(possible.filter(candidate => not @is_booked(candidate))) else break
    @try_to_add(pet, edit rng)
  }
}
