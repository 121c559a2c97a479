// Finds a route for one pet around a fixed list of obstacles. It finds one whenever one exists.
//
// A pass forward through the stages collects every minute at which each could end. A pass backward
// from the pickup then picks one of those for each stage, and kennels fill the gaps.
part proofs/fitting, proofs/best_times

import ./appointments { Appointment, Stage }
import ./clock { Minutes, Span, Time }
import ./crew { Crew }
import ./minute_set { MinuteSet, is_within_day }
import ./obstacles { Obstacle, are_in_salon, is_clear, is_station_open }
import ./salon { Kind, Salon }
import ./timetable { Day, Route, Stay, is_timed_as_well, is_visit, kind_of, work_of }

pub type Timing = earliest | latest

pub type Times =
  // The pet is finished as early as it can be, then is wet for as little time as it can be, and
  // then starts as late as it can, so that it waits before its bath.
  | best
  // A timing for each of the pet's stages, first to last. Any beyond its last stage aren't used.
  | by_stage([Timing; 3])

// Chooses among the routes that fit. Stations and groomers are tried in order from `first_station`
// and `first_groomer`, wrapping around.
pub data Preference { first_station: Size = 0, first_groomer: Size = 0, times: Times = :best }

// What the pass forward finds for one pet, and the pass backward then picks from.
type ForwardPass {
  salon: read Salon,
  openings: List<MinuteSet>,  // for each station
  waiting: MinuteSet,         // the minutes when some kennel is open
  crew: Crew,
  // The first entry is the arrival, and each later one has the times when a stage could end.
  progress: List<MinuteSet>,
}
  claim @openings.size == @salon.stations.size and @progress.size > 0
  claim every set in @openings {
    is_within_day(set) and not set.contains(clock.minutes_per_day - 1)
  }
  claim every set in @progress { is_within_day(set) }
  claim every minute: Int {
    @waiting.contains(minute)
      == any station in 0..@openings.size { is_open_kennel(@salon, @openings, station, minute) }
  }

fn ForwardPass.new(salon: Salon, pet: Appointment, in_the_way: [Obstacle]) -> ForwardPass {
  proved require are_in_salon(salon, in_the_way)
  claim result.salon == salon and result.has_openings(pet, in_the_way)
  claim result.has_progress(pet.arrival, pet.stages())
  claim never panics

  openings = obstacles.openings(salon, pet, in_the_way)
  var waiting = MinuteSet.empty()
  for index, station in salon.stations {
    if station.kind is :kennel {
      spec before = waiting
      for at, span in openings[index].spans {
        invariant every minute: Int {
          waiting.contains(minute)
            == (before.contains(minute)
              or any i in 0..at { openings[index].spans[i].contains(minute) })
        }

        waiting.add(span)
      }
    }
  }

  arrival = MinuteSet.of(Span { start: pet.arrival, end: pet.arrival + 1 })
  var forward = ForwardPass {
    salon,
    openings,
    waiting,
    crew: Crew(salon, pet, in_the_way),
    progress: [arrival],
  }

  stages = pet.stages()
  for done, stage in stages {
    invariant forward.has_progress(pet.arrival, stages[..done])

    forward.progress.push(forward.end_times(stage))
  }

  forward
}

// The times when the pet could be ready to move on from the stages in `progress`, either straight
// away or after a wait.
fn ForwardPass.ready_times(self) -> MinuteSet {
  claim every time: Int {
    result.contains(time) == is_ready(@progress[@progress.size - 1], @waiting, time)
  }

  claim is_within_day(result)
  claim never panics

  done = @progress[@progress.size - 1]
  var ready = copy done
  for at, run in @waiting.spans {
    invariant every time: Int {
      ready.contains(time)
        == (done.contains(time) or any i in 0..at { is_ready_in(done, @waiting.spans[i], time) })
    }

    if done.first_in(run) is some(start) { ready.add(Span { start, end: run.end + 1 }) }
  }

  prove every time: Int { ready.contains(time) == is_ready(done, @waiting, time) } by {
    ready_by_runs(done, @waiting, time)
  }

  ready
}

fn ForwardPass.end_times(self, next: Stage) -> MinuteSet {
  proved require next.minutes > 0
  claim follows(@salon, @openings, @waiting, @crew, @progress[@progress.size - 1], next, result)
  claim is_within_day(result)
  claim never panics

  ready = @ready_times()
  var ends = MinuteSet.empty()
  for index, station in @salon.stations {
    invariant every end: Int {
      ends.contains(end)
        == (ready.contains(end - next.minutes)
          and any able in 0..index { can_work(@salon, @openings, able, next, end) })
    }

    if station.kind == next.kind { ends.add_end_times(ready, @openings[index], next.minutes) }
  }

  @crew.keep_staffed(edit ends, next)
  ends
}

// Of the times in `window` when drying could end, returns the latest that's soonest after a bath.
fn driest_end(bath_ends: MinuteSet, dry_ends: MinuteSet, minutes: Minutes, window: Span) -> Int? {
  proved require is_within_day(bath_ends) and is_within_day(dry_ends)
  proved require every end: Int {
    if dry_ends.contains(end) {
      any bath_end in 0..end - minutes + 1 { bath_ends.contains(bath_end) }
    }
  }

  claim if result is some(best) {
    window.contains(best)
      and dry_ends.contains(best)
      and is_driest(bath_ends, dry_ends, minutes, window, best)
  }

  claim every end in window.start..window.end {
    if dry_ends.contains(end) { result is not none }
  }

  claim never panics

  var best: Int? = none, least_wet = clock.minutes_per_day
  spec var its_bath = 0
  for end in window.start..window.end {
    invariant if best is some(so_far) {
      so_far < end
        and bath_ends.contains(its_bath)
        and 0 <= least_wet == so_far - minutes - its_bath
        and none_is_drier(
          bath_ends,
          dry_ends,
          minutes,
          Span { start: window.start, end },
          its_bath,
          so_far,
        )
    }

    invariant if best is none {
      least_wet == clock.minutes_per_day
        and every tried in window.start..end { not dry_ends.contains(tried) }
    }

    if not dry_ends.has(end) { continue }
    start = end - minutes
    bath_end = bath_ends.last_in(Span { start: 0, end: start + 1 })
      else panic("the forward pass found a bath for this time")
    if start - bath_end <= least_wet {
      best = end
      least_wet = start - bath_end
      spec its_bath = bath_end
    }
  }

  best
}

// Picks the end of stage number `stage`, so that the pet can wait from then until `needed_at`.
fn ForwardPass.pick_end(self, pet: Appointment, stage: Size, needed_at: Int, times: Times) -> Int {
  proved require @has_progress(pet.arrival, pet.stages())
  proved require stage + 1 < @progress.size and is_ready(@progress[stage + 1], @waiting, needed_at)
  claim @progress[stage + 1].contains(result) and can_wait(@waiting, result, needed_at)
  claim @is_pick(pet, stage, needed_at, times, result)
  claim never panics

  window = Span {
    start: (@waiting.run_at(needed_at - 1)?.start else needed_at),
    end: needed_at + 1,
  }

  ends = @progress[stage + 1]
  is_last = stage + 2 == @progress.size
  end = match times {
    :by_stage(timings) if timings[stage] is :earliest => ends.first_in(window)
    :by_stage(_) => ends.last_in(window)
    :best if is_last => ends.first_in(window)
    :best if stage == 0 => ends.last_in(window)
    // Only drying can come between two other stages.
    :best => driest_end(@progress[stage], ends, pet.dry, window)
  }

  end else panic("the forward pass reached this time")
}

fn ForwardPass.stations_in_order(self, kind: Kind, preference: Preference) -> List<Size> {
  claim lists_kind(@salon, kind, result)
  claim never panics

  count = @salon.stations.size
  var stations = List<Size>()
  for offset in 0..count {
    invariant every other in 0..count {
      if turn_of(other, preference.first_station % count, count) < offset
          and @salon.stations[other].kind == kind {
        stations.has(other)
      }
    }

    station = (preference.first_station + offset) % count
    if @salon.stations[station].kind == kind { stations.push(station) }
  }

  stations
}

// Returns the stays for the pet's stages, in order.
fn ForwardPass.pick_work(self, pet: Appointment, preference: Preference) -> List<Stay> {
  proved require @has_progress(pet.arrival, pet.stages())
  proved require is_ready(@progress[@progress.size - 1], @waiting, pet.pickup)
  claim @is_plan(pet, pet.stages(), result)
  claim @is_picked(pet, preference, result)
  claim never panics

  stages = pet.stages()
  var work = List<Stay>(), needed_at: Int = pet.pickup
  for index, stage in reverse stages {
    invariant work.size == stages.size - index and is_ready(@progress[index], @waiting, needed_at)
    invariant needed_at == (work.last()?.start else pet.pickup)
    invariant every i in 0..work.size { @does_stage(work[i], stages[stages.size - 1 - i]) }
    invariant every i in 0..work.size {
      can_wait(@waiting, work[i].end, if i == 0 { pet.pickup } else { work[i - 1].start })
    }

    invariant every i in 0..work.size {
      @is_pick(
        pet,
        stages.size - 1 - i,
        if i == 0 { pet.pickup } else { work[i - 1].start },
        preference.times,
        work[i].end,
      )
    }

    end = @pick_end(pet, index, needed_at, preference.times)
    prove any able in 0..@openings.size { can_work(@salon, @openings, able, stage, end) }
    start = end - stage.minutes
    station = @stations_in_order(stage.kind, preference)
        .first_where(candidate => @openings[candidate].covers(Span { start, end }))
      else panic("the forward pass found a station for this time")
    groomer = @crew.pick(stage.kind, Span { start, end }, preference.first_groomer)
    work.push(Stay { station, start, end, groomer })
    needed_at = start
  }

  work.reversed()
}

// Adds kennels to the route for the time of `wait`. It takes the one that lasts longest, so that
// the pet is moved least. Next it prefers one that the pet has used, and then one that it can use
// again.
fn ForwardPass.add_wait(self, edit route: Route, wait: Span, kennels: [Size]) {
  proved require can_wait(@waiting, wait.start, wait.end) and lists_kind(@salon, :kennel, kennels)
  claim every pet: Appointment {
    every done in 0..4 {
      if @leads_to(pet.arrival, pet.stages(), old route, done, wait.start) {
        @leads_to(pet.arrival, pet.stages(), route, done, wait.end)
      }
    }
  }

  claim work_of(@salon, route) == work_of(@salon, old route)
  claim never panics

  var start = wait.start
  while start < wait.end {
    // Some kennel is open now, so the one that lasts longest is.
    prove @waiting.contains(start)
    station = kennels.min_by(kennel => {
      open_until = @open_until(kennel, start)
      is_new = not route.any(stay => stay.station == kennel)
      (-min(open_until, wait.end), is_new, -open_until)
    }) else panic("a pet only waits in a salon that has kennels")

    end = min(@open_until(station, start), wait.end)
    if end == start { panic("the forward pass found a kennel for this time") }
    route.push(Stay { station, start, end })
    start = end
  }
}

// Returns `start` itself if the station is closed then.
fn ForwardPass.open_until(self, station: Size, start: Int) -> Int {
  proved require station < @openings.size
  claim start <= result and @openings[station].contains_all(start, result)
  claim not @openings[station].contains(result)
  claim never panics

  @openings[station].run_at(start)?.end else start
}

// Whether any route at all gets the pet through its visit, clear of the obstacles.
pub spec fn has_route(salon: Salon, pet: Appointment, in_the_way: [Obstacle]) -> Bool {
  any route: Route {
    is_visit(salon, pet, route) and is_clear(salon, in_the_way, route)
  }
}

// Returns the times, up to the promised one, when the pet could be finished and collected.
pub fn pickup_times(salon: Salon, pet: Appointment, in_the_way: [Obstacle]) -> MinuteSet {
  proved require are_in_salon(salon, in_the_way)
  claim every pickup in pet.arrival + 1..pet.pickup + 1 {
    result.contains(pickup) == has_route(salon, Appointment { ..pet, pickup }, in_the_way)
  }

  claim never panics

  forward = ForwardPass(salon, pet, in_the_way)
  prove every pickup in pet.arrival + 1..pet.pickup + 1 {
    is_ready(forward.progress[forward.progress.size - 1], forward.waiting, pickup)
      == has_route(salon, Appointment { ..pet, pickup }, in_the_way)
  } by {
    forward_pass_is_exact(forward, pet, in_the_way, Appointment { ..pet, pickup })
  }

  forward.ready_times()
}

pub fn fits(salon: Salon, pet: Appointment, in_the_way: [Obstacle]) -> Bool {
  proved require are_in_salon(salon, in_the_way)
  claim result == has_route(salon, pet, in_the_way)
  claim never panics

  pickup_times(salon, pet, in_the_way).has(pet.pickup)
}

pub fn find_route(
  salon: Salon,
  pet: Appointment,
  in_the_way: [Obstacle],
  preference: Preference = Preference {},
) -> Route? {
  proved require are_in_salon(salon, in_the_way)
  claim (result is not none) == has_route(salon, pet, in_the_way)
  claim if result is some(route) {
    is_visit(salon, pet, route) and is_clear(salon, in_the_way, route)
  }

  claim if result is some(route) and preference.times is :best {
    every other: Route {
      if is_visit(salon, pet, other) and is_clear(salon, in_the_way, other) {
        is_timed_as_well(salon, work_of(salon, route), work_of(salon, other))
      }
    }
  }

  claim never panics

  forward = ForwardPass(salon, pet, in_the_way)
  proof forward_pass_is_exact(forward, pet, in_the_way, pet)
  if not forward.ready_times().has(pet.pickup) { return none }

  kennels = forward.stations_in_order(:kennel, preference)
  var route = Route(), free_from: Int = pet.arrival
  work = forward.pick_work(pet, preference)
  for done, stay in work {
    invariant free_from == if done == 0 { pet.arrival } else { work[done - 1].end }
    invariant forward.leads_to(pet.arrival, pet.stages(), route, done, free_from)
    invariant work_of(salon, route) == work[..done]

    forward.add_wait(edit route, Span { start: free_from, end: stay.start }, kennels)
    route.push(stay)
    free_from = stay.end
  }

  forward.add_wait(edit route, Span { start: free_from, end: pet.pickup }, kennels)
  proof whole_route(forward, pet, in_the_way, pet, route)
  prove work_of(salon, route) == work
  proof if preference.times is :best {
    no_route_is_better(forward, pet, in_the_way, preference, work)
  }

  route
}
