// Why the forward pass reaches a time just when some route does.
part of fitting

spec fn is_open_kennel(salon: Salon, openings: [MinuteSet], station: Int, minute: Int) -> Bool {
  0 <= station < min(salon.stations.size, openings.size)
    and salon.stations[station].kind == :kennel
    and openings[station].contains(minute)
}

// Whether this station could do the stage so that it ends at `end`.
spec fn can_work(
  salon: Salon,
  openings: [MinuteSet],
  station: Int,
  stage: Stage,
  end: Int,
) -> Bool {
  0 <= station < min(salon.stations.size, openings.size)
    and salon.stations[station].kind == stage.kind
    and openings[station].contains_all(end - stage.minutes, end)
}

spec fn can_wait(waiting: MinuteSet, from: Int, to: Int) -> Bool {
  from <= to and waiting.contains_all(from, to)
}

// Whether a pet that can finish a stage at the times in `done` can be ready to move on at `time`.
spec fn is_ready(done: MinuteSet, waiting: MinuteSet, time: Int) -> Bool {
  any from: Int { done.contains(from) and can_wait(waiting, from, time) }
}

spec fn is_ready_in(done: MinuteSet, run: Span, time: Int) -> Bool {
  any from: Int {
    done.contains(from) and run.contains(from) and from <= time <= run.end
  }
}

proof fn ready_by_runs(done: MinuteSet, waiting: MinuteSet, time: Int) {
  claim is_ready(done, waiting, time)
    == (done.contains(time) or any run in waiting.spans { is_ready_in(done, run, time) })

  prove every from: Int {
    if from < time {
      waiting.contains_all(from, time)
        == any run in waiting.spans { run.start <= from and time <= run.end }
    }
  } by {
    minute_set.is_one_run(waiting, from, time)
  }
}

// Whether `ends` are just the times when `stage` could end, after one that ends at those in `done`.
spec fn follows(
  salon: Salon,
  openings: [MinuteSet],
  waiting: MinuteSet,
  crew: Crew,
  done: MinuteSet,
  stage: Stage,
  ends: MinuteSet,
) -> Bool {
  every end: Int {
    ends.contains(end)
      == (is_ready(done, waiting, end - stage.minutes)
        and crew.can_staff(stage.kind, end - stage.minutes, end)
        and any station in 0..openings.size { can_work(salon, openings, station, stage, end) })
  }
}

spec fn ForwardPass.has_openings(self, pet: Appointment, in_the_way: [Obstacle]) -> Bool {
  @crew.is_for(@salon, pet, in_the_way) and every station in 0..@openings.size {
    every minute: Int {
      @openings[station].contains(minute)
        == (pet.arrival <= minute < pet.pickup
          and is_station_open(@salon, in_the_way, station, minute))
    }
  }
}

spec fn ForwardPass.has_progress(self, arrival: Int, stages: [Stage]) -> Bool {
  @progress.size == stages.size + 1
    and (every stage in stages { stage.minutes > 0 and stage.kind != :kennel })
    and (every time: Int { @progress[0].contains(time) == (time == arrival) })
    and every i in 0..stages.size {
      follows(@salon, @openings, @waiting, @crew, @progress[i], stages[i], @progress[i + 1])
    }
}

spec fn lists_kind(salon: Salon, kind: Kind, stations: [Size]) -> Bool {
  (every listed in stations {
    listed < salon.stations.size and salon.stations[listed].kind == kind
  })
    and every station in 0..salon.stations.size {
      if salon.stations[station].kind == kind { stations.has(station) }
    }
}

// How many stations are tried before this one.
spec fn turn_of(station: Int, first: Int, count: Int) -> Int {
  if station >= first { station - first } else { station + count - first }
}

spec fn ForwardPass.does_stage(self, stay: Stay, stage: Stage) -> Bool {
  stay.end - stay.start == stage.minutes
    and can_work(@salon, @openings, stay.station, stage, stay.end)
    and @crew.allows(stage.kind, stay.groomer, stay.start, stay.end)
}

// Whether `work` does the stages in order, with a kennel open for all the rest of the visit.
spec fn ForwardPass.is_plan(self, pet: Appointment, stages: [Stage], work: [Stay]) -> Bool {
  work.size == stages.size
    and (every i in 0..work.size { @does_stage(work[i], stages[i]) })
    and (every i in 0..work.size {
      can_wait(@waiting, if i == 0 { pet.arrival } else { work[i - 1].end }, work[i].start)
    })
    and can_wait(@waiting, work.last()?.end else pet.arrival, pet.pickup)
}

spec fn ForwardPass.allows_groomer(self, stay: Stay) -> Bool {
  kind_of(@salon, stay) is some(kind) and @crew.allows(kind, stay.groomer, stay.start, stay.end)
}

// Whether `route` is the start of a visit, which by `now` has `done` of the stages behind it.
spec fn ForwardPass.leads_to(
  self,
  arrival: Int,
  stages: [Stage],
  route: [Stay],
  done: Int,
  now: Int,
) -> Bool {
  claim if result { 0 <= done <= stages.size and route.size <= now - arrival }

  last = route.last() else return done == 0 and now == arrival
  before = route[..route.size - 1]
  last.start < last.end
    and last.end == now
    and last.station < @openings.size
    and @openings[last.station].contains_all(last.start, last.end)
    and @allows_groomer(last)
    and if kind_of(@salon, last) == :kennel {
      @leads_to(arrival, stages, before, done, last.start)
    } else {
      0 < done <= stages.size
        and is_stage(@salon, last, stages[done - 1])
        and @leads_to(arrival, stages, before, done - 1, last.start)
    }
}

spec fn is_stage(salon: Salon, stay: Stay, stage: Stage) -> Bool {
  kind_of(salon, stay) == stage.kind and stay.end - stay.start == stage.minutes
}

// The forward pass misses no route.
proof fn routes_are_reached(
  forward: ForwardPass,
  arrival: Time,
  stages: [Stage],
  route: [Stay],
  done: Int,
  now: Int,
) {
  require forward.has_progress(arrival, stages), forward.leads_to(arrival, stages, route, done, now)
  claim is_ready(forward.progress[done], forward.waiting, now)
  decreases route.size

  prove can_wait(forward.waiting, now, now)

  if route.last() is some(last) {
    if kind_of(forward.salon, last) == :kennel {
      routes_are_reached(forward, arrival, stages, route[..route.size - 1], done, last.start)
    } else {
      routes_are_reached(forward, arrival, stages, route[..route.size - 1], done - 1, last.start)
    }
  }
}

spec fn ForwardPass.is_reachable(self, arrival: Int, stages: [Stage], done: Int, now: Int) -> Bool {
  any route: Route { @leads_to(arrival, stages, route, done, now) }
}

proof fn reachable_by(
  forward: ForwardPass,
  arrival: Time,
  stages: [Stage],
  route: [Stay],
  done: Int,
  now: Time,
) {
  require forward.leads_to(arrival, stages, route, done, now)
  claim forward.is_reachable(arrival, stages, done, now)
}

// Some route gets to each time that the forward pass reaches.
proof fn reached_by_route(
  forward: ForwardPass,
  arrival: Time,
  stages: [Stage],
  done: Int,
  now: Time,
) {
  require forward.has_progress(arrival, stages), 0 <= done <= stages.size
  require is_ready(forward.progress[done], forward.waiting, now)
  claim forward.is_reachable(arrival, stages, done, now)
  decreases now

  if not forward.progress[done].contains(now) {
    reached_by_route(forward, arrival, stages, done, now - 1)
    prove every station in 0..forward.openings.size {
      every route: Route {
        if is_open_kennel(forward.salon, forward.openings, station, now - 1)
            and forward.leads_to(arrival, stages, route, done, now - 1) {
          forward.is_reachable(arrival, stages, done, now)
        }
      }
    } by {
      reachable_by(
        forward,
        arrival,
        stages,
        route + [Stay { station, start: now - 1, end: now }],
        done,
        now,
      )
    }
  } else if done == 0 {
    reachable_by(forward, arrival, stages, [], 0, now)
  } else {
    spec start = now - stages[done - 1].minutes
    reached_by_route(forward, arrival, stages, done - 1, start)
    crew.someone_is_allowed(forward.crew, stages[done - 1].kind, start, now)
    prove every station in 0..forward.openings.size {
      every groomer: Size? {
        every route: Route {
          if can_work(forward.salon, forward.openings, station, stages[done - 1], now)
              and forward.crew.allows(stages[done - 1].kind, groomer, start, now)
              and forward.leads_to(arrival, stages, route, done - 1, start) {
            forward.is_reachable(arrival, stages, done, now)
          }
        }
      }
    } by {
      reachable_by(
        forward,
        arrival,
        stages,
        route + [Stay { station, start, end: now, groomer }],
        done,
        now,
      )
    }
  }
}

spec fn ForwardPass.is_chain(self, arrival: Int, route: [Stay], now: Int) -> Bool {
  (route.first()?.start else now) == arrival
    and (route.last()?.end else arrival) == now
    and (every i in 1..route.size { route[i - 1].end == route[i].start })
    and every stay in route {
      stay.start < stay.end
        and stay.station < @openings.size
        and @openings[stay.station].contains_all(stay.start, stay.end)
        and @allows_groomer(stay)
    }
}

spec fn has_done(salon: Salon, stages: [Stage], route: [Stay], done: Int) -> Bool {
  work = route.filter(stay => kind_of(salon, stay) != :kennel)
  work.size == done <= stages.size and every i in 0..done { is_stage(salon, work[i], stages[i]) }
}

// Says what `leads_to` means of the route as a whole.
proof fn unrolled(
  forward: ForwardPass,
  arrival: Int,
  stages: [Stage],
  route: [Stay],
  done: Int,
  now: Int,
) {
  claim forward.leads_to(arrival, stages, route, done, now)
    == (forward.is_chain(arrival, route, now) and has_done(forward.salon, stages, route, done))
  decreases route.size

  if route.last() is some(last) {
    spec before = route[..route.size - 1]
    spec is_wait = kind_of(forward.salon, last) == :kennel
    unrolled(forward, arrival, stages, before, if is_wait { done } else { done - 1 }, last.start)
  }
}

// Whether `sooner` is the same appointment, but for a pickup that may be earlier.
spec fn is_cut_short(pet: Appointment, sooner: Appointment) -> Bool {
  sooner.pickup <= pet.pickup
    and (sooner.arrival, sooner.bath, sooner.dry, sooner.grooming)
      == (pet.arrival, pet.bath, pet.dry, pet.grooming)
    and sooner.asks_for == pet.asks_for
}

proof fn one_stay(
  forward: ForwardPass,
  pet: Appointment,
  in_the_way: [Obstacle],
  sooner: Appointment,
  stay: Stay,
) {
  require forward.has_openings(pet, in_the_way), is_cut_short(pet, sooner)
  require stay.station < forward.openings.size, pet.arrival <= stay.start < stay.end <= pet.pickup
  claim (forward.openings[stay.station].contains_all(stay.start, stay.end)
      and forward.allows_groomer(stay))
    == (timetable.is_staffed(forward.salon, sooner, stay) and every minute in stay.start..stay.end {
      obstacles.is_open(forward.salon, in_the_way, stay, minute)
    })

  spec kind = forward.salon.stations[stay.station].kind
  crew.allows_what_is_right(forward.crew, forward.salon, pet, in_the_way, kind, stay)
}

proof fn whole_route(
  forward: ForwardPass,
  pet: Appointment,
  in_the_way: [Obstacle],
  sooner: Appointment,
  route: [Stay],
) {
  require forward.has_openings(pet, in_the_way), is_cut_short(pet, sooner)
  claim forward.leads_to(pet.arrival, pet.stages(), route, pet.stages().size, sooner.pickup)
    == (is_visit(forward.salon, sooner, route) and is_clear(forward.salon, in_the_way, route))

  unrolled(forward, pet.arrival, pet.stages(), route, pet.stages().size, sooner.pickup)
  if timetable.is_unbroken(forward.salon, sooner, route) {
    timetable.stays_are_in_order(forward.salon, sooner, route)
    prove every stay in route {
      (forward.openings[stay.station].contains_all(stay.start, stay.end)
          and forward.allows_groomer(stay))
        == (timetable.is_staffed(forward.salon, sooner, stay)
          and every minute in stay.start..stay.end {
            obstacles.is_open(forward.salon, in_the_way, stay, minute)
          })
    } by {
      one_stay(forward, pet, in_the_way, sooner, stay)
    }
  }
}

proof fn forward_pass_is_exact(
  forward: ForwardPass,
  pet: Appointment,
  in_the_way: [Obstacle],
  sooner: Appointment,
) {
  require forward.has_openings(pet, in_the_way), forward.has_progress(pet.arrival, pet.stages())
  require is_cut_short(pet, sooner)
  claim is_ready(forward.progress[forward.progress.size - 1], forward.waiting, sooner.pickup)
    == has_route(forward.salon, sooner, in_the_way)

  spec stages = pet.stages()
  prove every route: Route {
    forward.leads_to(pet.arrival, stages, route, stages.size, sooner.pickup)
      == (is_visit(forward.salon, sooner, route) and is_clear(forward.salon, in_the_way, route))
  } by {
    whole_route(forward, pet, in_the_way, sooner, route)
  }

  prove every route: Route {
    if forward.leads_to(pet.arrival, stages, route, stages.size, sooner.pickup) {
      is_ready(forward.progress[stages.size], forward.waiting, sooner.pickup)
    }
  } by {
    routes_are_reached(forward, pet.arrival, stages, route, stages.size, sooner.pickup)
  }

  if is_ready(forward.progress[stages.size], forward.waiting, sooner.pickup) {
    reached_by_route(forward, pet.arrival, stages, stages.size, sooner.pickup)
  }
}

// Fitting around the obstacles is the same as fitting around the timetable that they came from.
pub proof fn route_is_room(day: Day, routes: [Route], pet: Appointment, in_the_way: [Obstacle]) {
  require timetable.keeps_rules(day, routes), obstacles.are_obstacles(day, routes, pet, in_the_way)
  claim has_route(day.salon, pet, in_the_way) == timetable.would_fit(day, routes, pet)

  prove every route: Route {
    timetable.is_room_for(day, routes, pet, route)
      == (is_visit(day.salon, pet, route) and is_clear(day.salon, in_the_way, route))
  } by {
    obstacles.clear_is_safe(day, routes, pet, in_the_way, route)
  }
}
