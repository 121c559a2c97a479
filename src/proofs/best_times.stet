// Why the backward pass, when it's asked for the best times, does as well as any route.
part of fitting

// Whether no bath and drying leave the pet wet for less than these two do, or for as long but
// later.
spec fn none_is_drier(
  bath_ends: MinuteSet,
  dry_ends: MinuteSet,
  minutes: Int,
  window: Span,
  bath: Int,
  dry: Int,
) -> Bool {
  every other_dry: Int {
    every other_bath: Int {
      if window.contains(other_dry)
          and dry_ends.contains(other_dry)
          and bath_ends.contains(other_bath)
          and other_bath <= other_dry - minutes {
        dry - bath < other_dry - other_bath
          or (dry - bath == other_dry - other_bath and other_dry <= dry)
      }
    }
  }
}

spec fn is_driest(
  bath_ends: MinuteSet,
  dry_ends: MinuteSet,
  minutes: Int,
  window: Span,
  dry: Int,
) -> Bool {
  any bath: Int {
    bath_ends.contains(bath)
      and bath <= dry - minutes
      and none_is_drier(bath_ends, dry_ends, minutes, window, bath, dry)
  }
}

spec fn is_wait_window(waiting: MinuteSet, window: Span, needed_at: Int) -> Bool {
  every time: Int { window.contains(time) == can_wait(waiting, time, needed_at) }
}

// Whether `end` is what `times` asks for, of the ends from which the pet can wait until
// `needed_at`.
spec fn ForwardPass.is_pick(
  self,
  pet: Appointment,
  stage: Int,
  needed_at: Int,
  times: Times,
  end: Int,
) -> Bool {
  is_last = stage + 2 == @progress.size
  wants_earliest = if times is :by_stage(timings) {
    timings.get(stage) == :earliest
  } else {
    is_last
  }

  0 <= stage < @progress.size - 1
    and if times is :best and stage == 1 and not is_last {
      any window: Span {
        is_wait_window(@waiting, window, needed_at)
          and is_driest(@progress[1], @progress[2], pet.dry, window, end)
      }
    } else {
      every other: Int {
        if @progress[stage + 1].contains(other) and can_wait(@waiting, other, needed_at) {
          if wants_earliest { end <= other } else { other <= end }
        }
      }
    }
}

spec fn ForwardPass.is_picked(
  self,
  pet: Appointment,
  preference: Preference,
  work: [Stay],
) -> Bool {
  work.size <= 3 and every i in 0..work.size {
    @is_pick(
      pet,
      i,
      if i + 1 == work.size { pet.pickup } else { work[i + 1].start },
      preference.times,
      work[i].end,
    )
  }
}

// Whether `work` does the first few stages, and the pet can wait between them and until `now`.
spec fn ForwardPass.is_part_done(self, stages: [Stage], work: [Stay], now: Int) -> Bool {
  work.size <= stages.size and work.size < @progress.size and every i in 0..work.size {
    is_stage(@salon, work[i], stages[i])
      and @progress[i + 1].contains(work[i].end)
      and can_wait(@waiting, work[i].end, if i + 1 == work.size { now } else { work[i + 1].start })
  }
}

// Each stage of any route ends at a time that the forward pass reached.
proof fn work_is_reached(
  forward: ForwardPass,
  arrival: Time,
  stages: [Stage],
  route: [Stay],
  done: Int,
  now: Int,
) {
  require forward.has_progress(arrival, stages), forward.leads_to(arrival, stages, route, done, now)
  claim work_of(forward.salon, route).size == done
  claim forward.is_part_done(stages, work_of(forward.salon, route), now)
  decreases route.size

  if route.last() is some(last) {
    spec before = route[..route.size - 1]
    if kind_of(forward.salon, last) == :kennel {
      work_is_reached(forward, arrival, stages, before, done, last.start)
      prove can_wait(forward.waiting, last.start, now)
    } else {
      work_is_reached(forward, arrival, stages, before, done - 1, last.start)
      routes_are_reached(forward, arrival, stages, before, done - 1, last.start)
      prove forward.progress[done].contains(now)
    }
  }
}

proof fn picked_is_best(
  forward: ForwardPass,
  pet: Appointment,
  preference: Preference,
  work: [Stay],
  other: [Stay],
) {
  require forward.is_plan(pet, pet.stages(), work), forward.progress.size == work.size + 1
  require preference.times is :best, forward.is_picked(pet, preference, work)
  require other.size == work.size, forward.is_part_done(pet.stages(), other, pet.pickup)
  claim is_timed_as_well(forward.salon, work, other)

  // The drying was picked for the last bath that could come before it, and that's the bath it got.
  if work.size == 3 {
    prove every bath: Int {
      if forward.progress[1].contains(bath) and bath <= work[1].start { bath <= work[0].end }
    }
  }
}

proof fn no_route_is_better(
  forward: ForwardPass,
  pet: Appointment,
  in_the_way: [Obstacle],
  preference: Preference,
  work: [Stay],
) {
  require forward.has_openings(pet, in_the_way), forward.has_progress(pet.arrival, pet.stages())
  require forward.is_plan(pet, pet.stages(), work)
  require preference.times is :best, forward.is_picked(pet, preference, work)
  claim every other: Route {
    if is_visit(forward.salon, pet, other) and is_clear(forward.salon, in_the_way, other) {
      is_timed_as_well(forward.salon, work, work_of(forward.salon, other))
    }
  } by {
    whole_route(forward, pet, in_the_way, pet, other)
    work_is_reached(forward, pet.arrival, pet.stages(), other, work.size, pet.pickup)
    picked_is_best(forward, pet, preference, work, work_of(forward.salon, other))
  }
}
