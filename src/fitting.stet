// Finds a route for one pet around a fixed list of obstacles. It finds one whenever one exists.
//
// A pass forward through the stages collects every minute at which each could end. A pass backward
// from the pickup then picks one of those for each stage, and kennels fill the gaps.
import ./appointments { Appointment, Stage }
import ./clock { Span }
import ./minute_set { MinuteSet }
import ./obstacles { Obstacle }
import ./salon { Kind, Salon }
import ./timetable { Route, Stay }

pub type Timing = earliest | latest

// Chooses among the routes that fit. Stations are tried in order from `first_station`, wrapping
// around. `timings` starts with the last stage's. By default a pet is finished as early as it can
// be, and does its waiting before the bath and not while it's wet.
pub data Preference {
  first_station: Size = 0,
  timings: [Timing; 3] = [:earliest, :latest, :latest],
}

type Options {
  salon: read Salon,
  openings: List<MinuteSet>,  // for each station
  waiting: MinuteSet,         // the minutes when some kennel is open
  // The first entry is the arrival, and each later one has the times when a stage could end.
  progress: List<MinuteSet>,
}

fn Options.new(salon: Salon, pet: Appointment, in_the_way: [Obstacle]) -> Options {
  openings = obstacles.openings(salon, pet, in_the_way)
  var waiting = MinuteSet.empty()
  for index, station in salon.stations {
    if station.kind is :kennel {
      for span in openings[index].spans { waiting.add(span) }
    }
  }

  arrival = MinuteSet.of(Span { start: pet.arrival, end: pet.arrival + 1 })
  var options = Options { salon, openings, waiting, progress: [arrival] }
  for stage in pet.stages() { options.progress.push(options.end_times(stage)) }
  options
}

// The times when the pet could be ready to move on from the stages in `progress`, either straight
// away or after a wait.
fn Options.ready_times(self) -> MinuteSet {
  done = @progress[@progress.size - 1]
  var ready = copy done
  for run in @waiting.spans {
    if done.first_in(run) is some(start) { ready.add(Span { start, end: run.end + 1 }) }
  }

  ready
}

fn Options.end_times(self, next: Stage) -> MinuteSet {
  ready = @ready_times()
  var ends = MinuteSet.empty()
  for index, station in @salon.stations {
    if station.kind != next.kind { continue }
    for opening in @openings[index].spans {
      for starts in ready.spans {
        ends.add(Span {
          start: max(starts.start, opening.start) + next.minutes,
          end: min(starts.end + next.minutes, opening.end + 1),
        })
      }
    }
  }

  ends
}

// Picks the end of stage number `stage`, so that the pet can wait from then until `needed_at`.
fn Options.pick_end(self, stage: Size, needed_at: Int, timing: Timing) -> Int {
  window = Span {
    start: (@waiting.run_at(needed_at - 1)?.start else needed_at),
    end: needed_at + 1,
  }

  ends = @progress[stage + 1]
  end = match timing {
    :earliest => ends.first_in(window)
    :latest => ends.last_in(window)
  }

  end else panic("the forward pass reached this time")
}

fn Options.stations_in_order(self, kind: Kind, preference: Preference) -> List<Size> {
  count = @salon.stations.size
  var stations = List<Size>()
  for offset in 0..count {
    station = (preference.first_station + offset) % count
    if @salon.stations[station].kind == kind { stations.push(station) }
  }

  stations
}

// Returns the stays for the pet's stages, in order.
fn Options.pick_work(self, pet: Appointment, preference: Preference) -> List<Stay> {
  var work = List<Stay>(), needed_at: Int = pet.pickup
  for index, stage in reverse pet.stages() {
    end = @pick_end(index, needed_at, preference.timings[work.size])
    start = end - stage.minutes
    station = @stations_in_order(stage.kind, preference)
        .first_where(candidate => @openings[candidate].covers(Span { start, end }))
      else panic("the forward pass found a station for this time")
    work.push(Stay { station, start, end })
    needed_at = start
  }

  work.reversed()
}

// Adds kennels to the route for the time of `wait`. It takes the one that lasts longest, so that
// the pet is moved least. Next it prefers one that the pet has used, and then one that it can use
// again.
fn Options.add_wait(self, edit route: Route, wait: Span, kennels: [Size]) {
  var start = wait.start
  while start < wait.end {
    station = kennels.min_by(kennel => {
      open_until = @open_until(kennel, start)
      is_new = not route.any(stay => stay.station == kennel)
      (-min(open_until, wait.end), is_new, -open_until)
    }) else panic("a pet only waits in a salon that has kennels")

    end = min(@open_until(station, start), wait.end)
    if end == start { panic("the forward pass found a kennel for this time") }
    route.push(Stay { station, start, end })
    start = end
  }
}

// Returns `start` itself if the station is closed then.
fn Options.open_until(self, station: Size, start: Int) -> Int {
  @openings[station].run_at(start)?.end else start
}

// Returns the times, up to the promised one, when the pet could be finished and collected.
pub fn pickup_times(salon: Salon, pet: Appointment, in_the_way: [Obstacle]) -> MinuteSet {
  Options(salon, pet, in_the_way).ready_times()
}

pub fn fits(salon: Salon, pet: Appointment, in_the_way: [Obstacle]) -> Bool {
  pickup_times(salon, pet, in_the_way).has(pet.pickup)
}

pub fn find_route(
  salon: Salon,
  pet: Appointment,
  in_the_way: [Obstacle],
  preference: Preference = Preference {},
) -> Route? {
  options = Options(salon, pet, in_the_way)
  if not options.ready_times().has(pet.pickup) { return none }

  kennels = options.stations_in_order(:kennel, preference)
  var route = Route(), free_from: Int = pet.arrival
  for stay in options.pick_work(pet, preference) {
    options.add_wait(edit route, Span { start: free_from, end: stay.start }, kennels)
    route.push(stay)
    free_from = stay.end
  }

  options.add_wait(edit route, Span { start: free_from, end: pet.pickup }, kennels)
  route
}
