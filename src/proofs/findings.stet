// Why what's true of findings and a list of obstacles is true of the timetable that it came from.
part of findings

pub spec fn are_some_of(salon: Salon, blocking: [Obstacle], in_the_way: [Obstacle]) -> Bool {
  are_in_salon(salon, in_the_way) and every obstacle in blocking {
    in_the_way.has(obstacle) and obstacle.closed.start < obstacle.closed.end
  }
}

spec fn Finding.matches(self, salon: Salon, obstacle: Obstacle) -> Bool {
  @cause == obstacle.cause and @is_at(salon, obstacle.stay)
}

spec fn Finding.names_only(self, salon: Salon, in_the_way: [Obstacle]) -> Bool {
  every other in @others {
    any obstacle in in_the_way {
      obstacle.other == other and @matches(salon, obstacle) and obstacle.closed.overlaps(@span)
    }
  }
}

// The same as `is_true`, of a list of obstacles.
pub spec fn Finding.is_backed(self, salon: Salon, in_the_way: [Obstacle]) -> Bool {
  @span.start < @span.end
    and @names_only(salon, in_the_way)
    and every minute in @span.start..@span.end {
      any obstacle in in_the_way {
        @matches(salon, obstacle)
          and @others.has(obstacle.other)
          and obstacle.closed.contains(minute)
      }
    }
}

spec fn clear(salon: Salon, cleared: [Finding], obstacle: Obstacle, minute: Int) -> Bool {
  is_cleared(salon, cleared, obstacle.cause, obstacle.other, obstacle.stay, minute)
}

pub spec fn clear_all_of(salon: Salon, cleared: [Finding], obstacle: Obstacle) -> Bool {
  every minute in obstacle.closed.start..obstacle.closed.end {
    clear(salon, cleared, obstacle, minute)
  }
}

spec fn is_opened(
  salon: Salon,
  in_the_way: [Obstacle],
  cleared: [Finding],
  ours: Stay,
  minute: Int,
) -> Bool {
  every obstacle in in_the_way {
    if obstacle.closes(salon, ours, minute) { clear(salon, cleared, obstacle, minute) }
  }
}

pub spec fn is_what_is_left(
  salon: Salon,
  in_the_way: [Obstacle],
  cleared: [Finding],
  left: [Obstacle],
) -> Bool {
  every ours: Stay {
    every minute: Int {
      is_open(salon, left, ours, minute) == is_opened(salon, in_the_way, cleared, ours, minute)
    }
  }
}

pub proof fn backed_is_true(
  day: Day,
  routes: [Route],
  pet: Appointment,
  in_the_way: [Obstacle],
  finding: Finding,
) {
  require are_obstacles(day, routes, pet, in_the_way), finding.is_backed(day.salon, in_the_way)
  claim finding.is_true(day, routes, pet)

  prove every obstacle in in_the_way {
    if finding.matches(day.salon, obstacle) and obstacle.closed.overlaps(finding.span) {
      finding.holds(
        day,
        routes,
        pet,
        obstacle.other,
        max(obstacle.closed.start, finding.span.start),
      )
    }
  }
}

proof fn route_is_opened(
  day: Day,
  routes: [Route],
  pet: Appointment,
  in_the_way: [Obstacle],
  cleared: [Finding],
  route: [Stay],
) {
  require are_obstacles(day, routes, pet, in_the_way), is_visit(day.salon, pet, route)
  claim every stay in route {
    every minute in stay.start..stay.end {
      is_opened(day.salon, in_the_way, cleared, stay, minute)
        == is_open_once_cleared(day, routes, pet, cleared, stay, minute)
    }
  } by {
    timetable.stays_are_in_order(day.salon, pet, route)
  }
}

pub proof fn fits_around_the_rest(
  day: Day,
  routes: [Route],
  pet: Appointment,
  in_the_way: [Obstacle],
  cleared: [Finding],
  left: [Obstacle],
) {
  require are_obstacles(day, routes, pet, in_the_way),
    is_what_is_left(day.salon, in_the_way, cleared, left)
  claim fitting.has_route(day.salon, pet, left) == fits_once_cleared(day, routes, pet, cleared)

  prove every route: Route {
    if is_visit(day.salon, pet, route) {
      obstacles.is_clear(day.salon, left, route)
        == is_clear_once_cleared(day, routes, pet, cleared, route)
    }
  } by {
    route_is_opened(day, routes, pet, in_the_way, cleared, route)
  }
}

// Clearing some obstacles is enough, if the pet fits around the others.
pub proof fn clearing_is_enough(
  day: Day,
  routes: [Route],
  pet: Appointment,
  in_the_way: [Obstacle],
  blocking: [Obstacle],
  cleared: [Finding],
) {
  require are_obstacles(day, routes, pet, in_the_way),
    fits_without(day.salon, pet, in_the_way, blocking)
  require every obstacle in blocking { clear_all_of(day.salon, cleared, obstacle) }
  claim fits_once_cleared(day, routes, pet, cleared)

  prove every route: Route {
    if is_visit(day.salon, pet, route) and avoids_all_but(day.salon, route, in_the_way, blocking) {
      is_clear_once_cleared(day, routes, pet, cleared, route)
    }
  } by {
    route_is_opened(day, routes, pet, in_the_way, cleared, route)
  }
}

pub spec fn avoids_all_but(
  salon: Salon,
  route: [Stay],
  in_the_way: [Obstacle],
  blocking: [Obstacle],
) -> Bool {
  every obstacle in in_the_way {
    blocking.has(obstacle) or obstacles.avoids(salon, route, obstacle)
  }
}

pub spec fn fits_without(
  salon: Salon,
  pet: Appointment,
  in_the_way: [Obstacle],
  blocking: [Obstacle],
) -> Bool {
  any route: Route {
    is_visit(salon, pet, route) and avoids_all_but(salon, route, in_the_way, blocking)
  }
}

// Clearing more never hurts.
pub proof fn clearing_more(
  day: Day,
  routes: [Route],
  pet: Appointment,
  fewer: [Finding],
  more: [Finding],
) {
  require every finding in fewer { more.has(finding) }
  claim if fits_once_cleared(day, routes, pet, fewer) { fits_once_cleared(day, routes, pet, more) }

  prove every ours: Stay {
    every minute: Int {
      if is_open_once_cleared(day, routes, pet, fewer, ours, minute) {
        is_open_once_cleared(day, routes, pet, more, ours, minute)
      }
    }
  }
}

pub proof fn nothing_cleared(day: Day, routes: [Route], pet: Appointment, in_the_way: [Obstacle]) {
  require timetable.keeps_rules(day, routes), are_obstacles(day, routes, pet, in_the_way)
  claim fits_once_cleared(day, routes, pet, []) == timetable.would_fit(day, routes, pet)

  fits_around_the_rest(day, routes, pet, in_the_way, [], in_the_way)
  fitting.route_is_room(day, routes, pet, in_the_way)
}
