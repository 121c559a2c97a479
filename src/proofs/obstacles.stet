// Why a route that's clear of the obstacles is one that keeps the rules, and the reverse.
part of obstacles

pub proof fn stays_are_within_visits(day: Day, routes: [Route]) {
  require keeps_rules(day, routes)
  claim every index in 0..routes.size {
    every stay in routes[index] {
      day.pets[index].arrival <= stay.start < stay.end <= day.pets[index].pickup
        and stay.station < day.salon.stations.size
        and if stay.groomer is some(groomer) { groomer < day.salon.groomers().size }
    }
  }
}

// A route that none of one pet's obstacles closes is safe beside that pet.
pub proof fn clear_of_one(
  day: Day,
  routes: [Route],
  pet: Appointment,
  found: [Obstacle],
  route: [Stay],
  other: Int,
) {
  require keeps_rules(day, routes), are_obstacles(day, routes, pet, found)
  require is_visit(day.salon, pet, route), 0 <= other < routes.size
  require every obstacle in found {
    if obstacle.other == other { avoids(day.salon, route, obstacle) }
  }

  claim get_along(day.salon, pet, route, day.pets[other], routes[other])

  prove every x in route {
    every y in routes[other] {
      timetable.does_no_harm(day.salon, pet, x, day.pets[other], y)
        and timetable.does_no_harm(day.salon, day.pets[other], y, pet, x)
    }
  } by {
    never_kept_out(day.salon, pet, x, day.pets[other], y)
  }
}

spec fn is_kept_out(
  salon: Salon,
  pet: Appointment,
  x: Stay,
  other: Appointment,
  y: Stay,
  cause: Cause,
  minute: Int,
) -> Bool {
  is_during(x, minute)
    and reaches(salon, y, cause, x)
    and keeps_out(salon, pet, other, y, cause, minute)
}

proof fn never_kept_out(salon: Salon, pet: Appointment, x: Stay, other: Appointment, y: Stay) {
  require x.start < x.end, y.start < y.end
  require every cause: Cause {
    every minute in x.start..x.end { not is_kept_out(salon, pet, x, other, y, cause, minute) }
  }

  claim timetable.does_no_harm(salon, pet, x, other, y)
  claim timetable.does_no_harm(salon, other, y, pet, x)
}

proof fn kept_out_is_harm(
  salon: Salon,
  pet: Appointment,
  x: Stay,
  other: Appointment,
  y: Stay,
  cause: Cause,
  minute: Int,
) {
  require y.start < y.end, is_kept_out(salon, pet, x, other, y, cause, minute)
  claim not (timetable.does_no_harm(salon, pet, x, other, y)
    and timetable.does_no_harm(salon, other, y, pet, x))
}

// The obstacles close exactly the routes that would break a rule.
pub proof fn clear_is_safe(
  day: Day,
  routes: [Route],
  pet: Appointment,
  found: [Obstacle],
  route: [Stay],
) {
  require keeps_rules(day, routes), are_obstacles(day, routes, pet, found)
  claim is_room_for(day, routes, pet, route)
    == (is_visit(day.salon, pet, route) and is_clear(day.salon, found, route))

  if is_visit(day.salon, pet, route) and is_clear(day.salon, found, route) {
    prove every other in 0..routes.size {
      get_along(day.salon, pet, route, day.pets[other], routes[other])
    } by {
      clear_of_one(day, routes, pet, found, route, other)
    }
  }

  if is_room_for(day, routes, pet, route) {
    prove every stay in route {
      every minute in stay.start..stay.end {
        every obstacle in found { not obstacle.closes(day.salon, stay, minute) }
      }
    } by {
      if obstacle.closes(day.salon, stay, minute) {
        kept_out_is_harm(
          day.salon,
          pet,
          stay,
          day.pets[obstacle.other],
          obstacle.stay,
          obstacle.cause,
          minute,
        )
      }
    }
  }
}
