// Why a crew's openings allow just the groomers that the rules and the obstacles do.
part of crew

pub proof fn someone_is_allowed(crew: Crew, kind: Kind, start: Int, end: Int) {
  claim crew.can_staff(kind, start, end)
    == any groomer: Size? { crew.allows(kind, groomer, start, end) }

  if not crew.salon.needs_groomer(kind) {
    allowed_one(crew, kind, none, start, end)
  } else {
    prove every index in 0..crew.openings(kind).size {
      if crew.openings(kind)[index].contains_all(start, end) {
        any groomer: Size? { crew.allows(kind, groomer, start, end) }
      }
    } by {
      allowed_one(crew, kind, index, start, end)
    }
  }
}

proof fn allowed_one(crew: Crew, kind: Kind, one: Size?, start: Int, end: Int) {
  require crew.allows(kind, one, start, end)
  claim any groomer: Size? { crew.allows(kind, groomer, start, end) }
}

pub proof fn allows_what_is_right(
  crew: Crew,
  salon: Salon,
  pet: Appointment,
  in_the_way: [Obstacle],
  kind: Kind,
  stay: Stay,
) {
  require crew.is_for(salon, pet, in_the_way)
  claim crew.allows(kind, stay.groomer, stay.start, stay.end)
    == (may_staff(salon, pet, kind, stay.groomer, stay.start, stay.end)
      and if stay.groomer is some(groomer) {
        every minute in stay.start..stay.end { is_groomer_free(in_the_way, groomer, minute) }
      })
}
