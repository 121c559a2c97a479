// Entries that are valid, but may be slips that would put incompatible pets together, or that
// lack a "pm".
import ./appointments { Appointment }
import ./clock { Time }
import ./mentions { Mention }
import ./timetable { Day }

// An earlier arrival or shift is probably an afternoon one that lacks its "pm".
const earliest_likely_time = 6 * 60

fn early_warning(name: Str, verb: Str, time: Time) -> Text? {
  if time >= earliest_likely_time { return none }
  "{name} {verb} at {clock.format(time)}. If that's pm, say so."
}

fn unmatched_warning(pets: [Appointment], index: Size, mention: Mention) -> Text? {
  for other_index, other in pets {
    if other_index != index and mention.matches(other.identity) { return none }
  }

  pet = pets[index]
  is_own = mention.matches(pet.identity)
  if is_own and pets.size == 1 { return none }
  whose = if is_own { "no other pet's" } else { "no pet's" }
  "{pet.name} avoids \"{mention.text}\", which is {whose} name or kind today."
}

// The warning names no pet, so that it's given once however many it applies to.
fn near_miss_warning(mention: Mention, other: Appointment) -> Text? {
  if mention.matches(other.identity) { return none }
  kind = try mention.near_miss(other.identity)
  "\"{mention.text}\" doesn't match the kind \"{kind}\". If it should, give that pet both kinds."
}

pub fn list(day: Day) -> List<Text> {
  pets = day.pets
  var warnings = List<Text>()
  for index, pet in pets {
    for mention in pet.avoids {
      if unmatched_warning(pets, index, mention) is some(warning) { warnings.push(warning) }
      for other in pets {
        if near_miss_warning(mention, other) is some(warning) { warnings.push_unique(warning) }
      }
    }

    if early_warning(pet.name, "arrives", pet.arrival) is some(warning) { warnings.push(warning) }
  }

  for groomer in day.salon.groomers() {
    for shift in groomer.shifts {
      if early_warning(groomer.name, "starts", shift.start) is some(warning) {
        warnings.push(warning)
      }
    }
  }

  warnings
}
