// Entries that are valid, but may be slips that would put incompatible pets together.
import ./appointments { Appointment }
import ./clock

// An earlier arrival is probably an afternoon one that lacks its "pm".
const earliest_likely_arrival = 6 * 60

pub fn list(pets: [Appointment]) -> List<Text> {
  var warnings = List<Text>()
  for pet in pets {
    for mention in pet.avoids {
      if not pets.any(other => mention.matches(other.identity)) {
        warnings.push("{pet.name} avoids \"{mention.text}\", which is no pet's name or kind today.")
      }
    }

    if pet.arrival < earliest_likely_arrival {
      warnings.push("{pet.name} arrives at {clock.format(pet.arrival)}. If that's pm, say so.")
    }
  }

  warnings
}
