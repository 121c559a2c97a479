// Entries that are valid, but may be slips that would put incompatible pets together.
import ./appointments { Appointment }
import ./clock

// An earlier arrival is probably an afternoon one that lacks its "pm".
const earliest_likely_arrival = 6 * 60

pub fn list(pets: [Appointment]) -> List<Text> {
  known = Set.of(pets.flat_map(pet => pet.labels))
  var warnings = List<Text>()
  for pet in pets {
    for word in pet.avoids {
      if not known.has(word) {
        warnings.push("{pet.name} avoids \"{word}\", which is no pet's name or kind today.")
      }
    }

    if pet.arrival < earliest_likely_arrival {
      warnings.push("{pet.name} arrives at {clock.format(pet.arrival)}. If that's pm, say so.")
    }
  }

  warnings
}
