import random
import ./model
import ./samples { day_of }
import ./search

test "sanitation for a booking just after midnight isn't put in the day before" {
  day = day_of(["Rex,dog,0:00,0:20,10,10,,,", "Bo,dog,0:00,0:05,,5,,,ringworm"])
  expect text(search.schedule(day, tries: 0))
    .contains("00:00-00:10  Dryer (Wash) would have to be sanitized after Bo, in time for Rex")
}

test "each pet is listed once, with its stays or with a reason" (seed: u64) {
  var rng = random.new(seed)
  day = model.small_day(edit rng, 8)
  plan = search.schedule(day, tries: 10)
  printed = text(plan)
  (above_pets, _) = printed.cut_text("== By pet ==")
  for index, pet in day.pets {
    heading = "\n{pet.name}, {pet.visit().text()}"
    expect printed.count(heading) == 1 and printed.contains(pet_heading(pet) + "  ")
    expect above_pets.contains(heading) == plan.routes[index].is_empty()
  }
}
