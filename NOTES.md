# Notes

## Rules that must always hold
Comments in the code cite these by number.

1. No two animals are ever in the same tub, dryer, table or kennel.
2. Two animals are never in the same room if either can't be near the other, whether they're being groomed or waiting. That's always so if one's entry under `avoids` is the other's species, has only words from its name, or is an `all` that means every pet.
3. After a contagious animal leaves a station, no other goes in until the whole sanitation time has passed.
4. A pet on the timetable gets its full bath, drying and table work, in that order, and has exactly one place to be from its arrival to its pickup.
5. No appointment goes missing: each is on the timetable, or is listed as left off or as cancelled. Every reason and suggested pickup is true.
6. No appointment is left off if it would fit around the printed stays and groomers.
7. No timetable is printed for a day on which some pet's kind gives none of the five species.
8. With `--staff`, every bath and table stage has one groomer who may do it, is on shift throughout, and has no other pet then.
9. No groomer touches another pet within the sanitation time after a contagious one.
10. A cancelled pet holds no station or groomer, and every other pet that was on the timetable keeps exactly its times, stations and groomers.
11. Every pet that a cancellation lets in, and that's still coming, is listed as newly booked.
12. With no `--cancel`, no pet could be finished earlier, or as early with less time wet, without moving another.

## Other rules
These are the ones that neither SPEC.md nor README.md gives.

### Stays
- A contagious pet may share a room, unless one of the two avoids the other.
- Moving a pet takes no time. One pet may enter a station or a room in the minute that another leaves it, even if the two are incompatible.
- A stage is never split.
- A contagious pet may go back to its own kennel before that's sanitized. The kennel shows KEEP EMPTY meanwhile.
- The salon has no opening hours. A visit is within one day, and sanitation that runs past midnight is shown as in `00:14+1`.
- With a sanitation time of 0, SANITIZE and WASH UP are still shown, for no minutes.

### Groomers
- A stage may span shifts that touch, if each allows that work.
- A stage's time and station are chosen before its groomer, who has to be free around the rest of the printed timetable. So a pet's bath and table work may have different groomers.
- Under `groomer`, `any`, `-`, `n`, `no`, `none` and `false` mean anyone, even if a groomer has that name. A name that isn't in the staff file isn't a mistake, but the pet is left off if it needs a table.
- If the staff file has no shifts, there's no `By groomer` section.

### Choosing the timetable
- The search counts appointments, whatever their length. First come, first served stands unless another timetable gets more pets in.
- A pet is finished when its last stage ends. Only the minutes between bath and dryer count as wet, so a pet that's booked for no drying has none.
- Pets are moved to better routes one at a time, in order of arrival, until none has one. Any room that this frees goes to the pets that are left off. Two are never moved together, so a pet may be finished late where both would gain by a swap.
- Cancellations are made in the order given. After each, the pets that are left off are offered the room in order of arrival, with no rearranging. One that's let in gets the best route that's open at that point.

### Reasons
- Clearing some other set of lines than the one that's listed might let a pet in too. A line about a room names every incompatible pet that's there in that time, while ours is in the salon.
- `Ann is washing up after Ziggy` gives the whole sanitation time, even if `By groomer` shows her going back to Ziggy in it.
- A suggested pickup may be earlier or later than the promised one. Each is worked out alone, for the timetable that's printed, so two suggestions may need the same place.

### Reading the files
- A cell under `avoids` is cut into entries at `,`, `;`, `/`, `&`, `+`, a line break, `and`, `or` and `a`, and at an `all`, `any`, `every`, `other` or `no` that comes before a word. So `no dogs` avoids dogs, and `black and white cats` avoids every black pet too. `animals` or `pets` alone means `all`. Pieces that together spell a pet's whole name are an entry too.
- An `all` that means every pet is one more entry, so the cell's others are still pointed out, as `reactive` is in `all (reactive)`. The words before it don't matter, even in `not at all`. After it, a tab counts as a space, but a line break doesn't, and a dash isn't a hyphen.
- An entry matches a pet that has each of its words in its name, or else each among its kinds, but not some in one and some in the other. So `cat` also covers a dog named `Cat Stevens`, and `cats` a `cat-friendly dog`.
- A kind's species is found by that same comparison, so `Dogs (toy)` gives one. A kind that gives two counts as both.
- `-`, `n`, `no`, `none` and `false` count as blank under `kind` and `contagious`, and under `avoids` unless that's a pet's whole name. So `None` there doesn't cover `None Smith`, and nor does a lone `a`, `and` or `or` cover a longer name. Any other word under `contagious` means that the pet is.
- A time with no am or pm is on the 24-hour clock. `12 pm` is noon, and `12am` is 00:00, so it can't be a pickup. An arrival before 06:00 is pointed out, in case pm was meant.
- A quoted cell of several lines is taken to have swallowed a row if it has a row's worth of commas, and two bare times or numbers. So a swallowed row that's also short of cells can go unnoticed.
- One mistake in any file refuses the whole run. That includes a missing column, a pickup that isn't after the arrival, a number of minutes above 1,440, a quoted cell that has swallowed another row, two columns with one heading, an unknown field in the salon's file, and a name that's repeated among pets, rooms or one room's stations. In the staff file it includes a blank name, a `does` that isn't `bath`, `table` or blank (even `both` or `-`), an end that isn't after its start, and overlapping shifts of one groomer, whatever each is for. Case, spacing and invisible characters don't make a name different, but punctuation does.
