# Grooming Day Sequencer

`groom` plans a pet salon's day. It prints a timetable for each pet and each station, keeps incompatible pets in different rooms, and allows for sanitation after contagious ones. With a staff file, it also gives every bath and table a groomer. If an appointment can't be fitted in, it says what got in the way. One that's cancelled can be taken off without moving the others.

    stet build -o tmp/groom
    tmp/groom example/salon.json example/day.csv

Part of what that prints:

    Scheduled 7 of 8 appointments.

    == Left off ==

    Milo, 08:30-10:00
      It would fit, except that:
      09:00-10:00  Milo can't share Wash room with Pip, Ziggy, Rex
      09:30-10:00  Milo can't share Styling room with Bruno, Ziggy

    == By pet ==

    Ziggy, 09:00-11:00, CONTAGIOUS (ringworm)
      09:00-09:20  bath   Tub 2 (Wash room)
      09:20-09:40  dry    Dryer 2 (Wash room)
      09:40-10:00  table  Table 2 (Styling room)
      10:00-11:00  wait   Kennel 3 (Back room)

    == By station ==

    Tub 2 (Wash room)
      09:00-09:20  Ziggy
      09:20-09:40  SANITIZE after Ziggy
      10:00-10:20  Daisy

It exits with 0 if everyone is scheduled or cancelled, 1 if someone is left off, 2 for a mistake in a file or an option, and 3 if the output couldn't be written.

## The salon
A JSON file, like [example/salon.json](example/salon.json), gives `sanitation_minutes` and the `rooms`. A room has a `name`, and any of `tubs`, `dryers`, `tables` and `kennels`, each a list of names.

A kennel is anywhere that one pet can wait. From its arrival to its pickup, a pet that isn't being worked on is in a kennel. Kennels are sanitized like any other station.

## The appointments
A CSV file, like [example/day.csv](example/day.csv), has these columns in any order. Others are ignored.

| Column | What it holds |
|-|-|
| `pet` | A name that no other pet has that day |
| `kind` | Such as `cat`, `large dog` or `poodle; dog`. One of its words must be the species: `dog`, `cat`, `rabbit`, `bird` or `exotic`, singular or plural. The last stands for any other animal, as in `guinea pig; exotic` |
| `arrival`, `pickup` | Such as `9:30`, `14:00`, `2:00 pm` or `9am`. Seconds of `:00` may follow the minutes, as in `9:30:00 AM`. Other seconds, a bare `9` and `9.30` are refused |
| `bath`, `dry`, `table` | Minutes. Blank or 0 skips the stage |
| `avoids` | The names or kinds that it can't be near, as in `Rex; large dogs` or `all cats and birds`, or just `all`. Within an entry, case, spacing and punctuation don't matter, so `large dogs` covers a `Dog (large)`. Only one of two pets has to say so |
| `contagious` | Blank or `no` if it's healthy, and otherwise what it has |
| `groomer` | Optional, and only used with `--staff`. The one groomer who may do its table work. Anyone may bathe it. Blank, `no` or `any` means anyone |

The program knows no breeds, so a kind that's just `poodle`, `bulldog` or `puppy` refuses the run. All other words are still taken as written. So `large dogs` covers neither a `big dog` nor a plain `dog`, and a `cat-friendly poodle` passes as a cat.

An entry under `avoids` covers every pet whose name has each of the entry's words, in any order. The words must be whole, and plurals don't count for names. So `Rex` covers `Rex`, `Rex Smith` and `Jones, Rex`, but not `Rexy`. A comma starts a new entry, so `Jones, Rex` under `avoids` covers every Jones and every Rex. Leave out the comma, as in `Rex Jones`, to pick just the one.

The word `all`, anywhere in the cell, means every pet, unless the next word follows it after only spaces or only a hyphen, and isn't `and` or `or`. So a pet that avoids `all and Bo`, `all (reactive)`, `all - bites` or `bites all` has a room to itself, while `all dogs` and `all-black cats` cover just those. **The program knows no exceptions:** `all except Bo` keeps no pet away, and is only pointed out.

An entry under `avoids` that matches no other pet is pointed out above the timetable, in case it's a typo. So is a kind that it nearly matches, as `hounds` does `greyhound; dog`.

## The staff
Without `--staff FILE`, groomers aren't counted, and every station can be worked at once.

    tmp/groom example/salon.json example/day.csv --staff example/staff.csv

The file is a CSV, like [example/staff.csv](example/staff.csv), that's read like the appointments. A row is one shift, so a groomer with a lunch break has two. One groomer's shifts may touch, but not overlap. With no shifts, nobody is working. A shift that starts before 06:00 is taken as written, but is pointed out under `Check the appointments`, in case pm was meant.

| Column | What it holds |
|-|-|
| `groomer` | A name. Case and spacing don't make it different, and it's printed as first written |
| `start`, `end` | Times, written as for `arrival` |
| `does` | `bath`, `table`, or blank for both |

Each bath and each table stage has one groomer from start to finish: the first in the file who may do it and is free. Drying and waiting need nobody. After a contagious pet, a groomer washes up for the sanitation time before any other, even through a break or past the shift.

The pets' rows then end as in `Tub 2 (Wash room) with Bea`, and a last section lists each groomer:

    == By groomer ==

    Bea, 08:30-13:00
      09:05-09:25  Ziggy, Tub 1 (Wash room)
      09:25-09:45  WASH UP after Ziggy
      10:15-10:45  Bruno, Tub 2 (Wash room)
      11:00-11:20  Teddy, Tub 1 (Wash room)

If the groomer goes back to the contagious pet before that time is up, any gap is `KEEP FREE for Ziggy`. The reasons for leaving a pet off, and the suggested pickups, allow for the groomers.

## Cancelling
When an owner cancels, leave the files as they are, and add `--cancel NAME` to the same command.

    tmp/groom example/salon.json example/day.csv --cancel Ziggy --cancel Luna

Those pets' rows go, with any sanitation and washing up after them. Every other pet on the timetable keeps its times, stations and groomers. Cancelled pets aren't counted, and have their own section:

    Scheduled 5 of 6 appointments.

    == Cancelled ==

    Ziggy, 09:00-11:00, CONTAGIOUS (ringworm)

    Luna, 10:00-11:00

NAME is a pet's whole name, in any case or spacing, so `rex` cancels `Rex` and not `Rex Smith`. A name that no pet has refuses the run. A pet that was left off may be cancelled too, and `Check the appointments` still covers the whole file.

**A pet that was left off is booked if it now fits** around the others. It's then also listed under `Booked after a cancellation`, so that you can ring its owner back. That section has every pet on the timetable that would be left off with no `--cancel`. If a pet still doesn't fit, it keeps its reason, unless that no longer holds. Put each new `--cancel` after the earlier ones, so that a pet that they let in keeps its place too.

## The search
Pets are booked in order of arrival. If some don't fit, the program tries up to 50,000 rearrangements to get more in, or as many as `--tries N` says. The same files and options always give the same timetable. An overbooked day of 80 pets takes about 2 seconds, and one of 1,000 about 40. It's slower when pets stay long and there are many kennels: 80 that all stay until closing, with 90 kennels, take about 30 seconds. A staff file adds about half as much again, so that 80 pets and 8 groomers take about 4 seconds.

Getting pets in comes first. Then, around the others' printed stays and groomers, each pet is finished as early as it can be. Of the ways to do that, it gets one with the fewest minutes between bath and dryer, and of those, one whose first stage starts latest, so that it waits before its bath where it can. Within each wait, it changes kennels as few times as the others' stays allow. That's for the sheet with no `--cancel`, since a cancellation moves nobody.

It may miss the best timetable, often by a pet or two on a tight day of 30. A reason tells why a pet doesn't fit around the one that's printed, and not that no other would have had room.

## How sure it is
The proofs hold for every day as it was read, with any `--tries` or cancellations. Reading the files and options, and handing them to the proved code, is only tested. So if a word is lost when an `avoids` cell is cut into entries, no proof keeps those pets apart.

**Proved of the timetable:**
- No station ever holds two pets.
- No pet is ever in a room with one that it avoids, even while waiting. It avoids another if one of its entries is `all`, is the other's species, has only words from the other's name, or has only words from the other's kind. For a kind, plurals in -s, -es and -ies count too, but `mice` doesn't cover a `mouse`.
- No timetable is printed unless every pet was read as one of the five species. Finding the species in a kind is only tested.
- No other pet enters a station in the sanitation time after a contagious pet leaves it.
- Each scheduled pet gets exactly its booked work, in order, and has a place from arrival to pickup.
- With a staff file, each bath and table stage has one groomer who may do it, is on a shift that allows it in every minute, and has no other pet then. No other stay has a groomer. Which names count as the same groomer is only tested.
- No groomer touches another pet in the sanitation time after a contagious one.
- No pet is left off if there's any way to fit it around the others' stays and groomers.
- With no `--cancel`, no pet could be finished earlier without moving another. Nor could it be finished as early with fewer minutes between bath and dryer, or with as few and a later start. That it changes kennels as seldom as it can is only tested.
- The pets that you cancel, and no others, are cancelled, and they hold no station or groomer. Finding the pet that a name means is only tested.
- Every other pet on the original timetable keeps exactly its times, stations and groomers. For a pet that a cancellation let in, that's only tested, and only holds if each new `--cancel` is put last.
- The search always ends, with a timetable that keeps those rules. The rules for stations, rooms, sanitation, work and groomers are still checked on every run, by a check that's proved to refuse just the timetables that break them.

**Proved of the reasons, before they're put into words:**
- A pet that's left off has at least one reason, and each is true of the timetable after any cancellations. Keeping its original reason while that still holds is only tested.
- Each listed place or groomer really is closed to the pet for all of the time given, by the pets that are named. Clearing all the lines would let it in, and clearing all but one wouldn't.
- A suggested pickup would work, and no nearer one would. There's a suggestion whenever some pickup that day would work.

**Proved of the report:**
- No pet's entry is dropped from it, and nor is any reason of a pet that's left off. What an entry says, including its suggested pickup, is only tested.
- Each cancelled pet's heading is in the `Cancelled` section.
- Each pet that's on the timetable, and was left off before the cancellations, has its heading in `Booked after a cancellation`. That no other pet does, and that the report is given the right earlier timetable, are only tested.
- `By station` and `By groomer` are made from the same stays as `By pet`, in order of time. Printing their rows is only tested.
- Unless writing fails, the whole report is printed, and the exit code is 0 just when everyone is scheduled or cancelled.
- The search, cancelling and the making of the report can't crash, unless memory or the stack runs out.

The proofs trust Stet's own libraries. They don't say that the timetable has the most pets possible.

**Only tested:**
- Reading the files: that every row, station and shift is read, which groomer a pet asks for, how an `avoids` cell is cut into entries, when its `all` means every pet, how names and kinds are split into words, which kinds are accepted, and the ways of writing a time. Generated files and spellings are compared with what they should give.
- The wording and layout of the report, including the SANITIZE, KEEP EMPTY, WASH UP and KEEP FREE lines, the counts in the first line, that each pet is listed just once, which section a scheduled or left-off pet is in, which true reason is given to a pet that wouldn't fit even alone, and that a room's line names everyone who closes it. The printed reasons, stations and groomers are read back and compared with a minute-by-minute model. A script checks the rules again on what's printed for days of 80 and 1,000 pets, with and without staff, and after cancellations.
- The slips that are pointed out above the timetable.
- The search's preferences, such as first come, first served, the first free groomer and the fewest changes of kennel, and that it finds room for everyone on 300 small days that are known to have it, and on 300 more with staff.
