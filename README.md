# Grooming Day Sequencer

`groom` is a terminal command that plans a pet salon's day. The manager gives it the salon's rooms and the day's appointments, and it prints a timetable for each pet and each station. It keeps incompatible pets in different rooms, and allows for sanitation after contagious ones. If an appointment can't be fitted in, it says what got in the way. It can also give every bath and table a groomer, and take a cancelled pet off without moving the others.

## A first day
Build the program from this folder:

    stet build -o tmp/groom

Then describe a salon and three appointments, and plan them:

```sh
cat > tmp/salon.json <<'END'
{
  "sanitation_minutes": 15,
  "rooms": [
    { "name": "Wash room", "tubs": ["Tub"], "dryers": ["Dryer"] },
    { "name": "Front room", "tables": ["Table"], "kennels": ["Kennel"] }
  ]
}
END

cat > tmp/day.csv <<'END'
pet,kind,arrival,pickup,bath,dry,table,avoids,contagious
Ziggy,dog,9:00,9:50,15,15,20,,ringworm
Bo,dog,9:20,10:00,20,10,,,
Milo,cat,9:30,9:50,,,20,dogs,
END

tmp/groom tmp/salon.json tmp/day.csv
```

Ziggy has ringworm, so Bo waits until the tub has been sanitized. Milo can't be near dogs, and is left off. This is all that it prints:

```text
Scheduled 2 of 3 appointments.

== Left off ==

Milo, 09:30-09:50
  It would fit, except that:
  09:30-09:50  Milo can't share Front room with Ziggy

== By pet ==

Ziggy, 09:00-09:50, CONTAGIOUS (ringworm)
  09:00-09:15  bath   Tub (Wash room)
  09:15-09:30  dry    Dryer (Wash room)
  09:30-09:50  table  Table (Front room)

Bo, 09:20-10:00
  09:20-09:30  wait  Kennel (Front room)
  09:30-09:50  bath  Tub (Wash room)
  09:50-10:00  dry   Dryer (Wash room)

== By station ==

Tub (Wash room)
  09:00-09:15  Ziggy
  09:15-09:30  SANITIZE after Ziggy
  09:30-09:50  Bo

Dryer (Wash room)
  09:15-09:30  Ziggy
  09:30-09:45  SANITIZE after Ziggy
  09:50-10:00  Bo

Table (Front room)
  09:30-09:50  Ziggy
  09:50-10:05  SANITIZE after Ziggy

Kennel (Front room)
  09:20-09:30  Bo
```

The folder [example](example) has a larger day, which the sections below use.

The program exits with 0 if everyone is scheduled or cancelled, 1 if someone is left off, 2 for a mistake in a file or an option, and 3 if the output couldn't be written.

## The salon
A JSON file, like [example/salon.json](example/salon.json), gives `sanitation_minutes` and the `rooms`. A room has a `name`, and any of `tubs`, `dryers`, `tables` and `kennels`, each a list of names.

A kennel is anywhere that one pet can wait. From its arrival to its pickup, a pet that isn't being worked on is in a kennel. Kennels are sanitized like any other station.

## The appointments
A CSV file, like [example/day.csv](example/day.csv), has these columns in any order. Others are ignored.

| Column | What it holds |
|-|-|
| `pet` | A name that no other pet has that day |
| `kind` | Such as `cat`, `large dog` or `poodle; dog`. One of its words must be the species: `dog`, `cat`, `rabbit`, `bird` or `exotic`, singular or plural. The last stands for any other animal, as in `guinea pig; exotic` |
| `arrival`, `pickup` | Such as `9:30`, `14:00`, `2:00 pm` or `9am`. Seconds of `:00` may follow the minutes, as in `9:30:00 AM`. Other seconds, a bare `9` and `9.30` are refused |
| `bath`, `dry`, `table` | Minutes. Blank or 0 skips the stage |
| `avoids` | The names or kinds that it can't be near, as in `Rex; large dogs` or `all cats and birds`, or just `all`. Case doesn't matter, and nor do the spacing and punctuation between an entry's words, so `large dogs` covers a `Dog (large)`. Only one of two pets has to say so |
| `contagious` | Blank or `no` if it's healthy, and otherwise what it has |
| `groomer` | Optional, and only used with `--staff`. The one groomer who may do its table work. Anyone may bathe it. Blank, `no` or `any` means anyone. If this heading is misspelled, every request is ignored, with no warning |

The program knows no breeds, so a kind that's just `poodle`, `bulldog` or `puppy` refuses the run. All other words are still taken as written. So `large dogs` covers neither a `big dog` nor a plain `dog`, and a `cat-friendly poodle` passes as a cat.

An entry under `avoids` covers every pet whose name has each of the entry's words, in any order. So `Rex` covers `Rex`, `Rex Smith` and `Jones, Rex`. The words must be whole, so it doesn't cover `Rexy`, `Rex2` or `Rex⭐`. A comma starts a new entry, so `Jones, Rex` under `avoids` covers every Jones and every Rex. Leave out the comma, as in `Rex Jones`, to pick just the one.

An entry also covers every pet whose kind has each of its words, in any order. Plurals in -s, -es and -ies count for kinds, though not for names, and `mice` doesn't cover a `mouse`.

**Accents matter, and so do spacing and punctuation inside a word.** `Zoe` doesn't cover `Zoë`, `pit bulls` doesn't cover a `pitbull`, and `JJ` doesn't cover `J.J.`. A name that's made only of words such as `no` has to be given in full, so `No-No` doesn't cover `No-No Smith`, and that isn't pointed out.

The word `all`, anywhere in the cell, means every pet, unless the next word follows it after only spaces or only a hyphen, and isn't `and` or `or`. So a pet that avoids `all and Bo`, `all (reactive)`, `all - bites` or `bites all` has a room to itself, while `all dogs` and `all-black cats` cover just those. **The program knows no exceptions:** `all except Bo` keeps no pet away, and is only pointed out.

An entry under `avoids` that matches no other pet is pointed out above the timetable, in case it's a typo. So is a kind that it nearly matches, as `hounds` does `greyhound; dog`. But if an entry matches one pet, nothing says that it has missed another's name.

## The staff
Without `--staff FILE`, groomers aren't counted, and every station can be worked at once.

    tmp/groom example/salon.json example/day.csv --staff example/staff.csv

The file is a CSV, like [example/staff.csv](example/staff.csv), that's read like the appointments. A row is one shift, so a groomer with a lunch break has two. One groomer's shifts may touch, but not overlap. With no shifts, nobody is working. A shift that starts before 06:00 is taken as written, but is pointed out under `Check the appointments`, in case pm was meant.

Write the groomer's name on every row, since a ditto mark is taken for another groomer. Give just one staff file, since a second `--staff` replaces the first.

| Column | What it holds |
|-|-|
| `groomer` | A name. Case and spacing don't make it different, and it's printed as first written |
| `start`, `end` | Times, written as for `arrival` |
| `does` | `bath`, `table`, or blank for both |

Each bath and each table stage has one groomer from start to finish: the first in the file who may do it and is free. Drying and waiting need nobody. After a contagious pet, a groomer washes up for the sanitation time before any other, even through a break or past the shift.

The pets' rows then end as in `Tub 2 (Wash room) with Bea`, and a last section, `By groomer`, has an entry like this for each:

    Bea, 08:30-13:00
      09:05-09:25  Ziggy, Tub 1 (Wash room)
      09:25-09:45  WASH UP after Ziggy
      10:15-10:45  Bruno, Tub 2 (Wash room)
      11:00-11:20  Teddy, Tub 1 (Wash room)

If the groomer goes back to the contagious pet before that time is up, any gap is `KEEP FREE for Ziggy`. The reasons for leaving a pet off, and the suggested pickups, allow for the groomers.

## Cancelling
When an owner cancels, leave the files as they are, and add `--cancel NAME` to the same command.

    tmp/groom example/salon.json example/day.csv --cancel Ziggy --cancel Luna

Those pets' rows go, with any sanitation and washing up after them. Every other pet on the timetable keeps its times, stations and groomers. Cancelled pets aren't counted, and have their own section, so the output begins:

    Scheduled 5 of 6 appointments.

    == Cancelled ==

    Ziggy, 09:00-11:00, CONTAGIOUS (ringworm)

    Luna, 10:00-11:00

NAME is a pet's whole name, in any case or spacing, so `rex` cancels `Rex` and not `Rex Smith`. A name that no pet has refuses the run. A pet that was left off may be cancelled too, and `Check the appointments` still covers the whole file.

**A pet that was left off is booked if it now fits** around the others. It's then also listed under `Booked after a cancellation`, so that you can ring its owner back. That section has every pet on the timetable that would be left off with no `--cancel`. Put each new `--cancel` after the earlier ones, so that a pet that they let in keeps its place too.

If a pet still doesn't fit, it keeps the reason that it had with no `--cancel`, if that still holds. Otherwise its reason is worked out afresh on each run. That never names a cancelled pet, but a further `--cancel` may replace it with another that's also true.

## The search
Pets are booked in order of arrival. If some don't fit, the program tries up to 50,000 rearrangements to get more in, or as many as `--tries N` says. The same files and options always give the same timetable. An overbooked day of 80 pets takes about 2 seconds, and one of 1,000 about 40. It's slower when pets stay long and there are many kennels: 80 that all stay until closing, with 90 kennels, take about 30 seconds. A staff file adds about half as much again, so that 80 pets and 8 groomers take about 4 seconds.

Getting pets in comes first. Then, around the others' printed stays and groomers, each pet is finished as early as it can be. Of the ways to do that, it gets one with the fewest minutes between bath and dryer, and of those, one whose first stage starts latest, so that it waits before its bath where it can. Within each wait, it changes kennels as few times as the others' stays allow. That's for the sheet with no `--cancel`, since a cancellation moves nobody.

It may miss the best timetable, often by a pet or two on a tight day of 30. If rearranging gets more pets in at any time of day, the whole rearranged day is used, so an earlier arrival can lose its place to a later one even where nobody gains by that. A reason tells why a pet doesn't fit around the one that's printed, and not that no other would have had room.

## What is proved
The proofs hold for every day as it was read, with any `--tries` or cancellations. They trust Stet's own libraries, and they don't say that the timetable has the most pets possible.

**The timetable**
- No station ever holds two pets.
- No pet is ever in a room with one that it avoids, even while waiting. It avoids another if one of its entries is `all`, is the other's species, has only words from the other's name, or has only words from the other's kind.
- No timetable is printed unless every pet was read as one of the five species.
- No other pet enters a station in the sanitation time after a contagious pet leaves it.
- Each scheduled pet gets exactly its booked work, in order, and has a place from arrival to pickup.
- With a staff file, each bath and table stage has one groomer who may do it, is on a shift that allows it in every minute, and has no other pet then. No other stay has a groomer.
- No groomer touches another pet in the sanitation time after a contagious one.
- No pet is left off if there's any way to fit it around the others' stays and groomers.
- With no `--cancel`, no pet could be finished earlier without moving another. Nor could it be finished as early with fewer minutes between bath and dryer, or with as few and a later start.
- The pets that you cancel, and no others, are cancelled, and they hold no station or groomer. Every other pet that would be on the timetable with no `--cancel` keeps exactly its times, stations and groomers.
- The search always ends, with a timetable that keeps those rules. The rules for stations, rooms, sanitation, work and groomers are still checked on every run, by a check that's proved to refuse just the timetables that break them.

**The reasons, before they're put into words**
- A pet that's left off has at least one reason, and each is true of the timetable after any cancellations.
- Each listed place or groomer really is closed to the pet for all of the time given, by the pets that are named. Clearing all the lines would let it in, and clearing all but one wouldn't.
- A suggested pickup would work, and no nearer one would. There's a suggestion whenever some pickup that day would work.

**The report**
- No pet's entry is dropped from it, and nor is any reason of a pet that's left off.
- Each cancelled pet's heading is in the `Cancelled` section.
- Each pet that's on the timetable, and would be left off with no `--cancel`, has its heading in `Booked after a cancellation`.
- The lists behind `By station` and `By groomer` have the same stays as `By pet`, in order of time.
- Unless writing fails, the whole report is printed, and the exit code is 0 just when everyone is scheduled or cancelled.
- The search, cancelling and the making of the report can't crash, unless memory or the stack runs out.

## What is only tested
**Reading the files and options, and handing them to the proved code.** So if a word is lost when an `avoids` cell is cut into entries, no proof keeps those pets apart. Generated files and spellings are compared with what they should give. The tests check:
- that every row, station and shift is read, in each way of writing a time;
- how an `avoids` cell is cut into entries, when its `all` means every pet, and how names and kinds are split into words;
- which kinds are accepted, and which species a kind gives;
- which groomer a pet asks for, and which names count as the same groomer;
- which pet a `--cancel` names.

**The search's choices.** The tests check:
- its preferences, such as first come, first served, the first free groomer and the fewest changes of kennel;
- that it finds room for everyone on 300 small days that are known to have it, and on 300 more with staff;
- that a pet that a cancellation let in keeps its place, if each new `--cancel` is put last.

**The wording and layout of the report.** The printed reasons, stations and groomers are read back and compared with a minute-by-minute model. The tests check:
- what each entry and row says, including a suggested pickup and the SANITIZE, KEEP EMPTY, WASH UP and KEEP FREE lines;
- the counts in the first line, that each pet is listed just once, and which section a scheduled or left-off pet is in;
- that `Booked after a cancellation` has no other pets than it should;
- which true reason is given, both to a pet that wouldn't fit even alone and after a cancellation, and that a room's line names everyone who closes it;
- the slips that are pointed out above the timetable.

A script also checks the rules again on what's printed for days of 80 and 1,000 pets, with and without staff, and after cancellations. To run all the proofs and tests, use `stet prove --thorough`, and then `stet test --thorough --scripts`.
