# Reviews

## 2027-01-06, of commit 4676d56

### What I tried
- 12,000 small random days, with and without staff, some at either end of the day, each with up to three cancellations in turn. A separate minute-by-minute model checked what was printed: stays, rooms, groomers, sanitation rows, counts, reasons, suggested pickups, exit codes, and that one more `--cancel` moves nobody. It found only bug 2, 19 times.
- About 60 ways to write `avoids`, and odd names for `--cancel`.
- Files that were empty, cut short, doubled, in other encodings, or had ditto marks or repeated keys, and a full disk.
- Overbooked days, three runs at a time. 80 pets and 8 groomers took 10 to 22 seconds, and 1,000 pets and 80 groomers took 100.

The rows below follow the heading `pet,kind,arrival,pickup,bath,dry,table,avoids,contagious`, and the salon is:

    {"sanitation_minutes": 0, "rooms": [{"name": "Main", "tables": ["T1", "T2"], "kennels": ["K"]}]}

### Bug 1: a pet that avoids `all and Bo` shares a room, with no warning

    Milo,cat,9:00,9:30,,,30,all and Bo,
    Rex,dog,9:00,9:30,,,30,,
    Bo,dog,11:00,11:30,,,30,,

**Right:** Milo and Rex don't share Main, so one is left off. `and` separates entries, and NOTES.md says that writing `all` gives a pet a room to itself. `Bo and all`, `all & Bo` and `all; Bo` do keep them apart.

**Seen:** `Scheduled 3 of 3 appointments.`, with Milo on T1 and Rex on T2 from 09:00 to 09:30, and nothing to check. `all or Bo` does the same.

### Bug 2 (minor): a second cancellation replaces a reason that still holds

    Rex,dog,9:20,10:10,,,30,,
    Bo,dog,9:10,9:50,,,30,,
    Pip,dog,9:30,9:50,,,20,,
    Ace,dog,9:30,9:50,,,20,,
    Milo,dog,9:00,9:40,,,40,,

With `--cancel Bo`, Ace is left off because `09:30-09:50  T2 (Main) is taken by Pip`. Now run with `--cancel Bo --cancel Rex`.

**Right:** the same line. Pip hasn't moved, and clearing that line would still let Ace in. The ticket asks for "the rest as it was", and README.md says that a pet "keeps its reason, unless that no longer holds". NOTES.md promises less: only the lines from the sheet with no `--cancel`.

**Seen:** `09:00-09:40  T1 (Main) is taken by Milo`. That's true too, and no pet is moved.

### For the owner to decide
These follow from README.md or NOTES.md, but could hurt. I saw each, and none gives a warning.

1. **A cancellation books a pet that may have been turned away,** and nothing marks it as new. This is the open question in NOTES.md.
2. **A new `--cancel` that isn't put last can take a pet off the sheet.** Take a salon with just one table, and the rows `Rex,dog,9:00,9:30,,,30,,`, `Bo,dog,9:30,10:00,,,30,,`, `Pip,dog,9:00,9:40,,,40,,` and `Milo,cat,9:10,9:30,,,20,,`. `--cancel Rex` lets Milo in, and `--cancel Rex --cancel Bo` keeps him. `--cancel Bo --cancel Rex` books Pip and leaves Milo off.
3. **Some names escape `avoids`.** A pet that avoids `No-No` shares a room with `No-No Smith`. One that avoids `Rex` shares with `Rex2` or `Rex⭐`, which isn't pointed out if there's also a plain `Rex`.
4. **A shift that lacks its pm is taken as written.** `Ann,1:00,5:00 pm,` gets Ann a pet at 09:00. An arrival that early would be pointed out.
5. **A misspelled `groomer` heading drops every request.** Under `groomers`, a pet that asks for Cy gets Ann.
6. **Ditto marks can swallow a row that's short of a cell.** With `B,dog,10:00,10:30,,,30,,"` and then `C,dog,11:00,11:30,,,30,"`, it prints `Scheduled 1 of 1 appointment.`, and C's row becomes B's illness.

The limits that the owner has already accepted are still there: `large dogs` misses a `big dog`, a `cat-friendly poodle` passes as a cat, and an entry that matches nobody, such as `everyone` or `any other pet`, is only pointed out.

## 2027-01-06, a second review, of commit 2aac92e

The code hasn't changed, so all of the above is still open. That review checked that timetables keep the rules. This one mostly asks whether they're good ones.

### What I tried
- 300 random days of 5 to 10 pets in the example salon, with and without its staff. A separate model looked for a better route for each pet that moves nobody else. It found both bugs.
- 4,000 days of 2 to 12 pets, without staff, each built from a timetable that has room for all. The search left a pet off just one, which NOTES.md allows.
- Overbooked days on which every pet stays until late afternoon, four runs at a time. 80 pets, 8 groomers and 90 kennels took 15 to 20 seconds, even with half of them contagious or a room for each kennel. 200 pets took 36.
- Odd minutes, times and sanitation times, a salon with no rooms, control characters in names, and 15 more ways to write `avoids`. Missing, repeated and misspelled options, swapped files, a link, a pipe, and the program's own output as input. Nothing crashed.

The rows have the same heading as above. Unless it says otherwise, the salon is:

    {"sanitation_minutes": 0, "rooms": [{"name": "Main", "tubs": ["Tub"], "dryers": ["Dryer"], "tables": ["Table"], "kennels": ["K1", "K2"]}]}

### Bug 3: a pet waits wet for hours beside a free dryer

The only pet is `Rex,dog,9:00,15:00,20,20,30,,`, and the staff file is:

    groomer,start,end,does
    Bea,9:00,10:00,bath
    Cy,14:00,17:00,table

**Right:** Rex is dried straight after his bath, and then waits for Cy. Drying needs nobody, and he'd be finished just as early. NOTES.md only lets a pet wait wet "on a tight day", and he has the salon to himself.

**Seen:**

    09:40-10:00  bath   Tub (Main) with Bea
    10:00-13:40  wait   K1 (Main)
    13:40-14:00  dry    Dryer (Main)
    14:00-14:30  table  Table (Main) with Cy

README.md's own example with `--staff` does it too. Pip waits wet from 09:20 to 10:45, though both dryers are free at 09:20. Of the 300 random days, 124 had a needless wet wait with staff (up to 160 minutes), and 36 without (up to 70).

### Bug 4 (minor): pets are moved between kennels, and finished late, for no reason

With example/salon.json and no staff:

    Milo,cat,11:15,13:45,20,15,30,dogs,
    Rex,dog,10:30,13:00,20,30,30,,
    Bo,dog,11:00,15:00,30,30,45,,
    Pip,dog,10:30,13:30,25,15,45,,
    Luna,cat,11:15,13:45,20,30,60,dogs,

**Right:** NOTES.md says that where there's a choice, a pet "is finished early" and "keeps its kennel". Around the others' printed stays, Pip can keep Cubby 1 from 13:10 to his pickup, since nobody else is in that room. Bo can be dried at 13:00 and finished at 14:15.

**Seen:** Pip is put in Cubby 1 at 13:10, and moved to Crate 1 five minutes later. Bo waits from 13:00 to 13:15, and is finished at 14:30. Of the 300 days without staff, 31 had such a move, and 23 such a delay.

### For the owner to decide
I saw each of these, and none gives a warning.

7. **A remark after `all` undoes it.** A pet that avoids `all (reactive)` shares a room with a plain `dog`. That isn't pointed out if another pet that day is a `reactive dog`. It follows from how NOTES.md cuts a cell, so a cure for bug 1 may leave it.
8. **Spacing and punctuation inside a word do matter under `avoids`,** though README.md says that within an entry they don't. So do accents. `pit bulls` misses a `pitbull; dog`, `JJ` misses `J.J.`, and `Zoe` misses `Zoë Smith`. It isn't pointed out if the day also has a `pit bull; dog`, a `JJ Smith` or a `Zoe Jones`.
9. **The first arrival can lose its place when nobody gains by it.** Of `Rex,dog,9:00,9:30,,,30,,`, `Bo,dog,9:10,9:40,,,30,,` and `Mo,dog,9:20,9:50,,,30,,`, only one fits, and Rex is booked. Add `Pip,dog,15:00,16:00,,,30,,` and `Ace,dog,15:05,15:25,,,20,,`, five hours later, and Rex is left off for Bo.
10. **A second `--staff` replaces the first,** whereas a second `--cancel` adds to it. Pets are then left off for want of the first file's groomers.
11. **A ditto mark in the staff file is another groomer.** A spreadsheet saves one as in `"""",12:00,17:00,`. Under `Ann,9:00,12:00,`, that's a groomer named `"`, whose shift isn't counted as Ann's.
