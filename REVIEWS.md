# Reviews

## 2027-01-06, of commit 4676d56

### What I tried
- 12,000 small random days, with and without staff, some at either end of the day, each with up to three cancellations in turn. A separate minute-by-minute model checked what was printed: stays, rooms, groomers, sanitation rows, counts, reasons, suggested pickups, exit codes, and that one more `--cancel` moves nobody. It found only bug 2, 19 times.
- About 60 ways to write `avoids`, and odd names for `--cancel`.
- Files that were empty, cut short, doubled, in other encodings, or had ditto marks or repeated keys, and a full disk.
- Overbooked days, three runs at a time. 80 pets and 8 groomers took 10 to 22 seconds, and 1,000 pets and 80 groomers took 100.

The rows below follow the heading `pet,kind,arrival,pickup,bath,dry,table,avoids,contagious`, and the salon is:

    {"sanitation_minutes": 0, "rooms": [{"name": "Main", "tables": ["T1", "T2"], "kennels": ["K"]}]}

### Bug 1: a pet that avoids `all and Bo` shares a room, with no warning

    Milo,cat,9:00,9:30,,,30,all and Bo,
    Rex,dog,9:00,9:30,,,30,,
    Bo,dog,11:00,11:30,,,30,,

**Right:** Milo and Rex don't share Main, so one is left off. `and` separates entries, and NOTES.md says that writing `all` gives a pet a room to itself. `Bo and all`, `all & Bo` and `all; Bo` do keep them apart.

**Seen:** `Scheduled 3 of 3 appointments.`, with Milo on T1 and Rex on T2 from 09:00 to 09:30, and nothing to check. `all or Bo` does the same.

### Bug 2 (minor): a second cancellation replaces a reason that still holds

    Rex,dog,9:20,10:10,,,30,,
    Bo,dog,9:10,9:50,,,30,,
    Pip,dog,9:30,9:50,,,20,,
    Ace,dog,9:30,9:50,,,20,,
    Milo,dog,9:00,9:40,,,40,,

With `--cancel Bo`, Ace is left off because `09:30-09:50  T2 (Main) is taken by Pip`. Now run with `--cancel Bo --cancel Rex`.

**Right:** the same line. Pip hasn't moved, and clearing that line would still let Ace in. The ticket asks for "the rest as it was", and README.md says that a pet "keeps its reason, unless that no longer holds". NOTES.md promises less: only the lines from the sheet with no `--cancel`.

**Seen:** `09:00-09:40  T1 (Main) is taken by Milo`. That's true too, and no pet is moved.

### For the owner to decide
These follow from README.md or NOTES.md, but could hurt. I saw each, and none gives a warning.

1. **A cancellation books a pet that may have been turned away,** and nothing marks it as new. This is the open question in NOTES.md.
2. **A new `--cancel` that isn't put last can take a pet off the sheet.** Take a salon with just one table, and the rows `Rex,dog,9:00,9:30,,,30,,`, `Bo,dog,9:30,10:00,,,30,,`, `Pip,dog,9:00,9:40,,,40,,` and `Milo,cat,9:10,9:30,,,20,,`. `--cancel Rex` lets Milo in, and `--cancel Rex --cancel Bo` keeps him. `--cancel Bo --cancel Rex` books Pip and leaves Milo off.
3. **Some names escape `avoids`.** A pet that avoids `No-No` shares a room with `No-No Smith`. One that avoids `Rex` shares with `Rex2` or `Rex⭐`, which isn't pointed out if there's also a plain `Rex`.
4. **A shift that lacks its pm is taken as written.** `Ann,1:00,5:00 pm,` gets Ann a pet at 09:00. An arrival that early would be pointed out.
5. **A misspelled `groomer` heading drops every request.** Under `groomers`, a pet that asks for Cy gets Ann.
6. **Ditto marks can swallow a row that's short of a cell.** With `B,dog,10:00,10:30,,,30,,"` and then `C,dog,11:00,11:30,,,30,"`, it prints `Scheduled 1 of 1 appointment.`, and C's row becomes B's illness.

The limits that the owner has already accepted are still there: `large dogs` misses a `big dog`, a `cat-friendly poodle` passes as a cat, and an entry that matches nobody, such as `everyone` or `any other pet`, is only pointed out.
