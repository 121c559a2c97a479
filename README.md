# Grooming Day Sequencer

`groom` plans a pet salon's day. It prints a timetable for each pet and each station, keeps incompatible pets in different rooms, and allows for sanitation after contagious ones. If an appointment can't be fitted in, it says what got in the way.

    stet build -o tmp/groom
    tmp/groom example/salon.json example/day.csv

Part of what that prints:

    Scheduled 7 of 8 appointments.

    == Left off ==

    Milo, 08:30-10:00
      It would fit, except that:
      09:00-10:00  Milo can't share Wash room with Pip, Ziggy, Rex
      09:30-10:00  Milo can't share Styling room with Bruno, Ziggy

    == By pet ==

    Ziggy, 09:00-11:00, CONTAGIOUS (ringworm)
      09:00-09:20  bath   Tub 2 (Wash room)
      09:20-09:40  dry    Dryer 2 (Wash room)
      09:40-10:00  table  Table 2 (Styling room)
      10:00-11:00  wait   Kennel 3 (Back room)

    == By station ==

    Tub 2 (Wash room)
      09:00-09:20  Ziggy
      09:20-09:40  SANITIZE after Ziggy
      10:00-10:20  Daisy

It exits with 0 if everyone is scheduled, 1 if someone is left off, 2 for a mistake in a file or an option, and 3 if the output couldn't be written.

## The salon
A JSON file, like [example/salon.json](example/salon.json), gives `sanitation_minutes` and the `rooms`. A room has a `name`, and any of `tubs`, `dryers`, `tables` and `kennels`, each a list of names.

A kennel is anywhere that one pet can wait. From its arrival to its pickup, a pet that isn't being worked on is in a kennel. Kennels are sanitized like any other station.

## The appointments
A CSV file, like [example/day.csv](example/day.csv), has these columns in any order. Others are ignored.

| Column | What it holds |
|-|-|
| `pet` | A name that no other pet has that day |
| `kind` | Such as `cat` or `large dog`. Give several as in `poodle; dog`, since the program knows no breeds |
| `arrival`, `pickup` | Such as `9:30`, `14:00` or `2:00 pm` |
| `bath`, `dry`, `table` | Minutes. Blank or 0 skips the stage |
| `avoids` | The names or kinds that it can't be near, as in `Rex; cats`, or `all`. Only one of two pets has to say so |
| `contagious` | Blank or `no` if it's healthy, and otherwise what it has |

An entry under `avoids` that matches no other pet is pointed out above the timetable, in case it's a typo. So is a kind that it nearly matches, as `dogs` does `bulldog`.

## The search
Pets are booked in order of arrival. If some don't fit, the program tries up to 50,000 rearrangements to get more in, or as many as `--tries N` says. The same files and options always give the same timetable. An overbooked day of 80 pets takes about 2 seconds, and one of 1,000 about 40.

It may miss the best timetable. A reason tells why a pet doesn't fit around the one that's printed, and not that no other would have had room.

## How sure it is
**Checked on every run, by a check that's proved.** The program stops without printing a timetable unless:
- No station ever holds two pets.
- No pet is ever in a room with one that it avoids, even while waiting.
- No other pet enters a station in the sanitation time after a contagious pet leaves it.
- Each scheduled pet gets exactly its booked work, in order, and has a place from arrival to pickup.

The proof is that whatever passes the check keeps those rules, for the day as it was read.

**Only tested:**
- Reading the files, including which names and kinds a pet answers to.
- That the search passes the check, and leaves off no pet that would fit around the timetable. Generated days are compared with a slow, minute-by-minute model.
- That the reasons and the suggested pickups are true, by the same model.
- That the search finds room for everyone on 300 small days that are known to have it.
- The printed text. A script checks the rules again on what's printed for days of 80 and 1,000 pets.
