// These tests run the real main on a simulated machine.
import tasks
import server/scenarios { CommandResult, run_command, start_command }
import ./samples { heading, two_rooms }

// Runs a test's commands on a machine that has salon.json, and day.csv with these rows.
fn with_day(rows: [Str], scene: fn()) { with_salon(two_rooms, rows, scene) }

fn with_salon(rooms: Str, rows: [Str], scene: fn()) {
  day = heading + rows.join("\n")
  scenarios.run(main, autostart: false, files: [("salon.json", rooms), ("day.csv", day)], scene)
}

const front_only = """
  \{"sanitation_minutes": 20, "rooms": [\{"name": "Front", "tables": ["Table 1", "Table 2"]}]}
  """

const front_and_quiet = """
  \{"sanitation_minutes": 20, "rooms": [
    \{"name": "Front", "tables": ["Table 1", "Table 2"]},
    \{"name": "Quiet", "tables": ["Table 3"]}
  ]}
  """

test "prints a timetable for each pet and each station" with scenarios {
  expected = """
    Scheduled 2 of 2 appointments.

    == By pet ==

    Rex, 09:00-09:40, CONTAGIOUS (ringworm)
      09:00-09:10  bath   Tub (Wash)
      09:10-09:30  dry    Dryer (Wash)
      09:30-09:40  table  Table (Front)

    Milo, 09:05-10:00
      09:05-09:30  wait  F1 (Front)
      09:30-09:45  bath  Tub (Wash)
      09:45-10:00  wait  F1 (Front)

    == By station ==

    Tub (Wash)
      09:00-09:10  Rex
      09:10-09:25  SANITIZE after Rex
      09:30-09:45  Milo

    Dryer (Wash)
      09:10-09:30  Rex
      09:30-09:45  SANITIZE after Rex

    W1 (Wash)
      free all day

    W2 (Wash)
      free all day

    Table (Front)
      09:30-09:40  Rex
      09:40-09:55  SANITIZE after Rex

    F1 (Front)
      09:05-09:30  Milo
      09:45-10:00  Milo

    """
  with_day(["Milo,cat,9:05,10:00,15,,,dogs,", "Rex,dog,9:00,9:40,10,20,10,,ringworm"], () => {
    expect run_command("salon.json day.csv") == CommandResult { stdout: expected }
  })
}

test "a contagious pet's kennel is kept for it, and sanitized when it has gone" with scenarios {
  with_day(["Bo,dog,23:00,23:20,20,,,,", "Rex,dog,23:10,23:59,10,,,,fleas"], () => {
    expect run_command("salon.json day.csv").stdout.contains("""
      W1 (Wash)
        23:10-23:20    Rex
        23:20-23:30    KEEP EMPTY for Rex
        23:30-23:59    Rex
        23:59-00:14+1  SANITIZE after Rex
      """)
  })
}

test "exits with 1 if an appointment is left off" with scenarios {
  with_day(["Rex,dog,9:00,9:10,20,,,,"], () => {
    outcome = run_command("salon.json day.csv")
    expect outcome.exit_code == 1
    expect outcome.stdout.starts_with("Scheduled 0 of 1 appointment.\n\n== Left off ==\n\nRex, ")
  })
}

test "says what got in the way" with scenarios {
  (first, second, reason) = each(
    (
      "Rex,dog,9:00,9:20,20,,,,",
      "Bo,dog,9:10,9:25,10,,,,",
      "It would fit, except that:\n  09:00-09:20  Tub (Wash) is taken by Rex\n"
        + "  This timetable has room for it if pickup is at 09:30.",
    ),
    (
      "Rex,dog,9:00,9:20,20,,,,ringworm",
      "Bo,dog,9:30,9:40,10,,,,",
      "09:20-09:35  Tub (Wash) is blocked for sanitation after Rex",
    ),
    (
      "Rex,dog,9:00,9:40,10,20,10,,",
      "Bo,dog,9:10,9:20,,,10,,ringworm",
      "09:15-09:30  Table (Front) would have to be sanitized after Bo, in time for Rex",
    ),
    (
      "Rex,dog,9:00,9:20,20,,,,",
      "Milo,cat,9:10,9:20,,10,,dogs,",
      "09:00-09:20  Milo can't share Wash with Rex",
    ),
    (
      "Rex,dog,9:00,9:20,20,,,,",
      "Bo,dog,10:00,10:30,20,20,,,",
      "The work takes 40 minutes, but pickup is only 30 after arrival.",
    ),
  )
  with_day([first, second], () => {
    expect run_command("salon.json day.csv --tries 50").stdout.contains("  {reason}\n")
  })
}

test "pets that keep a room closed between them are given on one line" with scenarios {
  rows = ["Rex,dog,9:00,9:10,10,,,,", "Bo,dog,9:10,9:20,10,,,,", "Milo,cat,9:05,9:20,,15,,all,"]
  with_day(rows, () => {
    expect run_command("salon.json day.csv --tries 0").stdout.contains("""
      Milo, 09:05-09:20
        It would fit, except that:
        09:00-09:20  Milo can't share Wash with Rex, Bo
      """)
  })
}

test "a pet is kept from a kind that's worded differently, beside one that isn't" with scenarios {
  (kind, avoids) = each(("dog (large)", "dogs"), ("large  dog", "large dogs"))
  rows = [
    "Rex,{kind},9:00,9:20,20,,,,",
    "Milo,cat,9:10,9:20,,10,,{avoids},",
    "Bo,large dog,12:00,12:20,20,,,,",
  ]
  with_day(rows.map(row => row[..]), () => {
    expect run_command("salon.json day.csv --tries 0").stdout
      .contains("09:00-09:20  Milo can't share Wash with Rex\n")
  })
}

test "a pet is kept from those it avoids, when they're listed in plain words" with scenarios {
  avoids = each("all dogs", "other dogs", "no dogs", "dogs and birds", "birds/dogs", "Bo & Rex")
  with_day(["Rex,dog,9:00,9:20,20,,,,", "Milo,cat,9:10,9:20,,10,,{avoids},"], () => {
    expect run_command("salon.json day.csv --tries 0").stdout
      .contains("09:00-09:20  Milo can't share Wash with Rex\n")
  })
}

test "a pet is kept from one whose name has a comma in it" with scenarios {
  rows = [`"Smith, Rex",dog,9:00,9:20,20,,,,`, `Milo,cat,9:10,9:20,,10,,"Smith, Rex",`]
  with_day(rows.map(row => row[..]), () => {
    output = run_command("salon.json day.csv --tries 0").stdout
    expect output.contains("09:00-09:20  Milo can't share Wash with Smith, Rex\n")
    expect not output.contains("Check the appointments")
  })
}

test "a kind that doesn't give the species refuses the day" with scenarios {
  (rows, mistake) = each(
    (
      "Milo,cat,9:00,9:30,,,30,dogs,\nFifi,poodle,9:00,9:30,,,30,,\nRex,dog,10:00,10:30,,,30,,",
      "line 3: Fifi",
    ),
    ("Pip,dog,9:00,9:30,,,30,,\nBruno,bulldog,10:00,10:30,,,30,,", "line 3: Bruno"),
    ("Bo,{each("puppy", "kitten", "?")},9:00,9:30,,,30,,", "line 2: Bo"),
  )
  with_day([rows], () => {
    expect run_command("salon.json day.csv") == CommandResult {
      exit_code: 2,
      stderr: "groom: day.csv: {mistake} needs a kind that has one of these words: "
        + "dog, cat, rabbit, bird, exotic\n",
    }
  })
}

test "a poodle that's given as a dog is kept from a cat" with scenarios {
  rows: List<Str> = [
    "Milo,cat,9:00,9:30,,,30,dogs,",
    "Fifi,poodle; dog,9:00,9:30,,,30,,",
    "Rex,dog,10:00,10:30,,,30,,",
  ]
  expected = """
    Scheduled 3 of 3 appointments.

    == By pet ==

    Milo, 09:00-09:30
      09:00-09:30  table  Table 1 (Front)

    Fifi, 09:00-09:30
      09:00-09:30  table  Table 3 (Quiet)

    Rex, 10:00-10:30
      10:00-10:30  table  Table 1 (Front)

    == By station ==

    Table 1 (Front)
      09:00-09:30  Milo
      10:00-10:30  Rex

    Table 2 (Front)
      free all day

    Table 3 (Quiet)
      09:00-09:30  Fifi

    """
  with_salon(front_and_quiet, rows, () => {
    expect run_command("salon.json day.csv") == CommandResult { stdout: expected }
  })
}

test "a species may be plural, in capitals or among other words" with scenarios {
  rows: List<Str> = [
    "Pip,Dogs (toy),9:00,9:30,,,30,,",
    "Hazel,RABBIT,9:30,10:00,,,30,exotics,",
    "Nib,guinea pig; exotic,9:30,10:00,,,30,,",
    "Kiwi,bird,10:00,10:30,,,30,,",
  ]
  expected = """
    Scheduled 3 of 4 appointments.

    == Left off ==

    Nib, 09:30-10:00
      It would fit, except that:
      09:30-10:00  Nib can't share Front with Hazel

    == By pet ==

    Pip, 09:00-09:30
      09:00-09:30  table  Table 1 (Front)

    Hazel, 09:30-10:00
      09:30-10:00  table  Table 1 (Front)

    Kiwi, 10:00-10:30
      10:00-10:30  table  Table 1 (Front)

    == By station ==

    Table 1 (Front)
      09:00-09:30  Pip
      09:30-10:00  Hazel
      10:00-10:30  Kiwi

    Table 2 (Front)
      free all day

    """
  with_salon(front_only, rows, () => {
    expect run_command("salon.json day.csv") == CommandResult { exit_code: 1, stdout: expected }
  })
}

test "a pet that avoids Rex is kept from every Rex, but not from Rexy" with scenarios {
  rows: List<Str> = [
    "Milo,cat,9:00,11:00,,,120,Rex,",
    "Rex Smith,dog,9:00,9:30,,,30,,",
    `"Jones, Rex",dog,9:30,10:00,,,30,,`,
    "Rexy,dog,10:00,10:30,,,30,,",
    "Rex,dog,10:30,11:00,,,30,,",
  ]
  expected = """
    Scheduled 5 of 5 appointments.

    == By pet ==

    Milo, 09:00-11:00
      09:00-11:00  table  Table 1 (Front)

    Rex Smith, 09:00-09:30
      09:00-09:30  table  Table 3 (Quiet)

    Jones, Rex, 09:30-10:00
      09:30-10:00  table  Table 3 (Quiet)

    Rexy, 10:00-10:30
      10:00-10:30  table  Table 2 (Front)

    Rex, 10:30-11:00
      10:30-11:00  table  Table 3 (Quiet)

    == By station ==

    Table 1 (Front)
      09:00-11:00  Milo

    Table 2 (Front)
      10:00-10:30  Rexy

    Table 3 (Quiet)
      09:00-09:30  Rex Smith
      09:30-10:00  Jones, Rex
      10:30-11:00  Rex

    """
  with_salon(front_and_quiet, rows, () => {
    expect run_command("salon.json day.csv") == CommandResult { stdout: expected }
  })
}

test "a name's words pick it out in any order" with scenarios {
  rows: List<Str> = [
    "Milo,cat,9:00,10:30,,,90,Rex Jones,",
    `"Jones, Rex",dog,9:00,9:30,,,30,,`,
    `"Jones, Bo",dog,9:30,10:00,,,30,,`,
    "Rex,dog,10:00,10:30,,,30,,",
  ]
  expected = """
    Scheduled 4 of 4 appointments.

    == By pet ==

    Milo, 09:00-10:30
      09:00-10:30  table  Table 1 (Front)

    Jones, Rex, 09:00-09:30
      09:00-09:30  table  Table 3 (Quiet)

    Jones, Bo, 09:30-10:00
      09:30-10:00  table  Table 2 (Front)

    Rex, 10:00-10:30
      10:00-10:30  table  Table 2 (Front)

    == By station ==

    Table 1 (Front)
      09:00-10:30  Milo

    Table 2 (Front)
      09:30-10:00  Jones, Bo
      10:00-10:30  Rex

    Table 3 (Quiet)
      09:00-09:30  Jones, Rex

    """
  with_salon(front_and_quiet, rows, () => {
    expect run_command("salon.json day.csv") == CommandResult { stdout: expected }
  })
}

test "times may have seconds of :00, or be an hour with am or pm" with scenarios {
  rows: List<Str> = [
    "Pip,dog,9am,9:30:00 AM,,,30,,",
    "Rex,dog,11:30:00,12 PM,,,30,,",
    "Bo,dog,1:30:00 PM,14:00:00,,,30,,",
  ]
  expected = """
    Scheduled 3 of 3 appointments.

    == By pet ==

    Pip, 09:00-09:30
      09:00-09:30  table  Table 1 (Front)

    Rex, 11:30-12:00
      11:30-12:00  table  Table 1 (Front)

    Bo, 13:30-14:00
      13:30-14:00  table  Table 1 (Front)

    == By station ==

    Table 1 (Front)
      09:00-09:30  Pip
      11:30-12:00  Rex
      13:30-14:00  Bo

    Table 2 (Front)
      free all day

    """
  with_salon(front_only, rows, () => {
    expect run_command("salon.json day.csv") == CommandResult { stdout: expected }
  })
}

test "a time with other seconds refuses the day" with scenarios {
  with_salon(front_only, ["Pip,dog,9:00:00,9:30:30,,,30,,"], () => {
    expect run_command("salon.json day.csv") == CommandResult {
      exit_code: 2,
      stderr: "groom: day.csv: line 2: pickup must be a time, such as 9:30, 14:00 or 2:00 pm\n",
    }
  })
}

test "likely slips are pointed out above the timetable" with scenarios {
  with_day(["Rex,dog,1:00,2:00,20,,,cats,", "Milo,cat,6:00,7:00,20,,,Rexx; rex,"], () => {
    outcome = run_command("salon.json day.csv")
    expect outcome.exit_code == 0
    expect outcome.stdout.starts_with("""
      Scheduled 2 of 2 appointments.

      == Check the appointments ==

      Rex arrives at 01:00. If that's pm, say so.

      Milo avoids "rexx", which is no pet's name or kind today.

      == By pet ==
      """)
  })
}

test "a day with no appointments" with scenarios {
  with_day([], () => {
    outcome = run_command("salon.json day.csv")
    expect outcome.exit_code == 0 and outcome.stdout.starts_with("Scheduled 0 of 0 appointments.")
  })
}

test "a name can't send commands to the terminal" with scenarios {
  with_day(["R\u{1b}[2Jex,dog,9:00,9:30,20,,,\u{1b},\u{1b}", "Bo,dog,9:00,9:30,20,,,,"], () => {
    expect not run_command("salon.json day.csv --tries 50").stdout.contains("\u{1b}")
  })
}

test "a bad file is named, and nothing is scheduled" with scenarios {
  (arguments, message) = each(
    ("salon.json x", "x: no such file or folder"),
    ("salon.json day.csv", "day.csv: line 2: the pet has no name"),
    ("day.csv salon.json", "day.csv: line 1: must be JSON, but has a syntax error at byte 0"),
  )
  with_day([",dog,9:00,9:10,20,,,,"], () => {
    expect run_command(arguments) == CommandResult { exit_code: 2, stderr: "groom: {message}\n" }
  })
}

table Spacing | text: Str {
  space       | " "
  spaces      | "  "
  no_break    | "\u{a0}"
  wide        | "\u{3000}"
  zero_width  | " \u{200b}"
  soft_hyphen | "\u{ad} "
}

type Label = a | b | b_plus
data TypedName { label: Label, spacing: [Spacing; 3], is_upper: Bool }

fn TypedName.text(self) -> Text {
  first = if @is_upper { "NO" } else { "No" }
  last = @label.name.replace("_plus", "+")
  "{@spacing[0].text}{first}{@spacing[1].text}{last}{@spacing[2].text}"
}

test "two names are refused just if they read the same" (first: TypedName, second: TypedName) {
  (a, b) = (first.text(), second.text())
  (rooms, rows) = each(
    ("\{\"name\": \"{a}\"}, \{\"name\": \"{b}\"}", ""),
    ("\{\"name\": \"Wash\", \"tubs\": [\"{a}\", \"{b}\"]}", ""),
    ("", "{a},dog,9:00,10:00,,,,,\n{b},dog,9:00,10:00,,,,,"),
  )
  var is_refused = false
  _ = salon.parse("\{\"sanitation_minutes\": 0, \"rooms\": [{rooms}]}") catch _ {
    is_refused = true
  }

  _ = appointments.parse(heading + rows) catch _ { is_refused = true }
  expect is_refused == (first.label == second.label)
}

fn damaged(text: Str, position: u16, new_byte: u8?) -> Text {
  var bytes = copy text.bytes
  index = Int(position) % bytes.size
  if new_byte is some(byte) { bytes[index] = byte } else { bytes.truncate(index) }
  bytes.utf8_lossy()
}

test "damaged input is refused or scheduled" (is_salon: Bool, position: u16, new_byte: u8?) {
  rows = heading + "Milo,cat,9:05,10:00,15,,,dogs,\nRex,dog,9:00,9:40 am,10,20,10,,ringworm"
  salon_text = if is_salon { damaged(two_rooms, position, new_byte) } else { two_rooms }
  day_text = if is_salon { rows } else { damaged(rows, position, new_byte) }
  day = Day { salon: salon.parse(salon_text), pets: appointments.parse(day_text) } catch _ {
    return
  }

  _ = tasks.isolated(
    limits: tasks.Limits { cpu: :total(5s), memory: 1 << 28 },
    () => report.text(search.schedule(day, tries: 20)).size,
  )
}

test "a reader that goes away ends the tool with 141" with scenarios {
  with_day([], () => {
    process = start_command("salon.json day.csv")
    process.close_output()
    expect process.wait_for_exit(1m) == 141
  })
}
