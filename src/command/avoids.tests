// Tests of the whole tool: which pets are kept apart.
import server/scenarios { CommandResult }
import /src/main { run_tool }
import /src/samples { day_file, front_and_quiet, one_room, two_rooms }

test "a pet is kept from a kind that's worded differently, beside one that isn't" with scenarios {
  (kind, avoids) = each(("dog (large)", "dogs"), ("large  dog", "large dogs"))
  rows = [
    "Rex,{kind},9:00,9:20,20,,,,",
    "Milo,cat,9:10,9:20,,10,,{avoids},",
    "Bo,large dog,12:00,12:20,20,,,,",
  ]
  day = day_file(rows.map(row => row[..]))
  expect run_tool(two_rooms, day, options: "--tries 0").stdout
    .contains("09:00-09:20  Milo can't share Wash with Rex\n")
}

test "a pet is kept from those it avoids, when they're listed in plain words" with scenarios {
  avoids = each("all dogs", "other dogs", "no dogs", "dogs and birds", "birds/dogs", "Bo & Rex")
  day = day_file(["Rex,dog,9:00,9:20,20,,,,", "Milo,cat,9:10,9:20,,10,,{avoids},"])
  expect run_tool(two_rooms, day, options: "--tries 0").stdout
    .contains("09:00-09:20  Milo can't share Wash with Rex\n")
}

test "a pet is kept from one whose name has a comma in it" with scenarios {
  rows = [`"Smith, Rex",dog,9:00,9:20,20,,,,`, `Milo,cat,9:10,9:20,,10,,"Smith, Rex",`]
  day = day_file(rows.map(row => row[..]))
  output = run_tool(two_rooms, day, options: "--tries 0").stdout
  expect output.contains("09:00-09:20  Milo can't share Wash with Smith, Rex\n")
  expect not output.contains("Check the appointments")
}

test "a pet that avoids Rex is kept from every Rex, but not from Rexy" with scenarios {
  rows: List<Str> = [
    "Milo,cat,9:00,11:00,,,120,Rex,",
    "Rex Smith,dog,9:00,9:30,,,30,,",
    `"Jones, Rex",dog,9:30,10:00,,,30,,`,
    "Rexy,dog,10:00,10:30,,,30,,",
    "Rex,dog,10:30,11:00,,,30,,",
  ]
  expected = """
    Scheduled 5 of 5 appointments.

    == By pet ==

    Milo, 09:00-11:00
      09:00-11:00  table  Table 1 (Front)

    Rex Smith, 09:00-09:30
      09:00-09:30  table  Table 3 (Quiet)

    Jones, Rex, 09:30-10:00
      09:30-10:00  table  Table 3 (Quiet)

    Rexy, 10:00-10:30
      10:00-10:30  table  Table 2 (Front)

    Rex, 10:30-11:00
      10:30-11:00  table  Table 3 (Quiet)

    == By station ==

    Table 1 (Front)
      09:00-11:00  Milo

    Table 2 (Front)
      10:00-10:30  Rexy

    Table 3 (Quiet)
      09:00-09:30  Rex Smith
      09:30-10:00  Jones, Rex
      10:30-11:00  Rex

    """
  expect run_tool(front_and_quiet, day_file(rows)) == CommandResult { stdout: expected }
}

test "a name's words pick it out in any order" with scenarios {
  rows: List<Str> = [
    "Milo,cat,9:00,10:30,,,90,Rex Jones,",
    `"Jones, Rex",dog,9:00,9:30,,,30,,`,
    `"Jones, Bo",dog,9:30,10:00,,,30,,`,
    "Rex,dog,10:00,10:30,,,30,,",
  ]
  expected = """
    Scheduled 4 of 4 appointments.

    == By pet ==

    Milo, 09:00-10:30
      09:00-10:30  table  Table 1 (Front)

    Jones, Rex, 09:00-09:30
      09:00-09:30  table  Table 3 (Quiet)

    Jones, Bo, 09:30-10:00
      09:30-10:00  table  Table 2 (Front)

    Rex, 10:00-10:30
      10:00-10:30  table  Table 2 (Front)

    == By station ==

    Table 1 (Front)
      09:00-10:30  Milo

    Table 2 (Front)
      09:30-10:00  Jones, Bo
      10:00-10:30  Rex

    Table 3 (Quiet)
      09:00-09:30  Jones, Rex

    """
  expect run_tool(front_and_quiet, day_file(rows)) == CommandResult { stdout: expected }
}

test "a pet that avoids all and Bo has the room to itself" with scenarios {
  rooms = one_room(`"tables": ["Table 1", "Table 2"]`)
  day = """
    pet,kind,arrival,pickup,bath,dry,table,avoids,contagious
    Milo,cat,09:00,09:30,0,0,30,all and Bo,
    Rex,dog,09:00,09:30,0,0,30,,
    Bo,dog,11:00,11:30,0,0,30,,
    """
  expected = """
    Scheduled 2 of 3 appointments.

    == Left off ==

    Rex, 09:00-09:30
      It would fit, except that:
      09:00-09:30  Rex can't share Main with Milo

    == By pet ==

    Milo, 09:00-09:30
      09:00-09:30  table  Table 1 (Main)

    Bo, 11:00-11:30
      11:00-11:30  table  Table 1 (Main)

    == By station ==

    Table 1 (Main)
      09:00-09:30  Milo
      11:00-11:30  Bo

    Table 2 (Main)
      free all day

    """
  expect run_tool(rooms, day) == CommandResult { exit_code: 1, stdout: expected }
}

test "all means every pet unless it leads on to a word, and the rest is pointed out"
    with scenarios {
  rows = [
    "Milo,black cat,09:00,09:30,0,0,30,all (reactive),",
    "Rex,dog,09:00,09:30,0,0,30,,",
    "Luna,black cat,10:00,10:30,0,0,30,ALL - bites,",
    "Bo,dog,10:00,10:30,0,0,30,,",
    "Tom,black cat,11:00,11:30,0,0,30,all or Rex,",
    "Pip,dog,11:00,11:30,0,0,30,,",
    "Jet,black cat,12:00,12:30,0,0,30,all-black cats,",
    "Ace,dog,12:00,12:30,0,0,30,,",
    "Kit,black cat,13:00,13:30,0,0,30,all except Bo,",
    "Mo,dog,13:00,13:30,0,0,30,,",
  ]
  expected = """
    Scheduled 10 of 10 appointments.

    == Check the appointments ==

    Milo avoids "reactive", which is no pet's name or kind today.

    Luna avoids "bites", which is no pet's name or kind today.

    Kit avoids "except bo", which is no pet's name or kind today.

    == By pet ==

    Milo, 09:00-09:30
      09:00-09:30  table  Table 1 (Front)

    Rex, 09:00-09:30
      09:00-09:30  table  Table 3 (Quiet)

    Luna, 10:00-10:30
      10:00-10:30  table  Table 1 (Front)

    Bo, 10:00-10:30
      10:00-10:30  table  Table 3 (Quiet)

    Tom, 11:00-11:30
      11:00-11:30  table  Table 1 (Front)

    Pip, 11:00-11:30
      11:00-11:30  table  Table 3 (Quiet)

    Jet, 12:00-12:30
      12:00-12:30  table  Table 1 (Front)

    Ace, 12:00-12:30
      12:00-12:30  table  Table 2 (Front)

    Kit, 13:00-13:30
      13:00-13:30  table  Table 1 (Front)

    Mo, 13:00-13:30
      13:00-13:30  table  Table 2 (Front)

    == By station ==

    Table 1 (Front)
      09:00-09:30  Milo
      10:00-10:30  Luna
      11:00-11:30  Tom
      12:00-12:30  Jet
      13:00-13:30  Kit

    Table 2 (Front)
      12:00-12:30  Ace
      13:00-13:30  Mo

    Table 3 (Quiet)
      09:00-09:30  Rex
      10:00-10:30  Bo
      11:00-11:30  Pip

    """
  expect run_tool(front_and_quiet, day_file(rows)) == CommandResult { stdout: expected }
}

test "a way of saying no keeps a pet away only if it's that pet's whole name" with scenarios {
  rooms = """
    \{"sanitation_minutes": 15, "rooms": [
      \{"name": "Front", "tables": ["Table 1", "Table 2"]},
      \{"name": "Quiet", "tables": ["Table 3"]}
    ]}
    """
  day = """
    pet,kind,arrival,pickup,bath,dry,table,avoids,contagious
    Milo,cat,9:00,9:30,,,30,No,
    No,dog,9:00,9:30,,,30,,
    Luna,cat,10:00,10:30,,,30,none,
    None Smith,dog,10:00,10:30,,,30,,
    """
  expected = """
    Scheduled 4 of 4 appointments.

    == By pet ==

    Milo, 09:00-09:30
      09:00-09:30  table  Table 1 (Front)

    No, 09:00-09:30
      09:00-09:30  table  Table 3 (Quiet)

    Luna, 10:00-10:30
      10:00-10:30  table  Table 1 (Front)

    None Smith, 10:00-10:30
      10:00-10:30  table  Table 2 (Front)

    == By station ==

    Table 1 (Front)
      09:00-09:30  Milo
      10:00-10:30  Luna

    Table 2 (Front)
      10:00-10:30  None Smith

    Table 3 (Quiet)
      09:00-09:30  No

    """
  expect run_tool(rooms, day) == CommandResult { stdout: expected }
}
