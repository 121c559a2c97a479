// Tests of the whole tool: why a pet is left off.
import server/scenarios { CommandResult }
import /src/main { run_tool }
import /src/samples { day_file, one_room, two_rooms }

test "says what got in the way" with scenarios {
  (first, second, reason) = each(
    (
      "Rex,dog,9:00,9:20,20,,,,",
      "Bo,dog,9:10,9:25,10,,,,",
      "It would fit, except that:\n  09:00-09:20  Tub (Wash) is taken by Rex\n"
        + "  This timetable has room for it if pickup is at 09:30.",
    ),
    (
      "Rex,dog,9:00,9:20,20,,,,ringworm",
      "Bo,dog,9:30,9:40,10,,,,",
      "09:20-09:35  Tub (Wash) is blocked for sanitation after Rex",
    ),
    (
      "Rex,dog,9:00,9:40,10,20,10,,",
      "Bo,dog,9:10,9:20,,,10,,ringworm",
      "09:15-09:30  Table (Front) would have to be sanitized after Bo, in time for Rex",
    ),
    (
      "Rex,dog,9:00,9:20,20,,,,",
      "Milo,cat,9:10,9:20,,10,,dogs,",
      "09:00-09:20  Milo can't share Wash with Rex",
    ),
    (
      "Rex,dog,9:00,9:20,20,,,,",
      "Bo,dog,10:00,10:30,20,20,,,",
      "The work takes 40 minutes, but pickup is only 30 after arrival.",
    ),
  )
  day = day_file([first, second])
  expect run_tool(two_rooms, day, options: "--tries 50").stdout.contains("  {reason}\n")
}

test "pets that keep a room closed between them are given on one line" with scenarios {
  rows = ["Rex,dog,9:00,9:10,10,,,,", "Bo,dog,9:10,9:20,10,,,,", "Milo,cat,9:05,9:20,,15,,all,"]
  expect run_tool(two_rooms, day_file(rows), options: "--tries 0").stdout.contains("""
    Milo, 09:05-09:20
      It would fit, except that:
      09:00-09:20  Milo can't share Wash with Rex, Bo
    """)
}

test "says what the groomer is doing instead" with scenarios {
  rooms =
    one_room(`"dryers": ["Dryer 1"], "tables": ["Table 1", "Table 2"], "kennels": ["Kennel 1"]`)
  day = """
    pet,kind,arrival,pickup,bath,dry,table,avoids,contagious
    Rex,dog,9:00,9:30,,,30,,
    Bo,dog,9:00,9:30,,,30,,
    Ziggy,dog,11:00,11:20,,,20,,ringworm
    Pip,dog,11:20,11:40,,,20,,
    Daisy,dog,13:00,14:00,,30,30,,
    Mo,dog,13:10,13:30,,,20,,fleas
    """
  shifts = """
    groomer,start,end,does
    Ann,9:00,17:00,
    """
  expected = """
    Scheduled 3 of 6 appointments.

    == Left off ==

    Bo, 09:00-09:30
      It would fit, except that:
      09:00-09:30  Ann is busy with Rex
      This timetable has room for it if pickup is at 10:00.

    Pip, 11:20-11:40
      It would fit, except that:
      11:20-11:35  Ann is washing up after Ziggy
      This timetable has room for it if pickup is at 11:55.

    Mo, 13:10-13:30, CONTAGIOUS (fleas)
      It would fit, except that:
      13:15-13:30  Ann would have to wash up after Mo, in time for Daisy
      This timetable has room for it if pickup is at 14:20.

    == By pet ==

    Rex, 09:00-09:30
      09:00-09:30  table  Table 1 (Main) with Ann

    Ziggy, 11:00-11:20, CONTAGIOUS (ringworm)
      11:00-11:20  table  Table 1 (Main) with Ann

    Daisy, 13:00-14:00
      13:00-13:30  dry    Dryer 1 (Main)
      13:30-14:00  table  Table 1 (Main) with Ann

    == By station ==

    Dryer 1 (Main)
      13:00-13:30  Daisy

    Table 1 (Main)
      09:00-09:30  Rex
      11:00-11:20  Ziggy
      11:20-11:35  SANITIZE after Ziggy
      13:30-14:00  Daisy

    Table 2 (Main)
      free all day

    Kennel 1 (Main)
      free all day

    == By groomer ==

    Ann, 09:00-17:00
      09:00-09:30  Rex, Table 1 (Main)
      11:00-11:20  Ziggy, Table 1 (Main)
      11:20-11:35  WASH UP after Ziggy
      13:30-14:00  Daisy, Table 1 (Main)

    """
  expect run_tool(rooms, day, shifts) == CommandResult { exit_code: 1, stdout: expected }
}

test "says why a pet wouldn't fit even alone" with scenarios {
  rooms = one_room(`"tubs": ["Tub 1"], "tables": ["Table 1"], "kennels": ["Kennel 1"]`)
  day = """
    pet,kind,arrival,pickup,bath,dry,table,avoids,contagious,groomer
    Max,dog,8:00,9:00,,,30,,,
    Bo,dog,10:00,11:00,,,30,,,Dee
    Pip,dog,10:30,10:50,20,,,,,Dee
    Rex,dog,11:00,11:30,10,,20,,,Cy
    Luna,cat,11:40,13:00,,,30,,,-
    Teddy,dog,11:45,11:55,,,15,,,Dee
    """
  shifts = """
    groomer,start,end,does
    Ann,9:00,12:00,
    Cy,9:00,12:00,
    """
  expected = """
    Scheduled 2 of 6 appointments.

    == Left off ==

    Max, 08:00-09:00
      Nobody who may do its work is on shift when it's needed.
      This timetable has room for it if pickup is at 09:30.

    Bo, 10:00-11:00
      Dee does no table work today.

    Luna, 11:40-13:00
      Nobody who may do its work is on shift when it's needed.

    Teddy, 11:45-11:55
      The work takes 15 minutes, but pickup is only 10 after arrival.

    == By pet ==

    Pip, 10:30-10:50
      10:30-10:50  bath  Tub 1 (Main) with Ann

    Rex, 11:00-11:30
      11:00-11:10  bath   Tub 1 (Main) with Ann
      11:10-11:30  table  Table 1 (Main) with Cy

    == By station ==

    Tub 1 (Main)
      10:30-10:50  Pip
      11:00-11:10  Rex

    Table 1 (Main)
      11:10-11:30  Rex

    Kennel 1 (Main)
      free all day

    == By groomer ==

    Ann, 09:00-12:00
      10:30-10:50  Pip, Tub 1 (Main)
      11:00-11:10  Rex, Tub 1 (Main)

    Cy, 09:00-12:00
      11:10-11:30  Rex, Table 1 (Main)

    """
  expect run_tool(rooms, day, shifts) == CommandResult { exit_code: 1, stdout: expected }
}

test "sanitation keeps a pet off, whether it comes before or after that pet" with scenarios {
  rooms = one_room(`"tubs": ["Tub"], "tables": ["Table"]`)
  day = """
    pet,kind,arrival,pickup,bath,dry,table,avoids,contagious
    Ziggy,dog,9:00,9:30,,,30,,ringworm
    Bo,dog,9:40,10:00,,,20,,
    Rex,dog,10:00,11:00,30,,30,,
    Mo,dog,10:05,10:25,,,20,,fleas
    """
  expected = """
    Scheduled 2 of 4 appointments.

    == Left off ==

    Bo, 09:40-10:00
      It would fit, except that:
      09:30-09:45  Table (Main) is blocked for sanitation after Ziggy

    Mo, 10:05-10:25, CONTAGIOUS (fleas)
      It would fit, except that:
      10:15-10:30  Table (Main) would have to be sanitized after Mo, in time for Rex

    == By pet ==

    Ziggy, 09:00-09:30, CONTAGIOUS (ringworm)
      09:00-09:30  table  Table (Main)

    Rex, 10:00-11:00
      10:00-10:30  bath   Tub (Main)
      10:30-11:00  table  Table (Main)

    == By station ==

    Tub (Main)
      10:00-10:30  Rex

    Table (Main)
      09:00-09:30  Ziggy
      09:30-09:45  SANITIZE after Ziggy
      10:30-11:00  Rex

    """
  expect run_tool(rooms, day) == CommandResult { exit_code: 1, stdout: expected }
}

test "with no tries, a pet with time to spare doesn't give way" with scenarios {
  rooms = one_room(`"tubs": ["Tub"], "kennels": ["Kennel"]`)
  day = """
    pet,kind,arrival,pickup,bath,dry,table,avoids,contagious
    Rex,dog,9:00,10:00,30,,,,
    Bo,dog,9:05,9:25,20,,,,
    """
  expected = """
    Scheduled 1 of 2 appointments.

    == Left off ==

    Bo, 09:05-09:25
      It would fit, except that:
      09:00-09:30  Tub (Main) is taken by Rex
      This timetable has room for it if pickup is at 09:50.

    == By pet ==

    Rex, 09:00-10:00
      09:00-09:30  bath  Tub (Main)
      09:30-10:00  wait  Kennel (Main)

    == By station ==

    Tub (Main)
      09:00-09:30  Rex

    Kennel (Main)
      09:30-10:00  Rex

    """
  expect run_tool(rooms, day, options: "--tries 0")
    == CommandResult { exit_code: 1, stdout: expected }
}
