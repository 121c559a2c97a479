// Tests of the whole tool: `--staff`.
import server/scenarios { CommandResult }
import /src/main { run_tool }
import /src/samples { heading, heading_with_groomer, one_room, staff_heading }

test "one groomer takes two pets in turn" with scenarios {
  rooms = one_room(
    `"tubs": ["Tub 1"], "dryers": ["Dryer 1"], "tables": ["Table 1", "Table 2"], "kennels": ["Kennel 1"]`
  )
  day = """
    pet,kind,arrival,pickup,bath,dry,table,avoids,contagious
    Rex,dog,9:00,10:30,20,30,30,,
    Bo,dog,9:00,10:00,,,20,,
    """
  shifts = """
    groomer,start,end,does
    Ann,9am,5pm,
    """
  expected = """
    Scheduled 2 of 2 appointments.

    == By pet ==

    Rex, 09:00-10:30
      09:00-09:20  bath   Tub 1 (Main) with Ann
      09:20-09:50  dry    Dryer 1 (Main)
      09:50-10:20  table  Table 1 (Main) with Ann
      10:20-10:30  wait   Kennel 1 (Main)

    Bo, 09:00-10:00
      09:00-09:20  wait   Kennel 1 (Main)
      09:20-09:40  table  Table 1 (Main) with Ann
      09:40-10:00  wait   Kennel 1 (Main)

    == By station ==

    Tub 1 (Main)
      09:00-09:20  Rex

    Dryer 1 (Main)
      09:20-09:50  Rex

    Table 1 (Main)
      09:20-09:40  Bo
      09:50-10:20  Rex

    Table 2 (Main)
      free all day

    Kennel 1 (Main)
      09:00-09:20  Bo
      09:40-10:00  Bo
      10:20-10:30  Rex

    == By groomer ==

    Ann, 09:00-17:00
      09:00-09:20  Rex, Tub 1 (Main)
      09:20-09:40  Bo, Table 1 (Main)
      09:50-10:20  Rex, Table 1 (Main)

    """
  expect run_tool(rooms, day, shifts) == CommandResult { stdout: expected }
}

test "a stage keeps to shifts that allow it, and may span two that touch" with scenarios {
  rooms = one_room(
    `"tubs": ["Tub 1"], "dryers": ["Dryer 1"], "tables": ["Table 1"], "kennels": ["Kennel 1"]`
  )
  day = """
    pet,kind,arrival,pickup,bath,dry,table,avoids,contagious
    Rex,dog,9:00,11:00,20,10,30,,
    Bo,dog,11:00,12:00,20,10,30,,
    """
  shifts = """
    groomer,start,end,does
    Bea,9:00,12:00,Bath
    Ann,10:15,11:45,
    ann,9:00,9:45,
    ANN,11:45,13:00,table
    Cy,14:00,16:00,
    """
  expected = """
    Scheduled 2 of 2 appointments.

    == By pet ==

    Rex, 09:00-11:00
      09:00-09:45  wait   Kennel 1 (Main)
      09:45-10:05  bath   Tub 1 (Main) with Bea
      10:05-10:15  dry    Dryer 1 (Main)
      10:15-10:45  table  Table 1 (Main) with Ann
      10:45-11:00  wait   Kennel 1 (Main)

    Bo, 11:00-12:00
      11:00-11:20  bath   Tub 1 (Main) with Bea
      11:20-11:30  dry    Dryer 1 (Main)
      11:30-12:00  table  Table 1 (Main) with Ann

    == By station ==

    Tub 1 (Main)
      09:45-10:05  Rex
      11:00-11:20  Bo

    Dryer 1 (Main)
      10:05-10:15  Rex
      11:20-11:30  Bo

    Table 1 (Main)
      10:15-10:45  Rex
      11:30-12:00  Bo

    Kennel 1 (Main)
      09:00-09:45  Rex
      10:45-11:00  Rex

    == By groomer ==

    Bea, 09:00-12:00
      09:45-10:05  Rex, Tub 1 (Main)
      11:00-11:20  Bo, Tub 1 (Main)

    Ann, 09:00-09:45, 10:15-11:45, 11:45-13:00
      10:15-10:45  Rex, Table 1 (Main)
      11:30-12:00  Bo, Table 1 (Main)

    Cy, 14:00-16:00
      free all day

    """
  expect run_tool(rooms, day, shifts) == CommandResult { stdout: expected }
}

test "a groomer is kept for a contagious pet, and washes up through a break" with scenarios {
  rooms = one_room(
    `"tubs": ["Tub 1"], "dryers": ["Dryer 1"], "tables": ["Table 1", "Table 2"], "kennels": ["Kennel 1"]`
  )
  day = """
    pet,kind,arrival,pickup,bath,dry,table,avoids,contagious
    Ziggy,dog,9:00,9:50,20,10,20,,ringworm
    Bo,dog,9:20,10:30,,,10,,
    """
  shifts = """
    groomer,start,end,does
    Ann,9:00,9:50,
    Ann,9:55,12:00,
    """
  expected = """
    Scheduled 2 of 2 appointments.

    == By pet ==

    Ziggy, 09:00-09:50, CONTAGIOUS (ringworm)
      09:00-09:20  bath   Tub 1 (Main) with Ann
      09:20-09:30  dry    Dryer 1 (Main)
      09:30-09:50  table  Table 1 (Main) with Ann

    Bo, 09:20-10:30
      09:20-10:05  wait   Kennel 1 (Main)
      10:05-10:15  table  Table 1 (Main) with Ann
      10:15-10:30  wait   Kennel 1 (Main)

    == By station ==

    Tub 1 (Main)
      09:00-09:20  Ziggy
      09:20-09:35  SANITIZE after Ziggy

    Dryer 1 (Main)
      09:20-09:30  Ziggy
      09:30-09:45  SANITIZE after Ziggy

    Table 1 (Main)
      09:30-09:50  Ziggy
      09:50-10:05  SANITIZE after Ziggy
      10:05-10:15  Bo

    Table 2 (Main)
      free all day

    Kennel 1 (Main)
      09:20-10:05  Bo
      10:15-10:30  Bo

    == By groomer ==

    Ann, 09:00-09:50, 09:55-12:00
      09:00-09:20  Ziggy, Tub 1 (Main)
      09:20-09:30  KEEP FREE for Ziggy
      09:30-09:50  Ziggy, Table 1 (Main)
      09:50-10:05  WASH UP after Ziggy
      10:05-10:15  Bo, Table 1 (Main)

    """
  expect run_tool(rooms, day, shifts) == CommandResult { stdout: expected }
}

test "a groomer is changed to get another pet in" with scenarios {
  rooms = one_room(`"tubs": ["Tub 1"], "tables": ["Table 1"]`)
  day = """
    pet,kind,arrival,pickup,bath,dry,table,avoids,contagious,groomer
    Rex,dog,9:00,9:30,30,,,,,any
    Bo,dog,9:00,9:30,,,30,,,ann
    """
  shifts = """
    groomer,start,end,does
    Ann,9:00,12:00,
    Cy,9:00,12:00,
    """
  expected = """
    Scheduled 2 of 2 appointments.

    == By pet ==

    Rex, 09:00-09:30
      09:00-09:30  bath  Tub 1 (Main) with Cy

    Bo, 09:00-09:30
      09:00-09:30  table  Table 1 (Main) with Ann

    == By station ==

    Tub 1 (Main)
      09:00-09:30  Rex

    Table 1 (Main)
      09:00-09:30  Bo

    == By groomer ==

    Ann, 09:00-12:00
      09:00-09:30  Bo, Table 1 (Main)

    Cy, 09:00-12:00
      09:00-09:30  Rex, Tub 1 (Main)

    """
  expect run_tool(rooms, day, shifts) == CommandResult { stdout: expected }
}

test "overlapping shifts refuse the day" with scenarios {
  rooms = one_room(`"tables": ["Table 1"]`)
  day = """
    pet,kind,arrival,pickup,bath,dry,table,avoids,contagious
    Rex,dog,9:00,9:30,,,30,,
    """
  shifts = """
    groomer,start,end,does
    Ann,9:00,12:00,table
    Cy,9:00,12:00,
    Ann,11:59,15:00,bath
    """
  expect run_tool(rooms, day, shifts) == CommandResult {
    exit_code: 2,
    stderr: "groom: staff.csv: line 4: Ann's shifts 09:00-12:00 and 11:59-15:00 overlap\n",
  }
}

test "without a staff file, the groomer column is ignored" with scenarios {
  rooms = one_room(`"tubs": ["Tub 1"], "tables": ["Table 1"]`)
  day = """
    pet,kind,arrival,pickup,bath,dry,table,avoids,contagious,groomer
    Rex,dog,9:00,9:30,30,,,,,Dee
    Bo,dog,9:00,9:30,,,30,,,Dee
    """
  expected = """
    Scheduled 2 of 2 appointments.

    == By pet ==

    Rex, 09:00-09:30
      09:00-09:30  bath  Tub 1 (Main)

    Bo, 09:00-09:30
      09:00-09:30  table  Table 1 (Main)

    == By station ==

    Tub 1 (Main)
      09:00-09:30  Rex

    Table 1 (Main)
      09:00-09:30  Bo

    """
  expect run_tool(rooms, day) == CommandResult { stdout: expected }
}

test "with no shifts, nobody is working" with scenarios {
  day = heading + "Rex,dog,9:00,9:10,10,,,,\nBo,dog,9:00,9:10,,10,,,"
  outcome = run_tool(one_room(`"tubs": ["Tub"], "dryers": ["Dryer"]`), day, staff_heading)
  expect outcome.exit_code == 1 and outcome.stdout.ends_with("Dryer (Main)\n  09:00-09:10  Bo\n")
  expect outcome.stdout.contains("Rex, 09:00-09:10\n  Nobody who may do its work is on shift ")
}

test "a missing staff file isn't taken for an empty one" with scenarios {
  outcome = run_tool(one_room(`"tubs": ["Tub"]`), heading, options: "--staff rota.csv")
  expect outcome
    == CommandResult { exit_code: 2, stderr: "groom: rota.csv: no such file or folder\n" }
}

test "a groomer's name can't send commands to the terminal" with scenarios {
  day = heading_with_groomer
    + "Rex,dog,9:00,9:10,10,,,,,\nBo,dog,9:00,9:10,,,10,,,\nPip,dog,9:00,9:10,,,10,,,D\u{1b}[2J"
  shifts = staff_heading + "A\u{1b}[2J,9:00,12:00,"
  outcome = run_tool(one_room(`"tubs": ["Tub"], "tables": ["Table"]`), day, shifts)
  expect outcome.stdout.count("[2J") == 4 and not outcome.stdout.has('\u{1b}')
}

test "a groomer who goes straight on with a contagious pet washes up just once" with scenarios {
  rooms = one_room(`"tubs": ["Tub"], "tables": ["Table"]`)
  day = """
    pet,kind,arrival,pickup,bath,dry,table,avoids,contagious
    Ziggy,dog,9:00,9:30,10,,20,,ringworm
    """
  shifts = """
    groomer,start,end,does
    Ann,9:00,12:00,
    """
  expected = """
    Scheduled 1 of 1 appointment.

    == By pet ==

    Ziggy, 09:00-09:30, CONTAGIOUS (ringworm)
      09:00-09:10  bath   Tub (Main) with Ann
      09:10-09:30  table  Table (Main) with Ann

    == By station ==

    Tub (Main)
      09:00-09:10  Ziggy
      09:10-09:25  SANITIZE after Ziggy

    Table (Main)
      09:10-09:30  Ziggy
      09:30-09:45  SANITIZE after Ziggy

    == By groomer ==

    Ann, 09:00-12:00
      09:00-09:10  Ziggy, Tub (Main)
      09:10-09:30  Ziggy, Table (Main)
      09:30-09:45  WASH UP after Ziggy

    """
  expect run_tool(rooms, day, shifts) == CommandResult { stdout: expected }
}

test "with no sanitation time, sanitizing and washing up are shown for no minutes" with scenarios {
  rooms = """
    \{"sanitation_minutes": 0, "rooms": [
      \{"name": "Main", "tubs": ["Tub"], "tables": ["Table"]}
    ]}
    """
  day = """
    pet,kind,arrival,pickup,bath,dry,table,avoids,contagious
    Ziggy,dog,9:00,9:30,10,,20,,ringworm
    """
  shifts = """
    groomer,start,end,does
    Ann,9:00,12:00,
    """
  expected = """
    Scheduled 1 of 1 appointment.

    == By pet ==

    Ziggy, 09:00-09:30, CONTAGIOUS (ringworm)
      09:00-09:10  bath   Tub (Main) with Ann
      09:10-09:30  table  Table (Main) with Ann

    == By station ==

    Tub (Main)
      09:00-09:10  Ziggy
      09:10-09:10  SANITIZE after Ziggy

    Table (Main)
      09:10-09:30  Ziggy
      09:30-09:30  SANITIZE after Ziggy

    == By groomer ==

    Ann, 09:00-12:00
      09:00-09:10  Ziggy, Tub (Main)
      09:10-09:10  WASH UP after Ziggy
      09:10-09:30  Ziggy, Table (Main)
      09:30-09:30  WASH UP after Ziggy

    """
  expect run_tool(rooms, day, shifts) == CommandResult { stdout: expected }
}

test "a mistake in a shift names the groomer as first written" with scenarios {
  rooms = one_room(`"tables": ["Table"]`)
  day = """
    pet,kind,arrival,pickup,bath,dry,table,avoids,contagious
    Rex,dog,9:00,9:30,,,30,,
    """
  shifts = """
    groomer,start,end,does
    Ann,9:00,12:00,
    ANN,12.30,17:00,
    """
  expect run_tool(rooms, day, shifts) == CommandResult {
    exit_code: 2,
    stderr: "groom: staff.csv: line 3: Ann's start must be a time, such as 9:30, 14:00 or 2:00 pm\n",
  }
}
