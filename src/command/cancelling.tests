// Tests of the whole tool: `--cancel`.
import server/scenarios { CommandResult }
import /src/main { run_tool }
import /src/samples { day_file, heading, one_room, two_rooms }

test "a pet that was waiting for a cancelled one isn't moved earlier" with scenarios {
  rooms = one_room(
    `"tubs": ["Tub 1"], "dryers": ["Dryer 1"], "tables": ["Table 1"], "kennels": ["Kennel 1"]`
  )
  day = """
    pet,kind,arrival,pickup,bath,dry,table,avoids,contagious
    Rex,dog,09:00,10:00,20,10,30,,
    Bo,dog,09:00,10:00,20,10,0,,
    """
  expected = """
    Scheduled 1 of 1 appointment.

    == Cancelled ==

    Rex, 09:00-10:00

    == By pet ==

    Bo, 09:00-10:00
      09:00-09:20  wait  Kennel 1 (Main)
      09:20-09:40  bath  Tub 1 (Main)
      09:40-09:50  dry   Dryer 1 (Main)
      09:50-10:00  wait  Kennel 1 (Main)

    == By station ==

    Tub 1 (Main)
      09:20-09:40  Bo

    Dryer 1 (Main)
      09:40-09:50  Bo

    Table 1 (Main)
      free all day

    Kennel 1 (Main)
      09:00-09:20  Bo
      09:50-10:00  Bo

    """
  expect run_tool(rooms, day, options: "--cancel Rex") == CommandResult { stdout: expected }
}

test "a cancelled pet's sanitation and washing up go with it" with scenarios {
  rooms = one_room(`"tubs": ["Tub 1"], "dryers": ["Dryer 1"], "tables": ["Table 1", "Table 2"]`)
  day = """
    pet,kind,arrival,pickup,bath,dry,table,avoids,contagious
    Ziggy,dog,09:00,09:50,20,10,20,,ringworm
    Bo,dog,09:50,10:10,0,0,20,,
    """
  shifts = """
    groomer,start,end,does
    Ann,09:00,12:00,
    Bea,09:00,12:00,
    """
  expected = """
    Scheduled 1 of 1 appointment.

    == Cancelled ==

    Ziggy, 09:00-09:50, CONTAGIOUS (ringworm)

    == By pet ==

    Bo, 09:50-10:10
      09:50-10:10  table  Table 2 (Main) with Bea

    == By station ==

    Tub 1 (Main)
      free all day

    Dryer 1 (Main)
      free all day

    Table 1 (Main)
      free all day

    Table 2 (Main)
      09:50-10:10  Bo

    == By groomer ==

    Ann, 09:00-12:00
      free all day

    Bea, 09:00-12:00
      09:50-10:10  Bo, Table 2 (Main)

    """
  expect run_tool(rooms, day, shifts, options: "--cancel Ziggy")
    == CommandResult { stdout: expected }
}

test "a pet is cancelled by its whole name, in any case or spacing, and only once" with scenarios {
  rooms = one_room(`"tables": ["Table 1"]`)
  day = """
    pet,kind,arrival,pickup,bath,dry,table,avoids,contagious
    Bo Jones,dog,11:00,11:30,0,0,30,,
    Rex Smith,dog,10:00,10:30,0,0,30,,
    Rex,dog,09:00,09:30,0,0,30,,
    """
  expected = """
    Scheduled 1 of 1 appointment.

    == Cancelled ==

    Rex, 09:00-09:30

    Bo Jones, 11:00-11:30

    == By pet ==

    Rex Smith, 10:00-10:30
      10:00-10:30  table  Table 1 (Main)

    == By station ==

    Table 1 (Main)
      10:00-10:30  Rex Smith

    """
  expect run_tool(rooms, day, options: "--cancel 'bo  JONES' --cancel rex --cancel Rex")
    == CommandResult { stdout: expected }
}

test "a pet that was left off may be cancelled" with scenarios {
  rooms = one_room(`"tables": ["Table 1"]`)
  day = """
    pet,kind,arrival,pickup,bath,dry,table,avoids,contagious
    Rex,dog,09:00,09:30,0,0,30,,
    Bo,dog,09:10,09:40,0,0,30,,
    """
  expected = """
    Scheduled 1 of 1 appointment.

    == Cancelled ==

    Bo, 09:10-09:40

    == By pet ==

    Rex, 09:00-09:30
      09:00-09:30  table  Table 1 (Main)

    == By station ==

    Table 1 (Main)
      09:00-09:30  Rex

    """
  expect run_tool(rooms, day, options: "--cancel Bo") == CommandResult { stdout: expected }
}

test "a cancelled pet's slips are still pointed out, and it may still be avoided" with scenarios {
  rooms = one_room(`"tables": ["Table 1"]`)
  day = """
    pet,kind,arrival,pickup,bath,dry,table,avoids,contagious
    Rex,dog,09:00,09:30,0,0,30,Brunno,
    Milo,cat,10:00,10:30,0,0,30,Rex,
    Pip,dog,14:00,14:20,20,0,0,,
    """
  expected = """
    Scheduled 1 of 2 appointments.

    == Check the appointments ==

    Rex avoids "brunno", which is no pet's name or kind today.

    == Cancelled ==

    Rex, 09:00-09:30

    == Left off ==

    Pip, 14:00-14:20
      The salon has no tub.

    == By pet ==

    Milo, 10:00-10:30
      10:00-10:30  table  Table 1 (Main)

    == By station ==

    Table 1 (Main)
      10:00-10:30  Milo

    """
  expect run_tool(rooms, day, options: "--cancel Rex")
    == CommandResult { exit_code: 1, stdout: expected }
}

test "the only pet may be cancelled" with scenarios {
  rooms = one_room(`"tables": ["Table 1"]`)
  day = """
    pet,kind,arrival,pickup,bath,dry,table,avoids,contagious
    Rex,dog,09:00,09:30,0,0,30,,
    """
  expected = """
    Scheduled 0 of 0 appointments.

    == Cancelled ==

    Rex, 09:00-09:30

    == By station ==

    Table 1 (Main)
      free all day

    """
  expect run_tool(rooms, day, options: "--cancel Rex") == CommandResult { stdout: expected }
}

test "cancelling a name that no pet has refuses the run" with scenarios {
  rooms = one_room(`"tables": ["Table 1"]`)
  day = """
    pet,kind,arrival,pickup,bath,dry,table,avoids,contagious
    Rex Smith,dog,09:00,09:30,0,0,30,,
    Bo,dog,10:00,10:30,0,0,30,,
    """
  expect run_tool(rooms, day, options: "--cancel Bo --cancel smith")
    == CommandResult { exit_code: 2, stderr: "groom: --cancel: no pet is named \"smith\"\n" }
}

test "an unknown name can't send commands to the terminal, and a blank one is refused"
    with scenarios {
  name = each("\u{1b}[2J", "")
  outcome = run_tool(
    one_room(`"tubs": ["Tub"]`),
    heading + "Rex,dog,9:00,9:10,10,,,,",
    options: "--cancel '{name}'",
  )
  expect outcome.exit_code == 2 and outcome.stdout.is_empty()
  expect outcome.stderr.contains("no pet is named") and not outcome.stderr.has('\u{1b}')
}

test "a pet that was left off gets the freed place, and no reason blames a cancelled one"
    with scenarios {
  day = heading + "Rex,dog,9:00,9:30,,,30,,\nBo,dog,9:10,9:40,,,30,,\nPip,dog,9:20,9:50,,,30,,"
  expected = """
    Scheduled 1 of 2 appointments.

    == Cancelled ==

    Rex, 09:00-09:30

    == Booked after a cancellation ==

    Bo, 09:10-09:40

    == Left off ==

    Pip, 09:20-09:50
      It would fit, except that:
      09:10-09:40  Table (Main) is taken by Bo

    == By pet ==

    Bo, 09:10-09:40
      09:10-09:40  table  Table (Main)

    == By station ==

    Table (Main)
      09:10-09:40  Bo

    """
  expect run_tool(one_room(`"tables": ["Table"]`), day, options: "--cancel Rex")
    == CommandResult { exit_code: 1, stdout: expected }
}

test "a pet that a cancellation lets in is listed as newly booked" with scenarios {
  rooms = one_room(`"tables": ["Table"]`)
  day = """
    pet,kind,arrival,pickup,bath,dry,table,avoids,contagious
    Rex,dog,09:00,09:30,0,0,30,,
    Bo,dog,09:30,10:00,0,0,30,,
    Pip,dog,09:00,09:40,0,0,40,,
    Milo,cat,09:10,09:30,0,0,20,,
    """
  expected = """
    Scheduled 2 of 3 appointments.

    == Cancelled ==

    Rex, 09:00-09:30

    == Booked after a cancellation ==

    Milo, 09:10-09:30

    == Left off ==

    Pip, 09:00-09:40
      It would fit, except that:
      09:10-09:30  Table (Main) is taken by Milo
      09:30-10:00  Table (Main) is taken by Bo

    == By pet ==

    Milo, 09:10-09:30
      09:10-09:30  table  Table (Main)

    Bo, 09:30-10:00
      09:30-10:00  table  Table (Main)

    == By station ==

    Table (Main)
      09:10-09:30  Milo
      09:30-10:00  Bo

    """
  expect run_tool(rooms, day, options: "--cancel Rex")
    == CommandResult { exit_code: 1, stdout: expected }
}

test "the newly booked are listed by arrival, unless they cancel too" with scenarios {
  rooms = one_room(`"tables": ["Table"]`)
  day = """
    pet,kind,arrival,pickup,bath,dry,table,avoids,contagious
    Ace,dog,11:10,11:40,0,0,30,,
    Mo,dog,11:00,11:30,0,0,30,,
    Rex,dog,09:00,09:30,0,0,30,,
    Milo,cat,09:10,09:40,0,0,30,,
    Bo,dog,10:00,10:30,0,0,30,,
    Pip,dog,10:10,10:40,0,0,30,,
    """
  expected = """
    Scheduled 2 of 2 appointments.

    == Cancelled ==

    Rex, 09:00-09:30

    Bo, 10:00-10:30

    Pip, 10:10-10:40

    Mo, 11:00-11:30

    == Booked after a cancellation ==

    Milo, 09:10-09:40

    Ace, 11:10-11:40

    == By pet ==

    Milo, 09:10-09:40
      09:10-09:40  table  Table (Main)

    Ace, 11:10-11:40
      11:10-11:40  table  Table (Main)

    == By station ==

    Table (Main)
      09:10-09:40  Milo
      11:10-11:40  Ace

    """
  expect run_tool(rooms, day, options: "--cancel Mo --cancel Bo --cancel Rex --cancel Pip")
    == CommandResult { stdout: expected }
}

test "a reason that still holds is kept, though clearing Pip would now be enough too"
    with scenarios {
  rows = [
    "Rex,dog,9:00,9:40,,10,10,all,",
    "Bo,dog,9:10,9:40,,10,,all,",
    "Pip,dog,9:20,9:30,,,,all,",
    "Ace,dog,9:20,10:00,10,10,,all,",
  ]
  for options in ["", "--cancel Rex"] {
    expect run_tool(two_rooms, day_file(rows), options: "--tries 0 {options}").stdout
      .contains("except that:\n  09:20-09:40  Ace can't share Front with Bo\n\n")
  }
}

test "a room's line also names a pet that a cancellation let in" with scenarios {
  rows = [
    "Rex,dog,9:10,9:30,,,,all,",
    "Bo,dog,9:10,9:40,10,,10,,",
    "Pip,dog,9:20,9:50,,,10,all,",
    "Ace,dog,9:30,9:40,,,,,",
    "Kit,dog,9:10,9:40,,,10,,",
  ]
  expect run_tool(two_rooms, day_file(rows), options: "--tries 0 --cancel Rex").stdout
    .contains("except that:\n  09:20-09:40  Pip can't share Front with Bo, Kit\n\n")
}
