// Tests of the whole tool: where each pet goes and when.
import server/scenarios { CommandResult }
import /src/main { run_tool }
import /src/samples { day_file, one_room, two_rooms }

test "prints a timetable for each pet and each station" with scenarios {
  expected = """
    Scheduled 2 of 2 appointments.

    == By pet ==

    Rex, 09:00-09:40, CONTAGIOUS (ringworm)
      09:00-09:10  bath   Tub (Wash)
      09:10-09:30  dry    Dryer (Wash)
      09:30-09:40  table  Table (Front)

    Milo, 09:05-10:00
      09:05-09:30  wait  F1 (Front)
      09:30-09:45  bath  Tub (Wash)
      09:45-10:00  wait  F1 (Front)

    == By station ==

    Tub (Wash)
      09:00-09:10  Rex
      09:10-09:25  SANITIZE after Rex
      09:30-09:45  Milo

    Dryer (Wash)
      09:10-09:30  Rex
      09:30-09:45  SANITIZE after Rex

    W1 (Wash)
      free all day

    W2 (Wash)
      free all day

    Table (Front)
      09:30-09:40  Rex
      09:40-09:55  SANITIZE after Rex

    F1 (Front)
      09:05-09:30  Milo
      09:45-10:00  Milo

    """
  day = day_file(["Milo,cat,9:05,10:00,15,,,dogs,", "Rex,dog,9:00,9:40,10,20,10,,ringworm"])
  expect run_tool(two_rooms, day) == CommandResult { stdout: expected }
}

test "a contagious pet's kennel is kept for it, and sanitized when it has gone" with scenarios {
  day = day_file(["Bo,dog,23:00,23:20,20,,,,", "Rex,dog,23:10,23:59,10,,,,fleas"])
  expect run_tool(two_rooms, day).stdout.contains("""
    W1 (Wash)
      23:10-23:20    Rex
      23:20-23:30    KEEP EMPTY for Rex
      23:30-23:59    Rex
      23:59-00:14+1  SANITIZE after Rex
    """)
}

test "a kennel is kept for a contagious pet, and may be sanitized past midnight" with scenarios {
  rooms = """
    \{"sanitation_minutes": 20, "rooms": [
      \{"name": "Main", "tubs": ["Tub"], "kennels": ["Kennel"]}
    ]}
    """
  day = """
    pet,kind,arrival,pickup,bath,dry,table,avoids,contagious
    Bo,dog,23:00,23:10,10,,,,
    Ziggy,dog,23:00,23:50,10,,,,ringworm
    """
  expected = """
    Scheduled 2 of 2 appointments.

    == By pet ==

    Bo, 23:00-23:10
      23:00-23:10  bath  Tub (Main)

    Ziggy, 23:00-23:50, CONTAGIOUS (ringworm)
      23:00-23:10  wait  Kennel (Main)
      23:10-23:20  bath  Tub (Main)
      23:20-23:50  wait  Kennel (Main)

    == By station ==

    Tub (Main)
      23:00-23:10  Bo
      23:10-23:20  Ziggy
      23:20-23:40  SANITIZE after Ziggy

    Kennel (Main)
      23:00-23:10    Ziggy
      23:10-23:20    KEEP EMPTY for Ziggy
      23:20-23:50    Ziggy
      23:50-00:10+1  SANITIZE after Ziggy

    """
  expect run_tool(rooms, day) == CommandResult { stdout: expected }
}

test "a pet is dried straight after its bath, and then waits for its groomer" with scenarios {
  rooms =
    one_room(`"tubs": ["Tub"], "dryers": ["Dryer"], "tables": ["Table"], "kennels": ["Kennel"]`)
  day = """
    pet,kind,arrival,pickup,bath,dry,table,avoids,contagious
    Rex,dog,09:00,15:00,20,20,30,,
    """
  shifts = """
    groomer,start,end,does
    Bea,09:00,10:00,bath
    Cy,14:00,17:00,table
    """
  expected = """
    Scheduled 1 of 1 appointment.

    == By pet ==

    Rex, 09:00-15:00
      09:00-09:40  wait   Kennel (Main)
      09:40-10:00  bath   Tub (Main) with Bea
      10:00-10:20  dry    Dryer (Main)
      10:20-14:00  wait   Kennel (Main)
      14:00-14:30  table  Table (Main) with Cy
      14:30-15:00  wait   Kennel (Main)

    == By station ==

    Tub (Main)
      09:40-10:00  Rex

    Dryer (Main)
      10:00-10:20  Rex

    Table (Main)
      14:00-14:30  Rex

    Kennel (Main)
      09:00-09:40  Rex
      10:20-14:00  Rex
      14:30-15:00  Rex

    == By groomer ==

    Bea, 09:00-10:00
      09:40-10:00  Rex, Tub (Main)

    Cy, 14:00-17:00
      14:00-14:30  Rex, Table (Main)

    """
  expect run_tool(rooms, day, shifts) == CommandResult { stdout: expected }
}

test "a pet that gives way at the table is dried before it waits" with scenarios {
  rooms =
    one_room(`"tubs": ["Tub"], "dryers": ["Dryer"], "tables": ["Table"], "kennels": ["Kennel"]`)
  day = """
    pet,kind,arrival,pickup,bath,dry,table,avoids,contagious
    Rex,dog,09:10,10:30,10,20,30,,
    Bo,dog,09:20,10:00,20,0,20,,
    """
  expected = """
    Scheduled 2 of 2 appointments.

    == By pet ==

    Rex, 09:10-10:30
      09:10-09:20  bath   Tub (Main)
      09:20-09:40  dry    Dryer (Main)
      09:40-10:00  wait   Kennel (Main)
      10:00-10:30  table  Table (Main)

    Bo, 09:20-10:00
      09:20-09:40  bath   Tub (Main)
      09:40-10:00  table  Table (Main)

    == By station ==

    Tub (Main)
      09:10-09:20  Rex
      09:20-09:40  Bo

    Dryer (Main)
      09:20-09:40  Rex

    Table (Main)
      09:40-10:00  Bo
      10:00-10:30  Rex

    Kennel (Main)
      09:40-10:00  Rex

    """
  expect run_tool(rooms, day) == CommandResult { stdout: expected }
}

test "pets that make way for each other are both finished as early as that allows" with scenarios {
  rooms =
    one_room(`"tubs": ["Tub"], "dryers": ["Dryer"], "tables": ["Table"], "kennels": ["Kennel"]`)
  day = """
    pet,kind,arrival,pickup,bath,dry,table,avoids,contagious
    Bo,dog,09:10,10:20,10,0,30,,
    Rex,dog,09:50,11:00,10,0,10,,
    """
  expected = """
    Scheduled 2 of 2 appointments.

    == By pet ==

    Bo, 09:10-10:20
      09:10-09:20  wait   Kennel (Main)
      09:20-09:30  bath   Tub (Main)
      09:30-10:00  table  Table (Main)
      10:00-10:20  wait   Kennel (Main)

    Rex, 09:50-11:00
      09:50-10:00  wait   Kennel (Main)
      10:00-10:10  bath   Tub (Main)
      10:10-10:20  table  Table (Main)
      10:20-11:00  wait   Kennel (Main)

    == By station ==

    Tub (Main)
      09:20-09:30  Bo
      10:00-10:10  Rex

    Dryer (Main)
      free all day

    Table (Main)
      09:30-10:00  Bo
      10:10-10:20  Rex

    Kennel (Main)
      09:10-09:20  Bo
      09:50-10:00  Rex
      10:00-10:20  Bo
      10:20-11:00  Rex

    """
  expect run_tool(rooms, day) == CommandResult { stdout: expected }
}

test "a pet isn't held up or moved for one that has since gone elsewhere" with scenarios {
  rooms = """
    \{"sanitation_minutes": 20, "rooms": [
      \{"name": "Wash", "tubs": ["Tub 1", "Tub 2"], "dryers": ["Dryer 1", "Dryer 2"]},
      \{"name": "Styling", "tables": ["Table 1", "Table 2"], "kennels": ["Crate 1"]},
      \{"name": "Back", "kennels": ["Kennel 1", "Kennel 2", "Kennel 3"]},
      \{"name": "Quiet", "tables": ["Table 3"], "kennels": ["Cubby 1", "Cubby 2"]}
    ]}
    """
  rows = [
    "Milo,cat,11:15,13:45,20,15,30,dogs,",
    "Rex,dog,10:30,13:00,20,30,30,,",
    "Bo,dog,11:00,15:00,30,30,45,,",
    "Pip,dog,10:30,13:30,25,15,45,,",
    "Luna,cat,11:15,13:45,20,30,60,dogs,",
  ]
  output = run_tool(rooms, day_file(rows)).stdout
  expect output.contains("13:00-13:30  dry    Dryer 1 (Wash)\n  13:30-14:15  table  ")
  expect output.contains("13:10-13:30  wait   Cubby 1 (Quiet)\n\nBo, ")
}
