// Tests of the whole tool: how kinds and times are read, and which slips are pointed out.
import server/scenarios { CommandResult }
import /src/main { run_tool }
import /src/samples { day_file, front_and_quiet, front_only, one_room, two_rooms }

test "a kind that doesn't give the species refuses the day" with scenarios {
  (rows, mistake) = each(
    (
      "Milo,cat,9:00,9:30,,,30,dogs,\nFifi,poodle,9:00,9:30,,,30,,\nRex,dog,10:00,10:30,,,30,,",
      "line 3: Fifi",
    ),
    ("Pip,dog,9:00,9:30,,,30,,\nBruno,bulldog,10:00,10:30,,,30,,", "line 3: Bruno"),
    ("Bo,{each("puppy", "kitten", "?")},9:00,9:30,,,30,,", "line 2: Bo"),
  )
  expect run_tool(two_rooms, day_file([rows])) == CommandResult {
    exit_code: 2,
    stderr: "groom: day.csv: {mistake} needs a kind that has one of these words: "
      + "dog, cat, rabbit, bird, exotic\n",
  }
}

test "a poodle that's given as a dog is kept from a cat" with scenarios {
  rows: List<Str> = [
    "Milo,cat,9:00,9:30,,,30,dogs,",
    "Fifi,poodle; dog,9:00,9:30,,,30,,",
    "Rex,dog,10:00,10:30,,,30,,",
  ]
  expected = """
    Scheduled 3 of 3 appointments.

    == By pet ==

    Milo, 09:00-09:30
      09:00-09:30  table  Table 1 (Front)

    Fifi, 09:00-09:30
      09:00-09:30  table  Table 3 (Quiet)

    Rex, 10:00-10:30
      10:00-10:30  table  Table 1 (Front)

    == By station ==

    Table 1 (Front)
      09:00-09:30  Milo
      10:00-10:30  Rex

    Table 2 (Front)
      free all day

    Table 3 (Quiet)
      09:00-09:30  Fifi

    """
  expect run_tool(front_and_quiet, day_file(rows)) == CommandResult { stdout: expected }
}

test "a species may be plural, in capitals or among other words" with scenarios {
  rows: List<Str> = [
    "Pip,Dogs (toy),9:00,9:30,,,30,,",
    "Hazel,RABBIT,9:30,10:00,,,30,exotics,",
    "Nib,guinea pig; exotic,9:30,10:00,,,30,,",
    "Kiwi,bird,10:00,10:30,,,30,,",
  ]
  expected = """
    Scheduled 3 of 4 appointments.

    == Left off ==

    Nib, 09:30-10:00
      It would fit, except that:
      09:30-10:00  Nib can't share Front with Hazel

    == By pet ==

    Pip, 09:00-09:30
      09:00-09:30  table  Table 1 (Front)

    Hazel, 09:30-10:00
      09:30-10:00  table  Table 1 (Front)

    Kiwi, 10:00-10:30
      10:00-10:30  table  Table 1 (Front)

    == By station ==

    Table 1 (Front)
      09:00-09:30  Pip
      09:30-10:00  Hazel
      10:00-10:30  Kiwi

    Table 2 (Front)
      free all day

    """
  expect run_tool(front_only, day_file(rows)) == CommandResult { exit_code: 1, stdout: expected }
}

test "times may have seconds of :00, or be an hour with am or pm" with scenarios {
  rows: List<Str> = [
    "Pip,dog,9am,9:30:00 AM,,,30,,",
    "Rex,dog,11:30:00,12 PM,,,30,,",
    "Bo,dog,1:30:00 PM,14:00:00,,,30,,",
  ]
  expected = """
    Scheduled 3 of 3 appointments.

    == By pet ==

    Pip, 09:00-09:30
      09:00-09:30  table  Table 1 (Front)

    Rex, 11:30-12:00
      11:30-12:00  table  Table 1 (Front)

    Bo, 13:30-14:00
      13:30-14:00  table  Table 1 (Front)

    == By station ==

    Table 1 (Front)
      09:00-09:30  Pip
      11:30-12:00  Rex
      13:30-14:00  Bo

    Table 2 (Front)
      free all day

    """
  expect run_tool(front_only, day_file(rows)) == CommandResult { stdout: expected }
}

test "a time with other seconds refuses the day" with scenarios {
  day = day_file(["Pip,dog,9:00:00,9:30:30,,,30,,"])
  expect run_tool(front_only, day) == CommandResult {
    exit_code: 2,
    stderr: "groom: day.csv: line 2: pickup must be a time, such as 9:30, 14:00 or 2:00 pm\n",
  }
}

test "likely slips are pointed out above the timetable" with scenarios {
  day = day_file(["Rex,dog,1:00,2:00,20,,,cats,", "Milo,cat,6:00,7:00,20,,,Rexx; rex,"])
  outcome = run_tool(two_rooms, day)
  expect outcome.exit_code == 0
  expect outcome.stdout.starts_with("""
    Scheduled 2 of 2 appointments.

    == Check the appointments ==

    Rex arrives at 01:00. If that's pm, say so.

    Milo avoids "rexx", which is no pet's name or kind today.

    == By pet ==
    """)
}

test "each shift that starts before 06:00 is pointed out, and still taken as written"
    with scenarios {
  rooms = one_room(`"tables": ["Table"]`)
  day = """
    pet,kind,arrival,pickup,bath,dry,table,avoids,contagious
    Rex,dog,09:00,09:30,0,0,30,Brunno,
    """
  shifts = """
    groomer,start,end,does
    Cy,06:00,12:00,bath
    Bea,05:59,09:00,bath
    Ann,1:00,5:00 pm,
    bea,02:00,04:00,bath
    """
  expected = """
    Scheduled 1 of 1 appointment.

    == Check the appointments ==

    Rex avoids "brunno", which is no pet's name or kind today.

    Bea starts at 02:00. If that's pm, say so.

    Bea starts at 05:59. If that's pm, say so.

    Ann starts at 01:00. If that's pm, say so.

    == By pet ==

    Rex, 09:00-09:30
      09:00-09:30  table  Table (Main) with Ann

    == By station ==

    Table (Main)
      09:00-09:30  Rex

    == By groomer ==

    Cy, 06:00-12:00
      free all day

    Bea, 02:00-04:00, 05:59-09:00
      free all day

    Ann, 01:00-17:00
      09:00-09:30  Rex, Table (Main)

    """
  expect run_tool(rooms, day, shifts) == CommandResult { stdout: expected }
}

test "an entry that matches only the pet itself, or nearly matches a kind, is pointed out"
    with scenarios {
  rooms = one_room(`"tables": ["Table"]`)
  day = """
    pet,kind,arrival,pickup,bath,dry,table,avoids,contagious
    Rex,greyhound; dog,9:00,9:30,,,30,greyhounds,
    Milo,cat,1:00,1:30,,,30,hounds,
    """
  expected = """
    Scheduled 2 of 2 appointments.

    == Check the appointments ==

    Rex avoids "greyhounds", which is no other pet's name or kind today.

    Milo avoids "hounds", which is no pet's name or kind today.

    "hounds" doesn't match the kind "greyhound". If it should, give that pet both kinds.

    Milo arrives at 01:00. If that's pm, say so.

    == By pet ==

    Milo, 01:00-01:30
      01:00-01:30  table  Table (Main)

    Rex, 09:00-09:30
      09:00-09:30  table  Table (Main)

    == By station ==

    Table (Main)
      01:00-01:30  Milo
      09:00-09:30  Rex

    """
  expect run_tool(rooms, day) == CommandResult { stdout: expected }
}
