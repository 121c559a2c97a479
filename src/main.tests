// These tests run the real main on a simulated machine, as do those in command/, which has a file
// for each subject. The ones here are about the command itself, such as its exit codes.
import server/scenarios { CommandResult, run_command, start_command }
import ./samples { day_file, heading, two_rooms }

// Runs the tool on files with these contents. It's given `--staff` just if there's a staff file.
pub fn run_tool(
  rooms: Str,
  day: Str,
  shifts: Str? = none,
  options: Str = "",
  operands: Str = "salon.json day.csv",
) -> CommandResult {
  var files: List<(Str, [u8])> = [("salon.json", rooms.bytes), ("day.csv", day.bytes)]
  var arguments = "{operands} {options}", outcome = CommandResult {}
  if shifts is some(text) {
    files.push(("staff.csv", text.bytes))
    arguments += " --staff staff.csv"
  }

  scenarios.run(main, autostart: false, files: files, () => { outcome = run_command(arguments) })
  outcome
}

test "exits with 1 if an appointment is left off" with scenarios {
  day = day_file(["Rex,dog,9:00,9:10,20,,,,"])
  outcome = run_tool(two_rooms, day)
  expect outcome.exit_code == 1
  expect outcome.stdout.starts_with("Scheduled 0 of 1 appointment.\n\n== Left off ==\n\nRex, ")
}

test "a day with no appointments" with scenarios {
  outcome = run_tool(two_rooms, day_file([]))
  expect outcome.exit_code == 0 and outcome.stdout.starts_with("Scheduled 0 of 0 appointments.")
}

test "a name can't send commands to the terminal" with scenarios {
  day = day_file(["R\u{1b}[2Jex,dog,9:00,9:30,20,,,\u{1b},\u{1b}", "Bo,dog,9:00,9:30,20,,,,"])
  expect not run_tool(two_rooms, day, options: "--tries 50").stdout.contains("\u{1b}")
}

test "a bad file is named, and nothing is scheduled" with scenarios {
  (operands, message) = each(
    ("salon.json x", "x: no such file or folder"),
    ("salon.json day.csv", "day.csv: line 2: the pet has no name"),
    ("day.csv salon.json", "day.csv: line 1: must be JSON, but has a syntax error at byte 0"),
  )
  day = day_file([",dog,9:00,9:10,20,,,,"])
  expect run_tool(two_rooms, day, operands: operands)
    == CommandResult { exit_code: 2, stderr: "groom: {message}\n" }
}

test "a reader that goes away ends the tool with 141" with scenarios {
  files = [("salon.json", two_rooms.bytes), ("day.csv", heading.bytes)]
  scenarios.run(main, autostart: false, files: files, () => {
    process = start_command("salon.json day.csv")
    process.close_output()
    expect process.wait_for_exit(1m) == 141
  })
}
