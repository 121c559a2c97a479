// groom SALON APPOINTMENTS [--staff FILE] [--cancel NAME]...
import cli
import io
import system
import ./appointments
import ./mentions { has_species }
import ./report
import ./salon
import ./search
import ./staff
import ./timetable { Day, Timetable }

// Prints a day's timetable for each pet and each station. SALON is a JSON file of rooms and
// stations, and APPOINTMENTS is a CSV file. Exits with 1 if an appointment is left off.
data Options {
  salon_file: cli.File,
  appointments_file: cli.File,
  staff_file: cli.File?,  // a CSV file of shifts, to give every bath and table a groomer
  cancel: List<Text>,  // a pet to take off the timetable, without moving the others
  tries: Size = search.default_tries,  // rearrangements to try, where 0 is first come, first served
}

Options is cli.Cli {
  salon_file as "SALON",
  appointments_file as "APPOINTMENTS",
  staff_file as "--staff FILE",
  cancel as "--cancel NAME"
}

fn read_day(options: Options) -> Day {
  var day = Day {
    salon: salon.parse(io.read_text(options.salon_file.path())),
    pets: appointments.parse(io.read_text(options.appointments_file.path())),
  }

  if options.staff_file is some(file) { day.salon.staff = staff.parse(io.read_text(file.path())) }
  day
}

// Prints the message on standard error, with any control characters escaped, and returns the code.
fn report_error(exit_code: u8, message: Str) -> u8 {
  io.report(exit_code, "groom: {system.unquoted_line(message)}")
}

fn main() -> u8 {
  options = cli.read<Options>("groom") catch e { return cli.report(e) }
  day = read_day(options) catch e {
    return report_error(2, match e {
      io.Error(error) => "{error.unquoted()}"
      salon.InvalidSalon(error) => "{options.salon_file.path()}: {error.message}"
      appointments.InvalidAppointments(error) =>
        "{options.appointments_file.path()}: {error.message}"
      staff.InvalidStaff(error) => {
        file = options.staff_file else panic("only a staff file has shifts")
        "{file.path()}: {error.message}"
      }
    })
  }

  cancelled = options.cancel.map(name => appointments.position_of(day.pets, name)) catch e {
    return report_error(2, "--cancel: no pet is named \"{e.name}\"")
  }

  plan = search.schedule(day, options.tries)
  if cancelled.is_empty() { return print_timetable(plan) }
  print_timetable(search.cancel(plan, cancelled))
}

// Returns the exit code.
fn print_timetable(plan: Timetable) -> u8 {
  proved require plan.books_all_that_fit()
  proved require every pet in plan.day.pets { has_species(pet.identity) }
  claim result == 3 or io.printed() == report.text(plan).bytes
  claim if result != 3 {
    (result == 0)
      == every pet in 0..plan.routes.size { plan.routes[pet].size > 0 or plan.cancelled.has(pet) }
  }

  io.with_stdout(add => add(report.text(plan))) catch e {
    return report_error(3, "the timetable is incomplete: {e}")
  }

  if plan.day.by_arrival().any(pet => plan.is_left_off(pet)) { 1 } else { 0 }
}
