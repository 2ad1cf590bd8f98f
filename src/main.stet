// attendance FOLDER [--date DATE] [--as-of TIME]
//
// Reads the school's files and the clock, and prints the report. No other module uses a port.
must only panic explicitly

import cli
import io
import printf
import system
import time { Date }
import zone
import ./loading
import ./records { Kind }
import ./report { Report }
import ./school
import ./sheet { BadFile }
import ./wall_clock { Time }

// Gives each student an attendance code for the morning and one for the afternoon.
//
// To record who went home, add departures.csv to the folder, with the columns id, student and time.
// If children sign in once a day, put yes in the afternoon's carry_over column of sessions.csv.
// Then departures.csv has to be there, and a child who leaves without signing out stays present.
//
// To allow for a queue, give a session 0 to 60 minutes in the grace column of sessions.csv. A child
// who arrives within that long of the start is present, unless roll call has closed.
data Options {
  // holds sessions.csv, students.csv, arrivals.csv, excuses.csv and corrections.csv
  folder: cli.File,
  date: Date?,   // the school day to code, such as 2027-01-06 (default: today)
  as_of: Text?,  // use the corrections in effect then, such as "2027-01-06 16:00" (default: now)
}

Options is cli.Cli {
  folder as "FOLDER", date as "--date DATE", as_of as "--as-of TIME"
}

fn read_clock() -> Time {
  local = zone.local(system.time_zone()).to_local(Clock.now())
  wall_clock.at(local.date, local.time)
}

// If arrivals carry over, the file is required, or a misnamed one would mark present every child
// who went home. A broken link fails to read as if it were missing, so this asks whether it's
// there.
fn read_departures(folder: Path, is_required: Bool) -> Text? {
  path: Path = "{folder}/{Kind.departure.file}"
  if is_required or io.exists(path) { io.read_text(path) } else { none }
}

fn make_report(folder: Path, date: Date, as_of: Time, now: Time) -> Report {
  settings = school.read(io.read_text("{folder}/{school.file}"), date)
  students = loading.read(loading.Files {
    students: io.read_text("{folder}/{loading.students_file}"),
    arrivals: io.read_text("{folder}/{Kind.arrival.file}"),
    departures: read_departures(folder, is_required: settings.day.carries_over),
    excuses: io.read_text("{folder}/{Kind.excuse.file}"),
    corrections: io.read_text("{folder}/{records.corrections_file}"),
  })

  report.write(settings, students, as_of, now)
}

fn complain(message: Str) {
  io.print_error("attendance: {printf.replace_control_chars(message)}")
}

fn run(options: Options) -> u8 {
  // No codes are printed unless the files were all read, and no bad row was found in them.
  claim before io.write_stdout(_) {
    school.read returned _
      and loading.read returned _
      and sheet.each_row never failed
      and io.read_text never failed
  }

  // Nor are any printed for a school that signs in once, unless its departures were read.
  claim before loading.read(files) {
    any school.read returned settings {
      files.departures is not none or not settings.day.carries_over
    }
  }

  // All that's printed is the report on what was read, so `report.write` can't be bypassed.
  claim never uses Console except [io.write_stdout, cli.report]
  claim before io.write_stdout(bytes) {
    any report.write(settings, students, _, _) returned whole {
      bytes == whole.text.bytes
        and (any school.read returned read_settings { read_settings == settings })
        and any loading.read returned read_students { read_students == students }
    }
  }

  // It only succeeds once the whole report has been written.
  claim if succeeds and result == 0 {
    any report.write returned whole { io.printed() == whole.text.bytes }
  }

  now = read_clock()
  as_of = match options.as_of {
    some(text) => wall_clock.parse(text) else return cli.report(
      cli.invalid("attendance", "--as-of needs a date and time, such as \"2027-01-06 16:00\"")
    )
    none => now
  }

  date = options.date else wall_clock.date_of(now)
  finished = make_report(options.folder.path(), date, as_of, now) catch BadFile(bad) {
    for problem in bad.problems { complain(problem) }
    return 1
  }

  io.write_stdout(finished.text) catch e {
    complain("the output is incomplete: {e}")
    return 3
  }

  // These come last, so that a long report doesn't scroll them away.
  for warning in finished.warnings { complain("warning: {warning}") }
  0
}

fn main() -> u8 {
  options = cli.read<Options>("attendance") catch e { return cli.report(e) }
  run(options) catch e {
    complain("{e}")
    2
  }
}
