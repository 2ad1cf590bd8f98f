// These tests run the real main on a simulated machine, which has a Folder's files in school/.
import server/scenarios { CommandResult, read_file, remove_file, run_command, write_file }

const pupils: [Str] = [
  "S1,Ada Novak", "S2,Ben Okafor", "S3,Chloe Tan", "S4,Dev Patel", "S5,Eve Ward",
]

// A change to the file of that name, for what a Folder's other fields can't say.
pub type Edit = add_row(Str, Str) | write(Str, [u8]) | remove(Str)

// A school's 2026-11-04, as the rows of each file. Its students are the first few `pupils`.
pub data Folder {
  opens: (Str, Str)? = none,       // the morning's cell and the afternoon's, if there's the column
  carry_over: (Str, Str)? = none,  // likewise
  grace: (Str, Str)? = none,       // likewise
  morning_closes: Str = "09:15",
  students: Size = 1,
  arrivals: List<Str> = ["A1,S1,2026-11-04 08:38"],
  departures: List<Str>? = none,
  excuses: List<Str> = [],
  corrections: List<Str> = [],
  edits: List<Edit> = [],
  as_of: Str = "16:00",
  clock: Str = "2027-03-01T09:00",  // the machine's, in UTC
}

fn write_rows(name: Str, heading: Str, rows: [Str]) {
  write_file("school/{name}", "{heading}\n{rows.map(row => "{row}\n").join("")}")
}

fn Folder.write_sessions(self) {
  var heading = "session,starts,roll_closes,ends,present,late,excused,unexcused"
  var morning = "morning,08:45,{@morning_closes},12:00,P,L,E,U"
  var afternoon = "afternoon,13:00,13:15,15:30,P,L,E,U"
  for (column, cells) in [("opens", @opens), ("carry_over", @carry_over), ("grace", @grace)] {
    (first, second) = cells else continue
    heading.add(",{column}")
    morning.add(",{first}")
    afternoon.add(",{second}")
  }

  write_rows("sessions.csv", heading, [morning, afternoon])
}

fn Folder.write_files(self) {
  @write_sessions()
  write_rows("students.csv", "id,name", pupils[..@students])
  write_rows("arrivals.csv", "id,student,time", @arrivals)
  if @departures is some(rows) { write_rows("departures.csv", "id,student,time,note", rows) }
  write_rows("excuses.csv", "id,student,from,to", @excuses)
  write_rows("corrections.csv", "id,kind,record,effective,action,time,from,to", @corrections)
  for change in @edits {
    match change {
      :add_row(name, row) => {
        rows = read_file("school/{name}") else panic("the folder has this file")
        write_file("school/{name}", "{rows}{row}\n")
      }
      :write(name, contents) => write_file("school/{name}", contents)
      :remove(name) => remove_file("school/{name}")
    }
  }
}

// Runs the command line on a new machine, which has this folder as school/.
pub fn Folder.run(self, command: Str) -> CommandResult {
  var outcome: CommandResult? = none
  scenarios.run(main, autostart: false, () => {
    @write_files()
    set_clock(@clock)
    outcome = run_command(command)
  })

  outcome else panic("the command was run")
}

// Codes the folder's day.
pub fn Folder.code(self) -> CommandResult {
  @run("school --date 2026-11-04 --as-of '2026-11-04 {@as_of}'")
}

// Sets the machine's clock to a time in UTC.
fn set_clock(to: Str) {
  moment = time.parse("{to}:00Z") else panic("that's a time")
  scenarios.move_clock(moment - Clock.now())
}

// The whole report on a folder that has one student, from the lines below her name.
pub fn adas_report(lines: [Str]) -> Text {
  "Attendance for 2026-11-04, with the corrections in effect at 2026-11-04 16:00\n\n"
    + "S1 Ada Novak\n{lines.join("\n")}\n"
}

// The result of a run that prints no codes, because of these mistakes in the files.
pub fn refused(problems: [Str]) -> CommandResult {
  CommandResult { exit_code: 1, stderr: problems.map(line => "attendance: {line}\n").join("") }
}

// The result of a run that needs a file which isn't there.
pub fn missing(path: Str) -> CommandResult {
  CommandResult { exit_code: 2, stderr: "attendance: \"{path}\": no such file or folder\n" }
}

// What a run writes to standard error for these warnings.
pub fn warned(warnings: [Str]) -> Text {
  warnings.map(line => "attendance: warning: {line}\n").join("")
}

test "a grace that's a time, is negative or is over an hour stops the run" with scenarios {
  (folder, line, cell) = each(
    (Folder { grace: ("08:50", "0") }, 2, "08:50"),
    (Folder { grace: ("0", "-5") }, 3, "-5"),
    (Folder { grace: ("61", ""), morning_closes: "10:00" }, 2, "61"),
  )
  stderr = "attendance: sessions.csv line {line}: grace is \"{cell}\", "
    + "but should be a whole number of minutes from 0 to 60\n"
  expect folder.code() == CommandResult { exit_code: 1, stderr }
}

test "a child who arrives within their session's grace is present" with scenarios {
  folder = Folder {
    grace: ("5", "2"),
    students: 4,
    arrivals: [
      "A1,S1,2026-11-04 08:45",
      "A2,S2,2026-11-04 08:48",
      "A3,S3,2026-11-04 08:50",
      "A4,S4,2026-11-04 08:50:01",
      "A5,S1,2026-11-04 12:55",
      "A6,S2,2026-11-04 13:00:01",
      "A7,S3,2026-11-04 13:02",
      "A8,S4,2026-11-04 13:03",
    ],
    as_of: "18:00",
  }

  stdout = """
    Attendance for 2026-11-04, with the corrections in effect at 2026-11-04 18:00

    S1 Ada Novak
      morning    P  present: arrived at 08:45
        arrival A1 at 08:45
      afternoon  P  present: arrived at 12:55
        arrival A5 at 12:55

    S2 Ben Okafor
      morning    P  present: arrived at 08:48, within the grace period
        arrival A2 at 08:48
      afternoon  P  present: arrived at 13:00:01, within the grace period
        arrival A6 at 13:00:01

    S3 Chloe Tan
      morning    P  present: arrived at 08:50, within the grace period
        arrival A3 at 08:50
      afternoon  P  present: arrived at 13:02, within the grace period
        arrival A7 at 13:02

    S4 Dev Patel
      morning    L  late: arrived at 08:50:01, after the start at 08:45
        arrival A4 at 08:50:01
      afternoon  L  late: arrived at 13:03, after the start at 13:00
        arrival A8 at 13:03

    """
  expect folder.code() == CommandResult { stdout }
}

test "the morning's grace covers a corrected arrival, but not the afternoon's" with scenarios {
  folder = Folder {
    grace: ("10", ""),
    arrivals: ["A1,S1,2026-11-04 09:05", "A2,S1,2026-11-04 13:01"],
    corrections: ["C1,arrival,A1,2026-11-04 11:00,change,2026-11-04 08:55,,"],
    as_of: "18:00",
  }

  stdout = """
    Attendance for 2026-11-04, with the corrections in effect at 2026-11-04 18:00

    S1 Ada Novak
      morning    P  present: arrived at 08:55, within the grace period
        arrival A1 at 09:05, now at 08:55
          correction C1, effective 11:00: at 08:55 [applies]
      afternoon  L  late: arrived at 13:01, after the start at 13:00
        arrival A2 at 13:01

    """
  expect folder.code() == CommandResult { stdout }
}

test "with a grace, departures, excuses and the opening time still go by the start" with scenarios {
  folder = Folder {
    carry_over: ("", "yes"),
    grace: ("5", "5"),
    students: 3,
    arrivals: [
      "A1,S1,2026-11-04 05:45",
      "A2,S2,2026-11-04 10:00",
      "A3,S3,2026-11-04 08:47",
      "A4,S3,2026-11-04 13:04",
    ],
    departures: ["D1,S1,2026-11-04 08:47,", "D2,S3,2026-11-04 12:05,"],
    excuses: ["E1,S2,2026-11-04 08:50,2026-11-04 10:00"],
    as_of: "18:00",
  }

  stdout = """
    Attendance for 2026-11-04, with the corrections in effect at 2026-11-04 18:00

    S1 Ada Novak
      morning    P  present: arrived at 05:45
        arrival A1 at 05:45
        departure D1 at 08:47
      afternoon  U  unexcused absence: left at 08:47; no excuse from 13:00
        arrival A1 at 05:45
        departure D1 at 08:47

    S2 Ben Okafor
      morning    U  unexcused absence: arrived at 10:00, after roll call closed at 09:15; no excuse from 08:45
        arrival A2 at 10:00
        excuse E1 from 08:50 to 10:00
      afternoon  P  present: arrived at 10:00
        arrival A2 at 10:00

    S3 Chloe Tan
      morning    P  present: arrived at 08:47, within the grace period
        arrival A3 at 08:47
      afternoon  P  present: arrived at 13:04, within the grace period
        arrival A3 at 08:47
        arrival A4 at 13:04
        departure D2 at 12:05

    """
  expect folder.code() == CommandResult { stdout }
}

test "a grace that runs past the close of roll call can't erase an absence" with scenarios {
  folder = Folder {
    grace: ("20", "20"),
    arrivals: ["A1,S1,2026-11-04 09:01", "A2,S1,2026-11-04 13:16"],
  }

  stdout = adas_report([
    "  morning    P  present: arrived at 09:01, within the grace period",
    "    arrival A1 at 09:01",
    "  afternoon  U  unexcused absence: arrived at 13:16, after roll call closed at 13:15; no excuse from 13:00",
    "    arrival A2 at 13:16",
  ])
  expect folder.code() == CommandResult { stdout }
}
