// Runs the real main on a simulated machine, for the tests in command/. That has a file for each
// topic. To add a test there, describe a school as a Folder, and compare what its run gives:
//
//   test "an arrival needs a student" {
//     folder = Folder { arrivals: ["A1,,2026-11-04 08:38"] }
//     expect folder.code() == refused(["arrivals.csv line 2: the student column is empty"])
//   }
import server/scenarios { CommandResult, read_file, remove_file, run_command, write_file }

const pupils: [Str] = [
  "S1,Ada Novak", "S2,Ben Okafor", "S3,Chloe Tan", "S4,Dev Patel", "S5,Eve Ward",
]

// A change to the file of that name, for what a Folder's other fields can't say.
pub type Edit = add_row(Str, Str) | write(Str, [u8]) | remove(Str)

// A school's 2026-11-04, as the rows of each file. Its students are the first few `pupils`.
pub data Folder {
  opens: (Str, Str)? = none,       // the morning's cell and the afternoon's, if there's the column
  carry_over: (Str, Str)? = none,  // likewise
  grace: (Str, Str)? = none,       // likewise
  morning_closes: Str = "09:15",
  codes: (Str, Str) = ("P,L,E,U", "P,L,E,U"),  // the morning's and the afternoon's
  students: Size = 1,
  arrivals: List<Str> = ["A1,S1,2026-11-04 08:38"],
  departures: List<Str>? = none,
  excuses: List<Str> = [],
  corrections: List<Str> = [],
  edits: List<Edit> = [],
  as_of: Str = "16:00",
  clock: Str = "2027-03-01T09:00",  // the machine's, in UTC
}

fn write_rows(name: Str, heading: Str, rows: [Str]) {
  write_file("school/{name}", "{heading}\n{rows.map(row => "{row}\n").join("")}")
}

fn Folder.write_sessions(self) {
  var heading = "session,starts,roll_closes,ends,present,late,excused,unexcused"
  var morning = "morning,08:45,{@morning_closes},12:00,{@codes.0}"
  var afternoon = "afternoon,13:00,13:15,15:30,{@codes.1}"
  for (column, cells) in [("opens", @opens), ("carry_over", @carry_over), ("grace", @grace)] {
    (first, second) = cells else continue
    heading.add(",{column}")
    morning.add(",{first}")
    afternoon.add(",{second}")
  }

  write_rows("sessions.csv", heading, [morning, afternoon])
}

fn Folder.write_files(self) {
  @write_sessions()
  write_rows("students.csv", "id,name", pupils[..@students])
  write_rows("arrivals.csv", "id,student,time", @arrivals)
  if @departures is some(rows) { write_rows("departures.csv", "id,student,time,note", rows) }
  write_rows("excuses.csv", "id,student,from,to", @excuses)
  write_rows("corrections.csv", "id,kind,record,effective,action,time,from,to", @corrections)
  for change in @edits {
    match change {
      :add_row(name, row) => {
        rows = read_file("school/{name}") else panic("the folder has this file")
        write_file("school/{name}", "{rows}{row}\n")
      }
      :write(name, contents) => write_file("school/{name}", contents)
      :remove(name) => remove_file("school/{name}")
    }
  }
}

// Runs the command line on a new machine, which has this folder as school/.
pub fn Folder.run(self, command: Str) -> CommandResult {
  var outcome: CommandResult? = none
  scenarios.run(main, autostart: false, () => {
    @write_files()
    set_clock(@clock)
    outcome = run_command(command)
  })

  outcome else panic("the command was run")
}

// Codes the folder's day.
pub fn Folder.code(self) -> CommandResult {
  @run("school --date 2026-11-04 --as-of '2026-11-04 {@as_of}'")
}

// Sets the machine's clock to a time in UTC.
fn set_clock(to: Str) {
  moment = time.parse("{to}:00Z") else panic("that's a time")
  scenarios.move_clock(moment - Clock.now())
}

// The whole report on a folder that has one student, from the lines below her name.
pub fn adas_report(lines: [Str]) -> Text {
  "Attendance for 2026-11-04, with the corrections in effect at 2026-11-04 16:00\n\n"
    + "S1 Ada Novak\n{lines.join("\n")}\n"
}

// The result of a run that prints no codes, because of these mistakes in the files.
pub fn refused(problems: [Str]) -> CommandResult {
  CommandResult { exit_code: 1, stderr: problems.map(line => "attendance: {line}\n").join("") }
}

// The result of a run that needs a file which isn't there.
pub fn missing(path: Str) -> CommandResult {
  CommandResult { exit_code: 2, stderr: "attendance: \"{path}\": no such file or folder\n" }
}

// What a run writes to standard error for these warnings.
pub fn warned(warnings: [Str]) -> Text {
  warnings.map(line => "attendance: warning: {line}\n").join("")
}
