// Files that are missing, have bad rows or are untidy. Stray quotes have their own tests.
import server/scenarios { CommandResult }
import ../main { Folder, missing, refused }

with scenarios

// The five files that every school has.
const required_files: [Str] = [
  "sessions.csv", "students.csv", "arrivals.csv", "excuses.csv", "corrections.csv",
]

// Each of the five files has a good row here.
fn full_folder() -> Folder {
  Folder {
    students: 2,
    arrivals: ["A1,S1,2026-11-04 08:38", "A2,S2,2026-11-04 09:50"],
    excuses: ["E1,S2,2026-11-04,2026-11-04"],
    corrections: ["C1,arrival,A2,2026-11-04 11:00,change,2026-11-04 09:40,,"],
  }
}

fn expect_same_report(folder: Folder) {
  stdout = full_folder().code().stdout
  expect stdout.contains("  morning    E  excused absence: arrived at 09:40,")
  expect folder.code() == CommandResult { stdout }
}

test "the folder, and each of the five files, has to be there" {
  name = each(required_files)
  expect Folder { edits: [:remove(name)] }.code() == missing("school/{name}")
  expect Folder {}.run("elsewhere") == missing("elsewhere/sessions.csv")
}

test "a departures.csv with no rows changes nothing" {
  expect_same_report(Folder { ..full_folder(), departures: [] })
}

test "a line of spaces, or a space before a quoted cell, doesn't stop the run" {
  expect_same_report(Folder { ..full_folder(), edits: [:add_row("arrivals.csv", each(" ", ","))] })

  excuses = """
    id,student,from,to,note
    E1,S2,2026-11-04,2026-11-04,
    E2, S1, 2026-11-03, 2026-11-03, "cough, cold"

    """
  expect_same_report(Folder { ..full_folder(), edits: [:write("excuses.csv", excuses)] })
}

test "files are read as a spreadsheet saves them" {
  students = "\u{feff}Name,ID,Class\r\n\"Okafor, Ben\",S2,4B\r\n,,\r\n, S1 ,4B\r\n"
  arrivals = "\u{feff}Time,Student,ID,Note\r\n2026-11-04 8:30,S1,A1,\r\n\r\n"
    + "2026-11-04T08:45:01,S2,A2, \"bus, again\"\r\n"
  folder = Folder {
    edits: [:write("students.csv", students), :write("arrivals.csv", arrivals)],
    as_of: "18:00",
  }

  stdout = """
    Attendance for 2026-11-04, with the corrections in effect at 2026-11-04 18:00

    S2 Okafor, Ben
      morning    L  late: arrived at 08:45:01, after the start at 08:45
        arrival A2 at 08:45:01 (bus, again)
      afternoon  U  unexcused absence: no arrival; no excuse from 13:00

    S1
      morning    P  present: arrived at 08:30
        arrival A1 at 08:30
      afternoon  U  unexcused absence: no arrival; no excuse from 13:00

    """
  expect folder.code() == CommandResult { stdout }
}

test "one bad row in any file stops the run, even if it's for another day" {
  (name, row, problem) = each(
    (
      "sessions.csv",
      "evening,,,,,,,",
      `line 4: session is "evening", but should be morning or afternoon`,
    ),
    ("students.csv", ",Eve", "line 4: the id column is empty"),
    ("arrivals.csv", "A8,,2020-02-03 08:30", "line 4: the student column is empty"),
    ("departures.csv", "D1,,2020-02-03 12:10,", "line 2: the student column is empty"),
    ("excuses.csv", "E2,S1,2020-02-03,", "line 3: the to column is empty"),
    ("corrections.csv", "C4,,A1,2020-02-03,cancel,,,", "line 3: the kind column is empty"),
  )
  folder = Folder { ..full_folder(), departures: [], edits: [:add_row(name, row)] }
  expect folder.code() == refused(["{name} {problem}"])
}

test "bad rows are all reported, and no codes are printed" {
  folder = Folder { arrivals: ["A1,\"S\n9\",2026-11-04 08:00", ",S1,"] }

  expect folder.code() == refused([
    "arrivals.csv line 2: there's no student \"S\u{fffd}9\" in students.csv",
    "arrivals.csv line 4: the id column is empty",
  ])
}

test "a departure's id and student are checked, whatever its day" {
  folder = Folder {
    departures: ["D1,S1,2026-11-04 12:10,", "D1,S1,2026-11-04 14:10,", "D2,S9,2026-11-03 12:10,"],
  }

  expect folder.code() == refused([
    `departures.csv line 3: the id "D1" is used twice`,
    `departures.csv line 4: there's no student "S9" in students.csv`,
  ])
}

test "a code that's shared by an absence and a child who came stops the run" {
  expect Folder { codes: ("P,L,E,U", "P,L,E,L") }.code() == refused([
    `sessions.csv line 3: "L" is the code both for an absence and for present or late, so change one`,
  ])
}

fn repeated_heading(file: Str, line: Int) -> CommandResult {
  refused(["{file} line {line}: this row repeats the column names, so remove it"])
}

test "a pasted heading doesn't become a student" {
  pasted = each("id,name\nS2,Ben Okafor", "ID,Name\nS2,Ben Okafor")
  expect Folder { edits: [:add_row("students.csv", pasted)] }.code()
    == repeated_heading("students.csv", 3)
}

test "a repeated heading is a bad row in each of the five files" {
  (name, heading, line) = each(
    ("sessions.csv", "session,starts,roll_closes,ends,present,late,excused,unexcused", 4),
    ("students.csv", "id,name", 4),
    ("arrivals.csv", "id,student,time", 4),
    ("excuses.csv", "id,student,from,to", 3),
    ("corrections.csv", "id,kind,record,effective,action,time,from,to", 3),
  )
  row = "{each("", "\u{feff}")}{heading}"
  expect Folder { ..full_folder(), edits: [:add_row(name, row)] }.code()
    == repeated_heading(name, line)
}
