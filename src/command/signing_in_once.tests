// A school whose morning arrivals carry over to the afternoon.
import server/scenarios { CommandResult }
import ../main { Folder, missing, refused }

with scenarios

test "a child who signs in once is present all day, unless they go home" {
  folder = Folder {
    carry_over: ("", "yes"),
    students: 3,
    arrivals: ["A1,S1,2026-11-04 08:38", "A2,S2,2026-11-04 09:50", "A3,S3,2026-11-04 08:40"],
    departures: ["D1,S3,2026-11-04 12:10,felt sick"],
    excuses: ["E1,S3,2026-11-04 12:00,2026-11-04 15:30"],
  }

  stdout = """
    Attendance for 2026-11-04, with the corrections in effect at 2026-11-04 16:00

    S1 Ada Novak
      morning    P  present: arrived at 08:38
        arrival A1 at 08:38
      afternoon  P  present: arrived at 08:38
        arrival A1 at 08:38

    S2 Ben Okafor
      morning    U  unexcused absence: arrived at 09:50, after roll call closed at 09:15; no excuse from 08:45
        arrival A2 at 09:50
      afternoon  P  present: arrived at 09:50
        arrival A2 at 09:50

    S3 Chloe Tan
      morning    P  present: arrived at 08:40
        arrival A3 at 08:40
      afternoon  E  excused absence: left at 12:10; all the time missed is excused
        arrival A3 at 08:40
        departure D1 at 12:10 (felt sick)
        excuse E1 from 12:00 to 15:30

    """
  expect folder.code() == CommandResult { stdout }
}

test "a carried arrival stands unless the child left by the start, or went out unrecorded" {
  folder = Folder {
    carry_over: ("", "yes"),
    students: 4,
    arrivals: [
      "A1,S1,2026-11-04 08:38",
      "A2,S2,2026-11-04 08:38",
      "A3,S3,2026-11-04 08:38",
      "A4,S4,2026-11-04 08:38",
      "A5,S3,2026-11-04 13:06",
      "A6,S4,2026-11-04 13:40",
    ],
    departures: ["D1,S1,2026-11-04 13:00,", "D2,S2,2026-11-04 13:01,", "D3,S3,2026-11-04 11:30,"],
  }

  stdout = """
    Attendance for 2026-11-04, with the corrections in effect at 2026-11-04 16:00

    S1 Ada Novak
      morning    P  present: arrived at 08:38
        arrival A1 at 08:38
      afternoon  U  unexcused absence: left at 13:00; no excuse from 13:00
        arrival A1 at 08:38
        departure D1 at 13:00

    S2 Ben Okafor
      morning    P  present: arrived at 08:38
        arrival A2 at 08:38
      afternoon  P  present: arrived at 08:38
        arrival A2 at 08:38
        departure D2 at 13:01

    S3 Chloe Tan
      morning    P  present: arrived at 08:38
        arrival A3 at 08:38
        departure D3 at 11:30
      afternoon  L  late: arrived at 13:06, after the start at 13:00
        arrival A3 at 08:38
        arrival A5 at 13:06
        departure D3 at 11:30

    S4 Dev Patel
      morning    P  present: arrived at 08:38
        arrival A4 at 08:38
      afternoon  U  unexcused absence: arrived at 13:40, after roll call closed at 13:15; no excuse from 13:00
        arrival A4 at 08:38
        arrival A6 at 13:40

    """
  expect folder.code() == CommandResult { stdout }
}

test "a child who stays on for a club is present for the afternoon" {
  folder = Folder {
    carry_over: ("", "yes"),
    students: 5,
    arrivals: [
      "A1,S1,2026-11-04 08:38",
      "A2,S2,2026-11-04 08:39",
      "A3,S3,2026-11-04 08:40",
      "A4,S4,2026-11-04 08:41",
      "A5,S1,2026-11-04 17:00",
      "A6,S2,2026-11-04 15:30",
      "A7,S3,2026-11-04 15:29:59",
      "A8,S4,2026-11-04 17:00",
      "A9,S5,2026-11-04 17:00",
    ],
    departures: ["D1,S4,2026-11-04 12:10,"],
    as_of: "18:00",
  }

  stdout = """
    Attendance for 2026-11-04, with the corrections in effect at 2026-11-04 18:00

    S1 Ada Novak
      morning    P  present: arrived at 08:38
        arrival A1 at 08:38
      afternoon  P  present: arrived at 08:38
        arrival A1 at 08:38
        arrival A5 at 17:00

    S2 Ben Okafor
      morning    P  present: arrived at 08:39
        arrival A2 at 08:39
      afternoon  P  present: arrived at 08:39
        arrival A2 at 08:39
        arrival A6 at 15:30

    S3 Chloe Tan
      morning    P  present: arrived at 08:40
        arrival A3 at 08:40
      afternoon  U  unexcused absence: arrived at 15:29:59, after roll call closed at 13:15; no excuse from 13:00
        arrival A3 at 08:40
        arrival A7 at 15:29:59

    S4 Dev Patel
      morning    P  present: arrived at 08:41
        arrival A4 at 08:41
      afternoon  U  unexcused absence: arrived at 17:00, after roll call closed at 13:15; no excuse from 13:00
        arrival A4 at 08:41
        arrival A8 at 17:00
        departure D1 at 12:10

    S5 Eve Ward
      morning    U  unexcused absence: no arrival; no excuse from 08:45
      afternoon  U  unexcused absence: arrived at 17:00, after roll call closed at 13:15; no excuse from 13:00
        arrival A9 at 17:00

    """
  expect folder.code() == CommandResult { stdout }
}

// Or else a misnamed departures.csv would mark present every child who went home.
test "a school that signs in once has to have departures.csv, even with no rows" {
  folder = Folder { carry_over: ("", "yes"), arrivals: ["A1,S1,2026-11-04 10:20"] }
  expect folder.code() == missing("school/departures.csv")

  run = Folder { ..folder, departures: [] }.code()
  expect run.exit_code == 0 and run.stdout.contains("  afternoon  P  present: arrived at 10:20\n")
}

test "a carry_over in the morning's row stops the run" {
  expect Folder { carry_over: ("yes", ""), departures: [] }.code()
    == refused(["sessions.csv line 2: the carry_over column has to be empty for the morning"])
}
