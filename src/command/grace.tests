// The minutes after a session's start in which an arrival is still present.
import server/scenarios { CommandResult }
import ../main { Folder, adas_report, refused }

with scenarios

test "a child who arrives within their session's grace is present" {
  folder = Folder {
    grace: ("5", "2"),
    students: 4,
    arrivals: [
      "A1,S1,2026-11-04 08:45",
      "A2,S2,2026-11-04 08:48",
      "A3,S3,2026-11-04 08:50",
      "A4,S4,2026-11-04 08:50:01",
      "A5,S1,2026-11-04 12:55",
      "A6,S2,2026-11-04 13:00:01",
      "A7,S3,2026-11-04 13:02",
      "A8,S4,2026-11-04 13:03",
    ],
    as_of: "18:00",
  }

  stdout = """
    Attendance for 2026-11-04, with the corrections in effect at 2026-11-04 18:00

    S1 Ada Novak
      morning    P  present: arrived at 08:45
        arrival A1 at 08:45
      afternoon  P  present: arrived at 12:55
        arrival A5 at 12:55

    S2 Ben Okafor
      morning    P  present: arrived at 08:48, within the grace period
        arrival A2 at 08:48
      afternoon  P  present: arrived at 13:00:01, within the grace period
        arrival A6 at 13:00:01

    S3 Chloe Tan
      morning    P  present: arrived at 08:50, within the grace period
        arrival A3 at 08:50
      afternoon  P  present: arrived at 13:02, within the grace period
        arrival A7 at 13:02

    S4 Dev Patel
      morning    L  late: arrived at 08:50:01, after the start at 08:45
        arrival A4 at 08:50:01
      afternoon  L  late: arrived at 13:03, after the start at 13:00
        arrival A8 at 13:03

    """
  expect folder.code() == CommandResult { stdout }
}

test "the morning's grace covers a corrected arrival, but not the afternoon's" {
  folder = Folder {
    grace: ("10", ""),
    arrivals: ["A1,S1,2026-11-04 09:05", "A2,S1,2026-11-04 13:01"],
    corrections: ["C1,arrival,A1,2026-11-04 11:00,change,2026-11-04 08:55,,"],
    as_of: "18:00",
  }

  stdout = """
    Attendance for 2026-11-04, with the corrections in effect at 2026-11-04 18:00

    S1 Ada Novak
      morning    P  present: arrived at 08:55, within the grace period
        arrival A1 at 09:05, now at 08:55
          correction C1, effective 11:00: at 08:55 [applies]
      afternoon  L  late: arrived at 13:01, after the start at 13:00
        arrival A2 at 13:01

    """
  expect folder.code() == CommandResult { stdout }
}

test "with a grace, departures, excuses and the opening time still go by the start" {
  folder = Folder {
    carry_over: ("", "yes"),
    grace: ("5", "5"),
    students: 3,
    arrivals: [
      "A1,S1,2026-11-04 05:45",
      "A2,S2,2026-11-04 10:00",
      "A3,S3,2026-11-04 08:47",
      "A4,S3,2026-11-04 13:04",
    ],
    departures: ["D1,S1,2026-11-04 08:47,", "D2,S3,2026-11-04 12:05,"],
    excuses: ["E1,S2,2026-11-04 08:50,2026-11-04 10:00"],
    as_of: "18:00",
  }

  stdout = """
    Attendance for 2026-11-04, with the corrections in effect at 2026-11-04 18:00

    S1 Ada Novak
      morning    P  present: arrived at 05:45
        arrival A1 at 05:45
        departure D1 at 08:47
      afternoon  U  unexcused absence: left at 08:47; no excuse from 13:00
        arrival A1 at 05:45
        departure D1 at 08:47

    S2 Ben Okafor
      morning    U  unexcused absence: arrived at 10:00, after roll call closed at 09:15; no excuse from 08:45
        arrival A2 at 10:00
        excuse E1 from 08:50 to 10:00
      afternoon  P  present: arrived at 10:00
        arrival A2 at 10:00

    S3 Chloe Tan
      morning    P  present: arrived at 08:47, within the grace period
        arrival A3 at 08:47
      afternoon  P  present: arrived at 13:04, within the grace period
        arrival A3 at 08:47
        arrival A4 at 13:04
        departure D2 at 12:05

    """
  expect folder.code() == CommandResult { stdout }
}

test "a grace that runs past the close of roll call can't erase an absence" {
  folder = Folder {
    grace: ("20", "20"),
    arrivals: ["A1,S1,2026-11-04 09:01", "A2,S1,2026-11-04 13:16"],
  }

  stdout = adas_report([
    "  morning    P  present: arrived at 09:01, within the grace period",
    "    arrival A1 at 09:01",
    "  afternoon  U  unexcused absence: arrived at 13:16, after roll call closed at 13:15; no excuse from 13:00",
    "    arrival A2 at 13:16",
  ])
  expect folder.code() == CommandResult { stdout }
}

test "a grace that's a time, is negative or is over an hour stops the run" {
  (folder, line, cell) = each(
    (Folder { grace: ("08:50", "0") }, 2, "08:50"),
    (Folder { grace: ("0", "-5") }, 3, "-5"),
    (Folder { grace: ("61", ""), morning_closes: "10:00" }, 2, "61"),
  )
  expect folder.code() == refused([
    "sessions.csv line {line}: grace is \"{cell}\", "
      + "but should be a whole number of minutes from 0 to 60",
  ])
}
