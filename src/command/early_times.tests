// Times before the morning opens, which were probably typed on the 12-hour clock. An arrival or a
// departure stops the run, and an excuse or an effective time is warned of.
import server/scenarios { CommandResult }
import ../main { Folder, adas_report, refused, warned }

with scenarios

fn too_early(subject: Str) -> Text {
  "{subject}, before the morning opens at 05:45, so check it, and use the 24-hour clock"
}

test "an arrival typed 1:05 for five past one can't wipe out the morning's absence" {
  expect Folder { arrivals: ["A1,S1,2026-11-04 1:05"] }.code()
    == refused([too_early("arrivals.csv: arrival A1 of student S1 is at 01:05")])

  among_others = Folder {
    students: 4,
    arrivals: ["A1,S1,2026-11-04 08:38", "A2,S3,2026-11-04 10:20", "A3,S3,2026-11-04 1:05"],
    excuses: ["E1,S3,2026-11-04 08:30,2026-11-04 10:30"],
  }

  expect among_others.code()
    == refused([too_early("arrivals.csv: arrival A3 of student S3 is at 01:05")])
}

test "every arrival before the morning opens gets a line, and no codes are printed" {
  folder = Folder {
    arrivals: ["A1,S1,2026-11-04 1:05", "A2,S1,2026-11-04 08:40", "A3,S1,2026-11-04 00:00"],
  }

  expect folder.code() == refused([
    too_early("arrivals.csv: arrival A1 of student S1 is at 01:05"),
    too_early("arrivals.csv: arrival A3 of student S1 is at 00:00"),
  ])
}

test "an arrival at the opening time, or early on another day, is fine" {
  (opens, first) = each<((Str, Str)?, Str)>((none, "05:45"), (("05:00", ""), "05:10"))
  first_row = "A1,S1,2026-11-04 {first}"
  folder = Folder {
    opens,
    arrivals: [first_row, "A2,S1,2026-11-04 12:55", "A3,S1,2026-11-03 1:05"],
  }

  stdout = adas_report([
    "  morning    P  present: arrived at {first}",
    "    arrival A1 at {first}",
    "  afternoon  P  present: arrived at 12:55",
    "    arrival A2 at 12:55",
  ])
  expect folder.code() == CommandResult { stdout }
}

test "a morning that opens after it starts stops the run" {
  expect Folder { opens: ("08:46", "") }.code()
    == refused(["sessions.csv line 2: the morning opens after it starts"])
}

test "an early arrival that was corrected is listed under both sessions" {
  folder = Folder {
    arrivals: ["A1,S1,2026-11-04 1:05"],
    corrections: ["C1,arrival,A1,2026-11-04 15:45,change,2026-11-04 13:05,,"],
  }

  stdout = adas_report([
    "  morning    U  unexcused absence: no arrival; no excuse from 08:45",
    "    arrival A1 at 01:05, now at 13:05, outside this session",
    "      correction C1, effective 15:45: at 13:05 [applies]",
    "  afternoon  L  late: arrived at 13:05, after the start at 13:00",
    "    arrival A1 at 01:05, now at 13:05",
    "      correction C1, effective 15:45: at 13:05 [applies]",
  ])
  expect folder.code() == CommandResult { stdout }
}

test "canceling an early arrival lets the run go on, once that's in effect" {
  early = Folder { arrivals: ["A1,S1,2026-11-04 1:05"] }
  canceled = Folder { ..early, corrections: ["C1,arrival,A1,2026-11-04 16:00,cancel,,,"] }
  waiting = Folder { ..early, corrections: ["C1,arrival,A1,2026-11-04 16:01,cancel,,,"] }
  expect canceled.code().exit_code == 0
  expect waiting.code()
    == refused([too_early("arrivals.csv: arrival A1 of student S1 is at 01:05")])
}

test "an arrival that's corrected to before the opening time is blamed on corrections.csv" {
  (opens, time) = each<((Str, Str)?, Str)>((("", ""), "05:44:59"), (none, "00:40"))
  slip = "C1,arrival,A1,2026-11-04 15:45,change,2026-11-04 {time},,"
  overruled = "C2,arrival,A1,2026-11-04 11:00,change,2026-11-04 09:04,,"
  folder = Folder {
    opens,
    students: 4,
    arrivals: ["A1,S4,2026-11-04 09:50", "A2,S4,2026-11-04 12:55"],
    corrections: each<List<Str>>([slip], [slip, overruled]),
  }

  expect folder.code()
    == refused([too_early("corrections.csv: arrival A1 of student S4 is corrected to {time}")])
}

test "a departure typed 1:00 for one o'clock stops the run, until it's corrected" {
  folder = Folder {
    carry_over: each<(Str, Str)?>(none, ("", "yes")),
    departures: ["D1,S1,2026-11-04 1:00,"],
  }

  expect folder.code()
    == refused([too_early("departures.csv: departure D1 of student S1 is at 01:00")])

  correction = "C1,departure,D1,2026-11-04 15:00,change,2026-11-04 13:00,,"
  expect Folder { ..folder, corrections: [correction] }.code().exit_code == 0
}

test "a departure that's corrected to before the opening time is blamed on corrections.csv" {
  folder = Folder {
    departures: ["D1,S1,2026-11-04 12:10,"],
    corrections: ["C1,departure,D1,2026-11-04 14:00,change,2026-11-04 1:10,,"],
  }

  expect folder.code()
    == refused([too_early("corrections.csv: departure D1 of student S1 is corrected to 01:10")])
}

test "an afternoon's excuse typed from 1:00 to 3:30 excuses nothing, but is warned of" {
  folder = Folder { excuses: ["E1,S1,2026-11-04 1:00,2026-11-04 3:30"] }

  stdout = adas_report([
    "  morning    P  present: arrived at 08:38",
    "    arrival A1 at 08:38",
    "  afternoon  U  unexcused absence: no arrival; no excuse from 13:00",
  ])
  stderr = warned([too_early("excuse E1 of student S1 starts at 01:00 and ends at 03:30")])
  expect folder.code() == CommandResult { stdout, stderr }
}

test "an excuse that's corrected to 1:00 to 3:30 is warned of as corrected" {
  folder = Folder {
    excuses: ["E1,S1,2026-11-04 13:00,2026-11-04 14:00"],
    corrections: ["C1,excuse,E1,2026-11-04 14:00,change,,2026-11-04 1:00,2026-11-04 3:30"],
    as_of: "18:00",
  }

  stdout = """
    Attendance for 2026-11-04, with the corrections in effect at 2026-11-04 18:00

    S1 Ada Novak
      morning    P  present: arrived at 08:38
        arrival A1 at 08:38
      afternoon  U  unexcused absence: no arrival; no excuse from 13:00
        excuse E1 from 13:00 to 14:00, now from 01:00 to 03:30, outside this session
          correction C1, effective 14:00: from 01:00 to 03:30 [applies]

    """
  stderr =
    warned([too_early("excuse E1 of student S1, as corrected, starts at 01:00 and ends at 03:30")])
  expect folder.code() == CommandResult { stdout, stderr }
}

test "a correction effective at 2:00 still loses to one at 11:00, but is warned of" {
  folder = Folder {
    arrivals: ["A1,S1,2026-11-04 09:40"],
    corrections: [
      "C1,arrival,A1,2026-11-04 11:00,change,2026-11-04 09:30,,",
      "C2,arrival,A1,2026-11-04 2:00,change,2026-11-04 08:40,,",
    ],
  }

  stdout = adas_report([
    "  morning    U  unexcused absence: arrived at 09:30, after roll call closed at 09:15; no excuse from 08:45",
    "    arrival A1 at 09:40, now at 09:30",
    "      correction C1, effective 11:00: at 09:30 [applies]",
    "      correction C2, effective 02:00: at 08:40 [overruled by C1]",
    "  afternoon  U  unexcused absence: no arrival; no excuse from 13:00",
  ])
  stderr = warned([too_early("correction C2 to arrival A1 is effective at 02:00")])
  expect folder.code() == CommandResult { stdout, stderr }
}
