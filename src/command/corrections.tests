// Corrections that tie, or that are still waiting.
import server/scenarios { CommandResult }
import ../main { Folder, adas_report, warned }

with scenarios

fn tie(loser: Str, winner: Str, record: Str) -> Text {
  "corrections {loser} and {winner} to {record} disagree and have the same effective time, "
    + "so the higher id, {winner}, was used"
}

fn waits(correction: Str, until: Str) -> Text {
  "correction {correction} isn't in effect until {until}, so check its effective time"
}

test "each correction is listed with what became of it, and a tie that agrees isn't warned of" {
  folder = Folder {
    arrivals: ["A1,S1,2026-11-04 13:30"],
    excuses: ["E1,S1,2026-11-04,2026-11-04"],
    corrections: [
      "C1,excuse,E1,2026-11-04 09:00,cancel,,,",
      "C10,excuse,E1,2026-11-04 11:00,change,,2026-11-04 08:30,2026-11-04 12:00",
      "C9,excuse,E1,2026-11-04 11:00,change,,2026-11-04 08:30,2026-11-04 12:00",
      "C2,excuse,E1,2026-11-04 15:00,cancel,,,",
    ],
    as_of: "14:00",
  }

  stdout = """
    Attendance for 2026-11-04, with the corrections in effect at 2026-11-04 14:00

    S1 Ada Novak
      morning    E  excused absence: no arrival; all the time missed is excused
        excuse E1 from 00:00 to the end of 2026-11-04, now from 08:30 to 12:00
          correction C1, effective 09:00: cancel [overruled by C10]
          correction C10, effective 11:00: from 08:30 to 12:00 [applies]
          correction C9, effective 11:00: from 08:30 to 12:00 [same as C10]
          correction C2, effective 15:00: cancel [not in effect yet]
      afternoon  U  unexcused absence: arrived at 13:30, after roll call closed at 13:15; no excuse from 13:00
        arrival A1 at 13:30
        excuse E1 from 00:00 to the end of 2026-11-04, now from 08:30 to 12:00, outside this session
          correction C1, effective 09:00: cancel [overruled by C10]
          correction C10, effective 11:00: from 08:30 to 12:00 [applies]
          correction C9, effective 11:00: from 08:30 to 12:00 [same as C10]
          correction C2, effective 15:00: cancel [not in effect yet]

    """
  stderr = warned(["the school day isn't over at 2026-11-04 14:00, so codes may change"])
  expect folder.code() == CommandResult { stdout, stderr }
}

test "an accented letter doesn't make a shorter id win a tie" {
  folder = Folder {
    arrivals: ["A1,S1,2026-11-04 09:40"],
    corrections: [
      "ÉB9,arrival,A1,2026-11-04 11:00,change,2026-11-04 09:30,,",
      "JB10,arrival,A1,2026-11-04 11:00,change,2026-11-04 08:40,,",
    ],
  }

  stdout = adas_report([
    "  morning    P  present: arrived at 08:40",
    "    arrival A1 at 09:40, now at 08:40",
    "      correction ÉB9, effective 11:00: at 09:30 [lost a tie to JB10]",
    "      correction JB10, effective 11:00: at 08:40 [applies]",
    "  afternoon  U  unexcused absence: no arrival; no excuse from 13:00",
  ])
  stderr = warned([tie("ÉB9", "JB10", "arrival A1")])
  expect folder.code() == CommandResult { stdout, stderr }
}

test "every warning reaches standard error, and none goes into the report" {
  folder = Folder {
    students: 3,
    arrivals: ["A1,S1,2026-11-04 08:38"],
    excuses: ["E1,S3,2026-11-04,2026-11-04"],
    corrections: [
      "C1,arrival,A1,2026-11-04,cancel,,,",
      "C2,arrival,A1,2026-11-04,change,2026-11-04 09:00,,",
      "C3,excuse,E1,2026-11-04,change,,2026-11-04,2026-11-05",
      "C4,excuse,E1,2026-11-04,cancel,,,",
    ],
    as_of: "12:00",
  }

  run = folder.code()
  expect run.exit_code == 0 and not run.stdout.contains("warning")
  expect run.stderr == warned([
    "the school day isn't over at 2026-11-04 12:00, so codes may change",
    tie("C1", "C2", "arrival A1"),
    tie("C3", "C4", "excuse E1"),
  ])
}

test "a correction with a mistyped year still waits, but is warned of" {
  folder = Folder {
    arrivals: ["A1,S1,2026-11-04 09:50", "A2,S1,2026-11-04 12:55"],
    corrections: ["C1,arrival,A1,2062-11-04 14:00,change,2026-11-04 08:40,,"],
  }

  stdout = adas_report([
    "  morning    U  unexcused absence: arrived at 09:50, after roll call closed at 09:15; no excuse from 08:45",
    "    arrival A1 at 09:50",
    "      correction C1, effective 2062-11-04 14:00: at 08:40 [not in effect yet]",
    "  afternoon  P  present: arrived at 12:55",
    "    arrival A2 at 12:55",
  ])
  stderr = warned([waits("C1 to arrival A1", "2062-11-04 14:00")])
  expect folder.code() == CommandResult { stdout, stderr }
}

test "a correction is warned of once, just if it's later than the clock and --as-of" {
  moments = ["2026-11-05T09:59", "2026-11-05T10:00", "2026-11-05T10:01"]
  (clock, as_of, has_as_of) = (each(moments), each(moments), each(false, true))
  as_of_option = if has_as_of { "--as-of {as_of}" } else { "" }
  is_ahead = clock < moments[1] and (not has_as_of or as_of < moments[1])

  // Both sessions list E1, and neither lists E2.
  folder = Folder {
    excuses: ["E1,S1,2026-11-04,2026-11-04", "E2,S1,2026-11-03,2026-11-03"],
    corrections: [
      "C3,excuse,E1,2026-11-04 09:00,change,,2026-11-04 08:30,2026-11-04 10:30",
      "C4,excuse,E1,2026-11-05 10:00,cancel,,,",
      "C5,excuse,E2,2062-11-03,cancel,,,",
    ],
    clock,
  }

  run = folder.run("TZ=UTC0 school --date 2026-11-04 {as_of_option}")
  expect run.exit_code == 0 and run.stdout.count("correction C4") == 2
  expect run.stderr
    == if is_ahead { warned([waits("C4 to excuse E1", "2026-11-05 10:00")]) } else { "" }
}
