// How a departure undoes an arrival, and adds to the time missed.
import server/scenarios { CommandResult }
import ../main { Folder, warned }

with scenarios

test "a child who signs in and leaves before lessons isn't present" {
  folder = Folder {
    students: 2,
    arrivals: [
      "A1,S1,2026-11-04 08:20",
      "A2,S1,2026-11-04 09:00",
      "A3,S2,2026-11-04 08:40",
      "A4,S2,2026-11-04 12:30",
    ],
    departures: ["D1,S1,2026-11-04 08:30,", "D2,S2,2026-11-04 09:00,", "D3,S2,2026-11-04 12:30,"],
  }

  stdout = """
    Attendance for 2026-11-04, with the corrections in effect at 2026-11-04 16:00

    S1 Ada Novak
      morning    L  late: arrived at 09:00, after the start at 08:45
        arrival A1 at 08:20
        arrival A2 at 09:00
        departure D1 at 08:30
      afternoon  U  unexcused absence: no arrival; no excuse from 13:00

    S2 Ben Okafor
      morning    P  present: arrived at 08:40
        arrival A3 at 08:40
        departure D2 at 09:00
      afternoon  U  unexcused absence: left at 12:30; no excuse from 13:00
        arrival A4 at 12:30
        departure D3 at 12:30

    """
  expect folder.code() == CommandResult { stdout }
}

test "an absent child who leaves again needs an excuse for that time too" {
  folder = Folder {
    carry_over: ("", "no"),
    students: 2,
    arrivals: [
      "A1,S1,2026-11-04 09:50",
      "A2,S1,2026-11-04 11:00",
      "A3,S2,2026-11-04 09:50",
      "A4,S2,2026-11-04 11:00",
    ],
    departures: ["D1,S1,2026-11-04 10:30,", "D2,S2,2026-11-04 10:30,"],
    excuses: [
      "E1,S1,2026-11-04 08:30,2026-11-04 10:00",
      "E2,S2,2026-11-04 08:30,2026-11-04 10:00",
      "E3,S2,2026-11-04 10:30,2026-11-04 11:00",
    ],
  }

  stdout = """
    Attendance for 2026-11-04, with the corrections in effect at 2026-11-04 16:00

    S1 Ada Novak
      morning    U  unexcused absence: arrived at 09:50, after roll call closed at 09:15; no excuse from 10:30
        arrival A1 at 09:50
        arrival A2 at 11:00
        departure D1 at 10:30
        excuse E1 from 08:30 to 10:00
      afternoon  U  unexcused absence: no arrival; no excuse from 13:00

    S2 Ben Okafor
      morning    E  excused absence: arrived at 09:50, after roll call closed at 09:15; all the time missed is excused
        arrival A3 at 09:50
        arrival A4 at 11:00
        departure D2 at 10:30
        excuse E2 from 08:30 to 10:00
        excuse E3 from 10:30 to 11:00
      afternoon  U  unexcused absence: no arrival; no excuse from 13:00

    """
  expect folder.code() == CommandResult { stdout }
}

test "departures are corrected like arrivals, and one with no arrival is warned of" {
  folder = Folder {
    carry_over: ("", "yes"),
    students: 3,
    arrivals: ["A1,S1,2026-11-04 08:38", "A2,S2,2026-11-04 08:38"],
    departures: ["D1,S1,2026-11-04 11:10,", "D2,S2,2026-11-04 12:10,", "D3,S3,2026-11-04 14:00,"],
    corrections: [
      "C1,departure,D1,2026-11-04 15:00,change,2026-11-04 14:10,,",
      "C2,departure,D1,2026-11-04 14:00,cancel,,,",
      "C3,departure,D2,2026-11-04 15:00,cancel,,,",
    ],
  }

  stdout = """
    Attendance for 2026-11-04, with the corrections in effect at 2026-11-04 16:00

    S1 Ada Novak
      morning    P  present: arrived at 08:38
        arrival A1 at 08:38
        departure D1 at 11:10, now at 14:10, outside this session
          correction C1, effective 15:00: at 14:10 [applies]
          correction C2, effective 14:00: cancel [overruled by C1]
      afternoon  P  present: arrived at 08:38
        arrival A1 at 08:38
        departure D1 at 11:10, now at 14:10
          correction C1, effective 15:00: at 14:10 [applies]
          correction C2, effective 14:00: cancel [overruled by C1]

    S2 Ben Okafor
      morning    P  present: arrived at 08:38
        arrival A2 at 08:38
      afternoon  P  present: arrived at 08:38
        arrival A2 at 08:38
        departure D2 at 12:10, now canceled
          correction C3, effective 15:00: cancel [applies]

    S3 Chloe Tan
      morning    U  unexcused absence: no arrival; no excuse from 08:45
      afternoon  U  unexcused absence: no arrival; no excuse from 13:00
        departure D3 at 14:00

    """
  stderr = warned(["departure D3 of student S3 at 14:00 has no arrival before it, so check it"])
  expect folder.code() == CommandResult { stdout, stderr }
}
