import ./helpers { period, sessions_csv, today, when }
import ./records { Correction, Record }

pub fn report_on(student: Student) -> Report {
  write(school.read(sessions_csv, today()), [student], as_of: when("16:00"), now: when("16:00"))
}

// The lines below the student's name.
fn sessions_of(student: Student) -> Text { report_on(student).text.lines()[3..].join("\n") }

pub fn correction(id: Str, effective: Str, value: Time?) -> Correction<Time> {
  Correction { id, effective: when(effective), value }
}

test "each code comes with the records of its own session" {
  student = Student {
    id: "S1",
    name: "Ada",
    arrivals: [
      Record { id: "A0", original: when("2027-01-05 08:30") },
      Record { id: "A1", original: when("10:00") },
      Record { id: "A2", original: when("13:05"), note: "choir" },
    ],
    excuses: [Record { id: "E1", original: period("08:00", "13:00"), note: "dentist" }],
  }

  expect report_on(student).text == """
    Attendance for 2027-01-06, with the corrections in effect at 2027-01-06 16:00

    S1 Ada
      morning    E  excused absence: arrived at 10:00, after roll call closed at 09:15; all the time missed is excused
        arrival A1 at 10:00
        excuse E1 from 08:00 to 13:00 (dentist)
      afternoon  l  late: arrived at 13:05, after the start at 13:00
        arrival A2 at 13:05 (choir)

    """
}

test "departures are listed between the arrivals and the excuses, in their file's order" {
  student = Student {
    id: "S1",
    name: "Ada",
    arrivals: [Record { id: "A1", original: when("08:40") }],
    departures: [
      Record { id: "D1", original: when("11:59:59"), note: "sick" },
      Record { id: "D2", original: when("12:00") },
      Record { id: "D3", original: when("10:00") },
      Record { id: "D4", original: when("2027-01-05 10:00") },
    ],
    excuses: [Record { id: "E1", original: period("10:00", "12:00") }],
  }

  expect sessions_of(student).lines() == [
    "  morning    AM  present: arrived at 08:40",
    "    arrival A1 at 08:40",
    "    departure D1 at 11:59:59 (sick)",
    "    departure D3 at 10:00",
    "    excuse E1 from 10:00 to 12:00",
    "  afternoon  u  unexcused absence: no arrival; no excuse from 13:00",
    "    departure D2 at 12:00",
  ]
}

test "a record that was moved is shown in both sessions" {
  moved = Record {
    id: "A1",
    original: when("08:40"),
    corrections: [correction("C1", "14:00", when("12:40"))],
  }

  expect sessions_of(Student { id: "S1", name: "Ada", arrivals: [moved] }).lines() == [
    "  morning    U  unexcused absence: no arrival; no excuse from 08:45",
    "    arrival A1 at 08:40, now at 12:40, outside this session",
    "      correction C1, effective 14:00: at 12:40 [applies]",
    "  afternoon  PM  present: arrived at 12:40",
    "    arrival A1 at 08:40, now at 12:40",
    "      correction C1, effective 14:00: at 12:40 [applies]",
  ]
}

test "every correction is shown with what became of it, and a tie is warned of" {
  record = Record {
    id: "A1",
    original: when("08:40"),
    corrections: [
      correction("C1", "11:00", when("09:00")),
      correction("C2", "11:00", none),
      correction("C3", "11:00", none),
      correction("C4", "10:00", when("08:50")),
      correction("C5", "2027-01-07 09:00", when("08:30")),
    ],
  }

  student = Student { id: "S1", name: "Ada", arrivals: [record] }
  expect sessions_of(student).lines() == [
    "  morning    U  unexcused absence: no arrival; no excuse from 08:45",
    "    arrival A1 at 08:40, now canceled",
    "      correction C1, effective 11:00: at 09:00 [lost a tie to C3]",
    "      correction C2, effective 11:00: cancel [same as C3]",
    "      correction C3, effective 11:00: cancel [applies]",
    "      correction C4, effective 10:00: at 08:50 [overruled by C3]",
    "      correction C5, effective 2027-01-07 09:00: at 08:30 [not in effect yet]",
    "  afternoon  u  unexcused absence: no arrival; no excuse from 13:00",
  ]
  expect report_on(student).warnings.keys() == [
    "nobody arrived on 2027-01-06, so check the date",
    "corrections C1 and C3 to arrival A1 disagree and have the same effective time, so the higher id, C3, was used",
    "correction C5 to arrival A1 isn't in effect until 2027-01-07 09:00, so check its effective time",
  ]
}

test "every excuse that reaches a session is listed, with the first moment that none covers" {
  excuses = [
    Record { id: "E1", original: period("11:00", "13:00:01") },
    Record { id: "E2", original: period("08:00", "09:30") },
    Record { id: "E3", original: period("09:30", "10:15") },
    Record { id: "E4", original: period("12:00", "13:00") },
  ]

  expect sessions_of(Student { id: "S1", name: "Ada", excuses }).lines() == [
    "  morning    U  unexcused absence: no arrival; no excuse from 10:15",
    "    excuse E1 from 11:00 to 13:00:01",
    "    excuse E2 from 08:00 to 09:30",
    "    excuse E3 from 09:30 to 10:15",
    "  afternoon  u  unexcused absence: no arrival; no excuse from 13:00:01",
    "    excuse E1 from 11:00 to 13:00:01",
  ]
}

test "every arrival of the day is listed, even after school, and the reason names the first" {
  arrivals = [
    Record { id: "A1", original: when("23:59:59") },
    Record { id: "A2", original: when("15:30") },
    Record { id: "A3", original: when("2027-01-07 00:00") },
  ]

  expect sessions_of(Student { id: "S1", name: "Ada", arrivals }).lines() == [
    "  morning    U  unexcused absence: no arrival; no excuse from 08:45",
    "  afternoon  u  unexcused absence: arrived at 15:30, after roll call closed at 13:15; no excuse from 13:00",
    "    arrival A1 at 23:59:59",
    "    arrival A2 at 15:30",
  ]
}

test "no name or note can add a line" (text: Text) {
  arrival = Record { id: "{text}\n", original: when("08:40"), note: "\n{text}" }
  expect report_on(Student { id: text, name: "a\nb{text}", arrivals: [arrival] }).text.lines().size
    == 6
}
