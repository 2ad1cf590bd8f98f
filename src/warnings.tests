import ./helpers { period, when }
import ./records { Correction }
import ./report { correction, report_on }
import ./wall_clock { Period }

test "a tie over an excuse is warned of once, though both sessions list it" {
  excuse: Record<Period> = Record {
    id: "E1",
    original: period("08:00", "16:00"),
    corrections: [
      Correction { id: "C1", effective: when("11:00"), value: none },
      Correction { id: "C2", effective: when("11:00"), value: period("09:00", "16:00") },
    ],
  }

  arrival = Record { id: "A1", original: when("08:40") }
  student = Student { id: "S1", name: "Ada", arrivals: [arrival], excuses: [excuse] }
  expect report_on(student).warnings.keys() == [
    "corrections C1 and C2 to excuse E1 disagree and have the same effective time, so the higher id, C2, was used",
  ]
}

test "just a departure with no arrival before it that day is warned of" {
  arrivals = [
    Record { id: "A1", original: when("2027-01-05 08:40") },
    Record { id: "A2", original: when("08:40"), corrections: [correction("C1", "11:00", none)] },
    Record { id: "A3", original: when("10:00") },
  ]

  departures = [
    Record { id: "D1", original: when("09:59:59") },
    Record { id: "D2", original: when("10:00") },
    Record { id: "D3", original: when("14:00") },
    Record { id: "D4", original: when("2027-01-04 09:00") },
    Record { id: "D5", original: when("09:00"), corrections: [correction("C2", "11:00", none)] },
    Record {
      id: "D6",
      original: when("13:00"),
      corrections: [correction("C3", "11:00", when("09:00"))],
    },
  ]

  expect report_on(Student { id: "S1", name: "Ada", arrivals, departures }).warnings.keys() == [
    "departure D1 of student S1 at 09:59:59 has no arrival before it, so check it",
    "departure D6 of student S1 at 09:00 has no arrival before it, so check it",
  ]
}

// Returns the warnings that say to use the 24-hour clock, when the morning opens at 05:45.
fn doubts_about(excuse: Record<Period>) -> List<Text> {
  warnings = report_on(Student { id: "S1", name: "Ada", excuses: [excuse] }).warnings
  warnings.keys().filter(warning => warning.contains("24-hour clock"))
}

test "a time is doubtful from a second after midnight until a second before the morning opens" {
  (clock, is_warned_of) = each(
    ("00:00", false),
    ("00:00:01", true),
    ("05:44:59", true),
    ("05:45", false),
    ("23:59:59", false),
  )
  date = each("1969-12-30", "2027-01-05", "2027-01-06", "2027-01-07", "9999-12-30")
  moment = "{date} {clock}"
  for original in [period("1900-01-01 12:00", moment), period(moment, "9999-12-31 12:00")] {
    doubts = doubts_about(Record { id: "E1", original })
    expect doubts.size == if is_warned_of and date == "2027-01-06" { 1 } else { 0 }
    expect doubts.all(doubt => doubt.contains("E1") and doubt.contains(" at {clock},"))
  }

  // Both sessions list this correction.
  canceled = Correction<Period> { id: "C1", effective: when(moment), value: none }
  doubts =
    doubts_about(Record { id: "E1", original: period("08:00", "16:00"), corrections: [canceled] })
  expect doubts.size == if is_warned_of { 1 } else { 0 }
  expect doubts.all(doubt => doubt.contains("C1") and doubt.contains(" {clock},"))
}
