import csv
import unicode
import ./helpers { period, when }

// Adds these rows to a few valid ones. Records of different kinds share an id, which is allowed.
fn files(
  students: Str = "",
  arrivals: Str = "",
  departures: Str = "",
  excuses: Str = "",
  corrections: Str = "",
) -> Files {
  Files {
    students: "id,name\nS2,Ben\nS1,Ada\n{students}",
    arrivals: "id,student,time\n1,S1,2027-01-06 08:40\n{arrivals}",
    departures: "id,student,time,note\n1,S1,2027-01-06 12:10,sick\n{departures}",
    excuses: "id,student,from,to,note\n1,S2,2027-01-05,2027-01-06,flu\n{excuses}",
    corrections: "id,kind,record,effective,action,time,from,to\n{corrections}",
  }
}

fn problem(files: Files) -> Text {
  _ = read(files) catch e { return e.problems.join("\n") }
  ""
}

test "each record reaches its student, and each correction its record" {
  corrections = """
    C1,arrival,1,2027-01-06 10:00,change,2027-01-06 09:00,,
    C2,Excuse,1,2027-01-06,Cancel,,,
    C3,Departure,1,2027-01-06 15:00,change,2027-01-06 14:10,,
    """
  arrival = Record {
    id: "1",
    original: when("08:40"),
    corrections: [Correction { id: "C1", effective: when("10:00"), value: when("09:00") }],
  }

  departure = Record {
    id: "1",
    original: when("12:10"),
    note: "sick",
    corrections: [Correction { id: "C3", effective: when("15:00"), value: when("14:10") }],
  }

  excuse: Record<Period> = Record {
    id: "1",
    original: period("2027-01-05 00:00", "2027-01-07 00:00"),
    note: "flu",
    corrections: [Correction { id: "C2", effective: when("00:00"), value: none }],
  }

  expect read(files(corrections: corrections)) == [
    Student { id: "S2", name: "Ben", excuses: [excuse] },
    Student { id: "S1", name: "Ada", arrivals: [arrival], departures: [departure] },
  ]
}

test "an id can't be used twice in a file" {
  expect problem(files(students: "S1,Al")) == `students.csv line 4: the id "S1" is used twice`
  expect problem(files(arrivals: "1,S2,2027-01-06 08:40"))
    == `arrivals.csv line 3: the id "1" is used twice`
  expect problem(files(excuses: "1,S1,2027-01-06,2027-01-06,"))
    == `excuses.csv line 3: the id "1" is used twice`
  expect problem(files(corrections: "C1,arrival,1,2027-01-06,cancel,,,\n".repeat(2)))
    == `corrections.csv line 3: the id "C1" is used twice`
}

test "ids that differ only in case are different" {
  students = read(files(students: "s1,Al", arrivals: "2,s1,2027-01-06 08:50"))
  expect students.map(student => student.arrivals.map(record => record.id)) == [[], ["1"], ["2"]]
  expect problem(files(arrivals: "2,s1,2027-01-06 08:50"))
    == `arrivals.csv line 3: there's no student "s1" in students.csv`
}

test "a record for an unknown student, or a correction to an unknown record, is refused" {
  expect problem(files(excuses: "2,S9,2027-01-06,2027-01-06,"))
    == `excuses.csv line 3: there's no student "S9" in students.csv`
  expect problem(files(corrections: "C1,arrival,2,2027-01-06,cancel,,,"))
    == `corrections.csv line 2: there's no arrival "2"`
}

test "an arrival needs its time of day, and an excuse has to last some time" {
  expect problem(files(arrivals: "2,S1,2027-01-06"))
    == `arrivals.csv line 3: time is "2027-01-06", but should be a date and time such as 2027-01-06 08:45`
  expect problem(files(excuses: "2,S1,2027-01-06 10:00,2027-01-06 {each("10:00", "09:00")},"))
    == "excuses.csv line 3: the excuse has to end after it starts"
}

test "a departure is checked as an arrival is" {
  (row, message) = each(
    ("1,S2,2027-01-06 12:10,", `the id "1" is used twice`),
    ("2,S9,2027-01-06 12:10,", `there's no student "S9" in students.csv`),
    (
      "2,S1,2027-01-06,",
      `time is "2027-01-06", but should be a date and time such as 2027-01-06 08:45`,
    ),
    ("Time,id,student,", "this row repeats the column names, so remove it"),
  )
  expect problem(files(departures: row)) == "departures.csv line 3: {message}"
}

test "departures may be left out, but then none can be corrected" {
  expect read(Files { ..files(), departures: none }).all(student => student.departures.is_empty())
  corrected = files(corrections: "C1,departure,1,2027-01-06,cancel,,,")
  expect problem(Files { ..corrected, departures: none })
    == `corrections.csv line 2: there's no departure "1"`
  expect problem(Files { ..files(), departures: "" })
    == "departures.csv: the first line lacks these columns: id, student, time"
}

test "a correction fills in just the columns that it needs" {
  (cells, message) = each(
    ("arrival,1,2027-01-06,change,,,", "the time column is empty"),
    ("excuse,1,2027-01-06,change,,2027-01-06,", "the to column is empty"),
    ("arrival,1,,cancel,,,", "the effective column is empty"),
    ("arrival,1,2027-01-06,cancel,x,,", "the time column has to be empty to cancel an arrival"),
    ("arrival,1,2027-01-06,change,,x,", "the from column has to be empty to change an arrival"),
    ("excuse,1,2027-01-06,change,x,,", "the time column has to be empty to change an excuse"),
    ("departure,1,2027-01-06,change,,,", "the time column is empty"),
    ("departure,1,2027-01-06,cancel,x,,", "the time column has to be empty to cancel a departure"),
    ("departure,1,2027-01-06,change,,,x", "the to column has to be empty to change a departure"),
    ("exit,1,2027-01-06,cancel,,,", `kind is "exit", but should be arrival, departure or excuse`),
    ("excuse,1,2027-01-06,undo,,,", `action is "undo", but should be change or cancel`),
  )
  expect problem(files(corrections: "C1,{cells}")) == "corrections.csv line 2: {message}"
}

test "a correction with a value in any column that doesn't apply is refused" {
  (kind, action, cells, column) = each(
    ("arrival", "cancel", ",2027-01-06,", "from"),
    ("arrival", "cancel", ",,2027-01-06", "to"),
    ("excuse", "cancel", "2027-01-06 09:00,,", "time"),
    ("excuse", "cancel", ",2027-01-06,", "from"),
    ("excuse", "cancel", ",,2027-01-06", "to"),
    ("arrival", "change", "2027-01-06 09:00,,2027-01-06", "to"),
  )
  expect problem(files(corrections: "C1,{kind},1,2027-01-06,{action},{cells}"))
    == "corrections.csv line 2: the {column} column has to be empty to {action} an {kind}"
}

test "a correction can't reach a record of the other kind, or another correction" {
  rows = "C1,arrival,2,2027-01-06,cancel,,,\nC2,excuse,2,2027-01-06,cancel,,,\n"
  expect problem(files(arrivals: "2,S1,2027-01-06 08:50", corrections: rows))
    == `corrections.csv line 3: there's no excuse "2"`
  expect problem(
    files(corrections: "C1,arrival,1,2027-01-06,cancel,,,\nC2,arrival,C1,2027-01-06,cancel,,,")
  ) == `corrections.csv line 3: there's no arrival "C1"`
}

test "only the first file that has bad rows is reported" {
  expect problem(files(arrivals: "2,S1,\n3,,\n", excuses: "2,,,,", corrections: "C1,,,,,,,"))
      .lines()
    == [
      "arrivals.csv line 3: the time column is empty",
      "arrivals.csv line 4: the student column is empty",
    ]
}

type Owner = ann | bo
data Amendment { effective: u8, cancels: Bool, note: Text }
data Written { owner: Owner, kind: Kind, day: u8, note: Text, amendments: List<Amendment> }

// Noon on one of the days around today, as a cell and as it should be read.
fn noon(day: Int) -> (Text, Time) {
  moment = when("2026-12-01 12:00") + day * 86_400
  (wall_clock.show(moment), moment)
}

fn csv_row(cells: [Text]) -> Text {
  var writer = csv.Writer.for_programs(',')
  writer.write_row(cells)
  writer.take_text()
}

// Such a note can't be told from two stray quotes.
fn looks_like_rows(note: Str, columns: Int) -> Bool {
  first = note.char_list().first_where(char => char is '\r' | '\n' or not char.is_space())
  starts_like_a_ditto = first is some(',' | '\r' | '\n') and (note.has('\r') or note.has('\n'))
  starts_like_a_ditto or note.split('\n').list()[1..].any(line => line.count(",") + 1 >= columns)
}

test "a note is refused once a later line of it is as wide as a row" {
  expect problem(files(excuses: "2,S1,2027-01-06,2027-01-06,\"x\n,,,\"")) == ""
  expect problem(files(excuses: "2,S1,2027-01-06,2027-01-06,\"x\n,,,,\""))
    .starts_with("excuses.csv line 3: a quote runs on")
}

test "every row is kept, with its note, whatever its day" (rows: List<Written>) {
  var files = Files {
    students: "id,name\nann,\nbo,\n",
    arrivals: "id,student,time,note\n",
    excuses: "id,student,from,to,note\n",
    corrections: "id,kind,record,effective,action,time,from,to,note\n",
  }

  var departures = "id,student,time,note\n"
  var expected = Owner.all.map(owner => Student { id: owner.name, name: "" })
  for number, row in rows {
    id = "R{number}"
    note: Text = unicode.trim(row.note)
    (from_cell, from) = noon(row.day)
    (to_cell, to) = noon(Int(row.day) + 1)
    var timed = Record<Time> { id, original: from, note }
    var excuse = Record<Period> { id, original: Period { from, to }, note }
    for position, amendment in row.amendments {
      correction_id = "C{number}-{position}"
      (effective_cell, effective) = noon(amendment.effective)
      change = if row.kind is :excuse {
        "change,,{from_cell},{to_cell}"
      } else {
        "change,{to_cell},,"
      }

      action = if amendment.cancels { "cancel,,," } else { change }
      files.corrections.add(
        "{correction_id},{row.kind.name},{id},{effective_cell},{action},{csv_row([amendment.note])}"
      )
      remark: Text = unicode.trim(amendment.note)
      moment: Time? = if amendment.cancels { none } else { to }
      span: Period? = if amendment.cancels { none } else { excuse.original }
      timed.corrections.push(Correction {
        id: correction_id,
        effective,
        value: moment,
        note: remark,
      })

      excuse.corrections.push(Correction {
        id: correction_id,
        effective,
        value: span,
        note: remark,
      })
    }

    edit student = expected[Int(row.owner)]
    match row.kind {
      :arrival => {
        files.arrivals.add(csv_row([id, row.owner.name, from_cell, row.note]))
        student.arrivals.push(timed)
      }
      :departure => {
        departures.add(csv_row([id, row.owner.name, from_cell, row.note]))
        student.departures.push(timed)
      }
      :excuse => {
        files.excuses.add(csv_row([id, row.owner.name, from_cell, to_cell, row.note]))
        student.excuses.push(excuse)
      }
    }
  }

  files.departures = departures
  is_ambiguous = rows.any(row => {
    looks_like_rows(row.note, if row.kind is :excuse { 5 } else { 4 })
      or row.amendments.any(amendment => looks_like_rows(amendment.note, 9))
  })

  if is_ambiguous {
    expect problem(files).contains("a quote runs on")
  } else {
    expect read(files) == expected
  }
}
