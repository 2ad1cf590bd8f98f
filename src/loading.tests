import ./helpers { period, when }

// Adds these rows to a few valid ones. The arrival and the excuse share an id, which is allowed.
fn files(
  students: Str = "",
  arrivals: Str = "",
  excuses: Str = "",
  corrections: Str = "",
) -> Files {
  Files {
    students: "id,name\nS2,Ben\nS1,Ada\n{students}",
    arrivals: "id,student,time\n1,S1,2027-01-06 08:40\n{arrivals}",
    excuses: "id,student,from,to,note\n1,S2,2027-01-05,2027-01-06,flu\n{excuses}",
    corrections: "id,kind,record,effective,action,time,from,to\n{corrections}",
  }
}

fn problem(files: Files) -> Text {
  _ = read(files) catch e { return e.problems.join("\n") }
  ""
}

test "each record reaches its student, and each correction its record" {
  corrections = """
    C1,arrival,1,2027-01-06 10:00,change,2027-01-06 09:00,,
    C2,Excuse,1,2027-01-06,Cancel,,,
    """
  arrival = Record {
    id: "1",
    original: when("08:40"),
    corrections: [Correction { id: "C1", effective: when("10:00"), value: when("09:00") }],
  }

  excuse: Record<Period> = Record {
    id: "1",
    original: period("2027-01-05 00:00", "2027-01-07 00:00"),
    note: "flu",
    corrections: [Correction { id: "C2", effective: when("00:00"), value: none }],
  }

  expect read(files(corrections: corrections)) == [
    Student { id: "S2", name: "Ben", excuses: [excuse] },
    Student { id: "S1", name: "Ada", arrivals: [arrival] },
  ]
}

test "an id can't be used twice in a file" {
  expect problem(files(students: "S1,Al")) == `students.csv line 4: the id "S1" is used twice`
  expect problem(files(arrivals: "1,S2,2027-01-06 08:40"))
    == `arrivals.csv line 3: the id "1" is used twice`
  expect problem(files(corrections: "C1,arrival,1,2027-01-06,cancel,,,\n".repeat(2)))
    == `corrections.csv line 3: the id "C1" is used twice`
}

test "a record for an unknown student, or a correction to an unknown record, is refused" {
  expect problem(files(excuses: "2,S9,2027-01-06,2027-01-06,"))
    == `excuses.csv line 3: there's no student "S9" in students.csv`
  expect problem(files(corrections: "C1,arrival,2,2027-01-06,cancel,,,"))
    == `corrections.csv line 2: there's no arrival "2"`
}

test "an arrival needs its time of day, and an excuse has to last some time" {
  expect problem(files(arrivals: "2,S1,2027-01-06"))
    == `arrivals.csv line 3: time is "2027-01-06", but should be a date and time such as 2027-01-06 08:45`
  expect problem(files(excuses: "2,S1,2027-01-06 10:00,2027-01-06 {each("10:00", "09:00")},"))
    == "excuses.csv line 3: the excuse has to end after it starts"
}

test "a correction fills in just the columns that it needs" {
  (cells, message) = each(
    ("arrival,1,2027-01-06,change,,,", "the time column is empty"),
    ("excuse,1,2027-01-06,change,,2027-01-06,", "the to column is empty"),
    ("arrival,1,,cancel,,,", "the effective column is empty"),
    ("arrival,1,2027-01-06,cancel,x,,", "the time column has to be empty to cancel an arrival"),
    ("arrival,1,2027-01-06,change,,x,", "the from column has to be empty to change an arrival"),
    ("excuse,1,2027-01-06,change,x,,", "the time column has to be empty to change an excuse"),
    ("excuse,1,2027-01-06,undo,,,", `action is "undo", but should be change or cancel`),
  )
  expect problem(files(corrections: "C1,{cells}")) == "corrections.csv line 2: {message}"
}
