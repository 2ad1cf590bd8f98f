import ./helpers { school_day, sessions_csv, today, when }

fn problem_in(text: Str) -> Text {
  _ = read(text, today()) catch e { return e.problems.join("\n") }
  ""
}

fn problem_after(old_text: Str, new_text: Str) -> Text {
  problem_in(sessions_csv.replace(old_text, new_text))
}

// Returns `sessions_csv` with one more column, and that column's two cells.
fn with_column(name: Str, morning: Str, afternoon: Str) -> Text {
  sessions_csv
    .replace("session,", "session,{name},")
    .replace("morning,", "morning,{morning},")
    .replace("afternoon,", "afternoon,{afternoon},")
}

test "the school's times and each session's codes are read" {
  school = read(sessions_csv, today())
  expect school.day == school_day()
  expect Mark.all.map(mark => school.code(:morning, mark)) == ["AM", "L", "E", "U"]
  expect Mark.all.map(mark => school.code(:afternoon, mark)) == ["PM", "l", "e", "u"]
}

test "roll call may close at the start, and there needn't be a lunch break" {
  expect problem_after("09:15", "08:45") == ""
  expect problem_after("12:00", "13:00") == ""
}

test "times that are out of order are refused" {
  expect problem_after("09:15", "08:44")
    == "sessions.csv line 2: roll call closes before the session starts"
  expect problem_after("09:15", "12:00")
    == "sessions.csv line 2: roll call has to close before the session ends"
  expect problem_after("12:00", "13:01")
    == "sessions.csv: the afternoon starts before the morning ends"
}

test "each session is listed once, with all its codes" {
  expect problem_after("afternoon", "Morning") == "sessions.csv line 3: the morning is listed twice"
  expect problem_after("afternoon,13:00,13:15,15:30,PM,l,e,u", "")
    == "sessions.csv: the afternoon is missing"
  expect problem_after(",L,", ",,") == "sessions.csv line 2: the late column is empty"
  expect problem_after(",AM,", ",,") == "sessions.csv line 2: the present column is empty"
  expect problem_after(",E,", ",,") == "sessions.csv line 2: the excused column is empty"
  expect problem_after(",U", ",") == "sessions.csv line 2: the unexcused column is empty"
}

test "a row counts as its session's once its times and codes are read, whatever its other cells" {
  rows = with_column("opens", "09:00", "")
  second_morning = "morning,,08:45,09:15,12:00,P,L,E,U\n"
  expect problem_in(rows + second_morning).lines() == [
    "sessions.csv line 2: the morning opens after it starts",
    "sessions.csv line 4: the morning is listed twice",
  ]
  expect problem_in(rows.replace(",AM,", ",,") + second_morning)
    == "sessions.csv line 2: the present column is empty"
}

test "the morning may open at any time from midnight to its start" {
  opens = each("00:00", "5:00", "07:30:15", "08:45")
  expect read(with_column("opens", opens, ""), today()).day
    == Day { ..school_day(), opens: when(opens) }
}

test "by default, the morning opens three hours before it starts, but not before midnight" {
  text = each("{sessions_csv}", with_column("opens", "", ""), with_column("opens", " ", " "))
  (starts, opens) = each(
    ("08:45", "05:45"),
    ("03:00:01", "00:00:01"),
    ("03:00", "00:00"),
    ("02:59:59", "00:00"),
    ("00:00", "00:00"),
  )
  expect read(text.replace("08:45", starts), today()).day.opens == when(opens)
}

test "an opening time that's too late, isn't a time or is the afternoon's is refused" {
  (morning, afternoon, problem) = each(
    ("08:45:01", "", "line 2: the morning opens after it starts"),
    ("7am", "", `line 2: opens is "7am", but should be a time such as 08:45`),
    ("07:00", "12:00", "line 3: the opens column has to be empty for the afternoon"),
    ("", "-", "line 3: the opens column has to be empty for the afternoon"),
  )
  expect problem_in(with_column("opens", morning, afternoon)) == "sessions.csv {problem}"
}

test "arrivals carry over just if the afternoon's cell says yes" {
  (cell, carries_over) =
    each(("yes", true), (" YES ", true), ("no", false), ("No", false), ("", false))
  expect read(with_column("carry_over", "", cell), today()).day
    == Day { ..school_day(), carries_over }
}

test "any other word for carry_over, or any in the morning's cell, is refused" {
  (morning, afternoon, problem) = each(
    ("", "y", `line 3: carry_over is "y", but should be yes or no`),
    ("yes", "yes", "line 2: the carry_over column has to be empty for the morning"),
    ("no", "", "line 2: the carry_over column has to be empty for the morning"),
  )
  expect problem_in(with_column("carry_over", morning, afternoon)) == "sessions.csv {problem}"
}

test "each session has its own grace, which moves none of the day's times" {
  (cell, grace_minutes) =
    each<(Str, GraceMinutes)>(("", 0), (" ", 0), ("0", 0), (" 5 ", 5), ("007", 7), ("60", 60))
  day = school_day()
  expect read(with_column("grace", cell, ""), today()).day
    == Day { ..day, morning: Hours { ..day.morning, grace_minutes } }
  expect read(with_column("grace", "", cell), today()).day
    == Day { ..day, afternoon: Hours { ..day.afternoon, grace_minutes } }
}

test "a grace that isn't 0 to 60, in digits alone, is refused" {
  cell = each(
    "61",
    "-5",
    "-0",
    "+5",
    "5.0",
    "1e1",
    "1_0",
    "1 0",
    "5m",
    "08:50",
    "five",
    "18446744073709551621",
  )
  problem = "grace is \"{cell}\", but should be a whole number of minutes from 0 to 60"
  expect problem_in(with_column("grace", cell, "")) == "sessions.csv line 2: {problem}"
  expect problem_in(with_column("grace", "", cell)) == "sessions.csv line 3: {problem}"
}

// The other session's codes are P, P, A and A, so it's never compared with this one.
test "a row is refused just if an absence shares a code with present or late" {
  session = each(Session.all)
  choices = ["P", "p", "A"]
  codes: List<Str> = [each(choices), each(choices), each(choices), each(choices)]
  (morning, afternoon) = if session is :morning {
    (codes.join(","), "P,P,A,A")
  } else {
    ("P,P,A,A", codes.join(" , "))
  }

  text = sessions_csv.replace("AM,L,E,U", morning).replace("PM,l,e,u", afternoon)
  if Set.of(codes[..2]).has_any(Set.of(codes[2..])) {
    problem = problem_in(text)
    expect problem.starts_with("sessions.csv line {Int(session) + 2}: ")
    expect problem.contains("both for an absence and for present or late")
  } else {
    school = read(text, today())
    expect Mark.all.map(mark => school.code(session, mark)).join(",") == codes.join(",")
  }
}

test "codes that the report would print alike count as shared" {
  expect problem_after("AM,L,E,U", "P\u{1},L,E,P\u{2}").starts_with("sessions.csv line 2: ")
}
