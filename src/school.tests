import ./helpers { school_day, sessions_csv, today }

fn problem_after(old_text: Str, new_text: Str) -> Text {
  _ = read(sessions_csv.replace(old_text, new_text), today()) catch e {
    return e.problems.join("\n")
  }

  ""
}

test "the school's times and each session's codes are read" {
  school = read(sessions_csv, today())
  expect school.day == school_day()
  expect Mark.all.map(mark => school.code(:morning, mark)) == ["AM", "L", "E", "U"]
  expect Mark.all.map(mark => school.code(:afternoon, mark)) == ["PM", "l", "e", "u"]
}

test "roll call may close at the start, and there needn't be a lunch break" {
  expect problem_after("09:15", "08:45") == ""
  expect problem_after("12:00", "13:00") == ""
}

test "times that are out of order are refused" {
  expect problem_after("09:15", "08:44")
    == "sessions.csv line 2: roll call closes before the session starts"
  expect problem_after("09:15", "12:00")
    == "sessions.csv line 2: roll call has to close before the session ends"
  expect problem_after("12:00", "13:01")
    == "sessions.csv: the afternoon starts before the morning ends"
}

test "each session is listed once, with all its codes" {
  expect problem_after("afternoon", "Morning") == "sessions.csv line 3: the morning is listed twice"
  expect problem_after("afternoon,13:00,13:15,15:30,PM,l,e,u", "")
    == "sessions.csv: the afternoon is missing"
  expect problem_after(",L,", ",,") == "sessions.csv line 2: the late column is empty"
  expect problem_after(",AM,", ",,") == "sessions.csv line 2: the present column is empty"
  expect problem_after(",E,", ",,") == "sessions.csv line 2: the excused column is empty"
  expect problem_after(",U", ",") == "sessions.csv line 2: the unexcused column is empty"
}
