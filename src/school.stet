// Reads the school's session times and codes.
import time { Date }
import ./marks { Mark }
import ./sheet { BadFile, BadRow, Row }
import ./timetable { Day, Hours, Session }
import ./wall_clock { Time }

pub const file = "sessions.csv"

const columns: [Str] = [
  "session", "starts", "roll_closes", "ends", "present", "late", "excused", "unexcused",
]

data Codes { present: Text, late: Text, excused: Text, unexcused: Text }

// Each session has its own codes, since many registers show "present" as / and then \.
pub type School { pub readonly day: Day, morning_codes: Codes, afternoon_codes: Codes }

pub fn School.code(self, session: Session, mark: Mark) -> Text {
  codes = if session is :morning { @morning_codes } else { @afternoon_codes }
  match mark {
    :present => codes.present
    :late => codes.late
    :excused => codes.excused
    :unexcused => codes.unexcused
  }
}

fn read_time(row: Row, column: Str, date: Date) -> Time {
  clock = row.parsed(column, "a time such as 08:45", wall_clock.parse_time_of_day)
  wall_clock.at(date, clock)
}

fn read_hours(row: Row, date: Date) -> Hours {
  starts = read_time(row, "starts", date)
  roll_closes = read_time(row, "roll_closes", date)
  ends = read_time(row, "ends", date)
  if roll_closes < starts {
    fail BadRow { message: "roll call closes before the session starts" }
  }

  if roll_closes >= ends {
    fail BadRow { message: "roll call has to close before the session ends" }
  }

  Hours { starts, roll_closes, ends }
}

fn read_codes(row: Row) -> Codes {
  Codes {
    present: row.required("present"),
    late: row.required("late"),
    excused: row.required("excused"),
    unexcused: row.required("unexcused"),
  }
}

fn bad_file(message: Str) -> BadFile { BadFile { problems: ["{file}: {message}"] } }

pub fn read(text: Str, date: Date) -> School {
  var sessions = Map<Session, (Hours, Codes)>()
  sheet.each_row(file, text, columns, row => {
    session =
      row.parsed("session", "morning or afternoon", cell => Session.from_name(cell.lower_ascii()))
    if sessions.has(session) {
      fail BadRow { message: "the {session.name} is listed twice" }
    }

    sessions[session] = (read_hours(row, date), read_codes(row))
  })

  (morning, morning_codes) = sessions.get(:morning) else fail bad_file("the morning is missing")
  (afternoon, afternoon_codes) =
    sessions.get(:afternoon) else fail bad_file("the afternoon is missing")
  if afternoon.starts < morning.ends {
    fail bad_file("the afternoon starts before the morning ends")
  }

  span = wall_clock.whole_day(date)
  if morning.starts < span.from or afternoon.ends > span.to { panic("every time is on this date") }
  School { day: Day { span, morning, afternoon }, morning_codes, afternoon_codes }
}
