// Reads the school's session times and codes.
import printf
import time { Date }
import ./marks { Mark }
import ./sheet { BadFile, BadRow, Row }
import ./timetable { Day, GraceMinutes, Hours, Session }
import ./wall_clock { Time }

pub const file = "sessions.csv"

const columns: [Str] = [
  "session", "starts", "roll_closes", "ends", "present", "late", "excused", "unexcused",
]

// Unless the school says otherwise, the morning opens this long before it starts.
const default_seconds_open = 3 * 60 * 60

type Codes { present: Text, late: Text, excused: Text, unexcused: Text }
  claim @present != @excused and @present != @unexcused
  claim @late != @excused and @late != @unexcused

// Each session has its own codes, since many registers show "present" as / and then \.
pub type School { pub readonly day: Day, morning_codes: Codes, afternoon_codes: Codes }

pub fn School.code(self, session: Session, mark: Mark) -> Text {
  codes = if session is :morning { @morning_codes } else { @afternoon_codes }
  match mark {
    :present => codes.present
    :late => codes.late
    :excused => codes.excused
    :unexcused => codes.unexcused
  }
}

// Within a session, no absent child gets the same code as one who's present or late.
pub proof fn absences_have_their_own_codes(
  school: School,
  session: Session,
  came: Mark,
  absent: Mark,
) {
  require came is :present | :late, absent is :excused | :unexcused

  claim school.code(session, came) != school.code(session, absent)
}

fn read_time(row: Row, column: Str, date: Date) -> Time {
  claim if succeeds { wall_clock.whole_day(date).has(result) }

  clock = row.parsed(column, "a time such as 08:45", wall_clock.parse_time_of_day)
  wall_clock.at(date, clock)
}

fn read_grace(row: Row) -> GraceMinutes {
  if row.optional("grace").is_empty() { return 0 }
  row.parsed("grace", "a whole number of minutes from 0 to 60", cell => {
    GraceMinutes.of(try cell.parse_digits(10))
  })
}

fn read_hours(row: Row, date: Date) -> Hours {
  claim if succeeds {
    wall_clock.whole_day(date).has(result.starts) and wall_clock.whole_day(date).has(result.ends)
  }

  starts = read_time(row, "starts", date)
  roll_closes = read_time(row, "roll_closes", date)
  ends = read_time(row, "ends", date)
  if roll_closes < starts {
    fail BadRow { message: "roll call closes before the session starts" }
  }

  if roll_closes >= ends {
    fail BadRow { message: "roll call has to close before the session ends" }
  }

  Hours { starts, roll_closes, ends, grace_minutes: read_grace(row) }
}

fn read_opening(row: Row, starts: Time, date: Date) -> Time {
  claim if succeeds and wall_clock.whole_day(date).has(starts) {
    wall_clock.whole_day(date).from <= result <= starts
  }

  if row.optional("opens").is_empty() {
    return max(starts - default_seconds_open, wall_clock.whole_day(date).from)
  }

  opens = read_time(row, "opens", date)
  if opens > starts { fail BadRow { message: "the morning opens after it starts" } }
  opens
}

type Answer = yes | no

fn read_carry_over(row: Row) -> Bool {
  if row.optional("carry_over").is_empty() { return false }
  row.keyword("carry_over", "yes or no", Answer.from_name) is :yes
}

// Returns the code as the report prints it, so that two which differ here differ there too.
fn read_code(row: Row, column: Str) -> Text { printf.replace_control_chars(row.required(column)) }

fn read_codes(row: Row) -> Codes {
  (present, late) = (read_code(row, "present"), read_code(row, "late"))
  (excused, unexcused) = (read_code(row, "excused"), read_code(row, "unexcused"))
  for code in [present, late] {
    if code == excused or code == unexcused {
      fail BadRow {
        message: "\"{code}\" is the code both for an absence and for present or late, so change one",
      }
    }
  }

  Codes { present, late, excused, unexcused }
}

data Morning { hours: Hours, codes: Codes, opens: Time }
data Afternoon { hours: Hours, codes: Codes, carries_over: Bool }

// The rows that have been read so far, with their times on `date`. A session is `listed` once its
// times and codes are read, so a second row for it is refused even if the first fails after that.
type Sessions {
  date: Date,
  listed: Set<Session> = Set(),
  morning: Morning? = none,
  afternoon: Afternoon? = none,
}
  claim if @morning is some(morning) {
    wall_clock.whole_day(@date).from <= morning.opens <= morning.hours.starts
  }

  claim if @afternoon is some(afternoon) { afternoon.hours.ends <= wall_clock.whole_day(@date).to }

fn Sessions.add(edit self, row: Row) {
  session = row.keyword("session", "morning or afternoon", Session.from_name)
  if @listed.has(session) {
    fail BadRow { message: "the {session.name} is listed twice" }
  }

  (hours, codes) = (read_hours(row, @date), read_codes(row))
  @listed.add(session)
  match session {
    :morning => {
      opens = read_opening(row, hours.starts, @date)
      row.refuse_values(["carry_over"], "for the morning")
      @morning = Morning { hours, codes, opens }
    }
    :afternoon => {
      row.refuse_values(["opens"], "for the afternoon")
      @afternoon = Afternoon { hours, codes, carries_over: read_carry_over(row) }
    }
  }
}

fn bad_file(message: Str) -> BadFile { BadFile { problems: ["{file}: {message}"] } }

pub fn read(text: Str, date: Date) -> School {
  var sessions = Sessions { date }
  sheet.each_row(file, text, columns, row => sessions.add(row))
  morning = sessions.morning else fail bad_file("the morning is missing")
  afternoon = sessions.afternoon else fail bad_file("the afternoon is missing")
  if afternoon.hours.starts < morning.hours.ends {
    fail bad_file("the afternoon starts before the morning ends")
  }

  day = Day {
    span: wall_clock.whole_day(sessions.date),
    opens: morning.opens,
    morning: morning.hours,
    afternoon: afternoon.hours,
    carries_over: afternoon.carries_over,
  }

  School { day, morning_codes: morning.codes, afternoon_codes: afternoon.codes }
}
