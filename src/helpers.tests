// Short ways to write dates and times in tests.
import time { Date }
import ./timetable { Day, Hours }
import ./wall_clock { Period, Time }

pub fn today() -> Date { Date.of(2027, 1, 6) else panic("that's a date") }

// Takes a time of day, for today, or a date and a time.
pub fn when(text: Str) -> Time {
  wall_clock.parse(text) else wall_clock.parse("{today()} {text}") else panic("that's a time")
}

pub fn period(from: Str, to: Str) -> Period { Period { from: when(from), to: when(to) } }

pub fn school_day() -> Day {
  Day {
    span: wall_clock.whole_day(today()),
    opens: when("05:45"),
    morning: Hours { starts: when("08:45"), roll_closes: when("09:15"), ends: when("12:00") },
    afternoon: Hours { starts: when("13:00"), roll_closes: when("13:15"), ends: when("15:30") },
  }
}

// This file describes `school_day`.
pub const sessions_csv = """
  session,starts,roll_closes,ends,present,late,excused,unexcused
  morning,08:45,09:15,12:00,AM,L,E,U
  afternoon,13:00,13:15,15:30,PM,l,e,u

  """
