// The two sessions of the day that's being coded.
import time { Date }
import ./wall_clock { Period, Time }

pub type Session = morning | afternoon

// For how long after a session's start an arrival is still present, if roll call hasn't closed.
pub type GraceMinutes = Int where 0 <= it <= 60

pub data Hours { starts: Time, roll_closes: Time, ends: Time, grace_minutes: GraceMinutes = 0 }
  where starts <= roll_closes < ends

pub fn Hours.period(self) -> Period { Period { from: @starts, to: @ends } }

pub fn Hours.grace_ends(self) -> Int { @starts + @grace_minutes * 60 }

// `span` runs from midnight to midnight. Nobody can really come or go before the morning `opens`.
// If it `carries_over`, the morning's arrivals are the afternoon's too.
pub data Day {
  span: Period,
  opens: Time,
  morning: Hours,
  afternoon: Hours,
  carries_over: Bool = false,
}
  where span.from <= opens <= morning.starts
    and morning.ends <= afternoon.starts
    and afternoon.ends <= span.to

pub fn Day.date(self) -> Date { wall_clock.date_of(@span.from) }

// Leaves out the date if it's this day's.
pub fn Day.show(self, moment: Time) -> Text { wall_clock.show(moment, @date()) }

pub fn Day.hours(self, session: Session) -> Hours {
  match session {
    :morning => @morning
    :afternoon => @afternoon
  }
}

// The times at which an arrival or a departure bears on this session. An arrival at lunchtime is
// early for the afternoon.
pub fn Day.movement_window(self, session: Session) -> Period {
  match session {
    :morning => Period { from: @span.from, to: @morning.ends }
    :afternoon if @carries_over => @span
    :afternoon => Period { from: @morning.ends, to: @span.to }
  }
}
