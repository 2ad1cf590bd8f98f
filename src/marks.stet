// Decides one student's mark for one session.
import ./timetable { Day, Session }
import ./wall_clock { Time }

pub type Mark = present | late | excused | unexcused

// `arrived` is the first arrival that belongs to the session.
pub data Decision { mark: Mark, arrived: Time? }

// Whether the student turned up for this session by `limit`.
pub spec fn came_by(day: Day, session: Session, arrivals: [Time], limit: Time) -> Bool {
  earliest = if session is :morning { day.span.from } else { day.morning.ends }
  any arrival in arrivals { earliest <= arrival <= limit }
}

// The arrivals may be in any order, and from any day.
pub fn decide(day: Day, session: Session, arrivals: [Time]) -> Decision {
  spec own_hours = if session is :morning { day.morning } else { day.afternoon }
  claim (result.mark is :present) == came_by(day, session, arrivals, own_hours.starts)
  claim (result.mark is :present | :late) == came_by(day, session, arrivals, own_hours.roll_closes)

  hours = day.hours(session)
  window = day.arrival_window(session)
  arrived = arrivals.filter(arrival => window.has(arrival)).min()
  mark: Mark = match arrived {
    some(moment) if moment <= hours.starts => :present
    some(moment) if moment <= hours.roll_closes => :late
    else => :unexcused
  }

  Decision { mark, arrived }
}

// However many arrivals are added after the morning has ended, the morning is decided as before.
pub proof fn afternoon_arrivals_leave_the_morning_alone(day: Day, before: [Time], after: [Time]) {
  require every arrival in before { after.has(arrival) }
  require every arrival in after { before.has(arrival) or arrival >= day.morning.ends }

  claim decide(day, :morning, after) == decide(day, :morning, before)
}
