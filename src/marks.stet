// Decides one student's mark for one session.
import ./timetable { Day, Session }
import ./wall_clock { Period, Time }

pub type Mark = present | late | excused | unexcused

// `arrived` is the first arrival that belongs to the session. For an unexcused absence, `gap` is
// the first moment that the student missed with no excuse.
pub data Decision { mark: Mark, arrived: Time?, gap: Time? = none }

// Whether the student turned up for this session by `limit`.
pub spec fn came_by(day: Day, session: Session, arrivals: [Time], limit: Int) -> Bool {
  earliest = if session is :morning { day.span.from } else { day.morning.ends }
  any arrival in arrivals { earliest <= arrival <= limit }
}

pub spec fn is_covered(excuses: [Period], moment: Int) -> Bool {
  any excuse in excuses { excuse.from <= moment < excuse.to }
}

// Returns the first moment of `missed` that no excuse covers. Excuses that touch or overlap add up.
fn first_gap(excuses: [Period], missed: Period) -> Time? {
  claim if result is some(gap) {
    missed.from <= gap < missed.to and not is_covered(excuses, gap)
  }

  claim every moment in missed.from..(result else missed.to) { is_covered(excuses, moment) }

  var reached = missed.from
  while reached < missed.to {
    // Each excuse takes over where the last one stopped, so nothing before `reached` is left out.
    invariant every moment in missed.from..reached { is_covered(excuses, moment) }

    covering = excuses.first_where(excuse => excuse.has(reached)) else return reached
    reached = covering.to
  }

  none
}

// The arrivals and excuses may be in any order, and from any day.
pub fn decide(day: Day, session: Session, arrivals: [Time], excuses: [Period]) -> Decision {
  spec own_hours = if session is :morning { day.morning } else { day.afternoon }
  claim (result.mark is :present) == came_by(day, session, arrivals, own_hours.starts)
  claim (result.mark is :present | :late) == came_by(day, session, arrivals, own_hours.roll_closes)

  // An absence is excused just when the student had arrived, or had an excuse, at every moment.
  claim if result.mark is :excused {
    every moment in own_hours.starts..own_hours.ends {
      came_by(day, session, arrivals, moment) or is_covered(excuses, moment)
    }
  }

  claim if result.mark is :unexcused {
    result.gap is some(gap)
      and own_hours.starts <= gap < own_hours.ends
      and not came_by(day, session, arrivals, gap)
      and not is_covered(excuses, gap)
      and every moment in own_hours.starts..gap { is_covered(excuses, moment) }
  }

  // The arrival that's reported is the session's first, if it has any.
  spec cutoff = if session is :morning { day.morning.ends } else { day.span.to }
  claim (result.arrived is not none) == came_by(day, session, arrivals, cutoff - 1)
  claim if result.arrived is some(first) {
    came_by(day, session, arrivals, first) and not came_by(day, session, arrivals, first - 1)
  }

  hours = day.hours(session)
  window = day.arrival_window(session)
  arrived = arrivals.filter(arrival => window.has(arrival)).min()
  if arrived is some(moment) and moment <= hours.roll_closes {
    return Decision { mark: if moment <= hours.starts { :present } else { :late }, arrived }
  }

  missed = Period { from: hours.starts, to: min(arrived else hours.ends, hours.ends) }
  gap = first_gap(excuses, missed)
  Decision { mark: if gap is none { :excused } else { :unexcused }, arrived, gap }
}

// However many arrivals are added after the morning has ended, the morning keeps its mark.
pub proof fn afternoon_arrivals_leave_the_morning_alone(
  day: Day,
  before: [Time],
  after: [Time],
  excuses: [Period],
) {
  require every arrival in before { after.has(arrival) }
  require every arrival in after { before.has(arrival) or arrival >= day.morning.ends }

  claim decide(day, :morning, after, excuses).mark == decide(day, :morning, before, excuses).mark
}

// Adding or removing excuses that lie outside a session never changes its mark.
pub proof fn excuses_stay_in_their_sessions(
  day: Day,
  session: Session,
  arrivals: [Time],
  before: [Period],
  after: [Period],
) {
  spec hours = if session is :morning { day.morning } else { day.afternoon }

  require every excuse in before { after.has(excuse) }
  require every excuse in after {
    before.has(excuse) or excuse.to <= hours.starts or excuse.from >= hours.ends
  }

  claim decide(day, session, arrivals, after).mark == decide(day, session, arrivals, before).mark
}
