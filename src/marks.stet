// Decides one student's mark for one session.
import ./timetable { Day, GraceMinutes, Hours, Session }
import ./wall_clock { Period, Time }

pub type Mark = present | late | excused | unexcused

// `arrived` is the arrival that decides. If the session has arrivals and all are undone, `left` is
// the last departure by its start. For an unexcused absence, `gap` is the first moment that the
// student missed with no excuse.
pub data Decision { mark: Mark, arrived: Time?, left: Time? = none, gap: Time? = none }

// When one student came and went, in any order, and on any day.
pub data Movements { arrivals: List<Time>, departures: List<Time> = [] }

// At the same moment an arrival comes before a departure, so one at `arrival` counts.
pub spec fn left_since(moves: Movements, arrival: Int, limit: Int) -> Bool {
  any departure in moves.departures { arrival <= departure <= limit }
}

// Whether this is a morning arrival that's the afternoon's too.
spec fn carries(day: Day, moves: Movements, arrival: Int) -> Bool {
  day.carries_over
    and day.span.from <= arrival < day.morning.ends
    and every later in moves.arrivals {
      if day.morning.ends <= later < day.afternoon.ends { left_since(moves, arrival, later - 1) }
    }
}

// Whether this is one of the session's arrivals, undone or not.
pub spec fn belongs(day: Day, session: Session, moves: Movements, arrival: Int) -> Bool {
  match session {
    :morning => day.span.from <= arrival < day.morning.ends
    :afternoon => day.morning.ends <= arrival < day.span.to or carries(day, moves, arrival)
  }
}

// Whether the student turned up for this session by `limit`, in an arrival that isn't undone.
pub spec fn came_by(day: Day, session: Session, moves: Movements, limit: Int) -> Bool {
  starts = if session is :morning { day.morning.starts } else { day.afternoon.starts }
  any arrival in moves.arrivals {
    belongs(day, session, moves, arrival)
      and arrival <= limit
      and not left_since(moves, arrival, starts)
  }
}

// Whether the student had turned up for this session by `moment`, and hadn't left again.
pub spec fn is_there(day: Day, session: Session, moves: Movements, moment: Int) -> Bool {
  any arrival in moves.arrivals {
    belongs(day, session, moves, arrival)
      and arrival <= moment
      and not left_since(moves, arrival, moment)
  }
}

// Whether the session has arrivals, and a departure undoes each of them.
pub spec fn is_all_undone(day: Day, session: Session, moves: Movements) -> Bool {
  (any arrival in moves.arrivals { belongs(day, session, moves, arrival) })
    and not came_by(day, session, moves, day.span.to)
}

// The last moment at which an arrival makes a student present.
pub spec fn present_until(hours: Hours) -> Int {
  min(hours.starts + hours.grace_minutes * 60, hours.roll_closes)
}

pub spec fn is_covered(excuses: [Period], moment: Int) -> Bool {
  any excuse in excuses { excuse.from <= moment < excuse.to }
}

fn last_by(times: [Time], limit: Int) -> Time? { times.filter(time => time <= limit).max() }

fn first_after(times: [Time], limit: Int) -> Time? { times.filter(time => time > limit).min() }

// Returns the session's arrivals, undone or not.
fn session_arrivals(day: Day, session: Session, moves: Movements) -> List<Time> {
  claim every arrival in result {
    moves.arrivals.has(arrival) and belongs(day, session, moves, arrival)
  }

  claim every arrival in moves.arrivals {
    if belongs(day, session, moves, arrival) { result.has(arrival) }
  }

  window = day.movement_window(session)
  arrivals = moves.arrivals.filter(arrival => window.has(arrival))
  back = first_after(arrivals, day.morning.ends - 1) else return arrivals

  // Signing in for an evening club says nothing about where the student was in the afternoon.
  if back >= day.afternoon.ends { return arrivals }

  // One who arrives in the afternoon had been out, so only a morning arrival that's followed by a
  // departure before then can be trusted.
  last_left = last_by(moves.departures, back - 1)
  arrivals.filter(arrival => arrival >= back or (last_left is some(left) and arrival <= left))
}

spec fn is_in_school(moves: Movements, moment: Int) -> Bool {
  any arrival in moves.arrivals { arrival <= moment and not left_since(moves, arrival, moment) }
}

// Returns the first moment of `period` at which the student is neither in school nor excused.
// Excuses that touch or overlap add up.
fn first_gap(moves: Movements, excuses: [Period], period: Period) -> Time? {
  claim if result is some(gap) {
    period.from <= gap < period.to and not is_in_school(moves, gap) and not is_covered(excuses, gap)
  }

  claim every moment in period.from..(result else period.to) {
    is_in_school(moves, moment) or is_covered(excuses, moment)
  }

  var reached = period.from
  while reached < period.to {
    // Each stay or excuse takes over where the last one stopped, so no moment is left out.
    invariant every moment in period.from..reached {
      is_in_school(moves, moment) or is_covered(excuses, moment)
    }

    if last_by(moves.arrivals, reached) is some(arrival)
        and not moves.departures.any(departure => arrival <= departure <= reached) {
      reached = first_after(moves.departures, reached) else return none
    } else {
      covering = excuses.first_where(excuse => excuse.has(reached)) else return reached
      reached = covering.to
    }
  }

  none
}

// Returns the session's mark, and the times behind it. The first arrival that isn't undone makes
// the student present or late, if it's by the close of roll call. Otherwise they're absent, and
// that's excused if excuses cover all the time missed. The excuses may be in any order, and from
// any day.
pub fn decide(day: Day, session: Session, moves: Movements, excuses: [Period]) -> Decision {
  spec own_hours = if session is :morning { day.morning } else { day.afternoon }
  claim (result.mark is :present) == came_by(day, session, moves, present_until(own_hours))
  claim (result.mark is :present | :late) == came_by(day, session, moves, own_hours.roll_closes)

  // An absence is excused just when the student was there, or had an excuse, at every moment.
  claim if result.mark is :excused {
    every moment in own_hours.starts..own_hours.ends {
      is_there(day, session, moves, moment) or is_covered(excuses, moment)
    }
  }

  claim if result.mark is :unexcused {
    result.gap is some(gap)
      and own_hours.starts <= gap < own_hours.ends
      and not is_there(day, session, moves, gap)
      and not is_covered(excuses, gap)
      and every moment in own_hours.starts..gap {
        is_there(day, session, moves, moment) or is_covered(excuses, moment)
      }
  }

  // The arrival that's reported is the session's first that isn't undone, if it has any.
  claim (result.arrived is not none) == came_by(day, session, moves, day.span.to)
  claim if result.arrived is some(first) {
    came_by(day, session, moves, first) and not came_by(day, session, moves, first - 1)
  }

  // The departure that's reported in its place is the last by the session's start.
  claim (result.left is not none) == is_all_undone(day, session, moves)
  claim if result.left is some(last) {
    moves.departures.has(last)
      and last <= own_hours.starts
      and not left_since(moves, last + 1, own_hours.starts)
  }

  hours = day.hours(session)
  arrivals = session_arrivals(day, session, moves)
  last_left = last_by(moves.departures, hours.starts)
  arrived = if last_left is some(departure) {
    first_after(arrivals, departure)
  } else {
    arrivals.min()
  }

  // The close of roll call comes first, so a grace that runs past it can't erase an absence.
  if arrived is some(moment) and moment <= hours.roll_closes {
    return Decision { mark: if moment <= hours.grace_ends() { :present } else { :late }, arrived }
  }

  left = if arrived is none and not arrivals.is_empty() { last_left } else { none }
  gap = first_gap(Movements { ..moves, arrivals }, excuses, hours.period())
  Decision { mark: if gap is none { :excused } else { :unexcused }, arrived, left, gap }
}

// Whether `after` is `before` with some times added, none of which is earlier than `from`.
spec fn adds_only_from(before: [Time], after: [Time], from: Int) -> Bool {
  (every time in before { after.has(time) })
    and every time in after { before.has(time) or time >= from }
}

// However many arrivals and departures are added from the morning's end on, it keeps its mark.
pub proof fn the_afternoon_leaves_the_morning_alone(
  day: Day,
  before: Movements,
  after: Movements,
  excuses: [Period],
) {
  require adds_only_from(before.arrivals, after.arrivals, day.morning.ends)
  require adds_only_from(before.departures, after.departures, day.morning.ends)

  claim decide(day, :morning, after, excuses).mark == decide(day, :morning, before, excuses).mark
}

// However many arrivals and departures are added from the afternoon's end on, no mark changes.
pub proof fn the_evening_changes_no_mark(
  day: Day,
  session: Session,
  before: Movements,
  after: Movements,
  excuses: [Period],
) {
  require adds_only_from(before.arrivals, after.arrivals, day.afternoon.ends)
  require adds_only_from(before.departures, after.departures, day.afternoon.ends)

  claim decide(day, session, after, excuses).mark == decide(day, session, before, excuses).mark
}

spec fn with_grace(day: Day, session: Session, grace_minutes: GraceMinutes) -> Day {
  match session {
    :morning => Day { ..day, morning: Hours { ..day.morning, grace_minutes } }
    :afternoon => Day { ..day, afternoon: Hours { ..day.afternoon, grace_minutes } }
  }
}

// One session's grace never changes the other's mark.
pub proof fn grace_stays_in_its_session(
  day: Day,
  session: Session,
  minutes: GraceMinutes,
  moves: Movements,
  excuses: [Period],
) {
  spec other = if session is :morning { Session.afternoon } else { Session.morning }
  claim decide(with_grace(day, other, minutes), session, moves, excuses).mark
    == decide(day, session, moves, excuses).mark
}

// All that a grace can do is to make a late student present. However long it is, it never erases or
// excuses an absence.
pub proof fn grace_only_forgives_lateness(
  day: Day,
  session: Session,
  moves: Movements,
  excuses: [Period],
) {
  spec strict = decide(with_grace(day, session, 0), session, moves, excuses).mark
  spec lenient = decide(day, session, moves, excuses).mark
  claim lenient == strict or (strict is :late and lenient is :present)
}

// Adding or removing excuses that lie outside a session never changes its mark.
pub proof fn excuses_stay_in_their_sessions(
  day: Day,
  session: Session,
  moves: Movements,
  before: [Period],
  after: [Period],
) {
  spec hours = if session is :morning { day.morning } else { day.afternoon }

  require every excuse in before { after.has(excuse) }
  require every excuse in after {
    before.has(excuse) or excuse.to <= hours.starts or excuse.from >= hours.ends
  }

  claim decide(day, session, moves, after).mark == decide(day, session, moves, before).mark
}

// Whether the lists have the same times, of those that are in `window`.
pub spec fn agree_in(window: Period, a: [Time], b: [Time]) -> Bool {
  (every time in a {
    if window.from <= time < window.to { b.has(time) }
  })
    and every time in b {
      if window.from <= time < window.to { a.has(time) }
    }
}

// Arrivals and departures outside a session's window have no say in any of its rules.
pub proof fn only_the_window_counts(day: Day, session: Session, a: Movements, b: Movements) {
  spec window = day.movement_window(session)
  spec hours = day.hours(session)

  require agree_in(window, a.arrivals, b.arrivals), agree_in(window, a.departures, b.departures)

  claim every limit: Int {
    came_by(day, session, a, limit) == came_by(day, session, b, limit)
  }

  claim every moment in hours.starts..hours.ends {
    is_there(day, session, a, moment) == is_there(day, session, b, moment)
  }

  claim is_all_undone(day, session, a) == is_all_undone(day, session, b)
  claim if is_all_undone(day, session, a) { left_since(a, window.from, hours.starts) }
}

// With no departures and no carrying over, any arrival in a session's own hours counts from then
// on.
pub proof fn arrivals_alone_decide(day: Day, session: Session, moves: Movements, moment: Int) {
  spec from = if session is :morning { day.span.from } else { day.morning.ends }
  spec to = if session is :morning { day.morning.ends } else { day.span.to }
  spec has_come = any arrival in moves.arrivals { from <= arrival < to and arrival <= moment }

  require moves.departures.is_empty(), not day.carries_over

  claim came_by(day, session, moves, moment) == has_come
  claim is_there(day, session, moves, moment) == has_come
  claim not is_all_undone(day, session, moves)
}

// At a school that signs in once, a child who does just that is never absent in the afternoon.
pub proof fn signing_in_once_is_enough(day: Day, arrival: Time, excuses: [Period]) {
  require day.carries_over, day.span.from <= arrival < day.morning.ends

  claim decide(day, :afternoon, Movements { arrivals: [arrival] }, excuses).mark is :present
}
