// Joins the rules: corrects a student's records, and then decides each session from them.
import ./marks { Decision, Movements, came_by, is_there }
import ./records { Record }
import ./timetable { Day, Session }
import ./wall_clock { Period, Time }

pub data Student {
  id: Text,
  name: Text,
  arrivals: List<Record<Time>> = [],
  departures: List<Record<Time>> = [],
  excuses: List<Record<Period>> = [],
}

fn Student.movements(self, as_of: Time) -> Movements {
  claim holds_current(result.arrivals, @arrivals, as_of)
  claim holds_current(result.departures, @departures, as_of)

  Movements {
    arrivals: @arrivals.filter_map(record => record.current(as_of)),
    departures: @departures.filter_map(record => record.current(as_of)),
  }
}

// Whether `times` are just what the records say at `as_of`.
spec fn holds_current(times: [Time], listed: [Record<Time>], as_of: Time) -> Bool {
  (every time in times {
    any record in listed { record.current(as_of) == time }
  })
    and every record in listed {
      if record.current(as_of) is some(time) { times.has(time) }
    }
}

spec fn is_covered(student: Student, as_of: Time, moment: Int) -> Bool {
  any record in student.excuses {
    record.current(as_of) is some(excuse) and excuse.from <= moment < excuse.to
  }
}

// Returns the session's mark, from the student's records as the corrections leave them at `as_of`.
pub fn Student.decide(self, day: Day, session: Session, as_of: Time) -> Decision {
  spec hours = if session is :morning { day.morning } else { day.afternoon }
  spec moves = @movements(as_of)
  claim (result.mark is :present) == came_by(day, session, moves, marks.present_until(hours))
  claim (result.mark is :present | :late) == came_by(day, session, moves, hours.roll_closes)
  claim if result.mark is :excused | :unexcused {
    (result.mark is :excused) == every moment in hours.starts..hours.ends {
      is_there(day, session, moves, moment) or is_covered(self, as_of, moment)
    }
  }

  // The arrival that's reported is the session's first that isn't undone, if it has any.
  claim (result.arrived is not none) == came_by(day, session, moves, day.span.to)
  claim if result.arrived is some(first) {
    came_by(day, session, moves, first) and not came_by(day, session, moves, first - 1)
  }

  // The departure that's reported in its place is the last by the session's start.
  claim (result.left is not none) == marks.is_all_undone(day, session, moves)
  claim if result.left is some(last) {
    moves.departures.has(last)
      and last <= hours.starts
      and not marks.left_since(moves, last + 1, hours.starts)
  }

  // The gap that's reported is the first moment that the student missed with no excuse.
  claim (result.gap is not none) == (result.mark is :unexcused)
  claim if result.mark is :unexcused {
    result.gap is some(gap)
      and hours.starts <= gap < hours.ends
      and not is_there(day, session, moves, gap)
      and not is_covered(self, as_of, gap)
      and every moment in hours.starts..gap {
        is_there(day, session, moves, moment) or is_covered(self, as_of, moment)
      }
  }

  // Nobody is present or late if they left by the start, and weren't back by the close of roll
  // call.
  claim if result.mark is :present | :late {
    every record in @departures {
      if record.current(as_of) is some(left) and left <= hours.starts {
        any other in @arrivals {
          other.current(as_of) is some(back) and left < back <= hours.roll_closes
        }
      }
    }
  }

  // Nobody is excused without an excuse of their own that still stands and reaches this session.
  claim if result.mark is :excused {
    any record in @excuses {
      record.current(as_of) is some(excuse)
        and excuse.from < hours.ends
        and hours.starts < excuse.to
    }
  }

  // Nobody whose excuse covers the whole session is marked unexcused.
  claim if result.mark is :unexcused {
    every record in @excuses {
      not (record.current(as_of) is some(excuse)
        and excuse.from <= hours.starts
        and hours.ends <= excuse.to)
    }
  }

  excuses = @excuses.filter_map(record => record.current(as_of))
  marks.decide(day, session, @movements(as_of), excuses)
}

spec fn time_falls_in(record: Record<Time>, day: Day, session: Session) -> Bool {
  from = if session is :morning or day.carries_over { day.span.from } else { day.morning.ends }
  to = if session is :morning { day.morning.ends } else { day.span.to }
  from <= record.original < to or any correction in record.corrections {
    correction.value is some(moment) and from <= moment < to
  }
}

spec fn excuse_falls_in(record: Record<Period>, day: Day, session: Session) -> Bool {
  hours = if session is :morning { day.morning } else { day.afternoon }
  (record.original.from < hours.ends and hours.starts < record.original.to)
    or any correction in record.corrections {
      correction.value is some(excuse) and excuse.from < hours.ends and hours.starts < excuse.to
    }
}

// Returns the student with just the records to list under a session. A record is kept if any
// version of it falls in the session, so that one which a correction took away is still shown.
pub fn Student.in_session(self, day: Day, session: Session) -> Student {
  claim result.arrivals == @arrivals.filter(record => time_falls_in(record, day, session))
  claim result.departures == @departures.filter(record => time_falls_in(record, day, session))
  claim result.excuses == @excuses.filter(record => excuse_falls_in(record, day, session))

  window = day.movement_window(session)
  period = day.hours(session).period()
  Student {
    id: @id,
    name: @name,
    arrivals: @arrivals.filter(record => record.has_version(arrival => window.has(arrival))),
    departures: @departures.filter(
      record => record.has_version(departure => window.has(departure))
    ),
    excuses: @excuses.filter(record => record.has_version(excuse => excuse.overlaps(period))),
  }
}

// No record that matters is left off the list: a clerk who works from the listed records alone gets
// the same mark, for the same reason.
pub proof fn listed_records_explain_the_mark(
  student: Student,
  day: Day,
  session: Session,
  as_of: Time,
) {
  claim student.in_session(day, session).decide(day, session, as_of)
    == student.decide(day, session, as_of)

  // Both have the same movements and the same cover, at every moment that the session looks at.
  listed = student.in_session(day, session)
  hours = day.hours(session)
  marks.only_the_window_counts(day, session, listed.movements(as_of), student.movements(as_of))
  prove every moment in hours.starts..hours.ends {
    is_covered(listed, as_of, moment) == is_covered(student, as_of, moment)
  }
}
