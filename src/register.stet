// Joins the rules: corrects a student's records, and then decides each session from them.
import ./marks { Decision }
import ./records { Record }
import ./timetable { Day, Session }
import ./wall_clock { Period, Time }

pub data Student {
  id: Text,
  name: Text,
  arrivals: List<Record<Time>> = [],
  departures: List<Record<Time>> = [],
  excuses: List<Record<Period>> = [],
}

spec fn came_by(student: Student, day: Day, session: Session, as_of: Time, limit: Int) -> Bool {
  earliest = if session is :morning { day.span.from } else { day.morning.ends }
  any record in student.arrivals {
    record.current(as_of) is some(arrival) and earliest <= arrival <= limit
  }
}

spec fn is_covered(student: Student, as_of: Time, moment: Int) -> Bool {
  any record in student.excuses {
    record.current(as_of) is some(excuse) and excuse.from <= moment < excuse.to
  }
}

pub fn Student.decide(self, day: Day, session: Session, as_of: Time) -> Decision {
  spec hours = if session is :morning { day.morning } else { day.afternoon }
  claim (result.mark is :present) == came_by(self, day, session, as_of, hours.starts)
  claim (result.mark is :present | :late) == came_by(self, day, session, as_of, hours.roll_closes)
  claim if result.mark is :excused | :unexcused {
    (result.mark is :excused) == every moment in hours.starts..hours.ends {
      came_by(self, day, session, as_of, moment) or is_covered(self, as_of, moment)
    }
  }

  // The arrival that's reported is the session's first, if it has any.
  spec cutoff = if session is :morning { day.morning.ends } else { day.span.to }
  claim (result.arrived is not none) == came_by(self, day, session, as_of, cutoff - 1)
  claim if result.arrived is some(first) {
    came_by(self, day, session, as_of, first) and not came_by(self, day, session, as_of, first - 1)
  }

  // The gap that's reported is the first moment that the student missed with no excuse.
  claim (result.gap is not none) == (result.mark is :unexcused)
  claim if result.mark is :unexcused {
    result.gap is some(gap)
      and hours.starts <= gap < hours.ends
      and not came_by(self, day, session, as_of, gap)
      and not is_covered(self, as_of, gap)
      and every moment in hours.starts..gap { is_covered(self, as_of, moment) }
  }

  // Nobody is excused without an excuse of their own that still stands and reaches this session.
  claim if result.mark is :excused {
    any record in @excuses {
      record.current(as_of) is some(excuse)
        and excuse.from < hours.ends
        and hours.starts < excuse.to
    }
  }

  // Nobody whose excuse covers the whole session is marked unexcused.
  claim if result.mark is :unexcused {
    every record in @excuses {
      not (record.current(as_of) is some(excuse)
        and excuse.from <= hours.starts
        and hours.ends <= excuse.to)
    }
  }

  arrivals = @arrivals.filter_map(record => record.current(as_of))
  excuses = @excuses.filter_map(record => record.current(as_of))
  marks.decide(day, session, arrivals, excuses)
}

spec fn time_falls_in(record: Record<Time>, day: Day, session: Session) -> Bool {
  from = if session is :morning { day.span.from } else { day.morning.ends }
  to = if session is :morning { day.morning.ends } else { day.span.to }
  from <= record.original < to or any correction in record.corrections {
    correction.value is some(moment) and from <= moment < to
  }
}

spec fn excuse_falls_in(record: Record<Period>, day: Day, session: Session) -> Bool {
  hours = if session is :morning { day.morning } else { day.afternoon }
  (record.original.from < hours.ends and hours.starts < record.original.to)
    or any correction in record.corrections {
      correction.value is some(excuse) and excuse.from < hours.ends and hours.starts < excuse.to
    }
}

// Returns the student with just the records to list under a session. A record is kept if any
// version of it falls in the session, so that one which a correction took away is still shown.
pub fn Student.in_session(self, day: Day, session: Session) -> Student {
  claim result.arrivals == @arrivals.filter(record => time_falls_in(record, day, session))
  claim result.departures == @departures.filter(record => time_falls_in(record, day, session))
  claim result.excuses == @excuses.filter(record => excuse_falls_in(record, day, session))

  window = day.arrival_window(session)
  period = day.hours(session).period()
  Student {
    id: @id,
    name: @name,
    arrivals: @arrivals.filter(record => record.has_version(arrival => window.has(arrival))),
    departures: @departures.filter(
      record => record.has_version(departure => window.has(departure))
    ),
    excuses: @excuses.filter(record => record.has_version(excuse => excuse.overlaps(period))),
  }
}

// No record that matters is left off the list: a clerk who works from the listed records alone gets
// the same mark, for the same reason.
pub proof fn listed_records_explain_the_mark(
  student: Student,
  day: Day,
  session: Session,
  as_of: Time,
) {
  claim student.in_session(day, session).decide(day, session, as_of)
    == student.decide(day, session, as_of)

  // Both have the same arrivals and the same cover, at every moment that the session looks at.
  listed = student.in_session(day, session)
  hours = day.hours(session)
  cutoff = if session is :morning { day.morning.ends } else { day.span.to }
  prove every limit: Int {
    if limit < cutoff {
      came_by(listed, day, session, as_of, limit) == came_by(student, day, session, as_of, limit)
    }
  }

  prove every moment in hours.starts..hours.ends {
    is_covered(listed, as_of, moment) == is_covered(student, as_of, moment)
  }
}
