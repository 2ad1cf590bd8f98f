// Joins the rules: corrects a student's records, and then decides each session from them.
import ./marks { Decision }
import ./records { Record }
import ./timetable { Day, Session }
import ./wall_clock { Period, Time }

pub data Student {
  id: Text,
  name: Text,
  arrivals: List<Record<Time>> = [],
  excuses: List<Record<Period>> = [],
}

spec fn came_by(student: Student, day: Day, session: Session, as_of: Time, limit: Int) -> Bool {
  earliest = if session is :morning { day.span.from } else { day.morning.ends }
  any record in student.arrivals {
    record.current(as_of) is some(arrival) and earliest <= arrival <= limit
  }
}

spec fn is_covered(student: Student, as_of: Time, moment: Int) -> Bool {
  any record in student.excuses {
    record.current(as_of) is some(excuse) and excuse.from <= moment < excuse.to
  }
}

pub fn Student.decide(self, day: Day, session: Session, as_of: Time) -> Decision {
  spec hours = if session is :morning { day.morning } else { day.afternoon }
  claim (result.mark is :present) == came_by(self, day, session, as_of, hours.starts)
  claim (result.mark is :present | :late) == came_by(self, day, session, as_of, hours.roll_closes)
  claim if result.mark is :excused | :unexcused {
    (result.mark is :excused) == every moment in hours.starts..hours.ends {
      came_by(self, day, session, as_of, moment) or is_covered(self, as_of, moment)
    }
  }

  // The arrival that's reported is the session's first, if it has any.
  spec cutoff = if session is :morning { day.morning.ends } else { day.span.to }
  claim (result.arrived is not none) == came_by(self, day, session, as_of, cutoff - 1)
  claim if result.arrived is some(first) {
    came_by(self, day, session, as_of, first) and not came_by(self, day, session, as_of, first - 1)
  }

  // The gap that's reported is the first moment that the student missed with no excuse.
  claim if result.mark is :unexcused {
    result.gap is some(gap)
      and hours.starts <= gap < hours.ends
      and not came_by(self, day, session, as_of, gap)
      and not is_covered(self, as_of, gap)
      and every moment in hours.starts..gap { is_covered(self, as_of, moment) }
  }

  // Nobody is excused without an excuse of their own that still stands and reaches this session.
  claim if result.mark is :excused {
    any record in @excuses {
      record.current(as_of) is some(excuse)
        and excuse.from < hours.ends
        and hours.starts < excuse.to
    }
  }

  // Nobody whose excuse covers the whole session is marked unexcused.
  claim if result.mark is :unexcused {
    every record in @excuses {
      not (record.current(as_of) is some(excuse)
        and excuse.from <= hours.starts
        and hours.ends <= excuse.to)
    }
  }

  arrivals = @arrivals.filter_map(record => record.current(as_of))
  excuses = @excuses.filter_map(record => record.current(as_of))
  marks.decide(day, session, arrivals, excuses)
}
