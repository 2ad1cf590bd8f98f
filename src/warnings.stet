// Finds what the clerk should look at before trusting the codes. A warning changes no code.
import ./early_times
import ./records { Kind, Record }
import ./register { Student }
import ./timetable { Day }
import ./wall_clock { Time }

// `found` keeps the order in which the warnings were made. It's a set since both sessions may list
// the same correction.
pub type Checker {
  pub readonly found: Set<Text> = Set(),
  pub readonly as_of: Time,
  day: Day,
  now: Time,
}

pub fn Checker.new(day: Day, as_of: Time, now: Time) -> Checker { Checker { day, as_of, now } }

// Whether the time, on whichever day it is, may be an afternoon's that was typed on the 12-hour
// clock. Midnight isn't, since that's what a date alone means.
fn is_doubtful(moment: Time, day: Day) -> Bool {
  0 < wall_clock.seconds_since_midnight(moment) < wall_clock.seconds_since_midnight(day.opens)
}

// A run that's too early, or for the wrong date, would otherwise look like a day of absences.
pub fn Checker.check_day(edit self, students: [Student]) {
  // A later `as_of` can't bring in arrivals that haven't happened yet.
  known_until = min(@now, @as_of)
  if known_until < @day.afternoon.ends {
    @found.add("the school day isn't over at {wall_clock.show(known_until)}, so codes may change")
  }

  has_arrivals = students.any(student => {
    student.arrivals.any(record => record.current(@as_of) is some(moment) and @day.span.has(moment))
  })

  if not has_arrivals {
    @found.add("nobody arrived on {@day.date()}, so check the date")
  }
}

fn tie_warning(kind: Kind, record: Str, loser: Str, winner: Str) -> Text {
  "corrections {loser} and {winner} to {kind.name} {record} disagree and have "
    + "the same effective time, so the higher id, {winner}, was used"
}

// Whether there's a warning for each correction that ties with the record's winner and disagrees.
spec fn warns_of_ties<T: Equal>(
  warnings: Set<Text>,
  kind: Kind,
  record: Record<T>,
  as_of: Time,
) -> Bool {
  at = record.winner(as_of) else return true
  winner = record.corrections[at]
  every loser in record.corrections {
    if loser.effective == winner.effective and loser.value != winner.value {
      warnings.has(tie_warning(kind, record.id, loser.id, winner.id))
    }
  }
}

pub spec fn warns_of_all_ties(warnings: Set<Text>, listed: Student, as_of: Time) -> Bool {
  (every record in listed.arrivals { warns_of_ties(warnings, :arrival, record, as_of) })
    and (every record in listed.departures { warns_of_ties(warnings, :departure, record, as_of) })
    and every record in listed.excuses { warns_of_ties(warnings, :excuse, record, as_of) }
}

// Checks the corrections to the records that are listed under one session.
pub fn Checker.check_corrections(edit self, listed: Student) {
  claim warns_of_all_ties(@found, listed, @as_of)
  claim every warning in old @found { @found.has(warning) }

  @check_records(:arrival, listed.arrivals)
  @check_records(:departure, listed.departures)
  @check_records(:excuse, listed.excuses)
}

fn Checker.check_records<T: Equal>(edit self, kind: Kind, listed: [Record<T>]) {
  claim every record in listed { warns_of_ties(@found, kind, record, @as_of) }
  claim every warning in old @found { @found.has(warning) }

  for record in listed { @check_record(kind, record) }
}

fn Checker.check_record<T: Equal>(edit self, kind: Kind, record: Record<T>) {
  claim warns_of_ties(@found, kind, record, @as_of)
  claim every warning in old @found { @found.has(warning) }

  outcomes = record.outcomes(@as_of)
  for at, outcome in outcomes {
    invariant every earlier in 0..at {
      if outcomes[earlier] is :lost_tie(winner) {
        @found.has(tie_warning(kind, record.id, record.corrections[earlier].id, winner))
      }
    }

    correction = record.corrections[at]
    if outcome is :lost_tie(winner) {
      @found.add(tie_warning(kind, record.id, correction.id, winner))
    }

    // One that only waits because `as_of` looks back is no sign of a mistyped date.
    if correction.effective > max(@now, @as_of) {
      @found.add(
        "correction {correction.id} to {kind.name} {record.id} isn't in effect until "
          + "{wall_clock.show(correction.effective)}, so check its effective time"
      )
    }

    if is_doubtful(correction.effective, @day) {
      @found.add(
        "correction {correction.id} to {kind.name} {record.id} is effective at "
          + "{@day.show(correction.effective)}, {early_times.advice(@day)}"
      )
    }
  }
}

// A departure with no arrival before it means that one is missing, or that a row is mistyped.
pub fn Checker.check_departures(edit self, student: Student) {
  first_arrival = student.arrivals
    .filter_map(record => record.current(@as_of))
    .filter(arrival => @day.span.has(arrival))
    .min()
  for record in student.departures {
    departure = record.current(@as_of) else continue
    if @day.span.has(departure) and not (first_arrival is some(arrival) and arrival <= departure) {
      @found.add(
        "departure {record.id} of student {student.id} at {@day.show(departure)} "
          + "has no arrival before it, so check it"
      )
    }
  }
}

// This looks at all of a student's excuses, since one that's typed as 1:00 to 3:30 isn't listed.
pub fn Checker.check_excuses(edit self, student: Student) {
  for record in student.excuses {
    excuse = record.current(@as_of) else continue
    var doubts = List<Text>()
    for (verb, moment) in [("starts", excuse.from), ("ends", excuse.to)] {
      if @day.span.has(moment) and is_doubtful(moment, @day) {
        doubts.push("{verb} at {@day.show(moment)}")
      }
    }

    if doubts.is_empty() { continue }
    aside = if record.winner(@as_of) is none { "" } else { ", as corrected," }
    @found.add(
      "excuse {record.id} of student {student.id}{aside} {doubts.join(" and ")}, "
        + early_times.advice(@day)
    )
  }
}
