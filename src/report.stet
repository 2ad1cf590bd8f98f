// Writes each student's codes, with the reason for each and the records behind it.
import printf
import time { Date }
import ./early_times { is_early }
import ./marks { Decision }
import ./records { Kind, Outcome, Record }
import ./register { Student }
import ./school { School }
import ./timetable { Day, Hours, Session }
import ./wall_clock { Period, Time }

// The warnings are for what the clerk should look at before trusting the codes.
pub type Report {
  pub readonly text: Text = "",
  pub readonly warnings: Set<Text> = Set(),
  date: Date,
  day: Day,
  as_of: Time,
  now: Time,
}

// Names and notes come from files, so a line break in one mustn't be able to forge a code.
fn Report.add_line(edit self, line: Str) { @text.add("{printf.replace_control_chars(line)}\n") }

fn reason(decision: Decision, hours: Hours, date: Date) -> Text {
  starts = wall_clock.show(hours.starts, date)
  closes = wall_clock.show(hours.roll_closes, date)
  arrival = match decision.arrived {
    some(moment) => "arrived at {wall_clock.show(moment, date)}"
    none => if decision.left is some(moment) {
      "left at {wall_clock.show(moment, date)}"
    } else {
      "no arrival"
    }
  }

  absence = if decision.arrived is none {
    arrival
  } else {
    "{arrival}, after roll call closed at {closes}"
  }

  match decision.mark {
    :present if decision.arrived is some(moment) and moment > hours.starts => {
      "present: {arrival}, within the grace period"
    }
    :present => "present: {arrival}"
    :late => "late: {arrival}, after the start at {starts}"
    :excused => "excused absence: {absence}; all the time missed is excused"
    :unexcused => {
      gap = decision.gap else panic("an unexcused absence has a gap")
      "unexcused absence: {absence}; no excuse from {wall_clock.show(gap, date)}"
    }
  }
}

fn outcome_text(outcome: Outcome) -> Text {
  match outcome {
    :applies => "applies"
    :not_yet => "not in effect yet"
    :overruled(winner) => "overruled by {winner}"
    :lost_tie(winner) => "lost a tie to {winner}"
    :repeats(winner) => "same as {winner}"
  }
}

fn bracketed(note: Str) -> Text {
  if note.is_empty() { "" } else { " ({note})" }
}

fn tie_warning(kind: Kind, record: Str, loser: Str, winner: Str) -> Text {
  "corrections {loser} and {winner} to {kind.name} {record} disagree and have "
    + "the same effective time, so the higher id, {winner}, was used"
}

// Whether there's a warning for each correction that ties with the record's winner and disagrees.
spec fn warns_of_ties<T: Equal>(
  warnings: Set<Text>,
  kind: Kind,
  record: Record<T>,
  as_of: Time,
) -> Bool {
  at = record.winner(as_of) else return true
  winner = record.corrections[at]
  every loser in record.corrections {
    if loser.effective == winner.effective and loser.value != winner.value {
      warnings.has(tie_warning(kind, record.id, loser.id, winner.id))
    }
  }
}

fn future_warning(kind: Kind, record: Str, correction: Str, effective: Time) -> Text {
  "correction {correction} to {kind.name} {record} isn't in effect until {wall_clock.show(effective)}, "
    + "so check its effective time"
}

// Whether the time, on whichever day it is, may be an afternoon's that was typed on the 12-hour
// clock. Midnight isn't, since that's what a date alone means.
fn is_doubtful(moment: Time, opens: Time) -> Bool {
  0 < wall_clock.seconds_since_midnight(moment) < wall_clock.seconds_since_midnight(opens)
}

// Lists the record as it was first written, what it says now, and its corrections.
fn Report.add_record<T: Copy + Equal>(
  edit self,
  kind: Kind,
  record: Record<T>,
  bears_on_session: fn(T) -> Bool,
  show: fn(T) -> Text,
) {
  claim warns_of_ties(@warnings, kind, record, @as_of)
  claim every warning in old @warnings { @warnings.has(warning) }

  status = match record.current(@as_of) {
    none => ", now canceled"
    some(value) => {
      changed = if value == record.original { "" } else { ", now {show(value)}" }
      if bears_on_session(value) { changed } else { "{changed}, outside this session" }
    }
  }

  @add_line("    {kind.name} {record.id} {show(record.original)}{bracketed(record.note)}{status}")
  @add_corrections(kind, record, show)
}

fn Report.add_corrections<T: Equal>(edit self, kind: Kind, record: Record<T>, show: fn(T) -> Text) {
  claim warns_of_ties(@warnings, kind, record, @as_of)
  claim every warning in old @warnings { @warnings.has(warning) }

  outcomes = record.outcomes(@as_of)
  for at, outcome in outcomes {
    invariant every earlier in 0..at {
      if outcomes[earlier] is :lost_tie(winner) {
        @warnings.has(tie_warning(kind, record.id, record.corrections[earlier].id, winner))
      }
    }

    correction = record.corrections[at]
    name = "correction {correction.id}, effective {wall_clock.show(correction.effective, @date)}"
    change = if correction.value is some(value) { show(value) } else { "cancel" }
    @add_line("      {name}: {change}{bracketed(correction.note)} [{outcome_text(outcome)}]")
    if outcome is :lost_tie(winner) {
      @warnings.add(tie_warning(kind, record.id, correction.id, winner))
    }

    // One that only waits because `as_of` looks back is no sign of a mistyped date.
    if correction.effective > max(@now, @as_of) {
      @warnings.add(future_warning(kind, record.id, correction.id, correction.effective))
    }

    if is_doubtful(correction.effective, @day.opens) {
      @warnings.add(
        "correction {correction.id} to {kind.name} {record.id} is effective at "
          + "{wall_clock.show(correction.effective, @date)}, {early_times.advice(@day)}"
      )
    }
  }
}

fn Report.add_times(edit self, kind: Kind, listed: [Record<Time>], window: Period) {
  date = @date
  for record in listed {
    @add_record(
      kind,
      record,
      moment => window.has(moment),
      moment => "at {wall_clock.show(moment, date)}",
    )
  }
}

fn Report.add_session(edit self, school: School, student: Student, session: Session) {
  date = @date
  hours = school.day.hours(session)
  decision = student.decide(school.day, session, @as_of)
  code = school.code(session, decision.mark)
  @add_line("  {session.name.pad_end(9)}  {code}  {reason(decision, hours, date)}")

  listed = student.in_session(school.day, session)
  window = school.day.arrival_window(session)
  @add_times(:arrival, listed.arrivals, window)
  @add_times(:departure, listed.departures, window)
  for record in listed.excuses {
    @add_record(
      :excuse,
      record,
      period => period.overlaps(hours.period()),
      period => period.show(date),
    )
  }
}

// A run that's too early, or for the wrong date, would otherwise look like a day of absences.
fn Report.check_day(edit self, day: Day, students: [Student]) {
  as_of = @as_of

  // A later `as_of` can't bring in arrivals that haven't happened yet.
  known_until = min(@now, as_of)
  if known_until < day.afternoon.ends {
    @warnings.add(
      "the school day isn't over at {wall_clock.show(known_until)}, so codes may change"
    )
  }

  has_arrivals = students.any(student => {
    student.arrivals.any(record => record.current(as_of) is some(moment) and day.span.has(moment))
  })

  if not has_arrivals {
    @warnings.add("nobody arrived on {@date}, so check the date")
  }
}

// A departure with no arrival before it means that one is missing, or that a row is mistyped.
fn Report.check_departures(edit self, day: Day, student: Student) {
  as_of = @as_of
  first_arrival = student.arrivals
    .filter_map(record => record.current(as_of))
    .filter(arrival => day.span.has(arrival))
    .min()
  for record in student.departures {
    departure = record.current(as_of) else continue
    if day.span.has(departure) and not (first_arrival is some(arrival) and arrival <= departure) {
      @warnings.add(
        "departure {record.id} of student {student.id} at {wall_clock.show(departure, @date)} "
          + "has no arrival before it, so check it"
      )
    }
  }
}

// This looks at all of a student's excuses, since one that's typed as 1:00 to 3:30 isn't listed.
fn Report.check_excuses(edit self, day: Day, student: Student) {
  for record in student.excuses {
    excuse = record.current(@as_of) else continue
    var doubts = List<Text>()
    for (verb, moment) in [("starts", excuse.from), ("ends", excuse.to)] {
      if day.span.has(moment) and is_doubtful(moment, @day.opens) {
        doubts.push("{verb} at {wall_clock.show(moment, @date)}")
      }
    }

    if doubts.is_empty() { continue }
    aside = if record.winner(@as_of) is none { "" } else { ", as corrected," }
    @warnings.add(
      "excuse {record.id} of student {student.id}{aside} {doubts.join(" and ")}, "
        + early_times.advice(@day)
    )
  }
}

pub fn write(school: School, students: [Student], as_of: Time, now: Time) -> Report {
  // There's a report just when nobody is said to have arrived or left before the morning opens.
  claim succeeds == every student in students { not is_early(student, school.day, as_of) }

  early_times.refuse(school.day, students, as_of)
  date = school.day.date()
  var report = Report { date, day: school.day, as_of, now }
  report.check_day(school.day, students)
  report.add_line(
    "Attendance for {date}, with the corrections in effect at {wall_clock.show(as_of)}"
  )
  for student in students {
    report.add_line("")
    report.add_line("{student.id} {student.name}".trim_end())
    for session in Session.all { report.add_session(school, student, session) }
    report.check_departures(school.day, student)
    report.check_excuses(school.day, student)
  }

  report
}
