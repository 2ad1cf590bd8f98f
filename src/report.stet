// Writes each student's codes, with the reason for each and the records behind it.
import printf
import time { Date }
import ./early_times { is_early }
import ./marks { Decision }
import ./records { Kind, Outcome, Record }
import ./register { Student }
import ./school { School }
import ./timetable { Hours, Session }
import ./wall_clock { Period, Time }
import ./warnings { Checker }

// The warnings are for what the clerk should look at before trusting the codes.
pub type Report {
  pub readonly text: Text = "",
  pub readonly warnings: Set<Text> = Set(),
  date: Date,
  as_of: Time,
}

// Names and notes come from files, so a line break in one mustn't be able to forge a code.
fn Report.add_line(edit self, line: Str) { @text.add("{printf.replace_control_chars(line)}\n") }

fn reason(decision: Decision, hours: Hours, date: Date) -> Text {
  starts = wall_clock.show(hours.starts, date)
  closes = wall_clock.show(hours.roll_closes, date)
  arrival = match decision.arrived {
    some(moment) => "arrived at {wall_clock.show(moment, date)}"
    none => if decision.left is some(moment) {
      "left at {wall_clock.show(moment, date)}"
    } else {
      "no arrival"
    }
  }

  absence = if decision.arrived is none {
    arrival
  } else {
    "{arrival}, after roll call closed at {closes}"
  }

  match decision.mark {
    :present if decision.arrived is some(moment) and moment > hours.starts => {
      "present: {arrival}, within the grace period"
    }
    :present => "present: {arrival}"
    :late => "late: {arrival}, after the start at {starts}"
    :excused => "excused absence: {absence}; all the time missed is excused"
    :unexcused => {
      gap = decision.gap else panic("an unexcused absence has a gap")
      "unexcused absence: {absence}; no excuse from {wall_clock.show(gap, date)}"
    }
  }
}

fn outcome_text(outcome: Outcome) -> Text {
  match outcome {
    :applies => "applies"
    :not_yet => "not in effect yet"
    :overruled(winner) => "overruled by {winner}"
    :lost_tie(winner) => "lost a tie to {winner}"
    :repeats(winner) => "same as {winner}"
  }
}

fn bracketed(note: Str) -> Text {
  if note.is_empty() { "" } else { " ({note})" }
}

// Lists the record as it was first written, what it says now, and its corrections.
fn Report.add_record<T: Copy + Equal>(
  edit self,
  kind: Kind,
  record: Record<T>,
  bears_on_session: fn(T) -> Bool,
  show: fn(T) -> Text,
) {
  status = match record.current(@as_of) {
    none => ", now canceled"
    some(value) => {
      changed = if value == record.original { "" } else { ", now {show(value)}" }
      if bears_on_session(value) { changed } else { "{changed}, outside this session" }
    }
  }

  @add_line("    {kind.name} {record.id} {show(record.original)}{bracketed(record.note)}{status}")
  @add_corrections(record, show)
}

fn Report.add_corrections<T: Equal>(edit self, record: Record<T>, show: fn(T) -> Text) {
  for at, outcome in record.outcomes(@as_of) {
    correction = record.corrections[at]
    name = "correction {correction.id}, effective {wall_clock.show(correction.effective, @date)}"
    change = if correction.value is some(value) { show(value) } else { "cancel" }
    @add_line("      {name}: {change}{bracketed(correction.note)} [{outcome_text(outcome)}]")
  }
}

fn Report.add_times(edit self, kind: Kind, listed: [Record<Time>], window: Period) {
  date = @date
  for record in listed {
    @add_record(
      kind,
      record,
      moment => window.has(moment),
      moment => "at {wall_clock.show(moment, date)}",
    )
  }
}

fn Report.add_session(
  edit self,
  school: School,
  student: Student,
  session: Session,
  listed: Student,
) {
  date = @date
  hours = school.day.hours(session)
  decision = student.decide(school.day, session, @as_of)
  code = school.code(session, decision.mark)
  @add_line("  {session.name.pad_end(9)}  {code}  {reason(decision, hours, date)}")

  window = school.day.arrival_window(session)
  @add_times(:arrival, listed.arrivals, window)
  @add_times(:departure, listed.departures, window)
  for record in listed.excuses {
    @add_record(
      :excuse,
      record,
      period => period.overlaps(hours.period()),
      period => period.show(date),
    )
  }
}

pub fn write(school: School, students: [Student], as_of: Time, now: Time) -> Report {
  // There's a report just when nobody is said to have arrived or left before the morning opens.
  claim succeeds == every student in students { not is_early(student, school.day, as_of) }

  early_times.refuse(school.day, students, as_of)
  date = school.day.date()
  var report = Report { date, as_of }, checker = Checker(school.day, as_of, now)
  checker.check_day(students)
  report.add_line(
    "Attendance for {date}, with the corrections in effect at {wall_clock.show(as_of)}"
  )
  for student in students {
    report.add_line("")
    report.add_line("{student.id} {student.name}".trim_end())
    for session in Session.all {
      listed = student.in_session(school.day, session)
      report.add_session(school, student, session, listed)
      checker.check_corrections(listed)
    }

    checker.check_departures(student)
    checker.check_excuses(student)
  }

  Report { ..report, warnings: checker.found }
}
