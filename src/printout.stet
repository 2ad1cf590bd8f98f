// Words the report: each student's codes, with the reason for each and the records behind it.
import printf
import ./marks { Decision }
import ./records { Kind, Outcome, Record }
import ./register { Student }
import ./timetable { Day, Session }
import ./wall_clock { Period, Time }

pub type Printout { pub readonly text: Text, day: Day, as_of: Time }

pub fn Printout.new(day: Day, as_of: Time) -> Printout {
  title = "Attendance for {day.date()}, with the corrections in effect at {wall_clock.show(as_of)}"
  Printout { text: "{title}\n", day, as_of }
}

// Names and notes come from files, so a line break in one mustn't be able to forge a code.
fn Printout.add_line(edit self, line: Str) {
  @text.add(printf.replace_control_chars(line))
  @text.push('\n')
}

pub fn Printout.add_name(edit self, student: Student) {
  @add_line("")
  @add_line("{student.id} {student.name}".trim_end())
}

fn reason(decision: Decision, day: Day, session: Session) -> Text {
  hours = day.hours(session)
  arrival = match decision.arrived {
    some(moment) if decision.mark is :excused | :unexcused => {
      "arrived at {day.show(moment)}, after roll call closed at {day.show(hours.roll_closes)}"
    }
    some(moment) => "arrived at {day.show(moment)}"
    none => if decision.left is some(moment) { "left at {day.show(moment)}" } else { "no arrival" }
  }

  match decision.mark {
    :present if decision.arrived is some(moment) and moment > hours.starts => {
      "present: {arrival}, within the grace period"
    }
    :present => "present: {arrival}"
    :late => "late: {arrival}, after the start at {day.show(hours.starts)}"
    :excused => "excused absence: {arrival}; all the time missed is excused"
    :unexcused => {
      gap = decision.gap else panic("an unexcused absence has a gap")
      "unexcused absence: {arrival}; no excuse from {day.show(gap)}"
    }
  }
}

pub fn Printout.add_code(edit self, session: Session, code: Str, decision: Decision) {
  @add_line("  {session.name.pad_end(9)}  {code}  {reason(decision, @day, session)}")
}

// `listed` has just the records that go under this session.
pub fn Printout.add_records(edit self, session: Session, listed: Student) {
  window = @day.movement_window(session)
  @add_times(:arrival, listed.arrivals, window)
  @add_times(:departure, listed.departures, window)

  (date, period) = (@day.date(), @day.hours(session).period())
  for record in listed.excuses {
    @add_record(:excuse, record, excuse => excuse.overlaps(period), excuse => excuse.show(date))
  }
}

fn Printout.add_times(edit self, kind: Kind, listed: [Record<Time>], window: Period) {
  day = @day
  for record in listed {
    @add_record(kind, record, moment => window.has(moment), moment => "at {day.show(moment)}")
  }
}

// Lists the record as it was first written, what it says now, and its corrections.
fn Printout.add_record<T: Copy + Equal>(
  edit self,
  kind: Kind,
  record: Record<T>,
  bears_on_session: fn(T) -> Bool,
  show: fn(T) -> Text,
) {
  status = match record.current(@as_of) {
    none => ", now canceled"
    some(value) => {
      changed = if value == record.original { "" } else { ", now {show(value)}" }
      if bears_on_session(value) { changed } else { "{changed}, outside this session" }
    }
  }

  @add_line("    {kind.name} {record.id} {show(record.original)}{bracketed(record.note)}{status}")
  for at, outcome in record.outcomes(@as_of) {
    correction = record.corrections[at]
    name = "correction {correction.id}, effective {@day.show(correction.effective)}"
    change = if correction.value is some(value) { show(value) } else { "cancel" }
    @add_line("      {name}: {change}{bracketed(correction.note)} [{outcome_text(outcome)}]")
  }
}

fn outcome_text(outcome: Outcome) -> Text {
  match outcome {
    :applies => "applies"
    :not_yet => "not in effect yet"
    :overruled(winner) => "overruled by {winner}"
    :lost_tie(winner) => "lost a tie to {winner}"
    :repeats(winner) => "same as {winner}"
  }
}

fn bracketed(note: Str) -> Text {
  if note.is_empty() { "" } else { " ({note})" }
}
