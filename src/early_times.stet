// Refuses a day on which an arrival or a departure is before the morning opens. Such a time was
// probably typed on the 12-hour clock, but only the clerk can know.
import ./records { Kind, Record }
import ./register { Student }
import ./sheet { BadFile }
import ./timetable { Day }
import ./wall_clock { Time }

// Whether any of the records, as corrected, is on this day and before the morning opens.
spec fn has_early(times: [Record<Time>], day: Day, as_of: Time) -> Bool {
  any record in times {
    record.current(as_of) is some(moment) and day.span.from <= moment < day.opens
  }
}

pub spec fn is_early(student: Student, day: Day, as_of: Time) -> Bool {
  has_early(student.arrivals, day, as_of) or has_early(student.departures, day, as_of)
}

// The end of every message about a time before the morning opens, including the warnings.
pub fn advice(day: Day) -> Text {
  "before the morning opens at {day.show(day.opens)}, so check it, and use the 24-hour clock"
}

// Returns a line for each of a student's arrivals, or departures, that's before the morning opens.
fn early_problems(
  kind: Kind,
  student: Str,
  times: [Record<Time>],
  day: Day,
  as_of: Time,
) -> List<Text> {
  claim result.is_empty() == not has_early(times, day, as_of)

  var problems = List<Text>()
  for record in times {
    moment = record.current(as_of) else continue
    if not day.span.from <= moment < day.opens { continue }
    (file, verb) = if record.winner(as_of) is none {
      (kind.file, "is at")
    } else {
      (records.corrections_file, "is corrected to")
    }

    problems.push(
      "{file}: {kind.name} {record.id} of student {student} "
        + "{verb} {day.show(moment)}, {advice(day)}"
    )
  }

  problems
}

// Fails with a line for each early time, so that the clerk can mend them all at once.
pub fn refuse(day: Day, students: [Student], as_of: Time) {
  claim succeeds == every student in students { not is_early(student, day, as_of) }

  var problems = List<Text>()
  for student in students {
    problems.append(early_problems(:arrival, student.id, student.arrivals, day, as_of))
    problems.append(early_problems(:departure, student.id, student.departures, day, as_of))
  }

  if not problems.is_empty() { fail BadFile { problems } }
}
