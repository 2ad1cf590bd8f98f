import ./helpers { period, school_day, when }
import ./marks { Mark }
import ./records { Correction }

// The correction takes effect at 14:00.
fn corrected<T: Copy>(original: T, value: T?) -> Record<T> {
  Record {
    id: "R1",
    original,
    corrections: [Correction { id: "C1", effective: when("14:00"), value }],
  }
}

fn marks_at(student: Student, as_of: Str) -> List<Mark> {
  Session.all.map(session => student.decide(school_day(), session, when(as_of)).mark)
}

test "a correction can move an arrival to the other session" {
  student = Student { id: "S1", name: "Ada", arrivals: [corrected(when("12:50"), when("08:50"))] }
  expect marks_at(student, "13:59") == [:unexcused, :present]
  expect marks_at(student, "14:00") == [:late, :unexcused]
}

test "an excuse can be narrowed or canceled" {
  all_day = period("08:00", "16:00")
  var student = Student {
    id: "S1",
    name: "Ada",
    excuses: [corrected(all_day, period("08:00", "12:00"))],
  }

  expect marks_at(student, "13:59") == [:excused, :excused]
  expect marks_at(student, "14:00") == [:excused, :unexcused]

  student.excuses = [corrected(all_day, none)]
  expect marks_at(student, "14:00") == [:unexcused, :unexcused]
}
