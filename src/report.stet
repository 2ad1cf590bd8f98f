// Puts the day's report together, a student and a session at a time.
import ./early_times { is_early }
import ./printout { Printout }
import ./register { Student }
import ./school { School }
import ./timetable { Session }
import ./wall_clock { Time }
import ./warnings { Checker }

// The warnings are for what the clerk should look at before trusting the codes.
pub type Report { pub readonly text: Text, pub readonly warnings: Set<Text> }

pub fn write(school: School, students: [Student], as_of: Time, now: Time) -> Report {
  // There's a report just when nobody is said to have arrived or left before the morning opens.
  claim succeeds == every student in students { not is_early(student, school.day, as_of) }

  day = school.day
  early_times.refuse(day, students, as_of)
  var printout = Printout(day, as_of), checker = Checker(day, as_of, now)
  checker.check_day(students)
  for student in students {
    printout.add_name(student)
    for session in Session.all {
      decision = student.decide(day, session, as_of)
      printout.add_code(session, school.code(session, decision.mark), decision)

      listed = student.in_session(day, session)
      printout.add_records(session, listed)
      checker.check_corrections(listed)
    }

    checker.check_departures(student)
    checker.check_excuses(student)
  }

  Report { text: printout.text, warnings: checker.found }
}
