// Puts the day's report together, a student and a session at a time.
import ./early_times { is_early }
import ./printout { Printout }
import ./register { Student }
import ./school { School }
import ./timetable { Session }
import ./wall_clock { Time }
import ./warnings { Checker, warns_of_all_ties }

// The warnings are for what the clerk should look at before trusting the codes.
pub type Report { pub readonly text: Text, pub readonly warnings: Set<Text> }

fn add_session(
  edit printout: Printout,
  edit checker: Checker,
  school: School,
  student: Student,
  session: Session,
) {
  // Each tie over a record that's listed is warned of, and no earlier warning is lost.
  claim warns_of_all_ties(checker.found, student.in_session(school.day, session), checker.as_of)
  claim every warning in old checker.found { checker.found.has(warning) }

  // Deciding from the listed records saves a pass over the year's. The decision is the same, as
  // `register.listed_records_explain_the_mark` proves.
  listed = student.in_session(school.day, session)
  decision = listed.decide(school.day, session, checker.as_of)
  printout.add_code(session, school.code(session, decision.mark), decision)
  printout.add_records(session, listed)
  checker.check_corrections(listed)
}

pub fn write(school: School, students: [Student], as_of: Time, now: Time) -> Report {
  // There's a report just when nobody is said to have arrived or left before the morning opens.
  claim succeeds == every student in students { not is_early(student, school.day, as_of) }

  day = school.day
  early_times.refuse(day, students, as_of)
  var printout = Printout(day, as_of), checker = Checker(day, as_of, now)
  checker.check_day(students)
  for student in students {
    printout.add_name(student)
    for session in Session.all {
      add_session(edit printout, edit checker, school, student, session)
    }

    checker.check_departures(student)
    checker.check_excuses(student)
  }

  Report { text: printout.text, warnings: checker.found }
}
