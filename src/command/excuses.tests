// Excuses that cover all of the time missed, or only part of it.
import server/scenarios { CommandResult }
import ../main { Folder }

with scenarios

test "excuses add up, count only for the time that they cover, and leave a late mark alone" {
  excuses = """
    id,student,from,to,note
    E1,S1,2026-11-03,2026-11-05,flu
    E2,S2,2026-11-04 09:30,2026-11-04 10:30,
    E3,S2,2026-11-04 08:00,2026-11-04 09:30,
    E4,S3,2026-11-04 08:00,2026-11-04 14:00,

    """
  folder = Folder {
    codes: ("/,L,I,O", `\,l,i,o`),
    students: 3,
    arrivals: ["A1,S2,2026-11-04 10:30", "A2,S2,2026-11-04 13:00", "A3,S3,2026-11-04 09:15"],
    edits: [:write("excuses.csv", excuses)],
    as_of: "18:00",
  }

  stdout = """
    Attendance for 2026-11-04, with the corrections in effect at 2026-11-04 18:00

    S1 Ada Novak
      morning    I  excused absence: no arrival; all the time missed is excused
        excuse E1 from 2026-11-03 00:00 to the end of 2026-11-05 (flu)
      afternoon  i  excused absence: no arrival; all the time missed is excused
        excuse E1 from 2026-11-03 00:00 to the end of 2026-11-05 (flu)

    S2 Ben Okafor
      morning    I  excused absence: arrived at 10:30, after roll call closed at 09:15; all the time missed is excused
        arrival A1 at 10:30
        excuse E2 from 09:30 to 10:30
        excuse E3 from 08:00 to 09:30
      afternoon  \\  present: arrived at 13:00
        arrival A2 at 13:00

    S3 Chloe Tan
      morning    L  late: arrived at 09:15, after the start at 08:45
        arrival A3 at 09:15
        excuse E4 from 08:00 to 14:00
      afternoon  o  unexcused absence: no arrival; no excuse from 14:00
        excuse E4 from 08:00 to 14:00

    """
  expect folder.code() == CommandResult { stdout }
}
