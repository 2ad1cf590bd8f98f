// --date and --as-of, the clock that they default to, and the warnings that the day may be wrong.
import server/scenarios { CommandResult }
import ../main { Folder, adas_report, warned }

with scenarios

fn not_over(moment: Str) -> Text { "the school day isn't over at {moment}, so codes may change" }

test "a wrong option exits with 2" {
  run = Folder {}.run(each("", "school --date 2027-02-30", "school --as-of 2027-01-06"))
  expect run.exit_code == 2 and run.stdout == ""
}

test "the date and the time default to the local clock's" {
  (zone, date, time) = each(("AAA-13", "2026-11-04", "22:00"), ("BBB12", "2026-11-03", "21:00"))
  expect Folder { clock: "2026-11-04T09:00" }.run("TZ={zone} school").stdout
    .starts_with("Attendance for {date}, with the corrections in effect at {date} {time}")
}

test "a correction from a minute ago is in effect, and one for the next minute isn't" {
  folder = Folder {
    arrivals: ["A1,S1,2026-11-04 08:38", "A2,S1,2026-11-04 09:40"],
    corrections: [
      "C1,arrival,A1,2027-03-01T09:29,cancel,,,",
      "C2,arrival,A2,2027-03-01T09:31,cancel,,,",
    ],
    clock: "2027-03-01T09:30",
  }

  output = folder.run("TZ=UTC0 school --date 2026-11-04").stdout
  expect output.contains("    arrival A1 at 08:38, now canceled\n")
  expect output.contains("    arrival A2 at 09:40\n")
}

test "--as-of doesn't choose the day" {
  run = Folder { clock: "2027-03-01T09:00" }.run("TZ=UTC0 school --as-of 2020-02-03T16:00")
  expect run.stdout.starts_with(
    "Attendance for 2027-03-01, with the corrections in effect at 2020-02-03 16:00\n"
  )
}

test "a run before the end of the day, or on a day with no arrivals, is warned of" {
  (options, stderr) = each<(Str, Text)>(
    ("--date 2026-11-04 --as-of 2026-11-04T15:30", ""),
    ("--date 2026-11-04 --as-of 2026-11-04T15:29", warned([not_over("2026-11-04 15:29")])),
    (
      "--date 2026-11-03 --as-of 2026-11-04T15:30",
      warned(["nobody arrived on 2026-11-03, so check the date"]),
    ),
  )
  run = Folder { students: 4 }.run("school {options}")
  expect run.exit_code == 0 and run.stdout.contains("S4 Dev Patel")
  expect run.stderr == stderr
}

test "a day on which nobody arrived is still coded" {
  folder = Folder { arrivals: ["A1,S1,2026-11-03 08:30"], as_of: "18:00" }

  stdout = """
    Attendance for 2026-11-04, with the corrections in effect at 2026-11-04 18:00

    S1 Ada Novak
      morning    U  unexcused absence: no arrival; no excuse from 08:45
      afternoon  U  unexcused absence: no arrival; no excuse from 13:00

    """
  stderr = warned(["nobody arrived on 2026-11-04, so check the date"])
  expect folder.code() == CommandResult { stdout, stderr }
}

test "a run in the morning is warned of, though --as-of names the end of the day" {
  // By the clock, the second arrival and the correction are both still to come.
  folder = Folder {
    arrivals: ["A1,S1,2026-11-04 09:40", "A2,S1,2026-11-04 12:58"],
    corrections: ["C1,arrival,A1,2026-11-04 14:00,change,2026-11-04 08:40,,"],
    clock: "2026-11-04T10:00",
  }

  stdout = adas_report([
    "  morning    P  present: arrived at 08:40",
    "    arrival A1 at 09:40, now at 08:40",
    "      correction C1, effective 14:00: at 08:40 [applies]",
    "  afternoon  P  present: arrived at 12:58",
    "    arrival A2 at 12:58",
  ])
  expect folder.run("TZ=UTC0 school --date 2026-11-04 --as-of '2026-11-04 16:00'")
    == CommandResult { stdout, stderr: warned([not_over("2026-11-04 10:00")]) }
}

test "no options can make an unfinished day look finished" {
  moments = ["2026-11-03T16:00", "2026-11-04T15:29", "2026-11-04T15:30", "2026-11-05T08:00"]
  (clock, as_of) = (each(moments), each(moments))
  (has_date, has_as_of) = (each(false, true), each(false, true))
  date_option = if has_date { "--date 2026-11-04" } else { "" }
  as_of_option = if has_as_of { "--as-of {as_of}" } else { "" }
  day_ends = "{if has_date { "2026-11-04" } else { clock.first_bytes(10) }}T15:30"
  run = Folder { clock }.run("TZ=UTC0 school {date_option} {as_of_option}")
  is_early = clock < day_ends or (has_as_of and as_of < day_ends)
  expect run.exit_code == 0
  expect run.stderr.contains("the school day isn't over") == is_early
}
