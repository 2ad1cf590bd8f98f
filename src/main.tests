// These tests run the real main on a simulated machine, which has the example's files in school/.
import server/scenarios { CommandResult, run_command, write_file }

const example_files: [(Str, [u8])] = embed "../example/"
const example_report: Str = embed "../test/example.out"

const example_command = "school --date 2027-01-06 --as-of '2027-01-06 16:00'"

fn with_example(scene: fn()) {
  scenarios.run(main, autostart: false, () => {
    for (name, contents) in example_files { write_file("school/{name}", contents) }
    scene()
  })
}

test "the example" with scenarios {
  with_example(() => {
    expect run_command(example_command) == CommandResult { stdout: example_report }
  })
}

test "the date and the time default to the local clock's" with scenarios {
  with_example(() => {
    (setting, offset) = each(("TZ=AAA-13", 13h), ("TZ=BBB12", -12h))
    output = run_command("{setting} school").stdout
    local = Clock.now() + offset
    date = time.date(local)
    hour = time.time_of_day(local).hour.zero_pad(2)
    expect output.starts_with(
      "Attendance for {date}, with the corrections in effect at {date} {hour}:"
    )
  })
}

test "bad rows are all reported, and no codes are printed" with scenarios {
  with_example(() => {
    write_file("school/arrivals.csv", "id,student,time\nA1,\"S\n9\",2027-01-06 08:00\n,S1,\n")
    stderr = """
      attendance: arrivals.csv line 2: there's no student "S\u{fffd}9" in students.csv
      attendance: arrivals.csv line 4: the id column is empty

      """
    expect run_command(example_command) == CommandResult { exit_code: 1, stderr }
  })
}

test "a missing file or a wrong option exits with 2" with scenarios {
  with_example(() => {
    stderr = "attendance: \"elsewhere/sessions.csv\": no such file or folder\n"
    expect run_command("elsewhere") == CommandResult { exit_code: 2, stderr }

    refused = run_command(each("", "school --date 2027-02-30", "school --as-of 2027-01-06"))
    expect refused.exit_code == 2 and refused.stdout == ""
  })
}

test "a run before the end of the day, or on a day with no arrivals, is warned of" with scenarios {
  (options, stderr) = each(
    ("--date 2027-01-06 --as-of 2027-01-06T15:30", ""),
    (
      "--date 2027-01-06 --as-of 2027-01-06T15:29",
      "attendance: warning: the school day isn't over at 2027-01-06 15:29, so codes may change\n",
    ),
    (
      "--date 2027-01-05 --as-of 2027-01-06T15:30",
      "attendance: warning: nobody arrived on 2027-01-05, so check the date\n",
    ),
  )
  with_example(() => {
    run = run_command("school {options}")
    expect run.exit_code == 0 and run.stdout.contains("S4 Dev Patel")
    expect run.stderr == stderr
  })
}

// Changes one byte of one of the example's files, or cuts the file off there.
test "a damaged file gives either a whole report or no codes" (
  file: u8,
  position: u16,
  new_byte: u8?,
) with scenarios {
  (name, contents) = example_files[Int(file) % example_files.size]
  var damaged = copy contents
  index = Int(position) % damaged.size
  if new_byte is some(byte) { damaged[index] = byte } else { damaged.truncate(index) }
  with_example(() => {
    write_file("school/{name}", damaged)
    run = run_command(example_command)
    if damaged.utf8() is none {
      expect run.exit_code == 2 and run.stdout == ""
    } else if run.exit_code == 0 {
      expect run.stdout.count("\n  morning ") == 4 and run.stdout.count("\n  afternoon ") == 4
    } else {
      expect run.exit_code == 1 and run.stdout == "" and run.stderr.contains(".csv")
    }
  })
}
