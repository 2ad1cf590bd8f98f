// Quotes that would swallow a row, and the cells of several lines that mustn't be taken for them.
import server/scenarios { CommandResult }
import ../main { Folder, adas_report, refused }

with scenarios

fn runs_on(file: Str, line: Int) -> CommandResult {
  refused([
    "{file} line {line}: a quote runs on into what looks like another row, "
      + "so remove it, or put its cell on one line",
  ])
}

test "ditto marks can't lose an arrival or a student, even if one is in a short row" {
  rows_between = """
    id,student,time,note
    A1,S1,2026-11-04 08:38,by bus
    A2,S4,2026-11-04 08:38,"
    A3,S2,2026-11-04 08:38,
    A4,S3,2026-11-04 08:38,"

    """
  first_is_short = """
    id,student,time,note,typed_by
    A1,S1,2026-11-04 08:38,bus,JB
    A2,S4,2026-11-04 08:39,"
    A3,S2,2026-11-04 08:40,",JB

    """
  second_is_short = """
    id,student,time,typed_by,note
    A1,S1,2026-11-04 08:38,JB,bus
    A2,S4,2026-11-04 08:39,JB,"
    A3,S2,2026-11-04 08:40,"

    """
  (name, text, line) = each<(Str, Str, Int)>(
    ("arrivals.csv", rows_between, 3),
    ("arrivals.csv", first_is_short, 3),
    ("arrivals.csv", second_is_short, 3),
    ("students.csv", "id,name,class,house\nS1,Ada Novak,\"\nS2,Ben Okafor,\",Oak\n", 2),
  )
  expect Folder { students: 4, edits: [:write(name, text)], as_of: "18:00" }.code()
    == runs_on(name, line)
}

test "a ditto mark gets the blame, though it runs on into a note that's quoted properly" {
  arrivals = """
    id,student,time,note
    A1,S1,2026-11-04 08:38,bus
    A2,S2,2026-11-04 08:39,"
    A3,S3,2026-11-04 08:40,"car, with Dad"

    """
  expect Folder { students: 3, edits: [:write("arrivals.csv", arrivals)] }.code()
    == runs_on("arrivals.csv", 3)
}

test "an extra column is ignored, though its name has a line break" {
  students = """
    id,name,"Parent
    phone",class
    S1,Ada Novak,"Mum, 555 0101
    Dad, 555 0102",4B

    """
  folder = Folder {
    codes: ("P,P,A,A", "P,P,A,A"),
    arrivals: ["A1,S1,2026-11-04 08:50"],
    edits: [:write("students.csv", students)],
  }

  stdout = adas_report([
    "  morning    P  late: arrived at 08:50, after the start at 08:45",
    "    arrival A1 at 08:50",
    "  afternoon  A  unexcused absence: no arrival; no excuse from 13:00",
  ])
  expect folder.code() == CommandResult { stdout }
}
