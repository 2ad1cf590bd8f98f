// Reads the students and their records, and checks that they refer to each other properly.
import ./records { Correction, Kind, Record }
import ./register { Student }
import ./sheet { BadRow, Row }
import ./wall_clock { Period, Time }

pub const students_file = "students.csv"

// The text of each file. A school needn't have one for departures.
pub data Files {
  students: Text,
  arrivals: Text,
  departures: Text? = none,
  excuses: Text,
  corrections: Text,
}

// A record that's waiting for its corrections, before it's handed to its student.
data Filed<T> { student: Text, record: Record<T> }

type Action = change | cancel

const date_and_time = "a date and time such as 2027-01-06 08:45"
const date_or_time = "a date such as 2027-01-06, with or without a time such as 08:45"

fn new_id(row: Row, edit taken: Set<Text>) -> Text {
  id = row.required("id")
  if not taken.add(id) { fail BadRow { message: "the id \"{id}\" is used twice" } }
  id
}

fn read_time(row: Row) -> Time { row.parsed("time", date_and_time, wall_clock.parse) }

fn read_excuse(row: Row) -> Period {
  from = row.parsed("from", date_or_time, wall_clock.parse_start)
  to = row.parsed("to", date_or_time, wall_clock.parse_end)
  if to <= from {
    fail BadRow { message: "the excuse has to end after it starts" }
  }

  Period { from, to }
}

fn read_students(text: Str) -> Map<Text, Student> {
  var students = Map<Text, Student>(), ids = Set<Text>()
  sheet.each_row(students_file, text, ["id", "name"], row => {
    id = new_id(row, edit ids)
    students[id] = Student { id, name: row.optional("name") }
  })

  students
}

fn read_records<T: Owned>(
  kind: Kind,
  text: Str,
  columns: [Str],
  students: Map<Text, Student>,
  read_value: fn(Row) -> T fails BadRow,
) -> Map<Text, Filed<T>> {
  var filed = Map<Text, Filed<T>>(), ids = Set<Text>()
  sheet.each_row(kind.file, text, columns, row => {
    id = new_id(row, edit ids)
    student = row.required("student")
    if not students.has(student) {
      fail BadRow { message: "there's no student \"{student}\" in {students_file}" }
    }

    record = Record { id, original: read_value(row), note: row.optional("note") }
    filed[id] = Filed { student, record }
  })

  filed
}

fn add_correction<T: Owned>(
  row: Row,
  id: Str,
  kind: Kind,
  edit filed: Map<Text, Filed<T>>,
  read_value: fn(Row) -> T fails BadRow,
) {
  target = row.required("record")
  edit found = filed.get(target) else fail BadRow { message: "there's no {kind.name} \"{target}\"" }
  effective = row.parsed("effective", date_or_time, wall_clock.parse_start)
  action = row.keyword("action", "change or cancel", Action.from_name)
  purpose = "to {action.name} {kind.with_article}"
  match (action, kind) {
    (:cancel, _) => row.refuse_values(["time", "from", "to"], purpose)
    (:change, :arrival | :departure) => row.refuse_values(["from", "to"], purpose)
    (:change, :excuse) => row.refuse_values(["time"], purpose)
  }

  value: T? = if action is :change { read_value(row) } else { none }
  found.record.corrections.push(Correction { id, effective, value, note: row.optional("note") })
}

fn read_corrections(
  text: Str,
  edit arrivals: Map<Text, Filed<Time>>,
  edit departures: Map<Text, Filed<Time>>,
  edit excuses: Map<Text, Filed<Period>>,
) {
  var ids = Set<Text>()
  columns = ["id", "kind", "record", "effective", "action", "time", "from", "to"]
  sheet.each_row(records.corrections_file, text, columns, row => {
    id = new_id(row, edit ids)
    kind = row.keyword("kind", "arrival, departure or excuse", Kind.from_name)
    match kind {
      :arrival => add_correction(row, id, kind, edit arrivals, read_time)
      :departure => add_correction(row, id, kind, edit departures, read_time)
      :excuse => add_correction(row, id, kind, edit excuses, read_excuse)
    }
  })
}

// Gives each record to its student, in the order of the records' file.
fn hand_out<T: Copy>(
  filed: Map<Text, Filed<T>>,
  edit students: Map<Text, Student>,
  give: fn(edit Student, take Record<T>),
) {
  for _, entry in filed {
    edit student = students.get(entry.student) else panic("each record's student was checked")
    give(edit student, entry.record)
  }
}

// Returns the students in their file's order. It stops at the first file that has problems, since
// those would show up again as unknown ids in the next.
pub fn read(files: Files) -> List<Student> {
  var students = read_students(files.students)
  time_columns = ["id", "student", "time"]
  var arrivals = read_records(:arrival, files.arrivals, time_columns, students, read_time)
  var departures = match files.departures {
    some(text) => read_records(:departure, text, time_columns, students, read_time)
    none => Map<Text, Filed<Time>>()
  }

  var excuses =
    read_records(:excuse, files.excuses, ["id", "student", "from", "to"], students, read_excuse)
  read_corrections(files.corrections, edit arrivals, edit departures, edit excuses)

  hand_out(arrivals, edit students, (edit student, take record) => student.arrivals.push(record))
  hand_out(
    departures,
    edit students,
    (edit student, take record) => student.departures.push(record),
  )
  hand_out(excuses, edit students, (edit student, take record) => student.excuses.push(record))
  students.values()
}
