// Compares the printed codes with a slow model of the rules, on generated CSV files. The model
// counts in whole hours, and calls nothing of the program's.
import random
import time { Date }
import ./loading
import ./report
import ./school
import ./wall_clock

// Hour 0 starts the day that's coded, so these reach into the day before and the day after.
type Hour = Int where -2 <= it <= 25

// With so few effective times, ties are common. The last hasn't come yet.
table Effective | hour: Int {
  early         | 7
  noon          | 12
  just_now      | 20
  future        | 21
}

const as_of_hour = 20

const sessions = """
  session,starts,roll_closes,ends,present,late,excused,unexcused
  morning,06:00,08:00,11:00,P,L,E,U
  afternoon,13:00,15:00,18:00,p,l,e,u
  """

type Length = Int where 1 <= it <= 14

// An arrival uses only `from`.
data Span { from: Hour, length: Length }
data Change { effective: Effective, span: Span? }
type Pupil = ann | bo
type Kind = arrival | excuse
data Entry { pupil: Pupil, kind: Kind, span: Span, changes: List<Change> }

// A later change in the list has a higher id.
fn corrected(entry: Entry) -> Span? {
  var span: Span? = entry.span
  for hour in 0..=as_of_hour {
    for change in entry.changes {
      if change.effective.hour == hour { span = change.span }
    }
  }

  span
}

// Walks through the session an hour at a time, from `opens`, when arrivals begin to count for it.
fn model_code(entries: [Entry], opens: Int, starts: Int, closes: Int, ends: Int) -> Text {
  arrivals = entries.filter(entry => entry.kind is :arrival).filter_map(corrected)
  excuses = entries.filter(entry => entry.kind is :excuse).filter_map(corrected)
  var absence = "E"
  for hour in opens..ends {
    if arrivals.any(span => span.from == hour) {
      return if hour <= starts { "P" } else if hour <= closes { "L" } else { absence }
    }

    if hour >= starts and not excuses.any(span => span.from <= hour < span.from + span.length) {
      absence = "U"
    }
  }

  absence
}

fn stamp(hour: Int) -> Text { "2027-01-0{6 + hour.floor_div(24)} {hour.floor_mod(24)}:00" }

// The cells of the time, from and to columns.
fn cells(kind: Kind, span: Span) -> Text {
  match kind {
    :arrival => "{stamp(span.from)},,"
    :excuse => ",{stamp(span.from)},{stamp(span.from + span.length)}"
  }
}

fn files_for(entries: [Entry], seed: u64) -> loading.Files {
  var arrivals = "id,student,time,from,to\n", excuses = "id,student,time,from,to\n"
  var corrections = List<Text>()
  for number, entry in entries {
    edit file = if entry.kind is :arrival { arrivals } else { excuses }
    file.add("R{number},{entry.pupil.name},{cells(entry.kind, entry.span)}\n")
    for change in entry.changes {
      action = if change.span is some(span) {
        "change,{cells(entry.kind, span)}"
      } else {
        "cancel,,,"
      }

      effective = stamp(change.effective.hour)
      corrections.push("C{corrections.size},{entry.kind.name},R{number},{effective},{action}\n")
    }
  }

  var rng = random.new(seed)
  rng.shuffle(edit corrections)
  loading.Files {
    students: "id,name\nann,\nbo,\n",
    arrivals,
    excuses,
    corrections: "id,kind,record,effective,action,time,from,to\n{corrections.join("")}",
  }
}

fn printed(sessions_text: Str, files: loading.Files) -> Text {
  date = Date.of(2027, 1, 6) else panic("that's a date")
  as_of = wall_clock.parse(stamp(as_of_hour)) else panic("that's a time")
  report.write(school.read(sessions_text, date), loading.read(files), as_of).text
}

test "the printed codes match the model" (entries: List<Entry>, seed: u64) {
  var expected = List<Text>()
  for pupil in Pupil.all {
    own = entries.filter(entry => entry.pupil == pupil)
    expected.push(pupil.name)
    expected.push("morning {model_code(own, 0, 6, 8, 11)}")
    expected.push("afternoon {model_code(own, 11, 13, 15, 18).lower_ascii()}")
  }

  lines = printed(sessions, files_for(entries, seed)).lines()
  headings = lines[1..].filter(line => not line.is_empty() and not line.starts_with("    "))
  expect headings.map(line => line.words().list().first_items(2).join(" ")) == expected
}
