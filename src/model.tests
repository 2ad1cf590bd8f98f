// Compares the printed report with a slow model of the rules, on generated CSV files. The model
// counts in whole hours, and calls nothing of the program's.
import random
import time { Date }
import ./loading
import ./report { Report }
import ./school
import ./sheet { BadFile }
import ./wall_clock

// Hour 0 starts the day that's coded, so these reach into the day before and the day after.
type Hour = Int where -2 <= it <= 25

// With so few effective times, ties are common. The last hasn't come yet.
table Effective | hour: Int {
  night_before  | -21
  midnight      | 0
  night         | 2
  early         | 7
  noon          | 12
  just_now      | 20
  future        | 21
}

const first_effective_hour = Effective.night_before.hour
const as_of_hour = 20

// The hour in the morning's opens column. At 0, no time is too early.
type Opening = Int where 0 <= it <= 6

// An arrival an hour after the start is just within the longest grace, and just outside the next.
table Grace     | cell: Str | minutes: Int {
  empty         | ""        | 0
  under_an_hour | "59"      | 59
  an_hour       | "60"      | 60
}

data Graces { morning: Grace = :empty, afternoon: Grace = :empty }

fn sessions(opening: Opening?, carries: Bool, graces: Graces) -> Text {
  cell = if opening is some(hour) { "{hour}:00" } else { "" }
  """
    session,opens,starts,roll_closes,ends,present,late,excused,unexcused,carry_over,grace
    morning,{cell},06:00,08:00,11:00,P,L,E,U,,{graces.morning.cell}
    afternoon,,13:00,15:00,18:00,p,l,e,u,{if carries { "yes" } else { "no" }},{graces.afternoon.cell}
    """
}

type Length = Int where 1 <= it <= 14

// An arrival or a departure uses only `from`.
data Span { from: Hour, length: Length }
data Change { effective: Effective, span: Span? }
type Pupil = ann | bo
type Kind = arrival | departure | excuse
data Entry { pupil: Pupil, kind: Kind, span: Span, changes: List<Change> }

// A later change in the list has a higher id.
fn corrected(entry: Entry) -> Span? {
  var span: Span? = entry.span
  for hour in first_effective_hour..=as_of_hour {
    for change in entry.changes {
      if change.effective.hour == hour { span = change.span }
    }
  }

  span
}

// These are the rows of `sessions`, where `carried` is an afternoon that says yes. An arrival or a
// departure between `lists_from` and `lists_until` is listed under the session.
table Half  | lists_from: Int | starts: Int | closes: Int | ends: Int | lists_until: Int {
  morning   | 0               | 6           | 8           | 11        | 11
  afternoon | 11              | 13          | 15          | 18        | 24
  carried   | 0               | 13          | 15          | 18        | 24
}

fn afternoon(carries: Bool) -> Half {
  if carries { :carried } else { :afternoon }
}

// Whether the next thing after a morning arrival at this hour, other than more of them, is an
// arrival in the afternoon, before it ends.
fn went_out_unrecorded(entries: [Entry], from: Int) -> Bool {
  for hour in from..Half.afternoon.ends {
    if hour >= Half.afternoon.lists_from and has_record_at(entries, :arrival, hour) { return true }
    if has_record_at(entries, :departure, hour) { return false }
  }

  false
}

// The hours of the session's arrivals, whether they're undone or not.
fn session_arrivals(entries: [Entry], half: Half) -> List<Int> {
  List
    .filled_by(24, hour => hour)
    .filter(
      hour => half.lists_from <= hour < half.lists_until and has_record_at(entries, :arrival, hour)
    )
    .filter(
      hour => not (half is :carried
        and hour < Half.morning.lists_until
        and went_out_unrecorded(entries, hour))
    )
}

fn last_left(entries: [Entry], half: Half) -> Int? {
  for hour in reverse 0..half.starts + 1 {
    if has_record_at(entries, :departure, hour) { return hour }
  }

  none
}

// Walks through the day, and forgets the arrivals so far at each departure by the session's start.
fn deciding_arrival(entries: [Entry], half: Half) -> Int? {
  arrivals = session_arrivals(entries, half)
  var first: Int? = none
  for hour in 0..24 {
    if first is none and arrivals.has(hour) { first = hour }
    if hour <= half.starts and has_record_at(entries, :departure, hour) { first = none }
  }

  first
}

// Walks through the session of a student who's absent, to the first hour that's missed unexcused.
fn model_gap(entries: [Entry], half: Half) -> Int? {
  var is_out = true
  for hour in half.starts..half.ends {
    if has_record_at(entries, :arrival, hour) { is_out = false }
    if has_record_at(entries, :departure, hour) { is_out = true }
    if is_out and not has_record_at(entries, :excuse, hour) { return hour }
  }

  none
}

fn model_code(entries: [Entry], half: Half, graces: Graces) -> Text {
  grace = if half is :morning { graces.morning } else { graces.afternoon }
  if deciding_arrival(entries, half) is some(hour) and hour <= half.closes {
    return if (hour - half.starts) * 60 <= grace.minutes { "P" } else { "L" }
  }

  if model_gap(entries, half) is none { "E" } else { "U" }
}

fn stamp(hour: Int) -> Text { "2027-01-0{6 + hour.floor_div(24)} {hour.floor_mod(24)}:00" }

// The cells of the time, from and to columns.
fn cells(kind: Kind, span: Span) -> Text {
  match kind {
    :arrival | :departure => "{stamp(span.from)},,"
    :excuse => ",{stamp(span.from)},{stamp(span.from + span.length)}"
  }
}

fn files_for(entries: [Entry], seed: u64) -> loading.Files {
  var texts = List<Text>.filled(Kind.all.size, "id,student,time,from,to\n")
  var corrections = List<Text>()
  for number, entry in entries {
    texts[Int(entry.kind)].add("R{number},{entry.pupil.name},{cells(entry.kind, entry.span)}\n")
    for change in entry.changes {
      action = if change.span is some(span) {
        "change,{cells(entry.kind, span)}"
      } else {
        "cancel,,,"
      }

      effective = stamp(change.effective.hour)
      corrections.push("C{corrections.size},{entry.kind.name},R{number},{effective},{action}\n")
    }
  }

  var rng = random.new(seed)
  rng.shuffle(edit corrections)
  loading.Files {
    students: "id,name\nann,\nbo,\n",
    arrivals: texts[Int(Kind.arrival)],
    departures: texts[Int(Kind.departure)],
    excuses: texts[Int(Kind.excuse)],
    corrections: "id,kind,record,effective,action,time,from,to\n{corrections.join("")}",
  }
}

fn printed(sessions_text: Str, files: loading.Files, now_hour: Int = as_of_hour) -> Report {
  date = Date.of(2027, 1, 6) else panic("that's a date")
  as_of = wall_clock.parse(stamp(as_of_hour)) else panic("that's a time")
  now = wall_clock.parse(stamp(now_hour)) else panic("that's a time")
  report.write(school.read(sessions_text, date), loading.read(files), as_of, now)
}

test "the printed codes match the model" (
  entries: List<Entry>,
  seed: u64,
  carries: Bool,
  graces: Graces,
) {
  var expected = List<Text>()
  for pupil in Pupil.all {
    own = entries.filter(entry => entry.pupil == pupil)
    expected.push(pupil.name)
    expected.push("morning {model_code(own, :morning, graces)}")
    expected.push("afternoon {model_code(own, afternoon(carries), graces).lower_ascii()}")
  }

  lines = printed(sessions(0, carries, graces), files_for(entries, seed)).text.lines()
  headings = lines[1..].filter(line => not line.is_empty() and not line.starts_with("    "))
  expect headings.map(line => line.words().list().first_items(2).join(" ")) == expected
}

// The rest of the model writes out the whole report: the reasons, the records and the warnings.

fn clock(hour: Int) -> Text {
  hour_of_day = "{hour.floor_mod(24).zero_pad(2)}:00"
  if 0 <= hour < 24 { hour_of_day } else { "2027-01-0{6 + hour.floor_div(24)} {hour_of_day}" }
}

// Only an excuse's length means anything, so two versions are the same if they're worded the same.
fn wording(kind: Kind, version: Span?) -> Text {
  span = version else return "cancel"
  if kind is not :excuse { return "at {clock(span.from)}" }
  end = match span.from + span.length {
    0 => "the end of 2027-01-05"
    24 => "the end of 2027-01-06"
    else => clock(span.from + span.length)
  }

  "from {clock(span.from)} to {end}"
}

fn takes_in(kind: Kind, version: Span?, hour: Int) -> Bool {
  span = version else return false
  if kind is :excuse { span.from <= hour < span.from + span.length } else { hour == span.from }
}

fn falls_in(kind: Kind, version: Span?, half: Half) -> Bool {
  (from, to) = if kind is :excuse {
    (half.starts, half.ends)
  } else {
    (half.lists_from, half.lists_until)
  }

  for hour in from..to {
    if takes_in(kind, version, hour) { return true }
  }

  false
}

fn has_record_at(entries: [Entry], kind: Kind, hour: Int) -> Bool {
  entries.any(entry => entry.kind == kind and takes_in(kind, corrected(entry), hour))
}

fn model_reason(entries: [Entry], half: Half, code: Str) -> Text {
  var arrival = "no arrival"
  if deciding_arrival(entries, half) is some(hour) {
    arrival = "arrived at {clock(hour)}"
    if code == "P" and hour > half.starts { arrival.add(", within the grace period") }
  } else if not session_arrivals(entries, half).is_empty() {
    arrival = "left at {clock(last_left(entries, half) else panic("a departure undid them"))}"
  }

  if code == "P" { return "present: {arrival}" }
  if code == "L" {
    return "late: {arrival}, after the start at {clock(half.starts)}"
  }

  if arrival.starts_with("arrived") {
    arrival.add(", after roll call closed at {clock(half.closes)}")
  }

  if code == "E" {
    return "excused absence: {arrival}; all the time missed is excused"
  }

  gap = model_gap(entries, half) else panic("it's unexcused")
  "unexcused absence: {arrival}; no excuse from {clock(gap)}"
}

data Model {
  entries: List<Entry>,
  graces: Graces,
  opens: Int,
  now_hour: Int,
  lines: List<Text> = [],
  warnings: Set<Text> = Set(),
}

fn Model.doubt(edit self, subject: Str) {
  @warnings.add(
    "{subject}, before the morning opens at {clock(@opens)}, so check it, and use the 24-hour clock"
  )
}

// Lists an entry's changes in the order of their rows in the shuffled file.
fn Model.add_changes(edit self, number: Int, corrections_file: Str) {
  entry = @entries[number]
  first_id = @entries[..number].sum(earlier => earlier.changes.size)
  positions = List
    .filled_by(entry.changes.size, at => at)
    .sorted_by(at => corrections_file.find_bytes("\nC{first_id + at},") else panic("it has a row"))
  var winner = 0
  for hour in first_effective_hour..=as_of_hour {
    winner = entry.changes.find_last_where(change => change.effective.hour == hour) else winner
  }

  for at in positions {
    (change, best) = (entry.changes[at], entry.changes[winner])
    (id, best_id) = ("C{first_id + at}", "C{first_id + winner}")
    outcome = if change.effective is :future {
      "not in effect yet"
    } else if at == winner {
      "applies"
    } else if change.effective != best.effective {
      "overruled by {best_id}"
    } else if wording(entry.kind, change.span) == wording(entry.kind, best.span) {
      "same as {best_id}"
    } else {
      @warnings.add(
        "corrections {id} and {best_id} to {entry.kind.name} R{number} disagree and have the same "
          + "effective time, so the higher id, {best_id}, was used"
      )
      "lost a tie to {best_id}"
    }

    if change.effective.hour > @now_hour and change.effective.hour > as_of_hour {
      @warnings.add(
        "correction {id} to {entry.kind.name} R{number} isn't in effect until "
          + "2027-01-06 {clock(change.effective.hour)}, so check its effective time"
      )
    }

    if 1 <= change.effective.hour.floor_mod(24) < @opens {
      @doubt(
        "correction {id} to {entry.kind.name} R{number} is effective at {clock(change.effective.hour)}"
      )
    }

    name = "correction {id}, effective {clock(change.effective.hour)}"
    @lines.push("      {name}: {wording(entry.kind, change.span)} [{outcome}]")
  }
}

fn Model.add_record(edit self, number: Int, half: Half, corrections_file: Str) {
  entry = @entries[number]
  kind = entry.kind
  was_moved_in = entry.changes.any(change => falls_in(kind, change.span, half))
  if not falls_in(kind, entry.span, half) and not was_moved_in { return }

  now = corrected(entry)
  var line = "    {kind.name} R{number} {wording(kind, entry.span)}"
  if now is none {
    line.add(", now canceled")
  } else {
    if wording(kind, now) != wording(kind, entry.span) { line.add(", now {wording(kind, now)}") }
    if not falls_in(kind, now, half) { line.add(", outside this session") }
  }

  @lines.push(line)
  @add_changes(number, corrections_file)
}

fn Model.add_session(edit self, pupil: Pupil, half: Half, corrections_file: Str) {
  own = @entries.filter(entry => entry.pupil == pupil)
  code = model_code(own, half, @graces)
  heading = if half is :morning { "morning    {code}" } else { "afternoon  {code.lower_ascii()}" }
  @lines.push("  {heading}  {model_reason(own, half, code)}")
  for kind in Kind.all {
    for number in 0..@entries.size {
      if @entries[number].pupil == pupil and @entries[number].kind == kind {
        @add_record(number, half, corrections_file)
      }
    }
  }
}

fn Model.check_departures(edit self, pupil: Pupil) {
  own = @entries.filter(entry => entry.pupil == pupil)
  for hour in 0..24 {
    if has_record_at(own, :arrival, hour) { return }
    for number, entry in @entries {
      if entry.pupil == pupil and has_record_at([entry], :departure, hour) {
        @warnings.add(
          "departure R{number} of student {pupil.name} at {clock(hour)} "
            + "has no arrival before it, so check it"
        )
      }
    }
  }
}

fn Model.check_excuse(edit self, number: Int) {
  entry = @entries[number]
  span = corrected(entry) else return
  var times = List<Text>()
  for hour in 1..@opens {
    if hour == span.from { times.push("starts at {clock(hour)}") }
    if hour == span.from + span.length { times.push("ends at {clock(hour)}") }
  }

  if times.is_empty() { return }
  is_corrected = entry.changes.any(change => change.effective is not :future)
  aside = if is_corrected { ", as corrected," } else { "" }
  @doubt("excuse R{number} of student {entry.pupil.name}{aside} {times.join(" and ")}")
}

// A line for each arrival or departure that, as corrected, is on the day and before it opens.
fn model_refusal(entries: [Entry], opens: Int) -> List<Text> {
  var lines = List<Text>()
  for pupil in Pupil.all {
    for kind in [Kind.arrival, Kind.departure] {
      for number, entry in entries {
        if entry.pupil != pupil or entry.kind != kind { continue }
        span = corrected(entry) else continue
        if not 0 <= span.from < opens { continue }
        is_corrected = entry.changes.any(change => change.effective is not :future)
        file = if is_corrected { "corrections.csv" } else { "{kind.name}s.csv" }
        verb = if is_corrected { "is corrected to" } else { "is at" }
        lines.push(
          "{file}: {kind.name} R{number} of student {pupil.name} {verb} {clock(span.from)}, "
            + "before the morning opens at {clock(opens)}, so check it, and use the 24-hour clock"
        )
      }
    }
  }

  lines
}

// The opening time decides whether there's a report, and some warnings. It has no say in what the
// report holds.
fn expect_model_report(
  entries: [Entry],
  seed: u64,
  opening: Opening?,
  carries: Bool,
  graces: Graces,
  now_hour: Int = as_of_hour,
) {
  files = files_for(entries, seed)
  opens = opening else 3
  problems = model_refusal(entries, opens)
  if not problems.is_empty() {
    expect printed(sessions(opening, carries, graces), files) fails BadFile { problems }
    return
  }

  var model = Model { entries, graces, opens, now_hour }
  model.lines.push("Attendance for 2027-01-06, with the corrections in effect at 2027-01-06 20:00")
  for pupil in Pupil.all {
    model.lines.append(["", pupil.name])
    for half in [Half.morning, afternoon(carries)] {
      model.add_session(pupil, half, files.corrections)
    }

    model.check_departures(pupil)
  }

  for number, entry in entries {
    if entry.kind is :excuse { model.check_excuse(number) }
  }

  if not List.filled_by(24, hour => has_record_at(entries, :arrival, hour)).has(true) {
    model.warnings.add("nobody arrived on 2027-01-06, so check the date")
  }

  if now_hour < Half.afternoon.ends {
    model.warnings.add(
      "the school day isn't over at 2027-01-06 {clock(now_hour)}, so codes may change"
    )
  }

  actual = printed(sessions(opening, carries, graces), files, now_hour)
  expect actual.text.lines().map(line => "{line}") == model.lines
  expect actual.warnings == model.warnings
}

test "the whole report and its warnings match the model" (
  entries: List<Entry>,
  seed: u64,
  carries: Bool,
  graces: Graces,
) {
  expect_model_report(entries, seed, opening: 0, carries: carries, graces: graces)
}

test "just the times before the morning opens stop the run, as the model says" (
  entries: List<Entry>,
  seed: u64,
  opening: Opening?,
  carries: Bool,
  graces: Graces,
) {
  expect_model_report(entries, seed, opening, carries, graces)
}

// These are on each side of the effective times, and of `as_of_hour`.
type ClockHour = Int where 11 <= it <= 22

test "the clock changes only the warnings, as the model says" (
  entries: List<Entry>,
  seed: u64,
  now_hour: ClockHour,
  carries: Bool,
  graces: Graces,
) {
  expect_model_report(
    entries,
    seed,
    opening: 0,
    carries: carries,
    graces: graces,
    now_hour: now_hour,
  )
}

// Generated hours could miss the edge of a session, so this tries them all.
test "a lone record at any hour is reported as the model says" {
  (opening, carries) = (each<Opening?>(none, 0, 1, 6), each(false, true))
  for from in -2..=25 {
    for grace in Grace.all {
      for graces in [Graces { morning: grace }, Graces { afternoon: grace }] {
        expect_model_report([entry_at(:arrival, from)], 0, opening, carries, graces)
      }
    }

    expect_model_report([entry_at(:departure, from)], 0, opening, carries, Graces {})
    for length in 1..=14 {
      expect_model_report([entry_at(:excuse, from, length)], 0, opening, carries, Graces {})
    }
  }
}

// A generated arrival before the opening time often stops the run before there are any warnings.
test "a lone correction at any effective time is reported as the model says" {
  (opening, kind) = (each<Opening?>(none, 0, 2, 4), each(Kind.all))
  var versions: List<Span?> = [none]
  for from in [-1, 0, 1, 3, 13, 25] {
    for length in [1, 2, 14] { versions.push(Span { from, length }) }
  }

  for original in versions {
    span = original else continue
    for effective in Effective.all {
      for version in versions {
        entry = Entry { pupil: :ann, kind, span, changes: [Change { effective, span: version }] }
        expect_model_report([entry], 0, opening, false, Graces {})
      }
    }
  }
}

fn entry_at(kind: Kind, from: Hour, length: Length = 1) -> Entry {
  Entry { pupil: :ann, kind, span: Span { from, length }, changes: [] }
}

// Generated entries seldom put several of one student's movements around the same edge.
test "any two arrivals and two departures near a session's edges are reported as the model says" {
  set_time_limit(120s)
  carries = each(false, true)
  graces = each(Graces {}, Graces { morning: :an_hour, afternoon: :an_hour })
  hours = each<List<Hour>>([5, 6, 7, 8, 9, 10, 11], [9, 10, 11, 13, 14, 15, 16, 17, 18])
  excuses = each<List<Entry>>([], [entry_at(:excuse, 6, 4), entry_at(:excuse, 13, 4)])
  var pairs = List<List<Hour>>()
  for at, first in hours {
    pairs.push([first])
    for second in hours[at + 1..] { pairs.push([second, first]) }
  }

  for arrivals in pairs {
    for departures in pairs {
      moves = arrivals.map(hour => entry_at(:arrival, hour))
        + departures.map(hour => entry_at(:departure, hour))
      expect_model_report(moves + excuses, 0, opening: 0, carries: carries, graces: graces)
    }
  }
}
