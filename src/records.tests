import ./helpers { when }

fn change(id: Str, effective: Str, to: Str) -> Correction<Time> {
  Correction { id, effective: when(effective), value: when(to) }
}

fn cancel(id: Str, effective: Str) -> Correction<Time> {
  Correction { id, effective: when(effective), value: none }
}

// Makes the test run twice, with the corrections in each order.
fn arrival_at_ten(corrections: [Correction<Time>]) -> Record<Time> {
  Record {
    id: "A1",
    original: when("10:00"),
    corrections: each(copy corrections, corrections.reversed()),
  }
}

fn outcome_of(record: Record<Time>, id: Str) -> Outcome {
  at = record.corrections.find_where(correction => correction.id == id) else panic("no such id")
  record.outcomes(when("16:00"))[at]
}

test "the latest effective time wins, wherever it's listed and whatever its id" {
  record = arrival_at_ten([change("C1", "14:00", "08:40"), change("C2", "11:00", "09:00")])
  expect record.current(when("16:00")) == when("08:40")
  expect outcome_of(record, "C1") == :applies
  expect outcome_of(record, "C2") == :overruled("C1")
}

test "a correction applies from its effective time, and a later one can undo a cancellation" {
  record = arrival_at_ten([cancel("C1", "11:00"), change("C2", "9999-12-31 00:00", "09:00")])
  expect record.current(when("10:59:59")) == when("10:00")
  expect record.current(when("11:00")) is none
  expect record.current(when("9999-12-31 00:00")) == when("09:00")
  expect outcome_of(record, "C2") == :not_yet
}

test "the highest id wins a tie" {
  record = arrival_at_ten([
    change("C10", "11:00", "08:40"),
    change("C9", "11:00", "09:00"),
    change("C8", "11:00", "08:40"),
  ])
  expect record.current(when("16:00")) == when("08:40")
  expect outcome_of(record, "C9") == :lost_tie("C10")
  expect outcome_of(record, "C8") == :repeats("C10")
}

test "in a tie, each code point is one character, and ids of one length go by their characters" {
  (lower, higher) = each(
    ("ÉB9", "JB10"),
    ("\u{1f600}", "10"),
    ("É9", "E\u{301}9"),
    ("AÉÉ", "BAA"),
    ("ZB9", "ÉB9"),
    ("\u{ff21}", "\u{1f600}"),
  )
  record = arrival_at_ten([change(lower, "11:00", "09:00"), change(higher, "11:00", "08:40")])
  expect record.current(when("16:00")) == when("08:40")
  expect outcome_of(record, lower) == :lost_tie(higher)
}
