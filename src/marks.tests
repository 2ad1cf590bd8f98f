import ./helpers { school_day, when }

// Returns the morning's mark and the afternoon's.
fn marks(arrivals: [Str]) -> (Mark, Mark) {
  times = arrivals.map(text => when(text))
  (decide(school_day(), :morning, times).mark, decide(school_day(), :afternoon, times).mark)
}

test "the start and the close of roll call are both in the student's favor" {
  expect marks(["08:45", "13:00"]) == (:present, :present)
  expect marks(["08:45:01", "13:00:01"]) == (:late, :late)
  expect marks(["09:15", "13:15"]) == (:late, :late)
  expect marks(["09:15:01", "13:15:01"]) == (:unexcused, :unexcused)
}

test "each session needs its own arrival" {
  expect marks([]) == (:unexcused, :unexcused)
  expect marks(["00:00"]) == (:present, :unexcused)
  expect marks(["11:59:59"]) == (:unexcused, :unexcused)
  expect marks([each("12:00", "12:30", "13:00")]) == (:unexcused, :present)
}

test "a session's first arrival decides, whatever the order" {
  expect marks(["10:30", "08:30", "09:00"]).0 == :present
}

test "another day's arrivals don't count" {
  expect marks(["2027-01-05 23:59", "2027-01-07 08:30"]) == (:unexcused, :unexcused)
}
