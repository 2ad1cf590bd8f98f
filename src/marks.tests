import ./helpers { period, school_day, when }

fn movements(arrivals: [Str], departures: [Str] = []) -> Movements {
  Movements {
    arrivals: arrivals.map(text => when(text)),
    departures: departures.map(text => when(text)),
  }
}

// Returns the morning's mark and the afternoon's.
fn marks(arrivals: [Str], excuses: [Period] = [], departures: [Str] = []) -> (Mark, Mark) {
  times = movements(arrivals, departures)
  (
    decide(school_day(), :morning, times, excuses).mark,
    decide(school_day(), :afternoon, times, excuses).mark,
  )
}

test "the start and the close of roll call are both in the student's favor" {
  expect marks(["08:45", "13:00"]) == (:present, :present)
  expect marks(["08:45:01", "13:00:01"]) == (:late, :late)
  expect marks(["09:15", "13:15"]) == (:late, :late)
  expect marks(["09:15:01", "13:15:01"]) == (:unexcused, :unexcused)
}

test "each session needs its own arrival" {
  expect marks([]) == (:unexcused, :unexcused)
  expect marks(["00:00"]) == (:present, :unexcused)
  expect marks(["11:59:59"]) == (:unexcused, :unexcused)
  expect marks([each("12:00", "12:30", "13:00")]) == (:unexcused, :present)
}

test "a session's first arrival decides, whatever the order" {
  expect marks(["10:30", "08:30", "09:00"]).0 == :present
}

test "another day's arrivals don't count" {
  expect marks(["2027-01-05 23:59", "2027-01-07 08:30"]) == (:unexcused, :unexcused)
}

test "an excuse counts only for the sessions that it covers" {
  expect marks([], [period("08:45", "12:00")]) == (:excused, :unexcused)
  expect marks([], [period("13:00", "15:30")]) == (:unexcused, :excused)
  expect marks([], [period("2027-01-04 00:00", "2027-01-09 00:00")]) == (:excused, :excused)
  expect marks([], [period("2027-01-05 00:00", "00:00")]) == (:unexcused, :unexcused)
}

test "an excuse for part of a session has to cover all the time that was missed" {
  dentist = period("08:00", "10:30")
  expect marks([each("10:00", "10:30")], [dentist]).0 == :excused
  expect marks([each("10:31", "13:00")], [dentist]).0 == :unexcused
  expect marks(["10:00"], [period("08:46", "10:30")]).0 == :unexcused
  expect decide(school_day(), :morning, movements([]), [dentist]).gap == when("10:30")
}

test "excuses add up if they leave no gap" {
  expect marks([], [period("10:00", "12:00"), period("08:00", "10:00")]).0 == :excused
  expect marks([], [period("10:01", "12:00"), period("08:00", "10:00")]).0 == :unexcused
}

test "the time after school needs no excuse" {
  expect marks(["16:00"], [period("13:00", "15:30")]).1 == :excused
}

test "a student who comes in time is present or late, even with an excuse" {
  expect marks(["08:30", "13:10"], [period("08:00", "16:00")]) == (:present, :late)
}

test "a departure by the start undoes the arrivals before it, and a later one doesn't" {
  expect marks(["08:20"], departures: [each("08:20", "08:30", "08:45")]).0 == :unexcused
  expect marks(["08:20"], departures: [each("08:19:59", "08:45:01", "2027-01-07 08:30")]).0
    == :present
  expect marks(["09:00"], departures: [each("08:45", "09:00", "09:05")]).0 == :late
}

test "the first arrival that isn't undone decides" {
  expect marks(["08:45", "08:20"], departures: ["08:30"]).0 == :present
  expect marks(["08:20", "09:15"], departures: ["08:30"]).0 == :late
  expect marks(["08:20", "08:35", "09:15:01"], departures: ["08:40", "08:30"]).0 == :unexcused
}

test "the last departure by the start is named, just if it leaves no arrival to decide" {
  departures = ["08:40", "08:30", "10:00"]
  expect decide(school_day(), :morning, movements(["08:20"], departures), []).left == when("08:40")
  expect decide(school_day(), :morning, movements(["08:20", "11:00"], departures), []).left is none
  expect decide(school_day(), :afternoon, movements(["08:20"], departures), []).left is none
}

test "an absent student also misses the time from a departure until the next arrival" {
  (arrivals, departure, gap) = each<(List<Str>, Str, Time?)>(
    (["09:50"], "09:49:59", none),
    (["09:50"], "09:50", when("10:00")),
    (["09:50"], "10:30", when("11:00")),
    (["09:50", "11:00"], "10:30", none),
    (["09:50", "11:00"], "10:29:59", when("10:29:59")),
    (["09:50", "11:00:01"], "10:30", when("11:00")),
    (["09:50", "11:00"], "11:00", when("11:00")),
    (["09:50"], "11:59:59", when("11:59:59")),
    (["09:50"], "12:00", none),
  )
  excuses = [period("08:30", "10:00"), period("10:30", "11:00")]
  expect decide(school_day(), :morning, movements(arrivals, [departure]), excuses).gap == gap
}

// The afternoon's mark and its deciding arrival, at a school that signs in once.
fn carried(arrivals: [Str], departures: [Str] = []) -> (Mark, Time?) {
  day = Day { ..school_day(), carries_over: true }
  decision = decide(day, :afternoon, movements(arrivals, departures), [])
  (decision.mark, decision.arrived)
}

test "any of the morning's arrivals carries, but not another day's" {
  arrival = each("00:00", "08:38", "09:50", "11:59:59")
  expect carried([arrival, "2027-01-07 08:30"]) == (:present, when(arrival))
  expect carried(["2027-01-05 23:59:59"]) == (:unexcused, none)
}

test "a carried arrival is undone by a departure up to the afternoon's start" {
  expect carried(["08:38"], [each("08:38", "10:00", "12:10", "13:00")]) == (:unexcused, none)
  expect carried(["08:38"], [each("08:37:59", "13:00:01")]) == (:present, when("08:38"))
  expect carried(["08:38", "11:00"], ["10:00"]) == (:present, when("11:00"))
}

test "an arrival doesn't carry if the next in the afternoon has no departure before it" {
  expect carried(["08:38", "12:00"]) == (:present, when("12:00"))
  expect carried(["08:38", "13:06"]) == (:late, when("13:06"))
  expect carried(["08:38", "15:29:59"]) == (:unexcused, when("15:29:59"))
  expect carried(["08:38", "14:00"], [each("08:00", "14:00", "14:30")])
    == (:unexcused, when("14:00"))
  expect carried(["08:38", "14:00", "15:00"], ["14:30"]) == (:unexcused, when("14:00"))
  expect carried(["08:38", "14:00"], ["13:59:59"]) == (:present, when("08:38"))
}

test "an arrival from the afternoon's end on doesn't stop the morning's from carrying" {
  club = each("15:30", "17:00", "23:59:59")
  expect carried(["08:38", club]) == (:present, when("08:38"))
  expect carried([club, "11:00", "08:38"], ["10:00"]) == (:present, when("11:00"))
}

test "an evening club doesn't mend an afternoon's absence" {
  expect carried(["08:38", "17:00", "14:00"]) == (:unexcused, when("14:00"))
  expect carried(["08:38", "17:00"], ["12:10"]) == (:unexcused, when("17:00"))
  expect carried(["17:00"]) == (:unexcused, when("17:00"))
}

fn day_with_grace(grace_minutes: GraceMinutes) -> Day {
  day = school_day()
  Day { ..day, morning: Hours { ..day.morning, grace_minutes } }
}

test "a grace counts to the second, and stops when roll call closes" {
  (minutes, arrival, mark) = each<(GraceMinutes, Str, Mark)>(
    (5, "08:45:01", :present),
    (5, "08:50", :present),
    (5, "08:50:01", :late),
    (5, "09:15:01", :unexcused),
    (30, "09:15", :present),
    (60, "09:15", :present),
    (60, "09:15:01", :unexcused),
  )
  expect decide(day_with_grace(minutes), :morning, movements([arrival]), []).mark == mark
}

test "a grace doesn't move the start, for departures or for the time missed" {
  day = day_with_grace(5)
  expect decide(day, :morning, movements(["08:20"], ["08:45:01"]), []).mark == :present
  expect decide(day, :morning, movements(["08:46", "09:00"], ["08:47"]), []).mark == :present
  expect decide(day, :morning, movements(["10:00"]), [period("08:50", "10:00")]).gap
    == when("08:45")
}
