// Times as the school's clock shows them. They have no time zone.
import time { Date, TimeOfDay }

const seconds_per_day = 86_400

// Seconds since 1970-01-01 00:00, from the start of the year 0 to the end of 9999.
pub type Time = Int where -62_167_219_200 <= it <= 253_402_300_800

// A period includes `from`, and stops just before `to`.
pub data Period { from: Time, to: Time } where from < to

pub fn Period.has(self, moment: Time) -> Bool { @from <= moment < @to }

pub fn Period.overlaps(self, other: Period) -> Bool { @from < other.to and other.from < @to }

pub fn whole_day(date: Date) -> Period {
  midnight = date.day_number() * seconds_per_day
  Period { from: midnight, to: midnight + seconds_per_day }
}

pub fn at(date: Date, clock: TimeOfDay) -> Time {
  whole_day(date).from + clock.ms_since_midnight() / 1000
}

// Reads 8:45, 08:45 or 08:45:30. A fraction of a second is refused, since dropping it could move an
// arrival back across the close of roll call.
pub fn parse_time_of_day(text: Str) -> TimeOfDay? {
  if text.has('.') { return none }
  if text.find(':') == 1 { TimeOfDay.parse("0{text}") } else { TimeOfDay.parse(text) }
}

// Reads a date and a time of day, with a space or a T between them.
pub fn parse(text: Str) -> Time? {
  (date, clock) = text.cut(if text.has('T') { 'T' } else { ' ' })
  at(try Date.parse(date), try parse_time_of_day(try clock))
}

// Like `parse`, but a date alone means the start of that day.
pub fn parse_start(text: Str) -> Time? {
  if Date.parse(text) is some(date) { whole_day(date).from } else { parse(text) }
}

// Like `parse`, but a date alone means the end of that day.
pub fn parse_end(text: Str) -> Time? {
  if Date.parse(text) is some(date) { whole_day(date).to } else { parse(text) }
}

pub fn date_of(moment: Time) -> Date { time.date(Moment.from_seconds(moment)) }

pub fn seconds_since_midnight(moment: Time) -> Int { moment.floor_mod(seconds_per_day) }

// Leaves out the date if it's `today`, and the seconds if they're zero.
pub fn show(moment: Time, today: Date? = none) -> Text {
  clock = time.time_of_day(Moment.from_seconds(moment))
  var text = "{clock.hour.zero_pad(2)}:{clock.minute.zero_pad(2)}"
  if clock.second != 0 { text.add(":{clock.second.zero_pad(2)}") }
  date = date_of(moment)
  if today == date { text } else { "{date} {text}" }
}

// A period that stops at midnight is shown by its last day, which is how people write it.
pub fn Period.show(self, today: Date) -> Text {
  end = if @to % seconds_per_day == 0 { "the end of {date_of(@to - 1)}" } else { show(@to, today) }
  "from {show(@from, today)} to {end}"
}
