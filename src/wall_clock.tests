import ./helpers { period, today, when }

test "times are read in each of their forms" {
  expect parse("1970-01-01 00:00") == 0
  expect parse("1970-01-02 8:45") == 86_400 + 8 * 3600 + 45 * 60
  expect parse("1969-12-31T23:59:59") == -1
}

test "what isn't a time on the school's clock is refused" {
  expect parse(
    each(
      "",
      "08:45",
      "2027-01-06",
      "2027-02-30 08:45",
      "06/01/2027 08:45",
      "2027-01-06 24:00",
      "2027-01-06 8:5",
      "2027-01-06 8:45 PM",
      "2027-01-06 08:45:00.5",
      "2027-01-06T08:45:00Z",
      "2027-01-06T08:45+01:00",
    )
  ) is none
}

test "a date alone stands for the whole day" {
  expect parse_start("2027-01-06") == when("00:00")
  expect parse_end("2027-01-06") == when("2027-01-07 00:00")
  expect parse_end("2027-01-06 10:00") == when("10:00")
}

test "today's date and zero seconds are left out" {
  expect show(when("08:05"), today()) == "08:05"
  expect show(when("2027-01-05 08:05:09"), today()) == "2027-01-05 08:05:09"
  expect period("08:00", "10:30").show(today()) == "from 08:00 to 10:30"
}

test "the longest period can be read and shown" {
  from = parse_start("0000-01-01") else panic("that's a date")
  to = parse_end("9999-12-31") else panic("that's a date")
  expect Period { from, to }.show(today()) == "from 0000-01-01 00:00 to the end of 9999-12-31"
}

test "a time that's shown reads back" (date: Date, clock: TimeOfDay) {
  expect parse(show(at(date, clock))) == at(date, clock)
}
