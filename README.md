# Attendance Session Coder

Gives each student one attendance code for the morning and one for the afternoon, from arrivals,
departures, excuses and corrections, and prints the records behind each code. It changes no file.

**Each session needs its own arrival,** unless you turn on [signing in once](#signing-in-once). So
a child with no second one is absent in the afternoon. If your school has no lunch break, give as
the morning's `ends` the time from which arrivals count for the afternoon. With an afternoon that
starts at 13:00, that might be 12:45, so that a child who arrives at 12:58 is present for it.

    stet build
    tmp/main example --date 2027-01-06 --as-of "2027-01-06 16:00"

Part of what that prints:

    S2 Ben Okafor
      morning    U  unexcused absence: arrived at 09:50, after roll call closed at 09:15; no excuse from 08:45
        arrival A3 at 09:50
      afternoon  P  present: arrived at 12:55
        arrival A5 at 12:55

`--date` is the day to code, and defaults to today. `--as-of` is the moment at which corrections are
judged to be in effect, and defaults to now. So at the end of a school day, just name the folder.

It exits with 0 when it has printed the codes, 1 for a mistake in a file (named with its line) or an
arrival or departure before the morning opens (named by its id), 2 for a wrong option or a file that
can't be read, and 3 if the output couldn't be written.

## The files

The folder holds five CSV files in UTF-8. Copy example/ to start. All five have to be there, with
their first line of column names, even if they have no rows. They may hold records for other days.
To record who went home, add a sixth, departures.csv.

| File | Columns |
|-|-|
| sessions.csv | `session` (a `morning` row and an `afternoon` row), its times `starts`, `roll_closes` and `ends`, and its codes `present`, `late`, `excused` and `unexcused`. It may also have `opens`, `carry_over` and `grace` |
| students.csv | `id`, `name` |
| arrivals.csv | `id`, `student`, `time` |
| departures.csv | `id`, `student`, `time` |
| excuses.csv | `id`, `student`, `from`, `to` |
| corrections.csv | `id`, `kind` (`arrival`, `departure` or `excuse`), `record` (its id), `effective`, `action` (`change` or `cancel`), `time`, `from`, `to` |

- Times are the school's own, written `08:45` in sessions.csv and `2027-01-06 08:45` elsewhere.
  Use the 24-hour clock: `1:05` is at night. Seconds are optional. A date alone means the start of
  that day in `from` and `effective`, and its end in `to`.
- A session's row is a mistake if its `present` or `late` code is also its `excused` or `unexcused`
  code. Present and late may share a code, and so may the two absences. Letter case counts, and the
  two sessions aren't compared.
- `opens` is the morning's opening time, at or before its start. Leave the afternoon's cell empty.
  Without one, the morning opens three hours before it starts, but not before midnight.
- `grace` is each session's [grace period](#a-grace-period): a whole number of minutes from 0 to 60,
  in digits alone. An empty cell, or no column, means 0.
- A `change` fills in `time` for an arrival or a departure, or both `from` and `to` for an excuse.
  For a record that names the wrong student, cancel it and add a new one.
- A row that repeats the column names, in any letter case, is a mistake. So when you paste in a
  second list, leave out its heading.
- Arrivals, departures, excuses and corrections may have a `note` column, which is printed. Other
  columns, such as when a row was typed in, are ignored.

### Stray quotes

**Don't use `"` as a ditto mark.** In CSV it opens a cell that runs on to the next quote, over any
rows between them. So a quoted cell of several lines is a mistake, named by its row's first line, if:

- only spaces, or nothing, stand between its opening quote and the next comma or line's end, as with
  a ditto mark. So a note can't begin with a line break.
- two of its row's lines each have enough commas to be a row. This doesn't count a line break in a
  column's name that holds no comma, so `Parent phone` on two lines is fine.

**Two stray quotes can still pass unnoticed, and lose the rows from the first to the second.** The
first has to begin a cell that has something else in it, as in `"bus` or `" again`, and the second
has to end a cell on a later line, as `bus"` or a ditto mark does. They pass if at most one of the
lines has enough commas to be a row, as when a row is short of cells. That looks just like a good
cell of several lines, so type every row in full.

A quote before the last column's name, with another after the first cell of the next line, looks
like a name with a line break. That passes too, and loses the row, if it's the file's only one. With
more rows, they have too few cells, unless further stray quotes join them up to the same width.

## How a code is chosen

1. **Corrections.** Of a record's corrections whose effective time has come, the one with the latest
   effective time wins. In a tie the highest id wins (C10 beats C9), with a warning if they disagree.
2. **Arrivals.** One before the morning ends belongs to the morning, and any later that day to the
   afternoon. The session's first that isn't undone decides: *present* up to and including the
   start, or the end of any grace, and then *late* up to and including the close of roll call. After
   the close it's absent, whatever the grace.
3. **Departures.** One at or before a session's start undoes the student's earlier arrivals, for
   that session. If that leaves none of its arrivals, the reason says `left at 12:10`. A student
   who's present or late, and leaves after the start, keeps that code. At the same moment, an
   arrival comes before a departure.
4. **Excuses.** An absence is *excused* if excuses cover all the time that was missed. That's from
   the session's start until the deciding arrival, and from each departure after that until the next
   arrival, but never past the session's end. Otherwise it's *unexcused*. So with an excuse until
   10:30, arriving at 10:20 is excused, and arriving at 11:00 or never is not.

A departure with no arrival of that student before it that day gets a warning on standard error. The
exit code stays 0.

## A grace period

If children queue to sign in, add a `grace` column to sessions.csv. With a start at 08:45 and a grace
of 5, an arrival at 08:50 is present, and one at 08:50:01 is late. The reason says when it was used:

    morning    P  present: arrived at 08:48, within the grace period

The start itself doesn't move. Departures, the time missed and the default opening time are still
reckoned from it.

**A grace stops when roll call closes.** A longer one isn't refused. With a start at 13:00, a close at
13:15 and a grace of 20, a child who arrives at 13:16 is absent. To allow the whole 20 minutes, move
`roll_closes` too.

## Signing in once

If children sign in once a day, add a `carry_over` column to sessions.csv. Put `yes` in the
afternoon's cell, and leave the morning's empty. With `no` or nothing, the afternoon needs its own
arrival. With `yes`:

- The morning's arrivals are the afternoon's too, even one that came after roll call closed. That
  student stays absent for the morning, and is present for the afternoon.
- A morning arrival doesn't carry if the student arrives in the afternoon, before its end, with no
  departure between the two. They must have gone out unrecorded, so the afternoon's own arrivals
  decide.
- An arrival at or after the afternoon's end doesn't stop the carrying. So a child who signs in at
  08:38, never signs out, and signs in for a club at 17:00 is present for the afternoon.
- departures.csv has to be there, even with no rows, or the run exits with 2.
- The afternoon lists all of the day's arrivals and departures.

**A child who leaves without signing out is present for the afternoon.** Nothing in the files can
show that they went.

## Mistyped times

If an arrival or a departure on the day being coded is before the morning opens, as `1:05` typed for
five past one is, no codes are printed, and each one is named. Mend its row, or add a correction
that changes or cancels it: it's judged as it stands after the corrections in effect at `--as-of`.
One exactly at the opening time is fine, and so is an early one on another day.

In an excuse or an effective time, such a time may be meant, so it's used as typed, and the exit
code stays 0. A time is *doubtful* if it's after midnight and before the opening time. There's one
warning on standard error, with the id and the time, for each:

- excuse, listed or not, whose `from` or `to` is a doubtful time on the day being coded. It's judged
  as it stands after the corrections in effect, so a canceled one gets no warning.
- listed correction whose `effective` is a doubtful time on any day.

**A `to` at `00:00` leaves that day out, with no warning.** An excuse to `2027-01-06 00:00` ends as
the 6th begins. To include the 6th, write the date alone, and check that your spreadsheet saves it
that way.

**A mistyped time that falls after the opening time can't be noticed.** If the morning opens at
05:45, then `6:10` typed for ten past six in the evening counts as present in the morning. So set
`opens` as late as is true.

A correction waits until its effective time. If it's listed in the report, and that time is later
than both the clock and `--as-of`, as with 2072 typed for 2027, there's a warning on standard error.
The exit code stays 0.

## What's proved, and what's tested

A *mark* is present, late, excused or unexcused, before it's turned into your school's code.

Proved of the marks, for any records once they've been read and corrected:

- Each session is marked just as rules 2 to 4 of "How a code is chosen" and "Signing in once" say.
  So a student who turns up after roll call closes stays absent. One who turns up by then isn't
  absent, unless a departure undoes that arrival, or it's a morning one that doesn't carry.
- Nobody is present or late if they left by the start, and weren't back by the close of roll call.
- With `carry_over` set to `yes`, a child whose one arrival is in the morning, with no departure, is
  present for the afternoon. Without it, an arrival only counts for its own session.
- No arrival or departure from the morning's end onward changes the morning's mark. None from the
  afternoon's end onward changes either mark, though it can change the afternoon's reason.
- A session's grace can only turn its own late marks into present ones. It never changes the other
  session's mark.
- An excuse that lies outside a session never changes that session's mark.
- Within a session, neither kind of absence has the same code as present or late.
- The times behind a reason are right. "Arrived at" is the session's first arrival that isn't
  undone. If it has arrivals and all are undone, "left at" is the last departure by its start.
  "No excuse from" is the first moment that the student missed with no excuse.

Proved of the corrections, and of the records behind a mark:

- Of the corrections in effect, the one with the latest effective time is used, and in a tie, the
  one with the highest id. Their order in the file makes no difference.
- Each correction's outcome (applies, not in effect yet, overruled, lost a tie, or same as the
  winner) is right, and one that lost names the winner.
- When a record is listed, a warning is made for each correction that ties with the winner and
  disagrees.
- The records that are chosen for a session are just those that fall in it, as first written or
  under any correction. With `carry_over` set to `yes`, the afternoon has all of the day's arrivals
  and departures. The chosen records alone give the same mark, for the same reason.

Proved of the command:

- It prints no codes if reading any file failed.
- Once the files are read, it refuses to make a report just when an arrival or a departure, as
  corrected, is on that day and before the opening time.
- The only codes that it prints are that report's. Once it has a report, it only exits with 0 if it
  has printed all of it.

Only tested:

- **Reading the files.** That's finding every row, reading its cells and the school's settings, and
  handing each record to its student. It's also finding departures.csv, and stopping if that's
  needed and missing.
- **Noticing a bad row.** It's proved that a cell which is refused stops the run. But which cells
  are refused is only tested, and so is stopping for a repeated heading, a row with too many or too
  few cells, a ditto mark, or a row between two stray quotes.
- **Putting the report together.** That's giving each student both lines, each with the right
  session's mark and the school's code for it, and a line for each chosen record. It's also all the
  wording, including when a reason says "within the grace period".
- **The warnings.** That's making the six kinds that aren't about ties, and printing any of them.
- **The options and the exit codes.** That's using `--date` and `--as-of`, and exiting with 2 for a
  wrong option or a file that can't be read.

The tests compare the whole report and its warnings with a separate model, on generated files in
whole hours. They also check that every generated row is read back, add stray quotes, spaces,
empty rows and pasted headings, damage the example's files, and run a year's files for 5,000
students (two million arrivals, which take about 2 seconds and 700 MB, or 3 seconds and 900 MB with
a million departures).

Checked as it runs: six internal assumptions, such as that a record's student was already found.
The program stops if one is ever false.
