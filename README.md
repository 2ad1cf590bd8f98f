# Attendance Session Coder

This program takes a school's register. An attendance clerk runs it from a terminal at the end of
the school day, and it gives each student one code for the morning and one for the afternoon. The
codes are the school's own, for present, late, excused absence and unexcused absence.

It works them out from the school's records of arrivals, departures and excuses, and from any
corrections to those. Each code is printed with its reason and the records behind it. A student who
turns up after roll call closes stays absent for that session. The program changes no file.

## Coding a day

A school keeps its records in one folder of CSV files, which a spreadsheet can save. The folder
example/ holds a small school, in these five files.

**sessions.csv** gives each session's times, and the school's four codes.

    session,starts,roll_closes,ends,present,late,excused,unexcused
    morning,08:45,09:15,12:00,P,L,E,U
    afternoon,13:00,13:15,15:30,P,L,E,U

**students.csv** lists the students.

    id,name
    S1,Ada Novak
    S2,Ben Okafor
    S3,Chloe Tan
    S4,Dev Patel

**arrivals.csv** has a row for each time that a student signed in.

    id,student,time
    A1,S1,2027-01-06 08:38
    A2,S4,2027-01-06 09:40
    A3,S2,2027-01-06 09:50
    A4,S3,2027-01-06 10:20
    A5,S2,2027-01-06 12:55
    A6,S4,2027-01-06 12:58
    A7,S1,2027-01-06 13:06

**excuses.csv** says who may be away, and when. This excuse was written for the whole day.

    id,student,from,to,note
    E1,S3,2027-01-06,2027-01-06,dentist

**corrections.csv** changes or cancels those records. Here Dev's arrival is corrected twice, and
Chloe's excuse is cut down to two hours.

    id,kind,record,effective,action,time,from,to,note
    C1,arrival,A2,2027-01-06 14:00,change,2027-01-06 08:40,,,seen in class
    C2,arrival,A2,2027-01-06 11:00,change,2027-01-06 09:04,,,
    C3,excuse,E1,2027-01-06 09:00,change,,2027-01-06 08:30,2027-01-06 10:30,

To build the program and code the example's day, run these two commands in this project's folder.

    stet build
    tmp/main example --date 2027-01-06 --as-of "2027-01-06 16:00"

The second one prints this report. If your clock hasn't yet reached 15:30 on that date, it also
warns that the school day isn't over.

    Attendance for 2027-01-06, with the corrections in effect at 2027-01-06 16:00

    S1 Ada Novak
      morning    P  present: arrived at 08:38
        arrival A1 at 08:38
      afternoon  L  late: arrived at 13:06, after the start at 13:00
        arrival A7 at 13:06

    S2 Ben Okafor
      morning    U  unexcused absence: arrived at 09:50, after roll call closed at 09:15; no excuse from 08:45
        arrival A3 at 09:50
      afternoon  P  present: arrived at 12:55
        arrival A5 at 12:55

    S3 Chloe Tan
      morning    E  excused absence: arrived at 10:20, after roll call closed at 09:15; all the time missed is excused
        arrival A4 at 10:20
        excuse E1 from 00:00 to the end of 2027-01-06 (dentist), now from 08:30 to 10:30
          correction C3, effective 09:00: from 08:30 to 10:30 [applies]
      afternoon  U  unexcused absence: no arrival; no excuse from 13:00
        excuse E1 from 00:00 to the end of 2027-01-06 (dentist), now from 08:30 to 10:30, outside this session
          correction C3, effective 09:00: from 08:30 to 10:30 [applies]

    S4 Dev Patel
      morning    P  present: arrived at 08:40
        arrival A2 at 09:40, now at 08:40
          correction C1, effective 14:00: at 08:40 (seen in class) [applies]
          correction C2, effective 11:00: at 09:04 [overruled by C1]
      afternoon  P  present: arrived at 12:58
        arrival A6 at 12:58

Ben missed the morning's roll call, so he stays absent, though he's present in the afternoon.
Chloe's excuse covers the time that she missed in the morning, but not the afternoon. Dev is present
because C1 has a later effective time than C2.

### Your own school

Copy example/ to a folder of your own, and replace its rows. At the end of a school day, you only
need to name that folder, as in `tmp/main my-school`. There are two options.

- `--date` is the day to code. It defaults to today.
- `--as-of` is the moment at which corrections are judged to be in effect. It defaults to now.

**Each session needs its own arrival,** unless you turn on [signing in once](#signing-in-once). So
a child with no second one is absent in the afternoon. If your school has no lunch break, give as
the morning's `ends` the time from which arrivals count for the afternoon. With an afternoon that
starts at 13:00, that might be 12:45, so that a child who arrives at 12:58 is present for it.

### Mistakes and warnings

If a file has a mistake, even in a row for another day, the program prints no codes. It says what to
mend, and you then run it again.

    attendance: arrivals.csv line 9: there's no student "S9" in students.csv

A warning points to something that you should check before you trust the codes. For example, there's
one if nobody arrived on the date, and one if the school day isn't over yet, either by the clock or
at `--as-of`. Warnings go to standard error, after the report, and don't change the exit code.

| Exit code | What it means |
|-|-|
| 0 | The codes were printed. |
| 1 | A file has a mistake, or an arrival or a departure is [before the morning opens](#mistyped-times). |
| 2 | An option is wrong, or a file can't be read. |
| 3 | The report couldn't be written. |

## The files

The files are in UTF-8. All five have to be there, with their first line of column names, even if
they have no rows. They may hold records for other days. To record who went home, add a sixth file,
departures.csv, whose rows look like those of arrivals.csv.

| File | Columns |
|-|-|
| sessions.csv | `session` (a `morning` row and an `afternoon` row), its times `starts`, `roll_closes` and `ends`, and its codes `present`, `late`, `excused` and `unexcused`. It may also have `opens`, `carry_over` and `grace` |
| students.csv | `id`, `name` |
| arrivals.csv | `id`, `student`, `time` |
| departures.csv | `id`, `student`, `time` |
| excuses.csv | `id`, `student`, `from`, `to` |
| corrections.csv | `id`, `kind` (`arrival`, `departure` or `excuse`), `record` (its id), `effective`, `action` (`change` or `cancel`), `time`, `from`, `to` |

- Times are the school's own, written `08:45` in sessions.csv and `2027-01-06 08:45` elsewhere.
  Use the 24-hour clock: `1:05` is at night. Seconds are optional. A date alone means the start of
  that day in `from` and `effective`, and its end in `to`.
- A session's row is a mistake if its `present` or `late` code is also its `excused` or `unexcused`
  code. Present and late may share a code, and so may the two absences. Letter case counts, and the
  two sessions aren't compared.
- `opens` is the morning's opening time, at or before its start. Leave the afternoon's cell empty.
  Without one, the morning opens three hours before it starts, but not before midnight.
- `grace` is each session's [grace period](#a-grace-period): a whole number of minutes from 0 to 60,
  in digits alone. An empty cell, or no column, means 0.
- A `change` fills in `time` for an arrival or a departure, or both `from` and `to` for an excuse.
  For a record that names the wrong student, cancel it and add a new one.
- A row that repeats the column names, in any letter case, is a mistake. So when you paste in a
  second list, leave out its heading.
- Arrivals, departures, excuses and corrections may have a `note` column, which is printed. Other
  columns, such as when a row was typed in, are ignored.

## How a code is chosen

1. **Corrections.** Of a record's corrections whose effective time has come, the one with the latest
   effective time wins. In a tie the highest id wins (C10 beats C9), with a warning if they disagree.
2. **Arrivals.** One before the morning ends belongs to the morning, and any later that day to the
   afternoon. The session's first that isn't undone decides: *present* up to and including the
   start, or the end of any grace, and then *late* up to and including the close of roll call. After
   the close it's absent, whatever the grace.
3. **Departures.** One at or before a session's start undoes the student's earlier arrivals, for
   that session. If that leaves none of its arrivals, the reason says `left at 12:10`. A student
   who's present or late, and leaves after the start, keeps that code. At the same moment, an
   arrival comes before a departure.
4. **Excuses.** An absence is *excused* if excuses cover all the time that was missed. That's from
   the session's start until the deciding arrival, and from each departure after that until the next
   arrival, but never past the session's end. Otherwise it's *unexcused*. So with an excuse until
   10:30, arriving at 10:20 is excused, and arriving at 11:00 or never is not. An excuse doesn't
   change a present or late code.

A record is listed under each session that it falls in, as first written or under any correction.
That includes an excuse beside a present or late code.

A departure gets a warning if that student has no arrival before it that day.

## A grace period

If children queue to sign in, add a `grace` column to sessions.csv. With a start at 08:45 and a grace
of 5, an arrival at 08:50 is present, and one at 08:50:01 is late. The reason says when it was used:

    morning    P  present: arrived at 08:48, within the grace period

The start itself doesn't move. Departures, the time missed and the default opening time are still
reckoned from it.

**A grace stops when roll call closes.** A longer one isn't refused. With a start at 13:00, a close at
13:15 and a grace of 20, a child who arrives at 13:16 is absent. To allow the whole 20 minutes, move
`roll_closes` too.

## Signing in once

If children sign in once a day, add a `carry_over` column to sessions.csv. Put `yes` in the
afternoon's cell, and leave the morning's empty. With `no` or nothing, the afternoon needs its own
arrival. With `yes`:

- The morning's arrivals are the afternoon's too, even one that came after roll call closed. That
  student stays absent for the morning, and is present for the afternoon.
- A morning arrival doesn't carry if the student arrives in the afternoon, before its end, with no
  departure between the two. They must have gone out unrecorded, so the afternoon's own arrivals
  decide.
- An arrival at or after the afternoon's end doesn't stop the carrying. So a child who signs in at
  08:38, never signs out, and signs in for a club at 17:00 is present for the afternoon.
- departures.csv has to be there, even with no rows, or the run exits with 2.
- The afternoon lists all of the day's arrivals and departures.

**A child who leaves without signing out is present for the afternoon.** Nothing in the files can
show that they went.

## Mistyped times

If an arrival or a departure on the day being coded is before the morning opens, as `1:05` typed for
five past one is, no codes are printed, and each one is named. Mend its row, or add a correction
that changes or cancels it: it's judged as it stands after the corrections in effect at `--as-of`.
One exactly at the opening time is fine, and so is an early one on another day.

In an excuse or an effective time, such a time may be meant, so it's used as typed. A time is
*doubtful* if it's after midnight and before the opening time. These get a warning, which gives the
id and the time.

- An excuse gets one, listed or not, if its `from` or `to` is a doubtful time on the day being coded.
  It's judged as it stands after the corrections in effect, so a canceled one gets no warning.
- A correction that's listed in the report gets one if its `effective` is a doubtful time on any day.

**A `to` at `00:00` leaves that day out, with no warning.** An excuse to `2027-01-06 00:00` ends as
the 6th begins. To include the 6th, write the date alone, and check that your spreadsheet saves it
that way.

**A mistyped time that falls after the opening time can't be noticed.** If the morning opens at
05:45, then `6:10` typed for ten past six in the evening counts as present in the morning. So set
`opens` as late as is true.

A correction waits until its effective time. If it's listed in the report, and that time is later
than both the clock and `--as-of`, as with 2072 typed for 2027, there's a warning.

## Stray quotes

**Don't use `"` as a ditto mark.** In CSV it opens a cell that runs on to the next quote, over any
rows between them. So a quoted cell of several lines is a mistake, named by its row's first line, if:

- only spaces, or nothing, stand between its opening quote and the next comma or line's end, as with
  a ditto mark. So a note can't begin with a line break.
- two of its row's lines each have enough commas to be a row. This doesn't count a line break in a
  column's name that holds no comma, so `Parent phone` on two lines is fine.

**Two stray quotes can still pass unnoticed, and lose the rows from the first to the second.** This
is a known limit, and it has two forms. Both look just like a good cell of several lines.

- The first quote begins a cell that has something else in it, as in `"bus` or `" again`. The second
  ends a cell on a later line, as `bus"` or a ditto mark does. They pass if at most one of the lines
  has enough commas to be a row, as when a row is short of cells. So type every row in full.
- The first quote comes before the last column's name, and the second comes after the first cell of
  the next line. They pass, and lose that row, if it's the file's only one. Any further rows have
  too few cells and are refused, unless more stray quotes join them up to the same width.

## What's proved, and what's tested

A rule that's proved holds for every input. One that's only tested has been tried on many inputs.
A *mark* is present, late, excused or unexcused, before it's turned into your school's code.

These things are proved of the marks, for any records once they've been read and corrected.

- Each session is marked just as rules 2 to 4 of "How a code is chosen" and "Signing in once" say.
  So a student who turns up after roll call closes stays absent. One who turns up by then isn't
  absent, unless a departure undoes that arrival, or it's a morning one that doesn't carry.
- Nobody is present or late if they left by the start, and weren't back by the close of roll call.
- With `carry_over` set to `yes`, a child whose one arrival is in the morning, with no departure, is
  present for the afternoon. Without it, an arrival only counts for its own session.
- No arrival or departure from the morning's end onward changes the morning's mark. None from the
  afternoon's end onward changes either mark, though it can change the afternoon's reason.
- A session's grace can only turn its own late marks into present ones. It never changes the other
  session's mark.
- An excuse that lies outside a session never changes that session's mark.
- Within a session, neither kind of absence has the same code as present or late.
- The times behind a reason are right. "Arrived at" is the session's first arrival that isn't
  undone. If it has arrivals and all are undone, "left at" is the last departure by its start.
  "No excuse from" is the first moment that the student missed with no excuse.

These are proved of the corrections, and of the records behind a mark.

- Of the corrections in effect, the one with the latest effective time is used, and in a tie, the
  one with the highest id. Their order in the file makes no difference.
- Each correction's outcome (applies, not in effect yet, overruled, lost a tie, or same as the
  winner) is right, and one that lost names the winner.
- For each record that's chosen for a session, a warning is made for each correction that ties with
  the winner and disagrees.
- The records that are chosen for a session are just those that fall in it, as first written or
  under any correction. With `carry_over` set to `yes`, the afternoon has all of the day's arrivals
  and departures. The chosen records alone give the same mark, for the same reason.

These are proved of the command.

- It prints no codes if reading any file failed, or if any row or cell was refused.
- Once the files are read, it refuses to make a report just when an arrival or a departure, as
  corrected, is on that day and before the opening time.
- The only codes that it prints are that report's. Once it has a report, it only exits with 0 if it
  has printed all of it.

These jobs are only tested.

- **Reading the files.** That's finding every row, reading its cells and the school's settings, and
  handing each record to its student. It's also finding departures.csv, and stopping if that's
  needed and missing.
- **Noticing a bad row.** That's deciding which rows and cells to refuse, such as a repeated heading,
  a ditto mark, or a row between two stray quotes.
- **Putting the report together.** That's giving each student both lines, each with the right
  session's mark and the school's code for it, and a line for each chosen record. It's also all the
  wording, including when a reason says "within the grace period".
- **The warnings.** That's making the six kinds that aren't about ties, and collecting and printing
  any of them.
- **The options and the exit codes.** That's using `--date` and `--as-of`, and exiting with 2 for a
  wrong option or a file that can't be read.

The tests compare the whole report and its warnings with a separate model, on generated files in
whole hours. They also check that every generated row is read back, add stray quotes, spaces,
empty rows and pasted headings, and damage the example's files. They run a year's files for 5,000
students, with two million arrivals and a million departures, which takes 3 to 4 seconds and under
1 GB of memory.

Two assumptions are checked as the program runs, and it stops if one is ever false. One is that a
record's student was already found. The other is that an unexcused absence has a first moment with
no excuse.

## Changing the program

NOTES.md has the rules that must always hold, and the small ones that this page leaves out. Run
`stet test --fix` as you work. A change is ready when `stet prove --thorough` and
`stet test --thorough --scripts` pass.

| In src/ | What it does |
|-|-|
| main | It reads the options, the files and the clock, and prints the report. |
| sheet, stray_quotes | They read a CSV file, and refuse the rows that no file may have. |
| school, loading | They turn the rows into the school's settings, its students and their records. |
| records, marks, register | They choose among corrections, decide a mark, and choose the records to list. |
| early_times, warnings, printout | They refuse early times, find the warnings, and word the report. |
| report | It puts those three together. |
| timetable, wall_clock | They hold the day's sessions, and read and show times. |

A module's own tests are beside it, and src/model.tests has the separate model. The tests of the
whole command are in src/command/, with a file for each topic, and src/main.tests says how to add
one. The scripts in test/ run the built program.
