# Reviews

Each review tells of the program as it was then. The four bugs below have since been mended, the
12-hour clock in an excuse or an effective time is warned of, and the question on grace is settled.

## 2027-01-06, at 7f9ba17

### Bug: two ditto marks can still lose a row, if the first is in a short row

Copy example/, replace arrivals.csv with this, and code 2027-01-06 as of 16:00. A2's row leaves off
its last cell, as a row that's typed by hand might.

    id,student,time,note,typed_by
    A1,S1,2027-01-06 08:38,bus,JB
    A2,S4,2027-01-06 08:39,"
    A3,S2,2027-01-06 08:40,",JB

- **The right answer:** no codes, and exit code 1 with line 3 named, since no record may be silently
  dropped (rule 6 in NOTES.md). The short row alone is refused, and so are the ditto marks alone.
- **What it did:** it exited with 0, with no warning. Ben (S2), who arrived at 08:40, got
  `morning    U  unexcused absence: no arrival; no excuse from 08:45`. His row became Dev's note.

A student can be lost from the report in the same way. A students.csv with the lines
`id,name,class,house`, `S1,Ada,"` and `S2,Ben,",Oak` gives Ben no codes, if no record names him.

### For the owner to decide

Each of these was seen with example/'s session times. They follow the written rules, but could give a
child the wrong code with no warning.

1. **The 12-hour clock isn't noticed in an excuse or an effective time.** An afternoon's excuse from
   `1:00` to `15:30` excuses the morning's absence too. One from `1:00` to `3:30` excuses nothing,
   and is listed nowhere. A correction effective at `2:00` loses to one at `11:00`.
2. **Out and back in the same minute counts as going home.** With `carry_over`, arrivals at 08:38 and
   12:30 and a departure at 12:30 make the afternoon U, "left at 12:30".
3. **With `carry_over`, signing in for a club a minute early costs the afternoon.** After an arrival
   at 08:38, another at 15:29 makes it U, and one at 15:30 leaves it P.
4. **A misspelled optional name is ignored.** A column named `grace_minutes` or `carry over` does
   nothing. Without `carry_over`, nor does Departures.csv, so a child who left at 08:40 is present.
5. **A file that's cut short can still be valid.** If excuses.csv stops just after the date in its
   last `to`, that excuse runs to the end of the day, and excuses the afternoon.
6. **An arrival typed with last year's date** is listed nowhere, and the child is absent.
7. **The limits that README.md gives hold as it says.** A grace of 20 leaves 13:16 absent (the open
   question in NOTES.md), `6:10` typed for the evening is present in the morning, and with
   `carry_over` a child who never signs out is present for the afternoon.

### What else was tried, with no bug found

- 120,000 codes and their reasons, and the number of warnings about departures, matched a separate
  model. Times were on, and a second either side of, each start, end of grace, close, end and
  midnight, with and without `carry_over`, and with tied, canceling and waiting corrections.
- Odd graces, times, dates and time zones; byte order marks, other encodings and line endings; quotes
  and control characters in names; a list pasted twice; and a school's folder inside another's.
- Each example file cut at every byte (no panic), links to files and to the folder, and a full disk.
- A year's files for 5,000 students took 2.7 s and 909 MB. With 100,000 corrections to one record, or
  with two million bad rows, they took 3 s or less.

## 2027-01-06, a second review, at 5ead260

The code is as it was above. Each case starts from a copy of example/, and codes 2027-01-06 as of
16:00. The first widens the bug above, and the other two are new, and small.

### Bug: two ditto marks also lose a row if the second is in a short row

Replace arrivals.csv with this. Here A2's row is whole, and A3's leaves out `typed_by`.

    id,student,time,typed_by,note
    A1,S1,2027-01-06 08:38,JB,bus
    A2,S4,2027-01-06 08:39,JB,"
    A3,S2,2027-01-06 08:40,"

- **The right answer:** no codes, and exit code 1 with line 3 named, by rule 6 in NOTES.md.
- **What it did:** it exited with 0, with no warning about the file. Ben (S2), who arrived at 08:40,
  got `morning    U  unexcused absence: no arrival; no excuse from 08:45`.

Of 2,025 ways to put a stray quote in each of two neighboring rows, 72 were accepted. All of those
had a short row, first or second, and in some the other row had a cell too many.

### Bug: a shorter id can win a tie, if it has an accented letter

Replace corrections.csv with this. The ids begin with each clerk's initials.

    id,kind,record,effective,action,time,from,to
    ÉB9,arrival,A2,2027-01-06 11:00,change,2027-01-06 09:30,,
    JB10,arrival,A2,2027-01-06 11:00,change,2027-01-06 08:40,,

- **The right answer:** JB10 applies, so Dev (S4) is present in the morning. NOTES.md says that in a
  tie "the longer id is the higher", and JB10 has four characters to ÉB9's three.
- **What it did:** ÉB9 applied, and Dev got `U  unexcused absence: arrived at 09:30`. It did warn of
  the tie, but called ÉB9 "the higher id". With `EB9` for `ÉB9`, JB10 wins.

### Bug: a valid file is refused if an extra column's name runs over two lines

Replace students.csv with this, as a spreadsheet saves a heading that has a line break in it.

    id,name,"Parent
    phone",class
    S1,Ada Novak,555 0101,4B
    S2,Ben Okafor,555 0102,4B
    S3,Chloe Tan,555 0103,4B
    S4,Dev Patel,555 0104,4B

- **The right answer:** the example's report. README.md says that other columns are ignored. NOTES.md
  allows a cell of several lines unless two of them each have enough commas to be a row. A row here
  needs three commas, and these lines have two and one.
- **What it did:** it printed no codes, and exited with 1: `students.csv line 1: a quote runs on into
  what looks like another row, so remove it, or put its cell on one line`. With that column last,
  the heading is accepted. arrivals.csv is refused in the same way.

### For the owner to decide

These follow the written rules too, and none of them gets a warning.

1. **An excuse whose `to` is `2027-01-06 00:00` doesn't cover that day,** and isn't listed on it. A
   spreadsheet column that holds both dates and times may save a bare `2027-01-06` like that, and
   the excuse then loses its last day.
2. **A departure typed with last year's date** is listed nowhere. With `carry_over`, a child who
   went home at 10:00 is then present for the afternoon.
3. **An excuse that ends in 2072, typed for 2027,** goes on excusing every absence. It's listed.
4. **A correction whose `effective` is a date alone** loses to one from earlier that day with a time.
5. **A `student` column in corrections.csv is ignored.** A `change` that names another child is shown
   as `[applies]`, and the arrival stays with the first child.
6. **Correcting an arrival that was entered twice leaves the other copy standing.** With two at 08:38
   and one corrected to 09:38, the child is still present. Both are listed.
7. **Any other row in students.csv becomes an absent student:** a `Total` row, a pasted heading in
   other words (`Student ID,Student name`), or a second S1 with a zero-width space in its id.
8. **With `carry_over`, an excuse for an appointment doesn't make up for not signing out.** With
   arrivals at 08:38 and 15:20, and an excuse from 14:00 to 15:20, the afternoon is U.

### What else was tried, with no bug found

- 9,000 generated schools matched a separate model in every line of the report, including the listed
  records and corrections, and in every warning. That includes 1,333 that were refused for a time
  before the opening. Session times were random, and columns were shuffled, quoted and padded.
- 3,000 of those had no grace, and no evening arrival with `carry_over`. They printed just what the
  program did before the ticket for grace.
- The line numbers of bad rows were right in 500 files with empty rows and cells of several lines.
- Odd folder names, options and codes; the years 0000 and 9999; a closed output; a named pipe for a
  file; a file replaced during 500 runs; and the report appended to each of the example's files.
- 16,384 columns, a million empty rows, a 10 MB note, an unclosed quote before a million rows,
  100,000 students, and 25,000 touching excuses for one child each took 1.5 s or less.
