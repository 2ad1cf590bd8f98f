# Reviews

## 2027-01-06, at 7f9ba17

### Bug: two ditto marks can still lose a row, if the first is in a short row

Copy example/, replace arrivals.csv with this, and code 2027-01-06 as of 16:00. A2's row leaves off
its last cell, as a row that's typed by hand might.

    id,student,time,note,typed_by
    A1,S1,2027-01-06 08:38,bus,JB
    A2,S4,2027-01-06 08:39,"
    A3,S2,2027-01-06 08:40,",JB

- **The right answer:** no codes, and exit code 1 with line 3 named, since no record may be silently
  dropped (rule 6 in NOTES.md). The short row alone is refused, and so are the ditto marks alone.
- **What it did:** it exited with 0, with no warning. Ben (S2), who arrived at 08:40, got
  `morning    U  unexcused absence: no arrival; no excuse from 08:45`. His row became Dev's note.

A student can be lost from the report in the same way. A students.csv with the lines
`id,name,class,house`, `S1,Ada,"` and `S2,Ben,",Oak` gives Ben no codes, if no record names him.

### For the owner to decide

Each of these was seen with example/'s session times. They follow the written rules, but could give a
child the wrong code with no warning.

1. **The 12-hour clock isn't noticed in an excuse or an effective time.** An afternoon's excuse from
   `1:00` to `15:30` excuses the morning's absence too. One from `1:00` to `3:30` excuses nothing,
   and is listed nowhere. A correction effective at `2:00` loses to one at `11:00`.
2. **Out and back in the same minute counts as going home.** With `carry_over`, arrivals at 08:38 and
   12:30 and a departure at 12:30 make the afternoon U, "left at 12:30".
3. **With `carry_over`, signing in for a club a minute early costs the afternoon.** After an arrival
   at 08:38, another at 15:29 makes it U, and one at 15:30 leaves it P.
4. **A misspelled optional name is ignored.** A column named `grace_minutes` or `carry over` does
   nothing. Without `carry_over`, nor does Departures.csv, so a child who left at 08:40 is present.
5. **A file that's cut short can still be valid.** If excuses.csv stops just after the date in its
   last `to`, that excuse runs to the end of the day, and excuses the afternoon.
6. **An arrival typed with last year's date** is listed nowhere, and the child is absent.
7. **The limits that README.md gives hold as it says.** A grace of 20 leaves 13:16 absent (the open
   question in NOTES.md), `6:10` typed for the evening is present in the morning, and with
   `carry_over` a child who never signs out is present for the afternoon.

### What else was tried, with no bug found

- 120,000 codes and their reasons, and the number of warnings about departures, matched a separate
  model. Times were on, and a second either side of, each start, end of grace, close, end and
  midnight, with and without `carry_over`, and with tied, canceling and waiting corrections.
- Odd graces, times, dates and time zones; byte order marks, other encodings and line endings; quotes
  and control characters in names; a list pasted twice; and a school's folder inside another's.
- Each example file cut at every byte (no panic), links to files and to the folder, and a full disk.
- A year's files for 5,000 students took 2.7 s and 909 MB. With 100,000 corrections to one record, or
  with two million bad rows, they took 3 s or less.
