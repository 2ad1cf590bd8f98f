# Notes

## Rules that must always hold
1. Every student gets one code for the morning and one for the afternoon, each printed with the
   records behind it.
2. A student is present or late for a session just if they turn up for it by the close of roll call,
   whatever its grace. One who left by its start has to be back by that close.
3. A morning arrival only counts as turning up for the afternoon if `carry_over` is `yes`, and not
   if the student arrives in the afternoon, before its end, with no departure between the two. With
   `yes`, no codes are printed without departures.csv.
4. No arrival or departure from a session's end onward changes that session's code.
5. A session's grace only turns its own late marks into present ones. Departures, the time missed
   and the default opening time are reckoned from the start.
6. An excuse counts only for the sessions that it covers. An absence is only excused if all the time
   missed is, including the time after a departure.
7. Of the corrections to a record that are in effect, the one with the latest effective time wins,
   whenever it was typed in.
8. Within a session, no absent child gets the same code as one who's present or late.
9. No record is silently dropped: if one can't be understood, or a ditto mark could swallow it, no
   codes are printed. The known limit is two kinds of stray quote that look just like good cells, so
   they pass and can lose a row. README.md describes them under "Stray quotes".
   - A cell such as `"bus` is closed by a later quote, even a ditto mark, and a row is short.
   - The last name in a heading swallows the first cell of the file's only row.
10. No codes are printed for a day while one of its arrivals or departures, as corrected, is before
    the morning opens. Otherwise the opening time only decides which times are warned of as
    doubtful, and those warnings change no code, no listed record and no exit code.

## Other rules that a user would notice

### Sessions and times
- Roll call closes at or after its session's start, and before its end. Sessions can't overlap.
- A grace may have leading zeros, as in `05`.
- Codes are compared as they're printed, so all control characters in them count as the same.
- Fractions of a second are refused.
- Times have no zone, so the hour that repeats when clocks go back can't be told apart.

### Excuses and corrections
- Excuses that touch or overlap add up. One that ends at 10:30 covers an arrival at exactly 10:30.
- A correction replaces the record's whole value, and a later one can undo a cancellation. A
  correction can't itself be corrected: add another with a later effective time.
- In a tie, the longer id is the higher, and ids of one length are compared character by character.
  Each Unicode code point counts as one character.
- `--as-of` only selects corrections. Every arrival, departure and excuse in the files is used.

### The report and its warnings
- Students are printed in their file's order.
- With `carry_over`, the afternoon calls a listed arrival or departure "outside this session"
  whenever it stands on another day, even if it was written there and the correction to move it
  doesn't apply.
- The warning for a departure with no arrival goes by the records as corrected. One arrival at or
  before it is enough, even for a second departure.
- An excuse whose `from` and `to` are both doubtful gets one warning, which gives both times.
- A tie is only warned of if its record is listed, and it's between the winner and another.

### Files
- Ids are case-sensitive, and unique within their file.
- Spaces around a cell, empty rows, and the case of column names and keywords are ignored.
- A file that's a link to somewhere outside the folder can't be read.
- A departures.csv that's a broken link counts as there, and unreadable. One with no first line of
  column names is a mistake, whatever `carry_over` says.
- In the rule for ditto marks, tabs and no-break spaces count as spaces, and a CR alone ends a line.
  It also applies to a row that's otherwise empty. A quote that's never closed is named by its own
  line.
- For a column's name that has both a line break and a comma, "enough commas to be a row" goes by
  the file's required columns.
- A row repeats the column names if each required column's name is one of its cells, in any order,
  whatever else it holds.
- The bad rows of the first file that has any are listed together, up to any line that isn't valid
  CSV. Early arrivals and departures are only looked for once no file has a bad row, and a run that
  they stop prints no warnings.
