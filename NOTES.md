# Notes

## Open questions
- Should more stray quotes be refused, at the cost of some good files? Two kinds can lose a row,
  against rule 6, and README.md's "Stray quotes" describes both. They're accepted for now, since
  they look just like cells that the owner wants read.
  - A cell such as `"bus`, closed by a later quote, when a row is short. That later quote may be a
    ditto mark, so rule 13 only covers a ditto mark that opens the cell.
  - A heading whose last name swallows the first cell of the file's only row.

## Rules that must always hold
1. Every student gets one code for the morning and one for the afternoon, each printed with the
   records behind it.
2. A student who turns up after roll call closes stays absent for that session, whatever its grace,
   and one who turns up by then is never marked absent. The one exception is rule 8. A morning
   arrival is only turning up for the afternoon if it carries (rule 9).
3. No arrival or departure from the morning's end onward changes the morning's code.
4. Of the corrections to a record that are in effect, the one with the latest effective time wins,
   whenever it was typed in.
5. An excuse counts only for the sessions that it covers.
6. No record is silently dropped: if one can't be understood, no codes are printed.
7. No codes are printed for a day while one of its arrivals or departures, as corrected, is before
   the morning opens. Otherwise the opening time only decides which times are warned of as doubtful,
   and those warnings change no code, no listed record and no exit code.
8. Nobody is present or late for a session if they left by its start and weren't back by the close
   of roll call.
9. A morning arrival only carries to the afternoon if `carry_over` is `yes`, and not if the student
   arrives in the afternoon, before its end, with no departure between the two. With `yes`, no codes
   are printed without departures.csv.
10. An absence is only excused if all the time missed is, including the time after a departure.
11. No arrival or departure from the afternoon's end onward changes any code.
12. A session's grace only turns its own late marks into present ones. It never changes the other
    session's code, and departures, the time missed and the default opening time are still reckoned
    from the start.
13. A ditto mark never makes a row vanish from a run that prints codes.
14. Within a session, no absent child gets the same code as one who's present or late.

## Other rules that a user would notice
- An excuse doesn't change a late or present mark. It's still listed beside it.
- Excuses that touch or overlap add up. One that ends at 10:30 covers an arrival at exactly 10:30.
- Seconds count: with a start at 08:45 and no grace, 08:45:01 is late. Fractions are refused.
- Codes are compared as they're printed, so all control characters in them count as the same.
- A grace may have leading zeros, as in `05`.
- Roll call closes at or after its session's start, and before its end. Sessions can't overlap.
- Times have no zone, so the hour that repeats when clocks go back can't be told apart.
- A correction replaces the record's whole value, and a later one can undo a cancellation. A
  correction can't itself be corrected: add another with a later effective time.
- In a tie, the longer id is the higher, and ids of one length are compared character by character.
  Each Unicode code point counts as one character.
- `--as-of` only selects corrections. Every arrival, departure and excuse in the files is used.
- A record is listed under each session that it, or any correction to it, falls in.
- With `yes`, the afternoon calls a listed arrival or departure "outside this session" whenever it
  stands on another day, even if it was written there and the correction to move it doesn't apply.
- A departure is warned of if no arrival, as corrected, is on the same day and at or before it. So a
  second departure after one arrival isn't warned of, and nor is one that's canceled.
- An excuse whose `from` and `to` are both doubtful gets one warning, which gives both times.
- A listed correction's doubtful effective time is warned of even if it lost, or is still waiting.
- A tie is only warned of if its record is listed, and it's between the winner and another.
- `--as-of` doesn't choose the day: without `--date`, that's still today.
- Students are printed in their file's order. Ids are case-sensitive, and unique within their file.
- Spaces around a cell, empty rows, and the case of column names and keywords are ignored.
- A file that's a link to somewhere outside the folder can't be read.
- A departures.csv that's a broken link counts as there, and unreadable. One with no first line of
  column names is a mistake, whatever `carry_over` says.
- In the rule for ditto marks, tabs and no-break spaces count as spaces, and a CR alone ends a line.
  It also applies to a row that's otherwise empty. A quote that's never closed is named by its own
  line.
- For a column's name that has both a line break and a comma, "enough commas to be a row" goes by
  the file's required columns.
- In any file, a row repeats the column names if each required column's name is one of its cells,
  in any order, whatever else it holds.
- A bad row stops the run even if it's for another day. The bad rows of the first file that has any
  are listed together, up to any line that isn't valid CSV.
- Arrivals and departures are only checked against the opening time once every file has been read
  without a bad row. A run that they stop prints no warnings.
- A warning goes to standard error, and the exit code stays 0, if nobody arrived on the date, or if
  the school day isn't over yet, either by the clock or at `--as-of`.
