// Reads a CSV file a row at a time, and collects what's wrong with it.
import csv
import unicode

// Each problem is a line for the clerk that says where it is.
pub data BadFile { problems: List<Text> }

pub data BadRow { message: Text }

pub type Row { names: [Text], cells: [Text] } where names.size == cells.size

// A column that the file doesn't have reads as empty.
pub fn Row.optional(self, column: Str) -> Text {
  at = @names.find_where(name => name == column) else return ""
  unicode.trim(@cells[at])
}

pub fn Row.required(self, column: Str) -> Text {
  cell = @optional(column)
  if cell.is_empty() { fail BadRow { message: "the {column} column is empty" } }
  cell
}

// `expected` describes what `parse` accepts.
pub fn Row.parsed<T: Owned>(self, column: Str, expected: Str, parse: fn(Str) -> T?) -> T {
  cell = @required(column)
  parse(cell) else fail BadRow { message: "{column} is \"{cell}\", but should be {expected}" }
}

const line_ends = ascii_set("\r\n")

// A ditto mark is a quote that's alone in its cell. It's read as opening a quoted cell, which
// swallows any rows up to the next quote, and has nothing before its first comma or line's end.
fn has_ditto_mark(cells: [Text]) -> Bool {
  cells.any(cell => {
    end = cell.bytes.find_in(line_ends) else return false
    (typed, _) = cell[..end].cut(',')
    unicode.trim(typed).is_empty()
  })
}

// Any two stray quotes turn all that's between them into one cell, and that's still valid CSV. What
// may give it away is that more than one of the lines has a row's `width`.
fn hides_a_row(cells: [Text], width: Size) -> Bool {
  cells.any(cell => cell.has('\n'))
    and cells.join(",").lines().count(line => line.count(",") + 1 >= width) > 1
}

// A line break in a name that holds no comma is just how the name was wrapped. Taking it out can
// join two short lines into a wide one, so the heading has to look wrong both with and without it.
fn heading_hides_a_row(names: [Text], width: Size) -> Bool {
  unwrapped = names.map(name => if name.has(',') { name } else { name.replace("\n", " ") })
  hides_a_row(names, width) and hides_a_row(unwrapped, width)
}

const stray_quote =
  "a quote runs on into what looks like another row, so remove it, or put its cell on one line"

// A list that was pasted in may have its columns in another order, or other extra ones, and it may
// bring its file's byte order mark.
fn is_heading(cells: [Text], columns: [Str]) -> Bool {
  columns.all(column => cells.any(cell => {
    unicode.trim(unicode.trim(cell).trim_prefix("\u{feff}")).equals_no_case_ascii(column)
  }))
}

// Like `reader.next()`, but skips empty rows. A spreadsheet saves one as a line of commas.
fn next_filled(edit reader: csv.Reader) -> Bool {
  claim if succeeds { csv.Reader.next never failed }
  claim if succeeds and result { reader.remaining().size < old reader.remaining().size }

  while reader.next() {
    invariant reader.remaining().size <= old reader.remaining().size

    is_filled = reader.row.any(cell => not unicode.trim(cell).is_empty())
    if is_filled or has_ditto_mark(reader.row) { return true }
  }

  false
}

// Reads the column names, which have to include `columns`.
fn read_names(file: Str, edit reader: csv.Reader, columns: [Str]) -> List<Text> {
  names: List<Text> = if next_filled(edit reader) {
    reader.row.map(name => unicode.trim(name).lower_ascii())
  } else {
    []
  }

  // If this line hides a row, its own width may be wrong.
  if has_ditto_mark(reader.row) or heading_hides_a_row(reader.row, columns.size) {
    fail BadFile { problems: ["{file} line {reader.line}: {stray_quote}"] }
  }

  named = names.filter(name => not name.is_empty())
  if Set.of(named).size < named.size {
    fail csv.ParseError { line: reader.line, kind: :duplicate_column }
  }

  missing = columns.filter(column => not names.any(name => name == column))
  if not missing.is_empty() {
    fail BadFile { problems: ["{file}: the first line lacks these columns: {missing.join(", ")}"] }
  }

  names
}

// A claim can't name a closure's calls, so it names these.
fn offer(row: Row, handle: fn(Row) fails BadRow) { handle(row) }

// Fails after the last row if any was bad, so that the clerk can mend them all at once. Columns
// that aren't in `columns` are allowed.
pub fn each_row(file: Str, text: Str, columns: [Str], handle: fn(Row) fails BadRow) {
  // A row that's refused, or a line that isn't valid CSV, is never just skipped.
  claim if succeeds { offer never failed and csv.Reader.next never failed }

  // `csv.named_reader` would refuse an empty row that has the wrong number of commas.
  tidied = csv.repair(text, ',', csv.Leniency { trim_around_quotes: true })
  var reader = csv.reader(tidied, ',')
  var problems = List<Text>()
  {
    names = read_names(file, edit reader, columns)
    while next_filled(edit reader) {
      invariant csv.Reader.next never failed
      invariant offer never failed or not problems.is_empty()

      if is_heading(reader.row, columns) {
        problems.push("{file} line {reader.line}: this row repeats the column names, so remove it")
        continue
      }

      if has_ditto_mark(reader.row) {
        problems.push("{file} line {reader.line}: {stray_quote}")
        continue
      }

      if reader.row.size != names.size {
        fail csv.ParseError { line: reader.line, kind: :wrong_cell_count }
      }

      if hides_a_row(reader.row, names.size) {
        problems.push("{file} line {reader.line}: {stray_quote}")
        continue
      }

      offer(Row { names, cells: reader.row }, handle) catch e {
        problems.push("{file} line {reader.line}: {e.message}")
      }
    }
  } catch csv.ParseError(e) {
    // A ditto mark can run on into a good quoted cell, whose line would then get the blame.
    // `reader.row` holds the cells that were read before the error.
    if has_ditto_mark(reader.row) {
      problems.push("{file} line {reader.line}: {stray_quote}")
    } else {
      problems.push("{file} line {e.line}: {e.kind.message()}")
    }
  }

  if not problems.is_empty() { fail BadFile { problems } }
}
