// Reads a CSV file a row at a time, and collects what's wrong with it.
import csv
import unicode

// Each problem is a line for the clerk that says where it is.
pub data BadFile { problems: List<Text> }

pub data BadRow { message: Text }

pub type Row { reader: read csv.Reader }

// A column that the file doesn't have reads as empty.
pub fn Row.optional(self, column: Str) -> Text { unicode.trim(@reader.get(column) else "") }

pub fn Row.required(self, column: Str) -> Text {
  cell = @optional(column)
  if cell.is_empty() { fail BadRow { message: "the {column} column is empty" } }
  cell
}

// `expected` describes what `parse` accepts.
pub fn Row.parsed<T: Owned>(self, column: Str, expected: Str, parse: fn(Str) -> T?) -> T {
  cell = @required(column)
  parse(cell) else fail BadRow { message: "{column} is \"{cell}\", but should be {expected}" }
}

// Two stray quotes, such as ditto marks, turn all that's between them into one cell, and that's
// still valid CSV. What gives it away is that more than one of the lines has a row's `width`.
fn hides_a_row(cells: [Text], width: Size) -> Bool {
  cells.any(cell => cell.has('\n'))
    and cells.join(",").lines().count(line => line.count(",") + 1 >= width) > 1
}

const stray_quote =
  "a quote runs on into what looks like another row, so remove it, or put its cell on one line"

// A claim can't name a closure's calls, so it names these.
fn offer(row: Row, handle: fn(Row) fails BadRow) { handle(row) }

// Fails after the last row if any was bad, so that the clerk can mend them all at once. Columns
// that aren't in `columns` are allowed.
pub fn each_row(file: Str, text: Str, columns: [Str], handle: fn(Row) fails BadRow) {
  // A row that's refused, or a line that isn't valid CSV, is never just skipped.
  claim if succeeds { offer never failed and csv.Reader.next never failed }

  var problems = List<Text>()
  {
    var reader = csv.named_reader(text, ',')
    reader.rename_columns(name => unicode.trim(name).lower_ascii())

    // If the first line hides a row, its own width may be wrong.
    if hides_a_row(reader.names, columns.size) {
      fail BadFile { problems: ["{file} line {reader.line}: {stray_quote}"] }
    }

    missing = columns.filter(column => not reader.names.any(name => name == column))
    if not missing.is_empty() {
      fail BadFile {
        problems: ["{file}: the first line lacks these columns: {missing.join(", ")}"],
      }
    }

    while reader.next() {
      invariant csv.Reader.next never failed
      invariant offer never failed or not problems.is_empty()

      // A spreadsheet saves a row that was cleared as a line of commas.
      if reader.row.all(cell => cell.is_blank()) { continue }
      if hides_a_row(reader.row, reader.names.size) {
        problems.push("{file} line {reader.line}: {stray_quote}")
        continue
      }

      offer(Row { reader }, handle) catch e {
        problems.push("{file} line {reader.line}: {e.message}")
      }
    }
  } catch csv.ParseError(e) {
    problems.push("{file} line {e.line}: {e.kind.message()}")
  }

  if not problems.is_empty() { fail BadFile { problems } }
}
