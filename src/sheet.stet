// Reads a CSV file a row at a time, and collects what's wrong with it.
import csv
import unicode
import ./stray_quotes

// Each problem is a line for the clerk that says where it is.
pub data BadFile { problems: List<Text> }

pub data BadRow { message: Text }

pub type Row { names: [Text], cells: [Text] } where names.size == cells.size

// A column that the file doesn't have reads as empty.
pub fn Row.optional(self, column: Str) -> Text {
  at = @names.find_where(name => name == column) else return ""
  unicode.trim(@cells[at])
}

pub fn Row.required(self, column: Str) -> Text {
  cell = @optional(column)
  if cell.is_empty() { fail BadRow { message: "the {column} column is empty" } }
  cell
}

// `expected` describes what `parse` accepts.
pub fn Row.parsed<T: Owned>(self, column: Str, expected: Str, parse: fn(Str) -> T?) -> T {
  cell = @required(column)
  parse(cell) else fail BadRow { message: "{column} is \"{cell}\", but should be {expected}" }
}

// Like `parsed`, for a word that may be in any letter case. `from_name` gets it in lower case.
pub fn Row.keyword<T: Owned>(self, column: Str, expected: Str, from_name: fn(Str) -> T?) -> T {
  @parsed(column, expected, cell => from_name(cell.lower_ascii()))
}

// A value in a column that doesn't apply means that the clerk expected something else to happen.
// `when` ends the message, as in "for the morning".
pub fn Row.refuse_values(self, columns: [Str], when: Str) {
  if columns.first_where(column => not @optional(column).is_empty()) is some(column) {
    fail BadRow { message: "the {column} column has to be empty {when}" }
  }
}

// Like `reader.next()`, but skips empty rows. A spreadsheet saves one as a line of commas.
fn next_filled(edit reader: csv.Reader) -> Bool {
  claim if succeeds { csv.Reader.next never failed }
  claim if succeeds and result { reader.remaining().size < old reader.remaining().size }

  while reader.next() {
    invariant reader.remaining().size <= old reader.remaining().size

    if not reader.row.all(is_empty_cell) { return true }
  }

  false
}

// A cell with only a line break in it was typed as two ditto marks. Its row has to be refused, and
// not skipped.
fn is_empty_cell(cell: Text) -> Bool {
  unicode.trim(cell).is_empty() and not cell.has('\n') and not cell.has('\r')
}

// A list that was pasted in may have its columns in another order, or other extra ones, and it may
// bring its file's byte order mark.
fn is_heading(cells: [Text], columns: [Str]) -> Bool {
  columns.all(column => cells.any(cell => {
    unicode.trim(unicode.trim(cell).trim_prefix("\u{feff}")).equals_no_case_ascii(column)
  }))
}

// The next three functions say all that's refused in any file, in the order that it's checked.
// After a BadRow in `check_row`, the later rows are still read. Every other failure ends the file.

// Checks the first row that isn't empty, and returns its names. They have to include `columns`.
fn read_heading(file: Str, cells: [Text], line: Size, columns: [Str]) -> List<Text> {
  // If this line hides a row, its own width may be wrong.
  if stray_quotes.has_ditto_mark(cells) or stray_quotes.heading_hides_a_row(cells, columns.size) {
    fail BadFile { problems: [problem(file, line, stray_quotes.message)] }
  }

  names = cells.map(name => unicode.trim(name).lower_ascii())
  named = names.filter(name => not name.is_empty())
  if Set.of(named).size < named.size { fail csv.ParseError { line, kind: :duplicate_column } }

  missing = columns.filter(column => not names.any(name => name == column))
  if not missing.is_empty() {
    fail BadFile { problems: ["{file}: the first line lacks these columns: {missing.join(", ")}"] }
  }

  names
}

// Checks a row below the heading, which has `width` names.
fn check_row(cells: [Text], line: Size, width: Size, columns: [Str]) {
  claim if succeeds { cells.size == width }

  if is_heading(cells, columns) {
    fail BadRow { message: "this row repeats the column names, so remove it" }
  }

  if stray_quotes.has_ditto_mark(cells) { fail BadRow { message: stray_quotes.message } }
  if cells.size != width { fail csv.ParseError { line, kind: :wrong_cell_count } }
  if stray_quotes.hides_a_row(cells, width) { fail BadRow { message: stray_quotes.message } }
}

// Says why a line isn't valid CSV. A ditto mark can run on into a good quoted cell, whose line
// would then get the blame. `reader.row` holds the cells that were read before the error.
fn csv_problem(file: Str, reader: csv.Reader, error: csv.ParseError) -> Text {
  if stray_quotes.has_ditto_mark(reader.row) {
    problem(file, reader.line, stray_quotes.message)
  } else {
    problem(file, error.line, "{error.kind.message()}")
  }
}

fn problem(file: Str, line: Size, message: Str) -> Text { "{file} line {line}: {message}" }

// A claim can't name a closure's calls, so it names these.
fn offer(row: Row, handle: fn(Row) fails BadRow) { handle(row) }

// Fails after the last row if any was bad, so that the clerk can mend them all at once. Columns
// that aren't in `columns` are allowed.
pub fn each_row(file: Str, text: Str, columns: [Str], handle: fn(Row) fails BadRow) {
  // A row that's refused, or a line that isn't valid CSV, is never just skipped.
  claim if succeeds {
    read_heading never failed
      and check_row never failed
      and offer never failed
      and csv.Reader.next never failed
  }

  // `csv.named_reader` would refuse an empty row that has the wrong number of commas.
  tidied = csv.repair(text, ',', csv.Leniency { trim_around_quotes: true })
  var reader = csv.reader(tidied, ',')
  var problems = List<Text>()
  {
    heading: List<Text> = if next_filled(edit reader) { reader.row } else { [] }
    names = read_heading(file, heading, reader.line, columns)
    while next_filled(edit reader) {
      invariant csv.Reader.next never failed
      invariant (check_row never failed and offer never failed) or not problems.is_empty()

      {
        check_row(reader.row, reader.line, names.size, columns)
        offer(Row { names, cells: reader.row }, handle)
      } catch BadRow(e) {
        problems.push(problem(file, reader.line, e.message))
      }
    }
  } catch csv.ParseError(e) {
    problems.push(csv_problem(file, reader, e))
  }

  if not problems.is_empty() { fail BadFile { problems } }
}
