import random

fn ages(text: Str) -> List<(Text, Int)> {
  var found = List<(Text, Int)>()
  each_row("ages.csv", text, ["name", "age"], row => {
    found.push((row.required("name"), row.parsed("age", "a number", cell => cell.to_int())))
  })

  found
}

fn problems(text: Str) -> List<Text> {
  _ = ages(text) catch e { return e.problems }
  []
}

test "a file is read as a spreadsheet saves it" {
  text = "\u{feff}Age ,Extra,NAME\r\n 7 ,x,\"Lee, Ann\"\r\n\r\n,,\r\n8,,Bo"
  expect ages(text) == [("Lee, Ann", 7), ("Bo", 8)]
}

test "every bad row is reported with its line" {
  expect problems("name,age\n,7\nAnn,8\nBo,old\nCy\n") == [
    "ages.csv line 2: the name column is empty",
    "ages.csv line 4: age is \"old\", but should be a number",
    "ages.csv line 5: a row has a different number of cells than the header",
  ]
}

test "a file without its columns is refused" {
  expect problems("name\nAnn\n") == ["ages.csv: the first line lacks these columns: age"]
  expect problems("") == ["ages.csv: the first line lacks these columns: name, age"]
}

test "a row with anything in it isn't skipped as empty" {
  (row, column) = each(("Ann,,", "age"), (",7,", "name"), (",,x", "name"))
  expect problems("name,age,extra\n{row}\n") == ["ages.csv line 2: the {column} column is empty"]
}

test "a no-break space around a cell or a column name is ignored" {
  expect ages("name\u{a0},age\n\u{a0}Ann,7\u{a0}\n") == [("Ann", 7)]
}

test "any number of columns may have no name" {
  expect ages("name,,age,\nAnn,x,7,y\n") == [("Ann", 7)]
}

test "a file in which a row or a column could be lost is refused" {
  (text, problem) = each(
    ("name,age,note\rAnn,7,x\r", "line 1: a CR isn't followed by an LF"),
    ("name,age,note\nAnn,7,\"x\nBo,8,y\n", "line 2: a quote isn't closed"),
    ("name,age,Age\nAnn,7,8\n", "line 1: two columns have the same name"),
    ("name,age\nAnn,7,8\n", "line 2: a row has a different number of cells than the header"),
    ("name,age\n\"Ann\" Lee,7\n", "line 2: there's text after a cell's closing quote"),
    ("name,age\nAnn \"Lee\",7\n", "line 2: an unquoted cell contains a quote"),
  )
  expect problems(text) == ["ages.csv {problem}"]
}

// A quote that was typed at the start or the end of a cell. Line 0 has the column names.
data Stray { line: u8, column: u8, is_at_end: Bool }

// Types one row on each line, adds the quotes, and expects every row or else a refusal.
fn expect_no_row_lost(names: [Str], row_count: Size, strays: [Stray]) {
  var lines: List<List<Text>> = [names.map(name => "{name}")]
  for _ in 0..row_count { lines.push(List.filled(names.size, "x")) }
  for stray in strays {
    edit cell = lines[Int(stray.line) % lines.size][Int(stray.column) % names.size]
    cell = if stray.is_at_end { "{cell}\"" } else { "\"{cell}" }
  }

  for separator in [",", " , "] {
    var found = 0
    text = lines.map(cells => cells.join(separator)).join("\n")
    each_row("typed.csv", text, ["id", "name"], _ => { found += 1 }) catch _ { continue }
    expect found == row_count
  }
}

fn each_header() -> List<Str> {
  each("id,name", "id,name,note", "note,id,name", "id,note,name,by").split(',').list()
}

test "no two stray quotes can lose a row" {
  names = each_header()
  row_count = each(1..=3)
  var places = List<Stray>()
  for line in 0..=row_count {
    for column in 0..names.size {
      for is_at_end in [false, true] {
        places.push(Stray { line: u8(line), column: u8(column), is_at_end })
      }
    }
  }

  for first in places {
    for second in places { expect_no_row_lost(names, row_count, [first, second]) }
  }
}

test "no number of stray quotes can lose a row" (strays: List<Stray>) {
  expect_no_row_lost(each_header(), 4, strays)
}

test "a cell of several lines is still read, commas and all" {
  letter = "Dear Ms Lee,\nAnn has the dentist, so she'll be late.\nThanks,\nJo"
  expect ages("name,age,note\nAnn,7,\"{letter}\"\nBo,8,\n") == [("Ann", 7), ("Bo", 8)]
  expect ages("note,name,age\n\"{letter}\",Ann,7\n,Bo,8\n") == [("Ann", 7), ("Bo", 8)]
  expect ages("name,age,\"Typed\nby\"\nAnn,7,x\n") == [("Ann", 7)]
}

table Padding | spaces: Str {
  bare        | ""
  space       | " "
  mixed       | " \t "
}

// How one cell is typed, and how the empty rows before one line are.
data Spelling { before: Padding, is_quoted: Bool, after: Padding }
data Layout { empty_rows: List<List<Spelling>>, name: Spelling, age: Spelling, is_crlf: Bool }

fn Spelling.of(self, cell: Str) -> Text {
  quote = if @is_quoted { "\"" } else { "" }
  "{@before.spaces}{quote}{cell}{quote}{@after.spaces}"
}

fn Layout.of(self, name: Str, age: Str) -> Text {
  ending = if @is_crlf { "\r\n" } else { "\n" }
  var text = ""
  for cells in @empty_rows { text.add(cells.map(cell => cell.of("")).join(",") + ending) }
  "{text}{@name.of(name)},{@age.of(age)}{ending}"
}

test "spaces and empty rows change neither a row nor the line that it's reported on" (
  has_byte_order_mark: Bool,
  header: Layout,
  rows: List<Layout>,
  last: Layout,
) {
  var text = if has_byte_order_mark { "\u{feff}" } else { "" }, expected = List<(Text, Int)>()
  text.add(header.of("name", "age"))
  for age, row in rows {
    text.add(row.of("Ann Lee", "{age}"))
    expected.push(("Ann Lee", age))
  }

  expect ages(text + last.of("", "")) == expected

  text.add(last.of("", "7"))
  expect problems(text) == ["ages.csv line {text.count("\n")}: the name column is empty"]
}

// Returns the problems in a file whose rows may hold anything, as students.csv's may.
fn problems_of_any_rows(text: Str) -> List<Text> {
  each_row("list.csv", text, ["id", "name"], _ => {}) catch e { return e.problems }
  []
}

fn repeated_at(line: Int) -> Text {
  "list.csv line {line}: this row repeats the column names, so remove it"
}

// A list that's pasted below another. The seed chooses its heading's order and letter case.
data Pasted { has_byte_order_mark: Bool, spelling: Spelling, seed: u64, row_count: u8 }

test "each pasted heading is refused with its line, however it's typed" (lists: List<Pasted>) {
  first_names = each_header()
  var text = "{first_names.join(",")}\n", expected = List<Text>()
  for list in lists {
    var rng = random.new(list.seed)
    var cells = first_names.map(name => {
      letters = name.bytes.map(letter => if rng.below(2) == 0 { letter } else { letter - 32 })
      letters.utf8_lossy()
    })

    rng.shuffle(edit cells)
    for at, edit cell in cells {
      cell = if at == 0 and list.has_byte_order_mark {
        "\u{feff}{Spelling { ..list.spelling, is_quoted: false }.of(cell)}"
      } else {
        list.spelling.of(cell)
      }
    }

    text.add("{cells.join(",")}\n")
    expected.push(repeated_at(text.count("\n")))
    text.add("{List.filled(cells.size, "x").join(",")}\n".repeat(list.row_count % 3))
  }

  expect problems_of_any_rows(text) == expected
}

test "a pasted heading is refused even if its other columns differ" {
  heading = each("id,name", "id,name,", "id,name,form", "form,name,id,born")
  expect problems_of_any_rows("id,name,class\n{heading}\nS1,Ann,3B\n") == [repeated_at(2)]
}

test "a quoted heading is refused with its line, on either side of a byte order mark" {
  expect problems_of_any_rows("id,name\n\"\u{feff}id\",\"name\"\n") == [repeated_at(2)]
  expect problems_of_any_rows("id,name\n\u{feff}\"id\",\"name\"\n")
    == ["list.csv line 2: an unquoted cell contains a quote"]
}

test "a row that only resembles the heading is kept" {
  row = each("id,Ida", "S1,Name", "id,id", "id,", "ids,names", "\"id,name\",Ann")
  expect problems_of_any_rows("id,name\n{row}\n") == []
}

fn runs_on_at(line: Int) -> Text { "list.csv line {line}: {stray_quotes.message}" }

// Every line of up to `max_width` cells that has `cell` as one of them.
fn lines_with(cell: Str, max_width: Size) -> List<Text> {
  var lines = List<Text>()
  for width in 1..=max_width {
    for column in 0..width {
      lines.push("{"x,".repeat(column)}{cell}{",x".repeat(width - column - 1)}")
    }
  }

  lines
}

// The next quote may be another ditto mark, a stray one, or part of a cell that's quoted properly.
test "a ditto mark is refused with its line, whatever the rows' widths and the next quote" {
  heading = each("id,name", "id,name,note,by")
  ditto = each("\"", " \"  ", "\"\t\u{a0}")
  ending = each("\n", "\r\n")
  width = heading.count(",") + 1
  whole_row = List.filled(width, "x").join(",") + ending
  for next_quote in ["\"", "bus\"", "\"bus\""] {
    for second in lines_with(next_quote, width + 1) {
      for between in ["", ending, whole_row] {
        rest = "{ending}{between}{second}{ending}{whole_row}"
        for first in lines_with(ditto, width + 1) {
          expect problems_of_any_rows("{heading}{ending}{whole_row}{first}{rest}").first()
            == runs_on_at(3)
        }

        for first in lines_with(ditto, 2) {
          expect problems_of_any_rows("{heading},{first}{rest}") == [runs_on_at(1)]
        }
      }
    }
  }
}

test "a ditto mark is named by its row's first line, even in a row that looks empty" {
  (text, line) = each(
    ("id,name,note\nS1,\"Ann\nLee\",\"\nS2,\"\n", 2),
    ("id,name\nS1,Ann\n,\"\n\"\nS2,Bo\n", 3),
    ("\"\n\"\nid,name\n", 1),
    ("id,name,note\nS1,Ann,\"\rS2,Bo,\"\n", 2),
  )
  expect problems_of_any_rows(text) == [runs_on_at(line)]
}

test "a quoted cell is no ditto mark if it's on one line, or begins with anything else" {
  note = each("", " ", ",", " ,x", "\"\"", "x\n", " x,\ny", "\"\"\nx", "x\n\n,")
  expect ages("name,age,note,by\nAnn,7,\"{note}\",JB\nBo,8,,\n") == [("Ann", 7), ("Bo", 8)]
}

test "the bad rows after two ditto marks are reported too" {
  expect problems("name,age\nAnn,\"\n\"\nBo,\n")
    == ["ages.csv line 2: {stray_quotes.message}", "ages.csv line 4: the age column is empty"]
}

test "a row with two faults is refused for the one that's checked first" {
  too_wide = "list.csv line 2: a row has a different number of cells than the header"
  expect problems_of_any_rows("id,name\nid,name,\"\n\"\n") == [repeated_at(2)]
  expect problems_of_any_rows("id,name\nS1,Ann,\"\n\"\nid,name\n")
    == [runs_on_at(2), repeated_at(4)]
  expect problems_of_any_rows("id,name\nS1,\"Ann\nS2,Bo\",x\nid,name\n") == [too_wide]
  expect problems_of_any_rows("id,id,\"\n\"\n") == [runs_on_at(1)]
  expect problems_of_any_rows("id,id\n") == ["list.csv line 1: two columns have the same name"]
}

// An extra column's name, as a spreadsheet saves it. A number goes after it, to make it unique.
table ExtraName | text: Str {
  plain         | "class"
  with_comma    | "town, county"
  two_lines     | "Parent\nphone"
  two_crlf      | "Parent \r\n phone"
  three_lines   | "Typed\n\nby"
}

test "columns whose names have line breaks are ignored, wherever they are" (
  extras: List<ExtraName>,
  seed: u64,
) {
  var columns: List<(Text, Text)> = [("name", "Ann"), ("age", "7")]
  for at, extra in extras { columns.push(("\"{extra.text}{at}\"", "x")) }
  var rng = random.new(seed)
  rng.shuffle(edit columns)
  heading = columns.map(column => column.0).join(",") + "\n"
  row = columns.map(column => column.1).join(",") + "\n"

  expect ages(heading) == []
  expect ages(heading + row + row) == [("Ann", 7), ("Ann", 7)]
  expect problems(heading + row.replace("Ann", ""))
    == ["ages.csv line {heading.count("\n") + 1}: the name column is empty"]
}

test "a name with a line break is still refused if it begins like a ditto mark, or hides a row" {
  name = each("\nphone", " \nphone", "note\nS1,Ann,x")
  expect problems_of_any_rows("id,name,\"{name}\"\nS2,Bo,x\n") == [runs_on_at(1)]
}

test "a line break in a name with no comma doesn't count against a name that has both" {
  (wrapped, both) = ("\"Parent\nphone\"", "\"Town,\ncounty\"")
  columns = ["id", "student", "time"]
  expect problems_of_any_rows("id,name,{wrapped},class,{both}\n") == []
  expect each_row("a.csv", "id,student,time,{both},{wrapped},class\n", columns, _ => {}) succeeds

  // Here the name that has both is at fault by itself, since its second line is as wide as a row.
  expect problems_of_any_rows("id,name,{both},{each(wrapped, "class")}\n") == [runs_on_at(1)]
}
