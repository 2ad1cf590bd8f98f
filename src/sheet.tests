fn ages(text: Str) -> List<(Text, Int)> {
  var found = List<(Text, Int)>()
  each_row("ages.csv", text, ["name", "age"], row => {
    found.push((row.required("name"), row.parsed("age", "a number", cell => cell.to_int())))
  })

  found
}

fn problems(text: Str) -> List<Text> {
  _ = ages(text) catch e { return e.problems }
  []
}

test "a file is read as a spreadsheet saves it" {
  text = "\u{feff}Age ,Extra,NAME\r\n 7 ,x,\"Lee, Ann\"\r\n\r\n,,\r\n8,,Bo"
  expect ages(text) == [("Lee, Ann", 7), ("Bo", 8)]
}

test "every bad row is reported with its line" {
  expect problems("name,age\n,7\nAnn,8\nBo,old\nCy\n") == [
    "ages.csv line 2: the name column is empty",
    "ages.csv line 4: age is \"old\", but should be a number",
    "ages.csv line 5: a row has a different number of cells than the header",
  ]
}

test "a file without its columns is refused" {
  expect problems("name\nAnn\n") == ["ages.csv: the first line lacks these columns: age"]
  expect problems("") == ["ages.csv: the first line lacks these columns: name, age"]
}

test "a row with anything in it isn't skipped as empty" {
  (row, column) = each(("Ann,,", "age"), (",7,", "name"), (",,x", "name"))
  expect problems("name,age,extra\n{row}\n") == ["ages.csv line 2: the {column} column is empty"]
}

test "a no-break space around a cell or a column name is ignored" {
  expect ages("name\u{a0},age\n\u{a0}Ann,7\u{a0}\n") == [("Ann", 7)]
}

test "a file in which a row or a column could be lost is refused" {
  (text, problem) = each(
    ("name,age,note\rAnn,7,x\r", "line 1: a CR isn't followed by an LF"),
    ("name,age,note\nAnn,7,\"x\nBo,8,y\n", "line 2: a quote isn't closed"),
    ("name,age,Age\nAnn,7,8\n", "line 1: two columns have the same name"),
  )
  expect problems(text) == ["ages.csv {problem}"]
}
