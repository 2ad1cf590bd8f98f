fn ages(text: Str) -> List<(Text, Int)> {
  var found = List<(Text, Int)>()
  each_row("ages.csv", text, ["name", "age"], row => {
    found.push((row.required("name"), row.parsed("age", "a number", cell => cell.to_int())))
  })

  found
}

fn problems(text: Str) -> List<Text> {
  _ = ages(text) catch e { return e.problems }
  []
}

test "a file is read as a spreadsheet saves it" {
  text = "\u{feff}Age ,Extra,NAME\r\n 7 ,x,\"Lee, Ann\"\r\n\r\n,,\r\n8,,Bo"
  expect ages(text) == [("Lee, Ann", 7), ("Bo", 8)]
}

test "every bad row is reported with its line" {
  expect problems("name,age\n,7\nAnn,8\nBo,old\nCy\n") == [
    "ages.csv line 2: the name column is empty",
    "ages.csv line 4: age is \"old\", but should be a number",
    "ages.csv line 5: a row has a different number of cells than the header",
  ]
}

test "a file without its columns is refused" {
  expect problems("name\nAnn\n") == ["ages.csv: the first line lacks these columns: age"]
  expect problems("") == ["ages.csv: the first line lacks these columns: name, age"]
}
