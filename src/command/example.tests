// The files in example/, whole and damaged.
import server/scenarios { CommandResult }
import ../main { Edit, Folder }

with scenarios

const example_files: [(Str, [u8])] = embed "../../example/"
const example_report: Str = embed "../../test/example.out"

const example_command = "school --date 2027-01-06 --as-of '2027-01-06 16:00'"

fn example() -> Folder {
  Folder { edits: example_files.map(((name, contents)) => Edit.write(name, contents)) }
}

test "the example" {
  expect example().run(example_command) == CommandResult { stdout: example_report }
}

// Changes one byte of one of the example's files, or cuts the file off there.
test "a damaged file gives either a whole report or no codes" (
  file: u8,
  position: u16,
  new_byte: u8?,
) {
  (name, contents) = example_files[Int(file) % example_files.size]
  var damaged = copy contents
  index = Int(position) % damaged.size
  if new_byte is some(byte) { damaged[index] = byte } else { damaged.truncate(index) }
  var folder = example()
  folder.edits.push(:write(name, damaged))
  run = folder.run(example_command)
  if damaged.utf8() is none {
    expect run.exit_code == 2 and run.stdout == ""
  } else if run.exit_code == 0 {
    expect run.stdout.count("\n  morning ") == 4 and run.stdout.count("\n  afternoon ") == 4
  } else {
    expect run.exit_code == 1 and run.stdout == "" and run.stderr.contains(".csv")
  }
}
