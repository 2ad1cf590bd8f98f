// The signs that a quote has swallowed a row. In CSV, a quote at the start of a cell runs on to the
// next one, over any lines between them. Two kinds show no sign, and README.md describes them.
import unicode

pub const message =
  "a quote runs on into what looks like another row, so remove it, or put its cell on one line"

const line_ends = ascii_set("\r\n")

// A ditto mark is a quote that's alone in its cell. It's read as opening a quoted cell, which
// swallows any rows up to the next quote, and has nothing before its first comma or line's end.
pub fn has_ditto_mark(cells: [Text]) -> Bool {
  cells.any(cell => {
    end = cell.bytes.find_in(line_ends) else return false
    (typed, _) = cell[..end].cut(',')
    unicode.trim(typed).is_empty()
  })
}

// Any two stray quotes turn all that's between them into one cell, and that's still valid CSV. What
// may give it away is that more than one of the lines has a row's `width`.
pub fn hides_a_row(cells: [Text], width: Size) -> Bool {
  cells.any(cell => cell.has('\n'))
    and cells.join(",").lines().count(line => line.count(",") + 1 >= width) > 1
}

// A line break in a name that holds no comma is just how the name was wrapped. Taking it out can
// join two short lines into a wide one, so the heading has to look wrong both with and without it.
pub fn heading_hides_a_row(names: [Text], width: Size) -> Bool {
  unwrapped = names.map(name => if name.has(',') { name } else { name.replace("\n", " ") })
  hides_a_row(names, width) and hides_a_row(unwrapped, width)
}
