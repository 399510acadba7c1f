// The lines of a file that someone typed.
import unicode

pub data Line { number: Int, text: Text }

// Leaves out blank lines, and notes, which run from `//` to the end of a line.
pub fn meaningful(file: Str) -> List<Line> {
  var lines = List<Line>()
  for index, line in file.trim_prefix("\u{feff}")
      .replace("\r\n", "\n")
      .replace("\r", "\n")
      .lines() {
    text = unicode.trim(line.cut_text("//").0).replace("\t", " ")
    if not text.is_empty() { lines.push(Line { number: index + 1, text }) }
  }

  lines
}

test "lines keep their numbers, whatever ends them" {
  expect meaningful("\u{feff}a\r\n\n// note\r  b // note\n")
    == [Line { number: 1, text: "a" }, Line { number: 4, text: "b" }]
}

test "a row pasted from a spreadsheet has spaces for its tabs" {
  expect meaningful("a\tb") == [Line { number: 1, text: "a b" }]
}
