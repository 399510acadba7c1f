// The lines of a file that someone typed.
import unicode

pub data Line { number: Int, text: Text }

// Leaves out blank lines, and notes, which run from `//` to the end of a line.
pub fn meaningful(file: Str) -> List<Line> {
  var lines = List<Line>()
  for index, line in file.trim_prefix("\u{feff}")
      .replace("\r\n", "\n")
      .replace("\r", "\n")
      .lines() {
    text = unicode.trim(line.cut_text("//").0).replace("\t", " ")
    if not text.is_empty() { lines.push(Line { number: index + 1, text }) }
  }

  lines
}

// Drops the "12." or "12)" of a numbered list.
pub fn without_list_number(text: Str) -> Str {
  (first, some(rest)) = text.cut(' ') else return text
  number = first.strip_suffix(".") else first.strip_suffix(")") else return text
  if number.size <= 3 and number.parse_digits(10) is not none { rest.trim() } else { text }
}

test "lines keep their numbers, whatever ends them" {
  expect meaningful("\u{feff}a\r\n\n// note\r  b // note\n")
    == [Line { number: 1, text: "a" }, Line { number: 4, text: "b" }]
}

test "a row pasted from a spreadsheet has spaces for its tabs" {
  expect meaningful("a\tb") == [Line { number: 1, text: "a b" }]
}
