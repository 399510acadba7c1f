// `kept` is what counts of the row, if anything does.
table Row    | typed: Str                      | kept: Str {
  empty      | ""                              | ""
  spaces     | " \t\u{a0}"                     | ""
  note       | "  // Winter Tales"             | ""
  book       | "Winter Tales"                  | "Winter Tales"
  noted_book | " Winter Tales// from Tom // x" | "Winter Tales"
  slashed    | "/ Salt Road 1/2 /"             | "/ Salt Road 1/2 /"
  heading    | "# Books"                       | "# Books"
  rule       | "---"                           | "---"
  one_sign   | "?"                             | "?"
  foreign    | "冬物語"                        | "冬物語"
}

test "every row with more than a note is kept, under its own number" (rows: List<Row>) {
  file = each("", "\u{feff}") + rows.map(row => row.typed).join(each("\n", "\r\n", "\r"))
  expected = List.filled_by(rows.size, at => Line { number: at + 1, text: rows[at].kept })
  expect meaningful(file) == expected.filter(line => not line.text.is_empty())
}
