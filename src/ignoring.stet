// Reads a book's line without the remarks that the bookseller asks to have ignored.
part of shelf

// The unwanted remarks that a book's line has, except for those that may name its book. `as_typed`
// is what the report would show for it if none were ignored.
fn ignorable_on(line: Line, as_typed: [Entry], unwanted: [Remark]) -> List<Remark> {
  text = without_list_number(line.text)
  if text.starts_with("=") { return [] }
  shown = as_typed.flat_map(entry => entry.candidates.map(candidate => candidate.edition))
  remarks.found_in(text, unwanted)
    .filter(remark => not shown.any(edition => remark.is_in_name_of(edition.value)))
}

fn identify_without(line: Line, ignored: [Remark], editions: [Profile], name: Name) -> List<Entry> {
  identify_loosely(line, text_without(line, ignored), editions, name)
    .map(entry => Entry { ..entry, ignored })
}

// A list's number may come after a remark, as in "(sold) 12. Winter Tales".
fn text_without(line: Line, ignored: [Remark]) -> Text {
  text = without_list_number(line.text)
  rest = remarks.struck_from(text, ignored)
  if text == line.text { copy without_list_number(rest) } else { rest }
}
