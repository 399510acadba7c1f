// Reads a book's line without the remarks that the bookseller asks to have ignored.
part of shelf

// The unwanted remarks that a book's line has, except for those that may name its book. `as_typed`
// is what the report would show for it if none were ignored.
fn ignorable_on(line: Line, as_typed: [Entry], unwanted: [Remark]) -> List<Remark> {
  text = without_list_number(line.text)
  if text.starts_with("=") { return [] }
  shown = editions_of(as_typed)
  listed = clues.volumes_in(as_typed.filter_map(entry => entry.volume)).map(volume => volume.number)
  remarks.found_in(text, unwanted).filter(remark => {
    not shown.any(edition => remark.is_in_name_of(edition.value)) and not is_one_of(listed, remark)
  })
}

fn editions_of(books: [Entry]) -> List<Frozen<Edition>> {
  books.flat_map(book => book.candidates.map(candidate => candidate.edition))
}

// Whether the remark is no more than a listed volume, as "2" and "vol 2" are in "vol 1, vol 2".
fn is_one_of(listed: [Int], remark: Remark) -> Bool {
  numbers = clues.read(remark.name).map(clue => match clue {
    :volume(volume) => some(volume.number)
    :word(word) => tokens.small_number(word)
    else => none
  })

  not numbers.has(none) and listed.any(number => numbers.has(number))
}

// Puts remarks back, one at a time, for as long as the line would claim too much without them.
fn identify_without(
  line: Line,
  ignorable: [Remark],
  editions: [Profile],
  name: Name,
) -> List<Entry> {
  var ignored = copy ignorable
  loop {
    books = identify_loosely(line, text_without(line, ignored), editions, name)
    needed = first_needed(line, ignored, editions_of(books), name)
      else return books.map(book => Entry { ..book, ignored })
    _ = ignored.remove(needed)
  }
}

// If the line can't safely be `shown` without all of these, the first that it can't do without.
fn first_needed(line: Line, ignored: [Remark], shown: [Frozen<Edition>], name: Name) -> Size? {
  text = without_list_number(line.text)
  if not overstates(text, text_without(line, ignored), shown, name) { return none }
  for at in 0..ignored.size {
    if overstates(text, text_without(line, ignored[..=at]), shown, name) { return at }
  }

  none
}

// Whether `rest` has lost what kept `text` from giving her too much of these editions. The rules on
// abridgments, parts, counts and headings always hold, whatever is to be ignored.
fn overstates(text: Str, rest: Str, shown: [Frozen<Edition>], name: Name) -> Bool {
  (typed, left) = (clues.read(text), clues.read(rest))
  hides_abridgment = typed.has(:abridged) and not left.has(:abridged)
  hides_part = clues.volumes_in(typed).any(volume => volume.level is not :issue)
    and clues.volumes_in(left).is_empty()
  bared = clues.bare_numbers(rest)
    .difference(clues.bare_numbers(text))
    .filter(number => not clues.volumes_in(typed).any(volume => volume.number == number))

  shown.any(edition => {
    extents = edition.pieces.map(piece => piece.extent)
    name.is_whole_line(text)
      or (hides_abridgment and not extents.has(:abridged))
      or (hides_part and extents is [:whole])
      or extents.any(extent => extent is :part(number, _) and bared.has(number))
  })
}

// A list's number may come after a remark, as in "(sold) 12. Winter Tales".
fn text_without(line: Line, ignored: [Remark]) -> Text {
  text = without_list_number(line.text)
  rest = remarks.struck_from(text, ignored)
  if text == line.text { copy without_list_number(rest) } else { rest }
}
