// Reads a book's line without the remarks that the bookseller asks to have ignored.
part of shelf

// The unwanted remarks that a book's line has, except for those that may name its book, give its
// volume or only qualify it. `as_typed` is what the report would show for it if none were ignored.
fn ignorable_on(line: Line, as_typed: [Entry], unwanted: [Remark]) -> List<Remark> {
  claim every remark in result { remarks_on(line, unwanted).has(remark) }

  if without_list_number(line.text).starts_with("=") { return [] }
  shown = editions_of(as_typed)
  listed = clues.volumes_in(as_typed.filter_map(entry => entry.volume)).map(volume => volume.number)
  misfits = as_typed.flat_map(book => book.candidates.flat_map(candidate => candidate.misfits))
  remarks_on(line, unwanted).filter(remark => {
    not shown.any(edition => remark.is_in_name_of(edition.value))
      and not remark.is_mere_qualifier()
      and not is_one_of(listed, remark)
      and not is_volume_of_set(misfits, remark)
  })
}

fn remarks_on(line: Line, unwanted: [Remark]) -> List<Remark> {
  remarks.found_in(without_list_number(line.text), unwanted)
}

fn editions_of(books: [Entry]) -> List<Frozen<Edition>> {
  books.flat_map(book => book.candidates.map(candidate => candidate.edition))
}

// Whether the remark is no more than a listed volume, as "2" and "vol 2" are in "vol 1, vol 2".
fn is_one_of(listed: [Int], remark: Remark) -> Bool {
  numbers = clues.read(remark.name).map(clue => match clue {
    :volume(volume) => some(volume.number)
    :word(word) => tokens.small_number(word)
    else => none
  })

  not numbers.has(none) and listed.any(number => numbers.has(number))
}

// Whether the remark is no more than a bare number that gives one volume of a set, as "II only" is.
fn is_volume_of_set(misfits: [Misfit], remark: Remark) -> Bool {
  said = clues.read(remark.name).filter(clue => not (clue is :word(word) and clues.is_filler(word)))
  not said.is_empty() and said.all(clue => clue is :word(_) and misfits.has(:too_few(clue)))
}

// Puts remarks back, one at a time, for as long as the line would claim too much without them.
fn identify_without(line: Line, ignorable: [Remark], reader: Reader) -> List<Entry> {
  // Each book records just the remarks that its line was read without.
  claim result.size > 0 and every at, entry in result {
    books = reader.identify_loosely(line, text_without(line, entry.ignored))
    books.size == result.size and identical(entry, Entry { ..books[at], ignored: entry.ignored })
  }

  claim every entry in result {
    entry.line == line
      and entry.reply is none
      and every remark in entry.ignored { ignorable.has(remark) }
  }

  var ignored = copy ignorable
  loop {
    invariant every remark in ignored { ignorable.has(remark) }

    books = reader.identify_loosely(line, text_without(line, ignored))
    needed = first_needed(line, ignored, editions_of(books), reader)
      else return books.map(book => Entry { ..book, ignored })
    _ = ignored.remove(needed)
  }
}

// A list's number may come after a remark, as in "(sold) 12. Winter Tales".
fn text_without(line: Line, ignored: [Remark]) -> Text {
  text = without_list_number(line.text)
  rest = remarks.struck_from(text, ignored)
  if text == line.text { copy without_list_number(rest) } else { rest }
}

// If the line can't safely be `shown` without all of these, the first that it can't do without.
fn first_needed(line: Line, ignored: [Remark], shown: [Frozen<Edition>], reader: Reader) -> Size? {
  if not overstates(line, ignored, shown, reader) { return none }
  for at in 0..ignored.size {
    if overstates(line, ignored[..=at], shown, reader) { return at }
  }

  none
}

// Whether the line, without these remarks, has lost what kept it from giving her too much of these
// editions. The rules on abridgments, parts, counts and headings hold whatever is to be ignored.
fn overstates(line: Line, ignored: [Remark], shown: [Frozen<Edition>], reader: Reader) -> Bool {
  (text, rest) = (without_list_number(line.text), text_without(line, ignored))
  hides_abridgment = clues.read(text).has(:abridged) and not clues.read(rest).has(:abridged)
  volumes = likely_volumes(text_without(line, ignored.filter(remark => remark.has_own_number())))
  hides_part = likely_volumes(rest).is_empty() and volumes.any(volume => volume.level is not :issue)

  if hides_part
      and reader.editions.any(profile => profile.is_set() and shown.has(profile.edition)) {
    return true
  }

  bares_count(line, ignored, shown, reader) or shown.any(edition => {
    extents = edition.pieces.map(piece => piece.extent)
    reader.author.is_whole_line(text)
      or (hides_abridgment and not extents.has(:abridged))
      or (hides_part and extents is [:whole])
  })
}

// Whether a count or a price would be left to give a volume that the line doesn't give otherwise.
fn bares_count(line: Line, ignored: [Remark], shown: [Frozen<Edition>], reader: Reader) -> Bool {
  non_volumes_in(reader.marked_tokens(without_list_number(line.text))).any(number => {
    // A count may go altogether, as it does with "2 copies", and "2 pages torn" is no volume for a
    // count to follow. It's the other remarks that can uncover one.
    harmless = ignored.filter(remark => {
      numbers = tokens.tokenize(remark.name).filter_map(token => tokens.small_number(token.text))
      numbers.has(number) or remark.has_own_number()
    })

    before = reader.marked_tokens(text_without(line, harmless))
    after = reader.marked_tokens(text_without(line, ignored))
    is_bared =
      non_volumes_in(after).count(n => n == number) < non_volumes_in(before).count(n => n == number)
    if not is_bared or reader.finds_volume(number, before) { return false }

    reader.finds_volume(number, after) or reader.editions.any(profile => {
      profile.takes_as_volume(number)
        and shown.has(profile.edition)
        and profile.has_bare_volume(Typed.plain(with_non_volumes_hidden(after)), number)
        and not profile.has_bare_volume(Typed.plain(with_non_volumes_hidden(before)), number)
    })
  })
}

// Whether the token at `at` is a number that's known to be a count, a price or a year.
fn is_non_volume(line: [Token], at: Size) -> Bool {
  tokens.small_number(line[at].text) is not none
    and (line[at].role is :count(_) | :price | :bracketed | :short_year
      or counts.is_likely(line[at..], unclear => volumes.is_volume_by(:plain, unclear)))
}

fn non_volumes_in(line: [Token]) -> List<Int> {
  with_non_volumes_hidden(line)
    .filter(token => token.role is :hidden)
    .filter_map(token => tokens.small_number(token.text))
}

fn with_non_volumes_hidden(line: [Token]) -> List<Token> {
  List.filled_by(line.size, at => {
    Token { ..line[at], role: if is_non_volume(line, at) { :hidden } else { line[at].role } }
  })
}

fn likely_volumes(text: Str) -> List<Volume> {
  clues.volumes_in(clues.read_by(:likely, tokens.tokenize(text)))
}
