// Reads a book's line without the remarks that the bookseller asks to have ignored. Each reason
// under "Why a remark stays" in NOTES.md has a function that's named after it, and is tried in that
// order.
import ./catalog { Edition }
import ./clues { Clue }
import ./counts
import ./entries { Entry }
import ./lines { Line, without_list_number }
import ./profiles { Typed }
import ./reading { Reader }
import ./remarks { Remark }
import ./tokens { Token }
import ./volumes { Volume }

// The unwanted remarks on a book's line, but for those that stay because of what they are.
// `as_typed` is what the report would show for the line if none were ignored.
pub fn ignorable_on(line: Line, as_typed: [Entry], unwanted: [Remark]) -> List<Remark> {
  claim every remark in result { remarks_on(line, unwanted).has(remark) }

  if without_list_number(line.text).starts_with("=") { return [] }
  remarks_on(line, unwanted).filter(remark => {
    not (names_the_book(remark, as_typed)
      or remark.only_qualifies()
      or gives_a_volume(remark, as_typed))
  })
}

pub fn remarks_on(line: Line, unwanted: [Remark]) -> List<Remark> {
  remarks.found_in(without_list_number(line.text), unwanted)
}

fn editions_of(books: [Entry]) -> List<Frozen<Edition>> {
  books.flat_map(book => book.candidates.map(candidate => candidate.edition))
}

fn names_the_book(remark: Remark, books: [Entry]) -> Bool {
  books.any(book => book.candidates.any(candidate => remark.is_in_name_of(candidate.edition.value)))
}

fn gives_a_volume(remark: Remark, books: [Entry]) -> Bool {
  said = clues.read(remark.name)
  is_listed_volume(said, books) or is_volume_of_set(said, books)
}

// Whether a remark says no more than a listed volume, as "2" and "vol 2" do in "vol 1, vol 2".
fn is_listed_volume(said: [Clue], books: [Entry]) -> Bool {
  numbers =
    said.map(clue => if clue is :volume(volume) { some(volume.number) } else { clue.bare_number() })
  not numbers.has(none)
    and books.any(book => book.volume is some(:volume(volume)) and numbers.has(volume.number))
}

// Whether a remark says no more than a bare number that's one volume of a set, as "II only" does.
fn is_volume_of_set(said: [Clue], books: [Entry]) -> Bool {
  telling = said.filter(clue => not (clue is :word(word) and clues.is_filler(word)))
  not telling.is_empty() and telling.all(clue => {
    clue is :word(_)
      and books.any(book => book.candidates.any(candidate => candidate.misfits.has(:too_few(clue))))
  })
}

// Puts remarks back, one at a time, for as long as the line would claim too much without them.
pub fn identify_without(line: Line, ignorable: [Remark], reader: Reader) -> List<Entry> {
  // Each book records just the remarks that its line was read without.
  claim result.size > 0 and every at, entry in result {
    books = reader.identify_loosely(line, text_without(line, entry.ignored))
    books.size == result.size and identical(entry, Entry { ..books[at], ignored: entry.ignored })
  }

  claim every entry in result {
    entry.line == line
      and entry.reply is none
      and every remark in entry.ignored { ignorable.has(remark) }
  }

  var ignored = copy ignorable
  loop {
    invariant every remark in ignored { ignorable.has(remark) }

    books = reader.identify_loosely(line, text_without(line, ignored))
    needed = first_needed(line, ignored, editions_of(books), reader)
      else return books.map(book => Entry { ..book, ignored })
    _ = ignored.remove(needed)
  }
}

// A list's number may come after a remark, as in "(sold) 12. Winter Tales".
fn text_without(line: Line, ignored: [Remark]) -> Text {
  text = without_list_number(line.text)
  rest = remarks.struck_from(text, ignored)
  if text == line.text { copy without_list_number(rest) } else { rest }
}

// If the line can't safely be `shown` without all of these, the first that it can't do without.
fn first_needed(line: Line, ignored: [Remark], shown: [Frozen<Edition>], reader: Reader) -> Size? {
  if not Loss(line, ignored, shown).overstates(reader) { return none }
  for at in 0..ignored.size {
    if Loss(line, ignored[..=at], shown).overstates(reader) { return at }
  }

  none
}

// A line that has lost some of its remarks.
data Loss {
  line: Line,
  ignored: [Remark],
  typed: Str,                // its text with them
  rest: Text,                // and without them
  shown: [Frozen<Edition>],  // the editions that the report would then show for it
}

fn Loss.new(line: Line, ignored: [Remark], shown: [Frozen<Edition>]) -> Loss {
  Loss {
    line,
    ignored,
    typed: without_list_number(line.text),
    rest: text_without(line, ignored),
    shown,
  }
}

// Whether the line has lost what kept it from giving her too much.
fn Loss.overstates(self, reader: Reader) -> Bool {
  @hides_an_abridgment()
    or @hides_a_part(reader)
    or @uncovers_a_volume(reader)
    or @makes_a_title_of_the_name(reader)
}

fn Loss.hides_an_abridgment(self) -> Bool {
  clues.read(@typed).has(:abridged)
    and not clues.read(@rest).has(:abridged)
    and @shown.any(edition => not edition.has_abridgment())
}

fn Loss.hides_a_part(self, reader: Reader) -> Bool {
  if not likely_volumes(@rest).is_empty() { return false }

  // The number in "2 pages torn" was never a volume, and one after "no" may be a shelf mark.
  before = text_without(@line, @ignored.filter(remark => remark.has_own_number()))
  if likely_volumes(before).all(volume => volume.level is :issue) { return false }

  @shown.any(edition => edition.pieces.map(piece => piece.extent) is [:whole])
    or reader.editions.any(profile => profile.is_set() and @shown.has(profile.edition))
}

fn likely_volumes(text: Str) -> List<Volume> {
  clues.volumes_in(clues.read_by(:likely, tokens.tokenize(text)))
}

// Whether a count, a price or a year is left to give a volume that the line doesn't give otherwise.
fn Loss.uncovers_a_volume(self, reader: Reader) -> Bool {
  non_volumes_in(reader.marked_tokens(@typed)).any(number => @uncovers(number, reader))
}

fn Loss.uncovers(self, number: Int, reader: Reader) -> Bool {
  // The number may go altogether, as it does with "2 copies", and "2 pages torn" is no volume for a
  // count to follow. It's the other remarks that can uncover one.
  harmless = @ignored.filter(remark => remark.has_number(number) or remark.has_own_number())
  before = reader.marked_tokens(text_without(@line, harmless))
  after = reader.marked_tokens(@rest)
  is_uncovered =
    non_volumes_in(after).count(n => n == number) < non_volumes_in(before).count(n => n == number)
  if not is_uncovered or reader.finds_volume(number, before) { return false }
  if reader.finds_volume(number, after) { return true }

  // It may still be a bare number that says which volume her book is, as in "Salt Road 2".
  was = Typed.plain(with_non_volumes_hidden(before))
  now = Typed.plain(with_non_volumes_hidden(after))
  reader.editions.any(profile => {
    profile.takes_as_volume(number)
      and @shown.has(profile.edition)
      and profile.has_bare_volume(now, number)
      and not profile.has_bare_volume(was, number)
  })
}

// Whether the token at `at` is a number that's known to be a count, a price or a year.
fn is_non_volume(line: [Token], at: Size) -> Bool {
  tokens.small_number(line[at].text) is not none
    and (line[at].role is :count(_) | :price | :bracketed | :short_year
      or counts.is_likely(line[at..], unclear => volumes.is_volume_by(:plain, unclear)))
}

fn non_volumes_in(line: [Token]) -> List<Int> {
  with_non_volumes_hidden(line)
    .filter(token => token.role is :hidden)
    .filter_map(token => tokens.small_number(token.text))
}

fn with_non_volumes_hidden(line: [Token]) -> List<Token> {
  List.filled_by(line.size, at => {
    Token { ..line[at], role: if is_non_volume(line, at) { :hidden } else { line[at].role } }
  })
}

fn Loss.makes_a_title_of_the_name(self, reader: Reader) -> Bool {
  not @shown.is_empty() and reader.author.is_whole_line(@typed)
}
