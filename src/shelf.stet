// Identifies the books on a collector's shelf list.
import ./answers { Answer, are_true_of }
import ./author { Name }
import ./catalog { Catalog, Edition, Piece, WorkId }
import ./clues { Clue }
import ./counts
import ./lines { Line }
import ./names
import ./ownership { Book }
import ./profiles { Guess, Match, Profile, Typed }
import ./remarks { Remark }
import ./tokens { Token }
import ./volumes { Unclear, Volume }

part ignoring

// An edition that a line could mean, and the clues that speak against it. If the line is in doubt,
// this is a copy of the edition without the works that she has answered that it lacks.
pub data Candidate {
  edition: Frozen<Edition>,
  has_title: Bool = true,
  is_misspelled: Bool = false,
  misfits: List<Clue> = [],
  too_few: List<Clue> = [],  // those of them that are only some of its volumes, if it's a set
}

// One book on the shelf, or one answer about a book. An answer has no candidates.
pub data Entry {
  line: Line,
  lists_volumes: Bool = false,  // the line lists several
  volume: Clue? = none,         // which of those this is, if they can be told apart
  candidates: List<Candidate>,
  reply: Reply? = none,
  ignored: List<Remark> = [],  // the line was read without these
}

// An answer that counts, and the line of the book that it's about.
pub data Reply { book_line: Int, answer: Answer, gives: Yield }

// How much of its work an answer gives her by itself, apart from the book's editions.
pub type Yield = nothing | perhaps_whole | whole

pub fn Entry.is_recognized(self) -> Bool { not @candidates.is_empty() or @reply is not none }

pub fn Entry.is_sure(self) -> Bool {
  not @candidates.is_empty()
    and @candidates.all(candidate => candidate.has_title and candidate.misfits.is_empty())
}

// An answer that gives her a work counts as a book with just that in it, on the answer's own line.
pub fn Entry.book(self) -> Book {
  claim @reply is not none
    or (result.editions.size == @candidates.size
      and every at, candidate in @candidates { identical(result.editions[at], candidate.edition) })

  // A few words of a title, or a clue that doesn't fit, make nothing certain.
  claim @reply is not none
    or result.is_sure
      == (@candidates.size > 0
        and every candidate in @candidates { candidate.has_title and candidate.misfits.size == 0 })

  // An answer gives her no work but its own, and that's only certain if it's given whole.
  claim if @reply is some(reply) and @candidates.size == 0 {
    result.is_sure == (reply.gives is :whole) and every edition in result.editions {
      every piece in edition.pieces { piece.work == reply.answer.work }
    }
  }

  if @reply is some(reply) and reply.gives is not :nothing {
    pieces = Set.of([Piece { work: reply.answer.work, extent: :whole }])
    edition = Frozen.of(Edition { title: @line.text, pieces })
    return Book { line: @line.number, editions: [edition], is_sure: reply.gives is :whole }
  }

  editions = @candidates.map(candidate => candidate.edition)
  Book { line: @line.number, editions, is_sure: @is_sure() }
}

pub fn identify(file: Str, catalog: Catalog, unwanted: [Remark] = []) -> List<Entry> {
  // No line is dropped, and none is made up.
  claim every line in lines.meaningful(file) {
    any entry in result { entry.line == line }
  }

  claim every entry in result { lines.meaningful(file).has(entry.line) }

  // An answer never gives her whole a work that some edition has abridged or in parts.
  claim every entry in result {
    if entry.reply is some(reply) and reply.gives is :whole {
      every edition in catalog.editions {
        every piece in edition.pieces { piece.work != reply.answer.work or piece.extent is :whole }
      }
    }
  }

  claim every entry in result { entry.reply is none or entry.candidates.size == 0 }

  editions = profiles.of(catalog)
  name = Name(catalog.author)
  cut = catalog.cut_works()
  passages(lines.meaningful(file))
    .flat_map(passage => identify_passage(passage, unwanted, editions, name, catalog, cut))
}

fn identify_passage(
  passage: Passage,
  unwanted: [Remark],
  editions: [Profile],
  name: Name,
  catalog: Catalog,
  cut: Set<WorkId>,
) -> List<Entry> {
  claim every line: Line {
    is_in(line, passage) == any entry in result { entry.line == line }
  }

  claim every entry in result {
    if entry.reply is some(reply) {
      entry.candidates.size == 0 and (reply.gives is not :whole or not cut.has(reply.answer.work))
    }
  }

  // Only a book's line has remarks ignored, and only those that were asked for and are on it.
  claim every entry in result {
    every remark in entry.ignored {
      passage.book is some(line) and entry.line == line and remarks_on(line, unwanted).has(remark)
    }
  }

  // A line with none of the remarks on it is read, with its answers, as if there were none.
  claim if passage.book is some(line) and remarks_on(line, unwanted).size == 0 {
    identical(result, answered(identify_line(line, editions, name), passage.answers, catalog, cut))
  }

  line = passage.book else return answered([], passage.answers, catalog, cut)
  as_typed = answered(identify_line(line, editions, name), passage.answers, catalog, cut)
  ignorable = ignorable_on(line, as_typed, unwanted)
  if ignorable.is_empty() { return as_typed }
  answered(identify_without(line, ignorable, editions, name), passage.answers, catalog, cut)
}

// The books of one line, and then an entry for each of the lines below it.
fn answered(books: [Entry], below: [Line], catalog: Catalog, cut: Set<WorkId>) -> List<Entry> {
  claim result.size == books.size + below.size
  claim every at, book in books {
    result[at].line == book.line
      and result[at].reply == book.reply
      and result[at].ignored == book.ignored
  }

  claim every at, line in below {
    entry = result[books.size + at]
    entry.line == line
      and entry.candidates.size == 0
      and entry.ignored.size == 0
      and if entry.reply is some(reply) {
        reply.gives is not :whole or not cut.has(reply.answer.work)
      }
  }

  if books is [book] and not book.lists_volumes {
    with_answers(book, below, catalog, cut)
  } else {
    books + below.map(line => Entry { line, candidates: [] })
  }
}

// A book's line, and the answers below it. Those at the top of the list have no book.
data Passage { book: Line? = none, answers: List<Line> = [] }

spec fn is_in(line: Line, passage: Passage) -> Bool {
  passage.book == line or passage.answers.has(line)
}

spec fn is_from(passage: Passage, typed: [Line]) -> Bool {
  (if passage.book is some(line) { typed.has(line) })
    and every line in passage.answers { typed.has(line) }
}

fn passages(typed: [Line]) -> List<Passage> {
  claim every line in typed {
    any passage in result { is_in(line, passage) }
  }

  claim every passage in result { is_from(passage, typed) }

  var found = List<Passage>(), passage = Passage {}
  for at, line in typed {
    invariant every earlier in typed[..at] {
      is_in(earlier, passage) or any done in found { is_in(earlier, done) }
    }

    if answers.has_keyword(without_list_number(line.text)) {
      passage.answers.push(line)
    } else {
      found.push(passage)
      passage = Passage { book: line }
    }
  }

  found + [passage]
}

// The book, and then an entry for each of the lines below it.
fn with_answers(book: Entry, below: [Line], catalog: Catalog, cut: Set<WorkId>) -> List<Entry> {
  claim result.size == below.size + 1
    and result[0].line == book.line
    and result[0].reply == book.reply
    and result[0].ignored == book.ignored
  claim every at, line in below {
    entry = result[at + 1]
    entry.line == line
      and entry.candidates.size == 0
      and entry.ignored.size == 0
      and if entry.reply is some(reply) {
        reply.gives is not :whole or not cut.has(reply.answer.work)
      }
  }

  heeded = answers.undisputed(below.filter_map(line => answer_on(line, catalog)))
  settled = book.narrowed_by(heeded).without_what_it_lacks(heeded)
  [settled] + below.map(line => {
    if answer_on(line, catalog) is some(answer) and heeded.has(answer) {
      Entry { line, candidates: [], reply: settled.reply_for(answer, cut) }
    } else {
      Entry { line, candidates: [] }
    }
  })
}

// Rules out a sure book's editions that contradict the answers, or puts it in doubt if all do.
pub fn Entry.narrowed_by(self, given: Set<Answer>) -> Entry {
  // True answers never rule out the edition that she has, or put it in doubt.
  claim every hers in @candidates {
    if are_true_of(given, hers.edition.value) {
      result.is_sure() == @is_sure() and any kept in result.candidates { identical(kept, hers) }
    }
  }

  // A book is only sure if it was before, and then just as editions that agree with every answer.
  claim if result.is_sure() {
    @is_sure() and every kept in result.candidates {
      are_true_of(given, kept.edition.value) and any known in @candidates { identical(kept, known) }
    }
  }

  if given.is_empty() or not @is_sure() { return self }
  left = @candidates.filter(candidate => answers.agree_with(given, candidate.edition.value))
  if not left.is_empty() { return Entry { ..self, candidates: left } }
  doubtful = @candidates.map(candidate => Candidate { ..candidate, misfits: [:word("contents")] })
  Entry { ..self, candidates: doubtful }
}

// A book in doubt keeps all of its editions, but none of them gives her a work that it lacks.
fn Entry.without_what_it_lacks(self, given: Set<Answer>) -> Entry {
  claim if @is_sure() { identical(result, self) }
  claim result.is_sure() == @is_sure() and result.candidates.size == @candidates.size
  claim @is_sure() or every at, before in @candidates {
    every piece: Piece {
      result.candidates[at].edition.pieces.has(piece)
        == (before.edition.pieces.has(piece)
          and not given.has(Answer { work: piece.work, is_there: false }))
    }
  }

  lacked = Set.of(given.filter(answer => not answer.is_there).map(answer => answer.work))
  if lacked.is_empty() or @is_sure() { return self }
  candidates = @candidates.map(candidate => {
    Candidate { ..candidate, edition: Frozen.of(candidate.edition.without(lacked)) }
  })

  Entry { ..self, candidates }
}

// A sure book's editions say how much it has. In any other, a contents page may not say that a
// work is abridged or in parts, so it's only whole if it isn't among those that have been `cut`.
fn Entry.reply_for(self, answer: Answer, cut: Set<WorkId>) -> Reply {
  gives: Yield = if @is_sure() or not answer.is_there {
    :nothing
  } else if cut.has(answer.work) or @is_typed_as_cut(answer.work) {
    :perhaps_whole
  } else {
    :whole
  }

  Reply { book_line: @line.number, answer, gives }
}

// Her line may tell of an abridgment or a part that the bibliography lacks. A volume's number only
// does so for a book of that one work, since a collection's volumes have whole stories.
fn Entry.is_typed_as_cut(self, work: WorkId) -> Bool {
  if @candidates.is_empty() { return clues.read(@line.text).has(:abridged) }
  @candidates.any(candidate => {
    candidate.misfits.any(clue => {
      gives_volume = clue is :volume(_) or candidate.too_few.has(clue)
      clue is :abridged or (gives_volume and candidate.edition.works().keys() == [work])
    })
  })
}

fn answer_on(line: Line, catalog: Catalog) -> Answer? {
  answers.parse(without_list_number(line.text), catalog)
}

spec fn is_as_typed(entry: Entry, line: Line) -> Bool {
  entry.line == line and entry.reply is none and entry.ignored.size == 0
}

fn identify_line(line: Line, editions: [Profile], name: Name) -> List<Entry> {
  claim not result.is_empty() and every entry in result { is_as_typed(entry, line) }

  text = without_list_number(line.text)
  if text.strip_prefix("=") is some(heading) {
    return [Entry { line, candidates: named_exactly(heading, editions) }]
  }

  identify_loosely(line, text, editions, name)
}

// `text` is what's to be read of the line.
fn identify_loosely(line: Line, text: Str, editions: [Profile], name: Name) -> List<Entry> {
  claim not result.is_empty() and every entry in result { is_as_typed(entry, line) }

  // A heading is no book, even if it happens to spell a title like "Ada" or "March".
  if name.is_whole_line(text) { return [Entry { line, candidates: [] }] }

  marked = marked_tokens(text, editions, name)
  if marked.any(token => token.role is :guess or token.text == "?") {
    // It's no guess after all if each of its marks is the title's own.
    books = books_on(line, marked, Guess(marked, editions), editions)
    if books.any(entry => entry.has_guess_mark()) { return books }
  }

  books_on(line, marked, none, editions)
}

fn marked_tokens(text: Str, editions: [Profile], name: Name) -> List<Token> {
  words = name.marked_in(tokens.with_guesses(tokens.tokenize(text)))
  counts.with_implied(profiles.with_labeled_ranges(words, editions), editions)
}

fn Entry.has_guess_mark(self) -> Bool {
  @candidates.any(candidate => candidate.misfits.any(clue => clue.is_guess_mark()))
}

fn books_on(line: Line, marked: [Token], guess: Guess?, editions: [Profile]) -> List<Entry> {
  claim not result.is_empty() and every entry in result { is_as_typed(entry, line) }

  typed = without_title_questions(with_numbers_settled(marked, guess, editions), editions)
  listed = volumes.listed(clues.volumes_in(typed.clues))
  lists_volumes = not listed.is_empty()

  // With two lists, there's no telling which numbers go together.
  if not lists_volumes or listed.any(volume => volume.level != listed[0].level) {
    return [Entry { line, lists_volumes, candidates: best_matches(typed, editions) }]
  }

  all = listed.map(volume => Clue.volume(volume))
  all.map(volume => {
    candidates = best_matches(typed.for_volume(volume, all), editions)
    Entry { line, lists_volumes, volume, candidates }
  })
}

// An unclear number is settled by the editions that the line could be about, but which those are
// depends on how its numbers are read. So the line is read in rounds. The first takes nothing
// unclear for a volume, and is enough to tell where names start. The other numbers have to wait
// until that's known, since "Book 2" is a volume only if no name starts at the 2.
fn with_numbers_settled(marked: [Token], guess: Guess?, editions: [Profile]) -> Typed {
  first_look = Typed(clues.read_plainly(marked), guess)
  with_names = with_names_settled(marked, first_look, editions)
  first_look.with_clues(clues.read_with(marked, unclear => {
    is_volume(unclear, if unclear is :opening(_) { first_look } else { with_names }, editions)
  }))
}

// The same plain reading, except that it only leaves a number to a name that some edition has.
fn with_names_settled(marked: [Token], first_look: Typed, editions: [Profile]) -> Typed {
  first_look.with_clues(clues.read_with(marked, unclear => {
    if unclear is :opening(_) {
      is_volume(unclear, first_look, editions)
    } else {
      volumes.is_volume_by(:plain, unclear)
    }
  }))
}

// Settles an unclear number by the editions that the line could be about.
fn is_volume(unclear: Unclear, line: Typed, editions: [Profile]) -> Bool {
  match unclear {
    :stray(number) => line.could_be_any(editions, profile => profile.has_volume(number))
    :expected(number) => is_volume(:stray(number), line, editions)
      or not line.could_be_any(editions, profile => profile.has_short_year(number))
    :after_word(word, number) => line.could_be_any(
      editions,
      profile => profile.has_volume(number) and not profile.has_word(word),
    )
      or not line.could_be_any(
        editions,
        profile => profile.has_short_year(number) and profile.has_word(word),
      )
    :before_word(pair) => not line.could_be_any(editions, profile => profile.words.has_pair(pair))
    :lone(number) => line.could_be_any(editions, profile => profile.has_word("{number}"))
    :bare_one => not line.could_be_any(editions, profile => profile.words.is_telling("1"))
    :opening(rest) =>
      not line.has_name_at(Typed(clues.read_by(:likely, tokens.tokenize(rest))), editions)
  }
}

// A title's question mark is only punctuation, and says nothing against a printing without it.
fn without_title_questions(typed: Typed, editions: [Profile]) -> Typed {
  var kept = List<Clue>()
  for at, clue in typed.clues {
    is_in_title = clue is :question and editions.any(profile => {
      profile.has_question_at(typed, at) and typed.gives_title_of(profile)
    })

    if not is_in_title { kept.push(clue) }
  }

  typed.with_clues(kept)
}

// Drops the "12." or "12)" of a numbered list.
fn without_list_number(text: Str) -> Str {
  (first, some(rest)) = text.cut(' ') else return text
  number = first.strip_suffix(".") else first.strip_suffix(")") else return text
  if number.size <= 3 and number.parse_digits(10) is not none { rest.trim() } else { text }
}

fn named_exactly(heading: Str, editions: [Profile]) -> List<Candidate> {
  key = names.edition_key(names.parse_heading(heading) else return [])
  editions
    .filter(profile => names.edition_key(profile.edition.value) == key)
    .map(profile => Candidate { edition: profile.edition })
}

// An edition is only ruled out by one that fits the line better and nowhere worse. Clues are never
// weighed against each other, so if the year says one edition and the publisher another, both stay.
fn best_matches(typed: Typed, editions: [Profile]) -> List<Candidate> {
  // An edition that has the title, and that accounts exactly for every clue, is never ruled out.
  claim every profile in editions {
    if profile.compare(typed) is some(found) and is_perfect(found) {
      any kept in result {
        identical(kept.edition, profile.edition) and kept.has_title and kept.misfits.size == 0
      }
    }
  }

  matches = editions.filter_map(profile => some((profile.edition, try profile.compare(typed))))
  rivals = Set.of(matches.map(((_, found)) => found))
  prove every rival in rivals { rival.fits.size == typed.clues.size }
  best = matches.filter(((_, found)) => not rivals.any(rival => rules_out(rival, found)))
  best.map(((edition, found)) => candidate(edition, found, typed))
}

spec fn is_perfect(found: Match) -> Bool {
  found.has_title and every fit in found.fits { fit is :exact }
}

fn rules_out(rival: Match, found: Match) -> Bool {
  claim if is_perfect(found) and rival.fits.size == found.fits.size { not result }

  if found.has_title and not rival.has_title { return false }
  var is_better = rival.has_title and not found.has_title
  for at, fit in found.fits {
    if rival.fits[at].rank < fit.rank { return false }
    if rival.fits[at].rank > fit.rank and not rival.guessed.has(at) { is_better = true }
  }

  is_better
}

fn candidate(edition: Frozen<Edition>, found: Match, typed: Typed) -> Candidate {
  claim identical(result.edition, edition) and result.has_title == found.has_title
  claim (result.misfits.size == 0) == every fit in found.fits { fit is not :misfit | :too_few }

  var misfits = List<Clue>(), too_few = List<Clue>()
  for at, fit in found.fits {
    if fit is :misfit | :too_few { misfits.push(typed.clues[at]) }
    if fit is :too_few { too_few.push(typed.clues[at]) }
  }

  is_misspelled = found.fits.has(:misspelled)
  Candidate { edition, has_title: found.has_title, is_misspelled, misfits, too_few }
}
