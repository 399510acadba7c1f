// Identifies the books on a collector's shelf list.
import ./answers
import ./author { Name }
import ./catalog { Catalog, Edition, WorkId }
import ./clues { Clue }
import ./counts
import ./entries { Candidate, Entry, Misfit, answered }
import ./lines { Line, without_list_number }
import ./names
import ./profiles { Guess, Match, Profile, Typed }
import ./remarks { Remark }
import ./tokens { Token }
import ./volumes { Unclear, Volume }

part ignoring

pub fn identify(file: Str, catalog: Catalog, unwanted: [Remark] = []) -> List<Entry> {
  // No line is dropped, and none is made up.
  claim every line in lines.meaningful(file) {
    any entry in result { entry.line == line }
  }

  claim every entry in result { lines.meaningful(file).has(entry.line) }

  // An answer never gives her whole a work that some edition has abridged or in parts.
  claim every entry in result {
    if entry.reply is some(reply) and reply.gives is :whole {
      every edition in catalog.editions {
        every piece in edition.pieces { piece.work != reply.answer.work or piece.extent is :whole }
      }
    }
  }

  claim every entry in result { entry.reply is none or entry.candidates.size == 0 }

  editions = profiles.of(catalog)
  name = Name(catalog.author)
  cut = catalog.cut_works()
  passages(lines.meaningful(file))
    .flat_map(passage => identify_passage(passage, unwanted, editions, name, catalog, cut))
}

fn identify_passage(
  passage: Passage,
  unwanted: [Remark],
  editions: [Profile],
  name: Name,
  catalog: Catalog,
  cut: Set<WorkId>,
) -> List<Entry> {
  claim every line: Line {
    is_in(line, passage) == any entry in result { entry.line == line }
  }

  claim every entry in result {
    if entry.reply is some(reply) {
      entry.candidates.size == 0 and (reply.gives is not :whole or not cut.has(reply.answer.work))
    }
  }

  // Only a book's line has remarks ignored, and only those that were asked for and are on it.
  claim every entry in result {
    every remark in entry.ignored {
      passage.book is some(line) and entry.line == line and remarks_on(line, unwanted).has(remark)
    }
  }

  // A line with none of the remarks on it is read, with its answers, as if there were none.
  claim if passage.book is some(line) and remarks_on(line, unwanted).size == 0 {
    identical(result, answered(identify_line(line, editions, name), passage.answers, catalog, cut))
  }

  line = passage.book else return answered([], passage.answers, catalog, cut)
  as_typed = answered(identify_line(line, editions, name), passage.answers, catalog, cut)
  ignorable = ignorable_on(line, as_typed, unwanted)
  if ignorable.is_empty() { return as_typed }
  answered(identify_without(line, ignorable, editions, name), passage.answers, catalog, cut)
}

// A book's line, and the answers below it. Those at the top of the list have no book.
data Passage { book: Line? = none, answers: List<Line> = [] }

spec fn is_in(line: Line, passage: Passage) -> Bool {
  passage.book == line or passage.answers.has(line)
}

spec fn is_from(passage: Passage, typed: [Line]) -> Bool {
  (if passage.book is some(line) { typed.has(line) })
    and every line in passage.answers { typed.has(line) }
}

fn passages(typed: [Line]) -> List<Passage> {
  claim every line in typed {
    any passage in result { is_in(line, passage) }
  }

  claim every passage in result { is_from(passage, typed) }

  var found = List<Passage>(), passage = Passage {}
  for at, line in typed {
    invariant every earlier in typed[..at] {
      is_in(earlier, passage) or any done in found { is_in(earlier, done) }
    }

    if answers.has_keyword(without_list_number(line.text)) {
      passage.answers.push(line)
    } else {
      found.push(passage)
      passage = Passage { book: line }
    }
  }

  found + [passage]
}

spec fn is_as_typed(entry: Entry, line: Line) -> Bool {
  entry.line == line and entry.reply is none and entry.ignored.size == 0
}

fn identify_line(line: Line, editions: [Profile], name: Name) -> List<Entry> {
  claim not result.is_empty() and every entry in result { is_as_typed(entry, line) }

  text = without_list_number(line.text)
  if text.strip_prefix("=") is some(heading) {
    return [Entry { line, candidates: named_exactly(heading, editions) }]
  }

  identify_loosely(line, text, editions, name)
}

// `text` is what's to be read of the line.
fn identify_loosely(line: Line, text: Str, editions: [Profile], name: Name) -> List<Entry> {
  claim not result.is_empty() and every entry in result { is_as_typed(entry, line) }

  // A heading is no book, even if it happens to spell a title like "Ada" or "March".
  if name.is_whole_line(text) { return [Entry { line, candidates: [] }] }

  marked = marked_tokens(text, editions, name)
  if marked.any(token => token.role is :guess or token.text == "?") {
    // It's no guess after all if each of its marks is the title's own.
    books = books_on(line, marked, Guess(marked, editions), editions)
    if books.any(entry => entry.has_guess_mark()) { return books }
  }

  books_on(line, marked, none, editions)
}

fn marked_tokens(text: Str, editions: [Profile], name: Name) -> List<Token> {
  words = name.marked_in(tokens.with_guesses(tokens.tokenize(text)))
  counts.with_implied(profiles.with_labeled_ranges(words, editions), editions)
}

fn books_on(line: Line, marked: [Token], guess: Guess?, editions: [Profile]) -> List<Entry> {
  claim not result.is_empty() and every entry in result { is_as_typed(entry, line) }

  typed = without_title_questions(with_numbers_settled(marked, guess, editions), editions)
  listed = volumes.listed(clues.volumes_in(typed.clues))
  lists_volumes = not listed.is_empty()

  // With two lists, there's no telling which numbers go together.
  if not lists_volumes or listed.any(volume => volume.level != listed[0].level) {
    return [Entry { line, lists_volumes, candidates: best_matches(typed, editions) }]
  }

  all = listed.map(volume => Clue.volume(volume))
  all.map(volume => {
    candidates = best_matches(typed.for_volume(volume, all), editions)
    Entry { line, lists_volumes, volume, candidates }
  })
}

// An unclear number is settled by the editions that the line could be about, but which those are
// depends on how its numbers are read. So the line is read in rounds. The first takes nothing
// unclear for a volume, and is enough to tell where names start. The other numbers have to wait
// until that's known, since "Book 2" is a volume only if no name starts at the 2.
fn with_numbers_settled(marked: [Token], guess: Guess?, editions: [Profile]) -> Typed {
  first_look = Typed(clues.read_plainly(marked), guess)
  with_names = with_names_settled(marked, first_look, editions)
  first_look.with_clues(clues.read_with(marked, unclear => {
    is_volume(unclear, if unclear is :opening(_) { first_look } else { with_names }, editions)
  }))
}

// The same plain reading, except that it only leaves a number to a name that some edition has.
fn with_names_settled(marked: [Token], first_look: Typed, editions: [Profile]) -> Typed {
  first_look.with_clues(clues.read_with(marked, unclear => {
    if unclear is :opening(_) {
      is_volume(unclear, first_look, editions)
    } else {
      volumes.is_volume_by(:plain, unclear)
    }
  }))
}

// Settles an unclear number by the editions that the line could be about.
fn is_volume(unclear: Unclear, line: Typed, editions: [Profile]) -> Bool {
  match unclear {
    :stray(number) => line.could_be_any(editions, profile => profile.has_volume(number))
    :expected(number) => is_volume(:stray(number), line, editions)
      or not line.could_be_any(editions, profile => profile.has_short_year(number))
    :after_word(word, number) => line.could_be_any(
      editions,
      profile => profile.has_volume(number) and not profile.has_word(word),
    )
      or not line.could_be_any(
        editions,
        profile => profile.has_short_year(number) and profile.has_word(word),
      )
    :before_word(pair) => not line.could_be_any(editions, profile => profile.words.has_pair(pair))
    :lone(number) => line.could_be_any(editions, profile => profile.has_word("{number}"))
    :bare_one => not line.could_be_any(editions, profile => profile.words.is_telling("1"))
    :opening(rest) =>
      not line.has_name_at(Typed(clues.read_by(:likely, tokens.tokenize(rest))), editions)
  }
}

// A title's question mark is only punctuation, and says nothing against a printing without it.
fn without_title_questions(typed: Typed, editions: [Profile]) -> Typed {
  var kept = List<Clue>()
  for at, clue in typed.clues {
    is_in_title = clue is :question and editions.any(profile => {
      profile.has_question_at(typed, at) and typed.gives_title_of(profile)
    })

    if not is_in_title { kept.push(clue) }
  }

  typed.with_clues(kept)
}

fn named_exactly(heading: Str, editions: [Profile]) -> List<Candidate> {
  key = names.edition_key(names.parse_heading(heading) else return [])
  editions
    .filter(profile => names.edition_key(profile.edition.value) == key)
    .map(profile => Candidate { edition: profile.edition })
}

// An edition is only ruled out by one that fits the line better and nowhere worse. Clues are never
// weighed against each other, so if the year says one edition and the publisher another, both stay.
fn best_matches(typed: Typed, editions: [Profile]) -> List<Candidate> {
  // An edition that has the title, and that accounts exactly for every clue, is never ruled out.
  claim every profile in editions {
    if profile.compare(typed) is some(found) and is_perfect(found) {
      any kept in result {
        identical(kept.edition, profile.edition) and kept.has_title and kept.misfits.size == 0
      }
    }
  }

  matches = editions.filter_map(profile => some((profile.edition, try profile.compare(typed))))
  rivals = Set.of(matches.map(((_, found)) => found))
  prove every rival in rivals { rival.fits.size == typed.clues.size }
  best = matches.filter(((_, found)) => not rivals.any(rival => rules_out(rival, found)))
  best.map(((edition, found)) => candidate(edition, found, typed))
}

spec fn is_perfect(found: Match) -> Bool {
  found.has_title and every fit in found.fits { fit is :exact }
}

fn rules_out(rival: Match, found: Match) -> Bool {
  claim if is_perfect(found) and rival.fits.size == found.fits.size { not result }

  if found.has_title and not rival.has_title { return false }
  var is_better = rival.has_title and not found.has_title
  for at, fit in found.fits {
    if rival.fits[at].rank < fit.rank { return false }
    if rival.fits[at].rank > fit.rank and not rival.guessed.has(at) { is_better = true }
  }

  is_better
}

fn candidate(edition: Frozen<Edition>, found: Match, typed: Typed) -> Candidate {
  claim identical(result.edition, edition) and result.has_title == found.has_title
  claim (result.misfits.size == 0) == every fit in found.fits { fit is not :misfit | :too_few }

  var misfits = List<Misfit>()
  for at, fit in found.fits {
    if fit is :misfit { misfits.push(:clue(typed.clues[at])) }
    if fit is :too_few { misfits.push(:too_few(typed.clues[at])) }
  }

  is_misspelled = found.fits.has(:misspelled)
  Candidate { edition, has_title: found.has_title, is_misspelled, misfits }
}
