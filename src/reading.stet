// Reads a book's line, and finds the editions that each book on it could be.
import ./author { Name }
import ./catalog { Catalog }
import ./clues { Clue }
import ./counts
import ./entries { Candidate, Entry }
import ./lines { Line, without_list_number }
import ./names
import ./profiles { Guess, Profile, Typed }
import ./ranking
import ./tokens { Token }
import ./volumes { Unclear }

// All that a line is read against.
pub type Reader { pub readonly editions: List<Profile>, pub readonly author: Name }

pub fn Reader.new(catalog: Catalog) -> Reader {
  Reader { editions: profiles.of(catalog), author: Name(catalog.author) }
}

pub spec fn is_as_typed(entry: Entry, line: Line) -> Bool {
  entry.line == line and entry.reply is none and entry.ignored.size == 0
}

pub fn Reader.identify_line(self, line: Line) -> List<Entry> {
  claim not result.is_empty() and every entry in result { is_as_typed(entry, line) }

  text = without_list_number(line.text)
  if text.strip_prefix("=") is some(heading) {
    return [Entry { line, candidates: @named_exactly(heading) }]
  }

  @identify_loosely(line, text)
}

// `text` is what's to be read of the line.
pub fn Reader.identify_loosely(self, line: Line, text: Str) -> List<Entry> {
  claim not result.is_empty() and every entry in result { is_as_typed(entry, line) }

  // A heading is no book, even if it happens to spell a title like "Ada" or "March".
  if @author.is_whole_line(text) { return [Entry { line, candidates: [] }] }

  marked = @marked_tokens(text)
  if marked.any(token => token.role is :guess or token.text == "?") {
    // It's no guess after all if each of its marks is the title's own.
    books = @books_on(line, marked, Guess(marked, @editions))
    if books.any(entry => entry.has_guess_mark()) { return books }
  }

  @books_on(line, marked, none)
}

// The line's tokens, with its guesses, the author's name, bare ranges and implied counts marked.
pub fn Reader.marked_tokens(self, text: Str) -> List<Token> {
  words = @author.marked_in(tokens.with_guesses(tokens.tokenize(text)))
  counts.with_implied(profiles.with_labeled_ranges(words, @editions), @editions)
}

fn Reader.books_on(self, line: Line, marked: [Token], guess: Guess?) -> List<Entry> {
  claim not result.is_empty() and every entry in result { is_as_typed(entry, line) }

  typed = @without_title_questions(@with_numbers_settled(marked, guess))
  listed = volumes.listed(clues.volumes_in(typed.clues))
  lists_volumes = not listed.is_empty()

  // With two lists, there's no telling which numbers go together.
  if not lists_volumes or listed.any(volume => volume.level != listed[0].level) {
    return [Entry { line, lists_volumes, candidates: ranking.best_matches(typed, @editions) }]
  }

  all = listed.map(volume => Clue.volume(volume))
  all.map(volume => {
    candidates = ranking.best_matches(typed.for_volume(volume, all), @editions)
    Entry { line, lists_volumes, volume, candidates }
  })
}

// An unclear number is settled by the editions that the line could be about, but which those are
// depends on how its numbers are read. So the line is read in rounds. The first takes nothing
// unclear for a volume, and is enough to tell where names start. The other numbers have to wait
// until that's known, since "Book 2" is a volume only if no name starts at the 2.
fn Reader.with_numbers_settled(self, marked: [Token], guess: Guess?) -> Typed {
  first_look = Typed(clues.read_plainly(marked), guess)
  with_names = @with_names_settled(marked, first_look)
  first_look.with_clues(clues.read_with(marked, unclear => {
    @is_volume(unclear, if unclear is :opening(_) { first_look } else { with_names })
  }))
}

// The same plain reading, except that it only leaves a number to a name that some edition has.
fn Reader.with_names_settled(self, marked: [Token], first_look: Typed) -> Typed {
  first_look.with_clues(clues.read_with(marked, unclear => {
    if unclear is :opening(_) {
      @is_volume(unclear, first_look)
    } else {
      volumes.is_volume_by(:plain, unclear)
    }
  }))
}

// Settles an unclear number by the editions that the line could be about.
fn Reader.is_volume(self, unclear: Unclear, line: Typed) -> Bool {
  match unclear {
    :stray(number) => line.could_be_any(@editions, profile => profile.has_volume(number))
    :expected(number) => @is_volume(:stray(number), line)
      or not line.could_be_any(@editions, profile => profile.has_short_year(number))
    :after_word(word, number) => @is_volume_after(word, number, line)
    :before_word(pair) => not line.could_be_any(@editions, profile => profile.words.has_pair(pair))
    :lone(number) => line.could_be_any(@editions, profile => profile.has_word("{number}"))
    :bare_one => not line.could_be_any(@editions, profile => profile.words.is_telling("1"))
    // The rest has to be read by a policy, since it can't ask the editions about names again.
    :opening(rest) =>
      not line.has_name_at(Typed(clues.read_by(:likely, tokens.tokenize(rest))), @editions)
  }
}

// The 94 of "Jungle Book 94" is only a year if the line could be about a book of that year whose
// title has the word, and about no volume 94 whose title lacks it.
fn Reader.is_volume_after(self, word: Str, number: Int, line: Typed) -> Bool {
  if line.could_be_any(@editions, book => book.has_volume(number) and not book.has_word(word)) {
    return true
  }

  not line.could_be_any(@editions, book => book.has_short_year(number) and book.has_word(word))
}

// Whether the line has a volume of this number, going by a first look at what it could be about.
pub fn Reader.finds_volume(self, number: Int, marked: [Token]) -> Bool {
  first_look = Typed.plain(marked)
  found = clues.read_with(marked, unclear => @is_volume(unclear, first_look))
  clues.volumes_in(found).any(volume => volume.number == number)
}

// A title's question mark is only punctuation, and says nothing against a printing without it.
fn Reader.without_title_questions(self, typed: Typed) -> Typed {
  var kept = List<Clue>()
  for at, clue in typed.clues {
    is_in_title = clue is :question and @editions.any(profile => {
      profile.has_question_at(typed, at) and typed.gives_title_of(profile)
    })

    if not is_in_title { kept.push(clue) }
  }

  typed.with_clues(kept)
}

fn Reader.named_exactly(self, heading: Str) -> List<Candidate> {
  key = names.edition_key(names.parse_heading(heading) else return [])
  @editions
    .filter(profile => names.edition_key(profile.edition.value) == key)
    .map(profile => Candidate { edition: profile.edition })
}
