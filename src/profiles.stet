// How well one edition accounts for the clues on a shelf line.
import ./author
import ./catalog { Catalog, Edition }
import ./clues { Clue, is_filler }
import ./tokens { Token }
import ./typos
import ./volumes { Volume }

part bylines, counts, guesses, numbering, ordinals, publishers, ranges, sequels, sets, vocabulary

// What a collector might type for an edition. Titles have their words run together, so that
// "Night Fall" is "Nightfall".
pub type Profile {
  pub readonly edition: Frozen<Edition>,
  titles: List<List<Char>>,     // short titles, any of which names the edition
  subtitles: List<List<Char>>,  // these do too, and a line may have one beside a short title
  byline: Byline?,              // there if one of those would have been the author's name
  imprint: List<Char>,          // the first two words of the publisher
  pub readonly words: Vocabulary,
  volumes: List<Int>,
  labeled: List<Volume>,  // those that the title calls a volume, a part or the like
  numbered_title: NumberedTitle?,
  needed_numbers: List<FinalNumber>,  // those that can't be left off
  numbered_names: List<List<Char>>,
  set: List<Int>,  // the volumes that it's made up of, if there are several
  totals: List<Int>,
  is_abridged: Bool,
  starts_with_remark: Bool,  // as "Condensed Novels" does, though nothing in it is abridged
}

fn Profile.new(edition: Frozen<Edition>, catalog: Catalog) -> Profile {
  title = clues.read(edition.title)
  segments = title_segments(edition.title)
  var titles = List<List<Text>>(), part_numbers = List<Int>(), totals = List<Int>()
  labeled = clues.volumes_in(title)
  var volumes = labeled.map(volume => volume.number)
  if segments.first() is some(Segment { words: main, .. }) {
    titles = [main, without_author(main, clues.words(catalog.author))]
    if main.size > 1 and tokens.small_number(main[main.size - 1]) is some(number) {
      titles.push(main[..main.size - 1])
      volumes.push(number)
    }
  }

  vocabulary = Vocabulary(edition.value, catalog)
  var work_titles = List<List<Text>>()
  for piece in edition.pieces {
    if piece.extent is :whole { continue }
    if piece.extent is :part(number, split) {
      part_numbers.push(number)
      totals.push(split.count)
    }

    // "Salt Road" may be all that she types for "The Shorter Salt Road".
    work_title = clues.words(catalog.works[piece.work].title)
    if find_run(vocabulary.title, work_title) is not none { work_titles.push(work_title) }
  }

  titles.extend(work_titles)

  // A title's own volume number is the one on the spine.
  is_numbered = not volumes.is_empty()
  is_abridged = edition.pieces.any(piece => piece.extent is :abridged)
  names = vocabulary.names
  var profile = Profile {
    edition,
    titles: [],
    subtitles: [],
    byline: none,
    imprint: clues.words(edition.publisher).first_items(2).join("").char_list(),
    words: vocabulary,
    volumes: if is_numbered { volumes } else { part_numbers },
    labeled,
    numbered_title: none,
    needed_numbers: [],
    numbered_names: [],
    set: [],
    totals,
    is_abridged,
    starts_with_remark: title.first() is some(:abridged) and not is_abridged,
  }

  [main, ..] = segments else return profile
  profile.numbered_title = profile.numbered_title_in(main.words, part_numbers, catalog)
  subtitles = segments[1..]
    .filter(segment => profile.is_subtitle(segment, catalog))
    .map(segment => segment.words)
  profile.titles = run_together(titles.filter(words => not is_byline(words, main.words, names)))
  profile.subtitles = run_together(subtitles.filter(words => not is_name(words, names)))
  profile.needed_numbers = profile.final_numbers(segments, work_titles, catalog)
  profile.set = profile.set_in(main.words)
  for number in profile.set { profile.volumes.push_unique(number) }  // all of "II-IV"
  profile.numbered_names = profile.numbered_names_in(titles, segments)
  bylines = (titles + subtitles).filter(words => is_byline(words, main.words, names))
  if not bylines.is_empty() {
    profile.byline = Byline(edition.value, main.words, bylines, names)
  }

  profile
}

data Segment { words: List<Text> = [], follows_and_other: Bool = false }

// Cuts a title wherever someone might stop typing it.
fn title_segments(title: Str) -> List<Segment> {
  var marked = title.lower_ascii(), segments = List<Segment>()
  for pause in [":", ";", "(", "[", " - ", "–", "—", ", or "] {
    marked = marked.replace(pause, ": ")
  }

  for phrase in marked.replace(" & other ", " and other ").split(':') {
    for at, stretch in phrase.split_text(" and other ") {
      segments.push(Segment { follows_and_other: at > 0 })
      for clue in clues.read(stretch) {
        match clue {
          :word(_) | :year_or_count(_) | :price(_) | :bracketed(_) | :name(_) => {
            segments[segments.size - 1].words.push(clue.label())
          }
          :volume(_) => segments.push(Segment {})
          else => segments.push(Segment { follows_and_other: at > 0 })
        }
      }
    }
  }

  segments.filter(segment => not segment.words.is_empty())
}

// Whether a segment that comes after the short title names the edition too.
fn Profile.is_subtitle(self, segment: Segment, catalog: Catalog) -> Bool {
  words = segment.words
  if segment.follows_and_other or words is ["stories" | "tales" | "poems" | "novel"] {
    return false
  }

  // "(Penguin)", "(First Edition)" and "(II)" could be said of any book. So could "Dust" or
  // "Seven", unless this one is named after its story.
  words.any(word => @words.is_telling(word) and tokens.small_number(word) is none)
    or @edition.pieces.any(piece => clues.words(catalog.works[piece.work].title) == words)
}

// "The Collected Stories of Ada Marsh" is just "Collected Stories" on a list of Ada Marsh's books.
fn without_author(title: [Text], name: [Text]) -> List<Text> {
  at = find_run(title, name) else return copy title
  title[..at] + title[at + name.size..]
}

fn find_run(words: [Text], run: [Text]) -> Size? {
  for at in 0..=words.size - run.size {
    if words[at..at + run.size] == run { return at }
  }

  none
}

fn run_together(titles: [List<Text>]) -> List<List<Char>> {
  Set.of(titles.filter(words => not words.is_empty()).map(words => words.join("").char_list()))
    .keys()
}

// A shelf line, prepared for comparing with many editions.
pub type Typed {
  pub readonly clues: List<Clue>,
  letters: List<Char>,      // all of the words, run together
  starts: List<Size>,       // where each clue starts in `letters`, and then their end
  guess: Guess?,            // there if the line is being read as one
  listed: List<Clue> = [],  // all of the line's volumes, if `clues` are about one of several
}

pub fn Typed.new(take clues: List<Clue>, take guess: Guess? = none) -> Typed {
  var letters = List<Char>(), starts: List<Size> = [0]
  for clue in clues {
    if clue.spelling() is some(word) { letters.extend(word.char_list()) }
    starts.push(letters.size)
  }

  Typed { clues, letters, starts, guess }
}

pub fn Typed.plain(line: [Token]) -> Typed { Typed(clues.read_plainly(line)) }

fn Typed.positions(self) -> List<Size> { List.filled_by(@clues.size, at => at) }

// Another reading of the same line.
pub fn Typed.with_clues(self, take clues: List<Clue>) -> Typed { Typed(clues, @guess) }

// What the line says of one of the volumes that it lists.
pub fn Typed.for_volume(self, volume: Clue, listed: [Clue]) -> Typed {
  own = @clues.filter(clue => clue == volume or not listed.has(clue))
  Typed { ..@with_clues(own), listed }
}

// The clues from `start` up to `end`, which spell a title.
data Run { start: Size, end: Size, slips: Int }

// Finds the run of words that spells one of the titles best, and of those the longest.
fn Profile.find_title(self, typed: Typed, titles: [List<Char>]) -> Run? {
  @runs_spelling(typed, titles).min_by(run => run.rank())
}

// The same, but the author's name doesn't spell a title like "Ada" or "March".
fn Profile.find_own_title(self, typed: Typed, titles: [List<Char>]) -> Run? {
  @runs_spelling(typed, titles)
    .filter(run => typed.clues[run.start..run.end].any(clue => clue is not :name(_)))
    .min_by(run => run.rank())
}

fn Run.rank(self) -> (Int, Int) { (@slips, @start - @end) }

// A remark that starts the title is read as one on the line too, and has to be there.
fn Profile.find_short_title(self, typed: Typed) -> Run? {
  var run = try @find_own_title(typed, @titles)
  if @number_left_off(typed) is some(last) { run = try @find_own_title(typed, last.other_titles) }
  if not @starts_with_remark { return run }
  if typed.clues.get(run.start - 1) is not some(:abridged) { return none }
  Run { ..run, start: run.start - 1 }
}

fn Profile.runs_spelling(self, typed: Typed, titles: [List<Char>]) -> List<Run> {
  var runs = List<Run>()
  for title in titles {
    longest = title.size + typos.allowance(title.size)
    for start in 0..typed.clues.size {
      for end in start + 1..=typed.clues.size {
        letters = typed.letters[typed.starts[start]..typed.starts[end]]
        if typed.clues[end - 1].spelling() is none or letters.size > longest { break }
        slips = typos.count(letters, title) else continue
        if slips > 0 and typed.clues[start..end].any(clue => @has_other_ordinal(clue)) { continue }

        // '07 doesn't spell "Seven".
        if @words.short_year(typed.clues[start]) is none { runs.push(Run { start, end, slips }) }
      }
    }
  }

  runs
}

// "Fifth" is no slip for "Sixth", just as 5 is none for 6.
fn Profile.has_other_ordinal(self, clue: Clue) -> Bool {
  typed = tokens.ordinal(clue.spelling() else "") else return false
  own = @words.title.filter_map(word => tokens.ordinal(word))
  not own.is_empty() and not own.has(typed)
}

// How an edition accounts for one clue, and how good that is. A volume is `too_few` if it's one of
// a set's, and the line doesn't give the rest. That's a doubt, but it doesn't rule the set out.
pub table Fit | rank: Int {
  misfit      | 0
  misspelled  | 1
  too_few     | 2
  exact       | 2
}

// `has_title` is false if the line only has some of the title's words. `guessed` has the positions
// in `fits` that rule no other edition out.
pub data Match { has_title: Bool, fits: List<Fit>, guessed: List<Size> }

// Returns none if the line doesn't seem to be about this edition at all.
pub fn Profile.compare(self, typed: Typed) -> Match? {
  claim if result is some(found) { found.fits.size == typed.clues.size }

  title = @find_short_title(typed)
  subtitle = @find_own_title(typed, @subtitles)
  byline = if @byline is some(known) { @find_title(typed, known.titles) } else { none }
  if title is not none or subtitle is not none or (byline is not none and @has_full_title(typed)) {
    var fits = @fits(typed, title else byline)
    for run in [subtitle, byline] {
      if run is none { continue }
      for at, fit in @fits(typed, run) {
        if fit.rank > fits[at].rank { fits[at] = fit }
      }
    }

    fits = @with_set_checked(typed, fits)
    return Match { has_title: true, fits, guessed: @guessed_details(typed) }
  }

  name = @name_with_imprint(typed)
  if name is none and not @is_hinted_at(typed) { return none }

  fits = @with_set_checked(typed, @fits(typed, name))
  if typed.is_at_odds(fits) { return none }
  Match { has_title: false, fits, guessed: @guessed_details(typed) }
}

// Whether the line could be about an edition that passes the test. That's tried first, since it's
// far cheaper than comparing.
pub fn Typed.could_be_any(self, editions: [Profile], passes: fn(Profile) -> Bool) -> Bool {
  editions.any(profile => passes(profile) and profile.compare(self) is not none)
}

pub fn Typed.gives_title_of(self, profile: Profile) -> Bool {
  profile.compare(self)?.has_title == true
}

// Whether the line has a telling word of the title.
fn Profile.is_hinted_at(self, typed: Typed) -> Bool {
  for at, clue in typed.clues {
    is_hint = match clue {
      :name(_) => false
      :guess(_) => @has_guess_word_at(typed, at)
      else => @words.spelling_of(clue) is some(word)
        and @words.is_telling(word)
        and not @is_false_number(clue)
    }

    if is_hint { return true }
  }

  false
}

fn Profile.fits(self, typed: Typed, title: Run?) -> List<Fit> {
  List.filled_by(typed.clues.size, at => {
    clue = typed.clues[at]
    if @is_false_number(clue) { return :misfit }
    if @fit_after_numbered_title(typed, at) is some(fit) { return fit }
    if title is some(run) {
      if run.start <= at < run.end {
        word = clue.spelling() else return :exact
        is_right = run.slips == 0 or @words.title.has(word)
        return if is_right { :exact } else { :misspelled }
      }

      // Bare numbers are only volumes if they come straight after the title.
      if at >= run.end and @is_own_number(clue, typed) {
        between = typed.clues[run.end..at]
        if between.all(earlier => bare_number(earlier) is not none or earlier.is_guess_mark()) {
          return :exact
        }
      }
    }

    @fit(typed, at)
  })
}

// Whether the clue at `at` is a question mark that stands where the title has one.
pub fn Profile.has_question_at(self, typed: Typed, at: Size) -> Bool {
  if at == 0 or typed.clues[at] is not :question or not @edition.title.contains("?") {
    return false
  }

  title = clues.read(@edition.title)
  short_titles = @titles + @subtitles
  for mark in 1..title.size {
    if title[mark] is not :question { continue }
    if title[mark - 1].label() == typed.clues[at - 1].label() { return true }

    // She may have misspelled the word before it.
    word = title[mark - 1].spelling() else continue
    names = short_titles.filter(name => name.ends_with(word.char_list()))
    if @runs_spelling(typed, names).any(run => run.end == at) { return true }
  }

  false
}

fn Profile.fit(self, typed: Typed, at: Size) -> Fit {
  clue = typed.clues[at]
  if @could_be_missing_year(clue) { return :exact }

  is_right = match clue {
    :word(_) if @is_stray_word(typed, at) or @is_false_first(typed, at) => false
    :word(word) | :year_or_count(word) => return @words.fit(@words.spelling_of(clue) else word)
    :name(word) => return if @words.fit(word) is :misspelled { :misspelled } else { :exact }
    :price(_) | :bracketed(_) => clues.read(@edition.title).has(clue)
    :count(_) => false
    :volume(volume) => @fits_volume(volume, typed)
    :abridged => @is_abridged
    :unabridged => not @is_abridged
    :guess(_) => @has_guess_word_at(typed, at)
    :question => @has_question_at(typed, at)
  }

  if is_right { :exact } else { :misfit }
}

// An undated edition could be from any year.
fn Profile.could_be_missing_year(self, clue: Clue) -> Bool {
  @edition.year is none and match clue {
    :word(word) => word.size == 4 and tokens.is_digits(word)
    :year_or_count(word) => tokens.is_two_digits(word)
    else => false
  }
}

// Whether `rest`, which is the end of this line, starts with any edition's title or publisher.
pub fn Typed.has_name_at(self, rest: Typed, editions: [Profile]) -> Bool {
  editions.any(profile => {
    profile.titles.any(name => profile.opens(name, rest, self))
      or profile.subtitles.any(name => profile.opens(name, rest, self))
      or profile.opens(profile.imprint, rest, self)
  })
}

fn Profile.opens(self, name: List<Char>, rest: Typed, line: Typed) -> Bool {
  first = rest.letters[..rest.starts.get(1) else 0]
  if first.is_empty() or not name.starts_with(first) { return false }
  if not @runs_spelling(rest, [name]).any(run => run.start == 0) { return false }

  // Any "book 7" spells the title "Seven", and any "2 books" spells "Books".
  is_accident_prone = name.all(c => c.is_digit()) or name == "books".char_list()
  not is_accident_prone or (@compare(line) is some(found) and not line.is_at_odds(found.fits))
}

// Whether the title has this word, or a volume has it for its number.
pub fn Profile.has_word(self, word: Str) -> Bool {
  @words.title.has(word) or @volumes.any(number => "{number}" == word)
}

// With an undated edition, a low number is likelier to be a volume's, as in "vols 1-12".
pub fn Profile.has_short_year(self, number: Int) -> Bool {
  if @edition.year is some(year) { year % 100 == number } else { 50 <= number <= 99 }
}
