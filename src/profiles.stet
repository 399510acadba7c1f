// How well one edition accounts for the clues on a shelf line.
import ./author
import ./catalog { Catalog, Edition }
import ./clues { Clue, is_filler }
import ./tokens { Token }
import ./typos
import ./volumes { Volume }

part bylines
part guesses
part numbering
part ordinals
part publishers
part ranges
part sequels
part sets
part titles
part vocabulary

// What a collector might type for an edition. Every line is compared with every profile, so one
// keeps no more of its `Title` than that takes: a larger profile makes a long list slower.
pub type Profile {
  pub readonly edition: Frozen<Edition>,
  pub readonly words: Vocabulary,
  titles: List<List<Char>>,     // short titles, any of which names the edition
  subtitles: List<List<Char>>,  // these do too, and a line may have one beside a short title
  byline: Byline?,              // there if one of those would have been the author's name
  labeled: List<Volume>,        // the numbers that the title calls a volume, a part or the like
  imprint: List<Char>,          // the first two words of the publisher, run together
  volumes: List<Int>,           // the numbers by which a line may give it as a volume
  totals: List<Int>,            // how many parts each of its divided novels has
  set: List<Int>,               // the volumes that it's made up of, if there are several
  numbered_title: NumberedTitle?,
  numbered_names: List<List<Char>>,   // those with a number that's no volume, like "Two Sisters"
  needed_numbers: List<FinalNumber>,  // the title's final numbers that can't be left off
  is_abridged: Bool,
  starts_with_remark: Bool,  // as "Condensed Novels" does, though nothing in it is abridged
}

// All the titles are read first, since whether one's final number may be left off depends on the
// others.
pub fn of(catalog: Catalog) -> List<Profile> {
  name = author.Name(catalog.author)
  titles = catalog.editions.map(edition => Title(edition.value, name, catalog))
  endings = endings_of(titles)
  List.filled_by(titles.size, at => Profile(catalog.editions[at], titles[at], endings, catalog))
}

fn Profile.new(
  edition: Frozen<Edition>,
  title: Title,
  endings: Endings,
  catalog: Catalog,
) -> Profile {
  parts = edition.pieces.filter_map(piece => {
    if piece.extent is :part(number, split) { some((number, split.count)) } else { none }
  })

  part_numbers = parts.map(((number, _)) => number)
  imprint = clues.words(edition.publisher).first_items(2).join("").char_list()
  numbered_title = numbered_title_of(title, part_numbers, edition.value, catalog)
  set = set_of(title, numbered_title, edition.value)
  Profile {
    edition,
    words: title.words,
    titles: title.short,
    subtitles: title.subtitles,
    byline: title.byline,
    labeled: title.labeled,
    imprint,
    volumes: title.volumes_or(part_numbers) + set,  // the set has all of "II-IV"
    totals: parts.map(((_, count)) => count),
    set,
    numbered_title,
    numbered_names: numbered_names_of(title, numbered_title, set, edition.publisher, imprint),
    needed_numbers: title.needed_numbers(endings),
    is_abridged: edition.has_abridgment(),
    starts_with_remark: title.starts_with_remark,
  }
}

// A shelf line, prepared for comparing with many editions.
pub type Typed {
  pub readonly clues: List<Clue>,
  letters: List<Char>,      // all of the words, run together
  starts: List<Size>,       // where each clue starts in `letters`, and then their end
  guess: Guess?,            // there if the line is being read as one
  listed: List<Clue> = [],  // all of the line's volumes, if `clues` are about one of several
}

pub fn Typed.new(take clues: List<Clue>, take guess: Guess? = none) -> Typed {
  var letters = List<Char>(), starts: List<Size> = [0]
  for clue in clues {
    if clue.spelling() is some(word) { letters.extend(word.char_list()) }
    starts.push(letters.size)
  }

  Typed { clues, letters, starts, guess }
}

pub fn Typed.plain(line: [Token]) -> Typed { Typed(clues.read_plainly(line)) }

fn Typed.positions(self) -> List<Size> { List.filled_by(@clues.size, at => at) }

// Another reading of the same line.
pub fn Typed.with_clues(self, take clues: List<Clue>) -> Typed { Typed(clues, @guess) }

// What the line says of one of the volumes that it lists.
pub fn Typed.for_volume(self, volume: Clue, listed: [Clue]) -> Typed {
  own = @clues.filter(clue => clue == volume or not listed.has(clue))
  Typed { ..@with_clues(own), listed }
}

// How an edition accounts for one clue, and how good that is. A volume is `too_few` if it's one of
// a set's, and the line doesn't give the rest. That's a doubt, but it doesn't rule the set out.
pub table Fit | rank: Int {
  misfit      | 0
  misspelled  | 1
  too_few     | 2
  exact       | 2
}

// `has_title` is false if the line only has some of the title's words. `guessed` has the positions
// in `fits` that rule no other edition out.
pub data Match { has_title: Bool, fits: List<Fit>, guessed: List<Size> }

// Returns none if the line doesn't seem to be about this edition at all.
pub fn Profile.compare(self, typed: Typed) -> Match? {
  claim if result is some(found) { found.fits.size == typed.clues.size }

  title = @find_short_title(typed)
  subtitle = @find_own_title(typed, @subtitles)
  byline = if @byline is some(known) { @find_title(typed, known.titles) } else { none }
  if title is not none or subtitle is not none or (byline is not none and @has_full_title(typed)) {
    var fits = @fits(typed, title else byline)
    for run in [subtitle, byline] {
      if run is none { continue }
      for at, fit in @fits(typed, run) {
        if fit.rank > fits[at].rank { fits[at] = fit }
      }
    }

    fits = @with_set_checked(typed, fits)
    return Match { has_title: true, fits, guessed: @guessed_details(typed) }
  }

  name = @name_with_imprint(typed)
  if name is none and not @is_hinted_at(typed) { return none }

  fits = @with_set_checked(typed, @fits(typed, name))
  if typed.is_at_odds(fits) { return none }
  Match { has_title: false, fits, guessed: @guessed_details(typed) }
}

// Whether the line could be about an edition that passes the test. That's tried first, since it's
// far cheaper than comparing.
pub fn Typed.could_be_any(self, editions: [Profile], passes: fn(Profile) -> Bool) -> Bool {
  editions.any(profile => passes(profile) and profile.compare(self) is not none)
}

pub fn Typed.gives_title_of(self, profile: Profile) -> Bool {
  profile.compare(self)?.has_title == true
}

// Whether the line has a telling word of the title.
fn Profile.is_hinted_at(self, typed: Typed) -> Bool {
  for at, clue in typed.clues {
    is_hint = match clue {
      :name(_) => false
      :guess(_) => @has_guess_word_at(typed, at)
      else => @words.spelling_of(clue) is some(word)
        and @words.is_telling(word)
        and not @is_false_number(clue)
    }

    if is_hint { return true }
  }

  false
}

fn Profile.fits(self, typed: Typed, title: Run?) -> List<Fit> {
  List.filled_by(typed.clues.size, at => {
    clue = typed.clues[at]
    if @is_false_number(clue) { return :misfit }
    if @fit_after_numbered_title(typed, at) is some(fit) { return fit }
    if title is some(run) {
      if run.start <= at < run.end {
        word = clue.spelling() else return :exact
        is_right = run.slips == 0 or @words.title.has(word)
        return if is_right { :exact } else { :misspelled }
      }

      // Bare numbers are only volumes if they come straight after the title.
      if at >= run.end and @is_own_number(clue, typed) {
        between = typed.clues[run.end..at]
        if between.all(earlier => earlier.bare_number() is not none or earlier.is_guess_mark()) {
          return :exact
        }
      }
    }

    @fit(typed, at)
  })
}

// Whether the clue at `at` is a question mark that stands where the title has one.
pub fn Profile.has_question_at(self, typed: Typed, at: Size) -> Bool {
  if at == 0 or typed.clues[at] is not :question or not @edition.title.contains("?") {
    return false
  }

  title = clues.read(@edition.title)
  short_titles = @titles + @subtitles
  for mark in 1..title.size {
    if title[mark] is not :question { continue }
    if title[mark - 1].label() == typed.clues[at - 1].label() { return true }

    // She may have misspelled the word before it.
    word = title[mark - 1].spelling() else continue
    names = short_titles.filter(name => name.ends_with(word.char_list()))
    if @runs_spelling(typed, names).any(run => run.end == at) { return true }
  }

  false
}

fn Profile.fit(self, typed: Typed, at: Size) -> Fit {
  clue = typed.clues[at]
  if @could_be_missing_year(clue) { return :exact }

  is_right = match clue {
    :word(_) if @is_stray_word(typed, at) or @is_false_first(typed, at) => false
    :word(word) | :non_volume(word) => return @words.fit(@words.spelling_of(clue) else word)
    :name(word) => return if @words.fit(word) is :misspelled { :misspelled } else { :exact }
    :price(_) | :bracketed(_) => clues.read(@edition.title).has(clue)
    :unrelated(_) => false
    :volume(volume) => @fits_volume(volume, typed)
    :abridged => @is_abridged
    :unabridged => not @is_abridged
    :guess(_) => @has_guess_word_at(typed, at)
    :question => @has_question_at(typed, at)
  }

  if is_right { :exact } else { :misfit }
}

// An undated edition could be from any year.
fn Profile.could_be_missing_year(self, clue: Clue) -> Bool {
  @edition.year is none and match clue {
    :word(word) => word.size == 4 and tokens.is_digits(word)
    :non_volume(word) => tokens.is_two_digits(word)
    else => false
  }
}

// Whether the title has this word, or a volume has it for its number.
pub fn Profile.has_word(self, word: Str) -> Bool {
  @words.title.has(word) or @volumes.any(number => "{number}" == word)
}

// With an undated edition, a low number is likelier to be a volume's, as in "vols 1-12".
pub fn Profile.has_short_year(self, number: Int) -> Bool {
  if @edition.year is some(year) { year % 100 == number } else { 50 <= number <= 99 }
}
