// The ways in which an edition's title may be shortened, and where a line spells one of them.
part of profiles

// What an edition's title says by itself, whatever the other editions are called. A `Profile` is
// made from it, and explains the fields that the two share.
data Title {
  words: Vocabulary,
  segments: List<Segment>,
  labeled: List<Volume>,
  shortenings: List<List<Text>>,  // what she may type for it, word by word
  short: List<List<Char>>,        // those that aren't the author's name, run together
  subtitles: List<List<Char>>,
  byline: Byline?,
  final_numbers: List<FinalNumber>,
  starts_with_remark: Bool,
}

fn Title.new(edition: Edition, name: author.Name, catalog: Catalog) -> Title {
  names = name.forms_with(edition.title)
  found = clues.read(edition.title)
  author_words = clues.words(catalog.author)
  words = Vocabulary(edition, found, author_words, names)
  labeled = clues.volumes_in(found)
  segments = title_segments(edition.title)
  main = main_words(segments)
  works = cut_works_named(edition, words, catalog)
  shortenings = if main.is_empty() { [] } else { shortenings_of(main, author_words) + works }
  later = segments.last_items(max(segments.size - 1, 0))
  subtitles = later
    .filter(segment => segment.is_subtitle_of(edition, words, catalog))
    .map(segment => segment.words)

  short = run_together(shortenings.filter(phrase => not is_byline(phrase, main, names)))
  bylines = (shortenings + subtitles).filter(phrase => is_byline(phrase, main, names))

  // The "II" of "Varna (II)" is a final number, unless it's a subtitle or a volume is given too.
  next = if labeled.is_empty()
      and later.first() is some(segment)
      and not segment.is_subtitle_of(edition, words, catalog) {
    copy segment.words
  } else {
    []
  }

  Title {
    starts_with_remark: found.first() is some(:abridged) and not edition.has_abridgment(),
    final_numbers: final_numbers(main, next, run_together(works).filter(work => short.has(work))),
    byline: if bylines.is_empty() { none } else { Byline(edition, main, bylines, names) },
    subtitles: run_together(subtitles.filter(phrase => not is_name(phrase, names))),
    words,
    segments,
    labeled,
    shortenings,
    short,
  }
}

// What a title has before its first pause. That's nothing in one like "Volume 2".
fn main_words(segments: [Segment]) -> [Text] {
  if segments is [first, ..] { first.words } else { [] }
}

// The number that ends a phrase like "Works II".
fn last_number(phrase: [Text]) -> Int? {
  if phrase is [_, .., last] { tokens.small_number(last) } else { none }
}

// The title up to its first pause, and that without the author's name or without its last number.
fn shortenings_of(main: [Text], author_words: [Text]) -> List<List<Text>> {
  var phrases: List<List<Text>> = [copy main, without_author(main, author_words)]
  if last_number(main) is not none { phrases.push(main[..main.size - 1]) }
  phrases
}

// The works that the edition has abridged or in part, and whose titles are in its own. "Salt Road"
// may be all that she types for "The Shorter Salt Road".
fn cut_works_named(edition: Edition, words: Vocabulary, catalog: Catalog) -> List<List<Text>> {
  edition.pieces.keys()
    .filter(piece => piece.extent is not :whole)
    .map(piece => clues.words(catalog.works[piece.work].title))
    .filter(work => find_run(words.title, work) is not none)
}

// Whether the phrase is the title of a work in the edition.
fn names_a_work(phrase: [Text], edition: Edition, catalog: Catalog) -> Bool {
  edition.pieces.any(piece => clues.words(catalog.works[piece.work].title) == phrase)
}

data Segment { words: List<Text> = [], follows_and_other: Bool = false }

// Cuts a title wherever someone might stop typing it.
fn title_segments(title: Str) -> List<Segment> {
  var marked = title.lower_ascii(), segments = List<Segment>()
  for pause in [":", ";", "(", "[", " - ", "–", "—", ", or "] {
    marked = marked.replace(pause, ": ")
  }

  for phrase in marked.replace(" & other ", " and other ").split(':') {
    for at, stretch in phrase.split_text(" and other ") {
      segments.push(Segment { follows_and_other: at > 0 })
      for clue in clues.read(stretch) {
        match clue {
          :word(_) | :non_volume(_) | :price(_) | :bracketed(_) | :name(_) => {
            segments[segments.size - 1].words.push(clue.label())
          }
          :volume(_) => segments.push(Segment {})
          else => segments.push(Segment { follows_and_other: at > 0 })
        }
      }
    }
  }

  segments.filter(segment => not segment.words.is_empty())
}

// Whether a segment that comes after the short title names the edition too.
fn Segment.is_subtitle_of(self, edition: Edition, words: Vocabulary, catalog: Catalog) -> Bool {
  if @follows_and_other or @words is ["stories" | "tales" | "poems" | "novel"] { return false }

  // "(Penguin)", "(First Edition)" and "(II)" could be said of any book. So could "Dust" or
  // "Seven", unless this one is named after its story.
  @words.any(word => words.is_telling(word) and tokens.small_number(word) is none)
    or names_a_work(@words, edition, catalog)
}

// "The Collected Stories of Ada Marsh" is just "Collected Stories" on a list of Ada Marsh's books.
fn without_author(title: [Text], name: [Text]) -> List<Text> {
  at = find_run(title, name) else return copy title
  title[..at] + title[at + name.size..]
}

fn find_run(words: [Text], run: [Text]) -> Size? {
  for at in 0..=words.size - run.size {
    if words[at..at + run.size] == run { return at }
  }

  none
}

// A title is compared with its words run together, so that "Night Fall" is "Nightfall".
fn run_together(titles: [List<Text>]) -> List<List<Char>> {
  Set.of(titles.filter(words => not words.is_empty()).map(words => words.join("").char_list()))
    .keys()
}

// The clues from `start` up to `end`, which spell a title.
data Run { start: Size, end: Size, slips: Int }

// Finds the run of words that spells one of the titles best, and of those the longest.
fn Profile.find_title(self, typed: Typed, titles: [List<Char>]) -> Run? {
  @runs_spelling(typed, titles).min_by(run => run.rank())
}

// The same, but the author's name doesn't spell a title like "Ada" or "March".
fn Profile.find_own_title(self, typed: Typed, titles: [List<Char>]) -> Run? {
  @runs_spelling(typed, titles)
    .filter(run => typed.clues[run.start..run.end].any(clue => clue is not :name(_)))
    .min_by(run => run.rank())
}

fn Run.rank(self) -> (Int, Int) { (@slips, @start - @end) }

// A remark that starts the title is read as one on the line too, and has to be there.
fn Profile.find_short_title(self, typed: Typed) -> Run? {
  var run = try @find_own_title(typed, @titles)
  if @number_left_off(typed) is some(last) { run = try @find_own_title(typed, last.other_titles) }
  if not @starts_with_remark { return run }
  if typed.clues.get(run.start - 1) is not some(:abridged) { return none }
  Run { ..run, start: run.start - 1 }
}

fn Profile.runs_spelling(self, typed: Typed, titles: [List<Char>]) -> List<Run> {
  var runs = List<Run>()
  for title in titles {
    longest = title.size + typos.allowance(title.size)
    for start in 0..typed.clues.size {
      for end in start + 1..=typed.clues.size {
        letters = typed.letters[typed.starts[start]..typed.starts[end]]
        if typed.clues[end - 1].spelling() is none or letters.size > longest { break }
        slips = typos.count(letters, title) else continue
        if slips > 0 and typed.clues[start..end].any(clue => @has_other_ordinal(clue)) { continue }

        // '07 doesn't spell "Seven".
        if @words.short_year(typed.clues[start]) is none { runs.push(Run { start, end, slips }) }
      }
    }
  }

  runs
}

// Whether `rest`, which is the end of this line, starts with any edition's title or publisher.
pub fn Typed.has_name_at(self, rest: Typed, editions: [Profile]) -> Bool {
  editions.any(profile => {
    profile.titles.any(name => profile.opens(name, rest, self))
      or profile.subtitles.any(name => profile.opens(name, rest, self))
      or profile.opens(profile.imprint, rest, self)
  })
}

fn Profile.opens(self, name: List<Char>, rest: Typed, line: Typed) -> Bool {
  first = rest.letters[..rest.starts.get(1) else 0]
  if first.is_empty() or not name.starts_with(first) { return false }
  if not @runs_spelling(rest, [name]).any(run => run.start == 0) { return false }

  // Any "book 7" spells the title "Seven", and any "2 books" spells "Books".
  is_accident_prone = name.all(c => c.is_digit()) or name == "books".char_list()
  not is_accident_prone or (@compare(line) is some(found) and not line.is_at_odds(found.fits))
}
