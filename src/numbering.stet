// Whether the numbers on a line are those of an edition's volumes.
part of profiles

// A title like "The Power of One". Once a line has spelled it out, its last number is used up, and
// only `volumes` are left to fit the line's.
data NumberedTitle { letters: List<Char>, number: Int, volumes: List<Int> }

// The last number before a title's first pause may still be a volume's, as in "Works II, vol 2",
// unless it ends a work's title or the title has a volume number besides.
fn numbered_title_of(
  title: Title,
  parts: [Int],
  edition: Edition,
  catalog: Catalog,
) -> NumberedTitle? {
  main = main_words(title.segments)
  number = try last_number(main)
  labeled = title.labeled.map(volume => volume.number)
  if labeled.is_empty() and not names_a_work(main, edition, catalog) { return none }

  volumes = if labeled.is_empty() { copy parts } else { labeled }
  NumberedTitle { letters: main.join("").char_list(), number, volumes }
}

// A title's own volume number is the one on the spine, so the `parts` that the edition prints only
// count if it has none.
fn Title.volumes_or(self, parts: [Int]) -> List<Int> {
  var own = @labeled.map(volume => volume.number)
  if last_number(main_words(@segments)) is some(number) { own.push(number) }
  if own.is_empty() { copy parts } else { own }
}

// How a bare number fits, if it comes straight after a title like "The Power of One".
fn Profile.fit_after_numbered_title(self, typed: Typed, at: Size) -> Fit? {
  title = try @numbered_title
  number = try typed.clues[at].bare_number()
  if @find_title(typed, [title.letters])?.end != at { return none }
  if title.volumes.has(number) { return :exact }
  if number == title.number and not @words.details.has("{number}") { :misfit } else { none }
}

fn Profile.fits_volume(self, volume: Volume, typed: Typed) -> Bool {
  has_number = if @numbered_title is some(title)
      and @find_title(typed, [title.letters]) is not none {
    title.volumes.has(volume.number)
  } else {
    @volumes.has(volume.number)
  }

  has_number and @has_total(volume) and @has_level(volume, typed)
}

pub fn Profile.has_volume(self, number: Int) -> Bool { @volumes.has(number) }

// If a line has "Volume 1, Part 2", each of its words takes the title's number for that word. So
// there's none left for the part in "Volume 1, Part 1", unless the book is one.
fn Profile.has_level(self, volume: Volume, typed: Typed) -> Bool {
  others =
    clues.volumes_in(typed.clues).map(other => other.level).filter(level => level != volume.level)
  if others.is_empty() { return true }
  own = @labeled.filter(known => known.level == volume.level)
  if not own.is_empty() { return own.any(known => known.number == volume.number) }

  is_taken = @labeled.any(known => known.number == volume.number and others.has(known.level))
  not is_taken
    or @edition.pieces.any(piece => piece.extent is :part(number, _) and number == volume.number)
}

fn Profile.has_total(self, volume: Volume) -> Bool {
  total = volume.total else return true
  @totals.is_empty() or @totals.has(total)
}

// "Salt Road, 1 copy", "Salt Road '01" and "Salt Road (1)" all spell the title "Salt Road I", and
// "£2 Sisters" spells "Two Sisters", but only by accident.
fn Profile.is_false_number(self, clue: Clue) -> Bool {
  passes_for_volume = clue is :non_volume(word)
    and not @words.details.has(word)
    and not @could_be_missing_year(clue)
    and @volumes.any(number => "{number}" == clue.label())
  (passes_for_volume or clue is :price(_) | :bracketed(_))
    and not clues.read(@edition.title).has(clue)
}

// Whether a bare number is this edition's. The 02 in "Works II 02" can only be a year.
fn Profile.is_own_number(self, clue: Clue, typed: Typed) -> Bool {
  number = clue.bare_number() else return false
  is_repeated = typed.clues.has(:word("{number}"))
    or typed.clues.any(other => other is :volume(volume) and volume.number == number)
  if clue.padded() is not none and is_repeated { return false }
  @volumes.has(number) or @words.title.last() == "{number}"
}

// Whether a bare number could say which volume or part this edition is.
pub fn Profile.takes_as_volume(self, number: Int) -> Bool {
  @volumes.has(number)
    or @words.title.last() == "{number}"
    or @edition.pieces.any(piece => piece.extent is :part(own, _) and own == number)
}

// The bare number at `at`, unless it's this edition's year, or part of its title or publisher.
pub fn Profile.bare_volume_at(self, typed: Typed, at: Size) -> Int? {
  number = try typed.clues[at].bare_number()
  is_in_name = @runs_spelling(typed, @numbered_names).any(run => run.start <= at < run.end)
  if is_in_name or @words.is_year(typed.clues[at]) { none } else { number }
}

pub fn Profile.has_bare_volume(self, typed: Typed, number: Int) -> Bool {
  typed.positions().any(at => @bare_volume_at(typed, at) == number)
}

// The edition's names that have a number which is no volume, like "Two Sisters" or "Four Square".
fn numbered_names_of(
  title: Title,
  numbered_title: NumberedTitle?,
  set: [Int],
  publisher: Str,
  imprint: List<Char>,
) -> List<List<Char>> {
  [main, ..] = title.segments else return []
  ends_in_volume = last_number(main.words) is not none and numbered_title is none
  names = title.shortenings.filter(words => not (ends_in_volume and ends_in_number(words)))
    + title.segments[1..].map(segment => segment.words).filter(words => words.size > 1)
    + [clues.words(publisher), if set.is_empty() { [] } else { main.words }]
  (run_together(names) + title.subtitles + [imprint]).filter(name => name.any(c => c.is_digit()))
}

fn ends_in_number(words: [Text]) -> Bool { tokens.small_number(words.last() else "") is not none }
