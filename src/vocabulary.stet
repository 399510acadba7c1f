// The single words by which a line may speak of an edition.
part of profiles

pub type Vocabulary {
  title: List<Text>,
  details: List<Text>,  // from the publisher, the author and the year
  weak: List<Text>,     // those of the publisher's that don't give it by themselves
  years: List<Text>,    // the year in four digits and in two, unless it's undated
  padded: List<Text>,   // numbers like 07 in the title or the publisher
}

// `names` are the forms of the author's name, with any that this title has.
fn Vocabulary.new(
  edition: Edition,
  title: [Clue],
  author_words: [Text],
  names: [List<Text>],
) -> Vocabulary {
  years: List<Text> = if edition.year is some(year) {
    [year.zero_pad(4), (year % 100).zero_pad(2)]
  } else {
    []
  }

  printed = title + clues.read(edition.publisher)
  Vocabulary {
    title: clues.spellings(title),
    details: publisher_words(edition)
      + years
      + author_words
      + initials(author_words)
      + names.map(form => form.join("")),
    weak: weak_words(edition.publisher),
    years,
    padded: printed.filter_map(clue => copy try clue.padded()),
  }
}

fn initials(words: [Text]) -> List<Text> { words.map(word => "{word.char_list()[0]}") }

// Whether this is a word of the title that couldn't be said of any book.
pub fn Vocabulary.is_telling(self, word: Str) -> Bool {
  @title.has(word) and not is_filler(word) and not @details.has(word)
}

// Whether this is a word of the publisher, the author or the year, allowing for spelling.
fn Vocabulary.has_detail(self, word: Str) -> Bool { is_near_any(word, @details) }

// The same, for a word that isn't as likely to be a remark, as "Books" and "New" are.
pub fn Vocabulary.is_telling_detail(self, word: Str) -> Bool {
  not is_filler(word) and not @weak.has(word) and @has_detail(word)
}

// Whether the title has these two words in a row, allowing for spelling. They're run together.
pub fn Vocabulary.has_pair(self, pair: Str) -> Bool {
  for at in 1..@title.size {
    if not pair.starts_with(@title[at - 1]) { continue }
    known = @title[at - 1] + @title[at]
    if typos.count(pair.char_list(), known.char_list()) is not none { return true }
  }

  false
}

fn Vocabulary.is_year(self, clue: Clue) -> Bool {
  (clue.padded() else clue.spelling()) is some(word) and @years.has(word)
}

// A number like 07 is a year and no 7, unless this edition has it written that way too.
fn Vocabulary.short_year(self, clue: Clue) -> Str? {
  digits = try clue.padded()
  if @padded.has(digits) { none } else { digits }
}

fn Vocabulary.spelling_of(self, clue: Clue) -> Str? { @short_year(clue) else clue.spelling() }

fn Vocabulary.fit(self, word: Str) -> Fit {
  if is_filler(word) or @title.has(word) or @details.has(word) { return :exact }
  if is_near_any(word, @title) or @has_detail(word) { :misspelled } else { :misfit }
}

fn is_near_any(word: Str, words: [Text]) -> Bool {
  letters = word.char_list()
  words.any(known => typos.count(letters, known.char_list()) is not none)
}

// Whether the clue is this word, allowing for spelling.
fn spells(clue: Clue, known: Str) -> Bool {
  clue.spelling() is some(word) and typos.count(word.char_list(), known.char_list()) is not none
}
