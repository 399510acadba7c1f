// Editions like "Ada Marsh: Early Novels". The author's name could be on any line of the shelf
// list, so it only speaks for such an edition with the rest of its title, its year or its
// publisher.
part of profiles

data Byline {
  titles: List<List<Char>>,       // what would be short titles, if they weren't the name
  full_titles: List<List<Char>>,  // these have more than the name, with any volume as its number
  is_numbered: Bool,              // whether the name and a volume number are enough
  names: List<List<Char>>,
  publishers: List<List<Char>>,
}

// `main` is what the title has before its first pause.
fn Byline.new(edition: Edition, main: [Text], titles: [List<Text>], names: [List<Text>]) -> Byline {
  title = clues.read(edition.title)
  title_words = clues.words(edition.title)
  spellings = run_together(names)
  full_titles = run_together([spelled_out(title), title_words, copy main])
    .filter(full => spellings.all(name => typos.count(name, full) is none))
  is_volume = is_name(title_words, names) and title.any(clue => clue is :volume(_))

  // "Ada Marsh books" doesn't give the publisher "Pan Books".
  weak = weak_words(edition.publisher)
  telling = publisher_words(edition).filter(word => {
    not is_filler(word) and not weak.has(word) and not names.any(name => name.has(word))
  })

  Byline {
    titles: run_together(titles),
    full_titles,
    is_numbered: is_volume or is_numbered_name(main, names),
    names: spellings,
    publishers: run_together(telling.map(word => [word]) + [clues.words(edition.publisher)]),
  }
}

fn Byline.is_publisher(self, word: Str) -> Bool {
  @publishers.any(publisher => typos.count(word.char_list(), publisher) is not none)
}

fn is_name(words: [Text], names: [List<Text>]) -> Bool {
  names.any(name => name.join("") == words.join(""))
}

// As in "Ada Marsh II".
fn is_numbered_name(words: [Text], names: [List<Text>]) -> Bool {
  last = words.last() else return false
  tokens.small_number(last) is not none and is_name(words[..words.size - 1], names)
}

// Whether a short title is the name, or is cut from a `main` that's no more than that.
fn is_byline(words: [Text], main: [Text], names: [List<Text>]) -> Bool {
  is_name(words, names)
    or ((is_name(main, names) or is_numbered_name(main, names))
      and words.all(word => main.has(word)))
}

fn spelled_out(found: [Clue]) -> List<Text> {
  found.filter_map(clue => match clue {
    :volume(volume) => some("{volume.number}")
    :question => none
    else => some(clue.label())
  })
}

// Whether a line that has the name goes on to give the rest of the title.
fn Profile.has_full_title(self, typed: Typed) -> Bool {
  byline = @byline else return false
  own = typed.clues.filter(clue => {
    if clue is :volume(volume) { @volumes.has(volume.number) } else { not @is_false_number(clue) }
  })

  // A long name allows for many slips, but "Ada Marsh, NEL" isn't "Ada Marsh: A Novel", and a year
  // is no volume.
  stretches = own.split_where(clue => {
    word = @words.spelling_of(clue) else return false
    not @words.title.has(word)
      and (is_filler(word) or byline.is_publisher(word) or @words.is_year(clue))
  })

  for found in stretches {
    stretch = Typed(spelled_out(found).map(word => Clue.word(word)))
    if @find_title(stretch, byline.full_titles) is not none { return true }
  }

  // The volume may come later, as in "Ada Marsh, Faber, vol 2", but not after another book's title.
  byline.is_numbered
    and (own.any(clue => clue is :volume(_))
      or typed.positions().any(at => typed.asks_number_at(at)))
    and not typed.is_at_odds(@fits(typed, @find_title(typed, byline.titles)))
}

// Finds the name, if the line also has the edition's year or publisher.
fn Profile.name_with_imprint(self, typed: Typed) -> Run? {
  byline = try @byline
  name = try @find_title(typed, byline.names)
  rest = Typed(typed.clues[..name.start] + typed.clues[name.end..])
  has_year = rest.clues.any(clue => @words.is_year(clue))
  if has_year or @find_title(rest, byline.publishers) is not none { name } else { none }
}
