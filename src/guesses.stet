// Lines like "Winter Tales (Ace?)". The title and the volume of a guess rule editions out as they
// always do, but its details don't: its year, its publisher and its remarks.
part of profiles

// The details that can only be told from a title by the line's punctuation or by other editions.
pub type Guess {
  asides: List<Clue>,    // publishers and remarks
  imprints: List<Clue>,  // numbers that start a publisher, as in "Works, Two Continents"
}

pub fn Guess.new(line: [Token], editions: [Profile]) -> Guess {
  typed = Typed.plain(line)
  imprints = typed.positions()
    .filter(at => editions.any(profile => profile.has_imprint_at(typed, at)))
    .map(at => typed.clues[at])
  Guess { asides: asides_in(line, typed, editions), imprints }
}

// "Journey" is an aside in "Winter, Journey?", but "Winter Journey?" is some other book. Where no
// title is hinted at, as in "Ada Marsh, Low Tide, Faber?", an unknown phrase is likelier a title.
fn asides_in(line: [Token], typed: Typed, editions: [Profile]) -> List<Clue> {
  var asides = typed.clues.filter(clue => {
    is_known_detail(clue, editions) and not editions.any(profile => {
      clue is :word(word) and profile.words.is_telling(word) and typed.gives_title_of(profile)
    })
  })

  phrases = tokens.phrases(line).map(phrase => clues.read_plainly(phrase))
  has_hint = hints(typed.clues.filter(clue => clue.bare_number() is none), editions)
  for at, phrase in phrases {
    is_marked = phrase.any(clue => clue.is_guess_mark())
      or (phrases.get(at + 1) is some([only]) and only.is_guess_mark())
    words = phrase.filter(clue => clue is :word(_))
    is_remark = (has_hint or is_marked) and not hints(words, editions)
    if is_remark or words.all(word => is_known_detail(word, editions)) { asides.extend(words) }
  }

  asides
}

// Whether one of these words is from one of these titles.
fn hints(found: [Clue], editions: [Profile]) -> Bool {
  found.any(clue => clue is :word(word) and editions.any(profile => profile.words.is_telling(word)))
}

fn is_known_detail(clue: Clue, editions: [Profile]) -> Bool {
  clue is :word(word)
    and (is_filler(word) or editions.any(profile => profile.words.has_detail(word)))
}

// Whether the clue at `at` is a number that starts this edition's publisher.
fn Profile.has_imprint_at(self, typed: Typed, at: Size) -> Bool {
  typed.clues[at].bare_number() is not none
    and @runs_spelling(typed, [@imprint]).any(run => run.start == at and run.end > at + 1)
}

// Whether the clue at `at` is a word like "maybe" that stands where the title has it. If there's
// nothing else of the title on the line, the word may be all that she gave of it.
fn Profile.has_guess_word_at(self, typed: Typed, at: Size) -> Bool {
  word = typed.clues[at].spelling() else return false
  title = @words.title.join("")
  if not title.contains(word) { return false }

  is_alone = not typed.clues[..at].has(typed.clues[at])
    and not typed.clues.any(clue => clue is :word(other) and @words.is_telling(other))
  (typed.clues.get(at + 1)?.spelling() is some(next) and title.contains(word + next))
    or (typed.clues.get(at - 1)?.spelling() is some(last) and title.ends_with(last + word))
    or is_alone
}

// Whether the line is a guess, and has its only volume number at `at` with a question mark after.
fn Typed.asks_number_at(self, at: Size) -> Bool {
  if @guess is none or not @listed.is_empty() or @clues.get(at + 1) is not some(:question) {
    return false
  }

  volumes = clues.volumes_in(@clues).size
  if @clues[at] is :volume(_) {
    volumes == 1
  } else {
    volumes == 0 and @clues[at].bare_number() is not none
  }
}

// Whether something on the line doesn't fit, not counting the details of a guess.
fn Typed.is_at_odds(self, fits: [Fit]) -> Bool {
  misfits = @positions().filter(at => fits[at] is :misfit)
  guess = @guess else return not misfits.is_empty()

  // "Moby-Dick, maybe" is no guess at "Maybe Tomorrow".
  is_guess = @clues.has(:question) or misfits.any(at => @clues[at].is_guess_mark())
  misfits.any(at => {
    clue = @clues[at]
    is_aside = match clue {
      :word(word) => guess.asides.has(clue) or (word.size is 2 | 4 and tokens.is_digits(word))
      :volume(_) => false
      else => true
    }

    not (is_guess and (is_aside or @asks_number_at(at)))
  })
}

// The positions of the clues by which this edition can't rule another out.
fn Profile.guessed_details(self, typed: Typed) -> List<Size> {
  guess = typed.guess else return []
  typed.positions().filter(at => {
    clue = typed.clues[at]
    typed.asks_number_at(at) or guess.imprints.has(clue) or match clue {
      :word(word) if tokens.small_number(word) is not none => not @has_word(word)
      :word(word) => tokens.is_digits(word) or @words.has_detail(word)
      :non_volume(_) | :name(_) | :abridged | :unabridged => true
      :price(_) | :bracketed(_) | :unrelated(_) | :volume(_) | :guess(_) | :question => false
    }
  })
}
