// Titles like "Ghost Stories: Second Series". "First" fits any book, as in "first edition", unless
// it stands where the title has a later ordinal.
part of profiles

// The words around an ordinal in a title. `after` is empty if a pause follows it.
data Place { before: Text?, after: List<Text> }

// Whether the clue at `at` is a "first" that the line has in place of the title's own ordinal.
fn Profile.is_false_first(self, typed: Typed, at: Size) -> Bool {
  if typed.clues[at].spelling() is not some("first" | "1st") { return false }
  if not @words.title.any(word => is_later_ordinal(word)) { return false }

  var before: Text? = none
  for segment in title_segments(@edition.title) {
    for index, word in segment.words {
      // She may leave out words like the author's name, as in "Second Omnibus".
      rest = segment.words[index + 1..]
      place = Place {
        before,
        after: rest.first_items(1) + rest.filter(next => @words.is_telling(next)),
      }

      if is_later_ordinal(word)
          and place.is_taken_by(typed, at)
          and not typed.positions().any(own => {
            typed.clues[own].spelling() == word and place.is_taken_by(typed, own)
          }) {
        return true
      }

      before = word
    }
  }

  false
}

// Whether the clue at `at` has the word that follows this place, or else the one that precedes it.
fn Place.is_taken_by(self, typed: Typed, at: Size) -> Bool {
  next = typed.clues.get(at + 1)
  if not @after.is_empty() {
    return next is some(clue) and @after.any(word => spells(clue, word))
  }

  next?.spelling() is not some("edition" | "ed" | "edn" | "printing")
    and @before is some(word)
    and typed.clues.get(at - 1) is some(clue)
    and spells(clue, word)
}

fn is_later_ordinal(word: Str) -> Bool {
  (tokens.ordinal(word) is some(number) and number > 1)
    or (word.strip_suffix("th") is some(digits) and tokens.is_digits(digits))
}

// "Fifth" is no slip for "Sixth", just as 5 is none for 6.
fn Profile.has_other_ordinal(self, clue: Clue) -> Bool {
  typed = tokens.ordinal(clue.spelling() else "") else return false
  own = @words.title.filter_map(word => tokens.ordinal(word))
  not own.is_empty() and not own.has(typed)
}
