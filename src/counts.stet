// Lines like "Salt Road vol 2, 1 signed", in which a number counts her copies with no word to say
// so.
part of profiles

// Marks each number that's lower than the volume before it, and has a remark straight after it.
pub fn with_counts(line: [Token], editions: [Profile]) -> List<Token> {
  var marked = copy line
  for at in 1..line.size {
    if is_count_at(marked, at, editions) {
      // Two digits may still be her book's year.
      marked[at].role = if tokens.is_two_digits(line[at].text) { :year_or_count } else { :count }
    }
  }

  marked
}

fn is_count_at(line: [Token], at: Size, editions: [Profile]) -> Bool {
  (number, next) = clues.possible_count(line, at) else return false
  typed = Typed.plain(line)
  last_volume(line[..at], typed, editions) is some(volume)
    and number < volume
    and not typed.has_name_at(Typed.plain(line[at..]), editions)
    and not typed.has_name_at(Typed.plain(line[at + 1..]), editions)
    and match next {
      :word(word) => is_remark(word, "{number}{word}", typed, editions)
      else => next is :abridged | :unabridged
    }
}

// The last volume in `start`, which is the start of `line`.
fn last_volume(start: [Token], line: Typed, editions: [Profile]) -> Int? {
  before = Typed(clues.read_by(:likely, start))
  for at, clue in reverse before.clues {
    if clue is :volume(volume) { return volume.number }
    number = bare_number(clue) else continue
    is_volume = line.could_be_any(editions, profile => {
      profile.takes_as_volume(number) and profile.bare_volume_at(before, at) is not none
    })

    if is_volume { return number }
  }

  none
}

// Any word is a remark but a year, or one of the book's own. `pair` has the number before it too.
fn is_remark(word: Str, pair: Str, line: Typed, editions: [Profile]) -> Bool {
  not tokens.is_digits(word) and not line.could_be_any(editions, profile => {
    is_detail =
      not is_filler(word) and not profile.words.weak.has(word) and profile.words.has_detail(word)
    is_detail or profile.words.has_pair(pair)
  })
}
