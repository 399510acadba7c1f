// Decides which numbers count her copies, and so aren't volumes. Every kind of count is here, and
// a new one belongs with those that are recognized in the same way:
//
// - A stated count is plain from the word beside it, as in "vol 1, 2 copies" or "x2". It's marked
//   as soon as the text is cut into tokens, so it's a count wherever it stands.
// - An implied count has no such word, as in "vol 2, 1 signed", and it takes the editions to tell
//   it from a volume. It's marked before a shelf line is read.
// - A likely count, as in "vol 1, 2 ed.", is a volume in other places, like "vols 1 & 2 signed
//   copies". So it's never marked, and only stops a list of volumes that could end without it.
//
// If a number is of several kinds, the first of them governs it.
import ./clues { Clue, is_filler }
import ./profiles { Profile, Typed }
import ./tokens {
  Token, is_digits, is_padded, is_two_digits, quantity, rest_of_phrase, small_number,
}
import ./volumes { Unclear, is_plural, is_singular }

// The kinds that are marked on a token.
pub type Kind = stated | implied

// A stated count may be in a title, like "Two Copies", and any two digits may be her book's year.
pub fn may_fit_an_edition(kind: Kind, typed: Str) -> Bool {
  kind is :stated or is_two_digits(typed)
}

// Whether this is the number in "2 copies", "one copy" or "2 x", or either half of "x2".
pub fn is_stated(line: [Token], at: Size) -> Bool {
  if is_multiplier(line[at..]) or (at > 0 and is_multiplier(line[at - 1..])) { return true }
  [count, noun, ..] = line[at..] else return false
  noun.marks.is_blank() and match noun.text {
    "copies" => quantity(count.text) is not none
    "copy" => quantity(count.text) == 1
    "x" | "×" => quantity(count.text) is not none and not is_multiplier(line[at + 1..])
    else => false
  }
}

// The number has one digit, since "X 71" and "X 07" are a volume and a year.
fn is_multiplier(line: [Token]) -> Bool {
  [times, count, ..] = line else return false
  if times.text == "x" and not count.marks.is_empty() and is_padded(count.text) { return false }
  times.text is "x" | "×" and count.marks.is_blank() and quantity(count.text) is some(1..=9)
}

// Marks each number that's lower than the volume before it, and has a remark straight after it.
pub fn with_implied(line: [Token], editions: [Profile]) -> List<Token> {
  var marked = copy line
  for at in 1..line.size {
    if is_implied(marked, at, editions) { marked[at].role = :count(:implied) }
  }

  marked
}

fn is_implied(line: [Token], at: Size, editions: [Profile]) -> Bool {
  number = volumes.volume_number(line[at]) else return false
  if not is_set_off(line[at - 1], line[at]) { return false }
  next = clue_after(line, at) else return false

  typed = Typed.plain(line)
  last_volume(line[..at], typed, editions) is some(volume)
    and number < volume
    and not typed.has_name_at(Typed.plain(line[at..]), editions)
    and not typed.has_name_at(Typed.plain(line[at + 1..]), editions)
    and is_remark(next, number, typed, editions)
}

// Whether a number stands apart from what's before it. It doesn't in "& 1 signed", "vol. 1 signed"
// or "of One signed".
fn is_set_off(previous: Token, number: Token) -> Bool {
  if number.marks.is_empty() or previous.text is "and" | "to" { return false }
  number.marks.trim() is not "" | "."
    or previous.text == "-"
    or (small_number(previous.text) is not none and not is_singular(previous.text))
}

// The clue straight after the number at `at`, unless a list goes on there, as in "1 to 2".
fn clue_after(line: [Token], at: Size) -> Clue? {
  for index, token in rest_of_phrase(line[at..]) {
    is_label = token.text == "to" or is_singular(token.text) or is_plural(token.text)
    is_before_number = small_number(line.get(at + index + 2)?.text else "") is not none
    if token.text == "and" or (is_label and is_before_number) { return none }
    if token.text != "by" and clues.read_token(token) is some(clue) { return clue }
  }

  none
}

// The last volume in `start`, which is the start of `line`.
fn last_volume(start: [Token], line: Typed, editions: [Profile]) -> Int? {
  before = Typed(clues.read_by(:likely, start))
  for at, clue in reverse before.clues {
    if clue is :volume(volume) { return volume.number }
    number = clue.bare_number() else continue
    is_volume = line.could_be_any(editions, profile => {
      profile.takes_as_volume(number) and profile.bare_volume_at(before, at) is not none
    })

    if is_volume { return number }
  }

  none
}

// Any word after the number is a remark but a year, or one of the book's own.
fn is_remark(clue: Clue, number: Int, line: Typed, editions: [Profile]) -> Bool {
  :word(word) = clue else return clue is :abridged | :unabridged
  pair = "{number}{word}"
  not is_digits(word) and not line.could_be_any(editions, profile => {
    profile.words.is_telling_detail(word) or profile.words.has_pair(pair)
  })
}

// Whether `rest` starts with a likely count, if it follows this list of volumes.
pub fn is_likely_after(list: [Token], rest: [Token], is_volume: fn(Unclear) -> Bool) -> Bool {
  is_likely(rest, is_volume) or falls_back(list, rest)
}

// As in "vol 1, 2 vols", "vol 1, 2 ed." or "vol 1 - 2 signed copies", but not "vol 1-2 signed
// copies".
pub fn is_likely(rest: [Token], is_volume: fn(Unclear) -> Bool) -> Bool {
  if rest[0].marks.is_empty() { return false }
  after = rest_of_phrase(rest)
  volumes.says_how_many(rest, is_volume)
    or (after.first() is some(noun) and noun.text is "copy" | "ed" | "edn" | "edition")
    or after.any(token => token.text is "copies" | "paperbacks" | "hardbacks")
}

// Whether a list of several volumes goes down to a number with a harmless word after it, as in
// "vols 2-3, one signed". That's an implied count too, but this holds where none has been marked.
fn falls_back(list: [Token], rest: [Token]) -> Bool {
  list.size > 2
    and small_number(rest[0].text) is some(number)
    and number < (small_number(list[list.size - 1].text) else 0)
    and clues.next_word(rest) is some(word)
    and is_filler(word)
}
