// Turns loosely typed text into the clues that identify a book. Titles are read in the same way, so
// that "Vol. II" on a shelf list meets "Volume Two" in a bibliography.
import ./tokens { Token, ordinal, small_number, tokenize }

pub data Volume { number: Int, total: Int? = none }

// A word is in lower case with no accents, and a small number is a word in digits. A short
// year or a count of copies is a word too, except that it can never be a volume's number.
pub type Clue = word(Text) | year_or_count(Text) | volume(Volume) | abridged | unabridged | question

pub fn Clue.spelling(self) -> Str? {
  match self {
    :word(word) | :year_or_count(word) => word
    else => none
  }
}

pub fn Clue.label(self) -> Text {
  match self {
    :word(word) | :year_or_count(word) => word
    :volume(Volume { number, total: some(total) }) => "volume {number} of {total}"
    :volume(volume) => "volume {volume.number}"
    :abridged => "abridged"
    :unabridged => "unabridged"
    :question => "?"
  }
}

pub fn read(text: Str) -> List<Clue> {
  tokens = tokenize(text)
  var clues = List<Clue>(), at = 0
  while at < tokens.size {
    if read_volumes(tokens[at..]) is some((volumes, used)) {
      for volume in volumes { clues.push_unique(:volume(volume)) }
      at += used
    } else if counts_volumes(tokens[at..]) {
      // "2 vols" doesn't say which volumes, and mustn't be taken for volume 2.
      clues.push(:word("{tokens[at].text} {tokens[at + 1].text}"))
      at += 2
    } else {
      if read_token(tokens[at]) is some(clue) { clues.push(clue) }
      at += 1
    }
  }

  clues
}

pub fn words(text: Str) -> List<Text> { read(text).filter_map(clue => copy try clue.spelling()) }

fn read_token(token: Token) -> Clue? {
  match token.text {
    "the" | "a" | "an" | "and" | "of" | "-" | "×" => none
    "abridged" | "abridgment" | "abridgement" | "abr" | "condensed" => :abridged
    "unabridged" => :unabridged
    "?" => :question
    else => {
      word = if small_number(token.text) is some(number) { "{number}" } else { token.text }
      if token.is_year_or_count { :year_or_count(word) } else { :word(word) }
    }
  }
}

fn is_singular(token: Str) -> Bool {
  token is "volume" | "vol" | "v" | "part" | "pt" | "book" | "bk" | "no"
}

fn is_plural(token: Str) -> Bool { token is "volumes" | "vols" | "parts" | "pts" | "books" }

fn counts_volumes(tokens: [Token]) -> Bool {
  [first, second, ..] = tokens else return false
  small_number(first.text) is not none
    and (is_plural(second.text) or second.text is "vol" | "volume")
    and labeled_number(tokens[1..]) is none
}

// Reads "vol 2", "part 1 of 3", "1 of 3", "second volume", "I & II" or "vols 1-3, 5" at the start
// of the tokens. Returns the volumes, and how many tokens they took.
fn read_volumes(tokens: [Token]) -> (List<Volume>, Size)? {
  [first, second, ..] = tokens else return none
  var numbers = List<Int>(), at = 2
  is_bare_list = volume_number(first) == 1 and starts_list(tokens[1..])
  if is_singular(first.text) or is_plural(first.text) or is_bare_list {
    if is_bare_list { at = 1 }
    numbers.push(if is_bare_list { 1 } else { try labeled_number(tokens) })
    while next_numbers(tokens[at..], numbers[numbers.size - 1], not is_singular(first.text))
        is some((more, used)) {
      if tokens[at + used - 1].is_year_or_count { break }
      numbers.extend(more)
      at += used
    }
  } else if second.text is "volume" | "vol" | "part" | "half" {
    numbers.push(try ordinal(first.text))
  } else if number_after("of", tokens[1..]) is not none {
    numbers.push(try small_number(first.text))
    at = 1
  } else {
    return none
  }

  total = number_after("of", tokens[at..])
  if total is not none { at += 2 }
  if total is not none and tokens.get(at) is some(next) and is_plural(next.text) { at += 1 }
  (numbers.map(number => Volume { number, total }), at)
}

// The number after a word like "vol". There's one in "vol. 1 copy", and none in "Pan Books, 1
// copy".
fn labeled_number(tokens: [Token]) -> Int? {
  [label, number, ..] = tokens else return none
  is_attached = is_singular(label.text) and number.marks.trim() is "" | "."
  if is_attached { small_number(number.text) } else { volume_number(number) }
}

fn volume_number(token: Token) -> Int? {
  if token.is_year_or_count { none } else { small_number(token.text) }
}

fn starts_list(tokens: [Token]) -> Bool {
  (number_after("and", tokens) else number_after("-", tokens)) is some(number) and number > 1
}

// Continues a list of volumes. After "vol 1", only "and" does, since "vol 1 - 2 copies" is no list.
fn next_numbers(tokens: [Token], previous: Int, is_list: Bool) -> (List<Int>, Size)? {
  if number_after("and", tokens) is some(number) { return ([number], 2) }
  if not is_list { return none }
  if (number_after("-", tokens) else number_after("to", tokens)) is some(last) and last > previous {
    return (List.filled_by(last - previous, step => previous + step + 1), 2)
  }

  ([try small_number((try tokens.first()).text)], 1)
}

fn number_after(link: Str, tokens: [Token]) -> Int? {
  [first, second, ..] = tokens else return none
  if first.text == link { small_number(second.text) } else { none }
}
