// The remarks that a bookseller asks to have ignored, like "tatty" or "film tie-in".
import text_search
import unicode
import ./catalog { Edition }
import ./clues
import ./tokens

pub type Remark {
  pub readonly name: Text,  // as he first wrote it, if he gave it more than once
  words: List<Text>,
  opening: Text,  // the punctuation before its first word, as in "£2"
  closing: Text,  // and after its last, as in "signed?"
  is_price: Bool,
}

pub type Refusal = no_word | only_qualifies(written: Text)

pub fn Refusal.message(self) -> Text {
  match self {
    :no_word => "has a remark with no letter or digit"
    :only_qualifies(written) => "can't have \"{written}\", which changes what a line means"
  }
}

// A word of a doubt or a denial, without which a line would say more than she did.
fn is_qualifier(word: Str) -> Bool {
  word is "maybe" | "perhaps" | "possibly" | "probably" | "i" | "think" | "not" | "missing"
}

// Whether the remark adds nothing to a qualifier but words that never matter, as in "probably the".
pub fn Remark.only_qualifies(self) -> Bool {
  @words.any(word => is_qualifier(word))
    and @words.all(word => is_qualifier(word) or clues.read(word).is_empty())
}

// Whether it starts with a number that's about the rest of the remark, as "2 pages torn" does. That
// number is no volume, even where it follows "Pan Books".
pub fn Remark.has_own_number(self) -> Bool {
  words = clues.words(@name)
  tokens.small_number(words.first() else "") is not none
    and not words[1..].all(word => clues.is_filler(word))
}

pub fn Remark.has_number(self, number: Int) -> Bool {
  tokens.tokenize(@name).any(token => tokens.small_number(token.text) == number)
}

// Reads remarks with commas between them.
pub fn parse(list: Str) -> List<Remark> {
  var remarks = List<Remark>()
  for written in list.split(',').map(each => unicode.trim(each)) {
    text = Worded(written)
    if text.words.is_empty() { fail Refusal.no_word }
    if text.words.all(word => is_qualifier(word)) { fail Refusal.only_qualifies(written) }
    remark = Remark {
      name: written,
      words: text.words,
      opening: text.gaps[0],
      closing: text.gaps[text.words.size],
      is_price: tokens.tokenize(written).any(token => token.role is :price),
    }

    name = remarks.first_where(earlier => earlier.is_same_as(remark))?.name else written
    remarks.push(Remark { ..remark, name })
  }

  remarks
}

// "Tatty" is "tatty?", but "£2" isn't "2/-".
fn Remark.is_same_as(self, other: Remark) -> Bool {
  has_same_marks = @opening == other.opening and @closing == other.closing
  @words == other.words and (has_same_marks or not (@is_price or other.is_price))
}

// Each name is given once.
pub fn names_of(remarks: [Remark]) -> List<Text> {
  claim every remark in remarks { result.has(remark.name) }
  claim every name in result {
    any remark in remarks { remark.name == name }
  }

  Set.of(remarks.map(remark => remark.name)).keys()
}

// Text in lower case with no accents.
data Worded {
  words: List<Text>,
  spellings: List<Text>,  // the same, with their apostrophes
  gaps: List<Text>,       // what's before each word, and then after the last
}

// Words end where tokens do, but no number is reworded, and no sign is a word.
fn Worded.new(text: Str) -> Worded {
  var spellings = List<Text>(), gaps = List<Text>(), gap = "", follows_letter = false
  for c in text_search.fold(text).chars {
    if unicode.is_letter(c) or unicode.is_digit(c) {
      is_in_word = not spellings.is_empty() and gap is "" | "'" | "’"
      if not is_in_word or (follows_letter and c.is_digit()) {
        spellings.push("")
        gaps.push(replace(edit gap, ""))
      }

      spellings[spellings.size - 1].add("{gap}{c}")
      gap = ""
    } else {
      gap.push_char(c)
    }

    follows_letter = unicode.is_letter(c)
  }

  words = spellings.map(word => word.replace("'", "").replace("’", ""))
  Worded { words, spellings, gaps: gaps + [gap] }
}

// Those of the remarks that the text has, in their own order.
pub fn found_in(text: Str, remarks: [Remark]) -> List<Remark> {
  worded = Worded(text)
  remarks.filter(remark => not remark.places_in(worded).is_empty())
}

pub fn Remark.is_in_name_of(self, edition: Edition) -> Bool {
  [edition.title, edition.publisher].any(text => not @places_in(Worded(text)).is_empty())
}

// The positions of the words at which the remark starts.
fn Remark.places_in(self, text: Worded) -> List<Size> {
  var places = List<Size>()
  for at in 0..text.words.size {
    if text.words[at..].starts_with(@words) and (not @is_price or @has_own_marks_at(at, text)) {
      places.push(at)
    }
  }

  places
}

fn Remark.has_own_marks_at(self, at: Size, text: Worded) -> Bool {
  text.gaps[at].ends_with(@opening) and text.gaps[at + @words.size].starts_with(@closing)
}

// The text in lower case with no accents, as it would be with the remarks struck out by hand.
pub fn struck_from(text: Str, remarks: [Remark]) -> Text {
  typed = Worded(text)
  var words = copy typed.spellings, gaps = copy typed.gaps
  for remark in remarks {
    for start in remark.places_in(typed) {
      end = start + remark.words.size
      if remark.has_own_marks_at(start, typed) {
        gaps[start] = gaps[start].trim_suffix(remark.opening)
        gaps[end] = gaps[end].trim_prefix(remark.closing)
      }

      for at in start..end { words[at] = "" }
      for at in start + 1..end { gaps[at] = "" }
    }
  }

  var rest = "", gap = gaps[0]
  for at, word in words {
    if word.is_empty() {
      gap = closed_up(gap, gaps[at + 1])
    } else {
      rest.add(gap + word)
      gap = gaps[at + 1]
    }
  }

  without_first_pause(without_last_pause(rest + gap))
}

const brackets: List<(Text, Text)> = [
  ("(", ")"),
  ("[", "]"),
  ("\"", "\""),
  ("'", "'"),
  ("“", "”"),
  ("‘", "’"),
]

const dashes: List<Text> = ["-", "–", "—"]
const pauses: List<Text> = dashes + [",", ";", ":", "."]

// Joins the punctuation on the two sides of a word that's gone. What's left over could change how a
// number is read, since "(2, )" is a volume where "(2)" isn't, and "1 - , 3" is a range.
fn closed_up(before: Str, after: Str) -> Text {
  (left, right) = (before.trim_end(), after.trim_start())
  for (open, close) in brackets {
    if left.strip_suffix(open) is some(outer) and right.strip_prefix(close) is some(rest) {
      return closed_up(outer, rest)
    }
  }

  if left.last_bytes(1) is "(" | "[" { return left + without_first_pause(right) }

  // A pause that led up to the word goes with it, if another one follows.
  bare = without_last_pause(left)
  if bare != left and dashes.any(dash => right.starts_with(dash)) {
    "{bare}, {without_first_pause(right)}"
  } else if without_first_pause(right) != right or right.first_bytes(1) is ")" | "]" | "?" | "&" {
    "{bare} {right}"
  } else {
    "{left} {right}"
  }
}

fn without_first_pause(text: Str) -> Str {
  var rest = text.trim_start()
  while pauses.first_where(pause => rest.starts_with(pause)) is some(pause) {
    rest = rest.trim_prefix(pause).trim_start()
  }

  rest
}

// The dash of a price like "2/-" is no pause.
fn without_last_pause(text: Str) -> Str {
  var rest = text.trim_end()
  while pauses.first_where(pause => rest.ends_with(pause)) is some(pause) {
    shorter = rest.trim_suffix(pause).trim_end()
    if dashes.has(pause) and shorter.ends_with("/") { break }
    rest = shorter
  }

  rest
}
