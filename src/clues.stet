// Turns loosely typed text into the clues that identify a book. Titles are read in the same way, so
// that "Vol. II" on a shelf list meets "Volume Two" in a bibliography.
import ./tokens {
  Token, is_digits, is_padded, is_two_digits, rest_of_phrase, small_number, tokenize,
}
import ./volumes { Unclear, Volume, is_plural, is_singular, volume_number }

// A word is in lower case with no accents, and a small number is a word in digits. A short year, a
// count of copies, a price or a part of the author's name is a word too, except that it can never
// be a volume's number. A number like 07 keeps its zero here, but is spelled without it.
pub type Clue =
  | word(Text)
  | year_or_count(Text)
  | price(Text)
  | bracketed(Text)  // a digit like "(2)"
  | count(Text)      // the 1 of "vol 2, 1 signed", which only a shelf line has
  | name(Text)
  | guess(Text)  // a word like "maybe", which only a shelf line has
  | volume(Volume)
  | abridged
  | unabridged
  | question

pub fn Clue.spelling(self) -> Str? {
  match self {
    :word(word) | :year_or_count(word) | :price(word) | :bracketed(word) | :name(word) =>
      unpadded(word)
    :guess(word) => if word == "i think" { "1think" } else { word }  // as a title spells it
    else => none
  }
}

pub fn Clue.is_guess_mark(self) -> Bool { self is :guess(_) | :question }

pub fn volumes_in(found: [Clue]) -> List<Volume> {
  found.filter_map(clue => if clue is :volume(volume) { volume } else { none })
}

// The two digits of a number like 07.
pub fn Clue.padded(self) -> Str? {
  match self {
    :word(word) | :year_or_count(word) if is_padded(word) => word
    else => none
  }
}

fn unpadded(word: Str) -> Str {
  if is_padded(word) { word[1..] } else { word }
}

pub fn Clue.label(self) -> Text {
  match self {
    :word(word) | :year_or_count(word) | :price(word) | :bracketed(word) | :name(word) =>
      unpadded(word)
    :count(word) | :guess(word) => word
    :volume(Volume { number, total: some(total), .. }) => "volume {number} of {total}"
    :volume(volume) => "volume {volume.number}"
    :abridged => "abridged"
    :unabridged => "unabridged"
    :question => "?"
  }
}

// Reads a title or a name.
pub fn read(text: Str) -> List<Clue> { read_by(:printed, tokenize(text)) }

// Reads a shelf line as far as that can be done without knowing the editions.
pub fn read_plainly(tokens: [Token]) -> List<Clue> { read_by(:plain, tokens) }

pub fn read_by(policy: volumes.Policy, tokens: [Token]) -> List<Clue> {
  read_with(tokens, unclear => volumes.is_volume_by(policy, unclear))
}

pub fn read_with(tokens: [Token], is_volume: fn(Unclear) -> Bool) -> List<Clue> {
  var clues = List<Clue>(), at = 0
  while at < tokens.size {
    if volumes.mention_at_start(tokens[at..], is_volume) is some(mention) {
      for volume in mention.volumes() { clues.push_unique(:volume(volume)) }
      at += mention.size
    } else if volumes.says_how_many(tokens[at..], is_volume) {
      // "2 vols" doesn't say which volumes, and mustn't be taken for volume 2.
      clues.push(:word("{tokens[at].text} {tokens[at + 1].text}"))
      at += 2
    } else if denies_abridgment(tokens[at..]) is some(used) {
      clues.push(:unabridged)
      at += used
    } else {
      clue = read_token(tokens[at])
      if is_bare_year(tokens[at], is_volume) {
        clues.push(:year_or_count(tokens[at].text))
      } else if clue is some(found) {
        clues.push(found)
      }

      at += 1
    }
  }

  clues
}

pub fn words(text: Str) -> List<Text> { read(text).filter_map(clue => copy try clue.spelling()) }

fn read_token(token: Token) -> Clue? {
  match token.text {
    "the" | "a" | "an" | "and" | "of" | "-" | "×" => none
    "abridged" | "abridgment" | "abridgement" | "abr" | "condensed" => :abridged
    "unabridged" => :unabridged
    "?" => :question
    else => match token.role {
      :plain => :word(word_for(token.text))
      :year_or_count => :year_or_count(word_for(token.text))
      :price => :price(word_for(token.text))
      :bracketed => :bracketed(token.text)
      :count => :count(word_for(token.text))
      :name => :name(word_for(token.text))
      :guess => :guess(token.text)
    }
  }
}

// Reads "not abridged", "un-abridged" or "not an abridgment". Returns how many tokens it took.
fn denies_abridgment(tokens: [Token]) -> Size? {
  [denial, next, ..] = tokens else return none
  if denial.text is not "not" | "non" | "un" or not next.marks.is_blank() { return none }
  is_link = next.text is "an" | "the" or (next.text == "-" and next.marks.is_empty())
  at: Size = if is_link { 2 } else { 1 }
  if read_token(try tokens.get(at)) is some(:abridged) { at + 1 } else { none }
}

fn is_bare_year(token: Token, is_volume: fn(Unclear) -> Bool) -> Bool {
  is_two_digits(token.text)
    and volume_number(token) is some(number)
    and not is_volume(:lone(number))
}

pub fn word_for(token: Str) -> Text {
  if small_number(token) is some(number) and not is_padded(token) { "{number}" } else { copy token }
}

// As in "vol 1, 2 vols", "vol 1, 2 ed." or "vol 1 - 2 signed copies", but not "vol 1-2 signed
// copies".
pub fn may_be_count(tokens: [Token], is_volume: fn(Unclear) -> Bool) -> Bool {
  if tokens[0].marks.is_empty() { return false }
  after = rest_of_phrase(tokens)
  volumes.says_how_many(tokens, is_volume)
    or (after.first() is some(noun) and noun.text is "copy" | "ed" | "edn" | "edition")
    or after.any(token => token.text is "copies" | "paperbacks" | "hardbacks")
}

// The same line, in which each number that's a count, a price or a year has the role of a count.
pub fn with_all_counts(line: [Token]) -> List<Token> {
  List.filled_by(line.size, at => {
    is_count = small_number(line[at].text) is not none
      and (line[at].role is :year_or_count | :price | :bracketed
        or may_be_count(line[at..], unclear => volumes.is_volume_by(:plain, unclear)))
    Token { ..line[at], role: if is_count { :count } else { line[at].role } }
  })
}

// The number at `at` and the clue straight after it, unless its neighbors make it a volume or part
// of a phrase, as in "& 1 signed", "vol. 1 signed", "of One signed" and "1 to 2".
pub fn possible_count(line: [Token], at: Size) -> (Int, Clue)? {
  number = try volume_number(line[at])
  previous = (try line.get(at - 1)).text
  is_set_off = line[at].marks.trim() is not "" | "."
    or previous == "-"
    or (small_number(previous) is not none and not is_singular(previous))
  if line[at].marks.is_empty() or previous is "and" | "to" or not is_set_off { return none }

  for index, token in rest_of_phrase(line[at..]) {
    is_label = token.text == "to" or is_singular(token.text) or is_plural(token.text)
    is_before_number = small_number(line.get(at + index + 2)?.text else "") is not none
    if token.text == "and" or (is_label and is_before_number) { return none }
    if token.text != "by" and read_token(token) is some(clue) { return (number, clue) }
  }

  none
}

pub fn next_word(tokens: [Token]) -> Text? {
  for token in rest_of_phrase(tokens) {
    if read_token(token) is some(:word(word)) { return word }
  }

  none
}

// Words that people add to a list of books, and that say nothing about what's in one.
const filler_list = """
  paperback pb pbk hardback hardcover hb hbk hc softcover cloth signed inscribed copy used jr
  edition ed edn first 1st reprint reprinted printing published publisher publishers pub
  books press ltd inc co by in with dust jacket dj dustjacket fine good worn novel ex library only teh
  """

const fillers: Set<Text> = Set.of(filler_list.words().map(word => copy word))

pub fn is_filler(word: Str) -> Bool { fillers.has(word) }
