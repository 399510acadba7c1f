// Turns loosely typed text into the clues that identify a book. Titles are read in the same way, so
// that "Vol. II" on a shelf list meets "Volume Two" in a bibliography.
import unicode
import ./tokens { Token, is_digits, is_padded, is_two_digits, ordinal, small_number, tokenize }

pub data Volume { number: Int, total: Int? = none, level: Level = :volume }

// What a number counts. Any of these will do for another, unless a line has two of them.
pub type Level = volume | part | book | issue

table level_for(label: Str) -> Level {
  "part" or "pt" or "parts" or "pts" or "half" => :part
  "book" or "bk" or "books"                    => :book
  "no"                                         => :issue
  else                                         => :volume
}

pub fn volumes_in(found: [Clue]) -> List<Volume> {
  found.filter_map(clue => if clue is :volume(volume) { volume } else { none })
}

// The volumes that are each a book, if there are several. "Volume 1, Part 2" is one book, and
// "Volume 1, Parts 1-2" is two.
pub fn listed_volumes(volumes: [Volume]) -> List<Volume> {
  volumes.filter(volume => volumes.count(other => other.level == volume.level) > 1)
}

// A word is in lower case with no accents, and a small number is a word in digits. A short year, a
// count of copies, a price or a part of the author's name is a word too, except that it can never
// be a volume's number. A number like 07 keeps its zero here, but is spelled without it.
pub type Clue =
  | word(Text)
  | year_or_count(Text)
  | price(Text)
  | bracketed(Text)  // a digit like "(2)"
  | count(Text)      // the 1 of "vol 2, 1 signed", which only a shelf line has
  | name(Text)
  | guess(Text)  // a word like "maybe", which only a shelf line has
  | volume(Volume)
  | abridged
  | unabridged
  | question

pub fn Clue.spelling(self) -> Str? {
  match self {
    :word(word) | :year_or_count(word) | :price(word) | :bracketed(word) | :name(word) =>
      unpadded(word)
    :guess(word) => if word == "i think" { "1think" } else { word }  // as a title spells it
    else => none
  }
}

pub fn Clue.is_guess_mark(self) -> Bool { self is :guess(_) | :question }

// The two digits of a number like 07.
pub fn Clue.padded(self) -> Str? {
  match self {
    :word(word) | :year_or_count(word) if is_padded(word) => word
    else => none
  }
}

fn unpadded(word: Str) -> Str {
  if is_padded(word) { word[1..] } else { word }
}

pub fn Clue.label(self) -> Text {
  match self {
    :word(word) | :year_or_count(word) | :price(word) | :bracketed(word) | :name(word) =>
      unpadded(word)
    :count(word) | :guess(word) => word
    :volume(Volume { number, total: some(total), .. }) => "volume {number} of {total}"
    :volume(volume) => "volume {volume.number}"
    :abridged => "abridged"
    :unabridged => "unabridged"
    :question => "?"
  }
}

// A number that may start or continue a list of volumes, where the text alone can't tell.
pub type Unclear =
  | stray(Int)  // perhaps a year or a name, as in "vol 1 - 12" or "vol 1, V. Gollancz"
  | expected(Int)  // the same, where a volume is likelier, as in "vols 1 - 71" or "vol 1-12"
  | before_word(Text)  // perhaps a title's, as "2sisters" is for "vol 1, Two Sisters"
  | after_word(Text, Int)  // perhaps a title's last word and a year, as in "Jungle Book 94"
  | opening(Text)  // the rest of a line, which may start with a name, as in "vol 3, Four Square"
  | lone(Int)  // two digits by themselves, which are a year unless they're as in "Works 12"
  | bare_one  // perhaps a title's word, since no list follows it in "One - '72"

// Reads a title or a name. In one of those, a number goes with any word that follows it.
pub fn read(text: Str) -> List<Clue> {
  read_with(tokenize(text), unclear => unclear is not :before_word(_))
}

// Reads a shelf line as far as that can be done without knowing the editions.
pub fn read_plainly(tokens: [Token]) -> List<Clue> {
  read_with(tokens, unclear => unclear is :lone(_))
}

pub fn read_with(tokens: [Token], is_volume: fn(Unclear) -> Bool) -> List<Clue> {
  var clues = List<Clue>(), at = 0
  while at < tokens.size {
    if read_volumes(tokens[at..], is_volume) is some((volumes, used)) {
      for volume in volumes { clues.push_unique(:volume(volume)) }
      at += used
    } else if counts_volumes(tokens[at..], is_volume) {
      // "2 vols" doesn't say which volumes, and mustn't be taken for volume 2.
      clues.push(:word("{tokens[at].text} {tokens[at + 1].text}"))
      at += 2
    } else if denies_abridgment(tokens[at..]) is some(used) {
      clues.push(:unabridged)
      at += used
    } else {
      clue = read_token(tokens[at])
      if is_bare_year(tokens[at], is_volume) {
        clues.push(:year_or_count(tokens[at].text))
      } else if clue is some(found) {
        clues.push(found)
      }

      at += 1
    }
  }

  clues
}

pub fn words(text: Str) -> List<Text> { read(text).filter_map(clue => copy try clue.spelling()) }

fn read_token(token: Token) -> Clue? {
  match token.text {
    "the" | "a" | "an" | "and" | "of" | "-" | "×" => none
    "abridged" | "abridgment" | "abridgement" | "abr" | "condensed" => :abridged
    "unabridged" => :unabridged
    "?" => :question
    else => match token.role {
      :plain => :word(word_for(token.text))
      :year_or_count => :year_or_count(word_for(token.text))
      :price => :price(word_for(token.text))
      :bracketed => :bracketed(token.text)
      :count => :count(word_for(token.text))
      :name => :name(word_for(token.text))
      :guess => :guess(token.text)
    }
  }
}

// Reads "not abridged", "un-abridged" or "not an abridgment". Returns how many tokens it took.
fn denies_abridgment(tokens: [Token]) -> Size? {
  [denial, next, ..] = tokens else return none
  if denial.text is not "not" | "non" | "un" or not next.marks.is_blank() { return none }
  is_link = next.text is "an" | "the" or (next.text == "-" and next.marks.is_empty())
  at: Size = if is_link { 2 } else { 1 }
  if read_token(try tokens.get(at)) is some(:abridged) { at + 1 } else { none }
}

fn is_bare_year(token: Token, is_volume: fn(Unclear) -> Bool) -> Bool {
  is_two_digits(token.text)
    and volume_number(token) is some(number)
    and not is_volume(:lone(number))
}

fn word_for(token: Str) -> Text {
  if small_number(token) is some(number) and not is_padded(token) { "{number}" } else { copy token }
}

fn is_singular(token: Str) -> Bool {
  token is "volume" | "vol" | "v" | "part" | "pt" | "book" | "bk" | "no"
}

fn is_plural(token: Str) -> Bool { token is "volumes" | "vols" | "parts" | "pts" | "books" }

fn counts_volumes(tokens: [Token], is_volume: fn(Unclear) -> Bool) -> Bool {
  [first, second, ..] = tokens else return false
  if small_number(first.text) is none or first.role is :name { return false }
  if not (is_plural(second.text) or second.text is "vol" | "volume") { return false }

  // "'72, Books of Blood" counts nothing.
  if second.text == "books" and starts_name(tokens[1..], is_volume) { return false }
  labeled_number(tokens[1..]) is none
    or (is_plural(second.text)
      and (is_lone_pair(tokens[2..], is_volume) or starts_name(tokens[2..], is_volume)))
}

// Two digits that start no list, like the year in "2 vols, 72".
fn is_lone_pair(tokens: [Token], is_volume: fn(Unclear) -> Bool) -> Bool {
  number = small_number(tokens[0].text) else return false
  is_two_digits(tokens[0].text)
    and (next_numbers(tokens[1..], number) is none or starts_name(tokens[1..], is_volume))
}

// Reads "vol 2", "part 1 of 3", "1 of 3", "second volume", "I & II" or "vols 1-3, 5" at the start
// of the tokens. Returns the volumes, and how many tokens they took.
fn read_volumes(tokens: [Token], is_volume: fn(Unclear) -> Bool) -> (List<Volume>, Size)? {
  [first, second, ..] = tokens else return none
  if first.role is :name and second.role is :name { return none }  // as in "V. I. Lenin"

  var numbers = List<Int>(), at = 2, level = level_for(first.text)
  is_bare_list = volume_number(first) == 1
    and starts_list(tokens[1..])
    and not (second.text == "-" and starts_name(tokens[2..], is_volume))
  if is_singular(first.text) or is_plural(first.text) or is_bare_list {
    if is_bare_list { at = 1 }
    numbers.push(if is_bare_list { 1 } else { try labeled_number(tokens) })
    if is_plural(first.text) and numbers[0] >= 10 and not is_volume(:expected(numbers[0])) {
      return none  // as in "Pan Books, 71"
    }

    if may_end_title(first, second)
        and not is_volume(:after_word(word_for(first.text), numbers[0])) {
      return none
    }

    if may_end_name(first.text) and starts_name(tokens[1..], is_volume) { return none }

    while next_numbers(tokens[at..], numbers[numbers.size - 1]) is some((more, used)) {
      if not continues_list(tokens[..at], tokens[at].text, tokens[at + used - 1..], is_volume) {
        break
      }

      numbers.extend(more)
      at += used
    }

    if is_bare_list and at == 1 and not is_volume(:bare_one) { return none }

    // A year, as in "Pan Books, 02", but not "vols 01-02".
    if is_plural(first.text) and is_padded(second.text) and at == 2 { return none }
  } else if second.text is "volume" | "vol" | "part" | "half" {
    numbers.push(try ordinal(first.text))
    level = level_for(second.text)
  } else if number_after("of", tokens[1..]) is not none {
    numbers.push(try named_number(first))
    at = 1
  } else {
    return none
  }

  total = number_after("of", tokens[at..])
  if total is not none { at += 2 }
  if total is not none and tokens.get(at) is some(next) and is_plural(next.text) { at += 1 }
  (numbers.map(number => Volume { number, total, level }), at)
}

// As in "The Jungle Book, 94" or "Henry V 07".
fn may_end_title(label: Token, number: Token) -> Bool {
  label.text is "book" | "part" | "no" | "v"
    and is_two_digits(number.text)
    and not number.marks.is_empty()
}

// As in "Pan Books, Seven Keys" or "The Jungle Book, Four Square".
fn may_end_name(label: Str) -> Bool { label is "book" | "books" | "part" | "parts" | "no" | "v" }

// Whether a title or a publisher starts here. None starts at the 2 in "1-2" or "v2".
fn starts_name(tokens: [Token], is_volume: fn(Unclear) -> Bool) -> Bool {
  not tokens[0].marks.is_empty()
    and not is_volume(:opening(tokens.map(token => token.marks + token.text).join("")))
}

// The number after a word like "vol". "Vol. 1 copy" has one, and "Pan Books, 1 copy" has none.
fn labeled_number(tokens: [Token]) -> Int? {
  [label, number, ..] = tokens else return none
  is_attached = is_singular(label.text) and number.marks.trim() is "" | "."
  if is_attached { named_number(number) } else { volume_number(number) }
}

fn volume_number(token: Token) -> Int? {
  if token.role is :plain { small_number(token.text) } else { none }
}

// Where the words around a number call it a volume, only a price or a digit like "(2)" isn't one.
fn named_number(token: Token) -> Int? {
  if token.role is :price | :bracketed { none } else { small_number(token.text) }
}

// The ends of a range like "II-IV" or "2 to 4" at the start of the tokens. In "2-04" and "02 - IV",
// one of the numbers is a year.
pub fn rising_range(tokens: [Token]) -> (Int, Int)? {
  [from, link, to, ..] = tokens else return none
  if link.text is not "-" | "to" { return none }
  if is_padded(from.text) and not is_two_digits(to.text) { return none }
  if is_padded(to.text) and not is_padded(from.text) { return none }
  (first, last) = (try volume_number(from), try volume_number(to))
  if first < last { (first, last) } else { none }
}

fn starts_list(tokens: [Token]) -> Bool {
  (number_after("and", tokens) else number_after("-", tokens)) is some(number) and number > 1
}

// The volumes that these tokens would add to a list, and how many tokens that takes.
fn next_numbers(tokens: [Token], previous: Int) -> (List<Int>, Size)? {
  if number_after("and", tokens) is some(number) { return ([number], 2) }
  if (number_after("-", tokens) else number_after("to", tokens)) is some(last) and last > previous {
    return (List.filled_by(last - previous, step => previous + step + 1), 2)
  }

  ([try small_number((try tokens.first()).text)], 1)
}

fn number_after(link: Str, tokens: [Token]) -> Int? {
  [first, second, ..] = tokens else return none
  if first.text == link { small_number(second.text) } else { none }
}

// Whether the number that starts `rest` belongs to the list so far, which is followed by `link`.
fn continues_list(list: [Token], link: Str, rest: [Token], is_volume: fn(Unclear) -> Bool) -> Bool {
  number = volume_number(rest[0]) else return false
  previous = list[list.size - 1].text
  if rest[0].text.starts_with("0") and not previous.starts_with("0") { return false }  // a year

  says_one = is_singular(list[0].text)
  if says_one and v_means_volume(rest) { return false }

  is_promised = link is "and" | "to" or (is_plural(list[0].text) and list.size == 2)
  may_be_year = (number >= 10 and is_digits(rest[0].text)) or is_padded(rest[0].text)
  may_be_name = (rest[0].text is "v" | "x" and link != "-")
    or (is_digits(previous) and not is_digits(rest[0].text))
  if (may_be_year or may_be_name) and small_number(previous) != number - 1 {
    is_short_range = link == "-" and rest[0].marks.is_empty() and number <= 20
    is_likely = is_promised or is_short_range
    if not is_volume(if is_likely { :expected(number) } else { :stray(number) }) { return false }
  }

  if link is not "and" | "to" and starts_name(rest, is_volume) { return false }
  if is_promised { return true }
  if may_be_count(rest, is_volume) { return false }

  // "vols 1/2/3" keeps to its punctuation, and "vols 1-2/3" doesn't.
  is_uniform = rest[0].marks == list[list.size - 1].marks and not has_list_marks(rest[0])
  if is_aside(rest) and (says_one or not is_uniform) { return false }

  // She may well have gone on to something else, like "I think", "one signed" or "Two Sisters".
  word = next_word(rest) else return true
  if rest[0].text == "i" { return false }
  is_count = list.size > 2 and number < (small_number(previous) else 0) and is_filler(word)
  not is_count and (not says_one or is_volume(:before_word("{number}{word}")))
}

// The second "v" in "v1, v2" isn't five, but the one in "I-V 71" is.
fn v_means_volume(tokens: [Token]) -> Bool {
  [first, next, ..] = tokens else return false
  number = volume_number(next) else return false
  first.text == "v" and (next.marks is "" | "." | ". " or (next.marks == " " and number <= 20))
}

// As in "vol 1, 2 vols", "vol 1, 2 ed." or "vol 1 - 2 signed copies", but not "vol 1-2 signed
// copies".
fn may_be_count(tokens: [Token], is_volume: fn(Unclear) -> Bool) -> Bool {
  if tokens[0].marks.is_empty() { return false }
  after = rest_of_phrase(tokens)
  counts_volumes(tokens, is_volume)
    or (after.first() is some(noun) and noun.text is "copy" | "ed" | "edn" | "edition")
    or after.any(token => token.text is "copies" | "paperbacks" | "hardbacks")
}

// The same line, in which each number that's a count, a price or a year has the role of a count.
pub fn with_all_counts(line: [Token]) -> List<Token> {
  List.filled_by(line.size, at => {
    is_count = small_number(line[at].text) is not none
      and (line[at].role is :year_or_count | :price | :bracketed
        or may_be_count(line[at..], unclear => unclear is :lone(_)))
    Token { ..line[at], role: if is_count { :count } else { line[at].role } }
  })
}

// The number at `at` and the clue straight after it, unless its neighbors make it a volume or part
// of a phrase, as in "& 1 signed", "vol. 1 signed", "of One signed" and "1 to 2".
pub fn possible_count(line: [Token], at: Size) -> (Int, Clue)? {
  number = try volume_number(line[at])
  previous = (try line.get(at - 1)).text
  is_set_off = line[at].marks.trim() is not "" | "."
    or previous == "-"
    or (small_number(previous) is not none and not is_singular(previous))
  if line[at].marks.is_empty() or previous is "and" | "to" or not is_set_off { return none }

  for index, token in rest_of_phrase(line[at..]) {
    is_label = token.text == "to" or is_singular(token.text) or is_plural(token.text)
    is_before_number = small_number(line.get(at + index + 2)?.text else "") is not none
    if token.text == "and" or (is_label and is_before_number) { return none }
    if token.text != "by" and read_token(token) is some(clue) { return (number, clue) }
  }

  none
}

// As in "vol 1 (2)", "vol 1/2" or "vol 1, 2.50", whose punctuation isn't a list's.
fn is_aside(tokens: [Token]) -> Bool {
  if not has_list_marks(tokens[0]) { return true }
  next = tokens.get(1) else return false

  // The 2 in "vol 1-2/3" ends a range.
  is_digits(next.text) and (next.marks == "." or (next.marks == "/" and tokens[0].marks != ""))
}

fn has_list_marks(token: Token) -> Bool {
  marks = unicode.trim(token.marks)
  marks.is_empty() or marks.ends_with(",") or marks.ends_with(";")
}

// The words that follow the first token, up to a number or any punctuation but an initial's.
fn rest_of_phrase(tokens: [Token]) -> [Token] {
  after = tokens[1..]
  end = after.find_where(token => {
    token.marks.trim() is not "" | "." or token.text == "-" or small_number(token.text) is not none
  })

  after[..end else after.size]
}

fn next_word(tokens: [Token]) -> Text? {
  for token in rest_of_phrase(tokens) {
    if read_token(token) is some(:word(word)) { return word }
  }

  none
}

// Words that people add to a list of books, and that say nothing about what's in one.
const filler_list = """
  paperback pb pbk hardback hardcover hb hbk hc softcover cloth signed inscribed copy used jr
  edition ed edn first 1st reprint reprinted printing published publisher publishers pub
  books press ltd inc co by in with dust jacket dj dustjacket fine good worn novel ex library only teh
  """

const fillers: Set<Text> = Set.of(filler_list.words().map(word => copy word))

pub fn is_filler(word: Str) -> Bool { fillers.has(word) }
