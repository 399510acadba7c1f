// How a text gives one volume or a list of them. A mention of volumes has one of four forms, and
// may end in a total like "of 3":
//
//   labeled    "vol 2", "vols 1-3, 5"
//   bare       "I & II", "1-3"
//   ordinal    "second volume"
//   numbered   "1 of 3"
//
// A list grows by one `Step` at a time. Where the text alone can't tell whether a number is a
// volume's, the grammar asks its caller's `is_volume`, which goes by a `Policy` or by the editions.
import unicode
import ./clues
import ./counts
import ./tokens { Token, is_digits, is_padded, is_two_digits, ordinal, small_number }

pub data Volume { number: Int, total: Int? = none, level: Level = :volume }

// What a number counts. Any of these will do for another, unless a line has two of them.
pub type Level = volume | part | book | issue

table level_for(label: Str) -> Level {
  "part" or "pt" or "parts" or "pts" or "half" => :part
  "book" or "bk" or "books"                    => :book
  "no"                                         => :issue
  else                                         => :volume
}

pub fn is_singular(token: Str) -> Bool {
  token is "volume" | "vol" | "v" | "part" | "pt" | "book" | "bk" | "no"
}

pub fn is_plural(token: Str) -> Bool { token is "volumes" | "vols" | "parts" | "pts" | "books" }

// The volumes that are each a book, if there are several. "Volume 1, Part 2" is one book, and
// "Volume 1, Parts 1-2" is two.
pub fn listed(volumes: [Volume]) -> List<Volume> {
  volumes.filter(volume => volumes.count(other => other.level == volume.level) > 1)
}

// A number that may start or continue a list of volumes, where the text alone can't tell.
pub type Unclear =
  | stray(Int)  // perhaps a year or a name, as in "vol 1 - 12" or "vol 1, V. Gollancz"
  | expected(Int)  // the same, where a volume is likelier, as in "vols 1 - 71" or "vol 1-12"
  | before_word(Text)  // perhaps a title's, as "2sisters" is for "vol 1, Two Sisters"
  | after_word(Text, Int)  // perhaps a title's last word and a year, as in "Jungle Book 94"
  | opening(Text)  // the rest of a line, which may start with a name, as in "vol 3, Four Square"
  | lone(Int)  // two digits by themselves, which are a year unless they're as in "Works 12"
  | bare_one  // perhaps a title's word, since no list follows it in "One - '72"

// Ways to settle an unclear number without knowing the editions.
pub type Policy =
  // For the bibliography, whose titles have no years or publishers mixed in. There a number that
  // has a word after it starts a subtitle.
  | printed
  // For a first look at a shelf line, which may take nothing for a volume that could be a year or
  // a name. Two digits by themselves stay an ordinary number, which an edition can fit either way.
  | plain
  // For finding the volumes that she likely means, without asking whether a name starts with their
  // number. "Book 1" is one, though "library book, 77" still ends in a year.
  | likely

pub table is_volume_by(policy: Policy, unclear: Unclear) -> Bool {
  :printed | :before_word(_) => false
  :printed | _               => true
  _        | :lone(_)        => true
  :likely  | :opening(_)     => true
  _        | _               => false
}

// The volumes that some tokens start with, and how many tokens they take.
pub data Mention { numbers: List<Int>, size: Size, level: Level = :volume, total: Int? = none }

pub fn Mention.volumes(self) -> List<Volume> {
  @numbers.map(number => Volume { number, total: @total, level: @level })
}

pub fn mention_at_start(tokens: [Token], is_volume: fn(Unclear) -> Bool) -> Mention? {
  [first, second, ..] = tokens else return none
  if first.role is :name and second.role is :name { return none }  // as in "V. I. Lenin"

  mention = if is_singular(first.text) or is_plural(first.text) {
    labeled_list(tokens, is_volume)
  } else if starts_bare_list(tokens, is_volume) {
    bare_list(tokens, is_volume)
  } else {
    ordinal_volume(first, second) else numbered_volume(tokens)
  }

  with_total(try mention, tokens)
}

fn labeled_list(tokens: [Token], is_volume: fn(Unclear) -> Bool) -> Mention? {
  (label, first) = (tokens[0].text, try labeled_number(tokens))
  if is_year_after_name(tokens, first, is_volume) { return none }
  if may_end_name(label) and yields_to_name(tokens[1..], is_volume) { return none }
  list = extended(Mention { numbers: [first], size: 2, level: level_for(label) }, tokens, is_volume)

  // The 02 is a year in "Pan Books, 02", but not in "vols 01-02".
  if is_plural(label) and is_padded(tokens[1].text) and list.size == 2 { none } else { list }
}

// Whether what seems to be a label and its `number` is the end of a name and a year, as in "Pan
// Books, 71", "The Jungle Book, 94" or "Henry V 07".
fn is_year_after_name(tokens: [Token], number: Int, is_volume: fn(Unclear) -> Bool) -> Bool {
  label = tokens[0].text
  if is_plural(label) { return number >= 10 and not is_volume(:expected(number)) }
  may_end_name(label)
    and is_two_digits(tokens[1].text)
    and not tokens[1].marks.is_empty()
    and not is_volume(:after_word(clues.word_for(label), number))
}

// As in "Pan Books, Seven Keys" or "The Jungle Book, Four Square".
fn may_end_name(label: Str) -> Bool { label is "book" | "books" | "part" | "parts" | "no" | "v" }

// Whether the first token is left to a title or a publisher that starts with it. The 2 in "1-2" or
// "v2" never is.
fn yields_to_name(tokens: [Token], is_volume: fn(Unclear) -> Bool) -> Bool {
  not tokens[0].marks.is_empty()
    and not is_volume(:opening(tokens.map(token => token.marks + token.text).join("")))
}

// A list with no label has to start at 1, and go on with "and" or a dash.
fn starts_bare_list(tokens: [Token], is_volume: fn(Unclear) -> Bool) -> Bool {
  volume_number(tokens[0]) == 1
    and (number_after("and", tokens[1..]) else number_after("-", tokens[1..])) is some(second)
    and second > 1
    and not (tokens[1].text == "-" and yields_to_name(tokens[2..], is_volume))
}

fn bare_list(tokens: [Token], is_volume: fn(Unclear) -> Bool) -> Mention? {
  list = extended(Mention { numbers: [1], size: 1 }, tokens, is_volume)
  if list.size > 1 or is_volume(:bare_one) { list } else { none }
}

fn ordinal_volume(first: Token, label: Token) -> Mention? {
  if label.text is not "volume" | "vol" | "part" | "half" { return none }
  Mention { numbers: [try ordinal(first.text)], size: 2, level: level_for(label.text) }
}

// A number with no label is a volume's if a total follows it.
fn numbered_volume(tokens: [Token]) -> Mention? {
  if number_after("of", tokens[1..]) is none { return none }
  Mention { numbers: [try named_number(tokens[0])], size: 1 }
}

// Takes in an "of 3" or an "of 3 vols" that follows the mention.
fn with_total(take mention: Mention, tokens: [Token]) -> Mention {
  total = number_after("of", tokens[mention.size..]) else return mention
  has_label = tokens.get(mention.size + 2) is some(next) and is_plural(next.text)
  Mention { ..mention, total, size: mention.size + if has_label { 3 } else { 2 } }
}

// Adds steps to the list that `tokens` start with, for as long as they belong to it.
fn extended(take list: Mention, tokens: [Token], is_volume: fn(Unclear) -> Bool) -> Mention {
  while next_numbers(tokens[list.size..], list.numbers[list.numbers.size - 1])
      is some((more, used)) {
    step = Step {
      list: tokens[..list.size],
      link: tokens[list.size].text,
      rest: tokens[list.size + used - 1..],
      number: more[more.size - 1],
    }

    if not step.continues_list(is_volume) { break }
    list.numbers.extend(more)
    list.size += used
  }

  list
}

// The volumes that "& 3", "-5" or a plain "3" would add to a list, and how many tokens that takes.
fn next_numbers(tokens: [Token], previous: Int) -> (List<Int>, Size)? {
  if number_after("and", tokens) is some(number) { return ([number], 2) }
  if (number_after("-", tokens) else number_after("to", tokens)) is some(last) and last > previous {
    return (List.filled_by(last - previous, step => previous + step + 1), 2)
  }

  ([try small_number((try tokens.first()).text)], 1)
}

// A number that may continue a list.
data Step {
  list: [Token],  // the list so far, with its label
  link: Str,      // "and", "to" or "-", or else the number itself
  rest: [Token],  // the number, and all that follows it
  number: Int,
}

fn Step.continues_list(self, is_volume: fn(Unclear) -> Bool) -> Bool {
  is_something_else = volume_number(@rest[0]) is none
    or @is_padded_year()
    or @is_next_label()
    or @jumps_out(is_volume)
    or (not @has_joining_word() and yields_to_name(@rest, is_volume))
  if is_something_else { return false }

  // Unless the list has promised another number, she may well have gone on to something else.
  @is_promised()
    or not (counts.is_likely_after(@list, @rest, is_volume)
      or @is_aside()
      or @starts_phrase(is_volume))
}

fn Step.previous(self) -> Str { @list[@list.size - 1].text }

fn Step.has_singular_label(self) -> Bool { is_singular(@list[0].text) }

fn Step.has_joining_word(self) -> Bool { @link is "and" | "to" }

// Another number has to follow "and", "to" or "vols 1".
fn Step.is_promised(self) -> Bool {
  @has_joining_word() or (is_plural(@list[0].text) and @list.size == 2)
}

// As in "vol 1, 02", but not "vol 01, 02".
fn Step.is_padded_year(self) -> Bool {
  @rest[0].text.starts_with("0") and not @previous().starts_with("0")
}

// The second "v" in "v1, v2" isn't five, but the one in "I-V 71" is.
fn Step.is_next_label(self) -> Bool {
  [first, next, ..] = @rest else return false
  if first.text != "v" or not @has_singular_label() { return false }
  number = volume_number(next) else return false
  next.marks is "" | "." | ". " or (next.marks == " " and number <= 20)
}

// Whether the list skips ahead to what's a year or a name, as in "vol 1 - 71" or "vol 1, V.
// Gollancz".
fn Step.jumps_out(self, is_volume: fn(Unclear) -> Bool) -> Bool {
  typed = @rest[0].text
  may_be_year = (@number >= 10 and is_digits(typed)) or is_padded(typed)
  may_be_name =
    (typed is "v" | "x" and @link != "-") or (is_digits(@previous()) and not is_digits(typed))
  if not (may_be_year or may_be_name) or small_number(@previous()) == @number - 1 { return false }

  is_short_range = @link == "-" and @rest[0].marks.is_empty() and @number <= 20
  not is_volume(if @is_promised() or is_short_range { :expected(@number) } else { :stray(@number) })
}

// Whether its punctuation isn't a list's, as in "vol 1 (2)", "vol 1/2" or "vol 1, 2.50".
fn Step.is_aside(self) -> Bool {
  marks = @rest[0].marks
  if not are_list_marks(marks) {
    // "vols 1/2/3" keeps to its own punctuation, and "vols 1-2/3" doesn't.
    return @has_singular_label() or marks != @list[@list.size - 1].marks
  }

  // The 2 in "vol 1-2/3" ends a range.
  next = @rest.get(1) else return false
  is_digits(next.text) and (next.marks == "." or (next.marks == "/" and marks != ""))
}

fn are_list_marks(marks: Str) -> Bool {
  signs = unicode.trim(marks)
  signs.is_empty() or signs.ends_with(",") or signs.ends_with(";")
}

// As in "vol 1, I lent it" or "vol 1, Two Sisters".
fn Step.starts_phrase(self, is_volume: fn(Unclear) -> Bool) -> Bool {
  word = clues.next_word(@rest) else return false
  @rest[0].text == "i" or (@has_singular_label() and not is_volume(:before_word("{@number}{word}")))
}

// Whether the tokens start as "2 vols" does, which says how many volumes she has but not which.
pub fn says_how_many(tokens: [Token], is_volume: fn(Unclear) -> Bool) -> Bool {
  [first, label, ..] = tokens else return false
  if small_number(first.text) is none or first.role is :name { return false }
  if not (is_plural(label.text) or label.text is "vol" | "volume") { return false }

  // "'72, Books of Blood" counts nothing.
  if label.text == "books" and yields_to_name(tokens[1..], is_volume) { return false }
  labeled_number(tokens[1..]) is none
    or (is_plural(label.text)
      and (is_lone_pair(tokens[2..], is_volume) or yields_to_name(tokens[2..], is_volume)))
}

// Two digits that start no list, like the year in "2 vols, 72".
fn is_lone_pair(tokens: [Token], is_volume: fn(Unclear) -> Bool) -> Bool {
  number = small_number(tokens[0].text) else return false
  is_two_digits(tokens[0].text)
    and (next_numbers(tokens[1..], number) is none or yields_to_name(tokens[1..], is_volume))
}

// The ends of a range like "II-IV" or "2 to 4" at the start of the tokens. In "2-04" and "02 - IV",
// one of the numbers is a year.
pub fn rising_range(tokens: [Token]) -> (Int, Int)? {
  [from, link, to, ..] = tokens else return none
  if link.text is not "-" | "to" { return none }
  if is_padded(from.text) and not is_two_digits(to.text) { return none }
  if is_padded(to.text) and not is_padded(from.text) { return none }
  (first, last) = (try volume_number(from), try volume_number(to))
  if first < last { (first, last) } else { none }
}

// The number after a word like "vol". "Vol. 1 copy" has one, and "Pan Books, 1 copy" has none.
fn labeled_number(tokens: [Token]) -> Int? {
  [label, number, ..] = tokens else return none
  is_attached = is_singular(label.text) and number.marks.trim() is "" | "."
  if is_attached { named_number(number) } else { volume_number(number) }
}

pub fn volume_number(token: Token) -> Int? {
  if token.role is :plain { small_number(token.text) } else { none }
}

// Where the words around a number call it a volume, only a price or a digit like "(2)" isn't one.
fn named_number(token: Token) -> Int? {
  if token.role is :price | :bracketed { none } else { small_number(token.text) }
}

fn number_after(link: Str, tokens: [Token]) -> Int? {
  [first, second, ..] = tokens else return none
  if first.text == link { small_number(second.text) } else { none }
}
