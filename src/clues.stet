// Turns loosely typed text into the clues that identify a book. Titles are read in the same way, so
// that "Vol. II" on a shelf list meets "Volume Two" in a bibliography.
import text_search
import unicode

pub data Volume { number: Int, total: Int? = none }

// A word is in lower case with no accents, and a small number is a word in digits.
pub type Clue = word(Text) | volume(Volume) | abridged | unabridged | question

pub fn Clue.label(self) -> Text {
  match self {
    :word(word) => word
    :volume(Volume { number, total: some(total) }) => "volume {number} of {total}"
    :volume(volume) => "volume {volume.number}"
    :abridged => "abridged"
    :unabridged => "unabridged"
    :question => "?"
  }
}

pub fn read(text: Str) -> List<Clue> {
  tokens = tokenize(text)
  var clues = List<Clue>(), at = 0
  while at < tokens.size {
    if read_volumes(tokens[at..]) is some((volumes, used)) {
      for volume in volumes { clues.push_unique(:volume(volume)) }
      at += used
    } else if counts_volumes(tokens[at..]) {
      // "2 vols" doesn't say which volumes, and mustn't be taken for volume 2.
      clues.push(:word("{tokens[at]} {tokens[at + 1]}"))
      at += 2
    } else {
      if read_token(tokens[at]) is some(clue) { clues.push(clue) }
      at += 1
    }
  }

  clues
}

pub fn words(text: Str) -> List<Text> {
  read(text).filter_map(clue => if clue is :word(word) { word } else { none })
}

fn read_token(token: Str) -> Clue? {
  match token {
    "the" | "a" | "an" | "and" | "of" | "-" => none
    "abridged" | "abridgment" | "abridgement" | "abr" | "condensed" => :abridged
    "unabridged" => :unabridged
    "?" => :question
    else => :word(if small_number(token) is some(number) { "{number}" } else { copy token })
  }
}

// Returns words, and the few signs that mean something.
fn tokenize(text: Str) -> List<Text> {
  var spaced = "", follows_letter = false
  for c in text_search.fold(text).chars {
    match c {
      '\'' | '’' => {}
      '&' | '+' => spaced.add(" and ")
      '-' | '–' | '—' => spaced.add(" - ")
      '?' => spaced.add(" ? ")
      '#' => spaced.add(" no ")
      else => {
        if follows_letter and c.is_digit() { spaced.push(' ') }  // as in "vol2"
        spaced.push_char(if unicode.is_letter(c) or unicode.is_digit(c) { c } else { ' ' })
      }
    }

    follows_letter = unicode.is_letter(c)
  }

  spaced.words().map(word => copy word)
}

const cardinals = "one two three four five six seven eight nine ten eleven twelve thirteen"
  + " fourteen fifteen sixteen seventeen eighteen nineteen twenty"

const numerals = "i ii iii iv v vi vii viii ix x xi xii xiii xiv xv xvi xvii xviii xix xx"

// A number that could be a volume's, and so isn't a year.
pub fn small_number(token: Str) -> Int? {
  if token.size <= 3 and token.parse_digits(10) is some(number) { return Int(number) }
  position_in(cardinals, token) else position_in(numerals, token)
}

fn position_in(series: Str, token: Str) -> Int? { 1 + try series.words().list().find(token) }

fn ordinal(token: Str) -> Int? {
  position_in("first second third fourth fifth sixth", token)
    else position_in("1st 2nd 3rd 4th 5th 6th", token)
}

fn is_singular(token: Str) -> Bool {
  token is "volume" | "vol" | "v" | "part" | "pt" | "book" | "bk" | "no"
}

fn is_plural(token: Str) -> Bool { token is "volumes" | "vols" | "parts" | "pts" | "books" }

fn counts_volumes(tokens: [Text]) -> Bool {
  [first, second, ..] = tokens else return false
  small_number(first) is not none
    and (is_plural(second) or second is "vol" | "volume")
    and read_volumes(tokens[1..]) is none
}

// Reads "vol 2", "part 1 of 3", "1 of 3", "second volume", "I & II" or "vols 1-3, 5" at the start
// of the tokens. Returns the volumes, and how many tokens they took.
fn read_volumes(tokens: [Text]) -> (List<Volume>, Size)? {
  [first, second, ..] = tokens else return none
  var numbers = List<Int>(), at = 2
  is_bare_list = small_number(first) == 1 and starts_list(tokens[1..])
  if is_singular(first) or is_plural(first) or is_bare_list {
    if is_bare_list { at = 1 }
    numbers.push(try small_number(tokens[at - 1]))
    while next_numbers(tokens[at..], numbers[numbers.size - 1], not is_singular(first))
        is some(more) {
      numbers.extend(more.0)
      at += more.1
    }
  } else if second is "volume" | "vol" | "part" | "half" {
    numbers.push(try ordinal(first))
  } else if number_after("of", tokens[1..]) is not none {
    numbers.push(try small_number(first))
    at = 1
  } else {
    return none
  }

  total = number_after("of", tokens[at..])
  if total is not none { at += 2 }
  if total is not none and tokens.get(at) is some(next) and is_plural(next) { at += 1 }
  (numbers.map(number => Volume { number, total }), at)
}

fn starts_list(tokens: [Text]) -> Bool {
  (number_after("and", tokens) else number_after("-", tokens)) is some(number) and number > 1
}

// Continues a list of volumes. After "vol 1", only "and" does, since "vol 1 - 2 copies" is no list.
fn next_numbers(tokens: [Text], previous: Int, is_list: Bool) -> (List<Int>, Size)? {
  if number_after("and", tokens) is some(number) { return ([number], 2) }
  if not is_list { return none }
  if (number_after("-", tokens) else number_after("to", tokens)) is some(last) and last > previous {
    return (List.filled_by(last - previous, step => previous + step + 1), 2)
  }

  ([try small_number(try tokens.first())], 1)
}

fn number_after(link: Str, tokens: [Text]) -> Int? {
  [first, second, ..] = tokens else return none
  if first == link { small_number(second) } else { none }
}
