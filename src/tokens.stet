// Cuts loosely typed text into words, and says which of them are numbers, and of what kind.
import text_search
import unicode
import ./counts

// A word in lower case with no accents, or one of the few signs that mean something.
pub data Token {
  text: Text,
  marks: Text,  // the spaces and other punctuation before it
  role: Role = :plain,
}

// What the text around a token says that it is. Only a plain number can be a volume's.
pub type Role =
  | plain
  | short_year  // as in '02
  | count(counts.Kind)
  | price
  | bracketed  // a digit like "(2)"
  | name       // part of the author's
  | guess
  | hidden  // a number that's been set aside, to see what the line says without it

pub fn tokenize(text: Str) -> List<Token> {
  var tokens = List<Token>(), marks = "", is_in_word = false, follows_letter = false
  for c in text_search.fold(text).chars {
    if sign(c) is some(name) {
      tokens.push(Token { text: name, marks: replace(edit marks, "") })
      is_in_word = false
    } else if unicode.is_letter(c) or unicode.is_digit(c) {
      // "vol2" is two words.
      if not is_in_word or (follows_letter and c.is_digit()) {
        tokens.push(Token { text: "", marks })
      }

      tokens[tokens.size - 1].text.push_char(c)
      marks = ""
      is_in_word = true
    } else {
      marks.push_char(c)
      if c is not '\'' | '’' { is_in_word = false }
    }

    follows_letter = unicode.is_letter(c)
  }

  tokens = with_plain_ranges(with_compounds(tokens))
  for at in 0..tokens.size {
    if is_short_year(tokens[at]) { tokens[at].role = :short_year }
    if counts.is_stated(tokens, at) { tokens[at].role = :count(:stated) }
    if is_bracketed_digit(tokens[at], tokens.get(at + 1)?.marks else marks) {
      tokens[at].role = :bracketed
    }
  }

  mark_prices(edit tokens, marks)
  tokens
}

// Marks the words that may make a shelf line a guess. "I think" is one token, and has no numeral.
pub fn with_guesses(tokens: [Token]) -> List<Token> {
  var marked = List<Token>()
  for token in tokens {
    if token.text == "think" and token.marks.is_blank() and marked.last()?.text == "i" {
      edit last = marked[marked.size - 1]
      last.text = "i think"
      last.role = :guess
    } else if token.text is "maybe" | "perhaps" | "possibly" | "probably" {
      marked.push(Token { ..token, role: :guess })
    } else {
      marked.push(token)
    }
  }

  marked
}

// Cuts a shelf line at its pauses, after each question mark, and before each word like "maybe".
pub fn phrases(tokens: [Token]) -> List<List<Token>> {
  var found = List<List<Token>>()
  for at, token in tokens {
    is_pause = token.marks.chars.any(c => c is ',' | ';' | ':' | '(' | ')' | '[' | ']')
      or (token.text == "-" and not token.marks.is_empty())
      or tokens.get(at - 1)?.text == "?"
    if found.is_empty() or is_pause or token.role is :guess { found.push([]) }
    found[found.size - 1].push(token)
  }

  found
}

// The words that follow the first token, up to a number or any punctuation but an initial's.
pub fn rest_of_phrase(tokens: [Token]) -> [Token] {
  after = tokens[1..]
  end = after.find_where(token => {
    token.marks.trim() is not "" | "." or token.text == "-" or small_number(token.text) is not none
  })

  after[..end else after.size]
}

// Makes one token of "twenty one" or "twenty-one".
fn with_compounds(tokens: [Token]) -> List<Token> {
  var joined = List<Token>(), at = 0
  while at < tokens.size {
    has_hyphen = tokens.get(at + 1) is some(next) and next.text == "-" and next.marks.is_empty()
    end = if has_hyphen { at + 2 } else { at + 1 }
    if tokens.get(end) is some(unit)
        and unit.marks.is_blank()
        and cardinals.has("{tokens[at].text} {unit.text}") {
      joined.push(Token { ..tokens[at], text: "{tokens[at].text} {unit.text}" })
      at = end + 1
    } else {
      joined.push(tokens[at])
      at += 1
    }
  }

  joined
}

// Makes "1-3" of "1--3", "1..3" and "1~3", and "1 to 3" of "1 through 3".
fn with_plain_ranges(tokens: [Token]) -> List<Token> {
  var plain = List<Token>()
  for at, token in tokens {
    previous = plain.last()?.text else ""
    if token.text == "-" and previous == "-" and token.marks.is_empty() { continue }

    follows_number = small_number(previous) is not none
    is_before_number = tokens.get(at + 1) is some(next) and small_number(next.text) is not none
    if follows_number and is_before_number and token.text is "through" | "thru" {
      plain.push(Token { ..token, text: "to" })
    } else if follows_number
        and small_number(token.text) is not none
        and token.marks.trim() is ".." | "..." | "…" | "~" {
      space = if token.marks.ends_with(" ") { " " } else { "" }
      plain.extend([Token { text: "-", marks: space }, Token { ..token, marks: space }])
    } else {
      plain.push(token)
    }
  }

  plain
}

// Marks the figures in "£3", "$1.50", "4,50 €" and "2/-". `ending` is the marks after the last
// token.
fn mark_prices(edit tokens: [Token], ending: Str) {
  var start = 0
  for end in 1..=tokens.size {
    marks = tokens.get(end)?.marks else ending
    if is_between_figures(tokens, end) and marks is "." | "," { continue }

    has_sign = currencies.any(sign => {
      is_before = unicode.trim(tokens[start].marks).ends_with(sign)
        and not (is_between_figures(tokens, start) and leans_back(sign, tokens[start].marks))
      is_after = unicode.trim(marks).starts_with(sign)
        and (not is_between_figures(tokens, end) or leans_back(sign, marks))
      is_before or is_after
    })

    is_shillings = unicode.trim(marks) == "/" and tokens.get(end)?.text == "-"
    if (is_digits(tokens[start].text) and (has_sign or is_shillings))
        or (small_number(tokens[start].text) is not none and is_shillings) {
      for at in start..end { tokens[at].role = :price }
    }

    start = end
  }
}

const currencies: List<Text> = ["£", "$", "€", "¥"]

// Whether the token at `at` and the one before it are both in digits.
fn is_between_figures(tokens: [Token], at: Size) -> Bool {
  0 < at < tokens.size and is_digits(tokens[at - 1].text) and is_digits(tokens[at].text)
}

// A sign between two figures goes with the second, unless it's as in "3€ 1972" or "3 €, 1972".
fn leans_back(sign: Str, marks: Str) -> Bool {
  (marks.starts_with(sign) and marks != sign) or not unicode.trim(marks).ends_with(sign)
}

fn sign(c: Char) -> Str? {
  match c {
    '&' | '+' => "and"
    '-' | '–' | '—' => "-"
    '?' => "?"
    '#' => "no"
    '×' => "×"
    else => none
  }
}

fn is_short_year(token: Token) -> Bool {
  is_two_digits(token.text) and ["'", "’", "‘"].any(apostrophe => token.marks.ends_with(apostrophe))
}

// As in "(2)" or "[2]", which is often a count of copies. `after` is the marks that follow it.
fn is_bracketed_digit(token: Token, after: Str) -> Bool {
  token.text.size == 1
    and is_digits(token.text)
    and unicode.trim(token.marks).last_bytes(1) is "(" | "["
    and unicode.trim(after).first_bytes(1) is ")" | "]"
}

const units = "one two three four five six seven eight nine"
const teens = "ten eleven twelve thirteen fourteen fifteen sixteen seventeen eighteen nineteen"
const tens = "twenty thirty forty"

// Both stop at 49, since "L" is an initial, and "Li" and "Liv" are names.
const cardinals: Map<Text, Int> = numbered(
  "{units} {teens}".words().map(word => copy word)
    + tens.words().list().flat_map(ten => [copy ten] + units.words().map(unit => "{ten} {unit}"))
)

const numerals: Map<Text, Int> = numbered(List.filled_by(49, index => {
  ["", "x", "xx", "xxx", "xl"][(index + 1) / 10]
    + ["", "i", "ii", "iii", "iv", "v", "vi", "vii", "viii", "ix"][(index + 1) % 10]
}))

const ordinals = "first second third fourth fifth sixth seventh eighth ninth tenth eleventh twelfth"
  + " thirteenth fourteenth fifteenth sixteenth seventeenth eighteenth nineteenth twentieth"

fn numbered(names: [Text]) -> Map<Text, Int> {
  Map.of_pairs(List.filled_by(names.size, index => (names[index], index + 1)))
}

// A number that could be a volume's, and so isn't a year.
pub fn small_number(token: Str) -> Int? {
  if token.size <= 3 and token.parse_digits(10) is some(number) { return Int(number) }
  cardinals.get(token) else numerals.get(token)
}

fn position_in(series: Str, token: Str) -> Int? { 1 + try series.words().list().find(token) }

pub fn ordinal(token: Str) -> Int? {
  position_in(ordinals, token) else position_in("1st 2nd 3rd 4th 5th 6th", token)
}

// Nobody counts copies in Roman numerals.
pub fn quantity(token: Str) -> Int? {
  if numerals.has(token) { none } else { small_number(token) }
}

pub fn is_digits(token: Str) -> Bool { token.parse_digits(10) is not none }

pub fn is_two_digits(token: Str) -> Bool { token.size == 2 and is_digits(token) }

// As in "07", which may be a year where "7" can't.
pub fn is_padded(token: Str) -> Bool { is_two_digits(token) and token.starts_with("0") }
