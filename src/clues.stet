// Turns loosely typed text into the clues that identify a book. Titles are read in the same way, so
// that "Vol. II" on a shelf list meets "Volume Two" in a bibliography.
import ./counts
import ./tokens {
  Token, is_digits, is_padded, is_two_digits, rest_of_phrase, small_number, tokenize,
}
import ./volumes { Unclear, Volume, volume_number }

// A word is in lower case with no accents, and a small number is a word in digits. A number like 07
// keeps its zero here, but is spelled without it. Only a `word` can be a volume's bare number.
pub type Clue =
  | word(Text)
  | non_volume(Text)  // a number that's no volume, but may be the year or a word of the title
  | unrelated(Text)   // a number that fits no edition, like the 1 of "vol 2, 1 signed"
  | price(Text)
  | bracketed(Text)  // a digit like "(2)"
  | name(Text)       // part of the author's
  | guess(Text)      // a word like "maybe", which only a shelf line has
  | volume(Volume)
  | abridged
  | unabridged
  | question

pub fn Clue.spelling(self) -> Str? {
  match self {
    :word(word) | :non_volume(word) | :price(word) | :bracketed(word) | :name(word) =>
      unpadded(word)
    :guess(word) => if word == "i think" { "1think" } else { word }  // as a title spells it
    else => none
  }
}

pub fn Clue.is_guess_mark(self) -> Bool { self is :guess(_) | :question }

// A number with no word like "vol" before it, and nothing to say that it's no volume.
pub fn Clue.bare_number(self) -> Int? {
  if self is :word(word) { small_number(word) } else { none }
}

// The two digits of a number like 07.
pub fn Clue.padded(self) -> Str? {
  match self {
    :word(word) | :non_volume(word) if is_padded(word) => word
    else => none
  }
}

fn unpadded(word: Str) -> Str {
  if is_padded(word) { word[1..] } else { word }
}

pub fn Clue.label(self) -> Text {
  match self {
    :word(word) | :non_volume(word) | :price(word) | :bracketed(word) | :name(word) =>
      unpadded(word)
    :unrelated(word) | :guess(word) => word
    :volume(Volume { number, total: some(total), .. }) => "volume {number} of {total}"
    :volume(volume) => "volume {volume.number}"
    :abridged => "abridged"
    :unabridged => "unabridged"
    :question => "?"
  }
}

pub fn volumes_in(found: [Clue]) -> List<Volume> {
  found.filter_map(clue => if clue is :volume(volume) { volume } else { none })
}

// Reads a title or a name.
pub fn read(text: Str) -> List<Clue> { read_by(:printed, tokenize(text)) }

// Reads a shelf line as far as that can be done without knowing the editions.
pub fn read_plainly(tokens: [Token]) -> List<Clue> { read_by(:plain, tokens) }

pub fn read_by(policy: volumes.Policy, tokens: [Token]) -> List<Clue> {
  read_with(tokens, unclear => volumes.is_volume_by(policy, unclear))
}

pub fn read_with(tokens: [Token], is_volume: fn(Unclear) -> Bool) -> List<Clue> {
  var clues = List<Clue>(), at = 0
  while at < tokens.size {
    if volumes.mention_at_start(tokens[at..], is_volume) is some(mention) {
      for volume in mention.volumes() { clues.push_unique(:volume(volume)) }
      at += mention.size
    } else if volumes.says_how_many(tokens[at..], is_volume) {
      // "2 vols" doesn't say which volumes, and mustn't be taken for volume 2.
      clues.push(:word("{tokens[at].text} {tokens[at + 1].text}"))
      at += 2
    } else if denies_abridgment(tokens[at..]) is some(used) {
      clues.push(:unabridged)
      at += used
    } else {
      clue = read_token(tokens[at])
      if is_bare_year(tokens[at], is_volume) {
        clues.push(:non_volume(tokens[at].text))
      } else if clue is some(found) {
        clues.push(found)
      }

      at += 1
    }
  }

  clues
}

pub fn words(text: Str) -> List<Text> { spellings(read(text)) }

pub fn spellings(found: [Clue]) -> List<Text> { found.filter_map(clue => copy try clue.spelling()) }

pub fn read_token(token: Token) -> Clue? {
  match token.text {
    "the" | "a" | "an" | "and" | "of" | "-" | "×" => none
    "abridged" | "abridgment" | "abridgement" | "abr" | "condensed" => :abridged
    "unabridged" => :unabridged
    "?" => :question
    else => match token.role {
      :plain => :word(word_for(token.text))
      :short_year => :non_volume(word_for(token.text))
      :count(kind) if counts.may_fit_an_edition(kind, token.text) =>
        :non_volume(word_for(token.text))
      :count(_) | :hidden => :unrelated(word_for(token.text))
      :price => :price(word_for(token.text))
      :bracketed => :bracketed(token.text)
      :name => :name(word_for(token.text))
      :guess => :guess(token.text)
    }
  }
}

// Reads "not abridged", "un-abridged" or "not an abridgment". Returns how many tokens it took.
fn denies_abridgment(tokens: [Token]) -> Size? {
  [denial, next, ..] = tokens else return none
  if denial.text is not "not" | "non" | "un" or not next.marks.is_blank() { return none }
  is_link = next.text is "an" | "the" or (next.text == "-" and next.marks.is_empty())
  at: Size = if is_link { 2 } else { 1 }
  if read_token(try tokens.get(at)) is some(:abridged) { at + 1 } else { none }
}

fn is_bare_year(token: Token, is_volume: fn(Unclear) -> Bool) -> Bool {
  is_two_digits(token.text)
    and volume_number(token) is some(number)
    and not is_volume(:lone(number))
}

pub fn word_for(token: Str) -> Text {
  if small_number(token) is some(number) and not is_padded(token) { "{number}" } else { copy token }
}

// The first word after the first token, within its phrase.
pub fn next_word(tokens: [Token]) -> Text? {
  for token in rest_of_phrase(tokens) {
    if read_token(token) is some(:word(word)) { return word }
  }

  none
}

// Words that people add to a list of books, and that say nothing about what's in one.
const filler_list = """
  paperback pb pbk hardback hardcover hb hbk hc softcover cloth signed inscribed copy used jr
  edition ed edn first 1st reprint reprinted printing published publisher publishers pub
  books press ltd inc co by in with dust jacket dj dustjacket fine good worn novel ex library only teh
  """

const fillers: Set<Text> = Set.of(filler_list.words().map(word => copy word))

pub fn is_filler(word: Str) -> Bool { fillers.has(word) }
