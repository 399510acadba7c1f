// The author's name, which heads shelf lists and the titles of collected editions alike.
import unicode
import ./clues
import ./tokens

pub type Name {
  pub readonly forms: List<List<Text>>,  // the words that a title has for each usual form
  spellings: List<Text>,                 // those forms as they're typed, run together
  words: List<Text>,                     // from the first name to the surname
  last: List<Text>,                      // the last word, which is two for "Marsh-Lee"
}

pub fn Name.new(author: Str) -> Name {
  words = in_order(author)
  first = words.first() else return Name { forms: [], spellings: [], words: [], last: [] }
  last = words[words.size - 1]
  last_given = words[..words.size - 1].find_last_where(word => not is_particle(word))
  surname = words[(last_given else -1) + 1..].join(" ")
  bare: List<Text> = [words.join(" "), "{first} {surname}", surname, last, author.cut(',').0]
  forms = bare + bare.map(form => "{form} Jr") + [author]
  Name {
    forms: Set.of(forms.map(form => clues.words(form))).filter(form => not form.is_empty()).keys(),
    spellings: forms.map(form => plain_words(form).join("")),
    words: plain_words(words.join(" ")),
    last: plain_words(last),
  }
}

// The words of "Vonnegut, Kurt, Jr. (1922-2007)" are "Kurt" and "Vonnegut".
fn in_order(author: Str) -> List<Text> {
  (surname, given) = author.cut('(').0.cut(',')
  unicode.words("{given else ""} {surname}".replace(",", " "))
    .filter(word => not is_suffix(plain_words(word).join("")) and not word[0].is_digit())
    .map(word => copy word)
}

fn is_suffix(word: Str) -> Bool { word is "jr" | "sr" }

fn is_particle(word: Str) -> Bool {
  word.lower_ascii() is "le" | "la" | "de" | "du" | "di" | "da" | "del" | "van" | "von" | "der"
    | "st."
}

// Whether the line is the name and nothing else, as in "Ada Marsh", "Marsh" or "Marsh, A.".
pub fn Name.is_whole_line(self, line: Str) -> Bool {
  first = @words.first() else return false
  if @spellings.has(plain_words(line).join("")) { return true }

  typed = plain_words(line).filter(word => not is_suffix(word))
  typed.size <= @words.size
    and @last.all(word => typed.has(word))
    and typed.any(word => stands_for(word, first))
    and typed.all(word => @words.any(known => stands_for(word, known)))
}

// These aren't clues, in which the initial "A." is dropped and "I." is a number.
fn plain_words(text: Str) -> List<Text> {
  tokens.tokenize(text).map(token => token.text).filter(word => word is not "-" | "?")
}

fn stands_for(word: Str, known: Str) -> Bool {
  word == known or (word.char_count() == 1 and known.starts_with(word))
}

expect Name("Ada Marsh-Lee").forms.map(form => form.join(" "))
  == ["ada marsh lee", "marsh lee", "ada marsh lee jr", "marsh lee jr"]

expect Name("").forms.is_empty() and not Name("").is_whole_line("Marsh")

expect not Name("Ada Low Marsh")
  .is_whole_line(each("Ada", "Low Marsh", "Ada Low", "Ada Marsh, Pan"))
