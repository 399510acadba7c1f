// The author's name, which heads shelf lists and the titles of collected editions alike.
import unicode
import ./clues
import ./tokens { Token }
import ./typos

pub type Name {
  forms: List<List<Text>>,  // the words that a title has for each usual form
  spellings: List<Text>,    // those forms as they're typed, run together
  words: List<Text>,        // from the first name to the surname
  last: List<Text>,         // the last word, which is two for "Marsh-Lee"
}

pub fn Name.new(author: Str) -> Name {
  words = in_order(author)
  first = words.first() else return Name { forms: [], spellings: [], words: [], last: [] }
  last = words[words.size - 1]
  last_given = words[..words.size - 1].find_last_where(word => not is_particle(word))
  surname = words[(last_given else -1) + 1..].join(" ")
  endings = List.filled_by(words.size, at => words[at..].join(" "))
  bare = endings + ["{first} {surname}", copy author.cut(',').0]
  forms = bare + bare.map(form => "{form} Jr") + [author]
  Name {
    forms: Set.of(forms.map(form => clues.words(form))).filter(form => not form.is_empty()).keys(),
    spellings: forms.map(form => plain_words(form).join("")),
    words: plain_words(words.join(" ")),
    last: plain_words(last),
  }
}

// The words of "Vonnegut, Kurt, Jr. (1922-2007)" are "Kurt" and "Vonnegut".
fn in_order(author: Str) -> List<Text> {
  (surname, given) = author.cut('(').0.cut(',')
  unicode.words("{given else ""} {surname}".replace(",", " "))
    .filter(word => not is_suffix(plain_words(word).join("")) and not word[0].is_digit())
    .map(word => copy word)
}

fn is_suffix(word: Str) -> Bool { word is "jr" | "sr" }

fn is_particle(word: Str) -> Bool {
  word.lower_ascii() is "le" | "la" | "de" | "du" | "di" | "da" | "del" | "van" | "von" | "der"
    | "st."
}

// Whether the line is the name and nothing else, as in "Ada Marsh", "Marsh" or "Marsh, A.".
pub fn Name.is_whole_line(self, line: Str) -> Bool { @is_spelled_by(plain_words(line)) }

fn Name.is_spelled_by(self, words: [Text]) -> Bool {
  first = @words.first() else return false
  if @spellings.has(words.join("")) { return true }

  // It takes the first name to show that "Mrash" is a slip, since "March" may be a title.
  may_slip = words.has(first) and not @last.all(word => words.has(word))
  typed = words.filter(word => not is_suffix(word)).map(word => {
    if may_slip and word != first {
      @last.first_where(known => is_near(word, known)) else word
    } else {
      word
    }
  })

  initials = @words[..@words.size - @last.size].map(word => "{word.char_list()[0]}").join("")
  typed.size <= @words.size
    and @last.all(word => typed.has(word))
    and typed.any(word => stands_for(word, first) or word == initials)
    and typed.all(word => word == initials or @words.any(known => stands_for(word, known)))
}

// The line's tokens, with those of the name marked wherever it stands.
pub fn Name.marked_in(self, line: [Token]) -> List<Token> {
  var found = copy line
  for (start, end) in @places_in(found) {
    for at in start..end { found[at].role = :name }
  }

  found
}

// The usual forms, and any other that this title has, like "H. G. Wells".
pub fn Name.forms_with(self, title: Str) -> List<List<Text>> {
  found = tokens.tokenize(title)
  var forms = copy @forms
  for (start, end) in @places_in(found) {
    form = clues.words(found[start..end].map(token => token.marks + token.text).join(""))
    if not form.is_empty() { forms.push_unique(form) }
  }

  forms
}

// Where each mention of the name starts and ends.
fn Name.places_in(self, line: [Token]) -> List<(Size, Size)> {
  var places = List<(Size, Size)>()
  for start in 0..line.size {
    if places.last() is some((_, end)) and start < end { continue }

    // Each word may have a hyphen after it.
    for end in reverse start + 1..=min(start + 2 * @words.size, line.size) {
      if @hangs_together(line[start..end])
          and not is_cut_from_list(line, start, end)
          and @is_spelled_by(without_signs(line[start..end])) {
        places.push((start, end))
        break
      }
    }
  }

  places
}

// Whether the punctuation is a name's. Only a surname that comes first has a comma after it.
fn Name.hangs_together(self, phrase: [Token]) -> Bool {
  is_turned_round = not stands_for(phrase[0].text, @words[0])
  for at, token in phrase {
    if token.text == "?" { return false }
    if token.text == "-" and not (0 < at < phrase.size - 1 and token.marks is "" | ".") {
      return false
    }

    if at == 0 or token.marks.trim() is "" | "." { continue }
    is_after_surname = is_turned_round and @last.last() == phrase[at - 1].text
    if not (is_after_surname and token.marks.trim() == ",") { return false }
  }

  true
}

// Whether an initial at either end is really a numeral, as in "vols I-V Woolf" or "Marsh, I & II".
fn is_cut_from_list(line: [Token], start: Size, end: Size) -> Bool {
  ends_list = tokens.small_number(line[start].text) is not none
    and start > 0
    and (line[start].marks.is_empty() or line[start - 1].text is "and" | "to")
  starts_list = tokens.small_number(line[end - 1].text) is not none
    and line.get(end) is some(next)
    and not next.marks.starts_with(".")
  ends_list or starts_list
}

// These aren't clues, in which the initial "A." is dropped and "I." is a number.
fn plain_words(text: Str) -> List<Text> { without_signs(tokens.tokenize(text)) }

fn without_signs(phrase: [Token]) -> List<Text> {
  phrase.map(token => token.text).filter(word => word is not "-" | "?")
}

fn stands_for(word: Str, known: Str) -> Bool {
  word == known or (word.char_count() == 1 and known.starts_with(word))
}

fn is_near(word: Str, known: Str) -> Bool {
  typos.count(word.char_list(), known.char_list()) is not none
}

expect Name("Ada Marsh-Lee").forms.map(form => form.join(" "))
  == ["ada marsh lee", "marsh lee", "ada marsh lee jr", "marsh lee jr"]

expect Name("").forms.is_empty() and not Name("").is_whole_line("Marsh")

expect not Name("Ada Low Marsh").is_whole_line(each("Ada", "Low", "Ada Low", "Ada Marsh, Pan"))
expect Name("Ada Low Marsh").is_whole_line("Low Marsh")

expect Name("William Williams").is_whole_line("Williams, William")
expect not Name("Ada Low Marsh").is_whole_line("March, Ada Marsh")
