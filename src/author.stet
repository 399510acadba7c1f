// The author's name, which heads shelf lists and the titles of collected editions alike.
import unicode
import ./clues
import ./tokens

// The words of the whole name, and those of just its last word.
pub fn names(author: Str) -> List<List<Text>> {
  [clues.words(author), clues.words(last_word(author))].filter(words => not words.is_empty())
}

// Whether the line is the name and nothing else, as in "Ada Marsh", "Marsh" or "Marsh, A.".
pub fn is_whole_line(author: Str, line: Str) -> Bool {
  name = plain_words(author)
  last = plain_words(last_word(author))
  typed = plain_words(line)
  first = name.first() else return false
  if typed == last or typed.join("") == name.join("") { return true }

  typed.size <= name.size
    and last.all(word => typed.has(word))
    and typed.any(word => stands_for(word, first))
    and typed.all(word => name.any(known => stands_for(word, known)))
}

fn last_word(author: Str) -> Str { unicode.words(author).last() else "" }

// These aren't clues, in which the initial "A." is dropped and "I." is a number.
fn plain_words(text: Str) -> List<Text> {
  tokens.tokenize(text).map(token => token.text).filter(word => word is not "-" | "?")
}

fn stands_for(word: Str, known: Str) -> Bool {
  word == known or (word.char_count() == 1 and known.starts_with(word))
}

expect names("Ada Marsh-Lee") == [["ada", "marsh", "lee"], ["marsh", "lee"]]
expect names("").is_empty() and not is_whole_line("", "Marsh")
expect not is_whole_line("Ada Low Marsh", each("Ada", "Low Marsh", "Ada Low", "Ada Marsh, Pan"))
