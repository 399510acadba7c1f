// The words by which a line may give an edition's publisher.
part of profiles

fn publisher_words(edition: Edition) -> List<Text> {
  var words = clues.words(edition.publisher)

  // "NEL" is a publisher, but "VG" is likelier "very good".
  if words.size >= 3 { words.push(initials(words).join("")) }
  words
}

// The words of a name that are likelier a remark's when they're alone: "New", and one or two
// initials, as in "V. Gollancz".
fn weak_words(publisher: Str) -> List<Text> {
  words = clues.words(publisher)
  letters = tokens.tokenize(publisher)
    .filter(token => token.text.size == 1 and token.text[0].is_letter())
    .flat_map(token => clues.words(token.text))
  has_initials = letters.size < min(3, words.size)
  words.filter(word => word == "new" or (has_initials and letters.has(word)))
}

// Whether the clue at `at` is a weak word of the publisher and of nothing else, and is alone. "New"
// needs the name's next word straight after it, and an initial needs any word that isn't weak.
fn Profile.is_stray_word(self, typed: Typed, at: Size) -> Bool {
  word = typed.clues[at].spelling() else return false
  if not @words.weak.has(word) or @words.title.has(word) { return false }
  name = clues.words(@edition.publisher)
  if @words.details.count(known => known == word) > name.count(known => known == word) {
    return false
  }

  if word != "new" {
    return not name.any(known => {
      not @words.weak.has(known) and typed.clues.any(clue => spells(clue, known))
    })
  }

  next = typed.clues.get(at + 1) else return true
  for place in 1..name.size {
    if name[place - 1] == word and spells(next, name[place]) { return false }
  }

  true
}
