fn shown(text: Str) -> Text { read(text).map(clue => clue.label()).join("|") }

test "case, accents, punctuation and small words don't matter" {
  expect shown("The Winter’s CAFÉ & Other Tales (Pan, '62)") == "winters|cafe|other|tales|pan|62"
  expect shown("Seven Keys - Henry VIII") == "7|keys|henry|8"
  expect shown(" -- ").is_empty()
}

test "a volume may be written in many ways" {
  mark = each("vol 2", "Vol. II", "volume two", "v2", "pt.2", "Book 2", "#2", "second volume")
  expect shown("Road, {mark}, 1963") == "road|volume 2|1963"
}

test "a volume may say how many there are" {
  mark = each("vol 1 of 3", "1 of 3", "part one of three volumes")
  expect shown("Road {mark}") == "road|volume 1 of 3"
}

test "several volumes may be listed" {
  mark = each(
    "vols 1-3",
    "volumes 1, 2 & 3",
    "vol 1 and 2 and 3",
    "vol 1, vol 2, vol 3",
    "v1, v2, v3",
    "v. I, v II & v3",
  )
  expect shown("Road {mark} 1963") == "road|volume 1|volume 2|volume 3|1963"
}

test "other numbers aren't volumes" {
  expect shown("The Jungle Book 1894") == "jungle|book|1894"
  expect shown("Road, 2 vols") == "road|2 vols"
  expect shown("Road vol 1 - 2 copies") == "road|volume 1|2|copies"
  expect shown("The Secret Seven, vol 1") == "secret|7|volume 1"
  expect shown("Road, 1st edition") == "road|1st|edition"
}

test "remarks are kept apart from words" {
  expect read("abr. unabridged?") == [:abridged, :unabridged, :question]
}

test "any text can be read" (text: Text) { _ = read(text) }

test "every way of denying an abridgment says what unabridged does" {
  denial = each("not ", "NOT ", "non-", "non ", "un-", "un ", "not an ", "not the ")
  word = each("abridged", "abr.", "abridgment", "condensed")
  expect read("Road ({denial}{word}), Pan") == read("Road (unabridged), Pan")
  expect read("Forget Me Not{each(" (", ", ", " - ")}{word}").last() == :abridged
}
