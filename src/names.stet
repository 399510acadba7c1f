// How a work or an edition is named exactly, as a bibliography does it.
import text_search
import unicode
import ./catalog { Edition }

// Names that differ only in case, accents, spacing or the shape of an apostrophe have one key.
pub fn key(name: Str) -> Text {
  unicode.words(text_search.fold(name).replace("’", "'")).join(" ")
}

const undated = "n.d."

// Reads "TITLE | YEAR | PUBLISHER" as an edition with no contents.
pub fn parse_heading(heading: Str) -> Edition? {
  [title, date, publisher] = heading.split('|').map(field => unicode.trim(field)) else return none
  if title.is_empty() or publisher.is_empty() { return none }
  if key(date) == undated { return Edition { title, publisher } }
  if date.size != 4 { return none }
  Edition { title, year: try Int.of(try date.parse_digits(10)), publisher }
}

pub fn heading(edition: Edition) -> Text {
  date = if edition.year is some(year) { year.zero_pad(4) } else { copy undated }
  "{edition.title} | {date} | {edition.publisher}"
}

pub fn edition_key(edition: Edition) -> Text { key(heading(edition)) }

expect key("  The  CAFÉ’s Cat ") == "the cafe's cat"
expect parse_heading("Tales|1962| Pan ").map(edition => heading(edition)) == "Tales | 1962 | Pan"
expect parse_heading("Tales | N.D. | Pan").map(edition => heading(edition)) == "Tales | n.d. | Pan"

test "a heading needs all three fields, and a year of four digits" {
  heading = each("Tales", "Tales | 1962", " | 1962 | Pan", "Tales | 1962 |", "Tales | 62 | Pan")
  expect parse_heading(heading) is none
}
