// Lines and titles that speak of an abridgment.
import server/scenarios
import ./bibliography
import ./catalog
import ./listings { assorted, listing_of }
import ./main { expect_report }
import ./outcomes { identified }
import ./shelf { identify }

test "a novel's bare title could be a volume or an abridgment of it" {
  expect identified("The Salt Road", assorted) == "1961 1962 1963 1964"
  expect identified("Salt Road, Pan", assorted) == "1962 1963"
  expect identified("Salt Road (abridged)", assorted) == "1964"
  expect identified("Salt Road II", assorted) == "1963"
  expect identified("Salt Road vol 1, Gollancz", assorted) == "1961 1962?"
}

test "a collection is abridged if anything in it is" {
  listing = "work: A\nwork: B\nedition: Tales | 1960 | Pan\ncontains: A\ncontains: B [abridged]"
  expect identified("Tales, abridged\nTales, unabridged", listing) == "1960; 1960?"
}

test "a book that's not abridged isn't the abridgment" {
  expect identified("Salt Road (not abridged)", assorted) == "1961 1962 1963"
}

table Phrase | text: Str {
  title      | "Salt Road"
  misspelled | "Salt Raod"
  year       | "1961"
  publisher  | "Gollancz"
  author     | "Marsh"
  format     | "hardback"
}

test "a line that says it's a part or an abridgment is never surely the whole novel" (
  before: List<Phrase>,
  after: List<Phrase>,
) {
  warning = each("vol 1", "part two", "1 of 2", "first half", "#2", "abridged", "abr.")
  line = (before.map(phrase => phrase.text) + [warning] + after.map(phrase => phrase.text))
  for entry in identify(line.join(", "), bibliography.parse(assorted)) {
    expect not entry.book().surely_has(catalog.Piece { work: 1, extent: :whole })
  }
}

test "a whole book's title may start with a word for an abridgment" {
  listing = listing_of(["Condensed Novels: New Burlesques | 1902 | Pan"])
  expect identified("Condensed Novels\nPan, condensed novles\nNew Burlesques", listing)
    == "1902; 1902; 1902"
  expect identified("Novels\nCondensed Novels (abridged)\nNew Burlesques, abridged", listing)
    == "1902?; 1902?; 1902?"
}

test "a slip in such a title doesn't favor an edition that has an abridgment" {
  listing = """
    work: A
    edition: Condensed Novels | 1901 | Pan
    contains: A
    edition: Condensed Novels | 1902 | Ace
    contains: A [abridged]
    """

  expect identified("Condensed Novles", listing) == "1901 1902"
}

test "a book that's not abridged is the whole novel, and a title may start with Condensed"
    with scenarios {
  expect_report(
    """
      author: Ada Marsh
      work: The Hollow Year
      work: Frost Fair
      edition: The Hollow Year | 1969 | Gollancz
        contains: The Hollow Year
      edition: The Hollow Year | 1972 | Digit
        contains: The Hollow Year [abridged]
      edition: Condensed Novels | 1980 | Faber
        contains: Frost Fair
      """,
    "Hollow Year (not abridged)\nCondensed Novels\n",
    """
      Of 2 works by Ada Marsh: 2 owned, 0 might be owned, 0 lacking.

      SHELF
        1: Hollow Year (not abridged)
            is The Hollow Year | 1969 | Gollancz
        2: Condensed Novels
            is Condensed Novels | 1980 | Faber

      OWNED
        The Hollow Year: whole on line 1
        Frost Fair: whole on line 2

      MIGHT OWN
        (none)

      LACKING
        (none)

      SUGGESTED
        (none)
      """,
  )
}
