// Ranges of volumes, with or without a word like "vols".
import server/scenarios
import ./bibliography
import ./listings { divided_novel, listing_of }
import ./main { expect_report }
import ./outcomes { identified, outcome }
import ./shelf { identify }

test "a range with dots or two hyphens keeps its middle volume" {
  expect outcome("Salt Road vols 1{each("..", "--")}3", divided_novel(3)).novel_status() == :owned
}

test "a range lists the same volumes, whatever joins its ends" {
  catalog = divided_novel(5)
  (usual, others) =
    each(("-", "--|---|..|...|…|~|‐|−"), (" - ", " -- | ~ | ... "), (" to ", " through | thru "))
  for form in ["vols 1@4", "vol 2@5, Pan", "I@IV", "parts 1, 3@5", "vol 1@'71", "vol 1@2 copies"] {
    expected = outcome("Salt Road {form}".replace("@", usual), catalog).headings()
    for link in others.split('|') {
      line = "Salt Road {form}".replace("@", link)
      expect (line, outcome(line, catalog).headings()) == (line, expected)
    }
  }
}

test "a range may run past the last volume, and a publisher's year is no volume" {
  catalog = divided_novel(2)
  expect outcome("Salt Road {each("vol I-V", "I-V", "vol 1-10", "vols 1-30")}", catalog)
      .novel_status()
    == :owned
  expect outcome("Salt Road vol 1, Pan Books, 71", catalog).novel_status() == :lacking
}

test "a rising range straight after a title that has its volumes reads as it would after vols" {
  set_time_limit(120s)
  (printed, title) = each(
    ("Long Tide, Volume #", "Long Tide"),
    ("Long Tide #", "Lnog Tide"),
    ("Tides and Other Stories, Part #", "Tides & other stories"),
    ("Works: At Sea, Volume #", "At Sea"),
    ("Why Me?, Volume #", "Why Me?"),
    ("The Jungle Book, Volume #", "Jungle Book"),
    ("The Power of One, Volume #", "The Power of One"),
    ("Ada Marsh, Volume #", "Ada Marsh"),
  )

  headings = List.filled_by(12, at => "{printed.replace("#", "{at + 1}")} | {1971 + at} | Pan")
  catalog = bibliography.parse(listing_of(headings))
  for range in [
    "II-IV", "1 to 3", "2 - 3", "V..VII", "two through five", "9-12", "03-05", "2-4, 7",
  ] {
    for form in ["@ #", "Pan: @ (#)", "@, #, tatty", "@ #?", "@, maybe #"] {
      line = form.replace("@", title).replace("#", range)
      expected = outcome(form.replace("@", title).replace("#", "vols {range}"), catalog).headings()
      expect (line, outcome(line, catalog).headings()) == (line, expected)
      expect (line, expected.size >= 2) == (line, true)
    }
  }
}

test "any other range is no list of volumes" {
  volumes = [1, 2, 3, 4, 6].map(n => "Long Tide, Volume {n} | {1970 + n} | Pan")
  others = [2, 4].map(n => "More Long Tide, Volume {n} | 1980 | Four Square")
  catalog = bibliography.parse(listing_of(volumes + others))
  ending =
    each(" IV-II", " 4-6", " 6-7", " 71-72", ", Pan, II-IV", " 2-3/-", " 2 - 3 copies", " 2-04")
  for line in ["Long Tide{ending}", "More Long Tide II-IV", "Long Tide II - Four Square"] {
    expect (line, identify(line, catalog).map(entry => entry.volume)) == (line, [none])
  }
}

test "a range that's a title's own isn't cut from it" {
  volumes = [2, 3, 4].map(n => "Long Tide, Volume {n} | {1970 + n} | Pan")
  listing = listing_of(volumes + ["Long Tide II-IV | 1980 | Pan"])
  expect identified("Long Tide II-IV\nLong Tide II-III", listing) == "1980; 1972; 1973"
  expect identified("Long Tide II-III", listing_of(volumes + ["Three | 1990 | Pan"]))
    == "1972; 1973"

  parts = [1, 2].flat_map(n => [2, 3].map(part => "Henry {n}, Part {part} | {1970 + part} | Pan"))
  expect identify("Henry II - 3", bibliography.parse(listing_of(parts))).size == 1
}

const four_volumes = """
  author: Ada Marsh
  work: The Long Tide
  edition: The Long Tide, Volume 1 | 1975 | Pan
    contains: The Long Tide [part 1 of 4]
    stock: 1
  edition: The Long Tide, Volume 2 | 1975 | Pan
    contains: The Long Tide [part 2 of 4]
    stock: 1
  edition: The Long Tide, Volume 3 | 1975 | Pan
    contains: The Long Tide [part 3 of 4]
    stock: 1
  edition: The Long Tide, Volume 4 | 1975 | Pan
    contains: The Long Tide [part 4 of 4]
    stock: 1
  """

test "a range straight after a title keeps its middle" with scenarios {
  expect_report(
    four_volumes,
    "Long Tide II-IV\n",
    """
      Of 1 work by Ada Marsh: 0 owned, 0 might be owned, 1 lacking.

      SHELF
        1: Long Tide II-IV [volume 2]
            is The Long Tide, Volume 2 | 1975 | Pan
        1: Long Tide II-IV [volume 3]
            is The Long Tide, Volume 3 | 1975 | Pan
        1: Long Tide II-IV [volume 4]
            is The Long Tide, Volume 4 | 1975 | Pan

      OWNED
        (none)

      MIGHT OWN
        (none)

      LACKING
        The Long Tide: part 2 of 4 on line 1; part 3 of 4 on line 1; part 4 of 4 on line 1

      SUGGESTED
        1. The Long Tide, Volume 1 | 1975 | Pan
            adds The Long Tide [part 1 of 4], which completes it
        This fills 1 of 1 gap.
      """,
  )
}
