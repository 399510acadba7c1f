// Prices, and digits alone in brackets, which are read alike.
import server/scenarios
import ./bibliography
import ./listings { assorted, divided_novel, listing_of, two_volumes }
import ./main { expect_report }
import ./outcomes { identified, outcome }
import ./shelf { identify }

test "a price after two volumes isn't the third" {
  expect outcome("Salt Road vols 1-2, £3", divided_novel(3)).novel_status() == :lacking
}

test "a price is neither a volume nor a year" {
  expect identified("Salt Road, £2\nWinter Tales, $52", assorted)
    == "1961 1962 1963 1964?; 1951 1952 1953?"
}

test "a price puts a line in doubt, and changes nothing about which books it could be" {
  set_time_limit(120s)
  label = each(", Volume", "")
  volumes = [1, 2, 3].map(n => "Road{label} {n} | {2000 + n} | Pan Books")
  catalog = bibliography.parse(listing_of(volumes + ["Road | 1950 | Pan Books"]))
  price = each("£3", "$ 2", "€1", "3€", "2 €", "£50", "£1.50", "$4.02", "4,50 €", "¥3")
  for book in ["", " vol 1", " vols 1", " vols 1-2", " I & II", " parts 2, 3", ", Pan Books"] {
    expected = outcome("Road{book}", catalog).headings()
    for link in [" ", ", ", " - ", " (", " & "] {
      for line in ["Road{book}{link}{price}", "{price}{link}Road{book}"] {
        expect (line, outcome(line, catalog).headings()) == (line, expected)
        expect (line, identify(line, catalog).any(entry => entry.is_sure())) == (line, false)
      }
    }
  }
}

test "a title may have a price of its own" {
  listing =
    listing_of(["The $30,000 Bequest | 1906 | Pan", "Tales and Other £5 Notes | 1907 | Pan"])
  expect identified("$30,000 Bequest\n30,000 Bequest\nTales & other £5 notes", listing)
    == "1906; 1906; 1907"
}

const counts_and_prices: List<Text> = [
  "(#)", "[#]", "( # )", "#/-", "(#/-)", "# /-", "#/–", "0#/-", "£#",
]

test "a digit in brackets or a price in shillings reads just as a price in pounds does" {
  set_time_limit(120s)
  label = each(", Volume", "")
  volumes = [1, 2, 3].map(n => "Road{label} {n} | {2000 + n} | Pan Books")
  catalog = bibliography.parse(listing_of(volumes + ["Road | 1950 | Pan Books"]))
  digit = each("1", "2", "3", "7")
  for book in ["", " vol 1", " vols 1-2", " I &", " vols 1 to", ", Pan Books", " vol", " no."] {
    for form in ["Road{book} @", "Road{book}, @, Pan", "Road{book} @ of 3", "@ Road{book}"] {
      pounds = form.replace("@", "£{digit}")
      for figure in counts_and_prices {
        line = form.replace("@", figure.replace("#", digit))
        expect (line, outcome(line, catalog).doubts()) == (line, outcome(pounds, catalog).doubts())
      }
    }
  }
}

test "no count or price completes a novel, wherever it stands and however the volumes are titled" {
  set_time_limit(120s)
  title = each("Road, Volume 2", "Road II", "Road", "Road (2)", "Road: Two Sisters", "Two Roads")
  catalog = bibliography.parse("""
    work: Road
    edition: Setting Out | 1971 | Pan
    contains: Road [part 1 of 2]
    edition: Road | 1970 | Pan
    contains: Road [abridged]
    edition: {title} | 1971 | Pan
    contains: Road [part 2 of 2]
    """)

  for figure in counts_and_prices + ["two/-", "II/-", "1.2/-"] {
    if title == "Road (2)" and figure is "(#)" | "[#]" | "( # )" { continue }
    for form in ["Road @", "Road vol @", "Road @ of 2", "Road 1-@", "@ Sisters", "@ Roads"] {
      file = "Setting Out\n{form.replace("@", figure.replace("#", "2"))}"
      expect (file, outcome(file, catalog).novel_status()) != (file, :owned)
    }
  }
}

test "a title may have a digit in brackets, or shillings, of its own" {
  title = each("Works (#)", "Works [#]", "Works (#): At Sea", "Tales for #/-", "The #/- Novels")
  listing = listing_of([1, 2].map(n => "{title.replace("#", "{n}")} | {1970 + n} | Pan"))
  expect identified(title.replace("#", "2"), listing) == "1972"
}

test "digits that each have their own brackets are no list of volumes" {
  expect outcome("Salt Road vols (1) (2) (3)", divided_novel(3)).novel_status() == :possible
}

test "other numbers in brackets are still volumes and years" {
  expect identified(
    "Salt Road {each("(vol 2)", "(II)", "[two]", "(2, Pan)", "(#2)", "2")}",
    assorted,
  ) == "1963"
  expect identified("Winter Tales (52)\nWinter Tales ['52]", assorted) == "1952; 1952"
}

test "a digit in brackets, or shillings, don't complete a novel" with scenarios {
  expect_report(
    two_volumes,
    "Salt Road vol 1\nSalt Road (2)\nSalt Road 2/-\n",
    """
      Of 1 work by Ada Marsh: 0 owned, 1 might be owned, 0 lacking.

      SHELF
        1: Salt Road vol 1
            is The Salt Road, Volume One | 1971 | Pan
        2: Salt Road (2)
            in doubt, perhaps The Salt Road, Volume One | 1971 | Pan (doesn't fit: 2)
            in doubt, perhaps The Salt Road, Volume Two | 1971 | Pan (doesn't fit: 2)
        3: Salt Road 2/-
            in doubt, perhaps The Salt Road, Volume One | 1971 | Pan (doesn't fit: 2)
            in doubt, perhaps The Salt Road, Volume Two | 1971 | Pan (doesn't fit: 2)

      OWNED
        (none)

      MIGHT OWN
        The Salt Road: part 1 of 2 on line 1; perhaps part 1 of 2 on lines 2, 3; perhaps part 2 of 2 on lines 2, 3

      LACKING
        (none)

      SUGGESTED
        (none)
      """,
  )
}

test "a volume or a numeral in brackets does" with scenarios {
  expect_report(
    two_volumes,
    "Salt Road (vol 1)\nSalt Road (II)\n",
    """
      Of 1 work by Ada Marsh: 1 owned, 0 might be owned, 0 lacking.

      SHELF
        1: Salt Road (vol 1)
            is The Salt Road, Volume One | 1971 | Pan
        2: Salt Road (II)
            is The Salt Road, Volume Two | 1971 | Pan

      OWNED
        The Salt Road: part 1 of 2 on line 1; part 2 of 2 on line 2

      MIGHT OWN
        (none)

      LACKING
        (none)

      SUGGESTED
        (none)
      """,
  )
}
