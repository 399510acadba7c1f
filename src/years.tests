// Years in four digits and in two, and telling them from volumes.
import server/scenarios
import ./bibliography
import ./listings { early_novels, listing_of }
import ./main { expect_report }
import ./outcomes { identified, outcome }
import ./shelf { identify }

test "every year fits by its last two digits, and never by one" {
  year = each(1950..2050)
  listing = listing_of(["Tales | {year} | Pan", "Tales | {year + 1} | Pan"])
  digits = (year % 100).zero_pad(2)
  expect identified("Tales '{digits}\nTales {digits}", listing) == "{year}; {year}"
  for other in ["{year % 10}", "'{year % 10}"] {
    expect identified("Tales {other}", listing) == "{year} {year + 1}?"
  }
}

test "the last two digits of a year say just what all four do" {
  set_time_limit(120s)
  year = each(1900, 2000, 2001, 2002, 2003, 2007, 2009, 2010, 1972)
  (first, second, lines) = each(
    ("Winter Tales", "Seven", "Winter Tales @\n@ Winter Tales\nWinter, Pan Books, @\nMarsh @"),
    ("Seven Keys: Dawn", "Two Sisters", "Seven Keys @\n@ Seven Keys\nDawn @\nTwo Sisters @\nPan @"),
    ("Ada Marsh: Early Novels", "Ada Marsh", "Early Novels @\nAda Marsh @\n@ Marsh, Pan"),
    ("Ada Marsh, Volume 1", "Ada Marsh II", "Ada Marsh vol 1 @\nAda Marsh II, @\nMarsh, Pan @"),
    ("The Winter Book", "Henry V", "Winter Book @\nWinter Book, @ (tatty)\nHenry V @"),
    ("Works I", "Works II", "Works II @\nWorks 2, @\nWorks vol 2 @\nWorks I, Pan Books @"),
    ("Works, Volume 5", "Works, Volume 10", "Works V @\nWorks X @\nWorks vols 05, 10, @"),
    ("Road, Volume 1", "Road, Volume 2", "Road vols 1-2, Pan @\nRoad I & II @\nRoad, 2 vols @"),
    ("Road, Volume 1", "Road, Volume 2", "Road vol 1, @\nRoad vol 1 - @\nRoad vol 1, Pan Books, @"),
  )

  headings = [first, second].flat_map(title => {
    ["{title} | {year} | Pan Books", "{title} | 1955 | Pan Books"]
  })

  catalog = bibliography.parse(listing_of(headings))
  for line in lines.lines() {
    expected = outcome(line.replace("@", "{year}"), catalog).findings()
    for apostrophe in ["'", "’", ""] {
      short = line.replace("@", apostrophe + (year % 100).zero_pad(2))

      // A bare 10 may be that volume.
      if second.ends_with("10") and short.ends_with(" 10") { continue }
      expect (short, outcome(short, catalog).findings()) == (short, expected)
    }
  }
}

test "a short year fits an undated edition" {
  listing = listing_of(["Winter Tales | 1972 | Ace", "Winter Tales | n.d. | Ace"])
  expect identified("Winter Tales '72\nWinter Tales 72\nWinter Tales '65", listing)
    == "1972 0; 1972 0; 0"
}

test "a short year after the word Book fits an undated edition" {
  listing = listing_of(["The Jungle Book | n.d. | Pan Books"])
  expect identified("Jungle Book 94\nThe Jungle Book, Pan Books, 72", listing) == "0; 0"
}

test "a short year says what a full one does when some editions are undated" {
  set_time_limit(120s)
  year = each(1900, 2003, 2012, 1922, 1972)
  dates = each("{year}|n.d.", "n.d.", "1955|n.d.")
  titles = ["Winter Tales", "Road, Volume 1", "Road, Volume 2", "Works II"]
  headings = titles.flat_map(title => dates.split('|').map(date => "{title} | {date} | Pan Books"))
  catalog = bibliography.parse(listing_of(headings))
  for line in [
    "Winter Tales @", "@, Winter Tales", "Winter, Pan @", "Road vols 1-2, @", "Works II @",
  ] {
    expected = outcome(line.replace("@", "{year}"), catalog).findings()
    for apostrophe in ["'", ""] {
      short = line.replace("@", apostrophe + (year % 100).zero_pad(2))
      expect (short, outcome(short, catalog).findings()) == (short, expected)
    }
  }
}

test "a volume's number is no year for the other undated volumes" {
  label = each(", Volume", "")
  catalog = bibliography.parse(listing_of([2, 12].map(n => "Works{label} {n} | n.d. | Pan")))
  expect outcome("Works {each("12", "XII")}", catalog).headings()
    == [["Works{label} 12 | n.d. | Pan"]]
  expect outcome("Works 02", catalog).headings() == [["Works{label} 2 | n.d. | Pan"]]
  expect not identify("Works XIII", catalog)[0].is_sure()
}

test "a leading zero may still be a volume's or a title's" {
  headings: List<Text> = [
    "Road, Volume 1 | 1971 | Pan",
    "Road, Volume 2 | 1972 | Pan",
    "Flight 07 Home | 1973 | Studio 04",
    "Works (II) | 1974 | Pan",
    "07 | 1975 | Pan",
  ]

  listing = listing_of(headings)
  expect identified("Road 02\nRoad vol 02\nRoad book 02\nRoad 01 & 02", listing)
    == "1972; 1972; 1972; 1971; 1972"
  expect identified("Flight {each("7", "07")} Home, Studio {each("4", "04")}", listing) == "1973"
  expect identified("Works 02\n07", listing) == "1974; 1975"
}

test "a number that may be the year or a volume never completes a novel" {
  listing = """
    author: Ada Marsh
    work: The Salt Road
    edition: The Salt Road{each(", Volume", "")} 1 | 2002 | Pan Books
    contains: The Salt Road [part 1 of 2]
    edition: The Salt Road{each(", Volume", "")} 2 | 2002 | Pan Books
    contains: The Salt Road [part 2 of 2]
    """

  catalog = bibliography.parse(listing)
  for ending in [" 02", " '02", ", Pan Books 02", ", 02 (Pan)"] {
    expect (ending, outcome("Salt Road vol 1{ending}", catalog).novel_status())
      == (ending, :lacking)
    expect (ending, outcome("Salt Road I\nSalt Road{ending}", catalog).novel_status())
      == (ending, :possible)
  }

  expect outcome("Salt Road vols 01-02", catalog).novel_status() == :owned
}

test "a short year beside the word Books neither counts volumes nor starts a list of them" {
  listing = listing_of(["Books of Blood | 2002 | Sphere", "Seven Keys | 2005 | Pan Books"])
  expect identified("{each("'02", "02", "Sphere 02")}, Books of Blood", listing) == "2002"
  expect identified("Pan Books, 05, Seven Keys", listing) == "2005"
}

test "the year 01 starts no range before a name that starts with a number" {
  listing = listing_of(["Seven Keys | 2001 | Pan", "Winter Tales | 1901 | Four Square"])
  expect identified("01 - Seven Keys\nWinter Tales (01) - Four Square", listing) == "2001; 1901"
}

test "a title keeps its last word before its year, even if it has a volume of that number" {
  listing = listing_of([1, 2].map(n => "The Jungle Book, Volume {n} | {2003 - n} | Pan"))
  expect identified("Jungle Book 02\nThe Jungle Book (01), Pan", listing) == "2002 2001; 2002 2001"
}

test "a year that doesn't fit leaves a title that ends in V in doubt" {
  expect identified("Henry V 89\nHenry V 2 copies", listing_of(["Henry V | 2007 | Pan"]))
    == "2007?; 2007?"
}

test "'07 fits a book of 2007, and a lone 7 doesn't" with scenarios {
  expect_report(
    early_novels,
    "Ada Marsh: Early Novels\nEarly Novels '07\nEarly Novels 7\n",
    """
      Of 3 works by Ada Marsh: 2 owned, 0 might be owned, 1 lacking.

      SHELF
        1: Ada Marsh: Early Novels
            is Ada Marsh: Early Novels | 2007 | Faber
        2: Early Novels '07
            is Ada Marsh: Early Novels | 2007 | Faber
        3: Early Novels 7
            in doubt, perhaps Ada Marsh: Early Novels | 2007 | Faber (doesn't fit: 7)

      OWNED
        The Salt Road: whole on lines 1, 2
        The Hollow Year: whole on lines 1, 2

      MIGHT OWN
        (none)

      LACKING
        Frost Fair

      SUGGESTED
        1. Winter Tales | 1960 | Ace
            adds Frost Fair
        This fills 1 of 1 gap.
      """,
  )
}

const two_printings = """
  author: Ada Marsh
  work: Frost Fair
  work: Low Water
  edition: Winter Tales | 2000 | Ace
    contains: Frost Fair
  edition: Winter Tales | 2009 | Ace
    contains: Low Water
    stock: 1
  """

test "'00 and 00 tell editions apart" with scenarios {
  expect_report(
    two_printings,
    "Winter Tales '00\nWinter Tales, Ace 00\n",
    """
      Of 2 works by Ada Marsh: 1 owned, 0 might be owned, 1 lacking.

      SHELF
        1: Winter Tales '00
            is Winter Tales | 2000 | Ace
        2: Winter Tales, Ace 00
            is Winter Tales | 2000 | Ace

      OWNED
        Frost Fair: whole on lines 1, 2

      MIGHT OWN
        (none)

      LACKING
        Low Water

      SUGGESTED
        1. Winter Tales | 2009 | Ace
            adds Low Water
        This fills 1 of 1 gap.
      """,
  )
}

const volumes_of_2002 = """
  author: Ada Marsh
  work: The Salt Road
  edition: The Salt Road, Volume One | 2002 | Pan
    contains: The Salt Road [part 1 of 2]
    stock: 1
  edition: The Salt Road, Volume Two | 2002 | Pan
    contains: The Salt Road [part 2 of 2]
    stock: 1
  """

test "'02 fits both volumes in a range" with scenarios {
  expect_report(
    volumes_of_2002,
    "Salt Road vols 1-2, Pan '02\n",
    """
      Of 1 work by Ada Marsh: 1 owned, 0 might be owned, 0 lacking.

      SHELF
        1: Salt Road vols 1-2, Pan '02 [volume 1]
            is The Salt Road, Volume One | 2002 | Pan
        1: Salt Road vols 1-2, Pan '02 [volume 2]
            is The Salt Road, Volume Two | 2002 | Pan

      OWNED
        The Salt Road: part 1 of 2 on line 1; part 2 of 2 on line 1

      MIGHT OWN
        (none)

      LACKING
        (none)

      SUGGESTED
        (none)
      """,
  )
}

test "'02 and 02 fit one volume, and aren't the other" with scenarios {
  expect_report(
    volumes_of_2002,
    "Salt Road vol 1, '02\nSalt Road vol 1, 02\n",
    """
      Of 1 work by Ada Marsh: 0 owned, 0 might be owned, 1 lacking.

      SHELF
        1: Salt Road vol 1, '02
            is The Salt Road, Volume One | 2002 | Pan
        2: Salt Road vol 1, 02
            is The Salt Road, Volume One | 2002 | Pan

      OWNED
        (none)

      MIGHT OWN
        (none)

      LACKING
        The Salt Road: part 1 of 2 on lines 1, 2

      SUGGESTED
        1. The Salt Road, Volume Two | 2002 | Pan
            adds The Salt Road [part 2 of 2], which completes it
        This fills 1 of 1 gap.
      """,
  )
}
