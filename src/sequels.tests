// Titles with a final number, like "Varna II".
import server/scenarios
import ./bibliography
import ./listings { listing_of }
import ./main { expect_report }
import ./outcomes { identified }
import ./shelf { identify }

test "a title with no fellow is never certain without its final number, whatever else the line has" {
  set_time_limit(120s)
  (title, stem) = each(
    ("Varna II", "Varna"),
    ("Varna 2: The Return", "Varna"),
    ("Varna (II)", "Varna"),
    ("Varna - 2", "Varna"),
    ("Varna II, Volume 2", "Varna"),
    ("The Power of One", "Power"),
    ("The Power of One, Volume 1", "The Power"),
    ("Slaughterhouse-Four", "Slaughterhouse"),
    ("Fahrenheit 451", "Fahrenheit"),
  )

  date = each("2001", "2002", "n.d.")
  headings: List<Text> = [
    "{title} | {date} | Four Square",
    "{title.replace("II", "Two")} | {date} | Pan",
    "Return to {stem} | {date} | Pan",
  ]

  catalog = bibliography.parse(listing_of(headings).replace("Ada", "Ida") + "work: {stem}")
  var endings: List<Text> = ["", " '01", " '02", " 2002", ", Four Square", ", I. Marsh", " ×2"]
  if date != "n.d." { endings.push(" {date[2..]}") }
  if title.cut_text(", Volume").1 is some(number) { endings.push(", Volume{number}") }
  for line in endings.map(ending => stem + ending) {
    expect (line, identify(line, catalog).any(entry => entry.is_sure())) == (line, false)
  }

  expect identify(stem, catalog)[0].candidates.map(found => found.has_title)
    == [false, false, false]
  expect identify(title, catalog).all(entry => entry.is_sure())
}

test "a final number may be left off beside a fellow title, and the line could then be either" {
  title = each("Works II", "Works 2: At Sea", "Works (II)")
  fellow = each(
    "Works I",
    "The Works 3: On Land",
    "Works (I)",
    "Works",
    "Works, Volume 1",
    "Works and Other Days",
    "Omnibus: Works",
  )

  expect identified("Works", listing_of(["{title} | 1972 | Pan", "{fellow} | 1971 | Pan"]))
    == "1972 1971"
}

test "a final number that's given in another way isn't left off" {
  listing = listing_of(["Varna II | 1989 | Pan"])
  expect identified("Varna{each(" 2", " Two", " vol 2", ", book two", ", Pan, II")}", listing)
    == "1989"
  expect identified("Varna (2)\nVarna II?", listing) == "1989?; 1989?"
}

test "a novel's title still names a part of it that has a final number" {
  listing = "work: Salt Road\nedition: Salt Road II | 1972 | Pan\ncontains: Salt Road [part 2 of 2]"
  expect identified("Salt Road", listing) == "1972"
}

test "a divided novel's own final number is given by its word, and not by a year" {
  entries = [1, 2].map(n => """
    edition: The Power of One, Volume {n} | {2000 + n} | Pan
    contains: The Power of One [part {n} of 2]
    """)
  listing = "work: The Power of One\n{entries.join("\n")}"
  expect identified("Power '01\nThe Power of One - '02", listing) == "2001?; 2002"
}

test "a title's final numeral isn't taken for its publisher's initial" {
  listing = listing_of(["Henry V | 1972 | V. Gollancz"])
  expect identified("HENRY V (GOLANCZ)\nHenry V, V. Gollancz\nHenry, Gollancz", listing)
    == "1972; 1972; 1972?"
}

const sequels = """
  author: Ada Marsh
  work: Return to Varna
  work: Varna II
  work: The Power of One
  work: Frost Fair
  work: Low Water
  edition: Return to Varna | 1973 | Gollancz
    contains: Return to Varna
    stock: 1
  edition: Varna II | 1989 | Gollancz
    contains: Varna II
  edition: The Power of One | 1980 | Faber
    contains: The Power of One
  edition: Works I | 1990 | Penguin
    contains: Frost Fair
  edition: Works II | 1990 | Penguin
    contains: Low Water
  """

test "a sequel's number can't be left off, though a set's can" with scenarios {
  expect_report(
    sequels,
    "Varna\nPower\nWorks\n",
    """
      Of 5 works by Ada Marsh: 0 owned, 5 might be owned, 0 lacking.

      SHELF
        1: Varna
            in doubt, perhaps Return to Varna | 1973 | Gollancz (only part of the title is given)
            in doubt, perhaps Varna II | 1989 | Gollancz (only part of the title is given)
        2: Power
            in doubt, perhaps The Power of One | 1980 | Faber (only part of the title is given)
        3: Works
            could be Works I | 1990 | Penguin
            could be Works II | 1990 | Penguin

      OWNED
        (none)

      MIGHT OWN
        Return to Varna: perhaps whole on line 1
        Varna II: perhaps whole on line 1
        The Power of One: perhaps whole on line 2
        Frost Fair: perhaps whole on line 3
        Low Water: perhaps whole on line 3

      LACKING
        (none)

      SUGGESTED
        (none)
      """,
  )
}
