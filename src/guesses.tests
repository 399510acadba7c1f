// Lines with a question mark or a word like "maybe".
import random
import server/scenarios
import ./bibliography
import ./collectors { Printings }
import ./listings { assorted, listing_of, two_volumes }
import ./main { expect_report }
import ./outcomes { identified, outcome }
import ./shelf { identify }

// Ways to mark the @ as a guess.
const guess_marks: List<Text> = [
  "@?", "@ (?)", "maybe @", "Perhaps @", "@, possibly", "probably @", "@ I think", "I think @",
]

test "a guess is in doubt for just the editions that its title and its volume could be" {
  (book, years) = each(
    ("Winter Tales", "1951 1952 1953?"),
    ("Wintre Tales, second printing", "1951 1952 1953?"),
    ("More Winter Tales", "1954?"),
    ("Light Tales", "1956?"),
    ("Winter", "1951 1952 1953 1954?"),
    ("Winter, tatty", "1951 1952 1953 1954?"),
    ("Salt Road, Pan", "1961 1962 1963 1964?"),
    ("Salt Road II", "1963?"),
    ("Salt vol 1", "1962?"),
    ("Salt Road vols 1-2", "1962?; 1963?"),
    ("Summer Tales", "?"),
    ("Moby-Dick", "?"),
    ("Ada Marsh", "?"),
  )

  for mark in guess_marks {
    for detail in ["Ace", "1999", "'99", "Corgi", "tatty"] {
      line = "{book} ({mark.replace("@", detail)})"
      expect (line, identified(line, assorted)) == (line, years)
    }
  }
}

test "a guess keeps each edition that the line allows without its mark, or without what's guessed" (
  drawn: Printings,
  seed: u64,
) {
  set_time_limit(120s)
  printings = collectors.with_namesakes(drawn)
  catalog = bibliography.parse(collectors.listing_of(printings))
  var rng = random.new(seed), details: List<Text> = ["abridged", "unabridged", "1899", "'99"]
  for printing in printings {
    details.extend([printing.publisher.full, printing.publisher.loose, "{printing.year else 1950}"])
  }

  for printing in printings {
    first_word = printing.title.full.trim_prefix("The ").cut(' ').0
    for known in [printing.loose_line(edit rng).cut_text("//").0, printing.title.full, first_word] {
      detail = details[rng.below(details.size)]
      link = [", ", " - ", " ("][rng.below(3)]
      line = known + link + guess_marks[rng.below(guess_marks.size)].replace("@", detail)
      allowed = outcome("{known}\n{known}{link}{detail}", catalog).headings().join([])
      kept = outcome(line, catalog).headings().join([])
      lost = allowed.filter(heading => not kept.has(heading))
      expect lost.map(heading => "{line} loses {heading}") == []
      expect (line, identify(line, catalog).any(entry => entry.is_sure())) == (line, false)
    }
  }
}

test "a volume's number is only a guess if it's the only one, and is followed by the question mark" {
  (first, second) = each(
    ("Works, Volume 1", "Works, Volume 2"),
    ("Works I", "Works II"),
    ("Ada Marsh, Volume 1", "Ada Marsh, Volume 2"),
  )

  listing = listing_of(["{first} | 1971 | Pan", "{second} | 1972 | Pan"])
  title = first.cut(',').0.trim_suffix(" I")
  for number in ["vol 2", "II", "(second volume)"] {
    expect identified("{title} {number}?\n{title} {number}, Pan?\n{title} {number} maybe", listing)
      == "1971 1972?; 1972?; 1972?"
  }

  expect identified("{title} vols 1-2?", listing) == "1971?; 1972?"
}

test "a guess's mark doesn't part a bare volume number from its title" {
  expect identified("Salt Road, maybe II\nSalt Road 1, maybe 2", assorted) == "1963?; 1962 1963?"
}

test "the I of \"I think\" is no volume, and nor is the start of a guessed publisher" {
  expect identified("Salt Road{each(" ", ", ", " (", ", Pan Book ")}I think", assorted)
    == "1961 1962 1963 1964?"
  listing = listing_of(["Works I | 1971 | Pan", "Works II | 1972 | Pan", "X | 1973 | Two Cities"])
  expect identified("Works I think\nWorks Two Cities?", listing) == "1971 1972?; 1971 1972?"
}

test "her own question mark puts a line in doubt, though the title has one too" {
  listing = listing_of(["Why Me? | 1950 | Ace", "Why Me? | 1951 | Pan"])
  expect identified("Why Me? (Ace?)", listing) == "1950 1951?"
}

test "a question mark that one printing's title has is no guess, beside a few words of it" {
  listing = listing_of(["Who Goes There | 1948 | Shasta", "Who Goes There? | 1955 | Dell"])
  expect identified("Goes There? Ace\nGoes There? Dell\nGoes? Ace", listing)
    == "?; 1955?; 1948 1955?"
}

test "a title's own maybe is no guess, but another one beside it is" {
  (title, words) = each(
    ("Maybe", "Maybe"),
    ("Perhaps Love Tomorrow", "Perhaps Love"),
    ("Call Me Maybe", "Me Maybe"),
    ("I Think, Therefore", "I Think"),
    ("Works: Probably Not Today", "Probably"),
    ("Tales and Other Possibly True Stories", "Possibly True"),
  )

  listing = listing_of(["{title} | 1960 | Ace", "{title} | 1961 | Pan", "Tides | 1962 | Pan"])
  expect identified("{title}, Ace", listing) == "1960"
  expect identified("{words}, Ace", listing).trim_suffix("?") == "1960"
  for mark in guess_marks {
    for known in [title, words] {
      line = "{known}, 1960, {mark.replace("@", "Ace")}"
      expect (line, identified(line, listing)) == (line, "1960 1961?")
    }
  }
}

test "a guess doesn't make the author's name a book, or hide that it has a book's publisher" {
  listing = listing_of(["Ada Marsh: Early Novels | 1972 | Faber"])
  expect identified("Ada Marsh, Faber?\nMarsh, 1972, maybe Corgi", listing) == "1972?; 1972?"
  expect identified("Ada Marsh?\nAda Marsh, maybe\nAda Marsh, Low Tide, Faber?", listing)
    == "?; ?; ?"
}

test "a guess doesn't turn a title that's all numbers into a volume" {
  listing = listing_of(["Seven | 1971 | Pan Books"])
  expect identified("Pan Books, Seven, probably 1972", listing) == "1971?"
}

test "a guessed year after a dash doesn't turn a title's word into a volume" {
  expect identified("One - '72?\nOne - maybe 72", listing_of(["One Summer | 1971 | Pan"]))
    == "1971?; 1971?"
}

test "a guessed year or publisher isn't a sequel's number" {
  listing = listing_of(["Varna II | 1989 | Pan", "Return to Varna | 1973 | Two Continents"])
  expect identified("Varna, {each("'02", "02", "Two Continents")}?", listing) == "1989 1973?"
}

test "a guess at another book isn't one at each title that has its number or its mark" {
  listing = listing_of(["Varna II | 1989 | Pan", "Maybe Tomorrow | 1990 | Pan"])
  expect identified("Moby-Dick, II, Ace?\nMoby-Dick (2)?\nMoby-Dick, maybe", listing) == "?; ?; ?"
}

const printed_twice = """
  author: Ada Marsh
  work: The Glass Orchard
  work: Mrs Pym's Comet
  work: The Ninth Stair
  work: The Hollow Year
  edition: Winter Tales | 1958 | Gollancz
    contains: The Glass Orchard
    contains: Mrs Pym's Comet
    stock: 1
  edition: Winter Tales | 1960 | Ace
    contains: The Glass Orchard
    contains: The Ninth Stair
  edition: The Hollow Year | 1969 | Gollancz
    contains: The Hollow Year
    stock: 1
  edition: The Hollow Year | 1972 | Digit
    contains: The Hollow Year [abridged]
  """

test "a guess at the publisher or an abridgment suggests no other edition" with scenarios {
  expect_report(
    printed_twice,
    "Winter Tales (Ace?)\nHollow Year, abridged?\n",
    """
      Of 4 works by Ada Marsh: 0 owned, 4 might be owned, 0 lacking.

      SHELF
        1: Winter Tales (Ace?)
            in doubt, perhaps Winter Tales | 1958 | Gollancz (doesn't fit: ace ?)
            in doubt, perhaps Winter Tales | 1960 | Ace (doesn't fit: ?)
        2: Hollow Year, abridged?
            in doubt, perhaps The Hollow Year | 1969 | Gollancz (doesn't fit: abridged ?)
            in doubt, perhaps The Hollow Year | 1972 | Digit (doesn't fit: ?)

      OWNED
        (none)

      MIGHT OWN
        The Glass Orchard: perhaps whole on line 1
        Mrs Pym's Comet: perhaps whole on line 1
        The Ninth Stair: perhaps whole on line 1
        The Hollow Year: perhaps whole on line 2; perhaps abridged on line 2

      LACKING
        (none)

      SUGGESTED
        (none)
      """,
  )
}

test "maybe makes a line a guess, and tatty doesn't" with scenarios {
  expect_report(
    printed_twice,
    "Winter Tales, maybe 1960\nHollow Year, Digit, tatty\n",
    """
      Of 4 works by Ada Marsh: 0 owned, 3 might be owned, 1 lacking.

      SHELF
        1: Winter Tales, maybe 1960
            in doubt, perhaps Winter Tales | 1958 | Gollancz (doesn't fit: maybe 1960)
            in doubt, perhaps Winter Tales | 1960 | Ace (doesn't fit: maybe)
        2: Hollow Year, Digit, tatty
            in doubt, perhaps The Hollow Year | 1972 | Digit (doesn't fit: tatty)

      OWNED
        (none)

      MIGHT OWN
        The Glass Orchard: perhaps whole on line 1
        Mrs Pym's Comet: perhaps whole on line 1
        The Ninth Stair: perhaps whole on line 1

      LACKING
        The Hollow Year: perhaps abridged on line 2

      SUGGESTED
        1. The Hollow Year | 1969 | Gollancz
            adds The Hollow Year
        This fills 1 of 1 gap.
      """,
  )
}

test "a guess keeps to its volume, unless the number is what's asked" with scenarios {
  expect_report(
    two_volumes,
    "Salt Road vol 1 (Pan?)\nSalt Road vol 1?\n",
    """
      Of 1 work by Ada Marsh: 0 owned, 1 might be owned, 0 lacking.

      SHELF
        1: Salt Road vol 1 (Pan?)
            in doubt, perhaps The Salt Road, Volume One | 1971 | Pan (doesn't fit: ?)
        2: Salt Road vol 1?
            in doubt, perhaps The Salt Road, Volume One | 1971 | Pan (doesn't fit: ?)
            in doubt, perhaps The Salt Road, Volume Two | 1971 | Pan (doesn't fit: volume 1 ?)

      OWNED
        (none)

      MIGHT OWN
        The Salt Road: perhaps part 1 of 2 on lines 1, 2; perhaps part 2 of 2 on line 2

      LACKING
        (none)

      SUGGESTED
        (none)
      """,
  )
}
