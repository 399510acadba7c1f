// Short titles and subtitles, and how loosely they may be typed.
import server/scenarios
import ./bibliography
import ./listings { assorted, listing_of }
import ./main { expect_report }
import ./outcomes { identified, outcome }
import ./shelf { identify }

test "a title isn't taken for a longer, a shorter or a similar one" {
  expect identified("More Winter Tales", assorted) == "1954"
  expect identified("Mroe Winter Tales", assorted) == "1954"
  expect identified("Light Tales", assorted) == "1956"
  expect identified("Fight Tales", assorted) == "1955 1956"
}

test "a subtitle or any other short title names its book, however plain it is" {
  headings: List<Text> = [
    "Ada Marsh: Early Novels | 1971 | Pan",
    "Stories, Volume 1 | 1972 | Pan",
    "Ada: Poems | 1973 | Pan",
    "March | 1974 | Pan",
    "Nightfall: The Late Essays of Ada Marsh | 1975 | Pan",
  ]

  file = "Early Novels\nStories\nAda\nAda, by Ada Marsh\nMarch\nLate Essays"
  expect identified(file, listing_of(headings)) == "1971; 1972; 1973; 1973; 1974; 1975?"
}

test "only the listed words are too common to be a subtitle" {
  subtitle = each("Essays", "Ghost Stories", "Stories and Poems", "A Novel of the Sea")
  title = each("Orchard: ", "Orchard and Other Tales: ", "Orchard & Other Tales, Vol. 1, ")
  expect identified(subtitle, listing_of(["{title}{subtitle} | 1974 | Penguin"])) == "1974"
}

// Each stretch of the title that lacks a word of "Glass Orchard".
fn fragments(title: Str) -> List<Text> {
  words = clues.words(title)
  var found = List<Text>()
  for start in 0..words.size {
    for end in start + 1..=words.size { found.push(words[start..end].join(" ")) }
  }

  found.filter(fragment => not fragment.contains("glass orchard"))
}

test "a few words of a title never make a book certain" {
  set_time_limit(120s)
  pause = each(" ", ", ", ": ", ":", "; ", " (", " [", " - ", "—", ", or ", ", Volume 1: ")
  ending = each(
    "and Other Stories",
    "& other ghost stories",
    "AND OTHER Tales of the Sea",
    "and Other Unabridged Sketches",
    "Stories",
    "Tales",
    "Poems",
    "A Novel",
    "Ada Marsh",
    "Penguin",
    "1974",
    "First Edition",
    "II",
  )

  title = "The Glass Orchard{pause}{ending}"
  lines = fragments(title).map(fragment => "{fragment}\n{fragment}, Penguin 1974 pbk\n")
  catalog = bibliography.parse(listing_of(["{title} | 1974 | Penguin"]))
  sure = identify(lines.join(""), catalog).filter(entry => entry.is_sure())
  expect sure.map(entry => entry.line.text) == []
}

// The name, and the name with a letter dropped, changed or spaced out at each place.
fn slips_in(name: Str) -> List<Text> {
  var spellings: List<Text> = [name]
  for at in 0..name.size {
    for middle in ["", "q", " {name[at..at + 1]}"] {
      spellings.push("{name[..at]}{middle}{name[at + 1..]}")
    }
  }

  spellings
}

test "a line reads the same whether its name is the book's title or its subtitle" {
  set_time_limit(120s)
  name = each("Nightfall", "The Last Ferry", "Dust", "Seven")
  (opening, closing) = each((": ", ""), (", Volume 1: ", ""), (" (", ")"))
  remark = each("", ", Gollancz", " 1993", ", Gollancz, 1972", " (tatty)", "?", " abridged", " pbk")
  rival = "{name} | 1972 | Penguin"
  titled = listing_of(["{name}{opening}Works{closing} | 1989 | Gollancz", rival], name)
  subtitled = listing_of(["Works{opening}{name}{closing} | 1989 | Gollancz", rival], name)
  by_title = bibliography.parse(titled)
  by_subtitle = bibliography.parse(subtitled)
  for spelling in slips_in(name) {
    line = spelling + remark
    expect (line, outcome(line, by_subtitle).findings())
      == (line, outcome(line, by_title).findings())
  }
}

test "a title's question mark doesn't rule out an edition that's printed without it" {
  listing = listing_of(["Who Goes There | 1948 | Shasta", "Who Goes There? | 1955 | Dell"])
  expect identified("Who Goes There?\nWho Goes There? Shasta", listing) == "1948 1955; 1948"
}

test "a line reads the same whether or not titles and the line have the title's question mark" {
  set_time_limit(120s)
  (title, typed) = each(
    ("Who Goes There@", "Who Goes There@"),
    ("Who Goes There@", "WhoGoes Ther@"),
    ("Who Goes There@", "Goes There@"),
    ("Why Me@ and Other Stories", "Why Me@ & other stories"),
    ("Works: Why Me@", "Why Mee@"),
    ("Works: Why Me@", "Works, Why Me@"),
    ("Who Is No. 6@", "Who is no 6@"),
  )

  printings = ["{title} | 1955 | Dell", "{title} | 1948 | Shasta"]
  plain = bibliography.parse(listing_of(printings).replace("@", ""))
  other_mark = each("", "?")
  asking = bibliography.parse(listing_of([
    printings[0].replace("@", "?"),
    printings[1].replace("@", other_mark),
  ]))

  // Only a title in full shows whose mark it is.
  if typed == "Goes There@" and other_mark == "" { return }
  for form in ["#", "#, Dell", "Shasta: #", "# (Dell?)", "# 1948?", "? #", "Shasta? #", "# tatty"] {
    expected = outcome(form.replace("#", typed).replace("@", ""), plain).findings()
    line = form.replace("#", typed).replace("@", "?")
    expect (line, outcome(line, asking).findings()) == (line, expected)
  }
}

const two_collections = """
  author: Ada Marsh
  work: The Glass Orchard
  work: Low Water
  edition: The Glass Orchard and Other Stories | 1974 | Penguin
    contains: The Glass Orchard
    stock: 1
  edition: Late Stories | 1983 | Faber
    contains: Low Water
    stock: 1
  """

test "one common word leaves a book in doubt" with scenarios {
  expect_report(
    two_collections,
    "Stories\n",
    """
      Of 2 works by Ada Marsh: 0 owned, 2 might be owned, 0 lacking.

      SHELF
        1: Stories
            in doubt, perhaps The Glass Orchard and Other Stories | 1974 | Penguin (only part of the title is given)
            in doubt, perhaps Late Stories | 1983 | Faber (only part of the title is given)

      OWNED
        (none)

      MIGHT OWN
        The Glass Orchard: perhaps whole on line 1
        Low Water: perhaps whole on line 1

      LACKING
        (none)

      SUGGESTED
        (none)
      """,
  )
}

const with_subtitles = """
  author: Ada Marsh
  work: Nightfall
  work: Low Water
  work: Frost Fair
  work: The Last Ferry
  edition: Collected Stories, Volume 1: Nightfall | 1989 | Gollancz
    contains: Nightfall
    contains: Low Water
    stock: 1
  edition: Collected Stories, Volume 2: The Last Ferry | 1990 | Gollancz
    contains: The Last Ferry
    stock: 1
  edition: Nightfall | 1972 | Penguin
    contains: Nightfall
    contains: Frost Fair
  """

test "a subtitle may be misspelled or spaced out" with scenarios {
  expect_report(
    with_subtitles,
    "Nightfal\nNight Fall\n",
    """
      Of 4 works by Ada Marsh: 1 owned, 2 might be owned, 1 lacking.

      SHELF
        1: Nightfal
            could be Collected Stories, Volume 1: Nightfall | 1989 | Gollancz (allowing for spelling)
            could be Nightfall | 1972 | Penguin (allowing for spelling)
        2: Night Fall
            could be Collected Stories, Volume 1: Nightfall | 1989 | Gollancz
            could be Nightfall | 1972 | Penguin

      OWNED
        Nightfall: whole on lines 1, 2

      MIGHT OWN
        Low Water: perhaps whole on lines 1, 2
        Frost Fair: perhaps whole on lines 1, 2

      LACKING
        The Last Ferry

      SUGGESTED
        1. Collected Stories, Volume 2: The Last Ferry | 1990 | Gollancz
            adds The Last Ferry
        This fills 1 of 1 gap.
      """,
  )
}

test "a subtitle with a year that fits no edition is in doubt" with scenarios {
  expect_report(
    with_subtitles,
    "Nightfall, Gollancz, 1993\n",
    """
      Of 4 works by Ada Marsh: 0 owned, 2 might be owned, 2 lacking.

      SHELF
        1: Nightfall, Gollancz, 1993
            in doubt, perhaps Collected Stories, Volume 1: Nightfall | 1989 | Gollancz (doesn't fit: 1993)

      OWNED
        (none)

      MIGHT OWN
        Nightfall: perhaps whole on line 1
        Low Water: perhaps whole on line 1

      LACKING
        Frost Fair
        The Last Ferry

      SUGGESTED
        1. Collected Stories, Volume 2: The Last Ferry | 1990 | Gollancz
            adds The Last Ferry
        This fills 1 of 2 gaps.
        Not in stock in full:
            Frost Fair
      """,
  )
}

test "a subtitle's publisher and a title's year leave both in doubt" with scenarios {
  expect_report(
    with_subtitles,
    "Nightfall, Gollancz, 1972\n",
    """
      Of 4 works by Ada Marsh: 0 owned, 3 might be owned, 1 lacking.

      SHELF
        1: Nightfall, Gollancz, 1972
            in doubt, perhaps Collected Stories, Volume 1: Nightfall | 1989 | Gollancz (doesn't fit: 1972)
            in doubt, perhaps Nightfall | 1972 | Penguin (doesn't fit: gollancz)

      OWNED
        (none)

      MIGHT OWN
        Nightfall: perhaps whole on line 1
        Low Water: perhaps whole on line 1
        Frost Fair: perhaps whole on line 1

      LACKING
        The Last Ferry

      SUGGESTED
        1. Collected Stories, Volume 2: The Last Ferry | 1990 | Gollancz
            adds The Last Ferry
        This fills 1 of 1 gap.
      """,
  )
}

test "a subtitle is in doubt with a remark, and sure with its publisher" with scenarios {
  expect_report(
    with_subtitles,
    "The Last Ferry (tatty)\nNightfal, Gollancz\n",
    """
      Of 4 works by Ada Marsh: 2 owned, 1 might be owned, 1 lacking.

      SHELF
        1: The Last Ferry (tatty)
            in doubt, perhaps Collected Stories, Volume 2: The Last Ferry | 1990 | Gollancz (doesn't fit: tatty)
        2: Nightfal, Gollancz
            is Collected Stories, Volume 1: Nightfall | 1989 | Gollancz (allowing for spelling)

      OWNED
        Nightfall: whole on line 2
        Low Water: whole on line 2

      MIGHT OWN
        The Last Ferry: perhaps whole on line 1

      LACKING
        Frost Fair

      SUGGESTED
        This fills 0 of 1 gap.
        Not in stock in full:
            Frost Fair
      """,
  )
}
