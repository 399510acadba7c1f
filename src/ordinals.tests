// Titles with an ordinal, like "Ghost Stories: Second Series".
import server/scenarios
import ./bibliography
import ./listings { listing_of }
import ./main { expect_report }
import ./outcomes { identified, outcome }
import ./shelf { identify }

test "the fifth book is no slip for the sixth" {
  expect identified("The Fifth Ghost Book", listing_of(["The Sixth Ghost Book | 1970 | Pan"]))
    == "?"
}

test "no ordinal is a slip for another" {
  ordinals = "First Second Third Fourth Fifth Sixth Seventh Eighth Ninth Tenth Eleventh Twelfth"
    + " Thirteenth Fourteenth Fifteenth Sixteenth Seventeenth Eighteenth Nineteenth Twentieth"
  titles = ordinals.words().map(word => "The {word} Book of Ghosts")
  title = titles[each(0..20)]
  catalog = bibliography.parse(listing_of(["{title} | 1970 | Pan"]))
  misspelled = title.replace("Ghosts", "Gosts")
  sure = identify((titles + [misspelled]).join("\n"), catalog).filter(entry => entry.is_sure())
  expect sure.map(entry => entry.line.text) == [title, misspelled]
}

const ordinal_words = "First Second Third Fourth Fifth Sixth Seventh Eighth Ninth Tenth Eleventh"
  + " Twelfth Thirteenth Fourteenth Fifteenth Sixteenth Seventeenth Eighteenth Nineteenth Twentieth"

test "a book is only sure with its own ordinal, wherever its title has it" {
  set_time_limit(120s)
  (printed, typed) = each(
    ("Ghosts: @ Series", "Ghosts: @ Series"),
    ("Ghosts (@ Series)", "ghosts @ seires, second printing"),
    ("Ghosts: Series the @", "Ghosts, series the @, signed"),
    ("Charles the @: A Life", "Charles the @: A Life"),
    ("The @ Book of Ghosts: Night Fears", "Night Fears, @ Book of Ghosts"),
    ("Ghosts: The @ Ada Marsh Omnibus", "Ghosts, @ Omnibus"),
    ("Ghosts and Other Tales, @ Series", "Ghosts, Pan, @ series"),
    ("Ghosts (@ Edition)", "Ghosts, @ edition"),
  )

  for own in ordinal_words.words().list()[1..] + ["2nd", "12th"] {
    title = printed.replace("@", own)
    alone = listing_of(["{title} | 1955 | Pan"])
    both = listing_of(["{title} | 1955 | Pan", "{printed.replace("@", "First")} | 1950 | Pan"])
    for first in ["First", "1st"] {
      line = typed.replace("@", first)
      expect (title, line, outcome(line, bibliography.parse(alone)).gives_any())
        == (title, line, false)
    }

    expect (title, identified(printed.replace("@", "First"), both)) == (title, "1950")
    expect (title, identified(title, both)) == (title, "1955")
  }
}

test "a first edition may be of any series" {
  title =
    each("Ghosts: Second Series", "Ghosts: Series the Second", "Ghosts: Second Sight, Last Edition")
  listing = listing_of(["{title} | 1955 | Pan"])
  for remark in ["first edition", "1st ed.", "first printing", "Pan, 1st"] {
    for line in ["Ghosts, {remark}", "{title}, {remark}", "{remark}: {title}"] {
      expect (line, identified(line, listing)) == (line, "1955")
    }
  }
}

test "a title may have both a first and a second" {
  title = each("Ghosts: First and Second Series", "Ghosts: First Love, Second Love")
  expect identified(title, listing_of(["{title} | 1955 | Pan"])) == "1955"
}

const second_series = """
  author: Ada Marsh
  work: The Last Ferry
  edition: Ghost Stories: Second Series | 1955 | Faber
    contains: The Last Ferry
    stock: 1
  """

test "the First Series isn't the Second" with scenarios {
  expect_report(
    second_series,
    """
      Ghost Stories: First Series
      Ghost Stories 1st series
      """,
    """
      Of 1 work by Ada Marsh: 0 owned, 1 might be owned, 0 lacking.

      SHELF
        1: Ghost Stories: First Series
            in doubt, perhaps Ghost Stories: Second Series | 1955 | Faber (doesn't fit: first)
        2: Ghost Stories 1st series
            in doubt, perhaps Ghost Stories: Second Series | 1955 | Faber (doesn't fit: 1st)

      OWNED
        (none)

      MIGHT OWN
        The Last Ferry: perhaps whole on lines 1, 2

      LACKING
        (none)

      SUGGESTED
        (none)
      """,
  )
}

const both_series = """
  author: Ada Marsh
  work: The Last Ferry
  edition: Ghost Stories: Second Series | 1955 | Faber
    contains: The Last Ferry
    stock: 1
  work: Low Water
  edition: Ghost Stories: First Series | 1950 | Faber
    contains: Low Water
  """

test "the First Series is itself beside the Second" with scenarios {
  expect_report(
    both_series,
    """
      Ghost Stories: First Series
      """,
    """
      Of 2 works by Ada Marsh: 1 owned, 0 might be owned, 1 lacking.

      SHELF
        1: Ghost Stories: First Series
            is Ghost Stories: First Series | 1950 | Faber

      OWNED
        Low Water: whole on line 1

      MIGHT OWN
        (none)

      LACKING
        The Last Ferry

      SUGGESTED
        1. Ghost Stories: Second Series | 1955 | Faber
            adds The Last Ferry
        This fills 1 of 1 gap.
      """,
  )
}
