// The words by which a line may give a publisher.
import server/scenarios
import ./bibliography
import ./listings { listing_of, one_book }
import ./main { expect_report }
import ./outcomes { identified, outcome }

// A whole novel from this publisher, and an abridgment of it from another.
fn whole_from(publisher: Str) -> Catalog {
  bibliography.parse("""
    author: Ada Marsh
    work: The Hollow Year
    edition: The Hollow Year | 1969 | {publisher}
    contains: The Hollow Year
    edition: The Hollow Year | 1972 | Digit
    contains: The Hollow Year [abridged]
    """)
}

test "a publisher is given by its name, a word of it, or three initials" {
  (publisher, forms) = each(
    ("Victor Gollancz", "Victor|Gollancz"),
    ("V. Gollancz", "Gollancz|Gollancz, V.|V. Golancz"),
    ("W. H. Allen", "Allen|WHA|H. Allen"),
    ("New English Library", "NEL|English|New English|New Englsh"),
    ("The New Press", "New Press"),
    ("Brave New Books", "Brave|BNB|New Books"),
    ("H&S", "H & S"),
  )

  for form in forms.split('|').list() + [publisher] {
    expect (form, outcome("Hollow Year, {form}", whole_from(publisher)).novel_status())
      == (form, :owned)
  }
}

const publishers: List<Text> = [
  "Victor Gollancz",
  "V. Gollancz",
  "Faber & Faber",
  "Nelson Foster",
  "W. H. Allen",
  "New English Library",
  "New Directions",
  "The New Press",
  "Brave New Books",
  "Ace (new impression)",
]

test "a remark says the same of a book whoever published it" {
  publisher = publishers[each(0..publishers.size)]
  (named, other) = (whole_from(publisher), whole_from("Zzyzx"))
  var notes: List<Text> = ["new", "new edition", "as new", "new, signed", "v. good", "V.G.", "w dj"]
  for first in "fnvw".chars {
    for second in "abcdefghijklmnopqrstuvwxyz".chars { notes.push("{first}{second}") }
  }

  for note in notes {
    for line in ["Hollow Year pbk, {note}", "({note}) Hollow Year"] {
      expect (publisher, line, outcome(line, named).doubts())
        == (publisher, line, outcome(line, other).doubts())
    }
  }
}

test "a title or an author may have the word New too" {
  listing = listing_of(["Tales Old and New: Ghosts | 1970 | New English Library"])
  expect identified("Tales Old and New\nGhosts, new", listing) == "1970; 1970"
  expect identified("Tales, New", one_book("Ada New", "Tales").replace("Pan", "New Press"))
    == "1990"
}

const from_victor_gollancz = """
  author: Ada Marsh
  work: The Hollow Year
  work: Harbour Lights
  work: Frost Fair
  edition: The Hollow Year | 1969 | Victor Gollancz
    contains: The Hollow Year
  edition: The Hollow Year | 1972 | Digit
    contains: The Hollow Year [abridged]
  edition: Harbour Lights | 1977 | Victor Gollancz
    contains: Harbour Lights
  edition: Frost Fair | 1966 | New English Library
    contains: Frost Fair
  """

test "VG is no publisher, though NEL is" with scenarios {
  expect_report(
    from_victor_gollancz,
    """
      Hollow Year pbk, VG
      Harbour Lights, Gollancz
      Frost Fair, NEL
      """,
    """
      Of 3 works by Ada Marsh: 2 owned, 1 might be owned, 0 lacking.

      SHELF
        1: Hollow Year pbk, VG
            in doubt, perhaps The Hollow Year | 1969 | Victor Gollancz (doesn't fit: vg)
            in doubt, perhaps The Hollow Year | 1972 | Digit (doesn't fit: vg)
        2: Harbour Lights, Gollancz
            is Harbour Lights | 1977 | Victor Gollancz
        3: Frost Fair, NEL
            is Frost Fair | 1966 | New English Library

      OWNED
        Harbour Lights: whole on line 2
        Frost Fair: whole on line 3

      MIGHT OWN
        The Hollow Year: perhaps whole on line 1; perhaps abridged on line 1

      LACKING
        (none)

      SUGGESTED
        (none)
      """,
  )
}

const from_new_english_library = """
  author: Ada Marsh
  work: The Hollow Year
  work: Harbour Lights
  work: Frost Fair
  edition: The Hollow Year | 1969 | New English Library
    contains: The Hollow Year
  edition: The Hollow Year | 1972 | Digit
    contains: The Hollow Year [abridged]
  edition: Harbour Lights | 1977 | New English Library
    contains: Harbour Lights
  edition: Frost Fair | 1966 | New English Library
    contains: Frost Fair
  """

test "a new edition isn't from New English Library" with scenarios {
  expect_report(
    from_new_english_library,
    """
      Hollow Year, new edition
      Harbour Lights, New English
      Frost Fair (New English Library)
      """,
    """
      Of 3 works by Ada Marsh: 2 owned, 1 might be owned, 0 lacking.

      SHELF
        1: Hollow Year, new edition
            in doubt, perhaps The Hollow Year | 1969 | New English Library (doesn't fit: new)
            in doubt, perhaps The Hollow Year | 1972 | Digit (doesn't fit: new)
        2: Harbour Lights, New English
            is Harbour Lights | 1977 | New English Library
        3: Frost Fair (New English Library)
            is Frost Fair | 1966 | New English Library

      OWNED
        Harbour Lights: whole on line 2
        Frost Fair: whole on line 3

      MIGHT OWN
        The Hollow Year: perhaps whole on line 1; perhaps abridged on line 1

      LACKING
        (none)

      SUGGESTED
        (none)
      """,
  )
}
