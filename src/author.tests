// The author's name, on a line and in a title.
import server/scenarios
import ./bibliography
import ./listings { divided_novel, early_novels, listing_of, one_book }
import ./main { expect_report }
import ./outcomes { Finding, identified, outcome }
import ./shelf { identify }

test "a surname is no book, even if it isn't just the last word of the name" {
  (author, surname) = each(
    ("Kurt Vonnegut Jr.", "Vonnegut"),
    ("Ursula K. Le Guin", "Le Guin"),
    ("Marsh, Ada", "Marsh"),
  )
  expect identified(surname, one_book(author, "{surname}: Stories")) == "?"
}

test "no form of the author's name gives her a book that's headed by any other" {
  set_time_limit(120s)
  (authors, forms) = each(
    (
      "Kurt Vonnegut Jr.|Kurt Vonnegut, Jr.|Vonnegut, Kurt, Jr|Kurt Vonnegut (1922-2007)",
      "Vonnegut|Kurt Vonnegut|Kurt Vonnegut, Jr.|Vonnegut Jr",
    ),
    ("Ursula K. Le Guin|Le Guin, Ursula K.", "Le Guin|LeGuin|Ursula Le Guin|Ursula K. Le Guin"),
    ("Walter de la Mare|de la Mare, Walter, 1873-1956", "Mare|de la Mare|Walter de la Mare"),
    ("Ada Marsh|Marsh, Ada", "Marsh|Ada Marsh"),
  )

  for author in authors.split('|') {
    for heading in forms.split('|') {
      listing = one_book(author, "{heading}: Stories")
      for line in forms.split('|').list() + [author] {
        expect (listing, line, identified("{line}\n{line} books", listing))
          == (listing, line, "?; ?")
      }

      expect (listing, identified("{heading}: Stories", listing)) == (listing, "1990")
    }
  }
}

// Titles in which `name` is all that comes before the first pause.
fn titles_headed_by(name: Str) -> List<Text> {
  endings = [
    "",
    "?",
    ": Early Novels",
    ": Stories",
    ": A Novel",
    "; Poems",
    " (Early Novels)",
    " [Tales]",
    " - Early Novels",
    "—Stories",
    ", or Early Novels",
    " and Other Stories",
    ", Volume 2",
    ", Volume 2: Stories",
    " II",
    " II: Early Novels",
  ]

  endings.map(ending => "{name}{ending}")
}

test "each ending of the author's name counts just as its last word does" {
  set_time_limit(120s)
  (author, ending) = each(
    ("Arthur Conan Doyle", "Conan Doyle"),
    ("Doyle, Arthur Conan", "Conan Doyle"),
    ("Gabriel José García Márquez", "García Márquez"),
    ("Gabriel José García Márquez", "Jose Garcia Marquez"),
    ("Martin Luther King, Jr. (1929-1968)", "Luther King"),
    ("Ursula K. Le Guin", "K. Le Guin"),
  )

  (first, last) = (ending.cut(' ').0, ending.cut_last(' ').1 else panic("it's one word"))
  for title in titles_headed_by("@") + ["Essays: @", first] {
    by_ending = bibliography.parse(one_book(author, title.replace("@", ending)))
    by_last = bibliography.parse(one_book(author, title.replace("@", last)))
    expect (title, outcome("{ending}\n{last}\n{author}", by_ending).findings()) == (title, [])
    for form in ["@ books", "@, Pan", "1990, @", "@, Low Tide", "@: Stories", "@ II", title] {
      line = form.replace("@", ending)
      expected = outcome(form.replace("@", last), by_last).findings()
      expect (title, line, outcome(line, by_ending).findings()) == (title, line, expected)
    }
  }
}

test "a heading that has the author's name doesn't spell a title with it" {
  listing = listing_of(["Ada | 1974 | Pan", "March | 1975 | Pan"])
  expect identified("Books by Ada Marsh\nMarsh books", listing) == "?; ?"
}

test "a line with only the author's name gives her nothing, whatever the books are called" {
  set_time_limit(120s)
  (author, last, variants) = each(
    ("Ada Marsh", "Marsh", "A. Marsh\nMarsh, Ada\nAdaMarsh\nADA MARSH:\n-- Ada Marsh --"),
    ("Ida Marsh-Lee", "Marsh-Lee", "I. Marsh-Lee\nMarsh-Lee, I.\nIda Marsh Lee?"),
    ("Zoë K. Le Marsh", "Marsh", "Zoe Le Marsh\nZ. K. Le Marsh\nLe Marsh, Zoë"),
  )

  var titles = titles_headed_by(author) + titles_headed_by(last)
  for word in ["Ada", "Ida", "Lee", "Le Marsh", "March", "Marsh, Ada", author, last] {
    titles.extend(["The {word}", "{word}: Essays", "Essays: {word}", "{word} by {author}"])
  }

  for title in titles {
    for contents in ["Story", last, "{last} [abridged]", "{author} [part 1 of 2]"] {
      heading = "{title} | 2007 | {last} Press"
      work = contents.cut('[').0
      listing = "author: {author}\nwork: {work}\nedition: {heading}\ncontains: {contents}"
      entries = identify("{author}\n{last}\n{variants}\n= {heading}", bibliography.parse(listing))
      known = entries.filter(entry => not entry.candidates.is_empty())
      expect known.map(entry => entry.line.text) == ["= {heading}"]
    }
  }
}

test "the author's name says no more for a book than it would if the title had another word" {
  set_time_limit(120s)
  name = each("Ada Marsh", "Marsh")
  rival = "Winter Tales | 1960 | Faber"
  remarks = [
    "novels",
    "early, Faber",
    "books",
    "Books pb",
    "Low Tide",
    "Low Tide, Faber 1972",
    "Low Tide 2",
    "Low Tide vol 2",
    "Winter Tales",
    "Winter Tales, Faber, 1972",
    "1999",
    "Faber 1999",
    "Faber (tatty)",
    "Penguin",
    "2 copies",
    "vol 3",
  ]

  for at, title in titles_headed_by(name) {
    // "Ada Marsh novels" is a slip for this one.
    if title.ends_with("A Novel") { continue }
    other = titles_headed_by("Zzyzx")[at]
    named = bibliography.parse(listing_of(["{title} | 1972 | Faber Books", rival]))
    unnamed = bibliography.parse(listing_of(["{other} | 1972 | Faber Books", rival]))
    for remark in remarks {
      for typed in ["Ada Marsh", "Marsh", "Ada Mrash"] {
        line = "{typed}, {remark}"
        expect (title, line, outcome(line, named).findings())
          == (title, line, outcome(line, unnamed).findings())
      }
    }
  }
}

test "the author's name with a book's year or publisher is only part of its title" {
  set_time_limit(120s)
  for title in titles_headed_by(each("Ada Marsh", "Marsh")) {
    catalog = bibliography.parse(listing_of(["{title} | 1972 | New English Library"]))
    for detail in ["1972", "'72", "NEL", "New English Library", "New Englsh pbk, 72"] {
      for line in ["Ada Marsh, {detail}", "{detail}: Marsh", "Marsh, Ada ({detail})"] {
        is_misspelled = detail.contains("Englsh")
        expected = [Finding { year: 1972, has_title: false, is_misspelled, misfits: [] }]
        expect (title, line, outcome(line, catalog).findings()) == (title, line, expected)
      }
    }
  }
}

test "the author's name gives no book with a scrap of its publisher" {
  (publisher, scrap) = each(("New English Library", "new"), ("Victor Gollancz", "VG"))
  listing = listing_of(["Ada Marsh: Early Novels | 1972 | {publisher}"])
  expect identified("Ada Marsh, {scrap}\nAda Marsh, {scrap}?", listing) == "?; ?"
}

test "a title that starts with the author's name still names its book, if it's given in full" {
  name = each("Ada Marsh", "Marsh")
  for title in titles_headed_by(name)[2..] {
    listing = listing_of(["{title} | 1972 | Faber"])
    file = "{title}\nAda Marsh - {title}, Faber\n{title.replace("Marsh", "Mrash")}\n{title}, tatty"
    expect (title, identified(file, listing)) == (title, "1972; 1972; 1972; 1972?")
  }
}

test "a publisher or a harmless word after the name is no slip for the rest of a title" {
  headings: List<Text> = ["Ada Marsh: A Novel | 1971 | NEL", "Ada Marsh: Poems | 1972 | Pan"]
  expect identified("Ada Marsh, NEL\nAda Marsh Press\nAda Marsh: Peoms", listing_of(headings))
    == "1971?; ?; 1972"
}

test "volumes that are named for their author are told apart by their numbers" {
  (label, ending) = each((", Volume", ""), ("", ""), (", Volume", ": Stories"))
  listing = listing_of([1, 2, 12].map(n => "Ada Marsh{label} {n}{ending} | {1970 + n} | Pan"))
  for volume in ["vol 2", "II", "(second volume)"] {
    expect identified("Ada Marsh {volume}{ending}", listing) == "1972"
  }

  expect identified("Ada Marsh vols 1, 2, 12{ending}", listing) == "1971; 1972; 1982"
  expect identified("Ada Marsh{ending}, Pan, vol 2", listing) == "1972"
  expect identified("Ada Marsh, Pan", listing) == "1971 1972 1982?"
}

test "a short year after the author's name is no volume" {
  listing = listing_of([1, 2].map(n => "Ada Marsh, Volume {n} | 2002 | Pan"))
  expect identified("Ada Marsh {each("'02", "02", "2002")}", listing) == "2002 2002?"
}

test "the author's initial is no volume" {
  catalog = divided_novel(2)
  expect outcome("Salt Road, I. Marsh\nSalt Road vol 2", catalog).novel_status() == :possible
  expect outcome("Marsh, I. - Salt Road vols 1-2", catalog).novel_status() == :owned
}

test "a numeral that's plainly a volume's stays one beside the surname" {
  expect outcome("Salt Road vol I. Marsh\nSalt Road II", divided_novel(2)).novel_status() == :owned
  expect outcome("Salt Road, Marsh, I & II", divided_novel(2)).novel_status() == :owned
  expect outcome("Salt Road vols II & I. Marsh", divided_novel(2)).novel_status() == :owned
}

test "adding the author's name to a line changes nothing about its books" {
  set_time_limit(120s)
  (author, forms) = each(
    ("Ida Marsh", "Ida Marsh|Marsh|I. Marsh|Marsh, I.|Marsh, Ida|Ida Mrash"),
    ("Vera Marsh", "V. Marsh|V.Marsh|Marsh, V."),
    ("Vera I. Marsh", "V. I. Marsh|Vera I. Marsh|Marsh, V. I."),
    ("H. G. Marsh-Lee", "HG Marsh-Lee|H.G. Marsh-Lee|Marsh-Lee, HG"),
  )

  volumes = [1, 2, 3, 4, 5].map(n => "Road{if n < 3 { ", Volume" } else { "" }} {n}")
  titles = volumes + ["Road", "Ida", "Vera", "March", "I, Robot", "The Marsh King"]
  catalog = bibliography.parse(
    listing_of(titles.map(title => "{title} | 1972 | Pan Books")).replace("Ada Marsh", author)
  )

  books = "Road|Road vol 2|Road vols 2-4|Road II|Road, Pan Books|Ida|Vera 1972|I, Robot|Marsh King"
    + "|Low Tide|books|Pan"
  for book in books.split('|') {
    expected = identify(book, catalog).map(entry => entry.is_sure())
    for form in forms.split('|') {
      for line in ["{book}, {form}", "{book} by {form}", "{book} ({form})", "{form} - {book}"] {
        // This is the name itself, turned round.
        if (book, form) == ("Ida", "Marsh") and not line.contains(" by ") { continue }
        expect (line, outcome(line, catalog).headings())
          == (line, outcome(book, catalog).headings())
        expect (line, identify(line, catalog).map(entry => entry.is_sure())) == (line, expected)
      }
    }
  }
}

test "a heading with the author's name is no book" with scenarios {
  expect_report(
    early_novels,
    "Ada Marsh\nWinter Tales\n",
    """
      Of 3 works by Ada Marsh: 1 owned, 0 might be owned, 2 lacking.
      Not recognized, so not counted: line 1. Check before buying.

      SHELF
        1: Ada Marsh
            not recognized
        2: Winter Tales
            is Winter Tales | 1960 | Ace

      OWNED
        Frost Fair: whole on line 2

      MIGHT OWN
        (none)

      LACKING
        The Salt Road
        The Hollow Year

      SUGGESTED
        1. Ada Marsh: Early Novels | 2007 | Faber
            adds The Salt Road
            adds The Hollow Year
        This fills 2 of 2 gaps.
      """,
  )
}

test "the author's name doesn't hide an unknown book" with scenarios {
  expect_report(
    early_novels,
    "Ada Marsh, Low Tide\nAda Marsh, Winter Tales\n",
    """
      Of 3 works by Ada Marsh: 1 owned, 0 might be owned, 2 lacking.
      Not recognized, so not counted: line 1. Check before buying.

      SHELF
        1: Ada Marsh, Low Tide
            not recognized
        2: Ada Marsh, Winter Tales
            is Winter Tales | 1960 | Ace

      OWNED
        Frost Fair: whole on line 2

      MIGHT OWN
        (none)

      LACKING
        The Salt Road
        The Hollow Year

      SUGGESTED
        1. Ada Marsh: Early Novels | 2007 | Faber
            adds The Salt Road
            adds The Hollow Year
        This fills 2 of 2 gaps.
      """,
  )
}

test "the author's name with a word of the title or the publisher is in doubt" with scenarios {
  expect_report(
    early_novels,
    "Ada Marsh novels\nAda Marsh, Faber\n",
    """
      Of 3 works by Ada Marsh: 0 owned, 2 might be owned, 1 lacking.

      SHELF
        1: Ada Marsh novels
            in doubt, perhaps Ada Marsh: Early Novels | 2007 | Faber (only part of the title is given)
        2: Ada Marsh, Faber
            in doubt, perhaps Ada Marsh: Early Novels | 2007 | Faber (only part of the title is given)

      OWNED
        (none)

      MIGHT OWN
        The Salt Road: perhaps whole on lines 1, 2
        The Hollow Year: perhaps whole on lines 1, 2

      LACKING
        Frost Fair

      SUGGESTED
        1. Winter Tales | 1960 | Ace
            adds Frost Fair
        This fills 1 of 1 gap.
      """,
  )
}

const named_for_author = """
  author: Ada Marsh
  work: The Salt Road
  work: Frost Fair
  work: Low Water
  edition: Ada Marsh: Stories | 1990 | Faber
    contains: Frost Fair
  edition: Ada Marsh | 1975 | Pan
    contains: The Salt Road
  edition: Marsh: Late Fiction | 1995 | Penguin
    contains: Low Water
    stock: 1
  """

test "a book that's named for its author needs its full title or an equals sign" with scenarios {
  expect_report(
    named_for_author,
    "Ada Marsh\nAda Marsh: Stories\n= Ada Marsh | 1975 | Pan\nMarsh\n",
    """
      Of 3 works by Ada Marsh: 2 owned, 0 might be owned, 1 lacking.
      Not recognized, so not counted: lines 1, 4. Check before buying.

      SHELF
        1: Ada Marsh
            not recognized
        2: Ada Marsh: Stories
            is Ada Marsh: Stories | 1990 | Faber
        3: = Ada Marsh | 1975 | Pan
            is Ada Marsh | 1975 | Pan
        4: Marsh
            not recognized

      OWNED
        The Salt Road: whole on line 3
        Frost Fair: whole on line 2

      MIGHT OWN
        (none)

      LACKING
        Low Water

      SUGGESTED
        1. Marsh: Late Fiction | 1995 | Penguin
            adds Low Water
        This fills 1 of 1 gap.
      """,
  )
}

const conan_doyle = """
  author: Arthur Conan Doyle
  work: The Lost Special
  work: Lot No. 249
  edition: Conan Doyle: Stories | 1980 | Faber
    contains: The Lost Special
    stock: 1
  edition: Round the Red Lamp | 1894 | Methuen
    contains: Lot No. 249
  """

test "the author's name without its first word is no book" with scenarios {
  expect_report(
    conan_doyle,
    "Conan Doyle\nConan Doyle, Faber\nConan Doyle, Round the Red Lamp\n",
    """
      Of 2 works by Arthur Conan Doyle: 1 owned, 1 might be owned, 0 lacking.
      Not recognized, so not counted: line 1. Check before buying.

      SHELF
        1: Conan Doyle
            not recognized
        2: Conan Doyle, Faber
            in doubt, perhaps Conan Doyle: Stories | 1980 | Faber (only part of the title is given)
        3: Conan Doyle, Round the Red Lamp
            is Round the Red Lamp | 1894 | Methuen

      OWNED
        Lot No. 249: whole on line 3

      MIGHT OWN
        The Lost Special: perhaps whole on line 2

      LACKING
        (none)

      SUGGESTED
        (none)
      """,
  )
}
