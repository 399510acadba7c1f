fn mistakes_in(file: Str) -> List<Text> {
  _ = parse(file) catch invalid {
    return invalid.mistakes.map(mistake => "{mistake.line}: {mistake.message}")
  }

  []
}

test "reads works, their other titles, and editions, in any order" {
  catalog = parse("""
    author: Ada Marsh
    edition: Tales: A Selection | 1962 | Gollancz
      contains: the  ORCHARD
      contains: Caravan [part 2 of 3, Ace]
      stock: 2
    work: The Orchard
    work: Salt Road
      also: Caravan
    edition: Salt Road | n.d. | Pan
      contains: Salt Road [Abridged]
      stock: 0
    """)

  split = Split { count: 3, name: "ace" }
  orchard = Work { id: 0, title: "The Orchard" }
  road = Work { id: 1, title: "Salt Road", splits: [split] }
  expect catalog.author == "Ada Marsh" and catalog.works == [orchard, road]
  expect catalog.editions.map(edition => edition.value) == [
    Edition {
      title: "Tales: A Selection",
      year: 1962,
      publisher: "Gollancz",
      pieces: Set.of([orchard.whole(), road.part(2, split)]),
      is_in_stock: true,
    },
    Edition {
      title: "Salt Road",
      publisher: "Pan",
      pieces: Set.of([Piece { work: 1, extent: :abridged }]),
    },
  ]
}

test "a work's own title may end in brackets" {
  catalog = parse("work: A [fragment]\nedition: B | 1962 | Pan\ncontains: A [fragment]")
  expect catalog.editions[0].pieces.keys() == [Piece { work: 0, extent: :whole }]
}

expect parse_extent("part 1 of 2, abridged]") == :abridged

test "an extent that makes no sense is refused" {
  text = each("part 0 of 2]", "part 3 of 2]", "part 1 of 1]", "part 1]", "unabridged]", "abridged")
  expect parse_extent(text) is none
}

test "every mistake is named, with its line" {
  file = """
    also: Nothing
    author: Ada Marsh
    author: Someone Else
    edition: Tales | 1962 | Pan
      contains: Missing
      contains: Orchard [half]
      stock: yes
      stock: 1
    work: Orchard
      stock: 1
    work: ORCHARD
    edition: tales|1962|pan
    edition: Tales | 62 | Pan
    edition: Empty | 1962 | Pan
    just some words
    """

  expect mistakes_in(file) == [
    `1: expected "author:", "work:" or "edition:"`,
    "3: the author is given twice",
    `5: no work is called "Missing"`,
    "6: expected [abridged], [part N of M] or [part N of M, NAME]",
    `7: expected a number of copies, as in "stock: 1"`,
    "8: the stock is given twice",
    `10: "stock:" doesn't belong under "work:"`,
    `11: "ORCHARD" is already a title of the work "Orchard"`,
    "12: this edition is already on line 4",
    "13: expected TITLE | YEAR | PUBLISHER, with a four-digit year or n.d.",
    "14: this edition has no contents",
    `15: expected a name, a colon and a value, as in "work: TITLE"`,
  ]
}

expect mistakes_in("// nothing\n") == ["1: the bibliography lists no works"]

test "an omnibus opens down to works, through the very editions that it includes" {
  catalog = parse("""
    work: A
    work: B
    work: C
    edition: Everything | 1990 | Pan
      includes: Omnibus | 1980 | Pan
      includes: Tales | 1962 | Ace
    edition: Omnibus | 1980 | Pan
      includes: tales | 1962 | ace
      contains: C [abridged]
    edition: Tales | 1962 | Ace
      contains: A
    edition: Tales | 1962 | Pan
      contains: A
      contains: B
    """)

  expect catalog.editions[0].pieces
    == Set.of([Piece { work: 0, extent: :whole }, Piece { work: 2, extent: :abridged }])
}

test "an included edition has to exist, and can't include its includer" {
  file = """
    work: A
    edition: One | 1962 | Pan
      includes: Two | 1962 | Pan
      includes: Two | 1963 | Pan
    edition: Two | 1962 | Pan
      includes: One | 1962 | Pan
    """

  expect mistakes_in(file) == [
    "2: this edition includes itself, directly or through others",
    `4: there is no edition "Two | 1963 | Pan"`,
  ]
}
