import random
import ./samples { Printed }

fn mistakes_in(file: Str) -> List<Text> {
  _ = parse(file) catch invalid {
    return invalid.mistakes.map(mistake => "{mistake.line}: {mistake.message}")
  }

  []
}

test "reads works, their other titles, and editions, in any order" {
  catalog = parse("""
    author: Ada Marsh
    edition: Tales: A Selection | 1962 | Gollancz
      contains: the  ORCHARD
      contains: Caravan [part 2 of 3, Ace]
      stock: 2
    work: The Orchard
    work: Salt Road
      also: Caravan
    edition: Salt Road | n.d. | Pan
      contains: Salt Road [Abridged]
      stock: 0
    """)

  split = Split { count: 3, name: "ace" }
  orchard = Work { id: 0, title: "The Orchard" }
  road = Work { id: 1, title: "Salt Road", other_titles: ["Caravan"], splits: [split] }
  expect catalog.author == "Ada Marsh" and catalog.works == [orchard, road]
  expect catalog.editions.map(edition => edition.value) == [
    Edition {
      title: "Tales: A Selection",
      year: 1962,
      publisher: "Gollancz",
      pieces: Set.of([orchard.whole(), road.part(2, split)]),
      is_in_stock: true,
    },
    Edition {
      title: "Salt Road",
      publisher: "Pan",
      pieces: Set.of([Piece { work: 1, extent: :abridged }]),
    },
  ]
}

test "a work's own title may end in brackets" {
  catalog = parse("work: A [fragment]\nedition: B | 1962 | Pan\ncontains: A [fragment]")
  expect catalog.editions[0].pieces.keys() == [Piece { work: 0, extent: :whole }]
}

expect parse_extent("part 1 of 2, abridged]") == :abridged

test "an extent that makes no sense is refused" {
  text = each("part 0 of 2]", "part 3 of 2]", "part 1 of 1]", "part 1]", "unabridged]", "abridged")
  expect parse_extent(text) is none
}

test "every mistake is named, with its line" {
  file = """
    also: Nothing
    author: Ada Marsh
    author: Someone Else
    edition: Tales | 1962 | Pan
      contains: Missing
      contains: Orchard [half]
      stock: yes
      stock: 1
    work: Orchard
      stock: 1
    work: ORCHARD
    edition: tales|1962|pan
    edition: Tales | 62 | Pan
    edition: Empty | 1962 | Pan
    just some words
    """

  expect mistakes_in(file) == [
    `1: expected "author:", "work:" or "edition:"`,
    "3: the author is given twice",
    `5: no work is called "Missing"`,
    "6: expected [abridged], [part N of M] or [part N of M, NAME]",
    `7: expected a number of copies, as in "stock: 1"`,
    "8: the stock is given twice",
    `10: "stock:" doesn't belong under "work:"`,
    `11: "ORCHARD" is already a title of the work "Orchard"`,
    "12: this edition is already on line 4",
    "13: expected TITLE | YEAR | PUBLISHER, with a four-digit year or n.d.",
    "14: this edition has no contents",
    `15: expected a name, a colon and a value, as in "work: TITLE"`,
  ]
}

expect mistakes_in("// nothing\n") == ["1: the bibliography lists no works"]

test "an omnibus opens down to works, through the very editions that it includes" {
  catalog = parse("""
    work: A
    work: B
    work: C
    edition: Everything | 1990 | Pan
      includes: Omnibus | 1980 | Pan
      includes: Tales | 1962 | Ace
    edition: Omnibus | 1980 | Pan
      includes: tales | 1962 | ace
      contains: C [abridged]
    edition: Tales | 1962 | Ace
      contains: A
    edition: Tales | 1962 | Pan
      contains: A
      contains: B
    """)

  expect catalog.editions[0].pieces
    == Set.of([Piece { work: 0, extent: :whole }, Piece { work: 2, extent: :abridged }])
}

test "an included edition has to exist, and can't include its includer" {
  file = """
    work: A
    edition: One | 1962 | Pan
      includes: Two | 1962 | Pan
      includes: Two | 1963 | Pan
    edition: Two | 1962 | Pan
      includes: One | 1962 | Pan
    """

  expect mistakes_in(file) == [
    "2: this edition includes itself, directly or through others",
    `4: there is no edition "Two | 1963 | Pan"`,
  ]
}

type Pick = Int where 0 <= it <= 7
type Picks = List<Pick> where it.size <= 3
type Contents = List<Printed> where 1 <= it.size <= 2

// An edition, which includes those at some positions in its list.
data Listed { contents: Contents, includes: Picks }

type Listing = List<Listed> where 1 <= it.size <= 8

// Neighbors share a title, a year or a publisher, so it takes all three to tell them apart.
fn heading_at(at: Int) -> Text {
  "Tales {at % 2} | {1960 + at / 2 % 2} | {if at < 4 { "Ace" } else { "Pan" }}"
}

// The lines of a bibliography, with its editions and their details in an order set by the seed.
fn written(listing: [Listed], seed: u64) -> List<Text> {
  var rng = random.new(seed), entries = List<List<Text>>()
  for at, listed in listing {
    var details = listed.includes.map(inner => "includes: {heading_at(inner)}")
    for printed in listed.contents {
      title = if rng.below(2) == 0 { "Work" } else { "Retitled" }
      details.push("contains: {title} {printed.work}{printed.portion.brackets}")
    }

    rng.shuffle(edit details)
    entries.push(["edition: {heading_at(at)}"] + details)
  }

  rng.shuffle(edit entries)
  works = List.filled_by(4, id => "work: Work {id}\nalso: Retitled {id}")
  cut = rng.below(entries.size + 1)
  text = (entries[..cut].flat_map(entry => entry) + works + entries[cut..].flat_map(entry => entry))
  text.join("\n").lines().map(line => copy line)
}

// Lets each edition include only earlier ones, so that none includes itself.
fn without_cycles(listing: [Listed]) -> List<Listed> {
  List.filled_by(listing.size, at => {
    includes: List<Pick> = if at == 0 {
      []
    } else {
      listing[at].includes.map(pick => Pick(at - 1 - pick % at))
    }

    Listed { ..listing[at], includes }
  })
}

// The positions of the editions inside the one at `outer`, at any depth.
fn nested_in(outer: Int, listing: [Listed]) -> Set<Pick> {
  var found = Set.of(listing[outer].includes)
  for _ in listing {
    for inner in found.keys() { found.extend(listing[inner].includes) }
  }

  found
}

test "an omnibus has what's nested in it at any depth, and no more" (drawn: Listing, seed: u64) {
  listing = without_cycles(drawn)
  catalog = parse(written(listing, seed).join("\n"))
  expect catalog.editions.size == listing.size
  for at, listed in listing {
    edition =
      catalog.editions.first_where(edition => names.heading(edition.value) == heading_at(at))
    nested = nested_in(at, listing).keys().flat_map(inner => listing[inner].contents)
    expect edition?.pieces == samples.pieces(listed.contents + nested)
  }

  // Volumes only add up to a work that knows of their split.
  for piece in samples.pieces(listing.flat_map(listed => listed.contents)) {
    if piece.extent is :part(_, split) { expect catalog.works[piece.work].splits.has(split) }
  }
}

test "a listing is refused just if an edition is nested in itself" (drawn: Listing, seed: u64) {
  listing = drawn.map(listed => {
    Listed { ..listed, includes: listed.includes.map(pick => Pick(pick % drawn.size)) }
  })

  file = written(listing, seed)
  culprits = List
    .filled_by(listing.size, at => at)
    .filter(at => nested_in(at, listing).has(Pick(at)))
    .filter_map(at => file.find("edition: {heading_at(at)}"))
    .map(index => "{index + 1}: this edition includes itself, directly or through others")

  found = mistakes_in(file.join("\n"))
  expect found.is_empty() == culprits.is_empty()
  expect found.all(mistake => culprits.has(mistake))
}

test "a wrong line is named, wherever it's put" (drawn: Listing, seed: u64, position: u8) {
  file = written(without_cycles(drawn), seed)
  at = Int(position) % (file.size + 1)
  wrong_lines = [
    "Work 1",
    "contains:",
    "contians: Work 1",
    "contains: Work 4",
    "contains: Work 1 [part 3 of 2]",
    "includes: Tales 0 | 1960 | Faber",
    "includes: Tales 0",
    "stock: -1",
    "edition: Tales | 60 | Ace",
  ]

  for wrong in wrong_lines {
    text = (file[..at] + ["// a note", "", wrong] + file[at..]).join("\n")
    expect (wrong, mistakes_in(text).any(found => found.starts_with("{at + 3}: "))) == (wrong, true)
  }
}

test "omnibuses may be nested very deeply" {
  outer =
    List.filled_by(2000, at => "edition: {at} | n.d. | Pan\nincludes: {at + 1} | n.d. | Pan\n")
  catalog = parse("work: A\n{outer.join("")}edition: 2000 | n.d. | Pan\ncontains: A")
  expect catalog.editions.all(edition => edition.pieces.keys() == [catalog.works[0].whole()])
}

test "the halves of an abridged edition don't make the novel" {
  catalog = parse("""
    work: Road
    edition: Road | 1971 | Ace
      contains: Road [part 1 of 2, Ace abridged]
      contains: Road [part 2 of 2, Ace abridged]
    """)

  expect not catalog.works[0].is_complete_in(catalog.editions[0].pieces)
}

test "an abridgment can't be another title of the whole work" {
  file = """
    work: Road
      also: Caravan [abridged]
    edition: Road | 1963 | Ace
      contains: Road
    """

  expect mistakes_in(file) == [`2: "[abridged]" belongs on a "contains:" line, and not in a title`]
}

test "an edition that's marked as abridged or as one part never has the whole work" {
  word = each("abridged", "Abr.", "abridgment", "abridgement", "CONDENSED")
  form = each(
    "[@]",
    "[part 1 of 2]",
    "[@, part # of 2]",
    "[part # of 2 @]",
    "[part # of 2, @]",
    "[part # of 2, @ edition]",
    "[part # of 2, Ace @]",
    "[part # of 2, Ace, @]",
    "[part # of 2, Ace (@)]",
    "[part # of 2, Ace; @]",
  ).replace("@", word)

  marked = ["1", "2"].map(number => "Caravan {form.replace("#", number)}")
  contents = marked.map(title => "contains: {title}").join("\n")
  headings = [
    "work: Caravan",
    "work: Caravan\nalso: {marked[0]}\nalso: {marked[1]}",
    "work: {marked[0]}\nalso: Caravan",
  ]

  for heading in headings {
    file = "{heading}\nedition: Caravan | 1963 | Ace\n{contents}"
    catalog = parse(file) catch _ { continue }
    expect (file, catalog.works[0].is_complete_in(catalog.editions[0].pieces)) == (file, false)
  }
}
