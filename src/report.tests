// What the report says of her works, and of what to buy.
import random
import server/scenarios { run_command, write_file }
import ./collectors { Printing, Printings }
import ./main { expect_report, printed_for, with_tool }
import ./printouts { items_under, report_on }
import ./samples { Portion, Printed }

test "an omnibus, a retitled collection and a set of volumes are seen through" with scenarios {
  with_tool(() => {
    output = printed_for("Marsh Omnibus\nGlass Orchard\nSalt Road vols 1-2")
    expect output.contains("""
      OWNED
        The Glass Orchard: whole on line 2
        A Lamp for the Drowned: whole on line 2
        Mrs Pym's Comet: whole on line 2
        Frost Fair: whole on line 1
        The Beekeeper's Widow: whole on line 1
        Low Water: whole on line 1
        An Inventory of Keys: whole on line 1
        The Salt Road: part 1 of 2 on line 3; part 2 of 2 on line 3
        The Hollow Year: whole on line 1

      MIGHT OWN
        (none)
      """)
  })
}

test "an omnibus has all that's in another omnibus that it includes" with scenarios {
  expect_report(
    """
      author: Ada Marsh
      work: Frost Fair
      work: A Lamp for the Drowned
        also: Sea Light
      work: Low Water
      work: The Last Ferry
      edition: Winter Tales | 1960 | Ace
        contains: Frost Fair
        contains: Sea Light
      edition: Early Stories | 1975 | Pan
        includes: Winter Tales | 1960 | Ace
      edition: The Big Omnibus | n.d. | Penguin
        includes: Early Stories | 1975 | Pan
        contains: Low Water
      edition: Last Things | 1983 | Faber
        contains: A Lamp for the Drowned
        contains: The Last Ferry
        stock: 1
      """,
    "12. Big Omnibus, 1991\n",
    """
      Of 4 works by Ada Marsh: 3 owned, 0 might be owned, 1 lacking.

      SHELF
        1: 12. Big Omnibus, 1991
            is The Big Omnibus | n.d. | Penguin

      OWNED
        Frost Fair: whole on line 1
        A Lamp for the Drowned: whole on line 1
        Low Water: whole on line 1

      MIGHT OWN
        (none)

      LACKING
        The Last Ferry

      SUGGESTED
        1. Last Things | 1983 | Faber
            adds The Last Ferry
            repeats A Lamp for the Drowned
        This fills 1 of 1 gap.
      """,
  )
}

test "a line in doubt says why, and makes nothing certain" with scenarios {
  with_tool(() => {
    output = printed_for("Harbour Lights, 1999\nLate")
    expect output.starts_with("Of 12 works by Ada Marsh: 0 owned, 3 might be owned, 9 lacking.")
    expect output.contains("in doubt, perhaps Harbour Lights | 1977 | Faber (doesn't fit: 1999)")
    expect output.contains("Late Stories | 1983 | Faber (only part of the title is given)")
  })
}

test "an empty shelf lacks everything" with scenarios {
  with_tool(() => {
    expect printed_for("").contains("0 owned, 0 might be owned, 12 lacking")
  })
}

test "a book that may be whole isn't said to be abridged" with scenarios {
  with_tool(() => {
    expect printed_for("The Hollow Year")
      .contains("The Hollow Year: perhaps whole on line 1; perhaps abridged on line 1\n")
  })
}

const mixed_volumes = """
  work: Road
  edition: Road I | 1971 | Pan
    contains: Road [part 1 of 3]
  edition: Road | 1972 | Ace
    contains: Road
  edition: Sampler | 1973 | Pan
    contains: Road [part 1 of 3]
    contains: Road [abridged]
    contains: Road [part 2 of 3]
    stock: 1
  edition: Road III | 1974 | Pan
    contains: Road [part 3 of 3]
    stock: 1
  """

test "a work that she has whole isn't also listed by its parts" with scenarios {
  with_tool(() => {
    write_file("books", mixed_volumes)
    expect printed_for("Sampler\nRoad, Ace").contains("OWNED\n  Road: whole on line 2\n")
  })
}

test "halves of splits that are named apart don't add up" with scenarios {
  expect_report(
    """
      author: Ada Marsh
      work: The Salt Road
      edition: The Salt Road, Volume One | 1971 | Pan
        contains: The Salt Road [part 1 of 2, pan]
      edition: The Salt Road, Volume Two | 1971 | Pan
        contains: The Salt Road [part 2 of 2, pan]
        stock: 1
      edition: The Salt Road, Volume One | 1965 | Ace
        contains: The Salt Road [part 1 of 2, ace]
      edition: The Salt Road, Volume Two | 1965 | Ace
        contains: The Salt Road [part 2 of 2, ace]
      """,
    "Salt Road vol 1, Pan\nSalt Road vol 2, Ace\n",
    """
      Of 1 work by Ada Marsh: 0 owned, 0 might be owned, 1 lacking.

      SHELF
        1: Salt Road vol 1, Pan
            is The Salt Road, Volume One | 1971 | Pan
        2: Salt Road vol 2, Ace
            is The Salt Road, Volume Two | 1965 | Ace

      OWNED
        (none)

      MIGHT OWN
        (none)

      LACKING
        The Salt Road: part 1 of 2 (pan) on line 1; part 2 of 2 (ace) on line 2

      SUGGESTED
        1. The Salt Road, Volume Two | 1971 | Pan
            adds The Salt Road [part 2 of 2 (pan)], which completes it
        This fills 1 of 1 gap.
      """,
  )
}

test "what she might own isn't a reason to buy a book" with scenarios {
  with_tool(() => {
    expect not printed_for("Winter Tales").contains(". The Glass Orchard and Other Stories")
    expect printed_for("Winter Tales, Ace").contains("""
        2. The Glass Orchard and Other Stories | 1974 | Penguin
            adds Mrs Pym's Comet
            repeats The Glass Orchard
            repeats A Lamp for the Drowned
      """)
  })
}

test "volumes are suggested together, with a warning if she may have one" with scenarios {
  with_tool(() => {
    output = printed_for("Salt Road, Pan")
    expect output.contains("The Salt Road: perhaps part 1 of 2 on line 1; perhaps part 2 of 2")
    expect output.contains(
      "adds The Salt Road [part {each(1, 2)} of 2], if bought with the other parts suggested here"
        + " (check line 1 first, which may have this part)"
    )
  })
}

test "a book that could be either volume leaves both to be suggested" with scenarios {
  expect_report(
    """
      author: Ada Marsh
      work: The Salt Road
      work: Frost Fair
      edition: The Salt Road, Volume One | 1971 | Pan
        contains: The Salt Road [part 1 of 2]
        stock: 1
      edition: The Salt Road, Volume Two | 1971 | Pan
        contains: The Salt Road [part 2 of 2]
        stock: 1
      edition: Winter Tales | 1960 | Ace
        contains: Frost Fair
        stock: 1
      """,
    "Salt Road, Pan\n",
    """
      Of 2 works by Ada Marsh: 0 owned, 0 might be owned, 2 lacking.

      SHELF
        1: Salt Road, Pan
            could be The Salt Road, Volume One | 1971 | Pan
            could be The Salt Road, Volume Two | 1971 | Pan

      OWNED
        (none)

      MIGHT OWN
        (none)

      LACKING
        The Salt Road: perhaps part 1 of 2 on line 1; perhaps part 2 of 2 on line 1
        Frost Fair

      SUGGESTED
        1. Winter Tales | 1960 | Ace
            adds Frost Fair
        2. The Salt Road, Volume One | 1971 | Pan
            adds The Salt Road [part 1 of 2], if bought with the other parts suggested here (check line 1 first, which may have this part)
        3. The Salt Road, Volume Two | 1971 | Pan
            adds The Salt Road [part 2 of 2], if bought with the other parts suggested here (check line 1 first, which may have this part)
        This fills 2 of 2 gaps.
      """,
  )
}

test "a suggestion names its split, and the scraps of other gaps that it has" with scenarios {
  expect_report(
    """
      work: Road
      work: Tide
      work: Keys
      edition: Road I | 1971 | Ace
        contains: Road [part 1 of 2, Ace]
      edition: Sampler | 1972 | Ace
        contains: Road [part 2 of 2, Ace]
        contains: Tide [abridged]
        contains: Keys
        stock: 1
      edition: Keys | 1973 | Pan
        contains: Keys
      """,
    "Road I\nKeys?",
    """
      Of 3 works: 0 owned, 1 might be owned, 2 lacking.

      SHELF
        1: Road I
            is Road I | 1971 | Ace
        2: Keys?
            in doubt, perhaps Keys | 1973 | Pan (doesn't fit: ?)

      OWNED
        (none)

      MIGHT OWN
        Keys: perhaps whole on line 2

      LACKING
        Road: part 1 of 2 (ace) on line 1
        Tide

      SUGGESTED
        1. Sampler | 1972 | Ace
            adds Road [part 2 of 2 (ace)], which completes it
            also has Tide [abridged]
            may repeat Keys
        This fills 1 of 2 gaps.
        Not in stock in full:
            Tide
      """,
  )
}

test "an abridgment, or a part that she has, is never what a book adds" with scenarios {
  with_tool(() => {
    write_file("books", mixed_volumes)
    expect printed_for("Road I").contains("""
        1. Sampler | 1973 | Pan
            adds Road [part 2 of 3], if bought with the other parts suggested here
            also has Road [part 1 of 3]
            also has Road [abridged]
        2. Road III | 1974 | Pan
      """)
  })
}

test "a novel is in stock if the volumes that she lacks are" with scenarios {
  with_tool(() => {
    write_file("books", mixed_volumes.replace("2 of 3]\n  stock: 1", "2 of 3]"))
    expect run_command("books - --books 0", input: each("Sampler", "Road I\nSampler")).stdout
      .ends_with("In stock, but needing more books:\n      Road\n")
    expect printed_for("Road I").ends_with("Not in stock in full:\n      Road\n")
  })
}

test "a part of another split isn't said to complete a novel" with scenarios {
  with_tool(() => {
    write_file(
      "books",
      """
        work: Road
        edition: Road I | 1971 | Pan
          contains: Road [part 1 of 2]
        edition: Sampler | 1972 | Pan
          contains: Road [part 2 of 2]
          contains: Road [part 1 of 3]
          stock: 1
        """,
    )
    expect printed_for("Road I").contains("""
        1. Sampler | 1972 | Pan
            adds Road [part 2 of 2], which completes it
            also has Road [part 1 of 3]
      """)
  })
}

// Work 0 in some portions, as a bibliography has them.
fn edition_of(heading: Str, portions: [Portion], stock: Int) -> Text {
  contents = portions.map(portion => "contains: Work 0{portion.brackets}\n").join("")
  "edition: {heading}\nstock: {stock}\n{contents}"
}

type Portions = List<Portion> where 1 <= it.size <= 3

test "what a book is said to have, with no perhaps, is in each edition that it could be" (
  first: Portions,
  second: Portions,
) {
  listing = edition_of("Tales | 1960 | Ace", first, 0) + edition_of("Tales | 1961 | Ace", second, 0)
  notes = report_on("Tales", "work: Work 0\n{listing}").cut_text("Work 0: ").1
    else panic("the work has no notes")
  for note in notes.cut('\n').0.split_text("; ") {
    if note.starts_with("perhaps") { continue }
    label = note.trim_suffix(" on line 1")
    for contents in [first, second] {
      is_there = contents.any(portion => portion.brackets == " [{label}]")
        or (contents.has(:whole) and label != "abridged")
      expect (note, is_there) == (note, true)
    }
  }
}

test "she needs every part that a suggestion is said to add" (
  hers: Portions,
  first: Portions,
  second: Portions,
) {
  listing = edition_of("Tales | 1960 | Ace", hers, 0)
    + edition_of("First | 1961 | Ace", first, 1)
    + edition_of("Second | 1962 | Ace", second, 1)
  var book = List<Portion>(), all = copy hers
  rows = report_on("Tales", "work: Work 0\n{listing}").cut_text("SUGGESTED\n").1
    else panic("no suggestions")
  if rows.contains(". First") { all.extend(first) }
  if rows.contains(". Second") { all.extend(second) }
  for row in rows.lines() {
    if row.contains(" | Ace") {
      book = if row.contains("First") { first } else { second }
    }

    if not row.contains("adds Work 0 [") { continue }

    // The parts of that split are enough without any other, and she isn't getting it whole.
    count = if row.contains("of 2]") { "of 2]" } else { "of 3]" }
    at_hand = if row.ends_with("which completes it") { hers + book } else { all }
    parts = at_hand.filter(portion => portion.brackets.ends_with(count))
    is_enough = samples.can_read(0, parts.map(portion => Printed { work: 0, portion }))
    expect (row, is_enough and not all.has(:whole)) == (row, true)
  }
}

fn works_under(title: Str, output: Str) -> List<Int> {
  items_under(title, output).map(item => {
    item.row.trim_prefix("Work ").cut(':').0.to_int() else panic("the row isn't a work")
  })
}

fn readable_in(books: [Printing]) -> List<Int> {
  [0, 1, 2, 3].filter(work => samples.can_read(work, books.flat_map(book => book.contents)))
}

// A book that she really has, and whether she names it with an equals sign.
data Shelved { pick: u8, is_exact: Bool }

type Copies = List<Shelved> where it.size <= 5

test "the printed report is true of the books that she really has" (
  drawn: Printings,
  copies: Copies,
  seed: u64,
) with scenarios {
  set_time_limit(120s)
  printings = collectors.with_namesakes(drawn)
  hers = copies.map(book => printings[Int(book.pick) % printings.size])
  var rng = random.new(seed), typed = List<Text>()
  for at, book in hers {
    typed.push(if copies[at].is_exact { "= {book.heading()}" } else { book.loose_line(edit rng) })
  }

  with_tool(() => {
    write_file("books", collectors.listing_of(printings))
    output = run_command("books - --books 12", input: (typed + ["Moby-Dick"]).join("\n")).stdout
    quoted = List.filled_by(typed.size, at => "{at + 1}: {typed[at].cut_text("//").0.trim()}")
    expect items_under("SHELF", output).map(item => item.row)
      == quoted + ["{typed.size + 1}: Moby-Dick"]
    expect output.contains("Not recognized, so not counted: line {typed.size + 1}.")

    owned = works_under("OWNED", output)
    possible = works_under("MIGHT OWN", output)
    lacking = works_under("LACKING", output)
    expect (owned + possible + lacking).sorted() == [0, 1, 2, 3]
    expect output.starts_with(
      "Of 4 works by Ada Marsh: {owned.size} owned, {possible.size} might be owned, {lacking.size}"
    )

    readable = readable_in(hers)
    expect owned.all(work => readable.has(work)) and lacking.all(work => not readable.has(work))

    bought = items_under("SUGGESTED", output).filter_map(item => {
      copy try printings.first_where(book => item.row.cut_text(". ").1 == book.heading())
    })

    gained = readable_in(hers + bought).filter(work => lacking.has(work))
    expect bought.all(book => book.is_in_stock)
    if not lacking.is_empty() {
      // Her books may turn out to have more than is certain, but never less.
      filled = output.cut_text("This fills ").1?.cut(' ').0.to_int() else panic("no count")
      expect filled <= gained.size and (filled == 0) == bought.is_empty()
    }

    if copies.all(book => book.is_exact) {
      expect owned == readable and possible.is_empty()
      expect readable_in(hers + bought)
        == readable_in(hers + printings.filter(book => book.is_in_stock))
      for at in 0..bought.size {
        expect readable_in(hers + bought[..at] + bought[at + 1..]) != readable_in(hers + bought)
      }
    }
  })
}
