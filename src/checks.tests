// The section TO CHECK. In the first tests, drawn collectors answer questions about their books.
import random
import server/scenarios { run_command, write_file }
import ./collectors { Printing, Printings }
import ./listings { with_contents }
import ./main { example_shelf, expect_report, printed_for, with_tool }
import ./printouts { items_under, report_on, rows_under }
import ./samples { SmallId }

type Wording = loose | bare | exact | doubtful | unknown
type Asked = List<SmallId> where it.size <= 3

// A book that she really has, how she types it, and the works that she has looked for in it.
data Shelved { pick: u8, wording: Wording, asked: Asked }

type Copies = List<Shelved> where 1 <= it.size <= 4

fn has_any(book: Printing, work: Int) -> Bool { book.contents.any(printed => printed.work == work) }

// A shelf list with true answers, and her real books by the numbers of their lines.
data Collection { printings: List<Printing>, typed: List<Text>, hers: Map<Int, Printing> }

fn collection(drawn: Printings, copies: Copies, seed: u64) -> Collection {
  printings = collectors.with_namesakes(drawn)
  var rng = random.new(seed), typed = List<Text>(), hers = Map<Int, Printing>()
  for shelved in copies {
    book = printings[Int(shelved.pick) % printings.size]
    typed.push(match shelved.wording {
      :loose => book.loose_line(edit rng)
      :bare => book.title.full
      :exact => "= {book.heading()}"
      :doubtful => "{book.title.full}, tatty"
      :unknown => "Moby-Dick"
    })

    hers[typed.size] = book
    for work in shelved.asked {
      typed.push("{if has_any(book, work) { "has" } else { "lacks" }}: Work {work}")
    }
  }

  Collection { printings, typed, hers }
}

fn Collection.report(self, limit: Size = 9) -> Text {
  report_on(@typed.join("\n"), collectors.listing_of(@printings), checks: limit)
}

// What SHELF says below the line with this number.
fn reading_of(number: Int, output: Str) -> List<Text> {
  items_under("SHELF", output).first_where(item => item.row.starts_with("{number}: "))?.below
    else panic("the line isn't quoted")
}

fn Collection.editions_on(self, number: Int, output: Str) -> List<Printing> {
  var reading = reading_of(number, output)
  for caveat in [" (doesn't fit", " (only part", " (allowing"] {
    reading = reading.map(row => copy row.cut_text(caveat).0)
  }

  @printings.filter(book => reading.any(row => row.ends_with(" {book.heading()}")))
}

fn row_for(work: Int, title: Str, output: Str) -> Text? {
  copy try rows_under(title, output).first_where(row => row.starts_with("Work {work}"))
}

test "true answers keep her edition, and the report stays true of her books" (
  drawn: Printings,
  copies: Copies,
  seed: u64,
) {
  set_time_limit(120s)
  shelved = collection(drawn, copies, seed)
  output = shelved.report()
  expect not output.contains("doesn't fit: contents")

  identified = shelved.hers.filter((number, _) => shelved.typed[number - 1] != "Moby-Dick")
  for number, book in identified { expect shelved.editions_on(number, output).has(book) }

  for work in 0..4 {
    if row_for(work, "OWNED", output) is not none {
      expect samples.can_read(work, shelved.hers.values().flat_map(book => book.contents))
    }

    if row_for(work, "LACKING", output) is not none {
      expect not samples.can_read(work, identified.values().flat_map(book => book.contents))
    }
  }
}

// The works at stake on a line, read off the rows under MIGHT OWN.
fn at_stake_on(number: Int, output: Str) -> List<Int> {
  [0, 1, 2, 3].filter(work => {
    row = row_for(work, "MIGHT OWN", output) else return false
    row.trim_prefix("Work {work}: ").split_text("; ").any(note => {
      (note.starts_with("perhaps whole") or note.starts_with("perhaps part"))
        and "{note.cut_text(" on line").1 else panic("no lines")},".contains(" {number},")
    })
  })
}

// The work at stake that divides a sure line's editions most evenly, and then the first of those.
fn Collection.question_for(self, number: Int, output: Str) -> Int? {
  if not reading_of(number, output)[0].starts_with("could be") { return none }
  editions = @editions_on(number, output)
  var best: Int? = none, least_difference = editions.size
  for work in at_stake_on(number, output) {
    difference = (2 * editions.count(book => has_any(book, work)) - editions.size).abs()
    if difference < least_difference {
      best = work
      least_difference = difference
    }
  }

  best
}

test "TO CHECK agrees with a plain reading of the rest of the report" (
  drawn: Printings,
  copies: Copies,
  seed: u64,
  limit: SmallId,
) {
  set_time_limit(120s)
  shelved = collection(drawn, copies, seed)
  output = shelved.report(limit)
  var expected = List<Text>(), left = List<Int>()
  for size in reverse 1..=4 {
    for number in shelved.hers.keys().filter(number => at_stake_on(number, output).size == size) {
      if expected.size == 2 * limit {
        left.push(number)
        continue
      }

      question = shelved.question_for(number, output).map(work => "look for Work {work}")
      stake = if size == 1 { "1 work" } else { "{size} works" }
      expected.push("{number}: {shelved.typed[number - 1].cut_text("//").0.trim()}")
      expected.push("    {question else "find out its edition"} ({stake} at stake)")
    }
  }

  if not left.is_empty() {
    numbers = left.sorted().map(number => "{number}").join(", ")
    expected.push("Also worth checking: line{if left.size > 1 { "s" } else { "" }} {numbers}.")
  }

  if expected.is_empty() { expected.push("(none)") }
  expect rows_under("TO CHECK", output) == expected
}

test "either answer to a \"look for\" rules out an edition and leaves one" (
  drawn: Printings,
  copies: Copies,
  seed: u64,
) {
  set_time_limit(120s)
  shelved = collection(drawn, copies, seed)
  output = shelved.report()
  rows = rows_under("TO CHECK", output)
  for at, row in rows {
    title = row.strip_prefix("    look for ")?.cut_text(" (").0 else continue
    number = rows[at - 1].cut(':').0.to_int() else panic("no line is quoted")
    for keyword in ["has", "lacks"] {
      var answered = copy shelved
      answered.typed.insert(number, "{keyword}: {title}")
      reading = reading_of(number, answered.report())
      expect reading.all(said => said.starts_with("is ") or said.starts_with("could be "))
      expect reading.size < reading_of(number, output).size
    }
  }
}

test "--checks takes a whole number from 0" with scenarios {
  with_tool(() => {
    result = run_command("books shelf --checks{each("", "=", "=-1", " -1", " 1.5", " two")}")
    expect result.exit_code == 2 and result.stdout == ""
  })
}

fn checks_for(shelf_list: Str, limit: Int) -> Text {
  output = run_command("books - --checks {limit}", input: shelf_list).stdout
  (before, some(section)) = output.cut_text("\nTO CHECK\n") else panic("no such section")
  expect before == printed_for(shelf_list)
  section
}

test "lines are asked about by their stakes, and those left over keep the list's order"
    with scenarios {
  with_tool(() => {
    expect checks_for("Harbour\nLate\nFrost\nWinter", 2) == """
        4: Winter
            find out its edition (4 works at stake)
        3: Frost
            find out its edition (3 works at stake)
        Also worth checking: lines 1, 2.

      """
  })
}

test "nothing is at stake in an abridgment, a certain part, or a work owned or lacking"
    with scenarios {
  with_tool(() => {
    expect checks_for("Caravan of Doom, tatty\nSalt Road vol 1\nSalt Road vol 2, tatty", 0)
      == "  Also worth checking: line 3.\n"
    expect checks_for("Harbour\nHarbour Lights\nSalt Road, Pan", each(0, 5)) == "  (none)\n"
  })
}

test "she's asked to look for a work only in a book that could be several" with scenarios {
  expect_report(
    with_contents,
    "Hollow Year\nwinter tales\nLate Stories, tatty\n",
    """
      Of 6 works by Ada Marsh: 2 owned, 4 might be owned, 0 lacking.

      SHELF
        1: Hollow Year
            could be The Hollow Year | 1969 | Gollancz
            could be The Hollow Year | 1972 | Digit
        2: winter tales
            could be Winter Tales | 1958 | Gollancz
            could be Winter Tales | 1960 | Ace
        3: Late Stories, tatty
            in doubt, perhaps Late Stories | 1983 | Faber (doesn't fit: tatty)

      OWNED
        The Glass Orchard: whole on line 2
        A Lamp for the Drowned: whole on line 2

      MIGHT OWN
        Mrs Pym's Comet: perhaps whole on lines 2, 3
        The Ninth Stair: perhaps whole on line 2
        The Last Ferry: perhaps whole on line 3
        The Hollow Year: perhaps whole on line 1; perhaps abridged on line 1

      LACKING
        (none)

      SUGGESTED
        (none)

      TO CHECK
        2: winter tales
            look for Mrs Pym's Comet (2 works at stake)
        3: Late Stories, tatty
            find out its edition (2 works at stake)
        Also worth checking: line 1.
      """,
    "--checks 2",
  )
}

const four_sea_tales = """
  author: Ada Marsh
  work: Frost Fair
  work: A Lamp for the Drowned
    also: Sea Light
  work: Low Water
  work: The Ninth Stair
  edition: Sea Tales | 1958 | Gollancz
    contains: Frost Fair
    contains: A Lamp for the Drowned
  edition: Sea Tales | 1960 | Ace
    contains: Sea Light
    contains: Low Water
  edition: Sea Tales | 1966 | Pan
    contains: Low Water
  edition: Sea Tales | 1974 | Penguin
    contains: The Ninth Stair
  """

test "she's asked for the work that divides the editions most evenly" with scenarios {
  expect_report(
    four_sea_tales,
    "Sea Tales\n",
    """
      Of 4 works by Ada Marsh: 0 owned, 4 might be owned, 0 lacking.

      SHELF
        1: Sea Tales
            could be Sea Tales | 1958 | Gollancz
            could be Sea Tales | 1960 | Ace
            could be Sea Tales | 1966 | Pan
            could be Sea Tales | 1974 | Penguin

      OWNED
        (none)

      MIGHT OWN
        Frost Fair: perhaps whole on line 1
        A Lamp for the Drowned: perhaps whole on line 1
        Low Water: perhaps whole on line 1
        The Ninth Stair: perhaps whole on line 1

      LACKING
        (none)

      SUGGESTED
        (none)

      TO CHECK
        1: Sea Tales
            look for A Lamp for the Drowned / Sea Light (4 works at stake)
      """,
    "--checks 1",
  )
}

test "her answer leads to the next question" with scenarios {
  expect_report(
    four_sea_tales,
    "Sea Tales\nlacks: Sea Light\n",
    """
      Of 4 works by Ada Marsh: 0 owned, 2 might be owned, 2 lacking.

      SHELF
        1: Sea Tales
            could be Sea Tales | 1966 | Pan
            could be Sea Tales | 1974 | Penguin
        2: lacks: Sea Light
            line 1 lacks A Lamp for the Drowned

      OWNED
        (none)

      MIGHT OWN
        Low Water: perhaps whole on line 1
        The Ninth Stair: perhaps whole on line 1

      LACKING
        Frost Fair
        A Lamp for the Drowned

      SUGGESTED
        This fills 0 of 2 gaps.
        Not in stock in full:
            Frost Fair
            A Lamp for the Drowned

      TO CHECK
        1: Sea Tales
            look for Low Water (2 works at stake)
      """,
    "--checks 1",
  )
}

test "a work to look for is given by each of its titles, once" with scenarios {
  with_tool(() => {
    more = "also: Sea Light\nalso: SEA LIGHT\nalso: Lamplight\nalso: a lamp for the drowned"
    write_file("books", four_sea_tales.replace("also: Sea Light", more))
    expect checks_for("Sea Tales", 1)
      .ends_with("look for A Lamp for the Drowned / Sea Light / Lamplight (4 works at stake)\n")
  })
}

test "she isn't asked to look for a work that's owned, or in a line of several volumes"
    with scenarios {
  with_tool(() => {
    expect checks_for("Winter Tales\nGlass Orchard", 1)
      == "  1: Winter Tales\n      look for The Ninth Stair (1 work at stake)\n"

    write_file("books", four_sea_tales.replace("Sea Tales", "Sea Tales, Volume 1"))
    expect checks_for("Sea Tales vols 1-2", 5)
      == "  1: Sea Tales vols 1-2\n      find out its edition (4 works at stake)\n"
  })
}

test "README.md's round of asking and answering settles the example" with scenarios {
  with_tool(() => {
    asked = example_shelf.utf8_lossy()
    expect checks_for(asked, 3)
      == "  1: winter tales\n      look for Mrs Pym's Comet (2 works at stake)\n"

    answered = asked.replace("winter tales\n", "winter tales\n  lacks: Mrs Pym's Comet\n")
    output = printed_for(answered)
    expect output.contains("""
      SHELF
        1: winter tales
            is Winter Tales | 1960 | Ace
        2: lacks: Mrs Pym's Comet
            line 1 lacks Mrs Pym's Comet
      """)
    expect output.contains("The Ninth Stair: whole on line 1")
    expect output.contains("adds Mrs Pym's Comet")
    expect checks_for(answered, 3) == "  (none)\n"
  })
}
