import random
import server/scenarios { CommandResult, run_command }
import ./bibliography
import ./collectors { Printings }
import ./main { expect_report, with_tool }
import ./printouts { readings_in, report_on }
import ./shelf { identify }

const shop = """
  author: Ada Marsh
  work: Frost Fair
  work: Low Water
  work: The Salt Road
  work: The Hollow Year
  work: Harbour Lights
  edition: Winter Tales | 1958 | New English Library
    contains: Frost Fair
  edition: Winter Tales | 1960 | Ace
    contains: Low Water
  edition: Ada | 1961 | Ace
    contains: Low Water
  edition: Seven | 1962 | Ace
    contains: Low Water
  edition: The Hollow Year | 1969 | Gollancz
    contains: The Hollow Year
  edition: The Hollow Year | 1970 | Digit
    contains: The Hollow Year [abridged]
  edition: The Salt Road, Volume One | 1971 | Pan
    contains: The Salt Road [part 1 of 2]
  edition: The Salt Road, Volume Two: Torn Sails | 1972 | Pan
    contains: The Salt Road [part 2 of 2]
  edition: Harbour Lights | 1977 | Faber
    contains: Harbour Lights
  """

// What SHELF says below the lines that it quotes, with each edition cut down to its year.
fn shown(list: Str, shelf_list: Str) -> Text {
  readings_in(report_on(shelf_list, shop, ignore: list))
    .map(row => match row.split_text(" | ") {
      [start, year, _] => if start.contains("in doubt") { "{year}?" } else { copy year }
      else => row
    })
    .join("; ")
}

test "a remark may stand inside a title, a publisher or a list of volumes" {
  expect shown("tatty", "Winter tatty Tales, New (tatty) English") == "1958; ignored: tatty"
  expect shown("tatty", "Salt Road {each("vols 1 (tatty) & 2", "vol tatty 1-2", "tatty I-II")}")
    == "1971; ignored: tatty; 1972; ignored: tatty"
}

test "a number in a remark is no volume" {
  expect shown("2 pages torn", "Salt Road vol 1, 2 pages torn") == "1971; ignored: 2 pages torn"
  expect shown("2 pages torn", "Salt Road vol. (2 pages torn) 1 signed copy")
    == "1971; ignored: 2 pages torn"
  expect shown("2 pages torn", "Harbour Lights, Faber Books, 02 2 pages torn")
    == "1977?; ignored: 2 pages torn"
  expect shown("2 pages torn", "Harbour Lights, Faber Books, 2 pages torn")
    == "1977; ignored: 2 pages torn"
}

test "a year after a remark that ends in \"book\" is no volume" {
  expect shown("library book", "Harbour Lights, library book, 77") == "1977; ignored: library book"
}

test "a count, a price or a guess beside a remark still puts the line in doubt" {
  expect shown("tatty", "Salt Road {each("(2, tatty)", "tatty 2/-", "2 tatty copies", "tatty?")}")
    == "1971?; 1972?; ignored: tatty"
}

test "a guess that's about a remark is ignored with it, but one about the book stays" {
  expect shown("probably foxed", "Winter Tales, Ace, probably foxed")
    == "1960; ignored: probably foxed"
  expect shown("probably the", "Winter Tales, probably the Ace") == "1958?; 1960?"
}

test "a list's number is no remark, and isn't taken for a title or a volume" {
  expect shown("tatty, 7", "7. tatty") == "not recognized; ignored: tatty"
  expect shown("sold", "(sold) 2. Salt Road") == "1971; 1972; ignored: sold"
}

test "the author's name with a remark is still a heading" {
  expect shown("top shelf", "Ada Marsh (top shelf)") == "not recognized; ignored: top shelf"
}

test "a remark stays for any edition that's shown, even a doubtful one" {
  expect shown("library", "Winter Tales, library") == "1958; 1960"
  expect shown("ace", "Winter Tales, Ace, 1958") == "1958?; 1960?"
  expect shown("torn", "Salt Road vols 1-2, torn") == "1971?; 1972?; 1972"
  expect shown("torn", "Harbour Lights, torn") == "1977; ignored: torn"
}

test "an edition that her answer rules out keeps no remark on the line" {
  expect shown("library", "Winter Tales, library\nhas: Low Water")
    == "1960; ignored: library; line 1 has Low Water"
}

test "a longer remark is ignored though a word of it is the title's" {
  expect shown("winter, winter sale", "Winter Tales, Ace, winter sale")
    == "1960; ignored: winter sale"
}

test "nothing is ignored in an answer or a = line, and ignoring makes neither" {
  expect shown("tatty, low", "Ada\nhas: Low Water\nhas: Low Water, tatty")
    == "1961; line 1 has Low Water; not recognized"
  expect shown("tatty", "3. = Ada | 1961 | Ace, tatty") == "not recognized"
  expect shown("tatty", "Ada\ntatty lacks: Low Water") == "1961; not recognized; ignored: tatty"
}

test "a remark stays if the line would lose its word of an abridgment or a part" {
  remark = each("abridged", "Condensed", "abr.", "vol 1", "part one only", "Book 1", "1 of 2")
  title = each("Harbour Lights", "Hollow Year", "Harbour", "Harbour Lights, 1999")
  list = "{title}, tatty ({remark})\n{each("", "has: Harbour Lights", "has: The Hollow Year")}"
  expect report_on(list, shop, ignore: "{remark}, tatty", checks: 5)
    == report_on(list, shop, ignore: "tatty", checks: 5)
}

test "an abridgment isn't made whole by two remarks together, a new denial or an answer" {
  expect shown("abridged, condensed, tatty", "Harbour Lights, abridged, condensed, tatty")
    == "1977?; ignored: abridged, tatty"
  expect shown("tatty", "Harbour Lights, not tatty abridged") == "1977?"
  expect shown("abridged", "Salt Road vol 1, abridged") == "1971?"
  expect report_on("Ghosts, abridged\nhas: Harbour Lights", shop, ignore: "abridged", checks: 5)
    .contains("Harbour Lights: perhaps whole on line 2")
}

test "a word of an abridgment or a volume is ignored where that makes nothing whole" {
  expect shown("abridged", "Hollow Year, Digit, abridged") == "1970; ignored: abridged"
  expect shown("not abridged", "Hollow Year, not abridged") == "1969; 1970; ignored: not abridged"
  expect shown("vol 1", "Salt Road vol 1") == "1971; 1972; ignored: vol 1"
  expect shown("shelf no 3", "Harbour Lights, shelf no 3") == "1977; ignored: shelf no 3"
}

test "a count isn't left to pass for a volume" {
  line = "Salt Road{each(" vol 1,", "")} {each("2 copies", "2 signed copies", "x2", "2 ed.")}"
  expect report_on(line, shop, ignore: "copies, signed copies, x, ed", checks: 5)
    == report_on(line, shop, ignore: "tatty", checks: 5)
}

test "a count is ignored as a whole, and a volume isn't taken for one" {
  expect shown("copies, 2 copies", "Salt Road vol 1, 2 copies") == "1971; ignored: copies, 2 copies"
  expect shown("reading copy", "Salt Road vol 1 reading copy") == "1971; ignored: reading copy"
  expect shown("copies", "Salt Road vols 1 & 2 signed copies")
    == "1971; ignored: copies; 1972; ignored: copies"
}

test "a listed volume isn't ignored" {
  expect shown(each("2", "vol 2", "1"), "Salt Road vol 1, vol 2") == "1971; 1972"
  expect shown("£2", "Salt Road vols 1-2, £2") == "1971; ignored: £2; 1972; ignored: £2"
}

test "what's left of the author's name isn't taken for a title" {
  expect shown("marsh", "Ada Marsh") == "not recognized"
  expect shown("ada", "Ada Marsh") == "not recognized; ignored: ada"
}

// `typed` is how she writes it. No drawn edition has one of these in its title or publisher.
table Note | given: Str     | typed: Str {
  one_word | "tatty"        | "TATTY"
  hyphened | "Film tie-in"  | "film tie in"
  accented | "crème stain"  | "Creme-stain"
  numbered | "2 pages torn" | "2 pages torn"
  priced   | "£1"           | "£1"
  asked    | "foxed?"       | "foxed?"
}

// A note, and where and how she puts it on a line.
data Jotting { note: Note, place: u8, setting: Setting }

table Setting | pattern: Str {
  bare        | " @ "
  bracketed   | " (@) "
  quoted      | " “@” "
}

type Jottings = List<Jotting> where it.size <= 3

// Each goes at an end of the line, or in place of one of its own spaces.
fn jotted(line: Str, jottings: [Jotting]) -> Text {
  var words = line.split(' ').map(word => copy word) + [""]
  for jotting in jottings {
    edit word = words[Int(jotting.place) % words.size]
    word = jotting.setting.pattern.replace("@", jotting.note.typed) + word
  }

  words.join(" ").trim()
}

test "a report without her remarks is the report on the list that she'd have typed without them" (
  drawn: Printings,
  first: Jottings,
  second: Jottings,
  seed: u64,
) {
  set_time_limit(120s)
  printings = collectors.with_namesakes(drawn)
  listing = collectors.listing_of(printings)
  var rng = random.new(seed), clean = List<Text>(), typed = List<Text>()
  for jottings in [first, second] {
    line = printings[rng.below(printings.size)].loose_line(edit rng)
    book = line.trim_prefix("12. ").cut_text("//").0.trim()
    answer = "{["has", "lacks"][rng.below(2)]}: Work {rng.below(6)}"
    clean.extend([copy book, answer])
    typed.extend([jotted(book, jottings), answer])
  }

  var expected = report_on(clean.join("\n"), listing, checks: 5)
  for (at, jottings) in [(0, first), (2, second)] {
    expected = expected.replace("  {at + 1}: {clean[at]}\n", "  {at + 1}: {typed[at]}\n")
    notes = Note.all.filter(note => jottings.any(jotting => jotting.note == note))
    if not notes.is_empty() {
      row = "      ignored: {notes.map(note => note.given).join(", ")}\n"
      expected = expected.replace_first("  {at + 2}: ", "{row}  {at + 2}: ")
    }
  }

  list = Note.all.map(note => note.given).join(",")
  expect report_on(typed.join("\n"), listing, ignore: list, checks: 5) == expected
}

test "no choice of a line's doubts and denials to ignore makes it sure" {
  set_time_limit(120s)
  known = bibliography.parse(shop)
  (line, doubts) = each(
    ("Hollow Year, probably Gollancz", "probably"),
    ("Hollow Year, PERHAPS the Gollancz", "Perhaps the"),
    ("Hollow Year (maybe a Gollancz)", "maybe a"),
    ("Hollow Year, Gollancz, possibly?", "possibly?"),
    ("Hollow Year, I think probably Gollancz", "I think probably"),
    ("Winter Tales, not the Ace", "not the"),
    ("Salt Road vol 1, vol 2 missing", "missing"),
  )

  words = doubts.words().list()
  var lists: List<Text> = [words.join(", ")]
  for start in 0..words.size {
    for end in start + 1..=words.size { lists.push(words[start..end].join(" ")) }
  }

  // A list that's refused gives no report.
  for list in lists {
    unwanted = remarks.parse(list) catch :only_qualifies(_) { continue }
    expect (list, identify(line, known, unwanted).all(entry => entry.is_sure())) == (list, false)
  }
}

test "a remark is ignored inside a name whose number passed for a volume or a count" {
  listing = """
    work: A
    edition: I, Robot | 1950 | V. Gollancz
    contains: A [part 1 of 2]
    contains: A [part 2 of 2]
    edition: Works, Volume 3 | 1951 | Two Continents
    contains: A
    """

  (remark, line) =
    each(("£1", "Golancz I, “£1” Robot"), ("tatty", "Works vol 3, Two tatty Continents"))
  [entry] =
    identify(line, bibliography.parse(listing), remarks.parse(remark)) else panic("one book")
  expect entry.is_sure() and entry.ignored.size == 1
}

test "a year that passed for a count is left to be the year" {
  known = bibliography.parse("work: A\nedition: Summer of '42 | 2010 | Ace\ncontains: A")
  expect identify("Summer of 42, Ace Books, 10 foxed", known, remarks.parse("foxed"))[0].is_sure()
}

const with_torn_letters = """
  author: Ada Marsh
  work: The Glass Orchard
  work: Mrs Pym's Comet
  work: The Ninth Stair
  work: The Last Ferry
  work: Torn Letters
  work: Harbour Lights
  work: The Salt Road
  edition: Winter Tales | 1958 | Gollancz
    contains: The Glass Orchard
    contains: Mrs Pym's Comet
  edition: Winter Tales | 1960 | Ace
    contains: The Glass Orchard
    contains: The Ninth Stair
  edition: Late Stories | 1983 | Faber
    contains: Mrs Pym's Comet
    contains: The Last Ferry
    stock: 1
  edition: Torn Letters | 1979 | Faber
    contains: Torn Letters
  edition: Harbour Lights | 1977 | Faber
    contains: Harbour Lights
    stock: 1
  edition: The Salt Road, Volume One | 1971 | Pan
    contains: The Salt Road [part 1 of 2]
  edition: The Salt Road, Volume Two | 1971 | Pan
    contains: The Salt Road [part 2 of 2]
  """

test "a line is read without the remarks that are ignored" with scenarios {
  expect_report(
    with_torn_letters,
    """
      Late Stories, tatty
      Harbour Lights (spine cracked)
      Winter Tales, Ace
      """,
    """
      Of 7 works by Ada Marsh: 5 owned, 0 might be owned, 2 lacking.

      SHELF
        1: Late Stories, tatty
            is Late Stories | 1983 | Faber
            ignored: tatty
        2: Harbour Lights (spine cracked)
            is Harbour Lights | 1977 | Faber
            ignored: spine cracked
        3: Winter Tales, Ace
            is Winter Tales | 1960 | Ace

      OWNED
        The Glass Orchard: whole on line 3
        Mrs Pym's Comet: whole on line 1
        The Ninth Stair: whole on line 3
        The Last Ferry: whole on line 1
        Harbour Lights: whole on line 2

      MIGHT OWN
        (none)

      LACKING
        Torn Letters
        The Salt Road

      SUGGESTED
        This fills 0 of 2 gaps.
        Not in stock in full:
            Torn Letters
            The Salt Road
      """,
    "--ignore 'tatty, spine cracked'",
  )
}

test "ignored remarks are listed once each, as they were first written" with scenarios {
  expect_report(
    with_torn_letters,
    """
      Marsh, Ada. Winter Tales. New York: Ace, 1960.
      Harbour Lights (CAFE-STAIN, film tie in)
      """,
    """
      Of 7 works by Ada Marsh: 3 owned, 0 might be owned, 4 lacking.

      SHELF
        1: Marsh, Ada. Winter Tales. New York: Ace, 1960.
            is Winter Tales | 1960 | Ace
            ignored: new york
        2: Harbour Lights (CAFE-STAIN, film tie in)
            is Harbour Lights | 1977 | Faber
            ignored: Film tie-in, café stain

      OWNED
        The Glass Orchard: whole on line 1
        The Ninth Stair: whole on line 1
        Harbour Lights: whole on line 2

      MIGHT OWN
        (none)

      LACKING
        Mrs Pym's Comet
        The Last Ferry
        Torn Letters
        The Salt Road

      SUGGESTED
        1. Late Stories | 1983 | Faber
            adds Mrs Pym's Comet
            adds The Last Ferry
        This fills 2 of 4 gaps.
        Not in stock in full:
            Torn Letters
            The Salt Road
      """,
    "--ignore 'Film tie-in ,new york,  café stain,NEW YORK'",
  )
}

test "what isn't exactly a remark still puts a line in doubt" with scenarios {
  expect_report(
    with_torn_letters,
    """
      Late Stories, taty
      Harbour Lights, cracked spine
      Winter Tales, Ace, tattyish
      Torn Letters, 1999, tatty
      Salt Road vol 1, spine cracked, tatty (tatty)
      """,
    """
      Of 7 works by Ada Marsh: 0 owned, 6 might be owned, 1 lacking.

      SHELF
        1: Late Stories, taty
            in doubt, perhaps Late Stories | 1983 | Faber (doesn't fit: taty)
        2: Harbour Lights, cracked spine
            in doubt, perhaps Harbour Lights | 1977 | Faber (doesn't fit: cracked)
            ignored: spine
        3: Winter Tales, Ace, tattyish
            in doubt, perhaps Winter Tales | 1960 | Ace (doesn't fit: tattyish)
        4: Torn Letters, 1999, tatty
            in doubt, perhaps Torn Letters | 1979 | Faber (doesn't fit: 1999)
            ignored: tatty
        5: Salt Road vol 1, spine cracked, tatty (tatty)
            is The Salt Road, Volume One | 1971 | Pan
            ignored: tatty, spine cracked, spine

      OWNED
        (none)

      MIGHT OWN
        The Glass Orchard: perhaps whole on line 3
        Mrs Pym's Comet: perhaps whole on line 1
        The Ninth Stair: perhaps whole on line 3
        The Last Ferry: perhaps whole on line 1
        Torn Letters: perhaps whole on line 4
        Harbour Lights: perhaps whole on line 2

      LACKING
        The Salt Road: part 1 of 2 on line 5

      SUGGESTED
        This fills 0 of 1 gap.
        Not in stock in full:
            The Salt Road
      """,
    "--ignore 'tatty, spine cracked, spine'",
  )
}

test "a remark stays where it's in the title or the publisher" with scenarios {
  expect_report(
    with_torn_letters,
    """
      Torn Letters, tatty
      Late Stories (Faber, torn)
      Winter Tales, Ace
      """,
    """
      Of 7 works by Ada Marsh: 5 owned, 0 might be owned, 2 lacking.

      SHELF
        1: Torn Letters, tatty
            is Torn Letters | 1979 | Faber
            ignored: tatty
        2: Late Stories (Faber, torn)
            is Late Stories | 1983 | Faber
            ignored: torn
        3: Winter Tales, Ace
            is Winter Tales | 1960 | Ace

      OWNED
        The Glass Orchard: whole on line 3
        Mrs Pym's Comet: whole on line 2
        The Ninth Stair: whole on line 3
        The Last Ferry: whole on line 2
        Torn Letters: whole on line 1

      MIGHT OWN
        (none)

      LACKING
        Harbour Lights
        The Salt Road

      SUGGESTED
        1. Harbour Lights | 1977 | Faber
            adds Harbour Lights
        This fills 1 of 2 gaps.
        Not in stock in full:
            The Salt Road
      """,
    "--ignore 'torn, tatty, Ace'",
  )
}

test "remarks are shown under each volume and unknown book, but not a = line or a note"
    with scenarios {
  expect_report(
    with_torn_letters,
    """
      Salt Road vols 1-2, tatty
      The Penguin Book of Ghosts, tatty
      tatty
      Harbour Lights // tatty
      = Late Stories | 1983 | Faber, tatty
      """,
    """
      Of 7 works by Ada Marsh: 2 owned, 0 might be owned, 5 lacking.
      Not recognized, so not counted: lines 2, 3, 5. Check before buying.

      SHELF
        1: Salt Road vols 1-2, tatty [volume 1]
            is The Salt Road, Volume One | 1971 | Pan
            ignored: tatty
        1: Salt Road vols 1-2, tatty [volume 2]
            is The Salt Road, Volume Two | 1971 | Pan
            ignored: tatty
        2: The Penguin Book of Ghosts, tatty
            not recognized
            ignored: tatty
        3: tatty
            not recognized
            ignored: tatty
        4: Harbour Lights
            is Harbour Lights | 1977 | Faber
        5: = Late Stories | 1983 | Faber, tatty
            not recognized

      OWNED
        Harbour Lights: whole on line 4
        The Salt Road: part 1 of 2 on line 1; part 2 of 2 on line 1

      MIGHT OWN
        (none)

      LACKING
        The Glass Orchard
        Mrs Pym's Comet
        The Ninth Stair
        The Last Ferry
        Torn Letters

      SUGGESTED
        1. Late Stories | 1983 | Faber
            adds Mrs Pym's Comet
            adds The Last Ferry
        This fills 2 of 5 gaps.
        Not in stock in full:
            The Glass Orchard
            The Ninth Stair
            Torn Letters
      """,
    "--ignore tatty",
  )
}

test "answers and questions follow from the line without its remarks" with scenarios {
  expect_report(
    with_torn_letters,
    """
      winter tales, tatty
        lacks: Mrs Pym's Comet
      tatty Winter Tales
      """,
    """
      Of 7 works by Ada Marsh: 2 owned, 1 might be owned, 4 lacking.

      SHELF
        1: winter tales, tatty
            is Winter Tales | 1960 | Ace
            ignored: tatty
        2: lacks: Mrs Pym's Comet
            line 1 lacks Mrs Pym's Comet
        3: tatty Winter Tales
            could be Winter Tales | 1958 | Gollancz
            could be Winter Tales | 1960 | Ace
            ignored: tatty

      OWNED
        The Glass Orchard: whole on lines 1, 3
        The Ninth Stair: whole on line 1

      MIGHT OWN
        Mrs Pym's Comet: perhaps whole on line 3

      LACKING
        The Last Ferry
        Torn Letters
        Harbour Lights
        The Salt Road

      SUGGESTED
        1. Harbour Lights | 1977 | Faber
            adds Harbour Lights
        2. Late Stories | 1983 | Faber
            adds The Last Ferry
            may repeat Mrs Pym's Comet
        This fills 2 of 4 gaps.
        Not in stock in full:
            Torn Letters
            The Salt Road

      TO CHECK
        3: tatty Winter Tales
            look for Mrs Pym's Comet (1 work at stake)
      """,
    "--ignore 'tatty, comet' --checks 2",
  )
}

test "a remark can't send escapes to the terminal" with scenarios {
  with_tool(() => {
    expect run_command("books - --ignore 'a\u{1b}\nb'", input: "a b").stdout
      .contains("ignored: a\u{fffd}\u{fffd}b\n")
  })
}

test "README.md's line is read without its remarks" with scenarios {
  with_tool(() => {
    line = "Winter Tales. New York: Ace, 1960 (tatty)"
    expect run_command("books - --ignore 'tatty, spine cracked, New York'", input: line).stdout
      .contains("""
        SHELF
          1: {line}
              is Winter Tales | 1960 | Ace
              ignored: tatty, New York
        """)
  })
}

test "a remark with no letter or digit is a wrong command line" with scenarios {
  with_tool(() => {
    list = each("tatty, ,torn", "", "tatty,", "?")
    expect run_command("books - --ignore '{list}'", input: "Late Stories, tatty\n")
      == CommandResult {
        exit_code: 2,
        stderr: "shelfgaps: --ignore has a remark with no letter or digit\n",
      }
  })
}

test "probably can't be ignored" with scenarios {
  with_tool(() => {
    line = "Hollow Year, probably Gollancz\n"
    expect run_command("books - --ignore 'tatty, probably'", input: line) == CommandResult {
      exit_code: 2,
      stderr: "shelfgaps: --ignore can't have \"probably\", which changes what a line means\n",
    }
  })
}

test "a remark of nothing but doubts and denials is a wrong command line" with scenarios {
  with_tool(() => {
    word = each("maybe", "Perhaps", "possibly?", "(PROBABLY)", "I", "think", "nöt", "missing")
    remark = each(word, "I think {word}", "not-{word}")
    outcome = run_command("books - --ignore 'tatty, {remark} ,torn'", input: "Late Stories\n")
    expect (outcome.exit_code, outcome.stdout) == (2, "")
    expect outcome.stderr.contains("\"{remark}\"")
  })
}

test "a longer remark with a doubt or a denial in it is ignored" with scenarios {
  with_tool(() => {
    remark = each("Probably a book club", "dj missing", "not price-clipped", "I lent it")
    expect run_command("books - --ignore '{remark}'", input: "Late Stories, {remark}").stdout
      .contains("is Late Stories | 1983 | Faber\n      ignored: {remark}\n")
  })
}
