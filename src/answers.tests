import server/scenarios
import ./listings { with_contents }
import ./main { expect_report }
import ./printouts { readings_in, report_on }

const listing = """
  author: Ada Marsh
  work: The Glass Orchard
  work: A Lamp for the Drowned
    also: Sea Light
  work: Mrs Pym's Comet
  work: The Ninth Stair
  work: Ferry: A Fragment [draft]
  work: The Hollow Year
  work: The Salt Road
  work: Harbour Lights
  edition: Winter Tales | 1958 | Gollancz
    contains: The Glass Orchard
    contains: A Lamp for the Drowned
    contains: Mrs Pym's Comet
  edition: Winter Tales | 1960 | Ace
    contains: The Glass Orchard
    contains: Sea Light
    contains: The Ninth Stair
  edition: The Hollow Year | 1969 | Gollancz
    contains: The Hollow Year
  edition: The Hollow Year | 1972 | Digit
    contains: The Hollow Year [abridged]
  edition: The Salt Road, Volume One | 1971 | Pan
    contains: The Salt Road [part 1 of 2]
  edition: The Salt Road, Volume Two | 1971 | Pan
    contains: The Salt Road [part 2 of 2]
  edition: Harbour Lights | 1977 | Faber
    contains: Harbour Lights
  """

fn readings(shelf_list: Str) -> List<Text> { readings_in(report_on(shelf_list, listing)) }

fn last_reading(shelf_list: Str) -> Text { readings(shelf_list).last() else panic("no lines") }

test "an answer may use any of a work's titles, and the report gives the main one" {
  title = each("A Lamp for the Drowned", "Sea Light", "  SÉA   light // on page 9")
  expect last_reading("Winter Tales\n{each("has:", "  HAS: ", "Has :", "2. has: ")}{title}")
    == "line 1 has A Lamp for the Drowned"
}

test "a title's own colon and brackets are part of it" {
  expect last_reading("Moby-Dick\nLacks: Ferry: A Fragment [draft]")
    == "line 1 lacks Ferry: A Fragment [draft]"
}

test "an answer is about the nearest book's line, past blanks, notes and other answers" {
  book = each("Harbour Lights", "Moby-Dick", "Ada Marsh", "has Sea Light")
  expect last_reading("Winter Tales\n{book}\n\n// note\nhas: Nothing\nhas:\nlacks: Sea Light")
    == "line 2 lacks A Lamp for the Drowned"
}

// The answers are quoted and warned of, and the report is otherwise that of the book alone.
fn expect_ignored(book: Str, below: [Str]) {
  output = report_on("{book}\n{below.join("\n")}", listing)
  expect readings("{book}\n{below.join("\n")}") == readings(book) + below.map(_ => "not recognized")
  expect output.contains(" {below.size + 1}. Check before buying.")
  alone = report_on(book, listing)
  expect output.cut_text("OWNED").1 == alone.cut_text("OWNED").1
}

test "an answer that names no work changes nothing" {
  title = each("", "Ninth Stair", "The Ninth Stair?", "Winter Tales", "The Hollow Year [abridged]")
  expect_ignored(each("Winter Tales", "Moby-Dick"), ["{each("has", "lacks")}: {title}"])
}

test "nor does one with no book above it" {
  expect readings("has: Harbour Lights\nHarbour Lights")
    == ["not recognized", "is Harbour Lights | 1977 | Faber"]
  expect report_on("has: Harbour Lights", listing).starts_with("""
    Of 8 works by Ada Marsh: 0 owned, 0 might be owned, 8 lacking.
    Not recognized, so not counted: line 1.
    """)
}

test "nor does one under several volumes" {
  book = each("Salt Road I & II", "Salt Road vols 1-2, parts 1-2", "Ghost Stories vols 1-2")
  expect_ignored(book, [each("lacks: The Salt Road", "has: Harbour Lights")])
}

test "nor do answers that deny each other, however many there are" {
  expect_ignored(each("Winter Tales", "Winter Tales, tatty", "Moby-Dick"), [
    "has: Sea Light",
    "lacks: A Lamp for the Drowned",
    "has: Sea Light",
  ])
}

test "answers may differ from book to book, and may be repeated" {
  expect readings("Moby-Dick\nhas: Sea Light\nhas: Sea Light\nEmma\nlacks: Sea Light") == [
    "not recognized",
    "line 1 has A Lamp for the Drowned",
    "line 1 has A Lamp for the Drowned",
    "not recognized",
    "line 4 lacks A Lamp for the Drowned",
  ]
}

test "an answer rules out the editions that contradict it" {
  answer = each("has: The Ninth Stair", "lacks: Mrs Pym's Comet")
  expect readings("Winter Tales\n{answer}")[0] == "is Winter Tales | 1960 | Ace"
  expect readings("Wniter Tales\n{answer}")[0]
    == "is Winter Tales | 1960 | Ace (allowing for spelling)"
  expect report_on("Winter Tales\n{answer}", listing).contains("The Ninth Stair: whole on line 1\n")
}

test "an abridgment or a part is enough for an edition to have a work" {
  (book, title) = each(("Hollow Year", "The Hollow Year"), ("Salt Road", "The Salt Road"))
  output = report_on("{book}\nhas: {title}", listing)
  expect readings("{book}\nhas: {title}")[..2] == readings(book)
  expect output.cut_text("OWNED").1 == report_on(book, listing).cut_text("OWNED").1
}

test "answers that leave no edition put the line in doubt for all of them" {
  expect readings("Wniter Tales\nhas: The Ninth Stair\nhas: Mrs Pym's Comet")[..2] == [
    "in doubt, perhaps Winter Tales | 1958 | Gollancz (doesn't fit: contents)",
    "in doubt, perhaps Winter Tales | 1960 | Ace (doesn't fit: contents)",
  ]

  expect readings("= Winter Tales | 1960 | Ace\nlacks: Sea Light")[0]
    == "in doubt, perhaps Winter Tales | 1960 | Ace (doesn't fit: contents)"
}

test "answers don't change how a line in doubt is shown" {
  book = each("Winter Tales, tatty", "Winter", "Winter Tales (Ace?)")
  answer = each("has: The Ninth Stair", "lacks: Sea Light", "has: Harbour Lights")
  expect readings("{book}\n{answer}")[..2] == readings(book)
}

// The title of the section that a work is under, and what its row says.
fn standing(title: Str, shelf_list: Str) -> Text {
  (before, some(after)) =
    report_on(shelf_list, listing).cut_text("\n  {title}") else panic("no such work")
  section = before.lines().last_where(row => not row.starts_with(" ")) else panic("no section")
  "{section}{after.cut('\n').0}"
}

test "has: makes a work hers in a book that's in doubt or not recognized" {
  book = each("Moby-Dick", "Ghost Stories vol 2", "Winter Tales, tatty", "Harbour Lights")
  expect standing("The Ninth Stair", "{book}\nhas: the ninth stair") == "OWNED: whole on line 2"
}

test "but only perhaps, if some edition has it abridged or in parts" {
  title = each("The Hollow Year", "The Salt Road")
  expect standing(title, "Moby-Dick\nhas: {title}") == "MIGHT OWN: perhaps whole on line 2"
  expect standing("The Hollow Year", "Hollow Year, Digit\nhas: The Hollow Year\nhas: Sea Light")
    == "MIGHT OWN: perhaps abridged on line 1; perhaps whole on line 2"
}

test "under a book in doubt, an answer settles only its own work" {
  shelf_list = "Winter Tales, tatty\nhas: The Ninth Stair\nlacks: Sea Light"
  expect standing("A Lamp for the Drowned", shelf_list) == "LACKING"
  expect standing(each("Mrs Pym's Comet", "The Glass Orchard"), shelf_list)
    == "MIGHT OWN: perhaps whole on line 1"
}

test "lacks: takes away that book's abridgments and parts too, and nothing of another book's" {
  expect standing("The Hollow Year", "Hollow Year, tatty\nlacks: The Hollow Year") == "LACKING"
  expect standing("The Salt Road", "Salt Road, 2 vols\nlacks: The Salt Road") == "LACKING"
  expect standing("Harbour Lights", "Harbour Lights\nlacks: Harbour Lights\nHarbour Lights")
    == "OWNED: whole on line 3"
}

test "an answer doesn't make whole what her own line calls an abridgment or a part" {
  remark = each("(abridged)", "abr.?", "vol 1", "part 2 of 2", "first half")
  expect standing("Harbour Lights", "Harbour Lights {remark}\nhas: Harbour Lights")
    == "MIGHT OWN: perhaps whole on lines 1, 2"
  expect standing("Harbour Lights", "Reader's Digest Condensed Books\nhas: Harbour Lights")
    == "MIGHT OWN: perhaps whole on line 2"
}

test "a collection's volume, or an unabridged book, has its works whole" {
  book = each("Winter Tales vol 1", "Ghost Stories, not abridged", "Harbour Lights vol 1")
  expect standing("The Ninth Stair", "{book}\nhas: The Ninth Stair") == "OWNED: whole on line 2"
}

test "answers that fit no edition settle just their own works" with scenarios {
  expect_report(
    with_contents,
    "Winter Tales, Ace\n  has: Mrs Pym's Comet\n  lacks: Sea Light\n",
    """
      Of 6 works by Ada Marsh: 1 owned, 2 might be owned, 3 lacking.

      SHELF
        1: Winter Tales, Ace
            in doubt, perhaps Winter Tales | 1960 | Ace (doesn't fit: contents)
        2: has: Mrs Pym's Comet
            line 1 has Mrs Pym's Comet
        3: lacks: Sea Light
            line 1 lacks A Lamp for the Drowned

      OWNED
        Mrs Pym's Comet: whole on line 2

      MIGHT OWN
        The Glass Orchard: perhaps whole on line 1
        The Ninth Stair: perhaps whole on line 1

      LACKING
        A Lamp for the Drowned
        The Last Ferry
        The Hollow Year

      SUGGESTED
        1. The Hollow Year | 1969 | Gollancz
            adds The Hollow Year
        2. Late Stories | 1983 | Faber
            adds The Last Ferry
            repeats Mrs Pym's Comet
        This fills 2 of 3 gaps.
        Not in stock in full:
            A Lamp for the Drowned
      """,
  )
}

test "an answer picks an edition, but can't tell an abridgment from the whole" with scenarios {
  expect_report(
    with_contents,
    "winter tales\n  has: the ninth stair\nHollow Year\n  Has: The Hollow Year\n",
    """
      Of 6 works by Ada Marsh: 3 owned, 1 might be owned, 2 lacking.

      SHELF
        1: winter tales
            is Winter Tales | 1960 | Ace
        2: has: the ninth stair
            line 1 has The Ninth Stair
        3: Hollow Year
            could be The Hollow Year | 1969 | Gollancz
            could be The Hollow Year | 1972 | Digit
        4: Has: The Hollow Year
            line 3 has The Hollow Year

      OWNED
        The Glass Orchard: whole on line 1
        A Lamp for the Drowned: whole on line 1
        The Ninth Stair: whole on line 1

      MIGHT OWN
        The Hollow Year: perhaps whole on line 3; perhaps abridged on line 3

      LACKING
        Mrs Pym's Comet
        The Last Ferry

      SUGGESTED
        1. Late Stories | 1983 | Faber
            adds Mrs Pym's Comet
            adds The Last Ferry
        This fills 2 of 2 gaps.

      TO CHECK
        3: Hollow Year
            find out its edition (1 work at stake)
      """,
    "--checks 5",
  )
}

test "an anthology's stories are hers, and aren't at stake" with scenarios {
  expect_report(
    with_contents,
    "Best Ghost Stories\n  has: The Last Ferry\n  has: The Hollow Year\n",
    """
      Of 6 works by Ada Marsh: 1 owned, 1 might be owned, 4 lacking.
      Not recognized, so not counted: line 1. Check before buying.

      SHELF
        1: Best Ghost Stories
            not recognized
        2: has: The Last Ferry
            line 1 has The Last Ferry
        3: has: The Hollow Year
            line 1 has The Hollow Year

      OWNED
        The Last Ferry: whole on line 2

      MIGHT OWN
        The Hollow Year: perhaps whole on line 3

      LACKING
        The Glass Orchard
        A Lamp for the Drowned
        Mrs Pym's Comet
        The Ninth Stair

      SUGGESTED
        1. Late Stories | 1983 | Faber
            adds Mrs Pym's Comet
            repeats The Last Ferry
        This fills 1 of 4 gaps.
        Not in stock in full:
            The Glass Orchard
            A Lamp for the Drowned
            The Ninth Stair

      TO CHECK
        (none)
      """,
    "--checks 5",
  )
}

test "answers that aren't recognized are warned of, and leave the book to check" with scenarios {
  expect_report(
    with_contents,
    "has: The Last Ferry\nwinter tales\n  has: The Ninth Stair\n  lacks: The Ninth Stair\n  has: Mrs Pym's Comet?\n",
    """
      Of 6 works by Ada Marsh: 2 owned, 2 might be owned, 2 lacking.
      Not recognized, so not counted: lines 1, 3, 4, 5. Check before buying.

      SHELF
        1: has: The Last Ferry
            not recognized
        2: winter tales
            could be Winter Tales | 1958 | Gollancz
            could be Winter Tales | 1960 | Ace
        3: has: The Ninth Stair
            not recognized
        4: lacks: The Ninth Stair
            not recognized
        5: has: Mrs Pym's Comet?
            not recognized

      OWNED
        The Glass Orchard: whole on line 2
        A Lamp for the Drowned: whole on line 2

      MIGHT OWN
        Mrs Pym's Comet: perhaps whole on line 2
        The Ninth Stair: perhaps whole on line 2

      LACKING
        The Last Ferry
        The Hollow Year

      SUGGESTED
        1. The Hollow Year | 1969 | Gollancz
            adds The Hollow Year
        2. Late Stories | 1983 | Faber
            adds The Last Ferry
            may repeat Mrs Pym's Comet
        This fills 2 of 2 gaps.

      TO CHECK
        Also worth checking: line 2.
      """,
    "--checks 0",
  )
}

const second_volume_has_a_story = """
  author: Ada Marsh
  work: The Salt Road
  work: Low Water
  edition: The Salt Road, Volume One | 1971 | Pan
    contains: The Salt Road [part 1 of 2]
  edition: The Salt Road, Volume Two | 1971 | Pan
    contains: The Salt Road [part 2 of 2]
    contains: Low Water
  """

test "a line of several volumes takes no answer, and is asked about once" with scenarios {
  expect_report(
    second_volume_has_a_story,
    "Salt Road vols 1-2, tatty\n  has: Low Water\nSalt Road, Pan\n  lacks: Low Water\n",
    """
      Of 2 works by Ada Marsh: 0 owned, 2 might be owned, 0 lacking.
      Not recognized, so not counted: line 2. Check before buying.

      SHELF
        1: Salt Road vols 1-2, tatty [volume 1]
            in doubt, perhaps The Salt Road, Volume One | 1971 | Pan (doesn't fit: tatty)
        1: Salt Road vols 1-2, tatty [volume 2]
            in doubt, perhaps The Salt Road, Volume Two | 1971 | Pan (doesn't fit: tatty)
        2: has: Low Water
            not recognized
        3: Salt Road, Pan
            is The Salt Road, Volume One | 1971 | Pan
        4: lacks: Low Water
            line 3 lacks Low Water

      OWNED
        (none)

      MIGHT OWN
        The Salt Road: perhaps part 1 of 2 on line 1; perhaps part 2 of 2 on line 1; part 1 of 2 on line 3
        Low Water: perhaps whole on line 1

      LACKING
        (none)

      SUGGESTED
        (none)

      TO CHECK
        1: Salt Road vols 1-2, tatty
            find out its edition (2 works at stake)
      """,
    "--checks 5",
  )
}
