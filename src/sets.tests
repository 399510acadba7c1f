// Editions that are several volumes.
import server/scenarios
import ./bibliography
import ./listings { assorted, listing_of, ways_to_write }
import ./main { expect_report }
import ./outcomes { identified, outcome }
import ./shelf { identify }

// Ways in which a bibliography may have three volumes as one edition, and the title that she types.
table Boxed | printed: Str                     | typed: Str         | first: Int | is_cut: Bool {
  ranged    | "Salt Road, Volumes 1-3"         | "Salt Road"        | 1          | false
  listed    | "Salt Road (Books II, III & IV)" | "Salt Road"        | 2          | true
  bare      | "Salt Road I-III"                | "Salt Raod"        | 1          | false
  bare_late | "Salt Road II-IV"                | "Salt Road"        | 2          | true
  plain     | "Salt Road"                      | "Salt Road"        | 1          | true
  subtitled | "Works: Two Sisters"             | "Two Sisters"      | 1          | true
  numbered  | "The Power of One"               | "The Power of One" | 1          | true
  leading   | "Three Roads"                    | "3 Roads"          | 1          | true
}

fn Boxed.listing(self) -> Text {
  contents = if @is_cut {
    [0, 1, 2].map(at => "contains: {@typed} [part {@first + at} of {@first + 2}]").join("\n")
  } else {
    "contains: {@typed}"
  }

  "work: {@typed}\nedition: {@printed} | 2002 | Two Continents\n{contents}\n"
}

test "some of a set's volumes never count as all of it, however they're given" {
  set_time_limit(120s)
  boxed = each(Boxed.all)
  catalog = bibliography.parse(boxed.listing())
  var phrases = List<Text>()
  for a in boxed.first..boxed.first + 3 {
    for form in ["vol @", "part @ only", "Book @", "@", "@ only"] {
      phrases.extend(ways_to_write(a).map(way => form.replace("@", way)))
    }

    for b in a + 1..boxed.first + 3 {
      phrases.extend([
        "vols {a} & {b}",
        "vol {b}, {a}",
        "{a} & {b}",
        "{a}, {b}",
        "vol {a}, part {b}",
      ])
    }
  }

  for phrase in phrases {
    for form in ["@ #", "@, Two Continents, #", "@ # '02"] {
      line = form.replace("@", boxed.typed).replace("#", phrase)
      expect (line, outcome(line, catalog).gives_any()) == (line, false)
    }

    // Neither an answer nor --ignore makes the novel whole.
    line = "{boxed.typed} {phrase}"
    expect (line, outcome("{line}\nhas: {boxed.typed}", catalog).gives_any()) == (line, false)

    // A remark like "I" is refused, and then there's no report at all.
    ignoring = outcome(line, catalog, ignore: "{phrase}, tatty") catch :only_qualifies(_) {
      continue
    }

    expect (line, ignoring.gives_any()) == (line, false)
  }
}

test "a set is sure with all of its volumes or none, whatever other numbers its name has" {
  boxed = each(Boxed.all)
  catalog = bibliography.parse(boxed.listing())
  in_full = "{boxed.typed} vols {boxed.first}-{boxed.first + 2}"
  for book in [boxed.printed, boxed.typed, in_full] {
    for ending in ["", ", Two Continents", " 2 Continants", " 02", " (2002)"] {
      line = book + ending
      expect (line, identify(line, catalog).all(entry => entry.is_sure())) == (line, true)
    }
  }
}

test "a volume that could be a set's is in doubt, unless a year or a publisher rules the set out" {
  listing =
    assorted + "\nedition: The Salt Road, Volumes 1-2 | 1965 | Faber\ncontains: The Salt Road"
  catalog = bibliography.parse(listing)
  expect outcome("Salt Road vol 1", catalog).doubts()
    == [(some(1962), []), (some(1965), ["volume 1"])]
  expect outcome("Salt Road II, Faber", catalog).doubts() == [(some(1965), ["2"])]
  expect identified("Salt Road vol 1, {each("Pan", "1962")}", listing) == "1962"
  expect identified("Salt Road vols 1-2", listing) == "1962 1965; 1963 1965"
}

test "a volume that's numbered as one book is no set, though it has several parts" {
  title = each("Road, Volume 2", "Road II", "Road (II)", "Road, Volume 2, Part 1")
  contents = "contains: Road [part 1 of 4]\ncontains: Road [part 2 of 4]"
  expect identified("Road vol 2", "work: Road\nedition: {title} | 1970 | Pan\n{contents}") == "1970"
}

test "a set of parts may have one volume's number" {
  listing = listing_of(["Letters, Volume 1, Parts 1-2 | 1970 | Pan"])
  expect identified("Letters vol 1\nLetters vol 1, part 1\nLetters vol 1, parts 1-2", listing)
    == "1970; 1970?; 1970; 1970"
}

test "a set's title may list two volumes that aren't a range" {
  listing = listing_of(["Works II & IV | 1970 | Pan"])
  expect identified("Works II & IV\nWorks 2, 4", listing) == "1970; 1970"
}

test "a shelf mark or a count of pages is no volume of a set, once it's ignored" {
  remark = each("shelf no 1", "box 2", "2 pages torn")
  expect outcome("Salt Road, {remark}", bibliography.parse(Boxed.plain.listing()), ignore: remark)
    .gives_any()
}

test "a bare 02 is a set's year if it can be, and otherwise one of its volumes" {
  listing = listing_of(["Road | 2002 | Pan", "Road, Volumes 1-2 | {each("1965", "n.d.")} | Pan"])
  expect outcome("Road (02)", bibliography.parse(listing)).doubts().map(((_, misfits)) => misfits)
    == [[], ["2"]]
  expect identified("Road 02", listing_of(["Road, Volumes 1-2 | 2002 | Pan"])) == "2002"
}

const two_sets = """
  author: Ada Marsh
  work: The Salt Road
  work: Long Tide
  edition: The Salt Road, Volumes 1-2 | 1961 | Gollancz
    contains: The Salt Road
  edition: Long Tide | 1980 | Pan
    contains: Long Tide [part 1 of 2]
    contains: Long Tide [part 2 of 2]
  """

test "one volume of a set is in doubt" with scenarios {
  expect_report(
    two_sets,
    """
      Salt Road vol 1 only
      Long Tide vol 2, Pan
      """,
    """
      Of 2 works by Ada Marsh: 0 owned, 2 might be owned, 0 lacking.

      SHELF
        1: Salt Road vol 1 only
            in doubt, perhaps The Salt Road, Volumes 1-2 | 1961 | Gollancz (doesn't fit: volume 1)
        2: Long Tide vol 2, Pan
            in doubt, perhaps Long Tide | 1980 | Pan (doesn't fit: volume 2)

      OWNED
        (none)

      MIGHT OWN
        The Salt Road: perhaps whole on line 1
        Long Tide: perhaps part 1 of 2 on line 2; perhaps part 2 of 2 on line 2

      LACKING
        (none)

      SUGGESTED
        (none)
      """,
  )
}

test "a set is sure if the line gives all of its volumes, or none" with scenarios {
  expect_report(
    two_sets,
    """
      Salt Road vols 1-2, Gollancz
      Long Tide, Pan
      """,
    """
      Of 2 works by Ada Marsh: 2 owned, 0 might be owned, 0 lacking.

      SHELF
        1: Salt Road vols 1-2, Gollancz [volume 1]
            is The Salt Road, Volumes 1-2 | 1961 | Gollancz
        1: Salt Road vols 1-2, Gollancz [volume 2]
            is The Salt Road, Volumes 1-2 | 1961 | Gollancz
        2: Long Tide, Pan
            is Long Tide | 1980 | Pan

      OWNED
        The Salt Road: whole on line 1
        Long Tide: part 1 of 2 on line 2; part 2 of 2 on line 2

      MIGHT OWN
        (none)

      LACKING
        (none)

      SUGGESTED
        (none)
      """,
  )
}

test "02 is the year of a set from 2002, and II is only one of its volumes" with scenarios {
  expect_report(
    """
      author: Ada Marsh
      work: The Salt Road
      edition: The Salt Road, Volumes 1-2 | 2002 | Gollancz
        contains: The Salt Road [part 1 of 2]
        contains: The Salt Road [part 2 of 2]
      """,
    "Salt Road 02\nSalt Road II\n",
    """
      Of 1 work by Ada Marsh: 1 owned, 0 might be owned, 0 lacking.

      SHELF
        1: Salt Road 02
            is The Salt Road, Volumes 1-2 | 2002 | Gollancz
        2: Salt Road II
            in doubt, perhaps The Salt Road, Volumes 1-2 | 2002 | Gollancz (doesn't fit: 2)

      OWNED
        The Salt Road: part 1 of 2 on line 1; part 2 of 2 on line 1

      MIGHT OWN
        (none)

      LACKING
        (none)

      SUGGESTED
        (none)
      """,
  )
}
