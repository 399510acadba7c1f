// Counts of copies, which are no volumes.
import server/scenarios
import ./bibliography
import ./catalog { Catalog }
import ./listings { assorted, divided_novel, listing_of, two_volumes }
import ./main { expect_report }
import ./outcomes { identified, outcome }
import ./remarks
import ./shelf { identify }

test "a short year or a count of copies isn't the other volume" {
  expect identified("Salt Road vol 1, Pan Books '02", assorted) == "1962?"
  expect identified("Salt Road, Pan, 1 copy", assorted) == "1962 1963?"
  expect identified("Pan: Salt Road, 1 copy", assorted) == "1962 1963?"
}

test "no year or count of copies supplies a missing volume" {
  set_time_limit(120s)
  catalog = divided_novel(2, each(", Volume", ""))
  figure = each(
    "1971",
    "71",
    "'71",
    "'02",
    "’02",
    "'12",
    "2 copies",
    "two copies",
    "x2",
    "x 2",
    "×2",
    "×02",
  )
  for link in [" ", ", ", "-", " - ", " (", " & ", " to ", ", Pan Books, "] {
    for volume in ["vol 1", "vols 1", "part one", "I"] {
      line = "Salt Road {volume}{link}{figure}"
      expect (line, outcome(line, catalog).novel_status()) == (line, :lacking)
    }

    file = "Salt Road vol 1\nSalt Road{link}{figure}"
    expect (file, outcome(file, catalog).novel_status()) != (file, :owned)
  }
}

test "a count of volumes stays one before a publisher that starts with a number" {
  volumes = [1, 2].map(n => "Road, Volume {n} | {1970 + n} | Two Continents")
  listing = listing_of(volumes + ["Books: A Memoir | 1973 | Pan"])
  expect identified("Road, 2 {each("vols", "books")}, Two Continents", listing) == "1971 1972?"
  expect identified("Road, 2 books", listing) == "1971 1972?"
}

test "one signed copy of volume 2 isn't volume 1" {
  expect outcome("Salt Road vol 2, {each("1", "one")} signed", divided_novel(2)).novel_status()
    == :lacking
}

// Three volumes of a novel or of a collection, from 1971 to 1973. Each work is a third or a story.
fn three_volumes(title: Str, is_novel: Bool) -> Catalog {
  entries = [1, 2, 3].map(n => {
    contents = if is_novel { "Novel [part {n} of 3]" } else { "Story {n}\nwork: Story {n}" }
    "edition: {title.replace("#", "{n}")} | {1970 + n} | New Pan\ncontains: {contents}\n"
  })

  bibliography.parse("author: Ada Marsh\nwork: Novel\n{entries.join("")}")
}

test "a lower number with a remark after it is a count, which is no volume and leaves doubt" {
  set_time_limit(120s)
  (printed, title) = each(
    ("Road, Volume #", "Road"),
    ("Road #", "Road"),
    ("The Power of One, Volume #", "The Power of One"),
  )

  catalog = three_volumes(printed, each(true, false))
  books: List<(Str, List<Int>)> = [
    ("vol 2", [2]),
    ("vols 3", [3]),
    ("part three", [3]),
    ("II", [2]),
    ("(second volume)", [2]),
    ("vols 2-3", [2, 3]),
    ("vol 2 & 3", [2, 3]),
    ("vol 2, New Pan", [2]),
  ]

  for (book, volumes) in books {
    for count in [", 1", ",1", "; one"] {
      doubted = volumes.map(n => "{1970 + n}?").join("; ")
      for remark in ["signed", "tatty", "pbk", "new", "unabridged", "of them foxed"] {
        line = "{title} {book}{count} {remark}"
        expect (line, outcome(line, catalog).years()) == (line, doubted)
      }

      shortened = "{title} {book}{count} of them foxed"
      expect (shortened, outcome(shortened, catalog, ignore: "foxed").years())
        == (shortened, doubted)
    }
  }
}

fn years_of(volumes: [Int]) -> Set<Int?> { Set.of(volumes.map(n => some(1970 + n))) }

test "a lower number is a volume if no remark comes straight after it" {
  catalog = three_volumes("Road, Volume #", true)
  line = each(
    "Road vols 2 & 1",
    "Road vols 2 & 1 signed",
    "Road vol 2, 1",
    "Road vol 1, 2 signed",
    "Road vol 2, vol 1 signed",
    "Road v2, v. 1 signed",
    "Road vol 2, 1, signed",
    "Road vol 2, 1 Pan",
    "Road vol 2, 1 New Pan",
    "Road vol 2, 1 by Ada Marsh",
    "Road vol 2, 1 of 3",
    "Road vol 2, 1 to 2",
    "vol 2, 1 Road",
  )

  expect outcome(line, catalog).certain_years() == years_of([1, 2])
  expect outcome("Road vol 2, 1 1971", catalog).certain_years() == years_of([1])
}

test "a lower number may be a title's, a publisher's or a year" {
  (title, line) = each(
    ("Works, Volume 3: Two Fine Days", "Works vol 3, Two Fine Days"),
    ("Works, Volume 3: Two Fine Days", "Works vol 3, Two Fine"),
    ("Works, Volume 3", "Works III, Two Continents"),
    ("Works, Volume 20", "Works vol 20, 12 pbk"),
    ("The Power of One, Volume 2", "vol 2, The Power of One pbk"),
  )

  expect identified(line, listing_of(["{title} | 2012 | Two Continents"])) == "2012"
}

test "a title's own number is no volume that a count could follow" {
  listing = listing_of([1, 2].map(n => "Catch-22, Volume {n} | {1970 + n} | Pan"))
  expect identified("Catch-22, II signed", listing) == "1972"
}

test "a count doesn't make up a set" {
  catalog = bibliography.parse(listing_of(["Road, Volumes 1-2 | 1970 | Pan"]))
  expect not outcome(
    "Road {each("vol 2", "II")}, 1 signed",
    catalog,
    ignore: each("tatty", "signed"),
  ).gives_any()
}

test "whichever remarks are ignored, a count never gives her a volume" {
  set_time_limit(120s)
  (printed, title) = each(
    ("Road, Volume #", "Road"),
    ("Road - #", "Road"),
    ("Road #", "Road"),
    ("Two Sisters, Volume #", "Two Sisters"),
  )

  catalog = three_volumes(printed, each(true, false))

  // What she types, the volumes that she has, and the remarks that may be ignored.
  samples: List<(Str, List<Int>, Str)> = [
    ("vol 2, 1 signed", [2], "signed|vol 2|1 signed"),
    ("vols 2-3, one tatty Pan", [2, 3], "tatty|one|pan"),
    ("vols 2-3 1 signed", [2, 3], "signed"),
    ("vol III, I signed", [3], "signed"),
    ("vol 2, tatty, 1 signed", [2], "tatty|signed"),
    ("vol 2, 2 copies, 1 tatty", [2], "tatty|copies|2 copies"),
    ("vol 1, 2 copies, box 2", [1], "copies|box 2|box"),
    ("vol 1, 2 signed copies", [1], "signed|copies|signed copies"),
    ("vol 1 x2", [1], "x"),
    ("2 copies, box 2", [], "copies|box 2"),
    ("2 vols", [], "vols"),
  ]

  for (book, volumes, choices) in samples {
    var subsets: List<List<Str>> = [[]]
    for remark in choices.split('|') {
      subsets = subsets + subsets.map(earlier => earlier + [remark])
    }

    for subset in subsets {
      line = "{title} {book}"
      list = if subset.is_empty() { none } else { some(subset.join(", ")) }
      extra = outcome(line, catalog, ignore: list).certain_years().difference(years_of(volumes))
      expect (line, subset, extra.keys()) == (line, subset, [])
    }
  }
}

test "a remark is still ignored beside a count that it leaves a count, or that's no volume" {
  catalog = three_volumes("Road, Volume #", false)
  expect outcome("Road vol 2, 1 signed", catalog, ignore: "signed, 1 signed").certain_years()
    == years_of([2])
  expect outcome("Road {each("vol 2", "II")}, 2 copies", catalog, ignore: "copies").certain_years()
    == years_of([2])
  unwanted = remarks.parse("tatty")
  expect identify("Road vol 2, 1 tatty signed", catalog, unwanted)[0].ignored == unwanted
}

test "a year or a count of copies after vol 1 is no volume" with scenarios {
  expect_report(
    two_volumes,
    "Salt Road vol 1, '71\nSalt Road vol 1 - 2 copies\n",
    """
      Of 1 work by Ada Marsh: 0 owned, 0 might be owned, 1 lacking.

      SHELF
        1: Salt Road vol 1, '71
            is The Salt Road, Volume One | 1971 | Pan
        2: Salt Road vol 1 - 2 copies
            in doubt, perhaps The Salt Road, Volume One | 1971 | Pan (doesn't fit: 2 copies)

      OWNED
        (none)

      MIGHT OWN
        (none)

      LACKING
        The Salt Road: part 1 of 2 on line 1; perhaps part 1 of 2 on line 2

      SUGGESTED
        1. The Salt Road, Volume Two | 1971 | Pan
            adds The Salt Road [part 2 of 2], which completes it
        This fills 1 of 1 gap.
      """,
  )
}

const two_divided_novels = """
  author: Ada Marsh
  work: The Salt Road
  work: Long Tide
  edition: The Salt Road, Volume 1 | 1971 | Pan
    contains: The Salt Road [part 1 of 2]
  edition: The Salt Road, Volume 2 | 1971 | Pan
    contains: The Salt Road [part 2 of 2]
  edition: Long Tide, Volume 1 | 1980 | Pan
    contains: Long Tide [part 1 of 3]
  edition: Long Tide, Volume 2 | 1980 | Pan
    contains: Long Tide [part 2 of 3]
  edition: Long Tide, Volume 3 | 1980 | Pan
    contains: Long Tide [part 3 of 3]
  """

test "a count after a volume isn't a lower volume" with scenarios {
  expect_report(
    two_divided_novels,
    """
      Salt Road vol 2, 1 signed
      Long Tide vols 2-3, 1 signed
      """,
    """
      Of 2 works by Ada Marsh: 0 owned, 0 might be owned, 2 lacking.

      SHELF
        1: Salt Road vol 2, 1 signed
            in doubt, perhaps The Salt Road, Volume 2 | 1971 | Pan (doesn't fit: 1)
        2: Long Tide vols 2-3, 1 signed [volume 2]
            in doubt, perhaps Long Tide, Volume 2 | 1980 | Pan (doesn't fit: 1)
        2: Long Tide vols 2-3, 1 signed [volume 3]
            in doubt, perhaps Long Tide, Volume 3 | 1980 | Pan (doesn't fit: 1)

      OWNED
        (none)

      MIGHT OWN
        (none)

      LACKING
        The Salt Road: perhaps part 2 of 2 on line 1
        Long Tide: perhaps part 2 of 3 on line 2; perhaps part 3 of 3 on line 2

      SUGGESTED
        This fills 0 of 2 gaps.
        Not in stock in full:
            The Salt Road
            Long Tide
      """,
    "--ignore signed",
  )
}
