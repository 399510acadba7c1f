// Lists of volumes, and the numbers beside them that are no volumes.
import server/scenarios
import ./bibliography
import ./listings { assorted, divided_novel, listing_of, two_volumes }
import ./main { expect_report }
import ./outcomes { identified, outcome }
import ./ownership
import ./shelf { identify }

test "a line may list several volumes" {
  expect identified("Salt Road vols 1 & 2, Pan", assorted) == "1962; 1963"
  expect identified("Salt Road I & II", assorted) == "1962; 1963"
  expect identified("Salt Road 1-2", assorted) == "1962; 1963"
  expect identified("Salt Road 1/2", assorted) == "1962 1963?"
  expect identified("Salt Road, Pan, 2 vols", assorted) == "1962 1963?"
}

test "each listed volume counts, whichever word comes before the list" {
  set_time_limit(120s)
  catalog = divided_novel(12)
  lists: List<(Str, List<Int>)> = [
    ("1-2", [1, 2]),
    ("1, 2", [1, 2]),
    ("2,1", [2, 1]),
    ("1 2 4", [1, 2, 4]),
    ("1 – 3, 5 & 7", [1, 2, 3, 5, 7]),
    ("1 and 3-4 of 12", [1, 3, 4]),
    ("III-V", [3, 4, 5]),
    ("I, II, X", [1, 2, 10]),
    ("one, two", [1, 2]),
    ("two to four", [2, 3, 4]),
    ("01-02", [1, 2]),
    ("9-12", [9, 10, 11, 12]),
    ("1, 12", [1, 12]),
  ]

  (list, numbers) = lists[each(0..lists.size)]
  ending = each("", " Pan", " (Pan pbk)", ", 1971", ", '71", " 71", " - 71", " signed copy")
  for word in ["vols", "volume", "vol", "Vol.", "v", "part", "pt", "book", "bk", "no.", "#"] {
    line = "Salt Road {word} {list}{ending}"
    books = identify(line, catalog).map(entry => entry.book())
    parts = ownership.Holdings(books).certain
      .filter_map(piece => if piece.extent is :part(number, _) { number } else { none })
    if (list, ending) == ("2,1", " signed copy") {
      // the 1 is a count
      expect (line, outcome(line, catalog).doubts()) == (line, [(some(1971), ["1"])])
    } else {
      expect (line, books.size, parts) == (line, numbers.size, numbers)
    }
  }
}

test "a list may have any punctuation that it keeps to" {
  list = each("1/2/3", "1. 2. 3.", "(I) (II) (III)", "1; 2; 3", "3, 2, 1", "2, 3, 1 Pan")
  expect outcome("Salt Road vols {list}", divided_novel(3)).novel_status() == :owned
}

test "other numbers after a volume's don't make a list" {
  ending = each(
    ", 71",
    " - 71",
    "-73",
    " - 12",
    ", 02",
    " (2)",
    "/2",
    ".2",
    ": 2",
    ", £2",
    ", 2.50",
    ", 2/6",
    ", 2×",
    ", 2 copy",
    " - 2 signed copies",
    ", 2 vols",
    " - 250 pages",
    ", V. Gollancz",
    " - Seven",
  )

  catalog = divided_novel(2)
  expect identify("Salt Road vol 1{ending}", catalog).size == 1
  expect outcome("Salt Road vol 1{ending}", catalog).novel_status() == :lacking
}

test "a total or a remark after a list of volumes isn't one more" {
  list = each("1-2/3", "1-2 (3)", "1-2, 3 ed.", "2-3, one signed")
  expect outcome("Salt Road vols {list}", divided_novel(3)).novel_status() == :lacking
}

test "no aside adds to a list of volumes, however the list is written" {
  catalog = divided_novel(4)
  word = each("vol", "vols", "Volumes", "parts", "books", "#")
  for list in ["2-3", "2, 3", "2 & 3", "II and III", "two to three"] {
    for aside in [
      "/4", " (4)", " [4]", ": 4", ", 4/6", ", 4.50", ", 4 ed.", ", 1 signed", ", I think",
    ] {
      // The 3/4 in "vol 2, 3/4" is a price, as the 2/6 in "vol 1, 2/6" is.
      if list == "2, 3" and aside == "/4" { continue }
      line = "Salt Road {word} {list}{aside}"
      listed = identify(line, catalog).filter_map(entry => entry.volume?.label())
      expect (line, listed) == (line, ["volume 2", "volume 3"])
    }
  }
}

test "a subtitle that starts with a number doesn't make a list" {
  volume = each("Volume 1", "Volume One") + each(": ", ", ", " - ", " ")
  subtitle = each("Two Sisters", "3 Novellas", "Two of a Kind")
  listing = listing_of(["Works, {volume}{subtitle} | 1989 | Pan", "Works, Volume 2 | 1990 | Pan"])
  expect identified("Works {volume}{subtitle}\n{subtitle}\nWorks vol 2\nWorks vol 1-2", listing)
    == "1989; 1989; 1990; 1989; 1990"
}

test "a publisher that starts with a number never supplies a missing volume" {
  (publisher, count) = each(("Two Continents", 2), ("Four Square Books", 4), ("V. Gollancz", 5))
  entries = List.filled_by(count, index => """
    edition: The Salt Road, Volume {index + 1} | 1971 | {publisher}
    contains: The Salt Road [part {index + 1} of {count}]
    """)
  catalog = bibliography.parse("work: The Salt Road\n{entries.join("\n")}")
  for link in [" ", ", ", " - ", " ("] {
    for typed in [publisher, publisher.trim_suffix(" Books"), publisher.replace("a", "o")] {
      some_volumes = if count == 2 { "vol 1" } else { "vols 1-{count - 1}" }
      line = "Salt Road {some_volumes}{link}{typed}"
      expect (line, outcome(line, catalog).novel_status()) == (line, :lacking)

      full_set = "Salt Road vols 1-{count}{link}{typed}"
      expect (full_set, outcome(full_set, catalog).novel_status()) == (full_set, :owned)
    }
  }
}

test "a number that starts a title or a publisher is no volume, whatever word comes before it" {
  (title, publisher, line) = each(
    ("Seven Keys", "Pan Books", "Pan Books, Seven Keys"),
    ("I, Robot", "Pan Books", "Pan Books I, Robot"),
    ("Seven", "Pan Books", "Pan Books, Seven"),
    ("Works: Two Sisters", "Pan Books", "Pan Books, Two Sisters"),
    ("Seven Keys", "Four Square Books", "Books: Seven Keys, Four Square"),
    ("Ten Books on Architecture", "Pan Books", "Pan Books, Ten Books on Architecture"),
    ("The Four Books", "Pan Books", "Pan Books, The Four Books"),
    ("The Four Books", "Pan Books", "Pan Books, Four Books"),
    ("The Four Books", "V. Gollancz", "The Four Books, V. Gollancz"),
    ("The Four Books", "V. Gollancz", "The Four Books, 72, V. Gollancz"),
    ("Books of Blood", "Pan Books", "Pan Books, 72, Books of Blood"),
    ("The Jungle Book", "V. Gollancz", "The Jungle Book, V. Gollancz"),
    ("Dr. No", "Four Square", "Dr. No Four Square"),
    ("Henry V", "Seven Stories Press", "Henry V, Seven Stories"),
    ("The Story of One", "Four Square", "The Story of One - Four Square"),
  )

  listing = listing_of(["{title} | 1972 | {publisher}"])
  expect identified("{line}\n{line}, '72", listing) == "1972; 1972"
}

test "a volume's number is still one if a title or a subtitle only starts like the rest" {
  headings: List<Text> = [
    "Works, Volume 1: Two by Sea | 1971 | Pan",
    "Works II: The Return | 1972 | Pan",
    "Two | 1973 | Pan",
    "Twelve | 1974 | Pan",
  ]

  listing = listing_of(headings)
  expect identified("Works {each("book two", "Book 2 The Return", "part 2, Pan")}", listing)
    == "1972"
  expect identified(
    "Works {each("vol 1, 2", "book 1, 2", "vols 1-2", "I - II")}, by Ada Marsh",
    listing,
  ) == "1971; 1972"
}

test "a range after vol. gives both volumes" with scenarios {
  expect_report(
    two_volumes,
    "Salt Road vol. 1-2\n",
    """
      Of 1 work by Ada Marsh: 1 owned, 0 might be owned, 0 lacking.

      SHELF
        1: Salt Road vol. 1-2 [volume 1]
            is The Salt Road, Volume One | 1971 | Pan
        1: Salt Road vol. 1-2 [volume 2]
            is The Salt Road, Volume Two | 1971 | Pan

      OWNED
        The Salt Road: part 1 of 2 on line 1; part 2 of 2 on line 1

      MIGHT OWN
        (none)

      LACKING
        (none)

      SUGGESTED
        (none)
      """,
  )
}

test "a list after part gives both volumes" with scenarios {
  expect_report(
    two_volumes,
    "Salt Road part 1, 2 (Pan)\n",
    """
      Of 1 work by Ada Marsh: 1 owned, 0 might be owned, 0 lacking.

      SHELF
        1: Salt Road part 1, 2 (Pan) [volume 1]
            is The Salt Road, Volume One | 1971 | Pan
        1: Salt Road part 1, 2 (Pan) [volume 2]
            is The Salt Road, Volume Two | 1971 | Pan

      OWNED
        The Salt Road: part 1 of 2 on line 1; part 2 of 2 on line 1

      MIGHT OWN
        (none)

      LACKING
        (none)

      SUGGESTED
        (none)
      """,
  )
}

test "neither Four Square nor £4 is a fourth volume" with scenarios {
  expect_report(
    """
      author: Ada Marsh
      work: The Long Tide
      edition: The Long Tide, Volume 1 | 1971 | Four Square
        contains: The Long Tide [part 1 of 4]
      edition: The Long Tide, Volume 2 | 1971 | Four Square
        contains: The Long Tide [part 2 of 4]
      edition: The Long Tide, Volume 3 | 1971 | Four Square
        contains: The Long Tide [part 3 of 4]
      edition: The Long Tide, Volume 4 | 1971 | Four Square
        contains: The Long Tide [part 4 of 4]
        stock: 1
      """,
    "Long Tide vols 1-3, Four Square\nLong Tide vol 3, £4\n",
    """
      Of 1 work by Ada Marsh: 0 owned, 0 might be owned, 1 lacking.

      SHELF
        1: Long Tide vols 1-3, Four Square [volume 1]
            is The Long Tide, Volume 1 | 1971 | Four Square
        1: Long Tide vols 1-3, Four Square [volume 2]
            is The Long Tide, Volume 2 | 1971 | Four Square
        1: Long Tide vols 1-3, Four Square [volume 3]
            is The Long Tide, Volume 3 | 1971 | Four Square
        2: Long Tide vol 3, £4
            in doubt, perhaps The Long Tide, Volume 3 | 1971 | Four Square (doesn't fit: 4)

      OWNED
        (none)

      MIGHT OWN
        (none)

      LACKING
        The Long Tide: part 1 of 4 on line 1; part 2 of 4 on line 1; part 3 of 4 on line 1; perhaps part 3 of 4 on line 2

      SUGGESTED
        1. The Long Tide, Volume 4 | 1971 | Four Square
            adds The Long Tide [part 4 of 4], which completes it
        This fills 1 of 1 gap.
      """,
  )
}
