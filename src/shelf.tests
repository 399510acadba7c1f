import random
import ./bibliography
import ./collectors { Printings }
import ./listings { assorted, divided_novel, listing_of, ways_to_write }
import ./names
import ./outcomes { identified, outcome }
import ./ownership

test "a year or a publisher narrows a title down" {
  expect identified("winter tales", assorted) == "1951 1952 1953"
  expect identified("Winter Tales (Ace)", assorted) == "1952 1953"
  expect identified("Winter Tales, Ace, second printing", assorted) == "1953"
  expect identified("MARSH - winter tales - golancz hb", assorted) == "1951"
  expect identified("Teh Winter Tales, Gollancz (ex-library)", assorted) == "1951"
  expect identified("- Wintre Tales '52 // from Tom", assorted) == "1952"
}

test "clues that disagree leave the book in doubt" {
  expect identified("Winter Tales, Gollancz, 1952", assorted) == "1951 1952?"
  expect identified("Winter Tales, 1999", assorted) == "1951 1952 1953?"
  expect identified("Winter Tales, 1954", assorted) == "1951 1952 1953 1954?"
  expect identified("Light Tales, 1955", assorted) == "1955 1956?"
  expect identified("Return to Night Tales", assorted) == "1955?"
  expect identified("Night", assorted) == "1955?"
  expect identified("Moby-Dick\n...", assorted) == "?; ?"
}

test "a line may list several volumes" {
  expect identified("Salt Road vols 1 & 2, Pan", assorted) == "1962; 1963"
  expect identified("Salt Road I & II", assorted) == "1962; 1963"
  expect identified("Salt Road 1-2", assorted) == "1962; 1963"
  expect identified("Salt Road 1/2", assorted) == "1962 1963?"
  expect identified("Salt Road, Pan, 2 vols", assorted) == "1962 1963?"
}

test "a list's numbers aren't volumes" {
  expect identified("1. Salt Road, Pan\n2) Salt Road, Pan", assorted) == "1962 1963; 1962 1963"
}

test "a year at the start of a line isn't a list's number" {
  expect identified("1952. Winter Tales\n1999) Winter Tales", assorted) == "1952; 1951 1952 1953?"
}

test "an equals sign names one edition exactly" {
  expect identified("= the salt road | 1961 | gollancz", assorted) == "1961"
  expect identified("= Salt Road | 1961 | Gollancz\n= Winter Tales", assorted) == "?; ?"
}

test "a short year or a count of copies isn't the other volume" {
  expect identified("Salt Road vol 1, Pan Books '02", assorted) == "1962?"
  expect identified("Salt Road, Pan, 1 copy", assorted) == "1962 1963?"
  expect identified("Pan: Salt Road, 1 copy", assorted) == "1962 1963?"
}

test "no year or count of copies supplies a missing volume" {
  set_time_limit(120s)
  catalog = divided_novel(2, each(", Volume", ""))
  figure = each(
    "1971",
    "71",
    "'71",
    "'02",
    "’02",
    "'12",
    "2 copies",
    "two copies",
    "x2",
    "x 2",
    "×2",
    "×02",
  )
  for link in [" ", ", ", "-", " - ", " (", " & ", " to ", ", Pan Books, "] {
    for volume in ["vol 1", "vols 1", "part one", "I"] {
      line = "Salt Road {volume}{link}{figure}"
      expect (line, outcome(line, catalog).novel_status()) == (line, :lacking)
    }

    file = "Salt Road vol 1\nSalt Road{link}{figure}"
    expect (file, outcome(file, catalog).novel_status()) != (file, :owned)
  }
}

test "each listed volume counts, whichever word comes before the list" {
  set_time_limit(120s)
  catalog = divided_novel(12)
  lists: List<(Str, List<Int>)> = [
    ("1-2", [1, 2]),
    ("1, 2", [1, 2]),
    ("2,1", [2, 1]),
    ("1 2 4", [1, 2, 4]),
    ("1 – 3, 5 & 7", [1, 2, 3, 5, 7]),
    ("1 and 3-4 of 12", [1, 3, 4]),
    ("III-V", [3, 4, 5]),
    ("I, II, X", [1, 2, 10]),
    ("one, two", [1, 2]),
    ("two to four", [2, 3, 4]),
    ("01-02", [1, 2]),
    ("9-12", [9, 10, 11, 12]),
    ("1, 12", [1, 12]),
  ]

  (list, numbers) = lists[each(0..lists.size)]
  ending = each("", " Pan", " (Pan pbk)", ", 1971", ", '71", " 71", " - 71", " signed copy")
  for word in ["vols", "volume", "vol", "Vol.", "v", "part", "pt", "book", "bk", "no.", "#"] {
    line = "Salt Road {word} {list}{ending}"
    books = identify(line, catalog).map(entry => entry.book())
    parts = ownership.Holdings(books).certain
      .filter_map(piece => if piece.extent is :part(number, _) { number } else { none })
    if (list, ending) == ("2,1", " signed copy") {
      // the 1 is a count
      expect (line, outcome(line, catalog).doubts()) == (line, [(some(1971), ["1"])])
    } else {
      expect (line, books.size, parts) == (line, numbers.size, numbers)
    }
  }
}

test "other numbers after a volume's don't make a list" {
  ending = each(
    ", 71",
    " - 71",
    "-73",
    " - 12",
    ", 02",
    " (2)",
    "/2",
    ".2",
    ": 2",
    ", £2",
    ", 2.50",
    ", 2/6",
    ", 2×",
    ", 2 copy",
    " - 2 signed copies",
    ", 2 vols",
    " - 250 pages",
    ", V. Gollancz",
    " - Seven",
  )

  catalog = divided_novel(2)
  expect identify("Salt Road vol 1{ending}", catalog).size == 1
  expect outcome("Salt Road vol 1{ending}", catalog).novel_status() == :lacking
}

test "a subtitle that starts with a number doesn't make a list" {
  volume = each("Volume 1", "Volume One") + each(": ", ", ", " - ", " ")
  subtitle = each("Two Sisters", "3 Novellas", "Two of a Kind")
  listing = listing_of(["Works, {volume}{subtitle} | 1989 | Pan", "Works, Volume 2 | 1990 | Pan"])
  expect identified("Works {volume}{subtitle}\n{subtitle}\nWorks vol 2\nWorks vol 1-2", listing)
    == "1989; 1989; 1990; 1989; 1990"
}

test "a range may run past the last volume, and a publisher's year is no volume" {
  catalog = divided_novel(2)
  expect outcome("Salt Road {each("vol I-V", "I-V", "vol 1-10", "vols 1-30")}", catalog)
      .novel_status()
    == :owned
  expect outcome("Salt Road vol 1, Pan Books, 71", catalog).novel_status() == :lacking
}

test "a publisher that starts with a number never supplies a missing volume" {
  (publisher, count) = each(("Two Continents", 2), ("Four Square Books", 4), ("V. Gollancz", 5))
  entries = List.filled_by(count, index => """
    edition: The Salt Road, Volume {index + 1} | 1971 | {publisher}
    contains: The Salt Road [part {index + 1} of {count}]
    """)
  catalog = bibliography.parse("work: The Salt Road\n{entries.join("\n")}")
  for link in [" ", ", ", " - ", " ("] {
    for typed in [publisher, publisher.trim_suffix(" Books"), publisher.replace("a", "o")] {
      some_volumes = if count == 2 { "vol 1" } else { "vols 1-{count - 1}" }
      line = "Salt Road {some_volumes}{link}{typed}"
      expect (line, outcome(line, catalog).novel_status()) == (line, :lacking)

      full_set = "Salt Road vols 1-{count}{link}{typed}"
      expect (full_set, outcome(full_set, catalog).novel_status()) == (full_set, :owned)
    }
  }
}

test "a number that starts a title or a publisher is no volume, whatever word comes before it" {
  (title, publisher, line) = each(
    ("Seven Keys", "Pan Books", "Pan Books, Seven Keys"),
    ("I, Robot", "Pan Books", "Pan Books I, Robot"),
    ("Seven", "Pan Books", "Pan Books, Seven"),
    ("Works: Two Sisters", "Pan Books", "Pan Books, Two Sisters"),
    ("Seven Keys", "Four Square Books", "Books: Seven Keys, Four Square"),
    ("Ten Books on Architecture", "Pan Books", "Pan Books, Ten Books on Architecture"),
    ("The Four Books", "Pan Books", "Pan Books, The Four Books"),
    ("The Four Books", "Pan Books", "Pan Books, Four Books"),
    ("The Four Books", "V. Gollancz", "The Four Books, V. Gollancz"),
    ("The Four Books", "V. Gollancz", "The Four Books, 72, V. Gollancz"),
    ("Books of Blood", "Pan Books", "Pan Books, 72, Books of Blood"),
    ("The Jungle Book", "V. Gollancz", "The Jungle Book, V. Gollancz"),
    ("Dr. No", "Four Square", "Dr. No Four Square"),
    ("Henry V", "Seven Stories Press", "Henry V, Seven Stories"),
    ("The Story of One", "Four Square", "The Story of One - Four Square"),
  )

  listing = listing_of(["{title} | 1972 | {publisher}"])
  expect identified("{line}\n{line}, '72", listing) == "1972; 1972"
}

test "a volume's number is still one if a title or a subtitle only starts like the rest" {
  headings: List<Text> = [
    "Works, Volume 1: Two by Sea | 1971 | Pan",
    "Works II: The Return | 1972 | Pan",
    "Two | 1973 | Pan",
    "Twelve | 1974 | Pan",
  ]

  listing = listing_of(headings)
  expect identified("Works {each("book two", "Book 2 The Return", "part 2, Pan")}", listing)
    == "1972"
  expect identified(
    "Works {each("vol 1, 2", "book 1, 2", "vols 1-2", "I - II")}, by Ada Marsh",
    listing,
  ) == "1971; 1972"
}

test "a count of volumes stays one before a publisher that starts with a number" {
  volumes = [1, 2].map(n => "Road, Volume {n} | {1970 + n} | Two Continents")
  listing = listing_of(volumes + ["Books: A Memoir | 1973 | Pan"])
  expect identified("Road, 2 {each("vols", "books")}, Two Continents", listing) == "1971 1972?"
  expect identified("Road, 2 books", listing) == "1971 1972?"
}

test "a line of an edition's true details is one sure book, which could be that edition" (
  drawn: Printings,
  seed: u64,
) {
  set_time_limit(120s)
  printings = collectors.with_namesakes(drawn)
  catalog = bibliography.parse(collectors.listing_of(printings))
  var rng = random.new(seed)
  for printing in printings {
    typed = List.filled_by(4, _ => printing.loose_line(edit rng))
    entries = identify(typed.join("\n"), catalog)
    expect entries.map(entry => entry.line.number) == [1, 2, 3, 4]

    // Its volume, or a year like 02, may be one volume of another edition that's a set.
    may_give_volume = printing.title is :volume_1 | :volume_2
      or (printing.year is some(year) and 1 <= year % 100 <= 3)
    misread = entries.filter(entry => {
      headings = entry.candidates.map(candidate => names.heading(candidate.edition.value))
      not headings.has(printing.heading()) or entry.candidates.any(found => {
        is_other = names.heading(found.edition.value) != printing.heading()
        not found.has_title
          or found.misfits.any(
            misfit => not (may_give_volume and is_other and misfit is :too_few(_))
          )
      })
    })

    expect misread.map(entry => entry.line.text) == []
  }
}

test "a price after two volumes isn't the third" {
  expect outcome("Salt Road vols 1-2, £3", divided_novel(3)).novel_status() == :lacking
}

test "a price is neither a volume nor a year" {
  expect identified("Salt Road, £2\nWinter Tales, $52", assorted)
    == "1961 1962 1963 1964?; 1951 1952 1953?"
}

test "a total or a remark after a list of volumes isn't one more" {
  list = each("1-2/3", "1-2 (3)", "1-2, 3 ed.", "2-3, one signed")
  expect outcome("Salt Road vols {list}", divided_novel(3)).novel_status() == :lacking
}

test "a price puts a line in doubt, and changes nothing about which books it could be" {
  set_time_limit(120s)
  label = each(", Volume", "")
  volumes = [1, 2, 3].map(n => "Road{label} {n} | {2000 + n} | Pan Books")
  catalog = bibliography.parse(listing_of(volumes + ["Road | 1950 | Pan Books"]))
  price = each("£3", "$ 2", "€1", "3€", "2 €", "£50", "£1.50", "$4.02", "4,50 €", "¥3")
  for book in ["", " vol 1", " vols 1", " vols 1-2", " I & II", " parts 2, 3", ", Pan Books"] {
    expected = outcome("Road{book}", catalog).headings()
    for link in [" ", ", ", " - ", " (", " & "] {
      for line in ["Road{book}{link}{price}", "{price}{link}Road{book}"] {
        expect (line, outcome(line, catalog).headings()) == (line, expected)
        expect (line, identify(line, catalog).any(entry => entry.is_sure())) == (line, false)
      }
    }
  }
}

test "a title may have a price of its own" {
  listing =
    listing_of(["The $30,000 Bequest | 1906 | Pan", "Tales and Other £5 Notes | 1907 | Pan"])
  expect identified("$30,000 Bequest\n30,000 Bequest\nTales & other £5 notes", listing)
    == "1906; 1906; 1907"
}

test "no aside adds to a list of volumes, however the list is written" {
  catalog = divided_novel(4)
  word = each("vol", "vols", "Volumes", "parts", "books", "#")
  for list in ["2-3", "2, 3", "2 & 3", "II and III", "two to three"] {
    for aside in [
      "/4", " (4)", " [4]", ": 4", ", 4/6", ", 4.50", ", 4 ed.", ", 1 signed", ", I think",
    ] {
      // The 3/4 in "vol 2, 3/4" is a price, as the 2/6 in "vol 1, 2/6" is.
      if list == "2, 3" and aside == "/4" { continue }
      line = "Salt Road {word} {list}{aside}"
      listed = identify(line, catalog).filter_map(entry => entry.volume?.label())
      expect (line, listed) == (line, ["volume 2", "volume 3"])
    }
  }
}

test "a list may have any punctuation that it keeps to" {
  list = each("1/2/3", "1. 2. 3.", "(I) (II) (III)", "1; 2; 3", "3, 2, 1", "2, 3, 1 Pan")
  expect outcome("Salt Road vols {list}", divided_novel(3)).novel_status() == :owned
}

test "her own question mark puts a line in doubt, though the title has one too" {
  listing = listing_of(["Why Me? | 1950 | Ace", "Why Me? | 1951 | Pan"])
  expect identified("Why Me? (Ace?)", listing) == "1950 1951?"
}

test "the number that ends a title doesn't stand in for a volume's" {
  whole =
    "work: R\nedition: The Power of One | 1989 | Pan\ncontains: R".replace("R", "The Power of One")
  expect outcome("The Power of One, part 1 of 2", bibliography.parse(whole)).novel_status()
    == :possible

  listing = listing_of([1, 2].map(n => "The Power of One, Volume {n} | {1990 + n} | Pan"))
  expect identified("The Power of One, Volume 1", listing) == "1991"
}

test "a novel's volumes are read alike, whether or not its title ends in a number" {
  set_time_limit(120s)
  title = each("The Power of One", "Henry II", "Catch-22")
  label = each(", Volume #", " (Part #)", "")
  divided = [1, 2].map(n => {
    "edition: @{label.replace("#", "{n}")} | {1990 + n} | Pan\ncontains: @ [part {n} of 2]\n"
  })

  whole = "edition: @ | 1989 | Ace\ncontains: @\n"
  for printed in [whole, divided.join(""), whole + divided.join("")] {
    listing = "work: @\n{printed}"
    for ending in ["", " vol 1", ", part 2 of 2", " vols 1-2", " I", " (II)", " Ace, vol 1"] {
      expect (printed, ending, identified(title + ending, listing.replace("@", title)))
        == (printed, ending, identified("Salt Road{ending}", listing.replace("@", "Salt Road")))
    }
  }
}

test "a title's last number is still a volume's if the line gives it as one" {
  listing = listing_of(["Rama II | 1989 | Pan", "Rama | 1973 | Pan"], "Rama II")
  expect identified("Rama vol 2\nRama, book two", listing) == "1989; 1989"
}

test "part 2 of volume 1 isn't both volumes" {
  expect outcome("Salt Road, Volume 1, Part 2", divided_novel(2)).novel_status() == :possible
}

test "a title with a volume and a part names one book" {
  listing = listing_of([1, 2].map(n => "Letters, Volume {n}, Part {3 - n} | {1990 + n} | Pan"))
  expect identified("Letters, Volume 1, Part 2", listing) == "1991"
}

test "numbers under two different words name one book between them" {
  set_time_limit(120s)
  (outer, inner) = each(("Volume", "Part"), ("Book", "Part"), ("Vol.", "No."), ("Volume", "Book"))
  form = each("Letters, @, #", "Letters, @: At Sea, #", "Letters (#; @)")
  titles = [1, 2, 3].flat_map(a => {
    [1, 2, 3].map(b => form.replace("@", "{outer} {a}").replace("#", "{inner} {b}"))
  })

  catalog = bibliography.parse(listing_of(titles.map(title => "{title} | 1990 | Pan")))
  for title in titles {
    expect outcome(title, catalog).headings() == [["{title} | 1990 | Pan"]]
    expect (title, outcome(title.replace("Letters", "Salt Road"), divided_novel(2)).novel_status())
      != (title, :owned)
  }

  listed = outcome("Letters, {outer} 2, {inner} 1-3", catalog).headings()
  expect listed == titles[3..6].map(title => List.filled(1, "{title} | 1990 | Pan"))

  // It would be a guess to pair these up, and most pairs would be wrong.
  paired = identify("Letters, {outer} 1 {inner} 1, {outer} 2 {inner} 2", catalog)
  expect paired.all(entry => not entry.is_sure())
}

test "a series' number doesn't stand in for a part's" {
  listing = listing_of(["Salt Road, Book 1 | 1990 | Pan"])
  expect identified("Salt Road, Book 1, Part 1", listing) == "1990?"
  expect identified("Salt Road, vol 1, part 1", assorted) == "1962"
}

test "volume XXI is volume 21, and no slip for XXII" {
  listing = listing_of(["Works, Volume XX | 1920 | Pan", "Works, Volume XXII | 1923 | Pan"])
  expect identified("Works vol 22\nWorks, Volume XXI", listing) == "1923; 1920 1923?"
}

test "volume twenty one isn't volumes 20 and 1" {
  listing = listing_of([1, 20, 21].map(n => "Works, Volume {n} | {1950 + n} | Pan"))
  expect identified("Works vol twenty one", listing) == "1971"
}

test "a volume is found by its number and by no other, however each is written" {
  set_time_limit(120s)
  number = each(1..=49)
  for printed in ways_to_write(number) {
    catalog = bibliography.parse(listing_of(["Collected Works, Volume {printed} | 1890 | Pan"]))
    for typed in 1..=49 {
      lines = ways_to_write(typed).map(way => "Collected Works, Volume {way}")
      sure = identify(lines.join("\n"), catalog).filter(entry => entry.is_sure())
      expected = if typed == number { lines } else { [] }
      expect (printed, sure.map(entry => entry.line.text)) == (printed, expected)
    }
  }
}

test "a range with dots or two hyphens keeps its middle volume" {
  expect outcome("Salt Road vols 1{each("..", "--")}3", divided_novel(3)).novel_status() == :owned
}

test "a range lists the same volumes, whatever joins its ends" {
  catalog = divided_novel(5)
  (usual, others) =
    each(("-", "--|---|..|...|…|~|‐|−"), (" - ", " -- | ~ | ... "), (" to ", " through | thru "))
  for form in ["vols 1@4", "vol 2@5, Pan", "I@IV", "parts 1, 3@5", "vol 1@'71", "vol 1@2 copies"] {
    expected = outcome("Salt Road {form}".replace("@", usual), catalog).headings()
    for link in others.split('|') {
      line = "Salt Road {form}".replace("@", link)
      expect (line, outcome(line, catalog).headings()) == (line, expected)
    }
  }
}

// Ways to mark the @ as a guess.
const guess_marks: List<Text> = [
  "@?", "@ (?)", "maybe @", "Perhaps @", "@, possibly", "probably @", "@ I think", "I think @",
]

test "a guess keeps each edition that the line allows without its mark, or without what's guessed" (
  drawn: Printings,
  seed: u64,
) {
  set_time_limit(120s)
  printings = collectors.with_namesakes(drawn)
  catalog = bibliography.parse(collectors.listing_of(printings))
  var rng = random.new(seed), details: List<Text> = ["abridged", "unabridged", "1899", "'99"]
  for printing in printings {
    details.extend([printing.publisher.full, printing.publisher.loose, "{printing.year else 1950}"])
  }

  for printing in printings {
    first_word = printing.title.full.trim_prefix("The ").cut(' ').0
    for known in [printing.loose_line(edit rng).cut_text("//").0, printing.title.full, first_word] {
      detail = details[rng.below(details.size)]
      link = [", ", " - ", " ("][rng.below(3)]
      line = known + link + guess_marks[rng.below(guess_marks.size)].replace("@", detail)
      allowed = outcome("{known}\n{known}{link}{detail}", catalog).headings().join([])
      kept = outcome(line, catalog).headings().join([])
      lost = allowed.filter(heading => not kept.has(heading))
      expect lost.map(heading => "{line} loses {heading}") == []
      expect (line, identify(line, catalog).any(entry => entry.is_sure())) == (line, false)
    }
  }
}

test "a guess is in doubt for just the editions that its title and its volume could be" {
  (book, years) = each(
    ("Winter Tales", "1951 1952 1953?"),
    ("Wintre Tales, second printing", "1951 1952 1953?"),
    ("More Winter Tales", "1954?"),
    ("Light Tales", "1956?"),
    ("Winter", "1951 1952 1953 1954?"),
    ("Winter, tatty", "1951 1952 1953 1954?"),
    ("Salt Road, Pan", "1961 1962 1963 1964?"),
    ("Salt Road II", "1963?"),
    ("Salt vol 1", "1962?"),
    ("Salt Road vols 1-2", "1962?; 1963?"),
    ("Summer Tales", "?"),
    ("Moby-Dick", "?"),
    ("Ada Marsh", "?"),
  )

  for mark in guess_marks {
    for detail in ["Ace", "1999", "'99", "Corgi", "tatty"] {
      line = "{book} ({mark.replace("@", detail)})"
      expect (line, identified(line, assorted)) == (line, years)
    }
  }
}

test "a volume's number is only a guess if it's the only one, and is followed by the question mark" {
  (first, second) = each(
    ("Works, Volume 1", "Works, Volume 2"),
    ("Works I", "Works II"),
    ("Ada Marsh, Volume 1", "Ada Marsh, Volume 2"),
  )

  listing = listing_of(["{first} | 1971 | Pan", "{second} | 1972 | Pan"])
  title = first.cut(',').0.trim_suffix(" I")
  for number in ["vol 2", "II", "(second volume)"] {
    expect identified("{title} {number}?\n{title} {number}, Pan?\n{title} {number} maybe", listing)
      == "1971 1972?; 1972?; 1972?"
  }

  expect identified("{title} vols 1-2?", listing) == "1971?; 1972?"
}

test "the I of \"I think\" is no volume, and nor is the start of a guessed publisher" {
  expect identified("Salt Road{each(" ", ", ", " (", ", Pan Book ")}I think", assorted)
    == "1961 1962 1963 1964?"
  listing = listing_of(["Works I | 1971 | Pan", "Works II | 1972 | Pan", "X | 1973 | Two Cities"])
  expect identified("Works I think\nWorks Two Cities?", listing) == "1971 1972?; 1971 1972?"
}

test "a title's own maybe is no guess, but another one beside it is" {
  (title, words) = each(
    ("Maybe", "Maybe"),
    ("Perhaps Love Tomorrow", "Perhaps Love"),
    ("Call Me Maybe", "Me Maybe"),
    ("I Think, Therefore", "I Think"),
    ("Works: Probably Not Today", "Probably"),
    ("Tales and Other Possibly True Stories", "Possibly True"),
  )

  listing = listing_of(["{title} | 1960 | Ace", "{title} | 1961 | Pan", "Tides | 1962 | Pan"])
  expect identified("{title}, Ace", listing) == "1960"
  expect identified("{words}, Ace", listing).trim_suffix("?") == "1960"
  for mark in guess_marks {
    for known in [title, words] {
      line = "{known}, 1960, {mark.replace("@", "Ace")}"
      expect (line, identified(line, listing)) == (line, "1960 1961?")
    }
  }
}

test "a guess doesn't make the author's name a book, or hide that it has a book's publisher" {
  listing = listing_of(["Ada Marsh: Early Novels | 1972 | Faber"])
  expect identified("Ada Marsh, Faber?\nMarsh, 1972, maybe Corgi", listing) == "1972?; 1972?"
  expect identified("Ada Marsh?\nAda Marsh, maybe\nAda Marsh, Low Tide, Faber?", listing)
    == "?; ?; ?"
}

test "a guess doesn't turn a title that's all numbers into a volume" {
  listing = listing_of(["Seven | 1971 | Pan Books"])
  expect identified("Pan Books, Seven, probably 1972", listing) == "1971?"
}

test "a guessed year after a dash doesn't turn a title's word into a volume" {
  expect identified("One - '72?\nOne - maybe 72", listing_of(["One Summer | 1971 | Pan"]))
    == "1971?; 1971?"
}

test "a guess's mark doesn't part a bare volume number from its title" {
  expect identified("Salt Road, maybe II\nSalt Road 1, maybe 2", assorted) == "1963?; 1962 1963?"
}

const counts_and_prices: List<Text> = [
  "(#)", "[#]", "( # )", "#/-", "(#/-)", "# /-", "#/–", "0#/-", "£#",
]

test "a digit in brackets or a price in shillings reads just as a price in pounds does" {
  set_time_limit(120s)
  label = each(", Volume", "")
  volumes = [1, 2, 3].map(n => "Road{label} {n} | {2000 + n} | Pan Books")
  catalog = bibliography.parse(listing_of(volumes + ["Road | 1950 | Pan Books"]))
  digit = each("1", "2", "3", "7")
  for book in ["", " vol 1", " vols 1-2", " I &", " vols 1 to", ", Pan Books", " vol", " no."] {
    for form in ["Road{book} @", "Road{book}, @, Pan", "Road{book} @ of 3", "@ Road{book}"] {
      pounds = form.replace("@", "£{digit}")
      for figure in counts_and_prices {
        line = form.replace("@", figure.replace("#", digit))
        expect (line, outcome(line, catalog).doubts()) == (line, outcome(pounds, catalog).doubts())
      }
    }
  }
}

test "no count or price completes a novel, wherever it stands and however the volumes are titled" {
  set_time_limit(120s)
  title = each("Road, Volume 2", "Road II", "Road", "Road (2)", "Road: Two Sisters", "Two Roads")
  catalog = bibliography.parse("""
    work: Road
    edition: Setting Out | 1971 | Pan
    contains: Road [part 1 of 2]
    edition: Road | 1970 | Pan
    contains: Road [abridged]
    edition: {title} | 1971 | Pan
    contains: Road [part 2 of 2]
    """)

  for figure in counts_and_prices + ["two/-", "II/-", "1.2/-"] {
    if title == "Road (2)" and figure is "(#)" | "[#]" | "( # )" { continue }
    for form in ["Road @", "Road vol @", "Road @ of 2", "Road 1-@", "@ Sisters", "@ Roads"] {
      file = "Setting Out\n{form.replace("@", figure.replace("#", "2"))}"
      expect (file, outcome(file, catalog).novel_status()) != (file, :owned)
    }
  }
}

test "a title may have a digit in brackets, or shillings, of its own" {
  title = each("Works (#)", "Works [#]", "Works (#): At Sea", "Tales for #/-", "The #/- Novels")
  listing = listing_of([1, 2].map(n => "{title.replace("#", "{n}")} | {1970 + n} | Pan"))
  expect identified(title.replace("#", "2"), listing) == "1972"
}

test "digits that each have their own brackets are no list of volumes" {
  expect outcome("Salt Road vols (1) (2) (3)", divided_novel(3)).novel_status() == :possible
}

test "other numbers in brackets are still volumes and years" {
  expect identified(
    "Salt Road {each("(vol 2)", "(II)", "[two]", "(2, Pan)", "(#2)", "2")}",
    assorted,
  ) == "1963"
  expect identified("Winter Tales (52)\nWinter Tales ['52]", assorted) == "1952; 1952"
}

test "a guessed year or publisher isn't a sequel's number" {
  listing = listing_of(["Varna II | 1989 | Pan", "Return to Varna | 1973 | Two Continents"])
  expect identified("Varna, {each("'02", "02", "Two Continents")}?", listing) == "1989 1973?"
}

test "a rising range straight after a title that has its volumes reads as it would after vols" {
  set_time_limit(120s)
  (printed, title) = each(
    ("Long Tide, Volume #", "Long Tide"),
    ("Long Tide #", "Lnog Tide"),
    ("Tides and Other Stories, Part #", "Tides & other stories"),
    ("Works: At Sea, Volume #", "At Sea"),
    ("Why Me?, Volume #", "Why Me?"),
    ("The Jungle Book, Volume #", "Jungle Book"),
    ("The Power of One, Volume #", "The Power of One"),
    ("Ada Marsh, Volume #", "Ada Marsh"),
  )

  headings = List.filled_by(12, at => "{printed.replace("#", "{at + 1}")} | {1971 + at} | Pan")
  catalog = bibliography.parse(listing_of(headings))
  for range in [
    "II-IV", "1 to 3", "2 - 3", "V..VII", "two through five", "9-12", "03-05", "2-4, 7",
  ] {
    for form in ["@ #", "Pan: @ (#)", "@, #, tatty", "@ #?", "@, maybe #"] {
      line = form.replace("@", title).replace("#", range)
      expected = outcome(form.replace("@", title).replace("#", "vols {range}"), catalog).headings()
      expect (line, outcome(line, catalog).headings()) == (line, expected)
      expect (line, expected.size >= 2) == (line, true)
    }
  }
}

test "any other range is no list of volumes" {
  volumes = [1, 2, 3, 4, 6].map(n => "Long Tide, Volume {n} | {1970 + n} | Pan")
  others = [2, 4].map(n => "More Long Tide, Volume {n} | 1980 | Four Square")
  catalog = bibliography.parse(listing_of(volumes + others))
  ending =
    each(" IV-II", " 4-6", " 6-7", " 71-72", ", Pan, II-IV", " 2-3/-", " 2 - 3 copies", " 2-04")
  for line in ["Long Tide{ending}", "More Long Tide II-IV", "Long Tide II - Four Square"] {
    expect (line, identify(line, catalog).map(entry => entry.volume)) == (line, [none])
  }
}

test "a range that's a title's own isn't cut from it" {
  volumes = [2, 3, 4].map(n => "Long Tide, Volume {n} | {1970 + n} | Pan")
  listing = listing_of(volumes + ["Long Tide II-IV | 1980 | Pan"])
  expect identified("Long Tide II-IV\nLong Tide II-III", listing) == "1980; 1972; 1973"
  expect identified("Long Tide II-III", listing_of(volumes + ["Three | 1990 | Pan"]))
    == "1972; 1973"

  parts = [1, 2].flat_map(n => [2, 3].map(part => "Henry {n}, Part {part} | {1970 + part} | Pan"))
  expect identify("Henry II - 3", bibliography.parse(listing_of(parts))).size == 1
}

test "a guess at another book isn't one at each title that has its number or its mark" {
  listing = listing_of(["Varna II | 1989 | Pan", "Maybe Tomorrow | 1990 | Pan"])
  expect identified("Moby-Dick, II, Ace?\nMoby-Dick (2)?\nMoby-Dick, maybe", listing) == "?; ?; ?"
}

test "a question mark that one printing's title has is no guess, beside a few words of it" {
  listing = listing_of(["Who Goes There | 1948 | Shasta", "Who Goes There? | 1955 | Dell"])
  expect identified("Goes There? Ace\nGoes There? Dell\nGoes? Ace", listing)
    == "?; 1955?; 1948 1955?"
}

// Ways in which a bibliography may have three volumes as one edition, and the title that she types.
table Boxed | printed: Str                     | typed: Str         | first: Int | is_cut: Bool {
  ranged    | "Salt Road, Volumes 1-3"         | "Salt Road"        | 1          | false
  listed    | "Salt Road (Books II, III & IV)" | "Salt Road"        | 2          | true
  bare      | "Salt Road I-III"                | "Salt Raod"        | 1          | false
  bare_late | "Salt Road II-IV"                | "Salt Road"        | 2          | true
  plain     | "Salt Road"                      | "Salt Road"        | 1          | true
  subtitled | "Works: Two Sisters"             | "Two Sisters"      | 1          | true
  numbered  | "The Power of One"               | "The Power of One" | 1          | true
  leading   | "Three Roads"                    | "3 Roads"          | 1          | true
}

fn Boxed.listing(self) -> Text {
  contents = if @is_cut {
    [0, 1, 2].map(at => "contains: {@typed} [part {@first + at} of {@first + 2}]").join("\n")
  } else {
    "contains: {@typed}"
  }

  "work: {@typed}\nedition: {@printed} | 2002 | Two Continents\n{contents}\n"
}

test "some of a set's volumes never count as all of it, however they're given" {
  set_time_limit(120s)
  boxed = each(Boxed.all)
  catalog = bibliography.parse(boxed.listing())
  var phrases = List<Text>()
  for a in boxed.first..boxed.first + 3 {
    for form in ["vol @", "part @ only", "Book @", "@", "@ only"] {
      phrases.extend(ways_to_write(a).map(way => form.replace("@", way)))
    }

    for b in a + 1..boxed.first + 3 {
      phrases.extend([
        "vols {a} & {b}",
        "vol {b}, {a}",
        "{a} & {b}",
        "{a}, {b}",
        "vol {a}, part {b}",
      ])
    }
  }

  for phrase in phrases {
    for form in ["@ #", "@, Two Continents, #", "@ # '02"] {
      line = form.replace("@", boxed.typed).replace("#", phrase)
      expect (line, outcome(line, catalog).gives_any()) == (line, false)
    }

    // Neither an answer nor --ignore makes the novel whole.
    line = "{boxed.typed} {phrase}"
    expect (line, outcome("{line}\nhas: {boxed.typed}", catalog).gives_any()) == (line, false)

    // A remark like "I" is refused, and then there's no report at all.
    ignoring = outcome(line, catalog, ignore: "{phrase}, tatty") catch :only_qualifies(_) {
      continue
    }

    expect (line, ignoring.gives_any()) == (line, false)
  }
}

test "a set is sure with all of its volumes or none, whatever other numbers its name has" {
  boxed = each(Boxed.all)
  catalog = bibliography.parse(boxed.listing())
  in_full = "{boxed.typed} vols {boxed.first}-{boxed.first + 2}"
  for book in [boxed.printed, boxed.typed, in_full] {
    for ending in ["", ", Two Continents", " 2 Continants", " 02", " (2002)"] {
      line = book + ending
      expect (line, identify(line, catalog).all(entry => entry.is_sure())) == (line, true)
    }
  }
}

test "a volume that could be a set's is in doubt, unless a year or a publisher rules the set out" {
  listing =
    assorted + "\nedition: The Salt Road, Volumes 1-2 | 1965 | Faber\ncontains: The Salt Road"
  catalog = bibliography.parse(listing)
  expect outcome("Salt Road vol 1", catalog).doubts()
    == [(some(1962), []), (some(1965), ["volume 1"])]
  expect outcome("Salt Road II, Faber", catalog).doubts() == [(some(1965), ["2"])]
  expect identified("Salt Road vol 1, {each("Pan", "1962")}", listing) == "1962"
  expect identified("Salt Road vols 1-2", listing) == "1962 1965; 1963 1965"
}

test "a volume that's numbered as one book is no set, though it has several parts" {
  title = each("Road, Volume 2", "Road II", "Road (II)", "Road, Volume 2, Part 1")
  contents = "contains: Road [part 1 of 4]\ncontains: Road [part 2 of 4]"
  expect identified("Road vol 2", "work: Road\nedition: {title} | 1970 | Pan\n{contents}") == "1970"
}

test "a set of parts may have one volume's number" {
  listing = listing_of(["Letters, Volume 1, Parts 1-2 | 1970 | Pan"])
  expect identified("Letters vol 1\nLetters vol 1, part 1\nLetters vol 1, parts 1-2", listing)
    == "1970; 1970?; 1970; 1970"
}

test "a shelf mark or a count of pages is no volume of a set, once it's ignored" {
  remark = each("shelf no 1", "box 2", "2 pages torn")
  expect outcome("Salt Road, {remark}", bibliography.parse(Boxed.plain.listing()), ignore: remark)
    .gives_any()
}

test "a bare 02 is a set's year if it can be, and otherwise one of its volumes" {
  listing = listing_of(["Road | 2002 | Pan", "Road, Volumes 1-2 | {each("1965", "n.d.")} | Pan"])
  expect outcome("Road (02)", bibliography.parse(listing)).doubts().map(((_, misfits)) => misfits)
    == [[], ["2"]]
  expect identified("Road 02", listing_of(["Road, Volumes 1-2 | 2002 | Pan"])) == "2002"
}

test "one signed copy of volume 2 isn't volume 1" {
  expect outcome("Salt Road vol 2, {each("1", "one")} signed", divided_novel(2)).novel_status()
    == :lacking
}

// Three volumes of a novel or of a collection, from 1971 to 1973. Each work is a third or a story.
fn three_volumes(title: Str, is_novel: Bool) -> Catalog {
  entries = [1, 2, 3].map(n => {
    contents = if is_novel { "Novel [part {n} of 3]" } else { "Story {n}\nwork: Story {n}" }
    "edition: {title.replace("#", "{n}")} | {1970 + n} | New Pan\ncontains: {contents}\n"
  })

  bibliography.parse("author: Ada Marsh\nwork: Novel\n{entries.join("")}")
}

fn years_of(volumes: [Int]) -> Set<Int?> { Set.of(volumes.map(n => some(1970 + n))) }

test "a lower number with a remark after it is a count, which is no volume and leaves doubt" {
  set_time_limit(120s)
  (printed, title) = each(
    ("Road, Volume #", "Road"),
    ("Road #", "Road"),
    ("The Power of One, Volume #", "The Power of One"),
  )

  catalog = three_volumes(printed, each(true, false))
  books: List<(Str, List<Int>)> = [
    ("vol 2", [2]),
    ("vols 3", [3]),
    ("part three", [3]),
    ("II", [2]),
    ("(second volume)", [2]),
    ("vols 2-3", [2, 3]),
    ("vol 2 & 3", [2, 3]),
    ("vol 2, New Pan", [2]),
  ]

  for (book, volumes) in books {
    for count in [", 1", ",1", "; one"] {
      doubted = volumes.map(n => "{1970 + n}?").join("; ")
      for remark in ["signed", "tatty", "pbk", "new", "unabridged", "of them foxed"] {
        line = "{title} {book}{count} {remark}"
        expect (line, outcome(line, catalog).years()) == (line, doubted)
      }

      shortened = "{title} {book}{count} of them foxed"
      expect (shortened, outcome(shortened, catalog, ignore: "foxed").years())
        == (shortened, doubted)
    }
  }
}

test "a lower number is a volume if no remark comes straight after it" {
  catalog = three_volumes("Road, Volume #", true)
  line = each(
    "Road vols 2 & 1",
    "Road vols 2 & 1 signed",
    "Road vol 2, 1",
    "Road vol 1, 2 signed",
    "Road vol 2, vol 1 signed",
    "Road v2, v. 1 signed",
    "Road vol 2, 1, signed",
    "Road vol 2, 1 Pan",
    "Road vol 2, 1 New Pan",
    "Road vol 2, 1 by Ada Marsh",
    "Road vol 2, 1 of 3",
    "Road vol 2, 1 to 2",
    "vol 2, 1 Road",
  )

  expect outcome(line, catalog).certain_years() == years_of([1, 2])
  expect outcome("Road vol 2, 1 1971", catalog).certain_years() == years_of([1])
}

test "a lower number may be a title's, a publisher's or a year" {
  (title, line) = each(
    ("Works, Volume 3: Two Fine Days", "Works vol 3, Two Fine Days"),
    ("Works, Volume 3: Two Fine Days", "Works vol 3, Two Fine"),
    ("Works, Volume 3", "Works III, Two Continents"),
    ("Works, Volume 20", "Works vol 20, 12 pbk"),
    ("The Power of One, Volume 2", "vol 2, The Power of One pbk"),
  )

  expect identified(line, listing_of(["{title} | 2012 | Two Continents"])) == "2012"
}

test "a title's own number is no volume that a count could follow" {
  listing = listing_of([1, 2].map(n => "Catch-22, Volume {n} | {1970 + n} | Pan"))
  expect identified("Catch-22, II signed", listing) == "1972"
}

test "a count doesn't make up a set" {
  catalog = bibliography.parse(listing_of(["Road, Volumes 1-2 | 1970 | Pan"]))
  expect not outcome(
    "Road {each("vol 2", "II")}, 1 signed",
    catalog,
    ignore: each("tatty", "signed"),
  ).gives_any()
}

test "whichever remarks are ignored, a count never gives her a volume" {
  set_time_limit(120s)
  (printed, title) = each(
    ("Road, Volume #", "Road"),
    ("Road - #", "Road"),
    ("Road #", "Road"),
    ("Two Sisters, Volume #", "Two Sisters"),
  )

  catalog = three_volumes(printed, each(true, false))

  // What she types, the volumes that she has, and the remarks that may be ignored.
  samples: List<(Str, List<Int>, Str)> = [
    ("vol 2, 1 signed", [2], "signed|vol 2|1 signed"),
    ("vols 2-3, one tatty Pan", [2, 3], "tatty|one|pan"),
    ("vols 2-3 1 signed", [2, 3], "signed"),
    ("vol III, I signed", [3], "signed"),
    ("vol 2, tatty, 1 signed", [2], "tatty|signed"),
    ("vol 2, 2 copies, 1 tatty", [2], "tatty|copies|2 copies"),
    ("vol 1, 2 copies, box 2", [1], "copies|box 2|box"),
    ("vol 1, 2 signed copies", [1], "signed|copies|signed copies"),
    ("vol 1 x2", [1], "x"),
    ("2 copies, box 2", [], "copies|box 2"),
    ("2 vols", [], "vols"),
  ]

  for (book, volumes, choices) in samples {
    var subsets: List<List<Str>> = [[]]
    for remark in choices.split('|') {
      subsets = subsets + subsets.map(earlier => earlier + [remark])
    }

    for subset in subsets {
      line = "{title} {book}"
      list = if subset.is_empty() { none } else { some(subset.join(", ")) }
      extra = outcome(line, catalog, ignore: list).certain_years().difference(years_of(volumes))
      expect (line, subset, extra.keys()) == (line, subset, [])
    }
  }
}

test "a remark is still ignored beside a count that it leaves a count, or that's no volume" {
  catalog = three_volumes("Road, Volume #", false)
  expect outcome("Road vol 2, 1 signed", catalog, ignore: "signed, 1 signed").certain_years()
    == years_of([2])
  expect outcome("Road {each("vol 2", "II")}, 2 copies", catalog, ignore: "copies").certain_years()
    == years_of([2])
  unwanted = remarks.parse("tatty")
  expect identify("Road vol 2, 1 tatty signed", catalog, unwanted)[0].ignored == unwanted
}

test "a set's title may list two volumes that aren't a range" {
  listing = listing_of(["Works II & IV | 1970 | Pan"])
  expect identified("Works II & IV\nWorks 2, 4", listing) == "1970; 1970"
}
