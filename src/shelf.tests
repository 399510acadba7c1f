import random
import ./bibliography
import ./collectors { Printings }
import ./listings { assorted, listing_of, ways_to_write }
import ./names
import ./outcomes { identified, outcome }

test "a year or a publisher narrows a title down" {
  expect identified("winter tales", assorted) == "1951 1952 1953"
  expect identified("Winter Tales (Ace)", assorted) == "1952 1953"
  expect identified("Winter Tales, Ace, second printing", assorted) == "1953"
  expect identified("MARSH - winter tales - golancz hb", assorted) == "1951"
  expect identified("Teh Winter Tales, Gollancz (ex-library)", assorted) == "1951"
  expect identified("- Wintre Tales '52 // from Tom", assorted) == "1952"
}

test "clues that disagree leave the book in doubt" {
  expect identified("Winter Tales, Gollancz, 1952", assorted) == "1951 1952?"
  expect identified("Winter Tales, 1999", assorted) == "1951 1952 1953?"
  expect identified("Winter Tales, 1954", assorted) == "1951 1952 1953 1954?"
  expect identified("Light Tales, 1955", assorted) == "1955 1956?"
  expect identified("Return to Night Tales", assorted) == "1955?"
  expect identified("Night", assorted) == "1955?"
  expect identified("Moby-Dick\n...", assorted) == "?; ?"
}

test "a list's numbers aren't volumes" {
  expect identified("1. Salt Road, Pan\n2) Salt Road, Pan", assorted) == "1962 1963; 1962 1963"
}

test "a year at the start of a line isn't a list's number" {
  expect identified("1952. Winter Tales\n1999) Winter Tales", assorted) == "1952; 1951 1952 1953?"
}

test "an equals sign names one edition exactly" {
  expect identified("= the salt road | 1961 | gollancz", assorted) == "1961"
  expect identified("= Salt Road | 1961 | Gollancz\n= Winter Tales", assorted) == "?; ?"
}

test "a line of an edition's true details is one sure book, which could be that edition" (
  drawn: Printings,
  seed: u64,
) {
  set_time_limit(120s)
  printings = collectors.with_namesakes(drawn)
  catalog = bibliography.parse(collectors.listing_of(printings))
  var rng = random.new(seed)
  for printing in printings {
    typed = List.filled_by(4, _ => printing.loose_line(edit rng))
    entries = identify(typed.join("\n"), catalog)
    expect entries.map(entry => entry.line.number) == [1, 2, 3, 4]

    // Its volume, or a year like 02, may be one volume of another edition that's a set.
    may_give_volume = printing.title is :volume_1 | :volume_2
      or (printing.year is some(year) and 1 <= year % 100 <= 3)
    misread = entries.filter(entry => {
      headings = entry.candidates.map(candidate => names.heading(candidate.edition.value))
      not headings.has(printing.heading()) or entry.candidates.any(found => {
        is_other = names.heading(found.edition.value) != printing.heading()
        not found.has_title
          or found.misfits.any(
            misfit => not (may_give_volume and is_other and misfit is :too_few(_))
          )
      })
    })

    expect misread.map(entry => entry.line.text) == []
  }
}

test "her own question mark puts a line in doubt, though the title has one too" {
  listing = listing_of(["Why Me? | 1950 | Ace", "Why Me? | 1951 | Pan"])
  expect identified("Why Me? (Ace?)", listing) == "1950 1951?"
}

// Ways to mark the @ as a guess.
const guess_marks: List<Text> = [
  "@?", "@ (?)", "maybe @", "Perhaps @", "@, possibly", "probably @", "@ I think", "I think @",
]

test "a guess keeps each edition that the line allows without its mark, or without what's guessed" (
  drawn: Printings,
  seed: u64,
) {
  set_time_limit(120s)
  printings = collectors.with_namesakes(drawn)
  catalog = bibliography.parse(collectors.listing_of(printings))
  var rng = random.new(seed), details: List<Text> = ["abridged", "unabridged", "1899", "'99"]
  for printing in printings {
    details.extend([printing.publisher.full, printing.publisher.loose, "{printing.year else 1950}"])
  }

  for printing in printings {
    first_word = printing.title.full.trim_prefix("The ").cut(' ').0
    for known in [printing.loose_line(edit rng).cut_text("//").0, printing.title.full, first_word] {
      detail = details[rng.below(details.size)]
      link = [", ", " - ", " ("][rng.below(3)]
      line = known + link + guess_marks[rng.below(guess_marks.size)].replace("@", detail)
      allowed = outcome("{known}\n{known}{link}{detail}", catalog).headings().join([])
      kept = outcome(line, catalog).headings().join([])
      lost = allowed.filter(heading => not kept.has(heading))
      expect lost.map(heading => "{line} loses {heading}") == []
      expect (line, identify(line, catalog).any(entry => entry.is_sure())) == (line, false)
    }
  }
}

test "a guess is in doubt for just the editions that its title and its volume could be" {
  (book, years) = each(
    ("Winter Tales", "1951 1952 1953?"),
    ("Wintre Tales, second printing", "1951 1952 1953?"),
    ("More Winter Tales", "1954?"),
    ("Light Tales", "1956?"),
    ("Winter", "1951 1952 1953 1954?"),
    ("Winter, tatty", "1951 1952 1953 1954?"),
    ("Salt Road, Pan", "1961 1962 1963 1964?"),
    ("Salt Road II", "1963?"),
    ("Salt vol 1", "1962?"),
    ("Salt Road vols 1-2", "1962?; 1963?"),
    ("Summer Tales", "?"),
    ("Moby-Dick", "?"),
    ("Ada Marsh", "?"),
  )

  for mark in guess_marks {
    for detail in ["Ace", "1999", "'99", "Corgi", "tatty"] {
      line = "{book} ({mark.replace("@", detail)})"
      expect (line, identified(line, assorted)) == (line, years)
    }
  }
}

test "a volume's number is only a guess if it's the only one, and is followed by the question mark" {
  (first, second) = each(
    ("Works, Volume 1", "Works, Volume 2"),
    ("Works I", "Works II"),
    ("Ada Marsh, Volume 1", "Ada Marsh, Volume 2"),
  )

  listing = listing_of(["{first} | 1971 | Pan", "{second} | 1972 | Pan"])
  title = first.cut(',').0.trim_suffix(" I")
  for number in ["vol 2", "II", "(second volume)"] {
    expect identified("{title} {number}?\n{title} {number}, Pan?\n{title} {number} maybe", listing)
      == "1971 1972?; 1972?; 1972?"
  }

  expect identified("{title} vols 1-2?", listing) == "1971?; 1972?"
}

test "the I of \"I think\" is no volume, and nor is the start of a guessed publisher" {
  expect identified("Salt Road{each(" ", ", ", " (", ", Pan Book ")}I think", assorted)
    == "1961 1962 1963 1964?"
  listing = listing_of(["Works I | 1971 | Pan", "Works II | 1972 | Pan", "X | 1973 | Two Cities"])
  expect identified("Works I think\nWorks Two Cities?", listing) == "1971 1972?; 1971 1972?"
}

test "a title's own maybe is no guess, but another one beside it is" {
  (title, words) = each(
    ("Maybe", "Maybe"),
    ("Perhaps Love Tomorrow", "Perhaps Love"),
    ("Call Me Maybe", "Me Maybe"),
    ("I Think, Therefore", "I Think"),
    ("Works: Probably Not Today", "Probably"),
    ("Tales and Other Possibly True Stories", "Possibly True"),
  )

  listing = listing_of(["{title} | 1960 | Ace", "{title} | 1961 | Pan", "Tides | 1962 | Pan"])
  expect identified("{title}, Ace", listing) == "1960"
  expect identified("{words}, Ace", listing).trim_suffix("?") == "1960"
  for mark in guess_marks {
    for known in [title, words] {
      line = "{known}, 1960, {mark.replace("@", "Ace")}"
      expect (line, identified(line, listing)) == (line, "1960 1961?")
    }
  }
}

test "a guess doesn't make the author's name a book, or hide that it has a book's publisher" {
  listing = listing_of(["Ada Marsh: Early Novels | 1972 | Faber"])
  expect identified("Ada Marsh, Faber?\nMarsh, 1972, maybe Corgi", listing) == "1972?; 1972?"
  expect identified("Ada Marsh?\nAda Marsh, maybe\nAda Marsh, Low Tide, Faber?", listing)
    == "?; ?; ?"
}

test "a guess doesn't turn a title that's all numbers into a volume" {
  listing = listing_of(["Seven | 1971 | Pan Books"])
  expect identified("Pan Books, Seven, probably 1972", listing) == "1971?"
}

test "a guessed year after a dash doesn't turn a title's word into a volume" {
  expect identified("One - '72?\nOne - maybe 72", listing_of(["One Summer | 1971 | Pan"]))
    == "1971?; 1971?"
}

test "a guess's mark doesn't part a bare volume number from its title" {
  expect identified("Salt Road, maybe II\nSalt Road 1, maybe 2", assorted) == "1963?; 1962 1963?"
}

test "a guessed year or publisher isn't a sequel's number" {
  listing = listing_of(["Varna II | 1989 | Pan", "Return to Varna | 1973 | Two Continents"])
  expect identified("Varna, {each("'02", "02", "Two Continents")}?", listing) == "1989 1973?"
}

test "a guess at another book isn't one at each title that has its number or its mark" {
  listing = listing_of(["Varna II | 1989 | Pan", "Maybe Tomorrow | 1990 | Pan"])
  expect identified("Moby-Dick, II, Ace?\nMoby-Dick (2)?\nMoby-Dick, maybe", listing) == "?; ?; ?"
}

test "a question mark that one printing's title has is no guess, beside a few words of it" {
  listing = listing_of(["Who Goes There | 1948 | Shasta", "Who Goes There? | 1955 | Dell"])
  expect identified("Goes There? Ace\nGoes There? Dell\nGoes? Ace", listing)
    == "?; 1955?; 1948 1955?"
}

// Ways in which a bibliography may have three volumes as one edition, and the title that she types.
table Boxed | printed: Str                     | typed: Str         | first: Int | is_cut: Bool {
  ranged    | "Salt Road, Volumes 1-3"         | "Salt Road"        | 1          | false
  listed    | "Salt Road (Books II, III & IV)" | "Salt Road"        | 2          | true
  bare      | "Salt Road I-III"                | "Salt Raod"        | 1          | false
  bare_late | "Salt Road II-IV"                | "Salt Road"        | 2          | true
  plain     | "Salt Road"                      | "Salt Road"        | 1          | true
  subtitled | "Works: Two Sisters"             | "Two Sisters"      | 1          | true
  numbered  | "The Power of One"               | "The Power of One" | 1          | true
  leading   | "Three Roads"                    | "3 Roads"          | 1          | true
}

fn Boxed.listing(self) -> Text {
  contents = if @is_cut {
    [0, 1, 2].map(at => "contains: {@typed} [part {@first + at} of {@first + 2}]").join("\n")
  } else {
    "contains: {@typed}"
  }

  "work: {@typed}\nedition: {@printed} | 2002 | Two Continents\n{contents}\n"
}

test "some of a set's volumes never count as all of it, however they're given" {
  set_time_limit(120s)
  boxed = each(Boxed.all)
  catalog = bibliography.parse(boxed.listing())
  var phrases = List<Text>()
  for a in boxed.first..boxed.first + 3 {
    for form in ["vol @", "part @ only", "Book @", "@", "@ only"] {
      phrases.extend(ways_to_write(a).map(way => form.replace("@", way)))
    }

    for b in a + 1..boxed.first + 3 {
      phrases.extend([
        "vols {a} & {b}",
        "vol {b}, {a}",
        "{a} & {b}",
        "{a}, {b}",
        "vol {a}, part {b}",
      ])
    }
  }

  for phrase in phrases {
    for form in ["@ #", "@, Two Continents, #", "@ # '02"] {
      line = form.replace("@", boxed.typed).replace("#", phrase)
      expect (line, outcome(line, catalog).gives_any()) == (line, false)
    }

    // Neither an answer nor --ignore makes the novel whole.
    line = "{boxed.typed} {phrase}"
    expect (line, outcome("{line}\nhas: {boxed.typed}", catalog).gives_any()) == (line, false)

    // A remark like "I" is refused, and then there's no report at all.
    ignoring = outcome(line, catalog, ignore: "{phrase}, tatty") catch :only_qualifies(_) {
      continue
    }

    expect (line, ignoring.gives_any()) == (line, false)
  }
}

test "a set is sure with all of its volumes or none, whatever other numbers its name has" {
  boxed = each(Boxed.all)
  catalog = bibliography.parse(boxed.listing())
  in_full = "{boxed.typed} vols {boxed.first}-{boxed.first + 2}"
  for book in [boxed.printed, boxed.typed, in_full] {
    for ending in ["", ", Two Continents", " 2 Continants", " 02", " (2002)"] {
      line = book + ending
      expect (line, identify(line, catalog).all(entry => entry.is_sure())) == (line, true)
    }
  }
}

test "a volume that could be a set's is in doubt, unless a year or a publisher rules the set out" {
  listing =
    assorted + "\nedition: The Salt Road, Volumes 1-2 | 1965 | Faber\ncontains: The Salt Road"
  catalog = bibliography.parse(listing)
  expect outcome("Salt Road vol 1", catalog).doubts()
    == [(some(1962), []), (some(1965), ["volume 1"])]
  expect outcome("Salt Road II, Faber", catalog).doubts() == [(some(1965), ["2"])]
  expect identified("Salt Road vol 1, {each("Pan", "1962")}", listing) == "1962"
  expect identified("Salt Road vols 1-2", listing) == "1962 1965; 1963 1965"
}

test "a volume that's numbered as one book is no set, though it has several parts" {
  title = each("Road, Volume 2", "Road II", "Road (II)", "Road, Volume 2, Part 1")
  contents = "contains: Road [part 1 of 4]\ncontains: Road [part 2 of 4]"
  expect identified("Road vol 2", "work: Road\nedition: {title} | 1970 | Pan\n{contents}") == "1970"
}

test "a set of parts may have one volume's number" {
  listing = listing_of(["Letters, Volume 1, Parts 1-2 | 1970 | Pan"])
  expect identified("Letters vol 1\nLetters vol 1, part 1\nLetters vol 1, parts 1-2", listing)
    == "1970; 1970?; 1970; 1970"
}

test "a shelf mark or a count of pages is no volume of a set, once it's ignored" {
  remark = each("shelf no 1", "box 2", "2 pages torn")
  expect outcome("Salt Road, {remark}", bibliography.parse(Boxed.plain.listing()), ignore: remark)
    .gives_any()
}

test "a bare 02 is a set's year if it can be, and otherwise one of its volumes" {
  listing = listing_of(["Road | 2002 | Pan", "Road, Volumes 1-2 | {each("1965", "n.d.")} | Pan"])
  expect outcome("Road (02)", bibliography.parse(listing)).doubts().map(((_, misfits)) => misfits)
    == [[], ["2"]]
  expect identified("Road 02", listing_of(["Road, Volumes 1-2 | 2002 | Pan"])) == "2002"
}

test "a set's title may list two volumes that aren't a range" {
  listing = listing_of(["Works II & IV | 1970 | Pan"])
  expect identified("Works II & IV\nWorks 2, 4", listing) == "1970; 1970"
}
