// Whether a line's numbers are those of an edition's volumes.
import ./bibliography
import ./listings { assorted, divided_novel, listing_of, ways_to_write }
import ./outcomes { identified, outcome }
import ./shelf { identify }

test "volume XXI is volume 21, and no slip for XXII" {
  listing = listing_of(["Works, Volume XX | 1920 | Pan", "Works, Volume XXII | 1923 | Pan"])
  expect identified("Works vol 22\nWorks, Volume XXI", listing) == "1923; 1920 1923?"
}

test "volume twenty one isn't volumes 20 and 1" {
  listing = listing_of([1, 20, 21].map(n => "Works, Volume {n} | {1950 + n} | Pan"))
  expect identified("Works vol twenty one", listing) == "1971"
}

test "a volume is found by its number and by no other, however each is written" {
  set_time_limit(120s)
  number = each(1..=49)
  for printed in ways_to_write(number) {
    catalog = bibliography.parse(listing_of(["Collected Works, Volume {printed} | 1890 | Pan"]))
    for typed in 1..=49 {
      lines = ways_to_write(typed).map(way => "Collected Works, Volume {way}")
      sure = identify(lines.join("\n"), catalog).filter(entry => entry.is_sure())
      expected = if typed == number { lines } else { [] }
      expect (printed, sure.map(entry => entry.line.text)) == (printed, expected)
    }
  }
}

test "the number that ends a title doesn't stand in for a volume's" {
  whole =
    "work: R\nedition: The Power of One | 1989 | Pan\ncontains: R".replace("R", "The Power of One")
  expect outcome("The Power of One, part 1 of 2", bibliography.parse(whole)).novel_status()
    == :possible

  listing = listing_of([1, 2].map(n => "The Power of One, Volume {n} | {1990 + n} | Pan"))
  expect identified("The Power of One, Volume 1", listing) == "1991"
}

test "a novel's volumes are read alike, whether or not its title ends in a number" {
  set_time_limit(120s)
  title = each("The Power of One", "Henry II", "Catch-22")
  label = each(", Volume #", " (Part #)", "")
  divided = [1, 2].map(n => {
    "edition: @{label.replace("#", "{n}")} | {1990 + n} | Pan\ncontains: @ [part {n} of 2]\n"
  })

  whole = "edition: @ | 1989 | Ace\ncontains: @\n"
  for printed in [whole, divided.join(""), whole + divided.join("")] {
    listing = "work: @\n{printed}"
    for ending in ["", " vol 1", ", part 2 of 2", " vols 1-2", " I", " (II)", " Ace, vol 1"] {
      expect (printed, ending, identified(title + ending, listing.replace("@", title)))
        == (printed, ending, identified("Salt Road{ending}", listing.replace("@", "Salt Road")))
    }
  }
}

test "a title's last number is still a volume's if the line gives it as one" {
  listing = listing_of(["Rama II | 1989 | Pan", "Rama | 1973 | Pan"], "Rama II")
  expect identified("Rama vol 2\nRama, book two", listing) == "1989; 1989"
}

test "part 2 of volume 1 isn't both volumes" {
  expect outcome("Salt Road, Volume 1, Part 2", divided_novel(2)).novel_status() == :possible
}

test "a title with a volume and a part names one book" {
  listing = listing_of([1, 2].map(n => "Letters, Volume {n}, Part {3 - n} | {1990 + n} | Pan"))
  expect identified("Letters, Volume 1, Part 2", listing) == "1991"
}

test "numbers under two different words name one book between them" {
  set_time_limit(120s)
  (outer, inner) = each(("Volume", "Part"), ("Book", "Part"), ("Vol.", "No."), ("Volume", "Book"))
  form = each("Letters, @, #", "Letters, @: At Sea, #", "Letters (#; @)")
  titles = [1, 2, 3].flat_map(a => {
    [1, 2, 3].map(b => form.replace("@", "{outer} {a}").replace("#", "{inner} {b}"))
  })

  catalog = bibliography.parse(listing_of(titles.map(title => "{title} | 1990 | Pan")))
  for title in titles {
    expect outcome(title, catalog).headings() == [["{title} | 1990 | Pan"]]
    expect (title, outcome(title.replace("Letters", "Salt Road"), divided_novel(2)).novel_status())
      != (title, :owned)
  }

  listed = outcome("Letters, {outer} 2, {inner} 1-3", catalog).headings()
  expect listed == titles[3..6].map(title => List.filled(1, "{title} | 1990 | Pan"))

  // It would be a guess to pair these up, and most pairs would be wrong.
  paired = identify("Letters, {outer} 1 {inner} 1, {outer} 2 {inner} 2", catalog)
  expect paired.all(entry => not entry.is_sure())
}

test "a series' number doesn't stand in for a part's" {
  listing = listing_of(["Salt Road, Book 1 | 1990 | Pan"])
  expect identified("Salt Road, Book 1, Part 1", listing) == "1990?"
  expect identified("Salt Road, vol 1, part 1", assorted) == "1962"
}
