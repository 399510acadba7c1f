// How any line is identified. Each subject, like counts or guesses, has its own file of tests.
import random
import ./bibliography
import ./collectors { Printings }
import ./listings { assorted }
import ./names
import ./outcomes { identified }

test "a year or a publisher narrows a title down" {
  expect identified("winter tales", assorted) == "1951 1952 1953"
  expect identified("Winter Tales (Ace)", assorted) == "1952 1953"
  expect identified("Winter Tales, Ace, second printing", assorted) == "1953"
  expect identified("MARSH - winter tales - golancz hb", assorted) == "1951"
  expect identified("Teh Winter Tales, Gollancz (ex-library)", assorted) == "1951"
  expect identified("- Wintre Tales '52 // from Tom", assorted) == "1952"
}

test "clues that disagree leave the book in doubt" {
  expect identified("Winter Tales, Gollancz, 1952", assorted) == "1951 1952?"
  expect identified("Winter Tales, 1999", assorted) == "1951 1952 1953?"
  expect identified("Winter Tales, 1954", assorted) == "1951 1952 1953 1954?"
  expect identified("Light Tales, 1955", assorted) == "1955 1956?"
  expect identified("Return to Night Tales", assorted) == "1955?"
  expect identified("Night", assorted) == "1955?"
  expect identified("Moby-Dick\n...", assorted) == "?; ?"
}

test "a list's numbers aren't volumes" {
  expect identified("1. Salt Road, Pan\n2) Salt Road, Pan", assorted) == "1962 1963; 1962 1963"
}

test "a year at the start of a line isn't a list's number" {
  expect identified("1952. Winter Tales\n1999) Winter Tales", assorted) == "1952; 1951 1952 1953?"
}

test "an equals sign names one edition exactly" {
  expect identified("= the salt road | 1961 | gollancz", assorted) == "1961"
  expect identified("= Salt Road | 1961 | Gollancz\n= Winter Tales", assorted) == "?; ?"
}

test "a line of an edition's true details is one sure book, which could be that edition" (
  drawn: Printings,
  seed: u64,
) {
  set_time_limit(120s)
  printings = collectors.with_namesakes(drawn)
  catalog = bibliography.parse(collectors.listing_of(printings))
  var rng = random.new(seed)
  for printing in printings {
    typed = List.filled_by(4, _ => printing.loose_line(edit rng))
    entries = identify(typed.join("\n"), catalog)
    expect entries.map(entry => entry.line.number) == [1, 2, 3, 4]

    // Its volume, or a year like 02, may be one volume of another edition that's a set.
    may_give_volume = printing.title is :volume_1 | :volume_2
      or (printing.year is some(year) and 1 <= year % 100 <= 3)
    misread = entries.filter(entry => {
      headings = entry.candidates.map(candidate => names.heading(candidate.edition.value))
      not headings.has(printing.heading()) or entry.candidates.any(found => {
        is_other = names.heading(found.edition.value) != printing.heading()
        not found.has_title
          or found.misfits.any(
            misfit => not (may_give_volume and is_other and misfit is :too_few(_))
          )
      })
    })

    expect misread.map(entry => entry.line.text) == []
  }
}
