import ./bibliography

// Compares a line with an edition. Each clue is shown as it fits: + exactly, ~ nearly, or - not.
fn compared(line: Str, heading: Str, extent: Str = "") -> Text {
  catalog = bibliography.parse(
    "author: Ida Marsh\nwork: Salt Road\nedition: {heading}\ncontains: Salt Road {extent}"
  )

  found = of(catalog)[0].compare(Typed(clues.read(line))) else return "no"
  signs = found.fits.map(fit => match fit {
    :exact => "+"
    :misspelled => "~"
    :misfit | :too_few => "-"
  })

  "{signs.join("")}{if found.has_title { "" } else { " untitled" }}"
}

const tales = "Winter Tales and Other Stories | 1962 | New English Library"

test "a title, a year, a publisher and the author fit in any order" {
  expect compared("Marsh: 1962, Winter Tales (NEL pbk)", tales) == "++++++"
  expect compared("wintertales & other stories '62", tales) == "++++"
  expect compared("Wniter Tales, New Englsh Library", tales) == "~++~+"
  expect compared("Winter Tales, 1963?, Pan", tales) == "++---"
  expect compared("Winter Tales 1999", "Winter Tales | n.d. | Pan") == "+++"
}

test "a short title or a subtitle names the book, and a few words of it only hint at it" {
  expect compared("Collected Stories", "The Collected Stories of Ida Marsh | 1990 | Pan") == "++"
  expect compared("Salt Road", "The Shorter Salt Road | 1990 | Pan", "[abridged]") == "++"
  expect compared("The Return", "Salt Road: The Return | 1990 | Pan") == "+"
  expect compared("Winter, 1962", tales) == "++ untitled"
  expect compared("Summer Tales", tales) == "no"
  expect compared("Marsh, 1962", tales) == "no"
}

test "a volume has to be the right one, by its title or else by its contents" {
  expect compared("Salt Road vol 1", "Salt Road | 1963 | Pan") == "++-"
  expect compared("Salt Road I", "Salt Road | 1963 | Pan") == "++-"
  expect compared("Salt Road II", "Salt Road | 1963 | Pan", "[part 2 of 2]") == "+++"
  expect compared("Salt Road 2 of 3", "Salt Road | 1963 | Pan", "[part 2 of 2]") == "++-"
  expect compared("Works vol 3", "Works III | 1963 | Pan", "[part 1 of 2]") == "++"
  expect compared("Works vol 1", "Works, Volume 3 | 1963 | Pan", "[part 1 of 2]") == "+-"
  expect compared("2 Salt Road", "Salt Road | 1963 | Pan", "[part 2 of 2]") == "-++"
}

test "abridged is no misspelling of unabridged" {
  expect compared("Salt Road abridged", "Salt Road Unabridged | 1963 | Pan") == "++-"
  expect compared("Salt Road unabridged", "Salt Road | 1963 | Pan", "[abridged]") == "++-"
}

test "a line may give both the short title and the subtitle, each typed loosely" {
  heading = "Collected Stories, Volume 1: Nightfall | 1989 | Pan"
  expect compared("Colected Stories 1, Night Fall", heading) == "~++++"
}

test "a remark in a title doesn't draw in other books' lines" {
  remark = each("Pan", "Ida Marsh", "1990", "First Edition", "II", "Stories")
  expect compared("Moby-Dick, {remark}", "Salt Road ({remark}) | 1990 | Pan") == "no"
}

test "a title may have a short year or a count of its own" {
  title = each("Summer of '42", "Two Copies")
  expect compared(each(title, title.replace("'", "")), "{title} | 1990 | Pan") == "++"
}
