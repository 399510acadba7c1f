// Words the findings for the collector and her bookseller.
import printf
import ./catalog { Catalog, Edition, Extent, Piece, Work }
import ./names
import ./ownership { Book, Status }
import ./shelf { Candidate, Entry }

pub fn write(catalog: Catalog, entries: [Entry]) -> Text {
  books = entries.map(entry => entry.book())
  certain = ownership.certain_pieces(books)
  statuses = catalog.works.map(work => ownership.status(work, books, certain))
  sightings = sightings_by_work(catalog, books)

  var lines = summary(catalog, statuses, entries)
  lines.append(section("SHELF", entries.flat_map(entry => entry_lines(entry))))
  for status in Status.all {
    works = catalog.works.filter(work => statuses[work.id] == status)
    lines.append(
      section(title(status), works.map(work => work_line(work, status, sightings[work.id])))
    )
  }

  // Both files may come from someone else, so their text mustn't control the terminal.
  lines.map(line => printf.replace_control_chars(line) + "\n").join("")
}

table title(status: Status) -> Str {
  :owned    => "OWNED"
  :possible => "MIGHT OWN"
  :lacking  => "LACKING"
}

fn section(title: Str, lines: [Text]) -> List<Text> {
  var all: List<Text> = ["", title]
  for line in lines { all.push("  {line}") }
  if lines.is_empty() { all.push("  (none)") }
  all
}

fn summary(catalog: Catalog, statuses: [Status], entries: [Entry]) -> List<Text> {
  [owned, possible, lacking] = Status.all.map(status => statuses.count(each => each == status))
    else panic("there are three statuses")
  by_author = if catalog.author.is_empty() { "" } else { " by {catalog.author}" }
  works = catalog.works.size.with_noun("work", "works")
  var lines: List<Text> = [
    "Of {works}{by_author}: {owned} owned, {possible} might be owned, {lacking} lacking.",
  ]

  unknown = entries.filter(entry => entry.candidates.is_empty()).map(entry => entry.line.number)
  if not unknown.is_empty() {
    lines.push("Not recognized, so not counted: {line_numbers(unknown)}. Check before buying.")
  }

  lines
}

fn line_numbers(numbers: [Int]) -> Text {
  distinct = Set.of(numbers).map(number => "{number}")
  "{if distinct.size == 1 { "line" } else { "lines" }} {distinct.join(", ")}"
}

fn entry_lines(entry: Entry) -> List<Text> {
  volume = if entry.volume is some(clue) { " [{clue.label()}]" } else { "" }
  var lines: List<Text> = ["{entry.line.number}: {entry.line.text}{volume}"]
  if entry.candidates.is_empty() { lines.push("    not recognized") }
  verb = if not entry.is_sure() {
    "in doubt, perhaps"
  } else if entry.candidates.size > 1 {
    "could be"
  } else {
    "is"
  }

  for candidate in entry.candidates {
    lines.push("    {verb} {names.heading(candidate.edition.value)}{caveat(candidate)}")
  }

  lines
}

fn caveat(candidate: Candidate) -> Text {
  if not candidate.misfits.is_empty() {
    " (doesn't fit: {candidate.misfits.map(clue => clue.label()).join(" ")})"
  } else if not candidate.has_title {
    " (only part of the title is given)"
  } else if candidate.is_misspelled {
    " (allowing for spelling)"
  } else {
    ""
  }
}

// A book that has some of a work, or may have.
data Sighting { line: Int, extent: Extent, is_certain: Bool }

fn sightings_by_work(catalog: Catalog, books: [Book]) -> List<List<Sighting>> {
  var sightings = List.filled(catalog.works.size, List<Sighting>())
  for book in books {
    var pieces = Set<Piece>()
    for edition in book.editions { pieces.add_all(edition.pieces) }
    for piece in pieces {
      is_certain = book.surely_has(piece)
      sightings[piece.work].push(Sighting { line: book.line, extent: piece.extent, is_certain })
    }
  }

  sightings
}

// Says where a work is, or else what there is of it and which books to look in.
fn work_line(work: Work, status: Status, sightings: [Sighting]) -> Text {
  var relevant = copy sightings
  if status is :owned {
    relevant.retain(seen => seen.is_certain and seen.extent is not :abridged)
    if relevant.any(seen => seen.extent is :whole) {
      relevant.retain(seen => seen.extent is :whole)
    }
  }

  var lines_by_phrase = Map<Text, List<Int>>()
  for seen in relevant {
    phrase = "{if seen.is_certain { "" } else { "perhaps " }}{extent_label(seen.extent)}"
    lines_by_phrase.get_or_insert(phrase, []).push(seen.line)
  }

  notes = lines_by_phrase.map((phrase, numbers) => "{phrase} on {line_numbers(numbers)}")
  if notes.is_empty() { work.title } else { "{work.title}: {notes.join("; ")}" }
}

fn extent_label(extent: Extent) -> Text {
  match extent {
    :whole => "whole"
    :abridged => "abridged"
    :part(number, split) if split.name.is_empty() => "part {number} of {split.count}"
    :part(number, split) => "part {number} of {split.count} ({split.name})"
  }
}
