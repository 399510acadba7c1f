// Words the findings for the collector and her bookseller.
import printf
import ./basket
import ./catalog { Catalog, Edition, Extent, Piece, Work }
import ./checks { Check, Stakes }
import ./entries { Candidate, Entry, Reply }
import ./findings { Findings }
import ./names
import ./ownership { Status }
import ./remarks { Remark }

// There's only a section TO CHECK if `max_checks` is given.
pub fn write(
  catalog: Catalog,
  entries: [Entry],
  max_books: Size,
  max_checks: Size? = none,
) -> Text {
  safe_text(report_lines(catalog, entries, Findings(catalog, entries, max_books), max_checks))
}

// Both files may come from someone else, so their text mustn't control the terminal.
fn safe_text(lines: [Text]) -> Text {
  claim result.bytes == lines.flat_map(line => printf.replace_control_chars(line).bytes + ['\n'])

  var text = ""
  for line in lines { text.add(printf.replace_control_chars(line) + "\n") }
  text
}

// Somewhere in `lines` is this title, then just these rows, and then a blank line or the end.
spec fn has_section(lines: [Text], title: Str, rows: [Text]) -> Bool {
  any at in 0..lines.size { is_section_at(at, lines, title, rows) }
}

spec fn is_section_at(at: Int, lines: [Text], title: Str, rows: [Text]) -> Bool {
  end = at + 1 + max(rows.size, 1)
  0 <= at
    and end <= lines.size
    and lines[at] == title
    and (rows.size > 0 or lines[at + 1] == "  (none)")
    and (every k, row in rows { lines[at + 1 + k] == "  " + row })
    and (end == lines.size or lines[end] == "")
}

fn report_lines(
  catalog: Catalog,
  entries: [Entry],
  findings: Findings,
  max_checks: Size?,
) -> List<Text> {
  claim has_section(result, "SHELF", shelf_rows(entries, catalog.works))
  claim has_section(result, "OWNED", work_rows(:owned, findings, sightings_by_work(findings)))
  claim has_section(
    result,
    "MIGHT OWN",
    work_rows(:possible, findings, sightings_by_work(findings)),
  )
  claim has_section(result, "LACKING", work_rows(:lacking, findings, sightings_by_work(findings)))
  claim has_section(
    result,
    "SUGGESTED",
    suggestion_rows(findings, sightings_by_work(findings), catalog.editions),
  )

  sightings = sightings_by_work(findings)
  var lines = summary(catalog, findings.statuses, entries)
  add_section(edit lines, "SHELF", shelf_rows(entries, catalog.works))
  add_section(edit lines, "OWNED", work_rows(:owned, findings, sightings))
  add_section(edit lines, "MIGHT OWN", work_rows(:possible, findings, sightings))
  add_section(edit lines, "LACKING", work_rows(:lacking, findings, sightings))
  add_section(edit lines, "SUGGESTED", suggestion_rows(findings, sightings, catalog.editions))
  if max_checks is some(limit) {
    add_section(edit lines, "TO CHECK", check_rows(entries, findings, sightings, limit))
  }

  lines
}

fn add_section(edit lines: List<Text>, title: Str, rows: [Text]) {
  claim is_section_at(old lines.size + 1, lines, title, rows)
  claim lines.size > old lines.size and lines[old lines.size] == ""
  claim every at, line in old lines { lines[at] == line }

  lines.extend(["", title])
  for row in rows { lines.push("  {row}") }
  if rows.is_empty() { lines.push("  (none)") }
}

fn summary(catalog: Catalog, statuses: [Status], entries: [Entry]) -> List<Text> {
  [owned, possible, lacking] = Status.all.map(
    status => statuses.count(each => each == status).with_commas()
  ) else panic("there are three statuses")
  by_author = if catalog.author.is_empty() { "" } else { " by {catalog.author}" }
  works = catalog.works.size.with_noun("work", "works")
  var lines: List<Text> = [
    "Of {works}{by_author}: {owned} owned, {possible} might be owned, {lacking} lacking.",
  ]

  unknown = entries.filter(entry => not entry.is_recognized()).map(entry => entry.line.number)
  if not unknown.is_empty() {
    lines.push("Not recognized, so not counted: {line_numbers(unknown)}. Check before buying.")
  }

  lines
}

fn line_numbers(numbers: [Int]) -> Text {
  distinct = Set.of(numbers).map(number => "{number}")
  "{if distinct.size == 1 { "line" } else { "lines" }} {distinct.join(", ")}"
}

fn shelf_rows(entries: [Entry], works: [Work]) -> List<Text> {
  claim every entry in entries {
    any at in 0..result.size { accounts_for(entry, works, result, at) }
  }

  var rows = List<Text>()
  for entry in entries { rows.append(entry_lines(entry, works)) }
  rows
}

// The row at `at` quotes the entry's line, and the next ones say how it was read and what was
// ignored.
spec fn accounts_for(entry: Entry, works: [Work], rows: [Text], at: Int) -> Bool {
  0 <= at
    and at + max(entry.candidates.size, 1) < rows.size
    and rows[at].starts_with(signed_decimal(entry.line.number) + ": " + entry.line.text)
    and (entry.candidates.size > 0
      or rows[at + 1]
        == if entry.reply is some(reply) { reply_row(reply, works) } else { "    not recognized" })
    and every k, candidate in entry.candidates {
      names_candidate(rows[at + 1 + k], entry, candidate)
    }
    and (entry.ignored.size == 0
      or rows.get(at + 1 + max(entry.candidates.size, 1)) == ignored_row(entry.ignored))
}

spec fn names_candidate(row: Str, entry: Entry, candidate: Candidate) -> Bool {
  verb = if any each in entry.candidates { not each.has_title or each.misfits.size > 0 } {
    "in doubt, perhaps"
  } else if entry.candidates.size > 1 {
    "could be"
  } else {
    "is"
  }

  row.starts_with("    " + verb + " " + candidate.edition.title)
}

fn entry_lines(entry: Entry, works: [Work]) -> List<Text> {
  claim accounts_for(entry, works, result, 0)

  volume = if entry.volume is some(clue) { " [{clue.label()}]" } else { "" }
  var lines: List<Text> = ["{entry.line.number}: {entry.line.text}{volume}"]
  if entry.candidates.is_empty() {
    lines.push(
      if entry.reply is some(reply) { reply_row(reply, works) } else { "    not recognized" }
    )
  }

  verb = if not entry.is_sure() {
    "in doubt, perhaps"
  } else if entry.candidates.size > 1 {
    "could be"
  } else {
    "is"
  }

  for candidate in entry.candidates {
    lines.push("    {verb} {names.heading(candidate.edition.value)}{caveat(candidate)}")
  }

  if not entry.ignored.is_empty() { lines.push(ignored_row(entry.ignored)) }
  lines
}

fn ignored_row(ignored: [Remark]) -> Text { "    ignored: {remarks.names_of(ignored).join(", ")}" }

fn reply_row(reply: Reply, works: [Work]) -> Text {
  verb = if reply.answer.is_there { "has" } else { "lacks" }
  "    line {reply.book_line} {verb} {works[reply.answer.work].title}"
}

fn caveat(candidate: Candidate) -> Text {
  if not candidate.misfits.is_empty() {
    " (doesn't fit: {candidate.misfits.map(misfit => misfit.label()).join(" ")})"
  } else if not candidate.has_title {
    " (only part of the title is given)"
  } else if candidate.is_misspelled {
    " (allowing for spelling)"
  } else {
    ""
  }
}

// A book that has some of a work, or may have.
data Sighting { line: Int, extent: Extent, is_certain: Bool }

// Indexed by a work's id.
type Sightings = List<List<Sighting>>

fn sightings_by_work(findings: Findings) -> Sightings {
  var sightings = List.filled(findings.works.size, List<Sighting>())
  for book in findings.holdings.books {
    var pieces = Set<Piece>()
    for edition in book.editions { pieces.add_all(edition.pieces) }
    for piece in pieces {
      // A whole edition has each part in it, but it isn't an abridgment.
      is_certain = book.surely_has(piece)
        and (piece.extent is not :abridged
          or book.editions.all(edition => edition.pieces.has(piece)))
      sightings[piece.work].push(Sighting { line: book.line, extent: piece.extent, is_certain })
    }
  }

  sightings
}

fn work_rows(status: Status, findings: Findings, sightings: Sightings) -> List<Text> {
  spec listed = findings.works_that_are(status)
  claim result.size == listed.size
    and every at, work in listed { result[at].starts_with(work.title) }

  findings.works_that_are(status).map(work => work_line(work, status, sightings[work.id]))
}

// Says where a work is, or else what there is of it and which books to look in.
fn work_line(work: Work, status: Status, sightings: [Sighting]) -> Text {
  claim result.starts_with(work.title)

  var relevant = copy sightings
  if status is :owned {
    relevant.retain(seen => seen.is_certain and seen.extent is not :abridged)
    if relevant.any(seen => seen.extent is :whole) {
      relevant.retain(seen => seen.extent is :whole)
    }
  }

  var lines_by_phrase = Map<Text, List<Int>>()
  for seen in relevant {
    phrase = "{if seen.is_certain { "" } else { "perhaps " }}{extent_label(seen.extent)}"
    lines_by_phrase.get_or_insert(phrase, []).push(seen.line)
  }

  notes = lines_by_phrase.map((phrase, numbers) => "{phrase} on {line_numbers(numbers)}")
  if notes.is_empty() { work.title } else { "{work.title}: {notes.join("; ")}" }
}

fn extent_label(extent: Extent) -> Text {
  match extent {
    :whole => "whole"
    :abridged => "abridged"
    :part(number, split) if split.name.is_empty() => "part {number} of {split.count}"
    :part(number, split) => "part {number} of {split.count} ({split.name})"
  }
}

fn suggestion_rows(
  findings: Findings,
  sightings: Sightings,
  editions: [Frozen<Edition>],
) -> List<Text> {
  claim every at, book in findings.suggested { result.has("{at + 1}. {names.heading(book.value)}") }

  lacking = findings.works_that_are(:lacking)
  if lacking.is_empty() { return [] }

  books = findings.suggested
  certain = findings.holdings.certain
  var lines = List<Text>()
  for at, book in books {
    lines.push("{at + 1}. {names.heading(book.value)}")
    for line in purchase_lines(at, findings, sightings) { lines.push("    {line}") }
  }

  left = lacking.filter(work => not basket.completes(work, certain, books))
  filled = (lacking.size - left.size).with_commas()
  lines.push("This fills {filled} of {lacking.size.with_noun("gap", "gaps")}.")

  stock = editions.filter(edition => edition.is_in_stock)
  var reasons = Map<Text, List<Text>>()
  for work in left {
    is_on_sale = basket.completes(work, certain, stock)
    reason = if is_on_sale { "In stock, but needing more books" } else { "Not in stock in full" }
    reasons.get_or_insert(reason, []).push(work.title)
  }

  for reason, titles in reasons {
    lines.push("{reason}:")
    for title in titles { lines.push("    {title}") }
  }

  lines
}

// Says what one suggested book adds, and then what else she'd be paying for.
fn purchase_lines(at: Size, findings: Findings, sightings: Sightings) -> List<Text> {
  books = findings.suggested
  certain = findings.holdings.certain
  added = basket.added_by(at, books, certain, findings.gaps)
  var adds = List<Text>(), others = List<Text>()
  for piece in books[at].pieces {
    work = findings.works[piece.work]
    label = if piece.extent is :whole {
      work.title
    } else {
      "{work.title} [{extent_label(piece.extent)}]"
    }

    if added.has(work) and not certain.has(piece) and helps(piece, work, at, findings) {
      is_enough = basket.completes(cut_as(piece, work), certain, books[at..at + 1])
      company = if piece.extent is :whole {
        ""
      } else if is_enough {
        ", which completes it"
      } else {
        ", if bought with the other parts suggested here"
      }

      adds.push("adds {label}{company}{warning(piece, sightings)}")
    } else {
      others.push(match findings.statuses[work.id] {
        :owned => "repeats {label}"
        :possible => "may repeat {label}"
        :lacking => "also has {label}"
      })
    }
  }

  adds + others
}

// Whether a piece of the suggestion at `at` goes to make up the work.
fn helps(piece: Piece, work: Work, at: Size, findings: Findings) -> Bool {
  match piece.extent {
    :whole => true
    :abridged => false
    :part(_, _) => not findings.suggested[at].pieces.has(work.whole())
      and basket.completes(cut_as(piece, work), findings.holdings.certain, findings.suggested)
  }
}

// The work with only the split that this piece belongs to.
fn cut_as(piece: Piece, work: Work) -> Work {
  Work { ..work, splits: if piece.extent is :part(_, split) { [split] } else { [] } }
}

// She may lack a novel and still have this very part, in a book that could be either volume.
fn warning(piece: Piece, sightings: Sightings) -> Text {
  seen = sightings[piece.work].filter(sighting => sighting.extent == piece.extent)
  if seen.is_empty() { return "" }
  " (check {line_numbers(seen.map(sighting => sighting.line))} first, which may have this part)"
}

fn check_rows(
  entries: [Entry],
  findings: Findings,
  sightings: Sightings,
  limit: Size,
) -> List<Text> {
  ranked = checks.ranked(entries, stakes_by_line(findings, sightings))
  asked = ranked.first_items(limit)
  var rows = List<Text>()
  for check in asked {
    rows.push("{check.entry.line.number}: {check.entry.line.text}")
    stake = check.at_stake.size.with_noun("work", "works")
    rows.push("    {errand(check, findings.works)} ({stake} at stake)")
  }

  left = ranked[asked.size..].map(check => check.entry.line.number).sorted()
  if not left.is_empty() { rows.push("Also worth checking: {line_numbers(left)}.") }
  rows
}

fn errand(check: Check, works: [Work]) -> Text {
  id = check.work_to_look_for() else return "find out its edition"
  titles = [works[id].title] + works[id].other_titles
  "look for {titles.join(" / ")}"
}

// The lines that each row under MIGHT OWN gives for "perhaps whole" or "perhaps part".
fn stakes_by_line(findings: Findings, sightings: Sightings) -> Stakes {
  var stakes = Stakes()
  for work in findings.works_that_are(:possible) {
    for seen in sightings[work.id] {
      if not seen.is_certain and seen.extent is not :abridged {
        stakes.get_or_insert(seen.line, Set()).add(work.id)
      }
    }
  }

  stakes
}
