// Identifies a shelf list for a test, and sums up what its lines were taken for.
import ./bibliography
import ./catalog { Catalog }
import ./entries { Entry, Misfit }
import ./names
import ./ownership { Holdings, Status }
import ./remarks
import ./shelf

pub data Outcome { catalog: Catalog, entries: List<Entry> }

// `ignore` is what the bookseller gives for --ignore, if he gives it.
pub fn outcome(shelf_list: Str, catalog: Catalog, ignore: Str? = none) -> Outcome {
  unwanted = if ignore is some(list) { remarks.parse(list) } else { List<remarks.Remark>() }
  Outcome { catalog, entries: shelf.identify(shelf_list, catalog, unwanted) }
}

// What most tests ask, for a bibliography that's still text.
pub fn identified(shelf_list: Str, listing: Str) -> Text {
  outcome(shelf_list, bibliography.parse(listing)).years()
}

// The years of each book's candidates, followed by "?" if it isn't sure, as in "1951 1952?; 1963".
pub fn Outcome.years(self) -> Text {
  @entries
    .map(entry => {
      years = entry.candidates.map(candidate => "{candidate.edition.year else 0}").join(" ")
      if entry.is_sure() { years } else { "{years}?" }
    })
    .join("; ")
}

// The years of the books that SHELF would give as "is".
pub fn Outcome.certain_years(self) -> Set<Int?> {
  certain = @entries.filter(entry => entry.is_sure() and entry.candidates.size == 1)
  Set.of(certain.map(entry => entry.candidates[0].edition.year))
}

// The editions that each book could be, for where their years don't tell them apart.
pub fn Outcome.headings(self) -> List<List<Text>> {
  @entries.map(entry => entry.candidates.map(candidate => names.heading(candidate.edition.value)))
}

// All that's known of a candidate but its title, so that two bibliographies can be compared.
pub data Finding { year: Int?, has_title: Bool, is_misspelled: Bool, misfits: List<Misfit> }

pub fn Outcome.findings(self) -> List<Finding> {
  @entries.flat_map(entry => entry.candidates).map(found => Finding {
    year: found.edition.year,
    has_title: found.has_title,
    is_misspelled: found.is_misspelled,
    misfits: found.misfits,
  })
}

// The year of each candidate, and the words that the report says don't fit it.
pub fn Outcome.doubts(self) -> List<(Int?, List<Text>)> {
  @findings().map(found => (found.year, found.misfits.map(misfit => misfit.label())))
}

// Whether any book or answer surely gives her something.
pub fn Outcome.gives_any(self) -> Bool { @entries.any(entry => entry.book().is_sure) }

// The status of the bibliography's first work.
pub fn Outcome.novel_status(self) -> Status {
  Holdings(@entries.map(entry => entry.book())).status(@catalog.works[0])
}
