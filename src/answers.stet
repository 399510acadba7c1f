// What a collector read on a book's contents page, as in "has: The Ninth Stair".
import ./catalog { Catalog, Edition, WorkId, has_any_of }
import ./names

// The book has some of the work, or else has none of it.
pub data Answer { work: WorkId, is_there: Bool }

// Whether the line is meant as an answer, even if it names no work.
pub fn has_keyword(text: Str) -> Bool { split(text) is not none }

// Returns whether the keyword is "has", and the title after it.
fn split(text: Str) -> (Bool, Str)? {
  (keyword, some(title)) = text.cut(':') else return none
  match names.key(keyword) {
    "has" => (true, title)
    "lacks" => (false, title)
    else => none
  }
}

pub fn parse(text: Str, catalog: Catalog) -> Answer? {
  (is_there, title) = try split(text)
  Answer { work: try catalog.work_ids.get(names.key(title)), is_there }
}

// Leaves out each of one book's answers that another denies, since either could be the wrong one.
pub fn undisputed(given: [Answer]) -> Set<Answer> {
  claim every answer in result { given.has(answer) }

  all = Set.of(given)
  Set.of(given.filter(answer => not all.has(Answer { ..answer, is_there: not answer.is_there })))
}

pub spec fn are_true_of(given: Set<Answer>, edition: Edition) -> Bool {
  every answer in given { answer.is_there == has_any_of(edition, answer.work) }
}

pub fn agree_with(given: Set<Answer>, edition: Edition) -> Bool {
  claim result == are_true_of(given, edition)

  works = edition.works()
  given.all(answer => works.has(answer.work) == answer.is_there)
}
