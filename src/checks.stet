// Chooses which of a collector's books to ask her about.
import ./answers { Answer }
import ./catalog { WorkId, has_any_of }
import ./entries { Entry }

// By a line's number, the works that she might own and that it may have whole or in part.
pub type Stakes = Map<Int, Set<WorkId>>

// A book's line that's worth a look. If it lists several volumes, `entry` is the first.
pub data Check { entry: Entry, at_stake: Set<WorkId> }

// Most works at stake first, and then in the list's order.
pub fn ranked(entries: [Entry], stakes: Stakes) -> List<Check> {
  var found = entries
    .filter(entry => entry.reply is none)
    .filter_map(entry => Check { entry, at_stake: try stakes.get(entry.line.number) })

  found.dedup_by(check => check.entry.line.number)
  found.sorted_by(check => -check.at_stake.size)
}

// The work at stake that divides the book's editions most evenly, and then the first of those. Only
// a sure line of one book has any, since an answer rules out no edition of another.
pub fn Check.work_to_look_for(self) -> WorkId? {
  claim if result is some(work) {
    @at_stake.has(work)
      and @entry.is_sure()
      and not @entry.lists_volumes
      and (any candidate in @entry.candidates { has_any_of(candidate.edition.value, work) })
      and any candidate in @entry.candidates { not has_any_of(candidate.edition.value, work) }
  }

  if @entry.lists_volumes or not @entry.is_sure() { return none }
  contents = @entry.candidates.map(candidate => candidate.edition.works())

  dividing = @at_stake.keys().filter(work => smaller_side(work, contents) > 0)
  dividing.min_by(work => (-smaller_side(work, contents), work))
}

// How many of the editions have the work, or how many lack it if those are fewer.
fn smaller_side(work: WorkId, contents: [Set<WorkId>]) -> Int {
  claim if result > 0 {
    (any works in contents { works.has(work) }) and any works in contents { not works.has(work) }
  }

  min(contents.count(works => works.has(work)), contents.count(works => not works.has(work)))
}

// Whichever way she answers a "look for", it rules out an edition and leaves one.
pub proof fn either_answer_helps(check: Check, answer: Answer, given: Set<Answer>) {
  require check.work_to_look_for() == answer.work
  require given.has(answer), every other in given { other == answer }
  claim if check.entry.narrowed_by(given) returns after {
    after.is_sure() and any candidate in check.entry.candidates {
      every kept in after.candidates { not identical(kept, candidate) }
    }
  }
}
