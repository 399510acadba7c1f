// Chooses which of a collector's books to ask her about.
import ./catalog { WorkId }
import ./shelf { Entry }

// By a line's number, the works that she might own and that it may have whole or in part.
pub type Stakes = Map<Int, Set<WorkId>>

// A book's line that's worth a look. If it lists several volumes, `entry` is the first.
pub data Check { entry: Entry, at_stake: Set<WorkId> }

// Most works at stake first, and then in the list's order.
pub fn ranked(entries: [Entry], stakes: Stakes) -> List<Check> {
  var found = entries
    .filter(entry => entry.reply is none)
    .filter_map(entry => { Check { entry, at_stake: try stakes.get(entry.line.number) } })

  found.dedup_by(check => check.entry.line.number)
  found.sorted_by(check => -check.at_stake.size)
}
