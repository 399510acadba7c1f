// What some new books would add to the pieces that a collector already has.
import ./catalog { Edition, Piece, Split, Work, WorkId }

// The works that she lacks.
pub type Gaps = Map<WorkId, Work>

pub spec fn is_keyed_by_id(gaps: Gaps) -> Bool {
  every id, work in gaps { id == work.id }
}

// These suppose that she buys all of the books, apart from any at the position `skipped`.
pub spec fn would_hold(
  piece: Piece,
  held: Set<Piece>,
  books: [Frozen<Edition>],
  skipped: Int?,
) -> Bool {
  held.has(piece) or any at, book in books { skipped != at and book.pieces.has(piece) }
}

pub spec fn would_own(
  work: Work,
  held: Set<Piece>,
  books: [Frozen<Edition>],
  skipped: Int?,
) -> Bool {
  would_hold(Piece { work: work.id, extent: :whole }, held, books, skipped)
    or any split in work.splits {
      every number in 1..=split.count {
        would_hold(Piece { work: work.id, extent: :part(number, split) }, held, books, skipped)
      }
    }
}

fn holds(piece: Piece, held: Set<Piece>, books: [Frozen<Edition>], skipped: Int?) -> Bool {
  claim result == would_hold(piece, held, books, skipped)

  for at, book in books {
    if skipped != at and book.pieces.has(piece) { return true }
  }

  held.has(piece)
}

pub fn completes(
  work: Work,
  held: Set<Piece>,
  books: [Frozen<Edition>],
  skipped: Int? = none,
) -> Bool {
  claim result == would_own(work, held, books, skipped)

  if holds(work.whole(), held, books, skipped) { return true }
  for split in work.splits {
    if holds_every_part(work, split, held, books, skipped) { return true }
  }

  false
}

fn holds_every_part(
  work: Work,
  split: Split,
  held: Set<Piece>,
  books: [Frozen<Edition>],
  skipped: Int?,
) -> Bool {
  claim result == every number in 1..=split.count {
    would_hold(Piece { work: work.id, extent: :part(number, split) }, held, books, skipped)
  }

  for number in 1..=split.count {
    if not holds(work.part(number, split), held, books, skipped) { return false }
  }

  true
}

// The gaps that the books fill, and wouldn't fill without the one at `at`.
pub fn added_by(at: Size, books: [Frozen<Edition>], held: Set<Piece>, gaps: Gaps) -> List<Work> {
  require at < books.size
  claim every work in result {
    gaps.values().has(work)
      and would_own(work, held, books, none)
      and not would_own(work, held, books, at)
  }

  var added = List<Work>()
  for piece in books[at].pieces {
    work = gaps.get(piece.work) else continue
    if completes(work, held, books) and not completes(work, held, books, at) {
      added.push_unique(work)
    }
  }

  added
}
