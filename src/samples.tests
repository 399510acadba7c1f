// Small worlds for tests: a few works, any of which may be abridged or split.
import ./catalog { Edition, Extent, Piece, Split, Work }
import ./ownership { Book }

pub const halves = Split { count: 2 }
pub const thirds = Split { count: 3 }

pub fn work(id: Size) -> Work { Work { id, title: "Work {id}", splits: [halves, thirds] } }

// An edition that prints these extents of work 0.
pub fn printing(extents: [Extent]) -> Frozen<Edition> {
  pieces = Set.of(extents.map(extent => Piece { work: 0, extent }))
  Frozen.of(Edition { title: "Book", pieces, is_in_stock: true })
}

pub fn one_of(editions: [Frozen<Edition>]) -> Book { Book { line: 1, editions, is_sure: true } }
