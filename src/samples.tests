// Small worlds for tests: a few works, any of which may be abridged or split.
import ./catalog { Edition, Extent, Piece, Split, Work }
import ./ownership { Book }

pub const halves = Split { count: 2 }
pub const thirds = Split { count: 3 }

pub fn work(id: Size) -> Work { Work { id, title: "Work {id}", splits: [halves, thirds] } }

// An edition that prints these extents of work 0.
pub fn printing(extents: [Extent]) -> Frozen<Edition> {
  pieces = Set.of(extents.map(extent => Piece { work: 0, extent }))
  Frozen.of(Edition { title: "Book", pieces, is_in_stock: true })
}

pub fn one_of(editions: [Frozen<Edition>]) -> Book { Book { line: 1, editions, is_sure: true } }

// `brackets` is what a bibliography has after the work's title.
pub table Portion | brackets: Str {
  whole           | ""
  abridged        | " [abridged]"
  half_1          | " [part 1 of 2]"
  half_2          | " [part 2 of 2]"
  third_1         | " [part 1 of 3]"
  third_2         | " [part 2 of 3]"
  third_3         | " [part 3 of 3]"
}

pub type SmallId = Int where 0 <= it <= 3
pub data Printed { work: SmallId, portion: Portion }

table extent(portion: Portion) -> Extent {
  :whole    => :whole
  :abridged => :abridged
  :half_1   => :part(1, halves)
  :half_2   => :part(2, halves)
  :third_1  => :part(1, thirds)
  :third_2  => :part(2, thirds)
  :third_3  => :part(3, thirds)
}

pub fn pieces(contents: [Printed]) -> Set<Piece> {
  Set.of(contents.map(printed => Piece { work: printed.work, extent: extent(printed.portion) }))
}

// The plain rule, for models to use in place of the program's.
pub fn can_read(work: Int, contents: [Printed]) -> Bool {
  held = contents.filter(printed => printed.work == work).map(printed => printed.portion)
  held.has(:whole)
    or (held.has(:half_1) and held.has(:half_2))
    or (held.has(:third_1) and held.has(:third_2) and held.has(:third_3))
}
