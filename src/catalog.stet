// What an author wrote, and how much of each work is printed in each edition.

// A work's position in its catalog.
pub type WorkId = Size

// One way of cutting a work into parts. The name tells apart splits with the same number of parts.
pub data Split { count: Int, name: Text = "" } where count >= 2

pub type Extent = whole | abridged | part(number: Int, split: Split)

// As much of a work as one edition prints.
pub data Piece { work: WorkId, extent: Extent }

// `splits` are the ways in which editions have divided the work.
pub data Work { id: WorkId, title: Text, other_titles: List<Text> = [], splits: List<Split> = [] }

// `pieces` has the contents of included collections too.
pub data Edition {
  title: Text,
  year: Int? = none,
  publisher: Text = "",
  pieces: Set<Piece> = Set(),
  is_in_stock: Bool = false,
}

pub data Catalog {
  author: Text,
  works: List<Work>,
  work_ids: Map<Text, WorkId>,  // by the key of each title that a work has had
  editions: List<Frozen<Edition>>,
} where every at, work in works { work.id == at }

pub fn Work.whole(self) -> Piece { Piece { work: @id, extent: :whole } }

pub fn Work.part(self, number: Int, split: Split) -> Piece {
  Piece { work: @id, extent: :part(number, split) }
}

// The edition has the work, even if it's abridged or only a part.
pub spec fn has_any_of(edition: Edition, work: WorkId) -> Bool {
  any piece in edition.pieces { piece.work == work }
}

pub fn Edition.works(self) -> Set<WorkId> {
  claim every work: WorkId { result.has(work) == has_any_of(self, work) }

  Set.of(@pieces.map(piece => piece.work))
}

pub fn Edition.has_abridgment(self) -> Bool { @pieces.any(piece => piece.extent is :abridged) }

pub fn Edition.without(self, works: Set<WorkId>) -> Edition {
  claim every piece: Piece {
    result.pieces.has(piece) == (@pieces.has(piece) and not works.has(piece.work))
  }

  Edition { ..self, pieces: @pieces.filter(piece => not works.has(piece.work)) }
}

// The works that some edition has abridged or in parts.
pub fn Catalog.cut_works(self) -> Set<WorkId> {
  claim every edition in @editions {
    every piece in edition.pieces { piece.extent is :whole or result.has(piece.work) }
  }

  var cut = Set<WorkId>()
  for edition in @editions {
    for piece in edition.pieces {
      if piece.extent is not :whole { cut.add(piece.work) }
    }
  }

  cut
}

// The numbers of the parts that this edition prints, of one split of a work.
pub fn Edition.parts_of(self, work: Work, split: Split) -> Set<Int> {
  claim every number: Int {
    result.has(number) == @pieces.has(Piece { work: work.id, extent: :part(number, split) })
  }

  var numbers = Set<Int>()
  for piece in @pieces {
    invariant every number: Int {
      numbers.has(number)
        == (@pieces.has(Piece { work: work.id, extent: :part(number, split) })
          and not _rest.has(Piece { work: work.id, extent: :part(number, split) }))
    }

    if piece.work == work.id and piece.extent is :part(number, its_split) and its_split == split {
      numbers.add(number)
    }
  }

  numbers
}

// Someone who has these pieces can read all of the work.
pub spec fn is_complete(work: Work, pieces: Set<Piece>) -> Bool {
  pieces.has(Piece { work: work.id, extent: :whole }) or any split in work.splits {
    every number in 1..=split.count {
      pieces.has(Piece { work: work.id, extent: :part(number, split) })
    }
  }
}

pub fn Work.is_complete_in(self, pieces: Set<Piece>) -> Bool {
  claim result == is_complete(self, pieces)

  pieces.has(@whole()) or @splits.any(split => @has_every_part(split, pieces))
}

fn Work.has_every_part(self, split: Split, pieces: Set<Piece>) -> Bool {
  for number in 1..=split.count {
    if not pieces.has(@part(number, split)) { return false }
  }

  true
}

// However many abridgments and copies of one part someone has, she doesn't have the work.
pub proof fn scraps_are_not_the_work(work: Work, pieces: Set<Piece>, only: Int) {
  require every piece in pieces {
    piece.extent is :abridged or (piece.extent is :part(number, _) and number == only)
  }

  claim not is_complete(work, pieces)
}
