// What each line of the shelf list is taken for.
import ./answers { Answer, are_true_of }
import ./catalog { Catalog, Edition, Piece, WorkId }
import ./clues { Clue }
import ./lines { Line, without_list_number }
import ./ownership { Book }
import ./remarks { Remark }

part answering

// An edition that a line could mean, and what speaks against it. If the line is in doubt,
// this is a copy of the edition without the works that she has answered that it lacks.
pub data Candidate {
  edition: Frozen<Edition>,
  has_title: Bool = true,
  is_misspelled: Bool = false,
  misfits: List<Misfit> = [],
}

pub type Misfit =
  | clue(Clue)
  | too_few(Clue)  // one of a set's volumes, on a line that doesn't give the rest
  | contents       // her answers, which are true of none of the line's editions

pub fn Misfit.label(self) -> Text {
  match self {
    :clue(clue) | :too_few(clue) => clue.label()
    :contents => "contents"
  }
}

// One book on the shelf, or one answer about a book. An answer has no candidates.
pub data Entry {
  line: Line,
  lists_volumes: Bool = false,  // the line lists several
  volume: Clue? = none,         // which of those this is, if they can be told apart
  candidates: List<Candidate>,
  reply: Reply? = none,
  ignored: List<Remark> = [],  // the line was read without these
}

// An answer that counts, and the line of the book that it's about.
pub data Reply { book_line: Int, answer: Answer, gives: Yield }

// How much of its work an answer gives her by itself, apart from the book's editions.
pub type Yield = nothing | perhaps_whole | whole

pub fn Entry.is_recognized(self) -> Bool { not @candidates.is_empty() or @reply is not none }

pub fn Entry.is_sure(self) -> Bool {
  not @candidates.is_empty()
    and @candidates.all(candidate => candidate.has_title and candidate.misfits.is_empty())
}

pub fn Entry.has_guess_mark(self) -> Bool {
  @candidates.any(candidate => {
    candidate.misfits.any(misfit => misfit is :clue(clue) and clue.is_guess_mark())
  })
}

// An answer that gives her a work counts as a book with just that in it, on the answer's own line.
pub fn Entry.book(self) -> Book {
  claim @reply is not none
    or (result.editions.size == @candidates.size
      and every at, candidate in @candidates { identical(result.editions[at], candidate.edition) })

  // A few words of a title, or a clue that doesn't fit, make nothing certain.
  claim @reply is not none
    or result.is_sure
      == (@candidates.size > 0
        and every candidate in @candidates { candidate.has_title and candidate.misfits.size == 0 })

  // An answer gives her no work but its own, and that's only certain if it's given whole.
  claim if @reply is some(reply) and @candidates.size == 0 {
    result.is_sure == (reply.gives is :whole) and every edition in result.editions {
      every piece in edition.pieces { piece.work == reply.answer.work }
    }
  }

  if @reply is some(reply) and reply.gives is not :nothing {
    pieces = Set.of([Piece { work: reply.answer.work, extent: :whole }])
    edition = Frozen.of(Edition { title: @line.text, pieces })
    return Book { line: @line.number, editions: [edition], is_sure: reply.gives is :whole }
  }

  editions = @candidates.map(candidate => candidate.edition)
  Book { line: @line.number, editions, is_sure: @is_sure() }
}
