// Applies a collector's answers to the book that they're under.
part of entries

// The books of one line, and then an entry for each of the lines below it.
pub fn answered(books: [Entry], below: [Line], catalog: Catalog, cut: Set<WorkId>) -> List<Entry> {
  claim result.size == books.size + below.size
  claim every at, book in books {
    result[at].line == book.line
      and result[at].reply == book.reply
      and result[at].ignored == book.ignored
  }

  claim every at, line in below {
    entry = result[books.size + at]
    entry.line == line
      and entry.candidates.size == 0
      and entry.ignored.size == 0
      and if entry.reply is some(reply) {
        reply.gives is not :whole or not cut.has(reply.answer.work)
      }
  }

  if books is [book] and not book.lists_volumes {
    with_answers(book, below, catalog, cut)
  } else {
    books + below.map(line => Entry { line, candidates: [] })
  }
}

// The book, and then an entry for each of the lines below it.
fn with_answers(book: Entry, below: [Line], catalog: Catalog, cut: Set<WorkId>) -> List<Entry> {
  claim result.size == below.size + 1
    and result[0].line == book.line
    and result[0].reply == book.reply
    and result[0].ignored == book.ignored
  claim every at, line in below {
    entry = result[at + 1]
    entry.line == line
      and entry.candidates.size == 0
      and entry.ignored.size == 0
      and if entry.reply is some(reply) {
        reply.gives is not :whole or not cut.has(reply.answer.work)
      }
  }

  heeded = answers.undisputed(below.filter_map(line => answer_on(line, catalog)))
  settled = book.narrowed_by(heeded).without_what_it_lacks(heeded)
  [settled] + below.map(line => {
    if answer_on(line, catalog) is some(answer) and heeded.has(answer) {
      Entry { line, candidates: [], reply: settled.reply_for(answer, cut) }
    } else {
      Entry { line, candidates: [] }
    }
  })
}

// Rules out a sure book's editions that contradict the answers, or puts it in doubt if all do.
pub fn Entry.narrowed_by(self, given: Set<Answer>) -> Entry {
  // True answers never rule out the edition that she has, or put it in doubt.
  claim every hers in @candidates {
    if are_true_of(given, hers.edition.value) {
      result.is_sure() == @is_sure() and any kept in result.candidates { identical(kept, hers) }
    }
  }

  // A book is only sure if it was before, and then just as editions that agree with every answer.
  claim if result.is_sure() {
    @is_sure() and every kept in result.candidates {
      are_true_of(given, kept.edition.value) and any known in @candidates { identical(kept, known) }
    }
  }

  if given.is_empty() or not @is_sure() { return self }
  left = @candidates.filter(candidate => answers.agree_with(given, candidate.edition.value))
  if not left.is_empty() { return Entry { ..self, candidates: left } }
  doubtful = @candidates.map(candidate => Candidate { ..candidate, misfits: [:contents] })
  Entry { ..self, candidates: doubtful }
}

// A book in doubt keeps all of its editions, but none of them gives her a work that it lacks.
fn Entry.without_what_it_lacks(self, given: Set<Answer>) -> Entry {
  claim if @is_sure() { identical(result, self) }
  claim result.is_sure() == @is_sure() and result.candidates.size == @candidates.size
  claim @is_sure() or every at, before in @candidates {
    every piece: Piece {
      result.candidates[at].edition.pieces.has(piece)
        == (before.edition.pieces.has(piece)
          and not given.has(Answer { work: piece.work, is_there: false }))
    }
  }

  lacked = Set.of(given.filter(answer => not answer.is_there).map(answer => answer.work))
  if lacked.is_empty() or @is_sure() { return self }
  candidates = @candidates.map(candidate => {
    Candidate { ..candidate, edition: Frozen.of(candidate.edition.without(lacked)) }
  })

  Entry { ..self, candidates }
}

// A sure book's editions say how much it has. In any other, a contents page may not say that a
// work is abridged or in parts, so it's only whole if it isn't among those that have been `cut`.
fn Entry.reply_for(self, answer: Answer, cut: Set<WorkId>) -> Reply {
  gives: Yield = if @is_sure() or not answer.is_there {
    :nothing
  } else if cut.has(answer.work) or @is_typed_as_cut(answer.work) {
    :perhaps_whole
  } else {
    :whole
  }

  Reply { book_line: @line.number, answer, gives }
}

// Her line may tell of an abridgment or a part that the bibliography lacks. A volume's number only
// does so for a book of that one work, since a collection's volumes have whole stories.
fn Entry.is_typed_as_cut(self, work: WorkId) -> Bool {
  if @candidates.is_empty() { return clues.read(@line.text).has(:abridged) }
  @candidates.any(candidate => {
    candidate.misfits.any(misfit => match misfit {
      :clue(:abridged) => true
      :clue(:volume(_)) | :too_few(_) => candidate.edition.works().keys() == [work]
      :clue(_) | :contents => false
    })
  })
}

fn answer_on(line: Line, catalog: Catalog) -> Answer? {
  answers.parse(without_list_number(line.text), catalog)
}
