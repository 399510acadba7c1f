// Goes through a collector's shelf list, taking each book's line with the answers below it.
import ./answers
import ./catalog { Catalog, WorkId }
import ./entries { Entry, answered }
import ./ignoring { identify_without, ignorable_on, remarks_on }
import ./lines { Line, without_list_number }
import ./reading { Reader }
import ./remarks { Remark }

pub fn identify(file: Str, catalog: Catalog, unwanted: [Remark] = []) -> List<Entry> {
  // No line is dropped, and none is made up.
  claim every line in lines.meaningful(file) {
    any entry in result { entry.line == line }
  }

  claim every entry in result { lines.meaningful(file).has(entry.line) }

  // An answer never gives her whole a work that some edition has abridged or in parts.
  claim every entry in result {
    if entry.reply is some(reply) and reply.gives is :whole {
      every edition in catalog.editions {
        every piece in edition.pieces { piece.work != reply.answer.work or piece.extent is :whole }
      }
    }
  }

  claim every entry in result { entry.reply is none or entry.candidates.size == 0 }

  reader = Reader(catalog)
  cut = catalog.cut_works()
  passages(lines.meaningful(file))
    .flat_map(passage => identify_passage(passage, unwanted, reader, catalog, cut))
}

fn identify_passage(
  passage: Passage,
  unwanted: [Remark],
  reader: Reader,
  catalog: Catalog,
  cut: Set<WorkId>,
) -> List<Entry> {
  claim every line: Line {
    is_in(line, passage) == any entry in result { entry.line == line }
  }

  claim every entry in result {
    if entry.reply is some(reply) {
      entry.candidates.size == 0 and (reply.gives is not :whole or not cut.has(reply.answer.work))
    }
  }

  // Only a book's line has remarks ignored, and only those that were asked for and are on it.
  claim every entry in result {
    every remark in entry.ignored {
      passage.book is some(line) and entry.line == line and remarks_on(line, unwanted).has(remark)
    }
  }

  // A line with none of the remarks on it is read, with its answers, as if there were none.
  claim if passage.book is some(line) and remarks_on(line, unwanted).size == 0 {
    identical(result, answered(reader.identify_line(line), passage.answers, catalog, cut))
  }

  line = passage.book else return answered([], passage.answers, catalog, cut)
  as_typed = answered(reader.identify_line(line), passage.answers, catalog, cut)
  ignorable = ignorable_on(line, as_typed, unwanted)
  if ignorable.is_empty() { return as_typed }
  answered(identify_without(line, ignorable, reader), passage.answers, catalog, cut)
}

// A book's line, and the answers below it. Those at the top of the list have no book.
data Passage { book: Line? = none, answers: List<Line> = [] }

spec fn is_in(line: Line, passage: Passage) -> Bool {
  passage.book == line or passage.answers.has(line)
}

spec fn is_from(passage: Passage, typed: [Line]) -> Bool {
  (if passage.book is some(line) { typed.has(line) })
    and every line in passage.answers { typed.has(line) }
}

fn passages(typed: [Line]) -> List<Passage> {
  claim every line in typed {
    any passage in result { is_in(line, passage) }
  }

  claim every passage in result { is_from(passage, typed) }

  var found = List<Passage>(), passage = Passage {}
  for at, line in typed {
    invariant every earlier in typed[..at] {
      is_in(earlier, passage) or any done in found { is_in(earlier, done) }
    }

    if answers.has_keyword(without_list_number(line.text)) {
      passage.answers.push(line)
    } else {
      found.push(passage)
      passage = Passage { book: line }
    }
  }

  found + [passage]
}
