// All that the report says of her works and of what to buy, before it's put into words.
import ./basket { Gaps, would_own }
import ./catalog { Catalog, Edition, Work }
import ./entries { Entry }
import ./ownership { Holdings, Status, always_has, may_have_some, never_has, plainly_has }
import ./suggestions { is_within_reach }

// `works` and `statuses` are indexed by a work's id.
pub type Findings {
  pub readonly holdings: Holdings,
  pub readonly works: List<Work>,
  pub readonly statuses: List<Status>,
  pub readonly gaps: Gaps,
  pub readonly suggested: List<Frozen<Edition>>,
}
  claim @statuses.size == @works.size
    and every id, work in @works { work.id == id and is_fair(@statuses[id], work, @holdings) }

  // The gaps are the works that she lacks.
  claim every id, work in @gaps {
    id < @works.size and work == @works[id] and @statuses[id] is :lacking
  }
  claim every id, status in @statuses { status is not :lacking or @gaps.has(id) }

  // Each suggestion adds a work that she lacks, and that the others wouldn't give her without it.
  claim every at, book in @suggested {
    book.is_in_stock and any work in @gaps.values() {
      never_has(work, @holdings.books)
        and would_own(work, @holdings.certain, @suggested, none)
        and not would_own(work, @holdings.certain, @suggested, at)
    }
  }

// It's safe to tell her that the work has this status.
pub spec fn is_fair(status: Status, work: Work, holdings: Holdings) -> Bool {
  match status {
    :owned => always_has(work, holdings.books) and plainly_has(work, holdings.books)
    :possible => not plainly_has(work, holdings.books)
      and any book in holdings.books { may_have_some(book, work) }
    :lacking => never_has(work, holdings.books) and not plainly_has(work, holdings.books)
  }
}

pub fn Findings.new(catalog: Catalog, entries: [Entry], max_books: Size) -> Findings {
  claim result.works == catalog.works
  claim result.holdings.books.size == entries.size
    and every at, entry in entries { identical(result.holdings.books[at], entry.book()) }

  claim result.suggested.size <= max_books
  claim every book in result.suggested { catalog.editions.has(book) }

  // A gap is only left open for want of stock or of room.
  claim every work in result.gaps.values() {
    would_own(work, result.holdings.certain, result.suggested, none)
      or not is_within_reach(
        work,
        result.holdings.certain,
        result.suggested,
        catalog.editions,
        max_books - result.suggested.size,
      )
  }

  holdings = Holdings(entries.map(entry => entry.book()))
  var statuses = List<Status>(), gaps = Gaps()
  for at, work in catalog.works {
    invariant statuses.size == at
      and every id in 0..at { is_fair(statuses[id], catalog.works[id], holdings) }
    invariant every id, gap in gaps {
      id < at and identical(gap, catalog.works[id]) and statuses[id] is :lacking
    }

    invariant every id, status in statuses { status is not :lacking or gaps.has(id) }

    status = holdings.status(work)
    statuses.push(status)
    if status is :lacking { gaps[work.id] = work }
  }

  suggested = suggestions.choose(catalog.editions, holdings.certain, gaps, max_books)
  Findings { holdings, works: catalog.works, statuses, gaps, suggested }
}

pub fn Findings.works_that_are(self, status: Status) -> List<Work> {
  claim every work in result { @works.has(work) and is_fair(status, work, @holdings) }
  claim every id, work in @works { result.has(work) == (@statuses[id] == status) }

  @works.filter(work => @statuses[work.id] == status)
}
