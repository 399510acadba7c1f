// Chooses the editions that account best for a line.
import ./catalog { Edition }
import ./entries { Candidate, Misfit }
import ./profiles { Match, Profile, Typed }

// An edition is only ruled out by one that fits the line better and nowhere worse. Clues are never
// weighed against each other, so if the year says one edition and the publisher another, both stay.
pub fn best_matches(typed: Typed, editions: [Profile]) -> List<Candidate> {
  // An edition that has the title, and that accounts exactly for every clue, is never ruled out.
  claim every profile in editions {
    if profile.compare(typed) is some(found) and is_perfect(found) {
      any kept in result {
        identical(kept.edition, profile.edition) and kept.has_title and kept.misfits.size == 0
      }
    }
  }

  matches = editions.filter_map(profile => some((profile.edition, try profile.compare(typed))))
  rivals = Set.of(matches.map(((_, found)) => found))
  prove every rival in rivals { rival.fits.size == typed.clues.size }
  best = matches.filter(((_, found)) => not rivals.any(rival => rules_out(rival, found)))
  best.map(((edition, found)) => candidate(edition, found, typed))
}

spec fn is_perfect(found: Match) -> Bool {
  found.has_title and every fit in found.fits { fit is :exact }
}

fn rules_out(rival: Match, found: Match) -> Bool {
  claim if is_perfect(found) and rival.fits.size == found.fits.size { not result }

  if found.has_title and not rival.has_title { return false }
  var is_better = rival.has_title and not found.has_title
  for at, fit in found.fits {
    if rival.fits[at].rank < fit.rank { return false }
    if rival.fits[at].rank > fit.rank and not rival.guessed.has(at) { is_better = true }
  }

  is_better
}

fn candidate(edition: Frozen<Edition>, found: Match, typed: Typed) -> Candidate {
  claim identical(result.edition, edition) and result.has_title == found.has_title
  claim (result.misfits.size == 0) == every fit in found.fits { fit is not :misfit | :too_few }

  var misfits = List<Misfit>()
  for at, fit in found.fits {
    if fit is :misfit { misfits.push(:clue(typed.clues[at])) }
    if fit is :too_few { misfits.push(:too_few(typed.clues[at])) }
  }

  is_misspelled = found.fits.has(:misspelled)
  Candidate { edition, has_title: found.has_title, is_misspelled, misfits }
}
