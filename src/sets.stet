// Editions that are several volumes, like "The Salt Road, Volumes 1-2". A line that gives only some
// of them could be the set, but not all of it.
part of profiles

pub fn Profile.is_set(self) -> Bool { not @set.is_empty() }

// The numbers of the volumes if the edition is a set, and otherwise none.
fn set_of(title: Title, numbered_title: NumberedTitle?, edition: Edition) -> List<Int> {
  [main, ..] = title.segments else return []
  if not title.labeled.is_empty() {
    return volumes.listed(title.labeled).map(volume => volume.number)
  }

  var novels = Map<catalog.WorkId, List<Int>>()
  for piece in edition.pieces {
    if piece.extent is :part(number, _) { novels.get_or_insert(piece.work, []).push_unique(number) }
  }

  parts = novels.values().filter(numbers => numbers.size > 1).join([])
  if numbered_title is none and final_range(edition.title, main.words) is some(range) {
    return if parts.is_empty() { range } else { parts }
  }

  has_number = title.final_numbers.any(last => last.number != numbered_title?.number)
  if has_number { [] } else { parts }
}

// The volumes in a title like "Long Tide II-IV" or "Long Tide II & III".
fn final_range(title: Str, main: [Text]) -> List<Int>? {
  last = try tokens.small_number(try main.last())
  words = tokens.tokenize(title)
  for at in 2..words.size {
    if tokens.small_number(words[at].text) == last
        and words[at - 1].text is "-" | "to" | "and"
        and tokens.small_number(words[at - 2].text) is some(first)
        and first < last {
      if words[at - 1].text == "and" { return [first, last] }
      return List.filled_by(last - first + 1, step => first + step)
    }
  }

  none
}

// The same fits, except that a set's volumes are too few unless the line gives them all.
fn Profile.with_set_checked(self, typed: Typed, take fits: List<Fit>) -> List<Fit> {
  claim result.size == fits.size

  if @set.is_empty() { return fits }
  given = List.filled_by(fits.size, at => {
    if fits[at] is :exact { @set_volume_at(typed, at) } else { none }
  })

  // "Vol 1, part 2" is one book, so it takes one word to list them all.
  known = given.filter_map(volume => volume) + clues.volumes_in(typed.listed)
    .map(volume => Given { number: volume.number, level: volume.level })
  has_all = known.any(first => @set.all(number => known.has(Given { number, level: first.level })))
  List.filled_by(fits.size, at => if has_all or given[at] is none { fits[at] } else { :too_few })
}

// A bare number has no level.
data Given { number: Int, level: volumes.Level? }

fn Profile.set_volume_at(self, typed: Typed, at: Size) -> Given? {
  given = if typed.clues[at] is :volume(volume) {
    // "Vol 1" is all of "Letters, Volume 1, Parts 1-2".
    if @labeled.count(own => own.level == volume.level) == 1 { return none }
    Given { number: volume.number, level: volume.level }
  } else {
    Given { number: try @bare_volume_at(typed, at), level: none }
  }

  if @set.has(given.number) { given } else { none }
}

// Whether "II & IV" or "II, IV" starts at `at`, and would spell a title like "Long Tide II-IV".
fn gives_only_ends(line: [Token], at: Size, editions: [Profile]) -> Bool {
  [from, next, ..] = line[at..] else return false
  first = tokens.small_number(from.text) else return false
  if next.text != "and" and not next.marks.contains(",") { return false }
  end = if next.text == "and" { at + 2 } else { at + 1 }
  last = tokens.small_number(line.get(end)?.text else "") else return false
  first + 1 < last and editions.any(profile => {
    profile.set.has(first + 1)
      and find_run(profile.words.title, ["{first}", "{last}"]) is not none
      and profile.title_ending(Typed.plain(line[..=end])) is not none
  })
}
