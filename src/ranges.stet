// Lines like "Long Tide II-IV", in which a range lists volumes with no word to say so.
part of profiles

// Puts "vols" before a rising range that comes straight after a title with every volume in it, and
// before two volumes that would pass for a set's range.
pub fn with_labeled_ranges(line: [Token], editions: [Profile]) -> List<Token> {
  var labeled = List<Token>()
  for at, token in line {
    has_label = (line.get(at - 1)?.text else "") is "vol" | "vols" | "volume" | "volumes"
    is_range = not has_label
      and volumes.rising_range(line[at..]) is some((first, last))
      and is_range_of_title(clues.read_plainly(labeled), first, last, editions)
      and not ends_at_name(line, at, editions)
    if is_range or (not has_label and gives_only_ends(line, at, editions)) {
      labeled.push(Token { text: "vols", marks: token.marks })
      labeled.push(Token { ..token, marks: " " })
    } else {
      labeled.push(token)
    }
  }

  labeled
}

// `before` is what the line has before the range.
fn is_range_of_title(before: [Clue], first: Int, last: Int, editions: [Profile]) -> Bool {
  end = before.find_last_where(clue => not clue.is_guess_mark()) else return false
  title = Typed(copy before[..=end])
  found = editions.filter_map(profile => some((profile, try profile.title_ending(title))))

  // "More Long Tide" isn't "Long Tide", and "Light Tales" is no slip for "Night Tales".
  best = found.map(((_, rank)) => rank).min() else return false
  volumes = found
    .filter(((_, rank)) => rank == best)
    .flat_map(((profile, _)) => profile.volumes_after(title))
  for number in first..=last {
    if not volumes.has(number) { return false }
  }

  // An edition may be called "Long Tide II-IV".
  whole = Typed(title.clues + [:word("{first}"), :word("{last}")])
  not editions.any(profile => {
    profile.has_word("{last}") and profile.title_ending(whole) is some((start, _)) and start <= end
  })
}

// If the line ends with a title of this edition, where that starts and how many slips it has.
fn Profile.title_ending(self, typed: Typed) -> (Size, Int)? {
  names = @titles + @subtitles + (@byline?.titles else []) + [@words.title.join("").char_list()]
  names
    .filter_map(name => @find_title(typed, [name]))
    .filter(run => run.end == typed.clues.size)
    .map(run => (run.start, run.slips))
    .min()
}

// "Henry II, Part 3" is volume 2 of "Henry", and volume 3 of "Henry II".
fn Profile.volumes_after(self, typed: Typed) -> List<Int> {
  title = @numbered_title else return copy @volumes
  if @find_title(typed, [title.letters]) is none { [title.number] } else { copy title.volumes }
}

// Whether what seems to be a range at `at` is as in "II - Four Square".
fn ends_at_name(line: [Token], at: Size, editions: [Profile]) -> Bool {
  if line[at + 1].text != "-" or line[at + 2].marks.is_empty() { return false }
  Typed.plain(line).has_name_at(Typed.plain(line[at + 2..]), editions)
}
