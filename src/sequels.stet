// Titles with a final number. "Works" will do for "Works II" if there's a "Works I", but "Varna" is
// only part of "Varna II", and "Power" of "The Power of One".
part of profiles

data FinalNumber {
  number: Int,
  stem: List<Char>,                // the short title without the number
  other_titles: List<List<Char>>,  // those that don't need it, since they're a divided novel's
}

// Profiles of all the editions, each knowing whether its final number may be left off.
pub fn of(catalog: Catalog) -> List<Profile> {
  var editions = catalog.editions.map(edition => Profile(edition, catalog))

  // The final numbers that each title is found with, and none if it's found without one.
  var endings = Map<(Bool, List<Char>), Set<Int?>>()
  for profile in editions {
    for title in profile.titles + profile.subtitles {
      number = profile.needed_numbers.first_where(last => last.stem == title)?.number
      endings.get_or_insert((profile.starts_with_remark, title), Set()).add(number)
    }
  }

  for edit profile in editions {
    has_remark = profile.starts_with_remark
    profile.needed_numbers.retain(last => {
      not (endings.get((has_remark, last.stem)) is some(numbers) and numbers.size > 1)
    })
  }

  editions
}

// The number that ends `main`, which is what the title has before its first pause, and one that's
// all of the next segment, as in "Varna (II)".
fn Profile.final_numbers(
  self,
  segments: [Segment],
  work_titles: [List<Text>],
  catalog: Catalog,
) -> List<FinalNumber> {
  var found = List<FinalNumber>()
  main = segments[0].words
  works = run_together(work_titles).filter(title => @titles.has(title))
  if main is [_, .., last] and tokens.small_number(last) is some(number) {
    stem = main[..main.size - 1].join("").char_list()
    other_titles = works.filter(title => title != main.join("").char_list())
    found.push(FinalNumber { number, stem, other_titles })
  }

  if segments.get(1) is some(next)
      and next.words is [only]
      and tokens.small_number(only) is some(number)
      and @labeled.is_empty()
      and not @is_subtitle(next, catalog) {
    found.push(FinalNumber { number, stem: main.join("").char_list(), other_titles: works })
  }

  found
}

fn Profile.number_left_off(self, typed: Typed) -> FinalNumber? {
  copy try @needed_numbers.first_where(
    last => not typed.positions().any(at => @gives_number(typed, at, last.number))
  )
}

// Whether the clue at `at` is the title's final number, and no year, initial or publisher's word.
// One like "(2)" or "×2" will do, as long as it leaves the line in doubt.
fn Profile.gives_number(self, typed: Typed, at: Size, number: Int) -> Bool {
  clue = typed.clues[at]
  if clue is :volume(volume) {
    // The V of "Henry V 89" was read as "volume", and the line is in doubt for that.
    if number == 5 and not @volumes.has(volume.number) { return true }
    return volume.number == number
      and not (@numbered_title is some(title) and title.volumes.has(number))
  }

  if clue.spelling() != "{number}" { return false }
  if typed.guess is some(guess) and guess.imprints.has(clue) { return false }
  if @words.short_year(clue) is not none {
    return clue is :word(_) and not @words.is_year(clue) and typed.guess is none
  }

  match clue {
    // She may well leave out the initial of "V. Gollancz", so "Henry V, Gollancz" has its number.
    :word(_) => not @has_imprint_at(typed, at)
      or tokens.tokenize(@edition.publisher).first()?.text is some("i" | "v" | "x")
    else => @is_false_number(clue) or clues.read(@edition.title).has(clue)
  }
}
