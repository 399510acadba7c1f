// Titles with a final number. "Works" will do for "Works II" if there's a "Works I", but "Varna" is
// only part of "Varna II", and "Power" of "The Power of One".
part of profiles

data FinalNumber {
  number: Int,
  stem: List<Char>,                // the short title without the number
  other_titles: List<List<Char>>,  // those that don't need it, since they're a divided novel's
}

// The final numbers that each title is found with, and none if it's found without one. A title's
// key also says whether it starts with a remark, since "Condensed Novels" isn't "Novels".
type Endings = Map<(Bool, List<Char>), Set<Int?>>

fn endings_of(titles: [Title]) -> Endings {
  var endings = Endings()
  for title in titles {
    for name in title.short + title.subtitles {
      number = title.final_numbers.first_where(last => last.stem == name)?.number
      endings.get_or_insert((title.starts_with_remark, name), Set()).add(number)
    }
  }

  endings
}

// A final number may be left off if the rest of the title is found with some other ending.
fn Title.needed_numbers(self, endings: Endings) -> List<FinalNumber> {
  @final_numbers.filter(last => {
    not (endings.get((@starts_with_remark, last.stem)) is some(numbers) and numbers.size > 1)
  })
}

// The number that ends `main`, which is what the title has before its first pause, and one that's
// all of `next`, as in "Varna (II)". `works` are the short titles that are a divided novel's.
fn final_numbers(main: [Text], next: [Text], works: [List<Char>]) -> List<FinalNumber> {
  var found = List<FinalNumber>()
  if last_number(main) is some(number) {
    stem = main[..main.size - 1].join("").char_list()
    other_titles = works.filter(title => title != main.join("").char_list())
    found.push(FinalNumber { number, stem, other_titles })
  }

  if next is [only] and tokens.small_number(only) is some(number) {
    found.push(FinalNumber { number, stem: main.join("").char_list(), other_titles: works })
  }

  found
}

fn Profile.number_left_off(self, typed: Typed) -> FinalNumber? {
  copy try @needed_numbers.first_where(
    last => not typed.positions().any(at => @gives_number(typed, at, last.number))
  )
}

// Whether the clue at `at` is the title's final number, and no year, initial or publisher's word.
// One like "(2)" or "×2" will do, as long as it leaves the line in doubt.
fn Profile.gives_number(self, typed: Typed, at: Size, number: Int) -> Bool {
  clue = typed.clues[at]
  if clue is :volume(volume) {
    // The V of "Henry V 89" was read as "volume", and the line is in doubt for that.
    if number == 5 and not @volumes.has(volume.number) { return true }
    return volume.number == number
      and not (@numbered_title is some(title) and title.volumes.has(number))
  }

  if clue.spelling() != "{number}" { return false }
  if typed.guess is some(guess) and guess.imprints.has(clue) { return false }
  if @words.short_year(clue) is not none {
    return clue is :word(_) and not @words.is_year(clue) and typed.guess is none
  }

  match clue {
    // She may well leave out the initial of "V. Gollancz", so "Henry V, Gollancz" has its number.
    :word(_) => not @has_imprint_at(typed, at)
      or tokens.tokenize(@edition.publisher).first()?.text is some("i" | "v" | "x")
    else => @is_false_number(clue) or clues.read(@edition.title).has(clue)
  }
}
