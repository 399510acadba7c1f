test "one book can't be both volumes, but two can" {
  either: Choices = [Set.of([1]), Set.of([2])]
  expect not could_hold_all([either], 2)
  expect could_hold_all([either, either], 2)
}

test "parts from two editions of one book don't add up" {
  double: Choices = [Set.of([1, 2]), Set.of([2, 3])]
  expect not could_hold_all([double, [Set.of([2])]], 3)
  expect could_hold_all([double, [Set.of([1])]], 3)
}

test "a long serial is settled without trying every order" {
  any_issue = List.filled_by(40, index => Set.of([index + 1]))
  expect not could_hold_all(List.filled(39, any_issue), 40)
  expect could_hold_all(List.filled(40, any_issue), 40)
}

test "a serial that ends in a double number is settled quickly too" {
  any_issue = List.filled_by(18, index => Set.of([index + 1])) + [Set.of([19, 20])]
  expect not could_hold_all(List.filled(18, any_issue), 20)
  expect could_hold_all(List.filled(19, any_issue), 20)
}

test "a long serial needs just one book for each issue, however its parts were bound" {
  size = each(2, 3, 4)
  bound = each(1, 3, 8)
  has_singles_too = each(false, true)
  var issues =
    List.filled_by(bound, index => Set.of(List.filled_by(size, at => index * size + at + 1)))
  for number in bound * size + 1..=40 { issues.push(Set.of([number])) }

  needed = issues.size
  if has_singles_too {
    issues = List.filled_by(bound * size, at => Set.of([at + 1])) + issues
  }

  expect not could_hold_all(List.filled(needed - 1, issues), 40)
  expect could_hold_all(List.filled(needed, issues), 40)
}

type Issue = List<Number> where 1 <= it.size <= 3
type Number = Int where 1 <= it <= 7
type Kind = List<Issue> where 1 <= it.size <= 4
type Kinds = List<Kind> where 1 <= it.size <= 3

test "books that look alike agree with trying every edition of each" (kinds: Kinds) {
  books = (kinds + kinds).first_items(each(3, 4, 6))
  var worlds: List<Set<Int>> = [Set()]
  for issues in books {
    worlds = worlds.flat_map(world => issues.map(issue => world.union(parts_in(issue))))
  }

  // The parts are numbered afresh, so that none is missing for want of being drawn.
  known = Set.of(books.flat_map(issues => issues.flat_map(issue => parts_in(issue).keys()))).keys()
  renumbered = books.map(issues => {
    issues.map(
      issue => Set.of(issue.map(number => 1 + (known.find(number) else panic("it's known"))))
    )
  })

  expect could_hold_all(renumbered, known.size) == worlds.any(world => world.size == known.size)
}

fn parts_in(issue: Issue) -> Set<Int> { Set.of(issue.map(number => Int(number))) }
