// Whether what someone typed could be a slip for a name that we know.

// Returns the number of slips, or none if there are too many for a name of that length. A slip is a
// letter that's added, dropped or changed, or two that are swapped. Digits have to be right, since
// 1962 for 1963 is another edition and no misspelling.
pub fn count(typed: [Char], known: [Char]) -> Int? {
  for slips in 0..=allowance(known.size) {
    if is_within(typed, known, slips) {
      return if digits(typed) == digits(known) { slips } else { none }
    }
  }

  none
}

pub table allowance(letters: Size) -> Int {
  0..=4  => 0
  5..=11 => 1
  else   => 2
}

fn digits(letters: [Char]) -> List<Char> { letters.filter(c => c.is_digit()) }

fn is_within(typed: [Char], known: [Char], slips: Int) -> Bool {
  if (typed.size - known.size).abs() > slips { return false }
  var same = 0
  while same < typed.size and same < known.size and typed[same] == known[same] { same += 1 }
  a = typed[same..]
  b = known[same..]
  if a.is_empty() or b.is_empty() { return true }
  if slips == 0 { return false }

  is_swap = a.size > 1 and b.size > 1 and a[0] == b[1] and a[1] == b[0]
  is_within(a[1..], b[1..], slips - 1)
    or is_within(a[1..], b, slips - 1)
    or is_within(a, b[1..], slips - 1)
    or (is_swap and is_within(a[2..], b[2..], slips - 1))
}

test "longer names may have more slips" {
  samples = [
    ("dune", "dune", some(0)),
    ("june", "dune", none),
    ("golancz", "gollancz", some(1)),
    ("saltraod", "saltroad", some(1)),
    ("saltroads", "saltroad", some(1)),
    ("soltraod", "saltroad", none),
    ("glasorchird", "glassorchard", some(2)),
    ("glasorchirt", "glassorchard", none),
    ("wintertales1", "wintertales2", none),
  ]

  for (typed, known, slips) in samples {
    expect count(typed.char_list(), known.char_list()) == slips
  }
}
