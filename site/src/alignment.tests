fn slips(route: [Ledge], answer: [Ledge]) -> List<Step> {
  align(route, answer).filter(step => step.is_mistake())
}

expect align([], []) == []
expect align([1, 5, 9], [1, 9]) == [:kept(1), :skipped(5), :kept(9)]

test "each kind of slip is named, and counts once" {
  route: List<Ledge> = [1, 5, 9, 10, 14]

  expect slips(route, [1, 5, 9, 10, 14]) == []
  expect slips(route, [5, 9, 10, 14]) == [:skipped(1)]
  expect slips(route, [1, 5, 9, 10]) == [:skipped(14)]
  expect slips(route, [1, 5, 6, 9, 10, 14]) == [:added(6)]
  expect slips(route, [1, 5, 8, 10, 14]) == [:mistook(9, 8)]
  expect slips(route, [1, 9, 5, 10, 14]) == [:swapped(5, 9)]
}

test "a skip doesn't hide a later slip, or spoil the ledges between" {
  expect slips([1, 5, 9, 10, 11, 14], [1, 9, 10, 7, 14]) == [:skipped(5), :mistook(11, 7)]
}

test "in a tie, a ledge that she did reach is credited" {
  expect align([1, 5, 9, 14], [1, 9, 8, 14])
    == [:kept(1), :skipped(5), :kept(9), :added(8), :kept(14)]
}

test "whichever ledge is skipped, that one is blamed" {
  route: List<Ledge> = [0, 5, 2, 7, 10, 4, 9, 11, 14, 13]
  at = each(0..10)

  expect slips(route, route[..at].list() + route[at + 1..].list()) == [:skipped(route[at])]
}

test "the longest route and a hopeless answer are lined up" {
  expect mistakes(align(List.filled(10, Ledge(0)), List.filled(16, Ledge(1)))) == 16
}

// The textbook distance between two sequences, in which a swap of neighbors is one edit.
fn fewest_edits(route: [Ledge], answer: [Ledge]) -> Int {
  if route.is_empty() or answer.is_empty() { return route.size + answer.size }
  fewest = min(
    fewest_edits(route[1..], answer[1..]) + if route[0] == answer[0] { 0 } else { 1 },
    1 + min(fewest_edits(route[1..], answer), fewest_edits(route, answer[1..])),
  )

  is_swap = route.size >= 2 and answer.size >= 2 and route[0] == answer[1] and route[1] == answer[0]
  if is_swap { min(fewest, 1 + fewest_edits(route[2..], answer[2..])) } else { fewest }
}

// The proof takes the meaning of each step from `asked` and `given`, as the code does. This
// doesn't.
test "every answer of up to five taps has as many mistakes as the textbook says" {
  choices: List<Ledge> = [1, 5, 9, 14, 7]
  route = choices[..4]
  size = each(0..=5)
  for number in 0..5.pow(size) {
    answer = List.filled_by(size, at => choices[number / 5.pow(at) % 5])
    expect mistakes(align(route, answer)) == fewest_edits(route, answer)
  }
}
