import ./cliff { Ledge }

pub fn trio_over(
  take tidy: List<Ledge>,
  take tangled: List<Ledge>,
  take leaping: List<Ledge>,
) -> Trio? {
  Trio.of(try Route.of(tidy), try Route.of(tangled), try Route.of(leaping))
}

test "routes of 796, 824 and 1,362 units make a trio" {
  expect trio_over([2, 11, 6, 14], [1, 10, 6, 13], [1, 13, 3, 14]) is not none
}

test "a tidy route is refused if it covers too little or too much ground" {
  expect trio_over([2, 10, 7, 15], [1, 10, 6, 13], [1, 13, 3, 14]) is none
  expect trio_over([3, 10, 4, 12], [1, 10, 6, 13], [1, 13, 3, 14]) is none
}

// From ledge to ledge these are 755 and 766 units, but the ibex travels 1,032 and 1,316.
test "twins are refused if only one of them goes out to the corners and back" {
  expect trio_over([2, 10, 6, 14], [3, 10, 6, 15], [1, 13, 3, 14]) is none
}

test "routes are refused in the wrong roles, or with different numbers of hops" {
  expect trio_over([1, 10, 6, 13], [2, 11, 6, 14], [1, 13, 3, 14]) is none
  expect trio_over([2, 11, 6, 14], [1, 10, 6, 13], [3, 11, 6, 13]) is none
  expect trio_over([2, 11, 6, 14], [1, 10, 6, 13], [2, 13, 3, 15, 14]) is none
}

test "a saved trio is read back only if it's still fair" {
  fair = trio_over([2, 11, 6, 14], [1, 10, 6, 13], [1, 13, 3, 14]) else panic("it's fair")
  saved = json.encode(fair)

  expect json.try_decode<Trio>(saved) == fair
  expect json.try_decode<Trio>(saved.replace("[2,11,6,14]", "[3,7,11,15]")) is none
}

test "a saved trio that only matches from ledge to ledge is still read" {
  saved = `{"tidy":{"ledges":[2,10,6,14]},"tangled":{"ledges":[3,10,6,15]},"leaping":{"ledges":[1,13,3,14]}}`

  expect json.try_decode<Trio>(saved) is not none
}
