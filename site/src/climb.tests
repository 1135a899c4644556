import ./helpers/samples { route_over }

test "on the way down, the route is wanted backward" {
  route = route_over([1, 6, 9, 14])

  expect Climb { route, direction: :down, taps: [14, 9, 6, 1] }.is_clean()
  expect not Climb { route, direction: :down, taps: [1, 6, 9, 14] }.is_clean()
  expect Climb { route, direction: :down, taps: [14, 6, 1] }.mistakes() == 1
}

test "a double click is one tap, but she may come back to a ledge" {
  var climb = Climb { route: route_over([1, 6, 14]), direction: :up }
  for ledge in [1, 1, 6, 1] { _ = climb.tap(Ledge(ledge)) }

  expect climb.taps == [1, 6, 1]
}

test "stepping back takes off the last tap, if there is one" {
  var climb = Climb { route: route_over([1, 6, 14]), direction: :up, taps: [1, 6] }
  climb.step_back()
  expect climb.taps == [1]

  climb.step_back()
  climb.step_back()
  expect climb.taps == []
}
