fn labels_along(moves: [Move]) -> List<Text> {
  var fraction = Fraction.zero(), labels = List<Text>()
  for move in moves {
    fraction = fraction.after(move)
    labels.push(fraction.label())
  }

  labels
}

test "a twist adds one, and a rotation flips the fraction and changes its sign" {
  labels = labels_along([:twist, :twist, :twist, :rotate, :twist, :rotate, :twist, :twist])
  expect labels == ["1", "2", "3", "−1/3", "2/3", "−3/2", "−1/2", "1/2"]
}

test "rotating zero divides by zero, which no twist changes and a rotation takes back" {
  expect labels_along([:rotate, :twist, :twist, :rotate]) == ["1/0", "1/0", "1/0", "0"]
}

test "zero has no sign, from whichever side it's reached" {
  expect labels_along([:twist, :rotate, :twist, :rotate]) == ["1", "−1", "0", "1/0"]
}
