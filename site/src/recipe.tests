// The recipe as a T for each twist and an R for each rotation.
fn word_for(text: Str) -> Text? {
  moves = try recipe_for(Number.read(text) else panic("that isn't a number"))
  moves.map(move => if move == :twist { "T" } else { "R" }).join("")
}

expect word_for("3/5") == "TTRTTTRT" and word_for("-3/7") == "TTRTTRTTTR"
expect word_for("6/4") == "TTRTT" and word_for("1.5") == "TTRTT" and word_for("-0.5") == "TTR"
expect word_for("0") == "" and word_for("-0/7") == ""
expect word_for("1/0") == "R" and word_for("-1/0") == "R" and word_for("5/0") == "R"

test "a number may take all of the rope, but no more" {
  expect word_for("30") == "T".repeat(30) and word_for("31") is none
  expect word_for("-1/30") == "T".repeat(30) + "R" and word_for("-1/31") is none
  expect word_for("-15")?.bytes.count(letter => letter == 'T') == 29 and word_for("-16") is none
}

test "a long number is neither rounded nor refused for its length" {
  zeros = "0".repeat(each(20, 400, 6000))
  expect word_for("3{zeros}/5{zeros}") == "TTRTTTRT" and word_for("{zeros}1.5{zeros}") == "TTRTT"
  expect word_for("1.5{zeros}1") is none and word_for("0.{zeros}1") is none
  expect word_for("1{zeros}") is none and word_for("-1/1{zeros}") is none
}

// This search knows nothing of the method. It tries every move from every fraction, nearest first.
test "every number within 18 moves gets the moves that a search finds first" {
  var seen = Set.of([(0, 1)]), nearest: List<(Int, Int, Text)> = [(0, 1, "")]
  for _ in 0..=18 {
    var next = List<(Int, Int, Text)>()
    for (top, bottom, word) in nearest {
      expect word_for("{top}/{bottom}") == word
      turned = if top > 0 { (-bottom, top) } else { (bottom, -top) }
      for (fraction, letter) in [((top + bottom, bottom), "T"), (turned, "R")] {
        if seen.has(fraction) { continue }
        seen.add(fraction)
        next.push((fraction.0, fraction.1, word + letter))
      }
    }

    nearest = next
  }
}
