fn read_as(text: Str) -> Text? {
  Number.read(text).map(number => "{number.top}/{number.bottom}")
}

expect read_as("30") == "30/1" and read_as("007") == "7/1" and read_as("-0") == "0/1"
expect read_as("6/4") == "6/4" and read_as("0/5") == "0/5"
expect read_as("2.25") == "225/100" and read_as("1.05") == "105/100" and read_as("-0.5") == "-5/10"
expect read_as("1/0") == "1/0" and read_as("-5/00") == "-5/0"

test "either minus will do, and spaces at the ends are ignored" {
  (minus, space) = (each("-", "−"), each("", " ", " \t ", "\u{a0}"))
  expect read_as("{space}{minus}3/7{space}") == "-3/7"
}

test "nothing else is a number" {
  texts = [
    "", " ", "three", "-", "−", "--3", "-−3", "+3", "- 3", "3-", "1/2/3", "1 1/2", "3 / 5", "3/",
    "/5", "3/-5", "3/+5", "0/0", "-0/00", ".5", "5.", "-.5", "1.2.3", "1.-5", "1.5/2", "1/2.5",
    "1,000", "1_000", "1e3", "0x10", "٣", "½",
  ]
  expect Number.read(texts[each(0..texts.size)]) is none
}

test "no digit is lost, however many there are" {
  zeros = "0".repeat(each(20, 400, 6000))
  expect read_as("3{zeros}1/5{zeros}") == "3{zeros}1/5{zeros}"
  expect read_as("-1.{zeros}1") == "-1{zeros}1/1{zeros}0"
}
