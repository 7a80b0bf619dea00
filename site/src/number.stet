// A number as it's typed, which may have any number of digits.
import big { Integer, Nat }
import system
import unicode

// This is top/bottom, which needn't be in lowest terms. Anything over zero stands for 1/0.
pub type Number { pub readonly top: Integer, pub readonly bottom: Integer }
  claim @bottom.value() > 0 or (@bottom.value() == 0 and @top.value() != 0)

spec fn is_digits(text: [u8]) -> Bool {
  not text.is_empty() and every byte in text { byte is '0'..='9' }
}

// Whether the text, which has no sign, is top/bottom as a whole number, a fraction or a decimal.
spec fn spells(text: [u8], top: Int, bottom: Int) -> Bool {
  if is_digits(text) { return top == value_of_digits(text, 10) and bottom == 1 }
  any at in 0..text.size {
    (left, right) = (text[..at], text[at + 1..])
    (before, after) = (value_of_digits(left, 10), value_of_digits(right, 10))
    is_fraction = text[at] == '/' and top == before and bottom == after
    is_decimal =
      text[at] == '.' and bottom == big.power(10, right.size) and top == before * bottom + after
    is_digits(left) and is_digits(right) and (is_fraction or is_decimal)
  }
}

spec fn spells_with_sign(text: [u8], top: Int, bottom: Int) -> Bool {
  spells(text, top, bottom)
    or (text.starts_with("-") and spells(text["-".size..], -top, bottom))
    or (text.starts_with("−") and spells(text["−".size..], -top, bottom))
}

// Reads a whole number, a fraction or a decimal, such as "3", "-6/4" or "2.25".
pub fn Number.read(text: Str) -> Number? {
  spec typed = unicode.trim(text).bytes
  claim if result is some(number) {
    spells_with_sign(typed, number.top.value(), number.bottom.value())
  } else {
    every top: Int {
      every bottom: Int {
        not spells_with_sign(typed, top, bottom) or (top == 0 and bottom == 0)
      }
    }
  }

  trimmed = unicode.trim(text)
  after_minus = trimmed.strip_prefix("-") else trimmed.strip_prefix("−")
  (top, bottom) = try top_and_bottom(after_minus else trimmed)
  if top.is_zero() and bottom.is_zero() { return none }

  Number {
    top: Integer.from_sign_and_magnitude(after_minus is not none, top),
    bottom: bottom.to_integer(),
  }
}

fn top_and_bottom(text: Str) -> (Nat, Nat)? {
  claim every top: Int {
    every bottom: Int {
      spells(text.bytes, top, bottom)
        == (result is some(parts) and parts.0.value() == top and parts.1.value() == bottom)
    }
  }

  if text.cut('/') is (top, some(bottom)) { return (try digits(top), try digits(bottom)) }
  (whole, some(places)) = text.cut('.') else return (try digits(text), Nat.from_u64(1))

  (units, part) = (try digits(whole), try digits(places))
  bottom = Nat.from_u64(10).pow(places.size)
  (units.mul(bottom).add(part), bottom)
}

fn digits(text: Str) -> Nat? { Nat.parse_decimal(text, max_digits: system.no_limit) }
