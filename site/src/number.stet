// A number as it's typed, which may have any number of digits.
import big { Integer, Nat }
import system
import unicode

// This is top/bottom, which needn't be in lowest terms. Anything over zero stands for 1/0.
pub type Number { pub readonly top: Integer, pub readonly bottom: Integer }
  claim @bottom.value() > 0 or (@bottom.value() == 0 and @top.value() != 0)

// Reads a whole number, a fraction or a decimal, such as "3", "-6/4" or "2.25".
pub fn Number.read(text: Str) -> Number? {
  trimmed = unicode.trim(text)
  after_minus = trimmed.strip_prefix("-") else trimmed.strip_prefix("−")
  (top, bottom) = try top_and_bottom(after_minus else trimmed)
  if top.is_zero() and bottom.is_zero() { return none }

  Number {
    top: Integer.from_sign_and_magnitude(after_minus is not none, top),
    bottom: bottom.to_integer(),
  }
}

fn top_and_bottom(text: Str) -> (Nat, Nat)? {
  if text.cut('/') is (top, some(bottom)) { return (try digits(top), try digits(bottom)) }
  (whole, some(places)) = text.cut('.') else return (try digits(text), Nat.from_u64(1))

  (units, part) = (try digits(whole), try digits(places))
  bottom = Nat.from_u64(10).pow(places.size)
  (units.mul(bottom).add(part), bottom)
}

fn digits(text: Str) -> Nat? { Nat.parse_decimal(text, max_digits: system.no_limit) }
