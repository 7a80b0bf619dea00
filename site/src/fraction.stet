// The number that describes a tangle, and what each move does to it.
import json { Json }

pub type Move = twist | rotate
Move is Json

// A fraction in lowest terms. Dividing by zero is allowed, and gives the one value 1/0, which has
// no sign.
pub type Fraction { pub readonly top: Int, pub readonly bottom: Int }
  claim @bottom > 0 or (@bottom == 0 and @top == 1)
  claim every divisor: Int { divisor < 2 or @top % divisor != 0 or @bottom % divisor != 0 }

pub fn Fraction.zero() -> Fraction {
  claim result.top == 0 and result.bottom == 1

  Fraction { top: 0, bottom: 1 }
}

pub fn Fraction.is_zero(self) -> Bool { @top == 0 }
pub fn Fraction.is_infinite(self) -> Bool { @bottom == 0 }

// Whether this is top/bottom as it's written, or with both signs changed.
pub spec fn is_written(fraction: Fraction, top: Int, bottom: Int) -> Bool {
  (fraction.top == top and fraction.bottom == bottom)
    or (fraction.top == -top and fraction.bottom == -bottom)
}

// A twist takes x to x + 1, and a rotation takes it to -1/x.
pub fn Fraction.after(self, move: Move) -> Fraction {
  claim if move == :twist { is_written(result, @top + @bottom, @bottom) }
  claim if move == :rotate { is_written(result, -@bottom, @top) }

  match move {
    :twist => Fraction { top: @top + @bottom, bottom: @bottom }
    :rotate if @top > 0 => Fraction { top: -@bottom, bottom: @top }
    :rotate => Fraction { top: @bottom, bottom: -@top }
  }
}

// Such as "−3/2", "4" or "1/0".
pub fn Fraction.label(self) -> Text {
  sign = if @top < 0 { "−" } else { "" }
  if @bottom == 1 { "{sign}{@top.abs()}" } else { "{sign}{@top.abs()}/{@bottom}" }
}
