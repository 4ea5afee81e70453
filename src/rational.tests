// The tests' own arithmetic, which shares nothing with the server's and never overflows.
import big { Integer }
import ./fraction { Fraction }

// It may be negative. It's in lowest terms and `under` is positive, so `==` compares values.
pub data Rational { over: Integer, under: Integer }

pub fn number(over: Int, under: Int = 1) -> Rational {
  reduced(Integer.from_int(over), Integer.from_int(under))
}

pub fn exact(amount: Fraction) -> Rational { number(amount.top, amount.bottom) }

fn divide(a: Integer, b: Integer) -> big.Division {
  a.div_rem_floor(b) else panic("divided by zero")
}

fn reduced(over: Integer, under: Integer) -> Rational {
  require under.sign() > 0

  var common = copy under, rest = over.abs()
  while not rest.is_zero() { common = replace(edit rest, divide(common, rest).remainder) }

  Rational { over: divide(over, common).quotient, under: divide(under, common).quotient }
}

pub fn Rational.add(self, other: Rational) -> Rational {
  reduced(@over.mul(other.under).add(other.over.mul(@under)), @under.mul(other.under))
}

pub fn Rational.sub(self, other: Rational) -> Rational {
  @add(Rational { ..other, over: other.over.neg() })
}

pub fn Rational.mul(self, other: Rational) -> Rational {
  reduced(@over.mul(other.over), @under.mul(other.under))
}

pub fn Rational.div(self, other: Rational) -> Rational {
  reduced(@over.mul(other.under), @under.mul(other.over))
}

pub fn Rational.is_zero(self) -> Bool { @over.is_zero() }

pub fn Rational.is_whole(self) -> Bool { @under.to_int() == 1 }

pub fn Rational.is_below(self, other: Rational) -> Bool {
  @over.mul(other.under).compare(other.over.mul(@under)) < 0
}

pub fn Rational.ceiling(self) -> Rational {
  Rational { over: divide(@over.neg(), @under).quotient.neg(), under: Integer.from_int(1) }
}

pub Rational is Shown {
  fn text(self) -> Text { "{@over}/{@under}" }
}
