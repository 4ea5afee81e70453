// Exact quantities, so that three thirds of a dough are all of it. Nothing here rounds unless it's
// asked to, and a result that doesn't fit is refused.
import ./reply { refusal, Refusal }

type Natural = Int where it >= 0
type Positive = Int where it >= 1

// A fraction that's 0 or more.
pub type Fraction { pub readonly top: Natural, pub readonly bottom: Positive }
  // It's in lowest terms, so a whole number's `top` is that number.
  claim @top.gcd(@bottom) == 1
  claim if @top % @bottom == 0 { @bottom == 1 }

pub const zero: Fraction = whole(0)
pub const one: Fraction = whole(1)

pub fn whole(count: Int) -> Fraction {
  require count >= 0
  claim result.top == count and result.bottom == 1

  Fraction { top: count, bottom: 1 }
}

pub fn ratio(top: Int, bottom: Int) -> Fraction {
  require top >= 0, bottom >= 1
  claim result.top * bottom == top * result.bottom

  common = top.gcd(bottom)
  proof divides_further(top, common, (top / common).gcd(bottom / common))
  Fraction { top: top / common, bottom: bottom / common }
}

// ## What the claims mean by arithmetic
// These multiply out the denominators, so they use only whole numbers.

pub spec fn at_most(a: Fraction, b: Fraction) -> Bool { a.top * b.bottom <= b.top * a.bottom }

pub spec fn is_sum(sum: Fraction, a: Fraction, b: Fraction) -> Bool {
  sum.top * (a.bottom * b.bottom) == (a.top * b.bottom + b.top * a.bottom) * sum.bottom
}

pub spec fn is_product(product: Fraction, a: Fraction, b: Fraction) -> Bool {
  product.top * (a.bottom * b.bottom) == (a.top * b.top) * product.bottom
}

// ## Arithmetic

pub fn Fraction.is_zero(self) -> Bool {
  claim result == at_most(self, zero)

  @top == 0
}

pub fn Fraction.is_whole(self) -> Bool { @top % @bottom == 0 }

pub fn Fraction.exceeds(self, other: Fraction) -> Bool {
  claim result == not at_most(self, other)

  i128(@top) * other.bottom > i128(other.top) * @bottom
}

pub fn Fraction.plus(self, other: Fraction) -> Fraction {
  claim if succeeds { is_sum(result, self, other) }

  reduce(i128(@top) * other.bottom + i128(other.top) * @bottom, i128(@bottom) * other.bottom)
}

pub fn Fraction.minus(self, other: Fraction) -> Fraction {
  require not other.exceeds(self)
  claim if succeeds { is_sum(self, result, other) }

  reduce(i128(@top) * other.bottom - i128(other.top) * @bottom, i128(@bottom) * other.bottom)
}

pub fn Fraction.times(self, other: Fraction) -> Fraction {
  claim if succeeds { is_product(result, self, other) }

  reduce(i128(@top) * other.top, i128(@bottom) * other.bottom)
}

pub fn Fraction.divided_by(self, other: Fraction) -> Fraction {
  require not other.is_zero()
  claim if succeeds { is_product(self, result, other) }

  reduce(i128(@top) * other.bottom, i128(@bottom) * other.top)
}

pub fn Fraction.rounded_up(self) -> Fraction {
  // It's the first whole number that's enough.
  claim result.bottom == 1
  claim (result.top - 1) * @bottom < @top <= result.top * @bottom

  whole(@top.ceil_div(@bottom))
}

fn reduce(top: i128, bottom: i128) -> Fraction {
  require top >= 0, bottom >= 1
  claim if succeeds { result.top * bottom == top * result.bottom }

  common = common_divisor(top, bottom)
  new_top = Int.of(top / common) else fail too_many_digits()
  new_bottom = Int.of(bottom / common) else fail too_many_digits()
  proof divides_further(top, common, new_top.gcd(new_bottom))
  proof divides_further(bottom, common, new_top.gcd(new_bottom))
  Fraction { top: new_top, bottom: new_bottom }
}

// Euclid's algorithm, since an i128 has no `gcd`.
fn common_divisor(a: i128, b: i128) -> i128 {
  require a >= 0, b >= 0, a > 0 or b > 0
  decreases b
  claim result >= 1 and a % result == 0 and b % result == 0
  claim every divisor: i128 {
    if divisor >= 1 and a % divisor == 0 and b % divisor == 0 { result % divisor == 0 }
  }

  // allow(deep-input): b at least halves in every two calls, so there are at most 256.
  if b == 0 { a } else { common_divisor(b, a % b) }
}

proof fn divides_further(number: Int, first: Int, second: Int) {
  require number >= 0, first >= 1, second >= 1, number % first == 0, (number / first) % second == 0
  claim number % (first * second) == 0
  claim second == 1 or first % (first * second) != 0
}

fn too_many_digits() -> Refusal {
  refusal("Keeping that exact would take a number of over 18 digits. Try rounder amounts.")
}

// ## Text

table digits_of_sign(character: Char) -> Str? {
  '½'  => "1/2"
  '⅓'  => "1/3"
  '⅔'  => "2/3"
  '¼'  => "1/4"
  '¾'  => "3/4"
  '⅕'  => "1/5"
  '⅖'  => "2/5"
  '⅗'  => "3/5"
  '⅘'  => "4/5"
  '⅙'  => "1/6"
  '⅚'  => "5/6"
  '⅐'  => "1/7"
  '⅛'  => "1/8"
  '⅜'  => "3/8"
  '⅝'  => "5/8"
  '⅞'  => "7/8"
  '⅑'  => "1/9"
  '⅒'  => "1/10"
  else => none
}

// Turns "1½ cups" into "1 1/2 cups", with single spaces between the words. A sign is kept apart
// from any digit beside it.
pub fn spell_out_signs(text: Str) -> Text {
  var spelled = "", follows_sign = false
  for character in text.chars {
    if digits_of_sign(character) is some(digits) {
      spelled.add(" {digits}")
      follows_sign = true
    } else {
      if follows_sign and character.is_digit() { spelled.push(' ') }
      spelled.push_char(character)
      follows_sign = false
    }
  }

  spelled.words().list().join(" ")
}

// Reads "3", "1.5", "3/4" or "1 1/2". Returns none for anything else.
pub fn parse(text: Str) -> Fraction? {
  if text.cut(' ') is (first, some(second)) {
    part = try parse_ratio(second)
    return if one.exceeds(part) { whole(try parse_natural(first)).plus(part) } else { none }
  }

  if text.cut('.') is (units, some(places)) {
    _ = try parse_natural(places)
    return ratio(try parse_natural(units + places), try 10.checked_pow(places.size))
  }

  if text.has('/') { parse_ratio(text) } else { whole(try parse_natural(text)) }
}

fn parse_ratio(text: Str) -> Fraction? {
  (top, bottom) = text.cut('/')
  ratio(try parse_natural(top), try Positive.of(try parse_natural(try bottom)))
}

fn parse_natural(text: Str) -> Natural? { Natural.of(try Int.of(try text.to_u64())) }

// Writes it as a cook would, as in "1 1/2".
pub Fraction is Shown {
  fn text(self) -> Text {
    units = @top / @bottom
    rest = @top % @bottom
    if rest == 0 { return "{units}" }
    if units == 0 { "{rest}/{@bottom}" } else { "{units} {rest}/{@bottom}" }
  }
}
