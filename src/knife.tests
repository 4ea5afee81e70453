// Cuts servings from whole items one at a time, as a cook would, and never joins two pieces.
import ./rational { number, Rational }

// Returns how many items she has to start on.
pub fn items_used(serving: Rational, count: Int) -> Rational {
  uncut = serving.ceiling().sub(number(1))
  last_piece = serving.sub(uncut)
  var used = number(0), offcut = number(0)
  for _ in 0..count {
    used = used.add(uncut)
    if offcut.is_below(last_piece) {
      used = used.add(number(1))
      offcut = number(1)
    }

    offcut = offcut.sub(last_piece)
  }

  used
}

expect items_used(number(3, 4), 4) == number(4)
expect items_used(number(3, 2), 3) == number(5)
expect items_used(number(2), 3) == number(6)
