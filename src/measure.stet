// Units, and quantities in them.
import ./fraction { Fraction }

// Units convert only within a family, since any other conversion would be a guess or inexact.
type Family = items | batches | metric_weight | imperial_weight | metric_volume | spoons | pinches

// `size` counts the family's smallest unit. An item is something whole, such as an egg or a tart,
// and a batch measures a mixture whose step gives no yield.
pub table Unit | family: Family   | size: Int | singular: Str | plural: Str | long_name: Str {
  item         | :items           | 1         | ""            | ""          | ""
  batch        | :batches         | 1         | "batch"       | "batches"   | "batch"
  gram         | :metric_weight   | 1         | "g"           | "g"         | "gram"
  kilogram     | :metric_weight   | 1000      | "kg"          | "kg"        | "kilogram"
  ounce        | :imperial_weight | 1         | "oz"          | "oz"        | "ounce"
  pound        | :imperial_weight | 16        | "lb"          | "lb"        | "pound"
  milliliter   | :metric_volume   | 1         | "ml"          | "ml"        | "milliliter"
  liter        | :metric_volume   | 1000      | "l"           | "l"         | "liter"
  teaspoon     | :spoons          | 1         | "tsp"         | "tsp"       | "teaspoon"
  tablespoon   | :spoons          | 3         | "tbsp"        | "tbsp"      | "tablespoon"
  cup          | :spoons          | 48        | "cup"         | "cups"      | "cup"
  pinch        | :pinches         | 1         | "pinch"       | "pinches"   | "pinch"
}

// Looks up a word in lower case, which may end with a full stop. An item has no word.
pub fn unit_named(written: Str) -> Unit? {
  word = written.trim_suffix(".")
  singular = word.replace("litre", "liter").trim_suffix("s")
  if singular.is_empty() { return none }
  Unit.all.first_where(
    unit => word == unit.plural or singular == unit.singular or singular == unit.long_name
  )
}

pub data Quantity { amount: Fraction, unit: Unit }

// Returns none if the units don't convert.
pub fn Quantity.amount_in(self, unit: Unit) -> Fraction? {
  if unit.family != @unit.family { return none }
  @amount.times(fraction.ratio(@unit.size, unit.size))
}

pub fn Unit.show(self, amount: Fraction) -> Text { @show_exactly(amount) + estimate(amount) }

// Writes an amount of a food, as in "250 g flour", "3 x egg" or "1/2 batch of dough".
pub fn Unit.show_of(self, amount: Fraction, name: Str) -> Text {
  joiner = match self {
    :item => " x "
    :batch | :pinch | :cup => " of "
    else => " "
  }

  "{@show_exactly(amount)}{joiner}{name}{estimate(amount)}"
}

fn Unit.show_exactly(self, amount: Fraction) -> Text {
  word = if amount.is_zero() or amount.exceeds(fraction.one) { @plural } else { @singular }
  if word.is_empty() { "{amount}" } else { "{amount} {word}" }
}

// A fraction that no cook could measure is followed by a decimal. It has two places, or as many as
// it takes to show three significant digits.
pub fn estimate(amount: Fraction) -> Text {
  if amount.bottom <= 16 { return "" }

  value = F64(amount.top) / F64(amount.bottom)
  var places = 2
  while value * 10.0.powi(places) < 100.0 { places += 1 }

  " (about {value.to_fixed(places)})"
}
