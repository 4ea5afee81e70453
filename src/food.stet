// An ingredient, or something that a step makes.
import ./fraction { at_most, Fraction }
import ./measure { Unit }
import ./mention { Mention }
import ./reply { refusal }
import ./stock { Stock }

// An ingredient has no source. Any other food has the step that makes it. A batch is the amount
// that the food was entered with, however much the stock has grown since.
pub data Food { name: Text, unit: Unit, batch_size: Fraction, source: Size?, stock: Stock }

pub fn Food.show(self, amount: Fraction) -> Text { @unit.show_of(amount, @name) }

// Works out what a mention of this food comes to in its unit. An unstated amount is all of it.
pub fn Food.measure(self, words: Mention) -> Fraction {
  if words.amount is :unstated | :share(_) and @is_doubtful(words.name) {
    fail refusal(
      "The recipe has {@show(@stock.total)}. Give a count, such as {mention.one_of(words.name)}, or write {@name}."
    )
  }

  match words.amount {
    :unstated => @stock.total
    :rest => {
      if @stock.left.is_zero() {
        fail refusal("There's no {@name} left, so say how much you want.")
      }

      @stock.left
    }
    :share(share) => @stock.total.times(share)
    :exactly(quantity) => {
      // "1/2 filling" is half a batch, if the filling has no other unit.
      if quantity.unit is :batch or (quantity.unit is :item and @unit is :batch) {
        return @batch_size.times(quantity.amount)
      }

      quantity.amount_in(@unit) else fail refusal(
        "The recipe has {@show(@stock.total)}. Measure it that way, or as a share such as 1/2 of {@name}."
      )
    }
  }
}

// Whether a name could mean one of this food or all of it, as "slice" could with eight slices.
fn Food.is_doubtful(self, name: Str) -> Bool {
  @unit is :item and mention.is_plural_of(@name, name) and @stock.total.exceeds(fraction.one)
}

// Whether an amount is no more than a singular could mean. "slice" is at most one slice, and "half
// of slice" is at most half of one. Any other words say how many.
pub spec fn Food.fits_singular(self, words: Mention, amount: Fraction) -> Bool {
  if @unit is :item and mention.is_plural_of(@name, words.name) {
    match words.amount {
      :unstated => at_most(amount, fraction.one)
      :share(share) => at_most(amount, share)
      :rest | :exactly(_) => true
    }
  }
}

// The earliest step that could take this food.
pub fn Food.first_step(self) -> Int {
  if @source is some(step) { step + 1 } else { 0 }
}

// Whether a food is bought, or is made before this step.
pub spec fn Food.is_ready_for(self, step: Int) -> Bool {
  if @source is some(made_at) { made_at < step }
}

// Whether a food goes only to steps that exist, and that come after the one that makes it.
pub spec fn Food.flows_forward(self, step_count: Int) -> Bool {
  @is_ready_for(step_count) and every portion in @stock.portions {
    if portion.to is :step(step) { @is_ready_for(step) and step < step_count }
  }
}

// Whether there's some of a food, and it isn't part of a whole item that a step makes.
pub spec fn Food.can_be_scaled(self) -> Bool {
  @stock.total.top > 0 and if @source is not none and @unit is :item { @stock.total.bottom == 1 }
}
