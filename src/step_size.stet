// The part of the recipe that a step is done in multiples of, such as the half that a mixer needs.
import ./fraction { Fraction, is_sum }

// It's 1, 1/2, 1/3 or 1/4.
pub type StepSize = Fraction where it.top == 1 and it.bottom <= 4

// Sizes are found by their steps' positions in the recipe.
pub type StepSizes = Map<Size, StepSize>

// Whether `count` is a whole number of a size. A step with no size can be done in any amount.
pub spec fn fits_size(count: Fraction, size: StepSize?) -> Bool {
  if size is some(part) { (count.top * part.bottom) % (count.bottom * part.top) == 0 }
}

// Whether each step that has a size is done in a multiple of it.
pub spec fn keeps_sizes(batches: [Fraction], sizes: StepSizes) -> Bool {
  every step, count in batches { fits_size(count, sizes.get(step)) }
}

// What's added to one multiple of a size, to reach another, is a multiple too.
pub proof fn difference_fits(sum: Fraction, added: Fraction, before: Fraction, size: StepSize?) {
  require is_sum(sum, added, before), fits_size(sum, size), fits_size(before, size)
  claim fits_size(added, size)

  part = size else return
  spec in_sum = sum.top * part.bottom / sum.bottom
  spec in_before = before.top * part.bottom / before.bottom
  spec both = sum.bottom * before.bottom
  prove sum.top * part.bottom == in_sum * sum.bottom
  prove before.top * part.bottom == in_before * before.bottom
  prove added.top * part.bottom * both == (in_sum - in_before) * added.bottom * both
  prove added.top * part.bottom == (in_sum - in_before) * added.bottom
}
