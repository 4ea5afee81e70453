// The part of the recipe that a step is done in multiples of, such as the half that a mixer needs.
import ./fraction { Fraction }

// It's 1, 1/2, 1/3 or 1/4.
pub type StepSize = Fraction where it.top == 1 and it.bottom <= 4

// Sizes are found by their steps' positions in the recipe.
pub type StepSizes = Map<Size, StepSize>

// Whether `count` is a whole number of a size. A step with no size can be done in any amount.
pub spec fn fits_size(count: Fraction, size: StepSize?) -> Bool {
  if size is some(part) { (count.top * part.bottom) % (count.bottom * part.top) == 0 }
}
