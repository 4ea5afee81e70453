import ./fraction { one, ratio, whole }

expect Quantity { amount: ratio(1, 4), unit: :kilogram }.amount_in(:gram) == whole(250)
expect Quantity { amount: whole(4), unit: :ounce }.amount_in(:pound) == ratio(1, 4)
expect Quantity { amount: whole(250), unit: :milliliter }.amount_in(:liter) == ratio(1, 4)
expect Quantity { amount: one, unit: :cup }.amount_in(:tablespoon) == whole(16)
expect Quantity { amount: one, unit: :teaspoon }.amount_in(:tablespoon) == ratio(1, 3)
expect Quantity { amount: one, unit: :cup }.amount_in(:gram) is none

test "a unit converts only to others of its kind" {
  kinds: List<List<Unit>> = [
    [:gram, :kilogram],
    [:ounce, :pound],
    [:milliliter, :liter],
    [:teaspoon, :tablespoon, :cup],
  ]
  for from in Unit.all {
    for to in Unit.all {
      converts = Quantity { amount: one, unit: from }.amount_in(to) is not none
      expect converts == (from == to or kinds.any(kind => kind.has(from) and kind.has(to)))
    }
  }
}

expect unit_named(each("l", "liter", "litres")) == :liter
expect unit_named(each("lb", "lbs", "pounds")) == :pound
expect unit_named("pinches") == :pinch
expect unit_named(each("", "s", "item", "eggs")) is none

expect Unit.batch.show_of(ratio(1, 2), "dough") == "1/2 batch of dough"
expect Unit.cup.show(ratio(3, 2)) == "1 1/2 cups"
expect Unit.item.show_of(whole(3), "egg") == "3 x egg"
expect Unit.gram.show(ratio(1000, 37)) == "27 1/37 g (about 27.03)"
expect Unit.gram.show_of(ratio(1000, 37), "flour") == "27 1/37 g flour (about 27.03)"
