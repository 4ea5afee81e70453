import ./fraction { one, ratio }

test "three thirds use up a stock" {
  var dough = Stock(one)
  for step in 0..3 { dough.give(:step(step), ratio(1, 3)) }

  expect dough.left.is_zero()
  expect not dough.can_give(ratio(1, 1_000_000))
}

test "the rest is what no other portion took" {
  var dough = Stock(one)
  dough.give(:photo, ratio(1, 4))
  dough.give(:spares, fraction.zero)
  dough.give(:step(0), ratio(1, 3))
  dough.give_rest(:discarded)
  dough.give_rest(:served)

  expect dough.portions.map(portion => portion.to) == [:photo, :step(0), :discarded]
  expect dough.given(:photo) == ratio(1, 4)
  expect dough.given(:step(0)) == ratio(1, 3)
  expect dough.given(:spares).is_zero()
  expect dough.given(:discarded) == ratio(5, 12)
}
