import ./describe
import ./fraction { ratio, whole }
import ./recipe { Need, NewFood }
import ./measure { Quantity, Unit }
import ./step_size { StepSize }

const flour = 0
const egg = 1
const dough = 2
const tart = 3
const slice = 4

fn new_food(name: Str, amount: Int, unit: Unit) -> NewFood {
  NewFood { name, quantity: Quantity { amount: whole(amount), unit } }
}

fn Recipe.add_whole_step(edit self, action: Str, inputs: [Size], output: NewFood) {
  needs = inputs.map(food => Need { food, amount: @foods[food].stock.total })
  @add_step(action, needs, [output])
  for need in needs { expect @supply(need) }
}

fn tart_recipe() -> Recipe {
  var recipe = Recipe()
  recipe.add_ingredient(new_food("flour", 200, :gram))
  recipe.add_ingredient(new_food("egg", 1, :item))
  recipe.add_whole_step("Mix", [flour, egg], new_food("dough", 1, :batch))
  recipe.add_whole_step("Bake", [dough], new_food("tart", 1, :item))
  recipe.add_whole_step("Cut", [tart], new_food("slices", 8, :item))
  recipe
}

// Plans the tart with one shot on each table.
fn shoot_of(shots: [(Size, Shot)], sizes: StepSizes = Map()) -> Plan {
  tables =
    List.filled_by(shots.size, at => Table { number: at + 1, shots: Map.of_pairs([shots[at]]) })
  plan(tart_recipe(), tables, sizes)
}

fn shot(amount: Fraction, spares: Int = 0) -> Shot { Shot { amount, spares } }

fn Plan.batches_by_table(self) -> Text { @turns.map(turn => "{turn.batches}").join(" ") }

test "a step runs again for a later table, and no sooner" {
  planned = shoot_of([(dough, shot(ratio(1, 2), spares: 1)), (tart, shot(whole(2)))])
  expect planned.batches_by_table() == "[1, 0, 0] [2, 2, 0]"
}

test "what's left over is used before more is made" {
  planned = shoot_of([(slice, shot(whole(1))), (slice, shot(whole(7))), (slice, shot(whole(1)))])
  expect planned.batches_by_table() == "[1, 1, 1/8] [0, 0, 7/8] [1, 1, 1/8]"
}

test "part of a tart doesn't do for a whole one" {
  planned = shoot_of([(tart, shot(ratio(1, 2))), (tart, shot(whole(1)))])
  expect planned.batches_by_table() == "[1, 1, 0] [1, 1, 0]"
}

test "a step with a size is rounded up, and a later table uses the surplus first" {
  sixth = (dough, shot(ratio(1, 6)))
  planned = shoot_of([sixth, sixth, sixth, sixth], Map.of_pairs([(0, ratio(1, 2))]))
  expect planned.batches_by_table() == "[1/2, 0, 0] [0, 0, 0] [0, 0, 0] [1/2, 0, 0]"
}

test "a step with a size still makes whole items" {
  (parts, cut) = each((1, "1"), (2, "1/2"), (3, "1"), (4, "1/4"))
  size: StepSize = ratio(1, parts)
  planned = shoot_of([(slice, shot(whole(1)))], Map.of_pairs([(1, size), (2, size)]))
  expect planned.batches_by_table() == "[1, 1, {cut}]"
}

// Says where an ingredient goes, or what's left of a made food after each table.
fn Plan.ledger(self, food: Size) -> Text {
  match @ledgers[food] {
    :bought(stock) => describe.balance(Food { ..tart_recipe().foods[food], stock })
    :made(left) =>
      left.map(rest => "{if rest.is_held { "hold" } else { "discard" }} {rest.amount}").join(", ")
  }
}

test "an ingredient's uses are added up over the tables, and then rounded" {
  half = shot(ratio(1, 2))
  expect shoot_of([(dough, half), (dough, half)]).ledger(egg) == "1 x egg: 1 to step 1"

  planned = shoot_of([(egg, shot(whole(1), spares: 2)), (dough, half), (egg, shot(whole(2), 1))])
  expect planned.ledger(egg) == "8 x egg: 1/2 to step 1, 3 to photograph, 4 spare, 1/2 discarded"
  expect planned.ledger(flour) == "100 g flour: 100 g to step 1"
}

test "a leftover is held until the last table that takes or shows its food" {
  one = shot(whole(1))
  (third, last) = each((slice, "3/4"), (tart, "7/8"))
  planned = shoot_of([(slice, one), (dough, one), (third, one), (dough, one)])
  expect planned.ledger(tart) == "hold 7/8, hold 7/8, discard {last}, discard 0"
}
