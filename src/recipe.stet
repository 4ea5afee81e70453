// A recipe is its foods, each with a stock that says where it goes, and the steps between them.
part recipe_names, recipe_rules, proofs/recipe

import ./demand { makes_just_enough }
import ./food { Food }
import ./fraction { at_most, Fraction }
import ./measure { Quantity }
import ./mention { Mention }
import ./reply { refusal, Refusal }
import ./scaling { is_scaled, is_stocked }
import ./stock { Destination, Portion, Stock }

const max_foods = 300
const max_steps = 100
pub const max_inputs = 30  // This is also what keeps a plan within its connection's memory.

// Foods and steps are named by their positions, which never change.
pub type Recipe { pub readonly foods: List<Food> = [], pub readonly steps: List<Step> = [] }
  // No step takes food that isn't made yet. Working backward relies on that.
  claim every food in @foods { food.flows_forward(@steps.size) }
  claim every food in @foods { food.can_be_scaled() }
  // No step takes too many foods, however it came by them.
  claim every step: Size { input_count(@foods, step) <= max_inputs }
  // Nothing ever takes food away from a step with a stated yield.
  claim every method { @keeps_stated_yields(old self) }
  claim every method { @keeps_units(old self) }

// A stated yield is one that the step couldn't make from less food. It's settled as the step is
// entered, so a leftover that's added later doesn't change it.
pub data Step { action: Text, has_stated_yield: Bool }

pub data NewFood { name: Text, quantity: Quantity }

// An amount of one of a recipe's foods, in that food's unit.
pub data Need { food: Size, amount: Fraction }

pub fn Recipe.new() -> Recipe { Recipe {} }

// ## Entering ingredients and steps

pub fn Recipe.add_ingredient(edit self, food: NewFood) { @add_food(food, none) }

// Works out what a step's inputs come to.
pub fn Recipe.needs(self, inputs: [Mention]) -> List<Need> {
  claim if succeeds {
    result.size == inputs.size
      and are_distinct(result)
      and every need in result { need.food < @foods.size }
  }

  // A singular never takes several items.
  claim if succeeds {
    every at, need in result {
      @can_mean(inputs[at].name, need.food)
        and @foods[need.food].fits_singular(inputs[at], need.amount)
    }
  }

  var needs = List<Need>()
  for input in inputs {
    food = @find(input.name)
    if needs.any(need => need.food == food) {
      fail refusal("This step lists {@foods[food].name} twice. Give one amount for it.")
    }

    needs.push(Need { food, amount: @foods[food].measure(input) })
  }

  needs
}

// Adds a step that hasn't been given its inputs yet.
pub fn Recipe.add_step(edit self, action: Str, inputs: [Need], outputs: [NewFood]) {
  claim if succeeds { @has_room_for(max_inputs) }

  if @steps.size >= max_steps { fail refusal("A recipe can have at most {max_steps} steps.") }

  // Three yolks take three eggs, but one shell can be made from more dough or less.
  takes_one_counted_food = inputs is [only] and @foods[only.food].unit is :item
  has_stated_yield = outputs.any(output => match output.quantity.unit {
    :batch => false
    :item => takes_one_counted_food
    else => true
  })

  @steps.push(Step { action, has_stated_yield })
  for output in outputs { @add_food(output, @steps.size - 1) }
}

// Gives the latest step an input, or returns false if there isn't that much left.
pub fn Recipe.supply(edit self, need: Need) -> Bool {
  proved require @can_supply(need.food), @has_room_for(1)
  claim @differs_only_in(need.food, old self)
  claim if succeeds {
    before = (old @foods)[need.food].stock
    after = @foods[need.food].stock
    result == at_most(need.amount, before.left)
      and if result and need.amount.top > 0 {
        after.total == before.total
          and after.portions
            == before.portions + [Portion { to: :step(@steps.size - 1), amount: need.amount }]
      } else {
        after == before
      }
  }

  if not @foods[need.food].stock.can_give(need.amount) { return false }
  @foods[need.food].stock.give(:step(@steps.size - 1), need.amount)
  true
}

fn Recipe.add_food(edit self, food: NewFood, source: Size?) {
  require not food.quantity.amount.is_zero()
  require source is none or food.quantity.unit is not :item or food.quantity.amount.is_whole()
  proved require if source is some(step) { step < @steps.size }

  NewFood { name, quantity: Quantity { amount, unit } } = food
  if @lookup(name).first() is some(other) {
    fail refusal("There's already a food called {@foods[other].name}. Give this one another name.")
  }

  if @foods.size >= max_foods { fail refusal("A recipe can have at most {max_foods} foods.") }
  @foods.push(Food { name, unit, batch_size: amount, source, stock: Stock(amount) })
}

// ## Making up a shortage

// Scales up whatever leads to a food until `need` is left. Leftovers are used before more is
// bought.
pub fn Recipe.make_more(edit self, need: Need) {
  claim @can_still_supply(old self) and @adds_no_inputs(old self)
  claim if succeeds {
    any batches: List<Fraction> { @is_scaled_up(old self, batches, need.as_list(@foods.size)) }
  }

  spec before = self
  wanted = need.as_list(@foods.size)
  scaled = scaling.scale(@foods, @steps.size, wanted, least: fraction.one, sizes: Map())
  spec batches = scaled.batches
  prove every count in batches { at_most(fraction.one, count) }
  prove every at, food in before.foods {
    every portion in food.stock.portions {
      if portion.to is :step(_) { scaled.foods[at].stock.covers(portion) }
    }
  } by {
    scaling.no_step_gets_less(scaled.foods[at].stock, food.stock.portions, batches)
  }

  prove every step: Size {
    input_count(scaled.foods, step) <= input_count(before.foods, step)
  } by {
    no_new_inputs(scaled.foods, before.foods, step)
  }

  @foods = scaled.foods
  prove @is_scaled_up(before, batches, wanted)
}

// Returns an amount for each food, which is nothing for all but this one.
pub fn Need.as_list(self, food_count: Size) -> List<Fraction> {
  claim result.size == food_count and every at, amount in result {
    amount == if at == @food { @amount } else { fraction.zero }
  }

  var wanted = List.filled(food_count, fraction.zero)
  wanted[@food] = @amount
  wanted
}

// Cuts back the earlier uses of a food, all in the same proportion, until `need` is left.
pub fn Recipe.make_room(edit self, need: Need) {
  proved require at_most(need.amount, @foods[need.food].stock.left) or @can_cut_back(need.food)
  claim @can_still_supply(old self) and @adds_no_inputs(old self)
  claim if succeeds {
    before = (old @foods)[need.food].stock
    after = @foods[need.food].stock
    @differs_only_in(need.food, old self)
      and if at_most(need.amount, before.left) {
        after == before
      } else {
        after.is_cut_back(before, need.amount)
      }
  }

  if @foods[need.food].stock.can_give(need.amount) { return }
  @foods[need.food].stock = @foods[need.food].stock.cut_back(need.amount)
}

// Returns the first step with a stated yield to have been given some of a food.
pub fn Recipe.stated_yield_fed_by(self, food: Size) -> Size? {
  claim (result is none) == @can_cut_back(food)

  for portion in @foods[food].stock.portions {
    if portion.to is :step(step) and @steps[step].has_stated_yield { return step }
  }

  none
}

pub fn Recipe.latest_has_stated_yield(self) -> Bool { @steps[@steps.size - 1].has_stated_yield }

// ## Placing what's unused

// The dish is what the last step makes, unless it makes several things.
pub fn Recipe.dish(self) -> Size? {
  last_step = @steps.size - 1
  if @foods.count(food => food.source == last_step) != 1 { return none }
  @foods.find_where(food => food.source == last_step)
}

// Returns the first food that has some left with nowhere to go.
pub fn Recipe.first_unused(self) -> Size? {
  claim (result is none) == is_accounted_for(self)

  @foods.find_where(food => not food.stock.left.is_zero())
}

// Sends all that's left of a food somewhere.
pub fn Recipe.place_rest(edit self, food: Size, to: Destination) {
  if to is :step(step) {
    @check_has_step(step)
    if step < @foods[food].first_step() {
      fail refusal("There's no {@foods[food].name} yet at step {step + 1}.")
    }

    if not @foods[food].stock.goes_to(to) and input_count(@foods, step) >= max_inputs {
      fail too_many_inputs()
    }
  }

  // If some goes there already, the cook should see one portion and not two.
  @foods[food].stock.take_back(earlier => earlier == to)
  @foods[food].stock.give_rest(to)
}

// Takes back what was served or discarded, so that new steps can use it.
pub fn Recipe.reopen(edit self) {
  for edit food in @foods { food.stock.take_back(to => to is not :step(_)) }
}

// ## Steps, by their numbers

pub fn Recipe.check_has_step(self, step: Size) {
  if step >= @steps.size { fail refusal("There's no step {step + 1}.") }
}

// Returns none if there's no such step.
pub fn Recipe.first_output(self, step: Size) -> read Food? {
  @foods.first_where(food => food.source == step)
}

// Returns how many foods go to a step.
pub fn input_count(foods: [Food], step: Size) -> Size {
  foods.count(food => food.stock.goes_to(:step(step)))
}

pub fn too_many_inputs() -> Refusal { refusal("A step can take at most {max_inputs} foods.") }
