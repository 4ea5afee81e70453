// A model cook, who has the recipe but knows a plan only from its printed lines. She does just what
// they say, in order, and has to understand every one.
import ./fraction
import ./kitchen
import ./measure { Unit }
import ./rational { exact, number, Rational }
import ./recipe { Recipe }
import ./shot_list { Shot }
import ./step_size { StepSizes }

// Food is on the counter from when it's bought or made until a line says where it goes.
pub type Place = counter | for_step(Int) | photograph | spare | bin

type Cook {
  recipe: Recipe,
  bowls: Map<(Size, Place), Rational> = Map(),  // How much of each food is in each place.
  step: Int = 0,                                // As it's printed, so it's 0 while she shops.
  batches: Rational = number(0),
}

// Follows the reply to PLAN. Every shot has to end up on the table, and all else in the bin.
pub fn expect_sheet_lays_table(
  recipe: Recipe,
  shots: Map<Size, Shot>,
  sizes: StepSizes,
  reply: Str,
) {
  var cook = Cook { recipe }
  sheet = reply.strip_prefix("  Shopping list\n") else panic("no shopping list in {reply}")
  sections = sheet.cut_text("\nOK ").0.split_text("\n  Step ").list()
  for line in sections[0].lines() { cook.buy(line.trim()) }
  for step, section in sections[1..] {
    cook.do_step(section.lines().map(line => line.trim()))
    kitchen.expect_size_is_kept(sizes, step, cook.batches)
  }

  expect cook.step == recipe.steps.size
  for food, shot in shots {
    expect cook.empty(food, :photograph) == exact(shot.amount)
    expect cook.empty(food, :spare) == exact(shot.amount).mul(number(shot.spares))
  }

  expect cook.bowls.all(((_, place), amount) => place is :bin or amount.is_zero())
}

// ## Following the lines

// Follows a line such as "6 x eggs: 2 1/2 to step 1, 3 to step 3, 1/2 discarded".
fn Cook.buy(edit self, line: Str) {
  (bought, portions) = cut_at(line, ": ")
  (food, amount) = read_food(@recipe, bought)
  expect @recipe.foods[food].source is none
  @fill(food, :counter, amount)

  for portion in portions.split_text(", ") {
    (part, words) = read_number(portion)
    place = match skip_unit(@recipe.foods[food].unit, words).words().list() {
      ["to", "step", step] => Place.for_step(read_int(step))
      ["to", "photograph"] => :photograph
      ["spare"] => :spare
      ["discarded"] => :bin
      else => panic("can't follow {line}")
    }

    @move(food, part, place)
  }
}

// Follows a heading such as "1. Rub in: 2 x the recipe, so 1 extra", and the lines below it.
fn Cook.do_step(edit self, lines: [Str]) {
  @step += 1
  @batches = read_batches(skip(lines[0], "{@step}. {@recipe.steps[@step - 1].action}: "))
  if @batches.is_zero() {
    expect lines.size == 1
    return
  }

  @use_inputs(read_foods(@recipe, skip(lines[1], "Take ")))
  @make_outputs(read_foods(@recipe, skip(lines[2], "Make ")))
  for line in lines[3..] { @put_away(line) }
}

// A step takes just what was kept for it, and that's in the recipe's proportions.
fn Cook.use_inputs(edit self, amounts: [Rational]) {
  for at, food in @recipe.foods {
    expect amounts[at] == exact(food.stock.given(:step(@step - 1))).mul(@batches)
  }

  for food, amount in amounts { expect @empty(food, :for_step(@step)) == amount }
}

fn Cook.make_outputs(edit self, amounts: [Rational]) {
  for at, amount in amounts {
    food = @recipe.foods[at]
    if food.source == @step - 1 {
      expect amount == exact(food.stock.total).mul(@batches)
      @fill(at, :counter, amount)
    } else {
      expect amount.is_zero()
    }
  }
}

fn Cook.put_away(edit self, line: Str) {
  (what, place) = if line.cut_text(" for step ") is (kept, some(step)) {
    (skip(kept, "Keep "), Place.for_step(read_int(step)))
  } else if line.strip_suffix(" to photograph") is some(shown) {
    (skip(shown, "SET ASIDE "), Place.photograph)
  } else if line.strip_suffix(" as spare") is some(spare) {
    (skip(spare, "SET ASIDE "), Place.spare)
  } else {
    (skip(line, "Discard "), Place.bin)
  }

  (food, amount) = read_food(@recipe, what)
  expect @recipe.foods[food].source == @step - 1
  @move(food, amount, place)
}

// ## Bowls

// Each bowl is filled once, and a whole item can't be bought or made in part.
fn Cook.fill(edit self, food: Size, place: Place, amount: Rational) {
  expect not amount.is_zero() and not @bowls.has((food, place))
  if place is :counter and @recipe.foods[food].unit is :item { expect amount.is_whole() }
  @bowls[(food, place)] = amount
}

fn Cook.empty(edit self, food: Size, place: Place) -> Rational {
  @bowls.swap_remove((food, place)) else number(0)
}

fn Cook.move(edit self, food: Size, amount: Rational, to: Place) {
  on_counter = @empty(food, :counter)
  expect not on_counter.is_below(amount)
  @bowls[(food, :counter)] = on_counter.sub(amount)
  @fill(food, to, amount)
}

// ## Reading

// Returns where a shopping list sends each part of each food. Its lines have to balance.
pub fn read_shopping_list(recipe: Recipe, lines: Str) -> Map<(Size, Place), Rational> {
  var cook = Cook { recipe }
  for line in lines.lines() { cook.buy(line.trim()) }

  expect cook.bowls.all(((_, place), amount) => place is not :counter or amount.is_zero())
  cook.bowls.retain(((_, place), _) => place is not :counter)
  cook.bowls
}

// Reads "2 x the recipe, so 1 extra" or "skip it".
pub fn read_batches(text: Str) -> Rational {
  if text == "skip it" { return number(0) }

  (batches, words) = read_number(text)
  if number(1).is_below(batches) {
    expect read_number(skip(words, "x the recipe, so ")) == (batches.sub(number(1)), "extra")
  } else {
    expect words == "x the recipe" and not batches.is_zero()
  }

  batches
}

// Reads a list of foods, and returns its amount of each of the recipe's.
pub fn read_foods(recipe: Recipe, text: Str) -> List<Rational> {
  var amounts = List.filled(recipe.foods.size, number(0))
  for part in text.split_text(", ") {
    (food, amount) = read_food(recipe, part)
    amounts[food] = amounts[food].add(amount)
  }

  amounts
}

// Reads "250 g flour", "3 x eggs" or "1/2 batch of dough".
pub fn read_food(recipe: Recipe, text: Str) -> (Size, Rational) {
  (amount, words) = read_number(text)
  name = cut_at(words, " ").1.trim_prefix("of ")
  food = recipe.foods.find_where(each => each.name == name) else panic("no food in {text}")
  expect [name, "of {name}", "x {name}"].has(skip_unit(recipe.foods[food].unit, words))
  (food, amount)
}

// Returns what follows a food's unit, which the text has to begin with.
fn skip_unit(unit: Unit, text: Str) -> Text {
  if unit is :item { return text }
  (word, rest) = cut_at(text, " ")
  expect word == unit.singular or word == unit.plural
  rest
}

// Returns the number that a text begins with, such as "2 1/2", and the words after it. If its
// denominator is over 16, those words need a decimal that agrees with it, which is left out.
pub fn read_number(text: Str) -> (Rational, Text) {
  size = text.bytes.skip(0, ascii_set("0123456789/ "))
  var amount = number(0)
  for part in text[..size].words() {
    (over, under) = part.cut('/')
    amount = amount.add(number(read_int(over), read_int(under else "1")))
  }

  if not needs_decimal(text[..size].trim()) {
    expect not text.contains("(about ")
    return (amount, text[size..])
  }

  (before, rest) = cut_at(text[size..], "(about ")
  (decimal, after) = cut_at(rest, ")")
  expect_good_decimal(decimal, amount)
  (amount, (before.trim() + after).trim())
}

fn needs_decimal(written: Str) -> Bool {
  written.cut('/').1 is some(under) and read_int(under) > 16
}

// Each line of a reply needs as many decimals as it has fractions that are hard to measure.
pub fn expect_decimals(reply: Str) {
  for line in reply.lines() {
    hard = line.words().filter(word => needs_decimal(word.trim_end_chars(ascii_set(",:.?"))))
    expect (line, line.count("(about ")) == (line, hard.size)
  }
}

// The cook weighs by the decimal, so it's right to its last place, of two or more, and is never
// over half a percent out.
fn expect_good_decimal(decimal: Str, amount: Rational) {
  (units, places) = cut_at(decimal, ".")
  expect places.size >= 2

  var last_place = number(1)
  for _ in 0..places.size { last_place = last_place.div(number(10)) }

  weighed = number(read_int(units + places)).mul(last_place)
  error = if weighed.is_below(amount) { amount.sub(weighed) } else { weighed.sub(amount) }
  expect not last_place.div(number(2)).is_below(error)
  expect not amount.div(number(200)).is_below(error)
}

type Positive = Int where it >= 1

test "an amount reads back, with a good decimal" (top: u32, bottom: Positive) {
  amount = fraction.ratio(top, bottom)
  expect read_number(Unit.item.show(amount)) == (exact(amount), "")
}

pub fn read_int(text: Str) -> Int { text.to_int() else panic("{text} isn't a number") }

pub fn skip(text: Str, prefix: Str) -> Text {
  text.strip_prefix(prefix) else panic("{text} doesn't begin with {prefix}")
}

pub fn cut_at(text: Str, separator: Str) -> (Text, Text) {
  (before, some(after)) = text.cut_text(separator) else panic("{text} has no {separator}")
  (before, after)
}
