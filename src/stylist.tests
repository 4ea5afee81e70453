// A stylist who types at random. Most of her lines suit the moment, and some don't.
import random { Rng }
import ./model { Answer, Food, Line, Mention, Model }
import ./rational { number, Rational }

pub fn next_line(edit rng: Rng, model: Model) -> Line {
  if model.foods.size < 2 { return :ingredient(new_food(edit rng)) }
  if rng.below(10) == 0 {
    return match rng.below(4) {
      0 => :answer(shortage_answer(edit rng), named_food(edit rng, model))
      1 => :answer(leftover_answer(edit rng, model), named_food(edit rng, model))
      2 => shot_line(edit rng, model)
      else => recipe_line(edit rng, model)
    }
  }

  match model.question() {
    some(:short(_, _)) => :answer(shortage_answer(edit rng), named_food(edit rng, model))
    some(:unused(_, _)) => :answer(leftover_answer(edit rng, model), named_food(edit rng, model))
    none => if model.is_done { shot_line(edit rng, model) } else { recipe_line(edit rng, model) }
  }
}

fn recipe_line(edit rng: Rng, model: Model) -> Line {
  match rng.below(7) {
    0 => :ingredient(new_food(edit rng))
    1 => :done
    else => :step(
      List.filled_by(1 + rng.below(3), _ => mention(edit rng, model)),
      List.filled_by(1 + rng.below(3), _ => new_food(edit rng)),
    )
  }
}

fn shot_line(edit rng: Rng, model: Model) -> Line {
  match rng.below(10) {
    0 => :reopen
    1 => :drop(rng.below(model.foods.size))
    2 => :choose_table([0, 1, 1, 2, 2, 3, 20, 21][rng.below(8)])
    3 | 4 => {
      step = rng.below(model.steps + 2) - 1
      :round(step, step_size(edit rng), named_output(edit rng, model, step))
    }
    else => :show(mention(edit rng, model), rng.below(4), is_reused: rng.below(3) == 0)
  }
}

fn step_size(edit rng: Rng) -> Rational? {
  match rng.below(6) {
    0 => none
    1 => number(rng.below(4), 1 + rng.below(6))
    else => number(1, 1 + rng.below(4))
  }
}

fn shortage_answer(edit rng: Rng) -> Answer {
  match rng.below(4) {
    0 => :use_rest
    1 => :split(share(edit rng))
    else => :more
  }
}

fn leftover_answer(edit rng: Rng, model: Model) -> Answer {
  match rng.below(3) {
    0 => :discard
    1 => :serve
    else => {
      step = rng.below(model.steps + 1)
      :add_to(step, named_output(edit rng, model, step))
    }
  }
}

// An answer names the food in question, or no food, or now and then any at all.
fn named_food(edit rng: Rng, model: Model) -> Size? {
  match (rng.below(8), model.question()) {
    (0, _) => rng.below(model.foods.size + 1)
    (1..=3, some(:short(food, _) | :unused(food, _))) => food
    else => none
  }
}

// ADD and ROUND name one of their step's outputs, or no food, or now and then any at all.
fn named_output(edit rng: Rng, model: Model, step: Int) -> Size? {
  outputs = List.filled_by(model.foods.size, at => at).filter(food => model.is_made_by(step, food))
  match rng.below(6) {
    0 => rng.below(model.foods.size + 1)
    1 | 2 if not outputs.is_empty() => outputs[rng.below(outputs.size)]
    else => none
  }
}

fn new_food(edit rng: Rng) -> Food {
  food = match rng.below(12) {
    0..=2 => Food { unit: :batch, total: number(1) }
    3..=5 => Food { unit: :gram, total: number(1 + rng.below(8), 2) }
    6 => Food { unit: :item, total: number(3, 2) }
    else => Food { unit: :item, total: number(1 + rng.below(6)) }
  }

  Food { ..food, is_plural: rng.below(2) == 0 }
}

// Amounts are small and few, so that a step often wants exactly what's left.
fn mention(edit rng: Rng, model: Model) -> Mention {
  Mention {
    food: rng.below(model.foods.size),
    amount: match rng.below(5) {
      0 => :unstated
      1 => :rest
      2 => :share(share(edit rng))
      3 => :batches(number(1 + rng.below(4), 2))
      else => :exactly(number(1 + rng.below(4), 2))
    },
    is_plural: rng.below(2) == 0,
  }
}

fn share(edit rng: Rng) -> Rational { number(1 + rng.below(5), 6) }

// ## Typing

// A food is named for its position, so new ones are numbered on from the model's.
pub fn typed(edit rng: Rng, line: Line, model: Model) -> Text {
  match line {
    :ingredient(food) => "INGREDIENT {typed_food(food, model.foods.size)}"
    :step(inputs, outputs) => {
      taken = inputs.map(input => typed_mention(edit rng, input, model))
      made = List.filled_by(outputs.size, at => typed_food(outputs[at], model.foods.size + at))
      "STEP Cook: {taken.join(", ")} -> {made.join(", ")}"
    }
    :done => "DONE"
    :reopen => "EDIT"
    :choose_table(table) => "TABLE {table}"
    :show(stage, spares, is_reused) => {
      ending = if is_reused { ", reuse" } else { "" }
      "SHOW {typed_mention(edit rng, stage, model)}, {spares} spares{ending}"
    }
    :drop(food) => "DROP food {food}"
    :round(step, none, making) => "ROUND step {step + 1} to any{typed_making(making)}"
    :round(step, some(size), making) => "ROUND step {step + 1} to {size}{typed_making(making)}"
    :answer(answer, none) => typed_answer(answer, "")
    :answer(answer, some(food)) => typed_answer(answer, " for food {food}")
  }
}

fn typed_answer(answer: Answer, for_food: Str) -> Text {
  match answer {
    :more => "MORE{for_food}"
    :use_rest => "REST{for_food}"
    :split(part) => "SPLIT {part}{for_food}"
    :discard => "DISCARD{for_food}"
    :serve => "SERVE{for_food}"
    :add_to(step, making) => "ADD {step + 1}{for_food}{typed_making(making)}"
  }
}

fn typed_making(output: Size?) -> Text {
  if output is some(food) { ", making food {food}" } else { "" }
}

fn typed_food(food: Food, at: Size) -> Text {
  name = name_of(at, food.is_plural)
  if food.unit is :batch { name } else { "{food.total} {food.unit.singular} {name}" }
}

pub fn name_of(food: Size, is_plural: Bool) -> Text {
  if is_plural { "food {food}s" } else { "food {food}" }
}

fn typed_mention(edit rng: Rng, mentioned: Mention, model: Model) -> Text {
  amount = match mentioned.amount {
    :unstated => ""
    :rest => "rest of"
    :share(part) => typed_share(edit rng, part)
    :batches(count) => "{count} batch of"
    :exactly(stated) => "{stated} {model.foods[mentioned.food].unit.singular}"
  }

  "{amount} {name_of(mentioned.food, mentioned.is_plural)}"
}

// She words a share in any of the ways that a cookbook does.
fn typed_share(edit rng: Rng, part: Rational) -> Text {
  halves = ["half", "Half", "½", "0.5", "1/2"]
  amount: Text = if part == number(1, 2) { halves[rng.below(halves.size)] } else { "{part}" }
  "{amount} {["of", "of the", "the", "THE"][rng.below(4)]}"
}
