// A slow, plain model of the dialogue, written from README.md and NOTES.md. It keeps its own books,
// and calls none of the server's code.
import ./knife
import ./measure { Unit }
import ./rational { number, Rational }
import ./stock { Destination }

pub data Food {
  unit: Unit,
  total: Rational,
  is_plural: Bool = false,  // Whether its name was entered in the plural.
  source: Size? = none,
  sent: Map<Destination, Rational> = Map(),
}

pub type Amount = unstated | rest | share(Rational) | batches(Rational) | exactly(Rational)

pub data Mention { food: Size, amount: Amount, is_plural: Bool }

pub type Answer =
  | more
  | use_rest
  | split(Rational)
  | discard
  | serve
  | add_to(step: Size, making: Size?)

pub type Line =
  | ingredient(Food)
  | step(inputs: List<Mention>, outputs: List<Food>)
  | done
  | reopen
  | choose_table(Int)
  | show(Mention, spares: Int, is_reused: Bool)
  | drop(food: Size)
  | round(step: Int, size: Rational?, making: Size?)
  | answer(Answer, food: Size?)

pub type Question = short(food: Size, wanted: Rational) | unused(food: Size, left: Rational)

pub data Shot { amount: Rational, spares: Int, is_reused: Bool }

pub data Model {
  foods: List<Food> = [],
  as_entered: List<Rational> = [],  // Each food's amount on the line that brought it in.
  steps: Size = 0,
  with_stated_yields: List<Size> = [],
  lacking: List<(Size, Rational)> = [],  // The inputs that the latest step still has to get.
  is_done: Bool = false,
  chosen: Int = 1,
  shots: Map<(Int, Size), Shot> = Map(),  // By table and food.
  sizes: Map<Int, Rational> = Map(),      // By step.
}

data Refused {}

fn refuse_unless(is_allowed: Bool) {
  if not is_allowed { fail Refused {} }
}

fn Food.left(self) -> Rational {
  var left = copy @total
  for _, amount in @sent { left = left.sub(amount) }

  left
}

fn Food.send(edit self, to: Destination, amount: Rational) {
  if not amount.is_zero() { @sent[to] = amount.add(@sent.get(to) else number(0)) }
}

pub fn Model.question(self) -> Question? {
  if @lacking.first() is some((food, wanted)) { return :short(food, wanted) }
  if not @is_done { return none }
  food = try @foods.find_where(each => not each.left().is_zero())
  :unused(food, @foods[food].left())
}

// Returns the model as a line leaves it, or none if the line should be refused.
pub fn Model.after(self, line: Line) -> Model? {
  var next = copy self
  next.apply(line) catch _ { return none }
  if next.starves_a_step(self) { none } else { next }
}

// Whether a step with a stated yield is due less of any food than it was.
fn Model.starves_a_step(self, before: Model) -> Bool {
  for step in before.with_stated_yields {
    for food in 0..before.foods.size {
      if @due(step, food).is_below(before.due(step, food)) { return true }
    }
  }

  false
}

// How much of a food a step has, or is still waiting for.
fn Model.due(self, step: Size, food: Size) -> Rational {
  if step == @steps - 1 and @lacking.first_where(need => need.0 == food) is some((_, wanted)) {
    return wanted
  }

  @foods[food].sent.get(:step(step)) else number(0)
}

pub fn Model.accepts(self, answer: Answer) -> Bool { @after(:answer(answer, none)) is not none }

pub fn Model.is_made_by(self, step: Int, food: Size) -> Bool {
  food < @foods.size and @foods[food].source is some(source) and source == step
}

fn Model.apply(edit self, line: Line) {
  match line {
    :round(step, _, some(food)) => refuse_unless(@is_made_by(step, food))
    :answer(:add_to(step, some(food)), _) => refuse_unless(@is_made_by(step, food))
    else => {}
  }

  match (@question(), line) {
    (some(:short(food, _) | :unused(food, _)), :answer(_, some(named)))
      if named != food => fail Refused {}
    (some(:short(food, wanted)), :answer(answer, _)) => @settle_shortage(food, wanted, answer)
    (some(:unused(food, left)), :answer(answer, _)) => @settle_leftover(food, left, answer)
    (some(_), _) => fail Refused {}
    (none, _) => if @is_done { @shoot(line) } else { @enter(line) }
  }

  while @lacking.first() is some(need) and not @foods[need.0].left().is_below(need.1) {
    (food, amount) = @lacking.remove(0)
    @foods[food].send(:step(@steps - 1), amount)
  }
}

fn Model.measure(self, mention: Mention) -> Rational {
  food = @foods[mention.food]
  if food.unit is :item and food.is_plural and number(1).is_below(food.total) {
    refuse_unless(mention.is_plural or mention.amount is :rest | :batches(_) | :exactly(_))
  }

  amount: Rational = match mention.amount {
    :unstated => food.total
    :rest => food.left()
    :share(share) => food.total.mul(share)
    :batches(count) => @as_entered[mention.food].mul(count)
    :exactly(stated) => stated
  }

  refuse_unless(not amount.is_zero())
  amount
}

fn Model.add_food(edit self, food: Food) {
  @foods.push(food)
  @as_entered.push(food.total)
}

fn Model.enter(edit self, line: Line) {
  match line {
    :ingredient(food) if food.unit is not :batch => @add_food(food)
    :step(inputs, outputs) => {
      refuse_unless(Set.of(inputs.map(input => input.food)).size == inputs.size)
      refuse_unless(outputs.all(food => food.unit is not :item or food.total.is_whole()))
      @lacking = inputs.map(input => (input.food, @measure(input)))
      for food in outputs { @add_food(Food { ..food, source: @steps }) }

      units = outputs.map(food => food.unit)
      takes_one_counted_food = inputs.map(input => @foods[input.food].unit) == [:item]
      if units.has(:gram) or (takes_one_counted_food and units.has(:item)) {
        @with_stated_yields.push(@steps)
      }

      @steps += 1
    }
    :done => {
      refuse_unless(@steps > 0)
      @is_done = true
      last = @steps - 1
      has_dish = @foods.count(food => food.source == last) == 1
      for edit food in @foods {
        if has_dish and food.source == last { food.send(:served, food.left()) }
      }
    }
    else => fail Refused {}
  }
}

fn Model.shoot(edit self, line: Line) {
  match line {
    :choose_table(table) if 1 <= table <= 20 => @chosen = table
    :show(stage, spares, is_reused) => {
      is_counted = @foods[stage.food].unit is :item
      amount = if is_counted and stage.amount is :unstated { number(1) } else { @measure(stage) }
      items = amount.mul(number(1 + spares)).ceiling()
      refuse_unless(not is_counted or not items.is_below(knife.items_used(amount, 1 + spares)))
      if is_counted and not amount.is_whole() { refuse_unless(@chosen == 1 and not is_reused) }
      @shots[(@chosen, stage.food)] = Shot { amount, spares, is_reused }
    }
    :drop(food) => refuse_unless(@shots.swap_remove((@chosen, food)) is not none)
    :round(step, none, _) if 0 <= step < @steps => @sizes.retain((other, _) => other != step)
    :round(step, some(size), _) if 0 <= step < @steps => {
      refuse_unless([number(1), number(1, 2), number(1, 3), number(1, 4)].has(size))
      @sizes[step] = size
    }
    :reopen => {
      @is_done = false
      for edit food in @foods { food.sent.retain((to, _) => to is not :served | :discarded) }
    }
    else => fail Refused {}
  }
}

fn Model.settle_leftover(edit self, at: Size, left: Rational, answer: Answer) {
  edit food = @foods[at]
  match answer {
    :discard => food.send(:discarded, left)
    :serve => food.send(:served, left)
    :add_to(step, _) if (food.source else -1) < step < @steps => food.send(:step(step), left)
    else => fail Refused {}
  }
}

fn Model.settle_shortage(edit self, at: Size, wanted: Rational, answer: Answer) {
  match answer {
    :more => @make_more(at, wanted)
    :use_rest => @lacking[0].1 = @measure(Mention { food: at, amount: :rest, is_plural: false })
    :split(share) => {
      edit food = @foods[at]
      refuse_unless(not food.sent.is_empty())
      @lacking[0].1 = food.total.mul(share)
      used = food.total.sub(food.left())
      for_others = food.total.mul(number(1).sub(share))
      if for_others.is_below(used) {
        food.sent = Map.of_pairs(food.sent.map((to, had) => (to, for_others.mul(had.div(used)))))
      }
    }
    else => fail Refused {}
  }
}

// ## MORE
// The server works backward once. This goes on raising whichever step falls short, until none does.

fn Model.make_more(edit self, short: Size, wanted: Rational) {
  extra = List.filled_by(@foods.size, at => if at == short { copy wanted } else { number(0) })
  var batches = List.filled(@steps, number(1)), is_settled = false
  while not is_settled {
    is_settled = true
    for at, food in @foods {
      step = food.source else continue
      needed = food.taken(batches).add(extra[at]).div(food.total)
      if batches[step].is_below(needed) {
        batches[step] = @next_possible(step, needed)
        is_settled = false
      }
    }
  }

  for at, edit food in @foods {
    need = food.taken(batches).add(extra[at])
    if food.source is some(step) {
      food.total = food.total.mul(batches[step])
    } else if food.total.is_below(need) {
      food.total = if food.unit is :item { need.ceiling() } else { need }
    }

    for step, count in batches {
      if food.sent.get(:step(step)) is some(amount) { food.sent[:step(step)] = amount.mul(count) }
    }
  }
}

fn Food.taken(self, batches: [Rational]) -> Rational {
  var sum = number(0)
  for to, amount in @sent {
    if to is :step(step) { sum = sum.add(amount.mul(batches[step])) }
  }

  sum
}

// Counts up one of a step's items, until the step makes enough and all its items are whole.
fn Model.next_possible(self, step: Size, needed: Rational) -> Rational {
  items = @foods.filter(food => food.source == step and food.unit is :item)
  first = items.first() else return needed
  var count = first.total.mul(needed).ceiling()
  while not items.all(item => item.total.mul(count.div(first.total)).is_whole()) {
    count = count.add(number(1))
  }

  count.div(first.total)
}
