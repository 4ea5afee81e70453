// What the claims about a shoot mean. None of this is built.
part of several_tables

pub spec fn is_ledger(
  ledger: Ledger,
  food: Food,
  at: Size,
  tables: [Table],
  turns: [Turn],
) -> Bool {
  match ledger {
    :bought(stock) => food.source is none
      and is_least_purchase(stock.total, food, at, turns)
      and lists_every_use(stock, food, at, tables, turns)
    :made(left) => left.size == tables.size and are_left(left, food, at, tables, turns)
  }
}

// ## Cooking

// The photographs of a food, on some tables, that don't come back.
pub spec fn spent_on_photos(tables: [Table], food: Size) -> Exact {
  last = tables.last() else return Exact { top: 0, bottom: 1 }
  earlier = spent_on_photos(tables[..tables.size - 1], food)
  if last.shots.get(food) is some(shot) and not shot.is_reused {
    earlier.plus(exact(shot.amount))
  } else {
    earlier
  }
}

pub spec fn spent_on_spares(tables: [Table], food: Size) -> Exact {
  last = tables.last() else return Exact { top: 0, bottom: 1 }
  earlier = spent_on_spares(tables[..tables.size - 1], food)
  shot = last.shots.get(food) else return earlier
  earlier.plus(as_spares(shot))
}

pub spec fn as_spares(shot: Shot) -> Exact {
  Exact { top: shot.amount.top * shot.spares, bottom: shot.amount.bottom }
}

pub spec fn spent(tables: [Table], food: Size) -> Exact {
  spent_on_photos(tables, food).plus(spent_on_spares(tables, food))
}

// Whether a turn wants all that's on its table, on top of all that the earlier ones have spent.
pub spec fn Turn.wants_enough(self, food_count: Int, earlier: [Table], table: Table) -> Bool {
  @wanted.size == food_count and every food, amount in @wanted {
    exact(amount).equals(spent(earlier, food).plus(on_table(table.shots.get(food))))
  }
}

// Whether a turn adds to what's `done` just enough to serve the tables so far, in whole items and
// in the steps' sizes.
pub spec fn Turn.cooks_just_enough(
  self,
  recipe: Recipe,
  done: [Fraction],
  sizes: StepSizes,
) -> Bool {
  done.size == recipe.steps.size
    and @so_far.size == done.size
    and @batches.size == done.size
    and every step, count in @so_far {
      makes_just_enough(recipe.foods, step, count, @so_far, @wanted, done[step], sizes.get(step))
        and is_sum(count, @batches[step], done[step])
    }
}

pub spec fn done_before(turns: [Turn], now: Int, recipe: Recipe) -> [Fraction] {
  if 0 < now <= turns.size { turns[now - 1].so_far } else { recipe.steps.map(_ => fraction.zero) }
}

pub spec fn is_schedule(turns: [Turn], recipe: Recipe, tables: [Table], sizes: StepSizes) -> Bool {
  turns.size == tables.size and every now, turn in turns {
    turn.wants_enough(recipe.foods.size, tables[..now], tables[now])
      and turn.cooks_just_enough(recipe, done_before(turns, now, recipe), sizes)
  }
}

// Whether another cook would serve the same tables, in whole items and in the steps' sizes. `other`
// has how many times over she's done each step, by each table.
pub spec fn also_serves(
  other: [List<Fraction>],
  recipe: Recipe,
  sizes: StepSizes,
  turns: [Turn],
) -> Bool {
  other.size == turns.size
    and (every so_far in other { so_far.size == recipe.steps.size })
    and every now, so_far in other {
      every step, count in so_far {
        meets_demand(recipe.foods, step, count, so_far, turns[now].wanted)
          and makes_whole_items(recipe.foods, step, count)
          and fits_size(count, sizes.get(step))
          and if now > 0 { at_most(other[now - 1][step], count) }
      }
    }
}

// Nothing is cooked or bought that the shoot could do without. By any table, a cook who works ahead
// or in any other way has done each step at least as often, and has needed as much of each food.
pub proof fn nobody_does_less(
  recipe: Recipe,
  tables: [Table],
  sizes: StepSizes,
  turns: [Turn],
  other: [List<Fraction>],
  now: Int,
) {
  require is_schedule(turns, recipe, tables, sizes),
    also_serves(other, recipe, sizes, turns),
    0 <= now < turns.size
  decreases now
  claim every step, count in turns[now].so_far { at_most(count, other[now][step]) }
  claim every at, food in recipe.foods {
    turns[now].need(food, at).at_most(demand(food, other[now], turns[now].wanted[at]))
  } by {
    demand_keeps_order(food, turns[now].so_far, other[now], turns[now].wanted[at])
  }

  spec done = done_before(turns, now, recipe)
  if now > 0 {
    nobody_does_less(recipe, tables, sizes, turns, other, now - 1)
  }

  later_steps_do_less(recipe, sizes, turns[now], done, other[now], 0)
}

// ## Shopping

// All that the shoot has needed of a food, by the time that a turn's table is laid.
pub spec fn Turn.need(self, food: Food, at: Size) -> Exact {
  demand(food, @so_far, @wanted.get(at) else fraction.zero)
}

// Whether an amount is enough by every table, and is just enough by one of them.
pub spec fn is_least_purchase(amount: Fraction, food: Food, at: Size, turns: [Turn]) -> Bool {
  (every turn in turns { turn.need(food, at).at_most(exact(amount)) })
    and any turn in turns { is_just_enough(amount, food.unit, turn.need(food, at)) }
}

// Whether a stock has each use of an ingredient, added up over the tables, and discards the rest.
pub spec fn lists_every_use(
  stock: Stock,
  food: Food,
  at: Size,
  tables: [Table],
  turns: [Turn],
) -> Bool {
  last = turns.last() else return false
  feeds_steps(stock, food.stock.portions, last.so_far)
    and exact(stock.given(:photo)).equals(spent_on_photos(tables, at))
    and exact(stock.given(:spares)).equals(spent_on_spares(tables, at))
    and stock.left.top == 0
    and every portion in stock.portions {
      portion.to is :photo | :spares | :discarded
        or is_for_step(portion, food.stock.portions, last.so_far)
    }
}

// ## Leftovers

pub spec fn discarded(left: [Leftover]) -> Exact {
  last = left.last() else return Exact { top: 0, bottom: 1 }
  earlier = discarded(left[..left.size - 1])
  if last.is_held { earlier } else { earlier.plus(exact(last.amount)) }
}

// Whether the last leftover is exactly all that's been made by a turn, less what's been spent on
// these tables, taken by steps or discarded before.
pub spec fn balances(left: [Leftover], food: Food, at: Size, tables: [Table], turn: Turn) -> Bool {
  last = left.last() else return false
  used = spent(tables, at).plus(taken(food.stock.portions, turn.so_far))
  gone = used.plus(discarded(left[..left.size - 1]))
  food.source is some(step)
    and step < turn.so_far.size
    and exact(food.stock.total)
      .times(exact(turn.so_far[step]))
      .equals(exact(last.amount).plus(gone))
}

// Whether one of these tables shows a food, or one of these turns runs a step that takes it.
pub spec fn is_called_for(food: Food, at: Size, tables: [Table], turns: [Turn]) -> Bool {
  (any table in tables { table.shots.has(at) }) or any turn in turns {
    any portion in food.stock.portions {
      portion.to is :step(step) and step < turn.batches.size and turn.batches[step].top > 0
    }
  }
}

pub spec fn are_left(
  left: [Leftover],
  food: Food,
  at: Size,
  tables: [Table],
  turns: [Turn],
) -> Bool {
  left.size <= tables.size and left.size <= turns.size and every now, rest in left {
    balances(left[..now + 1], food, at, tables[..now + 1], turns[now])
      and rest.is_held == is_called_for(food, at, tables[now + 1..], turns[now + 1..])
  }
}
