// Plans a shoot of several tables, which are photographed one after another.
part several_tables_rules, proofs/several_tables

import ./demand {
  demand, is_just_enough, makes_enough, makes_just_enough, makes_whole_items, meets_demand, taken,
}
import ./exact {
  adding_keeps_order, adds_exactly, both_fit, equal_sums, exact, Exact, in_order, product_is_exact,
  rest_covers, scaling_keeps_order, sums_regroup,
}
import ./food { Food }
import ./fraction { at_most, Fraction, is_sum }
import ./recipe { Recipe }
import ./scaling { feeds_steps, is_for_step }
import ./shot_list { on_table, Shot, Table }
import ./step_size { difference_fits, fits_size, keeps_sizes, StepSizes }
import ./stock { Portion, Stock }

// The cooking for one table.
pub data Turn {
  wanted: List<Fraction>,   // Of each food, what's on this table and what earlier ones used up.
  so_far: List<Fraction>,   // How many times over each step has been done, by this table.
  batches: List<Fraction>,  // How many of those are for this table.
}

// All that's left of a made food once a table has been shot. It's discarded unless it's held.
pub data Leftover { amount: Fraction, is_held: Bool }

// An ingredient has one stock for the whole shoot, and a made food has a leftover for each table.
pub type Ledger = bought(Stock) | made(List<Leftover>)

// There's a turn for each table, and a ledger for each food.
pub data Plan { turns: List<Turn>, ledgers: List<Ledger> }

pub fn plan(recipe: Recipe, tables: [Table], sizes: StepSizes) -> Plan {
  require not tables.is_empty()

  // By each table, each step has been done the fewest times that serve the tables so far.
  claim if succeeds { is_schedule(result.turns, recipe, tables, sizes) }

  // No table does a step in anything but a multiple of its size.
  claim if succeeds {
    every turn in result.turns { keeps_sizes(turn.batches, sizes) }
  }

  // Each ingredient is bought once, in the least amount that will do, and all food is accounted
  // for.
  claim if succeeds {
    result.ledgers.size == recipe.foods.size and every at, food in recipe.foods {
      is_ledger(result.ledgers[at], food, at, tables, result.turns)
    }
  }

  turns = schedule(recipe, tables, sizes)
  var ledgers = List<Ledger>()
  for at, food in recipe.foods {
    invariant ledgers.size == at and every done in 0..at {
      is_ledger(ledgers[done], recipe.foods[done], done, tables, turns)
    }

    ledgers.push(match food.source {
      none => :bought(buy(food, at, tables, turns))
      some(step) => :made(leftovers(food, at, step, tables, turns))
    })
  }

  Plan { turns, ledgers }
}

// ## Cooking
// Each table is planned as if it and all the earlier ones were a single order, which has been
// partly cooked already. So leftovers count toward it, and whole items are never rounded up twice.

fn schedule(recipe: Recipe, tables: [Table], sizes: StepSizes) -> List<Turn> {
  claim if succeeds { is_schedule(result, recipe, tables, sizes) }
  claim if succeeds {
    every turn in result { keeps_sizes(turn.batches, sizes) }
  }

  var turns = List<Turn>(), done = recipe.steps.map(_ => fraction.zero)
  for now, table in tables {
    invariant done == done_before(turns, now, recipe) and done.size == recipe.steps.size

    turn = next_turn(recipe, tables[..now], table, done, sizes)
    done = turn.so_far
    turns.push(turn)
  }

  turns
}

fn next_turn(
  recipe: Recipe,
  earlier: [Table],
  table: Table,
  done: [Fraction],
  sizes: StepSizes,
) -> Turn {
  proved require done.size == recipe.steps.size
  proved require every step, count in done {
    makes_whole_items(recipe.foods, step, count) and fits_size(count, sizes.get(step))
  }

  claim if succeeds {
    result.wants_enough(recipe.foods.size, earlier, table)
      and result.cooks_just_enough(recipe, done, sizes)
  }

  claim if succeeds { keeps_sizes(result.batches, sizes) }

  wanted = List.filled_by(recipe.foods.size, food => wanted_by(earlier, table, food))
  so_far = scaling.work_backward(recipe.foods, wanted, least: done, sizes)
  batches = List.filled_by(so_far.size, step => so_far[step].minus(done[step]))
  prove every step, count in batches { is_sum(so_far[step], count, done[step]) }
  prove every step, count in batches { fits_size(count, sizes.get(step)) } by {
    difference_fits(so_far[step], count, done[step], sizes.get(step))
  }

  Turn { wanted, so_far, batches }
}

fn wanted_by(earlier: [Table], table: Table, food: Size) -> Fraction {
  claim if succeeds {
    exact(result).equals(spent(earlier, food).plus(on_table(table.shots.get(food))))
  }

  gone = used_up(earlier, food)
  shown = table.shots.get(food)?.with_spares() else fraction.zero
  wanted = gone.plus(shown)
  proof adds_exactly(wanted, gone, shown, spent(earlier, food), on_table(table.shots.get(food)))
  wanted
}

// Returns what some tables have taken of a food for good.
fn used_up(tables: [Table], food: Size) -> Fraction {
  claim if succeeds { exact(result).equals(spent(tables, food)) }

  (photos, spares) = photos_and_spares(tables, food)
  both = photos.plus(spares)
  proof adds_exactly(
    both,
    photos,
    spares,
    spent_on_photos(tables, food),
    spent_on_spares(tables, food),
  )
  both
}

// Adds up a food's photographs that don't come back, and its spares.
fn photos_and_spares(tables: [Table], food: Size) -> (Fraction, Fraction) {
  claim if succeeds {
    exact(result.0).equals(spent_on_photos(tables, food))
      and exact(result.1).equals(spent_on_spares(tables, food))
  }

  var photos = fraction.zero, spares = fraction.zero
  for at, table in tables {
    shot = table.shots.get(food) else continue
    spec before = (photos, spares)
    for_spares = shot.for_spares()
    if not shot.is_reused { photos = photos.plus(shot.amount) }
    spares = spares.plus(for_spares)
    proof {
      adds_exactly(
        spares,
        before.1,
        for_spares,
        spent_on_spares(tables[..at], food),
        as_spares(shot),
      )
      if not shot.is_reused {
        adds_exactly(
          photos,
          before.0,
          shot.amount,
          spent_on_photos(tables[..at], food),
          exact(shot.amount),
        )
      }
    }
  }

  (photos, spares)
}

// ## Shopping

// Says how much of an ingredient to buy, and where it all ends up.
fn buy(food: Food, at: Size, tables: [Table], turns: [Turn]) -> Stock {
  proved require turns.size == tables.size and tables.size > 0
  spec earlier = tables[..tables.size - 1]
  spec shown = on_table(tables[tables.size - 1].shots.get(at))
  proved require every turn in turns { at < turn.wanted.size }
  proved require exact(turns[turns.size - 1].wanted[at]).equals(spent(earlier, at).plus(shown))
  claim if succeeds {
    is_least_purchase(result.total, food, at, turns)
      and lists_every_use(result, food, at, tables, turns)
  }

  total = least_purchase(food, at, turns)
  last = turns[turns.size - 1]
  (photos, spares) = photos_and_spares(tables, at)
  spec for_steps = taken(food.stock.portions, last.so_far)
  proof all_uses_fit(exact(total), for_steps, exact(last.wanted[at]), tables, at)
  var stock = scaling.share_out(total, food.stock, last.so_far)
  proof {
    rest_covers(exact(total), exact(stock.left), for_steps, spent(tables, at))
    equal_sums(
      exact(photos),
      exact(spares),
      spent_on_photos(tables, at),
      spent_on_spares(tables, at),
    )
    both_fit(stock.left, photos, spares, spent(tables, at))
  }

  stock.give(:photo, photos)
  stock.give(:spares, spares)
  stock.give_rest(:discarded)
  stock
}

// Food comes back, so it isn't always the last table that needs the most.
fn least_purchase(food: Food, at: Size, turns: [Turn]) -> Fraction {
  proved require turns.size > 0 and every turn in turns { at < turn.wanted.size }
  claim if succeeds { is_least_purchase(result, food, at, turns) }

  var most = fraction.zero
  spec var peak = 0
  for now, turn in turns {
    invariant every done in 0..now { turns[done].need(food, at).at_most(exact(most)) }
    invariant 0 <= peak < turns.size
      and if now > 0 { exact(most).equals(turns[peak].need(food, at)) }

    need = scaling.combined_need(food, turn.so_far, turn.wanted[at])
    if now == 0 or need.exceeds(most) {
      prove every done in 0..now { turns[done].need(food, at).at_most(exact(need)) } by {
        in_order(turns[done].need(food, at), exact(most), exact(need))
      }

      most = need
      spec peak = now
    }

    proof in_order(turn.need(food, at), exact(need), exact(most))
  }

  total = if food.unit is :item { most.rounded_up() } else { most }
  proof rounding_is_least(total, most, food, at, turns, peak)
  total
}

// ## Leftovers

// A food can be discarded more than once, if its step runs again for the sake of another output.
fn leftovers(food: Food, at: Size, step: Size, tables: [Table], turns: [Turn]) -> List<Leftover> {
  proved require food.source == step, tables.size == turns.size
  claim if succeeds {
    result.size == turns.size and are_left(result, food, at, tables, turns)
  }

  var left = List<Leftover>(), binned = fraction.zero
  for now, turn in turns {
    invariant left.size == now and are_left(left, food, at, tables, turns)

    made = food.stock.total.times(turn.so_far[step])
    on_tables = used_up(tables[..now + 1], at)
    used = scaling.combined_need(food, turn.so_far, on_tables)
    gone = used.plus(binned)
    amount = made.minus(gone)
    is_held = tables[now + 1..].any(later => later.shots.has(at))
      or turns[now + 1..].any(later => later.takes(food))
    spec before = left
    spec binned_before = binned
    left.push(Leftover { amount, is_held })
    if not is_held { binned = binned.plus(amount) }
    proof {
      spec for_steps = taken(food.stock.portions, turn.so_far)
      spec all_used = spent(tables[..now + 1], at).plus(for_steps)
      spec all_gone = all_used.plus(discarded(before))
      equal_sums(exact(on_tables), for_steps, spent(tables[..now + 1], at), for_steps)
      in_order(exact(used), exact(on_tables).plus(for_steps), all_used)
      adds_exactly(gone, used, binned_before, all_used, discarded(before))
      adds_exactly(made, amount, gone, exact(amount), all_gone)
      product_is_exact(made, food.stock.total, turn.so_far[step])
      in_order(
        exact(food.stock.total).times(exact(turn.so_far[step])),
        exact(made),
        exact(amount).plus(all_gone),
      )
    }
  }

  left
}

fn Turn.takes(self, food: Food) -> Bool {
  food.stock.portions.any(portion => portion.to is :step(step) and not @batches[step].is_zero())
}
