// Plans a shoot of several tables, which are photographed one after another.
import ./food { Food }
import ./fraction { Fraction }
import ./plan { Shot }
import ./recipe { Recipe }
import ./scaling
import ./stock { Stock }

pub const max_tables = 20

pub type TableNumber = Int where 1 <= it <= max_tables

// Shots are found by their foods' positions in the recipe.
pub data Table { number: TableNumber, shots: Map<Size, Shot> = Map() }

// The cooking for one table.
pub data Turn {
  wanted: List<Fraction>,   // Of each food, what's on this table and what earlier ones used up.
  so_far: List<Fraction>,   // How many times over each step has been done, by this table.
  batches: List<Fraction>,  // How many of those are for this table.
}

// All that's left of a made food once a table has been shot. It's discarded unless it's held.
pub data Leftover { amount: Fraction, is_held: Bool }

// An ingredient has one stock for the whole shoot, and a made food has a leftover for each table.
pub type Ledger = bought(Stock) | made(List<Leftover>)

// There's a turn for each table, and a ledger for each food.
pub data Shoot { turns: List<Turn>, ledgers: List<Ledger> }

pub fn make(recipe: Recipe, tables: [Table]) -> Shoot {
  require not tables.is_empty()

  turns = schedule(recipe, tables)
  var ledgers = List<Ledger>()
  for at, food in recipe.foods {
    ledgers.push(match food.source {
      none => :bought(buy(food, at, tables, turns))
      some(step) => :made(leftovers(food, at, step, tables, turns))
    })
  }

  Shoot { turns, ledgers }
}

// ## Cooking
// Each table is planned as if it and all the earlier ones were a single order, which has been
// partly cooked already. So leftovers count toward it, and whole items are never rounded up twice.

fn schedule(recipe: Recipe, tables: [Table]) -> List<Turn> {
  var turns = List<Turn>(), done = List.filled(recipe.steps.size, fraction.zero)
  for at, table in tables {
    wanted = List.filled_by(recipe.foods.size, food => wanted_by(tables[..at], table, food))
    so_far = scaling.work_backward(recipe.foods, wanted, least: done)
    batches = List.filled_by(so_far.size, step => so_far[step].minus(done[step]))
    turns.push(Turn { wanted, so_far, batches })
    done = so_far
  }

  turns
}

fn wanted_by(earlier: [Table], table: Table, food: Size) -> Fraction {
  used_up(earlier, food).total().plus(table.shots.get(food)?.with_spares() else fraction.zero)
}

// What some tables have taken of a food for good.
data UsedUp { photos: Fraction, spares: Fraction }

fn UsedUp.total(self) -> Fraction { @photos.plus(@spares) }

fn used_up(tables: [Table], food: Size) -> UsedUp {
  var photos = fraction.zero, spares = fraction.zero
  for table in tables {
    shot = table.shots.get(food) else continue
    if not shot.is_reused { photos = photos.plus(shot.amount) }
    spares = spares.plus(shot.for_spares())
  }

  UsedUp { photos, spares }
}

// ## Shopping

// Buys the most that the shoot has needed by any table, and says where it all ends up.
fn buy(food: Food, at: Size, tables: [Table], turns: [Turn]) -> Stock {
  var most = fraction.zero
  for turn in turns {
    need = scaling.combined_need(food, turn.so_far, turn.wanted[at])
    if need.exceeds(most) { most = need }
  }

  total = if food.unit is :item { most.rounded_up() } else { most }
  gone = used_up(tables, at)
  var stock = scaling.share_out(total, food.stock, turns[turns.size - 1].so_far)
  stock.give(:photo, gone.photos)
  stock.give(:spares, gone.spares)
  stock.give_rest(:discarded)
  stock
}

// ## Leftovers

// A food can be discarded more than once, if its step runs again for the sake of another output.
fn leftovers(food: Food, at: Size, step: Size, tables: [Table], turns: [Turn]) -> List<Leftover> {
  var left = List<Leftover>(), discarded = fraction.zero
  for now, turn in turns {
    made = food.stock.total.times(turn.so_far[step])
    used = scaling.combined_need(food, turn.so_far, used_up(tables[..now + 1], at).total())
    amount = made.minus(used.plus(discarded))
    is_held = tables[now + 1..].any(later => later.shots.has(at))
      or turns[now + 1..].any(later => later.takes(food))
    left.push(Leftover { amount, is_held })
    if not is_held { discarded = discarded.plus(amount) }
  }

  left
}

fn Turn.takes(self, food: Food) -> Bool {
  food.stock.portions.any(portion => portion.to is :step(step) and not @batches[step].is_zero())
}
