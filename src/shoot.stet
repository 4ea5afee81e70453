// Plans a shoot of several tables, which are photographed one after another.
import ./fraction { Fraction }
import ./plan { Shot }
import ./recipe { Recipe }
import ./scaling

pub const max_tables = 20

pub type TableNumber = Int where 1 <= it <= max_tables

// Shots are found by their foods' positions in the recipe.
pub data Table { number: TableNumber, shots: Map<Size, Shot> = Map() }

// The cooking for one table.
pub data Turn {
  wanted: List<Fraction>,   // Of each food, what's on this table and what earlier ones used up.
  so_far: List<Fraction>,   // How many times over each step has been done, by this table.
  batches: List<Fraction>,  // How many of those are for this table.
}

// There's a turn for each table.
pub data Shoot { turns: List<Turn> }

pub fn make(recipe: Recipe, tables: [Table]) -> Shoot { Shoot { turns: schedule(recipe, tables) } }

// ## Cooking
// Each table is planned as if it and all the earlier ones were a single order, which has been
// partly cooked already. So leftovers count toward it, and whole items are never rounded up twice.

fn schedule(recipe: Recipe, tables: [Table]) -> List<Turn> {
  var turns = List<Turn>(), done = List.filled(recipe.steps.size, fraction.zero)
  for at, table in tables {
    wanted = List.filled_by(recipe.foods.size, food => wanted_by(tables[..at], table, food))
    so_far = scaling.work_backward(recipe.foods, wanted, least: done)
    batches = List.filled_by(so_far.size, step => so_far[step].minus(done[step]))
    turns.push(Turn { wanted, so_far, batches })
    done = so_far
  }

  turns
}

fn wanted_by(earlier: [Table], table: Table, food: Size) -> Fraction {
  gone = used_up(earlier, food)
  gone.photos.plus(gone.spares).plus(table.shots.get(food)?.with_spares() else fraction.zero)
}

// What some tables have taken of a food for good.
data UsedUp { photos: Fraction, spares: Fraction }

fn used_up(tables: [Table], food: Size) -> UsedUp {
  var photos = fraction.zero, spares = fraction.zero
  for table in tables {
    shot = table.shots.get(food) else continue
    photos = photos.plus(shot.amount)
    spares = spares.plus(shot.for_spares())
  }

  UsedUp { photos, spares }
}
