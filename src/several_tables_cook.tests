// A model cook for a shoot of several tables. She follows the printed lines in order, and keeps
// count of the food that she has in hand. The server works from running totals instead.
import ./cook {
  cut_at, Place, read_batches, read_food, read_foods, read_int, read_number, read_shopping_list,
  skip,
}
import ./kitchen
import ./knife
import ./rational { exact, number, Rational }
import ./recipe { Recipe }
import ./shot_list { Table }
import ./step_size { StepSizes }

// What she knows of one food.
type Shelf {
  in_hand: Rational = number(0),
  uncut: Rational = number(0),   // Of a counted food, the items in hand that are still whole.
  lowest: Rational = number(0),  // Of an ingredient, the least that she's had in hand.
  is_awaited: Bool = false,      // She was told to hold it, and hasn't needed it since.
  was_discarded: Bool = false,
}

type Cook {
  recipe: Recipe,
  sizes: StepSizes,
  shelves: List<Shelf>,
  spent: Map<(Size, Place), Rational> = Map(),  // Where the ingredients have ended up.
  batches: List<Rational>,                      // How many times she's done each step.
}

// Follows the reply to PLAN. Each table has to be laid as asked, with nothing wasted or left over.
pub fn expect_sheet_lays_tables(recipe: Recipe, tables: [Table], sizes: StepSizes, reply: Str) {
  (sheet, summary) = cut_at(skip(reply, "  Shopping list\n"), "\nOK ")
  (shopping, cooking) = cut_at(sheet, "\n  Batches in all\n")
  sections = cooking.split_text("\n  Table ").list()
  expect summary
    == "That puts {tables.sum(table => table.shots.size)} stages on {tables.size} tables."
  expect sections.size == 1 + tables.size

  var chef = Cook {
    recipe,
    sizes,
    shelves: List.filled(recipe.foods.size, Shelf {}),
    batches: List.filled(recipe.steps.size, number(0)),
  }

  listed = read_shopping_list(recipe, shopping)
  for food in 0..recipe.foods.size {
    var bought = number(0)
    for (of, _), amount in listed {
      if of == food { bought = bought.add(amount) }
    }

    chef.receive(food, bought)
    chef.shelves[food].lowest = bought
  }

  for at, table in tables { chef.lay(table, sections[at + 1].lines()) }

  chef.clear_up()
  expect chef.spent == listed
  headings = sections[0].lines()
  expect headings.size == recipe.steps.size
  for step, line in headings {
    how_much = skip(line, "    Step {step + 1}. {recipe.steps[step].action}: ")
    expect read_batches(how_much) == chef.batches[step]
  }
}

// ## One table

fn Cook.lay(edit self, table: Table, lines: [Str]) {
  expect lines[0] == "{table.number}"
  shutter = lines.find("    PHOTOGRAPH table {table.number}") else panic("no photograph")
  sections = lines[..shutter].join("\n").split_text("\n    Step ").list()

  var steps = List<Size>(), laid = Set<Size>()
  for at, section in sections {
    below = section.lines()
    if at > 0 { steps.push(@do_step(below[..3])) }
    for food in @set_aside(table, below[if at > 0 { 3 } else { 1 }..]) {
      expect at == 0 or @recipe.foods[food].source == steps.last()
      expect laid.add(food)
    }
  }

  // Only the shots whose step doesn't run come before the steps.
  for line in sections[0].lines()[1..] {
    source = @recipe.foods[read_set_aside(@recipe, line).0].source
    expect not steps.any(step => source == step)
  }

  expect is_rising(steps) and laid == Set.of(table.shots.keys())

  // With the table laid, she has the least in hand. No step could have been done less, or later.
  for edit shelf in @shelves {
    if shelf.in_hand.is_below(shelf.lowest) { shelf.lowest = shelf.in_hand }
  }

  surplus = @shelves.map(shelf => shelf.in_hand)
  for step in steps {
    expect kitchen.could_not_do_less(@recipe, @sizes, step, surplus)
  }

  @clear(table, lines[shutter + 1..])
}

// Follows a heading such as "2. Bake: 2 x the recipe", and its Take and Make. Returns the step.
fn Cook.do_step(edit self, lines: [Str]) -> Size {
  step = read_int(cut_at(lines[0], ". ").0) - 1
  (batches, words) = read_number(skip(lines[0], "{step + 1}. {@recipe.steps[step].action}: "))
  expect words == "x the recipe" and not batches.is_zero()
  kitchen.expect_size_is_kept(@sizes, step, batches)
  @batches[step] = @batches[step].add(batches)

  for at, amount in read_foods(@recipe, skip(lines[1], "      Take ")) {
    expect amount == exact(@recipe.foods[at].stock.given(:step(step))).mul(batches)
    if amount.is_zero() { continue }
    @use(at, amount)
    @spend(at, :for_step(step + 1), amount)
  }

  for at, amount in read_foods(@recipe, skip(lines[2], "      Make ")) {
    food = @recipe.foods[at]
    expect amount
      == if food.source == step { exact(food.stock.total).mul(batches) } else { number(0) }
    @receive(at, amount)
  }

  step
}

// Follows some SET ASIDE lines, which have to be whole shots. Returns their foods.
fn Cook.set_aside(edit self, table: Table, lines: [Str]) -> List<Size> {
  portions = lines.map(line => read_set_aside(@recipe, line))
  foods = portions.filter(portion => portion.1 is :photograph).map(portion => portion.0)
  expect is_rising(foods)

  var asked_for = List<(Size, Place, Rational)>()
  for food in foods {
    shot = table.shots[food]
    amount = exact(shot.amount)
    asked_for.push((food, :photograph, amount))
    if shot.spares > 0 {
      asked_for.push((food, :spare, amount.mul(number(shot.spares))))
    }

    // She starts on uncut items, and never makes a shot out of scraps.
    if @recipe.foods[food].unit is :item {
      items = knife.items_used(amount, 1 + shot.spares)
      expect not @shelves[food].uncut.is_below(items)
      @shelves[food].uncut = @shelves[food].uncut.sub(items)
    }
  }

  expect portions == asked_for
  for (food, place, amount) in portions {
    @use(food, amount)
    if place is :spare or not table.shots[food].is_reused { @spend(food, place, amount) }
  }

  foods
}

fn read_set_aside(recipe: Recipe, line: Str) -> (Size, Place, Rational) {
  what = skip(line, "    SET ASIDE ")
  (place, ending) = if what.ends_with(" as spare") {
    (Place.spare, " as spare")
  } else {
    (Place.photograph, " to photograph")
  }

  (food, amount) = read_food(recipe, what.strip_suffix(ending) else panic("can't follow {line}"))
  (food, place, amount)
}

// Follows the lines after the photograph. They have to say what happens to all the made food.
fn Cook.clear(edit self, table: Table, lines: [Str]) {
  reused = table.shots.keys().filter(food => table.shots[food].is_reused).sorted()
  for at, food in reused {
    amount = exact(table.shots[food].amount)
    expect read_food(@recipe, skip(lines[at], "    TAKE BACK ")) == (food, amount)
    @receive(food, amount)
  }

  left = List
    .filled_by(@shelves.size, food => food)
    .filter(food => @recipe.foods[food].source is not none and not @shelves[food].in_hand.is_zero())
  expect lines.size == reused.size + left.size
  for at, food in left {
    line = lines[reused.size + at]
    is_held = line.starts_with("    Hold ")
    what = skip(line, if is_held { "    Hold " } else { "    Discard " })
    edit shelf = @shelves[food]
    expect read_food(@recipe, what) == (food, shelf.in_hand)
    if is_held {
      shelf.is_awaited = true
    } else {
      expect not shelf.is_awaited
      shelf = Shelf { was_discarded: true }
    }
  }
}

// Nothing was held in vain, and no ingredient could have been bought in a smaller amount.
fn Cook.clear_up(edit self) {
  for at, shelf in copy @shelves {
    food = @recipe.foods[at]
    expect not shelf.is_awaited
    expect if food.unit is :item {
      shelf.lowest.is_below(number(1))
    } else {
      shelf.lowest.is_zero()
    }

    if not shelf.in_hand.is_zero() {
      expect food.source is none
      @spend(at, :bin, shelf.in_hand)
    }
  }
}

// ## Shelves

fn Cook.receive(edit self, food: Size, amount: Rational) {
  edit shelf = @shelves[food]
  shelf.in_hand = shelf.in_hand.add(amount)
  if @recipe.foods[food].unit is :item {
    expect amount.is_whole()
    shelf.uncut = shelf.uncut.add(amount)
  }
}

// She cuts into an item only once the scraps have run out.
fn Cook.use(edit self, food: Size, amount: Rational) {
  edit shelf = @shelves[food]
  expect not shelf.was_discarded and not shelf.in_hand.is_below(amount)
  shelf.in_hand = shelf.in_hand.sub(amount)
  shelf.is_awaited = false
  if shelf.in_hand.is_below(shelf.uncut) {
    shelf.uncut = shelf.uncut.sub(shelf.uncut.sub(shelf.in_hand).ceiling())
  }
}

fn Cook.spend(edit self, food: Size, place: Place, amount: Rational) {
  if @recipe.foods[food].source is not none { return }
  @spent[(food, place)] = amount.add(@spent.get((food, place)) else number(0))
}

fn is_rising(positions: [Size]) -> Bool {
  positions.is_sorted() and Set.of(positions).size == positions.size
}
