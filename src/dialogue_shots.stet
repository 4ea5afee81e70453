// Shot mode: keeping the tables and the steps' sizes, and asking for their plan.
part of dialogue

// ## Tables

fn empty_tables() -> List<Frozen<Table>> {
  List.filled_by(max_tables, at => Frozen.of(Table { number: at + 1 }))
}

fn Dialogue.chosen_table(self) -> edit Frozen<Table> { @tables[@chosen - 1] }

fn Dialogue.choose_table(edit self, number: TableNumber) -> Reply {
  @chosen = number
  @table_reply()
}

// Replaces any earlier shot of the same food on this table.
fn Dialogue.show(edit self, stage: Mention, spares: Spares, is_reused: Bool) -> Reply {
  // A singular never shows several items. This finds the table for itself, to check `chosen_table`.
  claim if succeeds {
    any shown, taken in @tables[@chosen - 1].shots {
      @recipe.can_mean(stage.name, shown)
        and @recipe.foods[shown].fits_singular(stage, taken.amount)
    }
  }

  at = @recipe.find(stage.name)
  food = @recipe.foods[at]

  // A shot of "slices" is one slice, and a shot of "dough" is all the dough.
  amount = if stage.amount is :unstated and food.unit is :item {
    fraction.one
  } else {
    food.measure(stage)
  }

  shot = Shot { amount, spares, is_reused }

  // A cut can't be undone, so later tables couldn't tell such pieces from whole items.
  if food.unit is :item and not amount.is_whole() and (@chosen != 1 or is_reused) {
    fail refusal(
      "Part of {food.name} can be shown only on table 1, without reuse. Enter the cut as a step."
    )
  }

  if food.unit is :item and shot.needs_scraps() {
    fail refusal(
      "Cutting that much {food.name} would leave a spare in scraps. Show whole ones instead."
    )
  }

  @chosen_table().edit_value(table => { table.shots[at] = shot })
  @table_reply()
}

fn Dialogue.drop_shot(edit self, name: Str) -> Reply {
  at = @recipe.find(name)
  if not @chosen_table().shots.has(at) { fail refusal("There's no {name} on the table.") }
  @chosen_table().edit_value(table => table.shots.retain((food, _) => food != at))
  @table_reply()
}

fn Dialogue.table_reply(self) -> Reply {
  shots = @chosen_table().shots
  lines = shots.map((food, shot) => describe.shot(@recipe.foods[food], shot))
  reply.ok("{shots.size.with_noun("stage", "stages")} on the table.", lines)
}

// ## The plan

fn Dialogue.round(edit self, step: Size, size: StepSize?) -> Reply {
  @recipe.check_has_step(step)
  if size is some(part) {
    @sizes[step] = part
    reply.ok("Step {step + 1} is done in multiples of {part} x the recipe.")
  } else {
    _ = @sizes.swap_remove(step)
    reply.ok("Step {step + 1} is done in any amount.")
  }
}

pub fn Dialogue.tables_with_shots(self) -> List<Table> {
  @tables.filter(table => not table.shots.is_empty()).map(table => table.value)
}

pub fn Dialogue.plan(self) -> Reply {
  if @mode is not :shooting { fail needs_shot_mode() }

  tables = @tables_with_shots()
  stages = tables.sum(table => table.shots.size).with_noun("stage", "stages")
  match tables {
    [] => fail refusal("SHOW a stage first.")
    [only] => reply.ok(
      "That puts {stages} on the table together.",
      cook_sheet.for_one_table(one_table.plan(@recipe, only.shots, @sizes), @recipe.steps),
    )
    else => reply.ok(
      "That puts {stages} on {tables.size} tables.",
      cook_sheet.for_several_tables(several_tables.plan(@recipe, tables, @sizes), @recipe, tables),
    )
  }
}
