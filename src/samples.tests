// Recipes that several files of tests begin from.

pub const pantry = """
  INGREDIENT 1 kg flour
  INGREDIENT 200 g butter
  INGREDIENT 3 eggs
  """

pub const butter_twice = """
  INGREDIENT 200 g butter
  INGREDIENT 3 eggs
  STEP Rub in: 150 g butter, 2 eggs -> dough
  STEP Melt: 100 g butter -> glaze
  """

pub const custard = """
  INGREDIENT 3 eggs
  INGREDIENT 500 ml milk
  STEP Separate: eggs -> 3 yolks, 3 whites
  STEP Cook: yolks, 400 ml milk -> custard
  """

pub const tart = """
  INGREDIENT 250 g flour
  INGREDIENT 125 g butter
  INGREDIENT 3 eggs
  INGREDIENT 300 ml cream
  STEP Rub in: flour, butter, 1 egg -> dough
  STEP Blind-bake: dough -> 1 shell
  STEP Whisk: rest of eggs, cream -> filling
  STEP Half fill: shell, half of filling -> 1 half-filled tart
  STEP Top up and bake: half-filled tart, rest of filling -> 1 tart
  STEP Cut: tart -> 8 slices
  DONE
  """

pub const buns = """
  INGREDIENT 480 g flour
  INGREDIENT 6 g yeast
  INGREDIENT 2 eggs
  STEP Knead: flour, yeast, eggs -> dough
  STEP Prove: dough -> risen dough
  STEP Bake: risen dough -> 12 buns
  DONE
  """

pub const tart_with_cream = """
  INGREDIENT 200 g flour
  INGREDIENT 100 ml cream
  INGREDIENT 2 lemons
  STEP Bake: flour, 1 lemon -> 1 tart
  DONE
  SERVE
  DISCARD
  """
