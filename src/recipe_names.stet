// Finds the food that a name means.
part of recipe

pub fn Recipe.find(self, name: Str) -> Size {
  match @lookup(name) {
    [] => fail refusal("There's no food called {name}. TRACE lists them.")
    [food] => food
    [first, second, ..] =>
      fail refusal("That could be {@foods[first].name} or {@foods[second].name}. Say which.")
  }
}

// Whether a name means this food, and no other.
pub fn Recipe.is_called(self, food: Size, name: Str) -> Bool { @lookup(name) == [food] }

// Fails unless a name means a food that this step makes.
pub fn Recipe.check_makes(self, step: Size, name: Str) {
  food = @foods[@find(name)]
  source = food.source else fail refusal("No step makes {food.name}. It's an ingredient.")
  if source != step {
    fail refusal("It's step {source + 1} that makes {food.name}.")
  }
}

// Returns the foods that a name could mean. "pat" could be both "pats" and "pates".
fn Recipe.lookup(self, name: Str) -> List<Size> {
  claim every at in result { @can_mean(name, at) }

  if @foods.find_where(food => food.name == name) is some(at) { return [at] }

  var matches = List<Size>()
  for at, food in @foods {
    if mention.differ_by_plural(food.name, name) { matches.push(at) }
  }

  matches
}
