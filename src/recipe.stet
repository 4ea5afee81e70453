// A recipe is its foods, each with a stock that says where it goes, and the steps between them.
import ./fraction { Fraction }
import ./measure { Quantity, Unit }
import ./mention
import ./reply { refusal }
import ./stock { Stock }

const max_foods = 300

// An ingredient has no source. Any other food has the step that makes it.
pub data Food { name: Text, unit: Unit, source: Size?, stock: Stock }

// Foods and steps are named by their positions, which never change.
pub type Recipe { pub readonly foods: List<Food> = [], pub readonly steps: List<Text> = [] }

pub fn Recipe.new() -> Recipe { Recipe {} }

pub fn Food.show(self, amount: Fraction) -> Text { @unit.show_of(amount, @name) }

fn Recipe.lookup(self, name: Str) -> Size? {
  @foods.find_where(food => food.name == name)
    else @foods.find_where(food => mention.differ_by_plural(food.name, name))
}

pub fn Recipe.add_ingredient(edit self, name: Str, quantity: Quantity) {
  @add_food(name, quantity, none)
}

fn Recipe.add_food(edit self, name: Str, quantity: Quantity, source: Size?) {
  if @lookup(name) is some(other) {
    fail refusal("There's already a food called {@foods[other].name}. Give this one another name.")
  }

  if @foods.size >= max_foods { fail refusal("A recipe can have at most {max_foods} foods.") }
  @foods.push(Food { name, unit: quantity.unit, source, stock: Stock(quantity.amount) })
}
