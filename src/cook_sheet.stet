// Puts a plan into words: a shopping list, and then what the cook does at each step.
import ./describe
import ./food { Food }
import ./fraction { Fraction }
import ./measure
import ./plan { Plan }
import ./recipe { Step }

pub fn lines(plan: Plan, steps: [Step]) -> List<Text> {
  var sheet: List<Text> = ["Shopping list"]
  for food in plan.foods {
    if food.source is none and not food.stock.total.is_zero() {
      sheet.push("  {describe.balance(food)}")
    }
  }

  for step, batches in plan.batches {
    if batches.is_zero() {
      sheet.push("Step {step + 1}. {steps[step].action}: skip it")
      continue
    }

    sheet.push("Step {step + 1}. {steps[step].action}: {describe_batches(batches)}")
    sheet.push("  Take {describe.inputs(plan.foods, step)}")
    sheet.push("  Make {describe.outputs(plan.foods, step)}")
    for food in plan.foods {
      if food.source == step { sheet.append(instructions(food)) }
    }
  }

  sheet
}

fn describe_batches(batches: Fraction) -> Text {
  scale = "{batches} x the recipe{measure.estimate(batches)}"
  if batches.exceeds(fraction.one) {
    "{scale}, so {batches.minus(fraction.one)} extra"
  } else {
    scale
  }
}

// Says what to do with a food once it's made.
fn instructions(food: Food) -> List<Text> {
  food.stock.portions.map(portion => {
    amount = food.show(portion.amount)
    match portion.to {
      :step(step) => "  Keep {amount} for step {step + 1}"
      :photo => "  SET ASIDE {amount} to photograph"
      :spares => "  SET ASIDE {amount} as spare"
      :discarded => "  Discard {amount}"
      :served => panic("a plan serves nothing")
    }
  })
}
