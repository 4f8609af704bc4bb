// Why a cook who has less than a step asks for always adds all of it. Only proofs use this.
import ./cooking { Stage }
import ./cooks { Cook }
import ./ingredients { Ingredient }
import ./method { Method, Step }
import ./proofreading

spec fn is_light_with(cook: Cook, ingredient: Ingredient) -> Bool {
  match ingredient.form {
    :dry => cook.habits.dry_error_percent < 0
    :wet => cook.habits.wet_error_percent < 0
    :firm => false
  }
}

// A cook errs the same way whenever they measure an ingredient. The list covers the steps, so one
// who errs low always has enough, and any other measures out at least what the step asks for.
pub proof fn takes_all_that_is_left(method: Method, cook: Cook, stages: [Stage], index: Int) {
  require 0 <= index < stages.size - 1 <= method.steps.size, stages[0].added is none
  require every n in 1..stages.size {
    cooking.draws_for(method.steps[n - 1], cook, stages[n - 1], stages[n])
  }

  require every ingredient: Ingredient {
    stages[index].pantry.stock(ingredient)
      == method.ingredients.sum(line => line.weight_of(ingredient))
        - cooking.used(stages[..index + 1], ingredient)
  }

  claim if proofreading.can_be_followed(method) and method.steps[index] is :add(add) {
    portion = add.portion.value
    left = stages[index].pantry.stock(portion.ingredient)
    left >= portion.weight() or (stages[index + 1].added is some(added) and added.weight == left)
  }

  :add(add) = method.steps[index] else return
  ingredient = add.portion.value.ingredient
  if not proofreading.can_be_followed(method) { return }
  if is_light_with(cook, ingredient) {
    prove not proofreading.has_slip(method, index, :more_than_listed)
    light_hand_takes_no_more(method.steps, cook, stages, index, ingredient)
    prove method.steps[..index + 1].sum(step => step.calls_for(ingredient))
      == method.steps[..index].sum(step => step.calls_for(ingredient)) + add.portion.value.weight()

    // The prover can find this one, but it's why a light hand never runs out.
    prove stages[index].pantry.stock(ingredient) >= add.portion.value.weight()
  } else {
    prove cook.measure(add.portion.value) >= add.portion.value.weight()
  }
}

proof fn light_hand_takes_no_more(
  steps: [Step],
  cook: Cook,
  stages: [Stage],
  done: Int,
  ingredient: Ingredient,
) {
  require is_light_with(cook, ingredient), 0 <= done < stages.size <= steps.size + 1
  require stages[0].added is none
  require every n in 1..stages.size {
    cooking.draws_for(steps[n - 1], cook, stages[n - 1], stages[n])
  }

  claim cooking.used(stages[..done + 1], ingredient)
    <= steps[..done].sum(step => step.calls_for(ingredient))

  if done > 0 {
    light_hand_takes_no_more(steps, cook, stages, done - 1, ingredient)
    if steps[done - 1] is :add(add) and add.portion.value.ingredient == ingredient {
      prove cook.measure(add.portion.value) <= add.portion.value.weight()
    }
  }
}
