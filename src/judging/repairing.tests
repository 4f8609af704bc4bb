import /src/cookbook
import /src/kitchen/writing { add, bake, limited, pour, rest, with_step }
import ./repair_model

fn variations(step: Step) -> List<Step> { Factor.all.filter_map(factor => scaled(step, factor)) }
fn salt(amount: Amount) -> Step { add(amount, :tsp, :salt, :saucepan) }

test "an amount is rounded half up to two places, and minutes to one" {
  amounts: List<Amount> = [0.13, 0.17, 0.25, 0.33, 0.75, 1, 1.5, 2]
  expect variations(salt(0.5)) == amounts.map(amount => salt(amount))

  times: List<Minutes> = [0.1, 0.2, 0.3, 0.3, 0.8, 1, 1.5, 2]
  expect variations(bake(170, :minutes(0.5))) == times.map(time => bake(170, :minutes(time)))
}

test "a value that a step can't have is skipped" {
  expect scaled(each(salt(0.01), rest(:tin, :minutes(0.1))), :third) is none
  expect scaled(each(salt(1_000.01), rest(:tin, :minutes(120.1))), :double) is none
  expect scaled(salt(1_000), :double) == salt(2_000)
  expect scaled(rest(:tin, :minutes(120)), :double) == rest(:tin, :minutes(240))
}

test "signs, temperatures and pours aren't varied" {
  step = each(bake(170, :sign(:golden)), rest(:tin, :celsius(40)), pour(:bowl, :tin))
  expect variations(step).is_empty()
}

test "a limit is varied as set minutes are, and the sign or temperature stays" {
  step = each(bake(170, :sign(:golden)), rest(:tin, :celsius(40)))
  limits: List<Minutes> = [25.1, 33.4, 50.2, 66.9, 150.5, 200.6]
  expect variations(limited(step, 100.3)) == limits.map(limit => limited(step, limit))
}

test "nothing about a step changes but its number" (step: Step, factor: Factor) {
  twelfths = 12 * factor.times / factor.over
  expect (scaled(step, factor) else step) == repair_model.in_twelfths(step, twelfths)
}

const rice = cookbook.reliable(:rice)

fn harmless_changes(written: Method, step: Int) -> List<Step> {
  harmless_trials(:rice, written).filter(trial => trial.step == step).map(trial => trial.changed)
}

test "a method that works in the test kitchen gets no trials" {
  expect harmless_trials(:rice, rice).is_empty()
}

test "a trial that trades one failure for another is left out" {
  salty = with_step(rice, 3, salt(1.5))
  diluted = run_trial(:rice, salty, 2, :triple) else panic("it's served")
  expect diluted.misses.map(miss => miss.target.quality) == [:weight, :water]
  expect not harmless_changes(salty, 2).has(diluted.changed)
  expect harmless_changes(salty, 3).has(salt(0.5))
}

test "if the method outlasts the night, every miss in a trial is a new one" {
  dry = with_step(rice, 2, add(0.8, :cup, :water, :saucepan))
  expect harmless_changes(dry, 2).has(add(1.6, :cup, :water, :saucepan))
  expect harmless_trials(:rice, with_step(dry, 3, salt(4))).is_empty()
}

test "a trial gets all that it calls for, though the list is full and in other units" {
  bland = with_step(rice, 3, salt(0.14))
  pinches = List.filled(28, Portion { ingredient: :salt, amount: 0.03, unit: :g })
  relisted = Method { ..bland, ingredients: pinches + bland.ingredients[..2] }
  trials = harmless_trials(:rice, relisted)
  expect trials.has(Trial { step: 3, changed: salt(0.56), misses: [] })
  expect trials == harmless_trials(:rice, bland)
}
