// A slow, plain model of which step is named when the recipe is at fault. It rewrites the whole
// method for each trial, and cooks it again for each failure.
import /src/dishes { Dish }
import /src/kitchen/cooking { Attempt }
import /src/kitchen/cooks { Kitchen, test_kitchen }
import /src/kitchen/ingredients { Hundredths }
import /src/kitchen/method { Method, Step, Tenths }
import /src/kitchen/writing { add, lasting, limited, with_step }
import ./blame { Fault }
import ./tracing

// Returns the step as it is if it has no number, or can't have the new one.
pub fn in_twelfths(step: Step, twelfths: Int) -> Step {
  if step is :add(added) {
    portion = added.portion.value
    hundredths = (portion.amount.units * twelfths + 6) / 12
    if hundredths < 1 or hundredths > 200_000 { return step }
    return add(Hundredths.units(hundredths), portion.unit, portion.ingredient, added.to)
  }

  if step.at_most() is some(limit) {
    longest = (limit.units * twelfths + 6) / 12
    return if 1 <= longest <= 2_400 { limited(step, Tenths.units(longest)) } else { step }
  }

  some(:minutes(minutes)) = step.until() else return step
  tenths = (minutes.units * twelfths + 6) / 12
  if 1 <= tenths <= 2_400 { lasting(step, Tenths.units(tenths)) } else { step }
}

pub fn faults(dish: Dish, method: Method, attempt: Attempt) -> List<Fault> {
  if attempt.ending is :lacked(piece) { return [:lacked(piece)] }
  served = attempt.served(method.serve) else return [:out_of_time]
  dishes.misses(dishes.targets(dish), served).map(miss => Fault.missed(miss))
}

// `method` is the cook's way, and has to list all that its steps add. `fallbacks` are the numbers
// of its steps that come from one.
pub fn step_to_name(
  dish: Dish,
  method: Method,
  kitchen: Kitchen,
  attempt: Attempt,
  fault: Fault,
  fallbacks: List<Int> = [],
) -> Int {
  had = faults(dish, method, cooking.follow(method, test_kitchen))
  var fewest = Int.max_value(), best_steps = List<Int>()
  for index, step in method.steps {
    for twelfths in [3, 4, 6, 8, 18, 24, 36, 48] {
      changed = in_twelfths(step, twelfths)
      if changed == step { continue }
      trial = with_step(method, index + 1, changed)
      left = faults(dish, trial, cooking.follow(trial, test_kitchen))
      if left.has(:out_of_time) or left.has(fault) or left.any(own => not had.has(own)) { continue }
      if left.size < fewest {
        fewest = left.size
        best_steps.clear()
      }

      if left.size == fewest { best_steps.push(index + 1) }
    }
  }

  showed_at = if fault is :missed(miss) {
    tracing.trace_miss(miss, method, kitchen, attempt.stages).step
  } else {
    attempt.stages.size - 1
  }

  if best_steps.has(showed_at) { return showed_at }
  best_steps.first_where(step => fallbacks.has(step)) else best_steps.first() else showed_at
}
