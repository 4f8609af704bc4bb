// Looks for repairs to a method. The test kitchen tries it with one number changed at a time.
import format
import /src/dishes { Dish, Miss }
import /src/kitchen/bench { Bench }
import /src/kitchen/cooking { Attempt }
import /src/kitchen/cooks { test_kitchen }
import /src/kitchen/ingredients { Amount, Hundredths, Ingredient, Portion }
import /src/kitchen/method { Add, Heat, Method, Minutes, Oven, Step, Tend, Tenths, Until, Vessel }
import /src/kitchen/mixture { Mixture }
import /src/kitchen/pantry { Pantry }

pub table Factor | times: Int | over: Int {
  quarter        | 1          | 4
  third          | 1          | 3
  half           | 1          | 2
  two_thirds     | 2          | 3
  three_halves   | 3          | 2
  double         | 2          | 1
  triple         | 3          | 1
  quadruple      | 4          | 1
}

// The test kitchen did `changed` in place of `step`, which counts from 1, and served a dish with
// these misses.
pub data Trial { step: Int, changed: Step, misses: List<Miss> }

// The step's amount in hundredths, or its set minutes or limit in tenths.
spec fn number_in(step: Step) -> Int? {
  if step is :add(add) { return add.portion.value.amount.units }
  if step.until() is some(:minutes(minutes)) { minutes.units } else { step.at_most()?.units }
}

// That number times the factor, rounded half up, if a step can have it.
spec fn number_to_try(step: Step, factor: Factor) -> Int? {
  twelfths = match factor {
    :quarter => 3
    :third => 4
    :half => 6
    :two_thirds => 8
    :three_halves => 18
    :double => 24
    :triple => 36
    :quadruple => 48
  }

  number = ((try number_in(step)) * twelfths + 6) / 12
  most = if step is :add(_) { 200_000 } else { 2_400 }
  if 1 <= number <= most { number } else { none }
}

spec fn differs_only_in_number(step: Step, changed: Step) -> Bool {
  has_same_ending = match step.until() {
    some(:minutes(_)) => changed.until() is some(:minutes(_))
    awaited => changed.until() == awaited
  }

  has_same_ending and match (step, changed) {
    (:add(was), :add(now)) => now.to == was.to
      and now.portion.value.ingredient == was.portion.value.ingredient
      and now.portion.value.unit == was.portion.value.unit
    (:stir(was), :stir(now)) | (:whisk(was), :whisk(now)) | (:rest(was), :rest(now)) =>
      now.vessel == was.vessel
    (:heat(was), :heat(now)) => now == Heat { ..was, until: now.until, at_most: now.at_most }
    (:preheat(was), :preheat(now)) | (:bake(was), :bake(now)) => now.celsius == was.celsius
    else => false
  }
}

// `had` is none if the method outlasts the night, and then any miss is a new one.
spec fn is_harmless(trial: Trial, had: List<Miss>?) -> Bool {
  every miss in trial.misses { had is some(misses) and misses.has(miss) }
}

// Every trial that's served with no miss that the method didn't already have. These are the same
// for all the cooks on one way, and may take 240 nights' cooking.
pub fn harmless_trials(dish: Dish, method: Method) -> List<Trial> {
  claim every trial in result {
    1 <= trial.step <= method.steps.size
      and is_harmless(trial, misses_as_written(dish, method))
      and any factor in Factor.all { run_trial(dish, method, trial.step, factor) == trial }
  }

  claim misses_as_written(dish, method) is some([]) or every index in 0..method.steps.size {
    every factor in Factor.all {
      if run_trial(dish, method, index + 1, factor) is some(trial)
          and is_harmless(trial, misses_as_written(dish, method)) {
        result.has(trial)
      }
    }
  }

  had = misses_as_written(dish, method)
  if had is some([]) { return [] }  // There's nothing to repair.

  var trials = List<Trial>()
  for index in 0..method.steps.size {
    invariant every trial in trials {
      1 <= trial.step <= index
        and any factor in Factor.all { run_trial(dish, method, trial.step, factor) == trial }
    }

    invariant every earlier in 0..index {
      every factor in Factor.all {
        if run_trial(dish, method, earlier + 1, factor) is some(trial) { trials.has(trial) }
      }
    }

    trials += Factor.all.filter_map(factor => run_trial(dish, method, index + 1, factor))
  }

  trials.filter(trial => trial.misses.all(miss => had is some(misses) and misses.has(miss)))
}

// Returns none if the step can't be changed by this factor, or the trial outlasts the night.
fn run_trial(dish: Dish, method: Method, step: Int, factor: Factor) -> Trial? {
  claim if result is some(trial) { trial.step == step }

  // Whenever the step can be changed and the test kitchen then serves a dish, that's a trial.
  claim if scaled(method.steps[step - 1], factor) is some(other) {
    stock = restocked(method.ingredients, method.steps[step - 1], other)
    attempt =
      cooking.resume(method.steps.with_item_at(step - 1, other), test_kitchen, stock, Bench {})
    is_verdict_on(attempt, dish, method.serve, result?.misses)
      and if result is some(trial) { trial.changed == other }
  } else {
    result is none
  }

  changed = try scaled(method.steps[step - 1], factor)
  var steps: List<Step> = method.steps
  steps[step - 1] = changed
  pantry = restocked(method.ingredients, method.steps[step - 1], changed)
  served = cooking.resume(steps, test_kitchen, pantry, Bench {}).served(method.serve)
  Trial { step, changed, misses: try misses_of(dish, served) }
}

// `misses` are those of what the attempt served, and none only if it served nothing.
spec fn is_verdict_on(attempt: Attempt, dish: Dish, vessel: Vessel, misses: List<Miss>?) -> Bool {
  if attempt.ending is :served {
    misses is some(own)
      and own == dishes.misses(dishes.targets(dish), attempt.last_bench().contents(vessel))
  } else {
    misses is none
  }
}

pub fn misses_as_written(dish: Dish, method: Method) -> List<Miss>? {
  claim is_verdict_on(cooking.follow(method, test_kitchen), dish, method.serve, result)

  misses_of(dish, cooking.follow(method, test_kitchen).served(method.serve))
}

fn misses_of(dish: Dish, served: Mixture?) -> List<Miss>? {
  dishes.misses(dishes.targets(dish), try served)
}

// The listed amount moves by as much as the step's. That's done by weight, since the list may use
// other units, or spread the ingredient over several lines.
fn restocked(listed: [Portion], step: Step, changed: Step) -> Pantry {
  claim if differs_only_in_number(step, changed) {
    every ingredient: Ingredient {
      more = changed.calls_for(ingredient) - step.calls_for(ingredient)
      result.stock(ingredient)
        == max(listed.sum(portion => portion.weight_of(ingredient)) + more, 0)
    }
  }

  (:add(was), :add(now)) = (step, changed) else return Pantry(listed)
  var pantry = Pantry(listed + [now.portion.value])
  prove every ingredient: Ingredient {
    (listed + [now.portion.value]).sum(portion => portion.weight_of(ingredient))
      == listed.sum(portion => portion.weight_of(ingredient)) + changed.calls_for(ingredient)
  }

  _ = pantry.draw(was.portion.value.ingredient, was.portion.value.weight())
  pantry
}

// Returns none if the step has no amount, set minutes or limit, or can't have the new value.
fn scaled(step: Step, factor: Factor) -> Step? {
  claim (result is none) == (number_to_try(step, factor) is none)
  claim if result is some(changed) {
    number_in(changed) == number_to_try(step, factor) and differs_only_in_number(step, changed)
  }

  if step is :add(add) {
    portion = add.portion.value
    amount = try Amount.of(try multiplied<Hundredths>(portion.amount, factor))
    return :add(Add { ..add, portion: format.Flat(Portion { ..portion, amount }) })
  }

  (until, at_most) = try scaled_ending(step, factor)
  match step {
    :add(_) | :pour(_) => none
    :stir(tend) => :stir(Tend { ..tend, until, at_most })
    :whisk(tend) => :whisk(Tend { ..tend, until, at_most })
    :rest(tend) => :rest(Tend { ..tend, until, at_most })
    :heat(heat) => :heat(Heat { ..heat, until, at_most })
    :preheat(oven) => :preheat(Oven { ..oven, until, at_most })
    :bake(oven) => :bake(Oven { ..oven, until, at_most })
  }
}

// The step's `until` and `at_most`, with whichever of them is in minutes scaled.
fn scaled_ending(step: Step, factor: Factor) -> (Until, Minutes?)? {
  match try step.until() {
    :minutes(minutes) => (:minutes(try scaled_time(minutes, factor)), none)
    awaited => (awaited, try scaled_time(try step.at_most(), factor))
  }
}

fn scaled_time(minutes: Minutes, factor: Factor) -> Minutes? {
  Minutes.of(try multiplied<Tenths>(minutes, factor))
}

fn multiplied<D: Decimal>(value: D, factor: Factor) -> D? {
  value.mul_div(factor.times, factor.over, :half_up)
}
