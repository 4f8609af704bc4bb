// Looks for repairs to a method. The test kitchen tries it with one number changed at a time.
import format
import /src/dishes { Dish, Miss }
import /src/kitchen/bench { Bench }
import /src/kitchen/cooking
import /src/kitchen/cooks { test_kitchen }
import /src/kitchen/ingredients { Amount, Hundredths, Portion }
import /src/kitchen/method { Add, Heat, Method, Minutes, Oven, Step, Tend, Tenths, Until }
import /src/kitchen/mixture { Mixture }
import /src/kitchen/pantry { Pantry }

pub table Factor | times: Int | over: Int {
  quarter        | 1          | 4
  third          | 1          | 3
  half           | 1          | 2
  two_thirds     | 2          | 3
  three_halves   | 3          | 2
  double         | 2          | 1
  triple         | 3          | 1
  quadruple      | 4          | 1
}

// The test kitchen did `changed` in place of `step`, which counts from 1, and served a dish with
// these misses.
pub data Trial { step: Int, changed: Step, misses: List<Miss> }

// `had` is none if the method outlasts the night, and then any miss is a new one.
spec fn is_harmless(trial: Trial, had: List<Miss>?) -> Bool {
  every miss in trial.misses { had is some(misses) and misses.has(miss) }
}

// Every trial that's served with no miss that the method didn't already have. These are the same
// for all the cooks, and may take 240 nights' cooking, so they're run once for a report.
pub fn harmless_trials(dish: Dish, written: Method) -> List<Trial> {
  claim every trial in result {
    1 <= trial.step <= written.steps.size
      and is_harmless(trial, misses_as_written(dish, written))
      and any factor in Factor.all { run_trial(dish, written, trial.step, factor) == trial }
  }

  claim misses_as_written(dish, written) is some([]) or every index in 0..written.steps.size {
    every factor in Factor.all {
      if run_trial(dish, written, index + 1, factor) is some(trial)
          and is_harmless(trial, misses_as_written(dish, written)) {
        result.has(trial)
      }
    }
  }

  had = misses_as_written(dish, written)
  if had is some([]) { return [] }  // There's nothing to repair.

  var trials = List<Trial>()
  for index in 0..written.steps.size {
    invariant every trial in trials {
      1 <= trial.step <= index
        and any factor in Factor.all { run_trial(dish, written, trial.step, factor) == trial }
    }

    invariant every earlier in 0..index {
      every factor in Factor.all {
        if run_trial(dish, written, earlier + 1, factor) is some(trial) { trials.has(trial) }
      }
    }

    trials += Factor.all.filter_map(factor => run_trial(dish, written, index + 1, factor))
  }

  trials.filter(trial => trial.misses.all(miss => had is some(misses) and misses.has(miss)))
}

// Returns none if the step can't be changed by this factor, or the trial outlasts the night.
fn run_trial(dish: Dish, written: Method, step: Int, factor: Factor) -> Trial? {
  claim if result is some(trial) { trial.step == step }

  changed = try scaled(written.steps[step - 1], factor)
  var steps: List<Step> = written.steps
  steps[step - 1] = changed
  pantry = restocked(written.ingredients, written.steps[step - 1], changed)
  served = cooking.resume(steps, test_kitchen, pantry, Bench {}).served(written.serve)
  Trial { step, changed, misses: try misses_of(dish, served) }
}

pub fn misses_as_written(dish: Dish, written: Method) -> List<Miss>? {
  misses_of(dish, cooking.follow(written, test_kitchen).served(written.serve))
}

fn misses_of(dish: Dish, served: Mixture?) -> List<Miss>? {
  dishes.misses(dishes.targets(dish), try served)
}

// The listed amount moves by as much as the step's. That's done by weight, since the list may use
// other units, or spread the ingredient over several lines.
fn restocked(listed: [Portion], step: Step, changed: Step) -> Pantry {
  (:add(was), :add(now)) = (step, changed) else return Pantry(listed)
  var pantry = Pantry(listed + [now.portion.value])
  _ = pantry.draw(was.portion.value.ingredient, was.portion.value.weight())
  pantry
}

// Returns none if the step has neither an amount nor set minutes, or can't have the new value.
fn scaled(step: Step, factor: Factor) -> Step? {
  match step {
    :add(add) => {
      portion = add.portion.value
      amount = try Amount.of(try multiplied<Hundredths>(portion.amount, factor))
      :add(Add { ..add, portion: format.Flat(Portion { ..portion, amount }) })
    }
    :pour(_) => none
    :stir(tend) => :stir(Tend { ..tend, until: try scaled_time(tend.until, factor) })
    :whisk(tend) => :whisk(Tend { ..tend, until: try scaled_time(tend.until, factor) })
    :rest(tend) => :rest(Tend { ..tend, until: try scaled_time(tend.until, factor) })
    :heat(heat) => :heat(Heat { ..heat, until: try scaled_time(heat.until, factor) })
    :preheat(oven) => :preheat(Oven { ..oven, until: try scaled_time(oven.until, factor) })
    :bake(oven) => :bake(Oven { ..oven, until: try scaled_time(oven.until, factor) })
  }
}

fn scaled_time(until: Until, factor: Factor) -> Until? {
  :minutes(minutes) = until else return none
  :minutes(try Minutes.of(try multiplied<Tenths>(minutes, factor)))
}

fn multiplied<D: Decimal>(value: D, factor: Factor) -> D? {
  value.mul_div(factor.times, factor.over, :half_up)
}
