// One cook following one method, to the letter.
import ./bench { Bench, Finish }
import ./cooks { Cook, Equipment, Kitchen }
import ./ingredients { Ingredient, Milligrams }
import ./method { Method, Step, Vessel }
import ./mixture { Mixture, Solid }
import ./pantry { Pantry }
import ./physics { tick_seconds }
import ./stocktaking { held, is_real, taken_by }
import ./watching

// How things stand after a step. `added` is what the step took from the pantry.
pub data Stage { pantry: Pantry, bench: Bench, added: Added? = none, finish: Finish = :done }
pub data Added { ingredient: Ingredient, weight: Milligrams }

pub type Ending = served | lacked(Equipment) | out_of_time

// `stages[0]` is the start, and `stages[n]` follows the nth step, for each that the cook began.
pub data Attempt { stages: List<Stage>, ending: Ending }

pub fn Attempt.last_bench(self) -> Bench { @stages[@stages.size - 1].bench }

// What's in the vessel at the end, unless the cook stopped early.
pub fn Attempt.served(self, vessel: Vessel) -> Mixture? {
  if @ending is :served { @last_bench().contents(vessel) } else { none }
}

// Whether it has as many stages as an attempt at these steps could, given how it ended.
pub fn Attempt.fits(self, steps: [Step]) -> Bool {
  begun = @stages.size - 1
  match @ending {
    :served => begun == steps.size
    :lacked(_) => 0 <= begun < steps.size
    :out_of_time => 1 <= begun <= steps.size
  }
}

pub spec fn used(stages: [Stage], ingredient: Ingredient) -> Int {
  stages.sum(stage => if stage.added is some(added) and added.ingredient == ingredient {
    added.weight
  } else {
    0
  })
}

// Whether the step took what the cook measures out or all that was left, and nothing else.
pub spec fn draws_for(step: Step, cook: Cook, before: Stage, after: Stage) -> Bool {
  :add(add) = step else return after.added is none
  portion = add.portion.value
  after.added is some(added)
    and added.ingredient == portion.ingredient
    and added.weight == min(cook.measure(portion), before.pantry.stock(portion.ingredient))
}

// Whether the kitchen has all that the step mentions.
pub spec fn is_equipped(kitchen: Kitchen, step: Step) -> Bool {
  has_skillet = kitchen.equipment.has(:skillet)
  has_thermometer = kitchen.equipment.has(:thermometer)
  match step {
    :add(add) => has_skillet or add.to is not :skillet
    :pour(pour) => has_skillet or (pour.from is not :skillet and pour.to is not :skillet)
    :stir(tend) | :whisk(tend) | :rest(tend) => (has_skillet or tend.vessel is not :skillet)
      and (has_thermometer or tend.until is not :celsius(_))
    :heat(heat) => (has_skillet or heat.vessel is not :skillet)
      and (has_thermometer or heat.until is not :celsius(_))
      and (kitchen.equipment.has(:lid) or not heat.covered)
    :preheat(oven) | :bake(oven) => has_thermometer or oven.until is not :celsius(_)
  }
}

pub fn follow(method: Method, cook: Cook) -> Attempt uses nothing {
  claim identical(result, resume(method.steps, cook, Pantry(method.ingredients), Bench {}))
  claim result.fits(method.steps)

  // No ingredient is used beyond the amount listed, even by a method that wasn't proofread. The
  // next claim implies this one, which is here because it states the owner's rule outright.
  claim every ingredient: Ingredient {
    used(result.stages, ingredient) <= ingredients.total(method.ingredients, ingredient)
  }

  // What's left after each step is the list, less all that has been taken.
  claim every ingredient: Ingredient {
    listed = method.ingredients.sum(line => line.weight_of(ingredient))
    every n, stage in result.stages {
      stage.pantry.stock(ingredient) == listed - used(result.stages[..n + 1], ingredient)
    }
  }

  claim every n in 1..result.stages.size {
    draws_for(method.steps[n - 1], cook, result.stages[n - 1], result.stages[n])
  }

  // After each step, the vessels hold the solids that have left the pantry, to a milligram.
  claim every solid: Solid {
    every n, stage in result.stages {
      (held(stage.bench, solid) - taken_by(n, result.stages, solid)).abs() <= 0.001
    }
  }

  // Every bench meets the condition of `perform`'s claims about the vessels.
  claim every stage in result.stages { is_real(stage.bench) }

  attempt = resume(method.steps, cook, Pantry(method.ingredients), Bench {})
  prove every solid: Solid {
    every n, stage in attempt.stages {
      (held(stage.bench, solid) - taken_by(n, attempt.stages, solid)).abs() <= 0.001
    }
  } by {
    stocktaking.stock_adds_up(method.steps, attempt.stages, n, solid)
  }

  attempt
}

// Follows the steps with this pantry and bench, which may be another cook's work so far.
pub fn resume(steps: [Step], cook: Cook, pantry: Pantry, bench: Bench) -> Attempt {
  // Each stage comes from the one before by the next step, in a kitchen that's equipped for it.
  claim 1 <= result.stages.size <= steps.size + 1
  claim identical(result.stages[0], Stage { pantry, bench })
  claim every n in 1..result.stages.size {
    identical(result.stages[n], perform(steps[n - 1], cook, result.stages[n - 1]))
      and is_equipped(cook.kitchen, steps[n - 1])
  }

  // A cook stops early only for want of equipment or of time.
  claim match result.ending {
    :served => result.stages.size == steps.size + 1
    :lacked(piece) => result.stages.size <= steps.size
      and not cook.kitchen.equipment.has(piece)
      and not is_equipped(cook.kitchen, steps[result.stages.size - 1])
    :out_of_time => result.stages.size >= 2 and result.last_bench().seconds == 4 * 60 * 60
  }

  // A step that the night cut short is the last, and nothing is served after it.
  claim every n, stage in result.stages {
    (stage.finish is :cut_short) == (result.ending is :out_of_time and n == result.stages.size - 1)
  }

  // No cook uses more than there was. The next claim implies this, but the prover needs it said for
  // the owner's rule in `follow`.
  claim every ingredient: Ingredient { used(result.stages, ingredient) <= pantry.left(ingredient) }

  // What's left after each step is what there was, less all that has been taken.
  claim every ingredient: Ingredient {
    every n, stage in result.stages {
      stage.pantry.stock(ingredient)
        == pantry.stock(ingredient) - used(result.stages[..n + 1], ingredient)
    }
  }

  claim every n in 1..result.stages.size {
    draws_for(steps[n - 1], cook, result.stages[n - 1], result.stages[n])
  }

  claim if is_real(bench) {
    every stage in result.stages { is_real(stage.bench) }
  }

  claim if is_real(bench) { stocktaking.is_accounted_for(steps, result.stages) }

  var stages: List<Stage> = [Stage { pantry, bench }]
  for done, step in steps {
    invariant stages.size == done + 1

    invariant every ingredient: Ingredient {
      used(stages, ingredient) + stages[done].pantry.left(ingredient) == pantry.left(ingredient)
    }

    if lacking(cook.kitchen, step) is some(piece) {
      return Attempt { stages, ending: :lacked(piece) }
    }

    stages.push(perform(step, cook, stages[done]))
    if stages[done + 1].finish is :cut_short { return Attempt { stages, ending: :out_of_time } }
  }

  Attempt { stages, ending: :served }
}

pub fn lacking(kitchen: Kitchen, step: Step) -> Equipment? {
  claim (result is none) == is_equipped(kitchen, step)
  claim if result is some(piece) { not kitchen.equipment.has(piece) }

  Equipment.all.first_where(piece => step.needs(piece) and not kitchen.equipment.has(piece))
}

pub fn perform(step: Step, cook: Cook, before: Stage) -> Stage {
  // The cook takes what they measure out or all that's left, and nothing else leaves the pantry.
  claim draws_for(step, cook, before, result)
  claim every ingredient: Ingredient {
    result.pantry.left(ingredient) == before.pantry.left(ingredient) - used([result], ingredient)
  }

  // What leaves the pantry goes into the step's vessel, and only a pour moves it again.
  claim if is_real(before.bench) {
    is_real(result.bench) and stocktaking.moves_solids(step, before.bench, result)
  }

  claim if is_real(before.bench) { stocktaking.makes_no_water(step, before.bench, result) }

  // Only the end of the night cuts a step short. Otherwise a timed one lasts just its time.
  claim if result.finish is :cut_short { result.bench.seconds == 4 * 60 * 60 }
  claim if step.until() is some(:minutes(minutes)) {
    result.bench.seconds == min(before.bench.seconds + 6 * minutes.units, 4 * 60 * 60)
  }

  // Any other step that takes time ends at the first look at which its sign or temperature shows,
  // unless its limit comes first.
  claim if step.until() is some(until) and until is not :minutes(_) {
    watching.ends_at_first_sight(
      cook,
      step,
      until,
      before.bench,
      result.bench,
      result.finish is :done,
    )
  }

  claim watching.keeps_to_limit(step, result.bench.seconds - before.bench.seconds, result.finish)

  // A step that takes time is done in this cook's own kitchen, and any other takes none.
  claim if step.until() is none {
    result.bench.seconds == before.bench.seconds and result.finish is :done
  } else {
    ticks = (result.bench.seconds - before.bench.seconds) / tick_seconds
    before.bench.after_ticks(cook.kitchen, step, ticks) is some(ticked)
      and identical(ticked, result.bench)
  }

  var stage = Stage { pantry: before.pantry, bench: before.bench }
  if step is :add(add) {
    ingredient = add.portion.value.ingredient
    weight = stage.pantry.draw(ingredient, cook.measure(add.portion.value))
    stage.bench.tip_in(add.to, Mixture.of(ingredient, ingredients.grams(weight)))
    stage.added = Added { ingredient, weight }

    spec food = Mixture.of(ingredient, ingredients.grams(weight))
    prove 0.0 <= ingredients.grams(weight) <= 2e6

    proof stocktaking.addition_is_accounted_for(step, food, before.bench, stage)
  }

  if step is :pour(pour) { stage.bench.pour(pour.from, pour.to) }
  if step.until() is some(until) { stage.finish = stage.bench.work(cook, step, until) }
  stage
}
