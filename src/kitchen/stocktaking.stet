// Compares what's in the vessels with what left the pantry. Only claims use this.
part rounding

import ./bench { Bench }
import ./cooking { Added, Stage }
import ./method { Step, Vessel }
import ./mixture { Makeup, Mixture, Solid, is_no_more }

// Whether every mixture is one that cooking could have made.
pub spec fn is_real(now: Bench) -> Bool {
  every vessel: Vessel { now.contents(vessel).is_real() }
}

pub spec fn grams_in(now: Bench, vessel: Vessel, solid: Solid) -> F64 {
  now.contents(vessel).makeup.grams_of(solid)
}

pub spec fn has_same_solids(before: Bench, after: Bench) -> Bool {
  every vessel: Vessel {
    identical(
      Makeup { ..after.contents(vessel).makeup, water: 0.0 },
      Makeup { ..before.contents(vessel).makeup, water: 0.0 },
    )
  }
}

pub spec fn water_in(now: Bench, vessel: Vessel) -> F64 { now.contents(vessel).makeup.water }

pub spec fn gains_no_water(before: Bench, after: Bench) -> Bool {
  every vessel: Vessel {
    is_no_more(water_in(after, vessel), water_in(before, vessel))
  }
}

// The grams of a solid in all the vessels together.
pub spec fn held(now: Bench, solid: Solid) -> F64 { total(by_vessel(now, solid)) }

spec fn by_vessel(now: Bench, solid: Solid) -> [F64] {
  claim result.size == 5
  claim every vessel: Vessel { identical(result[Int(vessel)], grams_in(now, vessel, solid)) }

  [
    grams_in(now, :bowl, solid),
    grams_in(now, :small_bowl, solid),
    grams_in(now, :saucepan, solid),
    grams_in(now, :skillet, solid),
    grams_in(now, :tin, solid),
  ]
}

spec fn total(grams: [F64]) -> F64 {
  require grams.size == 5

  grams[0] + grams[1] + grams[2] + grams[3] + grams[4]
}

// The grams of a solid in what one step took from the pantry.
pub spec fn taken(stage: Stage, solid: Solid) -> F64 {
  claim 0.0 <= result <= 2e6

  added = stage.added else return 0.0
  mixture.one_gram_of(added.ingredient).grams_of(solid) * (F64(added.weight) / 1000.0)
}

// The same, for the first `n` steps together.
pub spec fn taken_by(n: Int, stages: [Stage], solid: Solid) -> F64 {
  if 0 < n < stages.size { taken_by(n - 1, stages, solid) + taken(stages[n], solid) } else { 0.0 }
}

pub spec fn is_accounted_for(steps: [Step], stages: [Stage]) -> Bool {
  stages.size <= steps.size + 1 and every n in 1..stages.size {
    is_real(stages[n - 1].bench) and moves_solids(steps[n - 1], stages[n - 1].bench, stages[n])
  }
}

// What was taken went into the step's vessel, a pour moved everything, and nothing else changed.
pub spec fn moves_solids(step: Step, before: Bench, after: Stage) -> Bool {
  opaque
  match step {
    :add(add) => is_tipped_in(add.to, before, after)
    :pour(pour) => after.added is none and is_poured(pour.from, pour.to, before, after.bench)
    else => after.added is none and has_same_solids(before, after.bench)
  }
}

spec fn is_tipped_in(to: Vessel, before: Bench, after: Stage) -> Bool {
  every vessel: Vessel {
    every solid: Solid {
      had = grams_in(before, vessel, solid)
      grams_in(after.bench, vessel, solid)
        == if vessel == to { had + taken(after, solid) } else { had }
    }
  }
}

pub spec fn is_poured(from: Vessel, to: Vessel, before: Bench, after: Bench) -> Bool {
  every vessel: Vessel {
    every solid: Solid {
      left = if vessel == from { 0.0 } else { grams_in(before, vessel, solid) }
      grams_in(after, vessel, solid)
        == if vessel == to { left + grams_in(before, from, solid) } else { left }
    }
  }
}

// No vessel has more water than it had before the step, and any that the step tipped in.
pub spec fn makes_no_water(step: Step, before: Bench, after: Stage) -> Bool {
  match (step, after.added) {
    (:add(add), some(added)) => gains_water(add.to, water_of(added), before, after.bench)
    (:pour(pour), _) => moves_water(pour.from, pour.to, before, after.bench)
    else => gains_no_water(before, after.bench)
  }
}

spec fn water_of(added: Added) -> F64 {
  mixture.one_gram_of(added.ingredient).water * (F64(added.weight) / 1000.0)
}

// The food was added to one vessel, and the others gained nothing.
pub spec fn gains(to: Vessel, food: Mixture, before: Bench, after: Bench) -> Bool {
  gains_water(to, food.makeup.water, before, after) and every vessel: Vessel {
    every solid: Solid {
      had = grams_in(before, vessel, solid)
      grams_in(after, vessel, solid)
        == if vessel == to { had + food.makeup.grams_of(solid) } else { had }
    }
  }
}

spec fn gains_water(to: Vessel, grams: F64, before: Bench, after: Bench) -> Bool {
  every vessel: Vessel {
    had = water_in(before, vessel)
    is_no_more(water_in(after, vessel), if vessel == to { had + grams } else { had })
  }
}

pub spec fn moves_water(from: Vessel, to: Vessel, before: Bench, after: Bench) -> Bool {
  every vessel: Vessel {
    left = if vessel == from { 0.0 } else { water_in(before, vessel) }
    is_no_more(
      water_in(after, vessel),
      if vessel == to { left + water_in(before, from) } else { left },
    )
  }
}

pub proof fn addition_is_accounted_for(step: Step, food: Mixture, before: Bench, after: Stage) {
  require after.added is some(added) and food.makeup.water == water_of(added)
  require every solid: Solid { food.makeup.grams_of(solid) == taken(after, solid) }
  claim if is_real(before) and step is :add(add) and gains(add.to, food, before, after.bench) {
    moves_solids(step, before, after) and makes_no_water(step, before, after)
  }

  // Equal floats may be 0 and -0, so the prover has to be shown that they add alike.
  prove every had: F64 {
    every solid: Solid {
      if had >= 0.0 {
        had + food.makeup.grams_of(solid) == had + taken(after, solid)
      }
    }
  }

  if after.added is some(added) {
    prove every had: F64 {
      (had + food.makeup.water).is_nan() or had + food.makeup.water == had + water_of(added)
    }
  }
}
