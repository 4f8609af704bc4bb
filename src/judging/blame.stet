// Finds the step where each of a cook's failures first went astray.
//
// The test kitchen takes over the cook's work before each step in turn, and follows the rest of the
// method. The last step at which that avoids a failure is where the cook lost it for good. If it
// never does, the method is at fault, and the step with the best repair is named. The step where
// the failure showed, which tracing.stet finds for a miss, wins a tie, and is named if there's no
// repair. Next in a tie come a fallback's steps, since mending one of those disturbs fewer cooks.
//
// The method here is always the cook's own way, and steps are numbered along it.
import /src/dishes { Dish, Miss }
import /src/kitchen/cooking { Attempt, Stage }
import /src/kitchen/cooks { Cook, Equipment, Kitchen, test_kitchen }
import /src/kitchen/manuscript { Way }
import /src/kitchen/method { Method }
import /src/kitchen/mixture { Mixture, Quality }
import ./comparing { Contrast }
import ./repairing { Trial }
import ./tracing { Trace }

pub type Fault = missed(Miss) | lacked(Equipment) | out_of_time

// The quality that was missed, if the dish was served.
pub fn Fault.quality(self) -> Quality? {
  if self is :missed(miss) { miss.target.quality } else { none }
}

pub type Reason =
  | unequipped(Equipment)  // The step needs this, and the kitchen has none.
  | quirk(Contrast)        // The test kitchen, taking over at this step, avoids the fault.
  | traced(Trace)          // The method misses this target, whoever finishes it.
  | too_long               // The method outlasts the night, whoever finishes it.
  | indirect               // The fault showed at another step, but this one has a better repair.

// Whether the cook or their kitchen is blamed, and not the method.
pub fn Reason.blames_kitchen(self) -> Bool { self is :unequipped(_) | :quirk(_) }

// `step` counts from 1. `repair` is a trial that repaired the fault by changing that step.
pub data Failure { fault: Fault, step: Int, reason: Reason, repair: Trial? = none }

pub spec fn is_success(dish: Dish, method: Method, attempt: Attempt) -> Bool {
  attempt.ending is :served and every target in dishes.targets(dish) {
    target.low <= attempt.last_bench().contents(method.serve).reading(target.quality) <= target.high
  }
}

// Whether this really went wrong in the attempt.
pub spec fn has_fault(dish: Dish, method: Method, attempt: Attempt, fault: Fault) -> Bool {
  match fault {
    :missed(miss) => attempt.ending is :served
      and dishes.targets(dish).has(miss.target)
      and miss.is_true_of(attempt.last_bench().contents(method.serve))
    :lacked(piece) => attempt.ending == :lacked(piece)
    :out_of_time => attempt.ending is :out_of_time
  }
}

// Whether the test kitchen, taking over after `done` steps, serves the dish without the fault. This
// doesn't call `takeovers` or `avoids`, so that a slip in either is caught.
spec fn can_be_saved(fault: Fault, method: Method, stages: [Stage], done: Int) -> Bool {
  if done < 0 or done >= min(stages.size, method.steps.size) { return false }
  rest = cooking.resume(method.steps[done..], test_kitchen, stages[done].pantry, stages[done].bench)
  rest.ending is :served
    and not (fault is :missed(miss) and miss.is_true_of(rest.last_bench().contents(method.serve)))
}

// A cook is blamed only at a step before which the dish could still be saved, and after which it
// never could. The method is blamed only if it couldn't be saved at any step that the cook began.
pub spec fn is_fair(failure: Failure, method: Method, stages: [Stage]) -> Bool {
  begun = stages.size - 1
  if failure.reason.blames_kitchen() {
    1 <= failure.step <= begun
      and can_be_saved(failure.fault, method, stages, failure.step - 1)
      and every done in failure.step..begun {
        not can_be_saved(failure.fault, method, stages, done)
      }
  } else {
    every done in 0..begun { not can_be_saved(failure.fault, method, stages, done) }
  }
}

// The claims' own version of `repairs`.
spec fn is_rid_of(trial: Trial, fault: Fault) -> Bool {
  every miss in trial.misses { fault != :missed(miss) }
}

spec fn is_best_repair(trial: Trial, fault: Fault, trials: [Trial]) -> Bool {
  is_rid_of(trial, fault) and every other in trials {
    if is_rid_of(other, fault) { trial.misses.size <= other.misses.size }
  }
}

// Whether `step` wins a tie with `other`, if the failure showed at neither.
spec fn is_named_before(step: Int, other: Int, way: Way) -> Bool {
  match (way.places.get(step - 1)?.fallback, way.places.get(other - 1)?.fallback) {
    (some(_), none) => true
    (none, some(_)) => false
    else => step < other
  }
}

// If any trial repairs the fault, then the failure has one of the best, and names its step.
spec fn names_best_repair(failure: Failure, trials: [Trial]) -> Bool {
  if failure.repair is some(best) {
    trials.has(best) and best.step == failure.step and is_best_repair(best, failure.fault, trials)
  } else {
    every trial in trials { not is_rid_of(trial, failure.fault) }
  }
}

// The attempt was made in `kitchen`, and `trials` are the method's harmless ones.
pub fn failures(
  dish: Dish,
  way: Way,
  kitchen: Kitchen,
  attempt: Attempt,
  trials: [Trial],
) -> List<Failure> {
  require attempt.fits(way.method.steps)
  require trials.all(trial => 1 <= trial.step <= way.method.steps.size)
  claim result.is_empty() == is_success(dish, way.method, attempt)
  claim every failure in result { 1 <= failure.step <= way.method.steps.size }
  claim every failure in result {
    failure.fault is :lacked(_) or is_fair(failure, way.method, attempt.stages)
  }

  claim every failure in result {
    failure.reason.blames_kitchen() or names_best_repair(failure, trials)
  }

  // Whatever went wrong has a failure, and nothing else does.
  claim every failure in result { has_fault(dish, way.method, attempt, failure.fault) }
  claim every fault: Fault {
    if has_fault(dish, way.method, attempt, fault) {
      any failure in result { failure.fault == fault }
    }
  }

  // Missing equipment is blamed on the kitchen, at the step where the cook stopped.
  claim every failure in result {
    if failure.fault is :lacked(piece) {
      failure.step == attempt.stages.size and failure.reason == :unequipped(piece)
    }
  }

  method = way.method
  begun = attempt.stages.size - 1
  match attempt.ending {
    :lacked(piece) => [
      Failure { fault: :lacked(piece), step: begun + 1, reason: :unequipped(piece) },
    ]
    :out_of_time => match last_chance(takeovers(method, attempt.stages), :out_of_time) {
      some(step) => [blame_cook(:out_of_time, step, method, attempt.stages)]
      none => [
        blame_method(Failure { fault: :out_of_time, step: begun, reason: :too_long }, way, trials),
      ]
    }
    :served => {
      misses = dishes.misses(dishes.targets(dish), attempt.last_bench().contents(method.serve))
      if misses.is_empty() { return [] }
      outcomes = takeovers(method, attempt.stages)
      misses.map(miss => blame_miss(miss, way, kitchen, attempt.stages, outcomes, trials))
    }
  }
}

// A method that works in the test kitchen gets no trials, and this is why it needs none.
pub proof fn working_method_is_not_blamed(dish: Dish, way: Way, cook: Cook) {
  claim if cooking.follow(way.method, cook) returns attempt
      and cooking.follow(way.method, test_kitchen) returns _
      and repairing.misses_as_written(dish, way.method) is some([]) {
    every failure in failures(dish, way, cook.kitchen, attempt, []) {
      failure.reason.blames_kitchen()
    }
  }

  method = way.method
  if cooking.follow(method, cook) returns attempt
      and cooking.follow(method, test_kitchen) returns own {
    prove identical(attempt.stages[0], own.stages[0])
    prove if repairing.misses_as_written(dish, method) is some([]) { is_success(dish, method, own) }

    prove every fault: Fault {
      if is_success(dish, method, own) and has_fault(dish, method, attempt, fault) {
        can_be_saved(fault, method, attempt.stages, 0)
      }
    }
  }
}

fn blame_miss(
  miss: Miss,
  way: Way,
  kitchen: Kitchen,
  stages: [Stage],
  outcomes: [Mixture?],
  trials: [Trial],
) -> Failure {
  claim 1 <= result.step <= max(way.method.steps.size, outcomes.size)
    or any trial in trials { trial.step == result.step }
  claim result.fault == :missed(miss)
  claim result.reason is :quirk(_) or names_best_repair(result, trials)

  fault = Fault.missed(miss)
  if last_chance(outcomes, fault) is some(step) {
    return blame_cook(fault, step, way.method, stages)
  }

  found = tracing.trace_miss(miss, way.method, kitchen, stages)
  blame_method(Failure { fault, step: found.step, reason: :traced(found) }, way, trials)
}

fn blame_cook(fault: Fault, step: Int, method: Method, stages: [Stage]) -> Failure {
  Failure { fault, step, reason: :quirk(comparing.contrast(step, fault.quality(), method, stages)) }
}

// `seen` names the step where the failure showed.
fn blame_method(seen: Failure, way: Way, trials: [Trial]) -> Failure {
  claim result.fault == seen.fault
  claim if seen.repair is none { names_best_repair(result, trials) }
  claim identical(result, seen)
    or any trial in trials { is_rid_of(trial, seen.fault) and trial.step == result.step }

  // Of equally good repairs, one at that step comes first, then the earliest in a fallback, and
  // then the earliest.
  claim every trial in trials {
    if is_best_repair(trial, seen.fault, trials) {
      result.step == seen.step
        or (trial.step != seen.step and not is_named_before(trial.step, result.step, way))
    }
  }

  candidates = trials.filter(trial => repairs(trial, seen.fault))
  best = candidates.min_by(
    trial => (
      trial.misses.size,
      trial.step != seen.step,
      not way.is_fallback(trial.step),
      trial.step,
    )
  ) else return seen
  reason = if best.step == seen.step { seen.reason } else { Reason.indirect }
  Failure { fault: seen.fault, step: best.step, reason, repair: best }
}

// Every trial was served, so any of them repairs running out of night.
fn repairs(trial: Trial, fault: Fault) -> Bool {
  claim result == is_rid_of(trial, fault)

  not (fault is :missed(miss) and trial.misses.has(miss))
}

// For each step that the cook began, what the test kitchen serves if it takes over just before it.
fn takeovers(method: Method, stages: [Stage]) -> List<Mixture?> {
  claim result.size == stages.size - 1
  claim result.size <= method.steps.size + 1 and every done, outcome in result {
    identical(
      outcome,
      cooking.resume(method.steps[done..], test_kitchen, stages[done].pantry, stages[done].bench)
        .served(method.serve),
    )
  }

  List.filled_by(stages.size - 1, done => {
    rest =
      cooking.resume(method.steps[done..], test_kitchen, stages[done].pantry, stages[done].bench)
    rest.served(method.serve)
  })
}

fn last_chance(outcomes: [Mixture?], fault: Fault) -> Int? {
  claim if result is some(step) {
    1 <= step <= outcomes.size and avoids(outcomes[step - 1], fault)
  }

  claim every later in (result else 0)..outcomes.size { not avoids(outcomes[later], fault) }

  1 + try outcomes.find_last_where(outcome => avoids(outcome, fault))
}

fn avoids(outcome: Mixture?, fault: Fault) -> Bool {
  claim result == (outcome is some(food) and not (fault is :missed(miss) and miss.is_true_of(food)))

  served = outcome else return false
  not (fault is :missed(miss) and miss.applies_to(served))
}
