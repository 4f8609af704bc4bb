// Traces a miss that isn't down to the cook, by looking at how its quality moved at each step.
// A reading that was once high enough is traced to its last fall, and any other by rules of thumb.
import /src/dishes { Miss, Target }
import /src/kitchen/bench
import /src/kitchen/cooking { Stage }
import /src/kitchen/cooks { Kitchen }
import /src/kitchen/ingredients
import /src/kitchen/method { Method }
import /src/kitchen/mixture { Mixture, Quality, rounded }
import ./parts

pub type Mistake =
  | went_too_far  // The step took the quality off target, and nothing brought it back.
  | fell_short    // The step did the most to bring it on target, and that wasn't enough.
  | left_out      // No step worked on it, so the last one is named.

// `step` counts from 1.
pub data Trace { step: Int, mistake: Mistake, quality: Quality, change: Change }

// How the quality stood on either side of a step. What a step measures out is given in grams, since
// its share of an unfinished dish may stay the same or even fall.
pub type Change =
  | level(before: F64, after: F64)
  | grams(before: F64, after: F64)
  | peaked(before: F64, highest: F64, after: F64)  // It was high enough only in mid-step.

// `stages` are those of an attempt that was served in this kitchen.
pub fn trace_miss(miss: Miss, method: Method, kitchen: Kitchen, stages: [Stage]) -> Trace {
  require stages.size == method.steps.size + 1
  claim 1 <= result.step <= method.steps.size

  // Parts that are still in separate vessels haven't been mixed, well or badly.
  dish = if miss.target.quality is :streaks {
    parts.main_part(method, stages)
  } else {
    parts.dish_so_far(method, stages)
  }

  by_last_fall(miss, method, kitchen, stages, dish) else by_rules_of_thumb(miss, method, dish)
}

// The two rules differ on when every ingredient is in. This is the step that put in the dish's last
// ingredient: the last at which the cook added at least 0.005 g to something that will be served.
fn last_ingredient(method: Method, stages: [Stage]) -> Int? {
  step_numbers(method).last_where(
    n => method.steps[n - 1] is :add(add)
      and parts.vessels_of_dish(method, n - 1).has(add.to)
      and stages[n].added is some(added)
      and as_shown(ingredients.grams(added.weight)) > 0.0
  )
}

// The rules of thumb go by this one, which counts even if it added nothing or is never served.
fn last_add_step(method: Method) -> Int? { add_steps(method).last() }

// For a reading that ends too low, but was high enough at some moment after the dish's last
// ingredient went in, names the step in which it last fell below the target.
fn by_last_fall(
  miss: Miss,
  method: Method,
  kitchen: Kitchen,
  stages: [Stage],
  dish: [Mixture],
) -> Trace? {
  claim if result is some(found) { 1 <= found.step <= method.steps.size }

  if miss.is_high { return none }
  Target { quality, low, .. } = miss.target
  first = (last_ingredient(method, stages) else 0) + 1
  for step in reverse first..=method.steps.size {
    (before, after) = (dish[step - 1].level(quality), dish[step].level(quality))
    change: Change = if rounded(before) >= low {
      :level(before, after)
    } else {
      highest = highest_in(step, quality, method, kitchen, stages)
      if rounded(highest) < low { continue }
      :peaked(before, highest, after)
    }

    return Trace { step, mistake: :went_too_far, quality, change }
  }

  none
}

// Replays the step, to find the dish's highest level at any moment of it.
fn highest_in(
  step: Int,
  quality: Quality,
  method: Method,
  kitchen: Kitchen,
  stages: [Stage],
) -> F64 {
  vessels = parts.vessels_of_dish(method, step - 1)
  stages[step - 1].bench.highest_during(
    kitchen,
    method.steps[step - 1],
    stages[step].bench.seconds,
    then => parts.together(then, vessels).level(quality),
  )
}

type Course =
  | measured_out  // It's set by what is added.
  | passing       // It's meant to go up and come down again.
  | developed     // It's built up by beating or cooking.

table course(quality: Quality) -> Course {
  :weight or :water or :sugar or :fat or :salt       => :measured_out
  :temperature or :streaks                           => :passing
  :lumps or :thickness or :doneness or :curdling     => :developed
  :airiness or :toughness or :browning or :scorching => :developed
}

fn by_rules_of_thumb(miss: Miss, method: Method, dish: [Mixture]) -> Trace {
  claim 1 <= result.step <= method.steps.size

  quality = miss.target.quality
  culprit = match course(quality) {
    :measured_out => measured_out_culprit(miss, method, dish)
    :passing => passing_culprit(miss, method, dish)
    :developed => developed_culprit(miss, method, dish)
  }

  (step, mistake) = culprit else (method.steps.size, Mistake.left_out)
  (before, after) = (dish[step - 1], dish[step])
  change = if course(quality) is :measured_out and method.steps[step - 1] is :add(_) {
    Change.grams(as_shown(grams_of(quality, before)), as_shown(grams_of(quality, after)))
  } else {
    Change.level(before.level(quality), after.level(quality))
  }

  Trace { step, mistake, quality, change }
}

// A step, which counts from 1, and what it did wrong.
type Culprit = (Int, Mistake)

// Blames the cooking if that changed a share that was right, and otherwise the largest source.
fn measured_out_culprit(miss: Miss, method: Method, dish: [Mixture]) -> Culprit? {
  // A level that was still to be diluted says little.
  if turn(miss, method, dish) is some(n) and n > (last_add_step(method) else 0) {
    return (n, :went_too_far)
  }

  grams = dish.map(food => grams_of(miss.target.quality, food))
  sources = add_steps(method).filter(n => as_shown(grams[n]) > as_shown(grams[n - 1]))
  largest = try sources.max_by(n => grams[n] - grams[n - 1])
  (largest, if miss.is_high { :went_too_far } else { :fell_short })
}

// If it ends too high, blames the step that did most to bring it down, or else its last rise.
fn passing_culprit(miss: Miss, method: Method, dish: [Mixture]) -> Culprit? {
  levels = dish.map(food => food.level(miss.target.quality))
  if not miss.is_high {
    if turn(miss, method, dish) is some(n) { return (n, :went_too_far) }
    return (try largest_rise(method, levels), :fell_short)
  }

  peak = try step_numbers(method).last_where(n => levels[n] - levels[n - 1] > noticeable)
  remedy = most(timed_steps(method).filter(n => n > peak), n => levels[n - 1] - levels[n])
  if remedy is some(n) { (n, :fell_short) } else { (peak, :went_too_far) }
}

// Blames the step that overshot, or else the one that did most to build it up.
fn developed_culprit(miss: Miss, method: Method, dish: [Mixture]) -> Culprit? {
  if miss.is_high { return (try turn(miss, method, dish), :went_too_far) }
  levels = dish.map(food => food.level(miss.target.quality))
  (try largest_rise(method, levels), :fell_short)
}

// The step after which the miss never went away.
fn turn(miss: Miss, method: Method, dish: [Mixture]) -> Int? {
  step_numbers(method).last_where(n => not miss.applies_to(dish[n - 1]))
}

fn largest_rise(method: Method, levels: [F64]) -> Int? {
  most(timed_steps(method), n => levels[n] - levels[n - 1])
}

fn step_numbers(method: Method) -> List<Int> {
  List.filled_by(method.steps.size, index => index + 1)
}

fn add_steps(method: Method) -> List<Int> {
  step_numbers(method).filter(n => method.steps[n - 1] is :add(_))
}

fn timed_steps(method: Method) -> List<Int> {
  step_numbers(method).filter(n => method.steps[n - 1].until() is not none)
}

fn grams_of(quality: Quality, food: Mixture) -> F64 {
  food.makeup.weight() * if quality is :weight { 1.0 } else { food.level(quality) / 100.0 }
}

// Grams are shown to a hundredth, which is the least that a step can call for.
fn as_shown(grams: F64) -> F64 { (grams * 100.0).round() / 100.0 }

// A smaller change than this may not show in a reading.
const noticeable = 0.1

// The step that made the largest change, unless none made a noticeable one.
fn most(steps: [Int], change: fn(Int) -> F64) -> Int? {
  steps.filter(n => change(n) > noticeable).max_by(n => change(n))
}
