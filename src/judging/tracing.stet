// Traces a miss that isn't down to the cook, by looking at how its quality moved at each step.
import /src/dishes { Miss }
import /src/kitchen/bench { Bench }
import /src/kitchen/cooking { Stage }
import /src/kitchen/cooks { Kitchen }
import /src/kitchen/ingredients
import /src/kitchen/method { Method, Vessel }
import /src/kitchen/mixture { Mixture, Quality, rounded }

pub type Mistake =
  | went_too_far  // The step took the quality off target, and nothing brought it back.
  | fell_short    // The step did the most to bring it on target, and that wasn't enough.
  | left_out      // No step worked on it, so the last one is named.

// `step` counts from 1.
pub data Trace { step: Int, mistake: Mistake, quality: Quality, change: Change }

// How the quality stood on either side of a step. What a step measures out is given in grams, since
// its share of an unfinished dish may stay the same or even fall.
pub type Change =
  | level(before: F64, after: F64)
  | grams(before: F64, after: F64)
  | peaked(before: F64, highest: F64, after: F64)  // It was high enough only in mid-step.

// `stages` are those of an attempt that was served in this kitchen.
pub fn trace_miss(miss: Miss, written: Method, kitchen: Kitchen, stages: [Stage]) -> Trace {
  require stages.size == written.steps.size + 1
  claim 1 <= result.step <= written.steps.size

  // Parts that are still in separate vessels haven't been mixed, well or badly.
  quality = miss.target.quality
  dish = if quality is :streaks { main_part(written, stages) } else { dish_so_far(written, stages) }
  if last_fall(miss, written, kitchen, stages, dish) is some(found) { return found }

  (step, mistake) = culprit(miss, written, dish) else (written.steps.size, Mistake.left_out)
  (before, after) = (dish[step - 1], dish[step])
  change = if course(quality) is :measured_out and written.steps[step - 1] is :add(_) {
    Change.grams(as_shown(grams_of(quality, before)), as_shown(grams_of(quality, after)))
  } else {
    Change.level(before.level(quality), after.level(quality))
  }

  Trace { step, mistake, quality, change }
}

// For a reading that ends too low, but was high enough at some moment after the dish's last
// ingredient went in, the step in which it last fell below the target.
fn last_fall(
  miss: Miss,
  written: Method,
  kitchen: Kitchen,
  stages: [Stage],
  dish: [Mixture],
) -> Trace? {
  claim if result is some(found) { 1 <= found.step <= written.steps.size }

  if miss.is_high { return none }
  quality = miss.target.quality
  for index, step in reverse written.steps {
    vessels = vessels_of_dish(written, index)
    if step is :add(add) and vessels.has(add.to) and stages[index + 1].added is some(added) {
      if as_shown(ingredients.grams(added.weight)) > 0.0 { return none }
    }

    (before, after) = (dish[index].level(quality), dish[index + 1].level(quality))
    found = Trace {
      step: index + 1,
      mistake: :went_too_far,
      quality,
      change: :level(before, after),
    }

    if rounded(before) >= miss.target.low { return found }

    highest = stages[index].bench.highest_during(
      kitchen,
      step,
      stages[index + 1].bench.seconds,
      then => together(then, vessels).level(quality),
    )

    if rounded(highest) >= miss.target.low {
      return Trace { ..found, change: :peaked(before, highest, after) }
    }
  }

  none
}

// The vessels whose contents, once this many steps are done, will end up being served.
pub fn vessels_of_dish(written: Method, done: Int) -> Set<Vessel> {
  var vessels = Set.of([written.serve])
  for step in reverse written.steps[done..] {
    :pour(pour) = step else continue
    if vessels.has(pour.to) { vessels.add(pour.from) } else { _ = vessels.swap_remove(pour.from) }
  }

  vessels
}

fn together(now: Bench, vessels: Set<Vessel>) -> Mixture {
  var combined = Mixture {}
  for vessel in vessels {
    // `plus` would ignore a pan that has boiled dry, but if that's all there is, it's still hot.
    food = now.contents(vessel)
    is_hotter_than_nothing = combined.is_empty() and food.celsius > combined.celsius
    combined = if is_hotter_than_nothing { food } else { combined.plus(food) }
  }

  combined.as_read()
}

// For each stage, all that will end up being served, as if it were already in one vessel.
fn dish_so_far(written: Method, stages: [Stage]) -> List<Mixture> {
  List.filled_by(stages.size, done => together(stages[done].bench, vessels_of_dish(written, done)))
}

// For each stage, the part of the dish that the others will be added to or poured into.
fn main_part(written: Method, stages: [Stage]) -> List<Mixture> {
  var vessel = written.serve, parts = List<Mixture>()
  for n, stage in reverse stages {
    parts.push(stage.bench.contents(vessel).as_read())

    if n > 0 and written.steps[n - 1] is :pour(pour) and pour.to == vessel {
      if stages[n - 1].bench.contents(vessel).is_empty() { vessel = pour.from }
    }
  }

  parts.reversed()
}

type Course =
  | measured_out  // It's set by what is added.
  | passing       // It's meant to go up and come down again.
  | developed     // It's built up by beating or cooking.

table course(quality: Quality) -> Course {
  :weight or :water or :sugar or :fat or :salt       => :measured_out
  :temperature or :streaks                           => :passing
  :lumps or :thickness or :doneness or :curdling     => :developed
  :airiness or :toughness or :browning or :scorching => :developed
}

// The rules of thumb, for a miss that has no `last_fall`.
fn culprit(miss: Miss, written: Method, dish: [Mixture]) -> (Int, Mistake)? {
  quality = miss.target.quality
  numbers = List.filled_by(written.steps.size, index => index + 1)
  additions = numbers.filter(n => written.steps[n - 1] is :add(_))
  timed = numbers.filter(n => written.steps[n - 1].until() is not none)
  levels = dish.map(food => food.level(quality))

  // The step after which the miss never went away. A level that was still to be diluted says
  // little, so for most qualities that only counts once every ingredient is in.
  turn: Int? = numbers.last_where(n => not miss.applies_to(dish[n - 1]))
  late_turn = if turn is some(n) and additions.all(addition => addition < n) { turn } else { none }

  match (course(quality), miss.is_high) {
    (:measured_out, _) => {
      if late_turn is some(n) { return (n, :went_too_far) }
      grams = dish.map(food => grams_of(quality, food))
      sources = additions.filter(n => as_shown(grams[n]) > as_shown(grams[n - 1]))
      largest = try sources.max_by(n => grams[n] - grams[n - 1])
      (largest, if miss.is_high { :went_too_far } else { :fell_short })
    }
    (:passing, true) => {
      peak = try numbers.last_where(n => levels[n] - levels[n - 1] > noticeable)
      remedy = most(timed.filter(n => n > peak), n => levels[n - 1] - levels[n])
      if remedy is some(n) { (n, :fell_short) } else { (peak, :went_too_far) }
    }
    (:developed, true) => (try turn, :went_too_far)
    (kind, false) => {
      if kind is :passing and turn is some(n) { return (n, :went_too_far) }
      (try most(timed, n => levels[n] - levels[n - 1]), :fell_short)
    }
  }
}

fn grams_of(quality: Quality, food: Mixture) -> F64 {
  food.makeup.weight() * if quality is :weight { 1.0 } else { food.level(quality) / 100.0 }
}

// Grams are shown to a hundredth, which is the least that a step can call for.
fn as_shown(grams: F64) -> F64 { (grams * 100.0).round() / 100.0 }

// A smaller change than this may not show in a reading.
const noticeable = 0.1

// The step that made the largest change, unless none made a noticeable one.
fn most(steps: [Int], change: fn(Int) -> F64) -> Int? {
  steps.filter(n => change(n) > noticeable).max_by(n => change(n))
}
