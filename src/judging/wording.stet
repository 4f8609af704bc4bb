// Puts what happened in a kitchen into an editor's words.
import /src/dishes { Miss }
import /src/kitchen/cooking { Stage }
import /src/kitchen/cooks { test_kitchen }
import /src/kitchen/ingredients
import /src/kitchen/method { Method, Step, Vessel }
import /src/kitchen/mixture { Mixture, Quality, Reading, rounded }
import ./blame { Failure, Fault }
import ./tracing { Trace }

// What was wrong with `food`, which is what the cook had at the end.
pub fn problem(fault: Fault, food: Mixture) -> Text {
  match fault {
    :lacked(piece) => "stopped for want of a {piece.name}"
    :out_of_time => "still cooking when the night ended"
    :missed(miss) => {
      quality = miss.target.quality
      wanted = "{number(miss.target.low)} to {amount(miss.target.high, quality)}"
      "{verdict(miss)} ({quality.name} {amount(food.reading(quality), quality)}, wanted {wanted})"
    }
  }
}

fn verdict(miss: Miss) -> Str {
  if miss.is_high { miss.target.quality.too_high } else { miss.target.quality.too_low }
}

// Why the failure's step is the one to look at.
pub fn explanation(failure: Failure, written: Method, stages: [Stage]) -> Text {
  why = what_happened(failure, written, stages)
  repair = failure.repair else return why
  (was, now) = (quantity(written.steps[failure.step - 1]), quantity(repair.changed))
  what = if repair.changed.at_most() is none { "this step" } else { "this step's time limit" }
  advice = "{why} Changing {what} from {was} to {now} repaired it in the test kitchen."
  if repair.misses.is_empty() { return advice }
  "{advice} Still wrong after that: {repair.misses.map(miss => verdict(miss)).join(", ")}."
}

fn what_happened(failure: Failure, written: Method, stages: [Stage]) -> Text {
  if failure.fault is :lacked(piece) {
    return "The step needs a {piece.name}, and this kitchen has none."
  }

  quality: Quality? = if failure.fault is :missed(miss) { miss.target.quality } else { none }
  step = written.steps[failure.step - 1]
  match failure.reason {
    :quirk => {
      (before, after) = (stages[failure.step - 1], stages[failure.step])
      instead = cooking.perform(step, test_kitchen, before)
      parts = tracing.vessels_of_dish(written, failure.step)
      others = Vessel.all.filter(
        vessel => step.vessel() != vessel
          and parts.has(vessel)
          and differ(after.bench.contents(vessel), instead.bench.contents(vessel), quality)
      )

      did = deed(step, before, after, quality, others)
      would_have = deed(step, before, instead, quality, others)
      "The cook {did}. From the same start, the test kitchen {would_have}, and avoided this."
    }
    :too_long => {
      did = deed(step, stages[failure.step - 1], stages[failure.step])
      "The cook {did}. The test kitchen couldn't finish in a night either."
    }
    :traced(found) => "The test kitchen couldn't have saved this. {mistake(found)}"
    // The night may have ended before the cook reached this step, so it may have no stage.
    :indirect => "The test kitchen couldn't have saved this as it's written."
  }
}

// Whether there's food in either, and its temperature or `quality` reads differently in the two.
fn differ(one: Mixture, other: Mixture, quality: Quality?) -> Bool {
  if one.reads_as_empty() and other.reads_as_empty() { return false }
  one.reading(:temperature) != other.reading(:temperature)
    or (quality is some(missed) and one.reading(missed) != other.reading(missed))
}

// A step's amount, set time or limit, as in "2 tsp" or "1.6 minutes".
fn quantity(step: Step) -> Text {
  if step is :add(add) {
    portion = add.portion.value
    return "{portion.amount.text().without_trailing_zeros()} {portion.unit.name}"
  }

  minutes = match step.until() {
    some(:minutes(set)) => set
    else => step.at_most() else panic("a trial changes an amount, set minutes or a limit")
  }

  if minutes == 1 { "1 minute" } else { "{minutes.text().without_trailing_zeros()} minutes" }
}

fn mistake(found: Trace) -> Text {
  quality = found.quality
  course = match found.change {
    :level(before, after) => "{level(before, quality)} to {level(after, quality)}"
    :grams(before, after) => "{weight(before)} to {weight(after)}"
    :peaked(before, highest, after) => "{level(before, quality)} up to {level(highest, quality)} "
      + "and back down to {level(after, quality)}"
  }

  moved = "This step took the dish's {quality.name} from {course}"
  match found.mistake {
    :went_too_far => "{moved}, and no later one made up for it."
    :fell_short => "{moved}, and in the end that wasn't enough."
    :left_out => "The recipe ends here, and no step has seen to the dish's {quality.name}."
  }
}

// What a cook did in a step, as in "added 31 g of flour to the bowl". If the step took time, this
// also says where it left `quality`, and whatever the step was for, and how it left the `others`.
pub fn deed(
  step: Step,
  before: Stage,
  after: Stage,
  quality: Quality? = none,
  others: [Vessel] = [],
  hides_traces: Bool = true,
) -> Text {
  if step is :pour(pour) {
    return "emptied the {pour.from.name} into the {pour.to.name}"
  }

  if step is :add(add) and after.added is some(added) {
    grams = ingredients.grams(added.weight)
    return "added {weight(grams)} of {added.ingredient.name} to the {add.to.name}"
  }

  var text = "spent {span(after.bench.seconds - before.bench.seconds)}"
  if step is :preheat(_) | :bake(_) {
    text += ", with the oven reaching {after.bench.oven_celsius.round()}°C"
  }

  var left = others.map(
    vessel => state(vessel, after.bench.contents(vessel), hides_traces, it => quality == it)
  )
  if step.vessel() is some(vessel) {
    food = after.bench.contents(vessel)
    left.insert(0, state(vessel, food, hides_traces, it => quality == it or aims_at(step, it)))
  }

  if left.is_empty() { text } else { "{text}, leaving {left.join(", and ")}" }
}

// As in "the bowl at 20°C with airiness 19".
fn state(vessel: Vessel, food: Mixture, hides_traces: Bool, is_shown: fn(Quality) -> Bool) -> Text {
  text = "the {vessel.name} at {amount(food.reading(:temperature), :temperature)}"
  shown = Quality.all.filter(quality => quality is not :temperature and is_shown(quality))
  levels =
    shown.map(quality => "{quality.name} {amount(food.reading(quality, hides_traces), quality)}")
  if levels.is_empty() { text } else { "{text} with {levels.join(" and ")}" }
}

fn aims_at(step: Step, quality: Quality) -> Bool {
  if step.until() is some(:sign(sign)) and sign.cue is :rises_to(mark) | :falls_to(mark) {
    return mark.quality == quality
  }

  (step, quality) is (:stir(_), :streaks) | (:whisk(_), :airiness)
}

fn span(seconds: Int) -> Text {
  if seconds < 60 { return "{seconds} s" }
  if seconds % 60 == 0 { "{seconds / 60} min" } else { "{seconds / 60} min {seconds % 60} s" }
}

fn weight(grams: F64) -> Text { "{grams.to_fixed(2).without_trailing_zeros()} g" }
fn level(exact: F64, quality: Quality) -> Text { amount(rounded(exact), quality) }
fn amount(reading: Reading, quality: Quality) -> Text { "{number(reading)}{quality.unit}" }
fn number(reading: Reading) -> Text { reading.text().without_trailing_zeros() }
