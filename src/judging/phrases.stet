// The phrases that diaries are written in. A diary is cooked again for each request, so any edit to
// what these return rewrites old diaries, which must never change. Explanations borrow them, and to
// improve one of those, write a new phrase in wording.stet.
import /src/kitchen/cooking { Stage }
import /src/kitchen/ingredients
import /src/kitchen/method { Step, Vessel }
import /src/kitchen/mixture { Mixture, Quality, Reading, rounded }

// What a cook did in a step, as in "added 31 g of flour to the bowl" or "spent 2 min".
pub fn deed(step: Step, before: Stage, after: Stage) -> Text {
  if step is :pour(pour) {
    return "emptied the {pour.from.name} into the {pour.to.name}"
  }

  if step is :add(add) and after.added is some(added) {
    grams = ingredients.grams(added.weight)
    return "added {weight(grams)} of {added.ingredient.name} to the {add.to.name}"
  }

  spent = "spent {span(after.bench.seconds - before.bench.seconds)}"
  if step is not :preheat(_) | :bake(_) { return spent }
  "{spent}, with the oven reaching {after.bench.oven_celsius.round()}°C"
}

// The vessel whose state is given after the deed. Only a step that takes time has one.
pub fn tended_in(step: Step) -> Vessel? {
  if step.until() is none { none } else { step.vessel() }
}

// Whether the step is for this quality, so that it's given in that vessel's state.
pub fn aims_at(step: Step, quality: Quality) -> Bool {
  if step.until() is some(:sign(sign)) and sign.cue is :rises_to(mark) | :falls_to(mark) {
    return mark.quality == quality
  }

  (step, quality) is (:stir(_), :streaks) | (:whisk(_), :airiness)
}

// As in "the bowl at 20°C with airiness 19". It describes `seen` however little there is of it.
pub fn state(vessel: Vessel, seen: Mixture, is_shown: fn(Quality) -> Bool) -> Text {
  text = "the {vessel.name} at {level(seen.celsius, :temperature)}"
  shown = Quality.all.filter(quality => quality is not :temperature and is_shown(quality))
  levels = shown.map(quality => "{quality.name} {level(seen.level(quality), quality)}")
  if levels.is_empty() { text } else { "{text} with {levels.join(" and ")}" }
}

fn span(seconds: Int) -> Text {
  if seconds < 60 { return "{seconds} s" }
  if seconds % 60 == 0 { "{seconds / 60} min" } else { "{seconds / 60} min {seconds % 60} s" }
}

pub fn weight(grams: F64) -> Text { "{grams.to_fixed(2).without_trailing_zeros()} g" }
pub fn level(exact: F64, quality: Quality) -> Text { amount(rounded(exact), quality) }
pub fn amount(reading: Reading, quality: Quality) -> Text { "{number(reading)}{quality.unit}" }
pub fn number(reading: Reading) -> Text { reading.text().without_trailing_zeros() }
