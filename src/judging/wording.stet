// Puts a failure into an editor's words. These are saved with the results, so a release may improve
// them. Diaries use nothing from here.
import /src/dishes { Miss }
import /src/kitchen/cooking { Stage }
import /src/kitchen/method { Method, Step, Vessel }
import /src/kitchen/mixture { Mixture, Quality }
import ./blame { Failure, Fault }
import ./phrases { amount, level, number, weight }
import ./tracing { Trace }

// What was wrong with `food`, which is what the cook had at the end.
pub fn problem(fault: Fault, food: Mixture) -> Text {
  match fault {
    :lacked(piece) => "stopped for want of a {piece.name}"
    :out_of_time => "still cooking when the night ended"
    :missed(miss) => {
      quality = miss.target.quality
      wanted = "{number(miss.target.low)} to {amount(miss.target.high, quality)}"
      "{verdict(miss)} ({quality.name} {amount(food.reading(quality), quality)}, wanted {wanted})"
    }
  }
}

fn verdict(miss: Miss) -> Str {
  if miss.is_high { miss.target.quality.too_high } else { miss.target.quality.too_low }
}

// Why the failure's step is the one to look at.
pub fn explanation(failure: Failure, method: Method, stages: [Stage]) -> Text {
  why = what_happened(failure, method, stages)
  repair = failure.repair else return why
  (was, now) = (quantity(method.steps[failure.step - 1]), quantity(repair.changed))
  what = if repair.changed.at_most() is none { "this step" } else { "this step's time limit" }
  advice = "{why} Changing {what} from {was} to {now} repaired it in the test kitchen."
  if repair.misses.is_empty() { return advice }
  "{advice} Still wrong after that: {repair.misses.map(miss => verdict(miss)).join(", ")}."
}

fn what_happened(failure: Failure, method: Method, stages: [Stage]) -> Text {
  step = method.steps[failure.step - 1]
  match failure.reason {
    :unequipped(piece) => "The step needs a {piece.name}, and this kitchen has none."
    :quirk(contrast) => {
      (before, missed) = (stages[failure.step - 1], failure.fault.quality())
      did = account(step, before, stages[failure.step], missed, contrast.others)
      would_have = account(step, before, contrast.instead, missed, contrast.others)
      "The cook {did}. From the same start, the test kitchen {would_have}, and avoided this."
    }
    :too_long => {
      did = account(step, stages[failure.step - 1], stages[failure.step], none, [])
      "The cook {did}. The test kitchen couldn't finish in a night either."
    }
    :traced(found) => "The test kitchen couldn't have saved this. {mistake(found)}"
    // The night may have ended before the cook reached this step, so it may have no stage.
    :indirect => "The test kitchen couldn't have saved this as it's written."
  }
}

// The deed, and how it left its own vessel and the `others`, with the `missed` quality of each.
fn account(step: Step, before: Stage, after: Stage, missed: Quality?, others: [Vessel]) -> Text {
  var left = List<Text>()
  if phrases.tended_in(step) is some(vessel) {
    seen = after.bench.contents(vessel).as_read()
    left.push(phrases.state(vessel, seen, it => missed == it or phrases.aims_at(step, it)))
  }

  for vessel in others {
    left.push(phrases.state(vessel, after.bench.contents(vessel).as_read(), it => missed == it))
  }

  deed = phrases.deed(step, before, after)
  if left.is_empty() { deed } else { "{deed}, leaving {left.join(", and ")}" }
}

// A step's amount, set time or limit, as in "2 tsp" or "1.6 minutes".
fn quantity(step: Step) -> Text {
  if step is :add(add) {
    portion = add.portion.value
    return "{portion.amount.text().without_trailing_zeros()} {portion.unit.name}"
  }

  minutes = match step.until() {
    some(:minutes(set)) => set
    else => step.at_most() else panic("a trial changes an amount, set minutes or a limit")
  }

  if minutes == 1 { "1 minute" } else { "{minutes.text().without_trailing_zeros()} minutes" }
}

fn mistake(found: Trace) -> Text {
  quality = found.quality
  course = match found.change {
    :level(before, after) => "{level(before, quality)} to {level(after, quality)}"
    :grams(before, after) => "{weight(before)} to {weight(after)}"
    :peaked(before, highest, after) => "{level(before, quality)} up to {level(highest, quality)} "
      + "and back down to {level(after, quality)}"
  }

  moved = "This step took the dish's {quality.name} from {course}"
  match found.mistake {
    :went_too_far => "{moved}, and no later one made up for it."
    :fell_short => "{moved}, and in the end that wasn't enough."
    :left_out => "The recipe ends here, and no step has seen to the dish's {quality.name}."
  }
}
