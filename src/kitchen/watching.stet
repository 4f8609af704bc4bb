// When a cook notices what they're waiting for. Only claims use this, and it shares none of the
// bench's own tests, so that a slip in one of those is caught.
import ./bench { Bench, Finish }
import ./cooks { Cook }
import ./method { Minutes, Step, Until }
import ./mixture { Mixture }
import ./physics { tick_seconds }

// The cook noticed nothing at any earlier tick of the step, and `is_seen` says whether they noticed
// at its last.
pub spec fn ends_at_first_sight(
  cook: Cook,
  step: Step,
  until: Until,
  before: Bench,
  after: Bench,
  is_seen: Bool,
) -> Bool {
  ticks = (after.seconds - before.seconds) / tick_seconds
  is_seen == notices(cook, step, until, after, ticks) and every earlier in 0..ticks {
    before.after_ticks(cook.kitchen, step, earlier) is some(then)
      and not notices(cook, step, until, then, earlier)
  }
}

// The step didn't run past its limit, and timed out if and only if it got there without being done.
pub spec fn keeps_to_limit(step: Step, seconds: Int, finish: Finish) -> Bool {
  limit = limit_of(step) else return finish is not :timed_out
  seconds <= 6 * limit.units
    and (finish is :timed_out) == (seconds == 6 * limit.units and finish is not :done)
}

spec fn limit_of(step: Step) -> Minutes? {
  match step {
    :add(_) | :pour(_) => none
    :stir(tend) | :whisk(tend) | :rest(tend) => tend.at_most
    :heat(heat) => heat.at_most
    :preheat(oven) | :bake(oven) => oven.at_most
  }
}

// Whether the cook looks this many ticks into the step, and sees its sign or temperature.
pub spec fn notices(cook: Cook, step: Step, until: Until, now: Bench, ticks: Int) -> Bool {
  is_hands_on = step is :stir(_) | :whisk(_) or (step is :heat(heat) and heat.stirring)
  is_looking = is_hands_on or (ticks * tick_seconds) % cook.habits.seconds_between_looks == 0
  is_looking and is_showing(cook, step, until, now)
}

spec fn is_showing(cook: Cook, step: Step, until: Until, now: Bench) -> Bool {
  if until is :sign(:oven_ready) { return now.is_oven_ready }

  food = watched(step, now) else return false
  lateness = cook.habits.eye.lateness
  match until {
    :minutes(_) => false
    :sign(sign) => match sign.cue {
      :rises_to(mark) => food.level(mark.quality) >= mark.level + lateness * mark.leeway
      :falls_to(mark) => food.level(mark.quality) <= mark.level - lateness * mark.leeway
      :oven_light => false
    }
    :celsius(celsius) if step is :heat(_) | :bake(_) => food.celsius.round() >= F64(celsius)
    :celsius(celsius) => food.celsius.round() <= F64(celsius)
  }
}

spec fn watched(step: Step, now: Bench) -> Mixture? {
  match step {
    :add(_) | :pour(_) | :preheat(_) => none
    :stir(tend) | :whisk(tend) | :rest(tend) => now.contents(tend.vessel)
    :heat(heat) => now.contents(heat.vessel)
    :bake(_) => now.contents(:tin)
  }
}
