// One cook's night, step by step. It isn't stored, since the cook would do just the same again.
import json { Json }
import /src/kitchen/bench { Bench }
import /src/kitchen/cooking { Stage }
import /src/kitchen/cooks { Cook }
import /src/kitchen/ingredients { Hundredths }
import /src/kitchen/manuscript { Manuscript, Place, Way }
import /src/kitchen/method { Method, Step, Vessel }
import /src/kitchen/mixture { Quality, rounded }
import /src/kitchen/proofreading
import /src/kitchen/running_out
import ./editions { Edition }
import ./phrases
import ./report { Readings }

// `step` and `fallback` say where the step is written, as a Place does.
pub data Entry is Json {
  step: Int,
  fallback: Int?,
  did: Text,
  short_by: Hundredths?,  // In grams. It's left out unless the cook ran out.
  seconds_so_far: Int,
  timed_out: Bool?,               // It's left out, and never false.
  mixtures: Map<Text, Readings>,  // Each vessel that doesn't read as empty after the step, by name.
}

// The entries follow the way, and each says truly whether its limit ended the step.
spec fn tells_of(diary: [Entry], way: Way, cook: Cook) -> Bool {
  stages = cooking.follow(way.method, cook).stages
  diary.size == stages.size - 1 and every index, entry in diary {
    way.places.get(index) == Place { step: entry.step, fallback: entry.fallback }
      and entry.timed_out != false
      and (entry.timed_out == true) == (stages[index + 1].finish is :timed_out)
  }
}

// The milligrams that a step asks for, less what the earlier ones left of the list.
spec fn lacked_at(index: Int, method: Method, stages: [Stage]) -> Int {
  require 0 <= index < stages.size

  some(:add(add)) = method.steps.get(index) else return 0
  portion = add.portion.value
  listed = method.ingredients.sum(line => line.weight_of(portion.ingredient))
  portion.weight() - (listed - cooking.used(stages[..index + 1], portion.ingredient))
}

// Less than 5 mg counts as none, and any more is rounded half up to hundredths of a gram.
spec fn is_rounding_of(short_by: Hundredths?, milligrams: Int) -> Bool {
  grams = short_by else return milligrams < 5
  milligrams >= 5 and 10 * grams.units - 5 <= milligrams < 10 * grams.units + 5
}

spec fn tells_who_ran_out(diary: [Entry], method: Method, cook: Cook) -> Bool {
  stages = cooking.follow(method, cook).stages
  diary.size < stages.size and every index, entry in diary {
    is_rounding_of(entry.short_by, lacked_at(index, method, stages))
  }
}

// A cook who's said to have run out added all that was left. With `short_by`, that comes to what
// the step asks for, to within 5 mg.
spec fn adds_up(diary: [Entry], method: Method, cook: Cook) -> Bool {
  stages = cooking.follow(method, cook).stages
  diary.size < stages.size and every index, entry in diary {
    if entry.short_by is some(grams) {
      method.steps.get(index) is some(:add(add))
        and stages[index + 1].added is some(added)
        and added.weight == stages[index].pantry.stock(add.portion.value.ingredient)
        and (added.weight + 10 * grams.units - add.portion.value.weight()).abs() <= 5
    }
  }
}

// Has an entry for each step that the cook began.
pub fn entries(manuscript: Manuscript, cook: Cook, edition: Edition) -> List<Entry> {
  claim tells_of(result, manuscript.way_in(cook.kitchen), cook)
  claim if edition.shows_shortfalls {
    tells_who_ran_out(result, manuscript.way_in(cook.kitchen).method, cook)
  } else {
    every entry in result { entry.short_by is none }
  }

  claim if proofreading.can_be_followed(manuscript.way_in(cook.kitchen).method) {
    adds_up(result, manuscript.way_in(cook.kitchen).method, cook)
  }

  way = manuscript.way_in(cook.kitchen)
  stages = cooking.follow(way.method, cook).stages
  List.filled_by(stages.size - 1, index => {
    (step, before, after) = (way.method.steps[index], stages[index], stages[index + 1])
    short_by = if edition.shows_shortfalls { shortfall(step, before) } else { none }
    proof running_out.takes_all_that_is_left(way.method, cook, stages, index)

    told = account(step, before, after, edition)
    Entry {
      step: way.places[index].step,
      fallback: way.places[index].fallback,
      did: if short_by is none { told } else { "{told}, which was all that was left" },
      short_by,
      seconds_so_far: after.bench.seconds,
      timed_out: if after.finish is :timed_out { true } else { none },
      mixtures: mixtures_on(after.bench, edition),
    }
  })
}

// The grams by which what's left falls short of the step's written amount, unless that rounds to 0.
fn shortfall(step: Step, before: Stage) -> Hundredths? {
  claim if step is :add(add) {
    is_rounding_of(
      result,
      add.portion.value.weight() - before.pantry.stock(add.portion.value.ingredient),
    )
  } else {
    result is none
  }

  :add(add) = step else return none
  portion = add.portion.value
  milligrams = portion.weight() - before.pantry.left(portion.ingredient)
  if milligrams < 5 { none } else { Hundredths.units((milligrams + 5) / 10) }
}

// As in "spent 57 s, leaving the bowl at 20°C with streaks 7".
fn account(step: Step, before: Stage, after: Stage, edition: Edition) -> Text {
  deed = phrases.deed(step, before, after)
  vessel = phrases.tended_in(step) else return deed
  seen = edition.view_of(after.bench.contents(vessel))
  "{deed}, leaving {phrases.state(vessel, seen, it => phrases.aims_at(step, it))}"
}

fn mixtures_on(bench: Bench, edition: Edition) -> Map<Text, Readings> {
  var mixtures = Map<Text, Readings>()
  for vessel in Vessel.all {
    seen = edition.view_of(bench.contents(vessel))
    if seen.is_empty() { continue }
    mixtures[vessel.name] = Map.of(Quality.all, it => (copy it.name, rounded(seen.level(it))))
  }

  mixtures
}
