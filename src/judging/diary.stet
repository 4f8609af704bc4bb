// One cook's night, step by step. It isn't stored, since the cook would do just the same again.
import json { Json }
import /src/kitchen/bench { Bench }
import /src/kitchen/cooking { Stage }
import /src/kitchen/cooks { Cook }
import /src/kitchen/ingredients { Hundredths }
import /src/kitchen/manuscript { Manuscript, Place, Way }
import /src/kitchen/method { Step, Vessel }
import /src/kitchen/mixture { Quality }
import ./report { Readings }
import ./wording

// `step` and `fallback` say where the step is written, as a Place does.
pub data Entry is Json {
  step: Int,
  fallback: Int?,
  did: Text,
  short_by: Hundredths?,  // In grams. It's left out unless the cook ran out.
  seconds_so_far: Int,
  timed_out: Bool?,               // It's left out, and never false.
  mixtures: Map<Text, Readings>,  // Each vessel that isn't empty after the step, by name.
}

// The entries follow the way, and each says truly whether its limit ended the step.
spec fn tells_of(diary: [Entry], way: Way, cook: Cook) -> Bool {
  stages = cooking.follow(way.method, cook).stages
  diary.size == stages.size - 1 and every index, entry in diary {
    way.places.get(index) == Place { step: entry.step, fallback: entry.fallback }
      and entry.timed_out != false
      and (entry.timed_out == true) == (stages[index + 1].finish is :timed_out)
  }
}

// Has an entry for each step that the cook began. Without `shows_shortfalls`, it's word for word as
// it was before diaries said when a cook ran out.
pub fn entries(written: Manuscript, cook: Cook, shows_shortfalls: Bool) -> List<Entry> {
  claim tells_of(result, written.way_in(cook.kitchen), cook)

  way = written.way_in(cook.kitchen)
  stages = cooking.follow(way.method, cook).stages
  List.filled_by(stages.size - 1, index => {
    (step, before, after) = (way.method.steps[index], stages[index], stages[index + 1])
    short_by = if shows_shortfalls { shortfall(step, before) } else { none }
    deed = wording.deed(step, before, after)
    Entry {
      step: way.places[index].step,
      fallback: way.places[index].fallback,
      did: if short_by is none { deed } else { "{deed}, which was all that was left" },
      short_by,
      seconds_so_far: after.bench.seconds,
      timed_out: if after.finish is :timed_out { true } else { none },
      mixtures: mixtures_on(after.bench),
    }
  })
}

// The grams by which what's left falls short of the step's written amount, unless that rounds to 0.
fn shortfall(step: Step, before: Stage) -> Hundredths? {
  :add(add) = step else return none
  portion = add.portion.value
  milligrams = portion.weight() - before.pantry.left(portion.ingredient)
  if milligrams < 5 { none } else { Hundredths.units((milligrams + 5) / 10) }
}

fn mixtures_on(bench: Bench) -> Map<Text, Readings> {
  filled = Vessel.all.filter(vessel => not bench.contents(vessel).is_empty())
  Map.of(filled, vessel => (copy vessel.name, report.readings(bench.contents(vessel), Quality.all)))
}
