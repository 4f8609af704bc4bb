// One cook's night, step by step. It isn't stored, since the cook would do just the same again.
import json { Json }
import /src/kitchen/bench { Bench }
import /src/kitchen/cooking
import /src/kitchen/cooks { Cook }
import /src/kitchen/manuscript { Manuscript, Place, Way }
import /src/kitchen/method { Vessel }
import /src/kitchen/mixture { Quality }
import ./report { Readings }
import ./wording

// `step` and `fallback` say where the step is written, as a Place does.
pub data Entry is Json {
  step: Int,
  fallback: Int?,
  did: Text,
  seconds_so_far: Int,
  timed_out: Bool?,               // It's left out, and never false.
  mixtures: Map<Text, Readings>,  // Each vessel that isn't empty after the step, by name.
}

// The entries follow the way, and each says truly whether its limit ended the step.
spec fn tells_of(diary: [Entry], way: Way, cook: Cook) -> Bool {
  stages = cooking.follow(way.method, cook).stages
  diary.size == stages.size - 1 and every index, entry in diary {
    way.places.get(index) == Place { step: entry.step, fallback: entry.fallback }
      and entry.timed_out != false
      and (entry.timed_out == true) == (stages[index + 1].finish is :timed_out)
  }
}

// Has an entry for each step that the cook began.
pub fn entries(written: Manuscript, cook: Cook) -> List<Entry> {
  claim tells_of(result, written.way_in(cook.kitchen), cook)

  way = written.way_in(cook.kitchen)
  stages = cooking.follow(way.method, cook).stages
  List.filled_by(stages.size - 1, index => {
    after = stages[index + 1]
    Entry {
      step: way.places[index].step,
      fallback: way.places[index].fallback,
      did: wording.deed(way.method.steps[index], stages[index], after),
      seconds_so_far: after.bench.seconds,
      timed_out: if after.finish is :timed_out { true } else { none },
      mixtures: mixtures_on(after.bench),
    }
  })
}

fn mixtures_on(bench: Bench) -> Map<Text, Readings> {
  filled = Vessel.all.filter(vessel => not bench.contents(vessel).is_empty())
  Map.of(filled, vessel => (copy vessel.name, report.readings(bench.contents(vessel), Quality.all)))
}
