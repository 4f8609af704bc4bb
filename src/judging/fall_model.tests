// A slow, plain model of where a reading that was once high enough last fell below its target. It
// lives through the cook's night again, one tick at a time.
import /src/dishes { Target }
import /src/kitchen/bench { Bench, night_seconds }
import /src/kitchen/cooking { Stage }
import /src/kitchen/cooks { Cook }
import /src/kitchen/method { Method, Step, Vessel }
import /src/kitchen/mixture { Mixture, Reading }
import /src/kitchen/physics { tick_seconds }
import /src/kitchen/writing

// Whether these steps leave what's in the vessel where it'll be served.
pub fn gets_served(vessel: Vessel, steps: [Step], serve: Vessel) -> Bool {
  var now = vessel
  for step in steps {
    if step is :pour(pour) and pour.from == now { now = pour.to }
  }

  now == serve
}

// With one tick of the night left, a cook does just that much of a timed step.
fn one_tick_on(earlier: Bench, cook: Cook, step: Step) -> Bench {
  var later = Bench { ..earlier, seconds: night_seconds - tick_seconds }
  _ = later.work(cook, writing.lasting(step, 1), :minutes(1))
  Bench { ..later, seconds: earlier.seconds + tick_seconds }
}

// The dish at every moment of a step, which counts from 1, from its start to its end.
fn moments(number: Int, method: Method, cook: Cook, stages: [Stage]) -> List<Mixture> {
  var benches: List<Bench> = [stages[number - 1].bench]
  while benches[benches.size - 1].seconds < stages[number].bench.seconds {
    benches.push(one_tick_on(benches[benches.size - 1], cook, method.steps[number - 1]))
  }

  parts = Vessel.all.filter(vessel => gets_served(vessel, method.steps[number - 1..], method.serve))
  benches.map(then => {
    var dish = Mixture {}
    for vessel in parts { dish = dish.plus(then.contents(vessel)) }
    hottest = parts.map(vessel => then.contents(vessel)).max_by(food => food.celsius)
    if dish.is_empty() { hottest else dish } else { dish }
  })
}

// The step's number, and the dish's readings during it.
pub data Fall { step: Int, readings: List<Reading> }

// For a reading that ends too low. Returns none unless it was high enough at some moment after the
// dish's last ingredient went in.
pub fn last_fall(target: Target, method: Method, cook: Cook, stages: [Stage]) -> Fall? {
  var last: Fall? = none
  for index, step in method.steps {
    readings = moments(index + 1, method, cook, stages).map(dish => dish.reading(target.quality))
    if readings.any(reading => reading >= target.low) { last = Fall { step: index + 1, readings } }

    if step is :add(add)
        and gets_served(add.to, method.steps[index + 1..], method.serve)
        and (stages[index + 1].added?.weight else 0) >= 5 {
      last = none
    }
  }

  last
}
