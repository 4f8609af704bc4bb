// The dish before it's served, when its parts may still be in several vessels.
import /src/kitchen/bench { Bench }
import /src/kitchen/cooking { Stage }
import /src/kitchen/method { Method, Vessel }
import /src/kitchen/mixture { Mixture, room_celsius }

// The vessels whose contents, once this many steps are done, will end up being served.
pub fn vessels_of_dish(method: Method, done: Int) -> Set<Vessel> {
  var vessels = Set.of([method.serve])
  for step in reverse method.steps[done..] {
    :pour(pour) = step else continue
    if vessels.has(pour.to) { vessels.add(pour.from) } else { _ = vessels.swap_remove(pour.from) }
  }

  vessels
}

// What's in these vessels, as it would read if it were all in one.
pub fn together(now: Bench, vessels: Set<Vessel>) -> Mixture {
  var combined = Mixture {}
  for vessel in vessels { combined = combined.plus(now.contents(vessel)) }
  if combined.is_empty() { boiled_away(now, vessels) } else { combined.as_read() }
}

// A dish with nothing left of it is as hot as the hottest of its vessels.
fn boiled_away(now: Bench, vessels: Set<Vessel>) -> Mixture {
  var celsius = room_celsius
  for vessel in vessels { celsius = max(celsius, now.contents(vessel).celsius) }
  Mixture { celsius }
}

// For each stage, all that will end up being served, as if it were already in one vessel.
pub fn dish_so_far(method: Method, stages: [Stage]) -> List<Mixture> {
  List.filled_by(stages.size, done => together(stages[done].bench, vessels_of_dish(method, done)))
}

// For each stage, the part of the dish that the others will be added to or poured into.
pub fn main_part(method: Method, stages: [Stage]) -> List<Mixture> {
  var vessel = method.serve, found = List<Mixture>()
  for n, stage in reverse stages {
    found.push(stage.bench.contents(vessel).as_read())

    if n > 0 and method.steps[n - 1] is :pour(pour) and pour.to == vessel {
      if stages[n - 1].bench.contents(vessel).is_empty() { vessel = pour.from }
    }
  }

  found.reversed()
}
