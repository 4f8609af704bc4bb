// A revision as its editor wrote it, and the way through it that each cook takes.
import format
import json { Json }
import ./cooking
import ./cooks { Equipment, Kitchen }
import ./method { Method, Portions, Step, Steps, Vessel, max_steps }

// A cook who lacks anything that the step needs does the steps in `otherwise` in its place.
pub data Instruction { step: format.Flat<Step>, otherwise: Steps? = none }
  where otherwise is none or Equipment.all.any(piece => step.value.needs(piece)),
    "needs no thermometer, lid or skillet, so it can't have otherwise"

// A null is refused, since it wouldn't read back as it was handed in.
pub Instruction is Json { null_is_none = false }

pub type Instructions = List<Instruction> where 1 <= it.size <= max_steps

pub data Manuscript is Json { ingredients: Portions, steps: Instructions, serve: Vessel }
  where steps.size + steps.sum(line => line.otherwise?.size else 0) <= max_steps,
    "has more than 30 steps, counting those in fallbacks"

// The method as a revision with no fallbacks.
pub fn plain(method: Method) -> Manuscript {
  claim result.ingredients == method.ingredients and result.serve == method.serve
  claim result.steps.size == method.steps.size and every index, line in result.steps {
    line.step.value == method.steps[index] and line.otherwise is none
  }

  steps = method.steps.map(step => Instruction { step: format.Flat(step) })
  Manuscript { ingredients: method.ingredients, steps, serve: method.serve }
}

// Where a step is written. `fallback` is its place in that step's `otherwise`. Both count from 1.
pub data Place { step: Int, fallback: Int? = none }

// Sorts places as they're written, with a step before its fallback.
pub fn Place.order(self) -> (Int, Int) { (@step, @fallback else 0) }

// What one cook does, as a plain method, and where each of its steps is written.
pub data Way { method: Method, places: List<Place> } where places.size == method.steps.size

// `step` is one of the way's own, counting from 1.
pub fn Way.is_fallback(self, step: Int) -> Bool { @places.get(step - 1)?.fallback is not none }

pub spec fn Place.is_before(self, other: Place) -> Bool {
  @step < other.step or (@step == other.step and (@fallback else 0) < (other.fallback else 0))
}

pub spec fn Manuscript.step_at(self, place: Place) -> Step? {
  line = try @steps.get(place.step - 1)
  if place.fallback is some(n) { (try line.otherwise).get(n - 1) } else { line.step.value }
}

// A fallback is for a kitchen that isn't equipped for its step, and the step is for all others.
pub spec fn Manuscript.is_on_way(self, place: Place, kitchen: Kitchen) -> Bool {
  line = @steps.get(place.step - 1) else return false
  falls_back = line.otherwise is not none and not cooking.is_equipped(kitchen, line.step.value)
  @step_at(place) is not none and (place.fallback is not none) == falls_back
}

pub fn Manuscript.way_in(self, kitchen: Kitchen) -> Way {
  claim never panics  // A way always fits in a plain revision.
  claim result.method.ingredients == @ingredients and result.method.serve == @serve

  // It has every step that's meant for this kitchen and no other, once each, in written order.
  claim every place: Place { result.places.has(place) == @is_on_way(place, kitchen) }
  claim every index, place in result.places { @step_at(place) == result.method.steps[index] }
  claim if @steps.all(line => line.otherwise is none) {
    result.method.steps == @steps.map(line => line.step.value)
  }

  claim every later in 0..result.places.size {
    every earlier in 0..later { result.places[earlier].is_before(result.places[later]) }
  }

  var steps = List<Step>(), places = List<Place>()
  for index, line in @steps {
    invariant places.size == steps.size
    invariant index
      <= steps.size
      <= index + @steps[..index].sum(done => done.otherwise?.size else 0)
    invariant every place in places { place.step <= index and @is_on_way(place, kitchen) }
    invariant every place: Place {
      if place.step <= index and @is_on_way(place, kitchen) { places.has(place) }
    }

    if line.otherwise is some(fallback) and cooking.lacking(kitchen, line.step.value) is not none {
      steps.extend(fallback)
      places += List.filled_by(fallback.size, n => Place { step: index + 1, fallback: n + 1 })
    } else {
      steps.push(line.step.value)
      places.push(Place { step: index + 1 })
    }
  }

  Way { method: Method { ingredients: @ingredients, steps, serve: @serve }, places }
}

// A cook only ever follows their way's method. So if that's handed in as a plain revision, they
// follow the same one, and make the same dish.
pub proof fn plain_revision_is_its_own_way(method: Method, kitchen: Kitchen) {
  claim plain(method).way_in(kitchen).method == method
}
