// A revision as its editor wrote it, and the way through it that each cook takes.
import format
import json { Json }
import ./cooking
import ./cooks { Equipment, Kitchen }
import ./method { Method, Portions, Step, Steps, Vessel, max_steps }

// A cook who lacks anything that the step needs does the steps in `otherwise` in its place.
pub data Instruction { step: format.Flat<Step>, otherwise: Steps? = none }
  where otherwise is none or Equipment.all.any(piece => step.value.needs(piece)),
    "needs no thermometer, lid or skillet, so it can't have otherwise"

// A null is refused, since it wouldn't read back as it was handed in.
pub Instruction is Json { null_is_none = false }

pub type Instructions = List<Instruction> where 1 <= it.size <= max_steps

pub data Manuscript is Json { ingredients: Portions, steps: Instructions, serve: Vessel }
  where steps.size + steps.sum(line => line.otherwise?.size else 0) <= max_steps,
    "has more than 30 steps, counting those in fallbacks"

// The method as a revision with no fallbacks.
pub fn plain(written: Method) -> Manuscript {
  steps = written.steps.map(step => Instruction { step: format.Flat(step) })
  Manuscript { ingredients: written.ingredients, steps, serve: written.serve }
}

// Where a step is written. `fallback` is its place in that step's `otherwise`. Both count from 1.
pub data Place { step: Int, fallback: Int? = none }

// Sorts places as they're written, with a step before its fallback.
pub fn Place.order(self) -> (Int, Int) { (@step, @fallback else 0) }

// What one cook does, as a plain method, and where each of its steps is written.
pub data Way { method: Method, places: List<Place> } where places.size == method.steps.size

// `step` is one of the way's own, counting from 1.
pub fn Way.is_fallback(self, step: Int) -> Bool { @places.get(step - 1)?.fallback is not none }

pub fn Manuscript.way_in(self, kitchen: Kitchen) -> Way {
  var steps = List<Step>(), places = List<Place>()
  for index, line in @steps {
    if line.otherwise is some(fallback) and cooking.lacking(kitchen, line.step.value) is not none {
      steps.extend(fallback)
      places += List.filled_by(fallback.size, n => Place { step: index + 1, fallback: n + 1 })
    } else {
      steps.push(line.step.value)
      places.push(Place { step: index + 1 })
    }
  }

  Way { method: Method { ingredients: @ingredients, steps, serve: @serve }, places }
}
