// Sets a cook's step beside the test kitchen's, for a failure that's down to the cook's kitchen.
import /src/kitchen/cooking { Stage }
import /src/kitchen/cooks { test_kitchen }
import /src/kitchen/method { Method, Vessel }
import /src/kitchen/mixture { Mixture, Quality }
import ./parts

// `instead` is how the test kitchen left things, from the cook's start. `others` hold the parts of
// the dish that the step wasn't working on, and that the two left differently.
pub data Contrast { instead: Stage, others: List<Vessel> }

// `number` is that of a step which the cook began, counting from 1.
pub fn contrast(number: Int, missed: Quality?, method: Method, stages: [Stage]) -> Contrast {
  step = method.steps[number - 1]
  instead = cooking.perform(step, test_kitchen, stages[number - 1])
  in_dish = parts.vessels_of_dish(method, number)
  others = Vessel.all.filter(
    vessel => step.vessel() != vessel
      and in_dish.has(vessel)
      and differ(stages[number].bench.contents(vessel), instead.bench.contents(vessel), missed)
  )

  Contrast { instead, others }
}

// Whether there's food in either, and they differ in temperature or in the `missed` quality.
fn differ(one: Mixture, other: Mixture, missed: Quality?) -> Bool {
  if one.reads_as_empty() and other.reads_as_empty() { return false }
  one.reading(:temperature) != other.reading(:temperature)
    or (missed is some(quality) and one.reading(quality) != other.reading(quality))
}
