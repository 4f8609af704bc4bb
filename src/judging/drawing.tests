// Draws methods at random, for the tests that generate their inputs.
import sim
import /src/cookbook
import /src/dishes { Dish }
import /src/kitchen/method { Flame, Method, Minutes, Step, Until, Vessel }
import /src/kitchen/proofreading
import /src/kitchen/writing { add, bake, heat, method_of, pour, preheat, rest, whisk, with_step }
import ./repair_model

pub type Slips = Int where 1 <= it <= 3

// Gets some of the method's amounts or times wrong, by up to six times either way.
pub fn spoiled(sound: Method, slips: Slips) -> Method {
  numbers = List
    .filled_by(sound.steps.size, index => index + 1)
    .filter(n => sound.steps[n - 1] is :add(_) or sound.steps[n - 1].until() is some(:minutes(_)))

  var method = sound
  for _ in 0..slips {
    n = sim.one_of(numbers)
    twelfths = sim.one_of([2, 3, 4, 5, 6, 8, 18, 24, 30, 36, 48, 72])
    method = with_step(method, n, repair_model.in_twelfths(sound.steps[n - 1], twelfths))
  }

  method
}

// At each try, `propose` gives another step and the vessel to serve after it. The step is kept if
// proofreading accepts it.
pub fn grown(start: Method, tries: Int, propose: fn(Method) -> (Step, Vessel)) -> Method {
  var method = start
  for _ in 0..tries {
    (step, serve) = propose(method)
    longer = method_of(method.steps + [step], serve)
    if proofreading.proofread(longer) is none { method = longer }
  }

  method
}

// Begins as the dish's reliable method does, and then wanders. It may overcook the dish, leave it
// standing, split it between vessels, or make something on the side that's never served.
pub fn wandering(dish: Dish) -> Method {
  sound = cookbook.reliable(dish)
  begun = copy sound.steps[..sound.steps.size - Sim.below(3)]
  grown(method_of(begun, sound.serve), 1 + Sim.below(6), method => {
    vessel = sim.one_of<Vessel>([method.serve, method.serve, :saucepan, :small_bowl])
    until = Until.minutes(sim.one_of<Minutes>([0.5, 4, 12, 25]))
    step = match Sim.below(10) {
      0 | 1 => add(1, :tbsp, sim.one_of(dishes.allowed(dish)), vessel)
      2 => pour(vessel, sim.one_of<Vessel>([method.serve, :saucepan, :tin]))
      3 => whisk(vessel, until)
      4 => rest(vessel, until)
      5 => sim.one_of([preheat(180, until), bake(sim.one_of([60, 200]), until)])
      else => heat(:saucepan, sim.one_of(Flame.all), until, stirring: Sim.below(4) > 0)
    }

    if step is :pour(moved) and moved.from == method.serve { return (step, moved.to) }
    (step, method.serve)
  })
}
