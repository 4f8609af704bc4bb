// Shorthand for writing methods in tests.
import format
import ./cooks { Cook }
import ./ingredients { Amount, Ingredient, Portion, Unit }
import ./manuscript { Instruction, Manuscript }
import ./method { Add, Dial, Flame, Heat, Method, Minutes, Oven, Pour, Step, Tend, Until, Vessel }

// Lists exactly what the steps add.
pub fn method_of(steps: List<Step>, serve: Vessel) -> Method {
  listed =
    steps.filter_map(step => if step is :add(added) { some(added.portion.value) } else { none })
  Method { ingredients: listed, steps, serve }
}

// Replaces a step, counting from 1, and lists exactly what the steps then add.
pub fn with_step(method: Method, number: Int, step: Step) -> Method {
  var steps: List<Step> = method.steps
  steps[number - 1] = step
  method_of(steps, method.serve)
}

// Gives a step a fallback, counting from 1, and leaves the list as it is.
pub fn with_fallback(manuscript: Manuscript, number: Int, otherwise: List<Step>) -> Manuscript {
  var steps: List<Instruction> = manuscript.steps
  steps[number - 1] = Instruction { step: steps[number - 1].step, otherwise }
  Manuscript { ..manuscript, steps }
}

pub fn add(amount: Amount, unit: Unit, ingredient: Ingredient, to: Vessel) -> Step {
  :add(Add { portion: format.Flat(Portion { ingredient, amount, unit }), to })
}

pub fn pour(from: Vessel, to: Vessel) -> Step { :pour(Pour { from, to }) }
pub fn stir(vessel: Vessel, until: Until) -> Step { :stir(Tend { vessel, until }) }
pub fn whisk(vessel: Vessel, until: Until) -> Step { :whisk(Tend { vessel, until }) }
pub fn rest(vessel: Vessel, until: Until) -> Step { :rest(Tend { vessel, until }) }
pub fn preheat(celsius: Dial, until: Until) -> Step { :preheat(Oven { celsius, until }) }
pub fn bake(celsius: Dial, until: Until) -> Step { :bake(Oven { celsius, until }) }

pub fn heat(
  vessel: Vessel,
  flame: Flame,
  until: Until,
  stirring: Bool = false,
  covered: Bool = false,
) -> Step {
  :heat(Heat { vessel, flame, stirring, covered, until })
}

// Gives a time limit to a step that ends at a sign or a temperature.
pub fn limited(step: Step, at_most: Minutes) -> Step {
  match step {
    :add(_) | :pour(_) => panic("the step takes no time")
    :stir(tend) => :stir(Tend { ..tend, at_most })
    :whisk(tend) => :whisk(Tend { ..tend, at_most })
    :rest(tend) => :rest(Tend { ..tend, at_most })
    :heat(hob) => :heat(Heat { ..hob, at_most })
    :preheat(oven) => :preheat(Oven { ..oven, at_most })
    :bake(oven) => :bake(Oven { ..oven, at_most })
  }
}

// Has a step that takes time end after these minutes, whatever it waited for.
pub fn lasting(step: Step, minutes: Minutes) -> Step {
  until = Until.minutes(minutes)
  match step {
    :add(_) | :pour(_) => panic("the step takes no time")
    :stir(tend) => stir(tend.vessel, until)
    :whisk(tend) => whisk(tend.vessel, until)
    :rest(tend) => rest(tend.vessel, until)
    :heat(hob) => heat(hob.vessel, hob.flame, until, hob.stirring, hob.covered)
    :preheat(oven) => preheat(oven.celsius, until)
    :bake(oven) => bake(oven.celsius, until)
  }
}

pub fn cook_named(name: Str) -> Cook {
  cooks.dozen.first_where(cook => cook.name == name) else panic("no such cook")
}
