// Finds the slips that make a method impossible in any kitchen, so that no night is lost on one.
import error
import ./ingredients { Portion }
import ./method { Method, Step, Vessel }

pub table Slip      | message: error.Sentence {
  not_listed        | "adds an ingredient that isn't listed"
  more_than_listed  | "takes the ingredient past the amount that's listed"
  empty_vessel      | "names a vessel that has nothing in it"
  same_vessel       | "pours a vessel into itself"
  not_a_pan         | "puts something on the hob that isn't a saucepan or a skillet"
  stirred_under_lid | "stirs a pan that's covered"
  wrong_sign        | "has no mixture to watch, so it has to end after a time or at oven_ready"
}

// `field` is a path in the method's JSON, such as "steps[2]".
pub data Correction { field: Text, slip: Slip }

// Returns the first slip, if there is one.
pub fn proofread(written: Method) -> Correction? {
  var added = List<Portion>(), filled = Set<Vessel>()
  for index, step in written.steps {
    if step is :add(add) { added.push(add.portion.value) }
    if slip_in(step, filled, added, written.ingredients) is some(slip) {
      return Correction { field: "steps[{index}]", slip }
    }

    if step is :pour(pour) { _ = filled.swap_remove(pour.from) }
    if step.vessel() is some(vessel) { filled.add(vessel) }
  }

  if filled.has(written.serve) { none } else { Correction { field: "serve", slip: :empty_vessel } }
}

// `added` includes what this step adds.
fn slip_in(step: Step, filled: Set<Vessel>, added: [Portion], listed: [Portion]) -> Slip? {
  match step {
    :add(add) => {
      ingredient = add.portion.value.ingredient
      available = ingredients.total(listed, ingredient)
      if available == 0 { return :not_listed }
      if ingredients.total(added, ingredient) > available { :more_than_listed } else { none }
    }
    :pour(pour) if pour.from == pour.to => :same_vessel
    :pour(pour) => if filled.has(pour.from) { none } else { :empty_vessel }
    :heat(heat) if heat.vessel is not :saucepan | :skillet => :not_a_pan
    :heat(heat) if heat.stirring and heat.covered => :stirred_under_lid
    :preheat(oven) if oven.until is not :minutes(_) | :sign(:oven_ready) => :wrong_sign
    else => if filled.has(try step.vessel()) { none } else { :empty_vessel }
  }
}
