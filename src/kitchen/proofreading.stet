// Finds the slips that make a method impossible in any kitchen, so that no night is lost on one.
import error
import ./cooks
import ./ingredients { Ingredient, Portion }
import ./manuscript { Manuscript, Place, Way }
import ./method { Method, Step, Vessel }

pub table Slip      | message: error.Sentence {
  not_listed        | "adds an ingredient that isn't listed"
  more_than_listed  | "takes the ingredient past the amount that's listed"
  empty_vessel      | "names a vessel that has nothing in it"
  same_vessel       | "pours a vessel into itself"
  not_a_pan         | "puts something on the hob that isn't a saucepan or a skillet"
  stirred_under_lid | "stirs a pan that's covered"
  wrong_sign        | "has no mixture to watch, so it has to end after a time or at oven_ready"
}

// `index` is a step's, from 0, or none for the vessel that's served.
pub data Misprint { index: Int?, slip: Slip }

// `place` is none for the vessel that's served. `cook` is the first whose way has the slip, unless
// they all do.
pub data Correction { place: Place?, slip: Slip, cook: Literal? = none }

// A path in the revision's JSON, such as "steps[5].otherwise[0]".
pub fn Correction.field(self) -> Text {
  claim match @place {
    none => result == "serve"
    some(Place { step, fallback: none }) => result == "steps[{step - 1}]"
    some(Place { step, fallback: some(n) }) => result == "steps[{step - 1}].otherwise[{n - 1}]"
  }

  place = @place else return "serve"
  path = "steps[{place.step - 1}]"
  if place.fallback is some(n) { "{path}.otherwise[{n - 1}]" } else { path }
}

pub fn Correction.message(self) -> error.Sentence {
  if @cook is some(name) { "{@slip.message}, on {name}'s way" } else { @slip.message }
}

// Whether the first `done` steps put something in the vessel, and didn't pour it out again.
spec fn is_filled(vessel: Vessel, steps: [Step], done: Int) -> Bool {
  if done < 1 or done > steps.size { return false }
  match steps[done - 1] {
    :add(add) if add.to == vessel => true
    :pour(pour) if pour.to == vessel =>
      is_filled(pour.from, steps, done - 1) or is_filled(vessel, steps, done - 1)
    :pour(pour) if pour.from == vessel => false
    else => is_filled(vessel, steps, done - 1)
  }
}

// What each slip is. A step may have several.
pub spec fn has_slip(method: Method, index: Int, slip: Slip) -> Bool {
  step = method.steps.get(index) else return false
  match (slip, step) {
    (:not_listed, :add(add)) => every line in method.ingredients {
      line.ingredient != add.portion.value.ingredient
    }
    (:more_than_listed, :add(add)) =>
      not is_within_list(method, index + 1, add.portion.value.ingredient)
    (:empty_vessel, :pour(pour)) => not is_filled(pour.from, method.steps, index)
    (:empty_vessel, :stir(tend) | :whisk(tend) | :rest(tend)) =>
      not is_filled(tend.vessel, method.steps, index)
    (:empty_vessel, :heat(heat)) => not is_filled(heat.vessel, method.steps, index)
    (:empty_vessel, :bake(_)) => not is_filled(:tin, method.steps, index)
    (:same_vessel, :pour(pour)) => pour.from == pour.to
    (:not_a_pan, :heat(heat)) => heat.vessel is :bowl | :small_bowl | :tin
    (:stirred_under_lid, :heat(heat)) => heat.stirring and heat.covered
    (:wrong_sign, :preheat(oven)) =>
      oven.until is :celsius(_) or (oven.until is :sign(sign) and sign is not :oven_ready)
    else => false
  }
}

// Whether the first `done` steps call for no more of the ingredient than is listed.
spec fn is_within_list(method: Method, done: Int, ingredient: Ingredient) -> Bool {
  require 0 <= done <= method.steps.size

  method.steps[..done].sum(step => step.calls_for(ingredient))
    <= method.ingredients.sum(line => line.weight_of(ingredient))
}

spec fn is_sound_until(method: Method, done: Int) -> Bool {
  every index in 0..done {
    every slip: Slip { not has_slip(method, index, slip) }
  }
}

pub spec fn can_be_followed(method: Method) -> Bool {
  is_sound_until(method, method.steps.size)
    and is_filled(method.serve, method.steps, method.steps.size)
}

pub spec fn suits_every_cook(manuscript: Manuscript) -> Bool {
  every cook in cooks.dozen { can_be_followed(manuscript.way_in(cook.kitchen).method) }
}

// In these two, a `place` of none is the vessel that's served, which comes after every step.
spec fn has_slip_at(place: Place?, slip: Slip, way: Way) -> Bool {
  steps = way.method.steps
  if place is none {
    return slip is :empty_vessel and not is_filled(way.method.serve, steps, steps.size)
  }

  any index, own in way.places { own == place and has_slip(way.method, index, slip) }
}

spec fn is_sound_before(place: Place?, way: Way) -> Bool {
  every index, own in way.places {
    (place is some(given) and not own.is_before(given))
      or every slip: Slip { not has_slip(way.method, index, slip) }
  }
}

// Returns the first slip that's written on any cook's way, if there is one.
pub fn proofread_every_way(manuscript: Manuscript) -> Correction? {
  claim (result is none) == suits_every_cook(manuscript)

  // No way has a slip that's written before the one that's given.
  claim if result is some(given) {
    every cook in cooks.dozen {
      is_sound_before(given.place, manuscript.way_in(cook.kitchen))
    }
  }

  // The cook who's named has that slip on their way. If none is named, they all do.
  claim if result is some(given) {
    if given.cook is some(name) {
      any cook in cooks.dozen {
        cook.name == name and has_slip_at(given.place, given.slip, manuscript.way_in(cook.kitchen))
      }
    } else {
      every cook in cooks.dozen {
        has_slip_at(given.place, given.slip, manuscript.way_in(cook.kitchen))
      }
    }
  }

  found = cooks.dozen.map(cook => correction_of(manuscript.way_in(cook.kitchen)))
  after_every_step = Place { step: manuscript.steps.size + 1 }
  first = try found.filter_map(own => own).min_by(own => (own.place else after_every_step).order())
  if found.all(own => own == first) { return first }

  who = found.find(first) else panic("it came from this list")
  Correction { ..first, cook: cooks.dozen[who].name }
}

fn correction_of(way: Way) -> Correction? {
  found = try proofread(way.method)
  Correction { place: found.index.map(index => way.places[index]), slip: found.slip }
}

// Returns the first slip, if there is one.
pub fn proofread(method: Method) -> Misprint? {
  claim (result is none) == can_be_followed(method)

  // A refusal names the first place that has a slip, and one that it really has.
  claim if result is some(found) {
    if found.index is some(index) {
      has_slip(method, index, found.slip) and is_sound_until(method, index)
    } else {
      is_sound_until(method, method.steps.size) and found.slip is :empty_vessel
    }
  }

  // A method that's accepted lists enough of everything for all of its steps.
  claim if result is none {
    every ingredient: Ingredient { is_within_list(method, method.steps.size, ingredient) }
  }

  var added = List<Portion>(), filled = Set<Vessel>()
  for index, step in method.steps {
    invariant is_sound_until(method, index)
    invariant every vessel: Vessel { filled.has(vessel) == is_filled(vessel, method.steps, index) }

    invariant every ingredient: Ingredient {
      added.sum(line => line.weight_of(ingredient))
        == method.steps[..index].sum(earlier => earlier.calls_for(ingredient))
    }

    invariant every ingredient: Ingredient { is_within_list(method, index, ingredient) }

    if step is :add(add) { added.push(add.portion.value) }
    if slip_in(step, filled, added, method.ingredients) is some(slip) {
      return Misprint { index, slip }
    }

    if step is :pour(pour) { _ = filled.swap_remove(pour.from) }
    if step.vessel() is some(vessel) { filled.add(vessel) }
  }

  if filled.has(method.serve) { none } else { Misprint { index: none, slip: :empty_vessel } }
}

// `added` includes what this step adds.
fn slip_in(step: Step, filled: Set<Vessel>, added: [Portion], listed: [Portion]) -> Slip? {
  match step {
    :add(add) => {
      ingredient = add.portion.value.ingredient
      available = ingredients.total(listed, ingredient)
      if available == 0 { return :not_listed }
      if ingredients.total(added, ingredient) > available { :more_than_listed } else { none }
    }
    :pour(pour) if pour.from == pour.to => :same_vessel
    :pour(pour) => if filled.has(pour.from) { none } else { :empty_vessel }
    :heat(heat) if heat.vessel is not :saucepan | :skillet => :not_a_pan
    :heat(heat) if heat.stirring and heat.covered => :stirred_under_lid
    :preheat(oven) if oven.until is not :minutes(_) | :sign(:oven_ready) => :wrong_sign
    else => if filled.has(try step.vessel()) { none } else { :empty_vessel }
  }
}
