// The vocabulary that recipes are written in.
import format
import json { Json }
import ./cooks { Equipment }
import ./ingredients { Ingredient, Portion }
import ./mixture { Quality }

pub const max_steps = 30
pub const max_portions = 30

// A cook who hasn't finished by then gives up.
pub const night_minutes = 240

pub type Steps = List<Step> where 1 <= it.size <= max_steps
pub type Portions = List<Portion> where 1 <= it.size <= max_portions

// All that a cook is told. The dish is whatever is in `serve` after the last step.
pub data Method is Json { ingredients: Portions, steps: Steps, serve: Vessel }

pub type Step =
  | add(Add)
  | pour(Pour)
  | stir(Tend)
  | whisk(Tend)
  | rest(Tend)
  | heat(Heat)
  | preheat(Oven)
  | bake(Oven)  // What's baked is always the tin.

pub Step is Json { tag = :member("action") }

pub data Add { portion: format.Flat<Portion>, to: Vessel }
pub data Pour { from: Vessel, to: Vessel }

pub data Tend { vessel: Vessel, until: Until, at_most: Minutes? = none }
  where at_most is none or until is not :minutes(_), "has set minutes, so it can't have at_most"

pub data Heat {
  vessel: Vessel,
  flame: Flame,
  stirring: Bool = false,
  covered: Bool = false,
  until: Until,
  at_most: Minutes? = none,
} where at_most is none or until is not :minutes(_), "has set minutes, so it can't have at_most"

pub data Oven { celsius: Dial, until: Until, at_most: Minutes? = none }
  where at_most is none or until is not :minutes(_), "has set minutes, so it can't have at_most"

// A null is refused, since it wouldn't read back as it was handed in.
pub Tend is Json { null_is_none = false }
pub Heat is Json { null_is_none = false }
pub Oven is Json { null_is_none = false }

pub type Vessel = bowl | small_bowl | saucepan | skillet | tin

// `power` is a share of the hob's watts.
pub table Flame | power: F64 {
  low           | 0.18
  medium        | 0.4
  high          | 1.0
}

pub type Dial = Int where 50 <= it <= 260
pub type Celsius = Int where 20 <= it <= 260
pub type Tenths = Decimal(1)
pub type Minutes = Tenths where 0 < it <= 240

// A step ends after a set time, at a sign, or at a thermometer's reading.
pub type Until = minutes(Minutes) | sign(Sign) | celsius(Celsius)

pub table Sign   | cue: Cue {
  smooth         | :falls_to(Mark { quality: :streaks, level: 5.0, leeway: 3.0 })
  fluffy         | :rises_to(Mark { quality: :airiness, level: 15.0, leeway: 2.0 })
  melted         | :rises_to(Mark { quality: :temperature, level: 40.0, leeway: 3.0 })
  steaming       | :rises_to(Mark { quality: :temperature, level: 75.0, leeway: 4.0 })
  boiling        | :rises_to(Mark { quality: :temperature, level: 98.0, leeway: 1.0 })
  cool           | :falls_to(Mark { quality: :temperature, level: 35.0, leeway: 5.0 })
  coats_spoon    | :rises_to(Mark { quality: :thickness, level: 30.0, leeway: 2.0 })
  thick          | :rises_to(Mark { quality: :thickness, level: 45.0, leeway: 4.0 })
  cooked_through | :rises_to(Mark { quality: :doneness, level: 92.0, leeway: 4.0 })
  golden         | :rises_to(Mark { quality: :browning, level: 30.0, leeway: 5.0 })
  brown          | :rises_to(Mark { quality: :browning, level: 50.0, leeway: 6.0 })
  oven_ready     | :oven_light
}

pub type Cue = rises_to(Mark) | falls_to(Mark) | oven_light

// An eager cook sees the sign `leeway` before `level`, and a cautious one that much after.
pub data Mark { quality: Quality, level: F64, leeway: F64 }

// The vessel whose mixture the step works on.
pub fn Step.vessel(self) -> Vessel? {
  match self {
    :add(add) => add.to
    :pour(pour) => pour.to
    :stir(tend) | :whisk(tend) | :rest(tend) => tend.vessel
    :heat(heat) => heat.vessel
    :preheat(_) => none
    :bake(_) => :tin
  }
}

// Returns none for a step that takes no time.
pub fn Step.until(self) -> Until? {
  match self {
    :add(_) | :pour(_) => none
    :stir(tend) | :whisk(tend) | :rest(tend) => tend.until
    :heat(heat) => heat.until
    :preheat(oven) | :bake(oven) => oven.until
  }
}

// The longest that a cook waits for the step's sign or temperature.
pub fn Step.at_most(self) -> Minutes? {
  match self {
    :add(_) | :pour(_) => none
    :stir(tend) | :whisk(tend) | :rest(tend) => tend.at_most
    :heat(heat) => heat.at_most
    :preheat(oven) | :bake(oven) => oven.at_most
  }
}

// How many milligrams of the ingredient the step calls for.
pub spec fn Step.calls_for(self, ingredient: Ingredient) -> Int {
  if self is :add(add) { add.portion.value.weight_of(ingredient) } else { 0 }
}

// Whether a cook can't do the step without `piece`.
pub fn Step.needs(self, piece: Equipment) -> Bool {
  match piece {
    :scales | :mixer => false
    :thermometer => @until() is some(:celsius(_))
    :lid => self is :heat(heat) and heat.covered
    :skillet => @vessel() is some(:skillet) or (self is :pour(pour) and pour.from is :skillet)
  }
}
