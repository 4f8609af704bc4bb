// How a mixture's heat, water and texture change in a few seconds. The numbers are chosen so that
// cooking takes about as long as it really does, and goes wrong in the familiar ways.
import ./mixture { Makeup, Mixture, is_no_more, room_celsius, share }

pub const tick_seconds = 3

const tick = F64(tick_seconds)
const joules_to_boil_a_gram = 2_260.0

// Where a vessel stands. A hob's number is its watts, and an oven's is its temperature.
pub type Station = counter | hob(F64) | oven(F64)

pub data Cookware {
  area: F64,  // of its base, in square meters
  heat_capacity: F64,
  hot_spots: F64 = 1.0,
  absorbs: F64 = 1.0,
}

pub spec fn Cookware.is_real(self) -> Bool { not (@area < 0.0 or @heat_capacity < 0.0) }

pub data Conditions {
  station: Station = :counter,
  beating: F64 = 0.0,  // A spoon is 1, and only more than that beats in air.
  is_covered: Bool = false,
}

// Lets one tick pass.
pub fn advance(edit food: Mixture, cookware: Cookware, conditions: Conditions) {
  // Cooking can take away water, and changes nothing else that the food is made of.
  claim identical(food.makeup, Makeup { ..old food.makeup, water: food.makeup.water })
  claim if (old food).is_real() { food.is_real() }
  claim if (old food).is_real() and cookware.is_real() {
    is_no_more(food.makeup.water, old food.makeup.water)
  }

  if food.is_empty() { return }

  beat(edit food, conditions.beating)
  cook_starch(edit food)
  cook_egg(edit food)
  rise(edit food)
  brown(edit food, cookware, conditions.station)
  scorch(edit food, cookware, conditions)
  exchange_heat(edit food, cookware, conditions)
  evaporate(edit food, cookware, conditions.is_covered)
}

// The part of what's left that changes in one tick, at this rate a second. Rates are written as
// the distance past a threshold, so a negative one means that nothing happens.
fn progress(rate: F64) -> F64 {
  claim not (result < 0.0 or result > 1.0)

  if rate > 0.0 { rate * tick / (1.0 + rate * tick) } else { 0.0 }
}

fn exchange_heat(edit food: Mixture, cookware: Cookware, conditions: Conditions) {
  above_room = food.celsius - room_celsius
  exposure = if conditions.is_covered { 18.0 } else { 26.0 }
  radiation = (above_room / 150.0).powi(2)
  lost = exposure * cookware.area * above_room * (1.0 + radiation)
  watts = match conditions.station {
    :counter => -lost
    :hob(power) => power - lost
    :oven(celsius) => 24.0 * cookware.area * cookware.absorbs * (celsius - food.celsius)
  }

  food.celsius += watts * tick / (food.makeup.heat_capacity() + cookware.heat_capacity)
}

// Water holds a mixture at its boiling point, which climbs as the water runs out. That's why
// nothing browns in a pan until it's nearly dry.
fn evaporate(edit food: Mixture, cookware: Cookware, is_covered: Bool) {
  claim old food.makeup.water < 0.0 or not (food.makeup.water < 0.0)
  claim if (old food).is_real() and cookware.is_real() {
    is_no_more(food.makeup.water, old food.makeup.water)
  }

  water = food.makeup.water
  if water == 0.0 or food.celsius <= room_celsius { return }

  solids = food.makeup.weight() - water - food.makeup.fat
  heat_capacity = food.makeup.heat_capacity() + cookware.heat_capacity
  past_boiling = food.celsius - (100.0 + min(2.0 * solids / water, 50.0))
  boiled = max(past_boiling, 0.0) * heat_capacity / joules_to_boil_a_gram
  warmth = min((food.celsius - room_celsius) / 80.0, 1.0).powi(3)
  openness = if is_covered { 0.1 } else { 1.0 - 0.6 * food.crust }
  steamed = 1.6 * cookware.area * warmth * openness * share(water, water + 0.3 * solids) * tick
  vapor = min(boiled + steamed, water)
  prove if food.is_real() and cookware.is_real() { not (vapor < 0.0) } by {
    prove not (heat_capacity < 0.0)
    prove not (boiled < 0.0)
    prove not (warmth < 0.0)
    prove not (openness < 0.0)
    prove not (steamed < 0.0)
  }

  // Most of the steam under a lid drips back, though its heat is gone.
  food.makeup.water -= if is_covered { 0.4 * vapor } else { vapor }
  food.celsius -= vapor * joules_to_boil_a_gram / heat_capacity
  if boiled > 0.0 {
    food.unmixed -= food.unmixed * progress((1.0 - food.thickness()) / 60.0)
  }
}

// From 0 where starch has too little water to swell, as in a roux, up to 1.
fn wetness(food: Mixture) -> F64 {
  water_to_starch = share(food.makeup.water, food.makeup.flour + food.makeup.grain)
  ((water_to_starch - 0.35) / 0.3).clamp(0.0, 1.0)
}

// From 0 to 1. Sugar makes starch and egg wait for more heat, which gives a cake time to rise.
fn sugariness(food: Mixture) -> F64 { min(share(food.makeup.sugar, food.makeup.water), 1.0) }

fn beat(edit food: Mixture, beating: F64) {
  if beating == 0.0 { return }

  blended = progress(beating / 20.0)
  food.unmixed -= food.unmixed * blended
  food.texture.loose_flour -= food.texture.loose_flour * blended

  raw_flour = food.makeup.flour - food.texture.cooked_flour
  food.texture.gluten += raw_flour * wetness(food) * beating * tick / 240.0

  // Raw egg holds air, and so does fat until it melts.
  firm_fat = if food.celsius < 32.0 { food.makeup.fat } else { 0.0 }
  most_air = 0.7 * firm_fat + 4.0 * (food.makeup.egg - food.texture.set_egg)
  food.texture.air += max(most_air - food.texture.air, 0.0) * progress((beating - 1.0) / 400.0)
}

fn cook_starch(edit food: Mixture) {
  past_swelling = food.celsius - (65.0 + 18.0 * sugariness(food))
  if past_swelling <= 0.0 { return }

  rate = wetness(food) * past_swelling
  lumped = food.texture.loose_flour * progress(rate / 400.0)
  food.texture.loose_flour -= lumped
  food.texture.lumped_flour += lumped
  food.texture.cooked_flour += (food.makeup.flour - food.texture.cooked_flour)
    * progress(rate / 1_500.0)

  // Rice needs to be near boiling, and drinks more than its own weight.
  can_soften = min(food.makeup.grain, food.makeup.water / 1.2) - food.texture.cooked_grain
  food.texture.cooked_grain += max(can_soften, 0.0) * progress((food.celsius - 72.0) / 10_000.0)
}

fn cook_egg(edit food: Mixture) {
  past_setting = food.celsius - (68.0 + 14.0 * sugariness(food))
  food.texture.set_egg += (food.makeup.egg - food.texture.set_egg) * progress(past_setting / 600.0)

  // Flour keeps egg from curdling, so a cake can get hotter than a custard.
  unprotected = 1.0 - min(share(food.makeup.flour, food.makeup.egg), 1.0)
  curdling = progress(unprotected * (past_setting - 15.0) / 1_000.0)
  food.texture.curdled_egg += (food.texture.set_egg - food.texture.curdled_egg) * curdling
}

// Baking powder gives off its gas once it's wet and warm. Gas escapes until the mixture has set.
fn rise(edit food: Mixture) {
  if food.makeup.water > 0.0 {
    spent =
      (food.makeup.leaven - food.texture.spent_leaven) * progress((food.celsius - 40.0) / 6_000.0)
    food.texture.spent_leaven += spent
    food.texture.air += 60.0 * spent
  }

  food.texture.air -= food.texture.air
    * progress((1.0 - food.doneness()) * (1.0 - food.thickness()) / 1_200.0)
}

fn brown(edit food: Mixture, cookware: Cookware, station: Station) {
  claim if not (old food.crust < 0.0 or old food.crust > 1.5) {
    not (food.crust < 0.0 or food.crust > 1.5)
  }

  var surface = food.celsius
  if station is :oven(celsius) {
    food.crust += (1.0 - food.crust) * progress(cookware.absorbs * (celsius - 100.0) / 56_000.0)
    surface += 0.72 * food.crust * (celsius - food.celsius)
  }

  if surface < 115.0 { return }
  can_brown = food.makeup.weight() - food.makeup.water - food.makeup.salt
  speed = ((min(surface, 230.0) - 160.0) / 16.0).exp()
  food.texture.browning += can_brown * speed * tick / 400.0
}

// The bottom of a pan is hotter than the food, the more so if the food is thick and left alone.
fn scorch(edit food: Mixture, cookware: Cookware, conditions: Conditions) {
  :hob(watts) = conditions.station else return
  stillness = if conditions.beating > 0.0 { 0.35 } else { 1.0 }
  flux = watts / cookware.area / 1_000.0 * cookware.hot_spots
  bottom = food.celsius + flux * stillness * (0.6 + 3.0 * food.thickness())

  sticky = food.makeup.flour + food.makeup.grain + food.makeup.egg + food.makeup.dairy
  can_catch = min(8.0 * sticky, food.makeup.weight())
  food.texture.scorching += can_catch * max(bottom - 128.0, 0.0) * tick / 40_000.0
}
