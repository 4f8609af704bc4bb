// What's in a vessel, and what someone can tell by looking at it or tasting it.
import json { Json }
import ./ingredients { Ingredient }

pub const room_celsius = 20.0

// What food is made of, in grams. `flour`, `grain`, `egg` and `dairy` leave out their water and
// fat.
pub data Makeup {
  water: F64 = 0.0,
  flour: F64 = 0.0,
  grain: F64 = 0.0,
  egg: F64 = 0.0,
  dairy: F64 = 0.0,
  sugar: F64 = 0.0,
  fat: F64 = 0.0,
  salt: F64 = 0.0,
  leaven: F64 = 0.0,
}

// The parts that no cooking takes away.
pub type Solid = flour | grain | egg | dairy | sugar | fat | salt | leaven

pub spec fn Makeup.grams_of(self, solid: Solid) -> F64 {
  claim if @is_real() { result >= 0.0 }

  match solid {
    :flour => @flour
    :grain => @grain
    :egg => @egg
    :dairy => @dairy
    :sugar => @sugar
    :fat => @fat
    :salt => @salt
    :leaven => @leaven
  }
}

// No part is negative, so what weighs nothing has nothing in it. The proofs put no bounds on the
// heat, and so can't rule out that it makes the water NaN.
pub spec fn Makeup.is_real(self) -> Bool {
  not (@water < 0.0)
    and @flour >= 0.0
    and @grain >= 0.0
    and @egg >= 0.0
    and @dairy >= 0.0
    and @sugar >= 0.0
    and @fat >= 0.0
    and @salt >= 0.0
    and @leaven >= 0.0
}

// Water that was NaN would stay so, and panic when it's read.
pub spec fn is_no_more(water: F64, than: F64) -> Bool { water.is_nan() or water <= than }

pub table one_gram_of(ingredient: Ingredient) -> Makeup {
  :flour         => Makeup { water: 0.12, flour: 0.88 }
  :sugar         => Makeup { sugar: 1.0 }
  :rice          => Makeup { water: 0.12, grain: 0.88 }
  :salt          => Makeup { salt: 1.0 }
  :baking_powder => Makeup { leaven: 1.0 }
  :butter        => Makeup { water: 0.16, fat: 0.82, dairy: 0.02 }
  :egg           => Makeup { water: 0.76, egg: 0.14, fat: 0.10 }
  :milk          => Makeup { water: 0.88, fat: 0.035, dairy: 0.085 }
  :cream         => Makeup { water: 0.58, fat: 0.37, dairy: 0.05 }
  :water         => Makeup { water: 1.0 }
}

fn Makeup.plus(self, other: Makeup, times: F64 = 1.0) -> Makeup {
  Makeup {
    water: @water + other.water * times,
    flour: @flour + other.flour * times,
    grain: @grain + other.grain * times,
    egg: @egg + other.egg * times,
    dairy: @dairy + other.dairy * times,
    sugar: @sugar + other.sugar * times,
    fat: @fat + other.fat * times,
    salt: @salt + other.salt * times,
    leaven: @leaven + other.leaven * times,
  }
}

pub fn Makeup.weight(self) -> F64 {
  @water + @flour + @grain + @egg + @dairy + @sugar + @fat + @salt + @leaven
}

// In joules for each degree.
pub fn Makeup.heat_capacity(self) -> F64 {
  claim if @is_real() { not (result < 0.0) }

  4.2 * @water + 1.8 * (@weight() - @water)
}

// What has been done to the food. Each is an amount and not a share, so mixing adds them up.
pub data Texture {
  loose_flour: F64 = 0.0,  // Grams that haven't been stirred in yet, and so can become lumps.
  lumped_flour: F64 = 0.0,
  cooked_flour: F64 = 0.0,
  cooked_grain: F64 = 0.0,
  set_egg: F64 = 0.0,
  curdled_egg: F64 = 0.0,
  spent_leaven: F64 = 0.0,
  // These four read 50 out of 100 when they equal the mixture's weight.
  air: F64 = 0.0,
  gluten: F64 = 0.0,
  browning: F64 = 0.0,
  scorching: F64 = 0.0,
}

fn Texture.plus(self, other: Texture) -> Texture {
  Texture {
    loose_flour: @loose_flour + other.loose_flour,
    lumped_flour: @lumped_flour + other.lumped_flour,
    cooked_flour: @cooked_flour + other.cooked_flour,
    cooked_grain: @cooked_grain + other.cooked_grain,
    set_egg: @set_egg + other.set_egg,
    curdled_egg: @curdled_egg + other.curdled_egg,
    spent_leaven: @spent_leaven + other.spent_leaven,
    air: @air + other.air,
    gluten: @gluten + other.gluten,
    browning: @browning + other.browning,
    scorching: @scorching + other.scorching,
  }
}

// The default is an empty vessel's.
pub data Mixture {
  makeup: Makeup = Makeup {},
  texture: Texture = Texture {},
  celsius: F64 = room_celsius,
  unmixed: F64 = 0.0,  // From 1 when something has just gone in, down to 0.
  crust: F64 = 0.0,    // From 0 up to 1, as an oven dries the top.
}

// A much thicker crust would turn evaporation backward. The limit leaves room for rounding.
pub spec fn Mixture.is_real(self) -> Bool {
  @makeup.is_real() and not (@crust < 0.0 or @crust > 1.5)
}

pub fn Mixture.of(ingredient: Ingredient, grams: F64) -> Mixture {
  claim if 0.0 <= grams <= 2e6 { result.makeup.water == one_gram_of(ingredient).water * grams }
  claim if 0.0 <= grams <= 2e6 {
    result.is_real() and every solid: Solid {
      result.makeup.grams_of(solid) == one_gram_of(ingredient).grams_of(solid) * grams
    }
  }

  makeup = Makeup {}.plus(one_gram_of(ingredient), grams)
  Mixture { makeup, texture: Texture { loose_flour: makeup.flour } }
}

pub fn Mixture.is_empty(self) -> Bool {
  claim if result and @makeup.is_real() {
    @makeup.water == 0.0 and every solid: Solid { @makeup.grams_of(solid) == 0.0 }
  }

  @makeup.weight() == 0.0
}

// Both mixtures in one vessel, not yet stirred.
pub fn Mixture.plus(self, other: Mixture) -> Mixture {
  claim if @is_real() and other.is_real() {
    is_no_more(result.makeup.water, @makeup.water + other.makeup.water)
  }

  claim if @is_real() and other.is_real() {
    result.is_real() and every solid: Solid {
      result.makeup.grams_of(solid) == @makeup.grams_of(solid) + other.makeup.grams_of(solid)
    }
  }

  if other.is_empty() { return self }
  if @is_empty() { return other }

  makeup = @makeup.plus(other.makeup)
  prove every solid: Solid {
    identical(makeup.grams_of(solid), @makeup.grams_of(solid) + other.makeup.grams_of(solid) * 1.0)
  } by {
    cases solid
  }

  prove every a: F64 {
    every b: F64 {
      if a >= 0.0 and b >= 0.0 { a + b * 1.0 == a + b }
    }
  }

  heat = @celsius * @makeup.heat_capacity() + other.celsius * other.makeup.heat_capacity()
  celsius = heat / makeup.heat_capacity()
  Mixture { makeup, texture: @texture.plus(other.texture), celsius, unmixed: 1.0 }
}

// What is measured of a mixture. Those with no unit go from 0 to 100.
pub table Quality | unit: Str | too_low: Str         | too_high: Str {
  weight          | " g"      | "too little"         | "too much"
  temperature     | "°C"      | "too cold"           | "too hot"
  water           | "%"       | "too dry"            | "too wet"
  sugar           | "%"       | "not sweet enough"   | "too sweet"
  fat             | "%"       | "too lean"           | "greasy"
  salt            | "%"       | "bland"              | "too salty"
  streaks         | ""        | "too even"           | "not mixed"
  lumps           | ""        | "too smooth"         | "lumpy"
  thickness       | ""        | "too thin"           | "too thick"
  doneness        | ""        | "undercooked"        | "overcooked"
  curdling        | ""        | "too silky"          | "curdled"
  airiness        | ""        | "dense"              | "too airy"
  toughness       | ""        | "too crumbly"        | "tough"
  browning        | ""        | "too pale"           | "too dark"
  scorching       | ""        | "not charred enough" | "scorched"
}

pub Quality is Json

// Dishes are judged by the same rounded numbers that editors are shown.
pub type Reading = Decimal(1)

// Less than 0.005 g is a speck, which still cooks but reads as nothing. The margin is there because
// the parts of exactly that much can add up to a hair less.
pub fn Mixture.reads_as_empty(self) -> Bool { @makeup.weight() < 0.005 - 1e-12 }

pub fn Mixture.as_read(self) -> Mixture {
  if @reads_as_empty() { Mixture { celsius: @celsius } } else { self }
}

pub fn Mixture.reading(self, quality: Quality) -> Reading { rounded(@as_read().level(quality)) }

pub fn rounded(level: F64) -> Reading {
  Reading.from_float(level, :half_up) else panic("a level is finite")
}

pub fn Mixture.level(self, quality: Quality) -> F64 {
  Mixture { makeup, texture, .. } = self
  weight = makeup.weight()
  match quality {
    :weight => weight
    :temperature => @celsius
    :water => 100.0 * share(makeup.water, weight)
    :sugar => 100.0 * share(makeup.sugar, weight)
    :fat => 100.0 * share(makeup.fat, weight)
    :salt => 100.0 * share(makeup.salt, weight)
    :streaks => 100.0 * @unmixed
    :lumps => 100.0 * share(texture.lumped_flour, makeup.flour)
    :thickness => 100.0 * @thickness()
    :doneness => 100.0 * @doneness()
    :curdling => 100.0 * share(texture.curdled_egg, makeup.egg)
    :airiness => 100.0 * share(texture.air, texture.air + weight)
    :toughness => 100.0 * share(texture.gluten, texture.gluten + weight)
    :browning => 100.0 * share(texture.browning, texture.browning + weight)
    :scorching => 100.0 * share(texture.scorching, texture.scorching + weight)
  }
}

// From 0 for water up to 1 for something that doesn't flow at all.
pub fn Mixture.thickness(self) -> F64 {
  Mixture { makeup, texture, .. } = self
  body = 11.0 * texture.cooked_flour
    + 5.0 * texture.cooked_grain
    + 14.0 * (texture.set_egg - texture.curdled_egg)
    + 0.8 * makeup.flour
    + 0.2 * (makeup.weight() - makeup.water)
  share(body, body + makeup.water)
}

// How much of what needs cooking has been cooked, from 0 to 1.
pub fn Mixture.doneness(self) -> F64 {
  cooked = @texture.cooked_flour + @texture.cooked_grain + @texture.set_egg
  share(cooked, @makeup.flour + @makeup.grain + @makeup.egg)
}

// A share of nothing is 0, so a mixture without egg isn't curdled at all.
pub fn share(part: F64, whole: F64) -> F64 {
  if whole > 0.0 { part / whole } else { 0.0 }
}
