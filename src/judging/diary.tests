// A diary is cooked again for each request, so any retuning would rewrite the diaries of revisions
// that were cooked long ago. These tests pin diaries that use the whole of the first release's
// vocabulary. If one fails, undo the change and keep the fingerprint.
import codec
import random
import sha256
import /src/cookbook
import /src/kitchen/ingredients { Hundredths, Ingredient, Unit }
import /src/kitchen/manuscript { plain }
import /src/kitchen/method { Flame, Method, Sign, Step, Tenths, Until }
import /src/kitchen/proofreading
import /src/kitchen/writing {
  add, bake, heat, limited, method_of, pour, preheat, rest, stir, whisk,
}

// These are written out, so that a new word doesn't change the methods below.
const vessels: List<Vessel> = [:bowl, :small_bowl, :saucepan, :skillet, :tin]
const flames: List<Flame> = [:low, :medium, :high]
const units: List<Unit> = [:g, :tsp, :tbsp, :cup]

const larder: List<Ingredient> = [
  :flour,
  :sugar,
  :rice,
  :salt,
  :baking_powder,
  :butter,
  :egg,
  :milk,
  :cream,
  :water,
]

const signs: List<Sign> = [
  :smooth,
  :fluffy,
  :melted,
  :steaming,
  :boiling,
  :cool,
  :coats_spoon,
  :thick,
  :cooked_through,
  :golden,
  :brown,
  :oven_ready,
]

// Covers every word and number in the twelve diaries of each method.
fn fingerprint(methods: [Method]) -> Text {
  var diaries = ""
  for written in methods {
    expect proofreading.proofread(written) is none
    for cook in cooks.dozen { diaries += json.encode(entries(plain(written), cook)) }
  }

  codec.hex(sha256.sha256(diaries)).first_bytes(16)
}

test "every ingredient is measured in every unit as it always was" {
  methods = larder.map(ingredient => {
    var steps = units.map(unit => add(1.25, unit, ingredient, :small_bowl))
    if ingredient is :egg { steps.push(add(3, :whole, :egg, :small_bowl)) }

    // Twice as much is listed, so that a heavy hand shows in the last step too.
    written = method_of(steps, :small_bowl)
    Method { ..written, ingredients: written.ingredients + written.ingredients }
  })

  expect fingerprint(methods) == "66fa233d32a8d710"
}

fn batter_in(vessel: Vessel) -> List<Step> {
  [
    add(60, :g, :butter, vessel),
    add(50, :g, :sugar, vessel),
    add(2, :whole, :egg, vessel),
    add(200, :g, :milk, vessel),
    add(40, :g, :flour, vessel),
  ]
}

test "every vessel cools as it always did" {
  methods = vessels.map(vessel => {
    pan = if vessel is :saucepan { Vessel.skillet } else { Vessel.saucepan }
    cooling: List<Step> = [
      heat(pan, :medium, :sign(:steaming)),
      pour(pan, vessel),
      rest(vessel, :minutes(5)),
      stir(vessel, :celsius(50)),
      rest(vessel, :sign(:cool)),
    ]

    method_of(batter_in(pan) + cooling, vessel)
  })

  expect fingerprint(methods) == "a9a64e986e24b6f9"
}

test "both pans heat on every flame as they always did, whether stirred, covered or left" {
  var methods = List<Method>()
  for pan in [Vessel.saucepan, :skillet] {
    for flame in flames {
      for (stirring, covered) in [(true, false), (false, true), (false, false)] {
        heating: List<Step> = [
          heat(pan, flame, :minutes(1), stirring, covered),
          heat(pan, flame, :celsius(85), stirring, covered),
          heat(pan, flame, :minutes(12), stirring, covered),
        ]

        methods.push(method_of(batter_in(pan) + heating, pan))
      }
    }
  }

  expect fingerprint(methods) == "ae1867a5529086a9"
}

test "every sign shows when it always did" {
  whisking = [whisk(:saucepan, :sign(:smooth)), whisk(:saucepan, :sign(:fluffy))]
  on_the_hob: List<Sign> = [:melted, :steaming, :coats_spoon, :thick, :boiling, :cooked_through]
  heating = on_the_hob.map(sign => heat(:saucepan, :medium, :sign(sign), stirring: true))
  baking: List<Step> = [
    pour(:saucepan, :tin),
    preheat(230, :sign(:oven_ready)),
    bake(210, :sign(:golden)),
    bake(200, :sign(:brown)),
    rest(:tin, :sign(:cool)),
  ]

  written = method_of(batter_in(:saucepan) + whisking + heating + baking, :tin)
  expect cooking.follow(written, writing.cook_named("emeka")).ending is :served
  expect fingerprint([written]) == "7d400c95e868d4d0"

  // Cooks disagree by only a degree about boiling, so it takes a slow pan to show that.
  stockpot = [
    add(8, :cup, :water, :saucepan),
    heat(:saucepan, :medium, :sign(:boiling), stirring: true),
  ]
  expect fingerprint([method_of(stockpot, :saucepan)]) == "14948691ff11177d"
}

fn one_of<T: Copy>(edit rng: random.Rng, choices: [T]) -> T { choices[rng.below(choices.size)] }

fn drawn_addition(edit rng: random.Rng, vessel: Vessel) -> Step {
  unit = one_of(edit rng, units)
  hundredths = 1 + rng.below(if unit is :g { 30_000 } else { 200 })
  add(Hundredths.units(hundredths), unit, one_of(edit rng, larder), vessel)
}

// Most are times, since a cook who waits for what never comes does no more steps.
fn drawn_ending(edit rng: random.Rng) -> Until {
  match rng.below(8) {
    0 => :sign(one_of(edit rng, signs))
    1 => :celsius(30 + rng.below(90))
    else => :minutes(Tenths.units(1 + rng.below(120)))
  }
}

// Takes one mixture from vessel to vessel, adding to it and working on it in each. A seed gives the
// same method in every release.
fn drawn_method(seed: Int) -> Method {
  var rng = random.new(seed)
  var vessel = one_of(edit rng, vessels)
  var steps: List<Step> = [drawn_addition(edit rng, vessel)]
  for _ in 0..5 {
    next = one_of(edit rng, vessels)
    if next != vessel { steps.push(pour(vessel, next)) }
    vessel = next
    for _ in 0..rng.below(3) { steps.push(drawn_addition(edit rng, vessel)) }

    (until, manner) = (drawn_ending(edit rng), rng.below(3))
    steps.push(match vessel {
      :saucepan | :skillet =>
        heat(vessel, one_of(edit rng, flames), until, stirring: manner == 0, covered: manner == 1)
      :tin => bake(50 + rng.below(211), until)
      else => [stir(vessel, until), whisk(vessel, until), rest(vessel, until)][manner]
    })
  }

  method_of(steps, vessel)
}

test "a hundred methods that nobody would write go as they always did" {
  set_time_limit(120s)
  expect fingerprint(List.filled_by(100, seed => drawn_method(seed))) == "6a57845aa84e1a62"
}

// How long the cook stirs a custard that has this limit, and whether the diary says it timed out.
fn stirring(name: Str, limit: method.Minutes) -> (Int, Bool?) {
  step = limited(heat(:saucepan, :low, :sign(:coats_spoon), stirring: true), limit)
  entry = entries(plain(cookbook.custard([step])), writing.cook_named(name))[3]
  (entry.seconds_so_far, entry.timed_out)
}

test "a diary says when a limit ended a step, and not when the sign was seen just in time" {
  expect stirring("agnes", 20) == (993, none)
  expect stirring(each("dolores", "hana"), 20) == (1_200, true)
  expect stirring("bruno", 11.3) == (678, none)
  expect stirring("bruno", 11.2) == (672, true)
  expect stirring(each(cooks.dozen).name, 5) == (300, true)
}

test "a diary numbers steps as they're written, and marks those of a fallback" {
  chidi = entries(cookbook.rice_with_no_lid(), writing.cook_named("chidi"))
  expect chidi.map(entry => entry.step) == [1, 2, 3, 4, 5, 6, 6, 7]
  expect chidi.map(entry => entry.fallback) == [none, none, none, none, none, 1, 2, none]
  expect chidi[1].did == "added 414.72 g of water to the saucepan"
  expect chidi[5].did == "added 29.28 g of water to the saucepan"

  agnes = entries(cookbook.rice_with_no_lid(), writing.cook_named("agnes"))
  expect agnes.size == 7 and agnes.all(entry => entry.fallback is none)
}

test "caramel is cooled for twenty minutes exactly, unless it's seen to be cool sooner" {
  cook = each(cooks.dozen)
  diary = entries(cookbook.caramel_with_no_skillet(), cook)
  expect (diary[5].seconds_so_far - diary[4].seconds_so_far, diary[5].timed_out)
    == match cook.name {
      "fern" => (870, none)
      "lowell" => (1_050, none)
      "chidi" => (1_080, none)
      else => (1_200, some(true))
    }
}
