// No release may retune the cooks, the physics or the targets, or reword a diary. A diary is cooked
// again for each request, so any of those would rewrite the diaries of revisions that were cooked
// long ago. These tests pin diaries that use the whole of the first release's vocabulary. If one
// fails, undo the change and keep the fingerprint.
import codec
import json
import random
import sha256
import /src/cookbook
import /src/dishes { Dish }
import /src/kitchen/cooking
import /src/kitchen/cooks
import /src/kitchen/ingredients { Hundredths, Ingredient, Unit }
import /src/kitchen/manuscript { plain }
import /src/kitchen/method { Flame, Method, Sign, Step, Tenths, Until, Vessel }
import /src/kitchen/proofreading
import /src/kitchen/writing { add, bake, heat, method_of, pour, preheat, rest, stir, whisk }
import ./diary
import ./editions { Edition }
import ./report

fn first_slips(dish: Dish) -> Text {
  night = report.try_out(dish, plain(cookbook.first_draft(dish)))
  failed = night.results.filter(own => not own.succeeded)
  failed.map(own => "{own.cook} {own.failures[0].step}").join(", ")
}

// If this fails, the cooks or the physics have changed, and so a revision that's handed in after
// the release could do better or worse than the one before for reasons that aren't the editor's.
test "the cooks treat the first drafts as they always have" {
  expect first_slips(:white_sauce) == "dolores 7, fern 3, hana 7, kavya 7"
  expect first_slips(:custard) == "bruno 4, dolores 4, emeka 4, fern 4, hana 4, kavya 4, lowell 4"
  expect first_slips(:rice) == "chidi 6, dolores 5, fern 1, hana 5, lowell 6"
  expect first_slips(:caramel) == "bruno 2, chidi 2, dolores 2, emeka 2, hana 2, kavya 2, lowell 2"
  expect first_slips(:butter_cake)
    == "chidi 8, dolores 11, emeka 11, fern 8, gustav 11, hana 11, ines 11, jasper 11, lowell 8"
}

fn fingerprint(text: Str) -> Text { codec.hex(sha256.sha256(text)).first_bytes(16) }

test "the cooks, the physics and the targets are as they were first released" {
  var targets = "", diaries = ""
  for dish in [Dish.white_sauce, :custard, :rice, :caramel, :butter_cake] {
    for target in dishes.targets(dish) { targets += "{target.quality} {target.low} {target.high};" }
    for method in [cookbook.first_draft(dish), cookbook.reliable(dish)] {
      for cook in cooks.dozen {
        for entry in diary.entries(plain(method), cook, :third) {
          diaries += "{entry.seconds_so_far} {json.encode(entry.mixtures)}"
        }
      }
    }
  }

  expect fingerprint(json.encode(cooks.dozen)) == "feb08cdf586d9442"
  expect fingerprint(diaries) == "6fc731ca623abd15"
  expect fingerprint(targets) == "b27feab035c89aff"
}

// These are written out, so that a new word doesn't change the methods below.
const vessels: List<Vessel> = [:bowl, :small_bowl, :saucepan, :skillet, :tin]
const flames: List<Flame> = [:low, :medium, :high]
const units: List<Unit> = [:g, :tsp, :tbsp, :cup]

const larder: List<Ingredient> = [
  :flour,
  :sugar,
  :rice,
  :salt,
  :baking_powder,
  :butter,
  :egg,
  :milk,
  :cream,
  :water,
]

const signs: List<Sign> = [
  :smooth,
  :fluffy,
  :melted,
  :steaming,
  :boiling,
  :cool,
  :coats_spoon,
  :thick,
  :cooked_through,
  :golden,
  :brown,
  :oven_ready,
]

// Every word and number in the twelve diaries of each method.
fn diaries_of(methods: [Method], edition: Edition) -> Text {
  var diaries = ""
  for method in methods {
    expect proofreading.proofread(method) is none
    for cook in cooks.dozen {
      diaries += json.encode(diary.entries(plain(method), cook, edition))
    }
  }

  diaries
}

test "every ingredient is measured in every unit as it always was" {
  methods = larder.map(ingredient => {
    var steps = units.map(unit => add(1.25, unit, ingredient, :small_bowl))
    if ingredient is :egg { steps.push(add(3, :whole, :egg, :small_bowl)) }

    // Twice as much is listed, so that a heavy hand shows in the last step too.
    method = method_of(steps, :small_bowl)
    Method { ..method, ingredients: method.ingredients + method.ingredients }
  })

  expect fingerprint(diaries_of(methods, :first)) == "66fa233d32a8d710"
}

fn batter_in(vessel: Vessel) -> List<Step> {
  [
    add(60, :g, :butter, vessel),
    add(50, :g, :sugar, vessel),
    add(2, :whole, :egg, vessel),
    add(200, :g, :milk, vessel),
    add(40, :g, :flour, vessel),
  ]
}

test "every vessel cools as it always did" {
  methods = vessels.map(vessel => {
    pan = if vessel is :saucepan { Vessel.skillet } else { Vessel.saucepan }
    cooling: List<Step> = [
      heat(pan, :medium, :sign(:steaming)),
      pour(pan, vessel),
      rest(vessel, :minutes(5)),
      stir(vessel, :celsius(50)),
      rest(vessel, :sign(:cool)),
    ]

    method_of(batter_in(pan) + cooling, vessel)
  })

  expect fingerprint(diaries_of(methods, :first)) == "a9a64e986e24b6f9"
}

test "both pans heat on every flame as they always did, whether stirred, covered or left" {
  var methods = List<Method>()
  for pan in [Vessel.saucepan, :skillet] {
    for flame in flames {
      for (stirring, covered) in [(true, false), (false, true), (false, false)] {
        heating: List<Step> = [
          heat(pan, flame, :minutes(1), stirring, covered),
          heat(pan, flame, :celsius(85), stirring, covered),
          heat(pan, flame, :minutes(12), stirring, covered),
        ]

        methods.push(method_of(batter_in(pan) + heating, pan))
      }
    }
  }

  expect fingerprint(diaries_of(methods, :first)) == "ae1867a5529086a9"
}

test "every sign shows when it always did" {
  whisking = [whisk(:saucepan, :sign(:smooth)), whisk(:saucepan, :sign(:fluffy))]
  on_the_hob: List<Sign> = [:melted, :steaming, :coats_spoon, :thick, :boiling, :cooked_through]
  heating = on_the_hob.map(sign => heat(:saucepan, :medium, :sign(sign), stirring: true))
  baking: List<Step> = [
    pour(:saucepan, :tin),
    preheat(230, :sign(:oven_ready)),
    bake(210, :sign(:golden)),
    bake(200, :sign(:brown)),
    rest(:tin, :sign(:cool)),
  ]

  method = method_of(batter_in(:saucepan) + whisking + heating + baking, :tin)
  expect cooking.follow(method, writing.cook_named("emeka")).ending is :served
  expect fingerprint(diaries_of([method], :first)) == "7d400c95e868d4d0"

  // Cooks disagree by only a degree about boiling, so it takes a slow pan to show that.
  stockpot = [
    add(8, :cup, :water, :saucepan),
    heat(:saucepan, :medium, :sign(:boiling), stirring: true),
  ]
  expect fingerprint(diaries_of([method_of(stockpot, :saucepan)], :first)) == "14948691ff11177d"
}

fn one_of<T: Copy>(edit rng: random.Rng, choices: [T]) -> T { choices[rng.below(choices.size)] }

fn drawn_addition(edit rng: random.Rng, vessel: Vessel) -> Step {
  unit = one_of(edit rng, units)
  hundredths = 1 + rng.below(if unit is :g { 30_000 } else { 200 })
  add(Hundredths.units(hundredths), unit, one_of(edit rng, larder), vessel)
}

// Most are times, since a cook who waits for what never comes does no more steps.
fn drawn_ending(edit rng: random.Rng) -> Until {
  match rng.below(8) {
    0 => :sign(one_of(edit rng, signs))
    1 => :celsius(30 + rng.below(90))
    else => :minutes(Tenths.units(1 + rng.below(120)))
  }
}

// Takes one mixture from vessel to vessel, adding to it and working on it in each. A seed gives the
// same method in every release.
fn drawn_method(seed: Int) -> Method {
  var rng = random.new(seed)
  var vessel = one_of(edit rng, vessels)
  var steps: List<Step> = [drawn_addition(edit rng, vessel)]
  for _ in 0..5 {
    next = one_of(edit rng, vessels)
    if next != vessel { steps.push(pour(vessel, next)) }
    vessel = next
    for _ in 0..rng.below(3) { steps.push(drawn_addition(edit rng, vessel)) }

    (until, manner) = (drawn_ending(edit rng), rng.below(3))
    steps.push(match vessel {
      :saucepan | :skillet =>
        heat(vessel, one_of(edit rng, flames), until, stirring: manner == 0, covered: manner == 1)
      :tin => bake(50 + rng.below(211), until)
      else => [stir(vessel, until), whisk(vessel, until), rest(vessel, until)][manner]
    })
  }

  method_of(steps, vessel)
}

test "a hundred methods that nobody would write go as they always did" {
  set_time_limit(120s)
  expect fingerprint(diaries_of(List.filled_by(100, seed => drawn_method(seed)), :first))
    == "6a57845aa84e1a62"
}

test "the same methods' diaries go on saying who ran out as they first did" {
  set_time_limit(120s)
  methods = List.filled_by(100, seed => drawn_method(seed))
  expect fingerprint(diaries_of(methods, :second)) == "4c83bbeaf0304186"
}

// Two drops of water, which are still streaky when they've dried up.
const streaky_drops = method_of(
  [
    add(0.01, :g, :water, :saucepan),
    add(0.01, :g, :water, :saucepan),
    heat(:saucepan, :low, :sign(:boiling), covered: true),
    stir(:saucepan, :minutes(0.1)),
  ],
  :saucepan,
)

test "diaries that showed what was left in a dry pan go on showing it" {
  expect fingerprint(diaries_of([cookbook.dry_pan(), streaky_drops], :second)) == "3e5798b8e2495dba"
}

test "diaries that leave out what's left in a dry pan go on as they first did" {
  set_time_limit(120s)
  methods = List.filled_by(100, seed => drawn_method(seed)) + [cookbook.dry_pan(), streaky_drops]
  expect fingerprint(diaries_of(methods, :third)) == "5bb457f157254345"
}
