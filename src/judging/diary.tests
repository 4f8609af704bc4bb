import sim
import /src/cookbook
import /src/dishes { Dish }
import /src/kitchen/ingredients { Amount, Ingredient, Portion }
import /src/kitchen/manuscript { plain }
import /src/kitchen/method { Flame, Method, Until }
import /src/kitchen/proofreading
import /src/kitchen/writing { add, heat, limited, method_of, stir }

pub fn diary_of(name: Str, manuscript: Manuscript) -> List<Entry> {
  entries(manuscript, writing.cook_named(name), editions.current)
}

// How long the cook stirs a custard that has this limit, and whether the diary says it timed out.
fn stirring(name: Str, limit: method.Minutes) -> (Int, Bool?) {
  step = limited(heat(:saucepan, :low, :sign(:coats_spoon), stirring: true), limit)
  entry = diary_of(name, plain(cookbook.custard([step])))[3]
  (entry.seconds_so_far, entry.timed_out)
}

test "a diary says when a limit ended a step, and not when the sign was seen just in time" {
  expect stirring("agnes", 20) == (993, none)
  expect stirring(each("dolores", "hana"), 20) == (1_200, true)
  expect stirring("bruno", 11.3) == (678, none)
  expect stirring("bruno", 11.2) == (672, true)
  expect stirring(each(cooks.dozen).name, 5) == (300, true)
}

test "off the heat a cook waits for food to cool, so stirring cold food until 60°C takes no time" {
  manuscript = plain(cookbook.custard([stir(:saucepan, :celsius(60)), cookbook.until_it_coats]))
  expect diary_of("agnes", manuscript)[3].did
    == "spent 0 s, leaving the saucepan at 20°C with streaks 100"

  night = report.try_out(:custard, manuscript)
  expect night.results[0].succeeded and night.tally().score(none).succeeded == 4
}

test "a diary numbers steps as they're written, and marks those of a fallback" {
  chidi = diary_of("chidi", cookbook.rice_with_no_lid())
  expect chidi.map(entry => entry.step) == [1, 2, 3, 4, 5, 6, 6, 7]
  expect chidi.map(entry => entry.fallback) == [none, none, none, none, none, 1, 2, none]
  expect chidi[1].did == "added 414.72 g of water to the saucepan"
  expect chidi[5].did == "added 29.28 g of water to the saucepan, which was all that was left"

  agnes = diary_of("agnes", cookbook.rice_with_no_lid())
  expect agnes.size == 7 and agnes.all(entry => entry.fallback is none)
}

test "caramel is cooled for twenty minutes exactly, unless it's seen to be cool sooner" {
  cook = each(cooks.dozen)
  diary = diary_of(cook.name, cookbook.caramel_with_no_skillet())
  expect (diary[5].seconds_so_far - diary[4].seconds_so_far, diary[5].timed_out)
    == match cook.name {
      "fern" => (870, none)
      "lowell" => (1_050, none)
      "chidi" => (1_080, none)
      else => (1_200, some(true))
    }
}

// Every entry that has `short_by`, in the diaries of a revision that works for all twelve cooks.
fn shortfalls(dish: Dish, manuscript: Manuscript) -> List<Text> {
  expect proofreading.proofread_every_way(manuscript) is none
  expect report.try_out(dish, manuscript).results.all(own => own.succeeded)

  var found = List<Text>()
  for cook in cooks.dozen {
    for entry in diary_of(cook.name, manuscript) {
      expect entry.did.ends_with(", which was all that was left") == (entry.short_by is not none)
      grams = entry.short_by else continue
      fallback = if entry.fallback is some(n) { ", fallback {n}" } else { "" }
      found.push("{cook.name} at {entry.step}{fallback}: {grams}")
    }
  }

  found
}

test "cooks who pour too much milk run out at the second lot, and one who pours too little doesn't" {
  steps: List<Step> = [
    add(40, :g, :butter, :saucepan),
    heat(:saucepan, :low, :sign(:melted), stirring: true),
    add(5, :tbsp, :flour, :saucepan),
    stir(:saucepan, :sign(:smooth)),
    add(1.75, :cup, :milk, :saucepan),
    add(0.5, :tsp, :salt, :saucepan),
    heat(:saucepan, :medium, :sign(:thick), stirring: true),
    add(0.25, :cup, :milk, :saucepan),
    heat(:saucepan, :low, :sign(:cooked_through), stirring: true),
  ]

  sauce = plain(method_of(steps, :saucepan))
  expect shortfalls(:white_sauce, sauce)
    == ["chidi at 8: 34.27", "gustav at 8: 21.42", "ines at 8: 34.27"]
  for name in ["chidi", "ines"] {
    expect diary_of(name, sauce)[7].did
      == "added 26.93 g of milk to the saucepan, which was all that was left"
  }

  expect diary_of("gustav", sauce)[7].did.starts_with("added 39.78 g of milk")
  expect diary_of("kavya", sauce)[7].did == "added 53.86 g of milk to the saucepan"
  expect diary_of("bruno", sauce)[2].did == "added 39 g of flour to the saucepan"
}

test "a cook with no sugar left is short by all that the step asks for" {
  caramel = plain(cookbook.caramel_sweetened_twice())
  expect shortfalls(:caramel, caramel) == [
    "bruno at 4: 12.60",
    "emeka at 4: 8.06",
    "ines at 4: 12.60",
    "jasper at 4: 12.10",
    "lowell at 4: 12.60",
  ]

  for name in ["bruno", "ines", "lowell"] {
    expect diary_of(name, caramel)[3].did
      == "added 0 g of sugar to the saucepan, which was all that was left"
  }
}

test "a cook who has enough for the step hasn't run out, though they'd have taken more" {
  listed: List<Portion> = [
    Portion { ingredient: :sugar, amount: 1.22, unit: :cup },
    Portion { ingredient: :cream, amount: 0.8, unit: :cup },
  ]

  caramel = plain(Method { ..cookbook.caramel_sweetened_twice(), ingredients: listed })
  expect shortfalls(:caramel, caramel).is_empty()
  expect diary_of("bruno", caramel)[3].did == "added 14.11 g of sugar to the saucepan"
}

test "a cook can run out in a fallback" {
  expect shortfalls(:rice, cookbook.rice_with_no_lid()) == ["chidi at 6, fallback 1: 30.72"]
}

fn custard_with_a_pinch(grams: Amount) -> Manuscript {
  steps: List<Step> = [
    add(grams, :g, :sugar, :saucepan),
    add(75, :g, :sugar, :saucepan),
    add(4, :whole, :egg, :saucepan),
    add(2, :cup, :milk, :saucepan),
    cookbook.until_it_coats,
  ]

  plain(method_of(steps, :saucepan))
}

test "a shortfall is rounded half up, and one of less than 0.005 g counts as none" {
  expect shortfalls(:custard, custard_with_a_pinch(0.05)) == ["bruno at 2: 0.02", "ines at 2: 0.01"]
  expect shortfalls(:custard, custard_with_a_pinch(0.01)).is_empty()
  expect diary_of("bruno", custard_with_a_pinch(0.01))[1].did
    == "added 75 g of sugar to the saucepan"

  // Ines lacks 0.004 g with the first of these, and 0.006 g with the second.
  expect diary_of("ines", custard_with_a_pinch(0.03))[1].short_by is none
  expect diary_of("ines", custard_with_a_pinch(0.04))[1].short_by == some(0.01)

  // Emeka heaps 0.03 tsp of sugar by exactly 0.005 g.
  twice = [add(0.03, :tsp, :sugar, :bowl), add(1, :g, :sugar, :bowl)]
  expect diary_of("emeka", plain(method_of(twice, :bowl)))[1].short_by == some(0.01)
}

// The grams in "added 26.93 g of milk …", as milligrams.
fn milligrams_in(did: Str) -> Int {
  10 * (Hundredths.read(did.words().get(1) else "") else panic("that's no addition")).units
}

// With only two ingredients and nothing to spare, most of these leave someone short.
test "what a diary says was added and lacking comes to what the step asks for" (
  first: Portion,
  more: List<Portion>,
) {
  portions = ([first] + more.first_items(29)).map(portion => Portion {
    ..portion,
    ingredient: if portion.ingredient.form is :dry { :sugar } else { :egg },
  })

  manuscript =
    plain(method_of(portions.map(it => add(it.amount, it.unit, it.ingredient, :tin)), :tin))
  for cook in cooks.dozen {
    for index, entry in diary_of(cook.name, manuscript) {
      grams = entry.short_by else continue
      expect (milligrams_in(entry.did) + 10 * grams.units - portions[index].weight()).abs() <= 10
    }
  }
}

// Heats a little water, perhaps with a crumb of something, for long enough that it may dry up.
fn drying() -> Method {
  drop = add(
    sim.one_of<Amount>([0.01, 2, 60]),
    :g,
    sim.one_of<Ingredient>([:water, :water, :milk]),
    :saucepan,
  )
  var steps = List.filled(1 + Sim.below(2), drop)
  for _ in 0..1 + Sim.below(3) {
    until = Until.minutes(sim.one_of<method.Minutes>([0.1, 2, 10]))
    steps.push(match Sim.below(4) {
      0 => stir(:saucepan, until)
      else => heat(:saucepan, sim.one_of(Flame.all), until, covered: Sim.below(3) > 0)
    })
  }

  method_of(steps, :saucepan)
}

test "less than 0.005 g reads as nothing but its heat, in a diary, a result and an explanation" (
  who: u8,
) {
  cook = cooks.dozen[Int(who) % 12]
  method = drying()
  stages = cooking.follow(method, cook).stages
  is_dry = stages.map(stage => stage.bench.contents(:saucepan).makeup.weight() < 0.005)
  for entry in diary_of(cook.name, plain(method)) {
    expect entry.mixtures.is_empty() == is_dry[entry.step]
    if is_dry[entry.step] and entry.did.contains("streaks") { expect entry.did.ends_with(" 0") }
  }

  own = report.try_out(:rice, plain(method)).results[Int(who) % 12]
  for finding in own.failures {
    if finding.explanation.contains("took the dish's temperature") {
      celsius = stages[finding.step].bench.contents(:saucepan).reading(:temperature)
      expect finding.explanation.contains("to {celsius.text().without_trailing_zeros()}°C, and")
    }
  }

  if own.served is some(served) and is_dry[method.steps.size] {
    expect served.all((quality, reading) => (reading == 0) == (quality != "temperature"))
    for finding in own.failures {
      if finding.problem.starts_with("too dry") and finding.explanation.contains("dish's water") {
        expect finding.explanation.contains("% to 0%, and no later one made up for it.")
      }
    }
  }
}
