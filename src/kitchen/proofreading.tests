import /src/cookbook
import ./manuscript { plain }
import ./writing { add, bake, heat, method_of, pour, preheat, stir, with_fallback }

// Proofreads the steps as they'd follow one that puts two of three listed teaspoons in a saucepan.
fn slip_after_sugar(steps: List<Step>, serve: Vessel = :saucepan) -> Text {
  method = Method {
    ingredients: [Portion { ingredient: :sugar, amount: 1, unit: :tbsp }],
    steps: [add(2, :tsp, :sugar, :saucepan)] + steps,
    serve,
  }

  verdict(plain(method))
}

fn verdict(manuscript: Manuscript) -> Text {
  correction = proofread_every_way(manuscript) else return "fine"
  slip = "{correction.field()} {correction.slip.name}"
  if correction.cook is some(name) { "{slip} for {name}" } else { slip }
}

test "the steps may use all that's listed, and no more" {
  expect slip_after_sugar([]) == "fine"
  expect slip_after_sugar([add(1, :tsp, :sugar, :bowl)]) == "fine"
  expect slip_after_sugar([add(1.01, :tsp, :sugar, :bowl)]) == "steps[1] more_than_listed"
  expect slip_after_sugar([add(1, :g, :salt, :bowl)]) == "steps[1] not_listed"
}

test "a vessel has to have something in it" {
  expect slip_after_sugar([stir(:bowl, :minutes(1))]) == "steps[1] empty_vessel"
  expect slip_after_sugar([bake(180, :minutes(1))]) == "steps[1] empty_vessel"
  expect slip_after_sugar([pour(:bowl, :tin)]) == "steps[1] empty_vessel"
  expect slip_after_sugar([pour(:saucepan, :tin)]) == "serve empty_vessel"
  expect slip_after_sugar([pour(:saucepan, :tin), bake(180, :minutes(1))], :tin) == "fine"
}

test "a step has to be possible" {
  expect slip_after_sugar([pour(:saucepan, :saucepan)]) == "steps[1] same_vessel"
  expect slip_after_sugar([heat(:bowl, :low, :minutes(1))]) == "steps[1] not_a_pan"
  expect slip_after_sugar([heat(:saucepan, :low, :minutes(1), stirring: true, covered: true)])
    == "steps[1] stirred_under_lid"
  expect slip_after_sugar([preheat(180, :sign(:golden))]) == "steps[1] wrong_sign"
  expect slip_after_sugar([preheat(180, :sign(:oven_ready))]) == "fine"
}

test "the list has to cover each way, and not their sum" {
  expect verdict(cookbook.caramel_with_no_skillet()) == "fine"
  expect verdict(cookbook.rice_with_no_lid()) == "fine"
  expect verdict(cookbook.rice_with_no_lid(1.6))
    == "steps[5].otherwise[0] more_than_listed for chidi"
}

test "a way is proofread to its end, though its cook would stop sooner" {
  expect verdict(cookbook.caramel_with_no_skillet(none)) == "steps[1] empty_vessel for chidi"
}

const warming = heat(:saucepan, :low, :minutes(1))
const stirring_nothing = stir(:tin, :minutes(1))

// Step 2 needs a thermometer, and steps 3 and 4 a lid.
fn syrup(last: Step = warming, serve: Vessel = :saucepan) -> Manuscript {
  covered = heat(:saucepan, :low, :minutes(1), covered: true)
  sugar = add(1, :cup, :sugar, :saucepan)
  plain(method_of([sugar, heat(:saucepan, :low, :celsius(50)), covered, covered, last], serve))
}

test "the first slip that's written is given, whoever's way it's on" {
  late = with_fallback(syrup(stirring_nothing), 4, [stirring_nothing])
  expect verdict(late) == "steps[3].otherwise[0] empty_vessel for chidi"

  // Bruno's way is longer before it gets there, and his slip is still written first.
  early = with_fallback(late, 2, [warming, warming, warming, warming, stirring_nothing])
  expect verdict(early) == "steps[1].otherwise[4] empty_vessel for bruno"

  unserved = with_fallback(syrup(serve: :tin), 3, [stirring_nothing])
  expect verdict(unserved) == "steps[2].otherwise[0] empty_vessel for chidi"
}

test "a step's own slip comes before its fallback's, and is only on the ways that have the step" {
  lidded = heat(:saucepan, :low, :minutes(1), stirring: true, covered: true)
  expect verdict(with_fallback(syrup(lidded), 5, [stirring_nothing]))
    == "steps[4] stirred_under_lid for agnes"
}

test "a cook is named only if some way hasn't the slip" {
  expect verdict(with_fallback(syrup(stirring_nothing), 2, [warming, warming]))
    == "steps[4] empty_vessel"
  expect verdict(with_fallback(syrup(serve: :tin), 3, [warming])) == "serve empty_vessel"

  decanting = heat(:saucepan, :low, :celsius(60))
  expect verdict(with_fallback(syrup(decanting), 5, [pour(:saucepan, :bowl)]))
    == "serve empty_vessel for bruno"
}
