import ./writing { add, bake, heat, method_of, pour, preheat, stir }

// Proofreads the steps as they'd follow one that puts two of three listed teaspoons in a saucepan.
fn slip_after_sugar(steps: List<Step>, serve: Vessel = :saucepan) -> Text {
  written = Method {
    ingredients: [Portion { ingredient: :sugar, amount: 1, unit: :tbsp }],
    steps: [add(2, :tsp, :sugar, :saucepan)] + steps,
    serve,
  }

  correction = proofread(written) else return "fine"
  "{correction.field} {correction.slip.name}"
}

test "the steps may use all that's listed, and no more" {
  expect slip_after_sugar([]) == "fine"
  expect slip_after_sugar([add(1, :tsp, :sugar, :bowl)]) == "fine"
  expect slip_after_sugar([add(1.01, :tsp, :sugar, :bowl)]) == "steps[1] more_than_listed"
  expect slip_after_sugar([add(1, :g, :salt, :bowl)]) == "steps[1] not_listed"
}

test "a vessel has to have something in it" {
  expect slip_after_sugar([stir(:bowl, :minutes(1))]) == "steps[1] empty_vessel"
  expect slip_after_sugar([bake(180, :minutes(1))]) == "steps[1] empty_vessel"
  expect slip_after_sugar([pour(:bowl, :tin)]) == "steps[1] empty_vessel"
  expect slip_after_sugar([pour(:saucepan, :tin)]) == "serve empty_vessel"
  expect slip_after_sugar([pour(:saucepan, :tin), bake(180, :minutes(1))], :tin) == "fine"
}

test "a step has to be possible" {
  expect slip_after_sugar([pour(:saucepan, :saucepan)]) == "steps[1] same_vessel"
  expect slip_after_sugar([heat(:bowl, :low, :minutes(1))]) == "steps[1] not_a_pan"
  expect slip_after_sugar([heat(:saucepan, :low, :minutes(1), stirring: true, covered: true)])
    == "steps[1] stirred_under_lid"
  expect slip_after_sugar([preheat(180, :sign(:golden))]) == "steps[1] wrong_sign"
  expect slip_after_sugar([preheat(180, :sign(:oven_ready))]) == "fine"
}
