import /src/cookbook
import /src/dishes { Dish }
import /src/kitchen/cooks { test_kitchen }
import /src/kitchen/writing { add, heat, method_of, pour, rest, stir }

// The step and the mistake behind the test kitchen's miss of `quality`.
fn traced(dish: Dish, quality: Quality, written: Method) -> (Int, Mistake) {
  attempt = cooking.follow(written, test_kitchen)
  misses = dishes.misses(dishes.targets(dish), attempt.last_bench().contents(written.serve))
  miss = misses.first_where(miss => miss.target.quality == quality) else panic("it's on target")
  found = trace_miss(miss, written, attempt.stages)
  (found.step, found.mistake)
}

test "damage is traced to the step that did it, though a later one dilutes it or adds to it" {
  burnt = cookbook.caramel([heat(:saucepan, :high, :minutes(10))])
  expect traced(:caramel, :browning, burnt) == (2, :went_too_far)

  boil = heat(:saucepan, :medium, :minutes(6), stirring: true)
  expect traced(:custard, :curdling, cookbook.custard([boil, boil, boil])) == (5, :went_too_far)
}

test "what never got there is traced to the step that stopped too soon" {
  hurried = cookbook.white_sauce([
    heat(:saucepan, :medium, :minutes(5), stirring: true),
    rest(:saucepan, :minutes(0.1)),
  ])
  expect traced(:white_sauce, each(:thickness, :doneness), hurried) == (7, :fell_short)

  pale = cookbook.caramel([heat(:saucepan, :medium, :sign(:golden), stirring: true)])
  expect traced(:caramel, :browning, pale) == (2, :fell_short)
}

test "a wrong share is traced to the measuring, unless the cooking changed it" {
  salty = cookbook.rice([add(1, :tbsp, :salt, :saucepan), heat(:saucepan, :low, :minutes(30))])
  expect traced(:rice, :salt, salty) == (5, :went_too_far)

  dry = cookbook.rice([heat(:saucepan, :high, :minutes(30)), rest(:saucepan, :minutes(1))])
  expect traced(:rice, each(:salt, :water, :weight), dry) == (5, :went_too_far)
}

test "too much heat is traced to the rest that was too short, or else to the heating" {
  syrup = [add(1, :cup, :sugar, :saucepan), heat(:saucepan, :medium, :minutes(5))]
  expect traced(:caramel, :temperature, method_of(syrup + [pour(:saucepan, :bowl)], :bowl))
    == (2, :went_too_far)
  expect traced(
    :caramel,
    :temperature,
    method_of(syrup + [rest(:saucepan, :minutes(1)), pour(:saucepan, :bowl)], :bowl),
  ) == (3, :fell_short)
}

test "a miss is followed through pours, and not into a pan that's never served" {
  written = method_of(
    [
      add(1, :cup, :sugar, :skillet),
      heat(:skillet, :high, :minutes(20)),
      pour(:skillet, :tin),
      add(1, :cup, :sugar, :saucepan),
      heat(:saucepan, :high, :minutes(10)),
      pour(:saucepan, :skillet),
      stir(:skillet, :minutes(1)),
    ],
    :skillet,
  )

  expect traced(:caramel, :browning, written) == (5, :went_too_far)
}

test "what no step works on is put down to the last" {
  expect traced(:rice, :doneness, cookbook.rice([])) == (4, :left_out)
}
