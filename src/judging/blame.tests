import /src/cookbook
import /src/kitchen/cooks { Cook, Habits, Kitchen }
import /src/kitchen/manuscript
import /src/kitchen/writing { add, bake, cook_named, heat, preheat, rest }

fn blamed(dish: Dish, method: Method, cook: Cook) -> List<Text> {
  trials = repairing.harmless_trials(dish, method)
  way = manuscript.plain(method).way_in(cook.kitchen)
  failures(dish, way, cook.kitchen, cooking.follow(method, cook), trials).map(failure => {
    fault = if failure.fault is :missed(miss) { "{miss.target.quality}" } else { "{failure.fault}" }
    culprit = if failure.reason.blames_kitchen() { "cook" } else { "method" }
    "{fault} at {failure.step}, by the {culprit}"
  })
}

// Cooks with just one quirk, so that it's known which step should be blamed.
const skimper = Cook { ..test_kitchen, habits: Habits { dry_error_percent: -35 } }

const slow_oven = Cook {
  ..test_kitchen,
  kitchen: Kitchen { ..test_kitchen.kitchen, oven_degrees_per_minute: 5 },
}

const hot_oven = Cook {
  ..test_kitchen,
  kitchen: Kitchen { ..test_kitchen.kitchen, oven_error_celsius: 25 },
}

test "a dish that's on target has no failures" {
  dish = each(Dish.all)
  expect blamed(dish, cookbook.first_draft(dish), test_kitchen).is_empty()
}

test "a thin sauce is blamed on the scant flour, though it only shows on the heat" {
  expect blamed(:white_sauce, cookbook.first_draft(:white_sauce), skimper)
    == ["thickness at 3, by the cook"]
}

test "so is a sauce that's still not thick in the morning" {
  method = cookbook.white_sauce([
    heat(:saucepan, :medium, :sign(:cooked_through), stirring: true),
    rest(:saucepan, :sign(:thick)),
  ])

  expect blamed(:white_sauce, method, skimper) == ["out_of_time at 3, by the cook"]
}

test "a hot oven goes astray in the baking, and a slow one in the preheating" {
  expect blamed(:butter_cake, cookbook.first_draft(:butter_cake), hot_oven)
    == ["browning at 11, by the cook"]

  brief = cookbook.butter_cake([preheat(180, :minutes(10)), bake(180, :minutes(27))])
  expect blamed(:butter_cake, brief, slow_oven).has("browning at 10, by the cook")
}

test "missing equipment is blamed on the step that needs it" {
  expect blamed(:rice, cookbook.first_draft(:rice), cook_named("chidi"))
    == ["lacked(lid) at 6, by the cook"]
}

test "a fault that the test kitchen shares is the method's" {
  salty = cookbook.white_sauce([
    add(1, :tbsp, :salt, :saucepan),
    heat(:saucepan, :medium, :minutes(7), stirring: true),
  ])
  expect blamed(:white_sauce, salty, skimper)
    == ["salt at 7, by the method", "thickness at 3, by the cook"]

  endless = cookbook.rice([rest(:saucepan, :sign(:golden)), rest(:saucepan, :minutes(1))])
  expect blamed(:rice, endless, skimper) == ["out_of_time at 5, by the method"]
}
