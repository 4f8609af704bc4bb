import sim
import /src/cookbook
import /src/dishes { Dish }
import /src/kitchen/cooks { test_kitchen }
import /src/kitchen/ingredients { Amount }
import /src/kitchen/manuscript { plain }
import /src/kitchen/method { Minutes, Step, Vessel }
import /src/kitchen/writing { add, heat, method_of, pour, rest, stir, with_step }
import ./blame { Failure }
import ./diary
import ./drawing { wandering }
import ./fall_model
import ./findings {
  finding_for, recipe_failures, report_on, shown, steps_blamed, stirred_custard, told_of,
}
import ./report { result_with }
import ./wording

// The step and the mistake behind the test kitchen's miss of `quality`.
fn traced(dish: Dish, quality: Quality, method: Method) -> (Int, Mistake) {
  attempt = cooking.follow(method, test_kitchen)
  misses = dishes.misses(dishes.targets(dish), attempt.last_bench().contents(method.serve))
  miss = misses.first_where(miss => miss.target.quality == quality) else panic("it's on target")
  found = trace_miss(miss, method, test_kitchen.kitchen, attempt.stages)
  (found.step, found.mistake)
}

test "damage is traced to the step that did it, though a later one dilutes it or adds to it" {
  burnt = cookbook.caramel([heat(:saucepan, :high, :minutes(10))])
  expect traced(:caramel, :browning, burnt) == (2, :went_too_far)

  boil = heat(:saucepan, :medium, :minutes(6), stirring: true)
  expect traced(:custard, :curdling, cookbook.custard([boil, boil, boil])) == (5, :went_too_far)
}

test "what never got there is traced to the step that stopped too soon" {
  hurried = cookbook.white_sauce([
    heat(:saucepan, :medium, :minutes(5), stirring: true),
    rest(:saucepan, :minutes(0.1)),
  ])
  expect traced(:white_sauce, each(:thickness, :doneness), hurried) == (7, :fell_short)

  pale = cookbook.caramel([heat(:saucepan, :medium, :sign(:golden), stirring: true)])
  expect traced(:caramel, :browning, pale) == (2, :fell_short)
}

test "a wrong share is traced to the measuring, unless the cooking changed it" {
  salty = cookbook.rice([add(1, :tbsp, :salt, :saucepan), heat(:saucepan, :low, :minutes(30))])
  expect traced(:rice, :salt, salty) == (5, :went_too_far)

  dry = cookbook.rice([heat(:saucepan, :high, :minutes(30)), rest(:saucepan, :minutes(1))])
  expect traced(:rice, each(:salt, :water, :weight), dry) == (5, :went_too_far)
}

test "too much heat is traced to the rest that was too short, or else to the heating" {
  syrup = [add(1, :cup, :sugar, :saucepan), heat(:saucepan, :medium, :minutes(5))]
  expect traced(:caramel, :temperature, method_of(syrup + [pour(:saucepan, :bowl)], :bowl))
    == (2, :went_too_far)
  expect traced(
    :caramel,
    :temperature,
    method_of(syrup + [rest(:saucepan, :minutes(1)), pour(:saucepan, :bowl)], :bowl),
  ) == (3, :fell_short)
}

test "a miss is followed through pours, and not into a pan that's never served" {
  method = method_of(
    [
      add(1, :cup, :sugar, :skillet),
      heat(:skillet, :high, :minutes(20)),
      pour(:skillet, :tin),
      add(1, :cup, :sugar, :saucepan),
      heat(:saucepan, :high, :minutes(10)),
      pour(:saucepan, :skillet),
      stir(:skillet, :minutes(1)),
    ],
    :skillet,
  )

  expect traced(:caramel, :browning, method) == (5, :went_too_far)
}

test "what no step works on is put down to the last" {
  expect traced(:rice, :doneness, cookbook.rice([])) == (4, :left_out)
}

const vessels: List<Vessel> = [:bowl, :saucepan, :tin]

fn drawn_step(dish: Dish) -> Step {
  vessel = sim.one_of(vessels)
  minutes = sim.one_of<Minutes>([0.1, 0.5, 3])
  match Sim.below(8) {
    0 | 1 => pour(vessel, sim.one_of(vessels))
    2 => stir(vessel, :minutes(minutes))
    3 => heat(:saucepan, :high, :minutes(minutes), stirring: Sim.below(2) == 0)
    else => add(sim.one_of<Amount>([0.05, 4, 300]), :g, sim.one_of(dishes.allowed(dish)), vessel)
  }
}

// A method that proofreading accepts, which may make its parts in several vessels.
fn drawn_method(dish: Dish) -> Method {
  start = method_of([add(100, :g, sim.one_of(dishes.allowed(dish)), :bowl)], :bowl)
  drawing.grown(start, 2 + Sim.below(12), _ => {
    step = drawn_step(dish)
    (step, step.vessel() else panic("it has a vessel"))
  })
}

test "streaks are traced to a step that made or stirred them, as the diary shows" (dish: Dish) {
  for _ in 0..10 {
    method = drawn_method(dish)
    attempt = cooking.follow(method, test_kitchen)
    stages = attempt.stages
    for miss in dishes.misses(dishes.targets(dish), attempt.last_bench().contents(method.serve)) {
      if miss.target.quality is not :streaks { continue }
      found = trace_miss(miss, method, test_kitchen.kitchen, stages)
      (before, after) = (stages[found.step - 1].bench, stages[found.step].bench)
      expect found.mistake is not :left_out
      expect vessels.any(
        vessel => found.change == :level(
          before.contents(vessel).as_read().level(:streaks),
          after.contents(vessel).as_read().level(:streaks),
        )
      )
    }
  }
}

// The two numbers in "took the dish's fat from 3 g to 20 g", or those of the fall in "from 6 up to
// 39 and back down to 9".
fn quoted_change(explanation: Str) -> (F64, F64) {
  bare = explanation.replace("°C", "").replace("%", "").replace(",", "")
  match bare.words().filter_map(word => word.to_float()) {
    [before, after] => (before, after)
    [before, highest, after] if bare.contains(" up to ") and before < highest => (highest, after)
    else => panic("it quotes two numbers, or a rise and a fall")
  }
}

test "an explanation's numbers bear it out, and it overlooks nothing that was added" (dish: Dish) {
  for _ in 0..10 {
    method = drawn_method(dish)
    attempt = cooking.follow(method, test_kitchen)
    served = attempt.last_bench().contents(method.serve)
    for miss in dishes.misses(dishes.targets(dish), served) {
      found = trace_miss(miss, method, test_kitchen.kitchen, attempt.stages)
      if found.mistake is :left_out {
        makeup = served.makeup
        expect 0.01 > match miss.target.quality {
          :weight => makeup.weight()
          :water => makeup.water
          :sugar => makeup.sugar
          :fat => makeup.fat
          :salt => makeup.salt
          else => 0.0
        }

        continue
      }

      failure = Failure { fault: :missed(miss), step: found.step, reason: :traced(found) }
      (before, after) = quoted_change(wording.explanation(failure, method, attempt.stages))
      should_rise = miss.is_high == (found.mistake is :went_too_far)
      expect if should_rise { before < after } else { before > after }
    }
  }
}

test "a dish that isn't stirred after a pour is blamed on the pour, and not on measuring ahead" {
  method = method_of(
    [
      add(0.8, :cup, :cream, :small_bowl),
      add(1, :cup, :sugar, :saucepan),
      heat(:saucepan, :medium, :sign(:brown), stirring: true),
      pour(:small_bowl, :saucepan),
      rest(:saucepan, :sign(:cool)),
    ],
    :saucepan,
  )

  expect steps_blamed(report_on(:caramel, method), "not mixed") == List.filled(12, 4)
}

test "a step that's named for what it added is explained by how much that was" {
  night = report_on(
    :white_sauce,
    with_step(cookbook.reliable(:white_sauce), 1, add(4, :g, :butter, :saucepan)),
  )
  expect recipe_failures(night, "too lean")[0].explanation
    == "The test kitchen couldn't have saved this. "
      + "This step took the dish's fat from 3.28 g to 20.42 g, and in the end that wasn't enough."
}

test "bland rice is blamed on its salt, however small the pinch" {
  night = report_on(
    :rice,
    with_step(cookbook.reliable(:rice), 3, add(0.01, each(:tsp, :g), :salt, :saucepan)),
  )
  expect steps_blamed(night, "bland") == List.filled(12, 3)
}

const took_thickness =
  "The test kitchen couldn't have saved this. This step took the dish's thickness from"

test "a custard that thickens and then breaks is said to, at the step where it broke" {
  never_mended = "and no later one made up for it."
  change = "Changing this step from 30 minutes to 7.5 minutes repaired it in the test kitchen."
  expect told_of("too thin", stirred_custard(:medium, [:minutes(30)]))
    == (4, "{took_thickness} 5.9 up to 39 and back down to 9.2, {never_mended} {change}")
  expect told_of("too thin", stirred_custard(:medium, [:sign(:steaming), :minutes(20)]))
    == (5, "{took_thickness} 26.1 up to 39 and back down to 8.5, {never_mended}")

  (step, why) = told_of("too thin", stirred_custard(:medium, [:sign(:boiling), :minutes(5)]))
  expect step == 4
    and why.starts_with("{took_thickness} 5.9 up to 39 and back down to 25.6, and no")
}

test "only what goes into the dish counts as its last ingredient" {
  broken = heat(:saucepan, :medium, :minutes(30), stirring: true)
  aside = cookbook.custard([broken, add(1, :tbsp, :cream, :bowl)])
  expect told_of("too thin", report_on(:custard, aside).results[0].failures).1.contains("up to 39")

  late = cookbook.custard([broken, add(1, :tbsp, :cream, :bowl), pour(:bowl, :saucepan)])
  expect told_of("too thin", report_on(:custard, late).results[0].failures).1
    .contains("to 9.2, and in")
}

test "a late spoonful hides an earlier peak, but not from a cook who had none left to add" {
  broken = heat(:saucepan, :medium, :minutes(30), stirring: true)
  method = cookbook.custard([broken, add(1, :tsp, :sugar, :saucepan)])
  spoonful = diary.diary_of("bruno", plain(method))[4]
  expect spoonful.did.starts_with("added 0 g of sugar") and spoonful.short_by == some(4.2)

  night = report_on(:custard, method)
  advice = "Changing this step from 30 minutes to 7.5 minutes repaired it in the test kitchen. "
    + "Still wrong after that: not mixed."
  expect told_of("too thin", night.results[0].failures)
    == (4, "{took_thickness} 5.9 to 9.2, and in the end that wasn't enough. {advice}")

  peak = "6.1 up to 38.1 and back down to 16.1"
  expect told_of("too thin", night.results[1].failures)
    == (4, "{took_thickness} {peak}, and no later one made up for it. {advice}")
}

test "a cake that's served too hot wasn't cooled enough, though its batter was once cool" {
  night = report_on(:butter_cake, with_step(cookbook.cake_by_signs, 13, rest(:tin, :minutes(1))))
  [finding] = night.results[0].failures else panic("she has one failure")
  expect finding.problem == "too hot (temperature 91.2°C, wanted 20 to 45°C)"
  expect finding.step == 13 and finding.cause is :recipe
  expect finding.explanation.ends_with(
    "This step took the dish's temperature from 94.3°C to 91.2°C, "
      + "and in the end that wasn't enough."
  )
}

test "a custard that was never thick enough is said to have fallen short" {
  (step, why) = told_of("too thin", stirred_custard(:low, [:minutes(15)]))
  expect step == 4
  expect why.starts_with("{took_thickness} 5.9 to 13.8, and in the end that wasn't enough.")
}

test "a dry pan is as hot in an explanation as it is in the diary" {
  boiled = with_step(cookbook.dry_pan(), 1, add(1, :tbsp, :water, :saucepan))
  method = method_of(boiled.steps + [rest(:saucepan, :minutes(1))], :saucepan)
  (_, why) = told_of("too hot (temperature 392.7°C", report_on(:rice, method).results[1].failures)
  expect why.contains("from 409.1°C to 392.7°C")
}

test "a reading that was once high enough is traced to its last fall, and never falls short" (
  dish: Dish,
  who: u8,
) {
  set_time_limit(120s)
  cook = cooks.dozen[Int(who) % 12]
  for _ in 0..10 {
    method = wandering(dish)
    attempt = cooking.follow(method, cook)
    food = attempt.served(method.serve) else continue

    // With no trials, a recipe's failure is named where it showed.
    findings = result_with(dish, plain(method), cook, []).failures
    for miss in dishes.misses(dishes.targets(dish), food) {
      finding = finding_for(:missed(miss), food, findings)
      if miss.is_high or finding.cause is :kitchen { continue }

      fall = fall_model.last_fall(miss.target, method, cook, attempt.stages)
      fall_model.Fall { step, readings } = fall else {
        expect not finding.explanation.contains("up to")
        continue
      }

      quality = miss.target.quality
      (first, last) = (shown(readings[0], quality), shown(readings[readings.size - 1], quality))
      highest = shown(readings.max() else panic("a step has a start"), quality)
      by_way_of = if readings[0] < miss.target.low { " up to {highest} and back down" } else { "" }
      expect finding.step == step
      expect finding.explanation.ends_with(
        "from {first}{by_way_of} to {last}, and no later one made up for it."
      )
    }
  }
}
