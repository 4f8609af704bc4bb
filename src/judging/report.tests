import /src/cookbook { until_it_coats }
import /src/kitchen/ingredients { Hundredths }
import /src/kitchen/manuscript { plain }
import /src/kitchen/method { Flame, Step, Tenths, Until, Vessel }
import /src/kitchen/writing {
  add, heat, limited, method_of, pour, preheat, rest, stir, whisk, with_step,
}
import ./drawing { Slips, spoiled, wandering }
import ./fall_model
import ./findings { finding_for, recipe_failures, report_on, steps_blamed, summary, told_of }
import ./repair_model

// One cook's result, for a test that has no need of the other eleven or chooses its own trials.
pub fn result_with(dish: Dish, written: Manuscript, cook: Cook, trials: [Trial]) -> Result {
  result_for(dish, written.way_in(cook.kitchen), cook, trials)
}

test "a cook's failure is set beside what the test kitchen would have done" {
  fern = report_on(:rice, cookbook.first_draft(:rice)).results[5]
  expect fern.served?.get("water") == 72.8
  expect fern.failures == [
    Finding {
      problem: "too wet (water 72.8%, wanted 55 to 72%)",
      step: 1,
      cause: :kitchen,
      explanation: "The cook added 160.99 g of rice to the saucepan. From the same start, "
        + "the test kitchen added 187.2 g of rice to the saucepan, and avoided this.",
    },
  ]

  lumps = report_on(:butter_cake, cookbook.first_draft(:butter_cake)).results[5].failures[0]
  expect lumps.explanation.starts_with(
    "The cook spent 57 s, leaving the bowl at 20°C with streaks 7 "
  )
}

test "a cook who stops early serves nothing" {
  chidi = report_on(:rice, cookbook.first_draft(:rice)).results[2]
  expect chidi.served is none and chidi.failures[0].problem == "stopped for want of a lid"

  agnes = report_on(:rice, cookbook.rice([rest(:saucepan, :sign(:golden))])).results[0]
  expect agnes.served is none and agnes.failures[0].cause == :recipe
}

test "the method's own fault shows how the step moved the dish" {
  agnes = report_on(:rice, cookbook.rice([heat(:saucepan, :high, :sign(:golden))])).results[0]
  expect agnes.failures.has(Finding {
    problem: "too dry (water 0%, wanted 55 to 72%)",
    step: 5,
    cause: :recipe,
    explanation: "The test kitchen couldn't have saved this. "
      + "This step took the dish's water from 70.8% to 0%, and no later one made up for it.",
  })
}

test "whatever the steps, each failure is explained" (
  dish: Dish,
  steps: List<Step>,
  serve: method.Vessel,
  who: u8,
) {
  set_time_limit(120s)
  written = method_of([add(1, :cup, :milk, serve)] + steps.first_items(9), serve)
  trials = repairing.harmless_trials(dish, written)
  cook = cooks.dozen[Int(who) % 12]
  own = result_with(dish, plain(written), cook, trials)
  expect own.failures.all(
    finding => not finding.problem.is_empty() and finding.explanation.ends_with(".")
  )
}

test "an explanation gives the change, after what the step did if the failure showed there" {
  night = report_on(:butter_cake, with_step(cookbook.stirred_cake, 8, stir(:bowl, :minutes(0.4))))
  change = "Changing this step from 0.4 minutes to 1.2 minutes repaired it in the test kitchen."
  expect recipe_failures(night, "lumpy")[0].explanation
    == "The test kitchen couldn't have saved this as it's written. {change}"
  expect recipe_failures(night, "not mixed")[0].explanation.ends_with("wasn't enough. {change}")
}

test "an editor who makes the suggested change has been told all that will still be wrong" (
  dish: Dish,
  slips: Slips,
  who: u8,
) {
  set_time_limit(120s)
  written = spoiled(cookbook.first_draft(dish), slips)
  for finding in report_on(dish, written).results[Int(who) % 12].failures {
    (_, advice) = finding.explanation.cut_text("Changing this step from ")
    (change, ending) = (advice else continue).cut_text(" repaired it in the test kitchen.")

    // The editor has only the words to go by, as in "4 whole to 1 whole".
    number = Hundredths.read(change.words().get(3) else "") else panic("that's no number")
    step = match written.steps[finding.step - 1] {
      :add(was) => add(number, was.portion.value.unit, was.portion.value.ingredient, was.to)
      timed => writing.lasting(timed, Tenths.units(number.units / 10))
    }

    revised = with_step(written, finding.step, step)
    retest = cooking.follow(revised, cooks.test_kitchen)
    food = retest.last_bench().contents(revised.serve)
    names = repair_model.faults(dish, revised, retest)
      .map(fault => copy wording.problem(fault, food).cut_text(" (").0)
    expect ending
      == if names.is_empty() { "" } else { " Still wrong after that: {names.join(", ")}." }
  }
}

test "a dish that isn't stirred after a pour is blamed on the pour, and not on measuring ahead" {
  written = method_of(
    [
      add(0.8, :cup, :cream, :small_bowl),
      add(1, :cup, :sugar, :saucepan),
      heat(:saucepan, :medium, :sign(:brown), stirring: true),
      pour(:small_bowl, :saucepan),
      rest(:saucepan, :sign(:cool)),
    ],
    :saucepan,
  )

  expect steps_blamed(report_on(:caramel, written), "not mixed") == List.filled(12, 4)
}

test "a step that's named for what it added is explained by how much that was" {
  night = report_on(
    :white_sauce,
    with_step(cookbook.reliable(:white_sauce), 1, add(4, :g, :butter, :saucepan)),
  )
  expect recipe_failures(night, "too lean")[0].explanation
    == "The test kitchen couldn't have saved this. "
      + "This step took the dish's fat from 3.28 g to 20.42 g, and in the end that wasn't enough."
}

test "bland rice is blamed on its salt, however small the pinch" {
  night = report_on(
    :rice,
    with_step(cookbook.reliable(:rice), 3, add(0.01, each(:tsp, :g), :salt, :saucepan)),
  )
  expect steps_blamed(night, "bland") == List.filled(12, 3)
}

test "reaching a limit is no failure in itself, but may be too soon for a slow hob" {
  expect summary(report_on(:custard, cookbook.custard([limited(until_it_coats, 20)]))) == [
    "dolores: too thin at 4 (kitchen)",
    "dolores: undercooked at 4 (kitchen)",
    "hana: too thin at 4 (kitchen)",
    "hana: undercooked at 4 (kitchen)",
  ]

  bruno = report_on(:custard, cookbook.custard([limited(until_it_coats, 11.2)])).results[1]
  expect bruno.succeeded
}

// Agnes's failures with a custard that's stirred over this flame, in a step for each ending.
fn stirred_custard(flame: Flame, endings: List<Until>) -> List<Finding> {
  heating = endings.map(until => heat(:saucepan, flame, until, stirring: true))
  report_on(:custard, cookbook.custard(heating)).results[0].failures
}

const took_thickness =
  "The test kitchen couldn't have saved this. This step took the dish's thickness from"

test "a custard that thickens and then breaks is said to, at the step where it broke" {
  never_mended = "and no later one made up for it."
  change = "Changing this step from 30 minutes to 7.5 minutes repaired it in the test kitchen."
  expect told_of("too thin", stirred_custard(:medium, [:minutes(30)]))
    == (4, "{took_thickness} 5.9 up to 39 and back down to 9.2, {never_mended} {change}")
  expect told_of("too thin", stirred_custard(:medium, [:sign(:steaming), :minutes(20)]))
    == (5, "{took_thickness} 26.1 up to 39 and back down to 8.5, {never_mended}")

  (step, why) = told_of("too thin", stirred_custard(:medium, [:sign(:boiling), :minutes(5)]))
  expect step == 4
    and why.starts_with("{took_thickness} 5.9 up to 39 and back down to 25.6, and no")
}

test "only what goes into the dish counts as its last ingredient" {
  broken = heat(:saucepan, :medium, :minutes(30), stirring: true)
  aside = cookbook.custard([broken, add(1, :tbsp, :cream, :bowl)])
  expect told_of("too thin", report_on(:custard, aside).results[0].failures).1.contains("up to 39")

  late = cookbook.custard([broken, add(1, :tbsp, :cream, :bowl), pour(:bowl, :saucepan)])
  expect told_of("too thin", report_on(:custard, late).results[0].failures).1
    .contains("to 9.2, and in")
}

test "a custard that was never thick enough is said to have fallen short" {
  (step, why) = told_of("too thin", stirred_custard(:low, [:minutes(15)]))
  expect step == 4
  expect why.starts_with("{took_thickness} 5.9 to 13.8, and in the end that wasn't enough.")
}

test "a suggested change says what it leaves wrong" {
  (step, why) = told_of("undercooked", stirred_custard(:low, [:minutes(15)]))
  expect step == 1
    and why.ends_with(
      "Changing this step from 4 whole to 1 whole repaired it in the test kitchen. "
        + "Still wrong after that: too thin."
    )

  (later, reason) = told_of("too dry", stirred_custard(:medium, [:sign(:steaming), :minutes(30)]))
  expect later == 5
    and reason.ends_with(
      "Changing this step from 30 minutes to 7.5 minutes repaired it in the test kitchen. "
        + "Still wrong after that: too thin, curdled."
    )
}

test "a dry pan is as hot in an explanation as it is in the diary" {
  boiled = with_step(cookbook.dry_pan(), 1, add(1, :tbsp, :water, :saucepan))
  written = method_of(boiled.steps + [rest(:saucepan, :minutes(1))], :saucepan)
  (_, why) = told_of("too hot (temperature 392.7°C", report_on(:rice, written).results[1].failures)
  expect why.contains("from 409.1°C to 392.7°C")
}

// Ines's one failure, if the finished sauce stands during these steps.
fn cold_sauce(meanwhile: List<Step>) -> Finding {
  night =
    report_on(:white_sauce, method_of(cookbook.reliable(:white_sauce).steps + meanwhile, :saucepan))
  [finding] = night.results[8].failures else panic("she has one failure")
  expect finding.problem.starts_with("too cold") and finding.cause is :kitchen
  finding
}

test "a sauce that goes cold while the cook is busy with something else is mentioned" {
  whisking = cold_sauce([
    add(2, :tbsp, :cream, :bowl),
    whisk(:bowl, :minutes(12)),
    pour(:bowl, :saucepan),
    stir(:saucepan, :sign(:smooth)),
  ])

  whisked = "spent 12 min, leaving the bowl at 20°C with airiness 19, and the saucepan at"
  expect whisking.step == 10
    and whisking.explanation
      == "The cook {whisked} 60°C. From the same start, the test kitchen {whisked} 71.3°C, "
        + "and avoided this."

  preheating = cold_sauce([preheat(180, :minutes(15))])
  waited = "spent 15 min, with the oven reaching 180°C, leaving the saucepan at"
  expect preheating.step == 9
    and preheating.explanation
      == "The cook {waited} 55.3°C. From the same start, the test kitchen {waited} 67.1°C, "
        + "and avoided this."
}

fn shown(reading: Reading, quality: Quality) -> Text {
  "{reading.text().without_trailing_zeros()}{quality.unit}"
}

test "a reading that was once high enough is traced to its last fall, and never falls short" (
  dish: Dish,
  who: u8,
) {
  set_time_limit(120s)
  cook = cooks.dozen[Int(who) % 12]
  for _ in 0..10 {
    written = wandering(dish)
    attempt = cooking.follow(written, cook)
    food = attempt.served(written.serve) else continue

    // With no trials, a recipe's failure is named where it showed.
    findings = result_with(dish, plain(written), cook, []).failures
    for miss in dishes.misses(dishes.targets(dish), food) {
      finding = finding_for(:missed(miss), food, findings)
      if miss.is_high or finding.cause is :kitchen { continue }

      fall = fall_model.last_fall(miss.target, written, cook, attempt.stages)
      fall_model.Fall { step, readings } = fall else {
        expect not finding.explanation.contains("up to")
        continue
      }

      quality = miss.target.quality
      (first, last) = (shown(readings[0], quality), shown(readings[readings.size - 1], quality))
      highest = shown(readings.max() else panic("a step has a start"), quality)
      by_way_of = if readings[0] < miss.target.low { " up to {highest} and back down" } else { "" }
      expect finding.step == step
      expect finding.explanation.ends_with(
        "from {first}{by_way_of} to {last}, and no later one made up for it."
      )
    }
  }
}

// As in "the tin at 40°C with browning 12". The temperature isn't given twice.
fn mention(vessel: Vessel, food: Mixture, quality: Quality) -> Text {
  warmth = "the {vessel.name} at {shown(food.reading(:temperature), :temperature)}"
  if quality is :temperature { return warmth }
  "{warmth} with {quality.name} {shown(food.reading(quality), quality)}"
}

test "both halves of a kitchen's explanation give each other part of the dish that differs" (
  dish: Dish,
) {
  set_time_limit(120s)
  for _ in 0..5 {
    written = wandering(dish)
    way = plain(written).way_in(cooks.test_kitchen.kitchen)
    for cook in cooks.dozen {
      attempt = cooking.follow(written, cook)
      for failure in blame.failures(dish, way, cook.kitchen, attempt, []) {
        if failure.reason is not :quirk or failure.fault is :lacked(_) { continue }
        quality = if failure.fault is :missed(miss) {
          miss.target.quality
        } else {
          Quality.temperature
        }

        why = wording.explanation(failure, written, attempt.stages)
        (first, second) = why.cut_text("From the same start")

        step = written.steps[failure.step - 1]
        own = attempt.stages[failure.step].bench
        other = cooking.perform(step, cooks.test_kitchen, attempt.stages[failure.step - 1]).bench
        for vessel in Vessel.all {
          if step.vessel() == vessel { continue }
          (left, would_leave) = (own.contents(vessel), other.contents(vessel))
          halves = (mention(vessel, left, quality), mention(vessel, would_leave, quality))
          is_part = fall_model.gets_served(vessel, written.steps[failure.step..], written.serve)
            and max(left.makeup.weight(), would_leave.makeup.weight()) >= 0.005
          if is_part and halves.0 != halves.1 {
            expect first.contains(halves.0) and second?.contains(halves.1) == true
          } else {
            expect not why.contains("the {vessel.name} at")
          }
        }
      }
    }
  }
}
