import /src/cookbook
import /src/dishes { Dish }
import /src/kitchen/cooking
import /src/kitchen/cooks
import /src/kitchen/ingredients { Hundredths }
import /src/kitchen/method { Tenths }
import /src/kitchen/writing { add, heat, stir, with_step }
import ./drawing { Slips, spoiled }
import ./findings { recipe_failures, report_on, stirred_custard, told_of }
import ./repair_model
import ./report { Finding }

test "a cook's failure is set beside what the test kitchen would have done" {
  fern = report_on(:rice, cookbook.first_draft(:rice)).results[5]
  expect fern.served?.get("water") == 72.8
  expect fern.failures == [
    Finding {
      problem: "too wet (water 72.8%, wanted 55 to 72%)",
      step: 1,
      cause: :kitchen,
      explanation: "The cook added 160.99 g of rice to the saucepan. From the same start, "
        + "the test kitchen added 187.2 g of rice to the saucepan, and avoided this.",
    },
  ]

  lumps = report_on(:butter_cake, cookbook.first_draft(:butter_cake)).results[5].failures[0]
  expect lumps.explanation.starts_with(
    "The cook spent 57 s, leaving the bowl at 20°C with streaks 7 "
  )
}

test "the method's own fault shows how the step moved the dish" {
  agnes = report_on(:rice, cookbook.rice([heat(:saucepan, :high, :sign(:golden))])).results[0]
  expect agnes.failures.has(Finding {
    problem: "too dry (water 0%, wanted 55 to 72%)",
    step: 5,
    cause: :recipe,
    explanation: "The test kitchen couldn't have saved this. "
      + "This step took the dish's water from 70.8% to 0%, and no later one made up for it.",
  })
}

test "an explanation gives the change, after what the step did if the failure showed there" {
  night = report_on(:butter_cake, with_step(cookbook.stirred_cake, 8, stir(:bowl, :minutes(0.4))))
  change = "Changing this step from 0.4 minutes to 1.2 minutes repaired it in the test kitchen."
  expect recipe_failures(night, "lumpy")[0].explanation
    == "The test kitchen couldn't have saved this as it's written. {change}"
  expect recipe_failures(night, "not mixed")[0].explanation.ends_with("wasn't enough. {change}")
}

test "of a step's best repairs the smallest is given, and one minute isn't plural" {
  night = report_on(:butter_cake, with_step(cookbook.cake_by_signs, 8, stir(:bowl, :minutes(1))))
  [finding] = night.results[0].failures else panic("she has one failure")
  expect finding.problem == "lumpy (lumps 6.1, wanted 0 to 5)" and finding.step == 8
  expect finding.explanation.ends_with(
    "Changing this step from 1 minute to 1.5 minutes repaired it in the test kitchen."
  )
}

test "a suggested change says what it leaves wrong" {
  (step, why) = told_of("undercooked", stirred_custard(:low, [:minutes(15)]))
  expect step == 1
    and why.ends_with(
      "Changing this step from 4 whole to 1 whole repaired it in the test kitchen. "
        + "Still wrong after that: too thin."
    )

  (later, reason) = told_of("too dry", stirred_custard(:medium, [:sign(:steaming), :minutes(30)]))
  expect later == 5
    and reason.ends_with(
      "Changing this step from 30 minutes to 7.5 minutes repaired it in the test kitchen. "
        + "Still wrong after that: too thin, curdled."
    )
}

test "an editor who makes the suggested change has been told all that will still be wrong" (
  dish: Dish,
  slips: Slips,
  who: u8,
) {
  set_time_limit(120s)
  method = spoiled(cookbook.first_draft(dish), slips)
  for finding in report_on(dish, method).results[Int(who) % 12].failures {
    (_, advice) = finding.explanation.cut_text("Changing this step from ")
    (change, ending) = (advice else continue).cut_text(" repaired it in the test kitchen.")

    // The editor has only the words to go by, as in "4 whole to 1 whole".
    number = Hundredths.read(change.words().get(3) else "") else panic("that's no number")
    step = match method.steps[finding.step - 1] {
      :add(was) => add(number, was.portion.value.unit, was.portion.value.ingredient, was.to)
      timed => writing.lasting(timed, Tenths.units(number.units / 10))
    }

    revised = with_step(method, finding.step, step)
    retest = cooking.follow(revised, cooks.test_kitchen)
    food = retest.last_bench().contents(revised.serve)
    names = repair_model.faults(dish, revised, retest)
      .map(fault => copy problem(fault, food).cut_text(" (").0)
    expect ending
      == if names.is_empty() { "" } else { " Still wrong after that: {names.join(", ")}." }
  }
}
