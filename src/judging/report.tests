import format
import sim
import /src/cookbook { until_it_coats }
import /src/kitchen/ingredients { Hundredths }
import /src/kitchen/manuscript { Instruction, plain }
import /src/kitchen/method { Flame, Minutes, Step, Tenths, Until, Vessel }
import /src/kitchen/writing {
  add, bake, heat, limited, method_of, pour, preheat, rest, stir, whisk, with_step,
}
import ./diary
import ./drawing { Slips, spoiled, wandering }
import ./fall_model
import ./findings {
  finding_for, recipe_failures, report_on, steps_blamed, summary, summary_for, told_of,
}
import ./repair_model

test "a cook's failure is set beside what the test kitchen would have done" {
  fern = report_on(:rice, cookbook.first_draft(:rice)).results[5]
  expect fern.served?.get("water") == 72.8
  expect fern.failures == [
    Finding {
      problem: "too wet (water 72.8%, wanted 55 to 72%)",
      step: 1,
      cause: :kitchen,
      explanation: "The cook added 160.99 g of rice to the saucepan. From the same start, "
        + "the test kitchen added 187.2 g of rice to the saucepan, and avoided this.",
    },
  ]

  lumps = report_on(:butter_cake, cookbook.first_draft(:butter_cake)).results[5].failures[0]
  expect lumps.explanation.starts_with(
    "The cook spent 57 s, leaving the bowl at 20°C with streaks 7 "
  )
}

test "a cook who stops early serves nothing" {
  chidi = report_on(:rice, cookbook.first_draft(:rice)).results[2]
  expect chidi.served is none and chidi.failures[0].problem == "stopped for want of a lid"

  agnes = report_on(:rice, cookbook.rice([rest(:saucepan, :sign(:golden))])).results[0]
  expect agnes.served is none and agnes.failures[0].cause == :recipe
}

test "the method's own fault shows how the step moved the dish" {
  agnes = report_on(:rice, cookbook.rice([heat(:saucepan, :high, :sign(:golden))])).results[0]
  expect agnes.failures.has(Finding {
    problem: "too dry (water 0%, wanted 55 to 72%)",
    step: 5,
    cause: :recipe,
    explanation: "The test kitchen couldn't have saved this. "
      + "This step took the dish's water from 70.8% to 0%, and no later one made up for it.",
  })
}

test "whatever the steps, each failure is explained" (
  dish: Dish,
  steps: List<Step>,
  serve: method.Vessel,
  who: u8,
) {
  set_time_limit(120s)
  written = method_of([add(1, :cup, :milk, serve)] + steps.first_items(9), serve)
  trials = repairing.harmless_trials(dish, written)
  cook = cooks.dozen[Int(who) % 12]
  own = result_for(dish, plain(written).way_in(cook.kitchen), cook, trials)
  expect own.failures.all(
    finding => not finding.problem.is_empty() and finding.explanation.ends_with(".")
  )
}

// These three work for all twelve cooks. Each test below spoils one of them.
const sauce = cookbook.reliable(:white_sauce)
const rice = cookbook.reliable(:rice)

const cake = with_step(
  cookbook.butter_cake([
    preheat(170, :sign(:oven_ready)),
    bake(170, :sign(:cooked_through)),
    bake(170, :sign(:golden)),
  ]),
  8,
  stir(:bowl, :minutes(1.6)),
)

test "the cake, the sauce and the rice work until they're spoiled" {
  (dish, written) = each((Dish.butter_cake, cake), (Dish.white_sauce, sauce), (Dish.rice, rice))
  expect report_on(dish, written).results.all(own => own.succeeded)
}

test "a dense cake is blamed on too little baking powder, and not on the whisking" {
  night = report_on(:butter_cake, with_step(cake, 7, add(0.5, :tsp, :baking_powder, :bowl)))
  expect steps_blamed(night, "dense") == List.filled(12, 7)
  expect recipe_failures(night, "dense").all(finding => finding.explanation.contains(" 2 tsp"))
}

test "an airy cake is blamed on too much baking powder, and not on the baking" {
  night = report_on(:butter_cake, with_step(cake, 7, add(6, :tsp, :baking_powder, :bowl)))
  expect steps_blamed(night, "too airy") == List.filled(12, 7)
  expect recipe_failures(night, "too airy").all(
    finding => finding.explanation.contains(" 2 tsp") or finding.explanation.contains(" 3 tsp")
  )
}

test "lumps are blamed on the brief stirring, though they form in the oven" {
  night = report_on(:butter_cake, with_step(cake, 8, stir(:bowl, :minutes(0.4))))
  expect steps_blamed(night, "lumpy") == List.filled(12, 8)
  expect steps_blamed(night, "not mixed") == List.filled(12, 8)
}

test "a thick sauce is blamed on too much flour" {
  night = report_on(:white_sauce, with_step(sauce, 3, add(10, :tbsp, :flour, :saucepan)))
  expect steps_blamed(night, "too thick") == List.filled(12, 3)
}

test "two wrong amounts are each blamed for their own failure" {
  floury = with_step(sauce, 3, add(15, :tbsp, :flour, :saucepan))
  night = report_on(:white_sauce, with_step(floury, 6, add(2, :tsp, :salt, :saucepan)))
  expect steps_blamed(night, "too thick") == List.filled(12, 3)
  expect steps_blamed(night, "too salty") == List.filled(12, 6)
}

test "rice that never cooks through is blamed on too little water" {
  night = report_on(:rice, with_step(rice, 2, add(0.8, :cup, :water, :saucepan)))
  expect steps_blamed(night, "still cooking") == List.filled(10, 2)
  expect steps_blamed(night, "too little") == [2, 2]
  expect steps_blamed(night, "too dry") == [2, 2]
}

test "the step where a failure showed is named if no other has a better repair" {
  simmer = heat(:saucepan, :low, :minutes(60), stirring: true)
  night = report_on(:rice, with_step(rice, 6, simmer))
  expect steps_blamed(night, "too little") == List.filled(11, 6)
  expect steps_blamed(night, "too dry") == List.filled(9, 6)
}

test "a wait that no trial repairs is blamed where the night ended" {
  simmer = heat(:saucepan, :low, :sign(:oven_ready), stirring: true)
  night = report_on(:rice, with_step(rice, 6, simmer))
  expect steps_blamed(night, "still cooking") == List.filled(12, 6)
  for finding in recipe_failures(night, "still cooking") {
    expect finding.explanation.starts_with("The cook spent ")
    expect finding.explanation.ends_with(". The test kitchen couldn't finish in a night either.")
  }
}

test "an explanation gives the change, after what the step did if the failure showed there" {
  night = report_on(:butter_cake, with_step(cake, 8, stir(:bowl, :minutes(0.4))))
  change = "Changing this step from 0.4 minutes to 1.2 minutes repaired it in the test kitchen."
  expect recipe_failures(night, "lumpy")[0].explanation
    == "The test kitchen couldn't have saved this as it's written. {change}"
  expect recipe_failures(night, "not mixed")[0].explanation.ends_with("wasn't enough. {change}")
}

test "a repair may be at a step that the cook never reached" {
  slow = with_step(cake, 12, bake(140, :sign(:golden)))
  written = with_step(slow, 13, rest(:tin, :minutes(240)))
  expect cooking.follow(written, writing.cook_named("dolores")).stages.size - 1 == 12
  expect steps_blamed(report_on(:butter_cake, written), "still cooking") == List.filled(12, 13)
}

test "a repair may only make up for a mistake that no trial varies" {
  night = report_on(:rice, cookbook.rice([heat(:saucepan, :high, :sign(:golden))]))
  expect steps_blamed(night, "too little") == List.filled(12, 1)
  expect steps_blamed(night, "scorched") == List.filled(12, 5)
}

test "whichever numbers are wrong, a recipe's failure names a step with one of the best repairs" (
  dish: Dish,
  is_timed: Bool,
  slips: Slips,
  who: u8,
) {
  set_time_limit(120s)
  written =
    spoiled(if is_timed { cookbook.first_draft(dish) } else { cookbook.reliable(dish) }, slips)
  findings = report_on(dish, written).results[Int(who) % 12].failures
  cook = cooks.dozen[Int(who) % 12]
  attempt = cooking.follow(written, cook)
  for fault in repair_model.faults(dish, written, attempt) {
    finding = finding_for(fault, attempt.last_bench().contents(written.serve), findings)
    if finding.cause is :recipe {
      expect finding.step == repair_model.step_to_name(dish, written, cook.kitchen, attempt, fault)
    }
  }
}

test "an editor who makes the suggested change is rid of the failure, and gets no new one" (
  dish: Dish,
  slips: Slips,
  who: u8,
) {
  set_time_limit(120s)
  written = spoiled(cookbook.reliable(dish), slips)
  had = repair_model.faults(dish, written, cooking.follow(written, cooks.test_kitchen))
  cook = cooks.dozen[Int(who) % 12]
  attempt = cooking.follow(written, cook)
  way = plain(written).way_in(cooks.test_kitchen.kitchen)
  trials = repairing.harmless_trials(dish, written)
  for failure in blame.failures(dish, way, cook.kitchen, attempt, trials) {
    revised = with_step(written, failure.step, failure.repair?.changed else continue)
    retest = cooking.follow(revised, cooks.test_kitchen)
    expect retest.ending is :served
    expect repair_model.faults(dish, revised, retest)
      .all(fault => fault != failure.fault and had.has(fault))
  }
}

test "an editor who makes the suggested change has been told all that will still be wrong" (
  dish: Dish,
  slips: Slips,
  who: u8,
) {
  set_time_limit(120s)
  written = spoiled(cookbook.first_draft(dish), slips)
  for finding in report_on(dish, written).results[Int(who) % 12].failures {
    (_, advice) = finding.explanation.cut_text("Changing this step from ")
    (change, ending) = (advice else continue).cut_text(" repaired it in the test kitchen.")

    // The editor has only the words to go by, as in "4 whole to 1 whole".
    number = Hundredths.read(change.words().get(3) else "") else panic("that's no number")
    step = match written.steps[finding.step - 1] {
      :add(was) => add(number, was.portion.value.unit, was.portion.value.ingredient, was.to)
      timed => writing.lasting(timed, Tenths.units(number.units / 10))
    }

    revised = with_step(written, finding.step, step)
    retest = cooking.follow(revised, cooks.test_kitchen)
    food = retest.last_bench().contents(revised.serve)
    names = repair_model.faults(dish, revised, retest)
      .map(fault => copy wording.problem(fault, food).cut_text(" (").0)
    expect ending
      == if names.is_empty() { "" } else { " Still wrong after that: {names.join(", ")}." }
  }
}

test "a dish that isn't stirred after a pour is blamed on the pour, and not on measuring ahead" {
  written = method_of(
    [
      add(0.8, :cup, :cream, :small_bowl),
      add(1, :cup, :sugar, :saucepan),
      heat(:saucepan, :medium, :sign(:brown), stirring: true),
      pour(:small_bowl, :saucepan),
      rest(:saucepan, :sign(:cool)),
    ],
    :saucepan,
  )

  expect steps_blamed(report_on(:caramel, written), "not mixed") == List.filled(12, 4)
}

test "a step that's named for what it added is explained by how much that was" {
  night = report_on(:white_sauce, with_step(sauce, 1, add(4, :g, :butter, :saucepan)))
  expect recipe_failures(night, "too lean")[0].explanation
    == "The test kitchen couldn't have saved this. "
      + "This step took the dish's fat from 3.28 g to 20.42 g, and in the end that wasn't enough."
}

test "bland rice is blamed on its salt, however small the pinch" {
  night = report_on(:rice, with_step(rice, 3, add(0.01, each(:tsp, :g), :salt, :saucepan)))
  expect steps_blamed(night, "bland") == List.filled(12, 3)
}

test "reaching a limit is no failure in itself, but may be too soon for a slow hob" {
  expect summary(report_on(:custard, cookbook.custard([limited(until_it_coats, 20)]))) == [
    "dolores: too thin at 4 (kitchen)",
    "dolores: undercooked at 4 (kitchen)",
    "hana: too thin at 4 (kitchen)",
    "hana: undercooked at 4 (kitchen)",
  ]

  bruno = report_on(:custard, cookbook.custard([limited(until_it_coats, 11.2)])).results[1]
  expect bruno.succeeded
}

test "a limit that's too short for everyone is the recipe's fault, and a trial lengthens it" {
  night = report_on(:custard, cookbook.custard([limited(until_it_coats, 5)]))
  expect night.results.all(own => own.failures.size == 2)

  problem = each("too thin", "undercooked")
  expect steps_blamed(night, problem) == List.filled(12, 4)
  change = "Changing this step's time limit from 5 minutes to 20 minutes repaired it"
  expect recipe_failures(night, problem).all(finding => finding.explanation.contains(change))
}

test "good fallbacks bring all twelve cooks round" {
  (dish, written) = each(
    (Dish.rice, cookbook.rice_with_no_lid()),
    (Dish.custard, cookbook.custard_with_no_thermometer([until_it_coats])),
    (Dish.caramel, cookbook.caramel_with_no_skillet()),
  )

  expect try_out(dish, written).results.count(own => own.succeeded) == 12
}

const poor_custard = cookbook.custard_with_no_thermometer([
  heat(:saucepan, :low, :minutes(5), stirring: true),
  heat(:saucepan, :low, :minutes(10), covered: true),
])

test "a poor fallback fails only those who take it, and at its own steps" {
  night = try_out(:custard, poor_custard)
  for name in ["agnes", "emeka", "ines", "kavya"] { expect summary_for(night, name).is_empty() }
  for name in ["chidi", "lowell"] {
    expect summary_for(night, name) == ["{name}: stopped for want of a lid at 4.2 (kitchen)"]
  }

  expect summary_for(night, "bruno")
    == ["bruno: too thin at 4.2 (kitchen)", "bruno: curdled at 4.2 (kitchen)"]
}

test "the test kitchen follows the cook's way in its trials, though it has a skillet" {
  brief = heat(:saucepan, :medium, :minutes(4), stirring: true)
  night = try_out(:caramel, cookbook.caramel_with_no_skillet(brief))
  expect summary(night) == ["chidi: too pale at 2.1 (recipe)", "hana: too pale at 2.1 (recipe)"]
  expect night.results[2].served?.get("browning") == 13.2
  expect night.results[7].served?.get("browning") == 0
  expect recipe_failures(night, "too pale")
    .all(finding => finding.explanation.contains("from 4 minutes to 6 minutes"))
}

test "a fallback's step is named before an earlier one that repairs the failure as well" {
  night = try_out(:custard, poor_custard)
  expect summary_for(night, "dolores")
    == ["dolores: too thin at 4.1 (recipe)", "dolores: undercooked at 4.1 (recipe)"]
  expect night.results[3].failures.all(
    finding => finding.explanation.contains("from 5 minutes to 7.5 minutes")
  )

  // In a plain revision, the eggs come first.
  her_way = poor_custard.way_in(writing.cook_named("dolores").kitchen).method
  expect summary_for(report_on(:custard, her_way), "dolores")
    == ["dolores: too thin at 1 (recipe)", "dolores: undercooked at 1 (recipe)"]
}

// Gives some of the steps that wait a limit.
fn hurried(written: Method) -> Method {
  steps = written.steps.map(step => if step.until() is some(:sign(_)) and Sim.below(3) == 0 {
    limited(step, sim.one_of<Minutes>([0.5, 3, 8, 30]))
  } else {
    step
  })

  Method { ..written, steps }
}

// Folds up to two runs of the method's steps into fallbacks, each of a step that only reads a
// thermometer. So the method is the way of a cook who has none, and these are its places.
fn folded(way: Method) -> (Manuscript, List<Place>) {
  glance = format.Flat(rest(way.serve, :celsius(260)))
  var steps = List<Instruction>(), places = List<Place>(), folds = 0
  while places.size < way.steps.size {
    left = way.steps[places.size..]
    if folds < 2 and Sim.below(3) == 0 {
      run = copy left.first_items(1 + Sim.below(4))
      steps.push(Instruction { step: glance, otherwise: run })
      for n in 1..=run.size { places.push(Place { step: steps.size, fallback: n }) }
      folds += 1
    } else {
      steps.push(Instruction { step: format.Flat(left[0]) })
      places.push(Place { step: steps.size })
    }
  }

  (Manuscript { ingredients: way.ingredients, steps, serve: way.serve }, places)
}

test "a cook's way goes as it would in a plain revision, but for its numbers and the one tie" (
  dish: Dish,
  slips: Slips,
) {
  set_time_limit(120s)
  way = hurried(spoiled(cookbook.reliable(dish), slips))
  (written, places) = folded(way)
  cook = sim.one_of(cooks.dozen.filter(own => not own.kitchen.equipment.has(:thermometer)))

  var renumbered = diary.entries(plain(way), cook, shows_shortfalls: true, hides_traces: true)
  for index, edit entry in renumbered {
    entry = diary.Entry { ..entry, step: places[index].step, fallback: places[index].fallback }
  }

  expect diary.entries(written, cook, shows_shortfalls: true, hides_traces: true) == renumbered

  trials = repairing.harmless_trials(dish, way)
  as_plain = result_for(dish, plain(way).way_in(cook.kitchen), cook, trials)
  own = result_for(dish, written.way_in(cook.kitchen), cook, trials)
  expect own.served == as_plain.served and own.failures.size == as_plain.failures.size
  expect own.failures.map(finding => (finding.step, finding.fallback else 0)).is_sorted()

  attempt = cooking.follow(way, cook)
  fallbacks =
    List.filled_by(places.size, i => i + 1).filter(n => places[n - 1].fallback is not none)
  for fault in repair_model.faults(dish, way, attempt) {
    food = attempt.last_bench().contents(way.serve)
    finding = finding_for(fault, food, own.failures)
    twin = finding_for(fault, food, as_plain.failures)
    step = match twin.cause {
      :kitchen => twin.step
      :recipe => repair_model.step_to_name(dish, way, cook.kitchen, attempt, fault, fallbacks)
    }

    expect finding.cause == twin.cause and finding.place() == places[step - 1]
  }
}

// Agnes's failures with a custard that's stirred over this flame, in a step for each ending.
fn stirred_custard(flame: Flame, endings: List<Until>) -> List<Finding> {
  heating = endings.map(until => heat(:saucepan, flame, until, stirring: true))
  report_on(:custard, cookbook.custard(heating)).results[0].failures
}

const took_thickness =
  "The test kitchen couldn't have saved this. This step took the dish's thickness from"

test "a custard that thickens and then breaks is said to, at the step where it broke" {
  never_mended = "and no later one made up for it."
  change = "Changing this step from 30 minutes to 7.5 minutes repaired it in the test kitchen."
  expect told_of("too thin", stirred_custard(:medium, [:minutes(30)]))
    == (4, "{took_thickness} 5.9 up to 39 and back down to 9.2, {never_mended} {change}")
  expect told_of("too thin", stirred_custard(:medium, [:sign(:steaming), :minutes(20)]))
    == (5, "{took_thickness} 26.1 up to 39 and back down to 8.5, {never_mended}")

  (step, why) = told_of("too thin", stirred_custard(:medium, [:sign(:boiling), :minutes(5)]))
  expect step == 4
    and why.starts_with("{took_thickness} 5.9 up to 39 and back down to 25.6, and no")
}

test "only what goes into the dish counts as its last ingredient" {
  broken = heat(:saucepan, :medium, :minutes(30), stirring: true)
  aside = cookbook.custard([broken, add(1, :tbsp, :cream, :bowl)])
  expect told_of("too thin", report_on(:custard, aside).results[0].failures).1.contains("up to 39")

  late = cookbook.custard([broken, add(1, :tbsp, :cream, :bowl), pour(:bowl, :saucepan)])
  expect told_of("too thin", report_on(:custard, late).results[0].failures).1
    .contains("to 9.2, and in")
}

test "a custard that was never thick enough is said to have fallen short" {
  (step, why) = told_of("too thin", stirred_custard(:low, [:minutes(15)]))
  expect step == 4
  expect why.starts_with("{took_thickness} 5.9 to 13.8, and in the end that wasn't enough.")
}

test "a suggested change says what it leaves wrong" {
  (step, why) = told_of("undercooked", stirred_custard(:low, [:minutes(15)]))
  expect step == 1
    and why.ends_with(
      "Changing this step from 4 whole to 1 whole repaired it in the test kitchen. "
        + "Still wrong after that: too thin."
    )

  (later, reason) = told_of("too dry", stirred_custard(:medium, [:sign(:steaming), :minutes(30)]))
  expect later == 5
    and reason.ends_with(
      "Changing this step from 30 minutes to 7.5 minutes repaired it in the test kitchen. "
        + "Still wrong after that: too thin, curdled."
    )
}

test "a dry pan is as hot in an explanation as it is in the diary" {
  boiled = with_step(cookbook.dry_pan(), 1, add(1, :tbsp, :water, :saucepan))
  written = method_of(boiled.steps + [rest(:saucepan, :minutes(1))], :saucepan)
  (_, why) = told_of("too hot (temperature 392.7°C", report_on(:rice, written).results[1].failures)
  expect why.contains("from 409.1°C to 392.7°C")
}

// Ines's one failure, if the finished sauce stands during these steps.
fn cold_sauce(meanwhile: List<Step>) -> Finding {
  night = report_on(:white_sauce, method_of(sauce.steps + meanwhile, :saucepan))
  [finding] = night.results[8].failures else panic("she has one failure")
  expect finding.problem.starts_with("too cold") and finding.cause is :kitchen
  finding
}

test "a sauce that goes cold while the cook is busy with something else is mentioned" {
  whisking = cold_sauce([
    add(2, :tbsp, :cream, :bowl),
    whisk(:bowl, :minutes(12)),
    pour(:bowl, :saucepan),
    stir(:saucepan, :sign(:smooth)),
  ])

  whisked = "spent 12 min, leaving the bowl at 20°C with airiness 19, and the saucepan at"
  expect whisking.step == 10
    and whisking.explanation
      == "The cook {whisked} 60°C. From the same start, the test kitchen {whisked} 71.3°C, "
        + "and avoided this."

  preheating = cold_sauce([preheat(180, :minutes(15))])
  waited = "spent 15 min, with the oven reaching 180°C, leaving the saucepan at"
  expect preheating.step == 9
    and preheating.explanation
      == "The cook {waited} 55.3°C. From the same start, the test kitchen {waited} 67.1°C, "
        + "and avoided this."
}

fn shown(reading: Reading, quality: Quality) -> Text {
  "{reading.text().without_trailing_zeros()}{quality.unit}"
}

test "a reading that was once high enough is traced to its last fall, and never falls short" (
  dish: Dish,
  who: u8,
) {
  set_time_limit(120s)
  cook = cooks.dozen[Int(who) % 12]
  for _ in 0..10 {
    written = wandering(dish)
    attempt = cooking.follow(written, cook)
    food = attempt.served(written.serve) else continue

    // With no trials, a recipe's failure is named where it showed.
    findings = result_for(dish, plain(written).way_in(cook.kitchen), cook, []).failures
    for miss in dishes.misses(dishes.targets(dish), food) {
      finding = finding_for(:missed(miss), food, findings)
      if miss.is_high or finding.cause is :kitchen { continue }

      fall = fall_model.last_fall(miss.target, written, cook, attempt.stages)
      fall_model.Fall { step, readings } = fall else {
        expect not finding.explanation.contains("up to")
        continue
      }

      quality = miss.target.quality
      (first, last) = (shown(readings[0], quality), shown(readings[readings.size - 1], quality))
      highest = shown(readings.max() else panic("a step has a start"), quality)
      by_way_of = if readings[0] < miss.target.low { " up to {highest} and back down" } else { "" }
      expect finding.step == step
      expect finding.explanation.ends_with(
        "from {first}{by_way_of} to {last}, and no later one made up for it."
      )
    }
  }
}

// As in "the tin at 40°C with browning 12". The temperature isn't given twice.
fn mention(vessel: Vessel, food: Mixture, quality: Quality) -> Text {
  warmth = "the {vessel.name} at {shown(food.reading(:temperature), :temperature)}"
  if quality is :temperature { return warmth }
  "{warmth} with {quality.name} {shown(food.reading(quality), quality)}"
}

test "both halves of a kitchen's explanation give each other part of the dish that differs" (
  dish: Dish,
) {
  set_time_limit(120s)
  for _ in 0..5 {
    written = wandering(dish)
    way = plain(written).way_in(cooks.test_kitchen.kitchen)
    for cook in cooks.dozen {
      attempt = cooking.follow(written, cook)
      for failure in blame.failures(dish, way, cook.kitchen, attempt, []) {
        if failure.reason is not :quirk or failure.fault is :lacked(_) { continue }
        quality = if failure.fault is :missed(miss) {
          miss.target.quality
        } else {
          Quality.temperature
        }

        why = wording.explanation(failure, written, attempt.stages)
        (first, second) = why.cut_text("From the same start")

        step = written.steps[failure.step - 1]
        own = attempt.stages[failure.step].bench
        other = cooking.perform(step, cooks.test_kitchen, attempt.stages[failure.step - 1]).bench
        for vessel in Vessel.all {
          if step.vessel() == vessel { continue }
          (left, would_leave) = (own.contents(vessel), other.contents(vessel))
          halves = (mention(vessel, left, quality), mention(vessel, would_leave, quality))
          is_part = fall_model.gets_served(vessel, written.steps[failure.step..], written.serve)
            and max(left.makeup.weight(), would_leave.makeup.weight()) >= 0.005
          if is_part and halves.0 != halves.1 {
            expect first.contains(halves.0) and second?.contains(halves.1) == true
          } else {
            expect not why.contains("the {vessel.name} at")
          }
        }
      }
    }
  }
}
