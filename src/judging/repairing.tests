import /src/cookbook { until_it_coats }
import /src/kitchen/manuscript { plain }
import /src/kitchen/writing { add, bake, heat, limited, pour, rest, stir, with_step }
import ./blame
import ./drawing { Slips, spoiled }
import ./findings { finding_for, recipe_failures, report_on, steps_blamed }
import ./repair_model

fn variations(step: Step) -> List<Step> { Factor.all.filter_map(factor => scaled(step, factor)) }
fn salt(amount: Amount) -> Step { add(amount, :tsp, :salt, :saucepan) }

test "an amount is rounded half up to two places, and minutes to one" {
  amounts: List<Amount> = [0.13, 0.17, 0.25, 0.33, 0.75, 1, 1.5, 2]
  expect variations(salt(0.5)) == amounts.map(amount => salt(amount))

  times: List<Minutes> = [0.1, 0.2, 0.3, 0.3, 0.8, 1, 1.5, 2]
  expect variations(bake(170, :minutes(0.5))) == times.map(time => bake(170, :minutes(time)))
}

test "a value that a step can't have is skipped" {
  expect scaled(each(salt(0.01), rest(:tin, :minutes(0.1))), :third) is none
  expect scaled(each(salt(1_000.01), rest(:tin, :minutes(120.1))), :double) is none
  expect scaled(salt(1_000), :double) == salt(2_000)
  expect scaled(rest(:tin, :minutes(120)), :double) == rest(:tin, :minutes(240))
}

test "signs, temperatures and pours aren't varied" {
  step = each(bake(170, :sign(:golden)), rest(:tin, :celsius(40)), pour(:bowl, :tin))
  expect variations(step).is_empty()
}

test "a limit is varied as set minutes are, and the sign or temperature stays" {
  step = each(bake(170, :sign(:golden)), rest(:tin, :celsius(40)))
  limits: List<Minutes> = [25.1, 33.4, 50.2, 66.9, 150.5, 200.6]
  expect variations(limited(step, 100.3)) == limits.map(limit => limited(step, limit))
}

test "nothing about a step changes but its number" (step: Step, factor: Factor) {
  twelfths = 12 * factor.times / factor.over
  expect (scaled(step, factor) else step) == repair_model.in_twelfths(step, twelfths)
}

// These three work for all twelve cooks, until a test spoils them.
const cake = cookbook.stirred_cake
const sauce = cookbook.reliable(:white_sauce)
const rice = cookbook.reliable(:rice)

fn harmless_changes(method: Method, step: Int) -> List<Step> {
  harmless_trials(:rice, method).filter(trial => trial.step == step).map(trial => trial.changed)
}

test "a method that works in the test kitchen gets no trials" {
  expect harmless_trials(:rice, rice).is_empty()
}

test "a trial that trades one failure for another is left out" {
  salty = with_step(rice, 3, salt(1.5))
  diluted = run_trial(:rice, salty, 2, :triple) else panic("it's served")
  expect diluted.misses.map(miss => miss.target.quality) == [:weight, :water]
  expect not harmless_changes(salty, 2).has(diluted.changed)
  expect harmless_changes(salty, 3).has(salt(0.5))
}

test "if the method outlasts the night, every miss in a trial is a new one" {
  dry = with_step(rice, 2, add(0.8, :cup, :water, :saucepan))
  expect harmless_changes(dry, 2).has(add(1.6, :cup, :water, :saucepan))
  expect harmless_trials(:rice, with_step(dry, 3, salt(4))).is_empty()
}

test "a trial gets all that it calls for, though the list is full and in other units" {
  bland = with_step(rice, 3, salt(0.14))
  pinches = List.filled(28, Portion { ingredient: :salt, amount: 0.03, unit: :g })
  relisted = Method { ..bland, ingredients: pinches + bland.ingredients[..2] }
  trials = harmless_trials(:rice, relisted)
  expect trials.has(Trial { step: 3, changed: salt(0.56), misses: [] })
  expect trials == harmless_trials(:rice, bland)
}

test "the cake, the sauce and the rice work until they're spoiled" {
  (dish, method) = each((Dish.butter_cake, cake), (Dish.white_sauce, sauce), (Dish.rice, rice))
  expect report_on(dish, method).results.all(own => own.succeeded)
}

test "a dense cake is blamed on too little baking powder, and not on the whisking" {
  night = report_on(:butter_cake, with_step(cake, 7, add(0.5, :tsp, :baking_powder, :bowl)))
  expect steps_blamed(night, "dense") == List.filled(12, 7)
  expect recipe_failures(night, "dense").all(finding => finding.explanation.contains(" 2 tsp"))
}

test "an airy cake is blamed on too much baking powder, and not on the baking" {
  night = report_on(:butter_cake, with_step(cake, 7, add(6, :tsp, :baking_powder, :bowl)))
  expect steps_blamed(night, "too airy") == List.filled(12, 7)
  expect recipe_failures(night, "too airy").all(
    finding => finding.explanation.contains(" 2 tsp") or finding.explanation.contains(" 3 tsp")
  )
}

test "lumps are blamed on the brief stirring, though they form in the oven" {
  night = report_on(:butter_cake, with_step(cake, 8, stir(:bowl, :minutes(0.4))))
  expect steps_blamed(night, "lumpy") == List.filled(12, 8)
  expect steps_blamed(night, "not mixed") == List.filled(12, 8)
}

test "a thick sauce is blamed on too much flour" {
  night = report_on(:white_sauce, with_step(sauce, 3, add(10, :tbsp, :flour, :saucepan)))
  expect steps_blamed(night, "too thick") == List.filled(12, 3)
}

test "two wrong amounts are each blamed for their own failure" {
  floury = with_step(sauce, 3, add(15, :tbsp, :flour, :saucepan))
  night = report_on(:white_sauce, with_step(floury, 6, add(2, :tsp, :salt, :saucepan)))
  expect steps_blamed(night, "too thick") == List.filled(12, 3)
  expect steps_blamed(night, "too salty") == List.filled(12, 6)
}

test "rice that never cooks through is blamed on too little water" {
  night = report_on(:rice, with_step(rice, 2, add(0.8, :cup, :water, :saucepan)))
  expect steps_blamed(night, "still cooking") == List.filled(10, 2)
  expect steps_blamed(night, "too little") == [2, 2]
  expect steps_blamed(night, "too dry") == [2, 2]
}

test "the step where a failure showed is named if no other has a better repair" {
  simmer = heat(:saucepan, :low, :minutes(60), stirring: true)
  night = report_on(:rice, with_step(rice, 6, simmer))
  expect steps_blamed(night, "too little") == List.filled(11, 6)
  expect steps_blamed(night, "too dry") == List.filled(9, 6)
}

test "a wait that no trial repairs is blamed where the night ended" {
  simmer = heat(:saucepan, :low, :sign(:oven_ready), stirring: true)
  night = report_on(:rice, with_step(rice, 6, simmer))
  expect steps_blamed(night, "still cooking") == List.filled(12, 6)
  for finding in recipe_failures(night, "still cooking") {
    expect finding.explanation.starts_with("The cook spent ")
    expect finding.explanation.ends_with(". The test kitchen couldn't finish in a night either.")
  }
}

test "a repair may be at a step that the cook never reached" {
  slow = with_step(cake, 12, bake(140, :sign(:golden)))
  method = with_step(slow, 13, rest(:tin, :minutes(240)))
  expect cooking.follow(method, writing.cook_named("dolores")).stages.size - 1 == 12
  expect steps_blamed(report_on(:butter_cake, method), "still cooking") == List.filled(12, 13)
}

test "a repair may only make up for a mistake that no trial varies" {
  night = report_on(:rice, cookbook.rice([heat(:saucepan, :high, :sign(:golden))]))
  expect steps_blamed(night, "too little") == List.filled(12, 1)
  expect steps_blamed(night, "scorched") == List.filled(12, 5)
}

test "whichever numbers are wrong, a recipe's failure names a step with one of the best repairs" (
  dish: Dish,
  is_timed: Bool,
  slips: Slips,
  who: u8,
) {
  set_time_limit(120s)
  method =
    spoiled(if is_timed { cookbook.first_draft(dish) } else { cookbook.reliable(dish) }, slips)
  findings = report_on(dish, method).results[Int(who) % 12].failures
  cook = cooks.dozen[Int(who) % 12]
  attempt = cooking.follow(method, cook)
  for fault in repair_model.faults(dish, method, attempt) {
    finding = finding_for(fault, attempt.last_bench().contents(method.serve), findings)
    if finding.cause is :recipe {
      expect finding.step == repair_model.step_to_name(dish, method, cook.kitchen, attempt, fault)
    }
  }
}

test "an editor who makes the suggested change is rid of the failure, and gets no new one" (
  dish: Dish,
  slips: Slips,
  who: u8,
) {
  set_time_limit(120s)
  method = spoiled(cookbook.reliable(dish), slips)
  had = repair_model.faults(dish, method, cooking.follow(method, cooks.test_kitchen))
  cook = cooks.dozen[Int(who) % 12]
  attempt = cooking.follow(method, cook)
  way = plain(method).way_in(cooks.test_kitchen.kitchen)
  trials = harmless_trials(dish, method)
  for failure in blame.failures(dish, way, cook.kitchen, attempt, trials) {
    revised = with_step(method, failure.step, failure.repair?.changed else continue)
    retest = cooking.follow(revised, cooks.test_kitchen)
    expect retest.ending is :served
    expect repair_model.faults(dish, revised, retest)
      .all(fault => fault != failure.fault and had.has(fault))
  }
}

test "a limit that's too short for everyone is the recipe's fault, and a trial lengthens it" {
  night = report_on(:custard, cookbook.custard([limited(until_it_coats, 5)]))
  expect night.results.all(own => own.failures.size == 2)

  problem = each("too thin", "undercooked")
  expect steps_blamed(night, problem) == List.filled(12, 4)
  change = "Changing this step's time limit from 5 minutes to 20 minutes repaired it"
  expect recipe_failures(night, problem).all(finding => finding.explanation.contains(change))
}
