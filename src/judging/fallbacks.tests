// The results and diaries of cooks who take a fallback.
import format
import sim
import /src/cookbook { until_it_coats }
import /src/dishes { Dish }
import /src/kitchen/cooking
import /src/kitchen/cooks
import /src/kitchen/manuscript { Instruction, Manuscript, Place, plain }
import /src/kitchen/method { Method, Minutes }
import /src/kitchen/writing { heat, limited, rest }
import ./diary
import ./drawing { Slips, spoiled }
import ./editions
import ./findings { finding_for, recipe_failures, report_on, summary, summary_for }
import ./repair_model
import ./repairing
import ./report { result_with, try_out }

test "good fallbacks bring all twelve cooks round" {
  (dish, manuscript) = each(
    (Dish.rice, cookbook.rice_with_no_lid()),
    (Dish.custard, cookbook.custard_with_no_thermometer([until_it_coats])),
    (Dish.caramel, cookbook.caramel_with_no_skillet()),
  )

  expect try_out(dish, manuscript).results.count(own => own.succeeded) == 12
}

const poor_custard = cookbook.custard_with_no_thermometer([
  heat(:saucepan, :low, :minutes(5), stirring: true),
  heat(:saucepan, :low, :minutes(10), covered: true),
])

test "a poor fallback fails only those who take it, and at its own steps" {
  night = try_out(:custard, poor_custard)
  for name in ["agnes", "emeka", "ines", "kavya"] { expect summary_for(night, name).is_empty() }
  for name in ["chidi", "lowell"] {
    expect summary_for(night, name) == ["{name}: stopped for want of a lid at 4.2 (kitchen)"]
  }

  expect summary_for(night, "bruno")
    == ["bruno: too thin at 4.2 (kitchen)", "bruno: curdled at 4.2 (kitchen)"]
}

test "the test kitchen follows the cook's way in its trials, though it has a skillet" {
  brief = heat(:saucepan, :medium, :minutes(4), stirring: true)
  night = try_out(:caramel, cookbook.caramel_with_no_skillet(brief))
  expect summary(night) == ["chidi: too pale at 2.1 (recipe)", "hana: too pale at 2.1 (recipe)"]
  expect night.results[2].served?.get("browning") == 13.2
  expect night.results[7].served?.get("browning") == 0
  expect recipe_failures(night, "too pale")
    .all(finding => finding.explanation.contains("from 4 minutes to 6 minutes"))
}

test "a fallback's step is named before an earlier one that repairs the failure as well" {
  night = try_out(:custard, poor_custard)
  expect summary_for(night, "dolores")
    == ["dolores: too thin at 4.1 (recipe)", "dolores: undercooked at 4.1 (recipe)"]
  expect night.results[3].failures.all(
    finding => finding.explanation.contains("from 5 minutes to 7.5 minutes")
  )

  // In a plain revision, the eggs come first.
  her_method = poor_custard.way_in(writing.cook_named("dolores").kitchen).method
  expect summary_for(report_on(:custard, her_method), "dolores")
    == ["dolores: too thin at 1 (recipe)", "dolores: undercooked at 1 (recipe)"]
}

// Gives some of the steps that wait a limit.
fn hurried(method: Method) -> Method {
  steps = method.steps.map(step => if step.until() is some(:sign(_)) and Sim.below(3) == 0 {
    limited(step, sim.one_of<Minutes>([0.5, 3, 8, 30]))
  } else {
    step
  })

  Method { ..method, steps }
}

// Folds up to two runs of the method's steps into fallbacks, each of a step that only reads a
// thermometer. So the method is the way of a cook who has none, and these are its places.
fn folded(method: Method) -> (Manuscript, List<Place>) {
  glance = format.Flat(rest(method.serve, :celsius(260)))
  var steps = List<Instruction>(), places = List<Place>(), folds = 0
  while places.size < method.steps.size {
    left = method.steps[places.size..]
    if folds < 2 and Sim.below(3) == 0 {
      run = copy left.first_items(1 + Sim.below(4))
      steps.push(Instruction { step: glance, otherwise: run })
      for n in 1..=run.size { places.push(Place { step: steps.size, fallback: n }) }
      folds += 1
    } else {
      steps.push(Instruction { step: format.Flat(left[0]) })
      places.push(Place { step: steps.size })
    }
  }

  (Manuscript { ingredients: method.ingredients, steps, serve: method.serve }, places)
}

test "a cook's way goes as it would in a plain revision, but for its numbers and the one tie" (
  dish: Dish,
  slips: Slips,
) {
  set_time_limit(120s)
  method = hurried(spoiled(cookbook.reliable(dish), slips))
  (manuscript, places) = folded(method)
  cook = sim.one_of(cooks.dozen.filter(own => not own.kitchen.equipment.has(:thermometer)))

  var renumbered = diary.entries(plain(method), cook, editions.current)
  for index, edit entry in renumbered {
    entry = diary.Entry { ..entry, step: places[index].step, fallback: places[index].fallback }
  }

  expect diary.entries(manuscript, cook, editions.current) == renumbered

  trials = repairing.harmless_trials(dish, method)
  as_plain = result_with(dish, plain(method), cook, trials)
  own = result_with(dish, manuscript, cook, trials)
  expect own.served == as_plain.served and own.failures.size == as_plain.failures.size
  expect own.failures.map(finding => (finding.step, finding.fallback else 0)).is_sorted()

  attempt = cooking.follow(method, cook)
  fallbacks =
    List.filled_by(places.size, i => i + 1).filter(n => places[n - 1].fallback is not none)
  for fault in repair_model.faults(dish, method, attempt) {
    food = attempt.last_bench().contents(method.serve)
    finding = finding_for(fault, food, own.failures)
    twin = finding_for(fault, food, as_plain.failures)
    step = match twin.cause {
      :kitchen => twin.step
      :recipe => repair_model.step_to_name(dish, method, cook.kitchen, attempt, fault, fallbacks)
    }

    expect finding.cause == twin.cause and finding.place() == places[step - 1]
  }
}
