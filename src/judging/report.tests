import /src/cookbook { until_it_coats }
import /src/kitchen/manuscript { plain }
import /src/kitchen/method { Step }
import /src/kitchen/writing { add, heat, limited, method_of, rest }
import ./findings { report_on, summary, summary_for }

// One cook's result, for a test that has no need of the other eleven or chooses its own trials.
pub fn result_with(dish: Dish, manuscript: Manuscript, cook: Cook, trials: [Trial]) -> Result {
  result_for(dish, manuscript.way_in(cook.kitchen), cook, trials)
}

test "a cook who stops early serves nothing" {
  chidi = report_on(:rice, cookbook.first_draft(:rice)).results[2]
  expect chidi.served is none and chidi.failures[0].problem == "stopped for want of a lid"

  agnes = report_on(:rice, cookbook.rice([rest(:saucepan, :sign(:golden))])).results[0]
  expect agnes.served is none and agnes.failures[0].cause == :recipe
}

test "a cook who lacks both a thermometer and a lid is told of the thermometer" {
  night = report_on(:rice, cookbook.rice([heat(:saucepan, :medium, :celsius(98), covered: true)]))
  expect summary_for(night, "lowell")
    == ["lowell: stopped for want of a thermometer at 5 (kitchen)"]
}

test "whatever the steps, each failure is explained" (
  dish: Dish,
  steps: List<Step>,
  serve: method.Vessel,
  who: u8,
) {
  set_time_limit(120s)
  method = method_of([add(1, :cup, :milk, serve)] + steps.first_items(9), serve)
  trials = repairing.harmless_trials(dish, method)
  cook = cooks.dozen[Int(who) % 12]
  own = result_with(dish, plain(method), cook, trials)
  expect own.failures.all(
    finding => not finding.problem.is_empty() and finding.explanation.ends_with(".")
  )
}

test "reaching a limit is no failure in itself, but may be too soon for a slow hob" {
  expect summary(report_on(:custard, cookbook.custard([limited(until_it_coats, 20)]))) == [
    "dolores: too thin at 4 (kitchen)",
    "dolores: undercooked at 4 (kitchen)",
    "hana: too thin at 4 (kitchen)",
    "hana: undercooked at 4 (kitchen)",
  ]

  bruno = report_on(:custard, cookbook.custard([limited(until_it_coats, 11.2)])).results[1]
  expect bruno.succeeded
}

test "a report that was saved with flags keeps its results, and gets its release's edition" {
  results = report_on(:rice, cookbook.first_draft(:rice)).results
  (saved, edition) = each(
    (ReportV1 { results }, Edition.first),
    (ReportV1 { results, shows_shortfalls: true }, Edition.second),
    (ReportV1 { results, shows_shortfalls: true, hides_traces: true }, Edition.third),
  )

  expect Report.upgrade(saved) == Report { results, edition }
}
