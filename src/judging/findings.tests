// Shorthand for reading reports in tests.
import /src/cookbook
import /src/dishes { Dish }
import /src/kitchen/manuscript { plain }
import /src/kitchen/method { Flame, Method, Until }
import /src/kitchen/mixture { Mixture, Quality, Reading }
import /src/kitchen/writing { heat }
import ./blame { Fault }
import ./report { Finding, Report }
import ./wording

pub fn report_on(dish: Dish, method: Method) -> Report { report.try_out(dish, plain(method)) }

// How this fault is reported, for a cook who ended with `food`.
pub fn finding_for(fault: Fault, food: Mixture, findings: [Finding]) -> Finding {
  problem = wording.problem(fault, food)
  findings.first_where(it => it.problem == problem) else panic("it isn't reported")
}

// The step and the explanation of a failure that's put down to the recipe.
pub fn told_of(problem: Str, findings: [Finding]) -> (Int, Text) {
  finding = findings.first_where(it => it.problem.starts_with(problem)) else panic("it isn't there")
  expect finding.cause is :recipe
  (finding.step, finding.explanation)
}

// Every cook's failures of one kind that are put down to the recipe.
pub fn recipe_failures(night: Report, problem: Str) -> List<Finding> {
  night.results.flat_map(
    own => own.failures.filter(
      finding => finding.cause is :recipe and finding.problem.starts_with(problem)
    )
  )
}

pub fn steps_blamed(night: Report, problem: Str) -> List<Int> {
  recipe_failures(night, problem).map(finding => finding.step)
}

// Each failure, as in "hana: too thin at 4 (kitchen)", with "4.2" for step 4's second fallback.
pub fn summary(night: Report) -> List<Text> {
  night.results.flat_map(own => own.failures.map(finding => {
    place = if finding.fallback is some(n) { "{finding.step}.{n}" } else { "{finding.step}" }
    "{own.cook}: {finding.problem.cut_text(" (").0} at {place} ({finding.cause})"
  }))
}

pub fn summary_for(night: Report, name: Str) -> List<Text> {
  summary(night).filter(line => line.starts_with(name))
}

// Agnes's failures with a custard that's stirred over this flame, in a step for each ending.
pub fn stirred_custard(flame: Flame, endings: List<Until>) -> List<Finding> {
  heating = endings.map(until => heat(:saucepan, flame, until, stirring: true))
  report_on(:custard, cookbook.custard(heating)).results[0].failures
}

// A reading as an explanation gives it, as in "55.3°C".
pub fn shown(reading: Reading, quality: Quality) -> Text {
  "{reading.text().without_trailing_zeros()}{quality.unit}"
}
