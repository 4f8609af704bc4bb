// A night's cooking of one method by all twelve cooks.
import json { Json }
import /src/dishes { Dish }
import /src/kitchen/cooking
import /src/kitchen/cooks { Cook }
import /src/kitchen/method { Method }
import /src/kitchen/mixture { Mixture, Quality, Reading }
import ./blame { Failure }
import ./repairing { Trial }
import ./wording

pub data Report { results: List<Result> }

// `served` has the dish's reading for each target, or is none if the cook stopped early.
pub data Result is Json { cook: Text, succeeded: Bool, served: Readings?, failures: List<Finding> }
pub data Finding { problem: Text, step: Int, cause: Cause, explanation: Text }

// Whether something about this cook or their kitchen made the difference.
pub type Cause = kitchen | recipe

// By the name of each quality.
pub type Readings = Map<Text, Reading>

pub fn readings(food: Mixture, qualities: [Quality]) -> Readings {
  Map.of(qualities, quality => (copy quality.name, food.reading(quality)))
}

// It uses no port, so neither the clock nor chance can make two reports on one method differ.
pub fn try_out(dish: Dish, written: Method) -> Report uses nothing {
  claim result.results.size == 12
  claim every index, own in result.results { is_result_of(own, dish, written, cooks.dozen[index]) }
  claim every index, own in result.results {
    passes_on_blame(
      own,
      dish,
      written,
      cooks.dozen[index],
      repairing.harmless_trials(dish, written),
    )
  }

  trials = repairing.harmless_trials(dish, written)
  Report { results: cooks.dozen.map(cook => result_for(dish, written, cook, trials)) }
}

pub spec fn Report.is_of(self, dish: Dish, written: Method) -> Bool {
  finished_report(dish, written) is some(own) and identical(own, self)
}

// To a proof, this is none if the cooking panics. A store's rule can't call what might.
fn finished_report(dish: Dish, written: Method) -> Report? { try_out(dish, written) }

// A report, with what it's a report of.
pub type Tested {
  pub readonly dish: Dish,
  pub readonly method: Method,
  pub readonly report: Report,
}
  claim @report.is_of(@dish, @method)

pub fn Tested.new(dish: Dish, written: Method) -> Tested {
  Tested { dish, method: written, report: try_out(dish, written) }
}

// A result says truly whether the dish was on target, and if not, it names steps of the method.
pub spec fn is_result_of(own: Result, dish: Dish, written: Method, cook: Cook) -> Bool {
  own.cook == cook.name
    and own.succeeded == blame.is_success(dish, written, cooking.follow(written, cook))
    and own.succeeded == own.failures.is_empty()
    and every finding in own.failures { 1 <= finding.step <= written.steps.size }
}

// The findings are all the failures that blame.stet found, and no others.
spec fn passes_on_blame(
  own: Result,
  dish: Dish,
  written: Method,
  cook: Cook,
  trials: [Trial],
) -> Bool {
  attempt = cooking.follow(written, cook)
  food = attempt.last_bench().contents(written.serve)
  failures = blame.failures(dish, written, attempt, trials)
  own.failures.size == failures.size
    and every finding in own.failures {
      any failure in failures { tells_of(finding, failure, food) }
    }
    and every failure in failures {
      any finding in own.failures { tells_of(finding, failure, food) }
    }
}

spec fn tells_of(finding: Finding, failure: Failure, food: Mixture) -> Bool {
  finding.problem == wording.problem(failure.fault, food)
    and finding.step == failure.step
    and (finding.cause is :kitchen) == (failure.reason is :quirk)
}

fn result_for(dish: Dish, written: Method, cook: Cook, trials: [Trial]) -> Result {
  claim is_result_of(result, dish, written, cook)
  claim passes_on_blame(result, dish, written, cook, trials)

  attempt = cooking.follow(written, cook)
  food = attempt.last_bench().contents(written.serve)
  findings = blame.failures(dish, written, attempt, trials).map(failure => Finding {
    problem: wording.problem(failure.fault, food),
    step: failure.step,
    cause: if failure.reason is :quirk { :kitchen } else { :recipe },
    explanation: wording.explanation(failure, written, attempt.stages),
  })

  qualities = dishes.targets(dish).map(target => target.quality)
  Result {
    cook: cook.name,
    succeeded: findings.is_empty(),
    served: attempt.served(written.serve).map(served => readings(served, qualities)),
    failures: findings.sorted_by(finding => finding.step),
  }
}

// `gained` has the cooks who succeed now and didn't with the revision before, and `lost` the
// reverse.
pub data Score is Json { succeeded: Int, out_of: Int, gained: List<Text>, lost: List<Text> }

// All that a score needs of a report.
pub data Tally { successful_cooks: List<Text>, out_of: Int }

pub fn Report.tally(self) -> Tally {
  names = @results.filter_map(own => if own.succeeded { some(copy own.cook) } else { none })
  Tally { successful_cooks: names, out_of: @results.size }
}

pub fn Tally.score(self, previous: Tally?) -> Score {
  now = @successful_cooks
  before = (previous else self).successful_cooks
  Score {
    succeeded: now.size,
    out_of: @out_of,
    gained: now.filter(name => not before.has(name)),
    lost: before.filter(name => not now.has(name)),
  }
}
