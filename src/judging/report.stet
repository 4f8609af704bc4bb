// A night's cooking of one revision by all twelve cooks, each of whom follows their own way.
import json { Json }
import server/store
import /src/dishes { Dish }
import /src/kitchen/cooking { Attempt }
import /src/kitchen/cooks { Cook }
import /src/kitchen/manuscript { Manuscript, Place, Way }
import /src/kitchen/method { Method }
import /src/kitchen/mixture { Mixture, Reading }
import ./blame { Failure }
import ./editions { Edition }
import ./repairing { Trial }
import ./wording

// `edition` says how the revision's diaries read.
pub data Report { results: List<Result>, edition: Edition }

pub Report is store.Row {
  version = 2
  fn upgrade(take old: ReportV1) -> Report {
    edition: Edition = match (old.shows_shortfalls, old.hides_traces) {
      (false, false) => :first
      (true, false) => :second
      (_, true) => :third  // No release set the second flag without the first.
    }

    Report { results: take old.results, edition }
  }
}

// A report as it was saved before there were editions. The earliest have neither flag.
data ReportV1 { results: List<Result>, shows_shortfalls: Bool = false, hides_traces: Bool = false }
pub ReportV1 is store.Row

// `served` has the dish's reading for each target, or is none if the cook stopped early.
pub data Result is Json { cook: Text, succeeded: Bool, served: Readings?, failures: List<Finding> }

// `step` and `fallback` say where the step is written, as a Place does.
pub data Finding {
  problem: Text,
  step: Int,
  fallback: Int? = none,
  cause: Cause,
  explanation: Text,
}

pub fn Finding.place(self) -> Place { Place { step: @step, fallback: @fallback } }

// Whether something about this cook or their kitchen made the difference.
pub type Cause = kitchen | recipe

// By the name of each quality.
pub type Readings = Map<Text, Reading>

// It uses no port, so neither the clock nor chance can make two reports on one revision differ.
pub fn try_out(dish: Dish, manuscript: Manuscript) -> Report uses nothing {
  claim result.results.size == 12
    and result.edition.shows_shortfalls
    and result.edition.hides_specks
  claim every index, own in result.results {
    cook = cooks.dozen[index]
    is_result_of(own, dish, manuscript.way_in(cook.kitchen), cook)
  }

  claim every index, own in result.results {
    cook = cooks.dozen[index]
    way = manuscript.way_in(cook.kitchen)
    passes_on_blame(own, dish, way, cook, repairing.harmless_trials(dish, way.method))
  }

  // Trials are most of a night's work, so cooks who go the same way share them.
  var trials = Map<Method, List<Trial>>(), results = List<Result>()
  for done, cook in cooks.dozen {
    invariant every followed, kept in trials {
      identical(kept, repairing.harmless_trials(dish, followed))
    }

    invariant results.size == done

    way = manuscript.way_in(cook.kitchen)
    if not trials.has(way.method) {
      trials[way.method] = repairing.harmless_trials(dish, way.method)
    }

    results.push(result_for(dish, way, cook, trials[way.method]))
  }

  Report { results, edition: editions.current }
}

pub spec fn Report.is_of(self, dish: Dish, manuscript: Manuscript) -> Bool {
  finished_report(dish, manuscript) is some(own) and identical(own, self)
}

// To a proof, this is none if the cooking panics. A store's rule can't call what might.
fn finished_report(dish: Dish, manuscript: Manuscript) -> Report? { try_out(dish, manuscript) }

// A report, with what it's a report of.
pub type Tested {
  pub readonly dish: Dish,
  pub readonly manuscript: Manuscript,
  pub readonly report: Report,
}
  claim @report.is_of(@dish, @manuscript)

pub fn Tested.new(dish: Dish, manuscript: Manuscript) -> Tested {
  Tested { dish, manuscript, report: try_out(dish, manuscript) }
}

// A result says truly whether the dish was on target, and if not, it names steps of the way.
pub spec fn is_result_of(own: Result, dish: Dish, way: Way, cook: Cook) -> Bool {
  own.cook == cook.name
    and own.succeeded == blame.is_success(dish, way.method, cooking.follow(way.method, cook))
    and own.succeeded == own.failures.is_empty()
    and identical(own.served, served_readings(dish, way.method, cooking.follow(way.method, cook)))
    and every finding in own.failures { way.places.has(finding.place()) }
}

// The findings are all the failures that blame.stet found, and no others.
spec fn passes_on_blame(own: Result, dish: Dish, way: Way, cook: Cook, trials: [Trial]) -> Bool {
  attempt = cooking.follow(way.method, cook)
  food = attempt.last_bench().contents(way.method.serve)
  failures = blame.failures(dish, way, cook.kitchen, attempt, trials)
  own.failures.size == failures.size
    and every finding in own.failures {
      any failure in failures { tells_of(finding, failure, way, food) }
    }
    and every failure in failures {
      any finding in own.failures { tells_of(finding, failure, way, food) }
    }
}

spec fn tells_of(finding: Finding, failure: Failure, way: Way, food: Mixture) -> Bool {
  finding.problem == wording.problem(failure.fault, food)
    and way.places.get(failure.step - 1) == finding.place()
    and (finding.cause is :kitchen) == (failure.reason is :unequipped(_) | :quirk(_))
}

fn result_for(dish: Dish, way: Way, cook: Cook, trials: [Trial]) -> Result {
  claim is_result_of(result, dish, way, cook)
  claim passes_on_blame(result, dish, way, cook, trials)

  method = way.method
  attempt = cooking.follow(method, cook)
  food = attempt.last_bench().contents(method.serve)
  findings = blame.failures(dish, way, cook.kitchen, attempt, trials).map(failure => Finding {
    problem: wording.problem(failure.fault, food),
    step: way.places[failure.step - 1].step,
    fallback: way.places[failure.step - 1].fallback,
    cause: if failure.reason.blames_kitchen() { :kitchen } else { :recipe },
    explanation: wording.explanation(failure, method, attempt.stages),
  })

  Result {
    cook: cook.name,
    succeeded: findings.is_empty(),
    served: served_readings(dish, method, attempt),
    failures: findings.sorted_by(finding => finding.place().order()),
  }
}

fn served_readings(dish: Dish, method: Method, attempt: Attempt) -> Readings? {
  food = try attempt.served(method.serve)
  Map.of(dishes.targets(dish), target => (copy target.quality.name, food.reading(target.quality)))
}

// `gained` has the cooks who succeed now and didn't with the revision before, and `lost` the
// reverse.
pub data Score is Json { succeeded: Int, out_of: Int, gained: List<Text>, lost: List<Text> }

// All that a score needs of a report.
pub data Tally { successful_cooks: List<Text>, out_of: Int }

pub fn Report.tally(self) -> Tally {
  names = @results.filter_map(own => if own.succeeded { some(copy own.cook) } else { none })
  Tally { successful_cooks: names, out_of: @results.size }
}

pub fn Tally.score(self, previous: Tally?) -> Score {
  now = @successful_cooks
  before = (previous else self).successful_cooks
  Score {
    succeeded: now.size,
    out_of: @out_of,
    gained: now.filter(name => not before.has(name)),
    lost: before.filter(name => not now.has(name)),
  }
}
