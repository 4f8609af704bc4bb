// Grams are floats, so each step may round a little. These lemmas bound what that comes to.
part of stocktaking

pub proof fn stock_adds_up(steps: [Step], stages: [Stage], n: Int, solid: Solid) {
  require is_accounted_for(steps, stages), 0 <= n < stages.size, n <= 30
  require identical(stages[0].bench, Bench {})
  claim 0.0 <= taken_by(n, stages, solid) <= F64(n) * 3e6
  claim -1.0 <= held(stages[n].bench, solid) <= 1e8
  claim (held(stages[n].bench, solid) - taken_by(n, stages, solid)).abs() <= F64(n) * 2e-5
  claim (held(stages[n].bench, solid) - taken_by(n, stages, solid)).abs() <= 0.001

  if n > 0 {
    stock_adds_up(steps, stages, n - 1, solid)
    step_adds_what_it_took(steps[n - 1], stages[n - 1].bench, stages[n], solid)
    errors_add_up(
      n,
      held(stages[n - 1].bench, solid),
      held(stages[n].bench, solid),
      taken_by(n - 1, stages, solid),
      taken(stages[n], solid),
    )
  }
}

proof fn errors_add_up(n: Int, was: F64, now: F64, so_far: F64, more: F64) {
  require 1 <= n <= 30, 0.0 <= so_far <= F64(n - 1) * 3e6, 0.0 <= more <= 2e6
  require -1.0 <= was <= 1e8, 0.0 <= now <= 1e9
  require (was - so_far).abs() <= F64(n - 1) * 2e-5, (now - was - more).abs() <= 1e-5
  claim 0.0 <= so_far + more <= F64(n) * 3e6
  claim (now - (so_far + more)).abs() <= F64(n) * 2e-5
  claim (now - (so_far + more)).abs() <= 0.001
  claim now <= 1e8
}

proof fn step_adds_what_it_took(step: Step, before: Bench, after: Stage, solid: Solid) {
  require is_real(before), held(before, solid) <= 1e8
  require moves_solids(step, before, after)
  claim (held(after.bench, solid) - held(before, solid) - taken(after, solid)).abs() <= 1e-5
  claim 0.0 <= held(after.bench, solid) <= 1e9

  (was, now) = (by_vessel(before, solid), by_vessel(after.bench, solid))
  prove every i in 0..5 { 0.0 <= was[i] } by { cases i }
  none_is_over_the_total(was)
  match step {
    :add(add) => {
      prove every i in 0..5 {
        now[i] == if i == Int(add.to) { was[i] + taken(after, solid) } else { was[i] }
      } by {
        cases i
      }

      adding_to_one(was, now, Int(add.to), taken(after, solid))
    }
    :pour(pour) => {
      (from, to) = (Int(pour.from), Int(pour.to))
      left = was.with_item_at(from, 0.0)
      prove every i in 0..5 {
        now[i] == if i == to { left[i] + was[from] } else { left[i] }
      } by {
        cases i
      }

      adding_to_one(left, was, from, was[from])
      adding_to_one(left, now, to, was[from])
      putting_back(total(left), total(was), total(now), was[from])
      prove identical(taken(after, solid), 0.0)
    }
    else => {
      prove every vessel: Vessel {
        identical(grams_in(after.bench, vessel, solid), grams_in(before, vessel, solid))
      }

      prove every i in 0..5 { now[i] == was[i] } by { cases i }
      adding_to_one(was, now, 0, 0.0)
    }
  }
}

proof fn none_is_over_the_total(grams: [F64]) {
  require grams.size == 5, total(grams) <= 1e8, every i in 0..5 { 0.0 <= grams[i] }
  claim every i in 0..5 { grams[i] <= 1e8 }
}

proof fn adding_to_one(was: [F64], now: [F64], to: Int, grams: F64) {
  require was.size == 5, now.size == 5, 0 <= to < 5
  require 0.0 <= grams <= 1e8, every i in 0..5 { 0.0 <= was[i] <= 1e8 }
  require every i in 0..5 {
    now[i] == if i == to { was[i] + grams } else { was[i] }
  }

  claim 0.0 <= total(was) <= 1e9
    and 0.0 <= total(now) <= 1e9
    and (total(now) - total(was) - grams).abs() <= 2e-6

  prove 0.0 <= was[0] <= 1e8
    and 0.0 <= was[1] <= 1e8
    and 0.0 <= was[2] <= 1e8
    and 0.0 <= was[3] <= 1e8
    and 0.0 <= was[4] <= 1e8
  prove now[0] == if to == 0 { was[0] + grams } else { was[0] }
  prove now[1] == if to == 1 { was[1] + grams } else { was[1] }
  prove now[2] == if to == 2 { was[2] + grams } else { was[2] }
  prove now[3] == if to == 3 { was[3] + grams } else { was[3] }
  prove now[4] == if to == 4 { was[4] + grams } else { was[4] }
  prove (total(now) - total(was) - grams).abs() <= 2e-6 by { cases to }
}

proof fn putting_back(left: F64, was: F64, now: F64, grams: F64) {
  require 0.0 <= left <= 1e9, 0.0 <= was <= 1e9, 0.0 <= now <= 1e9, 0.0 <= grams <= 1e8
  require (was - left - grams).abs() <= 2e-6, (now - left - grams).abs() <= 2e-6
  claim (now - was - 0.0).abs() <= 1e-5
}
