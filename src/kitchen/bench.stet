// A kitchen in use: its vessels, its oven and the time that the cook has spent.
import math { pi }
import ./cooks { Cook, Eye, Kitchen }
import ./method { Dial, Minutes, Sign, Step, Until, Vessel }
import ./mixture { Mixture, room_celsius }
import ./physics { Conditions, Cookware, tick_seconds }
import ./stocktaking { gains_no_water, has_same_solids, is_real }
import ./watching

pub const night_seconds = 60 * method.night_minutes

const oven_cooling_per_minute = 5.0
const fan_feels_hotter_by = 15.0

pub type Seconds = Int where 0 <= it <= night_seconds and it % tick_seconds == 0

pub data Bench {
  vessels: [Mixture; 5] = [Mixture {}; 5],
  dial: Dial? = none,
  oven_celsius: F64 = room_celsius,
  is_oven_ready: Bool = false,
  seconds: Seconds = 0,
}

pub fn Bench.contents(self, vessel: Vessel) -> Mixture { @vessels[Int(vessel)] }

pub fn Bench.tip_in(edit self, vessel: Vessel, food: Mixture) {
  claim if is_real(old self) and food.is_real() {
    is_real(self) and stocktaking.gains(vessel, food, old self, self)
  }

  @vessels[Int(vessel)] = @contents(vessel).plus(food)
}

pub fn Bench.pour(edit self, from: Vessel, to: Vessel) {
  claim if is_real(old self) { is_real(self) }
  claim if is_real(old self) { stocktaking.is_poured(from, to, old self, self) }
  claim if is_real(old self) { stocktaking.moves_water(from, to, old self, self) }

  food = replace(edit @vessels[Int(from)], Mixture {})
  @tip_in(to, food)
}

// What ended a step.
pub type Finish =
  | done       // It took no time or its set time, or the cook saw what they were waiting for.
  | timed_out  // Its limit came first, and the cook goes on.
  | cut_short  // The night ended first.

// Keeps doing the step until its time is up, the cook sees its sign or the night ends.
pub fn Bench.work(edit self, cook: Cook, step: Step, until: Until) -> Finish {
  require step.until() == until
  claim if result is :cut_short { @seconds == night_seconds }

  // A unit of Minutes is six seconds.
  claim if until is :minutes(minutes) {
    (result is :done) == (old @seconds + 6 * minutes.units <= night_seconds)
      and if result is :done { @seconds == old @seconds + 6 * minutes.units }
  }

  // Any other step ends at the first look at which its sign or temperature shows, or at its limit.
  claim until is :minutes(_)
    or watching.ends_at_first_sight(cook, step, until, old self, self, result is :done)
  claim watching.keeps_to_limit(step, @seconds - old @seconds, result)

  // Nothing happens meanwhile but this step's ticks, in this cook's kitchen.
  claim (old self).after_ticks(cook.kitchen, step, (@seconds - old @seconds) / tick_seconds)
      is some(ticked)
    and identical(ticked, self)

  claim if is_real(old self) {
    is_real(self) and has_same_solids(old self, self) and gains_no_water(old self, self)
  }

  @set_dial(step)
  is_hands_on = @conditions(step, cook.kitchen).beating > 0.0
  between_looks = if is_hands_on { tick_seconds } else { cook.habits.seconds_between_looks }
  limit = step.at_most().map(minutes => seconds_in(minutes))
  started = @seconds
  loop {
    spec ticks = (@seconds - started) / tick_seconds

    // Waiting moves no solids and makes no water, however it ends.
    invariant if is_real(old self) {
      is_real(self) and has_same_solids(old self, self) and gains_no_water(old self, self)
    }

    invariant (old self).after_ticks(cook.kitchen, step, ticks) is some(ticked)
      and identical(ticked, self)

    // The prover can find this one, but it's why the step ends at the first sight of its sign.
    invariant every earlier in 0..ticks {
      (old self).after_ticks(cook.kitchen, step, earlier) is some(then)
        and not watching.notices(cook, step, until, then, earlier)
    }

    spent = @seconds - started
    is_looking = spent % between_looks == 0
    is_done = match until {
      :minutes(minutes) => spent >= seconds_in(minutes)
      :sign(sign) => is_looking and @shows(sign, step, cook.habits.eye)
      :celsius(celsius) => is_looking and @has_reached(F64(celsius), step)
    }

    prove watching.notices(cook, step, until, self, ticks) == (is_done and until is not :minutes(_))
    if is_done { return :done }
    if limit is some(most) and spent >= most { return :timed_out }
    if @seconds == night_seconds { return :cut_short }
    @pass_tick(cook.kitchen, step)
  }
}

// Goes through a step again, from this bench until the time `ended`, and returns the highest that
// `level` is at any moment.
pub fn Bench.highest_during(
  self,
  kitchen: Kitchen,
  step: Step,
  ended: Seconds,
  level: fn(Bench) -> F64,
) -> F64 {
  var now = self, highest = level(self)
  now.set_dial(step)
  while now.seconds < ended {
    now.pass_tick(kitchen, step)
    highest = max(highest, level(now))
  }

  highest
}

fn Bench.set_dial(edit self, step: Step) {
  if step is :preheat(oven) | :bake(oven) {
    @dial = oven.celsius
    @is_oven_ready = false
  }
}

fn seconds_in(minutes: Minutes) -> Int { minutes.units * 60 / 10 }

// How the bench would be this many ticks into the step, if the cook kept at it.
pub spec fn Bench.after_ticks(self, kitchen: Kitchen, step: Step, ticks: Int) -> Bench? {
  if ticks > 0 {
    return (try @after_ticks(kitchen, step, ticks - 1)).after_tick(kitchen, step)
  }

  if step is :preheat(oven) | :bake(oven) {
    Bench { ..self, dial: oven.celsius, is_oven_ready: false }
  } else {
    self
  }
}

// A claim can't call what edits the bench. To a proof, this is none if the tick would panic.
fn Bench.after_tick(self, kitchen: Kitchen, step: Step) -> Bench? {
  var next = self
  next.pass_tick(kitchen, step)
  next
}

fn Bench.shows(self, sign: Sign, step: Step, eye: Eye) -> Bool {
  match (sign.cue, step.vessel()) {
    (:oven_light, _) => @is_oven_ready
    (:rises_to(mark), some(vessel)) =>
      @contents(vessel).level(mark.quality) >= mark.level + eye.lateness * mark.leeway
    (:falls_to(mark), some(vessel)) =>
      @contents(vessel).level(mark.quality) <= mark.level - eye.lateness * mark.leeway
    (_, none) => false
  }
}

// A cook waits for the thermometer to climb while the food is on the heat, and otherwise to fall.
fn Bench.has_reached(self, celsius: F64, step: Step) -> Bool {
  food = @contents(step.vessel() else return false)
  if step is :heat(_) | :bake(_) {
    food.celsius.round() >= celsius
  } else {
    food.celsius.round() <= celsius
  }
}

// Only the step's vessel is heated or stirred. The others stand on the counter meanwhile.
fn Bench.pass_tick(edit self, kitchen: Kitchen, step: Step) {
  claim if is_real(old self) {
    is_real(self) and has_same_solids(old self, self) and gains_no_water(old self, self)
  }

  @run_oven(kitchen)
  for vessel in Vessel.all {
    invariant if is_real(old self) {
      is_real(self) and has_same_solids(old self, self) and gains_no_water(old self, self)
    }

    conditions = if step.vessel() == vessel { @conditions(step, kitchen) } else { Conditions {} }
    physics.advance(edit @vessels[Int(vessel)], cookware(kitchen, vessel), conditions)
  }

  @seconds += tick_seconds
}

// The light goes by the oven's own thermostat, so it doesn't give away that the dial is wrong.
fn Bench.run_oven(edit self, kitchen: Kitchen) {
  dial = @dial else return
  gap = F64(dial + kitchen.oven_error_celsius) - @oven_celsius
  minutes = F64(tick_seconds) / 60.0
  change =
    gap.clamp(-oven_cooling_per_minute * minutes, F64(kitchen.oven_degrees_per_minute) * minutes)
  @oven_celsius += change
  @is_oven_ready = change == gap
}

fn Bench.conditions(self, step: Step, kitchen: Kitchen) -> Conditions {
  // Only a kitchen with a mixer beats faster than a hand whisk, and a lid goes on only if the step
  // calls for one.
  claim (result.beating > 2.0) == (step is :whisk(_) and kitchen.equipment.has(:mixer))
  claim result.is_covered == (step is :heat(heat) and heat.covered)

  match step {
    :add(_) | :pour(_) | :rest(_) | :preheat(_) => Conditions {}
    :stir(_) => Conditions { beating: 1.0 }
    :whisk(_) => Conditions { beating: if kitchen.equipment.has(:mixer) { 4.0 } else { 2.0 } }
    :heat(heat) => Conditions {
      station: :hob(heat.flame.power * F64(kitchen.hob_watts)),
      beating: if heat.stirring { 1.0 } else { 0.0 },
      is_covered: heat.covered,
    }
    :bake(_) => Conditions {
      station: :oven(@oven_celsius + if kitchen.has_fan_oven { fan_feels_hotter_by } else { 0.0 }),
    }
  }
}

fn cookware(kitchen: Kitchen, vessel: Vessel) -> Cookware {
  claim result.is_real()

  (heat_capacity, hot_spots) = (kitchen.pans.heat_capacity, kitchen.pans.hot_spots)
  match vessel {
    :bowl => Cookware { area: area_across(20), heat_capacity: 100.0 }
    :small_bowl => Cookware { area: area_across(14), heat_capacity: 100.0 }
    :saucepan => Cookware { area: area_across(kitchen.saucepan_cm), heat_capacity, hot_spots }
    :skillet => Cookware { area: area_across(26), heat_capacity, hot_spots }
    :tin => Cookware {
      area: area_across(kitchen.tin_cm),
      heat_capacity: 150.0,
      absorbs: kitchen.tin.absorbs,
    }
  }
}

fn area_across(cm: Int) -> F64 { pi * (F64(cm) / 200.0).powi(2) }
