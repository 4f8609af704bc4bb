import ./cooks { Habits, test_kitchen }
import ./writing { bake, heat, limited, preheat, rest, whisk }

// Returns the bench after the step, which finds half a liter of water in its vessel.
fn worked(step: Step, cook: Cook = test_kitchen) -> Bench {
  var bench = Bench {}
  if step.vessel() is some(vessel) { bench.tip_in(vessel, Mixture.of(:water, 500.0)) }
  _ = bench.work(cook, step, step.until() else panic("the step takes time"))
  bench
}

fn in_kitchen(kitchen: Kitchen) -> Cook { Cook { ..test_kitchen, kitchen } }
fn with_habits(habits: Habits) -> Cook { Cook { ..test_kitchen, habits } }

test "a time is the same on every hob, and a sign comes sooner on a strong one" {
  strong = in_kitchen(Kitchen { equipment: [], hob_watts: 1_700 })
  (timed, watched) =
    (heat(:saucepan, :medium, :minutes(2.5)), heat(:saucepan, :medium, :sign(:boiling)))
  expect worked(timed).seconds == 150 and worked(timed, strong).seconds == 150
  expect worked(timed).contents(:saucepan).celsius
    < worked(timed, strong).contents(:saucepan).celsius
  expect worked(watched, strong).seconds < worked(watched).seconds
}

test "cooks see a sign early or late" {
  step = heat(:saucepan, :medium, :sign(:steaming), stirring: true)
  (eye, celsius) = each((Eye.eager, 71.0), (Eye.fair, 75.0), (Eye.cautious, 79.0))
  expect worked(step, with_habits(Habits { eye })).contents(:saucepan).celsius.floor() == celsius
}

test "a cook who isn't stirring notices a sign only when they look" {
  reader = with_habits(Habits { seconds_between_looks: 180 })
  expect worked(heat(:saucepan, :high, :sign(:steaming)), reader).seconds == 180
  expect worked(heat(:saucepan, :high, :sign(:steaming), stirring: true), reader).seconds < 130
}

test "an oven is ready at its own idea of the temperature, in its own time" {
  slow = in_kitchen(Kitchen { equipment: [], oven_error_celsius: -20, oven_degrees_per_minute: 10 })
  ready = worked(preheat(180, :sign(:oven_ready)), slow)
  expect ready.oven_celsius == 160.0 and ready.seconds == 14 * 60
}

test "nobody preheats the oven unless they're told to" {
  expect worked(bake(180, :minutes(5))).oven_celsius.round() == 100.0
}

test "only a kitchen with a mixer whisks at a mixer's speed" {
  step = whisk(:bowl, :minutes(1))
  expect Bench {}.conditions(step, Kitchen { equipment: [:mixer] }).beating == 4.0
  expect Bench {}.conditions(step, Kitchen { equipment: [] }).beating == 2.0
}

test "a thermometer is watched up on the heat and down off it, while other vessels cool" {
  var bench = worked(heat(:saucepan, :medium, :celsius(80), stirring: true))
  expect bench.contents(:saucepan).celsius.round() == 80.0
  bench.tip_in(:bowl, Mixture { ..Mixture.of(:milk, 100.0), celsius: 90.0 })
  expect bench.work(test_kitchen, rest(:saucepan, :celsius(40)), :celsius(40)) is :done
  expect bench.contents(:saucepan).celsius.round() == 40.0
  expect bench.contents(:bowl).celsius < 30.0
}

test "a cook waits all night for a sign that never comes" {
  expect worked(rest(:bowl, :sign(each(:golden, :oven_ready)))).seconds == 4 * 60 * 60
}

// What ends the step, and how long it takes, if it's begun this far into the night.
fn finish_of(step: Step, cook: Cook = test_kitchen, begun_at: Seconds = 0) -> (Finish, Int) {
  var bench = Bench { seconds: begun_at }
  bench.tip_in(:saucepan, Mixture.of(:water, 500.0))
  finish = bench.work(cook, step, step.until() else panic("the step takes time"))
  (finish, bench.seconds - begun_at)
}

test "a limit ends the wait for any sign or temperature that doesn't come" {
  step = each(
    rest(:saucepan, :sign(:golden)),
    whisk(:saucepan, :sign(:thick)),
    heat(:saucepan, :low, :celsius(90)),
    preheat(260, :sign(:oven_ready)),
    bake(100, :celsius(200)),
  )

  expect finish_of(limited(step, 0.7)) == (:timed_out, 42)
}

test "a limit isn't a look, but a look at that very moment wins" {
  reader = with_habits(Habits { seconds_between_looks: 180 })
  step = heat(:saucepan, :high, :sign(:steaming))
  expect finish_of(step).1 < 174
  expect finish_of(limited(step, 2.9), reader) == (:timed_out, 174)
  expect finish_of(limited(step, each(3, 3.1)), reader) == (:done, 180)
}

test "a limit doesn't lengthen the night, but may end with it" {
  step = limited(rest(:saucepan, :sign(:golden)), 240)
  expect finish_of(step) == (:timed_out, 4 * 60 * 60)
  expect finish_of(step, begun_at: 3) == (:cut_short, 4 * 60 * 60 - 3)
}
