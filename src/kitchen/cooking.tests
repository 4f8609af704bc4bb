import ./cooks { dozen, test_kitchen }
import ./ingredients { Portion }
import ./method { Vessel }
import ./writing { add, cook_named, heat, method_of, pour, rest }

fn weights_added(attempt: Attempt) -> List<Int> {
  attempt.stages.filter_map(stage => Int((try stage.added).weight))
}

test "a cook who heaps the first cup runs short of the second" {
  method = method_of([add(1, :cup, :sugar, :bowl), add(1, :cup, :sugar, :tin)], :bowl)
  expect weights_added(follow(method, test_kitchen)) == [201_600, 201_600]
  expect weights_added(follow(method, cook_named("bruno"))) == [231_840, 171_360]
}

test "what's listed but never called for stays in the pantry" {
  method = Method {
    ingredients: [
      Portion { ingredient: :salt, amount: 5, unit: :g },
      Portion { ingredient: :milk, amount: 500, unit: :g },
    ],
    steps: [add(100, :g, :milk, :bowl), pour(:bowl, :tin)],
    serve: :tin,
  }

  bench = follow(method, test_kitchen).last_bench()
  expect bench.contents(:tin) == Mixture.of(:milk, 100.0) and bench.contents(:bowl).is_empty()
}

test "a cook stops at a step that their kitchen isn't equipped for" {
  (step, piece) = each(
    (heat(:saucepan, :low, :minutes(1), covered: true), Equipment.lid),
    (heat(:saucepan, :low, :celsius(60)), Equipment.thermometer),
    (pour(:saucepan, :skillet), Equipment.skillet),
  )

  method = method_of([add(1, :cup, :milk, :saucepan), step, add(1, :g, :salt, :bowl)], :bowl)
  attempt = follow(method, cook_named("chidi"))
  expect attempt.ending == :lacked(piece) and attempt.stages.size == 2
  expect follow(method, cook_named("emeka")).ending == :served
}

test "a cook who is still waiting when the night ends does no more steps" {
  steps: List<Step> = [
    add(1, :cup, :milk, :bowl),
    rest(:bowl, :sign(:golden)),
    add(1, :g, :salt, :bowl),
  ]
  attempt = follow(method_of(steps, :bowl), test_kitchen)
  expect attempt.ending == :out_of_time and weights_added(attempt).size == 1
}

fn solids(food: Mixture) -> F64 { food.makeup.weight() - food.makeup.water }

// The claims follow the water a step at a time, and this adds it up over a whole method.
test "the vessels hold just what left the pantry, less the water that has gone" (
  steps: List<Step>,
  who: u8,
) {
  method = method_of([add(1, :cup, :milk, :saucepan)] + steps.first_items(29), :saucepan)
  var drawn = Mixture {}
  for stage in follow(method, dozen[Int(who) % 12]).stages {
    if stage.added is some(added) {
      drawn = drawn.plus(Mixture.of(added.ingredient, F64(added.weight) / 1000.0))
    }

    var held = Mixture {}
    for vessel in Vessel.all { held = held.plus(stage.bench.contents(vessel)) }
    expect (solids(held) - solids(drawn)).abs() < 0.0001
    expect held.makeup.water < drawn.makeup.water + 0.0001
  }
}
