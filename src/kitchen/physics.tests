import ./ingredients { Ingredient }
import ./mixture { Quality }

const pan = Cookware { area: 0.025, heat_capacity: 450.0 }
const unstirred = Conditions { station: :hob(480.0) }
const stirred = Conditions { station: :hob(480.0), beating: 1.0 }

fn after(minutes: Int, conditions: Conditions, start: Mixture) -> Mixture {
  var food = start
  for _ in 0..minutes * 60 / tick_seconds { advance(edit food, pan, conditions) }
  food
}

fn mix(parts: [(Ingredient, Grams)]) -> Mixture {
  var food = Mixture {}
  for (ingredient, grams) in parts { food = food.plus(Mixture.of(ingredient, F64(grams))) }
  food
}

test "water boils away at 100°C, and more slowly under a lid" {
  water = mix([(:water, 500)])
  open = after(20, unstirred, water)
  covered = after(20, Conditions { ..unstirred, is_covered: true }, water)
  expect 99 <= open.reading(:temperature) <= 100
  expect 300 < open.reading(:weight) < covered.reading(:weight) < 500
  expect after(90, unstirred, water).is_empty()
}

test "sugar browns only once its water has gone" {
  syrup = mix([(:sugar, 200), (:water, 60)])
  expect after(5, unstirred, syrup).reading(:browning) == 0
  expect after(15, unstirred, syrup).reading(:browning) > 50
}

test "flour thickens milk, and scorches unless it's stirred" {
  sauce = mix([(:milk, 500), (:flour, 40)])
  expect sauce.reading(:thickness) < 15
  expect after(12, stirred, sauce).reading(:thickness) > 45
  expect after(12, stirred, sauce).reading(:scorching) == 0
  expect after(12, unstirred, sauce).reading(:scorching) > 5
}

test "flour goes lumpy in hot milk, but not in cold" {
  (milk, flour) = (mix([(:milk, 500)]), mix([(:flour, 40)]))
  expect after(10, stirred, milk.plus(flour)).reading(:lumps) < 1
  expect after(10, stirred, after(7, stirred, milk).plus(flour)).reading(:lumps) > 30
}

test "egg sets, and then curdles" {
  custard = mix([(:milk, 500), (:egg, 150)])
  expect after(7, stirred, custard).reading(:temperature) == 83.4
  expect after(7, stirred, custard).reading(:doneness) > 50
  expect after(7, stirred, custard).reading(:curdling) < 5
  expect after(14, stirred, custard).reading(:curdling) > 50
}

test "butter holds air unless it has melted" {
  (butter, whisked) = (mix([(:butter, 200)]), Conditions { beating: 4.0 })
  expect after(3, whisked, butter).reading(:airiness) > 20
  expect after(3, whisked, Mixture { ..butter, celsius: 60.0 }).reading(:airiness) == 0
}

type Grams = Int where 1 <= it <= 2_000
type Spell = Int where 0 <= it <= 60

const extremes: List<Conditions> = [
  Conditions {},
  Conditions { beating: 4.0 },
  Conditions { station: :hob(1_700.0) },
  Conditions { station: :hob(1_700.0), is_covered: true },
  Conditions { station: :hob(110.0), beating: 1.0 },
  Conditions { station: :oven(300.0) },
]

test "cooking takes away only water, and every level stays on its scale" (
  parts: List<(Ingredient, Grams)>,
  spells: [(u8, Spell); 3],
) {
  var food = mix(parts)
  for (choice, minutes) in spells {
    before = food.makeup
    food = after(minutes, extremes[Int(choice) % extremes.size], food)
    expect 0.0 <= food.makeup.water <= before.water
    expect mixture.Makeup { ..food.makeup, water: before.water } == before
    expect 20 <= food.reading(:temperature) <= 450
    for quality in Quality.all {
      if quality is not :weight | :temperature { expect 0 <= food.reading(quality) <= 100 }
    }
  }
}
