import ./writing { cook_named }

expect Set.of(dozen.map(cook => copy cook.name)).size == 12

test "a cup is as full as the cook's habit makes it" {
  flour = Portion { ingredient: :flour, amount: 1, unit: :cup }
  expect cook_named("agnes").measure(flour) == 124_800
  expect cook_named("bruno").measure(flour) == 143_520
  expect cook_named("dolores").measure(flour) == 114_816
  expect cook_named("kavya").measure(Portion { ingredient: :water, amount: 1, unit: :cup })
    == 211_200
}

test "grams are exact on scales, and twice as far out as a cup without them" {
  flour = Portion { ingredient: :flour, amount: 100, unit: :g }
  expect cook_named("dolores").measure(flour) == 100_000
  expect cook_named("fern").measure(flour) == 72_000
}

test "everyone can count eggs" {
  expect each(dozen).measure(Portion { ingredient: :egg, amount: 2, unit: :whole }) == 100_000
}

test "the test kitchen has everything, and measures exactly" (portion: Portion) {
  expect Equipment.all.all(piece => test_kitchen.kitchen.equipment.has(piece))
  expect test_kitchen.measure(portion) == portion.weight()
}
