fn measured_by(name: Str, portion: Portion) -> Int {
  cook = dozen.first_where(cook => cook.name == name) else panic("no such cook")
  cook.measure(portion)
}

expect Set.of(dozen.map(cook => copy cook.name)).size == 12

test "a cup is as full as the cook's habit makes it" {
  flour = Portion { ingredient: :flour, amount: 1, unit: :cup }
  expect measured_by("agnes", flour) == 124_800
  expect measured_by("bruno", flour) == 143_520
  expect measured_by("dolores", flour) == 114_816
  expect measured_by("kavya", Portion { ingredient: :water, amount: 1, unit: :cup }) == 211_200
}

test "grams are exact on scales, and twice as far out as a cup without them" {
  flour = Portion { ingredient: :flour, amount: 100, unit: :g }
  expect measured_by("dolores", flour) == 100_000
  expect measured_by("fern", flour) == 72_000
}

test "everyone can count eggs" {
  expect each(dozen).measure(Portion { ingredient: :egg, amount: 2, unit: :whole }) == 100_000
}

test "the test kitchen has everything, and measures exactly" (portion: Portion) {
  expect Equipment.all.all(piece => test_kitchen.kitchen.equipment.has(piece))
  expect test_kitchen.measure(portion) == portion.weight()
}
