test "a cook gets what they ask for until the box is empty" {
  sugar = Portion { ingredient: :sugar, amount: 50, unit: :g }
  var pantry = Pantry([sugar, sugar])
  expect pantry.draw(:sugar, 60_000) == 60_000
  expect pantry.draw(:sugar, 60_000) == 40_000
  expect pantry.draw(:sugar, 1) == 0
}

test "what isn't listed isn't there" {
  var pantry = Pantry([])
  expect pantry.draw(each(Ingredient.all), 1_000) == 0
}
