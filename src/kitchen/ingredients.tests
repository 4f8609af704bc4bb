fn weight_of(amount: Amount, unit: Unit, ingredient: Ingredient) -> Int {
  Portion { ingredient, amount, unit }.weight()
}

expect weight_of(0.01, :g, :salt) == 10
expect weight_of(1, :cup, :flour) == 124_800
expect weight_of(0.5, :cup, :water) == 120_000
expect weight_of(2, :whole, :egg) == 100_000

test "spoons and cups convert exactly" {
  ingredient = each(Ingredient.all)
  expect weight_of(3, :tsp, ingredient) == weight_of(1, :tbsp, ingredient)
  expect weight_of(4, :tbsp, ingredient) == weight_of(0.25, :cup, ingredient)
}

test "a portion that means nothing can't be read" {
  expect json.try_decode<Portion>(`{"ingredient":"egg","amount":1,"unit":"whole"}`) is not none
  expect json.try_decode<Portion>(`{"ingredient":"milk","amount":1,"unit":"whole"}`) is none
  expect json.try_decode<Portion>(`{"ingredient":"milk","amount":0,"unit":"g"}`) is none
  expect json.try_decode<Portion>(`{"ingredient":"milk","amount":-5,"unit":"g"}`) is none
}
