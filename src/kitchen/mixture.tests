test "an ingredient's parts add up to its weight" {
  expect Mixture.of(each(Ingredient.all), 1000.0).reading(:weight) == 1000
}

test "mixing adds up weights, evens out heat and leaves streaks" {
  hot = Mixture { ..Mixture.of(:water, 300.0), celsius: 100.0 }
  both = hot.plus(Mixture.of(:water, 100.0))
  expect both.reading(:weight) == 400
  expect both.reading(:temperature) == 80
  expect both.reading(:streaks) == 100
}

test "shares are of the whole mixture" {
  sweet_milk = Mixture.of(:milk, 300.0).plus(Mixture.of(:sugar, 100.0))
  expect sweet_milk.reading(:sugar) == 25
  expect sweet_milk.reading(:water) == 66
}

test "adding nothing changes nothing" {
  milk = Mixture.of(:milk, 300.0)
  expect milk.plus(Mixture.of(:flour, 0.0)) == milk
  expect Mixture {}.plus(milk) == milk
}

test "an empty vessel can be read" {
  quality = each(Quality.all)
  expect Mixture {}.reading(quality) == if quality is :temperature { 20 } else { 0 }
}

test "a speck reads as nothing but its temperature, and 0.005 g is no speck" {
  (ingredient, quality) = (each(Ingredient.all), each(Quality.all))
  left = Mixture { ..Mixture.of(ingredient, 0.0049), celsius: 409.0, unmixed: 1.0 }
  expect left.reading(quality) == if quality is :temperature { 409 } else { 0 }
  expect not left.is_empty() and not Mixture.of(ingredient, 0.005).reads_as_empty()
}
