import ./writing { add, heat, pour, rest, whisk }

test "steps are read from JSON" {
  expect json.decode<Step>(
    `{"action":"add","ingredient":"milk","amount":1.5,"unit":"cup","to":"bowl"}`
  ) == add(1.5, :cup, :milk, :bowl)
  expect json.decode<Step>(
    `{"action":"heat","vessel":"skillet","flame":"low","until":{"sign":"golden"}}`
  ) == heat(:skillet, :low, :sign(:golden))
}

fn resting_until(ending: Str) -> Step? {
  json.try_decode<Step>(`{"action":"rest","vessel":"tin","until":` + ending + "}")
}

test "a step ends in just one way" {
  expect resting_until(`{"minutes":2.5}`) == rest(:tin, :minutes(2.5))
  expect resting_until(
    each(`{}`, `{"minutes":0}`, `{"minutes":241}`, `{"minutes":1,"sign":"thick"}`)
  ) is none
}

fn needs_of(step: Step) -> List<Equipment> { Equipment.all.filter(piece => step.needs(piece)) }

test "a step needs the equipment that it names" {
  expect needs_of(heat(:skillet, :low, :celsius(80), covered: true))
    == [:thermometer, :lid, :skillet]
  expect needs_of(rest(:tin, :celsius(30))) == [:thermometer]
  expect needs_of(each(pour(:skillet, :tin), pour(:tin, :skillet), add(1, :g, :salt, :skillet)))
    == [:skillet]
  expect needs_of(each(whisk(:bowl, :sign(:fluffy)), add(1, :g, :salt, :bowl))).is_empty()
}
