import ./writing { add, heat, limited, pour, rest, whisk }

test "steps are read from JSON" {
  expect json.decode<Step>(
    `{"action":"add","ingredient":"milk","amount":1.5,"unit":"cup","to":"bowl"}`
  ) == add(1.5, :cup, :milk, :bowl)
  expect json.decode<Step>(
    `{"action":"heat","vessel":"skillet","flame":"low","until":{"sign":"golden"}}`
  ) == heat(:skillet, :low, :sign(:golden))
}

fn resting_until(ending: Str) -> Step? {
  json.try_decode<Step>(`{"action":"rest","vessel":"tin","until":` + ending + "}")
}

test "a step ends in just one way" {
  expect resting_until(`{"minutes":2.5}`) == rest(:tin, :minutes(2.5))
  expect resting_until(
    each(`{}`, `{"minutes":0}`, `{"minutes":241}`, `{"minutes":1,"sign":"thick"}`)
  ) is none
}

test "a limit has the range and precision of set minutes" {
  expect resting_until(`{"sign":"cool"},"at_most":0.1`) == limited(rest(:tin, :sign(:cool)), 0.1)
  expect resting_until(`{"celsius":40},"at_most":240`) == limited(rest(:tin, :celsius(40)), 240)
  expect resting_until(`{"sign":"cool"},"at_most":` + each("0", "0.25", "240.1", "null")) is none
}

test "only a step that ends at a sign or a temperature may have a limit" {
  step = each(
    `"action":"add","ingredient":"milk","amount":1,"unit":"cup","to":"bowl"}`,
    `"action":"pour","from":"bowl","to":"tin"}`,
    `"action":"stir","vessel":"bowl","until":{"minutes":2}}`,
    `"action":"heat","vessel":"skillet","flame":"low","until":{"minutes":2}}`,
    `"action":"bake","celsius":180,"until":{"minutes":2}}`,
  )

  _ = json.decode_strict<Step>("\{" + step)
  expect json.decode_strict<Step>(`{"at_most":5,` + step) fails json.Error { .. }
}

fn needs_of(step: Step) -> List<Equipment> { Equipment.all.filter(piece => step.needs(piece)) }

test "a step needs the equipment that it names" {
  expect needs_of(heat(:skillet, :low, :celsius(80), covered: true))
    == [:thermometer, :lid, :skillet]
  expect needs_of(rest(:tin, :celsius(30))) == [:thermometer]
  expect needs_of(each(pour(:skillet, :tin), pour(:tin, :skillet), add(1, :g, :salt, :skillet)))
    == [:skillet]
  expect needs_of(each(whisk(:bowl, :sign(:fluffy)), add(1, :g, :salt, :bowl))).is_empty()
}
