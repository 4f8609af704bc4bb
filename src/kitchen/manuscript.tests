import /src/cookbook
import ./cooks { dozen, test_kitchen }
import ./writing { add, cook_named, heat, method_of, with_fallback }

fn cooks_who_fall_back(manuscript: Manuscript) -> List<Text> {
  dozen
    .filter(cook => manuscript.way_in(cook.kitchen).places.any(place => place.fallback is not none))
    .map(cook => "{cook.name}")
}

test "only a cook who lacks what a step needs takes its fallback" {
  expect cooks_who_fall_back(cookbook.rice_with_no_lid()) == ["chidi", "lowell"]
  expect cooks_who_fall_back(cookbook.caramel_with_no_skillet()) == ["chidi", "hana"]

  eight = cooks_who_fall_back(cookbook.custard_with_no_thermometer([cookbook.until_it_coats]))
  expect eight.join(" ") == "bruno chidi dolores fern gustav hana jasper lowell"
}

test "lacking any one thing that the step needs is enough" {
  covered = heat(:skillet, :low, :minutes(1), covered: true)
  manuscript = with_fallback(plain(method_of([salt, covered], :bowl)), 2, [salt])
  expect cooks_who_fall_back(manuscript) == ["chidi", "hana", "lowell"]
}

const salt = add(1, :g, :salt, :bowl)

test "a way has the fallback in its step's place, then goes on, and has the whole list" {
  manuscript = cookbook.rice_with_no_lid()
  way = manuscript.way_in(cook_named("chidi").kitchen)
  expect way.places[4..] == [
    Place { step: 5 },
    Place { step: 6, fallback: 1 },
    Place { step: 6, fallback: 2 },
    Place { step: 7 },
  ]

  expect way.method.steps[5] == add(0.25, :cup, :water, :saucepan)
  expect way.method.steps[7] == manuscript.steps[6].step.value
  expect manuscript.way_in(test_kitchen.kitchen).method.ingredients == manuscript.ingredients
}

test "with no fallbacks, every way is the method, and the JSON is the same" (method: Method) {
  for cook in dozen { expect plain(method).way_in(cook.kitchen).method == method }
  expect json.encode(plain(method)) == json.encode(method)
}

const stirring = `{"action":"stir","vessel":"skillet","until":{"sign":"cool"},"at_most":2.5}`
const whisking = `{"action":"whisk","vessel":"bowl","until":{"minutes":2}}`

fn or_else(step: Str, fallback: Str) -> Text {
  step[..step.size - 1] + `,"otherwise":` + fallback + "}"
}

test "a fallback reads back as it was written" {
  sent = or_else(stirring, "[{stirring},{stirring}]")
  read_back = json.encode(json.decode_strict<Instruction>(sent))
  expect json.normalize(read_back) == json.normalize(sent)
}

test "a fallback can't be empty, inside another, or on a step that anyone can do" {
  sent = each(
    or_else(stirring, "[]"),
    or_else(stirring, "null"),
    or_else(stirring, "[{or_else(stirring, "[{whisking}]")}]"),
    or_else(whisking, "[{stirring}]"),
  )

  expect json.decode_strict<Instruction>(sent) fails json.Error { .. }
}

// One of the steps has a fallback of two more.
fn with_steps(count: Int) -> Manuscript? {
  steps = "{whisking},".repeat(count - 1) + or_else(stirring, "[{whisking},{whisking}]")
  listed = `{"ingredients":[{"ingredient":"salt","amount":1,"unit":"g"}]`
  json.try_decode<Manuscript>(listed + `,"serve":"bowl","steps":[` + steps + "]}")
}

test "a fallback's steps count toward the thirty" {
  expect with_steps(28) is not none
  expect with_steps(29) is none
}
