import /src/cookbook
import /src/kitchen/method { Step }
import /src/kitchen/writing { add, heat, method_of, rest }

fn first_slips(dish: Dish) -> Text {
  failed = try_out(dish, cookbook.first_draft(dish)).results.filter(own => not own.succeeded)
  failed.map(own => "{own.cook} {own.failures[0].step}").join(", ")
}

// If this fails, the cooks or the physics have changed, and so a revision that's handed in after
// the release could do better or worse than the one before for reasons that aren't the editor's.
test "the cooks treat the first drafts as they always have" {
  expect first_slips(:white_sauce) == "dolores 7, fern 3, hana 7, kavya 7"
  expect first_slips(:custard) == "bruno 4, dolores 4, emeka 4, fern 4, hana 4, kavya 4, lowell 4"
  expect first_slips(:rice) == "chidi 6, dolores 5, fern 1, hana 5, lowell 6"
  expect first_slips(:caramel) == "bruno 2, chidi 2, dolores 2, emeka 2, hana 2, kavya 2, lowell 2"
  expect first_slips(:butter_cake)
    == "chidi 8, dolores 11, emeka 11, fern 8, gustav 11, hana 11, ines 11, jasper 11, lowell 8"
}

test "a cook's failure is set beside what the test kitchen would have done" {
  fern = try_out(:rice, cookbook.first_draft(:rice)).results[5]
  expect fern.served?.get("water") == 72.8
  expect fern.failures == [
    Finding {
      problem: "too wet (water 72.8%, wanted 55 to 72%)",
      step: 1,
      cause: :kitchen,
      explanation: "The cook added 160.99 g of rice to the saucepan. From the same start, "
        + "the test kitchen added 187.2 g of rice to the saucepan, and avoided this.",
    },
  ]

  lumps = try_out(:butter_cake, cookbook.first_draft(:butter_cake)).results[5].failures[0]
  expect lumps.explanation.starts_with(
    "The cook spent 57 s, leaving the bowl at 20°C with streaks 7 "
  )
}

test "a cook who stops early serves nothing" {
  chidi = try_out(:rice, cookbook.first_draft(:rice)).results[2]
  expect chidi.served is none and chidi.failures[0].problem == "stopped for want of a lid"

  agnes = try_out(:rice, cookbook.rice([rest(:saucepan, :sign(:golden))])).results[0]
  expect agnes.served is none and agnes.failures[0].cause == :recipe
}

test "the method's own fault shows how the step moved the dish" {
  agnes = try_out(:rice, cookbook.rice([heat(:saucepan, :high, :sign(:golden))])).results[0]
  expect agnes.failures[0].explanation.contains("took the dish's weight from 574.2 g to 167.7 g")
}

test "whatever the steps, each failure is explained" (
  dish: Dish,
  steps: List<Step>,
  serve: method.Vessel,
  who: u8,
) {
  set_time_limit(120s)
  written = method_of([add(1, :cup, :milk, serve)] + steps.first_items(9), serve)
  own = result_for(dish, written, cooks.dozen[Int(who) % 12])
  expect own.failures.all(
    finding => not finding.problem.is_empty() and finding.explanation.ends_with(".")
  )
}
