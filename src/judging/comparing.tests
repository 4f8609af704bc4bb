import /src/cookbook
import /src/dishes { Dish }
import /src/kitchen/manuscript { plain }
import /src/kitchen/method { Step }
import /src/kitchen/writing { add, method_of, pour, preheat, stir, whisk }
import ./blame
import ./drawing { wandering }
import ./fall_model
import ./findings { report_on, shown }
import ./report { Finding }
import ./wording

// Ines's one failure, if the finished sauce stands during these steps.
fn cold_sauce(meanwhile: List<Step>) -> Finding {
  night =
    report_on(:white_sauce, method_of(cookbook.reliable(:white_sauce).steps + meanwhile, :saucepan))
  [finding] = night.results[8].failures else panic("she has one failure")
  expect finding.problem.starts_with("too cold") and finding.cause is :kitchen
  finding
}

test "a sauce that goes cold while the cook is busy with something else is mentioned" {
  whisking = cold_sauce([
    add(2, :tbsp, :cream, :bowl),
    whisk(:bowl, :minutes(12)),
    pour(:bowl, :saucepan),
    stir(:saucepan, :sign(:smooth)),
  ])

  whisked = "spent 12 min, leaving the bowl at 20°C with airiness 19, and the saucepan at"
  expect whisking.step == 10
    and whisking.explanation
      == "The cook {whisked} 60°C. From the same start, the test kitchen {whisked} 71.3°C, "
        + "and avoided this."

  preheating = cold_sauce([preheat(180, :minutes(15))])
  waited = "spent 15 min, with the oven reaching 180°C, leaving the saucepan at"
  expect preheating.step == 9
    and preheating.explanation
      == "The cook {waited} 55.3°C. From the same start, the test kitchen {waited} 67.1°C, "
        + "and avoided this."
}

// As in "the tin at 40°C with browning 12". The temperature isn't given twice.
fn mention(vessel: Vessel, food: Mixture, quality: Quality) -> Text {
  warmth = "the {vessel.name} at {shown(food.reading(:temperature), :temperature)}"
  if quality is :temperature { return warmth }
  "{warmth} with {quality.name} {shown(food.reading(quality), quality)}"
}

test "both halves of a kitchen's explanation give each other part of the dish that differs" (
  dish: Dish,
) {
  set_time_limit(120s)
  for _ in 0..5 {
    method = wandering(dish)
    way = plain(method).way_in(cooks.test_kitchen.kitchen)
    for cook in cooks.dozen {
      attempt = cooking.follow(method, cook)
      for failure in blame.failures(dish, way, cook.kitchen, attempt, []) {
        if failure.reason is not :quirk(_) { continue }
        quality = if failure.fault is :missed(miss) {
          miss.target.quality
        } else {
          Quality.temperature
        }

        why = wording.explanation(failure, method, attempt.stages)
        (first, second) = why.cut_text("From the same start")

        step = method.steps[failure.step - 1]
        own = attempt.stages[failure.step].bench
        other = cooking.perform(step, cooks.test_kitchen, attempt.stages[failure.step - 1]).bench
        for vessel in Vessel.all {
          if step.vessel() == vessel { continue }
          (left, would_leave) = (own.contents(vessel), other.contents(vessel))
          halves = (mention(vessel, left, quality), mention(vessel, would_leave, quality))
          is_part = fall_model.gets_served(vessel, method.steps[failure.step..], method.serve)
            and max(left.makeup.weight(), would_leave.makeup.weight()) >= 0.005
          if is_part and halves.0 != halves.1 {
            expect first.contains(halves.0) and second?.contains(halves.1) == true
          } else {
            expect not why.contains("the {vessel.name} at")
          }
        }
      }
    }
  }
}
