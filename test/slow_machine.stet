// Checks that the slowest known revision is cooked on a slow machine, and holds up nobody else.
// Valgrind stands in for that machine, since it runs the server on one core at under half speed.
import exec
import io
import settings
import tasks
import ./serving { Failure, Receipt, Recipe }

fn portion(grams: Str, ingredient: Str) -> Text {
  `"amount":` + grams + `,"unit":"g","ingredient":"` + ingredient + `"`
}

fn add_to_tin(what: Str) -> Text { `{"action":"add","to":"tin",` + what + "}," }

fn bake(celsius: Int, minutes: Str) -> Text {
  `{"action":"bake","celsius":` + "{celsius}" + `,"until":{"minutes":` + minutes + "}}"
}

fn or_rest(minutes: Str) -> Text {
  `,"otherwise":[{"action":"rest","vessel":"bowl","until":{"minutes":` + minutes + "}}]},"
}

// Baking leaves four vessels with so little water that some processors are slow to do sums on it.
// The fallbacks then send the cooks five ways, and each way has its own trials.
fn slow_cake() -> Text {
  (flour, sugar, pinch) = (portion("0.56", "flour"), portion("100", "sugar"), portion("1", "sugar"))
  var steps = ""
  for vessel in ["bowl", "small_bowl", "saucepan", "tin"] {
    minutes = if vessel == "bowl" { "17.6" } else { "15.6" }
    steps += "{add_to_tin(flour)}{bake(104, minutes)},{add_to_tin(sugar)}"
    if vessel != "tin" {
      steps += `{"action":"pour","from":"tin","to":"` + vessel + `"},`
    }
  }

  steps += `{"action":"add","to":"skillet",` + pinch + or_rest("0.5")
  steps += `{"action":"rest","vessel":"bowl","until":{"celsius":200},"at_most":1` + or_rest("0.6")
  steps += `{"action":"heat","vessel":"saucepan","flame":"low","covered":true,`
  steps += `"until":{"minutes":0.1}` + or_rest("0.7")
  steps += add_to_tin(pinch).repeat(8) + bake(140, "174")

  listed = "\{{portion("2.24", "flour")}},\{{portion("409", "sugar")}}"
  `{"ingredients":[` + listed + `],"steps":[` + steps + `],"serve":"tin"}`
}

fn plain_flour() -> Text {
  flour = portion("100", "flour")
  steps = add_to_tin(flour) + bake(140, "1")
  `{"ingredients":[{` + flour + `}],"steps":[` + steps + `],"serve":"tin"}`
}

const new_cake = `{"title":"Cake","dish":"butter_cake"}`

fn main() {
  program = settings.path("PROGRAM") else panic("PROGRAM isn't set")
  slowed: exec.Command = "valgrind -q --tool=none --fair-sched=yes {exec.any_argument(program)}"
  exec.check_exists(slowed) catch _ {
    skip_file = settings.path("SKIP_FILE") else panic("SKIP_FILE isn't set")
    return io.save(skip_file, "valgrind isn't installed")
  }

  var server = serving.start(slowed)
  (ann, bo) = (serving.sign_up("ann"), serving.sign_up("bo"))
  id = ann.post_json<Recipe>("/recipes", new_cake).id
  _ = ann.post_json<Receipt>("/recipes/{id}/revisions", slow_cake())

  results = serving.wait_for_results(ann, id, 1, most: 5m)
  if results.count(own => not own.failures.is_empty()) != 12 { panic("twelve cooks should fail") }
  too_dark = Failure { problem: "too dark (browning 86.9, wanted 20 to 45)", step: 27 }
  if results[0].failures.size != 9 or not results[0].failures.has(too_dark) {
    panic("agnes has the wrong failures")
  }

  // Bo doesn't wait for any of Ann's to finish. This runs at full speed, since Valgrind makes all
  // of the server's threads wait for each other.
  _ = exec.stop(server, :kill, 0s)
  server = serving.start(serving.program())
  for _ in 0..20 {
    _ = ann.post_json<Receipt>("/recipes/{id}/revisions", slow_cake())
  }

  _ = tasks.sleep(1s)
  own = bo.post_json<Recipe>("/recipes", new_cake).id
  _ = bo.post_json<Receipt>("/recipes/{own}/revisions", plain_flour())
  _ = serving.wait_for_results(bo, own, 1, most: 5s)
  _ = exec.stop(server, :kill, 0s)
}
