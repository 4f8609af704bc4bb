// Checks that the slowest known revision is cooked on a slow machine, and holds up nobody else.
// Valgrind stands in for that machine, since it runs the server on one core at under half speed.
import exec
import io
import settings
import tasks
import ./serving { Failure, Receipt, Recipe }

// Baking leaves four vessels with so little water that some processors are slow to do sums on it.
// The fallbacks then send the cooks five ways, and each way has its own trials.
const slow_cake: Str = embed "recipes/slow_cake.json"

const plain_flour: Str = embed "recipes/plain_flour.json"
const new_cake = `{"title":"Cake","dish":"butter_cake"}`

fn main() {
  program = settings.path("PROGRAM") else panic("PROGRAM isn't set")
  slowed: exec.Command = "valgrind -q --tool=none --fair-sched=yes {exec.any_argument(program)}"
  exec.check_exists(slowed) catch _ {
    skip_file = settings.path("SKIP_FILE") else panic("SKIP_FILE isn't set")
    return io.save(skip_file, "valgrind isn't installed")
  }

  var server = serving.start(slowed)
  (ann, bo) = (serving.sign_up("ann"), serving.sign_up("bo"))
  id = ann.post_json<Recipe>("/recipes", new_cake).id
  _ = ann.post_json<Receipt>("/recipes/{id}/revisions", slow_cake)

  results = serving.wait_for_results(ann, id, 1, most: 5m)
  if results.count(own => not own.failures.is_empty()) != 12 { panic("twelve cooks should fail") }
  too_dark = Failure { problem: "too dark (browning 86.9, wanted 20 to 45)", step: 27 }
  if results[0].failures.size != 9 or not results[0].failures.has(too_dark) {
    panic("agnes has the wrong failures")
  }

  // Bo doesn't wait for any of Ann's to finish. This runs at full speed, since Valgrind makes all
  // of the server's threads wait for each other.
  _ = exec.stop(server, :kill, 0s)
  server = serving.start(serving.program())
  for _ in 0..20 {
    _ = ann.post_json<Receipt>("/recipes/{id}/revisions", slow_cake)
  }

  _ = tasks.sleep(1s)
  own = bo.post_json<Recipe>("/recipes", new_cake).id
  _ = bo.post_json<Receipt>("/recipes/{own}/revisions", plain_flour)
  _ = serving.wait_for_results(bo, own, 1, most: 5s)
  _ = exec.stop(server, :kill, 0s)
}
