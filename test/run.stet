// Checks the built server, for what a simulation can't show: real sockets, files and time.
import exec
import json { Json }
import unix
import ./serving { Receipt, Recipe, program, start, wait_for_results }

data Entry { step: Int, short_by: F64? = none, timed_out: Bool = false }
data Diaries is Json { diaries: Map<Text, List<Entry>> }

// The most work that a method can be: thirty steps, which fill every vessel and then take all
// night. Every cook fails, so the test kitchen does that night again from each of their steps.
const largest: Str = embed "recipes/largest.json"

// With a fallback for each tool, the cooks go five different ways, and each way has its own trials.
const most_ways: Str = embed "recipes/most_ways.json"

fn main() {
  var server = start(program())
  api = serving.sign_up("ann")
  id = api.post_json<Recipe>("/recipes", `{"title":"Too much cake","dish":"butter_cake"}`).id

  // With 500 cups, every amount can also be multiplied by every factor, which makes 236 trials.
  most_trials = largest.replace("2000", "500")
  for revision in [largest, most_trials, most_ways] {
    _ = api.post_json<Receipt>("/recipes/{id}/revisions", revision)
  }

  // The revisions are really on the disk, and then so are their results.
  _ = exec.stop(server, :kill, 0s)
  server = start(program())
  results = wait_for_results(api, id, 1)
  if results.count(own => not own.failures.is_empty()) != 12 { panic("twelve cooks should fail") }
  for number in 2..=3 {
    if wait_for_results(api, id, number).size != 12 { panic("a result is missing") }
  }

  _ = exec.stop(server, :kill, 0s)
  server = start(program())
  if serving.results(api, id, 1) != results { panic("the results are lost") }

  diaries = api.get_json<Diaries>("/recipes/{id}/revisions/1/diaries").diaries
  for own in results {
    // These two have no skillet, and stop before the fourth step.
    steps = if own.cook == "chidi" or own.cook == "hana" { 3 } else { 30 }
    if diaries.get(own.cook)?.size != steps { panic("a diary is missing steps") }
  }

  // Bruno has heaped four lots of flour by 15%, so he lacks 1,200 cups of the fifth.
  if diaries["bruno"][24].short_by != some(149_760.0) { panic("bruno should run out of flour") }

  // Everyone has a way to the last step, and waits there until its limit.
  for _, diary in api.get_json<Diaries>("/recipes/{id}/revisions/3/diaries").diaries {
    if diary.last() != Entry { step: 27, timed_out: true } { panic("a cook didn't go their way") }
  }

  // On Windows, :term is a kill.
  stopped = exec.stop(server, :term, 10s)
  if stopped is not :exited(0) and Process.system() is not :windows {
    panic("the server didn't stop cleanly")
  }
}
