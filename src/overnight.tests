import ./cookbook
import ./kitchen/manuscript
import ./state { Recipe, Revision }

const first = CookingJob { editor: "ann", recipe: "0", number: 1 }
const rice = manuscript.plain(cookbook.reliable(:rice))

// As an earlier release left a revision whose job was queued, with no row in `waiting`.
fn with_rice() -> State {
  var state = State {}
  state.recipes.put(("ann", "0"), Private("ann", Recipe { title: "Rice", dish: :rice }))
  state.revisions.put(
    first.key(),
    Private("ann", Revision { manuscript: rice, night: Moment.epoch() }),
  )
  state
}

fn file_for_ann(edit state: State, tested: Tested) {
  file(edit state, saved_state.fake_tx("ann", Moment.epoch()), first, tested)
}

test "the first job to finish files its report, and a second changes nothing" {
  var state = with_rice()
  for _ in 0..2 { file_for_ann(edit state, Tested(:rice, rice)) }
  expect state.reports.get(first.key()) == Private("ann", report.try_out(:rice, rice))
}

test "nothing is filed for a recipe that was deleted meanwhile" {
  var state = with_rice()
  state.remove_recipe(("ann", "0"))
  file_for_ann(edit state, Tested(:rice, rice))
  expect not state.reports.has(first.key())
}

// A rollback leaves this, since the earlier release files a report and doesn't touch `waiting`.
test "a revision that's waiting though it has a report isn't sent to the cooks again" {
  var state = with_rice()
  earlier = Private("ann", report.Report { results: [], edition: :first })
  state.reports.put(first.key(), earlier)
  state.waiting.put(first.key(), Moment.epoch())

  file_for_ann(edit state, Tested(:rice, rice))
  expect not state.waiting.has(first.key())
  expect state.reports.get(first.key()) == earlier
}

test "a job that an earlier release queued is still in this queue, and can be read" {
  expect CookingJobs.name == "trials"
  expect json.decode_saved<CookingJob>(`{"editor":"ann","recipe":"0","number":1}`) == first
}
