// The night's work. When a revision's night comes it joins a queue, in which editors take turns.
// The cooking itself happens outside any change, so that it holds up nobody's writes.
import cores
import error
import json { Json }
import tasks
import server/http
import server/jobs
import server/private_rows { Private }
import server/saved_state { Operator, Tx }
import ./access
import ./judging/report { Tested }
import ./state { database, RevisionKey, State }

// A revision stays in `waiting` until its report is filed. So if the queue gives up on its job, as
// it does after three days of failures, the revision is sent again.
const resend_after = 96h

data Trial { editor: Text, recipe: Text, number: Int }
Trial is Json { is_saved = true }

fn Trial.key(self) -> RevisionKey { (@editor, @recipe, @number) }

data Trials {}

Trials is jobs.Queue {
  name = "trials"
  Value = Trial
}

// The limits on a revision already bound the work of cooking it, so a try takes as long as this
// machine needs.
const unhurried = jobs.Options {
  try_timeout: forever,
  limits: tasks.Limits { cpu: :total(forever) },
}

pub fn add_work(edit router: http.Router<Text>) {
  database.background(
    edit router,
    operator => jobs.when_due(
      database,
      state => state.waiting.times(it => it.night),
      (state, tx, key) => {
        tx.act_for(operator, key.0)
        _ = state.waiting.update(key, due => { due = tx.now + resend_after })
        Trials {}.add(edit tx, key.0, Trial { editor: key.0, recipe: key.1, number: key.2 })
      },
    ),
  )

  database.background(
    edit router,
    operator => Trials {}.run(
      database,
      :one_peer,
      job => cook(operator, job.value),
      (state, tx, trial, outcome) => {
        tested = outcome else return
        tx.act_for(operator, trial.editor)
        file(edit state, tx, trial, tested)
      },
      unhurried,
    ),
  )
}

// Returns none if the recipe has been deleted.
fn cook(operator: Operator, trial: Trial) -> Tested? {
  (dish, written) = try access.for_the_cooks(operator, database.state(), trial.key())
  tested =
    cores.compute(() => Tested(dish, written)) else fail error.unavailable("the kitchens are busy")
  tested
}

// The recipe may have been deleted while it was being cooked, or a second job for the revision may
// have finished first. A job that an earlier release queued has no row in `waiting`, and one that
// it finished may have left its row there.
fn file(edit state: State, tx: Tx, trial: Trial, tested: Tested) {
  // Whatever was saved before, a revision that's still there is never sent again after this.
  claim if access.dish_and_method(old state, access.writer_for(tx), trial.key()) is not none {
    state.reports.has(trial.key()) and not state.waiting.has(trial.key())
  }

  (dish, written) = access.dish_and_method(state, access.writer_for(tx), trial.key()) else return
  if not state.reports.has(trial.key()) {
    if dish != tested.dish or written != tested.method { panic("a revision never changes") }

    // The store's rule on reports needs this, and a fresh search doesn't find it.
    prove tested.report.is_of(dish, written)
    state.reports.insert(trial.key(), Private(trial.editor, tested.report))
  }

  state.waiting.remove(trial.key())
}
