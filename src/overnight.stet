// The night's work. When a revision's night comes it joins a queue, in which editors take turns.
// The cooking itself happens outside any change, so that it holds up nobody's writes.
import cores
import error
import json { Json }
import tasks
import server/http
import server/jobs
import server/private_rows { Private }
import server/saved_state { Operator, Tx }
import ./access
import ./judging/report { Tested }
import ./state { database, RevisionKey, State }

// A revision stays in `waiting` until its report is filed. So if the queue gives up on its job, as
// it does after three days of failures, the revision is sent again.
const resend_after = 96h

data CookingJob { editor: Text, recipe: Text, number: Int }
CookingJob is Json { is_saved = true }

fn CookingJob.key(self) -> RevisionKey { (@editor, @recipe, @number) }

data CookingJobs {}

CookingJobs is jobs.Queue {
  name = "trials"  // Saved jobs are found by this name, so a new one would strand them.
  Value = CookingJob
}

// The limits on a revision already bound the work of cooking it, so a try takes as long as this
// machine needs.
const unhurried = jobs.Options {
  try_timeout: forever,
  limits: tasks.Limits { cpu: :total(forever) },
}

pub fn add_work(edit router: http.Router<Text>) {
  database.background(
    edit router,
    operator => jobs.when_due(
      database,
      state => state.waiting.times(it => it.night),
      (state, tx, key) => {
        tx.act_for(operator, key.0)
        _ = state.waiting.update(key, due => { due = tx.now + resend_after })
        job = CookingJob { editor: key.0, recipe: key.1, number: key.2 }
        CookingJobs {}.add(edit tx, key.0, job)
      },
    ),
  )

  database.background(
    edit router,
    operator => CookingJobs {}.run(
      database,
      :one_peer,
      queued => cook(operator, queued.value),
      (state, tx, job, outcome) => {
        tested = outcome else return
        tx.act_for(operator, job.editor)
        file(edit state, tx, job, tested)
      },
      unhurried,
    ),
  )
}

// Returns none if the recipe has been deleted.
fn cook(operator: Operator, job: CookingJob) -> Tested? {
  (dish, manuscript) = try access.for_the_cooks(operator, database.state(), job.key())
  tested = cores.compute(() => Tested(dish, manuscript))
    else fail error.unavailable("the kitchens are busy")
  tested
}

// The recipe may have been deleted while it was being cooked, or a second job for the revision may
// have finished first. A job that an earlier release queued has no row in `waiting`, and one that
// it finished may have left its row there.
fn file(edit state: State, tx: Tx, job: CookingJob, tested: Tested) {
  // Whatever was saved before, a revision that's still there is never sent again after this.
  claim if access.dish_and_manuscript(old state, access.writer_for(tx), job.key()) is not none {
    state.reports.has(job.key()) and not state.waiting.has(job.key())
  }

  (dish, manuscript) =
    access.dish_and_manuscript(state, access.writer_for(tx), job.key()) else return
  if not state.reports.has(job.key()) {
    if dish != tested.dish or manuscript != tested.manuscript { panic("a revision never changes") }

    // The store's rule on reports needs this, and a fresh search doesn't find it.
    prove tested.report.is_of(dish, manuscript)
    state.reports.insert(job.key(), Private(job.editor, tested.report))
  }

  state.waiting.remove(job.key())
}
