// The routes for handing in a revision of a recipe, and for reading how it went.
import error
import json { Json }
import settings
import server/http { Created, Reply, Request, Response, SignedIn }
import server/private_rows { Private }
import server/verbs { Verbs }
import ./access { Viewer }
import ./dishes { Dish }
import ./judging/diary
import ./judging/editions { Edition }
import ./judging/report { Result }
import ./kitchen/cooks
import ./kitchen/manuscript { Manuscript }
import ./kitchen/proofreading
import ./schedule { Schedule }
import ./state { database, Revision, State }

pub fn add_routes(edit router: http.Router<Text>) {
  router.write("POST /recipes/:id/revisions", hand_in)
  router.read("GET /recipes/:id/revisions/:number", show)
  router.read("GET /recipes/:id/revisions/:number/diaries", show_diaries)
}

data Receipt is Json { number: Int, night: Moment }

fn hand_in(caller: SignedIn<Text>, request: Request, id: Str, manuscript: Manuscript) -> Response {
  nights = settings.Given<Schedule>.get()
  database.write(request, caller, (state, tx) => {
    recipe = access.recipe(state, access.writer_for(tx), id)
    check_manuscript(recipe.dish, manuscript)

    number = state.revisions.count_under((tx.user_id, id)) + 1
    key = (copy tx.user_id, copy id, number)
    night = nights.next_night(tx.now)
    state.revisions.insert(key, Private(tx.user_id, Revision { manuscript, night }))
    state.waiting.insert(key, night)
    Created(Receipt { number, night }).respond()
  })
}

fn check_manuscript(dish: Dish, manuscript: Manuscript) {
  claim succeeds
    == (proofreading.suits_every_cook(manuscript)
      and every line in manuscript.ingredients { dishes.allowed(dish).has(line.ingredient) })

  allowed = dishes.allowed(dish)
  if manuscript.ingredients.find_where(portion => not allowed.has(portion.ingredient))
      is some(index) {
    refusal = error.new(422, "isn't one of this dish's ingredients", code: "not_for_dish")
    fail error.with_field(refusal, "ingredients[{index}]")
  }

  if proofreading.proofread_every_way(manuscript) is some(correction) {
    refusal = error.new(422, correction.message(), code: "cannot_be_followed")
    fail error.with_field(refusal, correction.field())
  }
}

// `results` is null until the revision has been cooked.
pub data RevisionView { number: Int, night: Moment, results: List<Result>?, manuscript: Manuscript }

RevisionView is Json {
  writes_null = true
  manuscript as "method"
}

fn show(caller: SignedIn<Text>, request: Request, id: Str, number: Int) -> RevisionView {
  database.read(request, state => with_results(state, access.viewer_for(caller), id, number))
}

// privacy.stet's proofs cover this and `cooked_revision`, and not their handlers, so read any rows
// in these two.
pub fn with_results(state: State, viewer: Viewer, id: Str, number: Int) -> RevisionView {
  revision = access.revision(state, viewer, id, number)
  results = access.filed_report(state, viewer, id, number)?.results
  RevisionView { number, night: revision.night, results, manuscript: revision.manuscript }
}

data Diaries is Json { diaries: Map<Text, List<diary.Entry>> }

// All that a revision's diaries are cooked from.
pub data Cooked { manuscript: Manuscript, edition: Edition }

fn Cooked.diaries(self) -> Diaries {
  Diaries {
    diaries: Map.of(
      cooks.dozen,
      cook => (copy cook.name, diary.entries(@manuscript, cook, @edition)),
    ),
  }
}

fn show_diaries(caller: SignedIn<Text>, request: Request, id: Str, number: Int) -> Diaries {
  cooked =
    database.read(request, state => cooked_revision(state, access.viewer_for(caller), id, number))

  request.compute(() => cooked.diaries())
}

pub fn cooked_revision(state: State, viewer: Viewer, id: Str, number: Int) -> Cooked {
  revision = access.revision(state, viewer, id, number)
  filed = access.filed_report(state, viewer, id, number)
    else fail error.conflict("this revision hasn't been cooked yet", code: "not_cooked_yet")
  Cooked { manuscript: revision.manuscript, edition: filed.edition }
}
