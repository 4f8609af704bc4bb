// The routes for handing in a revision of a recipe, and for reading it.
import error
import json { Json }
import server/http { Created, Reply, Request, Response, SignedIn }
import server/private_rows { Private }
import server/verbs { Verbs }
import ./access
import ./dishes { Dish }
import ./kitchen/method { Method }
import ./kitchen/proofreading
import ./state { database, Revision }

pub fn add_routes(edit router: http.Router<Text>) {
  router.write("POST /recipes/:id/revisions", hand_in)
  router.read("GET /recipes/:id/revisions/:number", show)
}

data Receipt is Json { number: Int }

fn hand_in(caller: SignedIn<Text>, request: Request, id: Str, written: Method) -> Response {
  database.write(request, caller, (state, tx) => {
    recipe = access.recipe(state, access.writer_for(tx), id)
    check_method(recipe.dish, written)

    number = state.revisions.count_under((tx.user_id, id)) + 1
    state.revisions.insert((tx.user_id, id, number), Private(tx.user_id, Revision {
      method: written,
    }))

    Created(Receipt { number }).respond()
  })
}

fn check_method(dish: Dish, written: Method) {
  allowed = dishes.allowed(dish)
  if written.ingredients.find_where(portion => not allowed.has(portion.ingredient)) is some(index) {
    refusal = error.new(422, "isn't one of this dish's ingredients", code: "not_for_dish")
    fail error.with_field(refusal, "ingredients[{index}]")
  }

  if proofreading.proofread(written) is some(correction) {
    refusal = error.new(422, correction.slip.message, code: "cannot_be_followed")
    fail error.with_field(refusal, correction.field)
  }
}

data RevisionView is Json { number: Int, method: Method }

fn show(caller: SignedIn<Text>, request: Request, id: Str, number: Int) -> RevisionView {
  database.read(request, state => {
    revision = access.revision(state, access.viewer_for(caller), id, number)
    RevisionView { number, method: revision.method }
  })
}
