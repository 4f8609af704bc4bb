// The routes for an editor's recipes.
import json { Json }
import server/http { Created, Reply, Request, Response, SignedIn }
import server/private_rows { Private }
import server/verbs { Verbs }
import ./access { Viewer }
import ./dishes { Dish }
import ./judging/report { Score, Tally }
import ./state { database, Recipe, State, Title }

pub fn add_routes(edit router: http.Router<Text>) {
  router.read("GET /recipes", list)
  router.write("POST /recipes", create)
  router.read("GET /recipes/:id", show)
  router.write("DELETE /recipes/:id", delete)
}

data Heading is Json { id: Text, title: Text, dish: Dish }

data Page { recipes: List<Heading>, next: Text? }
Page is Json { writes_null = true }

type PageSize = Int where 1 <= it <= 200
data Wanted is http.Query { from: Text = "", limit: PageSize = 50 }

fn list(caller: SignedIn<Text>, request: Request, wanted: Wanted) -> Page {
  database.read(request, state => {
    viewer = access.viewer_for(caller)
    rows = state.recipes.all().under(viewer.editor())
    page = rows.page(wanted.from, wanted.limit, ((_, id), stored) => {
      recipe = try access.open(viewer, stored)
      Heading { id, title: recipe.title, dish: recipe.dish }
    })

    Page { recipes: page.items, next: page.next }
  })
}

data NewRecipe is Json { title: Title, dish: Dish }

fn create(caller: SignedIn<Text>, request: Request, new: NewRecipe) -> Response {
  database.write(request, caller, (state, tx) => {
    id = tx.new_id()
    recipe = Recipe { title: new.title, dish: new.dish }
    state.recipes.insert((tx.user_id, id), Private(tx.user_id, recipe))
    Created(Heading { id, title: new.title, dish: new.dish }).respond()
  })
}

pub data History { id: Text, title: Text, dish: Dish, revisions: List<Summary> }
History is Json

// `score` is null until the revision has been cooked.
pub data Summary { number: Int, night: Moment, score: Score? }
Summary is Json { writes_null = true }

fn show(caller: SignedIn<Text>, request: Request, id: Str) -> History {
  database.read(request, state => history(state, access.viewer_for(caller), id))
}

// privacy.stet's proof covers this and not its handler, so read any rows here.
pub fn history(state: State, viewer: Viewer, id: Str) -> History {
  recipe = access.recipe(state, viewer, id)
  count = state.revisions.count_under((viewer.editor(), id))
  rows = numbers_up_to(count).map(
    number => (
      access.revision(state, viewer, id, number).night,
      access.filed_report(state, viewer, id, number)?.tally(),
    )
  )

  History { id, title: recipe.title, dish: recipe.dish, revisions: summaries(rows) }
}

fn numbers_up_to(last: Int) -> List<Int> { List.filled_by(last, index => index + 1) }

fn summaries(rows: [(Moment, Tally?)]) -> List<Summary> {
  var revisions = List<Summary>(), previous: Tally? = none
  for index, (night, tally) in rows {
    revisions.push(Summary { number: index + 1, night, score: tally?.score(previous) })
    previous = tally
  }

  revisions
}

fn delete(caller: SignedIn<Text>, request: Request, id: Str) -> Response {
  database.write(request, caller, (state, tx) => {
    _ = access.recipe(state, access.writer_for(tx), id)
    state.remove_recipe((tx.user_id, id))
    http.empty(204)
  })
}
