// The routes for an editor's recipes.
import json { Json }
import server/http { Created, Reply, Request, Response, SignedIn }
import server/private_rows { Private }
import server/verbs { Verbs }
import ./access
import ./dishes { Dish }
import ./state { database, Recipe, Title }

pub fn add_routes(edit router: http.Router<Text>) {
  router.read("GET /recipes", list)
  router.write("POST /recipes", create)
  router.write("DELETE /recipes/:id", delete)
}

data Heading is Json { id: Text, title: Text, dish: Dish }

data Page { recipes: List<Heading>, next: Text? }
Page is Json { writes_null = true }

type PageSize = Int where 1 <= it <= 200
data Wanted is http.Query { from: Text = "", limit: PageSize = 50 }

fn list(caller: SignedIn<Text>, request: Request, wanted: Wanted) -> Page {
  database.read(request, state => {
    viewer = access.viewer_for(caller)
    rows = state.recipes.all().under(viewer.editor())
    page = rows.page(wanted.from, wanted.limit, ((_, id), stored) => {
      recipe = try access.open(viewer, stored)
      Heading { id, title: recipe.title, dish: recipe.dish }
    })

    Page { recipes: page.items, next: page.next }
  })
}

data NewRecipe is Json { title: Title, dish: Dish }

fn create(caller: SignedIn<Text>, request: Request, new: NewRecipe) -> Response {
  database.write(request, caller, (state, tx) => {
    id = tx.new_id()
    recipe = Recipe { title: new.title, dish: new.dish }
    state.recipes.insert((tx.user_id, id), Private(tx.user_id, recipe))
    Created(Heading { id, title: new.title, dish: new.dish }).respond()
  })
}

fn delete(caller: SignedIn<Text>, request: Request, id: Str) -> Response {
  database.write(request, caller, (state, tx) => {
    _ = access.recipe(state, access.writer_for(tx), id)
    state.remove_recipe((tx.user_id, id))
    http.empty(204)
  })
}
