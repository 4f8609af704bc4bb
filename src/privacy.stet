// Proves that what an editor reads of a recipe doesn't depend on any other editor's rows. Nothing
// calls this code.
import error
import server/private_rows { Private }
import ./access { Viewer }
import ./judging/report { Report }
import ./recipes
import ./revisions
import ./state { Recipe, RecipeKey, Revision, RevisionKey, State }

// Adds or replaces one row, or with none, removes it. A series of these can turn anyone's rows into
// any others.
pub type Change =
  | recipe(RecipeKey, Private<Recipe>?)
  | revision(RevisionKey, Private<Revision>?)
  | waiting(RevisionKey, Moment?)
  | report(RevisionKey, Private<Report>?)

fn Change.editor(self) -> Str {
  match self {
    :recipe(key, _) => key.0
    :revision(key, _) | :waiting(key, _) | :report(key, _) => key.0
  }
}

fn Change.apply(self, edit state: State) {
  // A new table won't compile until it's listed here.
  State { recipes: _, revisions: _, waiting: _, reports: _ } = state
  match self {
    :recipe(key, some(row)) => state.recipes.put(key, row)
    :recipe(key, none) => state.recipes.remove(key)
    :revision(key, some(row)) => state.revisions.put(key, row)
    :revision(key, none) => state.revisions.remove(key)
    :waiting(key, some(due)) => state.waiting.put(key, due)
    :waiting(key, none) => state.waiting.remove(key)
    :report(key, some(row)) => state.reports.put(key, row)
    :report(key, none) => state.reports.remove(key)
  }
}

type Outcome<T> = replied(T) | refused(error.Error)

fn outcome<T: Owned>(state: State, reply: fn(State) -> T fails error.Error) -> Outcome<T> {
  :replied(reply(state) catch refusal { return :refused(refusal) })
}

// Whether the reply, or the refusal, is the same after someone else's change as before it.
inline fn is_unmoved<T: Owned>(
  edit state: State,
  viewer: Viewer,
  change: Change,
  reply: fn(State) -> T fails error.Error,
) -> ProofOnly<Bool> {
  if change.editor() == viewer.editor() { return proof_only(true) }

  before = outcome(state, reply)
  change.apply(edit state)
  after = outcome(state, reply)
  proof_only(identical(before, after))
}

pub fn history_hides_others(
  edit state: State,
  viewer: Viewer,
  id: Str,
  change: Change,
) -> ProofOnly<Bool> fails nothing {
  claim result

  is_unmoved(edit state, viewer, change, now => recipes.history(now, viewer, id))
}

pub fn revision_hides_others(
  edit state: State,
  viewer: Viewer,
  id: Str,
  number: Int,
  change: Change,
) -> ProofOnly<Bool> fails nothing {
  claim result

  is_unmoved(edit state, viewer, change, now => revisions.with_results(now, viewer, id, number))
}

// The diaries are cooked from this answer alone.
pub fn diaries_hide_others(
  edit state: State,
  viewer: Viewer,
  id: Str,
  number: Int,
  change: Change,
) -> ProofOnly<Bool> fails nothing {
  claim result

  is_unmoved(edit state, viewer, change, now => revisions.cooked_revision(now, viewer, id, number))
}
