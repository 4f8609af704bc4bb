// Who may see what. Rows are opened only through these functions, and an editor sees only their
// own.
import error
import server/http
import server/private_rows { Private, Reader }
import server/saved_state { Operator, Tx }
import ./dishes { Dish }
import ./judging/report { Report }
import ./kitchen/manuscript { Manuscript }
import ./state { Recipe, Revision, RevisionKey, State }

// Who is asking. The field is private, so that handlers can't read a row themselves.
pub check Viewer { reader: Reader }

pub fn viewer_for(caller: http.SignedIn<Text>) -> Viewer {
  claim result.reader.owner == caller.id

  Viewer { reader: private_rows.read_as(caller.id) }
}

// Who a change is for, which a handler can't set.
pub fn writer_for(tx: Tx) -> Viewer {
  claim result.reader.owner == tx.user_id

  Viewer { reader: private_rows.read_as(tx.user_id) }
}

// The id of the editor whose rows the viewer works with. Every key begins with it.
pub fn Viewer.editor(self) -> Str { @reader.owner }

// Returns none if the row is someone else's.
pub fn open<T: Copy + Owned>(viewer: Viewer, stored: Private<T>) -> T? {
  claim if result is not none { stored.owner == viewer.reader.owner }

  stored.read(viewer.reader)
}

// Someone else's recipe gets 404, as if it didn't exist.
pub fn recipe(state: State, viewer: Viewer, id: Str) -> Recipe {
  stored = error.found(state.recipes.get((viewer.editor(), id)))
  error.found(open(viewer, stored))
}

pub fn revision(state: State, viewer: Viewer, id: Str, number: Int) -> Revision {
  stored = error.found(state.revisions.get((viewer.editor(), id, number)))
  error.found(open(viewer, stored))
}

// What the cooks are sent of anyone's revision. No route has an Operator to call this with.
pub fn for_the_cooks(_operator: Operator, state: State, key: RevisionKey) -> (Dish, Manuscript)? {
  dish_and_manuscript(state, Viewer { reader: private_rows.read_as(key.0) }, key)
}

// Returns none if the revision isn't there, or is someone else's.
pub fn dish_and_manuscript(state: State, viewer: Viewer, key: RevisionKey) -> (Dish, Manuscript)? {
  dish = (try open(viewer, try state.recipes.get((key.0, key.1)))).dish
  (dish, (try open(viewer, try state.revisions.get(key))).manuscript)
}

// Returns none until the revision has been cooked.
pub fn filed_report(state: State, viewer: Viewer, id: Str, number: Int) -> Report? {
  open(viewer, try state.reports.get((viewer.editor(), id, number)))
}
