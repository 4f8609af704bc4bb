// The stored data, and the rules that every change to it follows.
import server/private_rows { Private }
import server/saved_state { Tx }
import server/store
import ./dishes { Dish }
import ./judging/report { Report }
import ./kitchen/manuscript { Manuscript }
import ./kitchen/method { Method }

// These are for each editor.
const max_recipes = 1_000
const max_revisions = 1_000

pub type Title = Text where 1 <= it.size <= 200

// An editor's work on one dish.
pub data Recipe { title: Title, dish: Dish }

// The editor's id and the recipe's.
pub type RecipeKey = (Text, Text)

// One version of a recipe, and when it goes to the cooks.
pub data Revision { manuscript: Manuscript, night: Moment }

pub Revision is store.Row {
  version = 2

  fn upgrade(take old: RevisionV1) -> Revision {
    Revision { manuscript: manuscript.plain(old.method), night: old.night }
  }

  manuscript as "method"
}

// A revision as it was saved before there were fallbacks.
data RevisionV1 { method: Method, night: Moment }
pub RevisionV1 is store.Row

// The recipe's key, and the revision's number, which counts from 1.
pub type RevisionKey = (Text, Text, Int)

pub data Nights { night: store.Due }

pub Nights is store.Indexes<RevisionKey, Moment> {
  fn add_keys(edit self, _key: RevisionKey, night: Moment) { @night.add(night) }
}

pub type State {
  pub recipes: store.Table<RecipeKey, Private<Recipe>> = store.Table(),
  pub revisions: store.Table<RevisionKey, Private<Revision>> = store.Table(),
  // The revisions that have no report yet, and when each is next sent to the cooks.
  pub waiting: store.Table<RevisionKey, Moment, store.InMemory, Nights> = store.Table(),
  pub reports: store.Table<RevisionKey, Private<Report>> = store.Table(),
}

pub State is store.Tables

pub const database = saved_state.Database<State>.new()

pub fn State.remove_recipe(edit self, key: RecipeKey) {
  @recipes.remove(key)
  _ = @revisions.remove_range(:under(key))
  _ = @waiting.remove_range(:under(key))
  _ = @reports.remove_range(:under(key))
}

// Deletes a removed editor's rows. The library calls it as that editor.
pub fn State.remove_member(edit self, edit tx: Tx, _member_id: Str) {
  // A new table won't compile until it's listed here.
  State { recipes: _, revisions: _, waiting: _, reports: _ } = self
  _ = @recipes.remove_range(:under(tx.user_id))
  _ = @revisions.remove_range(:under(tx.user_id))
  _ = @waiting.remove_range(:under(tx.user_id))
  _ = @reports.remove_range(:under(tx.user_id))
}

// Only a proof can open a row like this.
spec fn inside<T: Copy + Owned>(stored: Private<T>?) -> T? {
  row = try stored
  row.read(private_rows.read_as(row.owner))
}

spec fn is_true_report(
  saved: Private<Report>?,
  recipe: Private<Recipe>?,
  revision: Private<Revision>?,
) -> Bool {
  inside(saved) is some(filed)
    and inside(recipe) is some(aim)
    and inside(revision) is some(handed_in)
    and filed.is_of(aim.dish, handed_in.manuscript)
}

pub State is saved_state.Stored {
  keeps_members = true
  keeps_jobs = true

  fn rules(before: State, after: State, edit tx: Tx) {
    // A new table won't compile until it's listed here.
    State { recipes, revisions, waiting, reports } = after

    only_own_rows = recipes.all_changes(before.recipes, (key, _, _) => key.0 == tx.user_id)
      and revisions.all_changes(before.revisions, (key, _, _) => key.0 == tx.user_id)
      and waiting.all_changes(before.waiting, (key, _, _) => key.0 == tx.user_id)
      and reports.all_changes(before.reports, (key, _, _) => key.0 == tx.user_id)
    kept_only_own_rows = tx.keeps_rule("an editor can change only their own rows", only_own_rows)
    proved require kept_only_own_rows

    // A row's owner decides who can read it.
    true_owner = recipes.all_new_values(before.recipes, row => row.owner, id => id == tx.user_id)
      and revisions.all_new_values(before.revisions, row => row.owner, id => id == tx.user_id)
      and reports.all_new_values(before.reports, row => row.owner, id => id == tx.user_id)
    kept_true_owner = tx.keeps_rule("a row belongs to the editor it was saved for", true_owner)
    proved require kept_true_owner

    // The only changes are a new row under a recipe that's there, and a removal along with it.
    is_fixed = revisions.all_changes(
      before.revisions,
      (key, was, _) => (was is none) == recipes.has((key.0, key.1)),
    ) and reports.all_changes(before.reports, (key, was, _) => (was is none) == revisions.has(key))
    kept_is_fixed = tx.keeps_rule(
      "a revision and its report stay as they are for as long as the recipe does",
      is_fixed,
    )
    proved require kept_is_fixed

    is_booked = revisions.all_changes(before.revisions, (key, was, _) => if was is none {
      waiting.has(key)
    } else {
      not waiting.has(key) and not reports.has(key)
    })

    kept_is_booked =
      tx.keeps_rule("a new revision waits for a night, and a removed one leaves nothing", is_booked)
    proved require kept_is_booked

    is_seen_through = waiting.all_changes(before.waiting, (key, was, now) => match (was, now) {
      (none, _) => revisions.has(key) and not before.revisions.has(key)
      (_, none) => reports.has(key) or not revisions.has(key)
      else => true
    }) and reports.all_changes(before.reports, (key, _, _) => not waiting.has(key))

    kept_is_seen_through =
      tx.keeps_rule("a revision waits until it has a report, and no longer", is_seen_through)
    proved require kept_is_seen_through

    // These two are proved and never run, since they'd have to open rows and cook a whole night.
    if not tx.skips_proof {
      // A new report is what the cooks make of that revision's manuscript, for its recipe's dish.
      proved require every key: RevisionKey {
        if reports.row(key) is not none and before.reports.row(key) is none {
          is_true_report(reports.row(key), recipes.row((key.0, key.1)), revisions.row(key))
        }
      }

      // A recipe's dish never changes, so all of its revisions face the same targets.
      proved require every key: RecipeKey {
        if inside(before.recipes.row(key)) is some(was) and inside(recipes.row(key)) is some(now) {
          now.dish == was.dish
        }
      }
    }

    tx.guard_rule(
      "an editor's revisions are within the quota",
      revisions.count_under(tx.user_id) <= max_revisions,
      message: "You have too many revisions. Delete a recipe first.",
    )

    tx.guard_rule(
      "an editor's recipes are within the quota",
      recipes.count_under(tx.user_id) <= max_recipes,
      message: "You have too many recipes. Delete one first.",
    )
  }
}
