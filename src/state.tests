// These tests break each rule in `State.rules` on purpose. The routes never do, so nothing else
// would notice if a rule were weakened or removed.
import json
import ./cookbook

// Returns whether the rules let `user_id` make this edit, starting from a State in which Ann has
// one recipe with two revisions, of which the first has a report.
fn is_allowed(user_id: Str, make_edit: fn(edit State)) -> Bool {
  var before = State {}
  add_recipe(edit before, "ann", 0)
  for number in 1..=2 { add_revision(edit before, "ann", number) }
  add_report(edit before, "ann", 1)
  var after = copy before, tx = saved_state.fake_tx(user_id, Moment.epoch())
  make_edit(edit after)
  saved_state.run_rules(before, after, edit tx)
  tx.broken_rule is none
}

fn add_recipe(edit state: State, owner: Str, id: Int) {
  state.recipes.put((owner, "{id}"), Private(owner, Recipe { title: "Rice", dish: :rice }))
}

fn add_revision(edit state: State, owner: Str, number: Int, dish: Dish = :rice) {
  revision = Revision {
    manuscript: manuscript.plain(cookbook.first_draft(dish)),
    night: Moment.epoch(),
  }

  state.waiting.put((owner, "0", number), revision.night)
  state.revisions.put((owner, "0", number), Private(owner, revision))
}

fn add_report(edit state: State, owner: Str, number: Int, results: List<report.Result> = []) {
  state.reports.put((owner, "0", number), Private(owner, Report { results, edition: :first }))
  state.waiting.remove((owner, "0", number))
}

test "an editor can change only their own recipes" {
  expect is_allowed("ann", state => state.remove_recipe(("ann", "0")))
  expect not is_allowed("bo", state => state.remove_recipe(("ann", "0")))
  expect not is_allowed("bo", state => add_recipe(edit state, "ann", 1))
  expect not is_allowed("bo", state => add_revision(edit state, "ann", 3))
}

test "a recipe belongs to the editor who wrote it" {
  recipe = Private("ann", Recipe { title: "Rice", dish: :rice })
  expect not is_allowed("bo", state => state.recipes.insert(("bo", "1"), recipe))
}

test "an editor has at most 1,000 recipes" {
  expect is_allowed("ann", state => for i in 1..1_000 { add_recipe(edit state, "ann", i) })
  expect not is_allowed("ann", state => for i in 1..1_001 { add_recipe(edit state, "ann", i) })
}

test "a revision is neither edited, nor removed without its recipe, nor added without one" {
  expect not is_allowed("ann", state => add_revision(edit state, "ann", 1, :custard))
  expect not is_allowed("ann", state => state.revisions.remove(("ann", "0", 1)))
  expect not is_allowed("bo", state => add_revision(edit state, "bo", 1))
}

test "a report is saved once, for a revision that's there, as its editor" {
  other = report.Result { cook: "agnes", succeeded: true, served: none, failures: [] }
  expect is_allowed("ann", state => add_report(edit state, "ann", 2))
  expect not is_allowed("bo", state => add_report(edit state, "ann", 2))
  expect not is_allowed("ann", state => add_report(edit state, "ann", 3))
  expect not is_allowed("ann", state => add_report(edit state, "ann", 1, [other]))
  expect not is_allowed("ann", state => state.reports.remove(("ann", "0", 1)))
}

test "a new revision has to be waiting for a night" {
  expect not is_allowed("ann", state => {
    add_revision(edit state, "ann", 3)
    state.waiting.remove(("ann", "0", 3))
  })
}

test "a revision stops waiting only with its report, and never waits again" {
  expect not is_allowed("ann", state => state.waiting.remove(("ann", "0", 2)))
  expect not is_allowed("ann", state => state.waiting.put(("ann", "0", each(1, 3)), Moment.epoch()))
  expect not is_allowed("ann", state => {
    add_report(edit state, "ann", 2)
    state.waiting.put(("ann", "0", 2), Moment.epoch())
  })

  expect is_allowed("ann", state => state.waiting.put(("ann", "0", 2), Moment.epoch() + 24h))
}

test "a removed revision leaves neither a report nor a night behind" {
  expect not is_allowed("ann", state => {
    state.remove_recipe(("ann", "0"))
    if each(true, false) {
      add_report(edit state, "ann", 1)
    } else {
      state.waiting.put(("ann", "0", 2), Moment.epoch())
    }
  })
}

test "an editor has at most 1,000 revisions" {
  expect is_allowed("ann", state => for i in 3..=1_000 { add_revision(edit state, "ann", i) })
  expect not is_allowed("ann", state => for i in 3..=1_001 { add_revision(edit state, "ann", i) })
}

test "a removed editor's rows are deleted, and nobody else's are" {
  var state = State {}, tx = saved_state.fake_tx("ann", Moment.epoch())
  for owner in ["ann", "bo"] {
    add_recipe(edit state, owner, 0)
    for number in 1..=2 { add_revision(edit state, owner, number) }
    add_report(edit state, owner, 1)
  }

  state.remove_member(edit tx, "ann")
  expect state.recipes.all().keys() == [("bo", "0")]
  expect state.revisions.all().keys() == [("bo", "0", 1), ("bo", "0", 2)]
  expect state.waiting.all().keys() == [("bo", "0", 2)]
  expect state.reports.all().keys() == [("bo", "0", 1)]
}

test "a revision that was saved before there were fallbacks reads as it did" (saved: RevisionV1) {
  revision = Revision.upgrade(saved)
  expect json.encode(revision.manuscript) == json.encode(saved.method)
  expect revision.night == saved.night
}
