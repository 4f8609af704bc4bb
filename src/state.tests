// These tests break each rule in `State.rules` on purpose. The routes never do, so nothing else
// would notice if a rule were weakened or removed.

// Returns whether the rules let `user_id` make this edit, starting from a State in which Ann has
// one recipe.
fn is_allowed(user_id: Str, make_edit: fn(edit State)) -> Bool {
  var before = State {}
  add_recipe(edit before, "ann", 0)
  var after = copy before, tx = saved_state.fake_tx(user_id, Moment.epoch())
  make_edit(edit after)
  saved_state.run_rules(before, after, edit tx)
  tx.broken_rule is none
}

fn add_recipe(edit state: State, owner: Str, id: Int) {
  state.recipes.put((owner, "{id}"), Private(owner, Recipe { title: "Rice", dish: :rice }))
}

test "an editor can change only their own recipes" {
  expect is_allowed("ann", state => state.recipes.remove(("ann", "0")))
  expect not is_allowed("bo", state => state.recipes.remove(("ann", "0")))
  expect not is_allowed("bo", state => add_recipe(edit state, "ann", 1))
}

test "a recipe belongs to the editor who wrote it" {
  recipe = Private("ann", Recipe { title: "Rice", dish: :rice })
  expect not is_allowed("bo", state => state.recipes.insert(("bo", "1"), recipe))
}

test "an editor has at most 1,000 recipes" {
  expect is_allowed("ann", state => for i in 1..1_000 { add_recipe(edit state, "ann", i) })
  expect not is_allowed("ann", state => for i in 1..1_001 { add_recipe(edit state, "ann", i) })
}

test "a removed editor's rows are deleted, and nobody else's are" {
  var state = State {}, tx = saved_state.fake_tx("ann", Moment.epoch())
  for owner in ["ann", "bo"] { add_recipe(edit state, owner, 0) }
  state.remove_member(edit tx, "ann")
  expect state.recipes.all().keys() == [("bo", "0")]
}
