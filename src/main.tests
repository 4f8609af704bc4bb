// These tests run the real server on a simulated network, disk and clock.
import json
import sim
import tasks
import time
import server/access_test { Customer }
import server/request_search
import server/scenarios {
  Reply, TestClient, anonymous, as_user, day, kill, start, stored_rows, wait,
}
import server/two_worlds
import ./cookbook
import ./kitchen/ingredients { Amount, Portion }
import ./kitchen/manuscript { plain }
import ./kitchen/method { Method }
import ./kitchen/writing

const new_rice = `{"title":"Plain rice","dish":"rice"}`
const timed_rice = cookbook.first_draft(:rice)

// Dry rice takes no time to cook, which keeps the many runs of a simulation cheap.
const dry_rice = writing.method_of([writing.add(1, :cup, :rice, :bowl)], :bowl)
const salt = writing.method_of([writing.add(1, :tsp, :salt, :tin)], :tin)

fn with_server(scenario: fn()) { scenarios.run(main, scenario) }

fn with_short_days(scenario: fn()) {
  scenarios.run(main, settings: ["NIGHT_EVERY_SECONDS=5"], scenario)
}

fn sign_up(name: Str) -> TestClient {
  as_user(name).with_login(anonymous().post("/join", "name={name}&password={name}+password", :form))
}

fn log_in(name: Str) -> TestClient {
  as_user(name)
    .with_login(anonymous().post("/login", "name={name}&password={name}+password", :form))
}

// Returns the path of a new recipe for rice.
fn start_rice(editor: TestClient) -> Text {
  "/recipes/{editor.post("/recipes", new_rice).text_at("id")}"
}

fn hand_in(editor: TestClient, recipe: Str, method: Method) -> Reply {
  editor.post("{recipe}/revisions", json.encode(method))
}

test "a recipe is saved once for each idempotency key, and survives a crash" with scenarios {
  with_server(() => {
    ann = sign_up("ann")
    for _ in 0..2 {
      expect ann.with_header("idempotency-key", "k").post("/recipes", new_rice).status() == 201
    }

    kill()
    start([])
    expect ann.get("/recipes").int_at("recipes.size") == 1
  })
}

fn add_recipe(client: TestClient, i: Int) -> Reply {
  client.with_header("idempotency-key", "key-{i}").post("/recipes", new_rice)
}

// This runs many times, each with a different fault inside `simulate`: a crash, a power loss, a
// full disk or a failed sync, at each write and sync in turn.
test "whatever fails, an acknowledged recipe is kept and a retry doesn't save it twice"
    with scenarios {
  with_server(() => {
    ann = sign_up("ann")
    replies = simulate(() => tasks.map_index(3, i => add_recipe(ann, i)))

    // The server is running again now. A call that was cut off has no status, so this matches on
    // how it ended.
    saved = ann.get("/recipes")
    for reply in replies {
      if reply.end is :status(201) { expect saved.contains(reply.text_at("id")) }
    }

    // A client that got no reply can't tell if its recipe was saved, so it tries again.
    retries = tasks.map_index(3, i => add_recipe(ann, i))
    expect retries.all(reply => reply.status() == 201)
    expect ann.get("/recipes").int_at("recipes.size") == 3
  })
}

// It's nearly as cheap as `dry_rice`, and gives the generated requests a fallback and a limit to
// vary.
fn glanced_rice() -> Text {
  glance = writing.limited(writing.rest(:bowl, :celsius(30)), 0.1)
  manuscript = plain(Method { ..dry_rice, steps: dry_rice.steps + [glance] })
  json.encode(writing.with_fallback(manuscript, 2, [
    writing.pour(:bowl, :tin),
    writing.pour(:tin, :bowl),
  ]))
}

// Creates one editor, with a revision that has been cooked. The next three tests find each route by
// themselves.
fn set_up_customer(name: Str) -> Customer {
  (owner, spare) = (sign_up(name), log_in(name))
  id = owner.post("/recipes", new_rice.replace("Plain", name)).text_at("id")
  expect owner.post("/recipes/{id}/revisions", glanced_rice()).status() == 201
  wait(6s)
  expect spare.get("/recipes/{id}/revisions/1/diaries").status() == 200
  Customer { people: [owner], leavers: [(spare, spare.new_request("POST", "/logout", ""))] }
}

// This fails if one customer can see or change another's data.
test "each route keeps customers apart" with scenarios {
  set_time_limit(5m)
  access_test.run(with_short_days, set_up_customer, [
    :shared("/cooks"),
    :shared("/dishes"),
    :shared("/vocabulary"),
  ])
}

// This sends thousands of generated requests, and fails if one breaks a rule in state.stet, causes
// a panic or gets a 500.
test "no sequence of requests breaks a rule" (seed: request_search.Seed) with scenarios {
  set_time_limit(5m)
  request_search.run(with_short_days, seed, set_up_customer)
}

// This runs in two worlds, and Ann writes her recipe in only one. Then Bo and a guest try every
// route, and the test fails if they're sent anything different.
test "nobody else can tell that Ann has a recipe" with scenarios {
  set_time_limit(5m)
  two_worlds.run(with_server, worlds => {
    (ann, bo) = (sign_up("ann"), sign_up("bo"))
    for editor in [ann, bo] {
      expect hand_in(editor, start_rice(editor), dry_rice).status() == 201
    }

    _ = worlds.secretly(
      owner: ann,
      outsiders: [bo, anonymous()],
      () => ann.post("/recipes", new_rice),
    )
  })
}

// Bo's rows lie between Ann's and Cy's, and every table differs on both sides of them. Unlike the
// proofs in privacy.stet, this covers the handlers, the list of recipes and the writes.
test "Bo can't tell what his neighbors have handed in or had cooked" with scenarios {
  set_time_limit(5m)
  two_worlds.run(with_server, worlds => {
    (ann, bo, cy) = (sign_up("ann"), sign_up("bo"), sign_up("cy"))
    own = start_rice(bo)

    // The first round's revisions are cooked, and the second's are still waiting.
    for round in 1..=2 {
      _ = worlds.secretly(owner: ann, outsiders: [bo], () => {
        expect hand_in(cy, start_rice(cy), salt).status() == 201
        hand_in(ann, start_rice(ann), salt)
      })

      expect hand_in(bo, own, dry_rice).int_at("number") == round
      if round == 1 { wait(day) }
    }

    expect bo.get("{own}/revisions/1/diaries").status() == 200
    expect bo.get("{own}/revisions/2/diaries").status() == 409
    worlds.also_get(["/recipes?limit=1", own, "{own}/revisions/1", "{own}/revisions/2"])

    // The writes that are made up after the scene may be refused early, so send each one here.
    expect hand_in(bo, own, salt).status() == 201
    expect bo.delete(start_rice(bo)).status() == 204
  })
}

test "an old session needs the password to delete the account" with scenarios {
  with_server(() => {
    ann = sign_up("ann")
    wait(day)
    expect ann.delete("/me").status() == 403
    expect ann.call("DELETE", "/me", `{"password":"ann password"}`).status() == 204
  })
}

test "anyone can read about the cooks" with scenarios {
  with_server(() => {
    reply = anonymous().get("/cooks")
    expect reply.int_at("cooks.size") == 12
    expect reply.text_at("cooks.9.name") == "jasper"
    expect reply.int_at("cooks.9.kitchen.oven_error_celsius") == 22
  })
}

test "recipes are listed in pages of 1 to 200" with scenarios {
  with_server(() => {
    ann = sign_up("ann")
    recipes = List.filled_by(3, _ => start_rice(ann))
    first = ann.get("/recipes?limit=2")
    expect first.int_at("recipes.size") == 2

    last = ann.get("/recipes?limit=2&from={first.text_at("next")}")
    expect last.int_at("recipes.size") == 1 and last.json_at("next") == "null"
    expect "/recipes/{last.text_at("recipes.0.id")}" == recipes[2]

    for (limit, status) in [(0, 400), (1, 200), (200, 200), (201, 400)] {
      expect ann.get("/recipes?limit={limit}").status() == status
    }
  })
}

test "a title has 1 to 200 bytes" with scenarios {
  with_server(() => {
    ann = sign_up("ann")
    longest = "é".repeat(100)
    for (title, status) in [(longest, 201), ("{longest}a", 400), ("", 400)] {
      body = json.object().put("title", title).put("dish", "rice").finish()
      expect ann.post("/recipes", body).status() == status
    }
  })
}

fn teaspoons_of_sugar(amount: Amount) -> Portion {
  Portion { ingredient: :sugar, amount, unit: :tsp }
}

test "an ingredient that's listed twice is added up" with scenarios {
  with_server(() => {
    ann = sign_up("ann")
    recipe = "/recipes/{ann.post("/recipes", `{"title":"Caramel","dish":"caramel"}`).text_at("id")}"
    spoonful = writing.method_of([writing.add(1, :tbsp, :sugar, :saucepan)], :saucepan)
    enough = Method { ..spoonful, ingredients: [teaspoons_of_sugar(1), teaspoons_of_sugar(2)] }
    expect hand_in(ann, recipe, enough).status() == 201

    scant = Method { ..spoonful, ingredients: [teaspoons_of_sugar(1), teaspoons_of_sugar(1.99)] }
    refusal = hand_in(ann, recipe, scant)
    expect refusal.status() == 422 and refusal.text_at("field") == "steps[0]"
  })
}

test "revisions are numbered, kept as they were written, and deleted with their recipe"
    with scenarios {
  with_server(() => {
    ann = sign_up("ann")
    recipe = start_rice(ann)
    expect hand_in(ann, recipe, timed_rice).int_at("number") == 1
    expect hand_in(ann, recipe, cookbook.reliable(:rice)).int_at("number") == 2
    expect hand_in(sign_up("bo"), recipe, timed_rice).status() == 404

    kill()
    start([])
    expect ann.get("{recipe}/revisions/1").json_at("method") == json.encode(timed_rice)
    expect ann.get("{recipe}/revisions/3").status() == 404
    expect ann.delete(recipe).status() == 204
    expect ann.get("{recipe}/revisions/1").status() == 404
  })
}

test "a method that can't be followed is sent back at once" with scenarios {
  with_server(() => {
    ann = sign_up("ann")
    recipe = start_rice(ann)
    steps = timed_rice.steps + [writing.add(1, :g, :salt, :saucepan)]
    greedy = hand_in(ann, recipe, Method { ..timed_rice, steps })
    expect greedy.status() == 422 and greedy.text_at("error") == "cannot_be_followed"
    expect greedy.text_at("message").ends_with("past the amount that's listed")
    expect greedy.text_at("field") == "steps[6]"

    custard = hand_in(ann, recipe, cookbook.reliable(:custard))
    expect custard.status() == 422 and custard.text_at("field") == "ingredients[0]"
    expect ann.get("{recipe}/revisions/1").status() == 404
  })
}

test "revisions that are handed in together get different numbers" with scenarios {
  with_server(() => {
    ann = sign_up("ann")
    recipe = start_rice(ann)
    replies = simulate(only: [], () => tasks.map_index(3, _ => hand_in(ann, recipe, timed_rice)))
    expect replies.map(reply => reply.int_at("number")).sorted() == [1, 2, 3]
  })
}

test "results come overnight and no sooner, with the step where each failure went astray"
    with scenarios {
  with_server(() => {
    ann = sign_up("ann")
    recipe = start_rice(ann)
    expect hand_in(ann, recipe, timed_rice).text_at("night") == "2027-03-02T02:00:00.000Z"
    wait(16h + 59m)
    expect ann.get("{recipe}/revisions/1").json_at("results") == "null"

    wait(2m)
    morning = ann.get("{recipe}/revisions/1")
    expect morning.int_at("results.size") == 12
    expect morning.json_at("results.0.succeeded") == "true"
    expect morning.text_at("results.2.failures.0.problem") == "stopped for want of a lid"
    expect morning.int_at("results.2.failures.0.step") == 6
  })
}

test "the same steps get the same results on another night, which the server slept through"
    with scenarios {
  with_server(() => {
    ann = sign_up("ann")
    recipe = start_rice(ann)
    _ = hand_in(ann, recipe, timed_rice)
    wait(day)
    _ = hand_in(ann, recipe, timed_rice)
    kill()
    wait(day * 3)
    start([])
    wait(1m)

    again = ann.get("{recipe}/revisions/2")
    expect again.int_at("results.size") == 12
    expect again.json_at("results") == ann.get("{recipe}/revisions/1").json_at("results")
  })
}

test "whatever fails in the night, each revision gets its results" with scenarios {
  with_short_days(() => {
    ann = sign_up("ann")
    recipe = start_rice(ann)
    for _ in 0..2 { _ = hand_in(ann, recipe, dry_rice) }
    simulate(() => wait(6s))

    for number in 1..=2 {
      expect scenarios.becomes_true(
        15m,
        () => ann.get("{recipe}/revisions/{number}").json_at("results") != "null",
      )
    }
  })
}

// After a week the revision is due to be sent again, but after a second only its job can cook it.
test "a revision whose job is queued goes on waiting through an outage, and is cooked just after"
    with scenarios {
  outage = each(1s, day * 7)
  with_short_days(() => {
    ann = sign_up("ann")
    recipe = start_rice(ann)
    night = time.parse(hand_in(ann, recipe, dry_rice).text_at("night")) else panic("that's a time")
    booked = stored_rows("waiting")

    // The disk is too slow to save more than the job before the crash.
    scenarios.set_disk_fault(:slow(2s))
    wait(night - Clock.now() + 1s)
    kill()
    scenarios.set_disk_fault(:ok)
    expect stored_rows("waiting").size == 1 and stored_rows("waiting") != booked
    expect stored_rows("reports").is_empty()

    wait(outage)
    start([])
    wait(1m)
    expect log_in("ann").get("{recipe}/revisions/1").int_at("results.size") == 12
    expect stored_rows("waiting").is_empty()
  })
}

test "a recipe can be deleted just as it's cooked" with scenarios {
  with_short_days(() => {
    ann = sign_up("ann")
    (doomed, kept) = (start_rice(ann), start_rice(ann))
    _ = hand_in(ann, doomed, dry_rice)
    night = time.parse(hand_in(ann, kept, dry_rice).text_at("night")) else panic("that's a time")
    simulate(only: [], () => {
      wait(night - Clock.now() + 1ms * (Sim.below(12) - 4))
      expect ann.delete(doomed).status() == 204
      wait(1s)
    })

    wait(1m)
    expect ann.get("{doomed}/revisions/1").status() == 404
    expect ann.get("{kept}/revisions/1").int_at("results.size") == 12
  })
}

test "a recipe's history shows which cooks each revision gained and lost" with scenarios {
  with_server(() => {
    ann = sign_up("ann")
    recipe = start_rice(ann)
    for method in [timed_rice, cookbook.reliable(:rice), timed_rice] {
      _ = hand_in(ann, recipe, method)
    }

    expect ann.get(recipe).json_at("revisions.0.score") == "null"

    wait(day)
    history = ann.get(recipe)
    five = `["chidi","dolores","fern","hana","lowell"]`
    expect history.json_at("revisions.0.score")
      == `{"succeeded":7,"out_of":12,"gained":[],"lost":[]}`
    expect history.int_at("revisions.1.score.succeeded") == 12
    expect history.json_at("revisions.1.score.gained") == five
    expect history.json_at("revisions.2.score.lost") == five
  })
}

test "in the morning, a cook's diary shows every mixture after every step" with scenarios {
  with_server(() => {
    ann = sign_up("ann")
    recipe = start_rice(ann)
    _ = hand_in(ann, recipe, timed_rice)
    expect ann.get("{recipe}/revisions/1/diaries").status() == 409

    wait(day)
    reply = ann.get("{recipe}/revisions/1/diaries")
    expect reply.text_at("diaries.hana.1.did") == "added 368.64 g of water to the saucepan"
    expect reply.json_at("diaries.hana.4.mixtures.saucepan.temperature") == "70.2"
    expect reply.int_at("diaries.chidi.size") == 5

    served_water = ann.get("{recipe}/revisions/1").json_at("results.7.served.water")
    expect reply.json_at("diaries.hana.5.mixtures.saucepan.water") == served_water
  })
}

test "anyone can read the dishes and the vocabulary" with scenarios {
  with_server(() => {
    menu = anonymous().get("/dishes")
    expect menu.int_at("dishes.size") == 5 and menu.text_at("dishes.2.name") == "rice"
    expect menu.json_at("dishes.2.targets.2") == `{"quality":"water","low":55.0,"high":72.0}`

    words = anonymous().get("/vocabulary")
    named =
      List.filled_by(words.int_at("actions.size"), i => words.text_at("actions.{i}.example.action"))
    expect named.join(" ") == "add pour stir whisk rest heat preheat bake"
    expect words.text_at("signs.golden") == "browning is up to 30, give or take 5"
    expect words.text_at("otherwise.example.otherwise.0.until.sign") == "coats_spoon"
    expect words.json_at("at_most.example.at_most") == "20.0"
  })
}

test "editors who share a night each get their own results, though one of them leaves"
    with scenarios {
  with_server(() => {
    editors = ["ann", "bo", "cy"].map(name => sign_up(name))
    methods = [timed_rice, cookbook.reliable(:rice), dry_rice]
    paths = tasks.map_index(3, i => {
      recipe = start_rice(editors[i])
      expect hand_in(editors[i], recipe, methods[i]).status() == 201
      recipe
    })

    expect editors[2].delete("/me").status() == 204
    wait(day)
    expect editors[0].get(paths[0]).int_at("revisions.0.score.succeeded") == 7
    expect editors[1].get(paths[1]).int_at("revisions.0.score.succeeded") == 12
    for rest in ["", "/revisions/1", "/revisions/1/diaries"] {
      expect editors[1].get("{paths[0]}{rest}").status() == 404
    }
  })
}

test "a revision with fallbacks and a limit reads back, and its results and diaries show them"
    with scenarios {
  with_server(() => {
    ann = sign_up("ann")
    id = ann.post("/recipes", `{"title":"Caramel","dish":"caramel"}`).text_at("id")
    brief = writing.heat(:saucepan, :medium, :minutes(4), stirring: true)
    sent = json.encode(cookbook.caramel_with_no_skillet(brief))
    expect ann.post("/recipes/{id}/revisions", sent).status() == 201

    wait(day)
    kill()
    start([])
    morning = ann.get("/recipes/{id}/revisions/1")
    expect morning.json_at("method") == sent
    expect morning.text_at("method.steps.0.otherwise.0.to") == "saucepan"
    expect morning.json_at("method.steps.5.at_most") == "20.0"
    expect morning.json_at("results.2.failures.0").contains(`"step":2,"fallback":1,"cause"`)
    expect ann.get("/recipes/{id}").int_at("revisions.0.score.succeeded") == 10

    diaries = ann.get("/recipes/{id}/revisions/1/diaries")
    expect diaries.int_at("diaries.chidi.0.fallback") == 1
    expect diaries.json_at("diaries.gustav.5.timed_out") == "true"
    for field in ["fallback", "timed_out"] {
      expect not diaries.json_at("diaries.fern").contains(field)
    }
  })
}

test "no reply about a revision with no fallback or limit mentions either" with scenarios {
  with_server(() => {
    ann = sign_up("ann")
    recipe = start_rice(ann)
    _ = hand_in(ann, recipe, timed_rice)
    wait(day)
    for path in ["{recipe}/revisions/1", "{recipe}/revisions/1/diaries"] {
      reply = ann.get(path)
      expect reply.contains("chidi")
      expect not ["otherwise", "at_most", "fallback", "timed_out"].any(word => reply.contains(word))
    }
  })
}

test "a slip on only some ways is sent back with the first such cook's name" with scenarios {
  with_server(() => {
    ann = sign_up("ann")
    reply = ann.post("{start_rice(ann)}/revisions", json.encode(cookbook.rice_with_no_lid(1.6)))
    expect reply.status() == 422 and reply.text_at("field") == "steps[5].otherwise[0]"
    expect reply.text_at("message").ends_with("past the amount that's listed, on chidi's way")
  })
}

test "a fallback or a limit that's out of place gets 400, and saves nothing" with scenarios {
  with_server(() => {
    ann = sign_up("ann")
    recipe = start_rice(ann)
    rice = `{"ingredient":"rice","amount":1,"unit":"cup"`
    adding = rice + `,"action":"add","to":"bowl"`
    whisking = `{"action":"whisk","vessel":"bowl","until":{"minutes":2}`
    cooling = `{"action":"rest","vessel":"bowl","until":{"celsius":30}`
    with_two = cooling + `,"otherwise":[` + "{whisking}},{whisking}}]}"
    opening = `{"serve":"bowl","ingredients":[` + rice + `}],"steps":[` + adding + "},"

    for steps in [
      adding + `,"at_most":5}`,
      whisking + `,"at_most":5}`,
      cooling + `,"at_most":0}`,
      cooling + `,"at_most":0.25}`,
      cooling + `,"at_most":240.1}`,
      whisking + `,"otherwise":[` + whisking + "}]}",
      cooling + `,"otherwise":[]}`,
      cooling + `,"otherwise":[` + with_two + "]}",
      "{whisking}},".repeat(27) + with_two,
    ] {
      expect ann.post("{recipe}/revisions", "{opening}{steps}]}").status() == 400
    }

    expect stored_rows("revisions").is_empty() and stored_rows("waiting").is_empty()
    fullest = "{whisking}},".repeat(26) + with_two
    expect ann.post("{recipe}/revisions", "{opening}{fullest}]}").int_at("number") == 1
  })
}

test "a diary says who ran out, and the results don't" with scenarios {
  with_server(() => {
    ann = sign_up("ann")
    id = ann.post("/recipes", `{"title":"Caramel","dish":"caramel"}`).text_at("id")
    expect hand_in(ann, "/recipes/{id}", cookbook.caramel_sweetened_twice()).status() == 201

    wait(day)
    kill()
    start([])
    diaries = ann.get("/recipes/{id}/revisions/1/diaries")
    expect diaries.json_at("diaries.emeka.3.short_by") == "8.06"
    expect diaries.text_at("diaries.bruno.3.did")
      == "added 0 g of sugar to the saucepan, which was all that was left"
    for path in ["diaries.agnes", "diaries.bruno.0"] {
      expect not diaries.json_at(path).contains("short")
    }

    expect not ann.get("/recipes/{id}/revisions/1").contains("short")
    expect ann.get("/recipes/{id}").int_at("revisions.0.score.succeeded") == 12
  })
}

test "a pan that boils dry under a lid is too dry, and is left out of the diary" with scenarios {
  with_server(() => {
    ann = sign_up("ann")
    recipe = start_rice(ann)
    expect hand_in(ann, recipe, cookbook.dry_pan()).status() == 201

    wait(day)
    kill()
    start([])
    morning = ann.get("{recipe}/revisions/1")
    too_dry = `"too dry (water 0%, wanted 55 to 72%)"`
    expect morning.json_at("results.1").contains(too_dry + `,"step":2`)
    for cook in [4, 8, 10] { expect morning.json_at("results.{cook}").contains(too_dry) }
    expect morning.json_at("results.0").contains("too wet")
    expect morning.json_at("results.0.served.weight") == "15.3"

    diaries = ann.get("{recipe}/revisions/1/diaries")
    for name in ["bruno", "kavya"] { expect diaries.json_at("diaries.{name}.1.mixtures") == "\{}" }
  })
}
