// What the scripts here share. Each starts in an empty folder, with the program's path in PROGRAM,
// a free port in PORT and its address in URL.
import exec
import json { Json }
import settings
import tasks
import web

data Login is Json { name: Text, password: Text }
data Joined is Json { token: Text }
pub data Recipe is Json { id: Text }
pub data Receipt is Json { number: Int }
pub data Failure { problem: Text, step: Int }
pub data Result { cook: Text, failures: List<Failure> }
data Revision is Json { results: List<Result>? }

pub fn program() -> exec.Command { settings.program("PROGRAM") else panic("PROGRAM isn't set") }

// Starts the server, and waits until it says that it's ready.
pub fn start(command: exec.Command) -> exec.Child {
  options = exec.Start {
    output: :pipe,
    error: :inherit,
    settings: [exec.EnvVar { name: "NIGHT_EVERY_SECONDS", value: "1" }],
    overrides: exec.any_environment(),
  }

  :started(server) = exec.start(command, options) else panic("the server didn't start")
  if Exec.stream(server, :output)?.next() is none { panic("the server didn't start") }
  server
}

pub fn sign_up(name: Str) -> web.Client {
  url = settings.url("URL") else panic("URL isn't set")
  var api = web.Client { site: web.site(url) }
  login = Login { name, password: "a long password" }
  token = api.post_json<Joined>("/join", json.encode(login)).token
  api.auth = web.bearer_from_secret(copy token, url)
  api
}

pub fn results(api: web.Client, id: Str, number: Int) -> List<Result>? {
  api.get_json<Revision>("/recipes/{id}/revisions/{number}").results
}

pub fn wait_for_results(
  api: web.Client,
  id: Str,
  number: Int,
  most: Duration = 1m,
) -> List<Result> {
  for _ in 0..most.ms() / 100 {
    if results(api, id, number) is some(cooked) { return cooked }
    _ = tasks.sleep(100ms)
  }

  panic("the revision wasn't cooked")
}
