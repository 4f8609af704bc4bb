// Recipes for Literal Cooks: editors hand in recipes, and a dozen simulated cooks follow them
// overnight. NOTES.md lists the rules that must always hold, and README.md says what checks each.

import cores
import settings
import system
import tasks
import server/auth
import server/config
import server/http
import server/jobs
import server/members
import server/private_rows
import server/saved_state
import ./access
import ./accounts
import ./handbook
import ./overnight
import ./privacy
import ./recipes
import ./revisions
import ./schedule
import ./state { database }

// A saved row can only be read for its owner, or by the night's job. That takes this claim and
// those in access.stet. It trusts sign-in, and doesn't hide keys or counts.
claim never uses private_rows.read_as except [
  access.viewer_for,
  access.writer_for,
  access.for_the_cooks,
]

// A revision is the same work at every try, so a limit that stopped one try would stop them all.
claim before jobs.Queue.run(_, _, _, _, _, options) {
  options.limits == tasks.Limits { cpu: :total(forever) } and options.try_timeout == forever
}

fn add_routes(edit router: http.Router<Text>) {
  accounts.add_routes(edit router)
  handbook.add_routes(edit router)
  recipes.add_routes(edit router)
  revisions.add_routes(edit router)
  overnight.add_work(edit router)
  router.health("/healthz", () => true)
}

fn sign_in(request: http.SignInRequest) -> auth.SignIn<Text> {
  members.identify_caller(request, database.members())
}

// HOSTS lists the names that the server answers to, and DATA is the folder for its data.
fn main() {
  system.private_file_modes()  // so that this machine's other users can't read what it saves
  host = settings.host("HOST") else "127.0.0.1"
  port = settings.port("PORT") else 8080
  nights = schedule.from_settings()

  http_config = http.Config {
    max_body: 65_536,
    logged_params: ["id"],  // The log shows each write's :id, so it mustn't be a secret.
  }

  // Check the settings first, since opening the data may upgrade it, and that can't be undone.
  http_config.validate(host)
  with saved_state.Store = database.open(), settings.Given = settings.give(nights) {
    // Up to four cores serve requests. They share what's provided above, and each has its own
    // copy of anything that's created inside this call.
    cores.each(config.core_count(port), _ => {
      http.serve(
        host,
        port,
        http_config,
        sign_in,
        http.coded_errors,
        add_routes,
        store: database.upkeep(),
      )
    })
  }
}
