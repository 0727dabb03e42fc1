// A job service that turns workers' reports into a steady percentage and a finishing estimate.
// NOTES.md lists the rules that must always hold.

import cores
import settings
import system
import server/auth
import server/config
import server/http
import server/members
import server/private_rows
import server/saved_state
import ./access
import ./accounts
import ./operators
import ./owners
import ./privacy
import ./room
import ./state { database }
import ./workers

// A saved job can only be read through these functions, each of which says whom it lets in.
claim never uses private_rows.read_as except [
  access.owner_for,
  access.owner_in,
  access.work_on,
  state.State.rules,
]

fn add_routes(edit router: http.Router<Text>) {
  accounts.add_routes(edit router)
  owners.add_routes(edit router)
  workers.add_routes(edit router)
  operators.add_routes(edit router)
  router.health("/healthz", () => true)
}

fn sign_in(request: http.SignInRequest) -> auth.SignIn<Text> {
  members.identify_caller(request, database.members())
}

// HOSTS lists the names that the server answers to, and DATA is the folder for its data.
fn main() {
  system.private_file_modes()  // so that this machine's other users can't read what it saves
  host = settings.host("HOST") else "127.0.0.1"
  port = settings.port("PORT") else 8080

  http_config = http.Config {
    max_body: 65_536,
    staff_role: access.Role.operator.rank,
    logged_params: ["id"],  // The log shows each write's :id, so it mustn't be a secret.
  }

  // Check the settings first, since opening the data may upgrade it, and that can't be undone.
  http_config.validate(host)
  job_room = room.from_settings()
  door = access.door_from_settings()
  with settings.Given = settings.give(job_room),
      settings.Given = settings.give(door),
      saved_state.Store = database.open() {
    members.add_admin_from_env(
      "OPERATOR_NAME",
      "OPERATOR_PASSWORD",
      database,
      role: access.Role.operator.rank,
    )

    with settings.Given = settings.give(workers.Started { at: Clock.monotonic() }) {
      cores.each(config.core_count(port), _ => {
        http.serve(
          host,
          port,
          http_config,
          sign_in,
          http.coded_errors,
          add_routes,
          store: database.upkeep(),
        )
      })
    }
  }
}
