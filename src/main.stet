// An account recovery service. NOTES.md lists the rules that must always hold.
import cores
import settings
import system
import server/config
import server/http
import server/saved_state
import ./access
import ./background
import ./mailer
import ./privacy
import ./routes/admin
import ./routes/claimant
import ./routes/losses
import ./routes/objections
import ./routes/owner
import ./routes/witness
import ./state { database }

fn add_routes(edit router: http.Router<Text>) {
  admin.add_routes(edit router)
  owner.add_routes(edit router)
  claimant.add_routes(edit router)
  witness.add_routes(edit router)
  losses.add_routes(edit router)
  objections.add_routes(edit router)
  router.health("/healthz", () => true)
}

fn main() {
  system.private_file_modes()  // so that this machine's other users can't read what it saves
  host = settings.host("HOST") else "127.0.0.1"
  port = settings.port("PORT") else 8080
  tokens = access.staff_tokens_from_env()
  hosts = if mailer.from_env() is some(sender) { sender.own_hosts() } else { [] }
  http_config = http.Config { max_body: 65_536, logged_params: ["name", "id"], hosts }

  // Check the settings first, since opening the data may upgrade it, and that can't be undone.
  http_config.validate(host)
  with saved_state.Store = database.open(), settings.Given = settings.give(tokens.staff()) {
    cores.each(config.core_count(port), _ => {
      sender = mailer.from_env()  // Each core needs its own.
      http.serve(
        host,
        port,
        http_config,
        request => access.sign_in(tokens, request),
        http.coded_errors,
        router => {
          add_routes(edit router)
          background.add_jobs(edit router, sender)
        },
        store: database.upkeep(),
      )
    })
  }
}
