// A service that seals an experiment's decision plan, and masks its versions until the client
// closes it. NOTES.md lists the rules that must always hold.
import cores
import settings
import system
import server/auth
import server/config
import server/http
import server/members
import server/saved_state
import ./accounts
import ./experiments
import ./explorations
import ./findings
import ./mask
import ./reports
import ./state { database }
import ./uploads

// Only closing reads the key to the codes. Only that and later analyses put the versions' names on
// their results.
claim never uses mask.Mask.key except [state.State.close]
claim never uses findings.Findings.new except [state.State.prepare_closing, state.State.explore]

// A stored visitor says which version they saw. They leave the state only for the list, whose lines
// are proved not to show that.
claim never uses state.State.visitors_of except [reports.list_visitors]

fn add_routes(edit router: http.Router<Text>) {
  accounts.add_routes(edit router)
  experiments.add_routes(edit router)
  uploads.add_routes(edit router)
  reports.add_routes(edit router)
  explorations.add_routes(edit router)
  router.health("/healthz", () => true)
}

fn sign_in(request: http.SignInRequest) -> auth.SignIn<Text> {
  members.identify_caller(request, database.members())
}

fn main() {
  system.private_file_modes()  // so that this machine's other users can't read what it saves
  host = settings.host("HOST") else "127.0.0.1"
  port = settings.port("PORT") else 8080
  http_config = http.Config { max_body: 65_536, logged_params: ["id"] }

  // Check the settings first, since opening the data may upgrade it, and that can't be undone.
  http_config.validate(host)
  with saved_state.Store = database.open() {
    cores.each(config.core_count(port), _ => {
      http.serve(
        host,
        port,
        http_config,
        sign_in,
        http.coded_errors,
        add_routes,
        store: database.upkeep(),
      )
    })
  }
}
