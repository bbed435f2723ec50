// An HTTP service where indexers edit a book's index together. NOTES.md lists what must always
// hold, and README.md says how each of those rules is checked.
import cores
import settings
import system
import server/config
import server/http
import server/saved_state
import ./access
import ./deleted_headings
import ./headings
import ./publication
import ./revisions
import ./state { database }

fn add_routes(edit router: http.Router<Text>) {
  claim before http.Router.adds(_, route, _) {
    route.entry is :credential | :staff or route.text == "GET /healthz"
  }

  headings.add_routes(edit router)
  deleted_headings.add_routes(edit router)
  revisions.add_routes(edit router)
  publication.add_routes(edit router)
  router.health("/healthz", () => true)
}

fn main() {
  system.private_file_modes()
  host = settings.host("HOST") else "127.0.0.1"
  port = settings.port("PORT") else 8080
  team = access.Team.from_settings()
  http_config = http.Config {
    max_body: 256 << 10,  // A heading that cites every page separately still fits.
    staff_role: access.editor_role,
    logged_params: ["id", "number"],
  }

  // Check the settings first, since opening the data may upgrade it, and that can't be undone.
  http_config.validate(host)
  with saved_state.Store = database.open() {
    cores.each(config.core_count(port), _ => {
      http.serve(
        host,
        port,
        http_config,
        request => team.sign_in(request),
        http.coded_errors,
        add_routes,
        store: database.upkeep(),
      )
    })
  }
}
