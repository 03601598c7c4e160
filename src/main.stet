// A service that turns approved building notices into loops for lobby screens. NOTES.md has the
// rules that must always hold.
import cores
import settings
import system
import server/auth
import server/config
import server/http
import server/members
import server/saved_state
import ./accounts
import ./approvals
import ./calendar
import ./drafts
import ./playback
import ./screen_routes
import ./state { database, manager_role }
import ./take_downs

// Rules 5 and 6: no change puts anything on a screen, except by an approval or a take-down that has
// gone through.
claim before state.note_change(publishes_nothing) inside http.run_route, accounts.remove_manager {
  publishes_nothing or approvals.approve_at returned _ or take_downs.take_down_at returned _
}

fn add_routes(edit router: http.Router<Text>) {
  accounts.add_routes(edit router)
  drafts.add_routes(edit router)
  screen_routes.add_routes(edit router)
  approvals.add_routes(edit router)
  take_downs.add_routes(edit router)
  playback.add_routes(edit router)
  router.health("/healthz", () => true)
}

fn sign_in(request: http.SignInRequest) -> auth.SignIn<Text> {
  members.identify_caller(request, database.members())
}

fn main() {
  system.private_file_modes()  // so that this machine's other users can't read what it saves
  host = settings.host("HOST") else "127.0.0.1"
  port = settings.port("PORT") else 8080
  building_zone = calendar.zone_from_settings()
  leaver = accounts.leaver_from_settings()
  http_config = http.Config { max_body: 65_536, staff_role: manager_role, logged_params: ["id"] }

  // Check the settings first, since opening the data may upgrade it, and that can't be undone.
  http_config.validate(host)
  with saved_state.Store = database.open(), settings.Given = settings.give(building_zone) {
    members.add_admin_from_env("MANAGER_NAME", "MANAGER_PASSWORD", database, role: manager_role)
    if leaver is some(name) { accounts.remove_manager(name) }
    cores.each(config.core_count(port), _ => {
      http.serve(
        host,
        port,
        http_config,
        sign_in,
        http.coded_errors,
        add_routes,
        store: database.upkeep(),
      )
    })
  }
}
