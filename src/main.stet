// An archive whose records lose detail with age. NOTES.md lists what must always hold.
import cores
import settings
import system
import server/auth
import server/config
import server/http
import server/members
import server/saved_state
import server/slots
import ./access { Role }
import ./daily
import ./memory/ledger
import ./memory/researchers
import ./memory/scans
import ./routes/accounts
import ./routes/cases
import ./routes/forms
import ./routes/holds
import ./routes/preview
import ./routes/records
import ./routes/search
import ./routes/sweeps
import ./state { database }

fn add_routes(edit router: http.Router<Text>) {
  accounts.add_routes(edit router)
  forms.add_routes(edit router)
  records.add_routes(edit router)
  cases.add_routes(edit router)
  holds.add_routes(edit router)
  sweeps.add_routes(edit router)
  preview.add_routes(edit router)
  search.add_routes(edit router)
  router.health("/healthz", () => true)
}

fn sign_in(request: http.SignInRequest) -> auth.SignIn<Text> {
  members.identify_caller(request, database.members())
}

fn main() {
  system.private_file_modes()  // so that this machine's other users can't read what it saves
  host = settings.host("HOST") else "127.0.0.1"
  port = settings.port("PORT") else 8080
  http_config = http.Config {
    max_body: 131_072,
    staff_role: Role.admin.code,
    logged_params: ["id"],  // The log shows each write's :id, so it mustn't be a secret.
  }

  // Check the settings first, since opening the data may upgrade it, and that can't be undone.
  http_config.validate(host)
  with saved_state.Store = database.open(), scans.Scans = scans.Running.new() {
    members.add_admin_from_env("ADMIN_NAME", "ADMIN_PASSWORD", database, role: Role.admin.code)

    // Legal staff have to be able to place holds even if these fail, as on a full disk.
    ledger.count_older_data() catch e {
      Log.line("couldn't count the memory that fading needs: {e}")
    }

    daily.catch_up() catch e { Log.line("couldn't catch up with the daily sweeps: {e}") }

    with slots.Slots = slots.SlotTable.new() {
      cores.each(config.core_count(port), _ => {
        http.serve(
          host,
          port,
          http_config,
          sign_in,
          http.coded_errors,
          add_routes,
          store: database.upkeep(),
          order: researchers.GiveWay {},
        )
      })
    }
  }
}
