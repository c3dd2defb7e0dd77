// Messengers Who Lose Things: a contest between tiny protocols and schedules of mischief. NOTES.md
// lists what must always hold, and README.md says how each of those rules is checked.

import cores
import settings
import system
import server/auth
import server/config
import server/http
import server/members
import server/private_rows
import server/saved_state
import ./accounts
import ./attacks
import ./calendars
import ./challenges
import ./designs
import ./nights
import ./practice
import ./results
import ./state { database }

// A sealed attack can only be read for the member who sent it, and by the night that opens it.
claim never uses private_rows.read_as except [attacks.reader_for, nights.open_attacks]
claim never uses private_rows.Private.read_for_index

// Only `begin_or_skip` begins a night, so its claim about memory covers them all.
claim never uses nights.begin except [calendars.begin_or_skip]

// A new member's name is in printable ASCII. package.stet leaves no other way to add or rename one.
claim before members.sign_up_and_log_in(_, login, _, _) {
  every byte in login.name.bytes { 0x20 <= byte <= 0x7e }
}

// Only `join` adds a member, so its claim about the group's code covers them all.
claim never uses members.sign_up_and_log_in except [accounts.join]

fn add_routes(edit router: http.Router<Text>) {
  accounts.add_routes(edit router)
  challenges.add_routes(edit router)
  designs.add_routes(edit router)
  attacks.add_routes(edit router)
  practice.add_routes(edit router)
  results.add_routes(edit router)
  calendars.add_work(edit router)
  nights.add_work(edit router)
  router.health("/healthz", () => true)
}

fn sign_in(request: http.SignInRequest) -> auth.SignIn<Text> {
  members.identify_caller(request, database.members())
}

// HOSTS lists the names that the server answers to, DATA is the folder for its data, NIGHT_EVERY
// is the time between nights, and JOIN_CODE is what a new member has to know.
fn main() {
  system.private_file_modes()  // so that this machine's other users can't read what it saves
  host = settings.host("HOST") else "127.0.0.1"
  port = settings.port("PORT") else 8080
  rhythm = calendars.read_rhythm()
  admission = accounts.read_admission()
  http_config = http.Config { max_body: 65_536, logged_params: ["challenge"] }

  // Check the settings first, since opening the data may upgrade it, and that can't be undone.
  http_config.validate(host)
  with saved_state.Store = database.open(),
      settings.Given = settings.give(rhythm),
      settings.Given = settings.give(admission) {
    cores.each(config.core_count(port), _ => {
      http.serve(
        host,
        port,
        http_config,
        sign_in,
        http.coded_errors,
        add_routes,
        store: database.upkeep(),
      )
    })
  }
}
