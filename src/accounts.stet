// Signing up and logging in. An account can't be deleted, since its attacks are part of the record
// that other members' designs are judged by.
import error
import settings
import sha256
import server/account
import server/http { Anyone, NoLimit, Request, Response, SignedIn }
import server/members
import server/verbs { Verbs }
import ./state { database }

pub fn add_routes(edit router: http.Router<Text>) {
  router.write("POST /logout", log_out)

  // These hash a password, so they get a longer time limit.
  router.with(members.slow, group => {
    group.write("POST /join", join)
    group.write("POST /login", log_in)
  })
}

// Who may join, which main provides. With no code, anyone may.
pub data Admission { code: settings.Secret? }

pub fn read_admission() -> Admission {
  // `settings.secret` would take an empty code for none, and open the group to everyone.
  code = Env.get("JOIN_CODE") else return Admission { code: none }
  if code.exact_bytes().size < 16 {
    fail settings.invalid("JOIN_CODE", "it has to be at least 16 bytes")
  }

  Admission { code: settings.Secret.of(code) }
}

fn check_code(request: Request) {
  code = settings.Given<Admission>.get().code else return

  // This only fails if what was sent isn't one text, and then it isn't the code.
  sent = account.text_if_sent(request, "code") catch _ { none }
  if not (sent is some(text) and sha256.constant_time_eq(text, code.expose().exact_bytes())) {
    fail error.forbidden("joining takes the group's code")
  }
}

// server/members limits the rate of sign-ups and logins itself.
fn join(_: Anyone<NoLimit>, request: Request) -> Response {
  // While the group has a code, nobody joins unless their own request has exactly that code.
  claim before members.sign_up_and_log_in(_, _, _, _) {
    any settings.Given<Admission>.get() returned admission {
      if admission.code is some(code) {
        any account.text_if_sent(asked, field) returned sent {
          identical(asked, request)
            and field == "code"
            and sent is some(text)
            and text.bytes == code.expose().exact_bytes()
        }
      }
    }
  }

  // This comes first, so that a stranger can't learn which names are taken.
  check_code(request)
  login = members.login_in(request, "name")

  // Other scripts have letters that look just like a member's.
  if not login.name.bytes.all(byte => byte is ' '..='~') {
    fail error.bad_request("a name may have only printable ASCII characters", code: "bad_name")
  }

  members.sign_up_and_log_in(request, login, database, (_, member) => {
    member.to_member().to_response()
  })
}

fn log_in(_: Anyone<NoLimit>, request: Request) -> Response {
  members.log_in_by_name(request, database)
}

fn log_out(caller: SignedIn<Text>, request: Request) -> Response {
  members.log_out(request, caller, database)
}
