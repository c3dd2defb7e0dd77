// Signing up and logging in. An account can't be deleted, since its attacks are part of the record
// that other members' designs are judged by.
import error
import server/http { Anyone, NoLimit, Request, Response, SignedIn }
import server/members
import server/verbs { Verbs }
import ./state { database }

pub fn add_routes(edit router: http.Router<Text>) {
  router.write("POST /logout", log_out)

  // These hash a password, so they get a longer time limit.
  router.with(members.slow, group => {
    group.write("POST /join", join)
    group.write("POST /login", log_in)
  })
}

// server/members limits the rate of these two itself.
fn join(_: Anyone<NoLimit>, request: Request) -> Response {
  login = members.login_in(request, "name")

  // Other scripts have letters that look just like a member's.
  if not login.name.bytes.all(byte => byte is ' '..='~') {
    fail error.bad_request("a name may have only printable ASCII characters", code: "bad_name")
  }

  members.sign_up_and_log_in(request, login, database, (_, member) => {
    member.to_member().to_response()
  })
}

fn log_in(_: Anyone<NoLimit>, request: Request) -> Response {
  members.log_in_by_name(request, database)
}

fn log_out(caller: SignedIn<Text>, request: Request) -> Response {
  members.log_out(request, caller, database)
}
