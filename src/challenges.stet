// The routes by which members set each other challenges.
import error
import json { Json }
import server/http { Created, Reply, Request, Response, SignedIn }
import server/verbs { Verbs }
import ./pages { Page, Wanted }
import ./state { author, Brief, Challenge, database, Title }
import ./terms { Terms }

pub fn add_routes(edit router: http.Router<Text>) {
  router.write("POST /challenges", set)
  router.read("GET /challenges", list)
  router.read("GET /challenges/:challenge", show)
}

data ChallengeView is Json {
  id: Text,
  title: Text,
  brief: Text,
  setter: Text,
  set_at: Moment,
  terms: Terms,
}

fn view(id: Str, challenge: Challenge) -> ChallengeView {
  Challenge { setter, title, brief, terms, set_at } = challenge
  ChallengeView { id, title, brief, setter: setter.name, set_at, terms }
}

data NewChallenge is Json { title: Title, brief: Brief = "", terms: Terms = Terms {} }

fn set(caller: SignedIn<Text>, request: Request, new: NewChallenge) -> Response {
  database.write(request, caller, (state, tx) => {
    NewChallenge { title, brief, terms } = new
    id = tx.new_id()
    challenge = Challenge { setter: author(tx), title, brief, terms, set_at: tx.now }
    state.challenges.insert(id, challenge)
    Created(view(id, challenge)).respond()
  })
}

// The newest come first.
fn list(_: SignedIn<Text>, request: Request, wanted: Wanted) -> Page<ChallengeView> {
  database.read(request, state => {
    newest = state.challenges.all().reversed()
    pages.of(newest.page(wanted.from, wanted.limit, (id, challenge) => view(id, challenge)))
  })
}

fn show(_: SignedIn<Text>, challenge: Str) -> ChallengeView {
  view(challenge, error.found(database.state().challenges.get(challenge)))
}
