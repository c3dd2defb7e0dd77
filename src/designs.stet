// The routes for designs. A member has one design in each challenge, so whatever they submit there
// after the first is a revision, and can't leave its past behind.
import error
import json { Json }
import server/http { Created, Reply, Request, Response, SignedIn }
import server/verbs { Verbs }
import ./inputs
import ./pages { Page, Wanted }
import ./state { author, database, State, Version, VersionKey }
import ./tables { Lines, Written }

pub fn add_routes(edit router: http.Router<Text>) {
  router.write("POST /challenges/:challenge/designs", submit)
  router.read("GET /challenges/:challenge/designs", list)
  router.read("GET /challenges/:challenge/designs/:designer/:version", show)
}

data VersionView is Json {
  designer: Text,
  designer_id: Text,
  version: Int,
  submitted_at: Moment,
  sender: Lines,
  receiver: Lines,
}

fn view(state: State, key: VersionKey) -> VersionView {
  Version { written, submitted_at } = error.found(state.versions.get(key))
  (challenge, designer_id, version) = key
  VersionView {
    designer: state.designer_name(challenge, designer_id),
    designer_id,
    version,
    submitted_at,
    sender: written.sender,
    receiver: written.receiver,
  }
}

fn submit(caller: SignedIn<Text>, request: Request, challenge: Str, written: Written) -> Response {
  database.write(request, caller, (state, tx) => {
    _ = inputs.design(inputs.open_terms(state, challenge), written)
    number = state.latest_version(challenge, tx.user_id) + 1
    if number == 1 {
      state.designers.insert((challenge, tx.user_id), author(tx).name)
    }

    key: VersionKey = (challenge, tx.user_id, number)
    state.versions.insert(key, Version { written, submitted_at: tx.now })
    Created(view(state, key)).respond()
  })
}

// Lists each design's latest version.
fn list(_: SignedIn<Text>, request: Request, challenge: Str, wanted: Wanted) -> Page<VersionView> {
  database.read(request, state => {
    _ = error.found(state.challenges.get(challenge))
    designers = state.designers.all().under(challenge)
    pages.of(designers.page(wanted.from, wanted.limit, ((_, designer), _) => {
      view(state, (challenge, designer, state.latest_version(challenge, designer)))
    }))
  })
}

fn show(_: SignedIn<Text>, challenge: Str, designer: Str, version: Int) -> VersionView {
  view(database.state(), (challenge, designer, version))
}
