// The routes by which members set each other challenges, and end them.
import error
import json { Json }
import server/http { Created, Later, Reply, Request, Response, SignedIn }
import server/verbs { Verbs }
import ./calendars
import ./pages { Page, Wanted }
import ./state { author, Brief, Calendar, Challenge, database, NightNumber, State, Status, Title }
import ./terms { Terms }

pub fn add_routes(edit router: http.Router<Text>) {
  router.write("POST /challenges", set)
  router.write("POST /challenges/:challenge/close", close)
  router.read("GET /challenges", list)
  router.read("GET /challenges/:challenge", show)
}

// `next_night` is null while a night is being played, and after the last.
data ChallengeView {
  id: Text,
  title: Text,
  brief: Text,
  setter: Text,
  set_at: Moment,
  terms: Terms,
  nights_played: Int,
  next_night: Moment?,
  last_night: Int?,
  status: Status,
}

ChallengeView is Json { writes_null = true }

fn view(state: State, id: Str) -> ChallengeView {
  Challenge { setter, title, brief, terms, set_at } = error.found(state.challenges.get(id))
  calendar = state.calendar(id)
  ChallengeView {
    id,
    title,
    brief,
    setter: setter.name,
    set_at,
    terms,
    nights_played: calendar.nights,
    next_night: calendar.next_night,
    last_night: calendar.last_night,
    status: calendar.status(),
  }
}

data NewChallenge is Json {
  title: Title,
  brief: Brief = "",
  terms: Terms = Terms {},
  last_night: NightNumber? = none,
}

fn set(caller: SignedIn<Text>, request: Request, new: NewChallenge) -> Response {
  database.write(request, caller, (state, tx) => {
    NewChallenge { title, brief, terms, last_night } = new
    id = tx.new_id()
    challenge = Challenge { setter: author(tx), title, brief, terms, set_at: tx.now }
    state.challenges.insert(id, challenge)
    calendars.add_calendar(edit state, id, last_night, tx.now)
    Created(view(state, id)).respond()
  })
}

data Ending is Json { last_night: NightNumber }

fn close(
  caller: SignedIn<Text>,
  request: Request,
  challenge: Str,
  ending: Later<Ending>,
) -> Response {
  database.write(request, caller, (state, tx) => {
    if error.found(state.challenges.get(challenge)).setter.id != tx.user_id {
      fail error.forbidden("only its setter can end a challenge")
    }

    set_last_night(edit state, challenge, ending.read().last_night)
    http.json_of(200, view(state, challenge))
  })
}

fn set_last_night(edit state: State, challenge: Str, last_night: NightNumber) {
  calendar = state.calendar(challenge)
  if calendar.last_night == last_night { return }
  if calendar.last_night is not none {
    fail error.conflict("this challenge already has another last night", code: "already_set")
  }

  if last_night < calendar.nights_begun() + 2 {
    fail error.conflict("another night has to begin before the last", code: "too_soon")
  }

  state.calendars.put(challenge, Calendar { ..calendar, last_night })
}

// The newest come first.
fn list(_: SignedIn<Text>, request: Request, wanted: Wanted) -> Page<ChallengeView> {
  database.read(request, state => {
    newest = state.challenges.all().reversed()
    pages.of(newest.page(wanted.from, wanted.limit, (id, _) => view(state, id)))
  })
}

fn show(_: SignedIn<Text>, challenge: Str) -> ChallengeView { view(database.state(), challenge) }
