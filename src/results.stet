// The routes for what the nights have published.
import error
import format
import json { Json }
import server/http { Request, SignedIn }
import server/verbs { Verbs }
import ./mischief { Schedule }
import ./pages { Page, Wanted }
import ./state { database, Failure, State }
import ./traces

pub fn add_routes(edit router: http.Router<Text>) {
  router.read("GET /challenges/:challenge/designs/:designer/:version/failures", list_failures)
  router.read(
    "GET /challenges/:challenge/designs/:designer/:version/failures/:attack",
    show_failure,
  )
}

// `opponent` is null for the house, and `tricks` is the shortened schedule.
data FailureView { attack: Int, opponent: Text?, night: Int, failure: Text, tricks: Schedule }
FailureView is Json { writes_null = true }

data FailureTrace is Json { summary: format.Flat<FailureView>, events: List<Text> }

// Returns none until the night that found the failure is over.
fn published(state: State, challenge: Str, attack: Int, failure: Failure) -> FailureView? {
  if failure.night > state.calendar(challenge).nights { return none }
  FailureView {
    attack,
    opponent: state.attack(challenge, attack).opponent?.name,
    night: failure.night,
    failure: traces.describe(failure.defeat.fault),
    tricks: failure.defeat.tricks,
  }
}

fn list_failures(
  _: SignedIn<Text>,
  request: Request,
  challenge: Str,
  designer: Str,
  version: Int,
  wanted: Wanted,
) -> Page<FailureView> {
  database.read(request, state => {
    if not state.versions.has((challenge, designer, version)) { fail error.not_found() }
    failures = state.failures.all().under((challenge, designer, version))
    pages.of(failures.page(wanted.from, wanted.limit, ((_, _, _, attack), failure) => {
      published(state, challenge, attack, failure)
    }))
  })
}

fn show_failure(
  _: SignedIn<Text>,
  request: Request,
  challenge: Str,
  designer: Str,
  version: Int,
  attack: Int,
) -> FailureTrace {
  database.read(request, state => {
    failure = error.found(state.failures.get((challenge, designer, version, attack)))
    summary = error.found(published(state, challenge, attack, failure))
    design = state.design((challenge, designer, version))
    trace = traces.of(state.terms(challenge), design, summary.tricks)

    // Only a release that changed the rules of the game could do this.
    if trace.failure != summary.failure { panic("a shortened trace still produces its failure") }
    FailureTrace { summary: format.Flat(summary), events: trace.events }
  })
}
