// The routes for what the nights have published.
import error
import format
import json { Json }
import server/http { Request, SignedIn }
import server/verbs { Verbs }
import ./game { play }
import ./mischief { Schedule }
import ./pages { Page, Wanted }
import ./state { database, Failure, Standing, State }
import ./tables { Design }
import ./traces

pub fn add_routes(edit router: http.Router<Text>) {
  router.read("GET /challenges/:challenge/ranking", show_ranking)
  router.read("GET /challenges/:challenge/designs/:designer/:version/failures", list_failures)
  router.read(
    "GET /challenges/:challenge/designs/:designer/:version/failures/:attack",
    show_failure,
  )
}

// Before the first night, `night` is 0 and nobody is ranked.
data RankingView {
  night: Int = 0,
  final: Bool = false,
  published_at: Moment? = none,
  attacks: Int = 0,
  designs: List<StandingView> = [],
  opponents: List<CreditView> = [],
}

// `tricks_to_break` and `broken_by_attack` are null for a design that nothing has beaten.
// Only a last night examines a design, so `safe_up_to` is null until the final ranking.
data StandingView {
  place: Int,
  designer: Text,
  designer_id: Text,
  version: Int,
  tricks_to_break: Int?,
  broken_by_attack: Int?,
  safe_up_to: Int?,
  failures: Int,
  notes: Int,
  ticks: Int,
  rows: Int,
}

data CreditView is Json { place: Int, opponent: Text, points: Int }
RankingView is Json { writes_null = true }
StandingView is Json { writes_null = true }

fn show_ranking(_: SignedIn<Text>, request: Request, challenge: Str) -> RankingView {
  database.read(request, state => ranking_view(state, challenge))
}

fn ranking_view(state: State, challenge: Str) -> RankingView {
  _ = error.found(state.challenges.get(challenge))
  ranking = state.rankings.get(challenge) else return RankingView {}
  final = state.calendar(challenge).status() is :closed
  RankingView {
    night: ranking.night,
    final,
    published_at: ranking.published_at,
    attacks: ranking.attacks,
    designs: List.filled_by(ranking.designs.size, at => {
      standing_view(state, challenge, at + 1, ranking.designs[at], final)
    }),
    // Opponents with the same points share a place.
    opponents: ranking.opponents.map(credit => {
      ahead = ranking.opponents.partition_point(other => other.points > credit.points)
      CreditView { place: ahead + 1, opponent: credit.opponent, points: credit.points }
    }),
  }
}

fn standing_view(
  state: State,
  challenge: Str,
  place: Int,
  standing: Standing,
  is_final: Bool,
) -> StandingView {
  Standing { entrant, trial, failures, .. } = standing
  StandingView {
    place,
    designer: state.designer_name(challenge, entrant.designer),
    designer_id: entrant.designer,
    version: entrant.version,
    tricks_to_break: trial.cheapest?.tricks,
    broken_by_attack: trial.cheapest?.attack,
    safe_up_to: if is_final {
      state.examination(entrant.key(challenge)).safe_up_to()
    } else {
      none
    },
    failures,
    notes: trial.notes,
    ticks: trial.ticks,
    rows: trial.rows,
  }
}

// `opponent` is null for the house, and `tricks` is the shortened schedule.
data FailureView { attack: Int, opponent: Text?, night: Int, failure: Text, tricks: Schedule }
FailureView is Json { writes_null = true }

data FailureTrace is Json { summary: format.Flat<FailureView>, events: List<Text> }

// Returns none until the night that found the failure is over.
fn published(
  state: State,
  challenge: Str,
  design: Design,
  attack: Int,
  failure: Failure,
) -> FailureView? {
  require state.challenges.has(challenge)

  if failure.night > state.calendar(challenge).nights { return none }

  // It was true when it was saved, but a release may have changed the rules of the game since.
  if play(state.terms(challenge), design, failure.defeat.tricks).fault != failure.defeat.fault {
    fail error.other("a shortened trace no longer produces its failure")
  }

  FailureView {
    attack,
    opponent: state.attack(challenge, attack).opponent?.name,
    night: failure.night,
    failure: traces.describe(failure.defeat.fault),
    tricks: failure.defeat.tricks,
  }
}

fn list_failures(
  _: SignedIn<Text>,
  request: Request,
  challenge: Str,
  designer: Str,
  version: Int,
  wanted: Wanted,
) -> Page<FailureView> {
  database.read(request, state => {
    if not state.versions.has((challenge, designer, version)) { fail error.not_found() }
    design = state.design((challenge, designer, version))
    failures = state.failures.all().under((challenge, designer, version))
    pages.of(failures.page(wanted.from, wanted.limit, ((_, _, _, attack), failure) => {
      published(state, challenge, design, attack, failure)
    }))
  })
}

fn show_failure(
  _: SignedIn<Text>,
  request: Request,
  challenge: Str,
  designer: Str,
  version: Int,
  attack: Int,
) -> FailureTrace {
  database.read(request, state => {
    failure = error.found(state.failures.get((challenge, designer, version, attack)))
    design = state.design((challenge, designer, version))
    summary = error.found(published(state, challenge, design, attack, failure))
    trace = traces.of(state.terms(challenge), design, summary.tricks)
    FailureTrace { summary: format.Flat(summary), events: trace.events }
  })
}
