// The routes for attacks. An attack is a schedule for a whole challenge, and it's sealed until the
// next night, so that nobody can tune a design to it or copy it first.
import error
import json { Json }
import server/http { Created, Reply, Request, Response, SignedIn }
import server/private_rows { Private, Reader }
import server/verbs { Verbs }
import ./inputs
import ./mischief { are_same, Schedule }
import ./pages { Page, Wanted }
import ./state { author, database, Sealed, State }

pub fn add_routes(edit router: http.Router<Text>) {
  router.write("POST /challenges/:challenge/attacks", submit)
  router.read("GET /challenges/:challenge/attacks/sealed", list_sealed)
  router.read("GET /challenges/:challenge/attacks", list_open)
}

data NewAttack is Json { tricks: Schedule }
data SealedView is Json { id: Text, tricks: Schedule }

fn submit(caller: SignedIn<Text>, request: Request, challenge: Str, new: NewAttack) -> Response {
  database.write(request, caller, (state, tx) => {
    inputs.check_budget(inputs.open_terms(state, challenge), new.tricks)
    check_new(state, reader_for(caller), challenge, new.tricks)
    id = tx.new_id()
    sealed = Sealed { opponent: author(tx).name, tricks: new.tricks }
    state.sealed.insert((challenge, id), Private(tx.user_id, sealed))
    Created(SealedView { id, tricks: new.tricks }).respond()
  })
}

// Refuses a copy of an open attack, or of one that the sender has sealed. Other members' sealed
// attacks don't count, since a refusal would confirm a guess at one.
fn check_new(state: State, sender: Reader, challenge: Str, tricks: Schedule) {
  spec is_open = any number: Int {
    state.attacks.row((challenge, number)) is some(attack) and are_same(attack.tricks, tricks)
  }

  spec is_own = any id: Text {
    state.sealed.row((challenge, id)) is some(stored)
      and stored.owner == sender.owner
      and stored.read(sender) is some(sealed)
      and are_same(sealed.tricks, tricks)
  }

  // What's new is never refused, and no refusal gives away another member's sealed attack.
  claim if fails { is_open or is_own }
  claim if is_own { fails }

  if state.find_attack(challenge, tricks) is some(number) {
    fail error.conflict(
      "this challenge already has those tricks, as attack {number}",
      code: "duplicate",
    )
  }

  for row in state.sealed.all_with_key(it => it.opponent, (challenge, sender.owner)) {
    stored = row.value()
    sealed = stored.read(sender) else panic("its owner can read it")
    if are_same(sealed.tricks, tricks) {
      fail error.conflict("you already have a sealed attack with those tricks", code: "duplicate")
    }
  }
}

// Lists the caller's own attacks that are waiting for the next night.
fn list_sealed(
  caller: SignedIn<Text>,
  request: Request,
  challenge: Str,
  wanted: Wanted,
) -> Page<SealedView> {
  database.read(request, state => {
    _ = error.found(state.challenges.get(challenge))
    own = state.sealed.all_with_key(it => it.opponent, (challenge, caller.id))
    pages.of(own.page(wanted.from, wanted.limit, ((_, id), stored) => {
      SealedView { id, tricks: (try stored.read(reader_for(caller))).tricks }
    }))
  })
}

// `opponent` is null for the house.
data AttackView { attack: Int, opponent: Text?, tricks: Schedule, night: Int }
AttackView is Json { writes_null = true }

fn list_open(
  _: SignedIn<Text>,
  request: Request,
  challenge: Str,
  wanted: Wanted,
) -> Page<AttackView> {
  database.read(request, state => {
    _ = error.found(state.challenges.get(challenge))
    attacks = state.attacks.all().under(challenge)
    pages.of(attacks.page(wanted.from, wanted.limit, ((_, attack), row) => {
      AttackView { attack, opponent: row.opponent?.name, tricks: row.tricks, night: row.night }
    }))
  })
}

pub fn reader_for(caller: SignedIn<Text>) -> Reader {
  claim result.owner == caller.id

  private_rows.read_as(caller.id)
}
