// The stored data, and the rules that every change to it has to pass.
import server/saved_state { Tx }
import server/store
import ./tables { Written }
import ./terms { Terms }

pub type ChallengeId = Text
pub type MemberId = Text

// Members can't be renamed, so a row keeps the name that it will be shown with.
pub data Person { id: MemberId, name: Text }

// Returns the member that a change is made for.
pub fn author(tx: Tx) -> Person {
  member = tx.members.get(tx.user_id) else panic("a signed-in caller is a member")
  Person { id: tx.user_id, name: member.name }
}

pub type Title = Text where 1 <= it.size <= 200
pub type Brief = Text where it.size <= 4_000
pub data Challenge { setter: Person, title: Title, brief: Brief, terms: Terms, set_at: Moment }
pub data ChallengeIndexes { setter: store.Index<MemberId> }

pub ChallengeIndexes is store.Indexes<ChallengeId, Challenge> {
  fn add_keys(edit self, _id: ChallengeId, challenge: Challenge) {
    @setter.add(challenge.setter.id)
  }
}

// A design's versions are numbered from 1.
pub type VersionKey = (ChallengeId, MemberId, Int)
pub data Version { written: Written, submitted_at: Moment }

pub data State {
  challenges: store.Table<ChallengeId, Challenge, store.InMemory, ChallengeIndexes> = store.Table(),
  designers: store.Table<(ChallengeId, MemberId), Text> = store.Table(),  // their names
  versions: store.Table<VersionKey, Version> = store.Table(),
}

pub State is store.Tables

pub const database = saved_state.Database<State>.new()

// Returns 0 if the member has no design in this challenge.
pub fn State.latest_version(self, challenge: Str, designer: Str) -> Int {
  @versions.count_under((challenge, designer))
}

pub fn State.designer_name(self, challenge: Str, designer: Str) -> Text {
  @designers.get((challenge, designer)) else panic("every design's designer is listed")
}

pub State is saved_state.Stored {
  keeps_members = true

  // This runs after every change, whichever route or job made it. If a rule is broken, nothing is
  // saved. A rule with a message is a quota, which gets 409. The others only catch bugs.
  fn rules(before: State, after: State, edit tx: Tx) {
    // A new table won't compile until it's listed here.
    State { challenges: _, designers: _, versions: _ } = after
    guard_challenges(before, after, edit tx)
    guard_designs(before, after, edit tx)
  }
}

fn guard_challenges(before: State, after: State, edit tx: Tx) {
  is_fixed = after.challenges.all_old_rows(before.challenges, _ => false)
  tx.guard_rule("a challenge never changes", is_fixed)

  is_own =
    after.challenges.all_new_values(before.challenges, row => row.setter.id, id => id == tx.user_id)
  tx.guard_rule("members set challenges in their own name", is_own)

  tx.guard_rule(
    "a member sets at most 100 challenges",
    after.challenges.count_by(it => it.setter, tx.user_id) <= 100,
    message: "You can set at most 100 challenges.",
  )
}

fn guard_designs(before: State, after: State, edit tx: Tx) {
  are_fixed = after.designers.all_old_rows(before.designers, _ => false)
    and after.versions.all_old_rows(before.versions, _ => false)
  tx.guard_rule("a design's history never changes", are_fixed)

  are_own = after.designers.all_changes(before.designers, ((_, id), _, _) => id == tx.user_id)
    and after.versions.all_changes(before.versions, ((_, id, _), _, _) => id == tx.user_id)
  tx.guard_rule("only its designer adds to a design", are_own)

  tx.guard_rule(
    "a design has at most 100 versions",
    after.versions.all_changes(before.versions, ((_, _, number), _, _) => number <= 100),
    message: "A design can have at most 100 versions.",
  )

  tx.guard_rule(
    "a challenge has at most 200 designs",
    after.designers.all_changes(before.designers, ((challenge, _), _, _) => {
      after.designers.count_under(challenge) <= 200
    }),
    message: "A challenge can have at most 200 designs.",
  )
}
