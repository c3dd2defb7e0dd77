// The stored data, and the rules that every change to it has to pass.
import server/saved_state { Tx }
import server/store
import ./terms { Terms }

pub type ChallengeId = Text
pub type MemberId = Text

// Members can't be renamed, so a row keeps the name that it will be shown with.
pub data Person { id: MemberId, name: Text }

// Returns the member that a change is made for.
pub fn author(tx: Tx) -> Person {
  member = tx.members.get(tx.user_id) else panic("a signed-in caller is a member")
  Person { id: tx.user_id, name: member.name }
}

pub type Title = Text where 1 <= it.size <= 200
pub type Brief = Text where it.size <= 4_000
pub data Challenge { setter: Person, title: Title, brief: Brief, terms: Terms, set_at: Moment }
pub data ChallengeIndexes { setter: store.Index<MemberId> }

pub ChallengeIndexes is store.Indexes<ChallengeId, Challenge> {
  fn add_keys(edit self, _id: ChallengeId, challenge: Challenge) {
    @setter.add(challenge.setter.id)
  }
}

pub data State {
  challenges: store.Table<ChallengeId, Challenge, store.InMemory, ChallengeIndexes> = store.Table(),
}

pub State is store.Tables

pub const database = saved_state.Database<State>.new()

pub State is saved_state.Stored {
  keeps_members = true

  // This runs after every change, whichever route or job made it. If a rule is broken, nothing is
  // saved. A rule with a message is a quota, which gets 409. The others only catch bugs.
  fn rules(before: State, after: State, edit tx: Tx) {
    State { challenges: _ } = after  // A new table won't compile until it's listed here.
    guard_challenges(before, after, edit tx)
  }
}

fn guard_challenges(before: State, after: State, edit tx: Tx) {
  is_fixed = after.challenges.all_old_rows(before.challenges, _ => false)
  tx.guard_rule("a challenge never changes", is_fixed)

  is_own =
    after.challenges.all_new_values(before.challenges, row => row.setter.id, id => id == tx.user_id)
  tx.guard_rule("members set challenges in their own name", is_own)

  tx.guard_rule(
    "a member sets at most 100 challenges",
    after.challenges.count_by(it => it.setter, tx.user_id) <= 100,
    message: "You can set at most 100 challenges.",
  )
}
