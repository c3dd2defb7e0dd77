// The stored data. lookups.stet reads it, store_rules.stet has the rules that every change to it
// has to pass, and evidence.stet says what the saved results mean.
part lookups, store_rules, evidence

import server/private_rows { Private }
import server/saved_state { Tx }
import server/store
import ./examination { Examination }
import ./game { play }
import ./mischief { are_same, is_within_budget, Schedule }
import ./referee { Fault }
import ./shorten { Defeat }
import ./tables { Design, Written }
import ./terms { Budget, Terms }

pub type ChallengeId = Text
pub type MemberId = Text

// Members can't be renamed, so a row keeps the name that it will be shown with.
pub data Person { id: MemberId, name: Text }

// Returns the member that a change is made for.
pub fn author(tx: Tx) -> Person {
  member = tx.members.get(tx.user_id) else panic("a signed-in caller is a member")
  Person { id: tx.user_id, name: member.name }
}

pub type Title = Text where 1 <= it.size <= 200
pub type Brief = Text where it.size <= 4_000
pub data Challenge { setter: Person, title: Title, brief: Brief, terms: Terms, set_at: Moment }
pub data ChallengeIndexes { setter: store.Index<MemberId> }

pub ChallengeIndexes is store.Indexes<ChallengeId, Challenge> {
  fn add_keys(edit self, _id: ChallengeId, challenge: Challenge) {
    @setter.add(challenge.setter.id)
  }
}

// One version of a member's design, within a challenge. A design's versions are numbered from 1.
pub data Entrant { designer: MemberId, version: Int }

// The same as a table's key, which has the challenge in front. It's a tuple so that a challenge's
// rows, or one design's, can be found by how their keys begin.
pub type VersionKey = (ChallengeId, MemberId, Int)

pub fn Entrant.key(self, challenge: Str) -> VersionKey { (challenge, @designer, @version) }

pub data Version { written: Written, submitted_at: Moment }
pub data VersionIndexes { kilobytes: store.Index<(MemberId, Int)> }

// A version has an entry for each kilobyte of its rows, and at least one. So counting a member's
// entries adds up their versions' sizes, without reading any. `key.1` is the designer, and isn't
// given a name because any edit to an index's code counts as a change to the saved types.
pub VersionIndexes is store.Indexes<VersionKey, Version> {
  fn add_keys(edit self, key: VersionKey, version: Version) {
    Written { sender, receiver } = version.written
    bytes = sender.sum(row => row.size) + receiver.sum(row => row.size)
    for kilobyte in 0..max(bytes.ceil_div(1_000), 1) { @kilobytes.add((key.1, kilobyte)) }
  }
}

// An attack that's waiting for the next night. Its key's second part is an id, and those are in the
// order that the attacks came.
pub type SealedKey = (ChallengeId, Text)
pub data Sealed { opponent: Text, tricks: Schedule }
pub data SealedIndexes { opponent: store.Index<(ChallengeId, MemberId)> }

pub SealedIndexes is store.Indexes<SealedKey, Private<Sealed>> {
  fn add_keys(edit self, key: SealedKey, stored: Private<Sealed>) {
    @opponent.add((key.0, stored.owner))
  }
}

// An attack that has been opened. A challenge's attacks are numbered from 1, and are never removed.
// The house's have no opponent.
pub type AttackKey = (ChallengeId, Int)
pub data Attack { opponent: Person?, tricks: Schedule, night: Int }

pub data AttackIndexes {
  opponent: store.Index<(ChallengeId, MemberId)>,
  tricks: store.Index<(ChallengeId, Text)>,
}

pub fn tricks_key(tricks: Schedule) -> Text { tricks.map(trick => "{trick}").sorted().join(", ") }

pub AttackIndexes is store.Indexes<AttackKey, Attack> {
  fn add_keys(edit self, key: AttackKey, attack: Attack) {
    if attack.opponent is some(opponent) { @opponent.add((key.0, opponent.id)) }
    @tricks.add((key.0, tricks_key(attack.tricks)))
  }
}

pub type NightNumber = Int where it >= 1

// `nights` counts the nights that are over. There's no `next_night` while one is being played, or
// after the last.
pub data Calendar { nights: Int, next_night: Moment?, last_night: NightNumber? = none }
pub data CalendarIndexes { due: store.Index<Moment> }

pub CalendarIndexes is store.Indexes<ChallengeId, Calendar> {
  fn add_keys(edit self, _id: ChallengeId, calendar: Calendar) {
    if calendar.next_night is some(time) { @due.add(time) }
  }
}

pub type Status = open | judging | closed

// This goes by the nights that were saved, so no clock can reopen a challenge.
pub fn Calendar.status(self) -> Status {
  last = @last_night else return :open
  if @nights >= last { return :closed }
  if @nights == last - 1 and @next_night is none { :judging } else { :open }
}

pub fn Calendar.nights_begun(self) -> Int {
  if @next_night is none and @status() is not :closed { @nights + 1 } else { @nights }
}

// A night that's being played. The house has had its turn at the first `searched` entrants.
pub data Night {
  number: Int,
  seed: Int,
  entrants: List<Entrant>,
  searched: Size = 0,
  points: List<Credit>? = none,  // as they stood when the last night's examination began
}

// How one version has done.
pub data Trial {
  notes: Int,  // that both sides send when there's no mischief
  ticks: Int,  // until the last delivery in that game
  rows: Int,
  faced: Int = 0,  // It has faced the attacks from 1 to this.
  cheapest: Break? = none,
}

// The first attack that beat a version with this few tricks, once it was shortened.
pub data Break { attack: Int, tricks: Budget }

// The key is a VersionKey, and then the attack's number.
pub type FailureKey = (ChallengeId, MemberId, Int, Int)
pub data Failure { defeat: Defeat, night: Int }

// The latest night's results. `attacks` is how many there were to face.
pub data Ranking {
  night: Int,
  published_at: Moment,
  attacks: Int,
  designs: List<Standing>,
  opponents: List<Credit>,
}

pub data Standing { entrant: Entrant, trial: Trial, failures: Int, submitted_at: Moment }
pub data Credit { opponent: Text, points: Size }

pub data State {
  challenges: store.Table<ChallengeId, Challenge, store.InMemory, ChallengeIndexes> = store.Table(),
  designers: store.Table<(ChallengeId, MemberId), Text> = store.Table(),  // their names
  versions: store.Table<VersionKey, Version, store.InMemory, VersionIndexes> = store.Table(),
  sealed: store.Table<SealedKey, Private<Sealed>, store.InMemory, SealedIndexes> = store.Table(),
  attacks: store.Table<AttackKey, Attack, store.InMemory, AttackIndexes> = store.Table(),
  calendars: store.Table<ChallengeId, Calendar, store.InMemory, CalendarIndexes> = store.Table(),
  playing: store.Table<ChallengeId, Night> = store.Table(),
  trials: store.Table<VersionKey, Trial> = store.Table(),
  failures: store.Table<FailureKey, Failure> = store.Table(),
  rankings: store.Table<ChallengeId, Ranking> = store.Table(),
  examinations: store.Table<VersionKey, Examination> = store.Table(),
}

pub State is store.Tables

pub const database = saved_state.Database<State>.new()
