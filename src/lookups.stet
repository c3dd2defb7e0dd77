// Reading the tables, and adding to the attacks. A lookup panics if a row that has to be there
// isn't, so a route first checks any id that it was sent.
part of state

// Returns 0 if the member has no design in this challenge.
pub fn State.latest_version(self, challenge: Str, designer: Str) -> Int {
  @versions.count_under((challenge, designer))
}

pub fn State.designer_name(self, challenge: Str, designer: Str) -> Text {
  @designers.get((challenge, designer)) else panic("every design's designer is listed")
}

pub fn State.terms(self, challenge: Str) -> Terms {
  @challenges.get(challenge)?.terms else panic("a challenge is never removed")
}

pub fn State.setter_id(self, challenge: Str) -> MemberId {
  @challenges.get(challenge)?.setter.id else panic("a challenge is never removed")
}

pub fn State.version(self, key: VersionKey) -> Version {
  @versions.get(key) else panic("a version is never removed")
}

pub fn State.design(self, key: VersionKey) -> Design {
  (challenge, _, _) = key
  tables.parse_accepted(@terms(challenge), @version(key).written)
}

pub fn State.night(self, challenge: Str) -> Night {
  @playing.get(challenge) else panic("a night is only worked on while it's being played")
}

pub fn State.trial(self, key: VersionKey) -> Trial {
  @trials.get(key) else panic("an entrant has a trial once the house has searched it")
}

// Returns the tricks that a version's cheapest break was shortened to.
pub fn State.shortened(self, key: VersionKey, cheapest: Break) -> Schedule {
  (challenge, designer, version) = key
  @failures.get((challenge, designer, version, cheapest.attack))?.defeat.tricks
    else panic("a cheapest break is one of its version's failures")
}

pub fn State.examination(self, key: VersionKey) -> Examination {
  @examinations.get(key) else Examination {}
}

pub fn State.attack(self, challenge: Str, number: Int) -> Attack {
  @attacks.get((challenge, number)) else panic("an attack is never removed")
}

pub fn State.calendar(self, challenge: Str) -> Calendar {
  @calendars.get(challenge) else panic("every challenge has a calendar")
}

pub fn State.attack_count(self, challenge: Str) -> Int { @attacks.count_under(challenge) }

pub fn State.add_attack(edit self, challenge: Str, take attack: Attack) {
  @attacks.insert((challenge, @attack_count(challenge) + 1), attack)
}

// Returns the number of the first open attack that has just these tricks, in any order.
pub fn State.find_attack(self, challenge: Str, tricks: Schedule) -> Int? {
  claim if result is some(number) {
    @attacks.row((challenge, number)) is some(attack) and are_same(attack.tricks, tricks)
  }

  // The index only proposes, so the claim doesn't rest on how its keys are worded.
  for row in @attacks.all_with_key(it => it.tricks, (challenge, tricks_key(tricks))) {
    (_, number) = row.key()
    if are_same(row.value().tricks, tricks) { return number }
  }

  none
}

pub fn State.has_attack(self, challenge: Str, tricks: Schedule) -> Bool {
  @find_attack(challenge, tricks) is not none
}

// Opens an attack of the house's in the night that's being played, unless it's open already.
pub fn State.add_house_attack(edit self, challenge: Str, tricks: Schedule) {
  require @playing.has(challenge)

  if @has_attack(challenge, tricks) { return }
  @add_attack(challenge, Attack { opponent: none, tricks, night: @night(challenge).number })
}
