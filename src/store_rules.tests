// These tests break each rule in `State.rules` on purpose. The routes never do, so nothing else
// would notice if a rule were weakened or removed.
import random
import ./contests { ann, challenge_by, contest, submit }
import ./samples { hopeful, tricks }

// Returns a State in which Ann has set the challenge "c", and has a design in it.
fn sample_state() -> State {
  var state = contest(calendar: none)
  submit(edit state, "ann", hopeful)
  state
}

fn add_version(edit state: State, designer: Str, number: Int) {
  state.versions.put(("c", designer, number), Version {
    written: hopeful,
    submitted_at: Moment.epoch(),
  })
}

// Returns whether the rules let `user_id` make this edit.
fn is_allowed(user_id: Str, make_edit: fn(edit State), before: State = sample_state()) -> Bool {
  var after = copy before, tx = saved_state.fake_tx(user_id, Moment.epoch())
  make_edit(edit after)
  saved_state.run_rules(before, after, edit tx)
  tx.broken_rule is none
}

test "a challenge never changes" {
  expect not is_allowed("ann", state => state.challenges.remove("c"))
  expect not is_allowed("ann", state => _ = state.challenges.update("c", c => c.terms.budget = 0))
}

test "members set challenges in their own name" {
  expect is_allowed("ann", state => state.challenges.insert("d", challenge_by(ann)))
  expect not is_allowed("bob", state => state.challenges.insert("d", challenge_by(ann)))
}

test "a member sets at most 100 challenges" {
  more = each(99, 100)
  allowed = is_allowed("ann", state => {
    for i in 0..more { state.challenges.insert("{i}", challenge_by(ann)) }
  })

  expect allowed == (more == 99)
}

test "a design's history never changes" {
  expect not is_allowed("ann", state => state.designers.remove(("c", "ann")))
  expect not is_allowed("ann", state => state.versions.remove(("c", "ann", 1)))
  expect not is_allowed("ann", state => {
    _ = state.versions.update(("c", "ann", 1), version => version.written.sender = [])
  })
}

test "only its designer adds to a design" {
  expect is_allowed("ann", state => add_version(edit state, "ann", 2))
  expect not is_allowed("bob", state => add_version(edit state, "ann", 2))
  expect not is_allowed("ann", state => state.designers.insert(("c", "bob"), "Bob"))
}

test "a design has at most 100 versions" {
  expect is_allowed("ann", state => for n in 2..=100 { add_version(edit state, "ann", n) })
  expect not is_allowed("ann", state => for n in 2..=101 { add_version(edit state, "ann", n) })
}

// Returns tables whose rows have this many bytes in all. The rules don't read them.
fn of_size(bytes: Int) -> Written {
  rows: List<tables.Line> =
    List.filled_by(bytes.ceil_div(200), i => " ".repeat(min(bytes - i * 200, 200)))
  half = rows.size / 2
  Written { sender: copy rows[..half], receiver: copy rows[half..] }
}

test "a member's versions take at most 5,000 KB, however they're sized and spread" (seed: u32) {
  var rng = random.new(Int(seed)), state = State {}, kilobytes = 0, refusals = 0
  while refusals < 3 {
    sizes = [0, 1_000, 1_001, 40_000, 40_000, rng.between(1, 40_000)]
    bytes = sizes[rng.below(6)]
    challenge = "{rng.below(100)}"
    key: VersionKey = (challenge, "ann", state.latest_version(challenge, "ann") + 1)
    version = Version { written: of_size(bytes), submitted_at: Moment.epoch() }
    cost = max(bytes.ceil_div(1_000), 1)
    fits = kilobytes + cost <= 5_000

    // Asking at every step is slow, so this only does that near the limit.
    if kilobytes > 4_950 or rng.chance(0.01) {
      expect is_allowed("ann", after => after.versions.insert(key, version), state) == fits
    }

    if fits {
      state.versions.insert(key, version)
      kilobytes += cost
    } else {
      refusals += 1
    }
  }

  expect is_allowed("bob", after => add_version(edit after, "bob", 1), state)
}

test "a challenge has at most 200 designs" {
  others = each(199, 200)
  var before = State {}
  for i in 0..others { before.designers.insert(("c", "{i}"), "Someone") }
  allowed = is_allowed("bob", state => state.designers.insert(("c", "bob"), "Bob"), before)
  expect allowed == (others == 199)
}

fn seal(edit state: State, owner: Str, id: Str, tricks: Schedule = []) {
  state.sealed.put(("c", id), Private(owner, Sealed { opponent: owner, tricks }))
}

test "members seal attacks in their own name, and never edit them" {
  var before = sample_state()
  seal(edit before, "bob", "1")
  expect is_allowed("bob", state => seal(edit state, "bob", "2"), before)
  expect not is_allowed("ann", state => seal(edit state, "bob", "2"), before)
  expect not is_allowed("ann", state => seal(edit state, "ann", "1"), before)
  expect not is_allowed(
    "bob",
    state => seal(edit state, "bob", "1", tricks(["lose sender 1"])),
    before,
  )
}

test "a member has at most 200 attacks in a challenge" {
  expect is_allowed("bob", state => for i in 0..200 { seal(edit state, "bob", "{i}") })
  expect not is_allowed("bob", state => for i in 0..201 { seal(edit state, "bob", "{i}") })
}

test "a challenge has at most 5,000 sealed attacks" {
  others = each(4_999, 5_000)
  var before = sample_state()
  for i in 0..others { seal(edit before, "{i}", "{i}") }
  expect is_allowed("bob", state => seal(edit state, "bob", "last"), before) == (others == 4_999)
}

fn attack_by(opponent: Person?) -> Attack { Attack { opponent, tricks: [], night: 1 } }

test "an open attack never changes" {
  var before = sample_state()
  before.add_attack("c", attack_by(none))
  expect is_allowed("", state => state.add_attack("c", attack_by(none)), before)
  expect not is_allowed("", state => state.attacks.remove(("c", 1)), before)
  expect not is_allowed(
    "",
    state => _ = state.attacks.update(("c", 1), row => row.night = 2),
    before,
  )
}

// Ann and then Bob have each sealed an attack, and the night is due at `due`.
fn before_the_night(due: Moment = Moment.epoch()) -> State {
  var state = sample_state()
  state.calendars.insert("c", Calendar { nights: 0, next_night: due })
  seal(edit state, "ann", "1", tricks(["lose sender 1"]))
  seal(edit state, "bob", "2", tricks(["lose sender 2"]))
  state
}

fn opened(id: Str, name: Str, phrase: Str) -> Attack {
  Attack { opponent: Person { id, name }, tricks: tricks([phrase]), night: 1 }
}

const anns = opened("ann", "ann", "lose sender 1")
const bobs = opened("bob", "bob", "lose sender 2")

fn open(edit state: State, unsealed: [Str], attacks: [Attack]) {
  for id in unsealed { state.sealed.remove(("c", id)) }
  for attack in attacks { state.add_attack("c", attack) }
}

fn may_begin(unsealed: [Str], attacks: [Attack], before: State = before_the_night()) -> Bool {
  is_allowed("", state => {
    open(edit state, unsealed, attacks)
    state.playing.put("c", Night { number: 1, seed: 0, entrants: [] })
    state.calendars.put("c", Calendar { nights: 0, next_night: none })
  }, before)
}

test "a night opens each sealed attack, once and in order" {
  expect may_begin(["1", "2"], [anns, bobs])
  expect not may_begin(["1", "2"], [bobs, anns])
  expect not may_begin(["1", "2"], [anns])
  expect not may_begin(["1", "2"], [anns, bobs, bobs])
  expect not may_begin(["1"], [anns, bobs])
  expect not may_begin(["1"], [anns])
}

test "an attack is opened with the tricks and the name that were sealed" {
  altered = each(
    opened("bob", "bob", "lose sender 3"),
    opened("bob", "ann", "lose sender 2"),
    opened("ann", "bob", "lose sender 2"),
    Attack { ..bobs, opponent: none },
  )

  expect not may_begin(["1", "2"], [anns, altered])
}

test "an attack isn't opened or erased before its night" {
  expect not may_begin(["1", "2"], [anns, bobs], before_the_night(Moment.epoch() + 1ms))
  expect not is_allowed("", state => open(edit state, ["1", "2"], [anns, bobs]), before_the_night())
  expect not is_allowed("ann", state => open(edit state, ["1"], []), before_the_night())
  expect not is_allowed("ann", state => open(edit state, [], [anns]), before_the_night())
}

test "what's sealed during a night isn't opened by it" {
  var before = before_the_night()
  before.playing.insert("c", Night { number: 1, seed: 1, entrants: [] })
  expect not may_begin(["1", "2"], [anns, bobs], before)
}

test "open attacks count toward a member's 200" {
  var before = sample_state()
  for _ in 0..200 { before.add_attack("c", attack_by(ann)) }
  expect not is_allowed("ann", state => seal(edit state, "ann", "1"), before)
}

const failure = Failure { defeat: Defeat { fault: :missing(1), tricks: [] }, night: 1 }

test "a failure is never erased" {
  var before = sample_state()
  before.calendars.insert("c", Calendar { nights: 0, next_night: none })
  before.failures.insert(("c", "ann", 1, 1), failure)
  expect is_allowed("", state => state.failures.insert(("c", "ann", 1, 2), failure), before)
  expect not is_allowed("", state => state.failures.remove(("c", "ann", 1, 1)), before)
}

test "a new failure doesn't show before its night is published" {
  nights = each(0, 1, 2)
  var before = sample_state()
  before.calendars.insert("c", Calendar { nights, next_night: none })
  late = Failure { ..failure, night: 2 }
  allowed = is_allowed("", state => state.failures.insert(("c", "ann", 1, 1), late), before)
  expect allowed == (nights == 1)
}

fn standing(designer: Str, faced: Int = 2) -> Standing {
  Standing {
    entrant: Entrant { designer, version: 1 },
    trial: Trial { notes: 3, ticks: 1, rows: 2, faced },
    failures: 0,
    submitted_at: Moment.epoch(),
  }
}

// The first night has two attacks, and Ann's and Bob's designs have each faced this many.
fn end_of_the_night(faced: Int = 2, searched: Size = 2) -> State {
  var state = sample_state()
  for _ in 0..2 { state.add_attack("c", attack_by(none)) }
  standings = [standing("ann", faced), standing("bob", faced)]
  for it in standings { state.trials.insert(it.entrant.key("c"), it.trial) }
  entrants = standings.map(it => it.entrant)
  state.playing.insert("c", Night { number: 1, seed: 0, entrants, searched })
  state.calendars.insert("c", Calendar { nights: 0, next_night: none })
  state
}

fn rank(edit state: State, designs: [Standing], night: Int = 1) {
  ranking = Ranking { night, published_at: Moment.epoch(), attacks: 2, designs, opponents: [] }
  state.rankings.put("c", ranking)
}

fn may_publish(designs: [Standing], before: State = end_of_the_night(), night: Int = 1) -> Bool {
  is_allowed("", state => {
    rank(edit state, designs, night)
    state.playing.remove("c")
    state.calendars.put("c", Calendar { ..state.calendar("c"), nights: night })
  }, before)
}

test "a version is only ranked once it has faced every attack" {
  (faced, shown) = (each(1, 2), each(1, 2))
  allowed = may_publish([standing("ann", shown), standing("bob", shown)], end_of_the_night(faced))
  expect allowed == (faced == 2 and shown == 2)
}

test "a ranking has each of its night's entrants once, after the house has searched them" {
  (anns_place, bobs_place) = (standing("ann"), standing("bob"))
  expect may_publish([bobs_place, anns_place])
  expect not may_publish([]) and not may_publish([anns_place])
  expect not may_publish([anns_place, anns_place])
  expect not may_publish([anns_place, bobs_place, anns_place])
  expect not may_publish([anns_place, bobs_place], end_of_the_night(searched: 1))
  expect not may_publish([anns_place, bobs_place], night: 2)
}

test "a night's ranking, its end and its place in the calendar come together" {
  (ranks, ends, counts) = (each(false, true), each(false, true), each(false, true))
  allowed = is_allowed("", state => {
    if ranks { rank(edit state, [standing("ann"), standing("bob")]) }
    if ends { state.playing.remove("c") }
    if counts {
      state.calendars.put("c", Calendar { nights: 1, next_night: none })
    }
  }, end_of_the_night())

  expect allowed == (ranks == ends and ends == counts)
}

fn with_status(status: Status) -> State {
  var state = sample_state()
  state.calendars.insert("c", Calendar {
    nights: if status is :closed { 1 } else { 0 },
    next_night: if status is :open { Moment.epoch() } else { none },
    last_night: 1,
  })

  state
}

test "only an open challenge takes designs and attacks" {
  status = each(Status.all)
  (before, is_taken) = (with_status(status), status is :open)
  expect is_allowed("ann", state => add_version(edit state, "ann", 2), before) == is_taken
  expect is_allowed("bob", state => state.designers.insert(("c", "bob"), "Bob"), before) == is_taken
  expect is_allowed("bob", state => seal(edit state, "bob", "1"), before) == is_taken
}

test "a last night never changes" {
  night: NightNumber? = each(none, some(1), some(2))
  allowed = is_allowed(
    "ann",
    state => _ = state.calendars.update("c", it => it.last_night = night),
    with_status(:open),
  )

  expect allowed == (night == 1)
}

test "only its setter ends a challenge, and another night has to begin first" {
  (user, is_playing, last_night) = (each("ann", "bob"), each(false, true), each(1..6))
  next_night: Moment? = if is_playing { none } else { Moment.epoch() }
  var before = sample_state()
  before.calendars.insert("c", Calendar { nights: 2, next_night })
  ended = Calendar { nights: 2, next_night, last_night }
  expect is_allowed(user, state => state.calendars.put("c", ended), before)
    == (user == "ann" and last_night >= if is_playing { 5 } else { 4 })
}

test "nothing in a closed challenge changes" {
  (status, change) = (each(Status.judging, Status.closed), each(0..6))
  before = with_status(status)
  next = Failure { ..failure, night: before.calendar("c").nights + 1 }
  allowed = is_allowed(
    "",
    state => match change {
      0 => state.add_attack("c", attack_by(none))
      1 => state.trials.insert(("c", "ann", 1), standing("ann").trial)
      2 => state.failures.insert(("c", "ann", 1, 1), next)
      3 => state.playing.insert("c", Night { number: 2, seed: 0, entrants: [] })
      4 => state.examinations.insert(("c", "ann", 1), Examination {})
      else => _ = state.calendars.update("c", it => it.next_night = Moment.epoch())
    },
    before,
  )

  expect allowed == (status is :judging)
}

fn end_of_the_last_night() -> State {
  var state = end_of_the_night()
  _ = state.calendars.update("c", it => it.last_night = 1)
  for designer in ["ann", "bob"] {
    state.examinations.insert(("c", designer, 1), Examination { is_over: true })
  }

  state
}

test "a final ranking waits for every design's examination" {
  var before = end_of_the_last_night()
  before.examinations.remove(("c", "bob", 1))
  if each(false, true) {
    before.examinations.insert(("c", "bob", 1), Examination { size: 2 })
  }

  expect not may_publish([standing("ann"), standing("bob")], before)
}

test "a final ranking places no design above one with a higher safe_up_to" {
  (above, below) = (each(0..4), each(0..4))
  var before = end_of_the_last_night()
  before.examinations.put(("c", "ann", 1), Examination { size: above, is_over: true })
  before.examinations.put(("c", "bob", 1), Examination { size: below, is_over: true })
  expect may_publish([standing("ann"), standing("bob")], before) == (above >= below)
}

test "a final ranking leaves out no design, revision or attack" {
  designs = [standing("ann"), standing("bob")]
  var before = end_of_the_last_night()
  expect may_publish(designs, before)

  match each(0..3) {
    0 => add_version(edit before, "ann", 2)
    1 => {
      before.designers.insert(("c", "cyd"), "Cyd")
      add_version(edit before, "cyd", 1)
    }
    else => seal(edit before, "bob", "1")
  }

  expect not may_publish(designs, before)
}
