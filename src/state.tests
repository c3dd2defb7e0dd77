// These tests break each rule in `State.rules` on purpose. The routes never do, so nothing else
// would notice if a rule were weakened or removed.

const ann = Person { id: "ann", name: "Ann" }

fn challenge_by(setter: Person) -> Challenge {
  Challenge { setter, title: "Three parcels", brief: "", terms: Terms {}, set_at: Moment.epoch() }
}

// Returns a State in which Ann has set the challenge "c".
fn sample_state() -> State {
  var state = State {}
  state.challenges.insert("c", challenge_by(ann))
  state
}

// Returns whether the rules let `user_id` make this edit to the sample State.
fn is_allowed(user_id: Str, make_edit: fn(edit State)) -> Bool {
  before = sample_state()
  var after = copy before, tx = saved_state.fake_tx(user_id, Moment.epoch())
  make_edit(edit after)
  saved_state.run_rules(before, after, edit tx)
  tx.broken_rule is none
}

test "a challenge never changes" {
  expect not is_allowed("ann", state => state.challenges.remove("c"))
  expect not is_allowed("ann", state => _ = state.challenges.update("c", c => c.terms.budget = 0))
}

test "members set challenges in their own name" {
  expect is_allowed("ann", state => state.challenges.insert("d", challenge_by(ann)))
  expect not is_allowed("bo", state => state.challenges.insert("d", challenge_by(ann)))
}

test "a member sets at most 100 challenges" {
  more = each(99, 100)
  allowed = is_allowed("ann", state => {
    for i in 0..more { state.challenges.insert("{i}", challenge_by(ann)) }
  })

  expect allowed == (more == 99)
}
