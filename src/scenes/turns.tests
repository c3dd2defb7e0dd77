// How long one setter's challenges can hold up another's.
import random
import server/scenarios { set_disk_fault, start, TestClient, wait_for }
import ../main { with_server }
import ../samples { hopeful }
import ../tables { Written }
import ./steps { ranked, set_challenge, sign_up, submit, wait_until_the_night_is_due }

// Sets this many challenges that end tonight. If `is_examined`, most of their tasks are the
// examination's, and otherwise they're the usual night's.
fn set_busy(
  setter: TestClient,
  count: Int,
  designers: [TestClient],
  is_examined: Bool,
) -> List<Text> {
  List.filled_by(count, _ => {
    terms = if is_examined { `{"parcels":1}` } else { `{"budget":1}` }
    challenge = set_challenge(setter, terms, last_night: 1)
    if is_examined {
      _ = submit(designers[0], challenge, Written {
        sender: ["idle | start | send a with 1{", send a with 1".repeat(3)} |"],
        receiver: ["idle | get a | deliver | one"],
      })
    } else {
      for designer in designers { _ = submit(designer, challenge, hopeful) }
    }

    challenge
  })
}

// Plays tonight until this challenge closes, and returns how long it was judged for.
fn time_judging(member: TestClient, challenge: Str) -> Duration {
  wait_until_the_night_is_due(member, challenge)
  wait_for(1m, () => member.get(challenge).text_at("status") != "open")
  began = Clock.monotonic()
  wait_for(1h, () => member.get(challenge).text_at("status") == "closed")
  Clock.monotonic() - began
}

// A scene's work takes no time, so a slow disk stands in for slow tasks.
test "however many challenges the others set, a setter waits for one turn of each setter's"
    with scenarios {
  set_time_limit(2m)
  (seed, is_examined) = (each(0..6), each(false, true))
  with_server(() => {
    var rng = random.new(seed)
    members = ["ann", "bob", "cyd"].map(name => sign_up(name))
    (ann, rivals) = (members[0], 1 + seed % 2)
    first = set_busy(ann, 1, members, is_examined)[0]
    set_disk_fault(:slow(1s))
    alone = time_judging(ann, first)

    set_disk_fault(:ok)
    others =
      members[1..=rivals].flat_map(it => set_busy(it, rng.between(8, 16), members, is_examined))
    second = set_busy(ann, 1, members, is_examined)[0]
    set_disk_fault(:slow(1s))
    expect time_judging(ann, second) <= alone * (1 + rivals)

    // The others' are still under way at a restart, and end as Ann's did alone.
    set_disk_fault(:ok)
    start([])
    for challenge in others + [second] {
      wait_for(1h, () => ann.get(challenge).text_at("status") == "closed")
      expect ranked(ann, challenge) == ranked(ann, first)
    }
  })
}
