// What no route may give away or break. These tests find each route by themselves.
import server/access_test { Customer }
import server/request_search
import server/scenarios { anonymous, day, wait }
import server/two_worlds
import ../main { with_server }
import ../samples { hopeful }
import ./steps { attack, close, enter, practice, set_challenge, sign_up, submit }

// Bob's attack is different in two worlds, and Ann and a stranger try every route in both.
test "nobody else can tell what's in a sealed attack" with scenarios {
  set_time_limit(5m)
  two_worlds.run(with_server, worlds => {
    (ann, bob) = (sign_up("ann"), sign_up("bob"))
    challenge = set_challenge(ann)
    _ = submit(ann, challenge, hopeful)
    _ = worlds.secretly_either(
      owner: bob,
      outsiders: [ann, anonymous()],
      () => attack(bob, challenge, ["lose sender 1"]),
      () => attack(bob, challenge, ["repeat sender 2 after 3"]),
    )
  })
}

// Sends the requests that the next two tests can't guess.
fn set_up_member(name: Str) -> Customer {
  member = sign_up(name)
  challenge = set_challenge(member)
  _ = practice(member, challenge, hopeful, ["lose sender 1"])
  design = enter(member, challenge, hopeful)
  _ = attack(member, challenge, ["lose sender 1"])
  wait(day)
  _ = member.get("{design}/failures/1")
  _ = attack(member, challenge, ["lose sender 2"])
  _ = close(member, challenge, "9")
  Customer { people: [member] }
}

// Members share the whole contest.
test "a stranger can see and change nothing" with scenarios {
  set_time_limit(5m)
  access_test.run(with_server, set_up_member, [:shared("/*")])
}

test "no sequence of requests breaks a rule" (seed: request_search.Seed) with scenarios {
  request_search.run(with_server, seed, set_up_member)
}
