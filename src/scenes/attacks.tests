// Sealing attacks, and opening them. duplicates.tests covers the copies that are refused.
import server/scenarios { wait }
import ../main { with_server }
import ./steps { attack, set_challenge, sign_up }

test "an attack is sealed, if it's within the budget" with scenarios {
  with_server(() => {
    (ann, bob) = (sign_up("ann"), sign_up("bob"))
    challenge = set_challenge(ann, `{"budget":1}`)
    expect attack(bob, challenge, ["lose sender 1"]).status() == 201
    expect attack(bob, challenge, ["lose sender 1", "lose sender 2"]).status() == 400
    expect attack(bob, challenge, ["repeat sender 1 after 7"]).status() == 400

    sealed = bob.get("{challenge}/attacks/sealed")
    expect sealed.int_at("items.size") == 1
      and sealed.text_at("items.0.tricks.0") == "lose sender 1"
    expect ann.get("{challenge}/attacks/sealed").int_at("items.size") == 0
  })
}

// Scenes begin on 2027-03-01, just after 09:00.
test "attacks are opened at midnight, in the order that they came" with scenarios {
  with_server(() => {
    (ann, bob) = (sign_up("ann"), sign_up("bob"))
    challenge = set_challenge(ann)
    expect ann.get(challenge).text_at("next_night") == "2027-03-02T00:00:00.000Z"
    _ = attack(bob, challenge, ["lose sender 1"])
    _ = attack(ann, challenge, ["lose sender 2"])
    wait(14h + 55m)
    expect ann.get("{challenge}/attacks").int_at("items.size") == 0

    wait(10m)
    open = ann.get("{challenge}/attacks")
    expect open.text_at("items.0.opponent") == "bob" and open.text_at("items.1.opponent") == "ann"
    expect open.text_at("items.0.tricks.0") == "lose sender 1" and open.int_at("items.0.night") == 1
    expect bob.get("{challenge}/attacks/sealed").int_at("items.size") == 0
  })
}
