// Joining, and logging in and out: who may, and under which names.
import json
import server/members
import server/rules
import server/saved_state
import server/scenarios { anonymous, as_user, checkpoint, start, wait }
import ../main { with_server }
import ../state { database }
import ./steps { join, log_in, password_of, set_challenge, sign_up }

test "logging out ends just the token that it's sent with" with scenarios {
  with_server(() => {
    first = sign_up("ann")
    second = as_user("ann").with_login(log_in("ann"))
    expect first.post("/logout", "").status() == 204
    expect first.get("/challenges").status() == 401
    expect second.get("/challenges").status() == 200
  })
}

test "names that differ only in case are the same" with scenarios {
  with_server(() => {
    expect join("ann").status() == 200
    expect join("ANN").status() == 409

    login = json.object().put("name", "ANN").put("password", password_of("ann"))
    expect anonymous().post("/login", login.finish()).status() == 200
  })
}

test "a stranger can't take a name that looks like a member's" with scenarios {
  with_server(() => {
    expect join("ann").status() == 200
    for name in ["\u{430}nn", "\u{ff41}nn", "José"] {
      refusal = join(name)
      expect refusal.status() == 400 and refusal.text_at("error") == "bad_name"
      expect log_in(name).status() == 401
    }

    for name in ["o'neil", "Ann Lee", "bill", "biII"] { expect join(name).text_at("name") == name }
  })
}

// This program adds a member whose name `/join` refuses, as data from before that rule may have.
fn add_jose(_program: Str) -> u8 {
  {
    with saved_state.Store = database.open() {
      hash = members.hash_password(password_of("José"), database)
      database.change(
        rules.no_caller(),
        (_, tx) => _ = members.add_account(edit tx, "José", hash, database),
      )
    }
  } catch _ {
    return 1
  }

  0
}

test "a member who already has such a name keeps it" with scenarios {
  scenarios.run(main.main, autostart: false, other_programs: add_jose, () => {
    expect scenarios.run_command("", program: "add_jose").exit_code == 0
    start([])
    expect join("José").status() == 400
    jose = as_user("José").with_login(log_in("José"))
    expect jose.get(set_challenge(jose)).text_at("setter") == "José"
  })
}

// server/members refuses a slash itself.
test "a name may have any printable ASCII character, and no other" (others: [Char; 8])
    with scenarios {
  with_server(() => {
    for i, char in List.filled_by(128, code => Char(u8(code))) + others {
      reply = join("a{char}{i}")
      if char is ' '..='~' and char != '/' {
        expect reply.status() == 200
      } else {
        expect reply.status() == 400 and reply.text_at("error") == "bad_name"
      }
    }
  })
}

const group_code = "three-parcels-2027"

fn with_group_code(scene: fn()) {
  scenarios.run(main.main, settings: ["JOIN_CODE={group_code}"], scene)
}

test "while the group has a code, joining takes it" with scenarios {
  with_group_code(() => {
    expect join("ann", group_code).status() == 200
    expect join("bob").status() == 403
    expect join("bob", "Three-parcels-2027").status() == 403
    expect log_in("bob").status() == 401

    expect join("ann", "wrong").status() == 403
    expect join("ann", group_code).status() == 409
    expect join("José", "wrong").status() == 403
    expect join("José", group_code).text_at("error") == "bad_name"

    form = "name=cyd&password=cyd+password&code={group_code}"
    expect anonymous().post("/join", form, :form).status() == 200
  })
}

test "nothing but the very code lets anyone in" with scenarios {
  with_group_code(() => {
    quoted = json.quote(group_code)
    near = [
      "",
      group_code[..17],
      "{group_code}7",
      "{group_code} ",
      " {group_code}",
      "{group_code}\0",
    ]
    for sent in near.map(code => json.quote(code)) + ["null", "true", "2027", "[{quoted}]"] {
      body = `{"name":"bob","password":"the password of bob","code":` + sent + "}"
      expect anonymous().post("/join", body).status() == 403
    }

    expect anonymous().post("/join", "\{}").status() == 403
    expect log_in("bob").status() == 401
  })
}

test "with no code, anyone may join, whatever code they send" with scenarios {
  with_server(() => {
    expect join("ann", "wrong").status() == 200

    by_form = anonymous().post("/join", "name=bob&password=bob+password", :form)
    expect as_user("bob").with_login(by_form).get("/challenges").status() == 200
  })
}

test "a new code only affects those who have yet to join" with scenarios {
  with_group_code(() => {
    ann = as_user("ann").with_login(join("ann", group_code))
    start(["JOIN_CODE=four-parcels-2028"])
    expect ann.get("/challenges").status() == 200 and log_in("ann").status() == 200
    expect join("bob", group_code).status() == 403
    expect join("bob", "four-parcels-2028").status() == 200
  })
}

test "the server doesn't start with a code of under 16 bytes, and doesn't repeat it"
    with scenarios {
  code = each("", "short", "fifteen-bytes-x")
  scenarios.run(main.main, autostart: false, () => {
    since = checkpoint()
    expect scenarios.run_command("JOIN_CODE={code}").exit_code == 2
    expect since.was_logged("JOIN_CODE: it has to be at least 16 bytes")
    expect code.is_empty() or not since.was_logged(code)
  })
}

test "a code of 16 bytes will do, whatever its characters" with scenarios {
  code = each("sixteen-bytes-xx", "éééééééé", " spaces at ends ")
  scenarios.run(main.main, settings: ["JOIN_CODE={code}"], () => {
    expect join("ann").status() == 403 and join("ann", code).status() == 200
  })
}

test "the code is in no reply, log or file" with scenarios {
  scenarios.run(main.main, autostart: false, () => {
    since = checkpoint()
    start(["JOIN_CODE={group_code}"])
    replies = [
      join("ann", group_code),
      join("ann", group_code),
      join("José", group_code),
      join("bob", "{group_code}7"),
      join("bob"),
      log_in("ann"),
    ]

    wait(1m)
    expect not replies.any(reply => reply.contains(group_code))
    expect since.places_reached(group_code) == []
    expect scenarios.count_writes_containing(group_code) == 0
  })
}
