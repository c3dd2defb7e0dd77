// These tests run the real server on a simulated network, disk and clock.
import server/access_test { Customer }
import server/request_search
import server/scenarios { TestClient, anonymous, as_user }

fn with_server(scene: fn()) { scenarios.run(main, scene) }

fn sign_up(name: Str) -> TestClient {
  as_user(name).with_login(anonymous().post("/join", "name={name}&password={name}+password", :form))
}

test "a member sets a challenge, whose terms have defaults and bounds" with scenarios {
  with_server(() => {
    ann = sign_up("ann")
    reply = ann.post("/challenges", `{"title":"Two parcels","terms":{"parcels":2}}`)
    expect reply.status() == 201 and reply.text_at("setter") == "ann"
    expect reply.int_at("terms.parcels") == 2 and reply.int_at("terms.budget") == 3

    expect ann.post("/challenges", `{"title":"Nine","terms":{"parcels":9}}`).status() == 400
    expect ann.post("/challenges", `{"title":""}`).status() == 400
    expect anonymous().post("/challenges", `{"title":"Mine"}`).status() == 401
  })
}

test "members read each other's challenges, newest first" with scenarios {
  with_server(() => {
    (ann, bo) = (sign_up("ann"), sign_up("bo"))
    id = ann.post("/challenges", `{"title":"First"}`).text_at("id")
    _ = ann.post("/challenges", `{"title":"Second"}`)
    expect bo.get("/challenges/{id}").text_at("title") == "First"
    expect bo.get("/challenges/nothing").status() == 404

    first_page = bo.get("/challenges?limit=1")
    expect first_page.text_at("items.0.title") == "Second"
    expect bo.get("/challenges?from={first_page.text_at("next")}").text_at("items.0.id") == id
  })
}

// The next two tests find each route by themselves. This sends the requests that they can't guess.
fn set_up_member(name: Str) -> Customer { Customer { people: [sign_up(name)] } }

// Members share the whole contest.
test "a stranger can see and change nothing" with scenarios {
  set_time_limit(5m)
  access_test.run(with_server, set_up_member, [:shared("/*")])
}

test "no sequence of requests breaks a rule" (seed: request_search.Seed) with scenarios {
  request_search.run(with_server, seed, set_up_member)
}
