// Setting and reading challenges. last_night.tests covers how they end.
import json
import server/scenarios { anonymous, Reply, TestClient }
import ../main { with_server }
import ./steps { set_challenge, sign_up }

test "a member sets a challenge, whose terms have defaults and bounds" with scenarios {
  with_server(() => {
    ann = sign_up("ann")
    reply = ann.post("/challenges", `{"title":"Two parcels","terms":{"parcels":2}}`)
    expect reply.status() == 201 and reply.text_at("setter") == "ann"
    expect reply.int_at("terms.parcels") == 2 and reply.int_at("terms.budget") == 3

    expect ann.post("/challenges", `{"title":"Nine","terms":{"parcels":9}}`).status() == 400
    expect ann.post("/challenges", `{"title":""}`).status() == 400
    expect anonymous().post("/challenges", `{"title":"Mine"}`).status() == 401
  })
}

fn describe(setter: TestClient, title: Str, brief: Str) -> Reply {
  setter.post("/challenges", json.object().put("title", title).put("brief", brief).finish())
}

test "a title has at most 200 bytes, and a brief 4,000" with scenarios {
  with_server(() => {
    ann = sign_up("ann")
    (title, brief) = ("é".repeat(100), "x".repeat(4_000))
    expect describe(ann, title, brief).status() == 201

    long_title = describe(ann, "{title}x", brief)
    expect long_title.status() == 400 and long_title.text_at("field") == "title"
    long_brief = describe(ann, title, "{brief}x")
    expect long_brief.status() == 400 and long_brief.text_at("field") == "brief"
  })
}

test "members read each other's challenges, newest first" with scenarios {
  with_server(() => {
    (ann, bob) = (sign_up("ann"), sign_up("bob"))
    id = ann.post("/challenges", `{"title":"First"}`).text_at("id")
    _ = ann.post("/challenges", `{"title":"Second"}`)
    expect bob.get("/challenges/{id}").text_at("title") == "First"
    expect bob.get("/challenges/nothing").status() == 404

    first_page = bob.get("/challenges?limit=1")
    expect first_page.text_at("items.0.title") == "Second"
    expect bob.get("/challenges?from={first_page.text_at("next")}").text_at("items.0.id") == id
  })
}

test "a page has 50 challenges, or as many as are asked for from 1 to 200" with scenarios {
  with_server(() => {
    ann = sign_up("ann")
    for _ in 0..51 { _ = set_challenge(ann) }
    first_page = ann.get("/challenges")
    expect first_page.int_at("items.size") == 50
    last_page = ann.get("/challenges?from={first_page.text_at("next")}")
    expect last_page.int_at("items.size") == 1 and last_page.json_at("next") == "null"

    expect ann.get("/challenges?limit=200").int_at("items.size") == 51
    for limit in [0, 201] { expect ann.get("/challenges?limit={limit}").status() == 400 }
  })
}
