// Setting and reading challenges. last_night.tests covers how they end.
import server/scenarios { anonymous }
import ../main { with_server }
import ./steps { sign_up }

test "a member sets a challenge, whose terms have defaults and bounds" with scenarios {
  with_server(() => {
    ann = sign_up("ann")
    reply = ann.post("/challenges", `{"title":"Two parcels","terms":{"parcels":2}}`)
    expect reply.status() == 201 and reply.text_at("setter") == "ann"
    expect reply.int_at("terms.parcels") == 2 and reply.int_at("terms.budget") == 3

    expect ann.post("/challenges", `{"title":"Nine","terms":{"parcels":9}}`).status() == 400
    expect ann.post("/challenges", `{"title":""}`).status() == 400
    expect anonymous().post("/challenges", `{"title":"Mine"}`).status() == 401
  })
}

test "members read each other's challenges, newest first" with scenarios {
  with_server(() => {
    (ann, bob) = (sign_up("ann"), sign_up("bob"))
    id = ann.post("/challenges", `{"title":"First"}`).text_at("id")
    _ = ann.post("/challenges", `{"title":"Second"}`)
    expect bob.get("/challenges/{id}").text_at("title") == "First"
    expect bob.get("/challenges/nothing").status() == 404

    first_page = bob.get("/challenges?limit=1")
    expect first_page.text_at("items.0.title") == "Second"
    expect bob.get("/challenges?from={first_page.text_at("next")}").text_at("items.0.id") == id
  })
}
