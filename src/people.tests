import keys
import tasks
import server/scenarios { anonymous }
import server/test_db
import ./scenes {
  colleague, coordinator, dismiss, hire, set_manager, test_keys, with_new_token, with_server,
  with_token,
}

with scenarios
with Keys, keys.KeyChecks = test_keys()

test "the coordinator adds people, and a stranger can't" {
  with_server(() => {
    expect coordinator().post("/people", `{"name":"Ann"}`).int_at("id") == 1
    expect coordinator().post("/people", `{"name":" "}`).status() == 400
    expect anonymous().post("/people", `{"name":"Bo"}`).status() == 401
    expect with_token("Bo", "a guess").post("/people", `{"name":"Bo"}`).status() == 401
  })
}

test "a name has at most 200 characters" {
  with_server(() => {
    for (size, status) in [(200, 201), (201, 400)] {
      form = json.object().put("name", "é".repeat(size)).finish()
      expect coordinator().post("/people", form).status() == status
    }
  })
}

fn lines() -> Text {
  test_db.rows("select managers::text from person order by id")
    .map(cells => cells[0] else "null")
    .join(" ")
}

test "a move takes everyone below along, and a new name moves nobody" {
  with_server(() => {
    (ann, bo) = (hire("Ann"), hire("Bo"))
    cy = hire("Cy", ann)
    _ = hire("Ed", hire("Di", cy))
    expect lines() == `{} {} {1} {3,1} {4,3,1}`

    expect set_manager(cy, bo).status() == 204
    expect coordinator().patch("/people/{cy}", `{"name":"Cyd"}`).status() == 204
    expect coordinator().get("/people").json_at("items.2")
      == `{"id":3,"name":"Cyd","manager_id":2,"is_active":true}`
    expect lines() == `{} {} {2} {3,2} {4,3,2}`

    expect set_manager(cy, none).status() == 204
    expect lines() == `{} {} {} {3} {4,3}`
  })
}

test "a manager has to exist, and can't be the person or anyone below them" {
  with_server(() => {
    ann = hire("Ann")
    cy = hire("Cy", hire("Bo", ann))
    expect set_manager(ann, 99).status() == 400 and set_manager(99, ann).status() == 404
    expect set_manager(ann, ann).status() == 409 and set_manager(ann, cy).status() == 409
  })
}

test "two moves at once can't make a cycle" {
  with_server(() => {
    ids = [hire("Ann"), hire("Bo")]
    statuses = tasks.map_index(2, i => set_manager(ids[i], ids[1 - i]).status())
    expect statuses.sorted() == [204, 409]
  })
}

test "a line is at most 50 long, whichever end grows" {
  with_server(() => {
    top = hire("Top")
    var last = top
    for _ in 0..50 { last = hire("Next", last) }
    expect set_manager(hire("Below"), last).status() == 409
    expect set_manager(top, hire("Above")).status() == 409
  })
}

test "a member can't act as the coordinator, nor the coordinator as a member" {
  with_server(() => {
    ann = colleague("Ann").client
    expect ann.get("/me").text_at("name") == "Ann" and ann.get("/people").status() == 200
    expect ann.post("/people", `{"name":"Bo"}`).status() == 403
    expect ann.patch("/people/1", `{"manager_id":null}`).status() == 403
    expect ann.post("/people/1/token", "").status() == 403
    expect coordinator().get("/me").status() == 403
  })
}

test "a token ends when it's replaced, or when its owner leaves" {
  with_server(() => {
    ann = colleague("Ann")
    again = with_new_token("Ann", ann.id)
    expect ann.client.get("/me").status() == 401 and again.get("/me").status() == 200

    expect dismiss(ann.id).status() == 204
    expect again.get("/me").status() == 401
    expect coordinator().post("/people/{ann.id}/token", "").status() == 409

    expect coordinator().patch("/people/{ann.id}", `{"is_active":true}`).status() == 204
    expect again.get("/me").status() == 401
    expect with_new_token("Ann", ann.id).get("/me").status() == 200
  })
}
