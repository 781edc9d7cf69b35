import keys
import server/scenarios { anonymous }
import ./scenes { coordinator, test_keys, with_server, with_token }

with scenarios
with Keys, keys.KeyChecks = test_keys()

test "the coordinator adds people, and a stranger can't" {
  with_server(() => {
    expect coordinator().post("/people", `{"name":"Ann"}`).int_at("id") == 1
    expect coordinator().post("/people", `{"name":" "}`).status() == 400
    expect anonymous().post("/people", `{"name":"Bo"}`).status() == 401
    expect with_token("Bo", "a guess").post("/people", `{"name":"Bo"}`).status() == 401
  })
}
