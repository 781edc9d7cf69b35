import keys
import server/scenarios
import ./scenes { colleague, coordinator, test_keys, with_server }

with scenarios
with Keys, keys.KeyChecks = test_keys()

test "the coordinator opens one round for each year" {
  with_server(() => {
    ann = colleague("Ann").client
    expect ann.post("/rounds", `{"year":2027}`).status() == 403
    expect coordinator().post("/rounds", `{"year":2027}`).status() == 201
    expect coordinator().post("/rounds", `{"year":2027}`).status() == 409
    expect coordinator().post("/rounds", `{"year":20280}`).status() == 400
    expect coordinator().post("/rounds", `{"year":2028}`).status() == 201
    expect ann.get("/rounds").json_at("items") == `[{"year":2028},{"year":2027}]`
  })
}
