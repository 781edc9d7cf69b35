import keys
import tasks
import server/scenarios
import server/test_db
import ./scenes { colleague, exclude, hire, test_keys, with_new_token, with_server }

with scenarios
with Keys, keys.KeyChecks = test_keys()

test "only its author sees or lifts an exclusion" {
  with_server(() => {
    (ann, bo) = (colleague("Ann"), colleague("Bo"))
    expect exclude(ann, bo.id).status() == 204 and exclude(ann, bo.id).status() == 204
    expect exclude(ann, ann.id).status() == 400 and exclude(ann, 99).status() == 404

    expect bo.client.get("/me/exclusions").json_at("items") == "[]"
    for id in [ann.id, bo.id] {
      expect bo.client.delete("/me/exclusions/{id}").status() == 204
    }

    expect ann.client.get("/me/exclusions").json_at("items")
      == `[{"id":2,"name":"Bo","is_active":true}]`

    expect ann.client.delete("/me/exclusions/{bo.id}").status() == 204
    expect ann.client.get("/me/exclusions").json_at("items") == "[]"
  })
}

test "the coordinator can't read exclusions by making a new token for their author" {
  with_server(() => {
    (ann, bo) = (colleague("Ann"), hire("Bo"))
    _ = exclude(ann, bo)
    renewed = with_new_token("Ann", ann.id)
    expect renewed.get("/me/exclusions").json_at("items") == "[]"
    expect test_db.rows("select * from exclusion").size == 1

    expect renewed.put("/me/exclusions/{bo}", "").status() == 204
    expect renewed.get("/me/exclusions").int_at("items.0.id") == bo
  })
}

test "a new token doesn't show an exclusion that was on its way when the old one ended" {
  with_server(() => {
    (ann, bo) = (colleague("Ann"), hire("Bo"))
    (added, renewed) = simulate(only: [], () => {
      tasks.all(() => exclude(ann, bo).status(), () => with_new_token("Ann", ann.id))
    })

    expect renewed.get("/me/exclusions").json_at("items") == "[]"
    expect added == if test_db.rows("select * from exclusion").is_empty() { 401 } else { 204 }
  })
}

// Whoever has stolen a token can begin a request, and hold back the end of its body.
test "a token that has been replaced can't see or lift an exclusion by a request that it held open" {
  with_server(() => {
    (ann, bo) = (colleague("Ann"), hire("Bo"))
    (method, path) = each(("GET", "/me/exclusions"), ("DELETE", "/me/exclusions/2"))
    (held, _) = tasks.all(
      () => ann.client.with_slow_body(2s).call(method, path, `{}`),
      () => {
        _ = tasks.sleep(1s)
        expect with_new_token("Ann", ann.id).put("/me/exclusions/{bo}", "").status() == 204
      },
    )

    expect held.status() == 401 and test_db.rows("select * from exclusion").size == 1
  })
}

// A client may well make its keys from what it asks for.
test "a new token can't find an exclusion by guessing its idempotency key" {
  with_server(() => {
    (ann, bo) = (colleague("Ann"), hire("Bo"))
    path = "/me/exclusions/{bo}"
    expect ann.client.with_header("idempotency-key", "exclude-2").put(path, "").status() == 204
    renewed = with_new_token("Ann", ann.id)
    expect renewed.with_header("idempotency-key", "exclude-2").put(path, "").status() == 204
    expect renewed.get("/me/exclusions").int_at("items.size") == 1
  })
}

test "an exclusion past the quota is refused, and sealed ones don't count" {
  with_server(() => {
    ann = colleague("Ann")
    for _ in 0..100 { expect exclude(ann, hire("Other")).status() == 204 }
    expect exclude(ann, 2).status() == 204 and exclude(ann, hire("Last")).status() == 409
    expect with_new_token("Ann", ann.id).put("/me/exclusions/{hire("New")}", "").status() == 204
  })
}
