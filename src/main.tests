// Tests of the server as a whole.
import server/scenarios { anonymous }
import ./scenes { add_worker, forester, with_server }

with scenarios, Keys, KeyChecks = scenes.test_keys()

test "only a forester hands out tokens, and a new token ends the last one" {
  with_server(() => {
    ana = add_worker("ana")
    expect ana.get("/species").status() == 200 and anonymous().get("/species").status() == 401
    expect ana.post("/accounts/2/token", "").status() == 403
    expect forester().post("/accounts/2/token", "").status() == 201
    expect ana.get("/species").status() == 401
  })
}
