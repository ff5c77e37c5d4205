import keys { Keys }
import tasks
import server/scenarios
import ./scenes { add_worker, created, sow, stocked_source, with_server }

with scenarios, Keys, KeyChecks = scenes.test_keys()

test "a sowing uses up seed, and a correction gives it back" {
  with_server(() => {
    (ana, source) = (add_worker("ana"), stocked_source(1000))
    path = "/batches/{created(sow(ana, source, 600))}"
    expect ana.get("/seed").json_at("items.0")
      == `{"source_id":1,"collected":1000,"sown":600,"left":400}`
    expect sow(ana, source, 401).status() == 409
    expect sow(ana, source, 1, "2027-03-02").status() == 400

    expect ana.patch(path, `{"seeds":1001}`).status() == 409
    expect ana.patch(path, `{"sown_on":"2027-03-02"}`).status() == 400
    expect ana.patch(path, `{"seeds":1000}`).status() == 200
    expect ana.get(path).int_at("seeds") == 1000

    expect ana.delete("/collections/1").status() == 409
    expect ana.delete(path).status() == 204
    expect ana.get(path).status() == 404
    expect ana.get("/seed").int_at("items.0.left") == 1000
  })
}

test "when two workers sow the last of the seed at once, only one can" {
  with_server(() => {
    (workers, source) = ([add_worker("ana"), add_worker("beto")], stocked_source(1000))
    statuses = tasks.map_index(2, i => sow(workers[i], source, 600).status())
    expect statuses.sorted() == [201, 409]
    expect workers[0].get("/batches?source_id={source}").int_at("items.size") == 1
  })
}

test "a retry doesn't sow twice, even if a reply is lost" {
  with_server(() => {
    (ana, source) = (add_worker("ana").with_header("idempotency-key", "k"), stocked_source(1000))
    _ = simulate(only: [:lost_reply], () => sow(ana, source, 100))
    expect sow(ana, source, 100).status() == 201
    expect ana.get("/batches").int_at("items.size") == 1
  })
}
