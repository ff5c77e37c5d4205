import keys { Keys }
import server/scenarios { wait }
import ./scenes { add_source, add_species, add_worker, collect, created, with_server }

with scenarios, Keys, KeyChecks = scenes.test_keys()

test "collections add up for each source, and a wrong one can be deleted" {
  with_server(() => {
    (ana, pine) = (add_worker("ana"), add_species("pine"))
    (high, low) = (add_source(pine, "high", 2400, 3000), add_source(pine, "low", 1800, 2400))
    _ = created(collect(ana, high, 500))
    wrong = created(collect(ana, high, 70))
    expect ana.get("/seed").int_at("items.0.collected") == 570
    expect ana.get("/seed").int_at("items.1.collected") == 0
    expect ana.get("/collections?source_id={low}").int_at("items.size") == 0

    expect ana.delete("/collections/{wrong}").status() == 204
    expect ana.delete("/collections/{wrong}").status() == 404
    expect ana.get("/seed").int_at("items.0.collected") == 500
  })
}

test "a source has at most a billion seeds" {
  with_server(() => {
    (ana, source) = (add_worker("ana"), add_source(add_species("pine"), "high", 2400, 3000))
    expect [0, counts.most, 1].map(seeds => collect(ana, source, seeds).status()) == [400, 201, 409]
  })
}

test "tomorrow begins at midnight in Mexico, and not in UTC" {
  with_server(() => {
    (ana, source) = (add_worker("ana"), add_source(add_species("pine"), "high", 2400, 3000))
    wait(20h)  // It's 05:00 on March 2 in UTC.
    expect collect(ana, source, 5, "2027-03-02").text_at("field") == "collected_on"
    wait(1h)
    expect collect(ana, source, 5, "2027-03-02").status() == 201
  })
}
