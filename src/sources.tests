import keys { Keys }
import server/scenarios
import ./scenes { add_source, add_species, forester, source_body, with_server }

with scenarios, Keys, KeyChecks = scenes.test_keys()

test "a source needs a known species, a new origin and a range that's in order" {
  with_server(() => {
    pine = add_species("pine")
    _ = add_source(pine, "La Cumbre", 2000, 2400)
    expect forester().post("/sources", source_body(pine, "La Cumbre", 1, 2)).status() == 409
    expect forester().post("/sources", source_body(pine, "Llano", 2401, 2400)).status() == 400
    expect forester().post("/sources", source_body(9, "Llano", 1, 2)).text_at("field")
      == "species_id"
    expect forester().get("/sources").int_at("items.size") == 1
  })
}

test "a source's range can change, but not its species" {
  with_server(() => {
    (pine, oak) = (add_species("pine"), add_species("oak"))
    path = "/sources/{add_source(pine, "La Cumbre", 2000, 2400)}"
    expect forester().patch(path, `{"elevation_m":{"max":2600}}`).status() == 200
    expect forester().patch(path, `{"elevation_m":{"max":1999}}`).status() == 400
    expect forester().patch(path, "\{\"species_id\":{oak}}").status() == 400
    expect forester().get("/sources").json_at("items.0.elevation_m") == `{"min":2000,"max":2600}`
  })
}
