import keys { Keys }
import server/scenarios
import ./scenes { forester, species_body, with_server }

with scenarios, Keys, KeyChecks = scenes.test_keys()

test "a species is added, corrected and listed" {
  with_server(() => {
    id = scenes.add_species("Pinus patula")
    expect forester().patch("/species/{id}", `{"days":{"bags":200}}`).status() == 200
    expect forester().patch("/species/{id}", `{"days":{"bags":0}}`).status() == 400

    listed = forester().get("/species")
    expect listed.text_at("items.0.name") == "Pinus patula"
    expect listed.json_at("items.0.days") == `{"germination":10,"trays":20,"bags":200}`
    expect forester().post("/species", species_body("Pinus patula")).status() == 409
    expect forester().post("/species", species_body(" ")).status() == 400
  })
}
