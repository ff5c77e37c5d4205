import keys { Keys }
import server/scenarios { Reply }
import ./scenes { add_season, add_site, add_species, forester, with_server }

with scenarios, Keys, KeyChecks = scenes.test_keys()

test "planting ends after it starts, and within ten years" {
  with_server(() => {
    path = "/seasons/{add_season("2027-06-15", "2027-08-15")}"
    ends = ["2027-06-14", "2027-06-15", "2037-03-01", "2037-03-02"]
    expect ends.map(day => forester().patch(path, `{"planting":{"ends":"` + day + `"}}`).status())
      == [400, 200, 200, 400]

    far = `{"name":"typo","planting":{"starts":"2027-06-15","ends":"2207-08-15"}}`
    expect forester().post("/seasons", far).text_at("field") == "planting.ends"
    expect forester().get("/seasons").text_at("items.0.planting.ends") == "2037-03-01"
  })
}

// It leaves the priority out.
fn put_need(season: Int, site: Int, species: Int, plants: Int) -> Reply {
  body = json.object().put("plants", plants).finish()
  forester().put("/seasons/{season}/sites/{site}/needs/{species}", body)
}

test "a site has one need for each species in a season" {
  with_server(() => {
    season = add_season("2027-06-15", "2027-08-15")
    (site, pine) = (add_site("Cerro", 2200), add_species("pine"))
    expect put_need(season, site, pine, 500).status() == 200
    expect put_need(season, site, pine, 700).status() == 200
    expect put_need(9, site, pine, 1).status() == 404
    expect put_need(season, 9, pine, 1).status() == 404
    expect put_need(season, site, 9, 1).status() == 404
    expect forester().get("/seasons/{season}/needs").json_at("items")
      == `[{"site_id":1,"species_id":1,"plants":700,"priority":3}]`

    expect forester().delete("/seasons/{season}/sites/{site}/needs/{pine}").status() == 204
    expect forester().get("/seasons/{season}/needs").int_at("items.size") == 0
  })
}
