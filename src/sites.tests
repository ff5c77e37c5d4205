import keys { Keys }
import server/scenarios
import ./scenes { add_site, forester, with_server }

with scenarios, Keys, KeyChecks = scenes.test_keys()

test "a site is added and corrected, and keeps a name of its own" {
  with_server(() => {
    (_, path) = (add_site("Llano", 2100), "/sites/{add_site("Cerro", 280)}")
    expect forester().patch(path, `{"elevation_m":2800}`).status() == 200
    expect forester().patch(path, `{"elevation_m":28000}`).status() == 400
    expect forester().patch(path, `{"name":"Llano"}`).status() == 409
    expect forester().get("/sites").json_at("items.1")
      == `{"id":2,"name":"Cerro","elevation_m":2800}`
  })
}

test "a page lists 100 sites, and its `next` leads to the rest" {
  with_server(() => {
    for number in 1..=101 { _ = add_site("site {number}", 2200) }

    first = forester().get("/sites")
    expect first.int_at("items.size") == 100
    for at in 0..100 { expect first.int_at("items.{at}.id") == at + 1 }
    expect forester().get("/sites?after={first.text_at("next").percent_encode()}").body
      == `{"items":[{"id":101,"name":"site 101","elevation_m":2200}]}`
  })
}
