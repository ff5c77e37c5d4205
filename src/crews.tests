import json
import keys { Keys }
import tasks
import server/scenarios
import ./core/samples
import ./scenes { add_season, add_worker, forester, with_server }

with scenarios, Keys, KeyChecks = scenes.test_keys()

test "a forester replaces a season's crew, whose days off are sorted and have no repeats" {
  with_server(() => {
    path = "/seasons/{add_season("2027-06-15", "2027-08-15")}/crew"
    other = "/seasons/{add_season("2028-06-15", "2028-08-15")}/crew"
    ana = add_worker("ana")
    expect ana.get(path).body == `{"days_off":[]}`

    sent = `{"plants_per_day":800,"days_off":["2027-07-04","2026-01-01","2027-07-04"]}`
    shown = `{"plants_per_day":800,"days_off":["2026-01-01","2027-07-04"]}`
    expect forester().put(path, sent).body == shown
    expect ana.put(path, "\{}").status() == 403
    expect ana.get(path).body == shown and ana.get(other).body == `{"days_off":[]}`

    expect forester().put(path, "\{}").status() == 200
    expect ana.get(path).body == `{"days_off":[]}`
    expect ana.get("/seasons/9/crew").status() == 404
    expect forester().put("/seasons/9/crew", "\{}").status() == 404
  })
}

test "a crew plants 1 to a billion a day, and its days off are real dates" {
  with_server(() => {
    path = "/seasons/{add_season("2027-06-15", "2027-08-15")}/crew"
    extreme = `{"plants_per_day":1000000000,"days_off":["0001-01-01","9999-12-31"]}`
    expect forester().put(path, extreme).status() == 200

    refused: List<Text> = [
      `{"plants_per_day":0}`,
      `{"plants_per_day":1000000001}`,
      `{"plants_per_day":5,"days_off":["2027-02-30"]}`,
      `{"plants_per_day":5,"days_off":["0000-01-01"]}`,
    ]
    for body in refused { expect forester().put(path, body).status() == 400 }
    expect forester().get(path).body == extreme
  })
}

test "of crews that are set at the same time, one is kept whole" {
  with_server(() => {
    path = "/seasons/{add_season("2027-06-15", "2027-08-15")}/crew"
    crews = List.filled_by(4, at => {
      json.encode(Crew { plants_per_day: at + 1, days_off: [samples.day(at)] })
    })

    expect tasks.map(crews, body => forester().put(path, body).status()) == [200, 200, 200, 200]
    expect crews.has(forester().get(path).body)
  })
}
