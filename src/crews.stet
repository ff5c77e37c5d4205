// Each season's planting crew.
import server/db { Tx }
import server/http
import server/verbs { Verbs }
import ./access { Forester, Worker }
import ./core/crew { Crew }
import ./seasons

pub fn add_routes(edit router: http.Router<Text>) {
  router.query("GET /seasons/:id/crew", show_crew)
  router.change("PUT /seasons/:id/crew", set_crew)
}

// A season has no row until its crew is first set.
pub fn of_season(edit tx: Tx, id: Int) -> Crew {
  tx.one<Crew>("select plants_per_day, days_off from {access.crews()} where season_id = {id}")
    else Crew {}
}

fn show_crew(_: Worker, edit tx: Tx, id: Int) -> Crew {
  _ = seasons.find(edit tx, id)
  of_season(edit tx, id)
}

fn set_crew(by: Forester, edit tx: Tx, id: Int, take new: Crew) -> Crew {
  _ = seasons.find(edit tx, id)
  new.days_off.sort()
  new.days_off.dedup()
  tx.must_change("""
    insert into {access.crews_for(by)} (season_id, plants_per_day, days_off)
    values ({id}, {new.plants_per_day}, {new.days_off}::date[])
    on conflict (season_id)
      do update set plants_per_day = excluded.plants_per_day, days_off = excluded.days_off
    """)
  new
}
