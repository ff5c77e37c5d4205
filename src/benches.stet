// The nursery's bench space, as the number of trays that fit at once.
import json { Json }
import server/db { Tx }
import server/http
import server/row
import server/verbs { Verbs }
import ./access { Forester, Worker }
import ./core/counts { Count }

pub fn add_routes(edit router: http.Router<Text>) {
  router.query("GET /benches", show_space)
  router.change("PUT /benches", set_space)
}

data Space is Json { trays: Count }

pub fn trays(edit tx: Tx) -> Count {
  row.required(tx.one<Count>("select trays from {access.bench_space()}"))
}

fn show_space(_: Worker, edit tx: Tx) -> Space { Space { trays: trays(edit tx) } }

fn set_space(by: Forester, edit tx: Tx, space: Space) -> Space {
  tx.must_change("update {access.bench_space_for(by)} set trays = {space.trays}")
  space
}
