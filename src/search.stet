// Searching the stock.
import error
import server/db { Page, Tx }
import server/http { Staff }
import server/owned
import server/verbs { Verbs }
import ./access
import ./tire { Tire }

pub fn add_routes(edit router: http.Router<Text>) {
  router.read("GET /tires", list_tires)
  router.query("GET /tires/:id", show_tire)
}

fn list_tires(staff: Staff<Text>, paging: owned.Wanted<500>) -> Page<Tire> {
  db.page<Tire>(access.all_tires(staff), "id", paging.page())
}

fn show_tire(staff: Staff<Text>, edit tx: Tx, id: Int) -> Tire {
  error.found(tx.find<Tire>(access.all_tires(staff), id))
}
