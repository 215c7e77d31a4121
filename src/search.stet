// Searching the stock.
import server/db { Page }
import server/http { Staff }
import server/owned
import server/verbs { Verbs }
import ./access
import ./tire { Tire }

pub fn add_routes(edit router: http.Router<Text>) { router.read("GET /tires", list_tires) }

fn list_tires(staff: Staff<Text>, paging: owned.Wanted<500>) -> Page<Tire> {
  db.page<Tire>(access.all_tires(staff), "id", paging.page())
}
