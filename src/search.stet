// The routes that search the stock, by a client's filter or by id.
import server/db { Page, Tx }
import server/http
import server/owned
import server/verbs { Verbs }
import ./access { Searcher }
import ./query
import ./tire { Tire }
import ./visible

pub fn add_routes(edit router: http.Router<Text>) {
  router.with(access.open_to_partners, group => {
    group.read("GET /tires", list_tires)
    group.query("GET /tires/:id", show_tire)
  })
}

data Search is http.Query { filter: Text = "", sort: Text = "" }

// The last two are paging's.
Search is query.Names { names = ["filter", "sort", "limit", "after"] }

fn list_tires(
  searcher: Searcher,
  _: query.Only<Search>,
  search: Search,
  paging: owned.Wanted<500>,
) -> Page<Tire> {
  claim if succeeds and searcher.staff is none {
    every one in result.items { one.for_partners }
  }

  visible.find_page(searcher, search.filter, search.sort, paging.page(), :held_or_not)
}

fn show_tire(searcher: Searcher, edit tx: Tx, id: Int) -> Tire {
  claim if succeeds and searcher.staff is none { result.for_partners }

  visible.find_each(searcher.staff, edit tx, [id])[0]
}
