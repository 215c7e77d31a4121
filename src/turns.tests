import tasks
import server/scenarios
import ./shop { found_ids, mark, partner_of, search, stocked_dealer, with_server }

with scenarios

test "long filters that have to wait for their turn are all answered" {
  with_server(() => {
    dealer = stocked_dealer()
    for id in 1..=4 { _ = mark(dealer, id) }
    clients = [partner_of(dealer), partner_of(dealer, "South"), partner_of(dealer, "East"), dealer]
    tasks.each_index(80, i => {
      id = i / 20 + 1
      expect found_ids(search(clients[i % 4], "id = 0 or ".repeat(30) + "id = {id}")) == [id]
    })
  })
}
