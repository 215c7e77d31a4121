import server/scenarios { anonymous }
import ./shop { logged_in, with_server }

with scenarios

test "staff see the stock, and strangers don't" {
  with_server(() => {
    expect logged_in("dealer").get("/tires").int_at("items.size") == 0
    expect anonymous().get("/tires").status() == 401
  })
}
