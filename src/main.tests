// These tests run the real server beside an empty database, on a simulated network and clock.
import keys { FakeKeys }
import sql
import server/db { Schema }
import server/scenarios { anonymous, as_user }
import server/test_db

with scenarios

const admin_token: Str = "the admin's token for tests"

// The test database accepts any client, so its password is empty.
with Keys, KeyChecks =
  FakeKeys.with_keys([("DATABASE_URL", "".bytes), ("ADMIN_TOKEN", admin_token.bytes)])

const one_tire: Sql = """
  insert into tire (size, brand, tread_mm, load_index, date_code, rack)
  values ('225/45R17', 'Nokian', 6.5, 94, '0324', 'A1')
  """

test "staff see the stock, and strangers don't" {
  test_db.run(main, database.Migrations.steps, inserts: [one_tire], () => {
    stock = as_user("admin").with_header("authorization", "Bearer {admin_token}").get("/tires")
    expect stock.text_at("items.0.date_code") == "0324"
    expect stock.json_at("items.0.tread_mm") == "6.5"
    expect anonymous().get("/tires").status() == 401
  })
}
