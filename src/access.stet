// Who is calling, and which rows they may reach. A statement can only name a table through one of
// these functions.
import keys
import sql
import server/auth
import server/http { Staff }
import server/row_ids
import server/tables

pub const staff_role = 1

pub fn sign_in(request: http.SignInRequest, admin_token: keys.Key) -> auth.SignIn<Text> {
  proof = auth.verify_key("ADMIN_TOKEN", request.bearer(), admin_token) catch e {
    return auth.key_unavailable(e)
  }

  auth.by_proof_lookup(proof, _ => :found("admin", staff_role))
}

pub type Tires {}
Tires is tables.Shared { name = "tire" }

pub Tires is row_ids.Table {
  Key = Int
  fn column() -> row_ids.Column { Tires.whole().ids_in("id") }
}

pub fn all_tires(_: Staff<Text>) -> sql.Writable<Tires, sql.Everyone> { Tires.rows() }
