// Who is calling, and which rows they may reach. A statement can only name a table through one of
// these functions.
import error
import json { Json }
import sql
import server/auth
import server/http { Staff }
import server/members_sql
import server/row_ids
import server/tables
import server/verbs

// ## Callers

pub const accounts = members_sql.Accounts {}

// The library knows a role by its rank. Both of these count as `Staff`.
pub table Role | rank: Int {
  counter      | 1
  dealer       | 2
}

pub Role is Json

pub fn Role.of_rank(rank: Int) -> Role {
  if rank >= Role.dealer.rank { :dealer } else { :counter }
}

pub check Dealer { pub readonly staff: Staff<Text> }

pub Dealer is verbs.Caller<Text> {
  checks = ["dealer"]

  fn admit(take by: Staff<Text>, _given: (), edit _tx: verbs.NoDatabase) -> Dealer {
    if Role.of_rank(by.role) != :dealer { fail error.forbidden() }
    Dealer { staff: by }
  }
}

pub fn sign_in(request: http.SignInRequest) -> auth.SignIn<Text> {
  members_sql.identify_caller(request, accounts)
}

// ## Tables

pub type Tires {}
Tires is tables.Shared { name = "tire" }

pub Tires is row_ids.Table {
  Key = Int
  fn column() -> row_ids.Column { Tires.whole().ids_in("id") }
}

pub fn all_tires(_: Staff<Text>) -> sql.Writable<Tires, sql.Everyone> { Tires.rows() }

pub type Partners {}
Partners is tables.Shared { name = "partner" }

pub Partners is row_ids.Table {
  Key = Int
  fn column() -> row_ids.Column { Partners.whole().ids_in("id") }
}

pub fn partners(_: Dealer) -> sql.Writable<Partners, sql.Everyone> { Partners.rows() }
