// Logging in, the dealer's account, and the dealer's accounts for counter staff.
import json { Json }
import settings
import server/account { Password }
import server/db { Tx }
import server/http { Anyone, NoLimit, Request, Response, SignedIn }
import server/idempotency_sql
import server/members
import server/members_sql
import server/verbs { Verbs }
import ./access { Dealer, Role, accounts }

pub fn add_routes(edit router: http.Router<Text>) {
  router.with(members.slow, group => {
    group.write("POST /login", log_in)
    group.write("POST /password", change_password)
    group.write("POST /staff", add_staff)
  })

  router.write("POST /logout", log_out)
  router.read("GET /staff", list_staff)
  router.change("DELETE /staff/:id", remove_staff)
}

data Account is Json { id: Text, name: Text, role: Role }

fn account_of(member: members.Member) -> Account {
  Account { id: member.id, name: member.name, role: Role.of_rank(member.role) }
}

data Login is Json { name: Text, password: Password }

// The library slows down wrong guesses, so the route needs no limit of its own.
fn log_in(_: Anyone<NoLimit>, request: Request, login: Login) -> Response {
  members.log_in(request, members.Login(login.name, login.password), accounts, (_, member) => {
    http.json(200, json.encode(account_of(member)))
  })
}

fn log_out(caller: SignedIn<Text>, request: Request) -> Response {
  members.log_out(request, caller, accounts)
}

data PasswordChange is Json { password: Password, new_password: Password }

// This ends the caller's sessions, and replies with a new one.
fn change_password(caller: SignedIn<Text>, request: Request, change: PasswordChange) -> Response {
  members.new_password(
    request,
    caller,
    change.password,
    change.new_password,
    accounts,
    (_, member) => { http.json(200, json.encode(account_of(member))) },
  )
}

data NewStaff is Json { name: Text, password: Text }

fn add_staff(dealer: Dealer, request: Request, new: NewStaff) -> Response {
  hash = members.hash_password(new.password, accounts)
  idempotency_sql.write(request, http.caller_of_staff(dealer.staff), tx => {
    member = members.add_account(edit tx, new.name, hash, accounts)
    members.set_role(
      edit tx,
      member.id,
      Role.counter.rank,
      members.as_staff(dealer.staff),
      accounts,
    )
    http.json(201, json.encode(Account { id: member.id, name: member.name, role: :counter }))
  })
}

data Accounts is Json { items: List<Account> }

fn list_staff(_: Dealer) -> Accounts {
  Accounts { items: members_sql.list().items.map(account_of) }
}

fn remove_staff(dealer: Dealer, edit tx: Tx, id: Str) {
  members.remove_account(edit tx, id, members.as_staff(dealer.staff), accounts)
}

// ## Which account is the dealer

// Makes the account that DEALER_NAME names the only dealer, and adds it if the name is new.
pub fn appoint_dealer() {
  dealers = members_sql.list().items.filter(is_dealers).map(member => member.id)

  // The library adds each name only once, and would use up a clerk's without adding it.
  if named_account() is none {
    // The others are shut out in the same change, so there are never two.
    members.add_admin_from_env_with(
      "DEALER_NAME",
      "DEALER_PASSWORD",
      accounts,
      Role.dealer.rank,
      (tx, added) => hand_over(edit tx, added.id, dealers),
    )
  }

  if named_account() is some(named) and is_dealers(named) {
    db.transaction(tx => {
      // If it was disabled by hand in the database, its old sessions would work again.
      if named.disabled {
        members.end_sessions(edit tx, named.id, members.allowed_by_app(), accounts)
      }

      hand_over(edit tx, named.id, dealers)
    })
  } else {
    Log.line("DEALER_NAME names no dealer's account, so nobody was shut out")
  }
}

fn named_account() -> members.Member? { members_sql.by_name(try settings.text("DEALER_NAME")) }

fn is_dealers(account: members.Member) -> Bool { Role.of_rank(account.role) == :dealer }

// The library can't list accounts inside a transaction, so `dealers` may lack one that another copy
// has just added. If that one is acting as the dealer, it has the appointment.
fn hand_over(edit tx: Tx, dealer_id: Str, dealers: [Text]) {
  appointed = tx.all<Text>("select member_id from {access.appointment()}")
  for id in Set.of(dealers + appointed) {
    if id != dealer_id {
      members.disable(edit tx, id, members.allowed_by_app(), accounts)
    }
  }

  members.enable(edit tx, dealer_id, members.allowed_by_app(), accounts)
  tx.execute("delete from {access.appointment()}")
  tx.execute("insert into {access.appointment()} (member_id) values ({dealer_id})")
}
