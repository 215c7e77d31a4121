// The dealer's partner shops and their keys. To the key library each shop is a device, so a key
// belongs to the shop, and never acts as the dealer who issued it.
import error
import json { Json }
import sql { Row }
import server/account { Password }
import server/api_keys_sql
import server/auth
import server/db { Page, Tx }
import server/http { Created, Request, Response }
import server/idempotency_sql
import server/members
import server/owned
import server/row
import server/row_ids { Id }
import server/verbs { Verbs }
import ./access { Dealer, Partners, accounts }
import ./tire { Label }

pub fn add_routes(edit router: http.Router<Text>) {
  router.change("POST /partners", add_partner)
  router.read("GET /partners", list_partners)
  router.change("DELETE /partners/:id", remove_partner)
  router.with(members.slow, group => group.write("POST /partners/:id/keys", issue_key))
  router.read_with_access("GET /partners/:id/keys", list_keys)
  router.write("DELETE /partners/:id/keys/:key_id", revoke_key)
}

data Partner is Json, Row { id: Id<Partners>, name: Text }
data NewPartner is Json { name: Label }

fn Partner.device_id(self) -> Text { access.device_id(@id.value) }

fn add_partner(dealer: Dealer, edit tx: Tx, new: NewPartner) -> Created<Partner> {
  Created(
    row.required(
      tx.execute_one<Partner>(
        "insert into {access.partners(dealer)} (name) values ({new.name}) returning *"
      )
    )
  )
}

fn list_partners(dealer: Dealer, paging: owned.Wanted<500>) -> Page<Partner> {
  db.page<Partner>(access.partners(dealer), "id", paging.page())
}

// Transactions are serializable, so this revokes even a key that is being issued meanwhile. The
// shop's holds are deleted with its row.
fn remove_partner(dealer: Dealer, edit tx: Tx, id: Int) {
  partner = error.found(tx.find<Partner>(access.partners(dealer), id))
  api_keys_sql.revoke_device_keys(edit tx, partner.device_id())
  tx.delete(access.partners(dealer), partner)
}

data Key is Json { id: Text, label: Text, created_at: Moment, last_used_at: Moment? }

fn key_view(key: api_keys_sql.Key) -> Key {
  Key { id: key.id, label: key.label, created_at: key.created_at, last_used_at: key.last_used_at }
}

data NewKey is Json { label: Label, password: Password }

// A key outlasts the session that makes it, so this asks for the dealer's password. The reply is
// the only place where the key is ever shown.
fn issue_key(dealer: Dealer, request: Request, id: Int, new: NewKey) -> Response {
  caller = http.caller_of_staff(dealer.staff)
  members.confirm_password(request, caller, new.password, accounts)
  idempotency_sql.write(request, caller, tx => {
    partner = error.found(tx.find<Partner>(access.partners(dealer), id))
    token = auth.new_prefixed_token("tire_")
    options = api_keys_sql.Options { sessions: accounts.sessions() }
    rights = api_keys_sql.device_key_rights(partner.device_id())
    key = api_keys_sql.add(edit tx, caller, new.label, token, options, rights)
    http.json(201, json.encode(key_view(key))).with_token("key", token)
  })
}

data Keys is Json { items: List<Key> }

fn list_keys(dealer: Dealer, id: Int) -> Keys {
  partner = error.found(db.find<Partner>(access.partners(dealer), id))
  Keys { items: api_keys_sql.list_device_keys(partner.device_id()).map(key_view) }
}

// The library ignores an unknown id, but a dealer who mistypes one mustn't think that it worked.
fn revoke_key(dealer: Dealer, request: Request, id: Int, key_id: Str) -> Response {
  partner = error.found(db.find<Partner>(access.partners(dealer), id))
  keys = api_keys_sql.list_device_keys(partner.device_id())
  if not keys.any(key => key.id == key_id) { fail error.not_found() }

  idempotency_sql.write(request, http.caller_of_staff(dealer.staff), tx => {
    api_keys_sql.revoke_device_keys(edit tx, partner.device_id(), key_id)
    http.empty(204)
  })
}
