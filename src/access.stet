// Who is calling, and which rows they may reach. A statement can only name a table through one of
// these functions.
import error
import json { Json }
import sql
import server/api_keys_sql
import server/auth
import server/db { Tx }
import server/http { MaybeStaff, Staff }
import server/members_sql
import server/row_ids { Id }
import server/tables
import server/verbs
import ./tire { Tire }

// ## Callers

pub const accounts = members_sql.Accounts {}

// The library knows a role by its rank. Both of these count as `Staff`.
pub table Role | rank: Int {
  counter      | 1
  dealer       | 2
}

pub Role is Json

pub fn Role.of_rank(rank: Int) -> Role {
  if rank >= Role.dealer.rank { :dealer } else { :counter }
}

pub check Dealer { pub readonly staff: Staff<Text> }

pub Dealer is verbs.Caller<Text> {
  checks = ["dealer"]

  fn admit(take by: Staff<Text>, _given: (), edit _tx: verbs.NoDatabase) -> Dealer {
    // Counter staff are refused, and the dealer never is.
    claim if (old by).role <= Role.counter.rank { fails }
    claim if (old by).role == Role.dealer.rank { succeeds }

    if Role.of_rank(by.role) != :dealer { fail error.forbidden() }
    Dealer { staff: by }
  }
}

// Staff or a partner. A partner's key is never staff.
pub type Searcher = MaybeStaff<Text>

// To the key library each shop is a device.
pub fn device_id(shop: Int) -> Text { "partner-{shop}" }

fn shop_of(device: Str) -> Int {
  device.trim_prefix("partner-").to_int() else fail error.other("a key belongs to no shop")
}

pub type Party = staff(Staff<Text>) | shop(Int)

// Whoever may have holds: staff, or the shop whose key this is. Only this module can make one, so
// no route can pose as another shop.
pub check Holder { pub readonly party: Party }

// For a route that reads. The library can't look up a key inside a snapshot, so call this first.
pub fn Holder.reading(searcher: Searcher) -> Holder {
  claim if succeeds { result.stands_for(searcher) }

  if searcher.staff is some(staff) { return Holder.of_staff(staff) }
  Holder { party: :shop(shop_of(api_keys_sql.device_of(searcher.caller))) }
}

pub fn Holder.writing(searcher: Searcher, edit tx: Tx) -> Holder {
  claim if succeeds { result.stands_for(searcher) }

  if searcher.staff is some(staff) { return Holder.of_staff(staff) }
  Holder { party: :shop(shop_of(api_keys_sql.lock_device(edit tx, searcher.caller))) }
}

// Whoever isn't staff is a shop, and so gets only its own holds.
pub spec fn Holder.stands_for(self, searcher: Searcher) -> Bool {
  (@party is :shop(_)) == (searcher.staff is none)
}

pub fn Holder.of_staff(staff: Staff<Text>) -> Holder { Holder { party: :staff(staff) } }

// This says which tires they may see, as a searcher's `staff` does.
pub fn Holder.staff(self) -> Staff<Text>? {
  if @party is :staff(staff) { staff } else { none }
}

// What their holds have in that column.
pub fn Holder.partner_id(self) -> Int? {
  if @party is :shop(shop) { shop } else { none }
}

// A partner's key gets 401 from any route that doesn't have these options.
pub const open_to_partners = http.Options { caller_kinds: ["_", "device"] }

// A bearer token is either a session of the staff's or a partner's key.
pub fn sign_in(request: http.SignInRequest) -> auth.SignIn<Text> {
  by_key = api_keys_sql.by_api_key(request.bearer(), members_sql.account_of)
  if by_key is :unknown { members_sql.identify_caller(request, accounts) } else { by_key }
}

// ## Tables

pub type Tires {}
Tires is tables.Shared { name = "tire" }

pub Tires is row_ids.Table {
  Key = Int
  fn column() -> row_ids.Column { Tires.whole().ids_in("id") }
}

// A write to these rows fails with 403 if it changes a mark, or adds a tire that has one. The
// subquery sees the table as it was before the write.
pub fn all_tires<C>(_: Staff<C>) -> sql.Writable<Tires, sql.Everyone> {
  Tires.rows().restrict_to("true", after_write: """
    for_partners = exists (select 1 from {Tires.rows()} was where was.id = tire.id and was.for_partners)
    """)
}

// These have to stay unmarked. Add tires to them, since with `all_tires` it takes longer when
// several are added at once.
pub fn unmarked_tires<C>(_: Staff<C>) -> sql.Writable<Tires, sql.Everyone> {
  Tires.rows().restrict_to("not for_partners")
}

// The only way to change a mark.
pub fn markable_tires(_: Dealer) -> sql.Writable<Tires, sql.Everyone> { Tires.rows() }

// The only way to read tires without being staff. visible.stet checks the rows that it gives.
pub fn visible_tires(staff: Staff<Text>?) -> sql.Rows<TireRow> {
  if staff is not none { return with_held(Tires.rows()) }
  with_held(Tires.rows().where("for_partners"))
}

// A whole tire, and the columns that a search compares by.
pub data TireRow is sql.Row { tire: Tire, brand_key: Text, date_key: Int }

// `held` isn't stored, since a hold expires with nobody doing anything. It comes from a join,
// because Postgres would plan and run a subquery again for each time that a filter names it.
pub fn with_held(tires: sql.Writable<Tires, sql.Everyone>) -> sql.Rows<TireRow> {
  """
    select tire.*, held.tire_id is not null as held
    from {tires} left join (
      {HeldTires.rows()} held join {Holds.whole().shared()} live on live.id = held.hold_id
    ) on held.tire_id = tire.id
    """
}

pub type Partners {}
Partners is tables.Shared { name = "partner" }

pub Partners is row_ids.Table {
  Key = Int
  fn column() -> row_ids.Column { Partners.whole().ids_in("id") }
}

pub fn partners(_: Dealer) -> sql.Writable<Partners, sql.Everyone> { Partners.rows() }

// A `Shared` line can't hide rows. This one hides an expired hold from every statement, and from a
// request that's repeated.
pub type Holds {}

Holds is tables.Unowned {
  name = "hold"
  shown_if = "expires_at > now()"
}

pub Holds is row_ids.Table {
  Key = Int
  fn column() -> row_ids.Column { Holds.whole().ids_in("id") }
}

// Staff have every live hold. A shop has only its own, and can't add one for anyone else.
pub fn holds(holder: Holder) -> sql.Writable<Holds, sql.Everyone> {
  live = Holds.whole().shared()
  if holder.party is :shop(shop) { live.restrict_to("partner_id = {shop}") } else { live }
}

pub data HoldRow is sql.Row {
  id: Id<Holds>,
  partner_id: Int?,
  partner: Text?,
  note: Text?,
  expires_at: Moment,
}

// The same holds, each with its shop's name.
pub fn named_holds(holder: Holder) -> sql.Rows<HoldRow> {
  """
    select hold.*, partner.name as partner
    from {holds(holder)} left join {Partners.rows()} on partner.id = hold.partner_id
    """
}

// Nobody has these any more, so any caller may clear them away.
pub fn expired_holds() -> sql.Writable<Holds, sql.Everyone> {
  Holds.whole(hidden: :included).shared().where("expires_at <= now()")
}

pub type HeldTires {}
HeldTires is tables.Shared { name = "held_tire" }

// Which tires are in which holds, including those that have expired.
pub fn held_tires() -> sql.Writable<HeldTires, sql.Everyone> { HeldTires.rows() }

pub type Appointment {}
Appointment is tables.Shared { name = "appointment" }

// Only a start uses this, and it has no caller.
pub fn appointment() -> sql.Writable<Appointment, sql.Everyone> { Appointment.rows() }
