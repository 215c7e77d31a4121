// The tables.
import sql
import server/api_keys_sql
import server/db
import server/idempotency_sql
import server/members_sql
import server/session_sql

pub type Migrations {}

// At startup the server runs any of these that it hasn't run before. To change a table, add a step
// at the end, and never edit one that has run.
pub Migrations is db.Schema {
  // A statement may name no table, view or function of the database's by itself. Without this
  // list, a view of the tires would be a way round access.stet.
  plain = []

  steps = [
    db.app_id("105e788f7beb63a4"),
    db.step(
      "create_tire",
      """
        create table tire (
          id bigserial primary key,
          size text not null,
          brand text not null,
          tread_mm numeric(4, 1) not null check (tread_mm between 0 and 200),
          load_index integer not null check (load_index between 0 and 279),
          date_code text not null check (date_code ~ '^(0[1-9]|[1-4][0-9]|5[0-3])[0-9][0-9]$'),
          rack text not null,
          for_partners boolean not null default false);
        create index tire_by_size on tire (size, id)
        """,
    ),
    idempotency_sql.create_table,
    members_sql.create_table,
    session_sql.create_table,
    // filter_fields.stet compares by these. The date's key is a number such as 202423.
    db.step(
      "add_tire_search_keys",
      """
        alter table tire
          add column brand_key text not null
            generated always as (lower(brand collate "C")) stored,
          add column date_key integer not null
            generated always as (('20' || right(date_code, 2) || left(date_code, 2))::integer) stored
        """,
    ),
    db.step(
      "create_partner",
      "create table partner (id bigserial primary key, name text not null)",
    ),
    api_keys_sql.create_table,
    // The account that the latest start made the dealer. It has one row at most.
    db.step(
      "create_appointment",
      """
        create table appointment (member_id text primary key references st_member);
        create unique index only_one_appointment on appointment ((true))
        """,
    ),
    // The check also keeps an older copy that's still serving from saving an untrimmed tire.
    db.step(
      "trim_brands_and_racks",
      """
        alter table tire add constraint brand_and_rack_are_trimmed
          check (brand = btrim(brand, {spaces}) and rack = btrim(rack, {spaces})) not valid;
        update tire set brand = btrim(brand, {spaces}), rack = btrim(rack, {spaces})
          where brand <> btrim(brand, {spaces}) or rack <> btrim(rack, {spaces});
        alter table tire validate constraint brand_and_rack_are_trimmed
        """,
    ),
    // A hold that ends is deleted. But one that expires keeps its rows until one of its tires is
    // next held, corrected or removed. The staff's holds have no partner.
    // An older build would propose held tires, so it mustn't start.
    db.step(
      "create_hold",
      """
        create table hold (
          id bigserial primary key,
          partner_id bigint references partner on delete cascade,
          note text,
          expires_at timestamptz not null);
        create index hold_by_partner on hold (partner_id, id);
        create table held_tire (
          tire_id bigint primary key references tire,
          hold_id bigint not null references hold on delete cascade,
          place integer not null check (place between 0 and 3),
          unique (hold_id, place))
        """,
    ).block_rollback(),
    // The key above keeps a held tire from being removed, and this from being changed. Both also
    // bind an older copy that's still serving. With db_rules, all updates of tires would take
    // turns.
    db.step(
      "guard_held_tires",
      """
        create function guard_held_tire() returns trigger language plpgsql as $$
        begin
          if exists (
            select 1 from held_tire join hold on hold.id = held_tire.hold_id
            where held_tire.tire_id = old.id and (
              (new.size, new.brand, new.tread_mm, new.load_index, new.date_code)
                <> (old.size, old.brand, old.tread_mm, old.load_index, old.date_code)
              or (hold.partner_id is not null and not new.for_partners)))
          then
            raise check_violation using constraint = 'held_tire_stays_as_promised';
          end if;
          return null;
        end $$;
        create trigger held_tire_stays_as_promised after update on tire
          for each row execute function guard_held_tire()
        """,
    ),
  ]
}

// The characters that `unicode.trim` drops. A migration has this in it, so never edit it.
const spaces: Sql = """
  U&'\\0009\\000A\\000B\\000C\\000D\\0020\\0085\\00A0\\1680\\2000\\2001\\2002\\2003'
  '\\2004\\2005\\2006\\2007\\2008\\2009\\200A\\2028\\2029\\202F\\205F\\3000'
  """
