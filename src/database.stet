// The tables, and the rules that the database keeps whichever route writes.
import server/db
import server/db_rules
import server/idempotency_sql

pub type Migrations {}

// At startup the server runs any of these that it hasn't run before. To change a table, add a step
// at the end, and never edit one that has run.
pub Migrations is db.Schema {
  steps = [
    db.app_id("4d2574794e1eaaa7"),
    idempotency_sql.create_table,
    db.step(
      "create_factory",
      "create table factory (id bigserial primary key, name text not null)",
    ),
    db.step(
      "create_account",
      """
        create table account (
          id bigserial primary key,
          factory_id bigint not null references factory,
          name text not null,
          role text not null check (role in ('engineer', 'operator', 'supplier')),
          token_hash bytea unique,
          unique (factory_id, id))
        """,
    ),
    db.step(
      "create_parts_loop",
      """
        create table parts_loop (
          id bigserial primary key,
          factory_id bigint not null references factory,
          part text not null,
          station text not null,
          parts_per_bin bigint not null check (parts_per_bin > 0),
          supplier_id bigint,
          foreign key (factory_id, supplier_id) references account (factory_id, id),
          unique (factory_id, id),
          constraint one_loop_per_part_and_station unique (factory_id, part, station))
        """,
    ),
    db.step(
      "create_card",
      """
        create table card (
          id bigserial primary key,
          factory_id bigint not null references factory,
          loop_id bigint not null,
          code text not null,
          stage text not null check (stage in ('emptied', 'collected', 'filled', 'delivered')),
          since timestamptz not null,
          is_retired boolean not null default false,
          foreign key (factory_id, loop_id) references parts_loop (factory_id, id),
          unique (factory_id, code),
          constraint retired_empty check (not is_retired or stage in ('emptied', 'collected')));
        create index card_by_loop on card (factory_id, loop_id, id)
        """,
    ),
    db.step(
      "create_refill",
      """
        create table refill (
          id bigserial primary key,
          factory_id bigint not null references factory,
          loop_id bigint not null,
          card_code text not null,
          is_first_fill boolean not null,
          emptied_at timestamptz not null,
          collected_at timestamptz check (collected_at >= emptied_at),
          filled_at timestamptz check (filled_at >= greatest(emptied_at, collected_at)),
          delivered_at timestamptz
            check (delivered_at >= greatest(emptied_at, collected_at, filled_at)),
          canceled_at timestamptz check (canceled_at is null or delivered_at is null),
          status text not null generated always as (case
            when delivered_at is not null then 'delivered'
            when canceled_at is not null then 'canceled'
            else 'open' end) stored,
          foreign key (factory_id, loop_id) references parts_loop (factory_id, id),
          foreign key (factory_id, card_code) references card (factory_id, code));
        create unique index one_open_refill on refill (factory_id, card_code) where status = 'open';
        create index refill_by_status on refill (factory_id, status, id);
        create index refill_by_loop on refill (factory_id, loop_id, id)
        """,
    ),
    db_rules.always(
      "bin_away_has_refill",
      "card",
      """
        (not is_retired and stage <> 'delivered') = exists (
          select 1 from refill
          where factory_id = card.factory_id and card_code = card.code and status = 'open')
        """,
    ),
    db.step(
      "create_scan",
      """
        alter table card add unique (factory_id, id);
        create table scan (
          id bigserial primary key,
          factory_id bigint not null references factory,
          card_id bigint not null,
          account_id bigint not null,
          stage text not null,
          scanned_at timestamptz not null,
          received_at timestamptz not null default now(),
          outcome text not null,
          foreign key (factory_id, card_id) references card (factory_id, id),
          foreign key (factory_id, account_id) references account (factory_id, id));
        create index scan_by_card on scan (factory_id, card_id, id)
        """,
    ),
    db_rules.on_update("retirement_is_final", "card", "not old.is_retired"),
    db.step(
      "count_overtaking",
      """
        alter table card add overtaken bigint not null default 0;
        alter table parts_loop
          add missing_after bigint not null default 3 check (missing_after > 0),
          add batch_seconds bigint not null default 300 check (batch_seconds >= 0)
        """,
    ),
    db.step(
      "index_refill_by_end",
      """
        create index refill_by_end
          on refill (factory_id, loop_id, coalesce(delivered_at, canceled_at, 'infinity'))
        """,
    ),
    db.step(
      "add_spare_bins",
      """
        alter table parts_loop add spare_bins bigint not null default 1 check (spare_bins >= 0)
        """,
    ),

    // If a card went back, in time or in its trip, an old scan could count again. Nor may it move
    // as it's retired.
    db_rules.on_update(
      "card_moves_forward",
      "card",
      """
        case
          when new.stage = old.stage then new.since = old.since
          when new.is_retired then false
          when new.stage = 'emptied' then old.stage = 'delivered' and new.since > old.since
          when new.stage = 'collected' then old.stage = 'emptied' and new.since >= old.since
          else old.stage <> 'delivered' and new.since >= old.since
        end
        """,
    ),
    db.step(
      "index_refill_by_emptying",
      """
        create unique index concurrently if not exists one_refill_per_emptying
          on refill (factory_id, card_code, emptied_at)
        """,
    ),

    // A refill's loop says which supplier sees it, and its times are what's replayed.
    db_rules.on_insert(
      "refill_matches_card",
      "refill",
      """
        exists (
          select 1 from card
          where factory_id = new.factory_id and code = new.card_code and loop_id = new.loop_id
            and stage = 'emptied' and since = new.emptied_at)
        """,
    ),
    db_rules.on_update(
      "refill_history_is_final",
      "refill",
      """
        old.status = 'open' and new.loop_id = old.loop_id and new.card_code = old.card_code
          and new.emptied_at = old.emptied_at and new.is_first_fill = old.is_first_fill
        """,
    ),

    // The gaps in serial ids would let a supplier count its rivals' bins, orders and scans. So an
    // id is the time in microseconds. A factory's writes take turns, which keeps its ids in order.
    db.step(
      "create_id_from_clock",
      """
        create function id_from_clock() returns trigger language plpgsql as $$
        declare last_id bigint;
        begin
          case tg_table_name
            when 'refill' then last_id := max(id) from refill where factory_id = new.factory_id;
            when 'scan' then last_id := max(id) from scan where factory_id = new.factory_id;
          end case;
          new.id := greatest(extract(epoch from clock_timestamp()) * 1000000, last_id + 1);
          return new;
        end $$
        """,
    ),
    db.step(
      "index_refill_by_id",
      "create unique index concurrently if not exists refill_by_id on refill (factory_id, id)",
    ),
    db.step(
      "number_refills_by_clock",
      """
        alter table refill drop constraint refill_pkey,
          add constraint refill_pkey primary key using index refill_by_id;
        create trigger set_id before insert on refill for each row execute function id_from_clock()
        """,
    ),
    db.step(
      "index_scan_by_id",
      "create unique index concurrently if not exists scan_by_id on scan (factory_id, id)",
    ),
    db.step(
      "number_scans_by_clock",
      """
        alter table scan drop constraint scan_pkey,
          add constraint scan_pkey primary key using index scan_by_id;
        create trigger set_id before insert on scan for each row execute function id_from_clock()
        """,
    ),

    // The library needs a card's id to be unique across factories, so all new cards take turns.
    db.step(
      "number_cards_by_clock",
      """
        create function next_card_id() returns bigint language sql as $$
          select pg_advisory_xact_lock(hashtext('next_card_id'));
          select greatest(extract(epoch from clock_timestamp()) * 1000000, max(id) + 1) from card
        $$;
        alter table card alter id set default next_card_id()
        """,
    ),

    // Whether other cards had passed a refill's card when it was retired.
    db.step(
      "note_overtaking_at_cancel",
      "alter table refill add was_overtaken boolean not null default false",
    ),
    db.step(
      "index_scan_by_time",
      "create index concurrently if not exists scan_by_time on scan (factory_id, card_id, scanned_at)",
    ),

    // A refill gets its card's when that's retired. Overtakings from before this step have no time.
    db.step(
      "note_first_overtaking",
      """
        alter table card add first_overtaken_at timestamptz;
        alter table refill add first_overtaken_at timestamptz
        """,
    ),

    // The closed dates are text, since Postgres has no year 0.
    db.step(
      "create_calendar",
      """
        create table calendar (
          id bigserial primary key,
          factory_id bigint not null references factory,
          name text not null,
          time_zone text not null,
          shifts jsonb not null,
          closed text[] not null,
          unique (factory_id, id))
        """,
    ),
    db.step(
      "give_loop_a_calendar",
      """
        alter table parts_loop add calendar_id bigint,
          add foreign key (factory_id, calendar_id) references calendar (factory_id, id)
        """,
    ),

    // When a card joined as `delivered`. An old card's `since` still says that, unless it has
    // moved.
    db.step("note_joining", "alter table card add joined_full_at timestamptz"),
    db.step(
      "note_joining_of_unmoved_cards",
      """
        update card set joined_full_at = since
        where stage = 'delivered' and not exists (
          select 1 from refill where factory_id = card.factory_id and card_code = card.code)
        """,
    ),
  ]
}
