// The tables, which `stet test` checks every statement against, and the database's clock.
import time { Date }
import server/db { Tx }
import server/db_rules
import server/idempotency_sql
import server/row

pub type Migrations {}

// At startup the server runs any of these that it hasn't run before. To change a table, add a step
// at the end, and never edit one that has run. For a rule that spans rows, such as a total, add a
// step from server/db_rules (`stet doc SQL-RULES.checked`).
pub Migrations is db.Schema {
  steps = [
    // Another app has another id, so neither starts on the other's database. Only change it if you
    // copy this project to begin a new app.
    db.app_id("207b9bb8cf065886"),
    idempotency_sql.create_table,
    db.step(
      "create_account",
      """
        create table account (
          id bigserial primary key,
          name text not null,
          role text not null,
          token_hash bytea unique);
        insert into account (name, role) values ('admin', 'admin')
        """,
    ),
    db.step(
      "create_family",
      `create table family (code text collate "C" primary key, name text not null)`,
    ),
    db.step(
      "create_variety_and_grower",
      """
        create table variety (
          code text collate "C" primary key,
          name text not null,
          family text collate "C" not null references family,
          unique (code, family));
        create table grower (code text collate "C" primary key, name text not null)
        """,
    ),
    db.step(
      "tie_accounts_to_growers",
      """
        alter table account
          add grower text collate "C" references grower,
          add constraint grower_fits_role check ((role = 'grower') = (grower is not null))
        """,
    ),
    db.step(
      "create_batch_and_lot",
      """
        create table batch (
          reference text collate "C" primary key,
          fingerprint text not null,
          lots bigint not null,
          stems bigint not null,
          loaded_by bigint not null references account,
          loaded_at timestamptz not null default now());
        create table lot (
          id bigserial primary key,
          batch text collate "C" not null references batch,
          grower text collate "C" not null references grower,
          family text collate "C" not null,
          variety text collate "C" not null,
          length_cm integer not null check (length_cm > 0),
          quality text not null,
          day date not null,
          stems integer not null check (stems > 0),
          price numeric(7, 3) not null check (price > 0),
          foreign key (variety, family) references variety (code, family) on update cascade);
        create index lot_by_batch on lot (batch);
        create index lot_by_product on lot (variety, day, length_cm, quality)
        """,
    ),
    db.step(
      "withdraw_batches",
      "alter table batch add withdrawn_by bigint references account, add withdrawn_at timestamptz",
    ),
    db_rules.always(
      "batch_is_whole_or_withdrawn",
      "batch",
      """
        (select count(*) = case when batch.withdrawn_at is null then batch.lots else 0 end
           and coalesce(sum(lot.stems), 0) = case when batch.withdrawn_at is null then batch.stems else 0 end
         from lot where lot.batch = batch.reference)
        """,
    ),
    db.step("index_lots_by_day", "create index lot_by_day on lot (day)"),
    db.step("index_lots_by_family", "create index lot_by_family on lot (family, day)"),
    db.step("index_lots_by_grower", "create index lot_by_grower on lot (grower, day, id)"),

    // `id` counts everyone's lots, so growers get these in its place. An older build would show it.
    db.step(
      "number_each_growers_lots",
      """
        alter table lot add number integer, add loaded_at timestamptz default now();
        update lot set number = own.number, loaded_at = own.loaded_at
        from (
          select id, loaded.loaded_at, row_number() over (partition by batch, grower order by id) as number
          from lot join (select reference, loaded_at from batch) loaded on reference = batch) own
        where own.id = lot.id;
        alter table lot alter number set not null, alter loaded_at set not null,
          add unique (batch, grower, number);
        drop index lot_by_batch
        """,
    ).block_rollback(),

    // A batch's row is all that stops a late retry from counting its sales again.
    db_rules.on_delete("batch_is_kept", "batch", "false"),
    db_rules.on_update(
      "batch_is_final",
      "batch",
      """
        new.reference = old.reference and new.fingerprint = old.fingerprint
          and new.lots = old.lots and new.stems = old.stems
          and (old.withdrawn_at is null or new.withdrawn_at is not distinct from old.withdrawn_at)
        """,
    ),

    // No route can end a token of account 1's, so it mustn't have one beside ADMIN_TOKEN.
    db.step(
      "end_first_admins_stored_token",
      """
        update account set token_hash = null where id = 1;
        alter table account add constraint first_admin_has_no_token check (id <> 1 or token_hash is null)
        """,
    ),

    // No foreign key can use a partial index. So ending a token needn't wait for the batches that
    // refer to its account, which a clerk could go on sending.
    db.step(
      "end_tokens_without_waiting",
      """
        create unique index account_by_token on account (token_hash) where token_hash is not null;
        alter table account drop constraint account_token_hash_key
        """,
    ),

    // A batch with no lots was never loaded. Its row only closes a reference that was withdrawn.
    db.step(
      "close_unloaded_references",
      "alter table batch add constraint loaded_or_withdrawn check (lots > 0 or withdrawn_at is not null)",
    ),
  ]
}

// The day in UTC. Every copy shares the database's clock, and this time is never later than the
// transaction's snapshot.
pub fn today(edit tx: Tx) -> Date { time.date(row.required(tx.one<Moment>("select now()"))) }
