// The tables. `stet test` checks every statement in the program against them.
import server/db
import server/db_rules
import server/idempotency_sql

pub type Migrations {}

// At startup the server runs any of these that it hasn't run before. To change a table, add a step
// at the end, and never edit one that has run. For a rule that spans rows, such as a total, add a
// step from server/db_rules (`stet doc SQL-RULES.checked`).
pub Migrations is db.Schema {
  steps = [
    // Another app has another id, so neither starts on the other's database. Only change it if you
    // copy this project to begin a new app.
    db.app_id("91c3877ebfd86c17"),
    idempotency_sql.create_table,
    db.step("create_agency", "create table agency (code text primary key, name text not null)"),
    db.step(
      "create_account",
      """
        create table account (
          id bigserial primary key,
          name text not null,
          role text not null,
          agency text references agency,
          token_hash bytea unique,
          constraint only_stewards_have_an_agency check ((role = 'steward') = (agency is not null)));
        insert into account (name, role) values ('admin', 'coordinator')
        """,
    ),
    db.step(
      "create_field",
      """
        create table field (
          code text primary key,
          name text not null,
          source text not null references agency);
        create index field_by_source on field (source)
        """,
    ),
    db.step(
      "create_field_copy",
      """
        create table field_copy (
          field text not null references field,
          agency text not null references agency,
          target_minutes integer not null,
          primary key (field, agency))
        """,
    ),
    db_rules.always(
      "source_holds_no_copy",
      "field",
      "not exists (select 1 from field_copy c where c.field = field.code and c.agency = field.source)",
    ),
    // A transfer can only write to a copy, and by the rule above that's never the source.
    db.step(
      "create_transfer",
      """
        create table transfer (
          id bigserial primary key,
          field text not null,
          sender text not null references agency,
          receiver text not null check (receiver <> sender),
          schedule text[] not null,
          duration_minutes integer not null,
          foreign key (field, receiver) references field_copy on delete cascade);
        create index transfer_by_field on transfer (field, id)
        """,
    ),
    db.step(
      "approve_copies",
      "alter table field_copy add column is_approved boolean not null default false",
    ),
    // The admin's token is a setting, and a stored one would outlast a change of it.
    db.step(
      "admin_has_no_stored_token",
      """
        update account set token_hash = null where id = 1;
        alter table account add constraint admin_has_no_stored_token check (id <> 1 or token_hash is null)
        """,
    ),
    db.step(
      "create_proposal",
      """
        create table proposal (
          id bigserial primary key,
          field text not null references field on delete cascade,
          author bigint not null references account,
          title text not null,
          changes text not null,
          status text not null default 'open');
        create index proposal_by_field on proposal (field, id)
        """,
    ),
    // Triggers see every write, even one by an older server that's still running. The order of a
    // schedule's times means nothing.
    db.step(
      "outdate_proposals",
      """
        create index open_proposal_by_field on proposal (field) where status = 'open';
        create function outdate_proposals() returns trigger language plpgsql as $$
        begin
          update proposal set status = 'outdated'
          where field = coalesce(new.field, old.field) and status = 'open';
          return null;
        end $$;
        create function in_order(times text[]) returns text[] language sql immutable
          return array(select due from unnest(times) due order by due collate "C");

        create trigger copy_added_or_removed after insert or delete on field_copy
          for each row execute function outdate_proposals();
        create trigger copy_changed after update on field_copy
          for each row when (old is distinct from new) execute function outdate_proposals();
        create trigger transfer_added_or_removed after insert or delete on transfer
          for each row execute function outdate_proposals();
        create trigger transfer_changed after update on transfer
          for each row when (
            (old.sender, old.receiver, old.duration_minutes, in_order(old.schedule))
            <> (new.sender, new.receiver, new.duration_minutes, in_order(new.schedule)))
          execute function outdate_proposals()
        """,
    ),
    // A consent has the token that last gave it, and stands for as long as that signs in.
    db.step(
      "create_consent",
      """
        alter table proposal add column needs text[] not null;
        create table consent (
          proposal bigint not null references proposal on delete cascade,
          agency text not null references agency,
          account bigint not null references account,
          token_hash bytea not null,
          primary key (proposal, agency))
        """,
    ),
    // A handover may change no transfer, while a proposal would add one from the old source.
    db.step(
      "outdate_proposals_on_handover",
      """
        create function outdate_proposals_of_field() returns trigger language plpgsql as $$
        begin
          update proposal set status = 'outdated' where field = new.code and status = 'open';
          return null;
        end $$;
        create trigger source_changed after update on field
          for each row when (old.source <> new.source) execute function outdate_proposals_of_field()
        """,
    ),
    // Its one row counts the servers' starts, and has the mark of the last one's ADMIN_TOKEN.
    db.step(
      "create_admin_setting",
      """
        create table admin_setting (number bigint primary key, mark bytea);
        insert into admin_setting (number) values (0)
        """,
    ),
    // The replies that are kept already know their fields by code, so those fields have it as their
    // id.
    db.step(
      "add_field_id",
      """
        alter table field add column id text unique;
        alter table field alter column id set default gen_random_uuid();
        update field set id = code
        """,
    ),
    db.step("require_field_id", "alter table field alter column id set not null"),
  ]
}
