// The tables, as the steps that made them. src/rules.stet has the rules that Postgres keeps about
// them today, and src/retired_rules.stet has those that a later step drops.
import server/api_keys_sql
import server/db
import server/db_group
import server/db_rules
import server/idempotency_sql
import server/jobs_sql
import server/members_sql
import server/session_sql
import ./retired_rules
import ./rules

pub const accounts: members_sql.Accounts = members_sql.Accounts {}

pub type Migrations {}

// At startup the server runs any of these that it hasn't run before. To change a table, add a step
// at the end, and never edit one that has run.
pub Migrations is db.Schema {
  steps = [
    db.app_id("35969ff8fc285dde"),
    members_sql.create_table,
    session_sql.create_table,
    idempotency_sql.create_table,
    db.step(
      "create_tenant",
      """
        create table tenant (
          id bigserial primary key,
          name text not null unique,
          contract_kbps bigint not null check (contract_kbps >= 0))
        """,
    ),
    members_sql.create_reset_table,
    jobs_sql.create_calls_table,  // The library needs it for invitations.
    db.step(
      "create_tenant_admin",
      """
        create table tenant_admin (
          account_id text primary key references st_member on delete cascade,
          tenant_id bigint not null references tenant);
        create index admin_by_tenant on tenant_admin (tenant_id, account_id)
        """,
    ),
    db_group.create_table,
    db.step(
      "create_site",
      """
        create table site (
          id bigserial primary key,
          tenant_id bigint not null references tenant,
          name text not null,
          version bigint not null check (version >= 0),
          expedited_kbps bigint not null check (expedited_kbps >= 0),
          unique (tenant_id, id),
          unique (tenant_id, name))
        """,
    ),
    rules.within_contract,
    // A version's id is random, so that it's never reused, even after a backup is restored.
    db.step(
      "create_policy_version",
      """
        create table policy_version (
          id uuid primary key default gen_random_uuid(),
          tenant_id bigint not null,
          site_id bigint not null,
          version bigint not null check (version >= 1),
          policy jsonb not null,
          expedited_kbps bigint not null generated always as ((policy ->> 'expedited_kbps')::bigint) stored,
          published_by text not null,
          published_at timestamptz not null default now(),
          foreign key (tenant_id, site_id) references site (tenant_id, id),
          unique (tenant_id, site_id, version))
        """,
    ),
    db.step("add_restored_from", "alter table policy_version add column restored_from bigint"),
    rules.site_matches_policy,
    rules.new_version_is_current,
    rules.site_version_never_falls,
    rules.version_never_changes,
    rules.version_is_kept,
    api_keys_sql.create_table,
    db.step(
      "index_version_by_site",
      "create unique index version_by_site on policy_version (site_id, version)",
    ),
    // Only the column is left. `keep_invited_by` and the step after it drop the key and the index.
    db.step(
      "add_invited_by",
      """
        alter table tenant_admin add column invited_by text references st_member on delete set null;
        create index admin_by_inviter on tenant_admin (invited_by)
        """,
    ),
    retired_rules.codes_in_range,
    retired_rules.weights_sum_to_100,
    retired_rules.rollback_restores_content,
    // New sites' ids are random, so this keeps their order. An older build takes the site with the
    // highest id for the one that it has just added, so it mustn't start.
    db.step(
      "add_site_created_at",
      "alter table site add column created_at timestamptz not null default now()",
    ).block_rollback(),
    db.step(
      "index_site_by_age",
      "create index concurrently if not exists site_by_age on site (tenant_id, created_at, id)",
    ),
    db.step(
      "add_tenant_created_at",
      "alter table tenant add column created_at timestamptz not null default now()",
    ),
    db.step(
      "index_tenant_by_age",
      "create index concurrently if not exists tenant_by_age on tenant (created_at, id)",
    ),
    rules.site_never_moves,
    rules.site_is_kept,
    // `now()` is when the transaction began, which may be long before it got the tenant's lock.
    db.step(
      "date_rows_when_saved",
      """
        alter table site alter column created_at set default clock_timestamp();
        alter table policy_version alter column published_at set default clock_timestamp()
        """,
    ).ignorable(),
    // The owners, in the order that they were added. An account's id begins with the time, which
    // is all that an older build recorded, but a clock can be wrong. That build would add an owner
    // who has no place here, so it mustn't start.
    db.step(
      "create_succession",
      """
        create table succession (
          place bigserial primary key,
          owner_id text unique references st_member on delete set null);
        insert into succession (owner_id) select id from st_member where role = 2 order by id
        """,
    ).block_rollback(),
    // An older build would accept a code whose inviter has gone.
    db.step(
      "create_staff_invitation",
      """
        create table staff_invitation (
          account_id text primary key references st_member on delete cascade,
          invited_by text references st_member on delete set null);
        create index staff_by_inviter on staff_invitation (invited_by)
        """,
    ).block_rollback(),
    // Owners used to be deleted by hand. The library keeps a hash of each name that OWNER_NAME has
    // had, with only its ASCII letters lowered. One that matches no account is the only trace.
    db.step(
      "record_deleted_owners",
      """
        insert into succession (owner_id) select null from st_added_admin where name_hash not in (
          select encode(sha256(convert_to(lower(name collate "C"), 'UTF8')), 'hex') from st_member)
        """,
    ).ignorable(),
    // An inviter's name stays when they're removed. An older build wouldn't keep these up to date.
    db.step(
      "add_inviter_name_and_has_joined",
      """
        alter table tenant_admin
          add column inviter_name text, add column has_joined boolean not null default false;
        update tenant_admin set
          inviter_name = (select name from st_member where id = invited_by),
          has_joined = (select login <> 'invited' from st_member where id = account_id)
        """,
    ).block_rollback(),
    db.step(
      "create_rollout",
      """
        create table rollout (
          tenant_id bigint not null references tenant,
          number bigint not null check (number >= 1),
          comment text,
          undoes bigint check (undoes < number),
          site_count bigint not null check (site_count >= 1),
          reserved_kbps bigint not null,
          published_by text not null,
          published_at timestamptz not null default clock_timestamp(),
          primary key (tenant_id, number),
          foreign key (tenant_id, undoes) references rollout)
        """,
    ).ignorable(),
    // A rollout's changes are its versions, in the order of their places. The rows so far have no
    // rollout, so the constraint needn't read them.
    db.step(
      "add_version_rollout",
      """
        alter table policy_version
          add column rollout bigint, add column rollout_place bigint,
          add foreign key (tenant_id, rollout) references rollout not valid
        """,
    ).ignorable(),
    db.step(
      "index_version_by_rollout",
      """
        create unique index concurrently if not exists version_by_rollout
        on policy_version (tenant_id, rollout, rollout_place) where rollout is not null
        """,
    ),
    rules.rollout_never_changes,
    rules.rollouts_have_no_gaps,
    rules.rollout_is_whole,
    rules.version_has_a_place,
    retired_rules.undo_replaces_only_its_own,
    db.step("add_version_copied_from", "alter table policy_version add column copied_from jsonb")
      .ignorable(),
    retired_rules.copy_matches_original,
    // A write holds its admin's row, so a removal mustn't change the rows of those whom the leaver
    // invited. `invited_by` now stays. An older build would take that for an inviter who's still
    // there, and accept their codes.
    db.step(
      "keep_invited_by",
      "alter table tenant_admin drop constraint tenant_admin_invited_by_fkey",
    ).block_rollback(),
    db.step("drop_index_admin_by_inviter", "drop index concurrently if exists admin_by_inviter")
      .ignorable(),
    rules.check_policies_as_added,
    // Each drop is of a rule in `retired_rules`, which a step just above it has replaced.
    db_rules.drop("codes_in_range").ignorable(),
    db_rules.drop("weights_sum_to_100").ignorable(),
    db_rules.drop("rollback_restores_content").ignorable(),
    rules.undo_replaces_only_its_own_in_tenant,
    db_rules.drop("undo_replaces_only_its_own").ignorable(),
    rules.copy_matches_original_in_tenant,
    db_rules.drop("copy_matches_original").ignorable(),
  ]
}
