// The tables, and the rules that the database keeps about them.
import server/api_keys_sql
import server/db
import server/db_group
import server/db_rules
import server/idempotency_sql
import server/jobs_sql
import server/members_sql
import server/session_sql

pub const accounts: members_sql.Accounts = members_sql.Accounts {}

pub type Migrations {}

// At startup the server runs any of these that it hasn't run before. To change a table, add a step
// at the end, and never edit one that has run.
pub Migrations is db.Schema {
  steps = [
    db.app_id("35969ff8fc285dde"),
    members_sql.create_table,
    session_sql.create_table,
    idempotency_sql.create_table,
    db.step(
      "create_tenant",
      """
        create table tenant (
          id bigserial primary key,
          name text not null unique,
          contract_kbps bigint not null check (contract_kbps >= 0))
        """,
    ),
    members_sql.create_reset_table,
    jobs_sql.create_calls_table,  // The library needs it for invitations.
    db.step(
      "create_tenant_admin",
      """
        create table tenant_admin (
          account_id text primary key references st_member on delete cascade,
          tenant_id bigint not null references tenant);
        create index admin_by_tenant on tenant_admin (tenant_id, account_id)
        """,
    ),
    db_group.create_table,
    db.step(
      "create_site",
      """
        create table site (
          id bigserial primary key,
          tenant_id bigint not null references tenant,
          name text not null,
          version bigint not null check (version >= 0),
          expedited_kbps bigint not null check (expedited_kbps >= 0),
          unique (tenant_id, id),
          unique (tenant_id, name))
        """,
    ),
    // The server is proved to keep this rule. Here it also binds psql and other programs.
    db_rules.always(
      "within_contract",
      "tenant",
      "contract_kbps >= (select coalesce(sum(expedited_kbps), 0) from site where tenant_id = tenant.id)",
    ),
    // A version's id is random, so that it's never reused, even after a backup is restored.
    db.step(
      "create_policy_version",
      """
        create table policy_version (
          id uuid primary key default gen_random_uuid(),
          tenant_id bigint not null,
          site_id bigint not null,
          version bigint not null check (version >= 1),
          policy jsonb not null,
          expedited_kbps bigint not null generated always as ((policy ->> 'expedited_kbps')::bigint) stored,
          published_by text not null,
          published_at timestamptz not null default now(),
          foreign key (tenant_id, site_id) references site (tenant_id, id),
          unique (tenant_id, site_id, version))
        """,
    ),
    db.step("add_restored_from", "alter table policy_version add column restored_from bigint"),
    // The contract is checked against the sites' rows, so each has to match its current policy.
    db_rules.always(
      "site_matches_policy",
      "site",
      """
        (version = 0 and expedited_kbps = 0) or exists (
          select 1 from policy_version v
          where v.tenant_id = site.tenant_id and v.site_id = site.id
            and v.version = site.version and v.expedited_kbps = site.expedited_kbps)
        """,
    ),
    db_rules.on_insert(
      "new_version_is_current",
      "policy_version",
      "new.version = (select version from site where id = new.site_id)",
    ),
    db_rules.on_update("site_version_never_falls", "site", "new.version >= old.version"),
    db_rules.on_update("version_never_changes", "policy_version", "false"),
    db_rules.on_delete("version_is_kept", "policy_version", "false"),
    api_keys_sql.create_table,
    db.step(
      "index_version_by_site",
      "create unique index version_by_site on policy_version (site_id, version)",
    ),
    db.step(
      "add_invited_by",
      """
        alter table tenant_admin add column invited_by text references st_member on delete set null;
        create index admin_by_inviter on tenant_admin (invited_by)
        """,
    ),
    // A version never changes, so it's enough to check each as it's added. Numbers are matched as
    // JSON text, since a cast would accept "46" and round 63.4.
    db_rules.on_insert(
      "codes_in_range",
      "policy_version",
      """
        case when jsonb_typeof(new.policy -> 'markings') = 'array' then not exists (
          select 1 from jsonb_array_elements(new.policy -> 'markings') marking
          where coalesce((marking.value -> 'dscp')::text, '') !~ '^([1-5]?[0-9]|6[0-3])$')
        else false end
        """,
    ).ignorable(),
    db_rules.on_insert(
      "weights_sum_to_100",
      "policy_version",
      """
        case when jsonb_typeof(new.policy -> 'queues') = 'array' then (
          select count(*) = count(weights.weight) and sum(weights.weight) = 100 from (
            select substring((queue.value -> 'weight')::text, '^[0-9]+$')::numeric as weight
            from jsonb_array_elements(new.policy -> 'queues') queue) weights)
        else false end
        """,
    ).ignorable(),
    db_rules.on_insert(
      "rollback_restores_content",
      "policy_version",
      """
        new.restored_from is null or exists (
          select 1 from policy_version earlier
          where earlier.site_id = new.site_id and earlier.version = new.restored_from
            and earlier.version < new.version and earlier.policy = new.policy)
        """,
    ).ignorable(),
    // New sites' ids are random, so this keeps their order. An older build takes the site with the
    // highest id for the one that it has just added, so it mustn't start.
    db.step(
      "add_site_created_at",
      "alter table site add column created_at timestamptz not null default now()",
    ).block_rollback(),
    db.step(
      "index_site_by_age",
      "create index concurrently if not exists site_by_age on site (tenant_id, created_at, id)",
    ),
    db.step(
      "add_tenant_created_at",
      "alter table tenant add column created_at timestamptz not null default now()",
    ),
    db.step(
      "index_tenant_by_age",
      "create index concurrently if not exists tenant_by_age on tenant (created_at, id)",
    ),
    // A key names its site only by id. If that id passed to another site or tenant, the key would
    // fetch their policy.
    db_rules.on_update(
      "site_never_moves",
      "site",
      "new.id = old.id and new.tenant_id = old.tenant_id",
    ).ignorable(),
    db_rules.on_delete("site_is_kept", "site", "false").ignorable(),
    // `now()` is when the transaction began, which may be long before it got the tenant's lock.
    db.step(
      "date_rows_when_saved",
      """
        alter table site alter column created_at set default clock_timestamp();
        alter table policy_version alter column published_at set default clock_timestamp()
        """,
    ).ignorable(),
    // The owners, in the order that they were added. An account's id begins with the time, which
    // is all that an older build recorded, but a clock can be wrong. That build would add an owner
    // who has no place here, so it mustn't start.
    db.step(
      "create_succession",
      """
        create table succession (
          place bigserial primary key,
          owner_id text unique references st_member on delete set null);
        insert into succession (owner_id) select id from st_member where role = 2 order by id
        """,
    ).block_rollback(),
    // An older build would accept a code whose inviter has gone.
    db.step(
      "create_staff_invitation",
      """
        create table staff_invitation (
          account_id text primary key references st_member on delete cascade,
          invited_by text references st_member on delete set null);
        create index staff_by_inviter on staff_invitation (invited_by)
        """,
    ).block_rollback(),
    // Owners used to be deleted by hand. The library keeps a hash of each name that OWNER_NAME has
    // had, with only its ASCII letters lowered. One that matches no account is the only trace.
    db.step(
      "record_deleted_owners",
      """
        insert into succession (owner_id) select null from st_added_admin where name_hash not in (
          select encode(sha256(convert_to(lower(name collate "C"), 'UTF8')), 'hex') from st_member)
        """,
    ).ignorable(),
    // `invited_by` is cleared when the inviter is removed, and their name stays. An older build
    // wouldn't keep these up to date.
    db.step(
      "add_inviter_name_and_has_joined",
      """
        alter table tenant_admin
          add column inviter_name text, add column has_joined boolean not null default false;
        update tenant_admin set
          inviter_name = (select name from st_member where id = invited_by),
          has_joined = (select login <> 'invited' from st_member where id = account_id)
        """,
    ).block_rollback(),
    db.step(
      "create_rollout",
      """
        create table rollout (
          tenant_id bigint not null references tenant,
          number bigint not null check (number >= 1),
          comment text,
          undoes bigint check (undoes < number),
          site_count bigint not null check (site_count >= 1),
          reserved_kbps bigint not null,
          published_by text not null,
          published_at timestamptz not null default clock_timestamp(),
          primary key (tenant_id, number),
          foreign key (tenant_id, undoes) references rollout)
        """,
    ).ignorable(),
    // A rollout's changes are its versions, in the order of their places. The rows so far have no
    // rollout, so the constraint needn't read them.
    db.step(
      "add_version_rollout",
      """
        alter table policy_version
          add column rollout bigint, add column rollout_place bigint,
          add foreign key (tenant_id, rollout) references rollout not valid
        """,
    ).ignorable(),
    db.step(
      "index_version_by_rollout",
      """
        create unique index concurrently if not exists version_by_rollout
        on policy_version (tenant_id, rollout, rollout_place) where rollout is not null
        """,
    ),
    // Its versions refer to a rollout, so it can't be deleted either.
    db_rules.on_update("rollout_never_changes", "rollout", "false").ignorable(),
    db_rules.on_insert(
      "rollouts_have_no_gaps",
      "rollout",
      """
        new.number = 1 or exists (
          select 1 from rollout earlier
          where earlier.tenant_id = new.tenant_id and earlier.number = new.number - 1)
        """,
    ).ignorable(),
    // A rollout is saved with a version in each of its places, so none can join it later.
    db_rules.on_insert(
      "rollout_is_whole",
      "rollout",
      """
        (select count(*) = new.site_count and count(distinct v.site_id) = new.site_count
        from policy_version v where v.tenant_id = new.tenant_id and v.rollout = new.number)
        """,
    ).ignorable(),
    db_rules.on_insert(
      "version_has_a_place",
      "policy_version",
      """
        new.rollout is null or exists (
          select 1 from rollout r
          where r.tenant_id = new.tenant_id and r.number = new.rollout
            and new.rollout_place between 0 and r.site_count - 1)
        """,
    ).ignorable(),
    db_rules.on_insert(
      "undo_replaces_only_its_own",
      "rollout",
      """
        not exists (
          select 1 from policy_version undone
          where undone.tenant_id = new.tenant_id and undone.rollout = new.undoes and not exists (
            select 1 from policy_version v
            where v.site_id = undone.site_id and v.version = undone.version + 1
              and v.rollout = new.number and v.restored_from = undone.version - 1))
        """,
    ).ignorable(),
    db.step("add_version_copied_from", "alter table policy_version add column copied_from jsonb")
      .ignorable(),
    // This reads the copy's policy from its row. Naming `new.policy` would have each new version's
    // written out as text, copy or not, which nearly doubles the time of the largest rollout.
    db_rules.on_insert(
      "copy_matches_original",
      "policy_version",
      """
        new.copied_from is null or (new.version = 1 and new.rollout is null and exists (
          select 1 from policy_version own, policy_version original
          where own.id = new.id
            and original.tenant_id = new.tenant_id and original.site_id <> new.site_id
            and original.site_id = (new.copied_from ->> 'site_id')::bigint
            and original.version = (new.copied_from ->> 'version')::bigint
            and original.policy = own.policy))
        """,
    ).ignorable(),
    // A write holds its admin's row, so a removal mustn't change the rows of those whom the leaver
    // invited. `invited_by` now stays. An older build would take that for an inviter who's still
    // there, and accept their codes.
    db.step(
      "keep_invited_by",
      "alter table tenant_admin drop constraint tenant_admin_invited_by_fkey",
    ).block_rollback(),
    db.step("drop_index_admin_by_inviter", "drop index concurrently if exists admin_by_inviter")
      .ignorable(),
    // A commit checks its rules while it holds their locks, and different tenants' rows sometimes
    // hash to the same lock. So the checks that read a whole policy are made as each version is
    // added instead. They need no lock, since no version is ever changed or deleted.
    db.step(
      "check_policies_as_added",
      """
        create function has_codes_in_range(policy jsonb) returns boolean language plpgsql immutable as $$
        begin
          return case when jsonb_typeof(policy -> 'markings') = 'array' then not exists (
            select 1 from jsonb_array_elements(policy -> 'markings') marking
            where coalesce((marking.value -> 'dscp')::text, '') !~ '^([1-5]?[0-9]|6[0-3])$')
          else false end;
        end $$;
        create function sum_of_weights(policy jsonb) returns numeric language plpgsql immutable as $$
        begin
          return case when jsonb_typeof(policy -> 'queues') = 'array' then (
            select sum(weights.weight) from (
              select substring((queue.value -> 'weight')::text, '^[0-9]+$')::numeric as weight
              from jsonb_array_elements(policy -> 'queues') queue) weights
            having count(*) = count(weights.weight))
          end;
        end $$;
        alter table policy_version
          add constraint codes_in_range check (has_codes_in_range(policy) is true) not valid,
          add constraint weights_sum_to_100 check ((sum_of_weights(policy) = 100) is true) not valid;
        create function check_restored_content() returns trigger
        language plpgsql set search_path from current as $$
        begin
          if not exists (
            select 1 from policy_version earlier
            where earlier.site_id = new.site_id and earlier.version = new.restored_from
              and earlier.version < new.version and earlier.policy = new.policy)
          then
            raise check_violation using constraint = 'rollback_restores_content',
              message = 'the version would break the rule rollback_restores_content';
          end if;
          return null;
        end $$;
        create trigger rollback_restores_content after insert on policy_version
        for each row when (new.restored_from is not null) execute function check_restored_content()
        """,
    ).ignorable(),
    db_rules.drop("codes_in_range").ignorable(),
    db_rules.drop("weights_sum_to_100").ignorable(),
    db_rules.drop("rollback_restores_content").ignorable(),
    // A rule has one lock for all tenants, unless each table that it reads is tied to the same
    // column of the new row. With `=` on `v.rollout`, Postgres might search the whole undo for
    // each site.
    db_rules.on_insert(
      "undo_replaces_only_its_own_in_tenant",
      "rollout",
      """
        not exists (
          select 1 from policy_version undone
          where undone.tenant_id = new.tenant_id and undone.rollout = new.undoes and not exists (
            select 1 from policy_version v
            where v.tenant_id = new.tenant_id
              and v.site_id = undone.site_id and v.version = undone.version + 1
              and v.rollout is not distinct from new.number and v.restored_from = undone.version - 1))
        """,
    ).ignorable(),
    db_rules.drop("undo_replaces_only_its_own").ignorable(),
    db_rules.on_insert(
      "copy_matches_original_in_tenant",
      "policy_version",
      """
        new.copied_from is null or (new.version = 1 and new.rollout is null and exists (
          select 1 from policy_version own, policy_version original
          where own.tenant_id = new.tenant_id and own.site_id = new.site_id and own.version = 1
            and original.tenant_id = new.tenant_id and original.site_id <> new.site_id
            and original.site_id = (new.copied_from ->> 'site_id')::bigint
            and original.version = (new.copied_from ->> 'version')::bigint
            and original.policy = own.policy))
        """,
    ).ignorable(),
    db_rules.drop("copy_matches_original").ignorable(),
  ]
}
