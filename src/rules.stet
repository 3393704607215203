// The rules that Postgres keeps today, beside the keys and checks in the tables themselves. Each is
// a step in src/database.stet, so never edit one. To replace it, add a new rule and a step that
// drops the old one, and move that to src/retired_rules.stet.
//
// A rule from `db_rules` has one lock for all tenants, unless each table that it reads is tied to
// the same column of the new row.
import server/db
import server/db_rules

// ## Contracts and sites

// The server is proved to keep this rule. Here it also binds psql and other programs.
pub const within_contract = db_rules.always(
  "within_contract",
  "tenant",
  "contract_kbps >= (select coalesce(sum(expedited_kbps), 0) from site where tenant_id = tenant.id)",
)

// The contract is checked against the sites' rows, so each has to match its current policy.
pub const site_matches_policy = db_rules.always(
  "site_matches_policy",
  "site",
  """
    (version = 0 and expedited_kbps = 0) or exists (
      select 1 from policy_version v
      where v.tenant_id = site.tenant_id and v.site_id = site.id
        and v.version = site.version and v.expedited_kbps = site.expedited_kbps)
    """,
)

pub const site_version_never_falls =
  db_rules.on_update("site_version_never_falls", "site", "new.version >= old.version")

// A key names its site only by id. If that id passed to another site or tenant, the key would
// fetch their policy.
pub const site_never_moves = db_rules.on_update(
  "site_never_moves",
  "site",
  "new.id = old.id and new.tenant_id = old.tenant_id",
).ignorable()

pub const site_is_kept = db_rules.on_delete("site_is_kept", "site", "false").ignorable()

// ## Versions

pub const new_version_is_current = db_rules.on_insert(
  "new_version_is_current",
  "policy_version",
  "new.version = (select version from site where id = new.site_id)",
)

pub const version_never_changes =
  db_rules.on_update("version_never_changes", "policy_version", "false")

pub const version_is_kept = db_rules.on_delete("version_is_kept", "policy_version", "false")

// This keeps three rules: `codes_in_range`, `weights_sum_to_100` and `rollback_restores_content`. A
// commit checks `db_rules` while it holds their locks, and different tenants' rows sometimes hash
// to the same lock. So these, which read a whole policy, are checked as each version is added
// instead. They need no lock, since no version is ever changed or deleted. Numbers are matched as
// JSON text, since a cast would accept "46" and round 63.4.
pub const check_policies_as_added = db.step(
  "check_policies_as_added",
  """
    create function has_codes_in_range(policy jsonb) returns boolean language plpgsql immutable as $$
    begin
      return case when jsonb_typeof(policy -> 'markings') = 'array' then not exists (
        select 1 from jsonb_array_elements(policy -> 'markings') marking
        where coalesce((marking.value -> 'dscp')::text, '') !~ '^([1-5]?[0-9]|6[0-3])$')
      else false end;
    end $$;
    create function sum_of_weights(policy jsonb) returns numeric language plpgsql immutable as $$
    begin
      return case when jsonb_typeof(policy -> 'queues') = 'array' then (
        select sum(weights.weight) from (
          select substring((queue.value -> 'weight')::text, '^[0-9]+$')::numeric as weight
          from jsonb_array_elements(policy -> 'queues') queue) weights
        having count(*) = count(weights.weight))
      end;
    end $$;
    alter table policy_version
      add constraint codes_in_range check (has_codes_in_range(policy) is true) not valid,
      add constraint weights_sum_to_100 check ((sum_of_weights(policy) = 100) is true) not valid;
    create function check_restored_content() returns trigger
    language plpgsql set search_path from current as $$
    begin
      if not exists (
        select 1 from policy_version earlier
        where earlier.site_id = new.site_id and earlier.version = new.restored_from
          and earlier.version < new.version and earlier.policy = new.policy)
      then
        raise check_violation using constraint = 'rollback_restores_content',
          message = 'the version would break the rule rollback_restores_content';
      end if;
      return null;
    end $$;
    create trigger rollback_restores_content after insert on policy_version
    for each row when (new.restored_from is not null) execute function check_restored_content()
    """,
).ignorable()

// This reads the copy's policy from its row. Naming `new.policy` would have each new version's
// written out as text, copy or not, which nearly doubles the time of the largest rollout.
pub const copy_matches_original_in_tenant = db_rules.on_insert(
  "copy_matches_original_in_tenant",
  "policy_version",
  """
    new.copied_from is null or (new.version = 1 and new.rollout is null and exists (
      select 1 from policy_version own, policy_version original
      where own.tenant_id = new.tenant_id and own.site_id = new.site_id and own.version = 1
        and original.tenant_id = new.tenant_id and original.site_id <> new.site_id
        and original.site_id = (new.copied_from ->> 'site_id')::bigint
        and original.version = (new.copied_from ->> 'version')::bigint
        and original.policy = own.policy))
    """,
).ignorable()

// ## Rollouts

// Its versions refer to a rollout, so it can't be deleted either.
pub const rollout_never_changes =
  db_rules.on_update("rollout_never_changes", "rollout", "false").ignorable()

pub const rollouts_have_no_gaps = db_rules.on_insert(
  "rollouts_have_no_gaps",
  "rollout",
  """
    new.number = 1 or exists (
      select 1 from rollout earlier
      where earlier.tenant_id = new.tenant_id and earlier.number = new.number - 1)
    """,
).ignorable()

// A rollout is saved with a version in each of its places, so none can join it later.
pub const rollout_is_whole = db_rules.on_insert(
  "rollout_is_whole",
  "rollout",
  """
    (select count(*) = new.site_count and count(distinct v.site_id) = new.site_count
    from policy_version v where v.tenant_id = new.tenant_id and v.rollout = new.number)
    """,
).ignorable()

pub const version_has_a_place = db_rules.on_insert(
  "version_has_a_place",
  "policy_version",
  """
    new.rollout is null or exists (
      select 1 from rollout r
      where r.tenant_id = new.tenant_id and r.number = new.rollout
        and new.rollout_place between 0 and r.site_count - 1)
    """,
).ignorable()

// With `=` on `v.rollout`, Postgres might search the whole undo for each site.
pub const undo_replaces_only_its_own_in_tenant = db_rules.on_insert(
  "undo_replaces_only_its_own_in_tenant",
  "rollout",
  """
    not exists (
      select 1 from policy_version undone
      where undone.tenant_id = new.tenant_id and undone.rollout = new.undoes and not exists (
        select 1 from policy_version v
        where v.tenant_id = new.tenant_id
          and v.site_id = undone.site_id and v.version = undone.version + 1
          and v.rollout is not distinct from new.number and v.restored_from = undone.version - 1))
    """,
).ignorable()
