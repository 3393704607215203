// None of these rules is in force. Each is a step that has run, so it has to stay as it is, but a
// later step in src/database.stet drops it.
import server/db_rules

// ## Replaced by `rules.check_policies_as_added`
// These held their locks while they read a whole policy.

pub const codes_in_range = db_rules.on_insert(
  "codes_in_range",
  "policy_version",
  """
    case when jsonb_typeof(new.policy -> 'markings') = 'array' then not exists (
      select 1 from jsonb_array_elements(new.policy -> 'markings') marking
      where coalesce((marking.value -> 'dscp')::text, '') !~ '^([1-5]?[0-9]|6[0-3])$')
    else false end
    """,
).ignorable()

pub const weights_sum_to_100 = db_rules.on_insert(
  "weights_sum_to_100",
  "policy_version",
  """
    case when jsonb_typeof(new.policy -> 'queues') = 'array' then (
      select count(*) = count(weights.weight) and sum(weights.weight) = 100 from (
        select substring((queue.value -> 'weight')::text, '^[0-9]+$')::numeric as weight
        from jsonb_array_elements(new.policy -> 'queues') queue) weights)
    else false end
    """,
).ignorable()

pub const rollback_restores_content = db_rules.on_insert(
  "rollback_restores_content",
  "policy_version",
  """
    new.restored_from is null or exists (
      select 1 from policy_version earlier
      where earlier.site_id = new.site_id and earlier.version = new.restored_from
        and earlier.version < new.version and earlier.policy = new.policy)
    """,
).ignorable()

// ## Replaced by the rules whose names add `_in_tenant`
// These had one lock for all tenants.

pub const undo_replaces_only_its_own = db_rules.on_insert(
  "undo_replaces_only_its_own",
  "rollout",
  """
    not exists (
      select 1 from policy_version undone
      where undone.tenant_id = new.tenant_id and undone.rollout = new.undoes and not exists (
        select 1 from policy_version v
        where v.site_id = undone.site_id and v.version = undone.version + 1
          and v.rollout = new.number and v.restored_from = undone.version - 1))
    """,
).ignorable()

pub const copy_matches_original = db_rules.on_insert(
  "copy_matches_original",
  "policy_version",
  """
    new.copied_from is null or (new.version = 1 and new.rollout is null and exists (
      select 1 from policy_version own, policy_version original
      where own.id = new.id
        and original.tenant_id = new.tenant_id and original.site_id <> new.site_id
        and original.site_id = (new.copied_from ->> 'site_id')::bigint
        and original.version = (new.copied_from ->> 'version')::bigint
        and original.policy = own.policy))
    """,
).ignorable()
