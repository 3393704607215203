// Reads, writes and locks the database as another program might.
import sql
import tasks
import server/db
import server/scenarios { wait }
import server/test_db

// ## Reading

// Each site's version and bandwidth, and how many versions it has, with the number of rollouts.
pub fn rows_in_brief() -> Text {
  rows = test_db.rows("""
    select string_agg(
      concat_ws(':', version, expedited_kbps, (select count(*) from policy_version where site_id = site.id)),
      ' ' order by created_at) || ', ' || (select count(*) from rollout)
    from site
    """)
  rows[0][0] else panic("there are sites")
}

// A session's row changes whenever it's used, so this has only its id.
pub fn saved_rows() -> List<List<Text?>> {
  test_db.rows("""
    select t::text from tenant t union all select t::text from tenant_admin t
    union all select t::text from site t union all select t::text from policy_version t
    union all select t::text from rollout t union all select t::text from st_key t
    union all select t::text from st_member t union all select t::text from st_reset_code t
    union all select sum::text from st_session order by 1
    """)
}

// ## Writing

// Returns why the database refused this statement, or "saved".
pub fn outcome_of(statement: Sql) -> Text {
  with db.Pool = db.new_pool(), db.Db = test_db.of_scene() {
    db.transaction(tx => tx.execute(db.unchecked(statement))) catch e {
      return e.operator_message()
    }
  }

  "saved"
}

// Gives the site its next version as another program might, with all of its rows in step.
pub fn outcome_of_publishing(
  site_name: Str,
  policy: Str,
  restored_from: Int? = none,
  original: Text? = none,
) -> Text {
  outcome_of("""
    with raised as (
      update site
      set version = version + 1, expedited_kbps = ({policy}::text::jsonb ->> 'expedited_kbps')::bigint
      where name = {site_name} returning *)
    insert into policy_version
      (tenant_id, site_id, version, policy, restored_from, copied_from, published_by)
    select tenant_id, id, version, {policy}::text::jsonb, {restored_from}, {original}::text::jsonb, 'psql'
    from raised
    """)
}

// ## Holding locks

// Runs `scene` while another program keeps every site of this name locked for `span`.
pub fn while_locked(site_name: Str, span: Duration, scene: fn()) {
  while_open(["select id from site where name = {site_name} for update"], span, scene)
}

// Runs `scene` while another program has sent these, and waits for `span` before it commits.
pub fn while_open(statements: [Sql], span: Duration, scene: fn()) {
  _ = tasks.all(
    () => {
      wait(1s)
      scene()
    },
    () => {
      var other_program = test_db.of_scene()
      other_program.idle_transaction_timeout = none
      with db.Pool = db.new_pool(), db.Db = other_program {
        db.transaction_no_retry(tx => {
          for statement in statements { _ = tx.execute_and_count(db.unchecked(statement)) }
          wait(span)
        })
      }
    },
  )
}
