// The routes that change many of a tenant's sites in one transaction.
import error
import format
import json { Json }
import sql { Row }
import server/db { Page, Tx }
import server/http { Created, Later }
import server/owned
import server/row
import server/row_ids
import server/verbs { Verbs }
import ./access { Admin }
import ./allocation { Allocation }
import ./changes { Asked, Change, Restorable }
import ./large_route
import ./policy { Policy }
import ./units { Comment, Kbps }

const max_body = 1 << 20
const max_policy_bytes = 65_536

// Postgres takes seconds to check 1,000 of the largest policies, and that may follow a wait.
const time_limit = 2m

pub fn add_routes(edit router: http.Router<Text>) {
  router.with(http.Options { time_limit, max_body }, group => {
    large_route.add(edit group, publish_rollout)
  })

  router.with(http.Options { time_limit }, group => {
    group.change("POST /tenants/:tenant/rollouts/:number/undo", undo_rollout)
  })

  router.query("GET /tenants/:tenant/rollouts", list_rollouts)
  router.query("GET /tenants/:tenant/rollouts/:number", find_rollout)
}

data Heading is Json, Row {
  number: Int,
  comment: Text?,
  undoes: Int?,
  published_by: Text,
  published_at: Moment,
  reserved_kbps: Int,
}

// A rollout is never deleted, so a repeat may always show its text.
Heading is row_ids.Searchable { skip comment, published_by }

// What a change left at its site.
data Made is Json, Row { site_id: Int, version: Int, expedited_kbps: Int, restored_from: Int? }

data Rollout is Json { heading: format.Flat<Heading>, changes: List<Made> }

data Trial is Json { reserved_kbps: Int, changes: List<Made> }

type Answer = published(Rollout) | tried(Trial)

Answer is http.Reply {
  fn respond(take self) -> http.Response {
    match take self {
      :published(rollout) => Created(rollout).respond()
      :tried(trial) => http.json(200, json.encode(trial))
    }
  }
}

// ## Publishing

type AskedChanges = List<Asked> where 1 <= it.size <= 1_000, "must have 1 to 1,000 changes"
data NewRollout is Json { changes: AskedChanges, comment: Comment?, dry_run: Bool = false }

fn publish_rollout(admin: Admin, edit tx: Tx, sent: json.Doc, body: Later<NewRollout>) -> Answer {
  // It makes the changes that the tenant wrote, in their order, and each at a different site.
  claim before roll_out(_, _, plan, dry_run) {
    last Later<NewRollout>.read returned new
      and changes.are_as_asked(plan.changes, new.changes)
      and changes.are_for_different_sites(plan.changes)
      and dry_run == new.dry_run
  }

  claim if succeeds { roll_out returned _ and roll_out.calls.size == 1 }

  check_policy_sizes(sent)
  new = body.read()
  plan = Plan { changes: changes.from_request(new.changes), comment: new.comment, undoes: none }
  roll_out(edit tx, admin, plan, new.dry_run)
}

// As for a publish, a policy that's too large is refused whatever it says.
fn check_policy_sizes(sent: json.Doc) {
  for place, change in sent.at("changes").as_list() else return {
    if change.at("policy").json().size > max_policy_bytes {
      fail changes.at_place(error.new(413, "a policy may have up to 64 KiB"), place)
    }
  }
}

data Undo is Json { comment: Comment?, dry_run: Bool = false }

fn undo_rollout(admin: Admin, edit tx: Tx, number: Int, undo: Undo) -> Answer {
  // Each site has to be still at the version that the rollout gave it, and gets the one before.
  claim before roll_out(_, _, plan, dry_run) {
    last find_rollout(_, _, number) returned undone
      and plan.undoes == number
      and dry_run == undo.dry_run
      and plan.changes.size == undone.changes.size
      and every at, made in undone.changes {
        plan.changes[at].site_id == made.site_id
          and plan.changes[at].if_version == made.version
          and if made.version > 1 {
            plan.changes[at].content is :restore(earlier) and earlier == made.version - 1
          } else {
            plan.changes[at].content is :no_policy
          }
      }
  }

  claim if succeeds { roll_out returned _ and roll_out.calls.size == 1 }

  undone = find_rollout(admin, edit tx, number)
  reverse_changes = undone.changes.map(made => changes.undoing(made.site_id, made.version))
  plan = Plan { changes: reverse_changes, comment: undo.comment, undoes: number }
  roll_out(edit tx, admin, plan, undo.dry_run)
}

data Plan { changes: List<Change>, comment: Comment?, undoes: Int? }

fn roll_out(edit tx: Tx, admin: Admin, plan: Plan, dry_run: Bool) -> Answer {
  // The sites are changed together, and the rollout is added once, with what they were just given.
  claim allocation.update_sites.calls.size <= 1
  claim before add_rollout(_, _, added, sites) {
    added == plan and last allocation.update_sites returned saved and identical(sites, saved)
  }

  claim if succeeds and not dry_run {
    add_rollout returned _ and add_rollout.calls.size == 1 and Tx.rollback never called
  }

  claim if dry_run { add_rollout never called }
  claim if succeeds and dry_run { allocation.update_sites returned _ and Tx.rollback called }

  restorable = find_restorable(edit tx, admin, plan.changes)
  saved = allocation.update_sites(edit tx, admin, current => {
    // The versions are checked in the allocation that's locked and saved.
    claim if succeeds {
      changes.are_made(plan.changes, restorable, old current, current)
    }

    changes.reserve(edit current, plan.changes, restorable)
  })

  // Rolling back also leaves the request's idempotency key free for the real one.
  if dry_run {
    tx.rollback()
    return :tried(trial_of(plan.changes, saved))
  }

  number = add_rollout(edit tx, admin, plan, saved)
  :published(find_rollout(admin, edit tx, number))
}

fn trial_of(wanted: [Change], saved: Allocation) -> Trial {
  made = wanted.map(change => Made {
    site_id: change.site_id,
    version: saved.sites[change.site_id].version,
    expedited_kbps: saved.sites[change.site_id].expedited_kbps,
    restored_from: change.restored_from(),
  })

  Trial { reserved_kbps: Int(saved.reserved_kbps()), changes: made }
}

data Earlier is Row { site_id: Int, version: Int, expedited_kbps: Kbps }

fn find_restorable(edit tx: Tx, admin: Admin, wanted: [Change]) -> Restorable {
  sites = wanted.map(change => change.site_id)
  numbers = wanted.map(change => change.restored_from())
  found = tx.all<Earlier>("""
    select site_id, version, expedited_kbps from {admin.versions()}
    where (site_id, version) in (select * from unnest({sites}::bigint[], {numbers}::bigint[]))
    """)

  Map.of(found, earlier => ((earlier.site_id, earlier.version), earlier.expedited_kbps))
}

// Saves the rollout, and the version that each of its sites has in `saved`. Returns its number,
// which nobody else can take meanwhile, since an admin's change holds the tenant's lock.
fn add_rollout(edit tx: Tx, admin: Admin, plan: Plan, saved: Allocation) -> Int {
  added = row.required(tx.execute_one<Heading>("""
    insert into {admin.rollouts()} (number, comment, undoes, site_count, reserved_kbps, published_by)
    values (
      (select coalesce(max(number), 0) + 1 from {admin.rollouts()}),
      {plan.comment}, {plan.undoes}, {plan.changes.size}, {Int(saved.reserved_kbps())}, {admin.account.id})
    returning *
    """))

  for place, change in plan.changes {
    version = saved.sites[change.site_id].version
    tx.execute("""
      insert into {admin.versions()}
        (site_id, version, restored_from, rollout, rollout_place, published_by, published_at, policy)
      values (
        {change.site_id}, {version}, {change.restored_from()},
        {added.number}, {place}, {added.published_by}, {added.published_at},
        (select policy from {policy_after(admin, change, version)}))
      """)
  }

  added.number
}

data NextPolicy is Row { policy: json.AsText<Policy> }

// Returns one row, with the policy that this change gives its site as `version`. The database
// copies one that it already has, since 1,000 of them may come to 64 MiB.
fn policy_after(admin: Admin, change: Change, version: Int) -> sql.Rows<NextPolicy> {
  history = admin.versions().where("site_id = {change.site_id}")
  match change.content {
    :policy(new) => "select {json.AsText(new)}::jsonb as policy"
    :restore(earlier) => "select policy from {history} where version = {earlier}"
    :bandwidth(kbps) => """
      select policy || jsonb_build_object('expedited_kbps', {kbps}::bigint) as policy
      from {history} where version = {version - 1}
      """
    :no_policy => panic("`changes.reserve` refuses this")
  }
}

// ## History

data Summary is Json, Row { heading: format.Flat<Heading>, site_count: Int }

fn list_rollouts(admin: Admin, edit tx: Tx, paging: owned.Wanted<100>) -> Page<Summary> {
  tx.page<Summary>(admin.rollouts(), "number desc", paging.page())
}

fn find_rollout(admin: Admin, edit tx: Tx, number: Int) -> Rollout {
  heading = error.found(tx.one<Heading>("select * from {admin.rollouts()} where number = {number}"))
  made = tx.all<Made>("""
    select site_id, version, expedited_kbps, restored_from from {admin.versions()}
    where rollout = {number} order by rollout_place
    """)

  Rollout { heading: format.Flat(heading), changes: made }
}
