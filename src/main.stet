// A registry of each site's DSCP markings and queue weights, which tenants publish and routers
// fetch. Any number of copies can share the database. NOTES.md lists the rules that always hold,
// and README.md says what checks each of them.

import cores
import settings
import system
import server/api_keys_sql
import server/config
import server/db { Database, Db }
import server/http { Request, SignedIn }
import server/members
import server/session
import server/session_sql
import server/verbs { Verbs }
import ./access
import ./accounts { PasswordChange }
import ./admins
import ./allocation
import ./database
import ./fetch
import ./joining
import ./order
import ./owners
import ./rollouts
import ./router_keys
import ./sites
import ./staff_patience
import ./tenants
import ./versions

// Only these functions write to the app's tables. So a site's row, or an existing tenant's
// contract, is only written by `allocation.update`, and a version only by the routes that
// publish, roll back, copy and roll out, whose claims say what it holds.
claim never uses Db.write except [
  allocation.update,
  versions.add_version,
  rollouts.add_rollout,
  tenants.add_tenant,
  admins.invite_admin,
  admins.record_joining,
  owners.add,
  owners.record_invitation,
]

claim never uses allocation.update except [allocation.update_sites, allocation.update_contract]
claim never uses versions.add_version except [versions.publish]

claim never uses versions.publish except [
  versions.publish_draft,
  versions.roll_back,
  versions.publish_copy,
]

claim never uses versions.publish_copy except [sites.add_site]
claim never uses rollouts.add_rollout except [rollouts.roll_out]
claim never uses rollouts.roll_out except [rollouts.publish_rollout, rollouts.undo_rollout]

// Everywhere else, the library only lets a role act on a lower one.
claim never uses members.allowed_by_app except [accounts.remove_account]

// The library would reach any site's keys. So each request first finds the site among its admin's.
claim before api_keys_sql.device_key_rights(device) inside http.run_route { is_own_site(device) }
claim before api_keys_sql.list_device_keys(device) inside http.run_route { is_own_site(device) }

claim before api_keys_sql.revoke_device_keys(_, device, _) inside http.run_route {
  is_own_site(device)
}

spec fn is_own_site(device: Str) -> Bool {
  any access.Admin.device_id(_, _, _) returned found { found == device }
}

fn add_routes(edit router: http.Router<Text>, limited: Database) {
  from limited

  // A write may wait long. If its client gives up, it mustn't be saved later, over newer work.
  router.with(http.Options { cancel_on_disconnect: true }, group => {
    joining.add_routes(edit group)
    accounts.add_routes(edit group)
    add_password_route(edit group, limited)
    tenants.add_routes(edit group)
    admins.add_routes(edit group)
    sites.add_routes(edit group)
    versions.add_routes(edit group)
    rollouts.add_routes(edit group)
    router_keys.add_routes(edit group)
    fetch.add_routes(edit group)
  })

  router.health("/healthz", () => true)
}

// src/staff_patience.stet says why this route has a second database.
fn add_password_route(edit router: http.Router<Text>, limited: Database) {
  from limited

  router.with(members.slow, group => {
    group.write(
      accounts.password_route,
      (by: SignedIn<Text>, request: Request, form: PasswordChange) => {
        if not staff_patience.needs_limited_database(by.id) {
          return accounts.change_password(by, request, form)
        }

        with Db = limited { accounts.change_password(by, request, form) }
      },
    )
  })
}

fn main() {
  system.private_file_modes()
  host = settings.host("HOST") else "127.0.0.1"
  port = settings.port("PORT") else 8080
  http_config = http.Config { max_body: 65_536, staff_role: access.staff_role }

  // Check the settings first, since a migration can't be undone.
  http_config.validate(host)

  // A tenant's writes take turns, since access.stet locks the tenant before it gives out its rows.
  // At serializable, a burst of them would conflict and have to be run again.
  var opened = db.open_from_settings(db.all_read_committed())
  opened.migrate<database.Migrations>()
  with Db = opened {
    members.add_admin_from_env_with(
      "OWNER_NAME",
      "OWNER_PASSWORD",
      database.accounts,
      access.owner_role,
      (tx, owner) => owners.add(edit tx, owner),
    )
  }

  // This counts toward the same limit on connections.
  var limited = db.open_from_settings(db.all_read_committed())
  staff_patience.limit_database(edit limited)

  request_order = order.RequestOrder { max_body: http_config.max_body }
  cores.each(config.core_count(port), _ => {
    with Db = opened, session.Sessions = session_sql.in_db() {
      http.serve(
        host,
        port,
        http_config,
        access.sign_in,
        routes: router => add_routes(edit router, limited),
        order: request_order,
      )
    }
  })
}
