// The routes by which an admin gives each of a site's routers a key of its own.
import error
import json { Json }
import server/account { Password }
import server/api_keys_sql
import server/auth
import server/db { Tx }
import server/http { Request, Response }
import server/members
import server/verbs { Verbs }
import ./access { Admin }
import ./database { accounts }
import ./units { Name }

pub fn add_routes(edit router: http.Router<Text>) {
  // A key is never stored, so a retry can't be sent the same one. It gets a new one.
  router.with(members.slow, group => {
    group.change_after("POST /tenants/:tenant/sites/:site/keys", confirm, add_key, key: :ignored)
  })

  router.read_with_access("GET /tenants/:tenant/sites/:site/keys", list_keys)
  router.change_after("DELETE /tenants/:tenant/sites/:site/keys/:id", find_key, revoke_key)
}

data Key is Json {
  id: Text,
  label: Text,
  created_by: Text,
  created_at: Moment,
  last_used_at: Moment?,
}

fn shown(key: api_keys_sql.Key) -> Key {
  Key {
    id: key.id,
    label: key.label,
    created_by: key.creator,
    created_at: key.created_at,
    last_used_at: key.last_used_at,
  }
}

data NewKey is Json { label: Name, password: Password }
data Confirmed { site: Int, label: Name }

// A key outlasts the session that made it, so a stolen session isn't enough to make one.
fn confirm(
  admin: Admin,
  take _key: http.CallKey,
  request: Request,
  site: Int,
  new: NewKey,
) -> Confirmed {
  members.confirm_caller(request, admin.account, new.password, accounts)
  Confirmed { site, label: new.label }
}

fn add_key(admin: Admin, edit tx: Tx, new: Confirmed) -> Response {
  rights = api_keys_sql.device_key_rights(admin.device_id(edit tx, new.site))
  options = api_keys_sql.Options { sessions: accounts.sessions() }
  secret = auth.new_prefixed_token("router_")
  key = api_keys_sql.add(edit tx, admin.account, new.label, secret, options, rights)
  http.json(201, json.encode(shown(key))).with_token("key", secret)
}

data Keys is Json { items: List<Key> }

fn keys_of(admin: Admin, site: Int) -> List<api_keys_sql.Key> {
  api_keys_sql.list_device_keys(db.snapshot(tx => admin.device_id(edit tx, site)))
}

fn list_keys(admin: Admin, site: Int) -> Keys {
  Keys { items: keys_of(admin, site).map(key => shown(key)) }
}

data FoundKey { site: Int, id: Text }

// The library takes an unknown id for a success, which would hide a typo that leaves a key working.
fn find_key(admin: Admin, take _key: http.CallKey, site: Int, id: Str) -> FoundKey {
  if not keys_of(admin, site).any(key => key.id == id) { fail error.not_found() }
  FoundKey { site, id }
}

fn revoke_key(admin: Admin, edit tx: Tx, found: FoundKey) {
  api_keys_sql.revoke_device_keys(edit tx, admin.device_id(edit tx, found.site), found.id)
}
