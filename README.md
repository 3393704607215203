# Site Marking Policy Registry

An HTTP service on Postgres. Tenants publish a DSCP marking and queue policy for each of their sites, and each site's routers fetch it with their own keys. The provider's staff set each tenant's contract for expedited bandwidth, which its sites together can't exceed.

## Running it

`stet build` writes the program to tmp/main, beside a stet-tls helper that has to stay in the same folder. It needs Postgres 14 or later, and creates its own tables. Any number of copies can share a database, but no other program may write to its tables.

    DATABASE_URL=postgres://… OWNER_NAME=owner OWNER_PASSWORD='choose a long one' tmp/main

The owner is the first staff account, and is added on the first start. `HOST` and `PORT` default to 127.0.0.1 and 8080, and `HOSTS` lists the names that the server answers to. It speaks plain HTTP, so put a TLS proxy in front of it, and set `STET_BEHIND_PROXY`.

To replace the owner, start with a new `OWNER_PASSWORD`, and an `OWNER_NAME` that no account has and no owner has had. The old account works until the new owner finds it in `GET /accounts`, and removes it with `DELETE /accounts/:id`. That ends its sessions and its unused invitations. Staff and admins who have already joined stay.

After someone leaves the staff, look for `inviter_left` in each tenant's list of admins, and remove any whom the tenant doesn't know.

A dismissed admin's keys keep working, so that routers do. To find them, list each site's keys: their `created_by` is no longer an `id` in the tenant's list of admins. Give those routers new keys, and then revoke the old ones.

When upgrading from a build that couldn't remove an owner, stop all of its copies first. It accepts staff codes that have ended, and doesn't record who invited or who joined. If its ids were 1, 2, 3, it can also answer a new site's request with another of that tenant's sites. It won't start again on the upgraded database.

On a new database, this goes from nothing to a router that has its policy:

```sh
api() { path=$1 token=$2; shift 2; curl -s "127.0.0.1:8080$path" -H "Authorization: Bearer $token" "$@"; }
log_in() { curl -s 127.0.0.1:8080/login --json "$1" | jq -r .token; }

# Staff add a tenant, and invite its admin, who chooses a password.
staff=$(log_in '{"name": "owner", "password": "choose a long one"}')
acme=/tenants/$(api /tenants "$staff" --json '{"name": "Acme", "contract_kbps": 10000}' | jq -r .id)
code=$(api "$acme/admins" "$staff" --json '{"name": "ann"}' | jq -r .code)
curl -s 127.0.0.1:8080/join --json '{"code": "'"$code"'", "password": "another long one"}'

# The admin adds a site, publishes its policy, and makes a key.
ann=$(log_in '{"name": "ann", "password": "another long one"}')
site=$acme/sites/$(api "$acme/sites" "$ann" --json '{"name": "Oslo"}' | jq -r .id)
api "$site/versions" "$ann" --json '{
  "expedited_kbps": 2000,
  "markings": [{"class": "voice", "dscp": 46}, {"class": "backup", "dscp": 8}],
  "queues": [{"name": "realtime", "weight": 30}, {"name": "default", "weight": 70}]}'
key=$(api "$site/keys" "$ann" --json '{"label": "edge-1", "password": "another long one"}' | jq -r .key)

# The router fetches it. While nothing has changed, its ETag gets a 304.
api /policy "$key" --etag-save etag
api /policy "$key" --etag-compare etag -w '%{http_code}'
```

## Routes

SITE stands for `/tenants/:tenant/sites/:site`. Everyone sends `Authorization: Bearer`, with a login's token or a router's key.

| Who | Route | Body, or what it does |
|-|-|-|
| A router | `GET /policy` | Its site's `site_id`, `version` and `policy`. Takes `If-None-Match` |
| A tenant's admin | `POST`, `GET /tenants/:tenant/sites` | `name` |
| | `GET SITE` | Its current `version` and `expedited_kbps` |
| | `POST SITE/versions` | Publishes a policy, as above |
| | `GET SITE/versions`, `GET SITE/versions/:version` | The history, newest first, and one version with its policy |
| | `POST SITE/rollback` | `version` |
| | `POST`, `GET SITE/keys`, `DELETE SITE/keys/:id` | `label`, `password`. The key is shown once |
| Staff, or its admin | `GET /tenants`, `GET /tenants/:tenant` | The contract. The second adds `reserved_kbps` |
| | `GET /tenants/:tenant/admins` | Each admin's `id` and `name`, whether they're still only `invited`, the name that they were last `invited_by`, and whether that `inviter_left` |
| Staff | `POST /tenants` | `name`, `contract_kbps` |
| | `PUT /tenants/:tenant/contract` | `contract_kbps` |
| | `POST /tenants/:tenant/admins` | `name`. Replies with an invitation's `code`, to hand over |
| | `GET /accounts`, `DELETE /accounts/:id` | Lists and removes accounts. A `role` is 0 for an admin, 1 for staff and 2 for an owner. Staff remove admins, and an owner also removes staff and earlier owners |
| An owner | `POST /staff` | `name`. Replies with a `code` |
| Any person | `POST /password`, `POST /logout` | `old_password`, `new_password`; none |
| Anyone | `POST /join`, `POST /login`, `GET /healthz` | `code`, `password`; `name`, `password` |

A list has `items`, and a `next` to pass as `?after=` if there are more. A refusal has an `error`, and often a `code`, such as `over_contract` or `below_reserved` (409) and `bad_weights` (400). To retry a publish or a rollback safely, send an `Idempotency-Key` header.

## What's proved, and what isn't

### Proved
The proofs are about the server's own code. None of them sees what a SQL statement does, and the library's locking, loading, saving and caching are taken on trust. Each item says where its proof stops.

- **The contract.** If a tenant's sites fit its contract, they still do after any change that the server makes to either. The check refuses a new reservation or contract only if it wouldn't fit, or the site isn't the tenant's. No admin's change alters the contract.
- **Version numbers.** No change drops a site, lowers its version number, or alters what it reserves without raising that number. A new site has version 0 and reserves nothing. Publishing raises the number by one, and leaves the other sites and the contract alone.
- **Nothing goes around those two.** One function saves sites and contracts, and it saves just what passed those rules. Only six others may write to the app's tables directly: they add a tenant, an admin, a version and an owner's place, and record who invited staff and that an admin has joined. That their statements do no more than that is only tested.
- **Policies.** Every policy's weights sum to exactly 100. Publishing hands the insert just what the request said, once, with the number that its site was just given, and the site reserves that policy's bandwidth. The insert itself is only tested.
- **Rollback.** It publishes, once and at the same site, the content that it got by looking up the version that was named, and records that version as `restored_from`. The lookup's statement is only tested.
- **A router's fetch.** The site comes from the key alone. Every 200 or 304 follows a fresh lookup, in the database, of that site's current version. A 304 needs the router's ETag to match that version's, and a 200 has the cache's entry for that version's id, which is only ever filled from the row that's read for that id. That the statements find the newest version and the right row, and that the cache gives back what was put in, are only tested.
- **Routers' keys.** A site's keys are made, listed or revoked only after the same request has found that site among its admin's. That lookup's statement is only tested.
- **Removing an owner.** The library's rule that a role only acts on a lower one is only skipped by the route that removes an account, and only after it has found that the named account's place among the owners is before the caller's. It removes no other account. That the places are looked up correctly, that they're in the order that the owners were added, and that the removal then succeeds, are only tested.

### Checked at run time
- A code has to be 0 to 63 whenever a policy is read, from a request or from the database.
- Every fetch checks that the version which it found belongs to the key's site, and sends a 500 if not.
- At each commit, even another program's, Postgres checks that:
  - the sites fit the contract, and what a site has reserved is its current policy's bandwidth;
  - no version number falls, and no published version is changed or deleted;
  - no site is deleted, or changes its id or its tenant;
  - a new version's codes are 0 to 63, and its weights sum to 100;
  - a new version with a `restored_from` has the content of that earlier version of its site.

The last two don't look back at versions that were saved before those checks were added. Postgres doesn't check the names in a policy.

### Only tested
- From request to reply, the server agrees with a plain model of two tenants, through publishes, rollbacks, new contracts, replaced keys and restarts. After each step, each router polls with every ETag that any of them has seen.
- The server agrees with a plain roster of owners, staff and two tenants' admins, through new owners, invitations, joins and removals. After each step, the newest owner is still there, and no removed person's password, session or unused invitation works. Each tenant's list of admins has everyone who can publish for it, and other tenants' admins can't read it.
- Owners, invitations and admins that an earlier build saved follow the rules in NOTES.md.
- A key works for nothing but fetching, and stops when it's revoked.
- While the database is down, a router gets 503, and isn't told that its key or its policy is gone.
- A rollback that's retried after a crash doesn't publish twice.
- Only staff set contracts, and tenants can't reach each other's data.
- A tenant's admin gets the same replies, byte for byte, whether or not another tenant has a site, a policy and a key. That's one scene, followed by a call of every route, and it doesn't compare how long replies take. For the number of other tenants, the test is only that new ids aren't from a counter.
- While one tenant's writes wait for a lock, its routers, its reads and other tenants are still answered.
- The rules hold when admins and staff act at once, and across two copies of the server.
