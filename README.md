# Site Marking Policy Registry

This is an HTTP service for a network provider, whose customers are its *tenants*. For each of its sites, a tenant publishes a *policy*, which gives each class of traffic a DSCP code, gives each queue a weight, and reserves some bandwidth for expedited traffic. Each site's routers fetch its current policy with their own keys. The provider's staff set each tenant's *contract*, which is the most expedited bandwidth that its sites together may reserve.

## A first example

This goes from an empty database to a router that has its policy. You need Stet, Postgres 14 or later, curl 7.82 or later, and jq.

Start the server from the project's folder. This builds it, starts a Postgres of its own, and adds the first staff account, which is called the *owner*.

    OWNER_NAME=owner OWNER_PASSWORD='choose a long one' stet run

Once it says that it's listening, run these in another terminal, in bash or sh:

```sh
api() { route=$1 token=$2; shift 2; curl -s "127.0.0.1:8080$route" -H "Authorization: Bearer $token" "$@"; }
log_in() { curl -s 127.0.0.1:8080/login --json "$1" | jq -r .token; }

# Staff add a tenant, and invite its admin, who chooses a password.
staff=$(log_in '{"name": "owner", "password": "choose a long one"}')
acme=/tenants/$(api /tenants "$staff" --json '{"name": "Acme", "contract_kbps": 10000}' | jq -r .id)
code=$(api "$acme/admins" "$staff" --json '{"name": "ann"}' | jq -r .code)
curl -s 127.0.0.1:8080/join --json '{"code": "'"$code"'", "password": "another long one"}'

# The admin adds a site, publishes its policy, and makes a key for its router.
ann=$(log_in '{"name": "ann", "password": "another long one"}')
oslo=$(api "$acme/sites" "$ann" --json '{"name": "Oslo"}' | jq -r .id)
api "$acme/sites/$oslo/versions" "$ann" --json '{
  "expedited_kbps": 2000,
  "markings": [{"class": "voice", "dscp": 46}, {"class": "backup", "dscp": 8}],
  "queues": [{"name": "realtime", "weight": 30}, {"name": "default", "weight": 70}]}' |
  jq -c '{version, expedited_kbps}'
key=$(api "$acme/sites/$oslo/keys" "$ann" --json '{"label": "edge-1", "password": "another long one"}' | jq -r .key)

# The router fetches the policy, and then asks again with the ETag that it was given.
etag=$(mktemp)
api /policy "$key" --etag-save "$etag" | jq -c .policy
api /policy "$key" --etag-compare "$etag" -w '%{http_code}\n'
```

That prints the new version, the policy that the router got, and the status 304, which tells the router that nothing has changed:

```text
{"version":1,"expedited_kbps":2000}
{"expedited_kbps":2000,"markings":[{"class":"voice","dscp":46},{"class":"backup","dscp":8}],"queues":[{"name":"realtime","weight":30},{"name":"default","weight":70}]}
304
```

The names Acme and ann are then taken. To run the example again, stop the server, and remove the database's folder, which `stet run` names as it starts.

### Starting a site as a copy

A new site with `copy_from` starts at version 1, with the policy that the other site has at that moment. This goes on from the first example, and prints the copy's first version:

```sh
bergen=$(api "$acme/sites" "$ann" --json '{"name": "Bergen", "copy_from": '$oslo'}' | jq -r .id)
api "$acme/sites/$bergen/versions/1" "$ann" | jq -c '{version, expedited_kbps, copied_version: .copied_from.version}'
```

```text
{"version":1,"expedited_kbps":2000,"copied_version":1}
```

That version's `copied_from` has the other site's `site_id` and `version`. The other site's keys and history aren't copied, and a later change to either site leaves the other alone. The copy reserves bandwidth of its own, so Acme has now reserved 4000 kbps.

A `copy_from` that isn't a whole number gets 400. After `name_taken` and `too_many_sites`, the request gets 404 if the tenant has no such site, 409 `no_policy` if that site has no policy yet, and then 409 `over_contract` if the copy wouldn't fit. A refused request adds no site.

### Changing many sites at once

A rollout gives up to 1,000 sites their next versions at one instant, or changes nothing. Only the total afterwards has to fit the contract. This goes on from the copy:

```sh
rome=$(api "$acme/sites" "$ann" --json '{"name": "Rome"}' | jq -r .id)
api "$acme/sites/$rome/versions" "$ann" --json '{
  "expedited_kbps": 6000, "markings": [], "queues": [{"name": "default", "weight": 100}]}' > /dev/null

# The contract is full. Move 5000 kbps from Rome to Oslo, unless someone else has changed either.
move='"comment": "Move to Oslo", "changes": [
  {"site_id": '$oslo', "if_version": 1, "expedited_kbps": 7000},
  {"site_id": '$rome', "if_version": 1, "expedited_kbps": 1000}]'
brief() { jq -c '{number, reserved_kbps, sites_kbps: [.changes[].expedited_kbps]}'; }
api "$acme/rollouts" "$ann" --json "{$move, \"dry_run\": true}" | brief
api "$acme/rollouts" "$ann" --json "{$move}" | brief
api "$acme/rollouts/1/undo" "$ann" --json '{}' | brief
```

The dry run gets 200 and no number, since it saves nothing. The real rollout gets 201 and is number 1. Undoing it is rollout 2, which restores version 1 at both sites:

```text
{"number":null,"reserved_kbps":10000,"sites_kbps":[7000,1000]}
{"number":1,"reserved_kbps":10000,"sites_kbps":[7000,1000]}
{"number":2,"reserved_kbps":10000,"sites_kbps":[2000,6000]}
```

Each change has a `site_id`, and exactly one of a whole `policy`, a version to `restore`, and an `expedited_kbps` for the site's current markings and queues. Its optional `if_version` is the version that the site must have now, or 0 for no policy. The reply has the rollout's `number`, any `comment` and `undoes`, `published_by`, `published_at`, the tenant's `reserved_kbps` afterwards, and `changes`: each `site_id` with its new `version` and `expedited_kbps`, and any `restored_from`. A dry run's has only the last two.

Refusals are decided in this order. One that's about a change has a `field` that begins with its place, as `changes[2]`.
1. 413 for a body of over 1 MiB, or a policy of over 64 KiB as compact JSON.
2. 400 for a malformed body, a bad policy, or a `repeated_site`.
3. At the first change that can't be made: 404 for an unknown site, 409 `stale` if `if_version` differs, 404 for no such version to restore, or 409 `no_policy` for a bandwidth at a site that has no policy. An undo is `stale` if the site has had any version since, and else gets `no_policy` if it had none before.
4. 409 `over_contract`, which says by how many kbps.

On a test machine, a rollout of 1,000 ordinary policies took 0.4 s, and one that changed 1,000 policies of 64 KiB took 3 s. The tenant's other writes wait meanwhile.

## Routes

SITE stands for `/tenants/:tenant/sites/:site`. Everyone sends `Authorization: Bearer`, with a login's token or a router's key.

| Who | Route | Body, or what it does |
|-|-|-|
| A router | `GET /policy` | Its site's `site_id`, `version` and `policy`. Takes `If-None-Match` |
| A tenant's admin | `POST`, `GET /tenants/:tenant/sites` | `name`, and optionally `copy_from`, as above |
| | `GET SITE` | Its current `version` and `expedited_kbps` |
| | `POST SITE/versions` | Publishes a policy, as above |
| | `GET SITE/versions`, `GET SITE/versions/:version` | The history, newest first, and one version with its policy. One that a rollout made has its number in `rollout`, and a copy's first has `copied_from` |
| | `POST SITE/rollback` | `version` |
| | `POST /tenants/:tenant/rollouts` | `changes`, and optionally `comment` and `dry_run`, as above |
| | `POST /tenants/:tenant/rollouts/:number/undo` | Optionally `comment` and `dry_run` |
| | `GET /tenants/:tenant/rollouts`, `GET /tenants/:tenant/rollouts/:number` | The history, newest first, with `site_count` in place of `changes`, and one rollout as it was published |
| | `POST`, `GET SITE/keys`, `DELETE SITE/keys/:id` | `label`, `password`. The key is shown once |
| Staff, or its admin | `GET /tenants`, `GET /tenants/:tenant` | The contract. The second adds `reserved_kbps` |
| | `GET /tenants/:tenant/admins` | Each admin's `id` and `name`, whether they're still only `invited`, the name that they were last `invited_by`, and whether that `inviter_left` |
| Staff | `POST /tenants` | `name`, `contract_kbps` |
| | `PUT /tenants/:tenant/contract` | `contract_kbps` |
| | `POST /tenants/:tenant/admins` | `name`. Replies with an invitation's `code`, to hand over |
| | `GET /accounts`, `DELETE /accounts/:id` | Lists and removes accounts. A `role` is 0 for an admin, 1 for staff and 2 for an owner. Staff remove admins, and an owner also removes staff and earlier owners |
| An owner | `POST /staff` | `name`. Replies with a `code` |
| Any person | `POST /password`, `POST /logout` | `old_password`, `new_password`; none |
| Anyone | `POST /join`, `POST /login`, `GET /healthz` | `code`, `password`; `name`, `password` |

A list has `items`, and a `next` to pass as `?after=` if there are more. A refusal has an `error`, and often a `code`, such as `over_contract` or `below_reserved` (409) and `bad_weights` (400). To retry a new site, a publish, a rollback, a rollout or an undo safely, send an `Idempotency-Key` header.

No write takes a query. A POST, PUT or DELETE with anything after its `?`, such as `?dry_run=true`, gets 400 `unexpected_query`, and leaves its `Idempotency-Key` unused.

### Giving up on a write

If a client hangs up while its write is waiting for the tenant's other writes, nothing is saved. That goes for a logout or a removal too, and closing only the sending side counts as hanging up. A write that has begun its own work may be saved or not, but only whole. Either way, a retry with the same `Idempotency-Key` takes effect exactly once. The exceptions are an invitation and a router's key, whose secrets aren't stored, so a retry makes a new secret.

The server can't see every hang-up. Some proxies keep their own connection open after the client has gone, and a client that loses its network closes nothing. That write is still saved when its turn comes, and may replace a later one. To rule that out, publish by a rollout with `if_version`, even for one site. It gets 409 `stale` if the site has had another version since.

## Running it for real

`stet build` writes the program to tmp/main, beside a stet-tls helper that has to stay in the same folder. Give it a Postgres database, in which it creates its own tables. Any number of copies can share a database, but no other program may write to its tables.

    DATABASE_URL=postgres://… OWNER_NAME=owner OWNER_PASSWORD='choose a long one' tmp/main

The owner is added on the first start. `HOST` and `PORT` default to 127.0.0.1 and 8080, and `HOSTS` lists the names that the server answers to. It speaks plain HTTP, so put a TLS proxy in front of it, and set `STET_BEHIND_PROXY`.

### When someone leaves

Find their account in `GET /accounts`, and remove it with `DELETE /accounts/:id`. That ends its sessions and its unused invitations. The staff and admins whom they invited, and who have already joined, stay.

To replace the owner, start the server with a new `OWNER_PASSWORD`, and an `OWNER_NAME` that no account has and no owner has had. The old account works until the new owner removes it.

After someone leaves the staff, look for `inviter_left` in each tenant's list of admins, and remove any whom the tenant doesn't know.

Staff wait only half a second to be logged out, given a new password or removed. So removing one gets 503 while they have a write waiting behind a long rollout. Send it again when that has ended. If the rollouts keep coming, first remove the admin who sends them, which nobody can hold off by writing.

A dismissed admin's keys keep working, so that routers do. To find them, list each site's keys: their `created_by` is no longer an `id` in the tenant's list of admins. Give those routers new keys, and then revoke the old ones.

### Upgrading

Before you upgrade from a build that lacks the migration `keep_invited_by`, stop all of its copies. On the upgraded database it would accept the codes of someone who has been removed, and it won't start again.

A build from before an owner could be removed would do more harm if it kept running. It doesn't record who invited or who joined, and if its ids were 1, 2, 3, it can answer a new site's request with another of that tenant's sites.

### Known limits

- An `Idempotency-Key` is saved for only a day, so a later retry is done again.
- A stolen session can hold a password change at 429. The way out is to remove the account, or to start with a new owner.
- Restoring a backup brings back revoked keys and removed people, and reuses version numbers. The log doesn't say which keys were revoked.
- An account's 20 later logins end a session that's still in use.
- Many tenants' large rollouts at once can delay the rest.

## What's proved, and what isn't

A proof covers every input, and a test covers only those that it tries. `stet prove` checks the proofs, and `stet test --scripts` runs the tests. The top of src/main.tests says where each subject's tests are.

### Proved
The proofs are about the server's own code, and take the library's sign-in, locking, loading, saving and caching on trust. They all leave these to tests:
- What any SQL statement does, such as finding the right version or saving what it's given.
- Who may call a route, and that it works on the right tenant's data.
- That a good request succeeds, which refusal a bad one gets, and what the replies to people say.

Within those limits:
- **The contract.** If a tenant's sites fit its contract, they still do after any change that the server makes to either. The check on the contract refuses nothing that would fit. For a rollout, only the total afterwards counts. No admin's change alters the contract.
- **Version numbers.** No change drops a site, lowers its version number, or alters what it reserves without raising that number. A new site has version 0 and reserves nothing until its first policy, which a copy gets at once. Publishing raises the number by one, and leaves the other sites alone.
- **Nothing goes around those two rules.** One function saves sites and changes contracts, and it saves just what passed them. Only seven others may write to the app's tables directly, and src/main.stet lists them. That those leave sites and existing contracts alone is only tested.
- **Weights.** The weights sum to exactly 100 in every policy that the server accepts from a tenant or sends to a router.
- **Publishing.** A site's new version is just the policy that the request sent. It's published once, and the site reserves that policy's bandwidth.
- **Rolling back one site.** The server looks up the version that was named, and publishes what it finds, once and at the same site, with that version as `restored_from`.
- **Copying.** The server looks up the named site's current version, and publishes what it finds, once and at the new site, with that site and version as `copied_from`. No other site's version or bandwidth changes. A request without `copy_from` copies nothing. That a refused copy adds no site is only tested.
- **Rollouts.** The named sites all get their next version numbers together, and only if each had the version in its `if_version`. Each reserves the bandwidth that was asked for, and no other site changes. A dry run adds no rollout or version, and asks for its transaction to be rolled back. What the new versions say is only tested: their markings, queues, bandwidth and `restored_from`, even when a change has a whole `policy`. So is finding the bandwidth that a `restore` reserves.
- **Undoing.** An undo is a rollout that asks to restore each site's version from just before the undone one. It succeeds only if none of those sites has had a version since. Finding the undone rollout's sites and versions is only tested, as is bringing back the earlier policies.
- **A router's fetch.** The site comes from the key alone, and every 200 or 304 follows a fresh lookup of its current version in the database. The server sends a 304 only if the router's `If-None-Match` matches that version. A 200 has what was read for that version, now or earlier for the cache. That the version belongs to the key's site is checked on every call. That it's the newest, and that the reply has its ETag, are only tested.
- **Routers' keys.** A site's keys are made, listed or revoked only after the same request has found that site among its admin's. That it's the site in the path, and that a revoked key stops working, are only tested.
- **Removing an owner.** The library only lets a person remove someone of a lower role. The server skips that check only for an account that it has found before the caller's in the list of owners. A removal takes no account but the one that was named. That the list is in the order that the owners were added is only tested.

### Checked at run time
- A code has to be 0 to 63 whenever a policy is read, from a request or from the database.
- Every fetch checks that the version which it found belongs to the key's site, and sends a 500 if not.
- Before each commit, even another program's, Postgres checks that:
  - the sites fit the contract, and what a site has reserved is its current policy's bandwidth;
  - no version number falls, and no published version is changed or deleted;
  - no site is deleted, or changes its id or its tenant;
  - a new rollout has the tenant's next number, and as many versions as its `site_count`, each at a different site;
  - no rollout is changed or deleted, or given another version later;
  - at each site of the rollout that it undoes, an undo has the very next version, which restores the one before;
  - a version with a `copied_from` is its site's first, is no part of a rollout, and has the content of that version of another of the tenant's sites;
  - a new version's codes are 0 to 63, and its weights sum to 100;
  - a new version with a `restored_from` has the content of that earlier version of its site.

The last two don't look back at versions that were saved before those checks were added. Postgres doesn't check the names in a policy.

### Only tested
- From request to reply, the server agrees with a plain model of two tenants, through publishes, rollbacks, copied sites, rollouts, undos, dry runs, new contracts, replaced keys and restarts. After each step, each router polls with every ETag that any of them has seen.
- The server agrees with a plain roster of owners, staff and two tenants' admins, through new owners, invitations, joins and removals. After each step, the newest owner is still there, and no removed person's password, session or unused invitation works. Each tenant's list of admins has everyone who can publish for it, and other tenants' admins can't read it.
- Owners, invitations and admins that an earlier build saved follow the rules in NOTES.md.
- A key works for nothing but fetching, and stops when it's revoked.
- While the database is down, a router gets 503, and isn't told that its key or its policy is gone.
- A rollback that's retried after a crash doesn't publish twice.
- Through crashes and lost replies, a rollout or an undo changes all of its sites or none, and a retry adds nothing. Routers get none of its versions until they can get them all.
- Through crashes and lost replies, a copied site is added with its policy or not at all, and a retry adds nothing. Later changes to it or to its original leave the other alone.
- `/healthz` refuses a body of over 64 KiB, and answers while the database is down.
- Each route that writes refuses a query, and saves nothing.
- Only staff set contracts, and tenants can't reach each other's data.
- A tenant's admin gets the same replies, byte for byte, whether or not another tenant has a site, a policy, a rollout and a key. That's one scene, followed by a call of every route, and it doesn't compare how long replies take. For the number of other tenants, the test is only that new ids aren't from a counter.
- While one tenant's writes wait for a lock, its routers, its reads and other tenants are still answered.
- Nor are other tenants held up when someone whose write is waiting for a rollout logs out, changes their password or is removed. If that gets 503, their session still works.
- Someone who has no write waiting, such as an admin's inviter, can log out, change their password or be removed at once during a rollout.
- A write whose client hangs up while it waits saves nothing, on each route that can wait.
- The rules hold when admins and staff act at once, and across two copies of the server.
- While one tenant's changes are being committed, another's writes are still answered. Two tenants' rows sometimes hash to the same lock, and one then waits for the other's commit. That took about 0.1 s for the largest rollout.
- The examples on this page print what it shows.
- The largest rollout works, and other tenants are answered within a second beside one of 1,000 large policies. `stet test --scripts` uses smaller ones, so run both scripts in slow/.
