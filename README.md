# Site Marking Policy Registry

An HTTP service on Postgres. Tenants publish a DSCP marking and queue policy for each of their sites, and each site's routers fetch it with their own keys. The provider's staff set each tenant's contract for expedited bandwidth, which its sites together can't exceed.

## Running it

`stet build` writes the program to tmp/main, beside a stet-tls helper that has to stay in the same folder. It needs Postgres 14 or later, and creates its own tables. Any number of copies can share a database.

    DATABASE_URL=postgres://… OWNER_NAME=owner OWNER_PASSWORD='choose a long one' tmp/main

The owner is the first staff account, and is added on the first start. `HOST` and `PORT` default to 127.0.0.1 and 8080, and `HOSTS` lists the names that the server answers to. It speaks plain HTTP, so put a TLS proxy in front of it, and set `STET_BEHIND_PROXY`.

On a new database, this goes from nothing to a router that has its policy:

```sh
api() { path=$1 token=$2; shift 2; curl -s "127.0.0.1:8080$path" -H "Authorization: Bearer $token" "$@"; }
log_in() { curl -s 127.0.0.1:8080/login --json "$1" | jq -r .token; }

# Staff add a tenant, and invite its admin, who chooses a password.
staff=$(log_in '{"name": "owner", "password": "choose a long one"}')
acme=/tenants/$(api /tenants "$staff" --json '{"name": "Acme", "contract_kbps": 10000}' | jq -r .id)
code=$(api "$acme/admins" "$staff" --json '{"name": "ann"}' | jq -r .code)
curl -s 127.0.0.1:8080/join --json '{"code": "'"$code"'", "password": "another long one"}'

# The admin adds a site, publishes its policy, and makes a key.
ann=$(log_in '{"name": "ann", "password": "another long one"}')
site=$acme/sites/$(api "$acme/sites" "$ann" --json '{"name": "Oslo"}' | jq -r .id)
api "$site/versions" "$ann" --json '{
  "expedited_kbps": 2000,
  "markings": [{"class": "voice", "dscp": 46}, {"class": "backup", "dscp": 8}],
  "queues": [{"name": "realtime", "weight": 30}, {"name": "default", "weight": 70}]}'
key=$(api "$site/keys" "$ann" --json '{"label": "edge-1", "password": "another long one"}' | jq -r .key)

# The router fetches it. While nothing has changed, its ETag gets a 304.
api /policy "$key" --etag-save etag
api /policy "$key" --etag-compare etag -w '%{http_code}'
```

## Routes

SITE stands for `/tenants/:tenant/sites/:site`. Everyone sends `Authorization: Bearer`, with a login's token or a router's key.

| Who | Route | Body, or what it does |
|-|-|-|
| A router | `GET /policy` | Its site's `site_id`, `version` and `policy`. Takes `If-None-Match` |
| A tenant's admin | `POST`, `GET /tenants/:tenant/sites` | `name` |
| | `GET SITE` | Its current `version` and `expedited_kbps` |
| | `POST SITE/versions` | Publishes a policy, as above |
| | `GET SITE/versions`, `GET SITE/versions/:version` | The history, newest first, and one version with its policy |
| | `POST SITE/rollback` | `version` |
| | `POST`, `GET SITE/keys`, `DELETE SITE/keys/:id` | `label`, `password`. The key is shown once |
| Staff, or its admin | `GET /tenants`, `GET /tenants/:tenant` | The contract. The second adds `reserved_kbps` |
| Staff | `POST /tenants` | `name`, `contract_kbps` |
| | `PUT /tenants/:tenant/contract` | `contract_kbps` |
| | `POST`, `GET /tenants/:tenant/admins` | `name`. Replies with an invitation's `code`, to hand over |
| | `GET /accounts`, `DELETE /accounts/:id` | Lists and removes accounts. A `role` is 0 for an admin, 1 for staff and 2 for the owner |
| The owner | `POST /staff` | `name`. Replies with a `code` |
| Any person | `POST /password`, `POST /logout` | `old_password`, `new_password`; none |
| Anyone | `POST /join`, `POST /login`, `GET /healthz` | `code`, `password`; `name`, `password` |

A list has `items`, and a `next` to pass as `?after=` if there are more. A refusal has an `error`, and often a `code`, such as `over_contract` or `below_reserved` (409) and `bad_weights` (400). To retry a publish or a rollback safely, send an `Idempotency-Key` header.

## What's proved, and what isn't

**Proved**
- No change that the server makes to a tenant's sites or contract takes what the sites have reserved above the contract. The check refuses a site's new reservation, or a new contract, only if it wouldn't fit.
- No change lowers a site's version number, or alters what it reserves without raising that number. Publishing raises it by one, and leaves the other sites and the contract alone.
- Every policy's weights sum to exactly 100. An accepted policy has the markings, queues and bandwidth of the request that was read.

These are proofs about values in memory. Locking, loading and saving them are only tested.

**Checked at run time**
- A code has to be 0 to 63 whenever a policy is read, from a request or from the database.
- At each commit, even another program's, Postgres checks that the sites fit the contract, that what a site has reserved is its current policy's bandwidth, that no version number falls, and that no published version is changed or deleted.

**Only tested**
- A router's key fetches its own site's current policy and nothing else, and stops when it's revoked.
- A rollback publishes the earlier content, and a retry after a crash doesn't publish twice.
- Only staff set contracts, and tenants can't reach each other's data.
- The rules hold when admins and staff act at once, and across two copies of the server.
