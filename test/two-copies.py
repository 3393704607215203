#!/usr/bin/env python3
"""Races two copies of the built server on one database, and sends them the largest inputs."""
import http.client
import json
import os
import subprocess
import time
from concurrent.futures import ThreadPoolExecutor
from contextlib import ExitStack, closing
from datetime import datetime

PORTS = [int(os.environ["PORT"]), int(os.environ["PORT"]) + 1]
PASSWORD = "a password for this script"
MAX_BODY, MAX_KBPS, MAX_SITES = 65_536, 10**12, 10_000


def call(method, path, token=None, body=None, copy=0, headers=None):
    """Returns the reply's status, its JSON and its ETag."""
    headers = {"content-type": "application/json", **(headers or {})}
    if token:
        headers["authorization"] = f"Bearer {token}"
    with closing(http.client.HTTPConnection("127.0.0.1", PORTS[copy], timeout=60)) as connection:
        connection.request(method, path, None if body is None else json.dumps(body), headers)
        reply = connection.getresponse()
        is_json = "json" in reply.getheader("content-type", "")
        return reply.status, json.load(reply) if is_json else None, reply.getheader("etag")


def ok(*args, **options):
    status, body, _ = call(*args, **options)
    assert status in (200, 201, 204), (args[:2], status, body)
    return body


def start(stack, copy, owner_name):
    settings = {"PORT": str(PORTS[copy]), "OWNER_NAME": owner_name, "OWNER_PASSWORD": PASSWORD}
    server = stack.enter_context(subprocess.Popen([os.environ["PROGRAM"]], env=os.environ | settings))
    stack.callback(server.terminate)
    for _ in range(600):
        assert server.poll() is None, "the server stopped"
        try:
            return call("GET", "/healthz", copy=copy)
        except ConnectionError:
            time.sleep(0.1)
    raise TimeoutError("the server didn't start")


def log_in(name):
    return ok("POST", "/login", body={"name": name, "password": PASSWORD})["token"]


def add_tenant(staff, name, contract_kbps):
    """Returns the tenant's path, and its admin's token."""
    added = ok("POST", "/tenants", staff, {"name": name, "contract_kbps": contract_kbps})
    path = f"/tenants/{added['id']}"
    code = ok("POST", f"{path}/admins", staff, {"name": name})["code"]
    ok("POST", "/join", body={"code": code, "password": PASSWORD})
    return path, log_in(name)


def add_site(tenant, admin, name):
    return f"{tenant}/sites/{ok('POST', f'{tenant}/sites', admin, {'name': name})['id']}"


def add_key(site, admin):
    return ok("POST", f"{site}/keys", admin, {"label": "edge", "password": PASSWORD})


def policy(kbps, classes=1):
    return {
        "expedited_kbps": kbps,
        "markings": [{"class": f"{n:04}", "dscp": n % 64} for n in range(classes)],
        "queues": [{"name": "all", "weight": 100}],
    }


def at_once(count, task):
    with ThreadPoolExecutor(count) as pool:
        return list(pool.map(task, range(count)))


def check_races(staff):
    tenant, admin = add_tenant(staff, "acme", 1000)
    sites = [add_site(tenant, admin, f"site {n}") for n in range(24)]

    def publish(site, kbps, copy):
        return call("POST", f"{site}/versions", admin, policy(kbps), copy)

    statuses = at_once(24, lambda n: publish(sites[n], 100, n % 2)[0])
    assert sorted(statuses) == [201] * 10 + [409] * 14, statuses
    assert ok("GET", tenant, staff)["reserved_kbps"] == 1000

    unused = sites[statuses.index(409)]
    numbers = at_once(24, lambda n: publish(unused, 0, n % 2)[1]["version"])
    assert sorted(numbers) == list(range(1, 25)), numbers
    history = ok("GET", f"{unused}/versions", admin)["items"]
    times = [datetime.fromisoformat(version["published_at"]) for version in history]
    assert len(times) == 24 and times == sorted(times, reverse=True), times


def check_other_copy_is_current(staff):
    tenant, admin = add_tenant(staff, "bolt", 1000)
    site = add_site(tenant, admin, "bonn")
    issued, held = add_key(site, admin), '"none"'

    def fetch():
        return call("GET", "/policy", issued["key"], copy=1, headers={"if-none-match": held})

    for kbps in (10, 20, 30):
        ok("POST", f"{site}/versions", admin, policy(kbps), copy=0)
        _, fetched, held = fetch()
        assert fetched["policy"] == policy(kbps)
        assert fetch()[0] == 304

    ok("DELETE", f"{site}/keys/{issued['id']}", admin, copy=0)
    assert fetch()[0] == 401


def check_held_writes_share_turns(staff):
    """Scenes don't show whether a copy's cores share a tenant's turns."""
    tenant, admin = add_tenant(staff, "held", 1000)
    site = add_site(tenant, admin, "held")
    psql = ["psql", os.environ["DATABASE_URL"], "-qAt"]
    with ThreadPoolExecutor(24) as pool, subprocess.Popen(
        psql, stdin=subprocess.PIPE, stdout=subprocess.PIPE, text=True
    ) as holder:
        print("begin; select 1 from site where name = 'held' for update;", file=holder.stdin, flush=True)
        holder.stdout.readline()
        held = [pool.submit(ok, "POST", f"{site}/versions", admin, policy(1)) for _ in range(24)]
        waiting = """select count(*) from pg_stat_activity
            where datname = current_database() and wait_event_type = 'Lock'"""
        counts = []
        while counts.count(2) < 10 and len(counts) < 150:
            counts.append(int(subprocess.check_output([*psql, "-c", waiting])))
            time.sleep(0.1)
    assert max(counts) == 2, counts
    assert sorted(write.result()["version"] for write in held) == list(range(1, 25))


def check_largest_inputs(staff):
    tenant, admin = add_tenant(staff, "huge", MAX_KBPS)

    # Adding this many sites one request at a time would take minutes.
    subprocess.run(["psql", os.environ["DATABASE_URL"], "-qc", f"""
        insert into site (tenant_id, name, version, expedited_kbps)
        select id, lpad(n::text, 64, 'x'), 0, 0
        from tenant, generate_series(2, {MAX_SITES}) n where name = 'huge'"""], check=True)
    site = add_site(tenant, admin, "the last")
    assert call("POST", f"{tenant}/sites", admin, {"name": "extra"})[1]["code"] == "too_many_sites"

    largest = policy(MAX_KBPS, classes=2120)
    assert MAX_BODY - 300 < len(json.dumps(largest)) <= MAX_BODY
    assert call("POST", f"{site}/versions", admin, policy(0, classes=2200))[0] == 413
    began = time.monotonic()
    at_once(8, lambda n: ok("POST", f"{site}/versions", admin, largest, n % 2))
    print(f"8 of the largest publishes took {time.monotonic() - began:.2f} s")

    assert ok("POST", f"{site}/rollback", admin, {"version": 1})["version"] == 9
    assert ok("GET", "/policy", add_key(site, admin)["key"])["policy"] == largest
    ok("PUT", f"{tenant}/contract", staff, {"contract_kbps": MAX_KBPS})
    assert ok("GET", tenant, admin)["reserved_kbps"] == MAX_KBPS


def check_replacing_owner(owner, successor):
    """The first copy has to learn of a removal at the second. The leaver has invited 1,000 admins."""
    tenant, admin = add_tenant(owner, "many", 1)
    names = [f"{n:064}" for n in range(999)]
    invitations = [ok("POST", f"{tenant}/admins", owner, {"name": name}) for name in names]
    invitations.append(ok("POST", "/staff", owner, {"name": "spare"}))

    ok("DELETE", f"/accounts/{ok('GET', '/accounts', owner)['items'][0]['id']}", successor, copy=1)
    assert call("GET", "/tenants", owner)[0] == 401
    for invitation in invitations[-2:]:
        status, refusal, _ = call("POST", "/join", body={"code": invitation["code"], "password": PASSWORD})
        assert (status, refusal["code"]) == (403, "bad_code")

    pages = [ok("GET", f"{tenant}/admins", admin)]
    while pages[-1].get("next"):
        pages.append(ok("GET", f"{tenant}/admins?after={pages[-1]['next']}", admin))
    listed = [item for page in pages for item in page["items"]]
    assert [item["name"] for item in listed] == [*names, "many"]
    assert all(item["invited_by"] == "owner" and item["inviter_left"] for item in listed)


with ExitStack() as servers:
    start(servers, 0, "owner")
    start(servers, 1, "olga")
    owner = log_in("owner")
    check_races(owner)
    check_other_copy_is_current(owner)
    check_held_writes_share_turns(owner)
    check_largest_inputs(owner)
    check_replacing_owner(owner, log_in("olga"))
