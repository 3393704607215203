#!/usr/bin/env python3
"""Races two copies of the built server on one database, and sends them the largest inputs."""
import json
import os
import time
from concurrent.futures import ThreadPoolExecutor
from contextlib import ExitStack
from datetime import datetime

from harness import (
    PASSWORD, add_key, add_site, add_sites_by_sql, add_tenant, at_once, call, count_lock_waiters, log_in, ok,
    policy, site_locked, start,
)

MAX_BODY, MAX_KBPS, MAX_SITES = 65_536, 10**12, 10_000
MAX_ROLLOUT_BODY = 1 << 20
LARGE_SITES = int(os.environ.get("LARGE_SITES", 48))  # slow/largest-rollout.sh has all 1,000.


def check_races(staff):
    tenant, admin = add_tenant(staff, "acme", 1000)
    sites = [add_site(tenant, admin, f"site {n}") for n in range(24)]

    def publish(site, kbps, copy):
        return call("POST", f"{site}/versions", admin, policy(kbps), copy)

    statuses = at_once(24, lambda n: publish(sites[n], 100, n % 2)[0])
    assert sorted(statuses) == [201] * 10 + [409] * 14, statuses
    assert ok("GET", tenant, staff)["reserved_kbps"] == 1000

    unused = sites[statuses.index(409)]
    numbers = at_once(24, lambda n: publish(unused, 0, n % 2)[1]["version"])
    assert sorted(numbers) == list(range(1, 25)), numbers
    history = ok("GET", f"{unused}/versions", admin)["items"]
    times = [datetime.fromisoformat(version["published_at"]) for version in history]
    assert len(times) == 24 and times == sorted(times, reverse=True), times


def check_other_copy_is_current(staff):
    tenant, admin = add_tenant(staff, "bolt", 1000)
    site = add_site(tenant, admin, "bonn")
    issued, held = add_key(site, admin), '"none"'

    def fetch():
        return call("GET", "/policy", issued["key"], copy=1, headers={"if-none-match": held})

    for kbps in (10, 20, 30):
        ok("POST", f"{site}/versions", admin, policy(kbps), copy=0)
        _, fetched, held = fetch()
        assert fetched["policy"] == policy(kbps)
        assert fetch()[0] == 304

    ok("DELETE", f"{site}/keys/{issued['id']}", admin, copy=0)
    assert fetch()[0] == 401


def check_held_writes_share_turns(staff):
    """Scenes don't show whether a copy's cores share a tenant's turns."""
    tenant, admin = add_tenant(staff, "held", 1000)
    site = add_site(tenant, admin, "held")
    with ThreadPoolExecutor(24) as pool, site_locked(ok("GET", site, admin)["id"]):
        held = [pool.submit(ok, "POST", f"{site}/versions", admin, policy(1)) for _ in range(24)]
        counts = []
        while counts.count(2) < 10 and len(counts) < 150:
            counts.append(count_lock_waiters())
            time.sleep(0.1)
    assert max(counts) == 2, counts
    assert sorted(write.result()["version"] for write in held) == list(range(1, 25))


def check_largest_inputs(staff):
    tenant, admin = add_tenant(staff, "huge", MAX_KBPS)
    add_sites_by_sql(tenant, MAX_SITES - 1)
    site = add_site(tenant, admin, "the last")
    assert call("POST", f"{tenant}/sites", admin, {"name": "extra"})[1]["code"] == "too_many_sites"

    largest = policy(MAX_KBPS, classes=2120)
    assert MAX_BODY - 300 < len(json.dumps(largest)) <= MAX_BODY
    assert call("POST", f"{site}/versions", admin, policy(0, classes=2200))[0] == 413
    began = time.monotonic()
    at_once(8, lambda n: ok("POST", f"{site}/versions", admin, largest, n % 2))
    print(f"8 of the largest publishes took {time.monotonic() - began:.2f} s")

    assert ok("POST", f"{site}/rollback", admin, {"version": 1})["version"] == 9
    assert ok("GET", "/policy", add_key(site, admin)["key"])["policy"] == largest
    ok("PUT", f"{tenant}/contract", staff, {"contract_kbps": MAX_KBPS})
    assert ok("GET", tenant, admin)["reserved_kbps"] == MAX_KBPS


def check_rollout_races(staff):
    """Rollouts swap all of the contract between two sites, while their routers poll the other copy."""
    tenant, admin = add_tenant(staff, "swap", 1000)
    ids = add_sites_by_sql(tenant, 2)
    keys = [add_key(f"{tenant}/sites/{id}", admin)["key"] for id in ids]

    def swap(n, **guard):
        order = ids if n % 3 else ids[::-1]
        changes = [{"site_id": id, "policy": policy(kbps), **guard} for id, kbps in zip(order, (1000, 0))]
        return call("POST", f"{tenant}/rollouts", admin, {"changes": changes}, n % 2)

    assert sorted(at_once(20, lambda n: swap(n, if_version=0)[0])) == [201] + [409] * 19
    with ThreadPoolExecutor(1) as pool:
        swaps, versions = pool.submit(at_once, 40, swap), []
        while not swaps.done():
            versions += [ok("GET", "/policy", key, copy=1)["version"] for key in keys]

    # Once one router has seen a rollout, the other never gets what came before it.
    assert versions == sorted(versions), versions
    replies = [reply for _, reply, _ in swaps.result()]
    assert sorted(reply["number"] for reply in replies) == list(range(2, 42))
    assert all(change["version"] == reply["number"] for reply in replies for change in reply["changes"])
    undos = at_once(20, lambda n: call("POST", f"{tenant}/rollouts/41/undo", admin, {}, n % 2)[0])
    assert sorted(undos) == [201] + [409] * 19, undos


def check_thousand_site_rollouts(staff):
    """A rollout or an undo of 1,000 ordinary policies takes under 10 s, and one of 1,001 is refused."""
    tenant, admin = add_tenant(staff, "wide", 1_000_000)
    ids = add_sites_by_sql(tenant, 1001)
    content = policy(1000, classes=8) | {"queues": [{"name": f"q{n}", "weight": 25} for n in range(4)]}
    moves = [{"site_id": id, "expedited_kbps": 1200 if n < 500 else 800} for n, id in enumerate(ids[:1000])]
    for path, body in [
        ("rollouts", {"changes": [{"site_id": id, "policy": content} for id in ids[:1000]]}),
        ("rollouts", {"changes": moves}),
        ("rollouts/2/undo", {}),
    ]:
        began = time.monotonic()
        status, reply, _ = call("POST", f"{tenant}/{path}", admin, body)
        assert time.monotonic() - began < 10
        assert (status, reply["reserved_kbps"]) == (201, 1_000_000)
        assert [change["site_id"] for change in reply["changes"]] == ids[:1000]

    too_many = [{"site_id": id, "policy": policy(0)} for id in ids]
    assert call("POST", f"{tenant}/rollouts", admin, {"changes": too_many})[0] == 400


def check_largest_rollouts(staff):
    """Fills bodies with the largest policies, and then changes all of those sites at once."""
    tenant, admin = add_tenant(staff, "vast", MAX_KBPS)
    ids = add_sites_by_sql(tenant, MAX_SITES)[:LARGE_SITES]
    largest = policy(0, classes=2110)
    for at in range(0, len(ids), 16):
        body = {"changes": [{"site_id": id, "policy": largest} for id in ids[at : at + 16]]}
        assert at > 0 or MAX_ROLLOUT_BODY - 10_000 < len(json.dumps(body))
        ok("POST", f"{tenant}/rollouts", admin, body)

    began = time.monotonic()
    changes = [{"site_id": id, "expedited_kbps": 10**9} for id in ids]
    raised = ok("POST", f"{tenant}/rollouts", admin, {"changes": changes})
    ok("POST", f"{tenant}/rollouts/{raised['number']}/undo", admin, {})
    print(f"changing {len(ids)} of the largest policies and back took {time.monotonic() - began:.2f} s")
    history = f"{tenant}/sites/{ids[-1]}/versions"
    assert ok("GET", f"{history}/2", admin)["policy"] == largest | {"expedited_kbps": 10**9}
    assert ok("GET", f"{history}/3", admin)["policy"] == largest


def check_site_copy_races(staff):
    """One server keeps publishing at a site while the other copies it. Version n has n markings."""
    tenant, admin = add_tenant(staff, "twin", 1000)
    site = add_site(tenant, admin, "original")
    site_id = ok("GET", site, admin)["id"]
    ok("POST", f"{site}/versions", admin, policy(100))

    def publish_more():
        for version in range(2, 30):
            ok("POST", f"{site}/versions", admin, policy(100, classes=version))

    def add_copy(n):
        return call("POST", f"{tenant}/sites", admin, {"name": f"copy {n}", "copy_from": site_id}, copy=1)

    with ThreadPoolExecutor(1) as pool:
        publishing, replies = pool.submit(publish_more), at_once(24, add_copy)
    publishing.result()

    assert sorted(status for status, _, _ in replies) == [201] * 9 + [409] * 15, replies
    _, *added = ok("GET", f"{tenant}/sites", admin)["items"]
    assert len(added) == 9 and ok("GET", tenant, admin)["reserved_kbps"] == 1000
    for twin in added:
        first = ok("GET", f"{tenant}/sites/{twin['id']}/versions/1", admin)
        assert first["policy"] == policy(100, classes=first["copied_from"]["version"])


def check_largest_site_copy(staff):
    """A tenant's last site copies the largest policy, and takes the rest of the largest contract."""
    tenant, admin = add_tenant(staff, "full", MAX_KBPS)
    site_id = add_sites_by_sql(tenant, MAX_SITES - 1)[0]
    largest = policy(MAX_KBPS // 2, classes=2120)
    ok("POST", f"{tenant}/sites/{site_id}/versions", admin, largest)

    began = time.monotonic()
    added = ok("POST", f"{tenant}/sites", admin, {"name": "the last", "copy_from": site_id})
    print(f"the largest copy took {time.monotonic() - began:.2f} s")
    assert ok("GET", f"{tenant}/sites/{added['id']}/versions/1", admin)["policy"] == largest
    for copy_from in (site_id, 0):
        refusal = call("POST", f"{tenant}/sites", admin, {"name": "extra", "copy_from": copy_from})[1]
        assert refusal["code"] == "too_many_sites"


def check_replacing_owner(owner, successor):
    """The first copy has to learn of a removal at the second. The leaver has invited 1,000 admins."""
    tenant, admin = add_tenant(owner, "many", 1)
    names = [f"{n:064}" for n in range(999)]
    invitations = [ok("POST", f"{tenant}/admins", owner, {"name": name}) for name in names]
    invitations.append(ok("POST", "/staff", owner, {"name": "spare"}))

    ok("DELETE", f"/accounts/{owner.id}", successor, copy=1)
    assert call("GET", "/tenants", owner)[0] == 401
    for invitation in invitations[-2:]:
        status, refusal, _ = call("POST", "/join", body={"code": invitation["code"], "password": PASSWORD})
        assert (status, refusal["code"]) == (403, "bad_code")

    pages = [ok("GET", f"{tenant}/admins", admin)]
    while pages[-1].get("next"):
        pages.append(ok("GET", f"{tenant}/admins?after={pages[-1]['next']}", admin))
    listed = [item for page in pages for item in page["items"]]
    assert [item["name"] for item in listed] == [*names, "many"]
    assert all(item["invited_by"] == "owner" and item["inviter_left"] for item in listed)


with ExitStack() as servers:
    start(servers, 0, "owner")
    start(servers, 1, "olga")
    owner = log_in("owner")
    check_races(owner)
    check_other_copy_is_current(owner)
    check_held_writes_share_turns(owner)
    check_largest_inputs(owner)
    check_rollout_races(owner)
    check_thousand_site_rollouts(owner)
    check_largest_rollouts(owner)
    check_site_copy_races(owner)
    check_largest_site_copy(owner)
    check_replacing_owner(owner, log_in("olga"))
