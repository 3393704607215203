#!/usr/bin/env python3
"""Checks what happens to other requests while one tenant's rollout is running.

Here a lock keeps a small rollout open. With FULL_SIZE set, as by slow/beside-a-large-rollout.sh, it
has 1,000 policies of 2,400 markings instead, and other tenants have to be answered within a second.
"""
import itertools
import os
import time
from concurrent.futures import ThreadPoolExecutor
from contextlib import ExitStack, contextmanager, nullcontext, suppress

from harness import (
    PASSWORD, add_key, add_person, add_site, add_sites_by_sql, add_tenant, at_once, call, count_connections,
    count_lock_waiters, log_in, ok, policy, site_locked, start,
)

FULL_SIZE = "FULL_SIZE" in os.environ
PROMPT_SECONDS = 1 if FULL_SIZE else 10  # The gate's machine may be busy with other tests.
serial = itertools.count()


def promptly(request, *args, **options):
    began = time.monotonic()
    reply = request(*args, **options)
    waited = time.monotonic() - began
    assert waited < PROMPT_SECONDS, f"a request that should be answered at once waited {waited:.1f} s"
    return reply


def new_name():
    return f"name{next(serial)}"


class ServedTenant:
    """A tenant with a site, a policy and a router. `staff` invited its admin."""

    def __init__(self, staff):
        self.path, self.admin = add_tenant(staff, new_name(), 1_000_000)
        self.site = add_site(self.path, self.admin, "first")
        self.publish()
        self.router = add_key(self.site, self.admin)["key"]

    def publish(self, copy=0):
        ok("POST", f"{self.site}/versions", self.admin, policy(1), copy)

    def check_is_served(self):
        for copy in (0, 1):
            self.admin = promptly(log_in, self.admin.name, copy)
            promptly(ok, "GET", self.path, self.admin, copy=copy)
            promptly(self.publish, copy)
            promptly(ok, "GET", "/policy", self.router, copy=copy)
        promptly(ok, "GET", "/policy", promptly(add_key, self.site, self.admin)["key"])


class LargeTenant(ServedTenant):
    def __init__(self, staff):
        super().__init__(staff)
        self.ids = add_sites_by_sql(self.path, 1000 if FULL_SIZE else 2)
        content = policy(1, classes=2400 if FULL_SIZE else 1)
        for at in range(0, len(self.ids), 12):
            changes = [{"site_id": id, "policy": content} for id in self.ids[at : at + 12]]
            ok("POST", f"{self.path}/rollouts", self.admin, {"changes": changes})

    def roll_out(self):
        changes = [{"site_id": id, "expedited_kbps": 2} for id in self.ids]
        return ok("POST", f"{self.path}/rollouts", self.admin, {"changes": changes})

    @contextmanager
    def rolling_out(self, times=1):
        """Gives a pool, for requests that may not be answered until the rollouts have ended."""
        with ThreadPoolExecutor(64) as pool, nullcontext() if FULL_SIZE else site_locked(self.ids[0]):
            self.rollouts = [pool.submit(self.roll_out) for _ in range(times)]
            time.sleep(1) if FULL_SIZE else wait_for_waiters(times)
            assert self.is_rolling_out()
            yield pool
        for rollout in self.rollouts:
            rollout.result()

    def is_rolling_out(self):
        return not all(rollout.done() for rollout in self.rollouts)


def wait_for_waiters(count):
    """Returns once this many transactions are waiting for a lock."""
    deadline = time.monotonic() + 20
    while count_lock_waiters() < count:
        assert time.monotonic() < deadline
        time.sleep(0.02)


def check_removing_inviter(owner):
    sam = add_person(owner, "/staff", new_name())
    small = [ServedTenant(sam) for _ in range(20)]
    acme, beta = LargeTenant(sam), ServedTenant(owner)
    unused = ok("POST", f"{beta.path}/admins", sam, {"name": "unused"})["code"]
    with acme.rolling_out() as pool:
        removal = pool.submit(ok, "DELETE", f"/accounts/{sam.id}", owner)
        time.sleep(0.2)
        at_once(20, lambda n: promptly(small[n].publish, copy=n % 2))
        beta.check_is_served()

    removal.result()
    for tenant in [*small, acme]:
        [admin] = ok("GET", f"{tenant.path}/admins", tenant.admin)["items"]
        assert (admin["invited_by"], admin["inviter_left"]) == (sam.name, True)
    status, refusal, _ = call("POST", "/join", body={"code": unused, "password": PASSWORD})
    assert (status, refusal["code"]) == (403, "bad_code")


def sign_out(way, person, remover):
    """Asks to end this person's session, and returns the status."""
    if way == "logout":
        return call("POST", "/logout", person)[0]
    if way == "password":
        return call("POST", "/password", person, {"old_password": PASSWORD, "new_password": "one that's new"})[0]
    return call("DELETE", f"/accounts/{person.id}", remover)[0]


def check_signing_out_admin(owner):
    for way, count in [("logout", 14), ("removal", 16), ("password", 14)]:
        acme, beta = LargeTenant(owner), ServedTenant(owner)
        with acme.rolling_out(times=2) as pool:
            replies = [pool.submit(sign_out, way, acme.admin, owner) for _ in range(count)]
            time.sleep(0.2)
            beta.check_is_served()
            while FULL_SIZE and not all(reply.done() for reply in replies):
                beta.check_is_served()

        assert any(reply.result() < 300 for reply in replies)
        assert call("GET", acme.path, acme.admin)[0] == 401


def check_signing_out_anyone(owner):
    """Whatever someone has waiting behind a rollout, ending their session holds up no other tenant."""
    beta = ServedTenant(owner)
    for waiting, way in itertools.product(["publish", "contract", "invite", "remove"], ["logout", "password", "removal"]):
        acme, is_admin = LargeTenant(owner), waiting == "publish"
        person = add_person(owner, f"{acme.path}/admins" if is_admin else "/staff", new_name())
        other_session = log_in(person.name)
        method, path, body = {
            "publish": ("POST", f"{acme.site}/versions", policy(1)),
            "contract": ("PUT", f"{acme.path}/contract", {"contract_kbps": 5000}),
            "invite": ("POST", f"{acme.path}/admins", {"name": new_name()}),
            "remove": ("DELETE", f"/accounts/{acme.admin.id}", None),
        }[waiting]

        with acme.rolling_out() as pool:
            write = pool.submit(ok, method, path, person, body, copy=1)
            wait_for_waiters(2)
            replies = [pool.submit(sign_out, way, person, owner) for _ in range(16 if is_admin else 3)]
            time.sleep(0.2)

            # Any write of theirs may be stuck behind that, even one that's for no tenant or another.
            if is_admin:
                for n in range(16):
                    pool.submit(call, "POST", f"/tenants/{n}/sites", other_session, {"name": "stray"})
                time.sleep(0.2)
            for staff in [owner] if is_admin else [owner, other_session]:
                at_once(4, lambda n: promptly(ok, "PUT", f"{beta.path}/contract", staff, {"contract_kbps": 5}, n % 2))
            beta.check_is_served()
            assert is_admin or [reply.result() for reply in replies] == [503] * 3

        write.result()
        statuses = [reply.result() for reply in replies]
        assert any(status < 300 for status in statuses) == is_admin, (waiting, way, statuses)
        assert call("GET", acme.path, person)[0] == (401 if is_admin else 200), (waiting, way)


def check_signing_out_whole_tenant(owner):
    """All of a tenant's admins have a write waiting, and each one's session is ended in every way."""
    acme, beta = LargeTenant(owner), ServedTenant(owner)
    admins = [add_person(owner, f"{acme.path}/admins", new_name()) for _ in range(8)]
    with acme.rolling_out() as pool:
        for n, admin in enumerate(admins):
            pool.submit(call, "POST", f"{acme.site}/versions", admin, policy(1), n % 2)
        wait_for_waiters(4)
        for admin, way in itertools.product([acme.admin, *admins], ["logout", "password", "removal"]):
            pool.submit(sign_out, way, admin, owner)
        time.sleep(0.5)
        beta.check_is_served()


def check_abandoned_publish(owner):
    acme = LargeTenant(owner)
    ann = acme.admin
    for is_next_in_line in (False, True):
        lima, rome = (add_site(acme.path, ann, new_name()) for _ in range(2))
        keyed = {"idempotency-key": new_name()}
        with acme.rolling_out() as pool:
            ahead = [] if is_next_in_line else [pool.submit(ok, "POST", f"{rome}/versions", ann, policy(1))]
            time.sleep(0.2)
            with suppress(TimeoutError):
                reply = call("POST", f"{lima}/versions", ann, policy(111), headers=keyed, timeout=0.5)
                raise AssertionError(f"it didn't wait: {reply}")
            later = pool.submit(ok, "POST", f"{lima}/versions", ann, policy(222), copy=1)
            time.sleep(0.3)

        assert [write.result()["version"] for write in [*ahead, later]] == [1] * (len(ahead) + 1)
        acme.publish()  # This is behind anything that was left in the line.
        assert [version["expedited_kbps"] for version in ok("GET", f"{lima}/versions", ann)["items"]] == [222]
        first, second = (ok("POST", f"{lima}/versions", ann, policy(111), headers=keyed) for _ in range(2))
        assert first == second and first["version"] == ok("GET", lima, ann)["version"] == 2


def check_rollout_alone(owner):
    """Only a large rollout, or its undo, takes long enough to commit for this to show anything."""
    acme, beta, third = LargeTenant(owner), ServedTenant(owner), ServedTenant(owner)

    def add_third_site():
        ok("POST", f"{third.path}/sites", third.admin, {"name": new_name()}, copy=1)

    # Different tenants' rows sometimes hash to the same lock, so any long commit may hold one up.
    def check_commits_are_short():
        is_long = "state = 'active' and query = 'commit' and clock_timestamp() - query_start > '0.7 s'"
        assert count_connections(is_long) == 0, "a commit is taking too long"

    def beside_others(change):
        with ThreadPoolExecutor(1) as pool:
            changing = pool.submit(change)

            def repeat(n):
                while not changing.done():
                    promptly([check_commits_are_short, beta.publish, add_third_site][n])
                    time.sleep(0.1)

            at_once(3, repeat)
        return changing.result()

    rollout = beside_others(acme.roll_out)
    undo = beside_others(lambda: ok("POST", f"{acme.path}/rollouts/{rollout['number']}/undo", acme.admin, {}))
    for reply, version in [(rollout, 2), (undo, 3)]:
        assert [(change["site_id"], change["version"]) for change in reply["changes"]] == [(id, version) for id in acme.ids]


with ExitStack() as servers:
    start(servers, 0, "owner")
    start(servers, 1, "olga")
    owner = log_in("owner")
    check_removing_inviter(owner)
    check_signing_out_admin(owner)
    check_abandoned_publish(owner)
    if FULL_SIZE:
        check_rollout_alone(owner)
    else:
        check_signing_out_anyone(owner)
        check_signing_out_whole_tenant(owner)
