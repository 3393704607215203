"""Starts copies of the built server, and calls them. The scripts beside this file share it."""
import http.client
import json
import os
import subprocess
import time
from collections import namedtuple
from concurrent.futures import ThreadPoolExecutor
from contextlib import closing, contextmanager

PORTS = [int(os.environ["PORT"]), int(os.environ["PORT"]) + 1]
PASSWORD = "a password for this script"
PSQL = ["psql", os.environ["DATABASE_URL"], "-qAt"]

Person = namedtuple("Person", "id name token")


def call(method, path, caller=None, body=None, copy=0, headers=None, timeout=60):
    """Returns the reply's status, its JSON and its ETag. The caller is a Person, or a router's key."""
    headers = {"content-type": "application/json", **(headers or {})}
    if caller:
        headers["authorization"] = f"Bearer {caller.token if isinstance(caller, Person) else caller}"
    with closing(http.client.HTTPConnection("127.0.0.1", PORTS[copy], timeout=timeout)) as connection:
        connection.request(method, path, None if body is None else json.dumps(body), headers)
        reply = connection.getresponse()
        is_json = "json" in reply.getheader("content-type", "")
        return reply.status, json.load(reply) if is_json else None, reply.getheader("etag")


def ok(*args, **options):
    status, body, _ = call(*args, **options)
    assert status in (200, 201, 204), (args[:2], status, body)
    return body


def start(stack, copy, owner_name):
    settings = {"PORT": str(PORTS[copy]), "OWNER_NAME": owner_name, "OWNER_PASSWORD": PASSWORD}
    server = stack.enter_context(subprocess.Popen([os.environ["PROGRAM"]], env=os.environ | settings))
    stack.callback(server.terminate)
    for _ in range(600):
        assert server.poll() is None, "the server stopped"
        try:
            return call("GET", "/healthz", copy=copy)
        except ConnectionError:
            time.sleep(0.1)
    raise TimeoutError("the server didn't start")


def sql(statement):
    """Returns the integers that it selects."""
    return [int(line) for line in subprocess.check_output([*PSQL, "-c", statement]).split()]


@contextmanager
def site_locked(site_id):
    """Holds the site's row as another program might, so that a write to it has to wait."""
    with subprocess.Popen(PSQL, stdin=subprocess.PIPE, stdout=subprocess.PIPE, text=True) as holder:
        print(f"begin; select 1 from site where id = {site_id} for update;", file=holder.stdin, flush=True)
        holder.stdout.readline()
        yield


def count_connections(condition):
    return sql(f"select count(*) from pg_stat_activity where datname = current_database() and {condition}")[0]


def count_lock_waiters():
    return count_connections("wait_event_type = 'Lock'")


def log_in(name, copy=0):
    login = ok("POST", "/login", body={"name": name, "password": PASSWORD}, copy=copy)
    return Person(login["id"], name, login["token"])


def add_person(inviter, job, name):
    """Invites them by a POST to `job`, which is /staff or a tenant's admins, and has them join."""
    code = ok("POST", job, inviter, {"name": name})["code"]
    ok("POST", "/join", body={"code": code, "password": PASSWORD})
    return log_in(name)


def add_tenant(staff, name, contract_kbps):
    """Returns the tenant's path, and its admin, who has the same name."""
    added = ok("POST", "/tenants", staff, {"name": name, "contract_kbps": contract_kbps})
    path = f"/tenants/{added['id']}"
    return path, add_person(staff, f"{path}/admins", name)


def add_site(tenant, admin, name):
    return f"{tenant}/sites/{ok('POST', f'{tenant}/sites', admin, {'name': name})['id']}"


def add_sites_by_sql(tenant, count):
    """Returns their ids. Adding this many one request at a time would take minutes."""
    return sql(f"""
        insert into site (tenant_id, name, version, expedited_kbps)
        select {tenant.split("/")[-1]}, lpad(n::text, 64, 'x'), 0, 0
        from generate_series(1, {count}) n returning id""")


def add_key(site, admin):
    return ok("POST", f"{site}/keys", admin, {"label": "edge", "password": PASSWORD})


def policy(kbps, classes=1):
    return {
        "expedited_kbps": kbps,
        "markings": [{"class": f"{n:04}", "dscp": n % 64} for n in range(classes)],
        "queues": [{"name": "all", "weight": 100}],
    }


def at_once(count, task):
    with ThreadPoolExecutor(count) as pool:
        return list(pool.map(task, range(count)))
