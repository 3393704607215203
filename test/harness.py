"""Starts copies of the built server, and calls them. The scripts beside this file share it."""
import http.client
import json
import os
import subprocess
import time
from concurrent.futures import ThreadPoolExecutor
from contextlib import closing

PORTS = [int(os.environ["PORT"]), int(os.environ["PORT"]) + 1]
PASSWORD = "a password for this script"


def call(method, path, token=None, body=None, copy=0, headers=None, timeout=60):
    """Returns the reply's status, its JSON and its ETag."""
    headers = {"content-type": "application/json", **(headers or {})}
    if token:
        headers["authorization"] = f"Bearer {token}"
    with closing(http.client.HTTPConnection("127.0.0.1", PORTS[copy], timeout=timeout)) as connection:
        connection.request(method, path, None if body is None else json.dumps(body), headers)
        reply = connection.getresponse()
        is_json = "json" in reply.getheader("content-type", "")
        return reply.status, json.load(reply) if is_json else None, reply.getheader("etag")


def ok(*args, **options):
    status, body, _ = call(*args, **options)
    assert status in (200, 201, 204), (args[:2], status, body)
    return body


def start(stack, copy, owner_name):
    settings = {"PORT": str(PORTS[copy]), "OWNER_NAME": owner_name, "OWNER_PASSWORD": PASSWORD}
    server = stack.enter_context(subprocess.Popen([os.environ["PROGRAM"]], env=os.environ | settings))
    stack.callback(server.terminate)
    for _ in range(600):
        assert server.poll() is None, "the server stopped"
        try:
            return call("GET", "/healthz", copy=copy)
        except ConnectionError:
            time.sleep(0.1)
    raise TimeoutError("the server didn't start")


def log_in(name):
    return ok("POST", "/login", body={"name": name, "password": PASSWORD})["token"]


def add_tenant(staff, name, contract_kbps):
    """Returns the tenant's path, and its admin's token."""
    added = ok("POST", "/tenants", staff, {"name": name, "contract_kbps": contract_kbps})
    path = f"/tenants/{added['id']}"
    code = ok("POST", f"{path}/admins", staff, {"name": name})["code"]
    ok("POST", "/join", body={"code": code, "password": PASSWORD})
    return path, log_in(name)


def add_site(tenant, admin, name):
    return f"{tenant}/sites/{ok('POST', f'{tenant}/sites', admin, {'name': name})['id']}"


def add_sites_by_sql(tenant, count):
    """Returns their ids. Adding this many one request at a time would take minutes."""
    added = subprocess.check_output(["psql", os.environ["DATABASE_URL"], "-qAtc", f"""
        insert into site (tenant_id, name, version, expedited_kbps)
        select {tenant.split("/")[-1]}, lpad(n::text, 64, 'x'), 0, 0
        from generate_series(1, {count}) n returning id"""])
    return [int(line) for line in added.split()]


def add_key(site, admin):
    return ok("POST", f"{site}/keys", admin, {"label": "edge", "password": PASSWORD})


def policy(kbps, classes=1):
    return {
        "expedited_kbps": kbps,
        "markings": [{"class": f"{n:04}", "dscp": n % 64} for n in range(classes)],
        "queues": [{"name": "all", "weight": 100}],
    }


def at_once(count, task):
    with ThreadPoolExecutor(count) as pool:
        return list(pool.map(task, range(count)))
