"""Starts the built server and calls it, for the scripts here and in slow/."""
import contextlib
import http.client
import json
import os
import secrets
import subprocess
import time

PORTS = [int(os.environ["PORT"]) + offset for offset in range(2)]
OFFICER = secrets.token_hex(16)
FRAGMENT = {
    "attribution": {"materials": ["stoneware"], "earliest_year": 1550, "latest_year": 1700},
    "edge_count": 2,
    "find_spot": {"place": "Queenhithe"},
}


def call(token, method, path, body=None, copy=0):
    connection = http.client.HTTPConnection("127.0.0.1", PORTS[copy], timeout=60)
    try:
        headers = {"Authorization": f"Bearer {token}", "Content-Type": "application/json"}
        connection.request(method, path, body and json.dumps(body), headers)
        reply = connection.getresponse()
        return reply.status, json.loads(reply.read() or "null")
    finally:
        connection.close()


def succeed(*args, **options):
    status, reply = call(*args, **options)
    assert status < 300, (args[1:3], status, reply)
    return reply


def succeed_within(seconds, *args, **options):
    began = time.monotonic()
    reply = succeed(*args, **options)
    assert (took := time.monotonic() - began) < seconds, f"{args[1:3]} took {took:.1f} s"
    return reply


def run_sql(statements):
    command = ["psql", os.environ["DATABASE_URL"], "-q1", "-v", "ON_ERROR_STOP=1", "-f", "-"]
    subprocess.run(command, input=statements, text=True, check=True)


def run_sql_without_rules(statements):
    """For bulk loads. The triggers that check the database's rules are too slow for those."""
    tables = ["object", "fragment", "fit"]
    off = [f"alter table {table} disable trigger user" for table in tables]
    on = [f"alter table {table} enable trigger user" for table in tables]
    run_sql(";".join([*off, statements, *on]))


def wait_until_ready(copy):
    for _ in range(600):
        try:
            return succeed(OFFICER, "GET", "/me", copy=copy)
        except ConnectionError:
            time.sleep(0.1)
    raise TimeoutError("the server didn't start")


def add_searcher(name):
    account = succeed(OFFICER, "POST", "/accounts", {"name": name, "role": "searcher"})["id"]
    licence = {"number": "PLA-1", "expires_on": "9999-12-31"}
    succeed(OFFICER, "PUT", f"/accounts/{account}/licence", licence)
    return succeed(OFFICER, "POST", f"/accounts/{account}/token")["token"]


def account_id(token):
    return succeed(token, "GET", "/me")["id"]


def record(searcher, **fields):
    return succeed(searcher, "POST", "/fragments", FRAGMENT | fields)["id"]


def joint(first, second):
    """The body that proposes a fit. Each side is a fragment's id and an edge's number."""
    return {
        "first": {"fragment_id": first[0], "edge": first[1]},
        "second": {"fragment_id": second[0], "edge": second[1]},
    }


def start(port):
    settings = os.environ | {"PORT": str(port), "ADMIN_TOKEN": OFFICER}
    with open(f"server-{port}.log", "w") as log:
        return subprocess.Popen([os.environ["PROGRAM"]], env=settings, stdout=log, stderr=log)


@contextlib.contextmanager
def running(copies):
    servers = [start(port) for port in PORTS[:copies]]
    try:
        for copy in range(copies):
            wait_until_ready(copy)
        yield
    finally:
        for server in servers:
            server.terminate()
        for server in servers:
            server.wait()
