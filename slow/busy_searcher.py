#!/usr/bin/env python3
"""Checks that others are answered while one searcher sends many slow searches. It needs psql.

It takes a few minutes and every core, so the gate doesn't run it. After `stet build`:

    DATA=$(mktemp -d) PORT=8080 PROGRAM=tmp/main PYTHONPATH=test \\
      kit/bin/with-database slow/busy_searcher.py
"""
import resource
import socket
import time
import urllib.parse
from concurrent.futures import ThreadPoolExecutor

from service import FRAGMENT, OFFICER, PORTS, account_id, add_searcher, call, record, run_sql
from service import run_sql_without_rules, running, succeed, succeed_within

CANDIDATES = "/fragments/1001/edges/1/candidates"
BY_PLACE = "/fragments?place=" + urllib.parse.quote("🌊" * 2 + "x" + "🌊" * 247)


def fill_register(holder):
    """Adds 20,000 glass fragments of 1,000 edges, numbered from 1,001."""
    run_sql_without_rules(f"""
        create temporary table added as select generate_series(1001, 21000) as id;
        insert into object
          select id, array['glass'], 0, 9, 1, array[{holder}] from added;
        insert into fragment
          select id, id, {holder}, '', array['glass'], 0, 9, 1000 from added;
        insert into find_spot select id, repeat('🌊', 500), false from added
        """)


def others_are_answered(ann):
    succeed_within(2, OFFICER, "GET", "/me")
    succeed_within(2, ann, "GET", "/fragments/1")
    succeed_within(2, ann, "GET", "/fragments/1/edges/1/candidates")
    succeed_within(2, ann, "POST", "/fragments", FRAGMENT)


def search_at_once(ann, bo, path, count):
    with ThreadPoolExecutor(count) as pool:
        searches = [pool.submit(call, bo, "GET", path) for _ in range(count)]
        for _ in range(3):
            time.sleep(1)
            others_are_answered(ann)

    # A search that runs for 30 s gets 504, as it would by itself.
    statuses = {search.result()[0] for search in searches}
    assert statuses <= {200, 429, 504}, statuses
    succeed_within(2, bo, "GET", "/me")


def search_and_hang_up(ann, bo, path, count, rounds):
    request = f"GET {path} HTTP/1.1\r\nHost: 127.0.0.1\r\nAuthorization: Bearer {bo}\r\n\r\n"
    for _ in range(rounds):
        connections = [socket.create_connection(("127.0.0.1", PORTS[0])) for _ in range(count)]
        for connection in connections:
            connection.sendall(request.encode())
        time.sleep(0.3)
        others_are_answered(ann)
        for connection in connections:
            connection.close()

    succeed(bo, "GET", "/me")


_, most_files = resource.getrlimit(resource.RLIMIT_NOFILE)
resource.setrlimit(resource.RLIMIT_NOFILE, (most_files, most_files))

with running(copies=1):
    ann, bo = add_searcher("ann"), add_searcher("bo")
    record(ann)
    fill_register(account_id(bo))
    run_sql("analyze object, fragment, find_spot")
    for path in [CANDIDATES, BY_PLACE]:
        for count in [16, 64]:
            search_at_once(ann, bo, path, count)
        search_and_hang_up(ann, bo, path, count=8000, rounds=3)
        for _ in range(2):
            succeed(bo, "GET", path)
