#!/usr/bin/env python3
"""Runs two copies of the built server on one database, with races and large inputs."""
import time
from concurrent.futures import ThreadPoolExecutor

from service import OFFICER, account_id, add_searcher, call, joint, record, running, succeed, succeed_within

LARGE_OBJECT_SIZE = 1024  # a power of two


def propose(searcher, one, other):
    return succeed(searcher, "POST", "/fits", joint((one, 1), (other, 2)))["id"]


def only_one_rival_gets_an_edge():
    ann, bo = add_searcher("ann"), add_searcher("bo")

    def confirm(fit):
        return call(OFFICER, "POST", f"/fits/{fit}/confirm", copy=fit % 2)[0]

    for _ in range(10):
        rim = record(ann)
        rivals = [propose(bo, rim, record(bo)) for _ in range(8)]
        with ThreadPoolExecutor(8) as pool:
            statuses = sorted(pool.map(confirm, rivals))
        assert statuses == [200] + [409] * 7, statuses

    shared = succeed(ann, "GET", f"/objects?shared=true&holder_id={account_id(ann)}")["items"]
    assert [item["fragment_count"] for item in shared] == [2] * 10, shared


def tokens_issued_at_once_are_all_on_record():
    before = succeed(OFFICER, "GET", "/token_issues")["items"]
    new = {"name": "flo", "role": "searcher"}
    accounts = [succeed(OFFICER, "POST", "/accounts", new)["id"] for _ in range(80)]
    with ThreadPoolExecutor(8) as pool:
        list(pool.map(lambda id: succeed(OFFICER, "POST", f"/accounts/{id}/token", copy=id % 2), accounts))

    added = succeed(OFFICER, "GET", "/token_issues")["items"][len(before) :]
    assert sorted(item["account_id"] for item in added) == accounts, added


def an_officer_who_keeps_issuing_tokens_is_shut_out_promptly():
    new = {"name": "gus", "role": "officer"}
    rogue, *others = [succeed(OFFICER, "POST", "/accounts", new)["id"] for _ in range(9)]

    def keep_issuing(token, account):
        while call(token, "POST", f"/accounts/{account}/token", copy=account % 2)[0] != 401:
            assert time.monotonic() < deadline

    for _ in range(10):
        token = succeed(OFFICER, "POST", f"/accounts/{rogue}/token")["token"]
        deadline = time.monotonic() + 30
        with ThreadPoolExecutor(8) as pool:
            issuers = pool.map(keep_issuing, [token] * 8, others)
            time.sleep(0.1)
            succeed_within(2, OFFICER, "POST", f"/accounts/{rogue}/token")
            list(issuers)


def a_page_of_the_largest_fragments_is_listed():
    cy = add_searcher("🏺" * 200)
    largest = {
        "description": "🏺" * 2000,
        "attribution": {"materials": ["flint"], "earliest_year": -1_000_000, "latest_year": 9999},
        "edge_count": 1000,
        "find_spot": {"place": "🌊" * 500, "is_public": False},
    }
    for _ in range(100):
        record(cy, **largest)

    page = succeed(cy, "GET", f"/fragments?holder_id={account_id(cy)}")["items"]
    assert [{field: item[field] for field in largest} for item in page] == [largest] * 100


def a_large_ring_is_joined_and_cut_in_half():
    di = add_searcher("di")
    ring = [record(di) for _ in range(LARGE_OBJECT_SIZE)]
    fits = [propose(di, ring[at - 1], ring[at]) for at in range(len(ring))]
    half = len(ring) // 2

    def size_of(object_id):
        return succeed(di, "GET", f"/objects/{object_id}")["fragment_count"]

    # Join pairs, then pairs of pairs and so on, and close the ring last.
    for at in sorted(range(1, len(ring)), key=lambda at: at & -at) + [0]:
        succeed(OFFICER, "POST", f"/fits/{fits[at]}/confirm", copy=at % 2)

    succeed(OFFICER, "POST", f"/fits/{fits[0]}/withdraw")
    assert size_of(ring[0]) == len(ring)
    succeed(OFFICER, "POST", f"/fits/{fits[half]}/withdraw")
    assert size_of(ring[0]) == size_of(ring[half]) == half


with running(copies=2):
    only_one_rival_gets_an_edge()
    tokens_issued_at_once_are_all_on_record()
    an_officer_who_keeps_issuing_tokens_is_shut_out_promptly()
    a_page_of_the_largest_fragments_is_listed()
    a_large_ring_is_joined_and_cut_in_half()
