#!/usr/bin/env python3
"""Checks that a fit is decided promptly while a holder keeps correcting one of its pieces."""
import itertools
import threading
from concurrent.futures import ThreadPoolExecutor

from service import OFFICER, add_searcher, call, joint, record, running, succeed_within


def description(count):
    return {"description": f"version {count}"}


def attribution(count):
    return {"attribution": {"latest_year": 1700 + count % 100}}


def decide_during_corrections(proposer, bo, correction, at_once, copy):
    rim, base = record(proposer), record(bo)
    counts, done = itertools.count(), threading.Event()

    def keep_correcting():
        statuses = set()
        while not done.is_set():
            statuses.add(call(bo, "PATCH", f"/fragments/{base}", correction(next(counts)), copy)[0])
        return statuses

    with ThreadPoolExecutor(at_once) as pool:
        correctors = [pool.submit(keep_correcting) for _ in range(at_once)]
        try:
            for _ in range(7):
                fit = succeed_within(2, proposer, "POST", "/fits", joint((rim, 1), (base, 1)))["id"]
                succeed_within(2, OFFICER, "POST", f"/fits/{fit}/confirm")
                succeed_within(2, OFFICER, "POST", f"/fits/{fit}/withdraw")
        finally:
            done.set()

    # While the object is shared, the attribution isn't his to change.
    may_be_refused = correction is attribution and proposer != bo
    statuses = set().union(*(corrector.result() for corrector in correctors))
    assert {200} <= statuses <= ({200, 403} if may_be_refused else {200}), statuses


with running(copies=2):
    ann, bo = add_searcher("ann"), add_searcher("bo")
    for correction, proposer in itertools.product([description, attribution], [ann, bo]):
        for at_once, copy in [(1, 0), (4, 0), (4, 1)]:
            decide_during_corrections(proposer, bo, correction, at_once, copy)
