#!/usr/bin/env python3
"""Checks and times an edge's candidates, and searches by place, among 50,000 fragments. It needs psql."""
import time

from service import OFFICER, account_id, add_searcher, run_sql, run_sql_without_rules, running, succeed

FRAGMENT_COUNT = 50_000


def fill_register(holder):
    """Adds fragments of four edges that all agree, numbered from 1.

    Nearly every edge is measured. The first 20,000 fragments are joined in pairs by edge 4, and the
    very first edge has had a fit with edges 1 and 2 of each of the first 45,000 rejected.
    Each place has 500 characters. Every third ends in Queenhithe, and every second is public.
    """
    run_sql_without_rules(f"""
        create temporary table added as
          select at, 1 + at as id, at < 20000 as is_paired, at < 20000 and at % 2 = 1 as is_second
          from generate_series(0, {FRAGMENT_COUNT - 1}) at;
        insert into object
          select id, array['amber'], 0, 9, 1 + is_paired::int, array[{holder}] from added
          where not is_second;
        insert into fragment
          select id, id - is_second::int, {holder}, repeat(md5(at::text), 50), array['amber'], 0, 9, 4
          from added;
        insert into find_spot
          select id, lpad(case when id % 3 = 0 then 'Queenhithe' else 'Bankside' end, 500, md5(at::text)),
            id % 2 = 0
          from added;
        insert into measurement
          select id, edge, 1 + (at * 4 + edge) * 7 % 1999, 1 + at % 9
          from added, generate_series(1, 4) edge where edge <> 3 or at % 200 <> 0;
        insert into fit (first_fragment_id, first_edge, second_fragment_id, second_edge, status, proposed_by)
          select id - 1, 4, id, 4, 'confirmed', {holder} from added where is_second
          union all
          select 1, 1, id, edge, 'rejected', {holder} from added, generate_series(1, 2) edge
          where at between 1 and 44999
        """)


def expected_candidates(asked, within_mm):
    """The candidates for one of the first fragment's edges, in the register that fill_register made."""

    def measurement(at, edge):
        return None if edge == 3 and at % 200 == 0 else (1 + (at * 4 + edge) * 7 % 1999, 1 + at % 9)

    compared, others = [], []
    for at in range(1, FRAGMENT_COUNT):
        for edge in range(1, 5):
            if (edge == 4 and at < 20000) or (asked == 1 and edge <= 2 and at < 45000):
                continue
            mine, theirs = measurement(0, asked), measurement(at, edge)
            if not (mine and theirs):
                others.append((None, 1 + at, edge))
            elif (gap := abs(mine[0] - theirs[0]) + abs(mine[1] - theirs[1])) <= within_mm:
                compared.append((gap, 1 + at, edge))
    return sorted(compared) + others


def get_within_a_second(path, token=OFFICER):
    # The machine may be busy with other tests, so one quick answer is enough.
    for _ in range(5):
        began = time.monotonic()
        page = succeed(token, "GET", path)
        if (seconds := time.monotonic() - began) < 1:
            return page
    raise AssertionError(f"{path} took {seconds:.1f} s")


def first_items(path, most_pages, token=OFFICER):
    pages = [get_within_a_second(path, token)]
    while pages[-1].get("next") and len(pages) < most_pages:
        pages.append(get_within_a_second(f"{path}&after={pages[-1]['next']}", token))
    return [item for page in pages for item in page["items"]]


def as_candidate(item):
    return item.get("difference_mm"), item["fragment_id"], item["edge"]


def candidates_come_quickly():
    def compare(asked, within_mm, most_pages):
        path = f"/fragments/1/edges/{asked}/candidates?within_mm={within_mm}"
        listed = list(map(as_candidate, first_items(path, most_pages)))
        assert listed == expected_candidates(asked, within_mm)[: 100 * most_pages], path

    compare(asked=1, within_mm=4000, most_pages=2)
    compare(asked=2, within_mm=5, most_pages=10)  # This reaches the unmeasured edges and the end.
    compare(asked=3, within_mm=5, most_pages=2)
    assert len(get_within_a_second("/fragments/1/edges")["items"]) == 4


def searches_by_place_come_quickly(token, sees_private_spots):
    found = [id for id in range(3, FRAGMENT_COUNT + 1, 3) if sees_private_spots or id % 2 == 0]
    fragments = first_items("/fragments?place=queenhithe", 2, token)
    assert [item["id"] for item in fragments] == found[:200]

    path, found = "/fragments/1/edges/1/candidates?within_mm=4000", set(found)
    listed = list(map(as_candidate, first_items(f"{path}&place=queenhithe", 2, token)))
    assert listed == [one for one in expected_candidates(1, 4000) if one[1] in found][:200]

    # These have to read every spot to its end.
    assert first_items("/fragments?place=deptford", 1, token) == []
    assert first_items(f"{path}&place=deptford", 1, token) == []


with running(copies=1):
    holder, outsider = add_searcher("ed"), add_searcher("fay")
    fill_register(account_id(holder))

    # Postgres plans differently before and after it has looked at the new rows.
    for statements in ["", "analyze object, fragment, find_spot, measurement, fit"]:
        run_sql(statements)
        candidates_come_quickly()
        for token in [OFFICER, holder, outsider]:
            searches_by_place_come_quickly(token, sees_private_spots=token != outsider)
