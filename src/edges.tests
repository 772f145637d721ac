import keys
import tasks
import server/scenarios { anonymous }
import ./scene { officer, with_server }

with scenarios
with Keys, keys.KeyChecks = scene.fake_keys()

test "any account sees a fragment's edges in order, with their confirmed partners" {
  with_server(() => {
    (ann, cy) = (scene.add_searcher("ann"), scene.add_account("cy", "searcher"))
    for _ in 0..3 { _ = scene.record(ann) }
    _ = scene.join(ann, (2, 3), (1, 4))
    _ = scene.join(ann, (2, 1), (3, 2))
    _ = scene.propose(ann, (2, 2), (3, 1))
    _ = scene.withdraw(officer(), scene.join(ann, (2, 4), (1, 1)))
    expect cy.get("/fragments/2/edges").json_at("items")
      == `[{"edge":1,"partner":{"fragment_id":3,"edge":2}},{"edge":2},`
        + `{"edge":3,"partner":{"fragment_id":1,"edge":4}},{"edge":4}]`
    expect cy.get("/fragments/4/edges").status() == 404
    expect anonymous().get("/fragments/2/edges").status() == 401
  })
}

test "a fragment's edges are paged" {
  with_server(() => {
    ann = scene.add_searcher("ann")
    _ = scene.record(ann, edge_count: 1000)
    pages = scene.pages(ann, "/fragments/1/edges")
    expect pages.size == 10
    expect pages.flat_map(page => scene.ids(page, "edge")) == List.filled_by(1000, at => at + 1)
    expect scene.ids(ann.get("/fragments/1/edges?limit=2"), "edge") == [1, 2]
    for query in ["limit=0", "after=2"] {
      expect ann.get("/fragments/1/edges?{query}").status() == 400
    }
  })
}

fn edges_of(id: Int) -> Text { officer().get("/fragments/{id}/edges").json_at("items") }

test "an edge's holder or an officer records, replaces and removes its measurement" {
  is_officer = each(false, true)
  with_server(() => {
    ann = scene.add_searcher("ann")
    for _ in 0..2 { _ = scene.record(ann, edge_count: 2) }
    caller = if is_officer { officer() } else { ann }
    for edge in [(1, 1), (1, 2), (2, 1)] {
      expect scene.measure(caller, edge, 40, 6).status() == 204
    }

    expect scene.measure(caller, (1, 1), 2000, 1).status() == 204
    expect edges_of(1)
      == `[{"edge":1,"length_mm":2000,"thickness_mm":1},{"edge":2,"length_mm":40,"thickness_mm":6}]`

    for _ in 0..2 { expect caller.delete("/fragments/1/edges/1").status() == 204 }
    expect edges_of(1) == `[{"edge":1},{"edge":2,"length_mm":40,"thickness_mm":6}]`
    expect edges_of(2) == `[{"edge":1,"length_mm":40,"thickness_mm":6},{"edge":2}]`
  })
}

test "nobody else changes a measurement, even if their piece is fitted to that edge" {
  with_server(() => {
    (ann, bo) = (scene.add_searcher("ann"), scene.add_searcher("bo"))
    _ = scene.join(bo, (scene.record(ann), 1), (scene.record(bo), 1))
    expect scene.measure(ann, (1, 1), 40, 6).status() == 204
    before = edges_of(1)
    for edge in 1..=2 {
      expect scene.measure(bo, (1, edge), 41, 7).status() == 404
      expect bo.delete("/fragments/1/edges/{edge}").status() == 404
    }

    expect edges_of(1) == before
  })
}

test "a measurement needs an edge that exists, and two whole numbers from 1 to 2,000" {
  with_server(() => {
    ann = scene.add_searcher("ann")
    _ = scene.record(ann, edge_count: 2)
    for caller in [ann, officer()] {
      for edge in [(1, 3), (1, 0), (1, -1), (1, Int.max_value()), (2, 1)] {
        expect scene.measure(caller, edge, 40, 6).status() == 404
        expect caller.delete("/fragments/{edge.0}/edges/{edge.1}").status() == 404
      }
    }

    good = `{"length_mm":40,"thickness_mm":6}`
    for bad in ["0", "2.5", "2001", "null", `"7"`] {
      for number in ["40", "6"] {
        expect ann.put("/fragments/1/edges/1", good.replace(number, bad)).status() == 400
      }
    }

    for body in [`{"length_mm":40}`, `{"thickness_mm":6}`] {
      expect ann.put("/fragments/1/edges/1", body).status() == 400
    }

    expect edges_of(1) == `[{"edge":1},{"edge":2}]`
  })
}

test "a measurement that's out of range gets 400, even where a good one would get 404" {
  with_server(() => {
    (ann, bo) = scene.record_matching_stoneware()
    for (caller, edge) in [(bo, (1, 1)), (ann, (1, 5)), (ann, (99, 1))] {
      expect scene.measure(caller, edge, 2001, 6).status() == 400
      expect scene.measure(caller, edge, 2000, 6).status() == 404
    }
  })
}

test "when an edge is first measured by several callers at once, one measurement is kept whole" {
  with_server(() => {
    ann = scene.add_searcher("ann")
    _ = scene.record(ann)
    callers = [ann, officer(), ann]
    statuses = simulate(only: [], () => {
      tasks.map_index(3, at => scene.measure(callers[at], (1, 1), 40 + at, 6 + at).status())
    })

    expect statuses == [204, 204, 204]
    edges = ann.get("/fragments/1/edges")
    kept = (edges.int_at("items.0.length_mm"), edges.int_at("items.0.thickness_mm"))
    expect [(40, 6), (41, 7), (42, 8)].has(kept)
  })
}
