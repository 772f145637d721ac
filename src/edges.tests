import keys
import server/scenarios { anonymous }
import ./scene { officer, with_server }

with scenarios
with Keys, keys.KeyChecks = scene.fake_keys()

test "any account sees a fragment's edges in order, with their confirmed partners" {
  with_server(() => {
    (ann, cy) = (scene.add_searcher("ann"), scene.add_account("cy", "searcher"))
    for _ in 0..3 { _ = scene.record(ann) }
    _ = scene.join(ann, (2, 3), (1, 4))
    _ = scene.join(ann, (2, 1), (3, 2))
    _ = scene.propose(ann, (2, 2), (3, 1))
    _ = scene.withdraw(officer(), scene.join(ann, (2, 4), (1, 1)))
    expect cy.get("/fragments/2/edges").json_at("items")
      == `[{"edge":1,"partner":{"fragment_id":3,"edge":2}},{"edge":2},`
        + `{"edge":3,"partner":{"fragment_id":1,"edge":4}},{"edge":4}]`
    expect cy.get("/fragments/4/edges").status() == 404
    expect anonymous().get("/fragments/2/edges").status() == 401
  })
}

test "a fragment's edges are paged" {
  with_server(() => {
    ann = scene.add_searcher("ann")
    _ = scene.record(ann, edge_count: 1000)
    pages = scene.pages(ann, "/fragments/1/edges?")
    expect pages.size == 10
    expect pages.flat_map(page => scene.ids(page, "edge")) == List.filled_by(1000, at => at + 1)
    expect scene.ids(ann.get("/fragments/1/edges?limit=2"), "edge") == [1, 2]
    for query in ["limit=0", "after=2"] {
      expect ann.get("/fragments/1/edges?{query}").status() == 400
    }
  })
}
