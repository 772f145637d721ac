import keys
import server/scenarios
import ./scene { officer, with_server }

with scenarios
with Keys, keys.KeyChecks = scene.fake_keys()

test "a find spot is private until its holder says otherwise" {
  with_server(() => {
    (ann, bo) = (scene.add_searcher("ann"), scene.add_searcher("bo"))
    _ = scene.record(ann)
    paths = ["/fragments", "/fragments/1"]
    expect paths.all(path => ann.get(path).contains("Queenhithe"))
    expect paths.all(path => officer().get(path).contains("Queenhithe"))
    expect not paths.any(path => bo.get(path).contains("find_spot"))

    published = `{"place":"Bankside","is_public":true}`
    expect bo.put("/fragments/1/find_spot", published).status() == 404
    expect officer().put("/fragments/1/find_spot", published).status() == 404
    expect ann.put("/fragments/1/find_spot", published).status() == 204
    expect paths.all(path => bo.get(path).contains("Bankside"))
  })
}

test "a searcher can hide a find spot after their licence has ended" {
  with_server(() => {
    (ann, bo) = (scene.add_searcher("ann"), scene.add_searcher("bo"))
    _ = scene.record(ann)
    expect ann.put("/fragments/1/find_spot", `{"place":"Bankside","is_public":true}`).status()
      == 204
    _ = scene.set_licence(2, "2020-01-01")
    expect ann.put("/fragments/1/find_spot", `{"place":"Bankside"}`).status() == 204
    expect not bo.get("/fragments/1").contains("Bankside")
  })
}
