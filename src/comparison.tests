// Keeps the running server beside the plain register in model.tests, and checks that they agree.
import json { Json }
import server/scenarios { Reply, TestClient }
import ./histories { finds }
import ./model { Action, Attribution, Find, Object, Outcome, Register }
import ./scene { officer }

pub type Comparison {
  clients: List<TestClient>,
  pub register: Register,
  fit_ids: List<Int> = [],  // The server's numbers for the model's fits, which may have gaps.
}

pub fn Comparison.new(recorded: [Find] = finds) -> Comparison {
  var clients: List<TestClient> = [officer()]
  for Find { holder_id, attribution, .. } in recorded {
    if holder_id > clients.size { clients.push(scene.add_searcher("searcher {holder_id}")) }
    Attribution { materials, earliest_year, latest_year } = attribution
    _ = scene.record(
      clients[holder_id - 1],
      materials.map(name => name[..]),
      earliest_year,
      latest_year,
    )
  }

  Comparison { clients, register: Register { finds: recorded } }
}

pub fn Comparison.send(self, caller: Int, action: Action) -> Reply {
  client = @clients[caller - 1]
  match action {
    :propose(edges) => scene.propose(client, edges.one, edges.other)
    :decide(id, decision) => client.post("/fits/{@fit_ids[id - 1]}/{decision}", "")
    :correct(id, attribution) =>
      client.patch("/fragments/{id}", json.object().put("attribution", attribution).finish())
    :measure(side, some(new)) => scene.measure(client, side, new.length_mm, new.thickness_mm)
    :measure(side, none) => client.delete("/fragments/{side.0}/edges/{side.1}")
  }
}

// Takes the action on both, which have to give the same answer.
pub fn Comparison.act(edit self, caller: Int, action: Action) -> Outcome {
  reply = @send(caller, action)
  outcome = @register.apply(caller, action)
  expect reply.status() == outcome.status
  if outcome.status is 403 | 409 { expect reply.text_at("code") == outcome.name }
  if outcome == :created { @fit_ids.push(reply.int_at("id")) }
  outcome
}

fn items<T: Json + Owned>(page: Reply) -> List<T> { json.decode<List<T>>(page.json_at("items")) }

// The order of an object's holders is no part of the rules.
fn listed_objects(query: Str) -> List<Object> {
  var objects = items<Object>(officer().get("/objects{query}"))
  for edit object in objects { object.holder_ids.sort() }
  objects
}

data ListedFragment is Json { attribution: Attribution }
data ListedFit is Json { status: model.Status }

pub fn Comparison.expect_same_state(self) {
  objects = @register.objects()
  expect listed_objects("") == objects
  expect listed_objects("?shared=true") == objects.filter(object => object.holder_ids.size > 1)
  expect listed_objects("?shared=false") == objects.filter(object => object.holder_ids.size == 1)
  expect listed_objects("?holder_id=3") == objects.filter(object => object.holder_ids.has(3))

  fragments = officer().get("/fragments")
  expect scene.ids(fragments, "holder_id") == @register.finds.map(one => one.holder_id)
  expect items<ListedFragment>(fragments).map(one => one.attribution)
    == @register.finds.map(one => one.attribution)
  expect scene.ids(fragments, "object_id")
    == List.filled_by(@register.finds.size, at => @register.joined_to(at + 1)[0])
  expect items<ListedFit>(officer().get("/fits")).map(fit => fit.status)
    == @register.fits.map(fit => fit.status)
}

// Returns the edges that the server offers for this one.
pub fn Comparison.expect_same_candidates(
  self,
  side: (Int, Int),
  within_mm: Int,
  limit: Int,
) -> List<(Int, Int)> {
  path = "{scene.candidates_path(side)}?within_mm={within_mm}&limit={limit}"
  if @register.partner_of(side) is not none {
    expect officer().get(path).text_at("code") == "edge_taken"
    return []
  }

  listed = scene.pages(officer(), path).flat_map(page => items<model.Candidate>(page))
  expect listed == @register.candidates(side, within_mm)
  listed.map(candidate => (candidate.fragment_id, candidate.edge))
}

pub fn Comparison.expect_same_edges(self, id: Int) {
  expect items<model.ListedEdge>(officer().get("/fragments/{id}/edges")) == @register.edges_of(id)
}

// If your edge is offered for mine, mine is offered for yours.
pub fn Comparison.expect_mutual_offers(self, within_mm: Int) {
  offers = @register.sides().flat_map(side => {
    @expect_same_candidates(side, within_mm, 100).map(other => (side, other))
  })

  expect offers.all(((mine, yours)) => offers.has((yours, mine)))
}

pub fn Comparison.set_spot(edit self, id: Int, spot: model.Spot) {
  holder = @clients[finds[id - 1].holder_id - 1]
  expect scene.set_spot(holder, id, spot.place, spot.is_public).status() == 204
  @register.finds[id - 1].spot = spot
}

// The list has to keep just the items that the model finds, byte for byte and in the same order.
pub fn Comparison.expect_narrowed(
  self,
  caller: Int,
  path: Str,
  id_field: Str,
  text: Str,
  limit: Int,
) {
  client = @clients[caller - 1]
  whole = client.get(path)
  kept = List
    .filled_by(whole.int_at("items.size"), at => at)
    .filter(at => @register.is_found_by(caller, text, whole.int_at("items.{at}.{id_field}")))
  pages = scene.pages(client, "{path}&place={text.percent_encode()}&limit={limit}")
  listed = pages.flat_map(page => {
    List.filled_by(page.int_at("items.size"), at => page.json_at("items.{at}"))
  })

  expect listed == kept.map(at => whole.json_at("items.{at}"))
}
