// The routes that show objects.
import error
import server/db { Page }
import server/http
import server/owned
import server/verbs { Verbs }
import ./access { Bearer, User }
import ./objects { Object }

pub fn add_routes(edit router: http.Router<Bearer>) {
  router.read("GET /objects", list_objects)
  router.read("GET /objects/:id", show_object)
}

// An object is shared if several people hold its pieces.
data Filter is http.Query { shared: Bool? = none, holder_id: Int? = none }

fn list_objects(_: User, filter: Filter, paging: owned.Wanted<100>) -> Page<Object> {
  var rows = access.objects()
  if filter.shared is some(shared) {
    rows = rows.where("(cardinality(holder_ids) > 1) = {shared}")
  }

  if filter.holder_id is some(id) { rows = rows.where("{id} = any(holder_ids)") }
  db.page<Object>(rows, "id", paging.page())
}

fn show_object(_: User, id: Int) -> Object { error.found(db.find<Object>(access.objects(), id)) }
