// An account's requests take turns, so that however many it sends and however slow they are, they
// hold only a few of the database's connections.
import error
import server/http
import server/slots
import ./access { Bearer }

// These are for one account on one copy of the server, which has 16 connections by default.
const max_running = 4
const max_wait = 10s

// A request that's waiting holds no connection, but thousands of them would fill the server.
const running_or_waiting = slots.Limit { name: "requests", max_per_key: 100 }

// A body is read before its request takes a turn, so this needs the server's limit on its size.
pub data ByAccount { max_body: Size }

pub ByAccount is http.Order<Bearer> {
  fn answer(
    self,
    edit arrived: http.Arrived<Bearer>,
    steps: http.OrderSteps<Bearer>,
  ) -> http.Response {
    arrived.require_path()
    route = arrived.require_route()
    caller = arrived.caller() else return arrived.run(steps, route)

    // A request mustn't hold a turn while its body trickles in, even after its token is replaced.
    // If the body is refused, `run` says so.
    arrived.read_body(steps, @max_body) catch _ {}

    in_turn("account {caller.id}", () => arrived.run(steps, route))
      else fail error.new(429, "you have sent too many requests at once", code: "too_many_at_once")
  }
}

// Returns none, without calling `f`, if too many are waiting or its turn doesn't come in time.
fn in_turn<E>(key: Str, f: fn() -> http.Response fails E) -> http.Response? fails E {
  try slots.try_run(running_or_waiting, key, () => {
    slots.run_when_free(key, () => max_running, max_wait, f)
  })
}
