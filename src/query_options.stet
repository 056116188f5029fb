// Refuses a query option that its route doesn't take. The library would ignore it, and so do more
// than was asked.
import error
import url
import server/http
import ./access { Bearer }

// A route takes none until it's listed here. These are the fields of its handler's `http.Query`s.
fn options_of(pattern: Str, writes: Bool) -> List<Text> {
  if writes { return [] }
  match pattern {
    "/accounts" | "/people" | "/leave" | "/contracts/:id/seats" | "/reviews" => ["after", "limit"]
    "/reviews/:id/people" => ["after", "limit", "team", "overlapping"]
    "/reviews/:id/savings" => ["counting"]
    else => []
  }
}

// Every request but a health check comes through this, on the way to its route.
pub data Checked {}

pub Checked is http.Order<Bearer> {
  fn answer(
    self,
    edit arrived: http.Arrived<Bearer>,
    steps: http.OrderSteps<Bearer>,
  ) -> http.Response {
    arrived.require_path()
    route = arrived.require_route()
    taken = options_of(arrived.pattern(route), route.writes)
    sent = url.parse_query(arrived.request().target().cut('?').1 else "")
    if sent.first_where(option => not taken.has(option.name)) is some(unknown) {
      arrived.require_caller()  // A stranger gets 401, whatever they ask for.
      fail error.with_field(error.bad_request("this route has no such query option"), unknown.name)
    }

    arrived.run(steps, route)
  }
}
