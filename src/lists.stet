// The lists of people and suggestions that team leads work through.
import server/db { Page, Tx }
import server/http
import server/owned
import server/verbs { Verbs }
import ./access { ListReader }
import ./contracts
import ./findings { Holder }
import ./names { Name }
import ./people { Person }
import ./reviews

pub fn add_routes(edit router: access.Router) {
  router.with(findings.options, group => group.query("GET /reviews/:id/people", list_holders))
}

data Filter is http.Query { team: Name? = none, overlapping: Bool = false }

fn list_holders(
  reader: ListReader,
  edit tx: Tx,
  id: Int,
  filter: Filter,
  paging: owned.Wanted<200>,
) -> Page<Holder> {
  claim before findings.about(_, review, catalog, _) {
    reviews.find(_, id) returned review and contracts.all returned catalog
  }

  // The reply has just the findings for the page of people that this reader may see.
  claim before findings.about(_, _, _, people) {
    any visible_people(_, asking, _, _) returned page { asking == reader and people == page.items }
  }

  claim if succeeds { last findings.about returned found and result.items == found }

  review = reviews.find(edit tx, id)
  page = visible_people(edit tx, reader, filter, paging.page())
  catalog = contracts.all(edit tx)
  Page { items: findings.about(edit tx, review, catalog, page.items), next: page.next }
}

fn visible_people(
  edit tx: Tx,
  reader: ListReader,
  filter: Filter,
  wanted: db.PageRequest,
) -> Page<Person> {
  var rows = access.people_seen_by(reader)
  if filter.team is some(team) { rows = rows.where("team = {team}") }
  if filter.overlapping { rows = access.with_overlapping_seats(rows) }

  tx.page<Person>(rows, "id", wanted)
}
