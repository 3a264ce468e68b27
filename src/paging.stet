// Every list is sent a page at a time, and only in answer to a query that it has understood.
import error
import format
import json { Json }
import url
import server/http { Request }

pub type PageSize = Int where 1 <= it <= 200

pub data Paging { cursor: Text = "", limit: PageSize = 50 }
pub Paging is http.Query

// `next` is the cursor of the following page, or null on the last.
pub type Page<T> { items: List<T>, next: Text? }
pub Page<T: Json> is Json { writes_null = true }

// It takes one of these to make a page, so a new list can't forget to check its query.
pub check CheckedQuery {}

// Refuses a query that has any name but those of the record that it was read into. The library
// ignores such a name, so a mistyped filter would look as if it had been applied.
pub fn CheckedQuery.new<Q: http.Query>(request: Request, _read_as: Q) -> CheckedQuery {
  (_, query) = request.target().cut('?')
  for param in url.parse_query(query else "") {
    if not query_names<Q>.has(param.name) {
      fail error.with_field(
        error.bad_request("isn't a query name that this list takes"),
        param.name,
      )
    }
  }

  CheckedQuery {}
}

const query_names<Q: http.Query>: List<Str> = format.names_of<Q, http.InQuery>()

pub fn CheckedQuery.page<T>(self, take items: List<T>, take next: Text?) -> Page<T> {
  Page { items, next }
}
