// The server library ignores a name in the query that a route doesn't take, so a mistyped filter
// would get the whole stock.
import error
import url
import server/http

// The names that a route takes in its query.
pub trait Names { const names: [Str] }

// A handler that takes one of these refuses any other name. Put it before the inputs that read the
// query, so that the error is about the name even if a value is wrong too.
pub type Only<T> {}

pub Only<T: Names> is http.Input {
  source = :query

  fn read(request: http.Request, _name: Str) -> Only<T> {
    for param in url.parse_query(request.target().cut('?').1 else "") {
      if not T.names.has(param.name) {
        refusal = error.bad_request("this route takes no such name", code: "unknown_name")
        fail error.with_field(refusal, param.name)
      }
    }

    Only<T> {}
  }
}
