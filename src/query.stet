// Checks that nothing in a request's query is dropped as it's read.
import error
import url
import server/http { Request }

fn raw_query(request: Request) -> Str { request.target().cut('?').1 else "" }

pub fn params_of(request: Request) -> List<url.Param> { url.parse_query(raw_query(request)) }

// The library skips a name that isn't one of a query's fields, which would hide a typing mistake.
pub fn refuse_unknown_names(request: Request, known: [Text]) {
  claim fails == any sent in params_of(request) { not known.has(sent.name) }

  if params_of(request).first_where(sent => not known.has(sent.name)) is some(unknown) {
    refusal = error.bad_request("this route takes no such name in its query", code: "unknown_name")
    fail error.with_field(refusal, unknown.name)
  }
}

// A query's bare + is a space, so at either end of a label it would be trimmed without a trace.
//
// To find one, this parses the query again with each + kept as a plus. That changes no & or =, so
// both parses have the same pairs in the same order. And a space and a plus are one byte each, so a
// value has the same size in both. Trimming stops at a plus but not at a space, so it leaves less
// of the usual value just if it took a bare + away.
pub fn refuse_trimmed_plus(request: Request) {
  as_pluses = url.parse_query(raw_query(request).replace("+", "%2B"))
  for at, sent in params_of(request) {
    if sent.name is "model" | "serial"
        and sent.value.trim().size < as_pluses[at].value.trim().size {
      refusal = error.bad_request(
        "a bare + is read as a space, so send a plus as %2B",
        code: "ambiguous_plus",
      )
      fail error.with_field(refusal, sent.name)
    }
  }
}
