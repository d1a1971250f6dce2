// Refusals whose JSON has a field of ours, which the library's errors have no room for.
import error
import json { Json }
import server/http

const body_name: Str = "refusal body"

// Returns the refusal with `shown` as its `error`, and with one more field. Its own message is the
// one that may be logged, so it has no name or figure in it. A caller only gets that one if their
// request has timed out or been canceled, since the library then skips `respond`.
pub fn with_extra_field<T: Json>(
  take refusal: error.Error,
  shown: Str,
  field: Str,
  value: T,
) -> error.Error {
  body = json.object().text("error", shown).text("code", refusal.client_code()).put(field, value)
  error.with_attachment(refusal, body_name, body.finish().into_bytes())
}

// Pass this to `with_errors`, around each route that makes such a refusal.
pub fn respond(_: http.Request, failure: error.Error) -> http.Response {
  (_, body) = failure.attachments().first_where(((name, _)) => name == body_name) else fail failure
  http.json(failure.status, body.utf8() else panic("it was written as JSON"))
}
