// The replies to refusals that have details: a conflict, or the entry of a replan that's wrong.
import error
import json { Json }
import server/http
import ./timeline { Conflict }

data Refusal is Json { error: Text, code: Text, conflict: Conflict }

pub fn of_conflict(conflict: Conflict) -> error.Error {
  reason = conflict.problem.reason
  body = json.encode(Refusal { error: reason.message, code: reason.name, conflict })
  error.with_attachment(error.conflict(code: "{reason}"), "refusal", body.into_bytes())
}

data BadEntry is Json { error: Text, code: Text?, entry: Text }

// Says which of a replan's entries was refused. A failure of the server's own is left as it is.
pub fn blame_entry(take failure: error.Error, entry: Str) -> error.Error {
  if failure.status >= 500 { return failure }
  code: Text? = if failure.client_code().is_empty() { none } else { failure.client_code() }
  body = json.encode(BadEntry { error: failure.public_message(), code, entry })
  error.with_attachment(failure, "refusal", body.into_bytes())
}

// The library's usual reply to a failure, apart from those two, which have their details too.
pub fn error_reply(request: http.Request, failure: error.Error) -> http.Response {
  if failure.attachments() is [("refusal", body)] {
    return http.json(failure.status, body.utf8_lossy())
  }

  http.json_errors(request, failure)
}
