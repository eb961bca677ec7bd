// Writes that may be sent again under an `Idempotency-Key`. The store keeps the reply of one that
// succeeds for a day, and gives it to a retry.
import server/http { Request, Response }
import server/saved_state { Author }
import ./packed_reply
import ./state { database, State }

// A key that can't be read counts too, and is left for a write to refuse.
pub fn has_key(request: Request) -> Bool {
  (request.header("idempotency-key") is not none) catch _ { true }
}

// Does what `database.write` does, but a long reply is kept packed. So `change` has to reply with
// JSON, or with nothing.
pub fn write(
  request: Request,
  by: any Author,
  change: saved_state.Edit<State, Response>,
) -> Response {
  kept = database.write(request, by, (state, tx) => {
    reply = change(edit state, edit tx)
    is_refusal = reply.status >= 400  // which the store doesn't keep
    if is_refusal { reply } else { packed_reply.pack(reply) }
  })

  packed_reply.unpack(kept)
}

// Returns the kept reply if this request is a retry. A write that rolls back and refuses leaves the
// key unused, and the request free to make another.
pub fn first_reply(request: Request, by: any Author) -> Response? {
  if not has_key(request) { return none }
  reply = write(request, by, (_, tx) => {
    tx.rollback()
    http.empty(404)
  })

  if reply.is_repeat { reply } else { none }
}
