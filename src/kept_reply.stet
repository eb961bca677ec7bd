// The store keeps a write's reply in memory for a day, in case it's retried. So that long replies
// don't fill that memory, a write returns its reply packed, and its handler then unpacks it.
import gzip
import server/http { Request, Response }

// The store keeps a reply of this size even when memory is half full.
const max_short_size = 2_000

// The store keeps no longer reply than this, and ours are under a tenth of it.
const max_size = 1 << 20

const packed_type = "application/octet-stream"

// A key that can't be read counts too, and is left for a write to refuse.
pub fn has_key(request: Request) -> Bool {
  (request.header("idempotency-key") is not none) catch _ { true }
}

pub fn pack(take reply: Response) -> Response {
  body = reply.bytes() else panic("a reply that's kept has no token")
  if body.size <= max_short_size { return reply }
  zipped = gzip.compress(body)
  var packed = List<u8>()
  packed.put_be32(u32(zipped.size))
  packed.extend(zipped)

  // A long reply mustn't pass for a short one, or it would take scarce memory from new bookings.
  packed.grow_to(max_short_size + 1, 0)
  http.bytes(reply.status, packed_type, packed)
}

// Refusals and short replies aren't packed, and nor are those that earlier releases kept.
pub fn unpack(take reply: Response) -> Response {
  if reply.get_header("content-type") != packed_type { return reply }
  whole = http.json(reply.status, json_in(reply) else panic("a packed reply is damaged"))
  if reply.is_repeat { whole.as_repeat() } else { whole }
}

fn json_in(reply: Response) -> Text? {
  packed = try reply.bytes()
  zipped = try packed.slice(4, 4 + Int(try packed.be32(0)))
  body = gzip.decompress(zipped, max_output: max_size) catch _ { return none }
  body.into_text()
}
