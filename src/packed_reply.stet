// The form in which `retry.write` has the store keep a long reply. Kept replies stay in memory for
// a day, so they're compressed. They also outlast an upgrade, so the next release has to read this
// form.
import gzip
import server/http { Response }

// The store keeps a reply of this size even when memory is half full.
const max_short_size = 2_000

// The store keeps no longer reply than this, and ours are under a tenth of it.
const max_size = 1 << 20

const packed_type = "application/octet-stream"

pub fn pack(take reply: Response) -> Response {
  body = reply.bytes() else panic("a reply that's kept has no token")
  if body.size <= max_short_size { return reply }
  zipped = gzip.compress(body)

  // The length comes first, so that `unpack` can tell the compressed body from any padding.
  var packed = List<u8>()
  packed.put_be32(u32(zipped.size))
  packed.extend(zipped)

  // A long reply mustn't pass for a short one, or it would take scarce memory from new bookings.
  packed.grow_to(max_short_size + 1, 0)
  http.bytes(reply.status, packed_type, packed)
}

// Refusals and short replies aren't packed, and nor are those that earlier releases kept.
pub fn unpack(take reply: Response) -> Response {
  if reply.get_header("content-type") != packed_type { return reply }
  whole = http.json(reply.status, json_in(reply) else panic("a packed reply is damaged"))
  if reply.is_repeat { whole.as_repeat() } else { whole }
}

fn json_in(reply: Response) -> Text? {
  packed = try reply.bytes()
  zipped = try packed.slice(4, 4 + Int(try packed.be32(0)))
  body = gzip.decompress(zipped, max_output: max_size) catch _ { return none }
  body.into_text()
}
