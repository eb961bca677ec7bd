import codec
import json

type Copies = Int where 0 <= it <= 100

test "a reply unpacks as it was, is no longer for being packed, and stays long or short" (
  text: Text,
  copies: Copies,
) {
  body = json.quote(text.first_bytes(1_000).repeat(copies)).pad_end(each(0, 2_000, 2_001))
  packed = pack(http.json(201, body))
  size = (packed.bytes() else panic("it has a body")).size
  expect size <= body.size and (size > 2_000) == (body.size > 2_000)

  reply = unpack(packed)
  expect reply.status == 201 and reply.bytes() == body.bytes
  expect reply.get_header("content-type") == http.json(201, body).get_header("content-type")
}

test "a reply that an earlier release packed still unpacks" {
  kept =
    "0000002b1f8b08000000000000ff534a1c05a360148c8251300a46c1281805a360140c7aa004006c82208cba0b0000"
  var packed = codec.from_hex(kept) else panic("it's in hex")
  packed.grow_to(2_001, 0)
  reply = unpack(http.bytes(201, "application/octet-stream", packed))
  expect reply.bytes() == json.quote("a".repeat(3_000)).bytes
}
