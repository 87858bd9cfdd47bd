// A table's text as it's carried in a link. It's in base64, or a screen reader that says the
// address would give the table away. It's quoted first, so that a link that's been cut short is
// noticed, and isn't taken for a smaller table.
import codec
import json

pub fn pack(source: Str) -> Text { codec.base64_url(json.quote(source)) }

pub fn unpack(packed: Str) -> Text? {
  bytes = try codec.from_base64_exact(packed, codec.base64_url_safe)
  json.try_decode<Text>(try bytes.utf8())
}

test "a link gives its text back, unless it's been cut short" (source: Text) {
  packed = pack(source)
  expect unpack(packed) == source
  for size in 0..packed.size { expect unpack(packed[..size]) is none }
}
