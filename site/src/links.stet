// Packs a whole song into the part of a link that follows its "#", which is sent to no server.
import codec
import json
import ./song { Song }

pub fn to_fragment(shared: Song) -> Text { codec.base64_url(json.encode(shared)) }

pub fn from_fragment(fragment: Str) -> Song? {
  bytes = try codec.from_base64_exact(fragment, codec.base64_url_safe)
  json.try_decode<Song>(try bytes.utf8())
}

test "a link gives back its song" (shared: Song) {
  expect from_fragment(to_fragment(shared)) == shared
}
