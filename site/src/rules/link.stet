// A score as text that can go after the # of an address.
import codec
import json
import ./score { Score }

pub const prefix = "clock="

pub fn write(score: Score) -> Text { prefix + codec.base64_url(json.encode(score)) }

pub fn read(fragment: Str) -> Score? {
  bytes = try codec.from_base64_exact(try fragment.strip_prefix(prefix), codec.base64_url_safe)
  json.try_decode<Score>(try bytes.utf8())
}
