// A brood, written as the part of an address that follows the #.
import codec
import json
import ./brood { Brood }

pub const prefix = "brood="

pub fn write(brood: Brood) -> Text { prefix + codec.base64_url(json.encode(brood)) }

pub fn parse(fragment: Str) -> Brood? {
  bytes = try codec.from_base64(try fragment.strip_prefix(prefix))
  json.try_decode<Brood>(try bytes.utf8())
}
