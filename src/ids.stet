// A line, an address or a removal is named by a hash of what's in it, so it has one id in every
// cart. Ids are stored and given out, so what's hashed can't change.
import codec
import sha256

pub fn digest(text: Str) -> Text { codec.hex(sha256.sha256(text)[..16]) }
