// What a personalization may be. It has no NUL, it has at most 200 characters as it's sent, and
// it's normalized before it's compared or stored.
import error
import unicode

// Case counts, since it would be engraved as it's typed. The spaces at the ends don't, and nor does
// how a keyboard encodes an accent.
pub fn normalize(sent: Str) -> Text { unicode.nfc(unicode.trim(sent)) }

const max_length = 200

// Normalizing can make a text longer, and a shopper has to be able to send back what's shown. So it
// may have any length if it `is_shown`, just as it was sent, on the line that's being edited.
pub fn check_length(sent: Str, is_shown: Bool) {
  if sent.char_count() <= max_length or is_shown { return }

  too_long = error.bad_request("must have at most {max_length} characters")
  fail error.with_field(too_long, "personalization")
}

// A swap reads its personalization as this, so a NUL gets 400 before any other refusal. Setting a
// line reads any text, so a NUL gets 400 last of all, when Postgres can't store it.
pub type WithoutNul = Text where not it.has(0), "can't have a NUL"
