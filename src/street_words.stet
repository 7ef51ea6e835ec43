// Shortens words such as Street and Suite, which is done in two passes: beside punctuation as an
// address is standardized, and then for each whole word.
//
// One pass would read better, but stored ids and removals need both. Older ones were made by the
// second alone (older_addresses.stet). And it still finds a few words that the first doesn't, such
// as the Lane in "X-A L A N E".
import unicode
import ./address_words { phrase_ends }

// ## Beside punctuation

// Shortens the words in "(Suite 4)" or "(D.R.I.V.E.)".
pub fn shorten_beside_punctuation(street: Str) -> Text {
  street.split_in(phrase_ends).map(shorten_in_phrase).join(",")
}

fn shorten_in_phrase(phrase: Str) -> Text {
  may_have_one = phrase.bytes.any(byte => byte.is_letter()) and phrase.chars.any(is_punctuation)
  if not may_have_one { return phrase }

  // "(suite" is one word, since punctuation counts in an address. So the words are split further.
  marked = address_words.mark_breaks(address_words.split_with_breaks(phrase))
  var shortened = "", rest = marked[..]
  while not rest.is_empty() {
    (piece, after) = unicode.split_prefix_where(rest, c => c != ' ' and not is_punctuation(c))
    (gap, next) = unicode.split_prefix_where(after, c => c == ' ' or is_punctuation(c))
    if abbreviation(piece.replace(".", "")) is some(short) {
      shortened.add(short)
      if piece.ends_with(".") { shortened.add(".") }
    } else {
      shortened.add(piece)
    }

    shortened.add(gap)
    rest = next
  }

  // `marked` has lost the phrase's case and spacing. Keeping those lets a merge see that
  // standardizing changed nothing, and so not outline the address again for older removals.
  if shortened == marked { phrase } else { shortened }
}

// A period is a break, which may be inside a run of initials.
fn is_punctuation(c: Char) -> Bool { c != '.' and unicode.is_punctuation_or_symbol(c) }

// ## Whole words

// `word` is in lower case, and may be a run of initials such as "d.r.i.v.e".
pub fn shorten_whole(edit word: Text) {
  if abbreviation(word.replace(".", "")) is some(short) { word = short }
}

// The points of the compass aren't here, since a town can have both E Street and East Street.
table abbreviation(word: Str) -> Str? {
  "apartment" => "apt"
  "avenue"    => "ave"
  "boulevard" => "blvd"
  "court"     => "ct"
  "drive"     => "dr"
  "lane"      => "ln"
  "road"      => "rd"
  "street"    => "st"
  "suite"     => "ste"
  else        => none
}
