// The steps from an address as it's typed to its outline and its id, in order. Stored ids and
// removals depend on every step, so read older_addresses.stet before you change one.
import json { Json }
import ./address_words { mark_breaks, split_with_breaks }
import ./ids
import ./outlines { Outline }
import ./street_words

// An address's parts, with its street in one piece.
pub data Wording {
  recipient: Text,
  street: Text,
  city: Text,
  region: Text,
  postal_code: Text,
  country: Text,
}

// ## 1. Standardizing the text

pub fn Wording.standardized(self) -> Wording {
  Wording {
    recipient: with_plain_punctuation(@recipient),
    street: street_words.shorten_beside_punctuation(with_plain_punctuation(@street)),
    city: with_plain_punctuation(@city),
    region: with_plain_punctuation(@region),
    postal_code: with_plain_punctuation(@postal_code),
    country: @country,
  }
}

fn with_plain_punctuation(text: Str) -> Text {
  var plain = ""
  for c in text.chars {
    plain.push_char(match c {
      '\u{2010}'..='\u{2015}' => '-'
      '\u{2018}' | '\u{2019}' => '\''
      else => c
    })
  }

  plain
}

// ## 2. Outlining it

// Splits each part into words, shortens the street's, and marks which breaks are optional.
pub fn Wording.outline(self) -> Outline {
  var street = split_with_breaks(@street)
  for edit word in street { street_words.shorten_whole(edit word.text) }

  parts = [
    mark_breaks(split_with_breaks(@recipient)),
    mark_breaks(street),
    mark_breaks(split_with_breaks(@city)),
    mark_breaks(split_with_breaks(@region)),
    @bare_postal_code(),
    @country.upper_ascii(),
  ]
  Outline(parts.join(","))
}

fn Wording.bare_postal_code(self) -> Text {
  address_words.split(@postal_code).join("").replace("-", "")
}

// ## 3. Naming it

pub fn Wording.id(self) -> Text { @id_by(address_words.split_joining_initials) }

// An id is a hash of this as JSON, so its fields' names and order count.
data IdParts is Json {
  recipient: List<Text>,
  street: List<Text>,
  city: List<Text>,
  region: List<Text>,
  postal_code: Text,
  country: Text,
}

pub fn Wording.id_by(self, split: fn(Str) -> List<Text>) -> Text {
  var street = split(@street)
  for edit word in street { street_words.shorten_whole(edit word) }

  parts = IdParts {
    recipient: split(@recipient),
    street,
    city: split(@city),
    region: split(@region),
    postal_code: @bare_postal_code(),
    country: @country.upper_ascii(),
  }

  ids.digest(json.encode(parts))
}
