// Splits a part of an address into words, and finds the initials among them. Stored ids and
// removals depend on all of this (older_addresses.stet).
import unicode

// Case is folded. Hyphens and slashes stay in their words, since 12-3, 12/3 and 123 are different
// houses.
pub fn split(text: Str) -> List<Text> {
  folded = unicode.name_key(text).replace(".", " ").replace(",", " ").replace("#", " ")
  unicode.words(folded).map(word => copy word)
}

// Initials don't run from one phrase into the next, since "4th Ave N #E" isn't on 4th Ave NE.
pub const phrase_ends = ascii_set(",#")

fn phrases(text: Str) -> List<List<Text>> { text.split_in(phrase_ends).map(split) }

// ## Initials

// Splits "P.O. Box" into "po" and "box".
pub fn split_joining_initials(text: Str) -> List<Text> {
  phrases(text).flat_map(phrase => join_initials(phrase, ""))
}

// Makes one word of each run of initials.
fn join_initials(words: [Text], separator: Str) -> List<Text> {
  var joined = List<Text>()
  for run in words.chunks_by(word => is_initial(word)) {
    if is_initial(run[0]) { joined.push(run.join(separator)) } else { joined.extend(run) }
  }

  joined
}

// A Chinese character or a Korean syllable is a whole word or number.
fn is_initial(word: Str) -> Bool {
  word.chars.first() is some(letter)
    and unicode.is_letter(letter)
    and unicode.script(letter) is not :han | :hangul
    and unicode.first_graphemes(word, 1) == word
}

// ## The breaks between words

// A word, or a run of initials such as "p.o". Another spelling may leave out the breaks in such a
// run, and the one before a word that `follows_optional_break`.
pub data Word { text: Text, follows_optional_break: Bool }

// A break is optional before punctuation, and between two initials.
pub fn split_with_breaks(text: Str) -> List<Word> {
  var words = List<Word>()
  for phrase in phrases(text) {
    var follows_initial = false
    for word in join_initials(phrase, ".") {
      pieces = split_at_punctuation(word)
      starts_with_punctuation = pieces[0].is_empty()
      is_optional = starts_with_punctuation or (follows_initial and is_initial(pieces[0]))
      follows_initial = is_initial(pieces[pieces.size - 1])
      words.push(Word { text: word, follows_optional_break: is_optional })
    }
  }

  words
}

// Finds the initials in "(P" or "J-P". There are none in "12-A" or "O'Neil", so those stay whole.
fn split_at_punctuation(word: Str) -> List<Str> {
  pieces = unicode.split_where(word, unicode.is_punctuation_or_symbol)

  // A standardized address has no curly apostrophe, but stored removals were outlined with it.
  has_apostrophe = word.contains("'") or word.contains("’")
  is_name = has_apostrophe and pieces.any(piece => not piece.is_empty() and not is_initial(piece))
  if is_name or word.chars.any(unicode.is_digit) { [word] } else { pieces }
}

// Writes a period at each optional break, and a space at any other, as in "p.o box 5".
pub fn mark_breaks(words: [Word]) -> Text {
  var marked = ""
  for at, word in words {
    if at > 0 {
      marked.add(if word.follows_optional_break { "." } else { " " })
    }

    marked.add(word.text)
  }

  marked
}
