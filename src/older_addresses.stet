// Finds the ids that older builds gave an address, and the removals that they stored.
//
// A cart stores an address as it was typed, and an explanation stores its id. A removal stores only
// hashes, so it can't be brought up to date. There have been three generations of those:
//
// 1. The first didn't match initials. An id was a hash of the words as they were typed, so one cart
//    could hold both "P.O. Box" and "PO Box". A removal has that id as its subject, and no outline.
// 2. The second matched initials, but didn't standardize an address. An id had one word for each
//    run of initials. A removal has the outline of the address as it was typed. Its subject is that
//    outline's id, or in the earliest of these builds, the address's first-generation id.
// 3. Today's standardizes an address first, and is otherwise like the second (wordings.stet).
//
// Changing any step in wordings.stet starts a fourth. Keep a way to work out what the third gave,
// and look for that here too.
import ./address_words
import ./addresses { Address, Entered }
import ./outlines { Outline }
import ./ticks { Tick }

// ## What each generation made of an address

fn first_generation_id(address: Address) -> Text { address.as_typed().id_by(address_words.split) }

fn second_generation_id(address: Address) -> Text { address.as_typed().id() }

fn second_generation_outline(entry: Entered) -> Outline {
  typed = entry.address.as_typed()
  if typed == typed.standardized() { entry.outline } else { typed.outline() }
}

// ## Ids

pub fn had_id(address: Address, id: Str) -> Bool {
  second_generation_id(address) == id or first_generation_id(address) == id
}

// ## Removals

// What an older removal of one of `held` would have stored.
pub type Lookup {
  held: [Entered],
  outlines: List<Outline>,         // The second generation's, for each of `held`.
  by_subject: Map<Text, Outline>,  // The same, by the first generation's id.
}

pub fn Lookup.new(held: [Entered]) -> Lookup {
  outlines = held.map(second_generation_outline)
  var by_subject = Map<Text, Outline>()
  for at, entry in held {
    by_subject[first_generation_id(entry.address)] = outlines[at]
  }

  Lookup { held, outlines, by_subject }
}

// These find the first generation's removals, each only by the spelling that was removed.
pub fn Lookup.subjects(self) -> List<Text> { @by_subject.keys() }

// Gives one of those the outline that the second generation would have stored.
pub fn Lookup.outline_of(self, subject: Str) -> read Outline { @by_subject[subject] }

// These find the second generation's removals.
pub fn Lookup.characters(self) -> List<Text> { @outlines.map(outline => copy outline.characters) }

// A removal may match only an address's older outline. This returns further removals, which keep
// those addresses out by today's.
pub fn Lookup.restated(self, found: [(Outline, Tick)]) -> List<(Outline, Tick)> {
  var restated = List<(Outline, Tick)>()
  for at, entry in @held {
    if @outlines[at] != entry.outline and restate(found, @outlines[at], entry) is some(removal) {
      restated.push(removal)
    }
  }

  restated
}

// Returns the last removal that matches `older`, with an outline that matches the entry today.
fn restate(found: [(Outline, Tick)], older: Outline, entry: Entered) -> (Outline, Tick)? {
  // Whatever kept the entry out still does.
  claim every removal in found {
    if removal.0.matches(older) {
      result is some(restated) and restated.0.matches(entry.outline) and restated.1 >= removal.1
    }
  }

  // No removal is made up, or made later.
  claim if result is some(restated) {
    any removal in found { removal.0.matches(older) and removal.1 == restated.1 }
  }

  matching = found.filter(removal => removal.0.matches(older))
  (gone, removed) = try matching.max_by(removal => removal.1)
  some((if gone == older { copy entry.outline } else { narrowest_match(entry.outline) }, removed))
}

// Stands in for a spelling that's only known to match `known`.
fn narrowest_match(known: Outline) -> Outline {
  claim result.matches(known)

  // Whichever spelling that was, it would match all that this does.
  claim every unknown: Outline {
    every other: Outline {
      if unknown.matches(known) and result.matches(other) { unknown.matches(other) }
    }
  }

  Outline {
    characters: known.characters,
    word_breaks: known.all_breaks,
    all_breaks: known.word_breaks,
  }
}
