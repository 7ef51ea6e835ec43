import json
import keys
import server/scenarios
import ./addresses { Address }
import ./shop {
  in_oregon, in_salem, new_guest, put_address, reasons, remove_address, sign_up, streets, with_shop,
}
import ./spellings { Spelling }

with scenarios
with Keys, keys.KeyChecks = shop.secrets()

const k_street = Address {
  recipient: "AJ Lee",
  line1: "1600 K St NW",
  city: "Washington",
  region: "DC",
  postal_code: "20006",
  country: "US",
}

test "addresses that differ in periods are combined, in the saved spelling" {
  (saved, entered) = each(
    (in_salem("PO Box 5"), in_salem("P.O. Box 5")),
    (
      k_street,
      Address { ..k_street, recipient: "A.J. Lee", line1: "1600 K Street, N.W.", region: "D.C." },
    ),
    (in_salem("100 SW A St"), in_salem("100 S.W. A St.")),
    (in_salem("12 Oak St Apt 4"), in_salem("12 Oak St.,Apt.4")),
  )
  with_shop(() => {
    (ann, guest) = (sign_up("ann"), new_guest())
    _ = (put_address(ann, saved), put_address(guest.client, entered))
    expect reasons(shop.merge(ann, guest)) == ["combined"]
    expect streets(ann) == [saved.line1]
  })
}

test "numbers and ordinary words aren't run together" {
  (saved, entered) = each(
    ("1 23rd St", "12 3rd St"),
    ("Km 1.5 Oak Rd", "Km 15 Oak Rd"),
    ("100 S. Park Ave", "100 Spark Ave"),
  )
  with_shop(() => {
    (ann, guest) = (sign_up("ann"), new_guest())
    _ = (put_address(ann, in_salem(saved)), put_address(guest.client, in_salem(entered)))
    expect reasons(shop.merge(ann, guest)) == ["added"]
    expect streets(ann) == [saved, entered]
  })
}

test "a unit's or a house's letter isn't run into the street's" {
  (saved, entered) = each(
    (in_salem("100 4th Ave N #E"), in_salem("100 4th Ave NE")),
    (Address { ..in_salem("100 Main St S"), line2: "W" }, in_salem("100 Main St SW")),
    (in_salem("12 A, B Street"), in_salem("12 AB Street")),
  )
  with_shop(() => {
    (ann, guest) = (sign_up("ann"), new_guest())
    _ = (put_address(ann, saved), put_address(guest.client, entered))
    expect reasons(shop.merge(ann, guest)) == ["added"]

    remove_address(ann, ann.get("/cart").text_at("addresses.1.id"))
    expect streets(ann) == [saved.line1]
  })
}

test "an address that was removed in one spelling doesn't come back in the other" {
  with_shop(() => {
    (ann, guest) = (sign_up("ann"), new_guest())
    _ = put_address(guest.client, in_salem("P.O. Box 5"))
    remove_address(ann, put_address(ann, in_salem("PO Box 5")))
    expect reasons(shop.merge(ann, guest)) == ["stays_removed"]
    expect streets(ann) == []
  })
}

test "initials beside punctuation match with or without their periods" {
  with_shop(() => {
    ann = sign_up("ann")
    for (plain, dotted) in [
      ("1 Main St (PO Box 5)", "1 Main St (P.O. Box 5)"),
      ("5 Rue J-P Timbaud", "5 Rue J.-P. Timbaud"),
      ("AJ's Diner", "A.J.'s Diner"),
      ("Texas A&M", "Texas A.&M."),
      ("1 K St NW; Apt 4", "1 K St N.W.; Apt 4"),
    ] {
      (laptop, phone) = (new_guest(), new_guest())
      id = put_address(ann, in_salem(plain))
      for guest in [laptop, phone] { _ = put_address(guest.client, in_salem(dotted)) }
      expect reasons(shop.merge(ann, laptop)) == ["combined"]

      remove_address(ann, id)
      expect reasons(shop.merge(ann, phone)) == ["stays_removed"] and streets(ann) == []
    }
  })
}

test "removing a unit doesn't undo the removal of a street with the same letters" {
  with_shop(() => {
    (ann, laptop, phone) = (sign_up("ann"), new_guest(), new_guest())
    _ = put_address(laptop.client, in_salem("100 4th Ave NE"))
    for line1 in ["100 4th Ave N.E.", "100 4th Ave N #E"] {
      remover = if each(true, false) { ann } else { phone.client }
      remove_address(remover, put_address(remover, in_salem(line1)))
    }

    _ = shop.merge(ann, phone)
    expect reasons(shop.merge(ann, laptop)) == ["stays_removed"]
  })
}

test "entering initials another way respells the address, and its id still works" {
  with_shop(() => {
    guest = new_guest().client
    ids = ["PO Box 5", "P.O. Box 5", "P. O. Box 5"].map(
      line1 => put_address(guest, in_salem(line1))
    )
    expect streets(guest) == ["P. O. Box 5"]
    remove_address(guest, ids[0])
    expect streets(guest) == []
  })
}

test "an address that's entered again after its removal is kept, in either spelling" {
  with_shop(() => {
    (ann, guest) = (sign_up("ann"), new_guest())
    remove_address(ann, put_address(ann, in_salem("100 SW A St")))
    _ = put_address(guest.client, in_salem("100 S.W. A St."))
    expect reasons(shop.merge(ann, guest)) == ["added"]
  })
}

// ## Street words that touch punctuation

// Tries the pair both ways round.
fn expect_one_address(first: Address, second: Address) {
  with_shop(() => {
    ann = sign_up("ann")
    for (saved, entered) in [(first, second), (second, first)] {
      (laptop, phone) = (new_guest(), new_guest())
      for guest in [laptop, phone] { _ = put_address(guest.client, entered) }
      id = put_address(ann, saved)
      merged = shop.merge(ann, laptop)
      expect reasons(merged) == ["combined"] and merged.int_at("cart.addresses.size") == 1
      expect json.decode<Address>(merged.json_at("cart.addresses.0.address")) == saved

      remove_address(ann, id)
      expect reasons(shop.merge(ann, phone)) == ["stays_removed"] and streets(ann) == []
    }
  })
}

test "a street word counts as its abbreviation beside punctuation" {
  (first, second) = each(
    ("12 Oak St (Apartment 4)", "12 Oak St (Apt 4)"),
    ("12 Oak St (Suite 4)", "12 Oak St (Ste 4)"),
    ("12 Oak Street; Apt 4", "12 Oak St; Apt 4"),
    ("12 Oak Street (rear)", "12 Oak Street(rear)"),
    ("1 Oak St (D.R.I.V.E.)", "1 Oak St (DRIVE)"),
  )
  expect_one_address(in_salem(first), in_salem(second))
}

test "the punctuation still counts, and so does the rest of the address" {
  (first, second) = each(
    ("12 Oak St (Apartment 4)", "12 Oak St (Apt 5)"),
    ("12 Oak St (Apt 4)", "12 Oak St Apt 4"),
    ("12 Oak St (Courtyard)", "12 Oak St (Ctyard)"),
  )
  expect_treated_as(is_same: false, in_salem(first), in_salem(second))
}

// ## Typeset hyphens and apostrophes

test "a typeset hyphen or apostrophe counts as a plain one" {
  oak = Address { ..in_oregon("1 Oak St"), recipient: "Ann O'Neil", postal_code: "97301-1234" }
  (plain, typeset) = each(
    (oak, Address { ..oak, postal_code: "97301\u{2011}1234" }),
    (oak, Address { ..oak, postal_code: "97301\u{2010}1234" }),
    (in_salem("12-3 Oak St"), in_salem("12\u{2013}3 Oak St")),
    (in_salem("1 O'Neil St"), in_salem("1 O’Neil St")),
    (oak, Address { ..oak, recipient: "Ann O’Neil" }),
  )
  expect_one_address(plain, typeset)
}

test "it isn't overlooked where a plain one counts" {
  (typeset, without) = each(("12\u{2011}3 Oak St", "123 Oak St"), ("1 O’Neil St", "1 ONeil St"))
  expect_treated_as(is_same: false, in_salem(typeset), in_salem(without))
}

// ## Initials that could be either of two streets

const s_park: Str = "100 S. Park Ave"
const spark: Str = "100 Spark Ave"
const either: Str = "100 S.P.A.R.K. Ave"

test "a spelling that fits two streets doesn't fold them together" {
  (saved, entered): (List<Text>, List<Text>) = each(
    ([s_park, spark, either], []),
    ([s_park, spark], [either]),
    ([either], [s_park, spark]),
    ([either], [spark, s_park]),
  )
  with_shop(() => {
    (ann, guest) = (sign_up("ann"), new_guest())
    for line1 in saved { _ = put_address(ann, in_salem(line1)) }
    for line1 in entered { _ = put_address(guest.client, in_salem(line1)) }
    expect reasons(shop.merge(ann, guest)).size == entered.size
    expect streets(ann).sorted() == [s_park, spark]
  })
}

test "nor does it carry a removal from one street to the other" {
  with_shop(() => {
    (ann, guest) = (sign_up("ann"), new_guest())
    _ = (put_address(ann, in_salem(s_park)), put_address(guest.client, in_salem(either)))
    remove_address(ann, put_address(ann, in_salem(spark)))
    expect reasons(shop.merge(ann, guest)) == ["combined"] and streets(ann) == [s_park]
  })
}

test "nor does a saved one, in this merge or in the next" {
  with_shop(() => {
    (ann, guest) = (sign_up("ann"), new_guest())
    _ = (put_address(ann, in_salem(either)), put_address(guest.client, in_salem(s_park)))
    remove_address(guest.client, put_address(guest.client, in_salem(spark)))
    expect reasons(shop.merge(ann, guest)) == ["stays_removed", "added"]
    expect reasons(shop.merge(ann, new_guest())) == [] and streets(ann) == [s_park]
  })
}

test "the explanation says when it's the saved spelling that gave way" {
  with_shop(() => {
    (ann, guest) = (sign_up("ann"), new_guest())
    _ = put_address(ann, in_salem(either))
    for line1 in [s_park, spark] { _ = put_address(guest.client, in_salem(line1)) }
    expect shop.messages(shop.merge(ann, guest)) == [
      "Address Ann Lee, 100 S. Park Ave, Salem, US: added from the guest cart.",
      "Address Ann Lee, 100 Spark Ave, Salem, US: kept once, since the saved cart had it as Ann Lee, 100 S.P.A.R.K. Ave, Salem, US.",
    ]
  })
}

// ## Many spellings at once

fn entry(recipient: spellings.Way, street: spellings.Way, at: Int) -> Entered {
  Spelling { recipient, street }.entered(at)
}

test "a chain of spellings doesn't lose the saved address in its middle" {
  saved: List<Entered> = [
    entry(:apart, :either, 1),
    entry(:joined, :apart, 2),
    entry(:joined, :joined, 3),
  ]
  guest: List<Entered> = [entry(:either, :apart, 4), entry(:either, :joined, 5)]
  expect merge(Sources { saved, guest, removed: [] }).addresses
    == [entry(:apart, :either, 1), entry(:joined, :apart, 4), entry(:joined, :joined, 5)]
}

test "two duplicates stay removed if each has a removal of its own" {
  from = Sources {
    saved: [entry(:apart, :either, 1)],
    guest: [entry(:either, :apart, 2)],
    removed: [entry(:apart, :joined, 3), entry(:joined, :apart, 4)].map(
      gone => (copy gone.outline, gone.added)
    ),
  }

  expect merge(from).addresses == []
}

type Action = save | enter_as_guest | remove

fn after_steps(steps: [(Action, Spelling)]) -> Sources {
  var from = Sources { saved: [], guest: [], removed: [] }
  for at, (action, spelling) in steps {
    entered = spelling.entered(at)
    match action {
      :save => from.saved = duplicates.fold(from.saved + [entered])
      :enter_as_guest => from.guest = duplicates.fold(from.guest + [entered])
      :remove => from.removed.push((entered.outline, entered.added))
    }
  }

  from
}

test "plain addresses stay apart, and neither loading nor a later merge changes the result" (
  steps: List<(Action, Spelling)>,
) {
  from = after_steps(steps)
  once = merge(from).addresses
  live = (from.saved + from.guest).filter(held => not from.stays_removed(held))
  plain = spellings.all()
    .filter(one => one.is_plain())
    .map(one => one.entered(0))
    .filter(one => live.any(held => held.address == one.address))
  for kept in once { expect plain.count(one => one.matches(kept)) <= 1 }

  expect duplicates.fold(once) == once
  expect merge(Sources { ..from, saved: once, guest: [] }).addresses == once
}

// ## Any initials, in any part of an address

// Tries the pair in each place where addresses are compared.
fn expect_treated_as(is_same: Bool, first: Address, second: Address) {
  with_shop(() => {
    (ann, guest, remover, both) = (sign_up("ann"), new_guest(), new_guest(), new_guest().client)
    _ = (put_address(both, first), put_address(both, second))
    expect streets(both).size == if is_same { 1 } else { 2 }

    _ = put_address(ann, first)
    remove_address(remover.client, put_address(remover.client, second))
    _ = shop.merge(ann, remover)
    expect streets(ann).is_empty() == is_same

    _ = (put_address(ann, first), put_address(guest.client, second))
    expect reasons(shop.merge(ann, guest)) == [if is_same { "combined" } else { "added" }]
    expect streets(ann).size == streets(both).size and streets(ann)[0] == first.line1
  })
}

test "however initials are written, it's one address" (seed: u64) {
  set_time_limit(5m)
  (first, second) = spellings.same_pair(seed)
  expect_treated_as(is_same: true, first, second)
}

test "it's one address whatever punctuation they touch" (seed: u64) {
  set_time_limit(5m)
  (first, second) = spellings.punctuated_pair(seed)
  expect_treated_as(is_same: true, first, second)
}

test "it's one address whatever punctuation a street word touches" (seed: u64) {
  set_time_limit(5m)
  (first, second) = spellings.abbreviated_pair(seed)
  expect_treated_as(is_same: true, first, second)
}

test "it's one address however its hyphens and apostrophes are set" (seed: u64) {
  set_time_limit(5m)
  (first, second) = spellings.typeset_pair(seed)
  expect_treated_as(is_same: true, first, second)
}

test "running a word or a number into its neighbor makes another address" (seed: u64) {
  set_time_limit(5m)
  (first, second) = spellings.different_pair(seed)
  expect_treated_as(is_same: false, first, second)
}

test "so does running letters together across a comma, a # or the step to line2" (seed: u64) {
  set_time_limit(5m)
  (first, second) = spellings.set_apart_pair(seed)
  expect_treated_as(is_same: false, first, second)
}
