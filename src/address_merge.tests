import keys
import server/scenarios
import ./addresses { Address }
import ./shop {
  in_salem, new_guest, put_address, reasons, remove_address, sign_up, streets, with_shop,
}
import ./spellings

with scenarios
with Keys, keys.KeyChecks = shop.secrets()

const k_street = Address {
  recipient: "AJ Lee",
  line1: "1600 K St NW",
  city: "Washington",
  region: "DC",
  postal_code: "20006",
  country: "US",
}

test "addresses that differ in periods are combined, in the saved spelling" {
  (saved, entered) = each(
    (in_salem("PO Box 5"), in_salem("P.O. Box 5")),
    (
      k_street,
      Address { ..k_street, recipient: "A.J. Lee", line1: "1600 K Street, N.W.", region: "D.C." },
    ),
    (in_salem("100 SW A St"), in_salem("100 S.W. A St.")),
    (in_salem("12 Oak St Apt 4"), in_salem("12 Oak St.,Apt.4")),
  )
  with_shop(() => {
    (ann, guest) = (sign_up("ann"), new_guest())
    _ = (put_address(ann, saved), put_address(guest.client, entered))
    expect reasons(shop.merge(ann, guest)) == ["combined"]
    expect streets(ann) == [saved.line1]
  })
}

test "numbers and ordinary words aren't run together" {
  (saved, entered) = each(
    ("1 23rd St", "12 3rd St"),
    ("Km 1.5 Oak Rd", "Km 15 Oak Rd"),
    ("100 S. Park Ave", "100 Spark Ave"),
  )
  with_shop(() => {
    (ann, guest) = (sign_up("ann"), new_guest())
    _ = (put_address(ann, in_salem(saved)), put_address(guest.client, in_salem(entered)))
    expect reasons(shop.merge(ann, guest)) == ["added"]
    expect streets(ann) == [saved, entered]
  })
}

test "an address that was removed in one spelling doesn't come back in the other" {
  with_shop(() => {
    (ann, guest) = (sign_up("ann"), new_guest())
    _ = put_address(guest.client, in_salem("P.O. Box 5"))
    remove_address(ann, put_address(ann, in_salem("PO Box 5")))
    expect reasons(shop.merge(ann, guest)) == ["stays_removed"]
    expect streets(ann) == []
  })
}

test "entering initials another way respells the address, and its id still works" {
  with_shop(() => {
    guest = new_guest().client
    ids = ["PO Box 5", "P.O. Box 5", "P. O. Box 5"].map(
      line1 => put_address(guest, in_salem(line1))
    )
    expect streets(guest) == ["P. O. Box 5"]
    remove_address(guest, ids[0])
    expect streets(guest) == []
  })
}

// ## Any initials, in any part of an address

// Tries the pair in each place where addresses are compared.
fn expect_treated_as(is_same: Bool, first: Address, second: Address) {
  with_shop(() => {
    (ann, guest, remover, both) = (sign_up("ann"), new_guest(), new_guest(), new_guest().client)
    _ = (put_address(both, first), put_address(both, second))
    expect streets(both).size == if is_same { 1 } else { 2 }

    _ = put_address(ann, first)
    remove_address(remover.client, put_address(remover.client, second))
    _ = shop.merge(ann, remover)
    expect streets(ann).is_empty() == is_same

    _ = (put_address(ann, first), put_address(guest.client, second))
    expect reasons(shop.merge(ann, guest)) == [if is_same { "combined" } else { "added" }]
    expect streets(ann).size == streets(both).size and streets(ann)[0] == first.line1
  })
}

test "however initials are written, it's one address" (seed: u64) {
  set_time_limit(5m)
  (first, second) = spellings.same_pair(seed)
  expect_treated_as(is_same: true, first, second)
}

test "running a word or a number into its neighbor makes another address" (seed: u64) {
  set_time_limit(5m)
  (first, second) = spellings.different_pair(seed)
  expect_treated_as(is_same: false, first, second)
}
