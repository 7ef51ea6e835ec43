// Which spellings a running server takes for one address. addresses.tests compares many more
// without a server.
import json
import keys
import server/scenarios { TestClient }
import ./addresses { Address }
import ./shop {
  Guest, in_oregon, in_salem, new_guest, put_address, reasons, remove_address, sign_up, streets,
  with_shop,
}
import ./spellings

with scenarios
with Keys, keys.KeyChecks = shop.secrets()

// Tries the pair both ways round, in each place where addresses are compared.
fn expect_treated_as(is_same: Bool, first: Address, second: Address) {
  with_shop(() => {
    for (name, saved, entered) in [("ann", first, second), ("bo", second, first)] {
      kept: List<Address> = if is_same { [saved] } else { [saved, entered] }
      both = new_guest().client
      _ = (put_address(both, saved), put_address(both, entered))
      expect streets(both).size == kept.size

      // A guest's removal takes the saved address.
      (account, remover) = (sign_up(name), new_guest())
      _ = put_address(account, saved)
      remove_address(remover.client, put_address(remover.client, entered))
      _ = shop.merge(account, remover)
      expect streets(account).is_empty() == is_same

      // The saved spelling is kept, whether a guest's was entered after it or before.
      (earlier, stale, later) = (new_guest(), new_guest(), new_guest())
      for guest in [earlier, stale] { _ = put_address(guest.client, entered) }
      id = put_address(account, saved)
      _ = put_address(later.client, entered)
      expect_merge(account, later, if is_same { "combined" } else { "added" }, kept)
      expect_merge(account, earlier, "combined", kept)

      // The account's removal keeps a guest's out.
      remove_address(account, id)
      expect_merge(account, stale, if is_same { "stays_removed" } else { "combined" }, kept[1..])
    }
  })
}

fn expect_merge(account: TestClient, guest: Guest, reason: Str, kept: [Address]) {
  merged = shop.merge(account, guest)
  expect reasons(merged) == [reason] and merged.int_at("cart.addresses.size") == kept.size
  for i, address in kept {
    expect json.decode<Address>(merged.json_at("cart.addresses.{i}.address")) == address
  }

  expect streets(account) == kept.map(address => copy address.line1)
}

// ## Initials

const k_street = Address {
  recipient: "AJ Lee",
  line1: "1600 K St NW",
  city: "Washington",
  region: "DC",
  postal_code: "20006",
  country: "US",
}

test "addresses that differ in periods are combined, in the saved spelling" {
  (saved, entered) = each(
    (in_salem("PO Box 5"), in_salem("P.O. Box 5")),
    (
      k_street,
      Address { ..k_street, recipient: "A.J. Lee", line1: "1600 K Street, N.W.", region: "D.C." },
    ),
    (in_salem("100 SW A St"), in_salem("100 S.W. A St.")),
    (in_salem("12 Oak St Apt 4"), in_salem("12 Oak St.,Apt.4")),
  )
  expect_treated_as(is_same: true, saved, entered)
}

test "however initials are written, it's one address" (seed: u64) {
  set_time_limit(5m)
  (first, second) = spellings.same_pair(seed)
  expect_treated_as(is_same: true, first, second)
}

test "initials beside punctuation match with or without their periods" {
  (plain, dotted) = each(
    ("1 Main St (PO Box 5)", "1 Main St (P.O. Box 5)"),
    ("5 Rue J-P Timbaud", "5 Rue J.-P. Timbaud"),
    ("AJ's Diner", "A.J.'s Diner"),
    ("Texas A&M", "Texas A.&M."),
    ("1 K St NW; Apt 4", "1 K St N.W.; Apt 4"),
  )
  expect_treated_as(is_same: true, in_salem(plain), in_salem(dotted))
}

test "it's one address whatever punctuation initials touch" (seed: u64) {
  set_time_limit(5m)
  (first, second) = spellings.punctuated_pair(seed)
  expect_treated_as(is_same: true, first, second)
}

// ## Words, numbers and letters that stay apart

test "numbers and ordinary words aren't run together" {
  (saved, entered) = each(
    ("1 23rd St", "12 3rd St"),
    ("Km 1.5 Oak Rd", "Km 15 Oak Rd"),
    ("100 S. Park Ave", "100 Spark Ave"),
  )
  expect_treated_as(is_same: false, in_salem(saved), in_salem(entered))
}

test "running a word or a number into its neighbor makes another address" (seed: u64) {
  set_time_limit(5m)
  (first, second) = spellings.different_pair(seed)
  expect_treated_as(is_same: false, first, second)
}

test "a unit's or a house's letter isn't run into the street's" {
  (saved, entered) = each(
    (in_salem("100 4th Ave N #E"), in_salem("100 4th Ave NE")),
    (Address { ..in_salem("100 Main St S"), line2: "W" }, in_salem("100 Main St SW")),
    (in_salem("12 A, B Street"), in_salem("12 AB Street")),
  )
  expect_treated_as(is_same: false, saved, entered)
}

test "letters aren't run together across a comma, a # or the step to line2" (seed: u64) {
  set_time_limit(5m)
  (first, second) = spellings.set_apart_pair(seed)
  expect_treated_as(is_same: false, first, second)
}

// ## Street words

test "a street word counts as its abbreviation beside punctuation" {
  (first, second) = each(
    ("12 Oak St (Apartment 4)", "12 Oak St (Apt 4)"),
    ("12 Oak St (Suite 4)", "12 Oak St (Ste 4)"),
    ("12 Oak Street; Apt 4", "12 Oak St; Apt 4"),
    ("12 Oak Street (rear)", "12 Oak Street(rear)"),
    ("1 Oak St (D.R.I.V.E.)", "1 Oak St (DRIVE)"),
  )
  expect_treated_as(is_same: true, in_salem(first), in_salem(second))
}

test "it's one address whatever punctuation a street word touches" (seed: u64) {
  set_time_limit(5m)
  (first, second) = spellings.abbreviated_pair(seed)
  expect_treated_as(is_same: true, first, second)
}

test "the punctuation still counts, and so does the rest of the address" {
  (first, second) = each(
    ("12 Oak St (Apartment 4)", "12 Oak St (Apt 5)"),
    ("12 Oak St (Apt 4)", "12 Oak St Apt 4"),
    ("12 Oak St (Courtyard)", "12 Oak St (Ctyard)"),
  )
  expect_treated_as(is_same: false, in_salem(first), in_salem(second))
}

// ## Hyphens and apostrophes

test "a typeset hyphen or apostrophe counts as a plain one" {
  oak = Address { ..in_oregon("1 Oak St"), recipient: "Ann O'Neil", postal_code: "97301-1234" }
  (plain, typeset) = each(
    (oak, Address { ..oak, postal_code: "97301\u{2011}1234" }),
    (oak, Address { ..oak, postal_code: "97301\u{2010}1234" }),
    (in_salem("12-3 Oak St"), in_salem("12\u{2013}3 Oak St")),
    (in_salem("1 O'Neil St"), in_salem("1 O’Neil St")),
    (oak, Address { ..oak, recipient: "Ann O’Neil" }),
  )
  expect_treated_as(is_same: true, plain, typeset)
}

test "it's one address however its hyphens and apostrophes are set" (seed: u64) {
  set_time_limit(5m)
  (first, second) = spellings.typeset_pair(seed)
  expect_treated_as(is_same: true, first, second)
}

test "a typeset hyphen or apostrophe isn't overlooked where a plain one counts" {
  (typeset, without) = each(("12\u{2011}3 Oak St", "123 Oak St"), ("1 O’Neil St", "1 ONeil St"))
  expect_treated_as(is_same: false, in_salem(typeset), in_salem(without))
}

// ## Ids

test "entering initials another way respells the address, and its id still works" {
  with_shop(() => {
    guest = new_guest().client
    ids = ["PO Box 5", "P.O. Box 5", "P. O. Box 5"].map(
      line1 => put_address(guest, in_salem(line1))
    )
    expect streets(guest) == ["P. O. Box 5"]
    remove_address(guest, ids[0])
    expect streets(guest) == []
  })
}

test "a respelling that divides the words differently gets a new id" {
  with_shop(() => {
    guest = new_guest().client
    first = put_address(guest, in_salem("12 Oak St (rear)"))
    second = put_address(guest, in_salem("12 Oak St(rear)"))
    expect streets(guest) == ["12 Oak St(rear)"] and second != first
    expect guest.delete("/cart/addresses/{first}").status() == 404
    remove_address(guest, second)
  })
}

test "spellings that are standardized alike have one id, which the explanation gives" {
  id = "190c80ded83949ec3736cb731dd8aa3b"
  with_shop(() => {
    (ann, guest) = (sign_up("ann"), new_guest())
    expect put_address(ann, in_salem("12 Oak Street; Apartment 4\u{2013}B")) == id
    expect put_address(guest.client, in_salem("12 oak st; apt #4-b")) == id

    merged = shop.merge(ann, guest)
    expect reasons(merged) == ["combined"] and merged.text_at("merge.changes.0.address_id") == id
    expect streets(ann) == ["12 Oak Street; Apartment 4\u{2013}B"]
  })
}
