// Rows that older builds stored, and ids that they gave out. The ids and outlines here came from
// those builds.
import json
import keys
import sql
import server/auth { Owner }
import server/db
import server/scenarios
import server/test_db
import ./access
import ./outlines { Outline }
import ./shop {
  in_oregon, in_salem, new_guest, put_address, reasons, remove_address, sign_up, streets, with_shop,
}

with scenarios
with Keys, keys.KeyChecks = shop.secrets()

// A `line1` in Oregon, as an older build knew it.
data Older { line1: Text, id: Text, outline: Text? = none }

fn store_for_ann(statement: fn(Owner) -> sql.Statement) {
  _ = shop.put_line(shop.sign_in("ann"), "mug", 1)  // This makes the cart's row.
  with db.Pool = db.new_pool(), db.Db = test_db.of_scene() {
    _ = db.execute(statement(shop.owner_of("ann")))
  }
}

fn Older.save_in_anns_cart(self) {
  store_for_ann(ann => """
    insert into {access.cart_addresses(ann)}
      (recipient, line1, line2, city, region, postal_code, country, added)
    values ('Ann Lee', {@line1}, '', 'Salem', 'OR', '97301', 'US', nextval('tick'))
    """)
}

fn Older.save_as_anns_removal(self) {
  gone = @outline.map(text => json.decode<Outline>(text))
  subject = gone.map(outline => outline.id()) else @id
  store_for_ann(ann => """
    insert into {access.removals(ann)} (subject, removed, outline)
    values ({subject}, nextval('tick'), {gone.map(outline => json.AsText(outline))})
    """)
}

// ## The first generation, from before initials were matched

const oldest: List<Older> = [
  Older { line1: "PO Box 5", id: "54c2273f82bd8a8e6255808281b4d73d" },
  Older { line1: "P.O. Box 5", id: "8ce8acb8bf670da306a8ecf63c1645ab" },
  Older { line1: "100 S.W. A Street", id: "f4e5c3c39a5038b85785572ac4f193f9" },
  Older { line1: "100 SW A St", id: "693db3082caa859a0b584a1e70981d26" },
]

test "an older cart that has both spellings shows the last, and removing that removes both" {
  with_shop(() => {
    ann = sign_up("ann")
    for older in oldest { older.save_in_anns_cart() }

    expect reasons(shop.merge(ann, new_guest())) == []
    expect streets(ann) == ["P.O. Box 5", "100 SW A St"]
    remove_address(ann, each(oldest[1].id, ann.get("/cart").text_at("addresses.0.id")))
    expect streets(ann) == ["100 SW A St"]
  })
}

test "an older removal that has no outline holds against the spelling that was removed" {
  // The last two have no run of initials, so the first two generations gave them the same ids.
  older = each(oldest + [apartment, o_neil])
  with_shop(() => {
    (ann, guest) = (sign_up("ann"), new_guest())
    _ = put_address(guest.client, in_oregon(older.line1))
    Older { ..older, outline: none }.save_as_anns_removal()
    expect reasons(shop.merge(ann, guest)) == ["stays_removed"] and streets(ann) == []
  })
}

// ## The second generation, from before addresses were standardized

const apartment = Older {
  line1: "12 Oak St (Apartment 4)",
  id: "73a965d9a132250116636c33d014d108",
  outline: `{"all_breaks":[16798216],"characters":"a5caec3b92bc8eda7be00f07bebf5c40938af0ae3b907887dbf43a054bea2e2e","word_breaks":[16781832]}`,
}

const apt = Older {
  line1: "12 Oak St (Apt 4)",
  id: "07cccee2c660b3d84d02b0e7d5587197",
  outline: `{"all_breaks":[283144],"characters":"41a936c9f4f10e7a52bd4e0d3ad99c52097214a13239b5dc1034cbdb3d3dc6bb","word_breaks":[266760]}`,
}

const o_neil = Older {
  line1: "1 O’Neil St",
  id: "12600d878d639ad938865d8c4945acdf",
  outline: `{"all_breaks":[65800],"characters":"bc4063d013ba95f1de6b05c4ba6bbbca4df46a5bea1ca77a0e6b36c504071dac","word_breaks":[65800]}`,
}

const la_ne = Older {
  line1: "1 (LA NE)",
  id: "29a3468e0d94318e9882f07925a5a6a5",
  outline: `{"all_breaks":[2312],"characters":"81ddc991d78f32c70da13f97342e68e9f2f69d660234cdfe2905f31004cbcdb0","word_breaks":[2056]}`,
}

const north_east = Older {
  line1: "1 O’Neil Ave NE (Suite 4)",
  id: "8afb7c6479018cd28be9d61705c473fd",
  outline: `{"all_breaks":[136904968],"characters":"0afd7cf5bfc1fdf1d9a74cead453d5b8b6514c8186c1be5ca924ef2f9b5a0093","word_breaks":[134807816]}`,
}

test "an older removal keeps out what it did, until that's entered again" {
  (removal, line1): (Older, Text) = each(
    (apartment, apartment.line1),
    (o_neil, o_neil.line1),
    (apartment, "12 oak st(APARTMENT #4)"),
    (north_east, "1 O’Neil Avenue N.E. (Suite 4)"),
    (la_ne, "1 (L.A. N.E.)"),
  )
  with_shop(() => {
    (ann, laptop, phone) = (sign_up("ann"), new_guest(), new_guest())
    _ = put_address(laptop.client, in_oregon(line1))
    removal.save_as_anns_removal()
    _ = put_address(phone.client, in_oregon(line1))

    expect reasons(shop.merge(ann, laptop)) == ["stays_removed"] and streets(ann) == []
    expect reasons(shop.merge(ann, phone)) == ["added"] and streets(ann) == [line1]
  })
}

test "several older removals hold in one merge" {
  with_shop(() => {
    (ann, guest) = (sign_up("ann"), new_guest())
    for older in [apartment, o_neil] { _ = put_address(guest.client, in_oregon(older.line1)) }
    for older in [apartment, o_neil] { older.save_as_anns_removal() }
    expect reasons(shop.merge(ann, guest)) == ["stays_removed", "stays_removed"]
    expect streets(ann) == []
  })
}

test "an older removal of the standard spelling keeps out the others too" {
  with_shop(() => {
    (ann, guest) = (sign_up("ann"), new_guest())
    _ = put_address(guest.client, in_oregon(apartment.line1))
    apt.save_as_anns_removal()
    expect reasons(shop.merge(ann, guest)) == ["stays_removed"] and streets(ann) == []
  })
}

test "an address doesn't get past an older removal by being combined with another spelling" {
  (saved, entered) = each((apt, apartment), (apartment, apt))
  with_shop(() => {
    (ann, guest) = (sign_up("ann"), new_guest())
    _ = put_address(ann, in_oregon(saved.line1))
    _ = put_address(guest.client, in_oregon(entered.line1))
    apartment.save_as_anns_removal()
    expect reasons(shop.merge(ann, guest)) == ["stays_removed"] and streets(ann) == []
  })
}

test "a spelling that fits two streets doesn't carry an older removal from one to the other" {
  with_shop(() => {
    (ann, guest) = (sign_up("ann"), new_guest())
    _ = put_address(ann, in_oregon("1 O’Neil Ave N.E. (Suite 4)"))
    _ = put_address(guest.client, in_oregon("1 O’Neil Ave N #E (Suite 4)"))
    north_east.save_as_anns_removal()
    expect reasons(shop.merge(ann, guest)) == ["stays_removed", "added"]
  })
}

// ## Ids

test "an address can still be removed by the id that it had" {
  with_shop(() => {
    guest = new_guest().client
    for older in [apartment, apt, o_neil, la_ne, north_east] {
      _ = put_address(guest, in_oregon(older.line1))
      remove_address(guest, older.id)
    }

    _ = put_address(guest, in_oregon("1 O’Neil Ave N.E. (Suite 4)"))
    remove_address(guest, north_east.id)
  })
}

test "an id removes the address that it's shown with, though another once had it" {
  (first, second) = each(("1 (L.A. N.E.)", "1 (L. Ane.)"), ("1 L.A. N.E.", "1 L, A, N, E"))
  with_shop(() => {
    guest = new_guest().client
    _ = put_address(guest, in_salem(first))
    remove_address(guest, put_address(guest, in_salem(second)))
    expect streets(guest) == [first]
  })
}
