import keys
import random
import server/scenarios
import ./shop { contents, new_guest, put_add_on, put_line, swap_item, with_shop, with_tv_shop }

with scenarios
with Keys, keys.KeyChecks = shop.secrets()

test "a NUL is refused last in setting a line and first in a swap, and a long text first in both" {
  with_tv_shop(() => {
    guest = new_guest().client
    (mug, before) = (shop.add_item(guest, "Mug"), guest.get("/cart"))
    (with_nul, too_long) = ("a\u{0}b", "a".repeat(201))

    expect put_line(guest, "Mug", 1, personalization: with_nul).status() == 400
    expect shop.refusal_of(put_line(guest, "Jug", 1, personalization: with_nul))
      == "422 unknown_product"
    expect swap_item(guest, mug, "Jug", "acme", with_nul).status() == 400

    expect put_line(guest, "Jug", 1, personalization: too_long).status() == 400
    expect swap_item(guest, mug, "Jug", "acme", too_long).status() == 400
    expect guest.get("/cart").body == before.body
  })
}

// ## Sending back what's shown

// This Hindi letter is stored as two characters.
const za: Str = "\u{95b}"

test "a personalization that's shown as 201 characters can lower its line, and swap it" {
  with_tv_shop(() => {
    guest = new_guest().client
    shown = put_line(guest, "Mug", 2, personalization: za + "a".repeat(199))
      .text_at("lines.0.personalization")
    expect shown.char_count() == 201

    lowered = put_line(guest, "Mug", 1, personalization: shown)
    expect lowered.status() == 200
    expect lowered.int_at("lines.size") == 1 and lowered.int_at("total_cents") == 900

    swapped = swap_item(guest, lowered.text_at("lines.0.id"), "Mug", "bolt", shown)
    expect swapped.int_at("lines.size") == 1 and swapped.int_at("total_cents") == 900
    expect swapped.text_at("lines.0.seller") == "bolt"
  })
}

// These grow, shrink, change places or are trimmed as they're stored, or are escaped in JSON.
const odd_chars: Str = "ae \u{a0}\u{2000}\u{301}\u{323}\u{344}\u{95b}\u{f73}\u{fb2c}\u{1d160}\"\n’"

test "any line can be lowered, and any item swapped, by sending back what's shown" (seed: u64) {
  set_time_limit(5m)
  var rng = random.new(seed), typed = ""
  chars = odd_chars.char_list()
  for _ in 0..200 - rng.below(60) { typed.push_char(chars[rng.below(chars.size)]) }

  with_shop(() => {
    guest = new_guest().client
    mug = put_line(guest, "mug", 3, personalization: typed).text_at("lines.0.id")
    full = put_add_on(guest, "warranty", 3, mug, typed)
    (on_mug, on_warranty) =
      (full.text_at("lines.0.personalization"), full.text_at("lines.1.personalization"))

    expect put_add_on(guest, "warranty", 1, mug, on_warranty).status() == 200
    expect put_line(guest, "mug", 2, personalization: on_mug).status() == 200
    swapped = swap_item(guest, mug, "console", "bolt", on_mug)
    expect swapped.text_at("lines.0.personalization") == on_mug
    expect contents(guest) == ["2 console", "1 warranty"]
  })
}

test "any other text of over 200 characters gets 400, before any other refusal" {
  with_tv_shop(() => {
    guest = new_guest().client
    _ = put_line(guest, "TV", 1)
    cart = put_line(guest, "Mug", 2, personalization: za + "a".repeat(199))
    (mug, shown) = (cart.text_at("lines.0.id"), cart.text_at("lines.0.personalization"))
    for reply in [
      put_line(guest, "Mug", 1, personalization: "a".repeat(201)),
      put_line(guest, "Mug", 1, personalization: "{shown} "),
      put_line(guest, "Mug", 1, "bolt", shown),
      put_line(guest, "Jug", 1, personalization: shown),
      put_line(new_guest().client, "Mug", 1, personalization: shown),
      swap_item(guest, mug, "Mug", "bolt", "a".repeat(201)),
      swap_item(guest, shop.id_of(guest, "TV"), "Mug", "acme", shown),
      swap_item(guest, "none", "Mug", "bolt", shown),
    ] {
      expect reply.status() == 400
      expect reply.body
        == `{"error":"bad_request","message":"personalization: must have at most 200 characters","field":"personalization"}`
    }

    expect guest.get("/cart").body == cart.body
  })
}
