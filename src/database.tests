// No route should break a constraint, so these send statements of their own.
import error
import keys
import server/scenarios
import server/test_db
import ./access
import ./shop { new_guest, put_add_on, put_line, sign_up, with_shop }

with scenarios
with Keys, keys.KeyChecks = shop.secrets()

test "the database refuses to delete an item and leave its add-on" {
  with_shop(() => with db.Pool = db.new_pool(), db.Db = test_db.of_scene() {
    ann = sign_up("ann")
    _ = put_add_on(ann, "warranty", 1, put_line(ann, "console", 1).text_at("lines.0.id"))
    rows = access.cart_lines(shop.owner_of("ann"))
    expect db.execute("delete from {rows} where parent_id is null") fails error.Error {
      cause: :foreign_key("add_on_has_item"),
      ..,
    }

    expect shop.contents(ann) == ["1 console", "1 warranty"]
  })
}

// The migrations that come before the one with this text.
fn steps_before(text: Str) -> [db.Step] {
  at = Migrations.steps.find_where(step => step.statement().with_placeholders().contains(text))
  Migrations.steps[..at else panic("a migration has that text")]
}

test "products that were stored before they had terms have none" {
  shop.with_shop_from(steps_before("add add_on_group"), () => {
    ann = sign_up("ann")
    expect ann.get("/products/warranty").body
      == `{"id":"warranty","name":"Warranty","kind":"add_on","price_cents":3000}`
    expect put_add_on(ann, "warranty", 1, put_line(ann, "mug", 1).text_at("lines.0.id")).status()
      == 200
  })
}

test "the database refuses a second merge of one guest cart" {
  with_shop(() => with db.Pool = db.new_pool(), db.Db = test_db.of_scene() {
    for name in ["ann", "bo"] { _ = shop.merge(sign_up(name), new_guest()) }
    (anns, bos) = (access.merges(shop.owner_of("ann")), access.merges(shop.owner_of("bo")))
    expect db.execute("""
      insert into {bos} (guest_token_hash, merged_at, explanation)
      select guest_token_hash, merged_at, explanation from {anns}
      """) fails error.Error { cause: :duplicate("cart_merge_guest_token_hash_key"), .. }
  })
}
