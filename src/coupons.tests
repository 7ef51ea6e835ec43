const five = Coupon { code: "FIVE", cents_off: 500, is_exclusive: false }
const tenth = Coupon { code: "TENTH", percent_off: 10, is_exclusive: false }
const fifth = Coupon { code: "FIFTH", percent_off: 20, is_exclusive: true }
const big = Coupon { code: "BIG", cents_off: 9000, min_spend_cents: 20_000, is_exclusive: true }

expect savings([five, tenth], 1999) == 699
expect savings([five], 300) == 300
expect savings([big], 19_999) == 0 and savings([big], 20_000) == 9000

expect can_combine([fifth]) and can_combine([five, tenth])
expect not can_combine([five, fifth]) and not can_combine([big, fifth])

test "the best choice depends on the subtotal" {
  offered = [big, fifth, five, tenth]
  expect best(offered, 3000) == [five, tenth]  // FIFTH beats either of them alone.
  expect best(offered, 10_000) == [fifth]
  expect best(offered, 20_000) == [big]
}

test "a tie goes to the coupon that's offered first" {
  expect best([five, fifth], 2500) == [five] and best([fifth, five], 2500) == [fifth]
  expect best([big, five], 0) == [big] and best([], 100) == []
}

test "a coupon expires at its moment" {
  ending = Coupon { ..five, expires_at: Moment.epoch() + 1h }
  expect ending.has_expired(Moment.epoch() + 1h) and not ending.has_expired(Moment.epoch() + 59m)
}
