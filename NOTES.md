# Notes

## Open questions
- **What does a purchase limit count?** Here it's a product's units in one cart, over all sellers and personalizations, or a second engraving would get round it. Past orders aren't counted, since this service doesn't see them.
- **Which coupon wins when two can't be combined?** Here it's whichever saves the shopper more on the merged cart.
- **Is changing a quantity "adding"?** Here raising it is, and lowering it isn't.

## Rules that must always hold
1. A line that's in both of my carts gets the larger quantity, never the sum. I lose nothing unless another rule takes it.
2. A merge never leaves me with more of a product than its purchase limit.
3. Repeating the merge changes nothing, and a guest cart goes into one account only.
4. What I removed after I last added it stays removed, whichever cart I removed it from.
5. I never have an add-on without the item it belongs to, or more add-ons than items.
6. A merge never leaves me with coupons that can't be combined, and keeps the ones that save me most.
7. Every change is explained. Only I see my cart, and only I and support agents see the explanation.
