# Notes

## Open questions
- **What does a price that she types during a sale mean?** The spec calls it a "new instruction". Here it's the new regular price, and it stands: the product sits out the promotions that were in effect, and joins later ones. Discounting it at once would turn a sale price that she had only adjusted into a double discount. `rejoin` asks for that discount.
- **What if the price that she saves is one of the program's sale prices?** She may have typed it, or saved a window that was opened during the sale, or copied a row. The file can't say which, and either guess could break a rule below. So the price is held as it is, with no discount, until she answers with `keep` or `restore`, or types another.
- **Is the minimum price per product, and does it rule a promotion out?** Here it's a column of the product file, and a promotion that would go below it stops at it.

## Rules that must always hold
1. A sale price is never taken for my regular price, so discounts never compound.
2. The best promotion that a product is eligible for wins, worked out from its regular price.
3. A sale never goes below my minimum, gives a product away or raises its price.
4. Ending a sale never overwrites a price that I changed by hand.
5. When the sales are over my regular prices come back, whatever crashed, and I'm told which were late.
6. The storefront always sees a whole file, and nothing that I saved in it is lost.
