# Notes

## Rules that must always hold
"She" is the shop's owner.

1. A sale price is never taken for her regular price, so discounts never compound. An amount that a product has been on sale at always counts as one of its sale prices, except while it's that product's regular price. In `regular_price`, only the product's own sale prices and the price that it's held at are questioned, so a new row's never is.
2. The best promotion that a product is eligible for wins, worked out from its regular price. If its row has a `regular_price`, it's only ever discounted from that amount.
3. A sale never gives a product away, raises its price or takes it below her minimum, however it's rounded, and even if the minimum's column has been lost.
4. Ending a sale never overwrites a price that she changed by hand, and starting one never changes a pinned price. A price that's left over beside a `regular_price` doesn't count as changed by hand.
5. When the sales are over her regular prices come back, except where a price is pinned or on hold, whatever crashed, and she's told which were late.
6. The storefront always sees a whole file, and nothing that she saved in it is lost. The program never changes a `regular_price`.
7. Renaming a running promotion never discounts a price that was sitting it out.
8. A row that counts as cut short is never written, and never changes a regular price.
9. A regular price that was only suggested for a new row is never used unless she answers `restore`. So if she types it beside a `regular_price`, it's pinned.

## Other rules
### Rows with a `regular_price`
- While `regular_price` has a product on hold, its price cell isn't written, even if it's blank, left over or unpinned. A price that she types there is pinned, and the hold goes on. Emptying `regular_price` ends that hold, and the doubted amount is forgotten, but a hold on the price cell from before it was filled goes on.
- If she fills in `regular_price` for a price that's on hold, with another amount, that price is left over. But it's pinned if she typed it over a known product's price, and it was only ever another product's sale price, and wasn't left over when the row was new.
- A price that was left over on a new row stays left over for that product, whenever it comes back beside a `regular_price`. That doesn't make it one of the product's own sale prices, so it causes no hold.
- A `regular_price` that she accepts with `keep` sits out the sales that were in effect at the last pass, so one that has begun since discounts it.
- The price that a new row was held at counts as one of its own sale prices. So does any price that an earlier version held.
- A price that was pinned doesn't count as one that the product had, so a window that still shows it pins it again.
- A pin is listed when a sale stops covering its product, whether it expires, is deleted or is narrowed, and even if the product sat it out. Renaming or extending a sale doesn't end it. A pin whose row is away or left alone isn't listed.
- `unpin` is refused if the product's regular price was never known, as for a new row that has only been on hold.
- A sale price is written in the style of the price cell, unless that's blank. If no price cell has decimals, the decimal mark comes from `regular_price`.
- `init` lists its pins, and writes no price, so a blank one waits for the first pass.

### Rows without one
- A price that she types during a sale is the new regular price. It sits out the promotions that were in effect at the last pass, until `rejoin`, and joins later ones, even one that has begun since.
- A saved price that looks like one of the program's sale prices is held as it is, with no discount, until she answers `keep` or `restore`, or types another.
- A new product at a price that was ever a sale price needs `keep`, and `rejoin` too if it's to join a running sale. But an earlier sale price that's pasted over another known product's price counts as typed.
- Saving a window from before a sale takes its products out of that sale until `rejoin`, and she's told.
- A changed price is held if it was ever planned as that product's sale price, or is another product's sale price now and isn't its own regular price. A deleted row's sale price counts while that sale is in effect. A new row's price is also held if it was ever any product's sale price, though `restore` is only offered if that product's row still shows it or has gone. Any other new row joins the running sales.
- Until she answers `restore`, a new row that's on hold is shown as regularly unknown. If she types the suggested price and that's held too, it's no longer offered.
- To make a sale price permanent, she types it after the sale and answers `keep`.
- A pin lasts until she unpins it or types another price, which follows these rules. A blank price is unreadable, and doesn't end the pin.

### All rows
- `--all` also answers for holds and pins that the same pass finds. Any change that this makes is printed.
- Once a kept amount is no longer the regular price, it counts just as it did before `keep`, so one that was only ever another product's sale price still isn't this one's own. For other rows, that starts with the next pass.
- Changing only a currency symbol isn't an edit.
- The minimum is per product, and a promotion that would go below it stops at it.
- A percentage is rounded to the nearest cent, and a half goes up. Sale prices have two decimals, and a regular price comes back spelled as she wrote it.
- `round_to` then takes the discounted price to the nearest amount that ends in those cents, or the lower of two. That comes before the minimum, and before promotions are compared. With `.99`, 0.30 goes to 0.99, but a discount that leaves zero or less isn't rounded up to a price.
- `round_to` is `0`, or one or two digits after a point or a comma, with or without a `0` in front. So `.5` and `,99` are read, and `$0.99` is a mistake.
- If promotions tie, the one that's listed first is named. One that would bring a price to zero or less is passed over, unless the product has a minimum.
- Categories, sizes and headings match in any case. SKUs match exactly, apart from spaces around them.
- A time that the clocks skip is moved later by the jump, and one that they repeat means its first occurrence.
- A product sits out a promotion by name. Changing its discount, its `round_to` or its end doesn't bring the product back in. It also sits out any other row of that name that began before that promotion's end, and by the time that her edit was seen, but none that begins later. After a renaming, that goes for the new name as well as the old, even if the product's row is away or flawed.
- Promotions' names match exactly, so a change of case is a renaming. Starts match as times, however they're spelled.
- Reports use a renamed promotion's new name, except for changes that an earlier run made. If several rows match, they use the one most like the old row, until a pass has planned that price again.
- Retyping the price that's already shown can't be seen, so it isn't an edit.
- A row that's cut short, or has no SKU, a repeated SKU, extra cells, or an unreadable price or `regular_price` is reported and left alone, even when its sale ends, and its overdue price is then listed. One with an unreadable minimum goes to its regular price.
- A row that's cut short is reported as that, whatever else is wrong with it. If what's left of its SKU is another row's, that row is left alone too.
- The minimum's column has something in it if any row's cell isn't blank, even a 0, an unreadable one or one in a row that's left alone. It may come back under any of its headings. `status` isn't a pass, so what it sees of the column isn't remembered. Only the column is remembered, and not which products had a minimum, so it's empty to a pass once she has cut out every row that has one.
- A price is called late if it changes more than a minute after its sale ended.
- A deleted row is remembered, and gets the right price if it's pasted back.
- While promotions.csv is missing or has a mistake, running sales end on time and no others start.
- With a missing or damaged ledger, no price is changed. Only `init` starts one.
- To `init`, a promotions.csv that's empty, unreadable or open for writing has a mistake. One that's missing, or has only its headings, doesn't.
- No price is changed while another program has the product file open for writing, even if a sale has ended, and the overdue prices are then listed. `apply` gives up after five seconds, and `run` keeps trying.
- If she saves at the same instant as the program, her version is put back and repriced. If she has saved again by then, the earlier one is kept as `FILE.rescued-N`, and is mentioned until she deletes it.
- On a disk that can't exchange two names, such as NFS, a save of hers in the instant between the last check and the rename can be lost.
- `run` keeps to the real path of the folder that it was started in, even if she got there by a link. A link that's named in `--shop` is followed afresh at each pass.
- `status` settles an interrupted save too. Stopping `run` leaves the prices as they are.
- If its output can't be written, `run` carries on, and any other command exits with 1 once its work is done. But they all wait for a reader that has only paused, such as a pager.
