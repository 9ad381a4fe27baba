# Notes

## Rules that must always hold
"She" is the shop's owner.

1. A sale price is never taken for her regular price, so discounts never compound. An amount that a product has been on sale at always counts as one of its sale prices, except while it's that product's regular price. In `regular_price`, only the product's own sale prices and the price that it's held at are questioned, so a new row's never is.
2. The best promotion that a product is eligible for wins, worked out from its regular price. If its row has a `regular_price`, it's only ever discounted from that amount.
3. A sale never gives a product away, raises its price or takes it below her minimum, however it's rounded, and even if the minimum's column has been lost.
4. Ending a sale never overwrites a price that she changed by hand, and starting one never changes a pinned price. A price that's left over beside a `regular_price` doesn't count as changed by hand.
5. When the sales are over her regular prices come back, except where a price is pinned or on hold, whatever crashed, and she's told which were late.
6. The storefront always sees a whole file, and nothing that she saved in it is lost. The program never changes a `regular_price`.
7. Renaming a running promotion never discounts a price that was sitting it out.
8. A row that counts as cut short is never written, and never changes a regular price.
9. A regular price that was only suggested for a new row is never used unless she answers `restore`. So if she types it beside a `regular_price`, it's pinned.

## Other rules
These are the ones that neither SPEC.md nor README.md gives.

### Rows with a `regular_price`
- With no discount, the price cell gets `regular_price` as she spelled it, unless it already shows that amount.
- A left-over price that's replaced is listed under a heading of its own.
- While `regular_price` has a product on hold, its price cell isn't written, even if it's blank, left over or unpinned. A price that she types there is pinned, and the hold goes on. Emptying `regular_price` ends that hold, and the doubted amount is forgotten, but a hold on the price cell from before it was filled goes on.
- If she fills in `regular_price` for a price that's on hold, with another amount, that price is left over. But it's pinned if she typed it over a known product's price, and it was only ever another product's sale price, and wasn't left over when the row was new.
- If she empties `regular_price`, or the column goes, the product keeps its last regular price and any pin. That pin lasts until she unpins it or types another price. A blank price is then unreadable, and doesn't end the pin.

### Pins
- A pin outlasts changes of `regular_price`. A price that was pinned doesn't count as one that the product had, so a window that still shows it pins it again.
- A pin is listed when it's made, and when a sale stops covering its product, whether that expires, is deleted or is narrowed, and even if the product sat it out. Renaming or extending a sale doesn't end it. A pin whose row is away or left alone isn't listed.
- `status` shows a pin as `pinned`, and a pin alone doesn't make the exit code 3.
- `unpin` is refused if the product's regular price was never known, as for a new row that has only been on hold.

### Holds in rows with no `regular_price`
- A changed price is held if it was ever planned as that product's sale price, or is another product's sale price now and isn't its own regular price. A deleted row's sale price counts while that sale is in effect.
- A new row's price is held if it was ever any product's sale price, and then counts as one of its own. `restore` is only offered if the other product's row still shows that price or has gone. Any other new row joins the running sales.
- Until she answers `restore`, a new row that's on hold is shown as regularly unknown. If she types the suggested price and that's held too, it's no longer offered.
- Once a kept amount is no longer the regular price, it counts just as it did before `keep`, so one that was only ever another product's sale price still isn't this one's own. For other rows, that starts with the next pass.

### Sitting out, and renamed sales
- The sales that a typed or kept price sits out are those that were in effect at the last pass, so one that has begun since discounts it. Sales stay in effect while the minimum's column is lost.
- A product sits out a promotion by name. Changing its discount, its `round_to` or its end doesn't bring the product back in. It also sits out any other row of that name that began before that promotion's end, and by the time that her edit was seen, but none that begins later.
- If a promotion was in effect at the last pass, and no row has its name and start any more, then any row with that start, under a name that wasn't in effect then, is that promotion renamed. So taking the name of another running promotion makes a new sale, as does renaming just one of two rows that share a name and a start.
- A product that sat out the old name sits out each new one as well, even if its row is away or flawed.
- Promotions' names match exactly, so a change of case is a renaming. Starts match as times, however they're spelled.
- Reports use a renamed promotion's new name, except for changes that an earlier run made. If several rows match, they use the one most like the old row, until a pass has planned that price again.

### Amounts
- Only a change of amount is an edit, and not a change of currency symbol, or retyping the price that's shown.
- A sale price has two decimals, and is written in the style of the price cell, or of `regular_price` if that cell is blank. If no price cell has decimals, the decimal mark comes from `regular_price`. A regular price comes back spelled as she wrote it.
- A percentage is rounded to the nearest cent, and a half goes up.
- `round_to` applies to amounts off too, and comes before promotions are compared. With `.99`, 0.30 goes to 0.99.
- A discount that leaves zero or less isn't rounded up to a price. It's passed over, unless the product has a minimum.
- If promotions tie, the one that's listed first is named.

### Reading the files
- Categories, sizes and headings match in any case. SKUs match exactly, apart from spaces around them.
- `round_to` is `0`, or one or two digits after a point or a comma, with or without a `0` in front. So `.5` and `,99` are read, and `99` and `$0.99` are mistakes.
- A time that the clocks skip is moved later by the jump, and one that they repeat means its first occurrence.
- While promotions.csv is missing or has a mistake, she's told, running sales end on time and no others start.
- To `init`, a promotions.csv that's empty, unreadable or open for writing has a mistake. One that has only its headings doesn't.
- A row that's cut short, or has no SKU, a repeated SKU, extra cells, or an unreadable price or `regular_price` is left alone even when its sale ends, and its overdue price is then listed. One with an unreadable minimum goes to its regular price.
- A cut is judged against what the cell had after the row was last usable. A row that's cut short is reported as that, whatever else is wrong with it. If what's left of its SKU is another row's, that row is left alone too.
- The minimum's column has something in it if any row's cell isn't blank, even a 0, an unreadable one or one in a row that's left alone. What `init` or a pass sees of it is remembered, but not what `status` sees. Only the column is remembered, and not which products had a minimum, so it's empty once she has cut out every row that has one. Its loss is one message, with exit code 3, and it may come back under any of its headings.

### Saving and running
- A price is called late if it changes more than a minute after its sale ended.
- No price is changed while another program has the product file open for writing, even if a sale has ended, and the overdue prices are then listed. `apply` gives up after five seconds, and `run` keeps trying.
- If she saves at the same instant as the program, her version is put back and repriced. If she has saved again by then, it's rescued, and mentioned until she deletes it.
- `run` keeps to the real path of the folder that it was started in, even if she got there by a link. A link that's named in `--shop` is followed afresh at each pass. While nothing is at the path, `run` says so, and keeps trying.
- `init` writes no price, so a blank one waits for the first pass. `status` settles an interrupted save, as a pass does.
- With a damaged ledger, no price is changed.
- If its output can't be written, `run` carries on, and any other command exits with 1 once its work is done. But they all wait for a reader that has only paused, such as a pager.
