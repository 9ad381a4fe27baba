# Put the Prices Back

`prices-back` runs timed sales by editing the prices in a shop's product file, and puts the right prices back afterward, through overlapping promotions, your own edits and crashes. It's for Linux.

## Try it

Build it with `stet release -o out/prices-back`, and put out/ on your PATH. Then, in an empty folder:

```sh
cat > products.csv <<END
sku,name,category,size,price,regular_price,min_price
TEE-M,Plain tee,tops,M,20.00,20.00,
COAT-XL,Wool coat,coats,XL,120.00,120.00,100.00
END
prices-back init    # once, while every price is a regular one

cat >> promotions.csv <<END
Winter,,,10%,$(date +%F),$(date +%F -d '+7 days')
Big sizes,coats|tops,XL|XXL,30.00 off,$(date +%F),$(date +%F -d tomorrow) 18:00
END
prices-back apply   # the tee is now 18.00, and the coat stops at its minimum of 100.00
prices-back status
prices-back run     # starts and ends sales on time, and follows your edits, until Ctrl-C
```

Prices change only while `run` is running, or when you or cron call `apply`. After a stop or a crash, either one settles any interrupted save, catches up, and lists the prices that came back late. Use `--shop FOLDER` from another folder, and `init NAME` if the product file has another name. The exit code is 1 for a failure, 2 for a wrong command line, and 3 if the work was done but something needs you.

## The files

Both are UTF-8 CSV, with their columns in any order.

- **The product file** needs `sku`, `category`, `size` and `price`, and may have `regular_price` (recommended) and `min_price`. Each row needs its own SKU. Only price cells are ever changed. Prices look like `20`, `19.99`, `$19.99` or `19,99 €`, with no thousands separator.
- **promotions.csv** has `name`, `category`, `size`, `discount`, `starts` and `ends`, and may have `round_to`. A blank category or size means all. Times are local, and an end with no time includes that day. Delete a row to end its sale early.

If `min_price` had anything in it when `init` or a pass last saw it, and then goes missing, as when you mistype its heading, nothing is discounted: each price that isn't pinned or on hold goes to its regular one. You're told in one message, with exit code 3, and `run` carries on. The sales still count as running, and their discounts return with the column. To drop your minimums on purpose, empty the cells, `apply`, and then delete the column. A shop that an earlier version set up is protected from the first pass that sees its minimums.

Your regular prices are kept in `.prices-back/`, so back up and restore the whole folder together. `run` keeps to the path that the shop had when it started, so it carries on with a folder that you put there. While nothing is there, it tells you, and keeps trying. Run the program as the product file's owner. The file is replaced whole, so it can't be a symbolic link, and the storefront should open it by name and not through a hard link. On a disk that can't exchange two names, such as NFS, a save of yours can be lost if it comes in the instant before the file is replaced.

`init` can't know which prices are regular, so it refuses, with exit code 1, if promotions.csv has a mistake or a sale that has begun, even one that's over. Check that every price is regular, and take those rows out until `init` is done. **Putting back an older ledger by itself can still compound a discount,** since it doesn't know the sale prices that were written after it.

## If a save of yours is cut short

A last row with no line end counts as cut short if it has fewer cells than the headings, or if it ends in a `price` or `regular_price` that's lower than that cell had after the row was last usable. It's reported and left alone. Save the file again, or add a line end if the row is right. Rows after a cut count as deleted, and get the right prices when they're back.

**These cuts can't be seen,** so what's left is read as if you'd typed it:

- One at the end of a row, or of the headings.
- One in the last column, if that isn't `price` or `regular_price`. A `min_price` of 100.00 may be read as 10.
- One that leaves the last cell empty.
- One in a last `price` or `regular_price` that leaves at least the earlier amount, as when you raise 9 to 120 and 12 is left, or that has no earlier amount, as in a new row or a cell that was blank.
- One that gets a line end before you mend it, as when you open the cut file and save that.

## Ending sale prices in .99

Add a `round_to` column to promotions.csv, at any time and with no `init`:

```csv
name,category,size,discount,starts,ends,round_to
Winter,,,25%,2027-01-10,2027-01-31,.99
Coats,coats,,30.00 off,2027-01-10,2027-01-31,
```

Winter takes a 34.99 shirt to 26.24, and then to 25.99: the nearest amount that ends in those cents, or the lower of two that are as near. Amounts off are rounded in the same way.

- **Write the cents,** such as `.99` or `.95`, or `.00` for whole amounts. `0.99`, `0,99`, `0.5` and `0` are read too, and a blank cell means no rounding. Anything else, such as `99`, is a mistake, and you're told its row.
- **You can fill, change or empty the cell during a sale.** The next pass follows it, and whatever sat the sale out still does.
- **A rounded price still stops at your minimum,** which isn't rounded. A promotion is passed over for a product if it would round to the regular price or above, or to zero with no minimum. Where promotions overlap, the lowest price after rounding wins.
- **Only sale prices are rounded,** and never a regular price, a pinned one or one that's on hold. But if your regular prices end in the same cents, a new or edited one will more often look like a sale price, and be held. Giving a new row a `regular_price` avoids that.

## Stating your regular prices

**Give every product a `regular_price`.** Then you can save an old window, add a product or adjust a sale price without losing a regular price, and your storefront can show it as the "was" price. Only you write that column. You can add it at any time, even during a sale, with no `init`.

- **Sales start from that amount.** With no discount, the price cell gets it as you spelled it, unless it already shows that amount. When you change it, the next pass works from the new amount, and the product sits out just the sales that it already did. If it's unreadable, the row is reported and left alone.
- **If you fill or change it to one of the product's own sale prices,** or the price that it's held at, the product is put on hold. Correct the cell, or accept the amount with `prices-back keep SKU`, and it then sits out the sales that the program had started. `restore` doesn't apply. Nothing else holds such a row, so a new row's `regular_price` is always trusted.
- **A blank price is filled in,** in the style of `regular_price`.
- **A left-over price is replaced** with today's right one, and listed under its own heading. That's one that has changed to any regular or sale price that the product has or had. On a new row, it's the regular price, or any price that was ever any product's sale price, and it then stays left over for that product.
- **Any other price that you type is pinned,** and so is one that differs from `regular_price` at `init`. It isn't the regular price, and may be under your minimum. It stands through sales, restarts and changes of `regular_price`, until you change or empty its cell, or run `prices-back unpin SKU` or `unpin --all`. It's listed when it's pinned and when a sale that covers it ends, and `status` shows it as `pinned`. A pin alone doesn't make the exit code 3.

The file can't say whether you typed a price that looks left over, so **it never counts as changed by hand**, and is replaced even if you did. To sell at that price, put it in `regular_price` instead, and answer `keep` if it's held.

If you empty `regular_price`, or the column goes, the product keeps its last regular price and any pin, and otherwise follows the next section.

## Editing a row with no regular_price

A price that you type is the product's new regular price. It stands through the sales that the program had already started, and later ones start from it. That includes one whose start time has come since `apply` or `run` last looked. `prices-back rejoin SKU` has the running sales discount it too. Only the amount counts, so changing only a currency symbol isn't an edit: change $80.00 to €80.00 during a sale, and $100 comes back.

If the price that you save looks like a sale price, as after you copy a discounted row or save a window that was open since the sale, it's put **on hold**: neither changed nor discounted. Answer with `prices-back keep SKU` if it's yours, or `prices-back restore SKU` if it's left over, or type another price. An amount that you keep looks like a sale price again once it's no longer the regular one. All three commands take `--all`. That also answers for holds that the same pass finds, which you haven't been told of yet, so `restore --all` can replace a price that you've just typed.

## Renaming a sale

You can rename a running promotion. If one was in effect at the last pass, and no row has its name and start any more, then any row with that start, under a name that wasn't in effect then, is that promotion renamed. A product that sat out the old name sits out each new one. Anything else is a new sale, which may discount your price. So **changing the name and the start together makes a new sale**. So does taking the name of another running promotion, or renaming just one of two rows that share a name and a start.

## What's proved, and what's tested

A *pass* is one look at the shop, by `apply`, `run` or an answer of yours. It plans a price for each usable row, and saves the plan.

**Proved of every pass's plan** (src/rules.stet, and `reprice` in src/passes.stet). The rules below share three gaps:

- They go by the files as they were read. A cut that can't be seen counts as your edit. A row that's left alone gets no plan, and nor does a file that's refused, so their sale prices stay.
- They go by the sale prices that are *remembered*. Each is remembered when it's planned. One that you `keep` is set aside while it's that product's regular price.
- A rule that makes an exception for an answer isn't proved of any product in the pass that takes that answer, even one that you didn't name.

*Sale prices*

- Each row gets the lowest price that any one running promotion gives on its regular price, among those that cover it and that it doesn't sit out. But a price that's pinned or on hold is left alone.
- A sale price is above zero, below the regular price and not under your minimum. A promotion that can't give such a price is passed over.
- A promotion with no `round_to` gives its discount to the cent. With one, a discounted price that's above zero goes to the nearest amount that ends in those cents, or the lower of two, so rounding costs you at most 0.50. Either way, the price then stops at your minimum. The other rules here hold whatever `round_to` is.
- With no sale running, each price that isn't pinned or on hold is planned at the regular one.
- The same goes while a `min_price` column that had something in it is missing. Only seeing the column empty makes a plan forget that it had minimums.
- A product's regular price is never one of its own remembered sale prices.
- Unless you answer `restore`, a new regular price only comes from the product's own row, and never from one that it seems to be a copy of.
- No edit or answer makes a product forget one of its own sale prices. It only stops counting while it's the regular price.
- A product whose row is left alone, as when it counts as cut short, keeps its regular price, and nothing is planned for it.

*Rows with a `regular_price`*

- That amount is the regular price, unless the product is on hold. What's planned is that amount, or one running promotion's discount on it.
- Unless you answer `keep`, the row is held if that amount is one of its own remembered sale prices, or the one that it's already held for, and not otherwise. A hold leaves its regular price as it was.
- In a pass with no answer, a new or changed price is pinned unless it's left over, and a left-over one never is.
- In a pass with no answer, editing either cell doesn't change which sales the product sits out.
- A sale price that's left over on a new row is remembered as left over for that product, and no plan forgets it.

*Rows without one*

- Unless you answer `keep`, a regular price that's known only changes to the price in its row. It never changes to one of its own remembered sale prices, or to one that another product is on sale at.
- Unless you answer `keep`, a new row's price isn't taken as regular if it's any product's remembered sale price.
- In a pass with no answer, a price that you've changed is either held or becomes the regular one. As the regular one, it sits out the sales that were in effect at the pass before, so their ending can't change it. Any other sale may discount it, unless it shares a name with one of those and has already begun.

*Pins, renamings and answers*

- Unless you answer `unpin`, a pinned price whose amount you haven't changed stays pinned, even if its row is away, and nothing is planned over it.
- Unless you answer `rejoin`, a product that sat out a sale still does once it's renamed, as "Renaming a sale" describes. So does a price that you typed or kept in the same pass.
- In a pass with no answer, a price that you haven't changed sits out no more sales than it did.
- An answer only reaches the products that you name. `keep` and `restore` only apply to a product on hold, and a kept price sits out the same sales as a typed one.

**Proved of the order of a save** (src/shops.stet):

- The draft is made from the file that was read and that plan. It replaces the product file only after the ledger has been written with the same plan, and the product file has been checked once more.
- A save that succeeds has recorded the whole ledger, even if no price changed.
- The folder is synced before the ledger says whether a save landed, and the ledger says so before the draft is removed or rescued.
- The write that says that a save landed also keeps its late prices, for listing.
- Nothing but `init`, taking the lock, saving, settling and noting that late prices were listed can change a file.

**Proved of `init`:** it only starts a ledger if promotions.csv is missing, or was read with no mistake and no sale that has begun.

The proofs don't rule out a panic, and say nothing of what a disk keeps in a crash.

**Checked at run time:** a ledger is refused if it has a regular price among that product's sale prices, has a product on sale or held at a price that it doesn't remember, or has planned prices and no save.

**Only tested:**

- Reading the files, telling which rows are cut short or flawed, matching categories and sizes, and telling whether the `min_price` column is filled, empty or missing.
- Writing the prices into the right cells, and so never into `regular_price`.
- That the rules carry over from one pass to the next. That takes a ledger that reads back, and a recovery that works out whether an interrupted save landed.
- Which prices `init` pins, and the regular price that's suggested for a copied row.
- Telling a product's own sale prices from others' that it was held at, and that a new row's left-over price causes no later hold.
- The reports, which prices count as late and that those reach you, `run`'s timing, and that it keeps to the shop's path.

src/passes.tests compares runs of passes with a plain model, through edits, copied and deleted rows, answers, renamed sales, changes of `round_to`, pins, blank prices, `regular_price` and minimum columns that come and go, a missing last line end, weeks of sales and power cuts. Other tests simulate kills, power cuts and disk errors during a save or a recovery, and an edit of yours at each file operation. One cuts a save of yours at every byte. The scripts in test/ try real kills, replacing the folder under `run`, and 100,000 products.

**Limits:**

- A sale price that you paste over the price of another product, which the program already knows and which has no `regular_price`, counts as one that you typed, if the row that it came from had moved on to another price by the pass before. That can be so while its sale is still running.
- A crash or lost output can lose a list of pins, or of prices that changed on time. Late prices are kept until they've been printed, so they may be listed twice.
- Versions from before `regular_price` didn't remember the regular prices that you replaced, so one of those is pinned if it comes back. They also refuse a ledger that remembers such things, so restart `run` when you upgrade.
- Versions from before `round_to` didn't remember a new row's left-over price, so one that they replaced is pinned if it comes back. They ignore the column, and refuse the ledger while a sale with a `round_to` is in effect.
- Versions that didn't look for cuts didn't remember whether `regular_price` was blank. Until a pass has seen the row again, that cell is taken to have had the product's regular price. They refuse a ledger that does remember it, so restart `run` for this upgrade too.
- An amount that you kept under an earlier version may have been forgotten as a sale price, and doesn't come back.
- If an earlier version held a new row, it stored the price that it suggested as that row's regular one, and the two can't be told apart now. Give such a row its own `regular_price` before you `unpin` it.
- Each price that you edit in a row with no `regular_price`, or that you `keep`, has its own list of the sales that were running. Editing 5,000 prices during 20 sales leaves a ledger of under 3 MB, but 100,000 during 100 leaves one of about 540 MB, and a pass then needs up to 2.2 GB of memory. Renaming all 100 doubles that ledger, in a pass that needs 3.8 GB.
