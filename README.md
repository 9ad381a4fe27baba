# Put the Prices Back

`prices-back` runs timed sales for a shop whose storefront reads its prices from a spreadsheet, saved as CSV. You list your promotions in a second file. The program lowers the prices when a sale starts, and puts the right ones back when it ends, even if sales overlap, you edit the spreadsheet meanwhile, or the machine crashes. It's for Linux.

## Try it

Build the program, and go to an empty folder:

```sh
stet release -o out/prices-back
export PATH="$PWD/out:$PATH"
cd "$(mktemp -d)"
```

Make a product file, and have `init` remember its regular prices:

```sh
cat > products.csv <<END
sku,name,category,size,price,regular_price,min_price
TEE-M,Plain tee,tops,M,20.00,20.00,
COAT-XL,Wool coat,coats,XL,120.00,120.00,100.00
END
prices-back init
```

List two sales, and apply them. Winter takes 10% off everything for a week, and Flash takes 30.00 off coats for the next ten seconds.

```sh
cat > promotions.csv <<END
name,category,size,discount,starts,ends
Winter,,,10%,$(date +%F),$(date +%F -d '+7 days')
Flash,coats,,30.00 off,$(date +%F),$(date '+%F %T' -d '+10 seconds')
END
prices-back apply
cat products.csv
```

The tee is now 18.00. The coat gets the better of its two discounts, but stops at its minimum of 100.00. Now wait for Flash to end:

```sh
sleep 10
prices-back apply
prices-back status
```

The coat has gone up to 108.00, which is Winter's discount on its regular price. Finally, end Winter early by deleting its row:

```sh
sed -i '/^Winter/d' promotions.csv
prices-back apply
```

Both prices come back, and the file is just as you wrote it:

```text
Changed:
  TEE-M: 18.00 -> 20.00 (regular price)
  COAT-XL: 108.00 -> 120.00 (regular price)
```

## Running your sales

Run `prices-back init` once, in the folder with your product file, while every price is a regular one. It starts the *ledger*, which is the program's record of your regular prices and of the sale prices that it wrote. Then list your sales in promotions.csv, and leave `prices-back run` running.

The program works in *passes*. In each pass it reads both files, takes in your edits, and writes the prices that are due.

- `run` makes a pass whenever a sale starts or ends, or you save a file. If you stop it with Ctrl-C, the prices stay as they are.
- `apply` makes one pass, so you or cron can call it in place of `run`.
- `status` lists the promotions, what's on sale and what's due to change.

After a stop or a crash, the next pass settles any interrupted save, catches up, and lists the prices that came back late.

Add `--shop FOLDER` to work from another folder, and use `init NAME` if the product file isn't called products.csv. The exit code is 1 for a failure, 2 for a wrong command line, and 3 if the work was done but something needs you.

### The product file

Both files are UTF-8 CSV, and may have their columns in any order. The product file needs `sku`, `category`, `size` and `price`, and each row needs its own SKU. Prices look like `20`, `19.99`, `$19.99` or `19,99 €`, with no thousands separator. The program only ever changes `price` cells.

You can add two more columns at any time, even during a sale:

- **`regular_price`** is the amount that sales start from. It's best to give every product one, since your edits then can't lose a regular price. Your storefront can also show it as the "was" price.
- **`min_price`** is the lowest price that a sale may give. A column headed `Minimum` or `minimum_price` is the minimum price too, so don't use those headings for stock levels.

**A mistyped `regular_price` heading gets no warning.** The column is just ignored. If a `min_price` column that had anything in it goes missing, you're told, and nothing is discounted until it's back. To drop your minimums on purpose, empty the cells, `apply`, and then delete the column.

A row that can't be read is reported and left alone. But **a stray quote has the whole file refused,** as when you type a size of `32"` in a text editor. No price changes until you mend it, even if a sale ends.

### The promotions

promotions.csv has a row for each promotion:

```csv
name,category,size,discount,starts,ends,round_to
Winter,,,25%,2027-01-10,2027-01-31,.99
Big sizes,coats|tops,XL|XXL,30.00 off,2027-01-15 09:00,2027-01-15 18:00,
```

A blank category or size means all of them. Times are local, and an end with no time includes that day. You can change a row while its sale is running, or delete it to end the sale early. Where promotions overlap, the lowest price wins, and discounts never add up.

The `round_to` column is optional, and gives the cents that sale prices end in, such as `.99`, `.95` or `.00`. Here Winter takes a 34.99 shirt to 26.24, and then to the nearest such amount, which is 25.99. Only sale prices are rounded, and they still stop at your minimum. A blank cell means no rounding. So does **a mistyped `round_to` heading, which gets no warning.**

You can rename a running promotion, and it's still the same sale as long as its start stays the same. Changing the name and the start together makes a new sale.

## Editing prices during a sale

You can edit and save the product file whenever you like. The file can't say whether you typed a price or saved an old one by accident, so the program goes by the amount, and by whether the row has a `regular_price`. Three things can happen to a product as a result:

- It can *sit out* a sale, which means that this sale doesn't discount it, though later ones do.
- Its price can be *pinned*, which means that no sale changes it.
- It can be *on hold*, because what would be its regular price looks like a sale price. Its price is then left as it is, and each pass asks you about it.

You *answer* with one of these commands, each of which also makes a pass:

| Command | What it does |
|-|-|
| `keep SKU` | It makes the amount that's on hold the regular price. The product sits out the sales that the program had already started. |
| `restore SKU` | It replaces a price that's on hold, going by the earlier regular price. For a copied row, that's the one that the program suggested. |
| `rejoin SKU` | It lets the running sales discount a product that was sitting them out. |
| `unpin SKU` | It replaces a pinned price with today's regular or sale price. |

Each takes `--all` in place of SKUs. That also answers for holds and pins that the same pass finds, so `restore --all` can replace a price that you've just typed.

### If the row has a regular_price

- **To change the regular price, change `regular_price`.** The next pass works from the new amount. But if that's one of the product's own sale prices, or the price that it's already held at, the product is put on hold. Correct the cell or answer `keep`, since `restore` doesn't apply.
- **To sell at a price of your own, type it in `price`.** It's pinned, even if it's under your minimum, until you change or empty the cell or answer `unpin`. A price that differs from `regular_price` at `init` is pinned too. You're reminded of a pin when a sale that covers it ends.
- **To get today's price, leave `price` blank.** The next pass fills it in.
- **If you save an old window or copy a row, the old prices are replaced.** A price is *left over* if it has changed to any regular or sale price that the product has or had. On a new row, any product's sale price counts too. A left-over price is replaced even if you did type it. To sell at that price, put it in `regular_price`, and answer `keep` if it's held.

### If it has none

- **A price that you type is the new regular price.** It sits out the sales that the program had already started, until you answer `rejoin`, and later sales start from it. The same goes for the prices in a window that you opened before the sale and save during it.
- **A price that looks like a sale price is put on hold,** as after you copy a discounted row, or save a window that has been open since a sale. Answer `keep` if it's yours or `restore` if it isn't, or type another price. This happens more often if your regular prices end in the same cents as a `round_to`.

## Looking after the shop's folder

The ledger is kept in `.prices-back/`, so back up and restore the whole folder together. `run` carries on with a folder that you restore to the same path. **Putting back an older ledger by itself can compound a discount,** since it doesn't know the sale prices that were written after it.

If you lose the ledger, no price changes until you run `init` again. That can't know which prices are regular, so it refuses if promotions.csv has a mistake or a sale that has begun, even one that's over. Check that every price is regular, and take those rows out until `init` is done.

Run the program as the product file's owner. The file is replaced whole, so it can't be a symbolic link, and the storefront should open it by name and not through a hard link.

### If a save of yours is cut short

A last row with no line end counts as cut short if it has fewer cells than the headings, or if it ends in a `price` or `regular_price` that's lower than it was. It's reported and left alone. Save the file again, or add a line end if the row is right. Rows after a cut count as deleted, and a deleted row gets the right price when it's back.

Some cuts can't be seen, so what's left is read as if you'd typed it. That happens in these cases:

- The cut is at the end of a row or of the headings, or it leaves the last cell empty.
- It's in the last column, and that isn't `price` or `regular_price`. A `min_price` of 100.00 may then be read as 10.
- It leaves at least the earlier amount, as when you raise 9 to 120 and 12 is left, or the cell had no earlier amount.
- The row gets a line end before you mend it, as when you open the cut file and save that.

## Limits

These are known bugs:

- `rejoin` has to be repeated if its own pass brings the sale back, as when you've just extended one that had ended.
- The lists of late and overdue prices can be wrong after you edit a sale's end, or delete a product's row.
- Renaming 1,000 sales that 5,000 products sit out takes about two minutes.
- A price that you type can be held for matching another product's price in a sale that's over.
- On a full disk, an answer can be reported as done when it wasn't saved, though the exit code is 1.
- If you save twice during one pass, one version can be set aside as `FILE.rescued-N`. That should be the earlier one, but it can be the later.

These come from the way that the program works:

- A sale price that you paste over another product's price becomes that product's regular price, if its row has no `regular_price` and the first product had already moved on to another price. That can happen while the sale is still running.
- On a disk that can't exchange two names, such as NFS, a save of yours can be lost if it comes in the instant before the file is replaced.
- A crash or lost output can lose a list of pins, or of prices that changed on time. Late prices are kept until they've been printed, so they may be listed twice.
- Each product that sits out sales has its own list of them. Editing 5,000 prices during 20 sales leaves a ledger of under 3 MB, but 100,000 during 100 leaves one of about 540 MB, and a pass then needs up to 2.2 GB of memory. Renaming all 100 doubles that ledger, in a pass that needs 3.8 GB.

## Upgrading

An earlier version's ledger still opens, so you don't need `init`. **Restart `run` when you upgrade,** since an earlier version may refuse the ledger once this one has written it, and may ignore `regular_price` or `round_to`.

Earlier versions remembered less, which can show in these ways:

- A lost `min_price` column is only noticed once a pass of this version has seen its minimums.
- A regular price that you replaced before the program had `regular_price` is pinned if it comes back. So is a new row's left-over price that was replaced before the program had `round_to`.
- Any price that was held before the program had `regular_price` counts as one of that product's own sale prices.
- An amount that you kept may have been forgotten as a sale price.
- Until a pass has seen a row again, a cut is judged as if its `regular_price` cell had held the product's regular price.
- If an earlier version held a new row, it stored the price that it suggested as that row's regular one. Give such a row its own `regular_price` before you `unpin` it.

## What's proved, and what's only tested

The program is written in Stet, whose compiler can prove that a rule holds for every input. In short, the prices that a pass chooses are proved to follow the rules below, and so is the order in which it saves them. Reading the files, writing the cells, recovering from a crash and reporting are only tested. The proofs don't rule out the program stopping on an internal error, and they say nothing of what a disk keeps in a crash.

### Proved of the prices that a pass chooses

These rules are in src/rules.stet, and in the claims of the code that it calls. They have three gaps:

- They go by the files as they were read, so a cut that can't be seen counts as your edit. No price is chosen for a row that's left alone or a file that's refused, so their sale prices stay.
- They go by the sale prices that the ledger remembers. Each is remembered as it's chosen, and one that you `keep` is set aside while it's that product's regular price.
- If a rule makes an exception for an answer, it isn't proved of any product in the pass that takes that answer, even one that you didn't name.

These hold for every row:

- Unless its price is pinned or on hold, it gets the lowest price that any one running promotion gives on its regular price, among those that cover it and that it doesn't sit out.
- A sale price is above zero, below the regular price and not under your minimum. A promotion that can't give such a price is passed over.
- A promotion with no `round_to` gives its discount to the cent. With one, a discounted price that's above zero goes to the nearest amount that ends in those cents, or the lower of two, so rounding costs you at most 0.50. Either way, the price then stops at your minimum.
- With no sale running, each price that isn't pinned or on hold is the regular one. The same goes while a `min_price` column that had something in it is missing, and only seeing that column empty makes the program forget that it had minimums.
- A product's regular price is never one of its own sale prices, and no edit or answer makes it forget one of those.
- Unless you answer `restore`, a new regular price only comes from the product's own row, and never from one that it seems to be a copy of.
- A product whose row is left alone, as when it counts as cut short, keeps its regular price.

These hold for a row with a `regular_price`:

- That amount is the regular price, unless the product is on hold. A price that's written is that amount, or one running promotion's discount on it.
- Unless you answer `keep`, the row is held if that amount is one of its own sale prices, or the one that it's already held for, and not otherwise. A hold leaves its regular price as it was.
- In a pass with no answer, a new or changed price is pinned unless it's left over, and a left-over one never is.
- In a pass with no answer, editing either cell doesn't change which sales the product sits out.
- A sale price that's left over on a new row is remembered as left over for that product, and no pass forgets it.

These hold for a row without one:

- Unless you answer `keep`, a regular price that's known only changes to the price in its row. It never changes to one of its own sale prices, or to one that another product is on sale at.
- Unless you answer `keep`, a new row's price isn't taken as regular if it's any product's sale price.
- In a pass with no answer, a price that you've changed is either held or becomes the regular one. As the regular one, it sits out the sales that were in effect at the pass before, so their ending can't change it. Any other sale may discount it, unless it shares a name with one of those and has already begun.

These hold for pins, renamed sales and answers:

- Unless you answer `unpin`, a pinned price whose amount you haven't changed stays pinned, even if its row is away, and no other price is chosen for it.
- Unless you answer `rejoin`, a product that sat out a sale still does once it's renamed. So does a price that you typed or kept in the same pass.
- In a pass with no answer, a price that you haven't changed sits out no more sales than it did.
- An answer only reaches the products that you name. `keep` and `restore` only apply to a product on hold, and a kept price sits out the same sales as a typed one.

### Proved of saving

A pass writes the new product file as a draft, and then puts that in the old one's place. These rules are in src/shops.stet and src/main.stet.

- The draft is made from the file that was read and the prices that were chosen. It replaces the product file only after the ledger has been written with the same prices, and the product file has been checked once more.
- A save that succeeds has recorded the whole ledger, even if no price changed.
- The folder is synced before the ledger says whether the draft replaced the file, and the ledger says so before the draft is removed or rescued. That write also keeps the late prices, for listing.
- Nothing but `init`, taking the lock, saving, settling a save and noting that late prices were listed can change a file.
- `init` only starts a ledger if promotions.csv is missing, or was read with no mistake and no sale that has begun.

### Checked as the program runs

A ledger is refused if it has a regular price among that product's sale prices, has a product on sale or held at a price that it doesn't remember, or has prices waiting to be written and no save under way.

### Only tested

Tests, and not proofs, check these things:

- The files are read correctly. That includes telling which rows are cut short or flawed, matching categories and sizes, and telling whether the `min_price` column is filled, empty or missing.
- Prices are written into the right cells, and so never into `regular_price`.
- The rules carry over from one pass to the next. That takes a ledger that reads back, and a recovery that works out how far an interrupted save got.
- `init` pins the right prices, and the right regular price is suggested for a copied row.
- A product's own sale prices are told from others' that it was held at, and a new row's left-over price causes no later hold.
- The reports are right and late prices reach you, apart from the bugs above. `run` keeps time, and keeps to the shop's path.

src/passes.tests compares weeks of random edits, answers, sales and power cuts with a plain model of a shop. The tests in src/end_to_end/ run the whole program on a simulated machine, with kills, power cuts, disk errors, an edit of yours at each file operation, and a save that's cut at every byte. The scripts in test/ try real kills, replacing the folder under `run`, and 100,000 products.

To check all of this, run `stet prove --thorough` and then `stet test --thorough --scripts`. NOTES.md has the rules that must always hold, and the finer ones that this page leaves out.
