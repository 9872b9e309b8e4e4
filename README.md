# bookcredit

Credits the books that shops send back against the invoices that they were bought on. For each shop it prints the old credit note, which a Go function works out at today's price, then the new one, and then how much of the difference comes from price, discount and ineligible copies.

Building needs Stet, Go 1.23 or later, and a C compiler. Keep the folder tmp/main.foreign beside the program.

    stet build
    tmp/main example/purchases.csv example/returns.csv

That prints [example/notes.txt](example/notes.txt), which ends:

    From the old credit to the new
    Return  Title          Old  Price  Discount  Ineligible    New  Difference
    R-8     Salt Roads  120.00  -4.80     -7.20      -36.00  72.00      -48.00
    Total               120.00  -4.80     -7.20      -36.00  72.00      -48.00

**Without a ledger, the command remembers nothing between runs.** Keep the earlier purchases and returns in the files, and give the first day that hasn't been credited yet. Earlier returns still use up their copies, but aren't printed.

    tmp/main example/purchases.csv example/returns.csv --from 2026-12-01

It exits with 1 for a mistake in a file, with 2 for a wrong option or a file that can't be read, and with 3 if it can't write the notes or save the ledger.

A misspelled name gets no credit. So for each printed return whose shop, or else whose title, is on no purchase of any date, there's a warning on standard error. The notes and the exit code stay the same.

    bookcredit: warning: return R-1: no purchase has the shop owl

## Shop-worn copies
To credit stickered or faded copies at a discount that you've agreed with the shop, put it in the returns' `agreed_discount` column. Each row has its own. An empty cell, or no such column, means that nothing was agreed.

    return,date,shop,title,copies,agreed_discount
    R-1,2026-07-01,Owl Books,Salt Roads,3,60
    R-1,2026-07-01,Owl Books,Night Ferry,2,

It comes off the invoice's list price, in place of the invoice's discount, and each copy is rounded down to the cent. So a copy bought at 20.00 less 40%, with 60 agreed, gets 8.00. The new note and the ledger show the discount that was credited, and the old note doesn't change. The same copies are accepted, from the same invoices, and they're used up even if they get 0.00.

**A copy never gets more than the shop paid for it.** With 30 agreed, that copy gets 12.00 and not 14.00, and its line shows the invoice's 40%. So `0` gives the invoice's price, and not the list price.

That may be a slip, such as `0.6` for 60, so each printed row whose agreed discount gave way on any copy gets one warning. These follow all other warnings, in the order that returns are matched. The run isn't refused, so look for them in the drafts.

    bookcredit: warning: return R-1: the agreed discount on Salt Roads would credit more than was paid

### Clean and worn copies of one title
Give each kind its own row. Rows with the same number, shop and title need one date, and agreed discounts that all differ. Empty is a value of its own, and `60` is `60.00`. At 20.00 less 40%, these get 36.00 and 16.00:

    return,date,shop,title,copies,agreed_discount
    R-1,2026-07-01,Owl Books,Salt Roads,3,
    R-1,2026-07-01,Owl Books,Salt Roads,2,60

Each is printed, warned of and recorded like any other row, with its own refused copies. There are two limits:
- **The rows' order decides which invoices each uses,** since they're matched as they're listed. So where the invoices' prices or discounts differ, it can change the credit.
- **A row that's listed again with another agreed discount counts as more copies.** To correct a discount, change its row.

## Running a month
A ledger numbers the notes and remembers them, so that nothing is credited twice, and a return that's keyed in late is still credited. A new ledger is an empty file. A missing one exits with 2, and so does `--from` with a ledger, or `--issue` without one.

    touch ledger.csv

First look over the drafts, for all the returns that aren't on the ledger. That writes nothing.

    tmp/main example/purchases.csv example/returns.csv --ledger ledger.csv

Then issue those that are dated up to the month's end. A note is only printed once, so add it to a file with `>>`, which a second run cannot wipe out.

    tmp/main example/purchases.csv example/returns.csv --ledger ledger.csv --issue 2026-11-30 >> november.txt

Each shop in turn takes the next number, even if it gets 0.00, as in `== Owl Books: credit note 2, 2026-11-30 ==`. Each later return gets a warning, such as `return R-9: waits until 2026-12-10`. If there's no return to print, either command prints `Nothing new to credit.` The ledger now has a row for each line of the new notes, and one for the refused copies of each row of the returns:

    note,issued,return,date,shop,title,invoice,line,copies,list_price,discount,credit
    1,2026-11-30,R-7,2026-10-20,Fox & Page,Night Ferry,I-180,,3,12.99,42.50,22.38
    2,2026-11-30,R-8,2026-11-05,Owl Books,Salt Roads,I-140,,4,18.00,50.00,36.00
    2,2026-11-30,R-8,2026-11-05,Owl Books,Salt Roads,I-171,,3,20.00,40.00,36.00
    2,2026-11-30,R-8,2026-11-05,Owl Books,Salt Roads,,,3,,,0.00

The header is exactly that, `line` is empty if the purchases have none, and money and discounts have two decimal places. Give accounts a copy, since a spreadsheet that saves the file may rewrite its numbers.

The ledger is saved whole or not at all, before any note is printed, and it's safe to start two runs at once. If it can't be saved, nothing is printed. If printing then fails, the message gives the numbers that were issued. If a run is killed, look at the ledger's last rows to see whether it issued its notes.

### What a ledger settles
- A return is on the ledger if a row has its number, shop and title. It's settled for good, refusals included, and may be taken out of the returns file. If it's there with another date or number of copies, the run is refused with "already issued". Its rows' copies are added together for that, so it may be split or joined, but can't grow or shrink. Adding, changing or removing its agreed discounts changes nothing, unless that makes a row a repeat.
- Credited copies stay used up, so their purchases have to stay in the file. A credited row belongs to the returnable, non-free purchase with its invoice, shop and title, and its line if both have one. If there isn't exactly one, or it has fewer copies than were credited, the run is refused with "no longer matches".
- Correcting a purchase's price, discount or dates only affects later credits, unless it makes credited copies free.
- Every number from 1 to the ledger's highest must have a row. If not, drafts and issues are refused, naming the lowest, as in "credit note 1 is missing". Put its rows back from a copy of the ledger.

A refused run exits with 1, and prints and issues nothing. So does a malformed ledger.

**Losing the last notes, or part of a note, can go unseen,** since that leaves no gap. Those returns can then be paid again, so keep copies of the ledger.

**A respelled return counts as new.** If `R-7` becomes `R-07`, or its shop or title is corrected, it's issued again, and is credited with any copies that are left.

### Starting a ledger when earlier returns were already credited
Those returns have to be on the ledger, or their copies can be credited again. The files can't say what was sent, so there's one rule: **the opening run takes every return dated up to the last day credited, even missed ones.** That day is the date of the latest return on any note that was sent, or later. Say that it's 31 October.

1. Check that the returns file has every return up to that day, including any that were keyed in late and missed. Give any shop-worn ones their agreed discounts. Later returns can stay in the file, and will wait.
2. Issue them onto an empty ledger. Don't send these notes, or give their rows to accounts, but leave the rows on the ledger.

       touch ledger.csv
       tmp/main purchases.csv returns.csv --ledger ledger.csv --issue 2026-10-31 >> opening.txt

3. For each shop, compare the total of its new credit note in opening.txt with the total of the notes that it was sent. **Settle any difference once, by hand,** whichever way it goes. No later run credits those returns, even the missed ones.

So a shop that was sent 36.00, and whose opening total is 60.00, is owed 24.00. Compare only the totals, since a missed return or a late invoice can move the other returns to other invoices.

## The files
The purchases and the returns are CSV in UTF-8, with a header row. Columns and lines can be in any order, and other columns are ignored.

| Column | File | Holds |
|-|-|-|
| `invoice` | purchases | the invoice's number |
| `line` | purchases | optional: the line's number on its invoice, from 1 to 1,000,000, so `01` is `1`. If the column is there, every row needs one |
| `return` | returns | the return's number |
| `date` | both | a date such as 2026-06-02 |
| `shop`, `title` | both | names or codes, spelled the same way on every line |
| `copies` | both | 1 to 1,000,000 |
| `list_price` | purchases | one copy's price before its discount, from 0 to 1,000,000,000, with up to two decimal places |
| `discount` | purchases | a percentage such as 42.5, with up to two decimal places |
| `terms` | purchases | `returnable`, `final` or `free` |
| `return_by` | purchases | the last day of the return period, which may be empty unless the copies are returnable |
| `agreed_discount` | returns | optional: empty, or a percentage from 0 to 100, with up to two decimal places |

If the returns have no `agreed_discount`, or the purchases no `line`, a header that matches that name in its letters (a to z, either case) and digits alone refuses the run. So `Agreed Discount` and `LINE #` are refused, and the message gives both spellings. **Any other misspelling, such as `agreed_discont` or `Line no`, is ignored like any other column.**

A repeated line refuses the run, since its copies could be credited twice.
- With a `line` column, two purchases are a repeat just when they have the same invoice and line.
- Without it, they're a repeat if they have the same invoice, shop and title, and either both are returnable and not free, or they have the same price, discount and terms. So an invoice with a split delivery needs the column.
- Two rows of the returns are a repeat if they have the same number, shop and title, and either different dates or the same agreed discount. That holds even once they're issued.

**Without a `line` column, a line that's listed again as free or final counts as another line.** So if it was meant as a correction, the first listing is still credited.

**An invoice's number must be spelled one way:** `42` isn't `0042`, so a line that's listed under both is credited twice. Numbers that restart each year need the year in them, as in `2026-42`.

## Today's price
The old note uses the title's latest list price up to the day of the return, less the shop's latest discount on it. Both come from returnable purchases that weren't free. A final sale sets the list price only if no shop has such a purchase by that day, and the discount only if this shop has none. It always counts as an order.

## The difference
- **Ineligible** takes out the refused copies, at what the old note paid for them.
- **Price** moves each accepted copy from today's list price to its invoice's, at today's discount.
- **Discount** then moves it from today's discount to the one that it's credited at: its invoice's, or the agreed one.

## What's proved
The proofs are about the steps of one run, and say nothing of a run that stops with a panic. That each step is handed the right results from the one before is only tested. Where a return has several rows, each counts as a return here, except to the ledger.

They take the files as they're given, so a copy can still be credited again if:
- there's no ledger, and an earlier return is left out of the returns file
- the ledger has lost its last notes or part of a note, or notes are issued on two copies of it. A hard link becomes a copy at the next save
- its invoice line is listed again with another invoice number or line number, or, where there's no `line` column, another shop or title

**Reading,** once the CSV has been parsed into rows and their names tidied:
- No shop, title, or invoice or return number is blank: empty, or only spaces and zero-width spaces. That other invisible characters count as blank is only tested.
- Each row becomes one purchase or return, with the row's own values.
- The rows are refused for just three reasons: one repeats another, a returnable purchase's `return_by` is missing or before its date, or there's a `line` column and a row has no number in it.
- Two purchases that can be credited only share an invoice, shop and title if their line numbers differ, whatever their prices and discounts.
- Purchases with different line numbers are never taken for repeats.

**Matching,** for any purchases and returns:
- No invoice line has more copies credited than were bought on it, counting those that the ledger has used up.
- A copy is only credited against that shop's invoice for that title, within its return period, and never if it was free or a final sale.
- It's never credited for more than the shop paid, whatever was agreed.
- It's credited at that invoice's list price less the agreed discount, rounded down to the cent. If nothing was agreed, or that would be more than the shop paid, the invoice's discount is used.
- Adding, changing or removing agreed discounts never changes how many copies a return takes from each invoice line.
- Returns are taken in order of date. Each one only uses a newer invoice, or has copies refused, once the older eligible invoices are used up.
- Purchases of one day keep the order that they're listed in. So do returns, though with a ledger that's only tested.
- Accepted and refused copies add up to the number sent back.
- If a refusal names an invoice as late, a final sale or free, that's true of the shop's line for that title. A title is only called "not bought" if the shop hadn't bought it by that day.

**The notes' figures,** before they're turned into text:
- A shop gets each of its own returns once, and nobody else's. `--from` leaves out just the earlier ones, and changes no credit.
- The new note has one line for each credit, worth its copies times its price. Those lines add up to the note's total, in money and in copies.
- The old note's total credit, and the total of each part of the difference, are the sums over the shop's returns.
- Given the old function's price and discount, each part is as "The difference" describes it, and is zero if its cause is absent.
- For each return and each shop, the three parts add up to the new credit less the old.

**The ledger,** once its CSV has been parsed into rows:
- It's refused for just three reasons: a return has two notes or dates, a note has two shops or days of issue, or a number from 1 to its highest has no row. That the lowest such number is the one named is only tested.
- The returns that are left to match are just those that aren't on it, and `--issue` holds back just those after its date.
- Each purchase starts with just the copies that its rows haven't credited.
- The purchases and returns are refused as not fitting it for just three reasons: an issued return has another date, or another number of copies over all its rows, a credited row doesn't have exactly one purchase, or a purchase has fewer copies than were credited.
- Notes are numbered in turn, starting after the ledger's highest number, or from 1.
- The rows that are worked out for a note add up to its credit. Each return's rows add up to its copies on the note, however it's divided. Each credit's row has its copies, invoice, line and list price, and the discount and amount that were credited.

**Saving the ledger:**
- Nothing is saved without `--issue`.
- With `--issue`, notes are only printed after a save has succeeded. That the saved ledger has every printed note's rows, under that note's number, is only tested.
- A save only adds to the end of the ledger. That it keeps what another run has just added is only tested.

**Warnings** of unknown names, before they're turned into text: each printed return whose shop or title is on no purchase gets one, and no other return does. They come in the order that returns are matched, and name the title only if the shop is known.

**Warnings** of agreed discounts, likewise: each row of the notes with a copy that wasn't credited at its agreed discount gets one, and no other row does. They too come in the order that returns are matched.

**The Go function** is told that a line is free just when it's marked so, or a copy cost under a cent, and that it's a final sale just when it's marked so. Nothing is proved of the Go code.

## What's checked on every run
The Go function gives one line for each return. Each line's amount agrees with its price, discount and copies, and is zero if the line says that the title wasn't ordered.

Before a ledger is saved, its text is read back. It has to give the old rows and then the new ones, with no return on two notes, one purchase for each credited row, and no purchased copy credited twice.

The limits in package.stet let the command write no file but the ledger.

## What's only tested
- That the ledger's rules hold over many runs, so that a return is issued just once however it's divided: one after another, two or three at once, and through a kill, a power cut or a failing disk.
- That the steps for starting a ledger record each return as one run on them all would.
- The ledger's CSV, which of its cells are malformed, and the warnings for returns that wait.
- Tidying names, so that a character that nobody can see doesn't hide a repeated line or a shop's invoice.
- Parsing the CSV, finding its columns and refusing misnamed ones, the options, the messages and the exit codes.
- The warnings' words, which kind comes first, and that writing them leaves the notes and the exit code alone.
- The rest of what's passed to the Go function, its choice of today's price and discount, and that it ignores an agreed discount.
- How many refused copies are put down to each reason and to which invoice, and that "no uncredited copies left" is only said when no other reason is left.
- Printing the figures: which goes in which column, the order of shops, and the few that are worked out as they're printed (the old note's Copies and Each, and the Difference column).

For generated files, every word that the command prints is compared with a slow model in src/model.tests, and so is the ledger after each of several runs. Matching and the Go function are each compared with a model too. test/large.py runs the built program on 300,000 purchases, with and without agreed discounts, and checks each line of the new notes against them. It also runs an invoice of 1,000,000 numbered lines, with 100,000 returns that nearly all get a warning. test/ledger.py starts twelve real runs at once on one ledger, and issues a year of 100,000 returns, and returns of 10,002 rows each.

## Size
300,000 purchases and 100,000 returns take about 2 seconds and 200 to 300 MB. Each return looks through its shop's invoices for that title, so for a single shop and title, 5,000 of each take under a second, but 50,000 can take half a minute. Issuing them takes about 3 seconds and 350 MB. Each run reads the whole ledger, and issuing onto one of 1,000,000 rows takes about 9 seconds and 1.4 GB.

## Where things are
The matching rules and their claims are in src/matching.stet, with one long proof in src/same_copies.stet, and the difference is in src/difference.stet. src/notes.stet works out each shop's figures, and src/report.stet lays them out. src/warnings.stet finds the unknown names and the agreed discounts that gave way. src/ledger.stet says what a ledger has settled, src/ledger_file.stet reads and writes its CSV, and src/issuing.stet numbers the notes and makes their rows. The old function is oldcredit/credit.go, which src/old_credit.stet calls in a sandbox. NOTES.md has any open questions and the smaller rules.
