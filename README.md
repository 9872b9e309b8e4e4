# bookcredit

Bookshops may send unsold books back to their distributor. This command works out what each shop is owed for them, by matching the copies to the invoices that they were bought on, oldest first. It refuses copies that were free, were a final sale or are past their return period.

The distributor used to credit every return at today's price, with a function written in Go. So for each shop the command prints that old credit note, then the new one, and then how much of the difference comes from price, discount and ineligible copies. [example/notes.txt](example/notes.txt) shows what it prints.

To build it you need Stet, Go 1.23 or later, and a C compiler. Run `stet build`, which writes the program to tmp/main, and keep the folder tmp/main.foreign beside it.

## Running a month
You need a file of purchases, a file of returns and a ledger. The ledger numbers the notes and remembers them, so that nothing is credited twice. These steps run as shown from the project's top folder, and credit November 2026 for the files in example/.

A new ledger is an empty file. If you've already credited some returns without one, read "Starting a ledger" first.

    touch ledger.csv

First look over the drafts, and any warnings after them. The drafts cover every return that isn't on the ledger, and printing them writes nothing.

    tmp/main example/purchases.csv example/returns.csv --ledger ledger.csv

Then issue the returns that are dated up to the month's end. A note is only printed once, so add the output to a file with `>>`. With a single `>`, a second run would wipe out the notes.

    tmp/main example/purchases.csv example/returns.csv --ledger ledger.csv --issue 2026-11-30 >> november.txt

november.txt now has credit note 1 for Fox & Page, and credit note 2 for Owl Books. Return R-9 is dated in December, so you're warned that it waits. If you run the command again, it only adds `Nothing new to credit.` The ledger has a row for each line of the new notes, and one for the refused copies of each row of the returns:

    note,issued,return,date,shop,title,invoice,line,copies,list_price,discount,credit
    1,2026-11-30,R-7,2026-10-20,Fox & Page,Night Ferry,I-180,,3,12.99,42.50,22.38
    2,2026-11-30,R-8,2026-11-05,Owl Books,Salt Roads,I-140,,4,18.00,50.00,36.00
    2,2026-11-30,R-8,2026-11-05,Owl Books,Salt Roads,I-171,,3,20.00,40.00,36.00
    2,2026-11-30,R-8,2026-11-05,Owl Books,Salt Roads,,,3,,,0.00

Next month, use the same ledger. You may take issued returns out of the returns file, but their purchases have to stay. Give accounts a copy of the ledger, since a spreadsheet that saves it may rewrite its numbers.

### Limits to know before you issue
- **An issued note can't be cancelled or printed again,** even if it came from a wrong file or date. Its refusals are final too.
- **A return that's keyed in late can find its copies taken.** It goes on the next note, but only gets the copies that issued returns have left.
- **Correcting or renumbering a credited invoice line gets no warning,** and can leave a shop overpaid.
- **Return numbers, like invoice numbers, mustn't restart each year.** If yours do, put the year in them, as in `2026-42`.
- **A respelled number counts as a new one.** If return `R-7` becomes `R-07`, or its shop or title is corrected, it's issued again. An invoice line that's listed under both `42` and `0042` can be credited twice.
- **Losing the ledger's last notes, or part of a note, can go unseen,** and those returns can then be paid again. So keep backups, but only ever issue on one copy. A hard link becomes a copy at the next save.

### Warnings and refused runs
A warning goes to standard error, and changes neither the notes nor the exit code. You get one for a return whose shop or title is on no purchase, since a misspelled name gets no credit. You also get one for a return that waits, and for an agreed discount that couldn't be used.

A mistake in a file refuses the whole run, which prints and issues nothing, and exits with 1. Three messages mean that the ledger doesn't fit:
- "Already issued" means that an issued return now has another date or number of copies.
- "No longer matches" means that the purchase behind a credit is gone, can't be told from another, or has too few copies.
- "Credit note 1 is missing" means that the ledger has lost that note. Put its rows back from a backup.

The command exits with 2 for a wrong option or a file that can't be read, and with 3 if it can't save the ledger or write the notes. The ledger is saved whole or not at all, before any note is printed, and it's safe to start two runs at once. If printing then fails, the message gives the numbers that were issued. If a run is killed, the ledger's last rows show whether it issued its notes.

### Starting a ledger when earlier returns were already credited
Those returns have to be on the ledger, or their copies can be credited again. The files can't say what was sent, so there's one rule: **the opening run takes every return dated up to the last day credited, even missed ones.** That day is the date of the latest return on any note that was sent, or later. Say that it's 31 October.

1. Check that the returns file has every return up to that day, including any that were keyed in late and missed. Give any shop-worn ones their agreed discounts. Later returns can stay in the file, and will wait.
2. Issue them onto an empty ledger. Don't send these notes, or give their rows to accounts, but leave the rows on the ledger.

       touch ledger.csv
       tmp/main purchases.csv returns.csv --ledger ledger.csv --issue 2026-10-31 >> opening.txt

3. For each shop, compare the total of its new credit note in opening.txt with the total of the notes that it was sent. **Settle any difference once, by hand,** whichever way it goes. No later run credits those returns, even the missed ones.

So a shop that was sent 36.00, and whose opening total is 60.00, is owed 24.00. Compare only the totals, since a missed return or a late invoice can move the other returns to other invoices.

### Running without a ledger
Without `--ledger`, the command remembers nothing, and prints notes for every return. To leave off those that were already credited, give the first day that wasn't. Keep the earlier returns in the file, or their copies can be credited again.

    tmp/main example/purchases.csv example/returns.csv --from 2026-12-01

## The files
The purchases and the returns are CSV in UTF-8, with a header row. Columns and lines can be in any order. Other columns are ignored, and so is a misspelled optional one, such as `agreed_discont`.

| Column | File | Holds |
|-|-|-|
| `invoice` | purchases | the invoice's number |
| `line` | purchases | optional: the line's number on its invoice, from 1 to 1,000,000, on every row |
| `return` | returns | the return's number |
| `date` | both | a date such as 2026-06-02 |
| `shop`, `title` | both | names or codes, spelled the same way on every line |
| `copies` | both | 1 to 1,000,000 |
| `list_price` | purchases | one copy's price before its discount, from 0 to 1,000,000,000 |
| `discount` | purchases | a percentage from 0 to 100, such as 42.5 |
| `terms` | purchases | `returnable`, `final` or `free` |
| `return_by` | purchases | the last day of the return period, which may be empty unless the copies are returnable |
| `agreed_discount` | returns | optional: empty, or the percentage that was agreed for shop-worn copies |

Prices and percentages have up to two decimal places. A repeated line refuses the run, since its copies could be credited twice. So an invoice that has returnable copies of one title on two lines, as in a split delivery, needs the `line` column. To correct a line, change it where it is. If you list a purchase again as free or final, or a return again with another agreed discount, the first listing may still be credited.

### Shop-worn copies
An agreed discount comes off the invoice's list price, in place of the invoice's own discount. Give clean and worn copies a row each, under one return number and date. If these were bought at 20.00 less 40%, the clean copies get 12.00 each and the worn ones get 8.00:

    return,date,shop,title,copies,agreed_discount
    R-1,2026-07-01,Owl Books,Salt Roads,3,
    R-1,2026-07-01,Owl Books,Salt Roads,2,60

The rows take their invoices in the order that they're listed, which can change the credit. A copy never gets more than the shop paid, so with 30 agreed these would get 12.00, and you'd be warned.

## Reading the difference
The old note uses the title's latest list price up to the day of the return, less the shop's latest discount on it. Three steps lead from there to the new note:
- **Ineligible** takes out the refused copies, at what the old note paid for them.
- **Price** moves each accepted copy from today's list price to its invoice's, at today's discount.
- **Discount** then moves it from today's discount to its invoice's, or to the agreed one.

## What is proved
Stet proves these rules for every input. Each proof is about one step of a run, and none covers parsing the files, turning the figures into text or the Go code. They take the files as they're given, so the limits above still apply, and they say nothing of a run that crashes.

- **No purchased copy is credited twice,** counting those that the ledger has used up. A repeated line is refused, and purchases with different line numbers are never taken for repeats.
- **Only eligible copies are credited.** They're on that shop's invoice for that title, are within its return period, and weren't free or a final sale.
- **No copy gets more than the shop paid.** It gets its list price less the agreed discount, rounded down to the cent. If nothing was agreed, or that would be too much, the invoice's discount is used.
- **The oldest eligible invoice is used first,** and no copy is refused while an eligible one is left. An agreed discount never changes which copies are used.
- **Accepted and refused copies add up to the number sent back.** A refusal never falsely calls an invoice late, final or free, or a title not bought.
- **The figures add up.** Each shop gets just its own returns, the new note's lines add up to its total, and the three parts of the difference add up to the cent.
- **An issued return isn't matched again.** The run is refused if that return has changed, if the ledger's credits don't fit the purchases, or if its numbers have a gap.
- **Notes are numbered in turn,** after the ledger's highest number. The rows that are worked out for a note add up to its credit, and to each return's copies.
- **Only `--issue` saves anything.** A save only adds to the end of the ledger, and notes are only printed as issued after it has succeeded.
- **The right rows get the warnings** of unknown names and unused agreed discounts, in the order that they're matched.

Two things are checked on every run instead. Each of the Go function's amounts has to agree with its own price, discount and copies. A new ledger has to read back as it was meant, and fit the purchases, before it's saved.

## What is only tested
- Tests check that each step is handed the right results from the one before. So it's only tested that the saved ledger has every printed note's rows.
- They check that the ledger's rules hold over many runs, whether those come one after another or at once, and through a kill, a power cut or a failing disk.
- They follow the steps above for running a month and for starting a ledger.
- They cover reading the options and the CSV, tidying names, laying out the notes, and the messages and exit codes.
- They cover the Go function's choice of today's price, and how many refused copies are put down to each reason.

For generated files, every word that the command prints, and the ledger after each run, is compared with a slow model. The scripts in test/ run the built program on files of up to 1,000,000 lines. To check all of this, run `stet prove --thorough` and then `stet test --thorough --scripts`.

## Size
A year of 300,000 purchases and 100,000 returns takes about 2 seconds and 200 to 300 MB, or about 3 seconds and 350 to 400 MB to issue. Each return looks through its shop's invoices for that title, so 50,000 of each for a single shop and title can take half a minute. Each run reads the whole ledger, and issuing onto one of 1,000,000 rows takes about 9 seconds and 1.4 GB.

## Where things are
[NOTES.md](NOTES.md) has the rules that must always hold, and the finer ones that this page leaves out. To read the code, start with src/main.stet. The matching rules are in src/matching.stet, the ledger's are in src/ledger.stet, and the old function is oldcredit/credit.go.
