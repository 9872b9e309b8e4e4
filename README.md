# bookcredit

Credits the books that shops send back against the invoices that they were bought on. For each shop it prints the old credit note, which a Go function works out at today's price, then the new one, and then how much of the difference comes from price, discount and ineligible copies.

Building needs Stet, Go 1.23 or later, and a C compiler. Keep the folder tmp/main.foreign beside the program.

    stet build
    tmp/main example/purchases.csv example/returns.csv

That prints [example/notes.txt](example/notes.txt), which ends:

    From the old credit to the new
    Return  Title          Old  Price  Discount  Ineligible    New  Difference
    R-8     Salt Roads  120.00  -4.80     -7.20      -36.00  72.00      -48.00
    Total               120.00  -4.80     -7.20      -36.00  72.00      -48.00

**The command remembers nothing between runs.** Keep the earlier purchases and returns in the files, and give the first day that hasn't been credited yet. Earlier returns still use up their copies, but aren't printed.

    tmp/main example/purchases.csv example/returns.csv --from 2026-12-01

It exits with 1 for a mistake in a file, with 2 for a wrong option or a file that can't be read, and with 3 if it can't write the notes.

A misspelled name gets no credit. So for each printed return whose shop, or else whose title, is on no purchase of any date, there's a warning on standard error. The notes and the exit code stay the same.

    bookcredit: warning: return R-1: no purchase has the shop owl

## The files
Both are CSV in UTF-8, with a header row. Columns and lines can be in any order, and other columns are ignored.

| Column | File | Holds |
|-|-|-|
| `invoice` | purchases | the invoice's number |
| `line` | purchases | optional: the line's number on its invoice, from 1 to 1,000,000, so `01` is `1`. If the column is there, every row needs one |
| `return` | returns | the return's number |
| `date` | both | a date such as 2026-06-02 |
| `shop`, `title` | both | names or codes, spelled the same way on every line |
| `copies` | both | 1 to 1,000,000 |
| `list_price` | purchases | one copy's price before its discount, from 0 to 1,000,000,000, with up to two decimal places |
| `discount` | purchases | a percentage such as 42.5, with up to two decimal places |
| `terms` | purchases | `returnable`, `final` or `free` |
| `return_by` | purchases | the last day of the return period, which may be empty unless the copies are returnable |

A repeated line refuses the run, since its copies could be credited twice.
- With a `line` column, two purchases are a repeat just when they have the same invoice and line.
- Without it, they're a repeat if they have the same invoice, shop and title, and either both are returnable and not free, or they have the same price, discount and terms. So an invoice with a split delivery needs the column.
- Two returns are a repeat if they have the same number, shop and title.

**Without a `line` column, a line that's listed again as free or final counts as another line.** So if it was meant as a correction, the first listing is still credited.

**An invoice's number must be spelled one way:** `42` isn't `0042`, so a line that's listed under both is credited twice. Numbers that restart each year need the year in them, as in `2026-42`.

## Today's price
The old note uses the title's latest list price up to the day of the return, less the shop's latest discount on it. Both come from returnable purchases that weren't free. A final sale sets the list price only if no shop has such a purchase by that day, and the discount only if this shop has none. It always counts as an order.

## The difference
- **Ineligible** takes out the refused copies, at what the old note paid for them.
- **Price** moves each accepted copy from today's list price to its invoice's, at today's discount.
- **Discount** then moves it from today's discount to its invoice's.

## What's proved
The proofs are about one run, and say nothing of a run that stops with a panic. They can't stop a copy being credited again if an earlier return is left out of the file, or if its invoice line is listed again with another invoice number or line number, or, where there's no `line` column, another shop or title.

**Reading,** once the CSV has been parsed into rows and their names tidied:
- No shop, title, or invoice or return number is blank: empty, or only spaces and zero-width spaces. That other invisible characters count as blank is only tested.
- Each row becomes one purchase or return, with the row's own values.
- The rows are refused if one repeats another, if a returnable purchase's `return_by` is missing or before its date, or if there's a `line` column and a row has no number in it, and for no other reason.
- Two purchases that can be credited only share an invoice, shop and title if their line numbers differ, whatever their prices and discounts.
- Purchases with different line numbers are never taken for repeats.

**Matching,** for any purchases and returns:
- No invoice line has more copies credited than were bought on it.
- A copy is only credited against that shop's invoice for that title, within its return period, and never if it was free or a final sale.
- It's credited at that invoice's list price less its discount, rounded down to the cent.
- Returns are taken in order of date. Each one only uses a newer invoice, or has copies refused, once the older eligible invoices are used up. Lines of one day keep the order that they're listed in.
- Accepted and refused copies add up to the number sent back.
- If a refusal names an invoice as late, a final sale or free, that's true of the shop's line for that title. A title is only called "not bought" if the shop hadn't bought it by that day.

**The notes' figures,** before they're turned into text:
- A shop gets each of its own returns once, and nobody else's. `--from` leaves out just the earlier ones, and changes no credit.
- The new note has one line for each credit, worth its copies times its price. Those lines add up to the note's total, in money and in copies.
- The old note's total credit, and the total of each part of the difference, are the sums over the shop's returns.
- Given the old function's price and discount, each part has the size that's described above, and is zero if its cause is absent.
- For each return and each shop, the three parts add up to the new credit less the old.

**Warnings,** before they're turned into text, are for just the printed returns whose shop or title is on no purchase, once each, in the order that returns are matched. One names the title only if the shop is known.

**The Go function** is told that a line is free just when it's marked so, or a copy cost under a cent, and that it's a final sale just when it's marked so. Nothing is proved of the Go code.

## What's checked on every run
The Go function gives one line for each return. Each line's amount agrees with its price, discount and copies, and is zero if the line says that the title wasn't ordered.

## What's only tested
- Tidying names, so that a character that nobody can see doesn't hide a repeated line or a shop's invoice.
- Parsing the CSV and finding its columns, the options, the messages and the exit codes, and that main passes each step's results to the next.
- The warnings' words, and that writing them leaves the notes and the exit code alone.
- The rest of what's passed to the Go function, and its choice of today's price and discount.
- How many refused copies are put down to each reason and to which invoice, and that "no uncredited copies left" is only said when no other reason is left.
- Printing the figures: which goes in which column, the order of shops, and the few that are worked out as they're printed (the old note's Copies and Each, and the Difference column).

For generated files, every word that the command prints is compared with a slow model in src/model.tests. Matching and the Go function are each compared with a model too. test/large.py runs the built program on 300,000 purchases, and checks each line of the new notes against them. It also runs an invoice of 1,000,000 numbered lines, with 100,000 returns that nearly all get a warning.

## Size
300,000 purchases and 100,000 returns take about 2 seconds and 200 to 300 MB. Each return looks through its shop's invoices for that title, so for a single shop and title, 5,000 of each take under a second, but 50,000 can take half a minute.

## Where things are
The matching rules and their claims are in src/matching.stet, and the difference is in src/difference.stet. src/notes.stet works out each shop's figures, and src/report.stet lays them out. src/warnings.stet finds the unknown names. The old function is oldcredit/credit.go, which src/old_credit.stet calls in a sandbox. NOTES.md has the open questions and the smaller rules.
