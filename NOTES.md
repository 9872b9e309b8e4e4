# Notes

## Open questions about the spec
None.

## Rules that must always hold
1. No purchased copy is credited twice, even if its invoice line is listed again with another price or discount. On one ledger that holds over all runs, even two at once or one that's cut short, and no return or note number is issued twice either, however the return is divided into rows.
2. No copy is credited for more than the shop paid for it, whatever discount was agreed.
3. A copy is only credited against that shop's invoice for that title, within its return period, and never if it was free or a final sale.
4. Returns use the oldest eligible invoice first, and no copy is refused while an eligible one is left, whatever discount was agreed.
5. Accepted and refused copies add up to the number sent back, and so do an issued return's rows on the ledger, however it's divided.
6. A note's lines add up to its total, and so do an issued note's rows on the ledger.
7. Price, discount and ineligible copies add up to the difference between the two credit notes, to the cent.
8. Purchases with different line numbers are never taken for repeats.
9. No shop, title, or invoice or return number is blank.
10. A row on the ledger is never changed or lost, and a ledger with a gap in its numbers never gives a note.
11. No note is printed as issued until it's saved on the ledger, and a draft or a refused run writes nothing.
12. An agreed discount on a printed row is either used for every accepted copy or warned of.
13. A warning never changes a note.

## Other rules
### Reading the files
- One bad line refuses the whole run, even if its return is on the ledger, waits or is before `--from`.
- A file that isn't UTF-8, even the ledger, counts as one that can't be read, and so does a missing ledger. `--from` with a ledger, or `--issue` without one, is a wrong option.
- A column that's used has to be in the header just once, though others may share a name. Spaces and tabs around a header are dropped. `agreed_discount` with a line break after it is misnamed, or, beside the right name, a second one.
- If the returns have no `agreed_discount`, or the purchases no `line`, a header that matches that name in its letters (a to z, either case) and digits alone is misnamed, as `Agreed Discount` and `LINE #` are. That refuses the run even if the file has no rows, and the message gives the first such header and the right name.
- Shops, titles and invoice and return numbers are tidied as they're read, even on the ledger, and are matched and printed that way. Invisible characters are dropped, even joiners that shape a Persian word or an emoji. Spaces and line breaks of any kind become one space between words, and an accent is the same whether it's typed as one character or two. Anything else counts, so `owl books` isn't `Owl Books`.
- A `line` of `01` is 1. A discount of `60.000` is 60, and `60%` is a bad line.
- A returnable purchase whose `return_by` is before its date is a bad line.
- With a `line` column, two purchases are a repeat just when they have the same invoice and line. Without it, they're a repeat if they have the same invoice, shop and title, and either both are returnable and not free, or they have the same price, discount and terms.
- Rows of the returns with the same number, shop and title are one return. They're a repeat if their dates differ, or if they have the same agreed discount, where empty is a value of its own. The message names the return's first row if the dates differ, and otherwise the earlier row with that discount.

### Matching and pricing
- A return can use an invoice from the invoice's own day through its `return_by` day.
- Returns are matched in order of date. Of two purchases or returns on one day, the one that's listed first is the older, whatever their line numbers.
- Each row of a return is matched, printed, warned of and recorded by itself, with its own refused copies.
- Rounding down takes no account of how the invoice was rounded. So 1,000 copies at 12.99 less 42.5% get 7,460.00.
- A copy whose price is under a cent after its invoice's discount is free, whatever its `terms` say. An agreed discount never makes a copy free, so it's accepted and used up even if it gets 0.00.
- An agreed discount is weighed against each invoice line that the return uses, by one copy's price in whole cents. The new note and the ledger show the discount that was credited. Where both give the same price, that's the agreed one, with no warning.
- Refused copies are put down to the shop's late, final-sale and free copies, oldest first, and any more to there being none left. A refusal uses up nothing.
- Without a ledger, adding or changing a line that's dated before notes were issued can rematch those returns, and `--from` won't show that. A return that's entered late, with a date before `--from`, is left off without a warning.

### The old note
- Today's price and discount come from returnable purchases that weren't free, even after their return periods have ended. Of two lines on one day, the one that's listed later sets them.
- A final sale sets the list price only if no shop has such a purchase by that day, and the discount only if this shop has none.
- Final sales and free copies count as orders. A shop that only had free copies gets the full list price, or nothing if nobody has paid for the title.

### Printing
- Shops are printed in the byte order of their names, and a shop with no returns to show isn't printed. Each that's issued takes the next number, even if it gets 0.00.
- Warnings are written after the notes, and only if the notes were written in full. One that can't be written is dropped.
- The warnings of unknown names come first, then those of returns that wait, and then those of agreed discounts, each in the order of matching. A row gets at most one of each kind, and if its shop is unknown, its title isn't named.
- A return that waits gets just that warning, even if there's nothing new to credit. One that's on the ledger, or before `--from`, gets none.

### The ledger
- A return is on the ledger if a row has its number, shop and title, and is then checked against it whatever its date. Its rows' copies are added together for that, so it may be split or joined, and its agreed discounts may change.
- A credited row belongs to the returnable, non-free purchase with its invoice, shop and title, and its line if both have one. Correcting that purchase's price, discount or dates only affects later credits, unless it makes the copies free.
- Where the ledger credits too many of a purchase's copies, the row that's named is the first that goes over.
- A ledger's header is exactly as README.md shows it, `line` is empty if the purchases have none, and money and discounts have two decimal places. It's malformed otherwise, or if a note's number is under 1, a row's credit isn't its copies at its own price and discount, a return has two notes or dates, or a note has two shops or dates.
- A gap in a ledger's numbers refuses the run even if there's nothing new to credit, and the lowest missing number is named. It's reported after any malformed row, and before "already issued" or "no longer matches".
- A ledger's rows may be in any order. It may have a byte-order mark, CR LF, blank lines or no last line break. New rows end in LF.
- If the disk fails at the very end of a save, the new ledger may be in place though nothing was printed. The message then gives the notes' numbers.
- With nothing new to credit, `--issue` still syncs the ledger's folder, and exits with 3 if it can't.
- If another run issues notes first, this one starts again from the new ledger.
