# Notes

## Open questions about the spec
None.

## Rules that must always hold
1. No purchased copy is credited twice, even if its invoice line is listed again with another price or discount. On one ledger that holds over all runs, even two at once or one that's cut short, and no return or note number is issued twice either, however the return is divided into rows.
2. No copy is credited for more than the shop paid for it, whatever discount was agreed.
3. A copy is only credited against that shop's invoice for that title, within its return period, and never if it was free or a final sale.
4. Returns use the oldest eligible invoice first, and no copy is refused while an eligible one is left, whatever discount was agreed.
5. Accepted and refused copies add up to the number sent back, and so do an issued return's rows on the ledger, however it's divided.
6. A note's lines add up to its total, and so do an issued note's rows on the ledger.
7. Price, discount and ineligible copies add up to the difference between the two credit notes, to the cent.
8. Purchases with different line numbers are never taken for repeats.
9. No shop, title, or invoice or return number is blank.
10. A row on the ledger is never changed or lost, and a ledger with a gap in its numbers never gives a note.
11. No note is printed as issued until it's saved on the ledger, and a draft or a refused run writes nothing.
12. An agreed discount on a printed row is either used for every accepted copy or warned of.
13. A warning never changes a note.

## Other rules
- A return can use an invoice from the invoice's own day through its `return_by` day.
- Of two lines on one day, the one that's listed first is the older, whatever their line numbers.
- A copy's discounted price is rounded down to the cent, however its invoice was rounded. So 1,000 copies at 12.99 less 42.5% get 7,460.00.
- Without a ledger, adding or changing a line that's dated before notes were issued can rematch those returns, and `--from` won't show that. A return that's entered late, with a date before `--from`, is left off without a warning.
- A copy whose price is under a cent after its invoice's discount is free, whatever its `terms` say. An agreed discount never makes a copy free.
- An agreed discount is weighed against each invoice line that the return uses, by one copy's price in whole cents. Where it gives the same price as the invoice's, the agreed one is shown, with no warning.
- A discount of `60.000` is 60, and `60%` is a bad line.
- Shops, titles and invoice and return numbers are tidied as they're read, and are matched and printed that way. Invisible characters are dropped, even joiners that shape a Persian word or an emoji. Spaces and line breaks of any kind become one space between words, and an accent is the same whether it's typed as one character or two. Anything else counts, so `owl books` isn't `Owl Books`, and `0042` isn't `42`.
- Refused copies are put down to the shop's late, final-sale and free copies, oldest first, and any more to there being none left. A refusal uses up nothing.
- A returnable purchase sets today's price even after its return period has ended.
- To the old function, a free copy counts as an order but sets no price or discount, and of two lines on one day, the one that's listed later sets them. A shop that only had free copies gets the full list price there, or nothing if nobody has paid for the title.
- Warnings are written after the notes, and only if the notes were written in full. One that can't be written is dropped.
- One bad line refuses the whole run, even if its return is on the ledger, waits or is before `--from`.
- A column that's used has to be in the header just once, though others may share a name. Spaces and tabs around a header are dropped. `agreed_discount` with a line break after it is misnamed, or, beside the right name, a second one.
- A misnamed column refuses the run even if the file has no rows. If there are several, the first is named.
- A file that isn't UTF-8, even the ledger, counts as one that can't be read, and exits with 2.
- A returnable purchase whose `return_by` is before its date is a bad line.
- A repeated row of the returns names the earlier row with its agreed discount, or the return's first row if the dates differ.
- Shops are printed in the byte order of their names, and a shop with no returns to show isn't printed.
- A ledger is malformed if its header or a cell isn't as README.md gives it, or a note's number is under 1. It's also malformed if a row's credit isn't its copies at its own price and discount, if a return has two notes or dates, or if a note has two shops or dates.
- A gap in a ledger's numbers refuses the run even if there's nothing new to credit. It's reported after any malformed row, and before "already issued" or "no longer matches".
- A ledger's rows may be in any order, and its names are tidied as they're read. It may have a byte-order mark, CR LF, blank lines or no last line break. New rows end in LF.
- A return that's on the ledger is checked against it whatever its date, and gets no warning.
- A return that waits gets just that warning, one for each of its rows, in order of date. It gets it even if there's nothing new to credit.
- Where the ledger credits too many of a purchase's copies, the row that's named is the first that goes over.
- If the disk fails at the very end of a save, the new ledger may be in place though nothing was printed. The message then gives the notes' numbers.
- With nothing new to credit, `--issue` still syncs the ledger's folder, and exits with 3 if it can't.
- If another run issues notes first, this one starts again from the new ledger.
