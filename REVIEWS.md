# Reviews

## 2027-01-09, of ea378c4
**No bug found.**

### What was tried, on the built program
- 6,000 runs on generated files, against a model written for this review. They mixed plain runs, `--from`, drafts and issues, with ties, late entries, corrected prices, agreed discounts and the largest amounts. Every printed figure and ledger row agreed.
- Odd numbers, dates, headers, quotes and line endings, and every Unicode character in a title, issued and read back.
- Ledgers that were damaged, doubled, linked or piped, 30 races of 16 runs with different returns, and 150 runs that were sent a signal near their save.
- 3,000,000 purchases with 500,000 returns (16 s, 2.9 GB), 200,000 shops, and 50,000 of each for one shop and title (2 s).

### For the owner to decide
Each of these was seen, and gives no warning unless it says so. None is counted as a bug, since it's as documented or could fairly be wanted. In the examples, Owl bought 10 copies at 20.00 less 40%, and R-1 sends back 3.

**A shop can be paid too much**
1. **A misnamed `agreed_discount` column is ignored.** With 60 under `Agreed_Discount`, `agreed discount`, or the right name and a no-break space, R-1 gets 36.00 and not 24.00. Once it's issued, mending the header changes nothing. Should a near miss be refused?
2. **An agreed discount that's too low is dropped** (NOTES.md's open question). `6` for 60 gets 36.00, and so does `0.6`, which is how a spreadsheet holds 60%. Should there be a warning?
3. **A respelled return is paid again.** Issue R-7, rename it R-07 and issue again, and the same 3 books get 36.00 twice.
4. **A ledger that has lost whole rows is accepted.** Delete note 1's row and keep note 2's, and R-1 is issued again, as note 3. If the last rows are lost, their numbers are used again too. Should a gap in the numbers get a warning?
5. **A hard link splits the ledger in two.** After `ln ledger.csv other.csv`, issuing through each name prints credit note 1 for R-1 both times. That breaks rule 11 if the two names count as one ledger, but it suits backups that are made of hard links. Symbolic links are safe. Should a ledger with two names be refused?
6. **An invoice line that's listed again can still be credited.** Under both `42` and `0042`, its 10 copies get 240.00. Listed again as `final` with no `line` column, the first listing is credited.
7. **Without a ledger, leaving R-1 out of the file frees its copies,** so a later return gets all 10.

**A shop can be paid too little**

8. **An issued mistake can't be put right.** If R-1 is refused because its invoice had the wrong date, correcting the invoice gives "Nothing new to credit." If a file was cut short in its last cell, so that 10 copies were issued as 1, a run with the complete file is then refused with "already issued". Should there be a way to cancel a note?
9. **Two stray quotes can hide returns.** With a ditto mark (`"`) in an unused column on two rows in a row, the second row is read as part of the first one's cell, and isn't credited. That's valid CSV.
10. **`--from` hides a return that was keyed in late** with an earlier date.

**The records**

11. **Repeating README.md's command loses the notes.** A second `--issue 2026-11-30 > november.txt` leaves just "Nothing new to credit." in that file. The ledger keeps the credits, but not the old note, the reasons or the difference. Should a note be printable again?
12. **A true correction can stop every shop's notes.** Once an invoice line has been credited, marking it `final` refuses each later run with "no longer matches". So does splitting it into two numbered lines, if it was credited with no `line` column.
13. **`--issue` takes any date.** `2062-11-30` for `2026-11-30` issues every waiting return, with that date, for good. A note may also be dated before the one that it follows.
14. **A name that starts with `=` goes on the ledger as it is,** so accounts' spreadsheet may run it as a formula.
