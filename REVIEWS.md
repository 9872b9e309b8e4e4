# Reviews

Each review describes the program as it was then. The second one's bug has since been fixed, and cases 1, 2, 4 and 22 are settled as README.md says. The other cases stand.

## 2027-01-09, of ea378c4
**No bug found.**

### What was tried, on the built program
- 6,000 runs on generated files, against a model written for this review. They mixed plain runs, `--from`, drafts and issues, with ties, late entries, corrected prices, agreed discounts and the largest amounts. Every printed figure and ledger row agreed.
- Odd numbers, dates, headers, quotes and line endings, and every Unicode character in a title, issued and read back.
- Ledgers that were damaged, doubled, linked or piped, 30 races of 16 runs with different returns, and 150 runs that were sent a signal near their save.
- 3,000,000 purchases with 500,000 returns (16 s, 2.9 GB), 200,000 shops, and 50,000 of each for one shop and title (2 s).

### For the owner to decide
Each of these was seen, and gives no warning unless it says so. None is counted as a bug, since it's as documented or could fairly be wanted. In the examples, Owl bought 10 copies at 20.00 less 40%, and R-1 sends back 3.

**A shop can be paid too much**
1. **A misnamed `agreed_discount` column is ignored.** With 60 under `Agreed_Discount`, `agreed discount`, or the right name and a no-break space, R-1 gets 36.00 and not 24.00. Once it's issued, mending the header changes nothing. Should a near miss be refused?
2. **An agreed discount that's too low is dropped** (NOTES.md's open question). `6` for 60 gets 36.00, and so does `0.6`, which is how a spreadsheet holds 60%. Should there be a warning?
3. **A respelled return is paid again.** Issue R-7, rename it R-07 and issue again, and the same 3 books get 36.00 twice.
4. **A ledger that has lost whole rows is accepted.** Delete note 1's row and keep note 2's, and R-1 is issued again, as note 3. If the last rows are lost, their numbers are used again too. Should a gap in the numbers get a warning?
5. **A hard link splits the ledger in two.** After `ln ledger.csv other.csv`, issuing through each name prints credit note 1 for R-1 both times. That breaks rule 11 if the two names count as one ledger, but it suits backups that are made of hard links. Symbolic links are safe. Should a ledger with two names be refused?
6. **An invoice line that's listed again can still be credited.** Under both `42` and `0042`, its 10 copies get 240.00. Listed again as `final` with no `line` column, the first listing is credited.
7. **Without a ledger, leaving R-1 out of the file frees its copies,** so a later return gets all 10.

**A shop can be paid too little**

8. **An issued mistake can't be put right.** If R-1 is refused because its invoice had the wrong date, correcting the invoice gives "Nothing new to credit." If a file was cut short in its last cell, so that 10 copies were issued as 1, a run with the complete file is then refused with "already issued". Should there be a way to cancel a note?
9. **Two stray quotes can hide returns.** With a ditto mark (`"`) in an unused column on two rows in a row, the second row is read as part of the first one's cell, and isn't credited. That's valid CSV.
10. **`--from` hides a return that was keyed in late** with an earlier date.

**The records**

11. **Repeating README.md's command loses the notes.** A second `--issue 2026-11-30 > november.txt` leaves just "Nothing new to credit." in that file. The ledger keeps the credits, but not the old note, the reasons or the difference. Should a note be printable again?
12. **A true correction can stop every shop's notes.** Once an invoice line has been credited, marking it `final` refuses each later run with "no longer matches". So does splitting it into two numbered lines, if it was credited with no `line` column.
13. **`--issue` takes any date.** `2062-11-30` for `2026-11-30` issues every waiting return, with that date, for good. A note may also be dated before the one that it follows.
14. **A name that starts with `=` goes on the ledger as it is,** so accounts' spreadsheet may run it as a formula.

## 2027-01-09, of 2cdc592
This looked where the review above didn't. **One bug, in README.md's steps for starting a ledger.** Each run by itself did as it's documented.

### The bug
**Starting a ledger as README.md says can credit the same copies twice, if a return was keyed in late and missed.** The steps name that very case, and it's one that the ledger was asked for. Owl paid 60.00 for these:

    invoice,date,shop,title,copies,list_price,discount,terms,return_by
    I-1,2026-03-01,Owl,Salt,3,20.00,60,returnable,2026-12-31
    I-2,2026-04-01,Owl,Salt,3,20.00,40,returnable,2026-12-31

It sent them all back, but R-1 was keyed in after September's run:

    return,date,shop,title,copies
    R-1,2026-09-20,Owl,Salt,3
    R-2,2026-10-10,Owl,Salt,3

- October's run, with `--from 2026-10-01`, credits R-2 with I-2's copies, for 36.00. That note is sent.
- Steps 1 and 2 leave out R-1, and issue R-2 onto an empty ledger. It's recorded against I-1, for 24.00.
- Step 3 shows that this isn't the note that was sent, and says to start again with "the purchases as they were". They never changed, so that gives the same ledger.
- The next run, with both returns and `--issue 2026-11-30`, credits R-1 with I-2's copies, for 36.00, with no warning.

R-1 should get I-1's copies, for 24.00, since SPEC.md says that no copy is credited twice or for more than the shop paid. As it is, the notes that Owl holds credit I-2 twice, and come to 72.00.

### What was tried, on the built program
- Five kinds of error and a kill, at each of 94 system calls from reading the files to exiting. The ledger was always the old one or the new one, no note was printed unsaved, and a second run finished the job. Errors forced on the link to the Go process gave a panic or a hang, before any save. Those aren't counted, since no input causes them.
- A run held at each of those calls while another issued notes, and a ledger that was deleted, emptied or added to during a save.
- Closed, full and slow outputs, piped inputs, odd paths, empty and repeated options, no environment, and a missing tmp/main.foreign.
- 200,000 rows whose names mix accents, Hangul, quotes and invisible characters, issued and read back. Names such as `null`, byte-order marks, and the years 0000 and 9999.
- 300,000 titles on one note (6 s), one return over 500,000 invoices (4 s), 16,000 columns, a cell of 1,000,000 lines, and 560 MB of purchases (15 s).

### For the owner to decide
These go on from the list above. Each was seen, gives no warning unless it says so, and isn't counted as a bug. In the examples, an invoice line is 3 copies at 20.00 less 40%, and a return is 3 copies.

**A shop can be paid too much**

15. **Renumbering an invoice's lines frees credited copies.** Line 1 is credited with 36.00, and line 2 is at 60% off. If the next export swaps their numbers, the next return gets 36.00 again, so 72.00 in all where the shop paid 60.00. Should there be a warning when a credited line's price has changed?
16. **Correcting a credited invoice leaves the shop overpaid.** Change its 40% to 60%, and the next run says "Nothing new to credit." The shop keeps 36.00 for copies that cost 24.00. The same warning would show it.

**A shop can be paid too little**

17. **A return that's keyed in late can get nothing, for good.** With invoices of March and 1 October, a return of 10 October is issued against March's. One of 20 September then has "no uncredited copies left", though October's 3 are uncredited. Keyed in on time, each gets 36.00.
18. **`--issue` settles refusals that come from a wrong file.** With purchases that have only their header, each return is issued at 0.00, and its warning comes after the save. The right file then gives "Nothing new to credit." Should a return with a warning be held back?
19. **A misspelled title gets no warning if another shop's invoice has that spelling.** Owl bought `Salt's` and Fox bought `Salt’s`, with a curly apostrophe. Owl's return of `Salt’s` is issued at 0.00, as "not bought".
20. **Numbers that restart each year.** If 2026's I-1 is dropped from the purchases and 2027 has an I-1 for that shop and title, the old credit uses up the new copies, though it's dated before they were bought. README.md warns of invoice numbers, but not of return numbers: a new R-1 for that shop and title refuses every shop's notes, with "already issued".
21. **A list price of `1.500` is read as 1.50,** though it may mean 1,500. Copies of `1.000` are a bad line.

**Entering returns, and the records**

22. **Worn and clean copies of one title can't share a return.** The two rows are refused as a repeat. Under two numbers, their order sets the credit: with an older invoice at 60% off, a newer one at 40% and 60 agreed, the shop gets 60.00 if the worn row is first, and 48.00 if it's second.
23. **`--issue ... >> ledger.csv` loses the notes, and exits with 0.** The ledger is saved correctly, but the notes go to the file that it replaced.
24. **If `--ledger` is given twice, the last one wins.** If that one is empty, the first one's returns are issued again.
