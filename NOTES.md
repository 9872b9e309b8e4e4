# Notes

## Open questions about the spec
- **Where does "today's price" come from?** The spec gives only purchases and returns, and no Go code came with it. So the old function here takes the title's latest invoiced list price on the day of the return, less the shop's latest discount on that title. A price change that hasn't been invoiced yet isn't seen. This affects the old note and the difference, and never the new credit.
- **How do invoices round?** A copy's discounted price is rounded down to the cent, which can't be more than the shop paid, however its invoice was rounded. If invoices round up, a shop gets back up to a cent less for each copy.
- **Where are earlier credits kept?** The command saves nothing, so the returns file has to hold the earlier returns too. If one is left out, its copies can be credited again.

## Rules that must always hold
1. No purchased copy is credited twice.
2. No copy is credited for more than the shop paid for it.
3. A copy is only credited against that shop's invoice for that title, within its return period, and never if it was free or a final sale.
4. Returns use the oldest eligible invoice first, and no copy is refused while an eligible one is left.
5. Accepted and refused copies add up to the number sent back.
6. Price, discount and ineligible copies add up to the difference between the two credit notes, to the cent.
