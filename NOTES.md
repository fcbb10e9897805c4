# Notes

## Open questions
- **Should a band in an overlap show `unchecked`?** A whole-cedi amount in an overlap isn't checked for splits, so by rule 9 the band's Flags can't be blank. Here they show `unchecked`, though the band isn't named after "Larger amounts aren't checked" unless it also goes above the check limit.

## Rules that must always hold
1. A tariff is exported only if every permitted amount, to the pesewa, is in exactly one band.
2. Each reported split adds up to the original amount, and really costs less after rounding.
3. No checked amount that's cheaper in whole-cedi pieces goes unreported.
4. A fee is a whole number of pesewas, and is never above its band's cap.
5. A band is called loss-making exactly when the agent gets more than the fee on some permitted amount in it.
6. Revenue and findings are always those of the table on the screen.
7. My edits aren't lost without my being told, and a file that can't be read, or that someone else has changed, isn't overwritten. The one limit is that another program's write in the instant before a save may be lost.
8. An editor that can see that someone else has changed the table replaces neither export.
9. A band's Flags are blank only if every permitted whole-cedi amount in it was checked, and nothing was found.

## Other rules
- A band includes both its ends, and amounts go by pesewas, so 1 to 50 and 51 to 100 leave a gap.
- A band may reach beyond the permitted amounts. That part has no losses or overlaps, and isn't in the tariff.
- An amount in a gap or an overlap has no fee. It isn't checked for splits or used as a piece, and its typical payments are left out of revenue, with a warning.
- Typical payments belong to amounts and not to bands. Revenue assumes that nobody splits one. The figure in brackets is the change in net revenue since the table was opened.
- A fee is paid on top of the amount, so the pieces of a split add up to the whole amount.
- Half a pesewa rounds up, in fees and in commissions.
- A cap limits the whole fee, flat charge included, and not the commission.
- The pieces of a split are whole cedis.
- A band is easily avoided if two or three payments save at least the Easy saving on some checked amount in it. Longer splits are only listed.
- An unchecked band isn't a finding. If the amounts above the check limit are all in a gap, "Larger amounts aren't checked." names no band.
- A commission that equals the fee isn't a loss.
- Sums go up to 1,000,000.00, counts to a billion and rates to 100%. Sums and rates have two decimals, and a value with more is refused, not rounded.
- A typed comma has to separate thousands, in a number with no sign. So 1,5 and 0,500 are refused, as is a typed 1.500.
- A number may have an exponent, as in a spreadsheet, so 1e3 is 1,000.
- Any symbol starts a value, so a stray one needs Esc.
- Alt and a letter acts as Esc and then that letter.
- Bands are kept in order of their lowest amounts, and can't end before they start.
- A new band fills the lowest gap, or else takes the upper half of the selected band. It starts with the selected band's charges.
- A changed or unreadable table.json is the reason given for refusing an export, ahead of a gap or an overlap. Any change to its bytes counts, whether or not I've edited, unless it leaves just what a failed save of mine tried to write.
- An export replaces the last one, and a refused one leaves the last one in place. The review list can be exported despite gaps and overlaps, and names them.
- The tariff shows no commissions or payment counts.
- A failed save is shown and tried again. An edited table is saved once more at the end, in case its file has gone. If that fails, as when another editor has changed the file since, the table is printed and the exit code is 1, unless a signal ended the run. That holds even if the other editor carried on from my saved table.
- Undo goes back as far as the start of the run.
