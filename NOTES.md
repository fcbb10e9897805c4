# Notes

## Rules that must always hold
1. A tariff is exported only if every permitted amount, to the pesewa, is in exactly one band.
2. Each reported split adds up to the original amount, and really costs less after rounding.
3. No checked amount that's cheaper in whole-cedi pieces goes unreported.
4. A fee is a whole number of pesewas, and is never above its band's cap, even with a Step.
5. A band is called loss-making exactly when the agent gets more than the fee on some permitted amount in it.
6. Revenue and findings are always those of the table on the screen.
7. My edits aren't lost without my being told, and a file that can't be read, or that someone else has changed, isn't overwritten. The one limit is that another program's write in the instant before a save may be lost.
8. An editor that can see that someone else has changed the table replaces no export.
9. A band's Flags are blank only if every permitted whole-cedi amount in it was checked, and nothing was found.
10. No amount's fee changes without its range being listed in the comparison. Each rise or cut is real, and none in its range is larger.
11. The tariff in force has each of its permitted amounts in exactly one band. Only f, undo and redo change it.
12. Every typical payment is counted exactly once, as paying more, less or the same, or as not compared.
13. A Step never lowers a fee, and adds less than one Step to it.
14. A customer who follows the tariff's words gets the fee that's charged, on every amount.
15. Undo and redo aside, f and b never discard a tariff in force or a proposal without my Y.
16. An edited table that can't be saved at closing is kept in a copy, if one can be written. A copy never replaces a file.
17. A failed save is always in sight, on every screen and with either question, at 80 by 24 or more.

## Other rules
- A band includes both its ends, and amounts go by pesewas, so 1 to 50 and 51 to 100 leave a gap.
- A band may reach beyond the permitted amounts. That part has no losses or overlaps, and isn't in the tariff.
- An amount in a gap or an overlap has no fee. It isn't checked for splits or used as a piece, and its typical payments are left out of revenue, with a warning.
- Typical payments belong to amounts and not to bands. Revenue assumes that nobody splits one. The figure in brackets is the change in net revenue from the tariff in force, or if there's none, since the table was opened.
- A fee is paid on top of the amount, so the pieces of a split add up to the whole amount.
- Half a pesewa rounds up, in fees and in commissions.
- A cap limits the whole fee, flat charge included, and not the commission.
- The pieces of a split are whole cedis.
- A band is easily avoided if two or three payments save at least the Easy saving on some checked amount in it. A saving that takes four or more payments is only listed, and isn't in review.txt's bands or in Fees at risk.
- A band with a whole-cedi amount in an overlap shows `unchecked`, but is named after "Larger amounts aren't checked" only if it also goes above the check limit.
- An unchecked band isn't a finding. If the amounts above the check limit are all in a gap, "Larger amounts aren't checked." names no band.
- A commission that equals the fee isn't a loss.
- Sums go up to 1,000,000.00, counts to a billion and rates to 100%. Sums and rates have two decimals, and a value with more is refused, not rounded.
- A typed comma has to separate thousands, in a number with no sign. So 1,5 and 0,500 are refused, as is a typed 1.500.
- A number may have an exponent, as in a spreadsheet, in any cell. It's then judged by its value, and accepted if the cell can hold that exactly. So 1.2345e3 is 1,234.50, and 1.234567e3 is refused.
- Any symbol starts a value, so a stray one needs Esc.
- Alt and a letter acts as Esc and then that letter.
- Bands are kept in order of their lowest amounts, and can't end before they start.
- A new band fills the lowest gap, or else takes the upper half of the selected band. It starts with the selected band's charges.
- A changed or unreadable table.json is the reason given for refusing an export, ahead of a gap, an overlap or there being no tariff in force. Any change to its bytes counts, whether or not I've edited, unless it leaves just what a failed save of mine tried to write.
- An export replaces the last one, and a refused one leaves the last one in place. The review list and the comparison can be exported despite gaps and overlaps, and name them.
- The tariff shows no commissions or payment counts.
- t exports the table on the screen, even if it's a proposal. The export isn't marked, and later edits don't change it.
- A table or an export that's a link out of the folder is refused.
- A failed save is shown and tried again. An edited table is saved once more at the end, in case its file has gone. If that fails, as when another editor has changed the file since, the table is printed and the exit code is 1, unless a signal ended the run. That holds even if the other editor carried on from my saved table.
- A save that has waited a second for another editor's save to finish has failed. A signal that first comes during the last save, or the copy, is ignored.
- Undo goes back as far as the start of the run.

### Copies
- Whenever the last save of an edited table fails, however the run ends, the table is also kept in the folder as unsaved-1.json, or with one more than the highest number there. Renamed to table.json, it opens. The closing message names the copy, or says that it couldn't be written.
- A table that's back to how it was opened is copied only if an edit was saved in between, since the undo would be lost.
- Anything that's named unsaved-N.json, where N is digits, counts as a copy, whatever it holds. Only I remove one.
- Opening a folder that holds a copy says "Edits that couldn't be saved are in unsaved-1.json." until the first key, naming the highest number. A folder that can't be listed opens, and says that it couldn't look.

### Steps
- A band's Step is 0.05, 0.10 or none, and is one of its charges. Any other typed value, even 0, is refused with "Type 0.05 or 0.10, or leave it empty." Any other saved one, in the table or the tariff in force, is refused on opening.
- The whole fee, flat charge included, is worked out to the nearest pesewa. It then goes up to the next multiple of the Step, unless it's already one, or to the cap if that's lower. So a free payment stays free. A Step doesn't round a commission.
- The cap wins over a Step, so a Cap of 0.53 with a Step of 0.10 charges 0.53.
- A band that's saved without a Step has none, and so do the sample's.
- A tariff row whose fee is the same throughout, after its Step, gives just that fee. Any other row with a Step says what it's rounded up to. Only a tariff with such a row says which rounding comes first.
- At 80 by 24, the sample's bands fit without scrolling sideways.

### The tariff in force
- It's the bands, commissions included, with Smallest and Largest. It has no typical payments, check limit or Easy saving of its own, so both sides use the table's.
- A gap or an overlap refuses f, and the lowest is named. No export sets it.
- f and b are each one edit, unless they change nothing, and then there's nothing to undo.
- If the table's bands, Smallest or Largest differ from the tariff in force, f and b ask first. The order in which bands were saved isn't a difference. An f or b that's refused asks nothing.
- The question says what would be lost, and which keys answer it. A capital Y goes ahead, and Esc changes nothing. Until then, other keys and pastes do nothing, except Ctrl-C, Ctrl-Z and Ctrl-L.
- It's saved in table.json with the table. A saved one with a gap or an overlap is refused on opening.
- With none, b, c and x say "There's no tariff in force. Press f to set one." and do nothing.

### The comparison
- A typical payment is at risk if its amount is checked for splits, and two or three payments save at least the Easy saving, by that side's fees. It adds its count times the best such saving to Fees at risk.
- A payment is "not checked" on a side if it has a fee there, and has pesewas or is above the check limit.
- A payment is "not compared" if either side gives it no fee.
- The amounts that either side permits are divided wherever the permitted amounts, or a band's permitted part, start or end on either side. Neighboring ranges aren't merged, even if they say the same.
- A range is "no longer permitted" if only the tariff in force permits it, "no fee" if it's a gap or an overlap in the proposal, and otherwise "newly permitted" if only the proposal permits it.
- Any other range gives its largest rise and its largest cut, whichever it has, each at the lowest amount where it happens. Every pesewa counts, whatever the check limit. A range where no fee differs is left out, even if its commissions do.
- The table can't be edited while the comparison is open, but x works there too.
