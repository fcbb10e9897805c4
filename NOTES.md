# Notes

## Rules that must always hold
1. A tariff is exported only if every permitted amount, to the pesewa, is in exactly one band.
2. Each reported split adds up to the original amount, and really costs less after rounding.
3. No checked amount that's cheaper in whole-cedi pieces goes unreported.
4. A fee is a whole number of pesewas, and is never above its band's cap, even with a Step.
5. A band is called loss-making exactly when the agent gets more than the fee on some permitted amount in it.
6. Revenue and findings are always those of the table on the screen.
7. My edits aren't lost without my being told, and a file that can't be read, or that someone else has changed, isn't overwritten. The one limit is that another program's write in the instant before a save may be lost.
8. An editor that can see that someone else has changed the table replaces no export.
9. A band's Flags are blank only if every permitted whole-cedi amount in it was checked, and nothing was found.
10. No amount's fee changes without its range being listed in the comparison. Each rise or cut is real, and none in its range is larger.
11. The tariff in force has each of its permitted amounts in exactly one band. Only f, undo and redo change it.
12. Every typical payment is counted exactly once, as paying more, less or the same, or as not compared.
13. A Step never lowers a fee, and adds less than one Step to it.
14. A customer who follows the tariff's words gets the fee that's charged, on every amount.
15. Undo and redo aside, f and b never discard a tariff in force or a proposal without my Y, to a question that says what would be lost and which keys answer it.
16. An edited table that can't be saved at closing is kept in a copy, if one can be written. One that's back to how it was opened counts as edited only if an edit was saved in between, since the undo would be lost. A copy never replaces a file.
17. A failed save is always in sight, on every screen and with either question, at 80 by 24 or more.

## Other rules
These are the ones that neither SPEC.md nor README.md gives.

### Bands, fees and findings
- Bands are kept in order of their lowest amounts, and can't end before they start.
- A new band fills the lowest gap, or else takes the upper half of the selected band. It starts with the selected band's charges, including its Step.
- A band may reach beyond the permitted amounts. That part has no losses or overlaps, and isn't in the tariff.
- An amount in a gap or an overlap has no fee, so it isn't used as a piece of a split, and a warning says that its typical payments are left out of revenue.
- A fee is paid on top of the amount, so the pieces of a split add up to the whole amount.
- Half a pesewa rounds up, in fees and in commissions.
- Typical payments belong to amounts and not to bands, and revenue assumes that nobody splits one.
- With no tariff in force, the bracket beside Net is the change since the table was opened.
- An unchecked band isn't a finding. "Larger amounts aren't checked" names only the bands that go above the check limit, so it names none if those amounts are all in a gap.

### Typing
- Sums go up to 1,000,000.00, counts to a billion and rates to 100%. Sums and rates have two decimals, and a value with more is refused, not rounded.
- A typed comma has to separate thousands, in a number with no sign. So 1,5 and 0,500 are refused, as is a typed 1.500.
- Any Step but 0.05 or 0.10, even 0, is refused with "Type 0.05 or 0.10, or leave it empty."
- Alt and a letter acts as Esc and then that letter.
- Undo goes back as far as the start of the run.

### The tariff in force, and the comparison
- The tariff in force includes the bands' commissions.
- When a gap or an overlap refuses f, the lowest is named.
- f and b are each one edit, unless they change nothing, and then there's nothing to undo.
- With no tariff in force, b, c and x say "There's no tariff in force. Press f to set one." and do nothing.
- A payment counts as "not checked" on a side only if it has a fee there.
- The amounts that either side permits are divided wherever the permitted amounts, or a band's permitted part, start or end on either side. Neighboring ranges aren't merged, even if they say the same.
- A range is "no longer permitted" if only the tariff in force permits it, "no fee" if it's a gap or an overlap in the proposal, and otherwise "newly permitted" if only the proposal permits it. Any other is left out if no fee in it differs, even if its commissions do.

### Exports
- A changed or unreadable table.json is the reason given for refusing an export, ahead of a gap, an overlap or there being no tariff in force. Any change to its bytes counts, whether or not I've edited, unless it leaves just what a failed save of mine tried to write.
- An export replaces the last one, and a refused one leaves the last one in place. The review list and the comparison can be exported despite gaps and overlaps, and name them.
- The tariff shows no commissions or payment counts.
- A tariff row whose fee is the same throughout, after its Step, gives just that fee. Any other row with a Step says what it's rounded up to. Only a tariff with such a row says which rounding comes first.

### Opening and closing
- A saved table is refused if its tariff in force has a gap or an overlap, or if either has a Step that couldn't be typed. A band that's saved without a Step has none.
- Anything that's named unsaved-N.json, where N is digits, counts as a copy, whatever it holds. Opening a folder that holds one says "Edits that couldn't be saved are in unsaved-1.json." until the first key. A folder that can't be listed opens, and says that it couldn't look.
- A save that has waited a second for another editor's save to finish has failed.
- If the last save fails, the exit code is 1, unless a signal ended the run. It fails if another editor has changed the file, even one that carried on from my saved table.
- A signal that first comes during the last save, or the copy, is ignored.
