# Notes

## Open questions
- **What makes a band "easily avoided"?** The spec doesn't say. Here, some checked amount in it can be sent in two or three payments for a saving of at least a sum that staff set, GHS 0.50 at first. Smaller savings and longer splits are still listed on the screen, but don't flag a band.
- **May a piece of a split have pesewas?** The spec checks whole-cedi amounts, so the pieces are whole cedis too. A saving that needs other pieces, such as 201 sent as 100.50 twice, isn't found.
- **How is half a pesewa rounded?** Up, in fees and in commissions.
- **Does a cap cover the flat charge?** Yes, it limits the whole fee. It doesn't limit the agent's commission.

## Rules that must always hold
1. A tariff is exported only if every permitted amount, to the pesewa, is in exactly one band.
2. Each reported split adds up to the original amount, and really costs less after rounding.
3. No checked amount that's cheaper in whole-cedi pieces goes unreported.
4. A fee is a whole number of pesewas, and is never above its band's cap.
5. A band is called loss-making exactly when the agent gets more than the fee on some permitted amount in it.
6. Revenue and findings are always those of the table on the screen.
7. My edits aren't lost without my being told, and a file that can't be read, or that someone else has changed, isn't overwritten.
