# Reviews

## 2027-01-08, after Steps (e6b36cb)

One small bug, in typed numbers. No wrong fee, split, loss or comparison was found, and no panic.

### What was tried
All of it ran in the built program, on a terminal.
- 300 generated tables of up to 6,500 cedis, each with a tariff in force, with Steps, odd caps and nearly equal rates. A separate model that tries every pesewa agreed with the three exports on the tariff's words, losses, easy splits, the number of splits, Fees, Fees at risk, and every range, rise and cut.
- 60 runs of several hundred random keys and pastes, resizing down to 1 by 1. Each ended cleanly, and its folder reopened.
- The ticket's cases 3 and 7, odd typed and pasted values, no bands, editing keys inside both dialogs, the largest sums and counts, and 1,000 bands with Steps at the largest limits (1.3 s an edit).
- A table.json that's cut short, empty or doubled, or has a bad Step, an unknown or repeated name, or a gap in its tariff in force. Each was refused and left alone. Also two editors, links, a removed file, and Ctrl-C or closing the terminal right after an edit.

### Bugs
1. **A number with decimals and an exponent is refused.** It's minor, as nothing wrong is stored.
   - Input: in the sample, press Shift-Tab and Right to reach Largest. Type `1.5e3`, or paste `1.00E+06`, and press Enter.
   - Right answer: 1,500.00, or 1,000,000.00. NOTES.md says "A number may have an exponent, as in a spreadsheet", and the second is how a spreadsheet writes it. Both are in range, and neither has more than two decimals.
   - What it did: it refused both, with "Type cedis from 0 to 1,000,000, with at most two decimals." It accepts `15e2`.

### For the owner to decide
These aren't counted as bugs, but each was seen and could hurt a user.
1. **A word typed in a cell can replace the tariff in force unnoticed.** In the sample, press f and set band 4's Rate to 1.5. Move to Flat and type `free`. Its f makes the proposal the tariff in force, its r exports review.txt, and its e clears the message. The only sign is that the bracket goes from +16,000.00 to 0.00. Undo lasts only for the run, so after q the old tariff is gone. Likewise, b and then q loses a proposal. Should f and b ask first, or keep what they replace?
2. **A Cap that isn't a multiple of the Step still needs small change.** Give band 2 a Cap of 0.53 and a Step of 0.10. The fee on 55.00 is 0.53, the very sum that the ticket wants rid of, where its words give 0.60. The tariff does describe what's charged, but no finding points it out. This is the open question in NOTES.md. Should such a fee go up, or such a Cap be flagged or refused?
3. **Savings that need pesewas in their pieces are missed, and a Step can create them.** Take one band from 1 to 1,000 at 1% with a Step of 0.10, and an Easy saving of 0.10. Its Flags are blank and review.txt says "None found." Yet 31.00 costs 0.40, and 10.33 + 10.33 + 10.34 costs 0.30. README.md's example, with bands that end in .99, also gives "None found." Are whole-cedi pieces enough?
4. **A file that's a link out of the folder is refused.** Such a table.json doesn't open, and its message is about package.stet. Such a tariff.txt gives "access is denied", and the old tariff stays. Nothing is lost, and a link to the whole folder works. Do staff share or publish these files by links?
