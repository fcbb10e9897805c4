# Reviews

## 2027-01-08, after Steps (e6b36cb)

One small bug, in typed numbers. No wrong fee, split, loss or comparison was found, and no panic.

### What was tried
All of it ran in the built program, on a terminal.
- 300 generated tables of up to 6,500 cedis, each with a tariff in force, with Steps, odd caps and nearly equal rates. A separate model that tries every pesewa agreed with the three exports on the tariff's words, losses, easy splits, the number of splits, Fees, Fees at risk, and every range, rise and cut.
- 60 runs of several hundred random keys and pastes, resizing down to 1 by 1. Each ended cleanly, and its folder reopened.
- The ticket's cases 3 and 7, odd typed and pasted values, no bands, editing keys inside both dialogs, the largest sums and counts, and 1,000 bands with Steps at the largest limits (1.3 s an edit).
- A table.json that's cut short, empty or doubled, or has a bad Step, an unknown or repeated name, or a gap in its tariff in force. Each was refused and left alone. Also two editors, links, a removed file, and Ctrl-C or closing the terminal right after an edit.

### Bugs
1. **A number with decimals and an exponent is refused.** It's minor, as nothing wrong is stored.
   - Input: in the sample, press Shift-Tab and Right to reach Largest. Type `1.5e3`, or paste `1.00E+06`, and press Enter.
   - Right answer: 1,500.00, or 1,000,000.00. NOTES.md says "A number may have an exponent, as in a spreadsheet", and the second is how a spreadsheet writes it. Both are in range, and neither has more than two decimals.
   - What it did: it refused both, with "Type cedis from 0 to 1,000,000, with at most two decimals." It accepts `15e2`.

### For the owner to decide
These aren't counted as bugs, but each was seen and could hurt a user.
1. **A word typed in a cell can replace the tariff in force unnoticed.** In the sample, press f and set band 4's Rate to 1.5. Move to Flat and type `free`. Its f makes the proposal the tariff in force, its r exports review.txt, and its e clears the message. The only sign is that the bracket goes from +16,000.00 to 0.00. Undo lasts only for the run, so after q the old tariff is gone. Likewise, b and then q loses a proposal. Should f and b ask first, or keep what they replace?
2. **A Cap that isn't a multiple of the Step still needs small change.** Give band 2 a Cap of 0.53 and a Step of 0.10. The fee on 55.00 is 0.53, the very sum that the ticket wants rid of, where its words give 0.60. The tariff does describe what's charged, but no finding points it out. This is the open question in NOTES.md. Should such a fee go up, or such a Cap be flagged or refused?
3. **Savings that need pesewas in their pieces are missed, and a Step can create them.** Take one band from 1 to 1,000 at 1% with a Step of 0.10, and an Easy saving of 0.10. Its Flags are blank and review.txt says "None found." Yet 31.00 costs 0.40, and 10.33 + 10.33 + 10.34 costs 0.30. README.md's example, with bands that end in .99, also gives "None found." Are whole-cedi pieces enough?
4. **A file that's a link out of the folder is refused.** Such a table.json doesn't open, and its message is about package.stet. Such a tariff.txt gives "access is denied", and the old tariff stays. Nothing is lost, and a link to the whole folder works. Do staff share or publish these files by links?

## 2027-01-08, a second look (5e11e02)

Two small bugs, one of which can lose an edit. No wrong figure was found, and no panic. The code hasn't changed since the review above, so its bug and questions stand.

### What was tried
All of it ran in the built program, on a terminal.
- 30 runs of about 300 generated steps: moving, typing values, and a, d, j, f, b, u and U. A separate model of the editor agreed with the saved table, its tariff in force, Net and the bracket.
- The list of splits, read from the screen for 40 generated tables. In all 2,276 rows, the pieces added up, and the fee and both savings matched a separate search.
- 30 odd numbers typed as a sum, a rate and a count, pastes of several cells, and 18 hand edits of table.json, such as extra decimals, huge numbers and a byte order mark. None was rounded or misread.
- The folder moved, replaced or removed while open, odd folder names, a link inside the folder, a file's owner and mode after a save, and a limit on file size. Also saving while a dialog is open or keys keep coming, Ctrl-Z right after an edit, and reopening a table that was printed after a failed save.
- 15 bands at 80 by 24 with several warnings at once, and 100,000 typical payments in 50 bands (about 0.2 s a key, and 0.6 s to compare).

### Bugs
1. **The list of splits hides a failed save, so an edit can be lost without warning.**
   - Input: open the sample, set "Check splits up to" to 10,000, and open a second editor on the same folder. In the first, set Easy saving to 1 and quit. In the second, set band 1's Flat to 7, and press s within half a second of Enter. Wait five seconds, and close the terminal.
   - Right answer: "Not saved: something else has changed table.json since it was opened" appears, as it does if you press c in place of s. NOTES.md says "A failed save is shown", and rule 7 is "My edits aren't lost without my being told".
   - What it did: no warning ever appeared, and the saved Flat was still 0.50. At the default limit, it happened with s 0.15 s after Enter. The warning does appear if you close the list first.
2. **Backspace does nothing on a terminal that sends it as Ctrl-H.** It's minor, as the wrong value can be seen before Enter.
   - Input: use a terminal whose Backspace sends byte 8, with `stty erase ^H`. In the sample, move to band 1's Flat, and press 5, Backspace, 6 and Enter.
   - Right answer: 6.00, as on a terminal that sends byte 127. Backspace is the only key that can take a digit out of a value.
   - What it did: it saved a Flat of 56.00.

### For the owner to decide
These aren't counted as bugs, but each was seen and could hurt a user.
1. **Closing the terminal loses a table that can't be saved.** Make an edit and let it save. Put an older table.json back, as a sync program might. The editor gives no warning until the next edit or export. With q the table would be printed, but closing the terminal leaves no copy and no message. Should such a table also be kept in a second file?
2. **A band whose whole fee goes in four payments is missing from the exports.** With Largest at 2,000, make it free up to 500, 10.00 up to 1,500 and 10.40 up to 2,000, with 1,000 typical payments of 2,000. Sending 4×500 is free, so all 10,400.00 of Fees can be avoided. The screen flags band 3 only as `splits`, review.txt doesn't name it, and Fees at risk is 0.00. That follows "Longer splits are only listed". Should review.txt name a band where a longer split saves a lot?
3. **A proposal's tariff.txt looks just like the real one.** In the sample, press f, set band 1's Flat to 7, and press t, b and q. The customer tariff still says 7.00, though the table and the tariff in force both say 0.50. It has no date or mark, and the editor doesn't say that it's out of date. Should one of them?
