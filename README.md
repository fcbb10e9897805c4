# Wallet Fee Band Editor

This is a full-screen terminal editor for the people who set a mobile wallet's fees in Ghana. You edit a table of fees, and after each change it shows what they would earn, where they lose money, and where customers could avoid them. When you're happy with the table, it exports the tariff, which is the list of fees that customers read.

Sums are in cedis, and a pesewa is a hundredth of a cedi. The editor uses a few words in its own way:

- A **band** is one row of the table. It's a range of amounts, with the fee that a customer pays for sending one of them, and the commission that the agent gets. It includes both its ends.
- The **permitted amounts** are those from Smallest to Largest, and each should be in exactly one band. One that's in none is in a **gap**, and one that's in several is in an **overlap**. Amounts go by pesewas, so bands of 1 to 50 and 51 to 100 leave a gap.
- The **typical payments** are a made-up count of payments of a few amounts. **Net** is the fees on them, less the commissions.
- A **split** is a way to send an amount in whole-cedi pieces that cost less than one payment does. If 1,000 costs 11.00 and 500 costs 2.50, then sending 500 twice is a split that saves 6.00.
- The **tariff in force** is a record of the fees that customers pay today. It's a copy of the bands, with Smallest and Largest, which you make by pressing f.
- A **proposal** is the table once its bands, Smallest or Largest differ from the tariff in force. The editor can compare the two.

## An example

You need a terminal of at least 80 columns by 24 rows. Build the editor, and open a folder that doesn't exist yet:

    stet build -o tmp/feebands
    tmp/feebands tmp/fees

1. **Look at the sample.** A new folder starts with a made-up table of five bands, whose Net is 67,750.00. Band 2 is flagged `loss`, because on 50.01 the fee is 0.50 and the agent gets 0.60.
2. **Press f** to keep the sample as the tariff in force.
3. **Mend band 2.** Press Down, and then Right twice, to reach its Flat charge. Type `.10` and press Enter. The top line now says "Net GHS 72,050.00 (+4,300.00 from the tariff in force)". The band's flag changes from `loss` to `splits`, since some of its amounts are now a little cheaper in pieces.
4. **Press c** to compare this proposal with the tariff in force. Fees go from 134,250.00 to 138,550.00, as 43,000 typical payments pay more and 54,000 pay the same. The one range that changes is 50.01 to 250.00, with "largest rise 0.10 at 50.01, from 0.50 to 0.60". Press Esc to go back.
5. **Press t, r and x** to export, and then q to quit.

The folder tmp/fees now holds four files:

- tariff.txt is the customer tariff. It gives the fee from 50.01 to 250.00 as "0.10 + 1% of the amount".
- review.txt lists the loss-making and easily avoided bands. Only band 4 is left, where sending 1,000 as 2×500 saves 6.00.
- changes.txt is the comparison that you saw.
- table.json is the table, with its tariff in force. It's saved whenever it changes, so the same command carries on from here.

## Keys

| Key | What it does |
|-|-|
| Arrows | Move between cells |
| Tab, Shift-Tab | Move between the bands, the typical payments, the findings and the line of limits at the top |
| A digit, a symbol or a paste | Start a new value. Enter, Tab or an arrow accepts it, and Esc drops it |
| Enter, Backspace | Enter edits the value that's there, and Backspace or Delete starts from nothing. An empty Cap or Step is none. Ctrl-H is the same as Backspace |
| a, d | Add or delete a band or a typical payment |
| j | Join the selected band's neighbors to it, after you've moved one of its ends |
| u, U | Undo, redo |
| f | Keep the bands, with Smallest and Largest, as the tariff in force. It asks before it replaces a different one |
| b | Put the tariff in force back into the table. It asks before it discards a proposal |
| Y, Esc | Answer that question: a capital Y goes ahead, and Esc changes nothing. Until then, only Ctrl-C, Ctrl-Z and Ctrl-L work |
| c | Compare the table with the tariff in force. The table can't be edited until Esc closes the comparison, but x works there too |
| s | List every amount that's cheaper in pieces. Esc closes the list |
| t | Export the customer tariff, as tariff.txt |
| r | Export the list of loss-making and easily avoided bands, as review.txt |
| x | Export the comparison, as changes.txt |
| q | Quit, or close the list of splits or the comparison |

A number can have a spreadsheet's exponent, as in `1.00E+06`, if the cell can hold its value exactly.

The sample's bands fit in 80 columns. If your bands' rows don't fit, as when they reach 1,000,000, their values scroll sideways with the cursor, and each band's Flags and Net stay in sight.

## Fees and commissions

A fee is the band's flat charge plus its rate of the amount, rounded up to its Step if it has one, and no more than its cap. A commission is the agent's flat sum plus the agent's rate of the amount.

A Step of 0.05 or 0.10 spares agents small change. The fee is worked out to the nearest pesewa, and then goes up to the next multiple of the Step, unless it's already one. At 1% with a Step of 0.10, 60.49 costs 0.60 and 60.50 costs 0.70. **A Step never takes a fee above the cap,** so a Cap of 0.53 with a Step of 0.10 charges 0.53. For round fees throughout, make the Cap a multiple of the Step.

## Findings and flags

The findings, below the bands, name each gap and overlap, and each band that loses money or is easily avoided. A band's row can have these flags:

- `loss` means that the agent's commission is more than the fee on some permitted amount in it.
- `easy` means that it's easily avoided: two or three payments in place of one save at least the "Easy saving", which you set at the top of the screen.
- `splits` means that it has neither of those flags, but some other split saves something. A saving that takes four or more payments is only listed, and isn't in review.txt's bands or in the comparison's Fees at risk.
- `unchecked` means that it has no other flag, and holds a permitted whole-cedi amount that's above the check limit, or in an overlap.

The check limit is "Check splits up to", at the top of the screen. It's 2,000 cedis at first, and you can raise it to 10,000, where a change takes about half a second. The findings, the list of splits and review.txt name every band that holds a permitted whole-cedi amount above the limit, flagged or not.

**Pieces are whole cedis, so a saving that needs pesewas in its pieces isn't found.** That can happen when bands end in .99. With a fee of 1.00 up to 99.99 and 1.26% from 100 to 199.99, no band is called easily avoided, though 199 sent as 99.50 twice saves 0.51. A Step can cause it too. At 1% with a Step of 0.10, no split is listed, though 31 sent as 10.33, 10.33 and 10.34 saves 0.10.

## Comparing a proposal

Once there's a tariff in force, the bracket beside Net is the change from its Net. Both sides use the current typical payments, check limit and Easy saving. The comparison scrolls if it's long, and has three parts:

- It gives Fees, Commissions, Net and Fees at risk on each side. Fees at risk are the most that the typical payments would save in two or three payments, by that side's fees, where that's at least the Easy saving. So if they rise as much as Net does, customers could avoid all of the gain. Payments that have pesewas or are above the check limit aren't checked for this, and their number is given.
- It counts the typical payments that pay more, less and the same.
- It lists each range of amounts that changes, with its largest rise and cut. Every pesewa counts here, whatever the check limit.

## Exporting

**t exports the table on the screen, even if it's a proposal.** The export isn't marked, and later edits don't change it. It's refused if the table has a gap or an overlap.

Every export is refused if something else has changed table.json since this editor last read or saved it, or if it's there and can't be read. Quit and open it again. A missing table.json, or a save that failed for a reason such as a full disk, doesn't stop an export. A change in the instant between the check and the export may be missed.

A table.json or an export that's a link out of the folder is refused.

## If the table can't be saved

Every screen says "Not saved", and the editor keeps trying. If the last save of an edited table fails, whether you quit, press Ctrl-C or close the terminal, the table is printed and also kept in the folder as unsaved-1.json, which the closing message names. If there are copies already, it gets one more than the highest number. The editor names the highest whenever it opens that folder, until you remove them. To carry on from a copy, rename it to table.json while the editor is closed. It has the tariff in force too.

**A copy can fail too,** as on a full disk or in a folder that you can't write to. The closing message says so, and the printed table is then all that's left. So if you see "Not saved", quit with q before you close the terminal. No copy is made if the editor is killed outright, or the power fails. A few shared disks can't create a file only if its name is free, and there a copy could replace one that another program makes in the same instant.

## What's proved

These hold for every table, though they don't rule out a crash. They're about what the editor works out. The next section, [What's only tested](#whats-only-tested), says what they leave out.

**Fees and revenue**
- A fee is the flat charge plus the percentage rounded to the nearest whole pesewa, and then up to a multiple of any Step, or the cap if that's less. A commission is rounded to the nearest pesewa, and has no Step or cap.
- A Step never lowers a fee, and adds less than one Step to it. A free payment stays free.
- Revenue, in all and for each band, adds each typical payment's fee and commission once. A payment that no single band prices is counted as left out.

**Findings and splits**

An amount is "checked" if it's a permitted whole number of cedis, no higher than the check limit, and in exactly one band.

- The findings, the splits and the revenue are all worked out from the same table.
- The gaps and overlaps name every permitted amount that isn't in exactly one band, and no other.
- Each split adds up to its amount, gives each piece the table's rounded fee, and costs less than one payment. No amount is listed twice.
- If a checked amount is cheaper in whole-cedi pieces, its cheapest such split is listed. So is its cheapest in two or three payments, if that saves anything.
- A band has a loss exactly when the commission is above the fee on some permitted amount in it, to the pesewa. No such amount loses more than the one that's named.
- A band is easily avoided exactly when a checked amount in it has a split of at most three payments that saves at least the "Easy saving". No such split saves more than the one that's named.
- A band's row says `loss` exactly when it has a loss, and `easy` exactly when it's easily avoided. There are as many findings of each kind as there are gaps, overlaps, loss-making bands and easily avoided bands.
- A band's row has no flag exactly when every permitted whole-cedi amount in it was checked, and it has no loss and no split.
- A band counts as over the check limit exactly when it holds a permitted whole-cedi amount above it.

**The tariff**
- It's written only if every permitted amount, to the pesewa, is in exactly one band. Such a table is exported unless the check of table.json, below, or the write itself fails.
- Each permitted amount is then in exactly one row, no other amount is in any, and the rows are in order.
- Each row gives its own ends, and following its words leads to the table's fee for every amount in it, taking the nearest pesewa first, then any Step, and then any cap.

**The tariff in force, and the comparison**
- Each amount that the tariff in force permits is in exactly one of its bands. That's checked whenever one is set or loaded. The check is proved to catch every gap and overlap, and to raise no false alarm.
- Setting it keeps the table's bands, Smallest and Largest, or changes nothing if the table has a gap or an overlap. No other edit changes it, apart from undo and redo.
- Setting it and going back to it ask first exactly when the table's bands, Smallest or Largest differ from it, whatever the bands' order. The one exception is that a gap or an overlap refuses f unasked.
- Undo and redo aside, a tariff in force is replaced only by a yes to that question, and going back changes the table only then. Only a capital Y gives that yes.
- Each side's Fees and Commissions are its revenue, as above, on the current typical payments.
- Each typical payment is counted exactly once, as paying more, less or the same by its two fees, or as not compared if it lacks one.
- Every amount whose fee changes, or that only one side permits, is in exactly one listed range, and the ranges are in order.
- "No longer permitted", "no fee" and "newly permitted" are true of every amount in their range.
- Any other range has a fee that changes. It gives its largest rise if any fee in it goes up, and its largest cut if any goes down. Each comes with the lowest amount where it happens, and the two sides' fees on that amount.

**Files**
- Every export is made from the table that's being edited, saved or not. An export or a save counts as done exactly when its write succeeded.
- No export is written until table.json has passed a check. It passes exactly when it's missing, or can be read and matches the editor's record of what it last read, saved or tried to save.
- As the editor closes, an edited table is saved once more, or else it's printed and the editor tries to write a copy of it. A table that's back to how it was opened doesn't count as edited here.
- A copy is only ever written as a new file, and not after a last save that succeeded.
- Only loading, saving, the copies and the three exports touch files.

## What's only tested

These have tests and no proof, except where a rule above covers them:

- **Keys and words.** No proof covers which key does what, that a question keeps other keys from working, or how the answers are worded and printed on the screen and in the exports.
- **The tariff.** No proof covers writing a sum or a rate in digits, lining up the columns, or the lines above and below the rows, which explain the order of rounding and capping.
- **The tariff in force, and the comparison.** No proof covers Fees at risk, the payments not checked, where ranges are divided, the bracket beside Net, or what b puts back.
- **Files.** No proof covers which path is written or checked, keeping the record of table.json, telling whether the table was edited, the text that's saved, copied or printed, the copies' numbers and messages, or not saving over someone else's file. Nor does one show that quitting, Ctrl-C, SIGTERM and closing the terminal all lead to the last save.
- **Ties.** Between splits, a tie goes to the fewest payments. Between a band's easy splits, it goes to the lowest amount.

The ranges of values are checked at run time, as they're typed or loaded.

This is how far the tests go:

- **What people read.** On generated tables of up to about 25 cedis, tests read the screen and the exports back, and check their figures against a slow, plain model, src/model.tests. On generated tables with figures of any length, at 80 to 130 columns, they check that the selected band's flags, Net and cursor value are shown in full. At 80 by 24, they check the same of the bracket and the whole comparison. The digits of larger figures, and the wording of gaps and overlaps, have examples.
- **Editing.** Generated edits, including f and b, undos and redos are compared with a plain list of tables. Generated keys have to do the same whether they arrive together or one by one. Ctrl-H has to do what Backspace does, and a generated number with an exponent what its plain value does, in every cell. What each key does, other typed values, and adding and joining bands have examples.
- **Saving.** Tests try a failing disk and a power cut at each step, two editors at once, signals, retries, and printing a table that can't be saved. After generated edits and trouble with the files, an edited table has to be in the folder, however the run ends. "Not saved" has to be in sight after generated keys, from 80 by 24 to 130 by 40. Two editors take turns, but another program's write in the instant before a save can be lost.
- **Exporting beside someone else.** Two editors take generated turns to edit, save, reopen and export, while the file is removed, replaced or unreadable. Each export has to be refused exactly when the file is there and isn't as that editor last saw it.
