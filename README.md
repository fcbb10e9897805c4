# Wallet Fee Band Editor

A full-screen terminal editor for a mobile wallet's fee table, in Ghana cedis. After each change it updates revenue from a made-up count of typical payments, and finds:

- gaps and overlaps between bands
- bands where the agent's commission is more than the fee
- whole-cedi amounts that a customer could send more cheaply in pieces

## Running it

    stet build -o tmp/feebands
    tmp/feebands tmp/fees

The argument is a folder. The table is saved there as table.json whenever it changes, and a new folder starts with a made-up sample. The screen needs 80 columns by 24 rows, and more for very large numbers.

| Key | What it does |
|-|-|
| Arrows | Move between cells |
| Tab, Shift-Tab | Move between the bands, the typical payments, the findings and the line of limits at the top |
| A digit or a point | Start a new value. Enter, Tab or an arrow accepts it, and Esc drops it |
| Enter, Backspace | Edit the value that's there, or start from nothing. An empty cap is no cap |
| a, d | Add or delete a band or a typical payment |
| j | Join the selected band's neighbors to it, after you've moved one of its ends |
| u, U | Undo, redo |
| s | List every amount that's cheaper in pieces |
| t | Export the customer tariff, as tariff.txt |
| r | Export the list of loss-making and easily avoided bands, as review.txt |
| q | Quit |

In the sample, band 2 loses money. Press Down, then Right five times, and type `.5` and Enter. Its flag goes, and net revenue rises by 4,300.00.

A fee is the band's flat charge plus its rate of the amount, up to its cap. A commission is the agent's flat sum plus the agent's rate of the amount. A band's flags are `loss`, `easy` if two or three payments in place of one save at least the "Easy saving", and otherwise `splits` if some other split saves anything.

Splits are checked up to 2,000 cedis at first, and you can raise that to 10,000, where a change takes about half a second. A band above the limit isn't flagged for them.

## What's proved

- The tariff is written only if every permitted amount, to the pesewa, is in exactly one band, and such a table is never refused. Each permitted amount is then in exactly one of the tariff's rows.
- Each split that's found adds up to its amount, gives each piece the table's rounded fee, and costs less than one payment.
- If any whole-cedi pieces send a checked amount for less, a split at least as cheap is found. The same holds among splits of at most three payments.
- A fee is the flat charge plus the percentage rounded to the nearest whole pesewa, or the cap if that's less.
- A loss is found in a band exactly when the commission is above the fee on some permitted amount in it, to the pesewa.

## What's only tested

Revenue, choosing which bands are easily avoided, the ranges given for gaps and overlaps, and that a tie between splits goes to the fewest payments. So are editing, undo, saving, and turning the results into the words on the screen and in both exports. The ranges of values are checked as they're typed or loaded.
