# One Earthquake or Two

`quakes` shows an earthquake risk modeler how a reinsurance contract would treat a long run of aftershocks. Reinsurance is the cover that an insurer buys for its own losses. The contract counts all the losses in one region, within a *window* of a fixed number of hours, as a single *event*.

For each event, the insurer bears the first part of the loss, which is the *deductible*. The reinsurer pays the rest, up to a fixed amount, which is the *ceiling*. The band of loss that it pays is the *layer*, so a layer of "50 in excess of 10" has a deductible of 10 and a ceiling of 50. What the reinsurer pays is *recovered*, and all the rest is *retained* by the insurer.

Where the windows fall decides how much is recovered. `quakes` reads timed shocks and their losses, and places the windows that recover the most. It reports each event, its recovery and the losses left outside.

## Running it
The input is a CSV file with a row for each shock, such as examples/sequence.csv:

```csv
time,region,magnitude,loss
2026-03-01T04:10:00Z,North Coast,4.9,400000
2026-03-03T16:35:00Z,North Coast,6.4,28000000
2026-03-04T12:05:00Z,North Coast,6.1,17500000
2026-03-04T21:30:00Z,Lake District,5.8,12000000
2026-03-05T02:45:00Z,Lake District,5.1,1250000.50
2026-03-09T08:20:00Z,North Coast,6.9,75000000
2026-03-11T23:50:00Z,North Coast,5.6,6000000
2026-03-20T06:00:00Z,North Coast,5.2,2100000
```

From the top of the project, build the program, and give it that file and the contract's terms:

```sh
stet build -o tmp/quakes
tmp/quakes examples/sequence.csv --hours 72 --deductible 10000000 --ceiling 50000000
```

```text
Terms: windows of 72 hours, deductible 10,000,000.00, ceiling 50,000,000.00

Region: North Coast
Event    Opens                 Closes                Shocks            Loss      Recovered       Retained
1        2026-03-03T16:35:00Z  2026-03-06T16:35:00Z       2   45,500,000.00  35,500,000.00  10,000,000.00
2        2026-03-09T08:20:00Z  2026-03-12T08:20:00Z       2   81,000,000.00  50,000,000.00  31,000,000.00
Outside                                                   2    2,500,000.00           0.00   2,500,000.00
Total                                                     6  129,000,000.00  85,500,000.00  43,500,000.00

Left outside  Time                          Loss
line 2        2026-03-01T04:10:00Z    400,000.00
line 9        2026-03-20T06:00:00Z  2,100,000.00

Region: Lake District
Event    Opens                 Closes                Shocks           Loss     Recovered       Retained
1        2026-03-04T21:30:00Z  2026-03-07T21:30:00Z       2  13,250,000.50  3,250,000.50  10,000,000.00
Outside                                                   0           0.00          0.00           0.00
Total                                                     2  13,250,000.50  3,250,000.50  10,000,000.00

Total loss                                142,250,000.50
Recovered                                  88,750,000.50
Retained                                   53,500,000.00
Recovered by starting at the first shock   79,150,000.50
Gained by placing the windows               9,600,000.00
```

The last two lines compare the chosen windows with simply *starting at the first shock*. That opens a full window at each region's first loss, and then at each loss above 0 that isn't yet covered. Here, leaving the foreshock outside lets the next two shocks share one deductible, which gains 9,600,000.

## Input
The input is CSV in UTF-8, with a row for each loss, in any order. It's read from standard input if no file is named. The header names these columns, and any others are ignored.

| Column | What it holds |
|-|-|
| `time` | This is a time with seconds and a zone, such as `2026-03-03T16:35:00Z` or `2026-03-04T05:35:00+13:00`. |
| `region` | This is any name. Its case doesn't matter, and nor do spaces and tabs around it. [Names and quotes](#names-and-quotes) has the fine print. |
| `loss` | This is an amount of 0 or more, in whole cents and with no commas, such as `1250000.50` or `2.5e6`. |
| `year` | This is read only with `--years N`, and is a whole number from 1 to N, in digits. It's just a label, and times aren't checked against it. |

## Options
The first three options are required.

| Option | Meaning |
|-|-|
| `--hours N` | A window lasts this many whole hours. |
| `--deductible AMOUNT` | This much of each event's loss isn't recovered. |
| `--ceiling AMOUNT` | One event recovers at most this much, after the deductible. |
| `--allow-short` | A window may close early, so that another can open. Use this only if your contract allows it, since every large shock can then be an event of its own. |
| `--reinstatements R` | A *reinstatement* restores one ceiling's worth of cover after it has been used. With R of them, from 0 to 1,000, a year recovers at most R + 1 times the ceiling, over all its regions. |
| `--premium AMOUNT` | The insurer pays this to reinstate one whole ceiling. It's 0 by default, needs `--reinstatements`, and can't exceed the ceiling. |
| `--share PERCENT` | The reinsurer takes this much of the layer, and by default all of it. It's from 0.01 to 100, with at most two decimal places and no percent sign. |
| `--years N` | This many years were simulated, from 1 to 10,000,000. Without it, the whole input is one year, even if it has the column `year`. |
| `--json` | The report is JSON, with amounts in cents and a list of each event's shocks. |

The exit code is 0 for a report, 1 for a mistake in the input, 2 for a wrong option or a file that can't be read, and 3 if the report couldn't be written. A pipe that's closed early, as by `| head`, ends the program quietly with 141.

## Where a window may fall
A window runs for the full hours, unless `--allow-short` is given. It includes the moment at which it opens, and not the one at which it closes. A window for which the whole layer is due nothing isn't an event, and its losses are left outside. There's no limit on the number of events.

A window may open at any time from its region's first loss on, even between shocks. So after any earlier loss, even of one cent, two shocks a second apart can be separate events. Give each sequence its own file or its own region name, so that one sequence's losses don't let another's windows open early.

A row with a loss of 0 has no say in any window. It's still checked, listed and counted as a shock, in the event whose window covers it or else outside.

## The annual limit
`--reinstatements` sets an annual limit, which moves no window. Events are paid in order of opening until the limit is used up. Those that open together go by region name, ignoring case, in Unicode order. There ß counts as ss, so Meißen is paid before Meitingen. An event that's paid less than it's due, or even nothing, is still an event, and its unpaid part is retained. Every figure shows what's really paid. The totals also show what went unpaid over the limit, and the reinstatement premium.

The windows of starting at the first shock are paid in the same way, from an equal limit of their own. One region may then do worse than that figure, but a year never does.

A year's reinstatement premium is `--premium` times its recovery, counted up to R ceilings, divided by the ceiling. It's rounded to the nearest cent, with halves up, and changes neither recovered nor retained.

## A partly placed layer
With `--share 62.5`, the reinsurer takes 62.5% of the layer, and the insurer keeps the rest. The deductible, the ceiling and `--premium` are still given for the whole layer, and the windows are placed just as they are for it. Each event is due that share of what the whole layer would pay, and is still an event if that comes to nothing. Every figure shows what's really paid, including that for starting at the first shock, and the years' mean and tail. The line of terms ends in `, share 62.50%`, and the JSON's terms in `"share_basis_points":6250`.

**It's each region's running total that's rounded,** to the nearest cent with halves up, and an event is due what it adds to that. So an event is always less than a cent from its exact share, but two like events may be a cent apart: at 50%, two that the whole layer pays 10.01 each are due 5.01 and 5.00. Rounding each by itself could make other windows recover more than the chosen ones.

With `--reinstatements`, the annual limit is that share of R + 1 ceilings, to the nearest cent with halves up, and what's unpaid is what the events were due at the share and weren't paid. The premium counts the year's recovery up to the exact share of R ceilings, and still divides by the whole ceiling.

## Simulated years
With `--years`, each row names its year, as in examples/years.csv:

```csv
year,time,region,loss
12,2026-03-01T00:00:00Z,North,60.00
12,2026-03-01T01:00:00Z,North,60.00
3,2026-03-01T00:00:00Z,North,45.00
3,2026-03-05T00:00:00Z,South,70.00
3,2026-03-10T00:00:00Z,north,90.00
7,2026-02-28T00:00:00Z,North,0.01
20,2026-03-01T00:00:00Z,South,22.50
9,2026-03-20T00:00:00Z,South,200.00
15,2026-03-03T00:00:00Z,North,0.00
```

Each year is settled as if its rows were the whole input. But regions' names are matched across the whole file, and the limit on the total loss, which is 92,233,720,368,547,758.07, covers all of it.

```sh
tmp/quakes examples/years.csv --hours 72 --deductible 10 --ceiling 50 --years 25 --reinstatements 1 --premium 3.33
```

```text
Terms: windows of 72 hours, deductible 10.00, ceiling 50.00, 1 reinstatement, premium 3.33

Year  Shocks  Events    Loss  Recovered  Retained  Premium
3          3       3  205.00     100.00    105.00     3.33
7          1       0    0.01       0.00      0.01     0.00
9          1       1  200.00      50.00    150.00     3.33
12         2       1  120.00      50.00     70.00     3.33
15         1       0    0.00       0.00      0.00     0.00
20         1       1   22.50      12.50     10.00     0.83

Over 25 years    Loss  Recovered  Retained  Premium
Mean            21.90       8.50     13.40     0.43
1 in 10        200.00      50.00    105.00     3.33
1 in 25        205.00     100.00    150.00     3.33

Total loss                                547.51
Recovered                                 212.50
Retained                                  335.01
Recovered by starting at the first shock  212.50
Gained by placing the windows               0.00
Unpaid over the annual limit               35.00
Reinstatement premium                      10.82
```

In place of the regions, the text report lists the years that have rows, even if those lost nothing. The JSON also has each year's regions, events and shocks.

Next come the mean and the *tail*, whose rows show the rare, large years. Both cover all N years, and a year with no rows counts as zeros. Each mean is rounded to the nearest cent, with halves up, except that mean retained is mean loss less mean recovered, as shown.

"1 in T" is the k-th largest of the N years, where k is N / T rounded down. It's given for each T of 10, 25, 50, 100, 200, 250, 500 and 1,000 that's at most N. **Each column is ranked by itself, so these rows needn't add up:** above, the largest recovery is year 3's, and the most retained is year 9's.

## Names and quotes
Each region has its own deductible and ceiling, so it matters which names are one region.
- Names that differ only in case, or in the spaces and tabs around them, are one region. The letter ß counts as ss, and i, I, İ and ı are one letter under any accent.
- Names that otherwise differ only in spacing or invisible characters are refused, such as `West Port` beside `Westport`. Control characters count as invisible.
- Names that differ in any other way are two regions. That goes for `01` and `1`, for `Hawke's Bay` and `Hawke’s Bay` with their different apostrophes, and for `North Coast` and `North-Coast`.

**A lone `"` isn't a ditto mark.** In CSV it opens a cell that runs to the next quote, and would swallow rows. So a cell in any column is refused if it holds a line break and begins, after any spaces, with a comma or a line break. The message gives the line on which its row begins. A ditto mark that's properly quoted, as `""""`, is just a name like any other: it makes a region called `"`, and doesn't repeat the one above.

Other cells may run over several lines, so other pairs of stray quotes still make one cell of what's between them, with no warning. A note of `"big` and a later one of `6"` lose a row.

## What's proved
The calculation is proved, which means that the compiler has checked it for every possible set of shocks and terms, and not just for samples. No loss is counted twice or dropped, and recovered and retained cents add up to the loss. The windows keep to the contract, and before any annual limit, no others that it allows would recover more. A year never recovers less than it would by starting at the first shock.

Reading your file and printing the report are only tested. **So is deciding which rows are in one region,** and folding names' case to order them. If two spellings aren't matched, the proofs take them as two regions, each with its own deductible and ceiling.

The details below hold for any shocks that the reader accepts and any terms, with or without `--allow-short`.

These hold with any share or annual limit:
- Recovered and retained cents add up to the loss, for each event, region and year, and in total.
- A year never recovers less than it would by starting at the first shock.
- Reordering the shocks, or adding or removing those with no loss, changes no region's windows and none of a year's totals. With no annual limit, it changes no region's totals either.

These hold in each year, for the whole layer and before any annual limit:
- Windows in one region never overlap, have a length that the terms allow, and don't open before its first loss above 0.
- Each shock, even one with no loss, is listed exactly once: in the event of its own region whose window covers it, or as left outside if none does.
- Each event recovers its shocks' loss above the deductible, up to the ceiling. That's always something, and never more than was lost.
- No other windows that the terms allow recover more.
- The figure for starting at the first shock is exactly what those windows recover, and no region recovers less than its own figure.
- If two sets of paying windows both recover the most, the first place where they differ breaks the tie. The window that opens earlier wins if it opens at a shock with a loss, and otherwise the later one wins. If they open together, the longer one wins.
- A short window closes exactly where the next one opens.

These hold with a share, before any annual limit:
- The share changes no window, no loss and no listing of a shock.
- Each event is due less than a cent from its exact share, and never more than the whole layer would pay. A region's running total is the exact share of the whole layer's, to the nearest cent with halves up. The windows of starting at the first shock are rounded in the same way.
- No other windows that the terms allow would recover more in a region, if they were rounded in that way too. That includes starting at the first shock.
- A share of 100 gives the same figures as no share, with or without an annual limit.

These hold with an annual limit, at any share:
- A year recovers exactly what it would with no limit, or its limit if that's less, and the difference is what's shown as unpaid. The year's figure for starting at the first shock is limited in the same way.
- The limit changes no window, no loss and no listing of a shock, and no event is paid more than it would be without it. If nothing goes unpaid, the limit changes no region's figures.
- If an event is paid anything, every event that opens earlier is paid in full, and so is each that opens with it under an earlier name.
- The events' payments add up to their region's, and the regions' to the year's.
- The reinstatement premium follows the formula above, is rounded only once, and is never more than the year recovers.

These hold with simulated years:
- Each year that has shocks is listed once, in rising order, and is settled exactly as its own shocks would be alone.
- The report's totals are the sums of the years' figures.
- The mean loss, recovery and premium are the totals over N, to the nearest cent with halves up. Mean recovered and mean retained add up to the mean loss.
- Each "1 in T" that's given is the k-th largest in its column, counting the years with no rows as zeros.

It's also proved that reading any bytes as CSV, placing the windows, sharing and paying them, working out the years' figures and composing either report all finish, and never overflow or panic. That doesn't limit their time, or rule out running out of memory.

## What's only tested
Tests check the following on worked or generated inputs, so a mistake that none of those reaches could remain.
- The CSV and the options are read rightly. Valid ones are accepted and bad ones refused, and a region's spellings are matched or refused.
- An amount over the limit of 92,233,720,368,547,758.07 is called too large, however it's written, and no other is. The same goes for calling an option negative, and a time outside the years 0 to 9999.
- A file with lone quotes as ditto marks is refused, whichever rows and columns they're in.
- The reports show the proved figures. Both are read back on generated inputs: the JSON has to equal the calculation, and the text has to add up and agree with the JSON.
- Times written in other zones give the same report. A file's shuffled rows give the same events, even if another spelling of a region then comes first.
- A row with no loss is checked like any other, and can give its region its spelling.
- Under an annual limit, each region gets the right part of the figure for starting at the first shock. Under a limit or a share, neither row order nor rows with no loss change what each event is paid.
- Another year's spelling of a region changes none of a year's windows or amounts.
- The right "1 in T" rows are given, and regions and shocks are listed in the right order.
- Files are read, the output is written, and each exit code is right.
- The built program handles a million shocks, as one year and as 100,000, and the latter at a share too.

## Speed
There's no limit on the input's size. A million shocks take 1 to 3 seconds and 300 to 750 MB, as one year or as 100,000. If each has a region or a year of its own, they take up to 5 seconds and 1.5 GB. The slow case is a long, unbroken run of paying events that ends in a far denser burst, where time and memory both grow as the events times the shocks in the burst. Before a burst of 100,000 shocks, 30 back-to-back events at the ceiling took under a second, and 1,217 of them (ten years of 72 hours) took about 35 seconds and 1.4 GB.

## Working on the code
`stet prove --thorough` checks the proofs, and `stet test --thorough --scripts` runs the tests. NOTES.md has the rules that must always hold, and the finer ones that this page leaves out.

src/main.stet is the command. It reads the shocks with `catalog`, which leaves names to `region_names` and amounts to `money`. Then `placement` chooses among the windows that `contract` allows, and `settlement` makes events of them. `sharing` applies the share, `annual` the limit, and `simulation` the years, before `text_report` or `json_report` prints the result. The longer lemmas are in src/proofs.

A module's tests are beside it. Those that run the whole command are in src/main.tests and src/end_to_end, which has a file for each subject. The scripts in test/ run the built program.
