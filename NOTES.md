# Notes

## Open questions about the spec
1. **May a window be shorter than the contract's hours?** SPEC.md speaks of "a fixed number of hours", and also of windows that never "exceed the allowed length". Short windows would turn ten large shocks in one afternoon into ten events, so every window runs for the full hours, unless the user passes `--allow-short`.
2. **How early may a window open?** SPEC.md doesn't say. As in the usual hours clause, it may open at any time, even between shocks, but not before its region's first shock. So a file should hold one sequence for each region: an unrelated shock from a year before would let a window open ahead of the main shock. That's so even if it lost nothing: with a deductible of 10 and a ceiling of 50, two losses of 60 a second apart recover 50, but 100 once such a row is added. Many contracts count from the first *loss* instead. Should this?
3. **What does the ceiling cap?** It's taken as the most that's paid for one event, after the deductible. "50 in excess of 10" is a deductible of 10 and a ceiling of 50.
4. **Is there a limit on the number of events?** SPEC.md gives none, so reinstatements are free and unlimited.
5. **How large can an input be?** SPEC.md gives no size, so there's no limit. The slow case in README.md needs hundreds of back-to-back events before a dense burst, which aftershocks don't give, but a file of under 1 MB that's made for it takes 18 seconds and 740 MB. If such files matter, the search needs another algorithm, and new proofs.
6. **When are two names one region?** SPEC.md doesn't say. Names that differ in case are one region, and names that differ only in spacing or invisible characters are refused. Any other difference, such as a typo, makes another region, with its own deductible and ceiling.

## Rules that must always hold
1. Windows in one region never overlap, and none is longer than the contract allows.
2. No loss is counted twice, and none goes missing: each is in one event of its own region, or is left outside.
3. An event recovers its loss above the deductible, up to the ceiling, and never more than was lost.
4. No other windows that the contract allows would recover more.
5. The chosen windows never recover less than simply starting at the first shock.
6. Recovered and retained cents add up to the total loss.
7. Neither the order of the rows nor the zones that their times are written in change a window or an amount.
8. The calculation finishes without overflow on any input that's accepted.
9. Names that differ only in case, spacing or invisible characters are never settled as two regions.
10. The text report's rows add up to its totals, and agree with the JSON.

## Other rules
- A window that would recover nothing isn't an event, and its losses are left outside.
- Ties are settled in order of time: where the first window opens, then where it closes, then where the next opens, and so on.
- Where windows recover the same, the one that opens at the earlier shock is chosen. A window opens between shocks only where opening it later would recover less. The number of events isn't minimized.
- A short window closes exactly where the next one opens. Where two cuts recover the same, the later is chosen.
- Every row is a loss of its own, even if it's the same as another. Rows at one instant in one region are never split between events.
- A shock with no loss is still a shock, so it can be its region's first.
- Times are kept to the microsecond, and any finer digits are dropped. Reports give them in UTC. A leap second is read as the second after it, and adds nothing to a window's length.
- Regions are reported in the order in which they first appear, under their first spelling.
- Accents count in a region's name, even where capitals usually drop them, so "Πάτρα" and "ΠΑΤΡΑ" are two regions. But i, I and the Turkish İ and ı are all one letter.
- A region's name is blank, and refused, if it has only spaces and invisible characters.
- One bad row refuses the whole input, with its line number. A header with no rows gives a report of zeros, but an empty input is refused.
- A header that names a column twice is refused, even if that column would be ignored.
- A fraction of a cent is refused, and never rounded.
- An option that's given twice takes its last value.
- A loss, a total loss, a deductible or a ceiling over 92,233,720,368,547,758.07 is refused, and so is a shock whose window would close after the year 9999.
