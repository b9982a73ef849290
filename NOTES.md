# Notes

## Open questions about the spec
1. **May a window be shorter than the contract's hours?** SPEC.md speaks of "a fixed number of hours", and also of windows that never "exceed the allowed length". Short windows would turn ten large shocks in one afternoon into ten events, so every window runs for the full hours, unless the user passes `--allow-short`.
2. **How early may a window open?** SPEC.md doesn't say. As in the usual hours clause, it may open at any time, even between shocks, but not before its region's first shock. So a file should hold one sequence for each region: an unrelated shock from a year before would let a window open ahead of the main shock.
3. **What does the ceiling cap?** It's taken as the most that's paid for one event, after the deductible. "50 in excess of 10" is a deductible of 10 and a ceiling of 50.
4. **Is there a limit on the number of events?** SPEC.md gives none, so reinstatements are free and unlimited.

## Rules that must always hold
1. Windows in one region never overlap, and none is longer than the contract allows.
2. No loss is counted twice, and none goes missing: each is in one event of its own region, or is left outside.
3. An event recovers its loss above the deductible, up to the ceiling, and never more than was lost.
4. No other windows that the contract allows would recover more.
5. The chosen windows never recover less than simply starting at the first shock.
6. Recovered and retained cents add up to the total loss.
