# Notes

## Rules that must always hold
Without `--years`, the whole input is one year. With it, a region's rules hold in each year by itself.

1. Windows in one region never overlap, and none is longer than the contract allows.
2. Every row, even one with no loss, is listed exactly once: in one event of its own region, or as left outside.
3. An event is due its loss above the deductible, up to the ceiling, or with `--share`, less than a cent from its exact share of that. It recovers that unless the annual limit cuts it, and never more than was lost.
4. No window opens before its region's first loss above 0, and no other windows that the contract allows would recover more in the year.
5. The chosen windows never recover less than simply starting at the first shock, which means the first that caused a loss. That holds of every year, and with no annual limit, of every region too.
6. Recovered and retained cents add up to the loss in every event, region and year, in total and in the mean.
7. Neither the order of the rows nor the zones that their times are written in change a window or an amount.
8. The calculation finishes without overflow on any input that's accepted.
9. Names that differ only in case, spacing or invisible characters are never settled as two regions.
10. The text report's rows of events and of years add up to its totals, and all its figures agree with the JSON.
11. Adding or removing valid rows with no loss never changes a window or an amount, including the figure for starting at the first shock.
12. A year recovers exactly what it would with no limit, or its limit if that's less.
13. One year's rows never change another year's windows or amounts.
14. A share changes no window, no loss and no listing of a shock.
15. A share of 100 gives the same figures as no share.
16. A file with lone quotes as ditto marks in one column is refused, and never settled with rows missing.

## Other rules
- Windows run for the full hours, unless `--allow-short` is given.
- The ceiling caps the payment after the deductible. "50 in excess of 10" is a deductible of 10 and a ceiling of 50.
- The terms put no limit on the number of events.
- There's no limit on the input's size, even for the slow case in README.md.
- From its region's first loss on, a window may open at any time, even between shocks. One cent counts as a loss.
- "Starting at the first shock" opens a full window at the region's first loss, and then at each loss above 0 that isn't yet covered.
- A window that would recover nothing from the whole layer with no annual limit isn't an event, and its losses are left outside. One that the share or the limit cuts, even to nothing, is still an event.
- Ties are settled in order of time: where the first window opens, then where it closes, then where the next opens, and so on.
- Where windows recover the same, the one that opens at the earlier shock with a loss is chosen. A window opens at any other time only where opening it later would recover less. The number of events isn't minimized.
- A short window closes exactly where the next one opens. Where two cuts recover the same, the later is chosen.
- Every row is a loss of its own, even if it's the same as another. Rows at one instant in one region are never split between events.
- A row with no loss is still checked, listed and counted as a shock: in the event whose window covers it, or else outside. It counts for the order and spelling of regions, and a region with only such rows is reported with no events.
- Times are kept to the microsecond, and any finer digits are dropped. Reports give them in UTC. A leap second is read as the second after it, and adds nothing to a window's length.
- A time that's wrong only in falling outside the years 0 to 9999 in UTC is told so, even if its year is written as 10000 or -0001.
- Regions are reported in the order in which they first appear, under their first spelling. With `--years`, that's their order in the year's own rows, and their first spelling in the whole file.
- Names that differ only in case are one region, and ß counts as ss. Names that differ by more than case, but not once all their spaces and invisible characters are left out, are refused and never merged. Any other difference, such as a typo or a hyphen in place of a space, makes another region.
- Accents count in a region's name, even where capitals usually drop them, so "Πάτρα" and "ΠΑΤΡΑ" are two regions. But i, I and the Turkish İ and ı are all one letter, under any accent, so a dot that sits right on an i doesn't count.
- The invisible characters are the control characters, the blank U+2800 and Unicode's default ignorable ones, such as U+200B. One counts wherever it stands, even between a letter and its accent.
- A tab around a name, or an LF or a CR after it, doesn't matter. U+000B, U+000C and U+0085 count as invisible: a name with one at either end is refused beside the same name without it, though it's reported without it.
- A region's name is blank, and refused, if it has only spaces and invisible characters.
- One bad row refuses the whole input, with its line number. A header with no rows gives a report of zeros, but an empty input is refused.
- The rule on stray quotes covers the header too. A line break there is an LF or a CR, and a space is any other white space, such as a tab. If the row is also wrong in another way, the stray quote is the reason that's given.
- A header that names a column twice is refused, even if that column would be ignored.
- A fraction of a cent is refused, and never rounded.
- An option that's given twice takes its last value.
- A loss, the whole file's total loss, a deductible, a ceiling or a premium over 92,233,720,368,547,758.07 is refused, and so is a shock whose window would close after the year 9999.
- A loss, a deductible, a ceiling or a premium over that limit is called too large, however long its exponent, in a message that gives the limit and the option or the line. One that's negative or has a fraction of a cent never is, whatever its size.
- A negative deductible, ceiling or premium of any size, even -0.001, is told that it can't be negative.
- `--share` is read by its value, as an amount is, so "62.500" and "6.25e1" are 62.5, and "62.505" is refused.
- A share is rounded on each region's running total, in order of time, to the nearest cent with halves up. An event is due what it adds to that rounded total, and so is each window of starting at the first shock. Rounding each event by itself would break rules 4 and 5.
- The annual limit is one ceiling more than `--reinstatements`, for all of a year's regions together. With `--share`, it's that share of them, rounded once to the nearest cent with halves up. It may be over the largest amount, and then cuts nothing. It moves no window.
- Events are paid in order of opening until the limit is used up. So are the windows of starting at the first shock, from an equal limit of their own.
- Events that open together are paid by region name, ignoring case. Names are compared by code point, with their case folded as for matching and with accents composed, so "_a" is before "Alps", "Zug" is before "Évian", and "İzmir" counts as "izmir". ß counts as ss, so "Meißen" is before "Meitingen".
- What's unpaid over the limit is what the chosen windows were due, at the share, and weren't paid.
- `--premium` needs `--reinstatements` even if it's 0, and can't exceed the ceiling.
- A year's reinstatement premium is `--premium` times its recovery, counted up to the exact, unrounded share of `--reinstatements` ceilings, divided by the whole ceiling. It's 0 if the ceiling is, and changes neither recovered nor retained.
- Each year's premium, and each mean, is rounded once to the nearest cent, with halves up. The premium's total, mean and "1 in T" come from the years' rounded premiums. Mean retained is mean loss less mean recovered, as shown.
- A year is a label from 1 to `--years`, in the digits 0 to 9, so "007" is year 7 and "+7" and "7.0" are refused. It's printed with no commas, while counts and "1 in 1,000" have them.
- A year with no rows counts as zeros, and isn't listed. One whose rows all lost nothing is listed.
- "1 in T" is the k-th largest of all N years, where k is N / T rounded down, and each column is ranked by itself.
