# Notes

## Rules that must always hold
Without `--years`, the whole input is one year. With it, a region's rules hold in each year by itself.

1. Windows in one region never overlap, and none is longer than the contract allows.
2. Every row, even one with no loss, is listed exactly once: in one event of its own region, or as left outside.
3. An event is due its loss above the deductible, up to the ceiling, or with `--share`, less than a cent from its exact share of that. It recovers that unless the annual limit reduces it, and never more than was lost.
4. No window opens before its region's first loss above 0, and no other windows that the contract allows would recover more in the year.
5. The chosen windows never recover less than simply starting at the first shock, which means the first that caused a loss. That holds of every year, and with no annual limit, of every region too.
6. Recovered and retained cents add up to the loss in every event, region and year, in total and in the mean.
7. Neither the order of the rows nor the zones that their times are written in change a window or an amount.
8. The calculation finishes without overflow on any input that's accepted.
9. Names that differ only in case, spacing or invisible characters are never settled as two regions.
10. The text report's rows of events and of years add up to its totals, and all its figures agree with the JSON.
11. Adding or removing valid rows with no loss never changes a window or an amount, including the figure for starting at the first shock.
12. A year recovers exactly what it would with no limit, or its limit if that's less.
13. One year's rows never change another year's windows or amounts.
14. A share changes no window, no loss and no listing of a shock, and a share of 100 changes no figure.
15. A file with lone quotes as ditto marks in one column is refused, and never settled with rows missing.

## Other rules
These are the ones that neither SPEC.md nor README.md gives.

### Reading the input
- One bad row refuses the whole input, with its line number. A header with no rows gives a report of zeros, but an empty input is refused.
- A header that names a column twice is refused, even if that column would be ignored.
- The rule on stray quotes covers the header too. A line break there is an LF or a CR, and a space is any other white space, such as a tab. If the row is also wrong in another way, the stray quote is the reason that's given.
- Every row is a loss of its own, even if it's the same as another.
- Times are kept to the microsecond, and any finer digits are dropped. Reports give them in UTC. A leap second is read as the second after it, and adds nothing to a window's length.
- A shock is refused if a window that opened at it would close after the year 9999. A time that's wrong only in falling outside the years 0 to 9999 in UTC is told so, even if its year is written as 10000 or -0001.
- A year is written in the digits 0 to 9, so "007" is year 7, and "+7" and "7.0" are refused.
- An option that's given twice takes its last value.

### Names
- Accents count in a name, even where capitals usually drop them, so "Πάτρα" and "ΠΑΤΡΑ" are two regions. A dot that sits right on an i doesn't count.
- The invisible characters are the control characters, the blank U+2800 and Unicode's default ignorable ones, such as U+200B. One counts wherever it stands, even between a letter and its accent, and a name with only spaces and invisible characters is refused as blank. But a tab around a name, or an LF or a CR after it, doesn't matter. U+000B, U+000C and U+0085 count as invisible, so a name with one at either end is refused beside the same name without it, though it's reported without it.

### Amounts
- A loss, a deductible, a ceiling or a premium is judged by its value, however long its exponent. If it's negative, at any size, it's refused, and an option is told that it can't be negative. Otherwise a fraction of a cent is refused, and never rounded or called too large. Any other amount over 92,233,720,368,547,758.07 is called too large, in a message that gives the limit and the option or the line. A file whose total loss is over that is refused too, but an annual limit may be over it, and then reduces nothing.
- `--share` is read by its value too, so "62.500" and "6.25e1" are 62.5, and "62.505" is refused.
- `--premium` needs `--reinstatements` even if it's 0.

### Settling
- Rows at one instant in one region are never split between events.
- Ties aren't broken in favor of fewer events.
- When events open together under an annual limit, their regions' names are compared by code point, with their case folded as for matching and with accents composed. So "_a" is before "Alps", "Zug" is before "Évian", and "İzmir" counts as "izmir".
- A year's reinstatement premium is 0 if the ceiling is. The premium's total, mean and "1 in T" come from the years' rounded premiums.

### Reporting
- Regions are reported in the order in which they first appear, under their first spelling. With `--years`, that's their order in the year's own rows, and their first spelling in the whole file. A row with no loss counts for both, and a region with only such rows is reported with no events.
- A year's label is printed with no commas, while counts and "1 in 1,000" have them.
