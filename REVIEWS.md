# Reviews

## 2027-01-08, of afb6044
Three bugs, all in how regions' names are compared. I found none in the windows, the share, the limit's amount, the premium or the years' figures.

**What I tried,** on the built program:
- 6,000 drawn files against a separate brute-force model, mixing short windows, shares, limits, premiums, years, zones, rows with no loss and amounts up to 9e14. Every total, payment, mean and "1 in T" agreed.
- About 150 odd files, times, amounts, names and options, such as a byte order mark, CR line ends, stray quotes, the same file twice, leap seconds and the years 0 and 9999.
- A link, a slow pipe, a closed input, a full or closed output, and the report piped back in.
- Even and decaying sequences of 300,000 shocks (at most 1.3 s), and a million regions or years (at most 6.2 s and 1.5 GB).

Each file below has the header `time,region,loss`, and is run with `--hours 72 --deductible 10 --ceiling 50`.

### Bugs
**1. A missing or added space splits a region, which then gets two ceilings.**

    2026-03-01T00:00:00Z,North Coast,60
    2026-03-01T01:00:00Z,NorthCoast,60

- Right answer: line 3 is refused with exit 1, as `North  Coast` with two spaces is. README.md says that names which "differ only in spacing or invisible characters are refused", and NOTES.md's rule 9 that they're never settled as two regions.
- What it did: exit 0 with no warning, two regions, and 100.00 recovered where one region recovers 50.00.
- The same happens with `Emilia-Romagna` and `Emilia - Romagna`, with `東京都` and `東京 都`, and with a zero-width space (U+200B) in place of the space in `North Coast`.

**2. A control character in a name splits a region too.**

    printf 'time,region,loss\n2026-03-01T00:00:00Z,North Coast,60\n2026-03-01T01:00:00Z,North Coast\177,60\n'

- Right answer: line 3 is refused by the same rule, as it is with U+200E there. The character isn't drawn when the file is printed.
- What it did: exit 0, two regions, and 100.00 recovered. The text report does show the second name with a �, but with `--years` it shows no names.
- U+0000, U+0001, U+001A, U+009D and the blank U+2800 also split a region. A name that's only U+0001 or U+2800 is accepted, though NOTES.md calls it blank.

**3. A name with ß can be paid out of turn.** This is minor, and the year's total is right. Add `--reinstatements 0`.

    2026-03-01T00:00:00Z,Meißen,60
    2026-03-01T00:00:00Z,Meitingen,60

- Right answer: Meitingen gets 50.00 and Meißen 0.00. NOTES.md compares names "by code point, in lower case", and t (U+0074) is before ß (U+00DF).
- What it did: Meißen got 50.00 and Meitingen 0.00. That's the order a German reader expects, so the owner may prefer to change the rule.

### For the owner to decide
README.md or NOTES.md names each of these, so they aren't bugs, but each could hurt a user.
- **An earlier loss of one cent can double a recovery.** Losses of 60 at `2026-03-01T00:00:00Z` and a second later recover 50.00. Add 0.01 on February 25, and they recover 100.00, since a window may then close between them. The first of those windows opens when no shock happened. Would the contract allow that?
- **Forgetting `--years` gives no warning.** The column `year` is ignored, and all the years are settled as one. Losses of 60 in years 1 and 2, at the same time and in one region, recover 50.00 and not 100.00.
- **Names that look alike are two regions,** each with its own ceiling, such as `Hawke's Bay` and `Hawke’s Bay`, or `A` and the full-width `Ａ`. With `--years`, the text report lists no regions, so nothing shows it.
- **The slow case can take over a minute.** I ran 3,651 daily losses of 10,000,000 and then 100,000 losses of 100, two seconds apart, with a deductible of 0 and a ceiling of 10,000,000. That took 63 s and 2.4 GB. README.md's own case took 32 s and 1.4 GB, as it says.
- **Rounding a share can show a cent as unpaid when the whole layer has none.** With `--ceiling 10.01 --share 50 --reinstatements 1`, two regions that each lose 20.01 are due 5.01 each, against a limit of 10.01.

## 2027-01-08, a second look, of e68e470
The code is the same as in the review above, so its findings stand. I found two more minor bugs in matching regions' names, both needing rare input, and none anywhere else.

The test "names with different letters or accents are different regions" expects `West Port` and `Westport` to be two regions. So bug 1 above is partly deliberate, and either that test or the rule in README.md and NOTES.md has to change.

**What I tried,** on the built program:
- About 100 more odd inputs: spreadsheet exports, quotes that span rows, files cut short, amounts of 400 digits, times before 1970, and repeated, empty or misspelled options.
- 142,101 letters, digits and symbols as names, against Python's case folding. They differed only in the Turkish i, as NOTES.md says.
- 2,000 drawn files whose losses total about the largest amount, with shocks a microsecond either side of a window's end. Events' losses, shares, limits, premiums and the mean recovery agreed with exact fractions.
- A search for another slow case, in 760 runs of 1-hour to 168-hour windows, nearly all on 100,000 to 310,000 shocks in rising, random, periodic or clustered sequences. The slowest took 1.6 s.
- An input of 4.5 GB, 200,000 columns, a name with 400,000 accents, non-blocking pipes, and a file whose name isn't UTF-8.

Each case below is run with `--hours 72 --deductible 10 --ceiling 50`.

### Bugs
**4. An invisible character between a letter and its accent splits a region.** The second name has U+034F, the combining grapheme joiner, whose usual place is just before an accent.

    printf 'time,region,loss\n2026-03-01T00:00:00Z,Zu\314\210rich,60\n2026-03-01T01:00:00Z,Zu\315\217\314\210rich,60\n'

- Right answer: line 3 is refused with exit 1, by NOTES.md's rule 9, as it is when the same character comes after the accent.
- What it did: exit 0, two regions that both read "Zürich", and 100.00 recovered where one region recovers 50.00. U+200B there does the same.

**5. A Turkish capital İ with a separate accent splits a region.** The names are `Hanî`, with its circumflex as U+0302, and the same in Turkish capitals.

    printf 'time,region,loss\n2026-03-01T00:00:00Z,Hani\314\202,60\n2026-03-01T01:00:00Z,HAN\304\260\314\202,60\n'

- Right answer: one region that recovers 50.00, as with a plain I there, or with no accent. NOTES.md says that i, I, İ and ı are all one letter.
- What it did: exit 0, two regions, and 100.00 recovered.

### For the owner to decide
Each of these is a fair reading of the input, so I don't call it a bug. But each exits with 0 and no warning, and could hurt a user.
- **Two stray quotes in an ignored column drop rows.** Here they're ditto marks. CSV reads all that's between them as one cell, so the last row is lost, with any others between them. The total loss is 120.00 and not 180.00, and the recovery 100.00 and not 150.00. A lone stray quote is refused.

      time,region,loss,note
      2026-03-01T00:00:00Z,A,60,surveyed
      2026-04-01T00:00:00Z,A,60,"
      2026-05-01T00:00:00Z,A,60,"

- **A point between thousands can make a loss 1,000 times too small.** `250.000` is read as 250.00, and `1.250` as 1.25, though `1.251` is refused. So a file of round figures gets through.
- **A file that's cut short in its last loss is accepted.** A last row that ends in `,6` with no line break, cut from `,600`, is a loss of 6.00.
- **The annual limit can pay a later loss before an earlier one.** Region A loses 0.01 on February 25, and 60 at both `2026-03-01T00:00:00Z` and a second later. B loses 60 on February 28. With `--reinstatements 0`, A gets 50.00 and B nothing, since A's window opens on February 26, when no shock happened. The year's total is right.
- **Numbered zones are compared as text,** so `01` and `1` are two regions with a ceiling each. Spreadsheets often drop such a zero.
- **ß and ss are one letter in a name,** so `Aßling` in Bavaria and `Assling` in Tyrol share one ceiling. That's what lets `ASSLING` match `Aßling`, but NOTES.md doesn't mention it.
