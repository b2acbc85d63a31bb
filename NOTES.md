# Notes

## Rules that must always hold
1. The counts over all rank totals add up exactly to the number of ways to choose the group, and each is the true count for its total.
2. Reordering a sample never changes the new answer or a worked key, even with `--as-written`.
3. Significance is decided from the exact fraction, before any rounding.
4. Tied values share a rank, and a larger value always has a larger rank.
5. An exercise is reported as changed exactly when its old key and the new answer reach different conclusions.
6. Ties are never blamed in an exercise that has none, and a cause is named alone only if fixing it alone changes the conclusion.
7. The old key that's shown is the one that her own generator gives.
8. A worked key calls a total significant exactly when the new answer would be significant for a split of the same values with that total. So its true size never exceeds alpha, and its answer is the report's.
9. Merged or not, a worked key's groups column adds up to the number of groups, and its counted rows, with the observed one, add up to the p-value's numerator.
10. `--as-written` changes nothing in a key but the value column and its width. Each value there is, character for character, one that was typed in that exercise, and is the number that its row counts and ranks.
11. In a file whose only stray quotes are ditto marks, no exercise vanishes or takes another's numbers. The file is refused instead, even if the marks join two whole rows into one valid row.
12. The sizes in a report's heading are the numbers of values that were ranked for that exercise's two samples.
13. "Shared ranks only" is significant exactly when its p-value is at most alpha as written. It never shows 0, and its conclusion never disagrees with the p-value that it shows.

## Other rules
- Values are compared as exact decimals, so 2, 2.0 and 20e-1 tie.
- Exercises may share a name.
- Columns may come in any order. Other columns, blank rows and spaces around a cell are ignored. The header is the first row that isn't blank, and names each of the five columns once. Every later row that isn't blank has as many cells as it does.
- A quote in an unquoted cell (`6" pots`), a line that ends in a lone CR and a no-break space between values are mistakes, though the generator reads them.
- The first mistake in the file is reported with its line, and then no exercise is solved.
- The message about ditto marks gives the line where their row starts, and a lone CR in a quoted cell counts as a line break. If the marks leave the row as invalid CSV, as an odd number of them or a space after the closing one does, that fault is reported instead.
- An exact p-value, a true size and a smallest possible p are all written alike. The fraction isn't reduced, and in the decimal a half is rounded up.
- "Shared ranks only" uses the variance of the shared ranks, since the bell curve's width is part of handling ties. Its p-value is the shortest decimal that stands for the generator's float, as Python prints it. One that's too small for a float counts as 0, so it's significant at any alpha.
- A heading in the report or a worked key has alpha as it was written.
- Without `--as-written`, a worked key writes each value as an exact plain decimal, however long, so 1e999 has 1,000 digits.
- A merged row in a worked key names its lowest and highest totals, and a run of one names just its own.
