# Notes

## Rules that must always hold
1. The counts over all rank totals add up exactly to the number of ways to choose the group, and each is the true count for its total.
2. Reordering a sample never changes the new answer or a worked key, even with `--as-written`.
3. Significance is decided from the exact fraction, before any rounding.
4. Tied values share a rank, and a larger value always has a larger rank.
5. An exercise is reported as changed exactly when its old key and the new answer reach different conclusions.
6. Ties are never blamed in an exercise that has none, and a cause is named alone only if fixing it alone changes the conclusion.
7. The old key that's shown is the one that her own generator gives.
8. A worked key calls a total significant exactly when the new answer would be significant for a split of the same values with that total. So its true size never exceeds alpha, and its answer is the report's.
9. Merged or not, a worked key's groups column adds up to the number of groups, and its counted rows, with the observed one, add up to the p-value's numerator.
10. With `--as-written`, each value in the first table is, character for character, one that was typed in that exercise, and is the number that its row counts and ranks.
11. `--as-written` changes nothing in a key but the value column and its width.
12. In a file whose only stray quotes are ditto marks, no exercise vanishes or takes another's numbers. The file is refused instead, even if the marks join two whole rows into one valid row.
13. The sizes in a report's heading are the numbers of values that were ranked for that exercise's two samples.
14. "Shared ranks only" is significant exactly when its p-value is at most alpha as written. It never shows 0, and its conclusion never disagrees with the p-value that it shows.

## Other rules
- Values are compared as exact decimals, so 2, 2.0 and 20e-1 tie. An exponent may be from -999 to 999.
- An exercise needs a name, at least one value in each sample, and an alpha above 0 and below 1. Names may repeat.
- The first mistake in the file is reported with its line, and then no exercise is solved.
- The message about ditto marks gives the line where their row starts, and a lone CR in a quoted cell counts as a line break. If the marks leave the row as invalid CSV, as an odd number of them or a space after the closing one does, that fault is reported instead.
- Columns may come in any order. Other columns, blank rows and spaces around a cell are ignored. The header is the first row that isn't blank, and names each of the five columns once. Every later row that isn't blank has as many cells as it does.
- An exact p-value's fraction isn't reduced. A p-value's decimal is the nearest one, with a half rounded up. It has four places, or the fewest more that don't show 0 or cross alpha. Only the old key's always has four, as the generator prints it. "Shared ranks only" has `p < 1e-12` in its place, if it's significant and below that.
- The p-value of "shared ranks only" is the shortest decimal that stands for the generator's float, as Python prints it. One that's too small for a float counts as 0, so it's significant at any alpha, and is shown as `p < 1e-12`.
- If every value in an exercise is equal, the "shared ranks only" trial has no bell curve, and its p-value is 1.
- If the generator fails or crashes, or gives a p-value that isn't a number from 0 to 1, or a rank total that input order doesn't, the output stops before that exercise. There's no summary, and the message names the exercise. `--worked` alone never asks the generator.
- Without `--as-written`, a worked key writes each value as an exact plain decimal, however long, so 1e999 has 1,000 digits. Any key's heading has alpha as it was written, as the report's does.
- A worked key's true size and smallest possible p are written and rounded as exact p-values are.
- With more than 30 totals that some group reaches, neighbouring rows that agree in both last columns are merged. A merged row names its lowest and highest totals, and a run of one names just its own.

### Settled by the owner
- **The generator and the exercises.** legacy/answer_key.py is written from the spec's description, with no continuity correction, and exercises.csv is made up. An exercise's old key is what that generator says today, and not a printed copy.
- **Two-sided** counts every total at least as far from the average total as the observed one. It doesn't double the smaller tail.
- **A p-value equal to alpha** is significant: 1/20 is significant at 0.05.
- **If there's no single cause,** the report says that either fix is enough alone, or that it takes both.
- **The bell curve's width** is part of handling ties. The trial that fixes only the ties uses the variance of the shared ranks.
- **The old key has four places,** as the generator prints it, even if that shows "not significant, p = 0.0500" at 0.05, or 0.0000.
- **The generator's p-values, and the old key's conclusion,** are taken at its word, and it has no time limit. A third fault in it would be blamed on ties or the approximation.
- **Some files that the generator reads are refused,** with their line: a quote in an unquoted cell (`6" pots`), a line that ends in a lone CR, a row of the wrong length and a no-break space between values.
- **Samples have no size limit,** and there's no warning before a run that takes minutes or fills the memory.
- **If one sample has the same number in several spellings,** `--as-written` shows the one with the most decimal places once its exponent is applied: `13.0` over `13`, and `1000` over `1E3`. Of those that are equally fine, it shows the first in ASCII order: `+13` over `13`. The second sample's spellings count only if the first doesn't have the number.
