# Notes

## Open questions about the spec
- **Where are her generator and her exercises?** Neither was supplied. legacy/answer_key.py is written from the spec's description, with no continuity correction, and exercises.csv is made up. An exercise's "answer key" is what that generator says today, and not a printed copy.
- **What does two-sided mean when ties make the totals lopsided?** Here it counts every total at least as far from the average total as the observed one. Some textbooks double the smaller tail, which can give another conclusion when there are ties.
- **Is a p-value equal to alpha significant?** Here it is, as in the printed tables: 1/20 is significant at 0.05.
- **What if neither ties nor the approximation is the only cause?** The spec names two causes, but either fix may be enough alone, or it may take both. The report then says so, and doesn't pick one.
- **Does the bell curve's width count as part of handling ties?** Here it does. The trial that fixes only the ties uses the variance of the shared ranks, which is the textbook tie correction.
- **Should the old key get more than four places when four mislead?** Here it's quoted as the generator prints it. So `1 2 3 6` against `4 5 7 8 9`, two-sided at 0.05, shows "not significant, p = 0.0500" for 0.05004, and a very small p-value shows as 0.0000. More places would explain the conclusion, but wouldn't match her key.
- **Should the generator's p-values and conclusions be checked?** Here they're taken at its word, and it has no time limit. If her real one has a third fault, such as a wrong formula or a conclusion that doesn't follow from its p-value, the change is still blamed on ties or the approximation. The command could work out the bell curve too, and refuse a key that differs.
- **Should every file that the generator reads be accepted?** Python is laxer. Here a quote in an unquoted cell (`6" pots`), a line that ends in a lone CR, a row of the wrong length and a no-break space between values are each refused, with their line. Accepting them would save her an edit, but could misread a value, such as 1 234 with a no-break space in it.
- **How small is a small sample?** Here there's no limit, and no warning before a run that takes minutes or fills the memory. README.md has the costs. Hundreds in each sample, or many thousands in one, would need a leaner count or a limit.

## Rules that must always hold
1. The counts over all rank totals add up exactly to the number of ways to choose the group, and each is the true count for its total.
2. Reordering a sample never changes the new answer.
3. Significance is decided from the exact fraction, before any rounding.
4. Tied values share a rank, and a larger value always has a larger rank.
5. An exercise is reported as changed exactly when its key and the new answer reach different conclusions.
6. Ties are never blamed in an exercise that has none, and a cause is named alone only if fixing it alone changes the conclusion.
7. The key that's shown is the one that her own generator gives.

## Other rules
- Values are compared as exact decimals, so 2, 2.0 and 20e-1 tie. An exponent may be from -999 to 999.
- An exercise needs a name, at least one value in each sample, and an alpha above 0 and below 1. Names may repeat.
- The first mistake in the file is reported with its line, and then no exercise is solved.
- Columns may come in any order. Other columns, blank rows and spaces around a cell are ignored. The header is the first row that isn't blank, and names each of the five columns once. Every later row that isn't blank has as many cells as it does.
- An exact p-value's fraction isn't reduced. A p-value's decimal is the nearest one, with a half rounded up. It has four places, or the fewest more that don't show 0 or cross alpha. Only the old key's always has four, as the generator prints it.
- If every value in an exercise is equal, the "shared ranks only" trial has no bell curve, and its p-value is 1.
- If the generator fails or crashes, or gives a p-value that isn't a number from 0 to 1, or a rank total that input order doesn't, the report stops before that exercise. There's no summary, and the message names the exercise.
