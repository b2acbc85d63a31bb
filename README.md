# recheck: rank tests with ties

Rechecks a statistics teacher's rank-sum exercises. Her old Python generator, legacy/answer_key.py, breaks ties by input order and uses a bell curve. This command asks it for each answer key, solves the exercise again with shared ranks and exact counting, and says what caused each changed conclusion. It can also write worked keys to replace the old ones.

## Running it
Building needs Python 3.11 or later and a C compiler. Keep the folder tmp/main.foreign beside the program, since it holds the generator, and build again after you edit the generator.

    stet build
    tmp/main exercises.csv

With no file, it reads standard input. Each exercise is a row of CSV:

    name,first,second,alternative,alpha
    Quiz scores,6 3 5 6 7,9 6 7 6 6 7,less,0.05

`first` and `second` are the samples, as decimal numbers with spaces between them. `alternative` is `less`, `greater` or `two-sided`, where `less` means that the first sample tends to be lower. That row gives:

    Quiz scores (sizes 5 and 6, less, alpha 0.05): CHANGED by ties
      old key            rank total 18  significant      p = 0.0142
      shared ranks only  rank total 22  not significant  p = 0.0609
      exact count only   rank total 18  significant      p = 7/462 = 0.0152
      new answer         rank total 22  not significant  p = 50/462 = 0.1082

    Changed: 1 of 1 exercise
      Quiz scores

The sizes are the numbers of values in the two samples, and the rank total is the first sample's. Of the 462 ways to choose 5 of the 11 ranks, 50 have a total of 22 or less. The old key's p-value has four places, as the generator prints it, so it can look like 0 or seem to be on the wrong side of alpha. The other lines get more places when they need them. If "shared ranks only" is significant and its p-value is below 1e-12, it ends with `p < 1e-12` instead.

The two middle lines are trials, which each fix one of the generator's faults. They appear when a changed exercise has ties, and they decide the cause:

| The conclusion changes with | It's reported as CHANGED by |
|-|-|
| shared ranks, and not with the exact count | ties |
| the exact count, and not with shared ranks | the approximation |
| each of them | ties or the approximation, either alone |
| neither of them alone | ties and the approximation together |

### Typing a file by hand
A space always separates values, even between thousands. So `1 200` is the two values 1 and 200, and you need to write `1200`. The sizes in the report's headings show how many values were read.

Write each cell out, and don't use a ditto mark (`"`). CSV reads two of them as the quotes around one cell, which joins their rows. So a quoted cell is refused if it holds both a comma and a line break, and begins with one of them, spaces and tabs aside. So is a row that can be read as two whole rows, with a ditto mark at the end of one and the start of the next.

Other stray quotes can still pair up, and hide an exercise with no warning. If one row has `"Week 1` and a later one has `Week 2"` in that column, everything between them is one cell. So check the summary's count of exercises.

### Options
`--changed` leaves out the exercises whose conclusion stands. The summary still counts them all.

`--worked` prints a worked key for each exercise instead of the report. `Eggs,2 2,1 3 3,less,0.2` gives:

    Eggs (less, alpha 0.2)
      value  first  second  places  rank
      1      0      1       1       1
      2      2      0       2 to 3  2.5
      3      0      2       4 to 5  4.5
      Rank total: 2.5 + 2.5 = 5
      Groups: 10, with average total 6
      total  groups  counted   significant
      3.5    2       yes       yes
      5      1       observed  no
      5.5    2       no        no
      7      4       no        no
      9      1       no        no
      Significant totals: 3.5 or less
      True size: 2/10 = 0.2000
      Answer: not significant, p = 3/10 = 0.3000

`counted` says whether a total counts toward the p-value, and `significant` whether it would be significant if it were observed. With more than 30 totals, neighbouring rows that agree in both are merged. The true size is the share of groups whose total is significant. If there are none, the key gives the smallest possible p-value instead.

`--worked` alone doesn't load the generator, so it works even if that's broken. With `--changed` too, only the changed exercises get keys, so there may be no output.

`--as-written`, which needs `--worked`, shows each value in the first table as it was typed. For `Heights,13.0 11.80,13 12.5,less,0.05`, that table is:

      value  first  second  places  rank
      11.80  1      0       1       1
      12.5   0      1       2       2
      13.0   1      1       3 to 4  3.5

A number that's in both samples is shown as the first has it. If one sample has it in several spellings, the most finely measured is shown, so `13 13.0` and `13.0 13` both give `13.0`.

### Exit codes and costs
It exits with 0 when its output is complete, whether or not anything changed. 1 means a mistake in the exercises, 2 a wrong option or a file that can't be read, and 3 that the generator failed, its answer was refused, or the output was lost.

Sample sizes have no limit, but the method is meant for small ones. Two samples of 50 take about 0.1 s, two of 100 about 2 s and 100 MB, and two of 200 about a minute and 900 MB. One large sample is costly too: 1 value against 10,000 takes about 15 s and 5 GB, or 20 s for its worked key. Otherwise a worked key costs about as much as the report. With `--worked --changed`, a changed exercise pays for each. `--as-written` adds a few seconds at most to these.

## What's proved
These hold for every run that finishes. The proofs start once a row's five cells have been picked out, and end with the numbers and conclusions that are to be printed. Reading the CSV before that, and putting the results into words after it, are only tested, unless a rule says otherwise.

**Reading an exercise:**
- Each value and alpha is exactly the decimal that was written, and a sample has all of its cell's values, in order.
- Any decimal counts as a number, as long as its exponent, if it has one, is from -999 to 999. Nothing else does.
- An exercise is refused only for a blank name, an empty sample, a value that isn't a number, an unknown alternative, or an alpha that isn't between 0 and 1.

**A heading in the report** gives the number of values that were ranked for each sample, as plain digits. This is proved of its text.

**The new answer:**
- Tied values share a rank, and a larger value has a larger rank.
- The number of groups with each rank total is right, and those numbers add up exactly to the number of ways to choose the group.
- The p-value is exactly the share of groups whose total is at least as unusual as the first sample's. For `two-sided`, that means at least as far from the average total.
- It's significant exactly when that fraction is at most alpha.
- Reordering a sample never changes it.

**The old key:**
- It's what the Python returned when it was given that exercise's cells.
- Once the generator has failed, or one of its answers has been refused, nothing more is added to the report or the keys.

**The cause:**
- An exercise is marked as changed exactly when the old key and the new answer reach different conclusions.
- Ties are never blamed in an exercise that has none. There, exact counting alone gives the new answer.
- In an exercise that has ties, the cause follows from the two trials, as in the table of causes above.
- "Exact count only" is the exact answer when ties are broken by input order.
- "Shared ranks only" is what the generator's bell curve gave for the shared ranks' total, or 1 if all the values are equal. The mean and variance that the curve is given are only tested.
- Both trials use that exercise's alternative, and each is significant exactly when its p-value is at most alpha as it was written.

**A worked key:**
- The first table has one row for each distinct number, lowest first, with the right counts, places and rank. Without `--as-written`, the value that a row shows is only tested.
- With `--as-written`, the value that a row shows is that row's number, character for character as it was typed in that exercise. It comes from the first sample if that has the number.
- `--as-written` changes none of the key's counts, ranks, totals or conclusions.
- Each total that some group reaches is in just one row of the second table. That row calls it significant exactly when the new answer would be, if the same values were split so as to give the first sample that total.
- The `groups` column adds up to the number of groups. Its counted and observed rows add up to the p-value's numerator. Each row's own `groups` and `counted` are only tested.
- The limits in "Significant totals" are totals that some group reaches, and they take in all the significant totals and no others.
- The true size is the share of groups that are in significant rows, and it never exceeds alpha. The smallest possible p is the smallest that any group would get.
- The key's answer is the report's new answer.
- Reordering a sample never changes a key, with or without `--as-written`. This is proved of its whole text.
- `--worked` without `--changed` never calls the generator.

**Rounding** an exact p-value or a true size:
- The decimal is the nearest one with that many places.
- It shows 0 only if the fraction is 0, and it's above alpha exactly when the fraction is. It has the fewest places, from four up, that allow this.

**The line "shared ranks only":**
- It has `p < 1e-12` exactly when it's significant and its p-value is below that.
- Otherwise its p-value is rounded by the same rule, and is never shown as 0. The line says "significant" exactly when that decimal is at most alpha. This assumes that a float from 0 to 1 prints as a decimal from 0 to 1, which is only tested.

## What's checked on every call
Nothing is proved about the Python, so each of its answers is checked, and the run stops at one that fails:
- A p-value has to be a number from 0 to 1.
- The rank total has to be the one that comes from breaking ties by input order, where the earlier of two equal values gets the lower rank. This check is proved to refuse every other total, and never the right one.

Beyond that, its p-values and the old key's conclusion are taken at its word, so any other mistake in it would be blamed on ties or the approximation.

## What's only tested
Besides the gaps named above:
- Cutting the file into rows and cells, refusing ditto marks, finding the columns, and a mistake's line.
- That every exercise gets its report or key, and which ones `--changed` leaves out.
- src/generator.py, which passes the calls on to the generator.
- That rounding always finds enough places, and that an exact p-value or a true size is rounded by that exercise's alpha.
- Which rows of a worked key are merged, its average total and its sum of ranks.
- That `--as-written` always finds a spelling, picks a sample's most finely measured one, changes no text outside the value column, and is refused without `--worked`.
- All other wording and layout, which includes putting each number and conclusion in its line, the columns' widths, the old key's four places, the summary, the messages and the exit codes.

Generated files, in many layouts and with many kinds of mistake, test the reading. Ditto marks are also tried in every choice of cells in two rows of eight columns. One script checks the whole report for 3,200 random exercises against a list of every group, and against the generator run by itself. In 1,500 of them each value has a spelling of its own, and alpha is often at or next to the p-value. In 200 more, it's often closer than a float can tell. Another writes the worked keys of 1,200 exercises from every split, and compares the whole output under each option. A third checks large samples against closed formulas. A fourth builds the program around a generator that raises an exception, exits, or gives something that isn't a p-value.
