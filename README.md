# recheck: rank tests with ties

Rechecks a statistics teacher's rank-sum exercises. Her old Python generator, legacy/answer_key.py, breaks ties by input order and uses a bell curve. This command asks it for each answer key, solves the exercise again with shared ranks and exact counting, and says what caused each changed conclusion. It can also write worked keys to replace the old ones.

## Running it
Building needs Python 3.11 or later and a C compiler. Keep the folder tmp/main.foreign beside the program, since it holds the generator, and build again after you edit the generator.

    stet build
    tmp/main exercises.csv

With no file, it reads standard input. Each exercise is a row of CSV:

    name,first,second,alternative,alpha
    Quiz scores,6 3 5 6 7,9 6 7 6 6 7,less,0.05

`first` and `second` are the samples, as decimal numbers with spaces between them. `alternative` is `less`, `greater` or `two-sided`, where `less` means that the first sample tends to be lower. That row gives:

    Quiz scores (less, alpha 0.05): CHANGED by ties
      old key            rank total 18  significant      p = 0.0142
      shared ranks only  rank total 22  not significant  p = 0.0609
      exact count only   rank total 18  significant      p = 7/462 = 0.0152
      new answer         rank total 22  not significant  p = 50/462 = 0.1082

    Changed: 1 of 1 exercise
      Quiz scores

The rank total is the first sample's. Of the 462 ways to choose 5 of the 11 ranks, 50 have a total of 22 or less. The old key's p-value has four places, as the generator prints it, so it can look like 0 or seem to be on the wrong side of alpha. The other lines get more places when they need them.

The two middle lines are trials, which each fix one of the generator's faults. They appear when a changed exercise has ties, and they decide the cause:

| The conclusion changes with | It's reported as CHANGED by |
|-|-|
| shared ranks, and not with the exact count | ties |
| the exact count, and not with shared ranks | the approximation |
| each of them | ties or the approximation, either alone |
| neither of them alone | ties and the approximation together |

### Options
`--changed` leaves out the exercises whose conclusion stands. The summary still counts them all.

`--worked` prints a worked key for each exercise instead of the report. `Eggs,2 2,1 3 3,less,0.2` gives:

    Eggs (less, alpha 0.2)
      value  first  second  places  rank
      1      0      1       1       1
      2      2      0       2 to 3  2.5
      3      0      2       4 to 5  4.5
      Rank total: 2.5 + 2.5 = 5
      Groups: 10, with average total 6
      total  groups  counted   significant
      3.5    2       yes       yes
      5      1       observed  no
      5.5    2       no        no
      7      4       no        no
      9      1       no        no
      Significant totals: 3.5 or less
      True size: 2/10 = 0.2000
      Answer: not significant, p = 3/10 = 0.3000

`counted` says whether a total counts toward the p-value, and `significant` whether it would be significant if it were observed. With more than 30 totals, neighbouring rows that agree in both are merged. The true size is the share of groups whose total is significant. If there are none, the key gives the smallest possible p-value instead.

`--worked` alone doesn't load the generator, so it works even if that's broken. With `--changed` too, only the changed exercises get keys, so there may be no output.

`--as-written`, which needs `--worked`, shows each value in the first table as it was typed. For `Heights,13.0 11.80,13 12.5,less,0.05`, that table is:

      value  first  second  places  rank
      11.80  1      0       1       1
      12.5   0      1       2       2
      13.0   1      1       3 to 4  3.5

A number that's in both samples is shown as the first has it. If one sample has it in several spellings, the most finely measured is shown, so `13 13.0` and `13.0 13` both give `13.0`.

### Exit codes and costs
It exits with 0 when its output is complete, whether or not anything changed. 1 means a mistake in the exercises, 2 a wrong option or a file that can't be read, and 3 that the generator failed, its answer was refused, or the output was lost.

Sample sizes have no limit, but the method is meant for small ones. Two samples of 50 take about 0.1 s, two of 100 about 2 s and 100 MB, and two of 200 about a minute and 900 MB. One large sample is costly too: 1 value against 10,000 takes about 15 s and 5 GB, or 20 s for its worked key. Otherwise a worked key costs about as much as the report. With `--worked --changed`, a changed exercise pays for each. `--as-written` adds a few seconds at most to these.

## What's proved
These hold for every run that finishes.

**Reading,** from where a row's five cells have been picked out:
- Each value and alpha is exactly the decimal that was written, and a sample has all of its cell's values, in order. Every decimal with an exponent from -999 to 999 is read as a number, and nothing else is.
- Those cells are refused only for a blank name, an empty sample, a value that isn't a number, an unknown alternative, or an alpha that isn't between 0 and 1.

**The new answer:**
- Each rank total's count is the true one, and the counts add up exactly to the number of ways to choose the group.
- Tied values share a rank, and a larger value has a larger rank.
- Reordering a sample never changes the new answer.
- The new p-value is exactly the share of groups whose total is at least as unusual. It's significant exactly when that fraction is at most alpha.

**The old key,** from where the Python returns it:
- It's the key that the generator gave for that exercise's cells.
- Its rank total is the one that input order gives, where the smaller of two values has the lower rank, and so does the earlier of two that tie. Only another total is refused as wrong.
- Once the generator has failed, or an answer of its has been refused, no more output is written.

**The cause,** up to where it's put into words:
- An exercise is marked as changed exactly when the two conclusions differ.
- Ties are never blamed in an exercise that has none. There, the exact count alone gives the new answer.
- In one that has ties, the cause follows from the two trials as the table says.
- "Exact count only" is the exact answer for ranks in input order, with that exercise's alternative and alpha.
- "Shared ranks only" is what the generator's bell curve gave for the shared ranks' total, with that exercise's alternative and alpha. If all the values are equal, its p-value is 1. The formulas for the curve's mean and variance are only tested.

**A worked key,** up to where its numbers are put into words:
- Its first table has each distinct value once, in order, with its true counts, places and rank.
- Each total that some group reaches is in just one row of the second table. That row calls it significant exactly when the new answer would be significant for a split of the same values with that total.
- Merged or not, the groups column adds up to the number of groups, and its counted rows, with the observed one, add up to the p-value's numerator.
- "Significant totals" names totals that some group reaches, and takes in just the significant ones. The true size is the significant rows' share of the groups, and never exceeds alpha. The smallest possible p is the smallest that any group would get.
- Its answer is the report's.
- With `--as-written`, each value is, character for character, one that was typed in that exercise, and is the number that its row counts and ranks. It's from the first sample if that has the number.
- `--as-written` changes nothing but those values.
- Reordering a sample never changes it, with or without `--as-written`. This covers its whole text.
- `--worked` alone never calls the generator.

**Rounding** an exact p-value or a true size, up to where its digits are put in a line:
- The decimal is the nearest one of its length. It never shows 0 for a p-value that isn't, and is above alpha exactly when the fraction is. It has the fewest places, from four up, that allow this.

## What's checked on every call
Nothing is proved about the Python. Its p-values have to be numbers from 0 to 1, and its rank total has to be the one that input order gives. Beyond that, its p-values and conclusions are taken at its word, so any other mistake in it would be blamed on ties or the approximation.

## What's only tested
- Cutting the file into rows and cells, finding the columns, a mistake's line, and that every row is reported.
- src/generator.py, which passes the calls on to the generator, and the mean and variance that a trial gives it.
- That rounding always finds enough places, and is given that exercise's alpha. That "shared ranks only" is rounded by the same rule.
- Which rows of a worked key are merged, each row's own `groups` and `counted`, and the average total. Wording the key, which includes the plain decimals, the columns' widths and the sum of ranks.
- That `--as-written` always finds a spelling, picks a sample's most finely measured one, and is refused without `--worked`.
- Which exercises `--changed` leaves out.
- Wording the report, which includes putting each number in its line, the old key's four places, the summary, the messages and the exit codes.

Generated files, in many layouts and with many kinds of mistake, test the reading. One script checks the whole report for 3,000 random exercises against a list of every group, and against the generator run by itself. In half of them each value has a spelling of its own, and alpha is often at or next to the p-value. Another writes the worked keys of 1,200 exercises from every split, and compares the whole output under each option. A third checks large samples against closed formulas. A fourth builds the program around a generator that raises an exception, exits, or gives something that isn't a p-value.
