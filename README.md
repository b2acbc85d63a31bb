# recheck: rank tests with ties

This command rechecks the answer keys of a statistics teacher's rank-sum exercises. Her old Python generator, legacy/answer_key.py, has two faults: it breaks ties by input order, and it estimates p-values with a bell curve. The command asks the generator for each old key, and solves the exercise again with shared ranks and exact counting. It reports which conclusions change and why, and it can write worked keys to replace the old ones.

## Rechecking exercises
You need Stet, Python 3.11 or later and a C compiler. In this folder, build the program and give it one exercise:

```sh
stet build
tmp/main <<'END'
name,first,second,alternative,alpha
Quiz scores,6 3 5 6 7,9 6 7 6 6 7,less,0.05
END
```

The program prints this report:

```text
Quiz scores (sizes 5 and 6, less, alpha 0.05): CHANGED by ties
  old key            rank total 18  significant      p = 0.0142
  shared ranks only  rank total 22  not significant  p = 0.0609
  exact count only   rank total 18  significant      p = 7/462 = 0.0152
  new answer         rank total 22  not significant  p = 50/462 = 0.1082

Changed: 1 of 1 exercise
  Quiz scores
```

To recheck a file, name it, as in `tmp/main exercises.csv`. That file holds seven made-up exercises. Add `--changed` to leave out the exercises whose conclusion stands. The summary still counts them all.

Each exercise is a row of CSV. `first` and `second` are the samples, as decimal numbers with spaces between them. `alternative` is `less`, `greater` or `two-sided`, where `less` means that the first sample tends to be lower. Read [Typing a file by hand](#typing-a-file-by-hand) before you write a file without a spreadsheet.

### Reading the report
The sizes are the numbers of values in the two samples, and the rank total is the first sample's. Of the 462 ways to choose a group of 5 from the 11 ranks, 50 have a total of 22 or less, so the new p-value is 50/462. A result is significant if its p-value is at most alpha.

The two middle lines are trials, which each fix one of the generator's faults. They appear when a changed exercise has ties, and they decide the cause:

| The conclusion changes with | It's reported as CHANGED by |
|-|-|
| shared ranks, and not with the exact count | ties |
| the exact count, and not with shared ranks | the approximation |
| each of them | ties or the approximation, either alone |
| neither of them alone | ties and the approximation together |

The old key's p-value always has four places, as the generator prints it, so it can look like 0 or seem to be on the wrong side of alpha. The other lines get more places when they need them. If "shared ranks only" is significant and its p-value is below 1e-12, it ends with `p < 1e-12` instead.

## Writing worked keys
`--worked` prints a worked key for each exercise instead of the report. The row `Eggs,2 2,1 3 3,less,0.2` gets this key:

```text
Eggs (less, alpha 0.2)
  value  first  second  places  rank
  1      0      1       1       1
  2      2      0       2 to 3  2.5
  3      0      2       4 to 5  4.5
  Rank total: 2.5 + 2.5 = 5
  Groups: 10, with average total 6
  total  groups  counted   significant
  3.5    2       yes       yes
  5      1       observed  no
  5.5    2       no        no
  7      4       no        no
  9      1       no        no
  Significant totals: 3.5 or less
  True size: 2/10 = 0.2000
  Answer: not significant, p = 3/10 = 0.3000
```

`counted` says whether a total counts toward the p-value, and `significant` says whether it would be significant if it were observed. With more than 30 totals, neighbouring rows that agree in both are merged. The true size is the share of groups whose total is significant. If there are none, the key gives the smallest possible p-value instead.

With `--changed` too, only the changed exercises get keys, so there may be no output.

`--as-written`, which needs `--worked`, shows each value in the first table as it was typed. For the row `Heights,13.0 11.80,13 12.5,less,0.05`, that table is:

```text
  value  first  second  places  rank
  11.80  1      0       1       1
  12.5   0      1       2       2
  13.0   1      1       3 to 4  3.5
```

A number that's in both samples is shown as the first has it. If one sample has it in several spellings, the one with the most decimal places is shown, once its exponent is applied. So `13.0` is chosen over `13`, and `1000` over `1E3`. Of spellings that are equally fine, the first in ASCII order is shown, even if it's the odder one, so `+13` is chosen over `13`, and `007` over `7`.

## What you can rely on
These promises are proved, for every run that finishes:
- **The new p-value is exact.** Tied values share a rank, and every possible group is counted once.
- **Rounding never decides the new answer.** It's significant exactly when the exact fraction is at most alpha.
- **The order of a sample doesn't matter.** Reordering one never changes the new answer or a worked key.
- **An exercise is marked as changed exactly when the two conclusions differ,** and ties are never blamed in an exercise that has none.
- **A worked key reaches the same answer as the report,** and its true size never exceeds alpha.

The proofs start once a row's five cells have been picked out, and they end with the numbers and conclusions that are to be printed. Reading the CSV before that, and nearly all of the wording after it, are only tested. Nothing is proved about the old generator. [The proofs and their limits](#the-proofs-and-their-limits) has the details.

## Typing a file by hand
A space always separates values, even between thousands. So `1 200` is the two values 1 and 200, and you need to write `1200`. The sizes in the report's headings show how many values were read.

Write each cell out, and don't use a ditto mark (`"`). CSV reads two of them as the quotes around one cell, which joins their rows. So a quoted cell is refused if it holds both a comma and a line break, and begins with one of them, spaces and tabs aside. So is a row that can be read as two whole rows, with a ditto mark at the end of one and the start of the next.

Other stray quotes can still pair up, and hide an exercise with no warning. If one row has `"Week 1` and a later one has `Week 2"` in that column, everything between them is one cell. So check the summary's count of exercises.

## The old generator
The generator here was written from SPEC.md's description, and has no continuity correction. An exercise's old key is what that generator says, and not a printed copy.

Building copies the generator into the folder tmp/main.foreign, which has to stay beside the program. Build again after you edit the generator, or you'll get the earlier keys with no warning. Don't build during a run, since that can stop it. `--worked` without `--changed` still needs the folder, but it doesn't load the generator, so it works even if that's broken.

Each of the generator's answers is checked on every call. A p-value has to be a number from 0 to 1. The rank total has to be the one that comes from breaking ties by input order, where the earlier of two equal values gets the lower rank. If an answer is refused, or the generator fails or crashes, the output stops before that exercise. There's no summary, and the message names the exercise.

Beyond those checks, the generator's p-values and the old key's conclusion are taken at its word, and it has no time limit. So any other mistake in it would be blamed on ties or the approximation, with no warning.

## Exit codes and costs
The program exits with 0 when its output is complete, whether or not anything changed. It exits with 1 for a mistake in the exercises, and with 2 for a wrong option or a file that can't be read. It exits with 3 if the generator failed, its answer was refused, or the output was lost.

The method is meant for small samples. Their sizes have no limit, and there's no warning before a run that takes minutes or fills the memory.

| Samples | Rough time | Rough memory |
|-|-|-|
| 50 and 50 values | 0.1 s | little |
| 100 and 100 | 2 s | 100 MB |
| 200 and 200 | 1 minute | 900 MB |
| 300 and 300, all 0 or 1, with a changed conclusion | 3.5 minutes | 2.2 GB |
| 1 and 10,000 | 15 s, or 20 s for a worked key | 5 GB |

Data with few different values, such as yes-or-no answers, is slow too, as the fourth row shows. A worked key usually costs about as much as the report, and with `--worked --changed`, a changed exercise pays for both. `--as-written` adds a few seconds at most to these.

## The proofs and their limits
Each part lists what's proved, for every run that finishes, and then what's only tested.

### Reading an exercise
- Each value and alpha is exactly the decimal that was written, and a sample has all of its cell's values, in order.
- Any decimal counts as a number, as long as its exponent, if it has one, is from -999 to 999. Nothing else does.
- Once its cells are picked out, an exercise is refused only for a blank name, an empty sample, a value that isn't a number, an unknown alternative, or an alpha that isn't above 0 and below 1.

**Only tested:** Tests cover cutting the file into rows and cells, refusing ditto marks, finding the columns, and giving a mistake's line.

### The new answer
- Tied values share a rank, and a larger value has a larger rank.
- The number of groups with each rank total is right, and those numbers add up exactly to the number of ways to choose the group.
- The p-value is exactly the share of groups whose total is at least as unusual as the first sample's. For `two-sided`, that means at least as far from the average total, and not twice the smaller tail.
- The answer is significant exactly when that fraction is at most alpha, and reordering a sample never changes it.

### The old key
- The key is what the Python returned when it was given that exercise's cells.
- The check of its rank total refuses every wrong total, and never the right one.
- Once the generator has failed, or one of its answers has been refused, nothing more is added to the report or the keys.
- `--worked` without `--changed` never calls the generator.

**Only tested:** Nothing is proved about the Python, which includes src/generator.py, the file that passes the calls on. [The old generator](#the-old-generator) says what's checked on every call.

### The cause
- An exercise is marked as changed exactly when the old key and the new answer reach different conclusions.
- Ties are never blamed in an exercise that has none. There, exact counting alone gives the new answer.
- In an exercise that has ties, the cause follows from the two trials, as in the table of causes above.
- "Exact count only" is the exact answer when ties are broken by input order.
- "Shared ranks only" is what the generator's bell curve gave for the shared ranks' total, or 1 if all the values are equal.
- Both trials use that exercise's alternative, and each is significant exactly when its p-value is at most alpha as it was written.

**Only tested:** Tests cover the mean and the variance that the bell curve is given.

### A worked key
- The first table has one row for each distinct number, lowest first, with the right counts, places and rank.
- With `--as-written`, the value that a row shows is that row's number, character for character as it was typed in that exercise. It comes from the first sample if that has the number. The option changes none of the key's counts, ranks, totals or conclusions.
- Each total that some group reaches is in just one row of the second table. That row calls it significant exactly when the new answer would be, if the same values were split so as to give the first sample that total.
- The `groups` column adds up to the number of groups. Its counted and observed rows add up to the p-value's numerator.
- The limits in "Significant totals" are totals that some group reaches, and they take in all the significant totals and no others.
- The true size is the share of groups that are in significant rows, and it never exceeds alpha. The smallest possible p is the smallest that any group would get.
- The key's answer is the report's new answer.
- Reordering a sample never changes a key's text, with or without `--as-written`.

**Only tested:** Tests cover each row's own `groups` and `counted`, which rows are merged, the average total, the sum of ranks, and the values that are shown without `--as-written`. They also check that the option always finds a spelling, picks the right one of several, changes no text outside the value column, and is refused without `--worked`.

### What's printed
- A heading in the report gives the number of values that were ranked for each sample, as plain digits.
- The decimal for an exact p-value or a true size is the nearest one with that many places. It shows 0 only if the fraction is 0, and it's above alpha exactly when the fraction is. It has the fewest places, from four up, that allow this.
- The line "shared ranks only" has `p < 1e-12` exactly when it's significant and its p-value is below that. Otherwise its p-value is rounded by the rule above, and is never shown as 0. The line says "significant" exactly when that decimal is at most alpha.

**Only tested:** The proof about that last decimal assumes that a float from 0 to 1 prints as a decimal from 0 to 1. Tests cover that assumption, and check that rounding always finds enough places, and that an exact p-value or a true size is rounded by that exercise's alpha. They check that every exercise gets its report or key, and which ones `--changed` leaves out. They also cover all other wording and layout, which includes putting each number and conclusion in its line, the columns' widths, the old key's places, the summary, the messages and the exit codes.

## Running the proofs and tests
`stet prove --thorough` checks the proofs, and `stet test --thorough --scripts` runs the tests.

Each module in src/ has its tests beside it, and those of the whole command are in src/main.tests and src/command/. Generated files, in many layouts and with many kinds of mistake, test the reading. Ditto marks are also tried in every choice of cells in two rows of eight columns.

The scripts in test/ run the real programs:
- report.py checks the whole report for 3,200 random exercises against a list of every group, and against the generator run by itself. In 1,500 of them each value has a spelling of its own, and alpha is often at or next to the p-value. In 200 more, it's often closer than a float can tell.
- worked_keys.py writes the worked keys of 1,200 exercises from every split, and compares the whole output under each option.
- large.py checks large samples against closed formulas.
- faulty_generator.py builds the program around a generator that raises an exception, exits, or gives something that isn't a p-value.
- run.sh and generator.sh compare the output for the example files with saved copies.
