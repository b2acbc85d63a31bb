# Reviews

## 2027-01-08, at 9668808
**No bug found.**

### What was tried
- 4,000 random exercises against a separate solver in Python, with up to 16 values a sample, many ties, many spellings and alphas from 1e-5 to 0.999. The whole output matched under all six sets of options, and all four causes came up.
- Values: signed zeros, padded and extreme exponents, 100,000 digits, and text that only looks like a number. Alphas at and next to a p-value, and next to 0 and 1.
- Files: a BOM, CR and CR LF, UTF-16, Latin-1, quoted line breaks, control characters in a name, a file given twice over, one cut short, one behind a link, a slow pipe, and the program's own output.
- Running it: wrong and repeated options, a full or closed output, a link to the program, an empty environment, and other Python files in the folder or on PYTHONPATH. A generator that was edited, can't load, prints or is slow.
- Sizes: 100,000 exercises (8 s), a cell of 20 MB, 200 + 200 values with `--as-written` (45 s, 870 MB) and 1 + 10,000 (7 to 13 s, 4.6 GB). These agree with README.md.

### Gaps, for the owner to decide
The first two are listed as settled in NOTES.md. They're here because they could still hurt.

1. **A third fault in the generator is blamed on the wrong thing, with no warning.** With its variance's `/ 12` changed to `/ 2`, "Seedling heights" is "CHANGED by the approximation", and the exit code is 0. The new answer is still right. The generator as committed has no such fault.
2. **One large sample can fill the memory, with no warning.** 1 + 3,000 values take 0.4 GB and 1 + 10,000 take 4.6 GB, so about 18,000 would fill a 16 GB machine. That last size wasn't run.
3. **"Shared ranks only" takes on the limits of the generator's floats.** The new answer is right in both of these cases.
   - With `1` against 1,600 `2`s, two-sided at 0.05, the line shows `p = 0.0000`, since the bell curve's p-value is too small for a float. README.md says that only the old key's can look like 0. With 1,400 `2`s it has about 300 places.
   - `C,1 2,2 1,two-sided,0.99999999999999999` gives `significant  p = 1.0000` on that line, since the generator reads that alpha as 1. So it blames "ties and the approximation together", where shared ranks alone are enough.
4. **With several spellings in one sample, `--as-written` can show the odder one.** `7 007` shows `007`, and `0 -0` shows `-0`. This follows the rule in NOTES.md's open question.
5. **`--worked` alone still needs the folder main.foreign,** though it doesn't use the generator. Without the folder, it exits with 2 and says to copy it.

## 2027-01-08, at 473242f
**No bug found.** This review looked where the one above didn't. Its five gaps are still open.

### What was tried
- 600 larger exercises against a separate solver in Python: 17 to 45 values a sample, or up to 5 against 60 to 130, with counts past 64 bits, lopsided ties and alphas next to the p-value. Every word and number matched in the report, `--worked` and `--worked --as-written --changed`, and all four causes came up.
- 34 odd files, each also given to the generator by itself: stray and unclosed quotes, semicolons, tabs, comments, NULs, a BOM before a quote, and names that look like headings or format strings. Every kind of white space, between values and around them.
- During a run: Ctrl-C and other signals, a pause of 15 s, killing the Python process, overwriting the file, and rebuilding with an edited generator. Each run gave its whole output, or stopped without a summary and didn't exit with 0.
- Running it: twelve runs at once, a terminal as input, non-blocking pipes, a reader that stalls, closed input, odd file and folder names, other locales, and Python's own environment variables.
- Sizes: 30 + 1,000 values (21 s), 200 + 200 on a five-point scale (49 s, 800 MB), exponents of -999 and 999 together, and an alpha of 5,000 digits (under a second each).

### Gaps, for the owner to decide
In the first two, the generator reads the file in the same way, and the answers are right for what was read.

1. **Two ditto marks can hide an exercise, with no warning.** A cell that's just `"` opens a quoted cell, and the next one closes it. So C below becomes part of B's ignored `source`, and gets no report or key. The program says "Changed: 0 of 2 exercises" and exits with 0, though C's conclusion changes. This is valid CSV, and needs a file that was typed by hand, since a spreadsheet would escape the marks.

       name,first,second,alternative,alpha,source
       A,1 2 3,4 5 6,less,0.05,Week 1
       B,1 2 3,4 5 6,less,0.05,"
       C,1 2 3,4 5 6,two-sided,0.05,"

2. **A space between thousands splits a value, and the report gives no sample sizes to show it.** `B,1 200 1 350 1 400,980 950 900,greater,0.05` is read as six values against three, and "the conclusion stands" at p = 84/84. With 1200, 1350 and 1400, it would be significant at 1/20. A worked key does show the values.
3. **Yes-or-no data is slow, though it has few totals.** 300 + 300 values that are all 0 or 1 took 3.5 minutes and 2.2 GB when the conclusion changed. Even 300 + 300 equal values took 56 s for a worked key. NOTES.md has long runs as settled, and the spec is about small samples.
4. **The old key comes from the generator as it was last built.** After an edit to legacy/answer_key.py, the program gives the earlier keys with no warning until it's built again, as README.md says. Building then stops a run that's still waiting for its input, with exit code 3 and "No module named 'answer_key'".
