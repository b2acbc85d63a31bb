# Reviews

## 2027-01-08, at 9668808
**No bug found.**

### What was tried
- 4,000 random exercises against a separate solver in Python, with up to 16 values a sample, many ties, many spellings and alphas from 1e-5 to 0.999. The whole output matched under all six sets of options, and all four causes came up.
- Values: signed zeros, padded and extreme exponents, 100,000 digits, and text that only looks like a number. Alphas at and next to a p-value, and next to 0 and 1.
- Files: a BOM, CR and CR LF, UTF-16, Latin-1, quoted line breaks, control characters in a name, a file given twice over, one cut short, one behind a link, a slow pipe, and the program's own output.
- Running it: wrong and repeated options, a full or closed output, a link to the program, an empty environment, and other Python files in the folder or on PYTHONPATH. A generator that was edited, can't load, prints or is slow.
- Sizes: 100,000 exercises (8 s), a cell of 20 MB, 200 + 200 values with `--as-written` (45 s, 870 MB) and 1 + 10,000 (7 to 13 s, 4.6 GB). These agree with README.md.

### Gaps, for the owner to decide
The first two are listed as settled in NOTES.md. They're here because they could still hurt.

1. **A third fault in the generator is blamed on the wrong thing, with no warning.** With its variance's `/ 12` changed to `/ 2`, "Seedling heights" is "CHANGED by the approximation", and the exit code is 0. The new answer is still right. The generator as committed has no such fault.
2. **One large sample can fill the memory, with no warning.** 1 + 3,000 values take 0.4 GB and 1 + 10,000 take 4.6 GB, so about 18,000 would fill a 16 GB machine. That last size wasn't run.
3. **"Shared ranks only" takes on the limits of the generator's floats.** The new answer is right in both of these cases.
   - With `1` against 1,600 `2`s, two-sided at 0.05, the line shows `p = 0.0000`, since the bell curve's p-value is too small for a float. README.md says that only the old key's can look like 0. With 1,400 `2`s it has about 300 places.
   - `C,1 2,2 1,two-sided,0.99999999999999999` gives `significant  p = 1.0000` on that line, since the generator reads that alpha as 1. So it blames "ties and the approximation together", where shared ranks alone are enough.
4. **With several spellings in one sample, `--as-written` can show the odder one.** `7 007` shows `007`, and `0 -0` shows `-0`. This follows the rule in NOTES.md's open question.
5. **`--worked` alone still needs the folder main.foreign,** though it doesn't use the generator. Without the folder, it exits with 2 and says to copy it.
