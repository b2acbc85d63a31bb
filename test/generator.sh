#!/bin/sh
# Pins the keys that the old generator gives when it's run by itself.
set -e
project=$(dirname "$0")/..

python3 "$project/legacy/answer_key.py" "$project/exercises.csv" > keys
diff - keys <<'END'
Seedling heights: rank total 16, p = 0.0081, significant
Reaction times: rank total 6, p = 0.0495, significant
Quiz scores: rank total 18, p = 0.0142, significant
Eggs per nest: rank total 18, p = 0.0339, significant
Taste ratings: rank total 11, p = 0.0433, significant
Hours of sleep: rank total 36, p = 0.0607, not significant
Overnight lows: rank total 13, p = 0.1489, not significant
END
