import ./helpers { exercise }

fn shown(first: Str, second: Str) -> Text {
  ties_as_written(exercise(first, second, :less)).map(tie => tie.text).join(" ")
}

test "a value keeps its zeros, sign and exponent" {
  expect shown("1E3 +2.50 -0 4.", "007 .5 -1.50 25e-2") == "-1.50 -0 25e-2 .5 +2.50 4. 007 1E3"
  expect shown("1e999\t2", "1e-999") == "1e-999 2 1e999"
}

test "a number in both samples is shown as the first has it, even if the second's is finer" {
  expect shown("13 0", "13.00 -0.0") == "0 13"
  expect shown("13.00 -0.0", "13 0") == "-0.0 13.00"
}

test "of one sample's spellings, the finest is shown, in whichever order they were typed" {
  (chosen, other) = each(
    ("13.0", "13"),
    ("2.50", "+002.5"),
    ("250e-2", "2.5"),
    ("1000", "1.00E3"),
    ("0.0", "-0"),
    ("+13", "13"),
    ("1E3", "1e3"),
  )
  sample = each("{chosen} {other} {other}", "{other} {chosen} {other}", "{other} {other} {chosen}")
  expect shown(sample, "-1") == "-1 {chosen}"
  expect shown("-1", sample) == "-1 {chosen}"
}
