import ./helpers { exercise, number }

test "a key shows each step" {
  expected = """
    a (less, alpha 0.2)
      value  first  second  places  rank
      1      0      1       1       1
      2      2      0       2 to 3  2.5
      3      0      2       4 to 5  4.5
      Rank total: 2.5 + 2.5 = 5
      Groups: 10, with average total 6
      total  groups  counted   significant
      3.5    2       yes       yes
      5      1       observed  no
      5.5    2       no        no
      7      4       no        no
      9      1       no        no
      Significant totals: 3.5 or less
      True size: 2/10 = 0.2000
      Answer: not significant, p = 3/10 = 0.3000

    """
  expect describe(exercise("2 2", each("1 3 3", "3.0 1 3"), :less, "0.2")) == expected
}

test "a value is written as a plain decimal" {
  (written, plain) = each(
    ("+2.50", "2.5"),
    (".5", "0.5"),
    ("-.050", "-0.05"),
    ("1e2", "100"),
    ("100.00", "100"),
    ("007.", "7"),
    ("-0", "0"),
    ("-0.0e-9", "0"),
    ("0e9", "0"),
  )
  expect plain_decimal(number(written)) == plain
}

test "the largest exponents are written out" {
  expect plain_decimal(number("1.0e999")) == "1{"0".repeat(999)}"
  expect plain_decimal(number("-1.0e-999")) == "-0.{"0".repeat(998)}1"
}

test "a plain decimal reads back as the same number" (digits: Int, exponent: i8) {
  value = number("{digits}e{exponent}")
  read_back = number(plain_decimal(value))
  expect not value.is_below(read_back) and not read_back.is_below(value)
}
