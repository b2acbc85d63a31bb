// Lemmas about reading decimals.
part of fractions

proof fn powers_of_ten_agree(exponent: Int) {
  claim big.power(10, exponent) == pow10(exponent)

  if exponent > 0 { powers_of_ten_agree(exponent - 1) }
}

// The parts that `split` cuts any text into, with the marks between them.
spec fn numeral_in(text: [u8]) -> Numeral {
  opaque

  claim text
    == result.sign + result.whole + result.point + result.decimals + result.letter + result.exponent
  claim result.sign == "" or result.sign == "+" or result.sign == "-"
  claim result.point == "." or (result.point == "" and result.decimals == "")
  claim result.letter == "e"
    or result.letter == "E"
    or (result.letter == "" and result.exponent == "")

  sign_size = Int(text.starts_with("-") or text.starts_with("+"))
  unsigned = text[sign_size..]
  letter: u8 = if unsigned.has('E') { 'E' } else { 'e' }
  (mantissa, exponent) = unsigned.cut(letter)
  (whole, decimals) = mantissa.cut('.')
  Numeral {
    sign: text[..sign_size],
    whole,
    point: if decimals is none { [] } else { ['.'] },
    decimals: decimals else [],
    letter: if exponent is none { [] } else { [letter] },
    exponent: exponent else [],
  }
}

proof fn cut_at_mark(before: [u8], mark: [u8], after: [u8], byte: u8) {
  require not before.has(byte), mark == [byte] or (mark.size == 0 and after.size == 0)

  claim (before + mark + after).cut(byte).0 == before
  claim ((before + mark + after).cut(byte).1 is none) == (mark.size == 0)
  claim ((before + mark + after).cut(byte).1 else []) == after
}

// A text is a decimal in at most one way.
proof fn split_finds_numeral(numeral: Numeral, text: [u8]) {
  claim if numeral.spells(text) { numeral_in(text) == numeral }

  if numeral.spells(text) {
    mantissa = numeral.whole + numeral.point + numeral.decimals
    unsigned = mantissa + numeral.letter + numeral.exponent
    letter: u8 = if numeral.letter == "E" { 'E' } else { 'e' }
    prove unsigned[0] == mantissa[0]
    prove text[numeral.sign.size..] == unsigned and text[..numeral.sign.size] == numeral.sign
    prove not numeral.exponent.has('E')

    // The first cut is at the numeral's letter.
    cut_at_mark(mantissa, numeral.letter, numeral.exponent, letter)

    // The second is at its point.
    cut_at_mark(numeral.whole, numeral.point, numeral.decimals, '.')
  }
}

pub proof fn text_has_one_value(text: [u8], a: Fraction, b: Fraction) {
  claim if a.is_written_as(text) and b.is_written_as(text) { a == b }

  prove every numeral: Numeral {
    if numeral.spells(text) { numeral_in(text) == numeral }
  } by {
    split_finds_numeral(numeral, text)
  }

  a.numerator.equals_by_value(b.numerator)
  a.denominator.equals_by_value(b.denominator)
}
