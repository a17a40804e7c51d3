part of words

proof fn digit_sum_grows(
  words: Words,
  digits: [DigitOrPadding],
  digit: Int,
  fewer: Int,
  count: Int,
) {
  require 0 <= fewer <= count <= half_block, digits.size == half_block

  claim sum_by_digit(words, digits, digit, fewer) <= sum_by_digit(words, digits, digit, count)

  if fewer < count { digit_sum_grows(words, digits, digit, fewer, count - 1) }
}

proof fn digit_sums_join(
  lows: Words,
  highs: Words,
  digits: [DigitOrPadding],
  digit: Int,
  count: Int,
) {
  require 0 <= count <= half_block, digits.size == half_block

  claim sum_by_digit(whole_weights(lows, highs), digits, digit, count)
    == sum_by_digit(lows, digits, digit, count)
      + sum_by_digit(highs, digits, digit, count) * (1 << 32)
  claim sum_by_digit(highs, digits, digit, count) >= 0
  claim if highs == [0; half_block] { sum_by_digit(highs, digits, digit, count) == 0 }

  if count > 0 { digit_sums_join(lows, highs, digits, digit, count - 1) }
}

proof fn bit_sums_join(lows: Words, highs: Words, chosen: u64, count: Int) {
  require 0 <= count <= half_block

  claim sum_by_bits(whole_weights(lows, highs), chosen, count)
    == sum_by_bits(lows, chosen, count) + sum_by_bits(highs, chosen, count) * (1 << 32)
  claim if highs == [0; half_block] { sum_by_bits(highs, chosen, count) == 0 }

  if count > 0 { bit_sums_join(lows, highs, chosen, count - 1) }
}
