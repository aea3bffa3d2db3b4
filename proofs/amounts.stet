// The lemmas behind amounts.stet.

part of amounts

proof fn has_few_digits(number: Int, digits: Int) {
  require digits >= 1, 0 <= number < pow10(digits)
  decreases digits
  claim decimal(number).size <= digits

  if number >= 10 and digits > 1 { has_few_digits(number / 10, digits - 1) }
}

proof fn has_a_comma_every_three(number: Int) {
  require number >= 0
  decreases number

  spec digits = decimal(number).size
  claim decimal_with_commas(number).size == digits + (digits - 1) / 3

  if number >= 1000 { has_a_comma_every_three(number / 1000) }
}
