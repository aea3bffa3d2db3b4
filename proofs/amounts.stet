// The lemmas behind amounts.stet.

part of amounts

proof fn has_few_digits(number: Int, digits: Int) {
  require digits >= 1, 0 <= number < pow10(digits)
  decreases digits
  claim decimal(number).size <= digits

  if number >= 10 and digits > 1 { has_few_digits(number / 10, digits - 1) }
}
