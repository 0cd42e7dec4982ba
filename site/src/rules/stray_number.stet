// Reads the number that a player types to go to a stray.
import unicode

pub const highest = 9999

pub fn parse(typed: Str) -> u32? {
  spec digits = unicode.trim(typed).bytes
  claim (result is not none) == (digits.parse_digits(10) is some(number) and 1 <= number <= 9999)
  claim if result is some(number) { number == value_of_digits(digits, 10) }

  number = try unicode.trim(typed).bytes.parse_digits(10)
  if 1 <= number <= highest { u32(number) } else { none }
}
