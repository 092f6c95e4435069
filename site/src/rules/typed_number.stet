// Reads the number of a dial, as a player has typed it.
import ./dealer { Serial }

// Why what was typed isn't a dial's number.
pub type Refusal = blank | not_whole | out_of_range

pub fn read_serial(typed: Str) -> Serial {
  claim if succeeds { typed.trim().to_int() == Int(result) }

  text = typed.trim()
  if text.is_empty() { fail Refusal.blank }
  digits = text.strip_prefix("-") else text
  if digits.is_empty() or not digits.bytes.all(byte => byte.is_digit()) { fail Refusal.not_whole }

  // A number may be too long for an Int.
  number = text.to_int() else fail Refusal.out_of_range
  Serial.of(number) else fail Refusal.out_of_range
}
