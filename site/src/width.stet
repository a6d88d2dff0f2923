// How wide the painted name is to be.
import json { Json }
import unicode

pub table Unit | symbol: Str | millimeters: F64 {
  centimeters  | "cm"        | 10.0
  inches       | "in"        | 25.4
}

Unit is Json

pub fn Unit.measure(self, millimeters: F64) -> Text {
  "{(millimeters / @millimeters).to_fixed(0)} {@symbol}"
}

pub type Width = Int where 1 <= it <= 2000

pub const width_advice = "Enter a whole number from 1 to 2000."

// Reads what someone typed. It may have any script's digits, and a comma after the thousands.
pub fn width_in(typed: Str) -> Width? {
  var text = ""
  for c in unicode.trim(typed).chars {
    if unicode.digit_value(c) is some(digit) { text.add("{digit}") } else { text.push_char(c) }
  }

  number = try text.replace(",", "").to_int()
  if text.has(',') and text != number.with_commas() { return none }
  Width.of(number)
}
