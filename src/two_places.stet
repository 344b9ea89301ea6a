// A JSON number with up to two decimal places, as a count of hundredths. A plain Decimal would be
// read in quotes too.

import json

type Written = Decimal(2)

pub fn to_json(hundredths: Int) -> json.RawJson { json.encode_raw(Written.units(hundredths)) }

pub fn from_json(raw: json.RawJson) -> Int? {
  if raw.text().starts_with(`"`) { return none }
  number = try json.try_decode<Written>(raw.text())
  number.units
}
