// The two ways to write a time. Both are in UTC.
import time
import ./sensor_log { Millis }

pub type TimeForm =
  | rfc3339  // 2027-01-07T08:00:00.000Z
  | plain    // 2027-01-07 08:00:00, which a spreadsheet can read

pub fn TimeForm.write(self, millis: Millis) -> Text {
  full = time.format_ms(Moment.from_ms(millis))
  if self is :rfc3339 { return full }

  // A reading is known by its millisecond, so only a whole second can go without its fraction.
  clock = if millis % 1000 == 0 { full[11..19] } else { full[11..23] }
  "{full[..10]} {clock}"
}
