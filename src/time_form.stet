// The two ways to write a time. Both are in UTC.
import time
import ./sensor_log { Millis }

pub type TimeForm =
  | rfc3339  // 2027-01-07T08:00:00.000Z
  | plain    // 2027-01-07 08:00:00, which a spreadsheet can read

pub fn TimeForm.write(self, millis: Millis) -> Text {
  full = time.format_ms(Moment.from_ms(millis))
  if self is :rfc3339 { return full }

  // A reading is known by its millisecond, so only a whole second can go without its fraction.
  clock = if millis % 1000 == 0 { full[11..19] } else { full[11..23] }
  "{full[..10]} {clock}"
}

// No form makes two times look the same, so it can't make two readings look like one repeated.
pub proof fn keeps_times_apart(form: TimeForm, first: Millis, second: Millis) {
  claim if form.write(first) == form.write(second) { first == second }
}

// A plain time gives the very moment that it was written for, if it's read as UTC.
pub proof fn plain_keeps_the_moment(millis: Millis) {
  claim time.parse(TimeForm.plain.write(millis) + "Z") is some(moment) and moment.ms() == millis

  spec full = time.format_ms(Moment.from_ms(millis))
  spec plain = TimeForm.plain.write(millis) + "Z"
  prove full[10] == 'T' and full[19] == '.' and full[23] == 'Z'
  prove plain.size == if millis % 1000 == 0 { 20 } else { 24 }
  prove every i in 0..plain.size - 1 {
    plain[i] == if i == 10 { ' ' } else { full[i] }
  }

  prove time.parsed_timestamp(plain) == time.parsed_timestamp(full)
}
