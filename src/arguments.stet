// The command line's values that have forms of their own.
import time
import ./periods { Length }

// Milliseconds since 1970 in UTC, which are negative for an earlier time.
pub data Time { millis: Int }

pub Time is Shown, FromText {
  misfit = "must be like 2027-01-07T08:00:00.000Z, 2027-01-07T08:00:00Z, "
    + "\"2027-01-07 08:00:00\" or 2027-01-07"

  fn text(self) -> Text { time.format_ms(Moment.from_ms(@millis)) }

  fn read(text: Str) -> Time? {
    if time.Date.parse(text) is some(date) { return Time { millis: date.start_of_day().ms() } }

    // The parser needs a zone. It takes other forms too, and would silently drop a fraction of a
    // millisecond.
    moment = try time.parse("{text.trim_suffix("Z")}Z")
    full = time.format_ms(moment)
    plain = full.trim_suffix("Z").replace("T", " ")
    forms = [full, full.replace(".000Z", "Z"), plain, plain.replace(".000", "")]
    if forms.has(text) { Time { millis: moment.ms() } } else { none }
  }
}

// The length of the table's periods.
pub data Every { length: Length }

pub Every is Shown, FromText {
  misfit = "must be a whole number and then ms, s, m, h or d, from 1ms to 366d"

  fn text(self) -> Text { "{@length}ms" }

  fn read(text: Str) -> Every? {
    digits = text.bytes.find_where(byte => not byte.is_digit()) else return none
    count = try text[..digits].to_int()
    unit = try Unit.from_name(text[digits..])
    Every { length: try Length.of(try count.checked_mul(unit.millis)) }
  }
}

table Unit | millis: Int {
  ms       | 1
  s        | 1000
  m        | 60_000
  h        | 3_600_000
  d        | periods.day
}
