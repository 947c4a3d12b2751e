// The command line's values that have forms of their own.
import time

// Milliseconds since 1970 in UTC, which are negative for an earlier time.
pub data Time { millis: Int }

pub Time is Shown, FromText {
  misfit = "must be like 2027-01-07T08:00:00.000Z, 2027-01-07T08:00:00Z or 2027-01-07"

  fn text(self) -> Text { time.format_ms(Moment.from_ms(@millis)) }

  fn read(text: Str) -> Time? {
    if time.Date.parse(text) is some(date) { return Time { millis: date.start_of_day().ms() } }

    // The parser takes other forms too, and would silently drop a fraction of a millisecond.
    moment = try time.parse(text)
    full = time.format_ms(moment)
    if text == full or text == full.replace(".000Z", "Z") {
      Time { millis: moment.ms() }
    } else {
      none
    }
  }
}
