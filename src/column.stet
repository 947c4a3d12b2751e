// Works out one series' cells in the table.
import ./inbox { Upload }
import ./series { Series }
import ./stitch { Reading }
import ./window { Window }

pub type Stat = mean | min | max

// `flaws` cover just the series' conflicts and missing time. Both their starts and their ends are
// in order, so that they can be searched.
pub type Column { readings: [Reading], flaws: List<Window> }

pub fn Column.new(series: Series, uploads: [Upload]) -> Column {
  var flaws = series.conflicts.map(one => Window { start: one.time, end: one.time + 1 })
  for seam in series.seams {
    if seam.kind == :gap { flaws.push(window.of_seam(seam, uploads)) }
  }

  flaws.sort_by_int(flaw => flaw.start)
  for i in 1..flaws.size { flaws[i].end = max(flaws[i].end, flaws[i - 1].end) }
  Column { readings: series.readings, flaws }
}

// Whether the series has a conflict or missing time in the period.
pub fn Column.is_incomplete(self, period: Window) -> Bool {
  begun = @flaws.partition_point(flaw => flaw.start < period.end)
  begun > 0 and @flaws[begun - 1].end > period.start
}

// Returns the cell in thousandths, or none if the period has no reading.
pub fn Column.cell(self, period: Window, stat: Stat) -> i128? {
  readings = @readings_in(period)
  match stat {
    :mean => mean(readings)
    :min => readings.min_by(one => one.value).map(one => 1000 * i128(one.value))
    :max => readings.max_by(one => one.value).map(one => 1000 * i128(one.value))
  }
}

// The end is found by a scan, which is quicker than a search, as those readings are read next
// anyway.
fn Column.readings_in(self, period: Window) -> [Reading] {
  rest = @readings[@readings.partition_point(one => one.time < period.start)..]
  rest[..(rest.find_where(one => one.time >= period.end) else rest.size)]
}

// Returns thousandths, with halves rounded away from zero.
fn mean(readings: [Reading]) -> i128? {
  var total: i128 = 0
  for reading in readings { total += reading.value }
  (1000 * total).div_round(readings.size, :half_up)
}
