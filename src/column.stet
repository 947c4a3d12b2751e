// Works out one series' cells in the table.
import ./inbox { Upload }
import ./series { Series }
import ./stitch { Reading }
import ./window { Window }

pub type Stat = mean | min | max

// `flaws` cover just the series' conflicts and missing time. Both their starts and their ends are
// in order, so that they can be searched.
pub type Column { readings: [Reading], flaws: List<Window> }
  claim stitch.is_rising(@readings)
  claim every flaw in @flaws { flaw.start < flaw.end }
  claim @flaws.sorted((a, b) => a.start < b.start) and @flaws.sorted((a, b) => a.end < b.end)

pub fn Column.new(series: Series, uploads: [Upload]) -> Column {
  proved require series.is_well_formed(uploads)

  claim result.readings == series.readings
  claim every time: Int {
    covers(result.flaws, time) == is_flawed(series, uploads, time)
  }

  Column { readings: series.readings, flaws: searchable(flaws_of(series, uploads)) }
}

fn flaws_of(series: Series, uploads: [Upload]) -> List<Window> {
  proved require series.is_well_formed(uploads)

  claim every flaw in result { flaw.start < flaw.end }
  claim every time: Int { covers(result, time) == is_flawed(series, uploads, time) }

  conflicts = series.conflicts.map(one => Window { start: one.time, end: one.time + 1 })
  gaps = series.seams.filter(seam => seam.kind == :gap)
  conflicts + gaps.map(gap => window.of_seam(gap, uploads))
}

// Sorts the windows, and lengthens any that ends before an earlier one does.
fn searchable(take windows: List<Window>) -> List<Window> {
  proved require every one in windows { one.start < one.end }

  claim every one in result { one.start < one.end }
  claim result.sorted((a, b) => a.start < b.start) and result.sorted((a, b) => a.end < b.end)
  claim every time: Int { covers(result, time) == covers(old windows, time) }

  windows.sort_by_int(one => one.start)
  for i in 1..windows.size { windows[i].end = max(windows[i].end, windows[i - 1].end) }

  windows
}

// Whether the series has a conflict or missing time in the period.
pub fn Column.is_incomplete(self, period: Window) -> Bool {
  require period.start < period.end

  claim result == any time in period.start..period.end { covers(@flaws, time) }

  begun = @flaws.partition_point(flaw => flaw.start < period.end)
  prove if begun > 0 and @flaws[begun - 1].end > period.start {
    covers(@flaws, max(period.start, @flaws[begun - 1].start))
  }

  begun > 0 and @flaws[begun - 1].end > period.start
}

// Returns the cell in thousandths, or none if the period has no reading.
pub fn Column.cell(self, period: Window, stat: Stat) -> i128? {
  // Each reading in the period counts once, and nothing else does.
  spec own = @readings.filter(one => period.start <= one.time < period.end)
  claim (result is none) == (own.size == 0)
  claim if result is some(thousandths) { is_stat_of(own, stat, thousandths) }

  readings = @readings_in(period)
  match stat {
    :mean => mean(readings)
    :min => readings.min_by(one => one.value).map(one => 1000 * i128(one.value))
    :max => readings.max_by(one => one.value).map(one => 1000 * i128(one.value))
  }
}

// The end is found by a scan, which is quicker than a search, as those readings are read next
// anyway.
fn Column.readings_in(self, period: Window) -> [Reading] {
  claim result == @readings.filter(one => period.start <= one.time < period.end)

  rest = @readings[@readings.partition_point(one => one.time < period.start)..]
  rest[..(rest.find_where(one => one.time >= period.end) else rest.size)]
}

// Returns thousandths, with halves rounded away from zero.
fn mean(readings: [Reading]) -> i128? {
  claim never panics
  claim (result is none) == readings.is_empty()
  claim if result is some(thousandths) { is_stat_of(readings, :mean, thousandths) }

  var total: i128 = 0
  for reading in readings { total += reading.value }
  (1000 * total).div_round(readings.size, :half_up)
}

spec fn covers(windows: [Window], time: Int) -> Bool {
  any one in windows { one.start <= time < one.end }
}

spec fn is_flawed(series: Series, uploads: [Upload], time: Int) -> Bool {
  (any conflict in series.conflicts { conflict.time == time })
    or any seam in series.seams { window.is_missing(time, seam, uploads) }
}

spec fn is_stat_of(readings: [Reading], stat: Stat, thousandths: Int) -> Bool {
  is_one_of_them = any one in readings { 1000 * one.value == thousandths }
  match stat {
    :mean => is_nearest(thousandths, 1000 * readings.sum(one => one.value), readings.size)
    :min => is_one_of_them and every one in readings { thousandths <= 1000 * one.value }
    :max => is_one_of_them and every one in readings { thousandths >= 1000 * one.value }
  }
}

// Whether `rounded` is the whole number nearest to `total / count`, or of two, the further from 0.
spec fn is_nearest(rounded: Int, total: Int, count: Int) -> Bool {
  error = 2 * (rounded * count - total)
  if total >= 0 { -count < error <= count } else { -count <= error < count }
}
