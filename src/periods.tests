import time
import ./stitch { Conflict, Reading }

fn series_at(readings: [Millis], conflicts: [Millis] = []) -> Series {
  Series {
    device: "pump",
    channel: "temp",
    readings: readings.map(at => Reading { time: at, value: 0 }),
    conflicts: conflicts.map(at => Conflict { time: at, copies: [] }),
    seams: [],
  }
}

test "no samples give no rows" {
  expect row_edges([], 10) == []
  expect row_edges([series_at([])], 10) == []
}

test "periods are counted from 1970, and include their starts" {
  expect row_edges([series_at([23, 29])], 10) == [20, 30]
  expect row_edges([series_at([29, 30])], 10) == [20, 30, 40]
}

test "a run of periods with no sample is one row, however long" {
  expect row_edges([series_at([0, 25])], 10) == [0, 10, 20, 30]
  expect row_edges([series_at([0, time.max_millis])], 1)
    == [0, 1, time.max_millis, time.max_millis + 1]
}

test "a sample of any series splits a run, even in a conflict" {
  expect row_edges([series_at([0, 95]), series_at([5], conflicts: [42])], 10)
    == [0, 10, 40, 50, 90, 100]
}
