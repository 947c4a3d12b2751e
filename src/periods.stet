// Divides time into the table's rows.
import ./sensor_log { Millis }
import ./series { Series }

pub const day = 86_400_000

// A period's length in milliseconds.
pub type Length = Int where 1 <= it <= 366 * day

// Returns the times at which rows begin or end, in order, so each row runs from one to the next.
// They're the two ends of each period that has a sample, which leaves a run of others as one row.
pub fn row_edges(all_series: [Series], length: Length) -> List<Int> {
  var edges = List<Int>()
  for series in all_series {
    for reading in series.readings { add_period(edit edges, reading.time, length) }
    for conflict in series.conflicts { add_period(edit edges, conflict.time, length) }
  }

  edges.sort()
  edges.dedup()
  edges
}

// Neighboring samples are usually in the same period, so it isn't added again for each.
fn add_period(edit edges: List<Int>, time: Millis, length: Length) {
  start = time - time % length
  if edges.size >= 2 and edges[edges.size - 2] == start { return }
  edges.push(start)
  edges.push(start + length)
}
