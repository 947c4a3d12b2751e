// Divides time into the table's rows.
part proofs/periods

import ./sensor_log { Millis }
import ./series { Series }

pub const day = 86_400_000

// A period's length in milliseconds.
pub type Length = Int where 1 <= it <= 366 * day

// Returns the times at which rows begin or end, in order, so each row runs from one to the next.
// They're the two ends of each period that has a sample, which leaves a run of others as one row.
pub fn row_edges(all_series: [Series], length: Length) -> List<Int> {
  // No moment is in two rows.
  claim result.strictly_sorted((a, b) => a < b)

  // Each sample's own period is a row.
  claim every series in all_series { has_rows_for(result, series, length) }

  // Nothing else splits a row, or adds one.
  claim every edge in result {
    any series in all_series { is_edge_of(edge, series, length) }
  }

  var edges = List<Int>()
  for series in all_series {
    invariant every edge in edges { edge % length == 0 }
    invariant every edge in edges {
      any one in all_series { is_edge_of(edge, one, length) }
    }

    edges.append(sampled_edges(series, length))
  }

  edges.sort()
  edges.dedup()
  prove every edge in edges { edge % length == 0 }
  prove every series in all_series { has_all_ends(edges, series, length) }
  prove every start in edges {
    if edges.has(start + length) { has_row(edges, start, length) }
  } by {
    neighbors(edges, start, length)
  }

  edges
}

// Returns both ends of each period in which the series has a sample, in no order.
fn sampled_edges(series: Series, length: Length) -> List<Int> {
  claim every edge in result { edge % length == 0 and is_edge_of(edge, series, length) }
  claim has_all_ends(result, series, length)

  var edges = List<Int>()
  for reading in series.readings { add_period(edit edges, reading.time, length) }
  for conflict in series.conflicts { add_period(edit edges, conflict.time, length) }
  edges
}

// Neighboring samples are usually in the same period, so it isn't added again for each.
fn add_period(edit edges: List<Int>, time: Millis, length: Length) {
  claim has_ends(edges, time, length)
  claim every edge in old edges { edges.has(edge) }
  claim every edge in edges {
    (old edges).has(edge) or edge % length == 0 and is_edge_at(edge, time, length)
  }

  start = time - time % length
  if not edges.ends_with([start, start + length]) { edges.extend([start, start + length]) }
}

spec fn period_start(time: Int, length: Length) -> Int { time.floor_div(length) * length }

spec fn has_rows_for(edges: [Int], series: Series, length: Length) -> Bool {
  (every one in series.readings { has_row(edges, period_start(one.time, length), length) })
    and every one in series.conflicts { has_row(edges, period_start(one.time, length), length) }
}

spec fn has_row(edges: [Int], start: Int, length: Length) -> Bool {
  any next in 1..edges.size { edges[next - 1] == start and edges[next] == start + length }
}

spec fn is_edge_of(edge: Int, series: Series, length: Length) -> Bool {
  (any one in series.readings { is_edge_at(edge, one.time, length) })
    or any one in series.conflicts { is_edge_at(edge, one.time, length) }
}

spec fn is_edge_at(edge: Int, time: Int, length: Length) -> Bool {
  edge == period_start(time, length) or edge == period_start(time, length) + length
}
