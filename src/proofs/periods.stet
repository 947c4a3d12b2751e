// The lemma behind the claims on `row_edges`, and the terms that only its helpers use.
part of periods

spec fn has_all_ends(edges: [Int], series: Series, length: Length) -> Bool {
  (every one in series.readings { has_ends(edges, one.time, length) })
    and every one in series.conflicts { has_ends(edges, one.time, length) }
}

spec fn has_ends(edges: [Int], time: Int, length: Length) -> Bool {
  edges.has(period_start(time, length)) and edges.has(period_start(time, length) + length)
}

// No edge can come between the two ends of a period.
proof fn neighbors(edges: [Int], start: Int, length: Length) {
  require edges.strictly_sorted((a, b) => a < b), every edge in edges { edge % length == 0 }

  claim if edges.has(start) and edges.has(start + length) { has_row(edges, start, length) }
}
