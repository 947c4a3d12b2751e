// The whole rule for a series' overlaps, in terms of its logs.
part of overlaps

// An overlap is time that both its logs cover with a stretch, and all such time is in one.
pub spec fn are_right(overlaps: [Seam], id: SeriesId, uploads: [Upload]) -> Bool {
  opaque
  (every overlap in overlaps { is_real(overlap, id, uploads) })
    and lists_every_overlap(overlaps, id, uploads)
}

// Two different uploads of this series cover it. It begins with a stretch of the later one, and
// ends with a stretch of either.
spec fn is_real(overlap: Seam, id: SeriesId, uploads: [Upload]) -> Bool {
  :between(earlier, later) = overlap.place else return false
  if earlier == later or earlier >= uploads.size or later >= uploads.size { return false }
  a = uploads[earlier].log
  b = uploads[later].log
  (start, end) = (overlap.start, overlap.end)
  both_cover(a, b, id, start, end)
    and not covers(b, start - 1, start)
    and not both_cover(a, b, id, end, end + 1)
}

spec fn lists_every_overlap(overlaps: [Seam], id: SeriesId, uploads: [Upload]) -> Bool {
  opaque
  every j in 0..uploads.size {
    every i in 0..j {
      lists_shared_time(overlaps, uploads[i].log, uploads[j].log, id)
    }
  }
}

spec fn lists_shared_time(overlaps: [Seam], a: SensorLog, b: SensorLog, id: SeriesId) -> Bool {
  every start: Millis {
    every end: Millis {
      if both_cover(a, b, id, start, end) {
        any overlap in overlaps { overlap.start <= start and end <= overlap.end }
      }
    }
  }
}

// Whether both logs belong to this series, and each has a stretch with all of this time.
spec fn both_cover(a: SensorLog, b: SensorLog, id: SeriesId, start: Int, end: Int) -> Bool {
  has_samples(a, id) and has_samples(b, id) and covers(a, start, end) and covers(b, start, end)
}
