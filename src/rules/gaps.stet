// The whole rule for a series' gaps, in terms of its logs.
part of gaps

// Each gap is real, and has no sample in it. Every gap is listed, once.
pub spec fn are_right(gaps: [Seam], id: SeriesId, uploads: [Upload]) -> Bool {
  opaque
  (every gap in gaps {
    is_real_between(gap, id, uploads) or is_real_inside(gap, id, uploads)
  })
    and gaps_are_empty(gaps, id, uploads)
    and coverage.has_each_gap_once(gaps)
    and lists_every_gap_between(gaps, id, uploads)
    and lists_every_gap_inside(gaps, id, uploads)
}

// The gap is between two different uploads of this series, and has the span that their logs give.
spec fn is_real_between(gap: Seam, id: SeriesId, uploads: [Upload]) -> Bool {
  :between(earlier, later) = gap.place else return false
  if earlier >= uploads.size or later >= uploads.size { return false }
  a = uploads[earlier].log
  b = uploads[later].log
  earlier != later
    and has_samples(a, id)
    and has_samples(b, id)
    and gap.start == last_time(a)
    and gap.end == first_time(b)
    and is_overdue(a, gap.end)
}

spec fn lists_every_gap_between(gaps: [Seam], id: SeriesId, uploads: [Upload]) -> Bool {
  every entry in uploads {
    if has_samples(entry.log, id) and ends_silence(first_time(entry.log), id, uploads) {
      any gap in gaps { gap.end == first_time(entry.log) }
    }
  }
}

// Whether some uploads began before `time`, and those of them that ended last were overdue by then.
spec fn ends_silence(time: Int, id: SeriesId, uploads: [Upload]) -> Bool {
  (any entry in uploads { began_before(entry.log, time, id) }) and every entry in uploads {
    if began_before(entry.log, time, id) {
      is_overdue(entry.log, time) or any other in uploads {
        began_before(other.log, time, id) and last_time(other.log) > last_time(entry.log)
      }
    }
  }
}

spec fn began_before(log: SensorLog, time: Int, id: SeriesId) -> Bool {
  has_samples(log, id) and first_time(log) < time
}

// Whether more than one and a half of the log's own intervals pass between its end and `time`.
spec fn is_overdue(log: SensorLog, time: Int) -> Bool {
  2 * (time - last_time(log)) > 3 * log.interval
}

// The gap is a silence of this series. Of the uploads for which that's an outage, it names the one
// with the shortest interval, and of those the first.
spec fn is_real_inside(gap: Seam, id: SeriesId, uploads: [Upload]) -> Bool {
  :inside(upload) = gap.place else return false
  is_silence(gap.start, gap.end, id, uploads)
    and upload < uploads.size
    and is_outage_in(uploads[upload].log, gap.start, gap.end, id)
    and every i, other in uploads {
      if is_outage_in(other.log, gap.start, gap.end, id) {
        uploads[upload].log.interval < other.log.interval
          or uploads[upload].log.interval == other.log.interval and upload <= i
      }
    }
}

spec fn lists_every_gap_inside(gaps: [Seam], id: SeriesId, uploads: [Upload]) -> Bool {
  every start: Millis {
    every end: Millis {
      if is_silence(start, end, id, uploads)
          and any entry in uploads { is_outage_in(entry.log, start, end, id) } {
        any gap in gaps {
          gap.place is :inside(_) and gap.start == start and gap.end == end
        }
      }
    }
  }
}

// Whether the series has samples at these two times, from any of its uploads, and none between.
spec fn is_silence(start: Int, end: Int, id: SeriesId, uploads: [Upload]) -> Bool {
  has_sample_at(start, id, uploads) and has_sample_at(end, id, uploads) and every entry in uploads {
    if has_samples(entry.log, id) {
      every time in entry.log.times { time <= start or end <= time }
    }
  }
}

spec fn has_sample_at(time: Int, id: SeriesId, uploads: [Upload]) -> Bool {
  any entry in uploads {
    has_samples(entry.log, id) and any own in entry.log.times { own == time }
  }
}

// Whether the log covers this time, which is longer than one and a half of its intervals.
spec fn is_outage_in(log: SensorLog, start: Int, end: Int, id: SeriesId) -> Bool {
  has_samples(log, id)
    and first_time(log) <= start
    and end <= last_time(log)
    and 2 * (end - start) > 3 * log.interval
}

spec fn gaps_are_empty(gaps: [Seam], id: SeriesId, uploads: [Upload]) -> Bool {
  every gap in gaps {
    every entry in uploads {
      if has_samples(entry.log, id) {
        every time in entry.log.times { time <= gap.start or gap.end <= time }
      }
    }
  }
}

spec fn first_time(log: SensorLog) -> Int { log.times.first() else 0 }

spec fn last_time(log: SensorLog) -> Int { log.times.last() else 0 }
