// Sorts the uploads' readings into one series for each device and channel.
part proofs/series

import ./coverage { Kind, Seam, Span }
import ./feed { Feed, SeriesId, are_all_feeds, has_samples }
import ./inbox { Upload }
import ./overlaps
import ./readings
import ./sensor_log { Millis, SensorLog }
import ./stitch { Conflict, Reading, Stitched }
import ./window

pub data Series {
  device: Text,
  channel: Text,
  readings: List<Reading>,
  conflicts: List<Conflict>,
  seams: List<Seam>,
}

// Returns the series in order of device and then channel.
pub fn assemble(uploads: [Upload]) -> List<Series> {
  // There's one series for each device and channel that has a sample, and no other.
  claim result.strictly_sorted((a, b) => (a.device, a.channel) < (b.device, b.channel))
  claim every entry in uploads {
    entry.log.times.is_empty() or every named in entry.log.channels {
      any series in result {
        series.device == entry.log.device and series.channel == named.name
      }
    }
  }

  claim every series in result { is_sampled(series, uploads) }

  // Each has the readings of its own device and channel, from all the uploads.
  claim every series in result { readings.are_right(series.stitched(), series.id(), uploads) }

  // Each has the gaps and overlaps of the uploads that have its device and channel.
  claim every series in result { has_right_seams(series, uploads) }
  claim every series in result {
    overlaps.are_right(series.seams_of(:overlap), series.id(), uploads)
  }

  // No log has an outage in it that isn't listed.
  claim every series in result { lists_every_gap_inside(series, uploads) }

  // The table relies on this.
  claim every series in result { series.is_well_formed(uploads) }

  feeds = feed.by_series(uploads)
  feeds.keys().sorted().map(id => series_of(uploads, id, feeds[id]))
}

fn series_of(uploads: [Upload], id: SeriesId, feeds: [Feed]) -> Series {
  proved require feeds.size > 0 and are_all_feeds(feeds, uploads, id)

  claim result.id() == id
  claim is_sampled(result, uploads)
  claim readings.are_right(result.stitched(), id, uploads)
  claim has_right_seams(result, uploads)
  claim overlaps.are_right(result.seams_of(:overlap), id, uploads)
  claim lists_every_gap_inside(result, uploads)
  claim result.is_well_formed(uploads)

  stitched = readings.find(uploads, id, feeds)
  spans = spans_of(uploads, feeds)
  times = sample_times(stitched)
  var seams = overlaps.find(uploads, id, feeds)
  spec shared = seams
  between = coverage.find_gaps_between(spans)
  inside = coverage.find_gaps_inside(spans, times)
  seams.extend(between)
  seams.extend(inside)
  series = Series {
    device: id.0,
    channel: id.1,
    readings: take stitched.readings,
    conflicts: take stitched.conflicts,
    seams,
  }

  proof times_are_complete(series, times, uploads)
  proof inside_gaps_carry_over(series, inside, spans, times, uploads)
  proof no_inside_gap_is_missed(series, inside, spans, times, uploads)
  prove series.seams_of(:overlap) == shared
  proof gaps_carry_over(series, shared, between, inside, spans, uploads)
  series
}

// A sample in a conflict was still taken, so it ends a silence.
fn sample_times(stitched: Stitched) -> List<Millis> {
  claim result.sorted((a, b) => a < b)
  claim has_times_of(result, stitched)

  var times = stitched.readings.map(one => one.time)
  times.append(stitched.conflicts.map(one => one.time))
  times.sort()
  times
}

// Mail can arrive late, so uploads are compared in the order of their readings.
fn spans_of(uploads: [Upload], feeds: [Feed]) -> List<Span> {
  proved require every feed in feeds {
    feed.upload < uploads.size and uploads[feed.upload].log.times.size > 0
  }

  proved require feeds.all_distinct(feed => feed.upload)

  claim result.sorted((a, b) => a.first < b.first) and result.all_distinct(span => span.upload)
  claim every span in result {
    is_span(span, uploads) and any feed in feeds { feed.upload == span.upload }
  }

  claim every feed in feeds {
    any span in result { span.upload == feed.upload }
  }

  var spans = feeds.map(feed => {
    log = uploads[feed.upload].log
    last = log.times[log.times.size - 1]
    Span { upload: feed.upload, first: log.times[0], last, interval: log.interval }
  })

  coverage.sort_spans(edit spans)
  spans
}

spec fn Series.id(self) -> SeriesId { (@device, @channel) }

spec fn Series.stitched(self) -> Stitched {
  Stitched { readings: @readings, conflicts: @conflicts }
}

spec fn Series.seams_of(self, kind: Kind) -> [Seam] { @seams.filter(seam => seam.kind == kind) }

// The readings are in order, and each gap has some missing time.
pub spec fn Series.is_well_formed(self, uploads: [Upload]) -> Bool {
  opaque
  stitch.is_rising(@readings) and every seam in @seams {
    if seam.kind == :gap { window.is_missing(seam.end - 1, seam, uploads) }
  }
}

spec fn is_sampled(series: Series, uploads: [Upload]) -> Bool {
  opaque
  any entry in uploads { has_samples(entry.log, series.id()) }
}

spec fn has_right_seams(series: Series, uploads: [Upload]) -> Bool {
  opaque
  (every seam in series.seams {
    if seam.kind == :gap { is_real(seam, series, uploads) }
  })
    and gaps_are_empty(series, uploads)
    and coverage.has_each_gap_once(series.seams)
    and lists_every_gap(series, uploads)
}

spec fn first_time(log: SensorLog) -> Int { log.times.first() else 0 }

spec fn last_time(log: SensorLog) -> Int { log.times.last() else 0 }

// Whether more than one and a half of the log's own intervals pass between its end and `time`.
spec fn is_overdue(log: SensorLog, time: Int) -> Bool {
  2 * (time - last_time(log)) > 3 * log.interval
}

spec fn is_real(seam: Seam, series: Series, uploads: [Upload]) -> Bool {
  is_real_between(seam, series, uploads) or is_real_inside(seam, series, uploads)
}

// The seam is a silence of this series. Of the uploads for which that's an outage, it names the one
// with the shortest interval, and of those the first.
spec fn is_real_inside(seam: Seam, series: Series, uploads: [Upload]) -> Bool {
  :inside(upload) = seam.place else return false
  seam.kind == :gap
    and is_silence(seam.start, seam.end, series, uploads)
    and upload < uploads.size
    and is_outage_in(uploads[upload].log, seam.start, seam.end, series)
    and every i, other in uploads {
      if is_outage_in(other.log, seam.start, seam.end, series) {
        uploads[upload].log.interval < other.log.interval
          or uploads[upload].log.interval == other.log.interval and upload <= i
      }
    }
}

// The seam is between two different uploads of this series, and has the span that their logs give.
spec fn is_real_between(seam: Seam, series: Series, uploads: [Upload]) -> Bool {
  :between(earlier, later) = seam.place else return false
  if earlier >= uploads.size or later >= uploads.size { return false }
  a = uploads[earlier].log
  b = uploads[later].log
  earlier != later
    and has_samples(a, series.id())
    and has_samples(b, series.id())
    and seam.start == last_time(a)
    and seam.end == first_time(b)
    and is_overdue(a, seam.end)
}

spec fn gaps_are_empty(series: Series, uploads: [Upload]) -> Bool {
  every seam in series.seams {
    every entry in uploads {
      if seam.kind == :gap and has_samples(entry.log, series.id()) {
        every time in entry.log.times { time <= seam.start or seam.end <= time }
      }
    }
  }
}

spec fn lists_every_gap(series: Series, uploads: [Upload]) -> Bool {
  every entry in uploads {
    if has_samples(entry.log, series.id())
        and ends_silence(first_time(entry.log), series, uploads) {
      any seam in series.seams { seam.kind == :gap and seam.end == first_time(entry.log) }
    }
  }
}

// Whether some uploads began before `time`, and those of them that ended last were overdue by then.
spec fn ends_silence(time: Int, series: Series, uploads: [Upload]) -> Bool {
  (any entry in uploads { began_before(entry.log, time, series) }) and every entry in uploads {
    if began_before(entry.log, time, series) {
      is_overdue(entry.log, time) or any other in uploads {
        began_before(other.log, time, series) and last_time(other.log) > last_time(entry.log)
      }
    }
  }
}

spec fn began_before(log: SensorLog, time: Int, series: Series) -> Bool {
  has_samples(log, series.id()) and first_time(log) < time
}

spec fn lists_every_gap_inside(series: Series, uploads: [Upload]) -> Bool {
  every start: Millis {
    every end: Millis {
      if is_silence(start, end, series, uploads)
          and any entry in uploads { is_outage_in(entry.log, start, end, series) } {
        any seam in series.seams {
          seam.kind == :gap and seam.place is :inside(_) and seam.start == start and seam.end == end
        }
      }
    }
  }
}

// Whether the series has samples at these two times, from any of its uploads, and none between.
spec fn is_silence(start: Int, end: Int, series: Series, uploads: [Upload]) -> Bool {
  has_sample_at(start, series, uploads)
    and has_sample_at(end, series, uploads)
    and every entry in uploads {
      if has_samples(entry.log, series.id()) {
        every time in entry.log.times { time <= start or end <= time }
      }
    }
}

spec fn has_sample_at(time: Int, series: Series, uploads: [Upload]) -> Bool {
  any entry in uploads {
    has_samples(entry.log, series.id()) and any own in entry.log.times { own == time }
  }
}

// Whether the log covers this time, which is longer than one and a half of its intervals.
spec fn is_outage_in(log: SensorLog, start: Int, end: Int, series: Series) -> Bool {
  has_samples(log, series.id())
    and first_time(log) <= start
    and end <= last_time(log)
    and 2 * (end - start) > 3 * log.interval
}
