// Finds one series' gaps, between its uploads and inside them.
part rules/gaps, proofs/gaps

import ./coverage { Seam, Span }
import ./feed { Feed, SeriesId, are_all_feeds, has_samples }
import ./inbox { Upload }
import ./readings
import ./sensor_log { Millis, SensorLog }
import ./stitch { Stitched }
import ./window

// A gap between uploads goes by whole logs and not by stretches. A silence between two stretches
// of one log is inside that log, and has a rule of its own.
pub fn find(uploads: [Upload], id: SeriesId, feeds: [Feed], stitched: Stitched) -> List<Seam> {
  proved require are_all_feeds(feeds, uploads, id), readings.are_right(stitched, id, uploads)

  claim every seam in result {
    seam.kind == :gap and window.is_missing(seam.end - 1, seam, uploads)
  }

  claim are_right(result, id, uploads)

  spans = spans_of(uploads, feeds)
  times = sample_times(stitched)
  between = coverage.find_gaps_between(spans)
  inside = coverage.find_gaps_inside(spans, times)

  proof times_are_complete(times, stitched, id, uploads)
  proof inside_gaps_carry_over(inside, spans, times, id, uploads)
  proof no_inside_gap_is_missed(inside, spans, times, id, uploads)
  proof gaps_carry_over(between, inside, spans, id, uploads)
  between + inside
}

// Mail can arrive late, so uploads are compared in the order of their readings.
fn spans_of(uploads: [Upload], feeds: [Feed]) -> List<Span> {
  proved require every feed in feeds {
    feed.upload < uploads.size and uploads[feed.upload].log.times.size > 0
  }

  proved require feeds.all_distinct(feed => feed.upload)

  claim result.sorted((a, b) => a.first < b.first) and result.all_distinct(span => span.upload)
  claim every span in result {
    is_span(span, uploads) and any feed in feeds { feed.upload == span.upload }
  }

  claim every feed in feeds {
    any span in result { span.upload == feed.upload }
  }

  var spans = feeds.map(feed => {
    log = uploads[feed.upload].log
    last = log.times[log.times.size - 1]
    Span { upload: feed.upload, first: log.times[0], last, interval: log.interval }
  })

  coverage.sort_spans(edit spans)
  spans
}

// A sample in a conflict was still taken, so it ends a silence.
fn sample_times(stitched: Stitched) -> List<Millis> {
  claim result.sorted((a, b) => a < b)
  claim has_times_of(result, stitched)

  var times = stitched.readings.map(one => one.time)
  times.append(stitched.conflicts.map(one => one.time))
  times.sort()
  times
}
