// The lemmas behind the claims on `assemble`, and the terms that only its helpers use.
part of series

// Whether the span has the times and the interval of its own upload.
spec fn is_span(span: Span, uploads: [Upload]) -> Bool {
  if span.upload >= uploads.size { return false }
  log = uploads[span.upload].log
  span.first == first_time(log) and span.last == last_time(log) and span.interval == log.interval
}

// Whether `spans` are exactly those of this device and channel, once each and in order of time.
spec fn are_all_spans(spans: [Span], uploads: [Upload], id: SeriesId) -> Bool {
  spans.sorted((a, b) => a.first < b.first)
    and spans.all_distinct(span => span.upload)
    and (every span in spans {
      is_span(span, uploads) and has_samples(uploads[span.upload].log, id)
    })
    and every upload, entry in uploads {
      if has_samples(entry.log, id) {
        any span in spans { span.upload == upload }
      }
    }
}

// Whether `times` are just those of the readings and the conflicts.
spec fn has_times_of(times: [Millis], stitched: Stitched) -> Bool {
  (every one in stitched.readings { times.has(one.time) })
    and (every one in stitched.conflicts { times.has(one.time) })
    and every time in times {
      (any one in stitched.readings { one.time == time })
        or any one in stitched.conflicts { one.time == time }
    }
}

// Whether `times` are just those of the series' samples in the logs, in order.
spec fn are_all_times(times: [Millis], series: Series, uploads: [Upload]) -> Bool {
  times.sorted((a, b) => a < b)
    and (every time in times { has_sample_at(time, series, uploads) })
    and every entry in uploads {
      if has_samples(entry.log, series.id()) {
        every time in entry.log.times { times.has(time) }
      }
    }
}

proof fn times_are_complete(series: Series, times: [Millis], uploads: [Upload]) {
  require times.sorted((a, b) => a < b), has_times_of(times, series.stitched())
  require readings.are_right(series.stitched(), series.id(), uploads)

  claim are_all_times(times, series, uploads)

  prove every one in series.readings { has_sample_at(one.time, series, uploads) }
}

// Each gap that `find_gaps_inside` returns is one in the logs.
proof fn inside_gaps_carry_over(
  series: Series,
  inside: [Seam],
  spans: [Span],
  times: [Millis],
  uploads: [Upload],
) {
  require are_all_spans(spans, uploads, series.id())
  require are_all_times(times, series, uploads)
  require every seam in inside {
    coverage.is_silence(seam, times) and coverage.names_strictest_span(seam, spans)
  }

  claim every seam in inside { is_real_inside(seam, series, uploads) }

  prove every seam in inside { is_silence(seam.start, seam.end, series, uploads) }
}

proof fn no_inside_gap_is_missed(
  series: Series,
  inside: [Seam],
  spans: [Span],
  times: [Millis],
  uploads: [Upload],
) {
  require are_all_spans(spans, uploads, series.id())
  require are_all_times(times, series, uploads)
  require every seam in inside { seam.place is :inside(_) and series.seams.has(seam) }
  require every next in 1..times.size {
    coverage.lists_outage(inside, spans, times[next - 1], times[next])
  }

  claim lists_every_gap_inside(series, uploads)

  prove every start: Millis {
    every end: Millis {
      if start < end and is_silence(start, end, series, uploads) {
        coverage.lists_outage(inside, spans, start, end)
      }
    }
  } by {
    if times.find_where(time => time >= end) is some(next) {
      prove has_sample_at(times[next - 1], series, uploads)
    }
  }
}

// What `find_gaps_between` claims about the spans' gaps is true of the logs that they came from.
// None of them is inside a span, so none is in both lists.
proof fn gaps_carry_over(
  series: Series,
  overlaps: [Seam],
  between: [Seam],
  inside: [Seam],
  spans: [Span],
  uploads: [Upload],
) {
  require are_all_spans(spans, uploads, series.id())
  require series.seams == overlaps + between + inside
  require every seam in overlaps { seam.kind == :overlap }

  require every seam in inside { is_real_inside(seam, series, uploads) }
  require coverage.has_each_gap_once(between), coverage.has_each_gap_once(inside)
  require every seam in between { seam.kind == :gap and coverage.is_real(seam, spans) }
  require every seam in between {
    every span in spans { span.last <= seam.start or seam.end <= span.first }
  }

  require every j in 1..spans.size {
    if coverage.follows_gap(spans, j) { coverage.lists_gap_before(between, spans[j]) }
  }

  claim has_right_seams(series, uploads)

  prove every a in between {
    every b in inside { a.start != b.start }
  }

  prove every entry in uploads {
    if has_samples(entry.log, series.id())
        and ends_silence(first_time(entry.log), series, uploads) {
      any seam in series.seams { seam.kind == :gap and seam.end == first_time(entry.log) }
    }
  } by {
    if spans.find_where(span => span.first == first_time(entry.log)) is some(j) {
      silence_is_gap(series, spans, uploads, j)
    }
  }
}

// If several uploads begin as a silence ends, the gap comes before the first of them.
proof fn silence_is_gap(series: Series, spans: [Span], uploads: [Upload], j: Int) {
  require are_all_spans(spans, uploads, series.id())
  require 0 <= j < spans.size, every i in 0..j { spans[i].first != spans[j].first }
  require ends_silence(spans[j].first, series, uploads)

  claim coverage.follows_gap(spans, j)

  prove every upload, entry in uploads {
    if began_before(entry.log, spans[j].first, series) {
      any k in 0..j { spans[k].upload == upload }
    }
  }
}
