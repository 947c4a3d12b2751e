// The lemmas that carry what's claimed of spans over to the logs that they came from.
part of gaps

// Whether the span has the times and the interval of its own upload.
spec fn is_span(span: Span, uploads: [Upload]) -> Bool {
  if span.upload >= uploads.size { return false }
  log = uploads[span.upload].log
  span.first == first_time(log) and span.last == last_time(log) and span.interval == log.interval
}

// Whether `spans` are exactly those of this series, once each and in order of time.
spec fn are_all_spans(spans: [Span], uploads: [Upload], id: SeriesId) -> Bool {
  spans.sorted((a, b) => a.first < b.first)
    and spans.all_distinct(span => span.upload)
    and (every span in spans {
      is_span(span, uploads) and has_samples(uploads[span.upload].log, id)
    })
    and every upload, entry in uploads {
      if has_samples(entry.log, id) {
        any span in spans { span.upload == upload }
      }
    }
}

// Whether `times` are just those of the readings and the conflicts.
spec fn has_times_of(times: [Millis], stitched: Stitched) -> Bool {
  (every one in stitched.readings { times.has(one.time) })
    and (every one in stitched.conflicts { times.has(one.time) })
    and every time in times {
      (any one in stitched.readings { one.time == time })
        or any one in stitched.conflicts { one.time == time }
    }
}

// Whether `times` are just those of the series' samples in the logs, in order.
spec fn are_all_times(times: [Millis], id: SeriesId, uploads: [Upload]) -> Bool {
  times.sorted((a, b) => a < b)
    and (every time in times { has_sample_at(time, id, uploads) })
    and every entry in uploads {
      if has_samples(entry.log, id) {
        every time in entry.log.times { times.has(time) }
      }
    }
}

proof fn times_are_complete(times: [Millis], stitched: Stitched, id: SeriesId, uploads: [Upload]) {
  require times.sorted((a, b) => a < b), has_times_of(times, stitched)
  require readings.are_right(stitched, id, uploads)

  claim are_all_times(times, id, uploads)

  prove every one in stitched.readings { has_sample_at(one.time, id, uploads) }
}

// Each gap that `find_gaps_inside` returns is one in the logs.
proof fn inside_gaps_carry_over(
  inside: [Seam],
  spans: [Span],
  times: [Millis],
  id: SeriesId,
  uploads: [Upload],
) {
  require are_all_spans(spans, uploads, id)
  require are_all_times(times, id, uploads)
  require every seam in inside {
    coverage.is_silence(seam, times) and coverage.names_strictest_span(seam, spans)
  }

  claim every seam in inside { is_real_inside(seam, id, uploads) }

  prove every seam in inside { is_silence(seam.start, seam.end, id, uploads) }
}

proof fn no_inside_gap_is_missed(
  inside: [Seam],
  spans: [Span],
  times: [Millis],
  id: SeriesId,
  uploads: [Upload],
) {
  require are_all_spans(spans, uploads, id)
  require are_all_times(times, id, uploads)
  require every seam in inside { seam.place is :inside(_) }
  require every next in 1..times.size {
    coverage.lists_outage(inside, spans, times[next - 1], times[next])
  }

  claim lists_every_gap_inside(inside, id, uploads)

  prove every start: Millis {
    every end: Millis {
      if start < end and is_silence(start, end, id, uploads) {
        coverage.lists_outage(inside, spans, start, end)
      }
    }
  } by {
    if times.find_where(time => time >= end) is some(next) {
      prove has_sample_at(times[next - 1], id, uploads)
    }
  }
}

// What `find_gaps_between` claims about the spans' gaps is true of the logs that they came from.
// None of them is inside a span, so none is in both lists.
proof fn gaps_carry_over(
  between: [Seam],
  inside: [Seam],
  spans: [Span],
  id: SeriesId,
  uploads: [Upload],
) {
  require are_all_spans(spans, uploads, id)
  require lists_every_gap_inside(inside, id, uploads)
  require every seam in inside { is_real_inside(seam, id, uploads) }
  require coverage.has_each_gap_once(between), coverage.has_each_gap_once(inside)
  require every seam in between { seam.kind == :gap and coverage.is_real(seam, spans) }
  require every seam in between {
    every span in spans { span.last <= seam.start or seam.end <= span.first }
  }

  require every j in 1..spans.size {
    if coverage.follows_gap(spans, j) { coverage.lists_gap_before(between, spans[j]) }
  }

  claim are_right(between + inside, id, uploads)

  prove every a in between {
    every b in inside { a.start != b.start }
  }

  prove every entry in uploads {
    if has_samples(entry.log, id) and ends_silence(first_time(entry.log), id, uploads) {
      any seam in between { seam.end == first_time(entry.log) }
    }
  } by {
    if spans.find_where(span => span.first == first_time(entry.log)) is some(j) {
      silence_is_gap(id, spans, uploads, j)
    }
  }
}

// If several uploads begin as a silence ends, the gap comes before the first of them.
proof fn silence_is_gap(id: SeriesId, spans: [Span], uploads: [Upload], j: Int) {
  require are_all_spans(spans, uploads, id)
  require 0 <= j < spans.size, every i in 0..j { spans[i].first != spans[j].first }
  require ends_silence(spans[j].first, id, uploads)

  claim coverage.follows_gap(spans, j)

  prove every upload, entry in uploads {
    if began_before(entry.log, spans[j].first, id) {
      any k in 0..j { spans[k].upload == upload }
    }
  }
}
