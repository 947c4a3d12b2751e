// The lemmas behind the claims on `assemble`, and the terms that only its helpers use.
part of series

// Whether `one` is among the column's readings.
spec fn is_from(one: Received, column: Column, uploads: [Upload]) -> Bool {
  if column.upload >= uploads.size { return false }
  log = uploads[column.upload].log
  one.upload == column.upload
    and column.channel < log.channels.size
    and any i in 0..log.times.size {
      log.times[i] == one.time and log.channels[column.channel].values[i] == one.value
    }
}

// Whether `found` has each of the column's readings.
spec fn has_all_of(found: [Received], column: Column, uploads: [Upload]) -> Bool {
  if column.upload >= uploads.size { return false }
  log = uploads[column.upload].log
  column.channel < log.channels.size and every i, time in log.times {
    found.has(Received {
      time,
      value: log.channels[column.channel].values[i],
      upload: column.upload,
    })
  }
}

// Whether `columns` are exactly those of this device and channel, once each.
spec fn are_all_columns(columns: [Column], uploads: [Upload], device: Str, channel: Str) -> Bool {
  (every column in columns { is_column(column, uploads, device, channel) })
    and columns.all_distinct(column => column)
    and every upload, entry in uploads {
      every index, named in entry.log.channels {
        if entry.log.device == device and named.name == channel and entry.log.times.size > 0 {
          any column in columns { column.upload == upload and column.channel == index }
        }
      }
    }
}

// Whether the column has samples of this device and channel.
spec fn is_column(column: Column, uploads: [Upload], device: Str, channel: Str) -> Bool {
  if column.upload >= uploads.size { return false }
  log = uploads[column.upload].log
  log.device == device
    and log.times.size > 0
    and column.channel < log.channels.size
    and log.channels[column.channel].name == channel
}

// Whether the column is listed under its own names, or else has no samples.
spec fn is_filed(
  columns: Map<Names, List<Column>>,
  uploads: [Upload],
  upload: Int,
  channel: Int,
) -> Bool {
  if not (0 <= upload < uploads.size) { return false }
  log = uploads[upload].log
  if not (0 <= channel < log.channels.size) { return false }
  log.times.size == 0
    or columns.get((log.device, log.channels[channel].name)) is some(own)
      and any column in own { column.upload == upload and column.channel == channel }
}

// Every reading in the logs is among the copies, so what stitching did for those covers it.
proof fn nothing_is_lost(series: Series, copies: [Received], columns: [Column], uploads: [Upload]) {
  require are_all_columns(columns, uploads, series.device, series.channel)
  require every column in columns { has_all_of(copies, column, uploads) }
  require every one in copies { is_respected(one, series) }

  claim loses_nothing(series, uploads)
}

// Whether the span has the times and the interval of its own upload.
spec fn is_span(span: Span, uploads: [Upload]) -> Bool {
  if span.upload >= uploads.size { return false }
  log = uploads[span.upload].log
  span.first == first_time(log) and span.last == last_time(log) and span.interval == log.interval
}

// Whether `spans` are exactly those of this device and channel, once each and in order of time.
spec fn are_all_spans(spans: [Span], uploads: [Upload], device: Str, channel: Str) -> Bool {
  spans.sorted((a, b) => a.first < b.first)
    and spans.all_distinct(span => span.upload)
    and (every span in spans {
      is_span(span, uploads) and has_samples(uploads[span.upload].log, device, channel)
    })
    and every upload, entry in uploads {
      if has_samples(entry.log, device, channel) {
        any span in spans { span.upload == upload }
      }
    }
}

// What `find_seams` claims about the spans is true of the logs that they came from.
proof fn seams_carry_over(series: Series, spans: [Span], uploads: [Upload]) {
  require are_all_spans(spans, uploads, series.device, series.channel)
  require every seam in series.seams { coverage.is_real(seam, spans) }
  require every seam in series.seams {
    if seam.kind == :gap {
      every span in spans { span.last <= seam.start or seam.end <= span.first }
    }
  }

  require every j in 1..spans.size {
    if coverage.follows_gap(spans, j) { coverage.lists_gap_before(series.seams, spans[j]) }
  }

  require every j in 0..spans.size {
    every i in 0..j { coverage.lists_shared_time(series.seams, spans[i], spans[j]) }
  }

  claim has_right_seams(series, uploads)

  prove lists_every_overlap(series, uploads)
  prove every entry in uploads {
    if feeds(entry.log, series) and ends_silence(first_time(entry.log), series, uploads) {
      any seam in series.seams { seam.kind == :gap and seam.end == first_time(entry.log) }
    }
  } by {
    if spans.find_where(span => span.first == first_time(entry.log)) is some(j) {
      silence_is_gap(series, spans, uploads, j)
    }
  }
}

// If several uploads begin as a silence ends, the gap comes before the first of them.
proof fn silence_is_gap(series: Series, spans: [Span], uploads: [Upload], j: Int) {
  require are_all_spans(spans, uploads, series.device, series.channel)
  require 0 <= j < spans.size, every i in 0..j { spans[i].first != spans[j].first }
  require ends_silence(spans[j].first, series, uploads)

  claim coverage.follows_gap(spans, j)

  prove every upload, entry in uploads {
    if began_before(entry.log, spans[j].first, series) {
      any k in 0..j { spans[k].upload == upload }
    }
  }
}
