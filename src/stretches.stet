// A stretch is a run of a log's samples with no neighbors over one and a half intervals apart.
must only panic explicitly

import ./coverage { Span }
import ./sensor_log { SensorLog }

// Returns the log's stretches in order. `upload` is its index.
pub fn split(upload: Size, log: SensorLog) -> List<Span> {
  claim every one in result { one.upload == upload and is_stretch(one, log) }
  claim every j in 0..result.size {
    every i in 0..j { result[i].last < result[j].first }
  }

  claim has_all(result, upload, log)

  times = log.times
  if times.is_empty() { return [] }
  var found = List<Span>()
  var open = Span { upload, first: times[0], last: times[0], interval: log.interval }
  for next in 1..times.size {
    invariant open.last == times[next - 1]
    invariant covers(log, open.first, open.last) and not covers(log, open.first - 1, open.first)

    time = times[next]
    if time - open.last > open.longest_silence() {
      found.push(open)
      open = Span { ..open, first: time, last: time }
    } else {
      open.last = time
    }
  }

  found.push(open)
  found
}

// Whether the span is one whole stretch of the log.
pub spec fn is_stretch(span: Span, log: SensorLog) -> Bool {
  covers(log, span.first, span.last)
    and not covers(log, span.first - 1, span.first)
    and not covers(log, span.last, span.last + 1)
}

// Whether each moment that the log covers is in a span of that upload.
pub spec fn has_all(spans: [Span], upload: Int, log: SensorLog) -> Bool {
  every time: Int {
    if covers(log, time, time) {
      any one in spans { one.upload == upload and one.first <= time <= one.last }
    }
  }
}

// Whether one of the log's stretches has all the time from `start` to `end`.
pub spec fn covers(log: SensorLog, start: Int, end: Int) -> Bool {
  times = log.times
  times.size > 0
    and times[0] <= start <= end <= times[times.size - 1]
    and every i in 1..times.size {
      if 2 * (times[i] - times[i - 1]) > 3 * log.interval {
        end <= times[i - 1] or times[i] <= start
      }
    }
}
