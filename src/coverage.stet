// Finds the gaps and overlaps in one series, between its uploads and inside them.
must only panic explicitly

import ./min_tree { MinTree }
import ./sensor_log { Millis }

// The times of an upload's first and last samples. `upload` is that upload's index.
pub data Span { upload: Size, first: Millis, last: Millis, interval: Millis } where first <= last

pub type Kind = gap | overlap

// These are uploads' indexes. Only a gap can be inside one.
pub type Place = between(earlier: Size, later: Size) | inside(upload: Size)

// Where samples don't simply follow on. A gap runs from the sample before it to the one after it,
// and an overlap from the first time that both uploads cover to the last.
pub data Seam { kind: Kind, start: Millis, end: Millis, place: Place }

// The longest silence that isn't a gap, which is one and a half intervals.
fn Span.longest_silence(self) -> Int { @interval + @interval / 2 }

// Compares each span with the earlier one that reaches furthest. That needn't be the one just
// before it, which may have been a short resend.
pub fn find_seams(spans: [Span]) -> List<Seam> {
  proved require spans.sorted((a, b) => a.first < b.first)

  // Each seam is what it says it is.
  claim every seam in result { is_real(seam, spans) }

  // No upload has a sample inside a gap.
  claim every seam in result {
    if seam.kind == :gap {
      every span in spans { span.last <= seam.start or seam.end <= span.first }
    }
  }

  // Every gap is listed, and so is all the time that two uploads share.
  claim every j in 1..spans.size {
    if follows_gap(spans, j) { lists_gap_before(result, spans[j]) }
  }

  claim every j in 0..spans.size {
    every i in 0..j { lists_shared_time(result, spans[i], spans[j]) }
  }

  if spans.is_empty() { return [] }
  var seams = List<Seam>(), furthest = 0
  for next in 1..spans.size {
    invariant 0 <= furthest < next
    invariant every i in 0..next { spans[i].last <= spans[furthest].last }

    if seam_between(spans[furthest], spans[next]) is some(seam) { seams.push(seam) }
    if spans[next].last >= spans[furthest].last { furthest = next }
  }

  seams
}

fn seam_between(before: Span, after: Span) -> Seam? {
  place = Place.between(before.upload, after.upload)
  if after.first <= before.last {
    Seam { kind: :overlap, start: after.first, end: min(before.last, after.last), place }
  } else if after.first - before.last > before.longest_silence() {
    Seam { kind: :gap, start: before.last, end: after.first, place }
  } else {
    none
  }
}

// Returns the silences between neighboring `times` that a span covers, and that are too long for
// its interval. Each names the first such span in the mailbox.
pub fn find_gaps_inside(spans: [Span], times: [Millis]) -> List<Seam> {
  by_upload = spans.sorted_by(span => span.upload)
  by_first = List.filled_by(spans.size, slot => slot).sorted_by(slot => by_upload[slot].first)

  // Each span that has begun has its longest silence here, until it's found to have ended.
  var open = MinTree.new(spans.size), begun = 0, gaps = List<Seam>()
  for next in 1..times.size {
    (start, end) = (times[next - 1], times[next])
    while by_first.get(begun) is some(slot) and by_upload[slot].first <= start {
      open.set(slot, by_upload[slot].longest_silence())
      begun += 1
    }

    while open.first_below(end - start) is some(slot) {
      if end <= by_upload[slot].last {
        gaps.push(Seam { kind: :gap, start, end, place: :inside(by_upload[slot].upload) })
        break
      }

      open.set(slot, min_tree.empty)
    }
  }

  gaps
}

// Whether more than one and a half intervals pass between the end of `span` and `time`.
spec fn is_overdue(span: Span, time: Int) -> Bool { 2 * (time - span.last) > 3 * span.interval }

pub spec fn is_real(seam: Seam, spans: [Span]) -> Bool {
  any j in 0..spans.size {
    any i in 0..j { is_between(seam, spans[i], spans[j]) }
  }
}

spec fn is_between(seam: Seam, a: Span, b: Span) -> Bool {
  seam.place == :between(a.upload, b.upload) and match seam.kind {
    :gap => seam.start == a.last and seam.end == b.first and is_overdue(a, b.first)
    :overlap => seam.start == max(a.first, b.first)
      and seam.end == min(a.last, b.last)
      and seam.start <= seam.end
  }
}

// Whether the upload that ended last before `spans[j]` began was overdue by then.
pub spec fn follows_gap(spans: [Span], j: Int) -> Bool {
  0 < j < spans.size and every i in 0..j {
    is_overdue(spans[i], spans[j].first) or any k in 0..j { spans[k].last > spans[i].last }
  }
}

pub spec fn lists_gap_before(seams: [Seam], span: Span) -> Bool {
  any seam in seams {
    seam.kind == :gap
      and seam.end == span.first
      and seam.place is :between(_, later)
      and later == span.upload
  }
}

pub spec fn lists_shared_time(seams: [Seam], a: Span, b: Span) -> Bool {
  (start, end) = (max(a.first, b.first), min(a.last, b.last))
  start > end or any seam in seams {
    seam.kind == :overlap and seam.start <= start and end <= seam.end
  }
}
