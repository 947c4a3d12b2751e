// Finds the overlaps between spans of time, and the gaps between them and inside them.
must only panic explicitly

part proofs/coverage

import ./min_tree { MinTree }
import ./sensor_log { Millis }

// The times of the first and last samples of an upload, or of one of its stretches. `upload` is
// that upload's index.
pub data Span { upload: Size, first: Millis, last: Millis, interval: Millis } where first <= last

pub type Kind = gap | overlap

// These are uploads' indexes. Only a gap can be inside one.
pub type Place = between(earlier: Size, later: Size) | inside(upload: Size)

// Where samples don't simply follow on. A gap runs from the sample before it to the one after it,
// and an overlap from the first time that both spans cover to the last.
pub data Seam { kind: Kind, start: Millis, end: Millis, place: Place }

// The longest silence that isn't a gap, which is one and a half intervals.
pub fn Span.longest_silence(self) -> Int { @interval + @interval / 2 }

// Sorts the spans by their first samples. Of those that begin together, the shortest interval goes
// last. If they end together too, that one judges the silence after them, so a resend with a longer
// interval can't hide a gap.
pub fn sort_spans(edit spans: [Span]) { spans.sort_by(span => (span.first, -span.interval)) }

// Each span is compared with the earlier one that reaches furthest, or if several do, the last of
// them. That needn't be the one just before it, which may have been a short resend.
fn Span.takes_over_from(self, furthest: Span) -> Bool { @last >= furthest.last }

// Returns the time that each span shares with those before it.
pub fn find_overlaps(spans: [Span]) -> List<Seam> {
  proved require spans.sorted((a, b) => a.first < b.first)

  // Each overlap is what it says it is.
  claim every seam in result { seam.kind == :overlap and is_real(seam, spans) }

  // All the time that two spans share is listed.
  claim every j in 0..spans.size {
    every i in 0..j { lists_shared_time(result, spans[i], spans[j]) }
  }

  if spans.is_empty() { return [] }
  var overlaps = List<Seam>(), furthest = 0
  for next in 1..spans.size {
    invariant 0 <= furthest < next
    invariant every i in 0..next { spans[i].last <= spans[furthest].last }

    (before, after) = (spans[furthest], spans[next])
    if after.first <= before.last {
      place = Place.between(before.upload, after.upload)
      end = min(before.last, after.last)
      overlaps.push(Seam { kind: :overlap, start: after.first, end, place })
    }

    if after.takes_over_from(before) { furthest = next }
  }

  overlaps
}

// Returns the silences that no span covers, and that are too long for the span before them.
pub fn find_gaps_between(spans: [Span]) -> List<Seam> {
  proved require spans.sorted((a, b) => a.first < b.first)

  // Each gap is what it says it is.
  claim every seam in result { seam.kind == :gap and is_real(seam, spans) }

  // No span reaches into a gap.
  claim every seam in result {
    every span in spans { span.last <= seam.start or seam.end <= span.first }
  }

  // Every gap is listed, once.
  claim has_each_gap_once(result)
  claim every j in 1..spans.size {
    if follows_gap(spans, j) { lists_gap_before(result, spans[j]) }
  }

  if spans.is_empty() { return [] }
  var gaps = List<Seam>(), furthest = 0
  for next in 1..spans.size {
    invariant 0 <= furthest < next
    invariant every i in 0..next { spans[i].last <= spans[furthest].last }
    invariant every seam in gaps { seam.start < spans[furthest].last }

    (before, after) = (spans[furthest], spans[next])
    if after.first - before.last > before.longest_silence() {
      place = Place.between(before.upload, after.upload)
      gaps.push(Seam { kind: :gap, start: before.last, end: after.first, place })
    }

    if after.takes_over_from(before) { furthest = next }
  }

  gaps
}

// Returns the silences between neighboring `times` that a span covers, and that are too long for
// its interval. Each names the span with the shortest interval, and of those the first in the
// mailbox.
pub fn find_gaps_inside(spans: [Span], times: [Millis]) -> List<Seam> {
  proved require times.sorted((a, b) => a < b)

  claim every seam in result {
    is_silence(seam, times) and names_strictest_span(seam, spans)
  }

  claim has_each_gap_once(result)
  claim every next in 1..times.size { lists_outage(result, spans, times[next - 1], times[next]) }

  if times.is_empty() { return [] }
  ranked = spans.sorted_by(span => (span.interval, span.upload))
  by_first = order_by_first(ranked)

  // Each span that has begun has its longest silence here, until it's found to have ended.
  var open = MinTree.new(spans.size), begun = 0, gaps = List<Seam>()
  for next in 1..times.size {
    invariant every seam in gaps { seam.start < times[next - 1] }

    (start, end) = (times[next - 1], times[next])
    while by_first.get(begun) is some(slot) and ranked[slot].first <= start {
      invariant 0 <= begun <= by_first.size
      invariant every k in 0..begun { is_held(open, ranked, by_first[k], start) }

      open.set(slot, ranked[slot].longest_silence())
      begun += 1
    }

    // The spans are opened in order, so all that could cover this silence have been.
    prove every slot in 0..ranked.size {
      if ranked[slot].first <= start { is_held(open, ranked, slot, start) }
    }

    if first_with_outage(edit open, ranked, start, end) is some(slot) {
      gaps.push(Seam { kind: :gap, start, end, place: :inside(ranked[slot].upload) })
    }
  }

  gaps
}

// Returns the spans' indexes, in order of their first samples.
fn order_by_first(spans: [Span]) -> List<Int> {
  claim every slot in result { 0 <= slot < spans.size }
  claim every slot in 0..spans.size { result.has(slot) }
  claim every j in 0..result.size {
    every i in 0..j { spans[result[i]].first <= spans[result[j]].first }
  }

  List.filled_by(spans.size, slot => slot).sorted_by(slot => spans[slot].first)
}

// Returns the first open span for which this silence is a gap, and closes any ended ones on the
// way.
fn first_with_outage(edit open: MinTree, spans: [Span], start: Millis, end: Millis) -> Size? {
  proved require start <= end and holds_only_begun(open, spans, start)
  proved require every slot in 0..spans.size {
    if spans[slot].first <= start { is_held(open, spans, slot, start) }
  }

  claim if result is some(slot) { slot < spans.size and is_outage(spans[slot], start, end) }
  claim every slot in 0..(result else spans.size) { not is_outage(spans[slot], start, end) }
  claim holds_only_begun(open, spans, start)
  claim every slot in 0..spans.size {
    if is_held(old open, spans, slot, start) { is_held(open, spans, slot, end) }
  }

  while open.first_below(end - start) is some(slot) {
    invariant holds_only_begun(open, spans, start)
    invariant every i in 0..spans.size {
      if is_held(old open, spans, i, start) { is_held(open, spans, i, end) }
    }

    if end <= spans[slot].last { return slot }
    open.set(slot, min_tree.empty)
  }

  none
}

// Whether the span covers this time, which is longer than one and a half of its intervals.
pub spec fn is_outage(span: Span, start: Int, end: Int) -> Bool {
  span.first <= start and end <= span.last and 2 * (end - start) > 3 * span.interval
}

pub spec fn is_silence(seam: Seam, times: [Millis]) -> Bool {
  any next in 1..times.size { seam.start == times[next - 1] and seam.end == times[next] }
}

pub spec fn names_strictest_span(seam: Seam, spans: [Span]) -> Bool {
  :inside(upload) = seam.place else return false
  seam.kind == :gap and any named in spans {
    named.upload == upload and is_outage(named, seam.start, seam.end) and every span in spans {
      if is_outage(span, seam.start, seam.end) {
        named.interval < span.interval or named.interval == span.interval and upload <= span.upload
      }
    }
  }
}

pub spec fn lists_outage(seams: [Seam], spans: [Span], start: Int, end: Int) -> Bool {
  if any span in spans { is_outage(span, start, end) } {
    any seam in seams {
      seam.kind == :gap and seam.start == start and seam.end == end
    }
  } else {
    true
  }
}

pub spec fn has_each_gap_once(gaps: [Seam]) -> Bool {
  every j in 0..gaps.size {
    every i in 0..j { gaps[i].start != gaps[j].start }
  }
}

// Whether more than one and a half intervals pass between the end of `span` and `time`.
spec fn is_overdue(span: Span, time: Int) -> Bool { 2 * (time - span.last) > 3 * span.interval }

pub spec fn is_real(seam: Seam, spans: [Span]) -> Bool {
  any j in 0..spans.size {
    any i in 0..j { is_between(seam, spans[i], spans[j]) }
  }
}

spec fn is_between(seam: Seam, a: Span, b: Span) -> Bool {
  seam.place == :between(a.upload, b.upload) and match seam.kind {
    :gap => seam.start == a.last and seam.end == b.first and is_overdue(a, b.first)
    :overlap => seam.start == max(a.first, b.first)
      and seam.end == min(a.last, b.last)
      and seam.start <= seam.end
  }
}

// Whether the span that ended last before `spans[j]` began was overdue by then.
pub spec fn follows_gap(spans: [Span], j: Int) -> Bool {
  0 < j < spans.size and every i in 0..j {
    is_overdue(spans[i], spans[j].first) or any k in 0..j { spans[k].last > spans[i].last }
  }
}

pub spec fn lists_gap_before(seams: [Seam], span: Span) -> Bool {
  any seam in seams {
    seam.kind == :gap
      and seam.end == span.first
      and seam.place is :between(_, later)
      and later == span.upload
  }
}

pub spec fn lists_shared_time(seams: [Seam], a: Span, b: Span) -> Bool {
  (start, end) = (max(a.first, b.first), min(a.last, b.last))
  start > end or any seam in seams {
    seam.kind == :overlap and seam.start <= start and end <= seam.end
  }
}
