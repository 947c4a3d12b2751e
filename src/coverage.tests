fn find_seams(spans: [Span]) -> List<Seam> { find_overlaps(spans) + find_gaps_between(spans) }

// Returns the seams between spans with these first and last times, which sample every 10 ms.
fn seams_of(times: [(Millis, Millis)]) -> List<Seam> {
  var spans = List<Span>()
  for upload, (first, last) in times { spans.push(Span { upload, first, last, interval: 10 }) }
  find_seams(spans)
}

fn gap(start: Millis, end: Millis, earlier: Size, later: Size) -> Seam {
  Seam { kind: :gap, start, end, place: :between(earlier, later) }
}

fn overlap(start: Millis, end: Millis, earlier: Size, later: Size) -> Seam {
  Seam { kind: :overlap, start, end, place: :between(earlier, later) }
}

test "fewer than two spans have no seams" {
  expect seams_of([]) == []
  expect seams_of([(0, 100)]) == []
}

test "a silence is a gap after one and a half intervals" {
  expect seams_of([(0, 100), (each(101, 110, 115), 200)]) == []
  expect seams_of([(0, 100), (116, 200)]) == [gap(100, 116, 0, 1)]
}

test "an overlap may be partial, whole or a single sample" {
  expect seams_of([(0, 100), (80, 200)]) == [overlap(80, 100, 0, 1)]
  expect seams_of([(0, 100), (0, 100)]) == [overlap(0, 100, 0, 1)]
  expect seams_of([(0, 100), (100, 200)]) == [overlap(100, 100, 0, 1)]
}

test "a short resend doesn't make a gap, or lengthen one" {
  expect seams_of([(0, 100), (20, 30), (110, 200)]) == [overlap(20, 30, 0, 1)]
  expect seams_of([(0, 100), (20, 30), (150, 200)]) == [overlap(20, 30, 0, 1), gap(100, 150, 0, 2)]
}

test "the earlier span's interval says when the next sample was due" {
  slow = Span { upload: 0, first: 0, last: 100, interval: 100 }
  fast = Span { upload: 1, first: 200, last: 300, interval: 1 }
  expect find_seams([slow, fast]) == []
  expect find_seams([fast, Span { ..slow, first: 400, last: 500 }]) == [gap(300, 400, 1, 0)]
}
