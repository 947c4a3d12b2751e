// Each upload is a list of times and values.
fn stitch_uploads(uploads: [List<(Millis, Int)>]) -> Stitched {
  var received = List<Received>()
  for upload, readings in uploads {
    for (time, value) in readings { received.push(Received { time, value, upload }) }
  }

  stitch(received)
}

fn Stitched.pairs(self) -> List<(Millis, Int)> { @readings.map(one => (one.time, one.value)) }

test "nothing stitches to nothing" {
  expect stitch([]) == Stitched { readings: [], conflicts: [] }
}

test "a resent reading is kept once, in order of time" {
  stitched = stitch_uploads([[(2, 20), (3, 30)], [(1, 10), (2, 20)], [(2, 20)]])
  expect stitched.pairs() == [(1, 10), (2, 20), (3, 30)]
  expect stitched.conflicts == []
}

test "a majority doesn't settle a conflict" {
  stitched = stitch_uploads([[(1, 10), (2, 20)], [(2, 20)], [(2, 21), (3, 30)]])
  expect stitched.pairs() == [(1, 10), (3, 30)]
  expect stitched.conflicts is [conflict] and conflict.time == 2
  expect stitched.conflicts[0].copies.map(one => (one.upload, one.value))
    == [(0, 20), (1, 20), (2, 21)]
}

test "a time that repeats within one upload is a copy too" {
  stitched = stitch_uploads([[(1, 10), (1, 10), (2, 20), (2, 21)]])
  expect stitched.pairs() == [(1, 10)]
  expect stitched.conflicts.map(conflict => conflict.time) == [2]
}
