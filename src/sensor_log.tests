import ./monitor { Recording }

fn worked_example() -> List<u8> {
  concat([
    "SLOG",
    [1],                          // 4: the version
    [1, 'p'],                     // 5: the device
    [0xe8, 0x07],                 // 7: an interval of 1000
    [0x88, 0x27],                 // 9: a start of 5000
    [2, 1, 'a', 1, 'b'],          // 11: the channels
    [2],                          // 16: the number of samples
    [0, 2, 1],                    // 17: no step, and the readings 1 and -1
    [0xe8, 0x07, 0xd8, 0x04, 0],  // 20: a step of 1000, and the readings 300 and 0
    [0x84, 0xec, 0x8b, 0x35],     // 25: the checksum, from zlib
  ])
}

// Returns the worked example with its byte at `offset` replaced.
fn changed(offset: Size, replacement: [u8]) -> List<u8> {
  bytes = worked_example()
  concat([bytes[..offset], replacement, bytes[offset + 1..]])
}

test "a log worked by hand" {
  log = decode(worked_example())
  expect log.device == "p" and log.interval == 1000
  expect log.times == [5000, 6000]
  expect log.channels
    == [Channel { name: "a", values: [1, 300] }, Channel { name: "b", values: [-1, 0] }]
}

test "what a monitor records is decoded" (start: u32, steps: List<(u16, Int, Int)>) {
  var recording = Recording { channels: ["température", "+5V"], samples: [] }, now = Int(start)
  for (step, first, second) in steps {
    now += step
    recording.samples.push((now, [first, second]))
  }

  log = decode(recording.encode())
  expect log.times.map(time => Int(time)) == recording.samples.map(sample => sample.0)
  expect log.channels == [
    Channel { name: "température", values: steps.map(step => step.1) },
    Channel { name: "+5V", values: steps.map(step => step.2) },
  ]
}

test "each kind of damage is named, with its place" {
  expect decode([]) fails Error { damage: :not_a_log, offset: 0 }
  expect decode(changed(3, "X")) fails Error { damage: :not_a_log, offset: 0 }
  expect decode(changed(4, [2])) fails Error { damage: :unknown_version, offset: 4 }
  expect decode(changed(5, [0])) fails Error { damage: :bad_name, offset: 5 }
  expect decode(changed(6, [each(0xff, 0x1b, 0x0a)])) fails Error { damage: :bad_name, offset: 5 }
  expect decode(changed(7, [0])) fails Error { damage: :bad_interval, offset: 7 }
  expect decode(changed(15, "a")) fails Error { damage: :repeated_channel, offset: 14 }
  expect decode(changed(18, [0x82, 0])) fails Error { damage: :non_minimal, offset: 18 }
  expect decode(changed(18, [4])) fails Error { damage: :bad_checksum, offset: 25 }
  expect decode(worked_example() + [0]) fails Error { damage: :trailing_bytes, offset: 29 }
}

test "a log that's cut anywhere after its magic is truncated" {
  expect decode(worked_example()[..each(4..29)]) fails Error { damage: :truncated, .. }
}

test "a log with any one bit flipped is refused" {
  offset = each(0..29)
  flipped = worked_example()[offset] ^ (u8(1) << each(0..8))
  expect decode(changed(offset, [flipped])) fails Error { .. }
}

test "the largest numbers neither wrap nor allocate" {
  largest: List<u8> = [0xff, 0xff, 0xff, 0xff, 0xff, 0xff, 0xff, 0xff, 0xff, 0x01]
  expect decode(changed(5, largest)) fails Error { damage: :truncated, offset: 5 }
  expect decode(changed(7, largest)) fails Error { damage: :bad_interval, offset: 7 }
  expect decode(changed(16, largest)) fails Error { damage: :truncated, .. }
  expect decode(changed(17, largest)) fails Error { damage: :time_too_late, offset: 17 }
}

test "time goes up to the end of the year 9999" {
  last = 253_402_300_799_999
  expect decode(Recording { samples: [(1, [0]), (last, [0])] }.encode()).times == [1, last]
  expect decode(Recording { samples: [(1, [0]), (last + 1, [0])] }.encode()) fails Error {
    damage: :time_too_late,
    ..,
  }
}
