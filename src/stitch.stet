// Merges every copy of one channel's readings into a single series.
must only panic explicitly

import ./sensor_log { Millis }

pub data Reading { time: Millis, value: Int }

// A reading as one upload gave it. `upload` is that upload's index.
pub data Received { time: Millis, value: Int, upload: Size }

// All the copies of a reading that don't agree on its value.
pub data Conflict { time: Millis, copies: List<Received> }

pub data Stitched { readings: List<Reading>, conflicts: List<Conflict> }

// Keeps one reading for each time whose copies all agree, and returns the others as conflicts.
pub fn stitch(received: [Received]) -> Stitched {
  // The series is in order of time, and no reading appears twice.
  claim is_rising(result.readings)

  // A kept reading was received, and matches every copy of it.
  claim every reading in result.readings { is_agreed(reading, received) }

  // Nothing is dropped silently.
  claim every one in received { is_accounted_for(one, result.readings, result.conflicts) }

  // Nothing is withheld without cause.
  claim every conflict in result.conflicts { is_real(conflict, received) }

  var by_time = copy received
  by_time.sort_by_int(one => one.time)

  var readings = List<Reading>(), conflicts = List<Conflict>(), start = 0
  while start < by_time.size {
    invariant every i in 0..start {
      every j in start..by_time.size { by_time[i].time < by_time[j].time }
    }

    invariant every reading in readings {
      every j in start..by_time.size { reading.time < by_time[j].time }
    }

    invariant every i in 0..start { is_accounted_for(by_time[i], readings, conflicts) }

    first = by_time[start]
    end = end_of_run(by_time, start)
    copies = by_time[start..end]
    if copies.all(one => one.value == first.value) {
      readings.push(Reading { time: first.time, value: first.value })
    } else {
      conflicts.push(Conflict { time: first.time, copies })
    }

    start = end
  }

  Stitched { readings, conflicts }
}

// Returns the first index after `start` that has another time, or else the size.
fn end_of_run(by_time: [Received], start: Size) -> Size {
  require start < by_time.size

  claim start < result <= by_time.size
  claim every i in start..result { by_time[i].time == by_time[start].time }
  claim result == by_time.size or by_time[result].time != by_time[start].time

  var end = start + 1
  while end < by_time.size and by_time[end].time == by_time[start].time { end += 1 }
  end
}

pub spec fn is_rising(readings: [Reading]) -> Bool {
  every j in 0..readings.size {
    every i in 0..j { readings[i].time < readings[j].time }
  }
}

spec fn is_agreed(reading: Reading, received: [Received]) -> Bool {
  (any one in received { one.time == reading.time }) and every one in received {
    if one.time == reading.time { one.value == reading.value }
  }
}

pub spec fn is_accounted_for(one: Received, readings: [Reading], conflicts: [Conflict]) -> Bool {
  (any reading in readings { reading.time == one.time })
    or any conflict in conflicts { conflict.copies.has(one) }
}

spec fn is_real(conflict: Conflict, received: [Received]) -> Bool {
  (every one in conflict.copies { one.time == conflict.time and received.has(one) })
    and any one in conflict.copies { one.value != conflict.copies[0].value }
}
