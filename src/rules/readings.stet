// The whole rule for a series' readings and conflicts, in terms of its logs.
part of readings

// The readings are in order of time, and none is made up or lost.
pub spec fn are_right(stitched: Stitched, id: SeriesId, uploads: [Upload]) -> Bool {
  opaque
  stitch.is_rising(stitched.readings)
    and makes_nothing_up(stitched, id, uploads)
    and loses_nothing(stitched, id, uploads)
}

// Each reading, and each copy in a conflict, is in a log. A conflict's copies really differ.
spec fn makes_nothing_up(stitched: Stitched, id: SeriesId, uploads: [Upload]) -> Bool {
  (every reading in stitched.readings {
    any entry in uploads { is_logged(entry.log, id, reading.time, reading.value) }
  })
    and every conflict in stitched.conflicts {
      (every one in conflict.copies {
        one.time == conflict.time
          and one.upload < uploads.size
          and is_logged(uploads[one.upload].log, id, one.time, one.value)
      }) and any one in conflict.copies { one.value != conflict.copies[0].value }
    }
}

spec fn is_logged(log: SensorLog, id: SeriesId, time: Int, value: Int) -> Bool {
  log.device == id.0 and any named in log.channels {
    named.name == id.1
      and any i in 0..log.times.size { log.times[i] == time and named.values[i] == value }
  }
}

spec fn loses_nothing(stitched: Stitched, id: SeriesId, uploads: [Upload]) -> Bool {
  every upload, entry in uploads {
    every named in entry.log.channels {
      if entry.log.device == id.0 and named.name == id.1 {
        every i, time in entry.log.times {
          is_respected(Received { time, value: named.values[i], upload }, stitched)
        }
      }
    }
  }
}

// The series has this copy's value at its time, or else has nothing there and lists it in a
// conflict.
spec fn is_respected(one: Received, stitched: Stitched) -> Bool {
  stitch.is_accounted_for(one, stitched.readings, stitched.conflicts)
    and every reading in stitched.readings {
      if reading.time == one.time { reading.value == one.value }
    }
}
