// Sorts the uploads' readings into one series for each device and channel.
import ./inbox { Upload }
import ./stitch { Conflict, Reading, Received }

pub data Series { device: Text, channel: Text, readings: List<Reading>, conflicts: List<Conflict> }

// One channel of one upload, by their indexes.
data Column { upload: Size, channel: Size }

// Returns the series in order of device and then channel.
pub fn assemble(uploads: [Upload]) -> List<Series> {
  var columns = Map<(Text, Text), List<Column>>()
  for upload, entry in uploads {
    if entry.log.times.is_empty() { continue }
    for channel, named in entry.log.channels {
      columns.get_or_insert((entry.log.device, named.name), []).push(Column { upload, channel })
    }
  }

  columns.keys().sorted().map(((device, channel)) => {
    stitched = stitch.stitch(received(uploads, columns[(device, channel)]))
    Series { device, channel, readings: stitched.readings, conflicts: stitched.conflicts }
  })
}

fn received(uploads: [Upload], columns: [Column]) -> List<Received> {
  var found = List<Received>()
  for column in columns {
    log = uploads[column.upload].log
    for i, value in log.channels[column.channel].values {
      found.push(Received { time: log.times[i], value, upload: column.upload })
    }
  }

  found
}
