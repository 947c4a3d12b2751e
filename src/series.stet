// Sorts the uploads' readings into one series for each device and channel.
import ./coverage { Seam, Span }
import ./inbox { Upload }
import ./stitch { Conflict, Reading, Received, Stitched }

pub data Series {
  device: Text,
  channel: Text,
  readings: List<Reading>,
  conflicts: List<Conflict>,
  seams: List<Seam>,
}

// One channel of one upload, by their indexes.
data Column { upload: Size, channel: Size }

// Returns the series in order of device and then channel.
pub fn assemble(uploads: [Upload]) -> List<Series> {
  var columns = Map<(Text, Text), List<Column>>()
  for upload, entry in uploads {
    if entry.log.times.is_empty() { continue }
    for channel, named in entry.log.channels {
      columns.get_or_insert((entry.log.device, named.name), []).push(Column { upload, channel })
    }
  }

  columns.keys().sorted().map(((device, channel)) => {
    own_columns = columns[(device, channel)]
    Stitched { readings, conflicts } = stitch.stitch(received(uploads, own_columns))
    Series { device, channel, readings, conflicts, seams: seams(uploads, own_columns) }
  })
}

fn received(uploads: [Upload], columns: [Column]) -> List<Received> {
  var found = List<Received>()
  for column in columns {
    log = uploads[column.upload].log
    for i, value in log.channels[column.channel].values {
      found.push(Received { time: log.times[i], value, upload: column.upload })
    }
  }

  found
}

// Mail can arrive late, so uploads are compared in the order of their readings.
fn seams(uploads: [Upload], columns: [Column]) -> List<Seam> {
  var spans = columns.map(column => {
    log = uploads[column.upload].log
    last = log.times[log.times.size - 1]
    Span { upload: column.upload, first: log.times[0], last, interval: log.interval }
  })

  spans.sort_by_int(span => span.first)
  coverage.find_seams(spans)
}
