// Sorts the uploads' readings into one series for each device and channel.
import ./coverage { Seam, Span }
import ./inbox { Upload }
import ./sensor_log { SensorLog }
import ./stitch { Conflict, Reading, Received, Stitched }

pub data Series {
  device: Text,
  channel: Text,
  readings: List<Reading>,
  conflicts: List<Conflict>,
  seams: List<Seam>,
}

// A device's name and a channel's.
type Names = (Text, Text)

// One channel of one upload, by their indexes.
data Column { upload: Size, channel: Size }

// Returns the series in order of device and then channel.
pub fn assemble(uploads: [Upload]) -> List<Series> {
  // There's one series for each device and channel that has a sample, and no other.
  claim result.strictly_sorted((a, b) => (a.device, a.channel) < (b.device, b.channel))
  claim every entry in uploads {
    entry.log.times.is_empty() or every named in entry.log.channels {
      any series in result {
        series.device == entry.log.device and series.channel == named.name
      }
    }
  }

  claim every series in result {
    any entry in uploads { has_samples(entry.log, series.device, series.channel) }
  }

  columns = columns_by_name(uploads)
  columns.keys().sorted().map(((device, channel)) => {
    own_columns = columns[(device, channel)]
    Stitched { readings, conflicts } = stitch.stitch(received(uploads, own_columns))
    Series { device, channel, readings, conflicts, seams: seams(uploads, own_columns) }
  })
}

// Each list is in the uploads' order.
fn columns_by_name(uploads: [Upload]) -> Map<Names, List<Column>> {
  claim every names, own in result {
    own.size > 0 and every column in own { is_column(column, uploads, names.0, names.1) }
  }

  claim every _, own in result { own.all_distinct(column => column) }
  claim every upload in 0..uploads.size {
    every channel in 0..uploads[upload].log.channels.size {
      is_filed(result, uploads, upload, channel)
    }
  }

  var columns = Map<Names, List<Column>>()
  for upload, entry in uploads {
    invariant every _, own in columns {
      every column in own { column.upload < upload }
    }

    invariant every u in 0..upload {
      every c in 0..uploads[u].log.channels.size { is_filed(columns, uploads, u, c) }
    }

    if entry.log.times.is_empty() { continue }
    for channel, named in entry.log.channels {
      invariant every _, own in columns {
        every column in own {
          column.upload < upload or column.upload == upload and column.channel < channel
        }
      }

      invariant every u in 0..upload {
        every c in 0..uploads[u].log.channels.size { is_filed(columns, uploads, u, c) }
      }

      invariant every c in 0..channel { is_filed(columns, uploads, upload, c) }

      columns.get_or_insert((entry.log.device, named.name), []).push(Column { upload, channel })
    }
  }

  columns
}

fn received(uploads: [Upload], columns: [Column]) -> List<Received> {
  var found = List<Received>()
  for column in columns {
    log = uploads[column.upload].log
    for i, value in log.channels[column.channel].values {
      found.push(Received { time: log.times[i], value, upload: column.upload })
    }
  }

  found
}

// Mail can arrive late, so uploads are compared in the order of their readings.
fn seams(uploads: [Upload], columns: [Column]) -> List<Seam> {
  var spans = columns.map(column => {
    log = uploads[column.upload].log
    last = log.times[log.times.size - 1]
    Span { upload: column.upload, first: log.times[0], last, interval: log.interval }
  })

  spans.sort_by_int(span => span.first)
  coverage.find_seams(spans)
}

spec fn has_samples(log: SensorLog, device: Str, channel: Str) -> Bool {
  log.device == device
    and log.times.size > 0
    and any named in log.channels { named.name == channel }
}

spec fn is_column(column: Column, uploads: [Upload], device: Str, channel: Str) -> Bool {
  if column.upload >= uploads.size { return false }
  log = uploads[column.upload].log
  log.device == device
    and log.times.size > 0
    and column.channel < log.channels.size
    and log.channels[column.channel].name == channel
}

spec fn is_filed(
  columns: Map<Names, List<Column>>,
  uploads: [Upload],
  upload: Int,
  channel: Int,
) -> Bool {
  if not (0 <= upload < uploads.size) { return false }
  log = uploads[upload].log
  if not (0 <= channel < log.channels.size) { return false }
  log.times.size == 0
    or columns.get((log.device, log.channels[channel].name)) is some(own)
      and any column in own { column.upload == upload and column.channel == channel }
}
