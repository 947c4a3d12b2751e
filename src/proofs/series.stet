// The terms that the helpers in series.stet use in their claims.
part of series

// Whether `one` is among the column's readings.
spec fn is_from(one: Received, column: Column, uploads: [Upload]) -> Bool {
  if column.upload >= uploads.size { return false }
  log = uploads[column.upload].log
  one.upload == column.upload
    and column.channel < log.channels.size
    and any i in 0..log.times.size {
      log.times[i] == one.time and log.channels[column.channel].values[i] == one.value
    }
}

// Whether `found` has each of the column's readings.
spec fn has_all_of(found: [Received], column: Column, uploads: [Upload]) -> Bool {
  if column.upload >= uploads.size { return false }
  log = uploads[column.upload].log
  column.channel < log.channels.size and every i, time in log.times {
    found.has(Received {
      time,
      value: log.channels[column.channel].values[i],
      upload: column.upload,
    })
  }
}

// Whether `columns` are exactly those of this device and channel, once each.
spec fn are_all_columns(columns: [Column], uploads: [Upload], device: Str, channel: Str) -> Bool {
  (every column in columns { is_column(column, uploads, device, channel) })
    and columns.all_distinct(column => column)
    and every upload, entry in uploads {
      every index, named in entry.log.channels {
        if entry.log.device == device and named.name == channel and entry.log.times.size > 0 {
          any column in columns { column.upload == upload and column.channel == index }
        }
      }
    }
}

// Whether the column has samples of this device and channel.
spec fn is_column(column: Column, uploads: [Upload], device: Str, channel: Str) -> Bool {
  if column.upload >= uploads.size { return false }
  log = uploads[column.upload].log
  log.device == device
    and log.times.size > 0
    and column.channel < log.channels.size
    and log.channels[column.channel].name == channel
}

// Whether the column is listed under its own names, or else has no samples.
spec fn is_filed(
  columns: Map<Names, List<Column>>,
  uploads: [Upload],
  upload: Int,
  channel: Int,
) -> Bool {
  if not (0 <= upload < uploads.size) { return false }
  log = uploads[upload].log
  if not (0 <= channel < log.channels.size) { return false }
  log.times.size == 0
    or columns.get((log.device, log.channels[channel].name)) is some(own)
      and any column in own { column.upload == upload and column.channel == channel }
}
