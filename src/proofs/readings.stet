// The terms that only the claims on `received` use.
part of readings

// Whether `one` is among the feed's readings.
spec fn is_from(one: Received, feed: Feed, uploads: [Upload]) -> Bool {
  if feed.upload >= uploads.size { return false }
  log = uploads[feed.upload].log
  one.upload == feed.upload and feed.channel < log.channels.size and any i in 0..log.times.size {
    log.times[i] == one.time and log.channels[feed.channel].values[i] == one.value
  }
}

// Whether `found` has each of the feed's readings.
spec fn has_all_of(found: [Received], feed: Feed, uploads: [Upload]) -> Bool {
  if feed.upload >= uploads.size { return false }
  log = uploads[feed.upload].log
  feed.channel < log.channels.size and every i, time in log.times {
    found.has(Received { time, value: log.channels[feed.channel].values[i], upload: feed.upload })
  }
}
