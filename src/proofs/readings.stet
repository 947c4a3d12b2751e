// The lemma that carries what's claimed of stitching over to the logs, and its terms.
part of readings

// Whether `one` is among the feed's readings.
spec fn is_from(one: Received, feed: Feed, uploads: [Upload]) -> Bool {
  if feed.upload >= uploads.size { return false }
  log = uploads[feed.upload].log
  one.upload == feed.upload and feed.channel < log.channels.size and any i in 0..log.times.size {
    log.times[i] == one.time and log.channels[feed.channel].values[i] == one.value
  }
}

// Whether `found` has each of the feed's readings.
spec fn has_all_of(found: [Received], feed: Feed, uploads: [Upload]) -> Bool {
  if feed.upload >= uploads.size { return false }
  log = uploads[feed.upload].log
  feed.channel < log.channels.size and every i, time in log.times {
    found.has(Received { time, value: log.channels[feed.channel].values[i], upload: feed.upload })
  }
}

// Every reading in the logs is among the copies, so what stitching did for those covers it.
proof fn nothing_is_lost(
  stitched: Stitched,
  copies: [Received],
  feeds: [Feed],
  id: SeriesId,
  uploads: [Upload],
) {
  require are_all_feeds(feeds, uploads, id)
  require every feed in feeds { has_all_of(copies, feed, uploads) }
  require every one in copies { is_respected(one, stitched) }

  claim loses_nothing(stitched, id, uploads)
}
