// Finds which of the uploads' channels go into each series.
import ./inbox { Upload }
import ./sensor_log { SensorLog }

// A device's name and a channel's.
pub type SeriesId = (Text, Text)

// One channel of one upload, by their indexes.
pub data Feed { upload: Size, channel: Size }

// Returns each series' feeds, in the uploads' order. A log with no samples has none.
pub fn by_series(uploads: [Upload]) -> Map<SeriesId, List<Feed>> {
  claim every id, own in result {
    own.size > 0 and every feed in own { is_feed(feed, uploads, id) }
  }

  claim every _, own in result { own.all_distinct(feed => feed) }
  claim every upload in 0..uploads.size {
    every channel in 0..uploads[upload].log.channels.size {
      is_filed(result, uploads, upload, channel)
    }
  }

  var feeds = Map<SeriesId, List<Feed>>()
  for upload, entry in uploads {
    invariant every _, own in feeds {
      every feed in own { feed.upload < upload }
    }

    invariant every u in 0..upload {
      every c in 0..uploads[u].log.channels.size { is_filed(feeds, uploads, u, c) }
    }

    if entry.log.times.is_empty() { continue }
    for channel, named in entry.log.channels {
      invariant every _, own in feeds {
        every feed in own {
          feed.upload < upload or feed.upload == upload and feed.channel < channel
        }
      }

      invariant every u in 0..upload {
        every c in 0..uploads[u].log.channels.size { is_filed(feeds, uploads, u, c) }
      }

      invariant every c in 0..channel { is_filed(feeds, uploads, upload, c) }

      feeds.get_or_insert((entry.log.device, named.name), []).push(Feed { upload, channel })
    }
  }

  feeds
}

// Whether the log has samples for this series.
pub spec fn has_samples(log: SensorLog, id: SeriesId) -> Bool {
  log.device == id.0 and log.times.size > 0 and any named in log.channels { named.name == id.1 }
}

// Whether `feeds` are exactly those of this series, once each.
pub spec fn are_all_feeds(feeds: [Feed], uploads: [Upload], id: SeriesId) -> Bool {
  (every feed in feeds { is_feed(feed, uploads, id) })
    and feeds.all_distinct(feed => feed)
    and every upload, entry in uploads {
      every index, named in entry.log.channels {
        if entry.log.device == id.0 and named.name == id.1 and entry.log.times.size > 0 {
          any feed in feeds { feed.upload == upload and feed.channel == index }
        }
      }
    }
}

// Whether the feed has samples for this series.
spec fn is_feed(feed: Feed, uploads: [Upload], id: SeriesId) -> Bool {
  if feed.upload >= uploads.size { return false }
  log = uploads[feed.upload].log
  log.device == id.0
    and log.times.size > 0
    and feed.channel < log.channels.size
    and log.channels[feed.channel].name == id.1
}

// Whether the feed is listed under its own series, or else has no samples.
spec fn is_filed(
  feeds: Map<SeriesId, List<Feed>>,
  uploads: [Upload],
  upload: Int,
  channel: Int,
) -> Bool {
  if not (0 <= upload < uploads.size) { return false }
  log = uploads[upload].log
  if not (0 <= channel < log.channels.size) { return false }
  log.times.size == 0
    or feeds.get((log.device, log.channels[channel].name)) is some(own)
      and any feed in own { feed.upload == upload and feed.channel == channel }
}
