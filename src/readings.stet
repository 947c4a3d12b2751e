// Gathers one series' readings from the logs, and stitches them.
part rules/readings, proofs/readings

import ./feed { Feed, SeriesId, are_all_feeds }
import ./inbox { Upload }
import ./sensor_log { SensorLog }
import ./stitch { Received, Stitched }

pub fn find(uploads: [Upload], id: SeriesId, feeds: [Feed]) -> Stitched {
  proved require are_all_feeds(feeds, uploads, id)

  claim are_right(result, id, uploads)

  stitch.stitch(received(uploads, feeds))
}

fn received(uploads: [Upload], feeds: [Feed]) -> List<Received> {
  proved require every feed in feeds {
    feed.upload < uploads.size and feed.channel < uploads[feed.upload].log.channels.size
  }

  claim every one in result {
    any feed in feeds { is_from(one, feed, uploads) }
  }

  claim every feed in feeds { has_all_of(result, feed, uploads) }

  var found = List<Received>()
  for feed in feeds {
    log = uploads[feed.upload].log
    for i, value in log.channels[feed.channel].values {
      found.push(Received { time: log.times[i], value, upload: feed.upload })
    }
  }

  found
}
